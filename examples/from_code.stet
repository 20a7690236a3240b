// Builds a small election in code, counts it, and reads the outcome.
import nominate { Ballot, Conflict, Election, Group, Proposal }

fn main() {
  election = Election {
    places: 1,
    departments: [Group { name: "Law", cap: 1 }],
    proposals: [Proposal { id: "A", department: "Law" }, Proposal { id: "B", department: "Law" }],
    reviewers: ["Ann", "Bo", "Cy"],
    conflicts: [Conflict { reviewer: "Ann", proposal: "A" }],
    ballots: [
      Ballot { reviewer: "Ann", ranking: ["A", "B"] },
      Ballot { reviewer: "Bo", ranking: ["A", "B"] },
      Ballot { reviewer: "Cy", ranking: ["B", "A"] },
    ],
  }

  outcome = nominate.run(election)
  for nominee in outcome.nominees {
    votes = outcome.stages[0].tally.votes(nominee)
    Console.print("{election.proposals[nominee].id} is nominated, with {votes} first preferences")
  }
}
