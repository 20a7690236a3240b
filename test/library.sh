#!/bin/sh
# Adds the library to an empty program, as a user would, and counts an election through it.
set -eu
library="$(cd "$(dirname "$0")/.." && pwd)"

stet new office tool empty
cd office
stet add "$library" university/nominate
cat > src/main.stet <<'END'
import university/nominate { Ballot, Election, Outcome }

const source = `
  {
    "places": 2,
    "departments": [{"name": "Law"}],
    "proposals": [{"id": "A", "department": "Law"}, {"id": "B", "department": "Law"}],
    "reviewers": ["Ann"],
    "conflicts": [{"reviewer": "Ann", "proposal": "A"}],
    "ballots": [{"reviewer": "Ann", "ranking": ["A", "B"]}]
  }
  `

fn main() {
  election = Election.from_json(source)
  outcome: Outcome = nominate.run(election)
  Console.print("{outcome.nominees} with {outcome.stages[0].tally.votes(1)}")
  Console.print("unranked: {outcome.unranked}")

  withdrawn = Election { ..election, places: 1, withdrawn_after_count: ["B"] }
  later = nominate.run(withdrawn, with_alternates: true)
  if later.withdrawals[0].effect is :replaced(recount) {
    Console.print("replaced by {recount.replacements}, then by {later.alternates[0].replacements}")
  }

  tied = Election {
    ..election,
    places: 1,
    reviewers: ["Ann", "Bo"],
    ballots: election.ballots + [Ballot { reviewer: "Bo", ranking: ["A"] }],
    casting_vote: Ballot { reviewer: "Bo", ranking: ["B"] },
  }

  if nominate.run(tied).stages[1].event is :eliminated(choice, _) {
    if choice.ties[0].settled_by is :casting_vote { Console.print("{choice.proposal} lost") }
  }

  Console.print(nominate.report_text(election, outcome))
}
END

stet run src/main.stet > printed
[ "$(head -n 5 printed)" = "[1, 0] with 1
unranked: [0]
replaced by [0], then by []
0 lost
Nominees: 2 for 2 places" ] || { cat printed; exit 1; }
