import ./samples { casting, election_of, withdrawing }

const sample = `
  {
    "places": 1,
    "departments": [{"name": "Physics", "cap": 1}, {"name": "History"}],
    "career_stages": [{"name": "early", "reserved": 1}],
    "proposals": [
      {"id": "A", "title": "Cold atoms", "department": "Physics", "career_stage": "early"},
      {"id": "B", "department": "History", "career_stage": "early"}
    ],
    "reviewers": ["Ann", "Bo", "Cy"],
    "conflicts": [{"reviewer": "Ann", "proposal": "A"}],
    "ballots": [{"reviewer": "Ann", "ranking": ["A", "B"]}, {"reviewer": "Bo", "ranking": []}]
  }
  `

// Returns the message that the sample is refused with, after one edit.
fn refusal_after(before: Str, after: Str) -> Text {
  Election.from_json(sample.replace(before, after)).validate() catch e { return "{e}" }
  "accepted"
}

test "a sound election is read and accepted" {
  election = Election.from_json(sample)
  election.validate()
  expect election.departments == [Group { name: "Physics", cap: 1 }, Group { name: "History" }]
  expect election.career_stages == [Group { name: "early", reserved: 1 }]
  expect election.ballots[0] == Ballot { reviewer: "Ann", ranking: ["A", "B"] }
}

test "a misspelled name can't hide a conflict" {
  expect refusal_after(`"Ann", "proposal"`, `"ann", "proposal"`)
    == `a conflict names the reviewer "ann", which isn't declared`
  expect refusal_after(`"proposal": "A"`, `"proposal": "A "`)
    == `a conflict names the proposal "A ", which isn't declared`
  expect refusal_after(`"Ann", "ranking"`, `"Anne", "ranking"`)
    == `a ballot names the reviewer "Anne", which isn't declared`
  expect refusal_after(`"Cy"`, `"ANN "`) == `the reviewer "ANN " is declared twice`
}

test "a name that's pasted with a no-break space isn't a second reviewer" {
  election = sample
    .replace(`"Ann", "Bo", "Cy"`, `"Ann Lee", "Bo", "Ann\u00a0Lee"`)
    .replace(`"Ann", "proposal"`, `"Ann Lee", "proposal"`)
    .replace(`"Ann", "ranking"`, `"Ann\u00a0Lee", "ranking"`)
  expect Election.from_json(election).validate() fails :declared_twice(:reviewer, _)
}

test "a proposal can't dodge a limit" {
  expect refusal_after(`"department": "Physics"`, `"department": "physics"`)
    == `the proposal "A" names the department "physics", which isn't declared`
  expect refusal_after(`"name": "History"`, `"name": "physics"`)
    == `the department "physics" is declared twice`
  expect refusal_after(`"name": "early"`, `"name": "Early"`)
    == `the proposal "A" names the career stage "early", which isn't declared`
  expect refusal_after(`"History", "career_stage": "early"`, `"History"`)
    == `the proposal "B" has no career stage`
  expect refusal_after(`"id": "B"`, `"id": "A"`) == `the proposal "A" is declared twice`
}

test "a reviewer has one ballot, which ranks known proposals once each" {
  expect refusal_after(`"Bo", "ranking"`, `"Ann", "ranking"`) == `"Ann" has more than one ballot`
  expect refusal_after(`["A", "B"]`, `["B", "B"]`) == `"Ann" ranks "B" more than once`
  expect refusal_after(`["A", "B"]`, `["C"]`)
    == `the ballot of "Ann" names the proposal "C", which isn't declared`
}

test "a number out of range, a blank name and a misspelled field are refused as they're read" {
  (before, after, complaint) = each(
    (`"places": 1`, `"places": 0`, "places"),
    (`"cap": 1`, `"cap": -1`, "departments[0].cap"),
    (`"reserved": 1`, `"reserved": -1`, "career_stages[0].reserved"),
    (`"Cy"`, `" "`, "reviewers[2]"),
    (`"cap": 1`, `"caps": 1`, "caps isn't allowed here"),
  )
  expect refusal_after(before, after).contains(complaint)
}

test "a field that's written twice can't hide a conflict or lift a cap" {
  expect refusal_after(`"ballots":`, `"conflicts": [], "ballots":`).contains("appears twice")
  expect refusal_after(`"cap": 1`, `"cap": 1, "cap": null`).contains("appears twice")
}

fn refusal_with(field: Str) -> Text { refusal_after(`"places": 1`, "\"places\": 1, {field}") }

test "a withdrawal names a declared proposal, once" {
  list = each(`"withdrawn_before_count"`, `"withdrawn_after_count"`)
  expect refusal_with(list + `: ["B", "A"]`) == "accepted"
  expect refusal_with(list + `: ["a"]`)
    == `a withdrawal names the proposal "a", which isn't declared`
  expect refusal_with(list + `: ["A", "B", "A"]`) == `the proposal "A" is withdrawn twice`
}

fn casting_field(reviewer: Str, ranking: Str) -> Text {
  "\"casting_vote\": \{\"reviewer\": \"{reviewer}\", \"ranking\": {ranking}}"
}

test "any reviewer may have the casting vote, and it may be empty or name a withdrawn proposal" {
  vote = casting_field(each("Ann", "Cy"), each(`[]`, `["B", "A"]`))
  expect refusal_with(vote + each("", `, "withdrawn_before_count": ["A"]`)) == "accepted"
}

test "a casting vote is refused for its first fault, even if that's about a conflict" {
  expect refusal_with(casting_field("ann", `["C"]`))
    == `the casting vote names the reviewer "ann", which isn't declared`
  expect refusal_with(casting_field("Ann", `["B", "a", "B"]`))
    == `the casting vote names the proposal "a", which isn't declared`
  expect refusal_with(casting_field("Ann", `["A", "A", "C"]`))
    == `the casting vote ranks "A" more than once`
}

test "the casting vote is checked after the withdrawals" {
  expect refusal_with(casting_field("Di", `[]`) + `, "withdrawn_after_count": ["A", "A"]`)
    == `the proposal "A" is withdrawn twice`
}

test "a ballot's first fault comes before any in the withdrawals or the casting vote" {
  election = election_of(1, ["A", "B"], ["1 A", "1 B B Z"], conflicts: [("r2", "B")])
  expect casting(withdrawing(election, before: ["Y"]), "X").validate() fails :ranked_twice(
    "r2",
    "B",
  )
}

test "the withdrawals before the count are checked before those after it" {
  election = withdrawing(election_of(1, ["A", "B"], ["1 A"]), before: ["B", "B"], after: ["Z"])
  expect casting(election, "X").validate() fails :withdrawn_twice("B")
}

test "there's only one casting vote" {
  expect refusal_with(casting_field("Ann", `[]`) + ", " + casting_field("Bo", `[]`))
    .contains("appears twice")
}
