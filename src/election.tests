import random
import ./samples { casting, election_of, withdrawing }

const sample = `
  {
    "places": 1,
    "departments": [{"name": "Physics", "cap": 1}, {"name": "History"}],
    "career_stages": [{"name": "early", "reserved": 1}],
    "proposals": [
      {"id": "A", "title": "Cold atoms", "department": "Physics", "career_stage": "early"},
      {"id": "B", "department": "History", "career_stage": "early"}
    ],
    "reviewers": ["Ann", "Bo", "Cy"],
    "conflicts": [{"reviewer": "Ann", "proposal": "A"}],
    "ballots": [{"reviewer": "Ann", "ranking": ["A", "B"]}, {"reviewer": "Bo", "ranking": []}]
  }
  `

// Returns the message that the sample is refused with, after one edit.
fn refusal_after(before: Str, after: Str) -> Text {
  Election.from_json(sample.replace(before, after)).validate() catch e { return "{e}" }
  "accepted"
}

test "a sound election is read and accepted" {
  election = Election.from_json(sample)
  election.validate()
  expect election.departments == [Group { name: "Physics", cap: 1 }, Group { name: "History" }]
  expect election.career_stages == [Group { name: "early", reserved: 1 }]
  expect election.ballots[0] == Ballot { reviewer: "Ann", ranking: ["A", "B"] }
}

test "a misspelled name can't hide a conflict" {
  expect refusal_after(`"Ann", "proposal"`, `"ann", "proposal"`)
    == `a conflict names the reviewer "ann", which isn't declared`
  expect refusal_after(`"proposal": "A"`, `"proposal": "A "`)
    == `a conflict names the proposal "A ", which isn't declared`
  expect refusal_after(`"Ann", "ranking"`, `"Anne", "ranking"`)
    == `a ballot names the reviewer "Anne", which isn't declared`
  expect refusal_after(`"Cy"`, `"ANN "`) == `the reviewer "ANN " is declared twice`
}

test "a name that's pasted with a no-break space isn't a second reviewer" {
  election = sample
    .replace(`"Ann", "Bo", "Cy"`, `"Ann Lee", "Bo", "Ann\u00a0Lee"`)
    .replace(`"Ann", "proposal"`, `"Ann Lee", "proposal"`)
    .replace(`"Ann", "ranking"`, `"Ann\u00a0Lee", "ranking"`)
  expect Election.from_json(election).validate() fails :declared_twice(:reviewer, _)
}

fn sample_declaring(subject: Subject, names: [Name]) -> Election {
  var election = Election.from_json(sample)
  for name in names {
    match subject {
      :department => election.departments.push(Group { name })
      :career_stage => election.career_stages.push(Group { name })
      :proposal => election.proposals.push(Proposal { ..election.proposals[0], id: name })
      :reviewer => election.reviewers.push(name)
    }
  }

  election
}

// The first and the last character of each run that has this Unicode property.
fn characters_with(property: Str) -> List<Char> {
  bounds = unicode.property_ranges(property) else panic("Unicode defines the property")
  bounds.map(code => Char.of(u32(code)) else panic("a bound is a character"))
}

// Every way to retype "José Lee" with one change of spacing, or one invisible character.
fn look_alikes() -> List<Text> {
  spaced = characters_with("White_Space")
    .flat_map(c => ["José{c}Lee", "José {c}Lee", "{c}José Lee", "José Lee{c}"])
  padded = characters_with("Default_Ignorable_Code_Point")
    .flat_map(c => ["{c}José Lee", "Jose{c}\u{301} Lee", "José {c} Lee", "José Lee {c}"])
  spaced + padded
}

test "names that differ only in spacing or in invisible characters are one name" {
  subject = each(Subject.all)
  twin = each(look_alikes())
  expect sample_declaring(subject, ["José Lee", twin]).validate() fails :declared_twice(_, _)
}

// The characters of each of these count as one.
const interchangeable: List<Text> = [
  "Iiİı",
  "'\u{2bc}\u{2018}\u{2019}",
  "-\u{2010}\u{2011}\u{2012}\u{2013}\u{2014}\u{2015}\u{2212}",
]

fn all_characters() -> List<Char> {
  List<u32>.filled_by(0x110000, code => u32(code)).filter_map(code => Char.of(code))
}

test "every character looks like its own capital and small forms" {
  for c in all_characters() {
    letter = "{c}"
    for other in [unicode.upper(letter), unicode.lower(letter)] {
      if other != letter { expect appearance(other) == appearance(letter) }
    }
  }
}

test "just the interchangeable characters pass for each other, and just the invisible for none" {
  by_appearance = all_characters().group_by(c => appearance("a{c}b"))
  for same in interchangeable {
    expect by_appearance.get(appearance("a{same.char_list()[0]}b")) == same.char_list()
  }

  expect by_appearance.get(appearance("ab")) == all_characters().filter(
    c => unicode.is_default_ignorable(c) or (unicode.category(c) is :control and not c.is_space())
  )
}

// Makes one change that leaves it the same name.
fn retyped(name: Str, edit rng: random.Rng) -> Text {
  var chars = name.char_list()
  at = rng.below(chars.size)
  match rng.below(8) {
    0 => return if rng.chance(0.5) { unicode.upper(name) } else { unicode.lower(name) }
    1 => return if rng.chance(0.5) { unicode.nfc(name) } else { unicode.nfd(name) }
    2 => chars.insert(at, any_of("\0\u{1f}\u{7f}\u{9d}\u{ad}\u{34f}\u{200e}\u{feff}", edit rng))
    3 => chars.insert(
      chars[at..].find_where(c => c.is_space()).map(it => at + it) else chars.size,
      any_of(" \t\n\u{85}\u{a0}\u{2003}", edit rng),
    )
    else => for same in interchangeable {
      if same.char_list().has(chars[at]) { chars[at] = any_of(same, edit rng) }
    }
  }

  Text.from_chars(chars)
}

fn any_of(characters: Str, edit rng: random.Rng) -> Char {
  characters.char_list()[rng.below(characters.char_count())]
}

test "a name is still the same one after any mix of those changes" {
  var rng = random.new(each(0..500))
  name: Name = each("Işık İpek", "Lí Thị Į́", "Weiß ﬁ", "O'Neil-Li", "ŉ d’İ–ı")
  var twin: Text = name
  for _ in 0..=rng.below(40) { twin = retyped(twin, edit rng) }

  election = sample_declaring(Subject.all[rng.below(Subject.all.size)], [name, twin])
  expect election.validate() fails :declared_twice(_, _)
}

test "an I with a separate dot above is the same as a plain one" {
  expect sample_declaring(:reviewer, ["I\u{307}pek", "Ipek"]).validate() fails :declared_twice(
    :reviewer,
    "Ipek",
  )
}

test "names that a reader can tell apart are different names" {
  names: List<Name> = [
    "José Lee",
    "Jose Lee",
    "JoséLee",
    "Jo séLee",
    "José-Lee",
    "P2",
    "P²",
    "李明",
    "李朋",
    "Li",
    "Lí",
    "Lï",
    "Lị",
    "Lí\u{307}",
    "Liz",
    "Liż",
    "Li \u{307}",
    "Ll",
    "O'Neil",
    "ONeil",
    "O Neil",
    "O-Neil",
    "O--Neil",
    "O`Neil",
  ]
  sample_declaring(each(Subject.all), names).validate()
}

test "a reference is spelled exactly as it was declared, even if it looks the same" {
  (declared, written) = each(("O'Neil", "O’Neil"), ("Al-Li", "Al\u{2010}Li"), ("Yılmaz", "Yilmaz"))
  var election = sample_declaring(:reviewer, [declared])
  election.ballots[0].reviewer = written
  expect election.validate() fails :undeclared(:reviewer, _, _)
}

test "a proposal can't dodge a limit" {
  expect refusal_after(`"department": "Physics"`, `"department": "physics"`)
    == `the proposal "A" names the department "physics", which isn't declared`
  expect refusal_after(`"name": "History"`, `"name": "physics"`)
    == `the department "physics" is declared twice`
  expect refusal_after(`"name": "early"`, `"name": "Early"`)
    == `the proposal "A" names the career stage "early", which isn't declared`
  expect refusal_after(`"History", "career_stage": "early"`, `"History"`)
    == `the proposal "B" has no career stage`
  expect refusal_after(`"id": "B"`, `"id": "A"`) == `the proposal "A" is declared twice`
}

test "a second spelling of a department can't dodge its cap" {
  (first, second) = each(("Tıp", "TIP"), ("Law\u{7f}", "Law"), ("Bio-Law", "Bio\u{2013}Law"))
  election = sample_declaring(:department, [first, second])
  expect election.validate() fails :declared_twice(:department, _)
}

test "a reviewer has one ballot, which ranks known proposals once each" {
  expect refusal_after(`"Bo", "ranking"`, `"Ann", "ranking"`) == `"Ann" has more than one ballot`
  expect refusal_after(`["A", "B"]`, `["B", "B"]`) == `"Ann" ranks "B" more than once`
  expect refusal_after(`["A", "B"]`, `["C"]`)
    == `the ballot of "Ann" names the proposal "C", which isn't declared`
}

test "a number out of range, a blank name and a misspelled field are refused as they're read" {
  (before, after, complaint) = each(
    (`"places": 1`, `"places": 0`, "places"),
    (`"cap": 1`, `"cap": -1`, "departments[0].cap"),
    (`"reserved": 1`, `"reserved": -1`, "career_stages[0].reserved"),
    (`"Cy"`, `" "`, "reviewers[2]"),
    (`"cap": 1`, `"caps": 1`, "caps isn't allowed here"),
  )
  expect refusal_after(before, after).contains(complaint)
}

test "a field that's written twice can't hide a conflict or lift a cap" {
  expect refusal_after(`"ballots":`, `"conflicts": [], "ballots":`).contains("appears twice")
  expect refusal_after(`"cap": 1`, `"cap": 1, "cap": null`).contains("appears twice")
}

fn refusal_with(field: Str) -> Text { refusal_after(`"places": 1`, "\"places\": 1, {field}") }

test "a withdrawal names a declared proposal, once" {
  list = each(`"withdrawn_before_count"`, `"withdrawn_after_count"`)
  expect refusal_with(list + `: ["B", "A"]`) == "accepted"
  expect refusal_with(list + `: ["a"]`)
    == `a withdrawal names the proposal "a", which isn't declared`
  expect refusal_with(list + `: ["A", "B", "A"]`) == `the proposal "A" is withdrawn twice`
}

fn casting_field(reviewer: Str, ranking: Str) -> Text {
  "\"casting_vote\": \{\"reviewer\": \"{reviewer}\", \"ranking\": {ranking}}"
}

test "any reviewer may have the casting vote, and it may be empty or name a withdrawn proposal" {
  vote = casting_field(each("Ann", "Cy"), each(`[]`, `["B", "A"]`))
  expect refusal_with(vote + each("", `, "withdrawn_before_count": ["A"]`)) == "accepted"
}

test "a casting vote is refused for its first fault, even if that's about a conflict" {
  expect refusal_with(casting_field("ann", `["C"]`))
    == `the casting vote names the reviewer "ann", which isn't declared`
  expect refusal_with(casting_field("Ann", `["B", "a", "B"]`))
    == `the casting vote names the proposal "a", which isn't declared`
  expect refusal_with(casting_field("Ann", `["A", "A", "C"]`))
    == `the casting vote ranks "A" more than once`
}

test "the casting vote is checked after the withdrawals" {
  expect refusal_with(casting_field("Di", `[]`) + `, "withdrawn_after_count": ["A", "A"]`)
    == `the proposal "A" is withdrawn twice`
}

test "a ballot's first fault comes before any in the withdrawals or the casting vote" {
  election = election_of(1, ["A", "B"], ["1 A", "1 B B Z"], conflicts: [("r2", "B")])
  expect casting(withdrawing(election, before: ["Y"]), "X").validate() fails :ranked_twice(
    "r2",
    "B",
  )
}

test "the withdrawals before the count are checked before those after it" {
  election = withdrawing(election_of(1, ["A", "B"], ["1 A"]), before: ["B", "B"], after: ["Z"])
  expect casting(election, "X").validate() fails :withdrawn_twice("B")
}

test "there's only one casting vote" {
  expect refusal_with(casting_field("Ann", `[]`) + ", " + casting_field("Bo", `[]`))
    .contains("appears twice")
}
