import random
import ./election { Election, Group, Name, Proposal, Subject }
import ./samples { election_of }

// A sound election, with these names declared as well.
fn election_declaring(subject: Subject, names: [Name]) -> Election {
  var election = election_of(1, ["A Physics early"], ["1 A"])
  for name in names {
    match subject {
      :department => election.departments.push(Group { name })
      :career_stage => election.career_stages.push(Group { name })
      :proposal => election.proposals.push(Proposal { ..election.proposals[0], id: name })
      :reviewer => election.reviewers.push(name)
    }
  }

  election
}

// The first and the last character of each run that has this Unicode property.
fn characters_with(property: Str) -> List<Char> {
  bounds = unicode.property_ranges(property) else panic("Unicode defines the property")
  bounds.map(code => Char.of(u32(code)) else panic("a bound is a character"))
}

// Every way to retype "José Lee" with one change of spacing, or one invisible character.
fn look_alikes() -> List<Text> {
  spaced = characters_with("White_Space")
    .flat_map(c => ["José{c}Lee", "José {c}Lee", "{c}José Lee", "José Lee{c}"])
  padded = characters_with("Default_Ignorable_Code_Point")
    .flat_map(c => ["{c}José Lee", "Jose{c}\u{301} Lee", "José {c} Lee", "José Lee {c}"])
  spaced + padded
}

test "names that differ only in spacing or in invisible characters are one name" {
  subject = each(Subject.all)
  twin = each(look_alikes())
  expect election_declaring(subject, ["José Lee", twin]).validate() fails :declared_twice(_, _)
}

// The characters of each of these count as one.
const interchangeable: List<Text> = [
  "Iiİı",
  "'\u{2bc}\u{2018}\u{2019}",
  "-\u{2010}\u{2011}\u{2012}\u{2013}\u{2014}\u{2015}\u{2212}",
]

fn all_characters() -> List<Char> {
  List<u32>.filled_by(0x110000, code => u32(code)).filter_map(code => Char.of(code))
}

test "every character looks like its own capital and small forms" {
  for c in all_characters() {
    letter = "{c}"
    for other in [unicode.upper(letter), unicode.lower(letter)] {
      if other != letter { expect appearance(other) == appearance(letter) }
    }
  }
}

test "just the interchangeable characters pass for each other, and just the invisible for none" {
  by_appearance = all_characters().group_by(c => appearance("a{c}b"))
  for same in interchangeable {
    expect by_appearance.get(appearance("a{same.char_list()[0]}b")) == same.char_list()
  }

  expect by_appearance.get(appearance("ab")) == all_characters().filter(
    c => unicode.is_default_ignorable(c) or (unicode.category(c) is :control and not c.is_space())
  )
}

// Makes one change that leaves it the same name.
fn retyped(name: Str, edit rng: random.Rng) -> Text {
  var chars = name.char_list()
  at = rng.below(chars.size)
  match rng.below(8) {
    0 => return if rng.chance(0.5) { unicode.upper(name) } else { unicode.lower(name) }
    1 => return if rng.chance(0.5) { unicode.nfc(name) } else { unicode.nfd(name) }
    2 => chars.insert(at, any_of("\0\u{1f}\u{7f}\u{9d}\u{ad}\u{34f}\u{200e}\u{feff}", edit rng))
    3 => chars.insert(
      chars[at..].find_where(c => c.is_space()).map(it => at + it) else chars.size,
      any_of(" \t\n\u{85}\u{a0}\u{2003}", edit rng),
    )
    else => for same in interchangeable {
      if same.char_list().has(chars[at]) { chars[at] = any_of(same, edit rng) }
    }
  }

  Text.from_chars(chars)
}

fn any_of(characters: Str, edit rng: random.Rng) -> Char {
  characters.char_list()[rng.below(characters.char_count())]
}

test "a name is still the same one after any mix of those changes" {
  var rng = random.new(each(0..500))
  name: Name = each("Işık İpek", "Lí Thị Į́", "Weiß ﬁ", "O'Neil-Li", "ŉ d’İ–ı")
  var twin: Text = name
  for _ in 0..=rng.below(40) { twin = retyped(twin, edit rng) }

  election = election_declaring(Subject.all[rng.below(Subject.all.size)], [name, twin])
  expect election.validate() fails :declared_twice(_, _)
}

test "an I with a separate dot above is the same as a plain one" {
  expect election_declaring(:reviewer, ["I\u{307}pek", "Ipek"]).validate() fails :declared_twice(
    :reviewer,
    "Ipek",
  )
}

test "names that a reader can tell apart are different names" {
  names: List<Name> = [
    "José Lee",
    "Jose Lee",
    "JoséLee",
    "Jo séLee",
    "José-Lee",
    "P2",
    "P²",
    "李明",
    "李朋",
    "Li",
    "Lí",
    "Lï",
    "Lị",
    "Lí\u{307}",
    "Liz",
    "Liż",
    "Li \u{307}",
    "Ll",
    "O'Neil",
    "ONeil",
    "O Neil",
    "O-Neil",
    "O--Neil",
    "O`Neil",
  ]
  election_declaring(each(Subject.all), names).validate()
}

test "a reference is spelled exactly as it was declared, even if it looks the same" {
  (declared, written) = each(("O'Neil", "O’Neil"), ("Al-Li", "Al\u{2010}Li"), ("Yılmaz", "Yilmaz"))
  var election = election_declaring(:reviewer, [declared])
  election.ballots[0].reviewer = written
  expect election.validate() fails :undeclared(:reviewer, _, _)
}

test "a second spelling of a department can't dodge its cap" {
  (first, second) = each(("Tıp", "TIP"), ("Law\u{7f}", "Law"), ("Bio-Law", "Bio\u{2013}Law"))
  election = election_declaring(:department, [first, second])
  expect election.validate() fails :declared_twice(:department, _)
}
