// Says which names look so alike that they count as one.
import unicode

// Names have the same appearance if they differ only in case, in spacing, in invisible characters
// or in their kind of i, apostrophe or hyphen. Nobody who checks an election by eye could be relied
// on to tell them apart.
pub fn appearance(name: Str) -> Text {
  visible = Text.from_chars(name.char_list().filter(c => not is_invisible(c)))

  // Letters are split from their accents first, so that those typed as one character are found too.
  letters = unicode.nfd(unicode.name_key(unicode.words(visible).join(" "))).char_list()
  Text.from_chars(without_dots_on_i(letters.map(c => plain_form(c))))
}

fn is_invisible(c: Char) -> Bool {
  unicode.is_default_ignorable(c) or (unicode.category(c) is :control and not c.is_space())
}

fn plain_form(c: Char) -> Char {
  match c {
    'ı' => 'i'
    '\u{2bc}' | '\u{2018}' | '\u{2019}' => '\''
    '\u{2010}'..='\u{2015}' | '\u{2212}' => '-'
    else => c
  }
}

const dot_above: Char = '\u{307}'

// İ comes apart into an i and a dot above. Any marks below the letter come between the two.
fn without_dots_on_i(letters: [Char]) -> List<Char> {
  var kept = List<Char>(), is_on_i = false
  for c in letters {
    if is_on_i and c == dot_above { continue }
    is_on_i = c == 'i' or (is_on_i and goes_before_dot(c))
    kept.push(c)
  }

  kept
}

fn goes_before_dot(c: Char) -> Bool { unicode.nfd("{dot_above}{c}") == "{c}{dot_above}" }
