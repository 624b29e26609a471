// Names as people type them, where capitals and spacing vary.
import unicode

const separators = ascii_set(",;")

// Trims a name, and leaves one space between its words.
pub fn tidy(name: Str) -> Text { unicode.words(name).join(" ") }

// Tidies a name, and drops the invisible characters that come with pasted text. Some of those shape
// the letters of other scripts, so a person's name is only tidied to be shown.
pub fn visible(name: Str) -> Text {
  if name.is_ascii() { return tidy(name) }
  var kept = ""
  for char in name.chars {
    if not unicode.is_default_ignorable(char) { kept.push_char(char) }
  }

  tidy(kept)
}

// Two spellings are the same name if they have the same key.
pub fn key(name: Str) -> Text {
  folded = unicode.name_key(visible(name))
  if folded.is_ascii() { return folded }
  var plain = ""
  for char in unicode.nfd(folded).chars { plain.push_char(on_keyboard(char)) }

  // Turkish pairs I with a dotless i, and i with a dotted I, so all four have to be one letter.
  unicode.nfc(plain.replace("\u{131}", "i").replace("i\u{307}", "i"))
}

// Phones and word processors swap these in as people type.
table on_keyboard(char: Char) -> Char {
  '\u{2018}' or '\u{2019}' or '\u{2bc}'  => '\''
  '\u{2010}' or '\u{2011}' or '\u{2013}' => '-'
  else                                   => char
}

// A dash or a ditto mark has neither.
pub fn has_letter_or_digit(name: Str) -> Bool {
  name.chars.any(char => unicode.is_letter(char) or unicode.is_digit(char))
}

pub fn split(list: Str) -> List<Text> {
  list.split_in(separators).map(name => tidy(name)).filter(name => not visible(name).is_empty())
}

expect key(" Zoë\u{a0} HART") == key("zoe\u{308} hart")
expect split(" after  dark,rain; ,") == ["after dark", "rain"]
