// Names as people type them, where capitals and spacing vary.
import unicode

const separators = ascii_set(",;")

// Trims a name, and leaves one space between its words.
pub fn tidy(name: Str) -> Text { unicode.words(name).join(" ") }

// Two spellings are the same name if they have the same key.
pub fn key(name: Str) -> Text { unicode.name_key(tidy(name)) }

// A dash or a ditto mark has neither.
pub fn has_letter_or_digit(name: Str) -> Bool {
  name.chars.any(char => unicode.is_letter(char) or unicode.is_digit(char))
}

pub fn split(list: Str) -> List<Text> {
  list.split_in(separators).map(name => tidy(name)).filter(name => not name.is_empty())
}

expect key(" Zoë\u{a0} HART") == key("zoe\u{308} hart")
expect split(" after  dark,rain; ,") == ["after dark", "rain"]
