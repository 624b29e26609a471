// Line breaks in the middle of what's read as one line or one cell.
import unicode

// An editor may show a new line at any of these, though only LF ends one here.
fn is_break(char: Char) -> Bool {
  char is '\n' | '\r' | '\u{b}' | '\u{c}' | '\u{85}' | '\u{2028}' | '\u{2029}'
}

// The cards ask this of each cell, where even a break at one end can join two rows.
pub fn is_anywhere_in(text: Str) -> Bool { text.chars.any(char => is_break(char)) }

// Returns what to tell the user if a line of a text file looks like two. Read as one, a comment
// would hide the second, and two names would run together. A break at either end hides nothing.
pub fn mistake_in_line(line: Str) -> Text? {
  if not is_anywhere_in(unicode.trim(line)) { return none }
  "there's a line break inside this line, so type it again"
}
