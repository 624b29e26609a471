// Reads the school's list of its learners, which has one name on each line.
import ./line_breaks
import ./names

// The keys come from `names.key`.
pub data Roster { keys: Set<Text> }

pub data Mistake { line: Int, message: Text }

// Stops at the first mistake, as the equivalences do.
pub fn parse(text: Str) -> Roster {
  var first_lines = Map<Text, Int>()
  for index, typed in text.lines() {
    line = index + 1
    if line_breaks.mistake_in_line(typed) is some(message) { fail Mistake { line, message } }
    if names.visible(typed).is_empty() { continue }
    name = names.tidy(typed)
    if not names.has_letter_or_digit(name) {
      fail Mistake { line, message: "expected a learner's name, but found '{name}'" }
    }

    key = names.key(name)
    if first_lines.get(key) is some(first) {
      fail Mistake { line, message: "'{name}' is already listed, on line {first}" }
    }

    first_lines[key] = line
  }

  Roster { keys: Set.of(first_lines.keys()) }
}
