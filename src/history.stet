// What the paper cards say about one learner.
import time { Date }

// A position on the new syllabus's scale. The lowest grade is 1, and 0 is no credit.
pub type Level = Size

// A grade on the paper cards. `rank` is its position among those, and `level` is what it converts
// to.
pub data OldGrade { name: Text, rank: Size, level: Level }

pub data Mark { skill: Text, grade: OldGrade }

// `label` is the lesson's number or name on the card. `turn` is how many of the learner's lessons
// on that day are known to have come before it, so it's 0 throughout a day that has no order.
pub data Lesson {
  label: Text,
  date: Date,
  turn: Size = 0,
  conditions: List<Text>,
  marks: List<Mark>,
}

pub data Learner { name: Text, lessons: List<Lesson> }

pub fn Lesson.assesses(self, skill: Str) -> Bool { @marks.any(mark => mark.skill == skill) }

// Later lessons have greater values, and those whose order isn't known have equal ones.
pub fn Lesson.when(self) -> (Int, Size) { (@date.day_number(), @turn) }

// Whether this lesson is known to have come first. It can be false both ways round.
pub fn Lesson.is_before(self, other: Lesson) -> Bool { @when() < other.when() }

// Sorts all of one learner's lessons, and gives them their turns. Those on a day that has no order
// are listed by label, so that the order of the rows never matters.
pub fn put_in_order(edit lessons: [Lesson]) {
  lessons.sort_by(lesson => (lesson.date, lesson.label[..]))

  var start = 0
  for size in lessons.chunks_by(lesson => lesson.date).map(day => day.size) {
    order_day(edit lessons[start..start + size])
    start += size
  }
}

// A day has an order only if all of its lessons have different numbers.
fn order_day(edit day: [Lesson]) {
  if not day.all(lesson => lesson.label.bytes.all(byte => byte.is_digit())) { return }
  if Set.of(day.map(lesson => number_key(lesson.label))).size < day.size { return }

  day.sort_by(lesson => number_key(lesson.label))
  for turn, edit lesson in day { lesson.turn = turn }
}

// Returns a key that compares as the number does, even if that's too large for an Int.
fn number_key(digits: Str) -> (Size, Text) {
  significant = digits.trim_start_chars("0")
  (significant.size, significant)
}

// A mark, with the lesson that it was given in.
pub data DatedMark { mark: Mark, lesson: read Lesson }

// Returns the marks in any of these skills, in the order of the lessons.
pub fn marks_in(lessons: [Lesson], skills: [Text]) -> List<DatedMark> {
  var found = List<DatedMark>()
  for lesson in lessons {
    for mark in lesson.marks {
      if skills.has(mark.skill) { found.push(DatedMark { mark, lesson }) }
    }
  }

  found
}

// Names a lesson for a reader.
pub fn cite(label: Str, date: Date) -> Text { "lesson {label} ({date})" }
