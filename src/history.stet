// What the paper cards say about one learner.
import time { Date }

part proofs/history

// A position on the new syllabus's scale. The lowest grade is 1, and 0 is no credit.
pub type Level = Size

// A grade on the paper cards. `rank` is its position among those, and `level` is what it converts
// to.
pub data OldGrade { name: Text, rank: Size, level: Level }

pub data Mark { skill: Text, grade: OldGrade }

// `label` is the lesson's number or name on the card. `turn` is how many of the learner's lessons
// on that day are known to have come before it, so it's 0 throughout a day that has no order.
pub data Lesson {
  label: Text,
  date: Date,
  turn: Size = 0,
  conditions: List<Text>,
  marks: List<Mark>,
}

pub data Learner { name: Text, lessons: List<Lesson> }

pub fn Lesson.assesses(self, skill: Str) -> Bool { @marks.any(mark => mark.skill == skill) }

pub spec fn was_marked(lessons: [Lesson], skill: [u8]) -> Bool {
  any lesson in lessons {
    any mark in lesson.marks { mark.skill == skill }
  }
}

fn Lesson.has_number(self) -> Bool { @label.bytes.all(byte => byte.is_digit()) }

// Later lessons have greater values, and those whose order isn't known have equal ones.
pub fn Lesson.when(self) -> (Int, Size) { (@date.day_number(), @turn) }

// Whether this lesson is known to have come first. It can be false both ways round.
pub fn Lesson.is_before(self, other: Lesson) -> Bool { @when() < other.when() }

// `first` was on an earlier day, or had an earlier turn on the same day.
pub spec fn precedes(first: Lesson, second: Lesson) -> Bool {
  first.date.day_number() < second.date.day_number()
    or (first.date.day_number() == second.date.day_number() and first.turn < second.turn)
}

// They're one lesson, or share a day that has no order.
pub spec fn coincide(first: Lesson, second: Lesson) -> Bool {
  not precedes(first, second) and not precedes(second, first)
}

pub spec fn is_number(label: [u8]) -> Bool {
  every byte in label { '0' <= byte <= '9' }
}

pub spec fn number(label: [u8]) -> Int { value_of_digits(label, 10) }

pub spec fn same_day(first: Lesson, second: Lesson) -> Bool {
  first.date.day_number() == second.date.day_number()
}

// All of the lessons on this one's day have different numbers.
spec fn day_has_order(lessons: [Lesson], lesson: Lesson) -> Bool {
  every at, one in lessons {
    if same_day(one, lesson) {
      is_number(one.label) and every other in lessons[..at] {
        if same_day(other, lesson) { number(other.label) != number(one.label) }
      }
    }
  }
}

// Within a day, one lesson has an earlier turn than another exactly if the numbers say so.
pub spec fn turns_follow_numbers(lessons: [Lesson]) -> Bool {
  every first in lessons {
    every second in lessons {
      if same_day(first, second) {
        (first.turn < second.turn)
          == (day_has_order(lessons, first) and number(first.label) < number(second.label))
      }
    }
  }
}

pub spec fn has_no_turns(lessons: [Lesson]) -> Bool {
  every lesson in lessons { lesson.turn == 0 }
}

// The lessons as they are on the cards, which give no turns.
pub spec fn as_written(lessons: [Lesson]) -> [Lesson] {
  lessons.map(lesson => Lesson { ..lesson, turn: 0 })
}

// Sorts all of one learner's lessons, and gives them their turns. Those on a day that has no order
// are listed by label, so that the order of the rows never matters.
//
// NOTES.md says that ties on such a day go by spelling. The code that settles one never compares
// labels, but takes the first or the last in this list.
pub fn put_in_order(edit lessons: [Lesson]) {
  proved require has_no_turns(lessons)

  // No lesson is lost or repeated, and nothing but its turn is changed.
  claim is_permutation(as_written(lessons), old lessons)
  claim turns_follow_numbers(lessons)

  lessons.sort_by(lesson => (lesson.date, lesson.label[..]))
  spec sorted = lessons

  var start = 0
  while start < lessons.size {
    invariant identical(lessons[start..], sorted[start..])
    invariant is_permutation(as_written(lessons[..start]), sorted[..start])
    invariant start == lessons.size
      or every done in lessons[..start] { done.date.day_number() < sorted[start].date.day_number() }

    date = lessons[start].date.day_number()
    next_day = lessons[start..].find_where(lesson => lesson.date.day_number() != date)
    end = if next_day is some(offset) { start + offset } else { lessons.size }
    spec before = lessons
    order_day(edit lessons[start..end])

    prove identical(sorted[..end], sorted[..start] + before[start..end])
    proof add_day(before[..start], lessons[start..end])
    proof add_written(before[..start], lessons[start..end], sorted[..start], before[start..end])
    start = end
  }
}

// One day's lessons, before they've been given turns.
spec fn is_one_day(day: [Lesson]) -> Bool {
  every lesson in day { lesson.turn == 0 and same_day(lesson, day[0]) }
}

// A day has an order only if all of its lessons have different numbers.
fn order_day(edit day: [Lesson]) {
  proved require is_one_day(day)
  claim is_permutation(as_written(day), old day)
  claim every lesson in day { same_day(lesson, (old day)[0]) }
  claim turns_follow_numbers(day)

  proof unordered_day(day)
  if not day.all(lesson => lesson.has_number()) { return }
  proof keys_compare_throughout(day)
  if Set.of(day.map(lesson => number_key(lesson.label))).size < day.size { return }

  prove is_numbered(day)
  day.sort_by(lesson => number_key(lesson.label))
  spec sorted = day
  proof sorted_day(sorted, old day)
  for turn, edit lesson in day { lesson.turn = turn }
  proof ordered_day(day, sorted)
}

// Leaves out the named lessons. Equal numbers, such as 7 and 07, go by date and then by label.
pub fn sorted_by_number(lessons: [Lesson]) -> List<read Lesson> {
  claim every lesson in result { is_number(lesson.label) and lessons.has(lesson) }
  claim every lesson in lessons {
    if is_number(lesson.label) { result.has(lesson) }
  }

  claim every at, lesson in result {
    every ahead in result[..at] {
      (number(ahead.label), ahead.date.day_number())
        <= (number(lesson.label), lesson.date.day_number())
    }
  }

  var numbered = List<read Lesson>()
  for lesson in lessons {
    if lesson.has_number() { numbered.push(lesson) }
  }

  numbered.sort_by(lesson => (number_key(lesson.label), lesson.date, lesson.label[..]))
  proof keys_compare_throughout(lessons)
  numbered
}

// Returns a key that compares as the number does, even if that's too large for an Int.
fn number_key(digits: Str) -> (Size, Text) {
  significant = digits.trim_start_chars("0")
  (significant.size, significant)
}

// A mark, with the lesson that it was given in.
pub data DatedMark { mark: Mark, lesson: read Lesson }

// Returns the marks in any of these skills, in the order of the lessons.
pub fn marks_in(lessons: [Lesson], skills: [Text]) -> List<DatedMark> {
  claim every dated in result {
    lessons.has(dated.lesson)
      and dated.lesson.marks.has(dated.mark)
      and skills.has(dated.mark.skill)
  }

  claim every lesson in lessons {
    every mark in lesson.marks {
      if skills.has(mark.skill) {
        any dated in result { dated.mark == mark and dated.lesson == lesson }
      }
    }
  }

  var found = List<DatedMark>()
  for lesson in lessons {
    for mark in lesson.marks {
      if skills.has(mark.skill) { found.push(DatedMark { mark, lesson }) }
    }
  }

  found
}

// Names a lesson for a reader.
pub fn cite(label: Str, date: Date) -> Text { "lesson {label} ({date})" }
