// What the paper cards say about one learner.
import time { Date }

// A position on the new syllabus's scale. The lowest grade is 1, and 0 is no credit.
pub type Level = Size

// A grade on the paper cards. `rank` is its position among those, and `level` is what it converts
// to.
pub data OldGrade { name: Text, rank: Size, level: Level }

pub data Mark { skill: Text, grade: OldGrade }

// `label` is the lesson's number or name on the card.
pub data Lesson { label: Text, date: Date, conditions: List<Text>, marks: List<Mark> }

pub data Learner { name: Text, lessons: List<Lesson> }

pub fn Lesson.assesses(self, skill: Str) -> Bool { @marks.any(mark => mark.skill == skill) }

pub fn Lesson.is_before(self, other: Lesson) -> Bool {
  @date.day_number() < other.date.day_number()
}

// A mark, with the lesson that it was given in.
pub data DatedMark { mark: Mark, lesson: Text, date: Date }

// Returns the marks in any of these skills, in the order of the lessons.
pub fn marks_in(lessons: [Lesson], skills: [Text]) -> List<DatedMark> {
  var found = List<DatedMark>()
  for lesson in lessons {
    for mark in lesson.marks {
      if skills.has(mark.skill) {
        found.push(DatedMark { mark, lesson: lesson.label, date: lesson.date })
      }
    }
  }

  found
}

// Names a lesson for a reader.
pub fn cite(label: Str, date: Date) -> Text { "lesson {label} ({date})" }
