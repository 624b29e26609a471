// A small school that several modules' tests share.
import time { Date }
import ./history { Lesson, Level, Mark, OldGrade }
import ./syllabus { LessonCount, Quota, Way, Weighing }

pub const today = Date { year: 2027, month: 1, day: 7 }

pub const headings = "learner,lesson,date,conditions,junctions,mirrors,reversing\n"

// Every line break but LF and CR LF, which end a line. They're listed again here, so that the tests
// notice if the program drops one.
pub const rare_breaks: List<Text> = ["\r", "\u{b}", "\u{c}", "\u{85}", "\u{2028}", "\u{2029}"]

pub const hidden_break = "there's a line break inside this line, so type it again"

pub const several_lines =
  "this row runs over several lines, so write out any ditto marks and keep notes on one line"

pub const rules = """
  new grades: Learning, Practising, Ready
  old grade: 1 = nothing
  old grade: 2 = Learning
  old grade: 3 = Practising
  old grade: 4 = Practising
  old grade: 5 = Ready
  old skills: junctions, mirrors, reversing
  conditions: dark, rain
  stale after: 100 days
  expired after: 200 days
  new skill: Night junctions
    one lesson with: junctions, dark
    one lesson with: mirrors
  """

pub const weighing = Weighing {
  today,
  stale_after_days: 100,
  expired_after_days: 200,
  grades: ["Learning", "Practising", "Ready"],
}

// The same school, when its top grade takes this many lessons.
pub fn taking(lessons: LessonCount) -> Weighing {
  Weighing { ..weighing, quota: Quota { lessons, digits: "{lessons}" } }
}

pub const junctions = Way { skills: ["junctions"], conditions: [] }
pub const mirrors_alone = Way { skills: ["mirrors"], conditions: [] }
pub const night_junctions = Way { skills: ["junctions"], conditions: ["dark"] }

// The lesson is named after its age, and each old grade after its level.
pub fn lesson(days_ago: Int, marks: [(Str, Level)], conditions: [Text] = []) -> Lesson {
  Lesson {
    label: "{days_ago}",
    date: today.plus_days(-days_ago) else panic("that's a recent date"),
    conditions,
    marks: marks.map(((skill, level)) => Mark {
      skill,
      grade: OldGrade { name: "{level}", rank: level, level },
    }),
  }
}
