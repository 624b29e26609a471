// A reason to reassess a skill, and the wording that several kinds share.
import ./history { Lesson, Mark, cite }
import ./syllabus { Way }

// The last two are given by caveats.stet, and the others by shortfalls.stet.
pub type Kind =
  | never_assessed
  | never_together
  | too_low
  | setback
  | stale
  | expired
  | too_few
  | limit
  | other_way

pub data Reason { kind: Kind, detail: Text }

// Names a mark for a reader, as in "5 in lesson 1 (2026-11-02)".
pub fn cite_mark(mark: Mark, lesson: Lesson) -> Text {
  "{mark.grade.name} in {cite(lesson.label, lesson.date)}"
}

// The claims' own copies of `cite_mark` and `Way.spelled_out`, so that a slip in those can't change
// what's claimed.
pub spec fn mark_wording(mark: Mark, lesson: Lesson) -> [u8] {
  "{mark.grade.name} in lesson {lesson.label} ({lesson.date})".bytes
}

pub spec fn way_wording(way: Way) -> [u8] { (way.skills + way.conditions).join(" and ").bytes }
