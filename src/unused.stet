// Finds the old achievements that count toward nothing.
import time { Date }
import ./history { Lesson, marks_in }
import ./syllabus { Syllabus }

// A learner's best mark in an old skill. `wanted_by` has the new skills that draw on it, none of
// which is credited.
pub data Achievement { skill: Text, grade: Text, lesson: Text, date: Date, wanted_by: List<Text> }

// `credited` has the names of the new skills that the learner is credited with.
pub fn achievements(lessons: [Lesson], syllabus: Syllabus, credited: [Text]) -> List<Achievement> {
  var found = List<Achievement>()
  for _, term in syllabus.terms {
    :old_skill(skill) = term else continue
    wanted_by = syllabus.skills.filter(new => new.draws_on(skill)).map(new => new.name)
    if wanted_by.any(name => credited.has(name)) { continue }

    marks = marks_in(lessons, [skill])
    best = marks.max_by(dated => (dated.mark.grade.rank, dated.lesson.when())) else continue
    grade = best.mark.grade.name
    Lesson { label, date, .. } = best.lesson
    found.push(Achievement { skill, grade, lesson: label, date, wanted_by })
  }

  found
}
