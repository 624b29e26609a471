// Finds the old achievements that count toward nothing.
import time { Date }
import ./history { Lesson, marks_in, precedes, was_marked }
import ./syllabus { Syllabus }

// A learner's best mark in an old skill. `wanted_by` has the new skills that draw on it.
pub data Achievement { skill: Text, grade: Text, lesson: Text, date: Date, wanted_by: List<Text> }

// It quotes a lesson's mark. No mark in that skill is better, or as good and known to be later.
pub spec fn is_best_mark(found: Achievement, lessons: [Lesson]) -> Bool {
  any lesson in lessons {
    lesson.label == found.lesson and lesson.date == found.date and any best in lesson.marks {
      best.skill == found.skill and best.grade.name == found.grade and every other in lessons {
        every mark in other.marks {
          if mark.skill == found.skill {
            mark.grade.rank < best.grade.rank
              or (mark.grade.rank == best.grade.rank and not precedes(lesson, other))
          }
        }
      }
    }
  }
}

// `in_evidence` has the old skills that the learner's credits have marks from.
pub fn achievements(
  lessons: [Lesson],
  syllabus: Syllabus,
  in_evidence: [Text],
) -> List<Achievement> {
  claim every item in result {
    is_best_mark(item, lessons) and not in_evidence.has(item.skill)
  }

  claim every item in result {
    item.wanted_by == syllabus.skills.filter(new => new.draws_on(item.skill)).map(new => new.name)
  }

  // No old skill is left out.
  claim every _, term in syllabus.terms {
    if term is :old_skill(skill) and was_marked(lessons, skill) {
      in_evidence.has(skill) or any item in result { item.skill == skill }
    }
  }

  var found = List<Achievement>()
  for _, term in syllabus.terms {
    :old_skill(skill) = term else continue
    if in_evidence.has(skill) { continue }

    // Of equal marks on a day with no order, `max_by` takes the first in the list, which
    // `put_in_order` has made the first by spelling.
    marks = marks_in(lessons, [skill])
    best = marks.max_by(dated => (dated.mark.grade.rank, dated.lesson.when())) else continue
    grade = best.mark.grade.name
    Lesson { label, date, .. } = best.lesson
    wanted_by = syllabus.skills.filter(new => new.draws_on(skill)).map(new => new.name)
    found.push(Achievement { skill, grade, lesson: label, date, wanted_by })
  }

  found
}
