// Decides which grade a learner's lessons support.
import ./history { Lesson, Level }
import ./syllabus { Need, Weighing }

// `lesson` is a position in the learner's lessons.
pub data Support { lesson: Size, level: Level }

// This one lesson has a mark for each of the need's skills, and each of its conditions.
spec fn shows_together(lesson: Lesson, need: Need) -> Bool {
  (every skill in need.skills {
    any mark in lesson.marks { mark.skill == skill }
  }) and (every condition in need.conditions { lesson.conditions.has(condition) })
}

// No mark in the need's skills, from that lesson's day on, is now worth less than `level`. Nor is
// the lesson too old for it.
spec fn still_stands(
  lessons: [Lesson],
  lesson: Lesson,
  need: Need,
  weighing: Weighing,
  level: Int,
) -> Bool {
  level <= weighing.worth(weighing.top, lesson.date) and every later in lessons {
    every mark in later.marks {
      if later.date.day_number() >= lesson.date.day_number() and need.skills.has(mark.skill) {
        level <= weighing.worth(mark.grade.level, later.date)
      }
    }
  }
}

// Returns the lesson that best supports a need, or none if no lesson meets it.
//
// That's the latest one which meets it: any setback that follows it also follows the earlier ones,
// and they're older.
pub fn support(lessons: [Lesson], need: Need, weighing: Weighing) -> Support? {
  claim (result is none) == every lesson in lessons { not shows_together(lesson, need) }
  claim if result is some(found) {
    found.lesson < lessons.size
      and shows_together(lessons[found.lesson], need)
      and still_stands(lessons, lessons[found.lesson], need, weighing, found.level)
  }

  // No lesson supports a higher level.
  claim if result is some(found) {
    every lesson in lessons {
      not (shows_together(lesson, need)
        and still_stands(lessons, lesson, need, weighing, found.level + 1))
    }
  }

  lesson = try latest_meeting(lessons, need)
  Support { lesson, level: standing_level(lessons, lessons[lesson], need, weighing) }
}

// Of several on the same day, this returns the last in the list.
fn latest_meeting(lessons: [Lesson], need: Need) -> Size? {
  claim if result is some(found) {
    found < lessons.size and shows_together(lessons[found], need)
  }

  claim every lesson in lessons {
    if shows_together(lesson, need) {
      result is some(found) and lesson.date.day_number() <= lessons[found].date.day_number()
    }
  }

  var latest: Size? = none
  for at, lesson in lessons {
    if latest is some(found) and lesson.is_before(lessons[found]) { continue }
    if need.is_met_by(lesson) { latest = at }
  }

  latest
}

// The cards don't say in which order a day's lessons came, so all of that day's marks count.
fn standing_level(lessons: [Lesson], lesson: Lesson, need: Need, weighing: Weighing) -> Level {
  claim still_stands(lessons, lesson, need, weighing, result)
  claim not still_stands(lessons, lesson, need, weighing, result + 1)

  var level = weighing.worth(weighing.top, lesson.date)
  for later in lessons {
    if later.is_before(lesson) { continue }
    for mark in later.marks {
      if need.skills.has(mark.skill) {
        level = min(level, weighing.worth(mark.grade.level, later.date))
      }
    }
  }

  level
}
