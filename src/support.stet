// What one way is worth by its marks and their ages, before its limit and the quota.
import ./history { Lesson, Level, precedes }
import ./syllabus { Way, Weighing }

// `lesson` is a position in the learner's lessons.
pub data Support { lesson: Size, level: Level }

// This one lesson has a mark for each of the way's skills, and each of its conditions.
pub spec fn shows_together(lesson: Lesson, way: Way) -> Bool {
  (every skill in way.skills {
    any mark in lesson.marks { mark.skill == skill }
  }) and (every condition in way.conditions { lesson.conditions.has(condition) })
}

// This lesson meets the way, and none that does is known to be later.
pub spec fn is_last_to_meet(lessons: [Lesson], last: Lesson, way: Way) -> Bool {
  shows_together(last, way)
    and every other in lessons { not (shows_together(other, way) and precedes(last, other)) }
}

// No mark in the way's skills is now worth less than `level`, unless it's known to have come
// before that lesson. Nor is the lesson too old for it.
spec fn still_stands(
  lessons: [Lesson],
  lesson: Lesson,
  way: Way,
  weighing: Weighing,
  level: Int,
) -> Bool {
  level <= weighing.worth(weighing.top(), lesson.date) and every later in lessons {
    every mark in later.marks {
      if not precedes(later, lesson) and way.skills.has(mark.skill) {
        level <= weighing.worth(mark.grade.level, later.date)
      }
    }
  }
}

pub spec fn justifies(
  lessons: [Lesson],
  lesson: Lesson,
  way: Way,
  weighing: Weighing,
  level: Int,
) -> Bool {
  shows_together(lesson, way) and still_stands(lessons, lesson, way, weighing, level)
}

// Returns the lesson that best supports a way, before any limit or quota, or none if no lesson
// meets it.
//
// That's the latest one which meets it: any setback that follows it also follows the earlier ones,
// and they're no newer.
pub fn uncapped_support(lessons: [Lesson], way: Way, weighing: Weighing) -> Support? {
  claim (result is none) == every lesson in lessons { not shows_together(lesson, way) }
  claim if result is some(found) {
    found.lesson < lessons.size
      and is_last_to_meet(lessons, lessons[found.lesson], way)
      and justifies(lessons, lessons[found.lesson], way, weighing, found.level)
  }

  // No lesson supports a higher level.
  claim if result is some(found) {
    every lesson in lessons {
      not justifies(lessons, lesson, way, weighing, found.level + 1)
    }
  }

  lesson = try latest_meeting(lessons, way)
  Support { lesson, level: standing_level(lessons, lessons[lesson], way, weighing) }
}

// Of several whose order isn't known, this returns the last in the list, which `put_in_order` has
// made the last by spelling.
fn latest_meeting(lessons: [Lesson], way: Way) -> Size? {
  claim if result is some(found) { found < lessons.size and shows_together(lessons[found], way) }

  claim every lesson in lessons {
    if shows_together(lesson, way) {
      result is some(found) and not precedes(lessons[found], lesson)
    }
  }

  var latest: Size? = none
  for at, lesson in lessons {
    if latest is some(found) and lesson.is_before(lessons[found]) { continue }
    if way.is_met_by(lesson) { latest = at }
  }

  latest
}

// If the lesson's day has no order, all of that day's marks count.
fn standing_level(lessons: [Lesson], lesson: Lesson, way: Way, weighing: Weighing) -> Level {
  claim still_stands(lessons, lesson, way, weighing, result)
  claim not still_stands(lessons, lesson, way, weighing, result + 1)

  var level = weighing.worth(weighing.top(), lesson.date)
  for later in lessons {
    if later.is_before(lesson) { continue }
    for mark in later.marks {
      if way.skills.has(mark.skill) {
        level = min(level, weighing.worth(mark.grade.level, later.date))
      }
    }
  }

  level
}
