// Decides which grade a learner's lessons support.
import time
import ./history { Lesson, Level, Mark, precedes }
import ./syllabus { Way, NewSkill, Weighing }

// `lesson` is a position in the learner's lessons.
pub data Support { lesson: Size, level: Level }

// `supports` has one item for each of the skill's needs, in their order.
pub data Credit { level: Level, supports: List<Support> }

// This one lesson has a mark for each of the way's skills, and each of its conditions.
pub spec fn shows_together(lesson: Lesson, way: Way) -> Bool {
  (every skill in way.skills {
    any mark in lesson.marks { mark.skill == skill }
  }) and (every condition in way.conditions { lesson.conditions.has(condition) })
}

// This lesson meets the way, and none that does is known to be later.
pub spec fn is_last_to_meet(lessons: [Lesson], last: Lesson, way: Way) -> Bool {
  shows_together(last, way)
    and every other in lessons { not (shows_together(other, way) and precedes(last, other)) }
}

// No mark in the way's skills is now worth less than `level`, unless it's known to have come
// before that lesson. Nor is the lesson too old for it.
spec fn still_stands(
  lessons: [Lesson],
  lesson: Lesson,
  way: Way,
  weighing: Weighing,
  level: Int,
) -> Bool {
  level <= weighing.worth(weighing.top, lesson.date) and every later in lessons {
    every mark in later.marks {
      if not precedes(later, lesson) and way.skills.has(mark.skill) {
        level <= weighing.worth(mark.grade.level, later.date)
      }
    }
  }
}

pub spec fn justifies(
  lessons: [Lesson],
  lesson: Lesson,
  way: Way,
  weighing: Weighing,
  level: Int,
) -> Bool {
  shows_together(lesson, way) and still_stands(lessons, lesson, way, weighing, level)
}

// Each of the skill's needs has a lesson that justifies this level.
pub spec fn earns(lessons: [Lesson], skill: NewSkill, weighing: Weighing, level: Int) -> Bool {
  every need in skill.needs {
    any lesson in lessons { justifies(lessons, lesson, need, weighing, level) }
  }
}

// Returns the highest grade that the lessons support, or none if they support no grade.
pub fn credit(lessons: [Lesson], skill: NewSkill, weighing: Weighing) -> Credit? {
  // Each need is given a lesson that justifies the whole grade.
  claim if result is some(given) {
    given.level >= 1
      and given.supports.size == skill.needs.size > 0
      and every at, found in given.supports {
        found.lesson < lessons.size
          and justifies(lessons, lessons[found.lesson], skill.needs[at], weighing, given.level)
      }
  }

  // For some need, no lesson would justify the next grade up.
  claim skill.needs.is_empty() or any need in skill.needs {
    every lesson in lessons {
      not justifies(lessons, lesson, need, weighing, (result?.level else 0) + 1)
    }
  }

  var supports = List<Support>()
  for done, need in skill.needs {
    invariant supports.size == done
    invariant every at, found in supports { support(lessons, skill.needs[at], weighing) == found }

    supports.push(try support(lessons, need, weighing))
  }

  level = (try supports.min_by(found => found.level)).level
  if level == 0 { return none }
  Credit { level, supports }
}

// Nobody is sent out with a grade that their latest mark in one of its old skills contradicts,
// whatever the conditions of that lesson were.
pub proof fn latest_mark_is_never_overruled(
  lessons: [Lesson],
  skill: NewSkill,
  weighing: Weighing,
  need: Way,
  latest: Lesson,
  mark: Mark,
) {
  require skill.needs.has(need), need.skills.has(mark.skill)
  require lessons.has(latest), latest.marks.has(mark)
  require every lesson in lessons {
    not (precedes(latest, lesson) and lesson.assesses(mark.skill))
  }

  claim if credit(lessons, skill, weighing) is some(given) { given.level <= mark.grade.level }
}

// Nobody is credited on the strength of a lesson that has expired.
pub proof fn expired_lesson_earns_nothing(lessons: [Lesson], skill: NewSkill, weighing: Weighing) {
  claim if credit(lessons, skill, weighing) is some(given) {
    every found in given.supports {
      time.days_between(lessons[found.lesson].date, weighing.today) <= weighing.expired_after_days
    }
  }
}

// Returns the lesson that best supports a way, or none if no lesson meets it.
//
// That's the latest one which meets it: any setback that follows it also follows the earlier ones,
// and they're no newer.
pub fn support(lessons: [Lesson], way: Way, weighing: Weighing) -> Support? {
  claim (result is none) == every lesson in lessons { not shows_together(lesson, way) }
  claim if result is some(found) {
    found.lesson < lessons.size
      and is_last_to_meet(lessons, lessons[found.lesson], way)
      and justifies(lessons, lessons[found.lesson], way, weighing, found.level)
  }

  // No lesson supports a higher level.
  claim if result is some(found) {
    every lesson in lessons {
      not justifies(lessons, lesson, way, weighing, found.level + 1)
    }
  }

  lesson = try latest_meeting(lessons, way)
  Support { lesson, level: standing_level(lessons, lessons[lesson], way, weighing) }
}

// Of several whose order isn't known, this returns the last in the list.
fn latest_meeting(lessons: [Lesson], way: Way) -> Size? {
  claim if result is some(found) { found < lessons.size and shows_together(lessons[found], way) }

  claim every lesson in lessons {
    if shows_together(lesson, way) {
      result is some(found) and not precedes(lessons[found], lesson)
    }
  }

  var latest: Size? = none
  for at, lesson in lessons {
    if latest is some(found) and lesson.is_before(lessons[found]) { continue }
    if way.is_met_by(lesson) { latest = at }
  }

  latest
}

// If the lesson's day has no order, all of that day's marks count.
fn standing_level(lessons: [Lesson], lesson: Lesson, way: Way, weighing: Weighing) -> Level {
  claim still_stands(lessons, lesson, way, weighing, result)
  claim not still_stands(lessons, lesson, way, weighing, result + 1)

  var level = weighing.worth(weighing.top, lesson.date)
  for later in lessons {
    if later.is_before(lesson) { continue }
    for mark in later.marks {
      if way.skills.has(mark.skill) {
        level = min(level, weighing.worth(mark.grade.level, later.date))
      }
    }
  }

  level
}
