// Harms that a credit never does. They're stated from the learner's side, so that they don't share
// a mistake with the claims that restate the rules.
part of credit

// Nobody is sent out with a grade that their latest mark contradicts in an old skill of a way
// that's used, whatever the conditions of that lesson were.
pub proof fn latest_mark_is_never_overruled(
  lessons: [Lesson],
  skill: NewSkill,
  weighing: Weighing,
  latest: Lesson,
  mark: Mark,
) {
  require lessons.has(latest), latest.marks.has(mark)
  require every lesson in lessons {
    not (precedes(latest, lesson) and lesson.assesses(mark.skill))
  }

  claim if credit(lessons, skill, weighing) is some(given) {
    every basis in given.bases {
      if basis.way().skills.has(mark.skill) { given.level <= mark.grade.level }
    }
  }
}

// Nobody is credited on the strength of a lesson that has expired.
pub proof fn expired_lesson_earns_nothing(lessons: [Lesson], skill: NewSkill, weighing: Weighing) {
  claim if credit(lessons, skill, weighing) is some(given) {
    every basis in given.bases {
      time.days_between(lessons[basis.choice.lesson].date, weighing.today)
        <= weighing.expired_after_days
    }
  }
}

// Nobody loses a grade because the school adds ways to its needs, wherever it writes them.
pub proof fn more_ways_never_lower_a_grade(
  lessons: [Lesson],
  skill: NewSkill,
  widened: NewSkill,
  weighing: Weighing,
) {
  require widened.needs.size == skill.needs.size
  require every at, need in skill.needs {
    every way in need.ways { widened.needs[at].ways.has(way) }
  }

  claim (credit(lessons, skill, weighing)?.level else 0)
    <= (credit(lessons, widened, weighing)?.level else 0)
}

// Nobody is booked for a test on too few good lessons. For each need, as many as the school asks
// for are recent, have all of the way that's used, and have no mark in it below the top.
pub proof fn top_grade_is_never_luck(lessons: [Lesson], skill: NewSkill, weighing: Weighing) {
  claim if credit(lessons, skill, weighing) is some(given) and given.level == weighing.top() {
    every basis in given.bases {
      lessons.count(lesson => is_good(lesson, basis.way(), weighing)) >= weighing.quota.lessons
    }
  }

  prove every need in skill.needs {
    every way in need.ways {
      weighing.top() == 0
        or tally(lessons, way, weighing) <= lessons.count(lesson => is_good(lesson, way, weighing))
    }
  }
}

spec fn is_good(lesson: Lesson, way: Way, weighing: Weighing) -> Bool {
  shows_together(lesson, way)
    and weighing.today.day_number() - lesson.date.day_number() <= weighing.stale_after_days
    and every mark in lesson.marks {
      if way.skills.has(mark.skill) { mark.grade.level >= weighing.top() }
    }
}

// Rule 12. Nobody gains by the quota, and all that anyone loses is one step from the top grade.
pub proof fn quota_costs_only_the_top_step(lessons: [Lesson], skill: NewSkill, weighing: Weighing) {
  spec with_quota = credit(lessons, skill, weighing)?.level else 0
  spec without = credit(lessons, skill, Weighing { ..weighing, quota: Quota {} })?.level else 0
  claim with_quota == without or (without == weighing.top() and with_quota == without - 1)
}
