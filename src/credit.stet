// Decides which grade a learner's lessons support.
import time
import ./history { Lesson, Level, Mark, coincide, precedes }
import ./quota { counted_toward_top, held_to_quota, tally }
import ./support { Support, is_last_to_meet, justifies, shows_together, uncapped_support }
import ./syllabus { Need, NewSkill, Quota, Way, Weighing }

// The way that a need uses, as a position in its ways, with that way's lesson and worth.
pub data Choice { way: Size, lesson: Size, level: Level }

// What a credit rests on for one need. `lessons` are those that the record names, earliest first.
pub data Basis { need: read Need, choice: Choice, lessons: List<read Lesson> }
  where choice.way < need.ways.size and lessons.size > 0

// The way that the need uses.
pub fn Basis.way(self) -> read Way { @need.ways[@choice.way] }

// There's a basis for each of the skill's needs, in their order.
pub data Credit { level: Level, bases: List<Basis> }

// Rule 12. The level is within the way's limit. If it takes several lessons, that many count.
pub spec fn permits(lessons: [Lesson], way: Way, weighing: Weighing, level: Int) -> Bool {
  way.allows(level)
    and (weighing.takes(level) == 1 or tally(lessons, way, weighing) >= weighing.takes(level))
}

// One lesson justifies this level by one of the need's ways, within that way's limit and the quota.
pub spec fn reaches(lessons: [Lesson], need: Need, weighing: Weighing, level: Int) -> Bool {
  any way in need.ways {
    permits(lessons, way, weighing, level)
      and any lesson in lessons { justifies(lessons, lesson, way, weighing, level) }
  }
}

pub spec fn earns(lessons: [Lesson], skill: NewSkill, weighing: Weighing, level: Int) -> Bool {
  every need in skill.needs { reaches(lessons, need, weighing, level) }
}

// The chosen way's latest lesson justifies the chosen level, which is within its limit and the
// quota.
spec fn is_supported(choice: Choice, lessons: [Lesson], need: Need, weighing: Weighing) -> Bool {
  choice.way < need.ways.size
    and permits(lessons, need.ways[choice.way], weighing, choice.level)
    and choice.lesson < lessons.size
    and is_last_to_meet(lessons, lessons[choice.lesson], need.ways[choice.way])
    and justifies(lessons, lessons[choice.lesson], need.ways[choice.way], weighing, choice.level)
}

// Rule 3. No way is worth more than the chosen one. None that's worth as much has a lesson that's
// known to be later, and any that's written above it has one that's known to be earlier.
pub spec fn is_best_choice(
  choice: Choice,
  lessons: [Lesson],
  need: Need,
  weighing: Weighing,
) -> Bool {
  is_supported(choice, lessons, need, weighing)
    and not reaches(lessons, need, weighing, choice.level + 1)
    and every at, way in need.ways {
      every lesson in lessons {
        if permits(lessons, way, weighing, choice.level)
            and justifies(lessons, lesson, way, weighing, choice.level) {
          not precedes(lessons[choice.lesson], lesson)
            and (at >= choice.way or precedes(lesson, lessons[choice.lesson]))
        }
      }
    }
}

// The skill has needs, and the credit has a basis for each in turn.
pub spec fn covers_each_need(given: Credit, skill: NewSkill) -> Bool {
  given.bases.size == skill.needs.size > 0
    and every at, basis in given.bases { basis.need == skill.needs[at] }
}

// Returns the highest grade that the lessons support, or none if they support no grade.
pub fn credit(lessons: [Lesson], skill: NewSkill, weighing: Weighing) -> Credit? {
  // Each need is given its best way, and lessons that justify the whole grade.
  claim if result is some(given) {
    given.level >= 1 and covers_each_need(given, skill) and every basis in given.bases {
      is_best_choice(basis.choice, lessons, basis.need, weighing)
        and given.level <= basis.choice.level
        and has_due_lessons(basis, lessons, weighing, given.level)
    }
  }

  // For some need, no way would justify the next grade up.
  claim skill.needs.is_empty() or not earns(lessons, skill, weighing, (result?.level else 0) + 1)

  var choices = List<Choice>()
  for done, need in skill.needs {
    invariant choices.size == done
    invariant every at, choice in choices { choose(lessons, skill.needs[at], weighing) == choice }

    choices.push(try choose(lessons, need, weighing))
  }

  level = (try choices.min_by(choice => choice.level)).level
  if level == 0 { return none }

  var bases = List<Basis>()
  for done, choice in choices {
    invariant bases.size == done and every at, basis in bases {
      basis.need == skill.needs[at]
        and basis.choice == choices[at]
        and has_due_lessons(basis, lessons, weighing, level)
    }

    bases.push(basis_for(lessons, skill.needs[done], choice, weighing, level))
  }

  Credit { level, bases }
}

// Nobody is sent out with a grade that their latest mark contradicts in an old skill of a way
// that's used, whatever the conditions of that lesson were.
pub proof fn latest_mark_is_never_overruled(
  lessons: [Lesson],
  skill: NewSkill,
  weighing: Weighing,
  latest: Lesson,
  mark: Mark,
) {
  require lessons.has(latest), latest.marks.has(mark)
  require every lesson in lessons {
    not (precedes(latest, lesson) and lesson.assesses(mark.skill))
  }

  claim if credit(lessons, skill, weighing) is some(given) {
    every basis in given.bases {
      if basis.way().skills.has(mark.skill) { given.level <= mark.grade.level }
    }
  }
}

// Nobody is credited on the strength of a lesson that has expired.
pub proof fn expired_lesson_earns_nothing(lessons: [Lesson], skill: NewSkill, weighing: Weighing) {
  claim if credit(lessons, skill, weighing) is some(given) {
    every basis in given.bases {
      time.days_between(lessons[basis.choice.lesson].date, weighing.today)
        <= weighing.expired_after_days
    }
  }
}

// Nobody loses a grade because the school adds ways to its needs, wherever it writes them.
pub proof fn more_ways_never_lower_a_grade(
  lessons: [Lesson],
  skill: NewSkill,
  widened: NewSkill,
  weighing: Weighing,
) {
  require widened.needs.size == skill.needs.size
  require every at, need in skill.needs {
    every way in need.ways { widened.needs[at].ways.has(way) }
  }

  claim (credit(lessons, skill, weighing)?.level else 0)
    <= (credit(lessons, widened, weighing)?.level else 0)
}

// Nobody is booked for a test on too few good lessons. For each need, as many as the school asks
// for are recent, have all of the way that's used, and have no mark in it below the top.
pub proof fn top_grade_is_never_luck(lessons: [Lesson], skill: NewSkill, weighing: Weighing) {
  claim if credit(lessons, skill, weighing) is some(given) and given.level == weighing.top() {
    every basis in given.bases {
      lessons.count(lesson => is_good(lesson, basis.way(), weighing)) >= weighing.quota.lessons
    }
  }

  prove every need in skill.needs {
    every way in need.ways {
      weighing.top() == 0
        or tally(lessons, way, weighing) <= lessons.count(lesson => is_good(lesson, way, weighing))
    }
  }
}

spec fn is_good(lesson: Lesson, way: Way, weighing: Weighing) -> Bool {
  shows_together(lesson, way)
    and weighing.today.day_number() - lesson.date.day_number() <= weighing.stale_after_days
    and every mark in lesson.marks {
      if way.skills.has(mark.skill) { mark.grade.level >= weighing.top() }
    }
}

// Rule 12. Nobody gains by the quota, and all that anyone loses is one step from the top grade.
pub proof fn quota_costs_only_the_top_step(lessons: [Lesson], skill: NewSkill, weighing: Weighing) {
  spec with_quota = credit(lessons, skill, weighing)?.level else 0
  spec without = credit(lessons, skill, Weighing { ..weighing, quota: Quota {} })?.level else 0
  claim with_quota == without or (without == weighing.top() and with_quota == without - 1)
}

// Rule 12. These are as many of the lessons as the level takes. Each justifies it, and is known to
// have followed those ahead of it. Any other that justifies it is earlier than them all, or shares
// a day that has no order with one.
spec fn are_latest_to_justify(
  named: [read Lesson],
  lessons: [Lesson],
  way: Way,
  weighing: Weighing,
  level: Int,
) -> Bool {
  named.size == weighing.takes(level)
    and (every at, lesson in named {
      lessons.has(lesson)
        and justifies(lessons, lesson, way, weighing, level)
        and every ahead in named[..at] { precedes(ahead, lesson) }
    })
    and every other in lessons {
      if justifies(lessons, other, way, weighing, level) {
        (every lesson in named { precedes(other, lesson) })
          or any lesson in named { coincide(other, lesson) }
      }
    }
}

// The basis has the latest lessons that justify this level by its way. If one is enough, it's the
// one that was chosen.
pub spec fn has_due_lessons(
  basis: Basis,
  lessons: [Lesson],
  weighing: Weighing,
  level: Int,
) -> Bool {
  opaque
  are_latest_to_justify(basis.lessons, lessons, basis.way(), weighing, level)
    and (basis.lessons.size > 1 or lessons.get(basis.choice.lesson) == basis.lessons[0])
}

// Finds the lessons that a credit at `level` names for one need.
fn basis_for(
  lessons: [Lesson],
  need: Need,
  choice: Choice,
  weighing: Weighing,
  level: Level,
) -> Basis {
  proved require is_best_choice(choice, lessons, need, weighing) and level <= choice.level
  claim result.need == need and result.choice == choice
  claim has_due_lessons(result, lessons, weighing, level)

  // The other claims call `way` too, so they wouldn't notice a slip in it.
  claim result.way() == need.ways[choice.way]

  wanted = weighing.lessons_for(level)
  if wanted == 1 {
    return Basis { need, choice, lessons: [lessons[choice.lesson]] }
  }

  counted = counted_toward_top(lessons, need.ways[choice.way], weighing)
  var named = List<read Lesson>()
  for at in counted.last_items(wanted) { named.push(lessons[at]) }
  Basis { need, choice, lessons: named }
}

// Returns the way that's worth most, or none if no lesson meets any. A tie goes to the way whose
// lesson is known to be later, and then to the first written.
fn choose(lessons: [Lesson], need: Need, weighing: Weighing) -> Choice? {
  claim if result is some(choice) { is_best_choice(choice, lessons, need, weighing) }
  claim if result is none { not reaches(lessons, need, weighing, 0) }

  var best: Choice? = none
  for at, way in need.ways {
    invariant if best is some(choice) {
      choice.way < at and is_supported(choice, lessons, need, weighing)
    }

    invariant every place, earlier in need.ways[..at] {
      every lesson in lessons {
        every level: Int {
          if permits(lessons, earlier, weighing, level)
              and justifies(lessons, lesson, earlier, weighing, level) {
            best is some(choice)
              and level <= choice.level
              and (level < choice.level
                or (not precedes(lessons[choice.lesson], lesson)
                  and (place >= choice.way or precedes(lesson, lessons[choice.lesson]))))
          }
        }
      }
    }

    Support { lesson, level } = capped_support(lessons, way, weighing) else continue
    if best is some(rival)
        and (level, lessons[lesson].when()) <= (rival.level, lessons[rival.lesson].when()) {
      continue
    }

    best = Choice { way: at, lesson, level }
  }

  best
}

// Returns a way's lesson, and what the way is worth under its two caps: its limit and the quota.
fn capped_support(lessons: [Lesson], way: Way, weighing: Weighing) -> Support? {
  claim (result is none) == every lesson in lessons { not shows_together(lesson, way) }
  claim if result is some(found) {
    found.lesson < lessons.size
      and is_last_to_meet(lessons, lessons[found.lesson], way)
      and justifies(lessons, lessons[found.lesson], way, weighing, found.level)
      and permits(lessons, way, weighing, found.level)
  }

  // The way is worth no higher level.
  claim if result is some(found) {
    every level: Int {
      if level > found.level and permits(lessons, way, weighing, level) {
        every lesson in lessons { not justifies(lessons, lesson, way, weighing, level) }
      }
    }
  }

  Support { lesson, level } = try uncapped_support(lessons, way, weighing)
  Support { lesson, level: held_to_quota(lessons, way, weighing, way.held_to_limit(level)) }
}
