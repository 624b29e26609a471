// Chooses the way that a need uses.
import ./history { Lesson, Level, precedes }
import ./quota { held_to_quota, tally }
import ./support { Support, is_last_to_meet, justifies, shows_together, uncapped_support }
import ./syllabus { Need, Way, Weighing }

// The way that a need uses, as a position in its ways, with that way's lesson and worth.
pub data Choice { way: Size, lesson: Size, level: Level }

// Rule 12. The level is within the way's limit. If it takes several lessons, that many count.
pub spec fn permits(lessons: [Lesson], way: Way, weighing: Weighing, level: Int) -> Bool {
  way.allows(level)
    and (weighing.takes(level) == 1 or tally(lessons, way, weighing) >= weighing.takes(level))
}

// One lesson justifies this level by one of the need's ways, within that way's limit and the quota.
pub spec fn reaches(lessons: [Lesson], need: Need, weighing: Weighing, level: Int) -> Bool {
  any way in need.ways {
    permits(lessons, way, weighing, level)
      and any lesson in lessons { justifies(lessons, lesson, way, weighing, level) }
  }
}

// The chosen way's latest lesson justifies the chosen level, which is within its limit and the
// quota.
spec fn is_supported(choice: Choice, lessons: [Lesson], need: Need, weighing: Weighing) -> Bool {
  choice.way < need.ways.size
    and permits(lessons, need.ways[choice.way], weighing, choice.level)
    and choice.lesson < lessons.size
    and is_last_to_meet(lessons, lessons[choice.lesson], need.ways[choice.way])
    and justifies(lessons, lessons[choice.lesson], need.ways[choice.way], weighing, choice.level)
}

// Rule 3. No way is worth more than the chosen one. None that's worth as much has a lesson that's
// known to be later, and any that's written above it has one that's known to be earlier.
pub spec fn is_best_choice(
  choice: Choice,
  lessons: [Lesson],
  need: Need,
  weighing: Weighing,
) -> Bool {
  is_supported(choice, lessons, need, weighing)
    and not reaches(lessons, need, weighing, choice.level + 1)
    and every at, way in need.ways {
      every lesson in lessons {
        if permits(lessons, way, weighing, choice.level)
            and justifies(lessons, lesson, way, weighing, choice.level) {
          not precedes(lessons[choice.lesson], lesson)
            and (at >= choice.way or precedes(lesson, lessons[choice.lesson]))
        }
      }
    }
}

// Returns the way that's worth most, or none if no lesson meets any. A tie goes to the way whose
// lesson is known to be later, and then to the first written.
pub fn choose(lessons: [Lesson], need: Need, weighing: Weighing) -> Choice? {
  claim if result is some(choice) { is_best_choice(choice, lessons, need, weighing) }
  claim if result is none { not reaches(lessons, need, weighing, 0) }

  var best: Choice? = none
  for at, way in need.ways {
    invariant if best is some(choice) {
      choice.way < at and is_supported(choice, lessons, need, weighing)
    }

    invariant every place, earlier in need.ways[..at] {
      every lesson in lessons {
        every level: Int {
          if permits(lessons, earlier, weighing, level)
              and justifies(lessons, lesson, earlier, weighing, level) {
            best is some(choice)
              and level <= choice.level
              and (level < choice.level
                or (not precedes(lessons[choice.lesson], lesson)
                  and (place >= choice.way or precedes(lesson, lessons[choice.lesson]))))
          }
        }
      }
    }

    Support { lesson, level } = capped_support(lessons, way, weighing) else continue
    if best is some(rival)
        and (level, lessons[lesson].when()) <= (rival.level, lessons[rival.lesson].when()) {
      continue
    }

    best = Choice { way: at, lesson, level }
  }

  best
}

// Returns a way's lesson, and what the way is worth under its two caps: its limit and the quota.
fn capped_support(lessons: [Lesson], way: Way, weighing: Weighing) -> Support? {
  claim (result is none) == every lesson in lessons { not shows_together(lesson, way) }
  claim if result is some(found) {
    found.lesson < lessons.size
      and is_last_to_meet(lessons, lessons[found.lesson], way)
      and justifies(lessons, lessons[found.lesson], way, weighing, found.level)
      and permits(lessons, way, weighing, found.level)
  }

  // The way is worth no higher level.
  claim if result is some(found) {
    every level: Int {
      if level > found.level and permits(lessons, way, weighing, level) {
        every lesson in lessons { not justifies(lessons, lesson, way, weighing, level) }
      }
    }
  }

  Support { lesson, level } = try uncapped_support(lessons, way, weighing)
  Support { lesson, level: held_to_quota(lessons, way, weighing, way.held_to_limit(level)) }
}
