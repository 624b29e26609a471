// Decides which grade a learner's lessons support for a new skill, and which lessons it rests on.
import time
import ./choice { Choice, choose, is_best_choice, reaches }
import ./history { Lesson, Level, Mark, coincide, precedes }
import ./quota { counted_toward_top, tally }
import ./support { justifies, shows_together }
import ./syllabus { Need, NewSkill, Quota, Way, Weighing }

part credit_harms

// What a credit rests on for one need. `lessons` are those that the record names, earliest first.
pub data Basis { need: read Need, choice: Choice, lessons: List<read Lesson> }
  where choice.way < need.ways.size and lessons.size > 0

// The way that the need uses.
pub fn Basis.way(self) -> read Way { @need.ways[@choice.way] }

// There's a basis for each of the skill's needs, in their order.
pub data Credit { level: Level, bases: List<Basis> }

pub spec fn earns(lessons: [Lesson], skill: NewSkill, weighing: Weighing, level: Int) -> Bool {
  every need in skill.needs { reaches(lessons, need, weighing, level) }
}

// The skill has needs, and the credit has a basis for each in turn.
pub spec fn covers_each_need(given: Credit, skill: NewSkill) -> Bool {
  given.bases.size == skill.needs.size > 0
    and every at, basis in given.bases { basis.need == skill.needs[at] }
}

// Returns the highest grade that the lessons support, or none if they support no grade.
pub fn credit(lessons: [Lesson], skill: NewSkill, weighing: Weighing) -> Credit? {
  // Each need is given its best way, and lessons that justify the whole grade.
  claim if result is some(given) {
    given.level >= 1 and covers_each_need(given, skill) and every basis in given.bases {
      is_best_choice(basis.choice, lessons, basis.need, weighing)
        and given.level <= basis.choice.level
        and has_due_lessons(basis, lessons, weighing, given.level)
    }
  }

  // For some need, no way would justify the next grade up.
  claim skill.needs.is_empty() or not earns(lessons, skill, weighing, (result?.level else 0) + 1)

  var choices = List<Choice>()
  for done, need in skill.needs {
    invariant choices.size == done
    invariant every at, choice in choices { choose(lessons, skill.needs[at], weighing) == choice }

    choices.push(try choose(lessons, need, weighing))
  }

  level = (try choices.min_by(choice => choice.level)).level
  if level == 0 { return none }

  var bases = List<Basis>()
  for done, choice in choices {
    invariant bases.size == done and every at, basis in bases {
      basis.need == skill.needs[at]
        and basis.choice == choices[at]
        and has_due_lessons(basis, lessons, weighing, level)
    }

    bases.push(basis_for(lessons, skill.needs[done], choice, weighing, level))
  }

  Credit { level, bases }
}

// Rule 12. These are as many of the lessons as the level takes. Each justifies it, and is known to
// have followed those ahead of it. Any other that justifies it is earlier than them all, or shares
// a day that has no order with one.
spec fn are_latest_to_justify(
  named: [read Lesson],
  lessons: [Lesson],
  way: Way,
  weighing: Weighing,
  level: Int,
) -> Bool {
  named.size == weighing.takes(level)
    and (every at, lesson in named {
      lessons.has(lesson)
        and justifies(lessons, lesson, way, weighing, level)
        and every ahead in named[..at] { precedes(ahead, lesson) }
    })
    and every other in lessons {
      if justifies(lessons, other, way, weighing, level) {
        (every lesson in named { precedes(other, lesson) })
          or any lesson in named { coincide(other, lesson) }
      }
    }
}

// The basis has the latest lessons that justify this level by its way. If one is enough, it's the
// one that was chosen.
pub spec fn has_due_lessons(
  basis: Basis,
  lessons: [Lesson],
  weighing: Weighing,
  level: Int,
) -> Bool {
  opaque
  are_latest_to_justify(basis.lessons, lessons, basis.way(), weighing, level)
    and (basis.lessons.size > 1 or lessons.get(basis.choice.lesson) == basis.lessons[0])
}

// Finds the lessons that a credit at `level` names for one need.
fn basis_for(
  lessons: [Lesson],
  need: Need,
  choice: Choice,
  weighing: Weighing,
  level: Level,
) -> Basis {
  proved require is_best_choice(choice, lessons, need, weighing) and level <= choice.level
  claim result.need == need and result.choice == choice
  claim has_due_lessons(result, lessons, weighing, level)

  // The other claims call `way` too, so they wouldn't notice a slip in it.
  claim result.way() == need.ways[choice.way]

  wanted = weighing.lessons_for(level)
  if wanted == 1 {
    return Basis { need, choice, lessons: [lessons[choice.lesson]] }
  }

  counted = counted_toward_top(lessons, need.ways[choice.way], weighing)
  var named = List<read Lesson>()
  for at in counted.last_items(wanted) { named.push(lessons[at]) }
  Basis { need, choice, lessons: named }
}
