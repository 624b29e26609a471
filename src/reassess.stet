// Gathers the reasons to reassess a skill: why it falls short, and the caveats on its credit.
import ./caveats { caveats, caveats_stay_covered, has_every_caveat, is_true_caveat }
import ./credit { Credit, credit }
import ./history { Lesson }
import ./reason { Reason }
import ./shortfalls { falls_short, is_true_shortfall, shortfalls }
import ./syllabus { NewSkill, Weighing }

// Each reason is true, of a way or of the credit, and none of the credit's caveats is missing.
pub spec fn explains(
  reasons: [Reason],
  lessons: [Lesson],
  skill: NewSkill,
  weighing: Weighing,
) -> Bool {
  opaque
  decision = credit(lessons, skill, weighing)
  (every reason in reasons {
    is_true_shortfall(reason, lessons, skill, weighing)
      or (decision is some(given) and is_true_caveat(reason, lessons, given, weighing))
  })
    and (any reason in reasons { is_true_shortfall(reason, lessons, skill, weighing) })
      == falls_short(lessons, skill, weighing)
    and if decision is some(given) {
      has_every_caveat(reasons, lessons, given, weighing)
    } else {
      true
    }
}

// The skill falls short, or its credit has a caveat.
pub spec fn is_in_doubt(lessons: [Lesson], skill: NewSkill, weighing: Weighing) -> Bool {
  opaque
  falls_short(lessons, skill, weighing)
    or (credit(lessons, skill, weighing) is some(given)
      and not has_every_caveat([], lessons, given, weighing))
}

// Returns the shortfalls and then the caveats, or nothing if the skill needn't be reassessed.
pub fn reasons_to_reassess(
  lessons: [Lesson],
  skill: NewSkill,
  decision: Credit?,
  weighing: Weighing,
) -> List<Reason> {
  proved require weighing.top() >= 1
  proved require decision == credit(lessons, skill, weighing)
  claim result.is_empty() == not is_in_doubt(lessons, skill, weighing)
  claim explains(result, lessons, skill, weighing)

  short = shortfalls(lessons, skill, weighing)
  given = decision else return short
  found = caveats(lessons, given, weighing)
  spec all = short + found

  // Putting the shortfalls in front loses no caveat.
  proof caveats_stay_covered(found, all, lessons, given, weighing)
  prove every reason in found { not is_true_shortfall(reason, lessons, skill, weighing) }

  prove (any reason in all { is_true_shortfall(reason, lessons, skill, weighing) })
    == not short.is_empty()

  short + found
}
