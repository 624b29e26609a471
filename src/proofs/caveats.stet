// Why a credit's caveats are empty just if none is due, and stay complete among other reasons.
part of caveats

pub proof fn caveats_stay_covered(
  reasons: [Reason],
  more: [Reason],
  lessons: [Lesson],
  skill: NewSkill,
  given: Credit,
  grades: [Text],
) {
  require has_every_caveat(reasons, lessons, skill, given, grades)
  require every reason in reasons { more.has(reason) }
  claim has_every_caveat(more, lessons, skill, given, grades)
}

proof fn true_caveat_is_due(
  reason: Reason,
  lessons: [Lesson],
  skill: NewSkill,
  given: Credit,
  grades: [Text],
) {
  require is_true_caveat(reason, lessons, skill, given, grades)
  claim not has_every_caveat([], lessons, skill, given, grades)
}
