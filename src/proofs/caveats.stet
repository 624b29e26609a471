// Why a credit's caveats are empty just if none is due, and stay complete among other reasons.
part of caveats

pub proof fn caveats_stay_covered(
  reasons: [Reason],
  more: [Reason],
  lessons: [Lesson],
  skill: NewSkill,
  given: Credit,
  weighing: Weighing,
) {
  require has_every_caveat(reasons, lessons, skill, given, weighing)
  require every reason in reasons { more.has(reason) }
  claim has_every_caveat(more, lessons, skill, given, weighing)
}

proof fn true_caveat_is_due(
  reason: Reason,
  lessons: [Lesson],
  skill: NewSkill,
  given: Credit,
  weighing: Weighing,
) {
  require is_true_caveat(reason, lessons, skill, given, weighing)
  claim not has_every_caveat([], lessons, skill, given, weighing)
}
