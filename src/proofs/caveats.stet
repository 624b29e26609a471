// Why a credit's caveats are empty just if none is due, and stay complete among other reasons.
part of caveats

pub proof fn caveats_stay_covered(
  reasons: [Reason],
  more: [Reason],
  lessons: [Lesson],
  given: Credit,
  weighing: Weighing,
) {
  require has_every_caveat(reasons, lessons, given, weighing)
  require every reason in reasons { more.has(reason) }
  claim has_every_caveat(more, lessons, given, weighing)
}

proof fn true_caveat_is_due(reason: Reason, lessons: [Lesson], given: Credit, weighing: Weighing) {
  require is_true_caveat(reason, lessons, given, weighing)
  claim not has_every_caveat([], lessons, given, weighing)
}
