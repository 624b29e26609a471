// Finds the reasons to reassess a credited skill that don't change its grade.
import ./credit { Basis, Credit, credit, has_due_lessons }
import ./history { DatedMark, Lesson, Level, Mark, marks_in, precedes, was_marked }
import ./reason { Reason, cite_mark, mark_wording, way_wording }
import ./syllabus { NewSkill, Way, Weighing }

part proofs/caveats

// The grade is below the top, and is the limit of the way that's used.
spec fn is_at_limit(used: Way, level: Int, weighing: Weighing) -> Bool {
  1 <= level < weighing.top() and used.limit is some(limit) and limit == level
}

// The wordings are written out again here, so that a slip in the code's can't change these.
spec fn tells_limit(reason: Reason, used: Way, level: Int, weighing: Weighing) -> Bool {
  is_at_limit(used, level, weighing)
    and reason.kind is :limit
    and reason.detail
      == "a lesson with ".bytes
        + way_wording(used)
        + " is worth at most ".bytes
        + weighing.grades[level - 1].bytes
}

// No mark in this one's skill is known to be later, and none that may be is worth less.
spec fn is_latest(mark: Mark, lesson: Lesson, lessons: [Lesson]) -> Bool {
  every other in lessons {
    every rival in other.marks {
      if rival.skill == mark.skill and not precedes(other, lesson) {
        not precedes(lesson, other) and mark.grade.level <= rival.grade.level
      }
    }
  }
}

// The way that's used leaves out this old skill. One of its latest marks is worth less than
// `level`, and may have come after the earliest lesson of the basis.
spec fn is_passed_over(skill: Text, lessons: [Lesson], basis: Basis, level: Int) -> Bool {
  not basis.way().skills.has(skill) and any lesson in lessons {
    not precedes(lesson, basis.lessons[0])
      and (any mark in lesson.marks { mark.skill == skill and mark.grade.level < level })
      and every other in lessons {
        every mark in other.marks { not (mark.skill == skill and precedes(lesson, other)) }
      }
  }
}

// The reason quotes the latest mark in this old skill, and names the way that's used.
spec fn tells_latest(reason: Reason, skill: Text, lessons: [Lesson], used: Way) -> Bool {
  reason.kind is :other_way and any lesson in lessons {
    any mark in lesson.marks {
      mark.skill == skill
        and is_latest(mark, lesson, lessons)
        and reason.detail
          == skill.bytes
            + " was marked ".bytes
            + mark_wording(mark, lesson)
            + ", but the grade rests on ".bytes
            + way_wording(used)
    }
  }
}

spec fn is_true_of_need(
  reason: Reason,
  lessons: [Lesson],
  basis: Basis,
  weighing: Weighing,
  level: Int,
) -> Bool {
  tells_limit(reason, basis.way(), level, weighing) or any way in basis.need.ways {
    any skill in way.skills {
      is_passed_over(skill, lessons, basis, level)
        and tells_latest(reason, skill, lessons, basis.way())
    }
  }
}

// Rule 11. The reasons tell of a limit that's the grade, and of each old skill that's passed over.
spec fn covers_need(
  reasons: [Reason],
  lessons: [Lesson],
  basis: Basis,
  weighing: Weighing,
  level: Int,
) -> Bool {
  used = basis.way()
  (not is_at_limit(used, level, weighing)
      or any reason in reasons { tells_limit(reason, used, level, weighing) })
    and every way in basis.need.ways {
      every skill in way.skills {
        if is_passed_over(skill, lessons, basis, level) {
          any reason in reasons { tells_latest(reason, skill, lessons, used) }
        }
      }
    }
}

pub spec fn is_true_caveat(
  reason: Reason,
  lessons: [Lesson],
  given: Credit,
  weighing: Weighing,
) -> Bool {
  opaque
  any basis in given.bases {
    is_true_of_need(reason, lessons, basis, weighing, given.level)
  }
}

pub spec fn has_every_caveat(
  reasons: [Reason],
  lessons: [Lesson],
  given: Credit,
  weighing: Weighing,
) -> Bool {
  opaque
  every basis in given.bases { covers_need(reasons, lessons, basis, weighing, given.level) }
}

pub fn caveats(lessons: [Lesson], given: Credit, weighing: Weighing) -> List<Reason> {
  claim every reason in result { is_true_caveat(reason, lessons, given, weighing) }
  claim has_every_caveat(result, lessons, given, weighing)
  claim result.is_empty() == has_every_caveat([], lessons, given, weighing)

  var all = List<Reason>()
  for done, basis in given.bases {
    invariant every reason in all { is_true_caveat(reason, lessons, given, weighing) }
    invariant every earlier in given.bases[..done] {
      covers_need(all, lessons, earlier, weighing, given.level)
    }

    found = need_caveats(lessons, basis, weighing, given.level)
    spec before = all
    for at, reason in found {
      invariant every earlier in before { all.has(earlier) }
      invariant every earlier in found[..at] { all.has(earlier) }

      all.push_unique(reason)
    }
  }

  prove every reason in all { not has_every_caveat([], lessons, given, weighing) } by {
    true_caveat_is_due(reason, lessons, given, weighing)
  }

  all
}

// Nobody is sent out with a grade that their latest mark in any of a need's old skills contradicts,
// in whichever way, unless a reason quotes it, or it came before every lesson that's quoted for
// the need.
pub proof fn lower_mark_is_never_hidden(
  lessons: [Lesson],
  skill: NewSkill,
  weighing: Weighing,
  latest: Lesson,
  mark: Mark,
) {
  require lessons.has(latest), latest.marks.has(mark)
  require every lesson in lessons {
    not (precedes(latest, lesson) and lesson.assesses(mark.skill))
  }

  claim if credit(lessons, skill, weighing) is some(given) and mark.grade.level < given.level {
    told = caveats(lessons, given, weighing)
    every basis in given.bases {
      if any way in basis.need.ways { way.skills.has(mark.skill) } {
        (every lesson in basis.lessons { precedes(latest, lesson) })
          or any reason in told { tells_latest(reason, mark.skill, lessons, basis.way()) }
      }
    }
  }

  if credit(lessons, skill, weighing) is some(given) and mark.grade.level < given.level {
    told = caveats(lessons, given, weighing)
    prove every basis in given.bases {
      has_due_lessons(basis, lessons, weighing, given.level)
        and every lesson in basis.lessons { not precedes(lesson, basis.lessons[0]) }
    }

    prove every basis in given.bases {
      precedes(latest, basis.lessons[0]) or is_passed_over(mark.skill, lessons, basis, given.level)
    }

    prove every basis in given.bases { covers_need(told, lessons, basis, weighing, given.level) }
  }
}

fn need_caveats(lessons: [Lesson], basis: Basis, weighing: Weighing, level: Level) -> List<Reason> {
  claim every reason in result { is_true_of_need(reason, lessons, basis, weighing, level) }
  claim covers_need(result, lessons, basis, weighing, level)

  used = basis.way()
  var found = List<Reason>()
  if level < weighing.top() and used.limit == level {
    detail = "a lesson with {used.spelled_out()} is worth at most {weighing.grade_name(level)}"
    found.push(Reason { kind: :limit, detail })
  }

  passed_over = basis.need.ways.flat_map(
    way => way.skills.filter_map(skill => other_way(skill, lessons, basis, level))
  )

  // This step keeps the proof quick.
  prove every way in basis.need.ways {
    every skill in way.skills {
      if is_passed_over(skill, lessons, basis, level) {
        any reason in passed_over { tells_latest(reason, skill, lessons, used) }
      }
    }
  }

  found + passed_over
}

fn other_way(skill: Text, lessons: [Lesson], basis: Basis, level: Level) -> Reason? {
  claim (result is not none) == is_passed_over(skill, lessons, basis, level)
  claim if result is some(reason) { tells_latest(reason, skill, lessons, basis.way()) }

  used = basis.way()
  if used.skills.has(skill) { return none }
  DatedMark { mark, lesson } = try latest_mark(lessons, skill)
  if mark.grade.level >= level or lesson.is_before(basis.lessons[0]) { return none }

  marked = cite_mark(mark, lesson)
  detail = "{skill} was marked {marked}, but the grade rests on {used.spelled_out()}"
  Reason { kind: :other_way, detail }
}

// On a day with no order, this is the lowest. Of equal ones `max_by` takes the first in the list,
// which `put_in_order` has made the first by spelling.
fn latest_mark(lessons: [Lesson], skill: Text) -> DatedMark? {
  claim (result is not none) == was_marked(lessons, skill)
  claim if result is some(found) {
    lessons.has(found.lesson)
      and found.lesson.marks.has(found.mark)
      and found.mark.skill == skill
      and is_latest(found.mark, found.lesson, lessons)
  }

  marks_in(lessons, [skill])
    .max_by(dated => (dated.lesson.when(), -dated.mark.grade.level, -dated.mark.grade.rank))
}
