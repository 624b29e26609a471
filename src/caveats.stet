// Finds the reasons to reassess a credited skill that don't change its grade.
import ./credit { Choice, Credit, are_due_quotes, credit }
import ./history { DatedMark, Lesson, Level, Mark, cite, marks_in, precedes, was_marked }
import ./reassess { Reason, quoted, spelling }
import ./syllabus { Need, NewSkill, Way, Weighing }

part proofs/caveats

// The grade is below the top, and is the limit of the way that's used.
spec fn is_at_limit(used: Way, level: Int, weighing: Weighing) -> Bool {
  1 <= level < weighing.top() and used.limit is some(limit) and limit == level
}

// The wordings are written out again here, so that a slip in the code's can't change these.
spec fn tells_limit(reason: Reason, used: Way, level: Int, weighing: Weighing) -> Bool {
  is_at_limit(used, level, weighing)
    and reason.kind is :limit
    and reason.detail
      == "a lesson with ".bytes
        + spelling(used)
        + " is worth at most ".bytes
        + weighing.grades[level - 1].bytes
}

// No mark in this one's skill is known to be later, and none that may be is worth less.
spec fn is_latest(mark: Mark, lesson: Lesson, lessons: [Lesson]) -> Bool {
  every other in lessons {
    every rival in other.marks {
      if rival.skill == mark.skill and not precedes(other, lesson) {
        not precedes(lesson, other) and mark.grade.level <= rival.grade.level
      }
    }
  }
}

// The way that's used leaves out this old skill. One of its latest marks is worth less than
// `level`, and may have come after the earliest lesson that's quoted.
spec fn is_passed_over(
  skill: Text,
  lessons: [Lesson],
  used: Way,
  earliest: Lesson,
  level: Int,
) -> Bool {
  not used.skills.has(skill) and any lesson in lessons {
    not precedes(lesson, earliest)
      and (any mark in lesson.marks { mark.skill == skill and mark.grade.level < level })
      and every other in lessons {
        every mark in other.marks { not (mark.skill == skill and precedes(lesson, other)) }
      }
  }
}

// The reason quotes the latest mark in this old skill, and names the way that's used.
spec fn tells_latest(reason: Reason, skill: Text, lessons: [Lesson], used: Way) -> Bool {
  reason.kind is :other_way and any lesson in lessons {
    any mark in lesson.marks {
      mark.skill == skill
        and is_latest(mark, lesson, lessons)
        and reason.detail
          == skill.bytes
            + " was marked ".bytes
            + quoted(mark, lesson)
            + ", but the grade rests on ".bytes
            + spelling(used)
    }
  }
}

spec fn is_true_of_need(
  reason: Reason,
  lessons: [Lesson],
  need: Need,
  choice: Choice,
  positions: [Size],
  level: Int,
  weighing: Weighing,
) -> Bool {
  need.ways.get(choice.way) is some(used)
    and positions.first() is some(first)
    and lessons.get(first) is some(earliest)
    and (tells_limit(reason, used, level, weighing) or any way in need.ways {
      any skill in way.skills {
        is_passed_over(skill, lessons, used, earliest, level)
          and tells_latest(reason, skill, lessons, used)
      }
    })
}

// Rule 11. The reasons tell of a limit that's the grade, and of each old skill that's passed over.
spec fn covers_need(
  reasons: [Reason],
  lessons: [Lesson],
  need: Need,
  choice: Choice,
  positions: [Size],
  level: Int,
  weighing: Weighing,
) -> Bool {
  need.ways.get(choice.way) is some(used)
    and positions.first() is some(first)
    and lessons.get(first) is some(earliest)
    and (not is_at_limit(used, level, weighing)
      or any reason in reasons { tells_limit(reason, used, level, weighing) })
    and every way in need.ways {
      every skill in way.skills {
        if is_passed_over(skill, lessons, used, earliest, level) {
          any reason in reasons { tells_latest(reason, skill, lessons, used) }
        }
      }
    }
}

pub spec fn is_true_caveat(
  reason: Reason,
  lessons: [Lesson],
  skill: NewSkill,
  given: Credit,
  weighing: Weighing,
) -> Bool {
  opaque
  given.choices.size == given.quoted.size == skill.needs.size and any at, need in skill.needs {
    is_true_of_need(
      reason,
      lessons,
      need,
      given.choices[at],
      given.quoted[at],
      given.level,
      weighing,
    )
  }
}

pub spec fn has_every_caveat(
  reasons: [Reason],
  lessons: [Lesson],
  skill: NewSkill,
  given: Credit,
  weighing: Weighing,
) -> Bool {
  opaque
  given.choices.size == given.quoted.size == skill.needs.size and every at, need in skill.needs {
    covers_need(reasons, lessons, need, given.choices[at], given.quoted[at], given.level, weighing)
  }
}

pub fn caveats(
  lessons: [Lesson],
  skill: NewSkill,
  given: Credit,
  weighing: Weighing,
) -> List<Reason> {
  proved require given.choices.size == given.quoted.size == skill.needs.size
    and every at, choice in given.choices {
      choice.way < skill.needs[at].ways.size
        and given.quoted[at].size > 0
        and given.quoted[at][0] < lessons.size
    }

  claim every reason in result { is_true_caveat(reason, lessons, skill, given, weighing) }
  claim has_every_caveat(result, lessons, skill, given, weighing)
  claim result.is_empty() == has_every_caveat([], lessons, skill, given, weighing)

  var all = List<Reason>()
  for done, need in skill.needs {
    invariant every reason in all { is_true_caveat(reason, lessons, skill, given, weighing) }
    invariant every at in 0..done {
      covers_need(
        all,
        lessons,
        skill.needs[at],
        given.choices[at],
        given.quoted[at],
        given.level,
        weighing,
      )
    }

    found =
      need_caveats(lessons, need, given.choices[done], given.quoted[done], given.level, weighing)
    spec before = all
    for at, reason in found {
      invariant every earlier in before { all.has(earlier) }
      invariant every earlier in found[..at] { all.has(earlier) }

      all.push_unique(reason)
    }
  }

  prove every reason in all { not has_every_caveat([], lessons, skill, given, weighing) } by {
    true_caveat_is_due(reason, lessons, skill, given, weighing)
  }

  all
}

// Nobody is sent out with a grade that their latest mark in any of a need's old skills contradicts,
// in whichever way, unless a reason quotes it, or it came before every lesson that's quoted for
// the need.
pub proof fn lower_mark_is_never_hidden(
  lessons: [Lesson],
  skill: NewSkill,
  weighing: Weighing,
  latest: Lesson,
  mark: Mark,
) {
  require lessons.has(latest), latest.marks.has(mark)
  require every lesson in lessons {
    not (precedes(latest, lesson) and lesson.assesses(mark.skill))
  }

  claim if credit(lessons, skill, weighing) is some(given) and mark.grade.level < given.level {
    told = caveats(lessons, skill, given, weighing)
    every at, choice in given.choices {
      ways = skill.needs[at].ways
      if any way in ways { way.skills.has(mark.skill) } {
        (every place in given.quoted[at] { precedes(latest, lessons[place]) })
          or any reason in told { tells_latest(reason, mark.skill, lessons, ways[choice.way]) }
      }
    }
  }

  if credit(lessons, skill, weighing) is some(given) and mark.grade.level < given.level {
    told = caveats(lessons, skill, given, weighing)
    prove every at, choice in given.choices {
      are_due_quotes(given.quoted[at], lessons, skill.needs[at], choice, weighing, given.level)
        and every place in given.quoted[at] {
          not precedes(lessons[place], lessons[given.quoted[at][0]])
        }
    }

    prove every at, choice in given.choices {
      used = skill.needs[at].ways[choice.way]
      earliest = lessons[given.quoted[at][0]]
      precedes(latest, earliest) or is_passed_over(mark.skill, lessons, used, earliest, given.level)
    }

    prove every at, choice in given.choices {
      covers_need(told, lessons, skill.needs[at], choice, given.quoted[at], given.level, weighing)
    }
  }
}

fn need_caveats(
  lessons: [Lesson],
  need: Need,
  choice: Choice,
  positions: [Size],
  level: Level,
  weighing: Weighing,
) -> List<Reason> {
  proved require choice.way < need.ways.size and positions.size > 0 and positions[0] < lessons.size
  claim every reason in result {
    is_true_of_need(reason, lessons, need, choice, positions, level, weighing)
  }

  claim covers_need(result, lessons, need, choice, positions, level, weighing)

  used = need.ways[choice.way]
  var found = List<Reason>()
  if level < weighing.top() and used.limit == level {
    detail = "a lesson with {used.spelled_out()} is worth at most {weighing.grade_name(level)}"
    found.push(Reason { kind: :limit, detail })
  }

  earliest = lessons[positions[0]]
  passed_over = need.ways.flat_map(
    way => way.skills.filter_map(skill => other_way(skill, lessons, used, earliest, level))
  )

  // This step keeps the proof quick.
  prove every way in need.ways {
    every skill in way.skills {
      if is_passed_over(skill, lessons, used, earliest, level) {
        any reason in passed_over { tells_latest(reason, skill, lessons, used) }
      }
    }
  }

  found + passed_over
}

fn other_way(skill: Text, lessons: [Lesson], used: Way, earliest: Lesson, level: Level) -> Reason? {
  claim (result is not none) == is_passed_over(skill, lessons, used, earliest, level)
  claim if result is some(reason) { tells_latest(reason, skill, lessons, used) }

  if used.skills.has(skill) { return none }
  DatedMark { mark, lesson } = try latest_mark(lessons, skill)
  if mark.grade.level >= level or lesson.is_before(earliest) { return none }

  marked = "{mark.grade.name} in {cite(lesson.label, lesson.date)}"
  detail = "{skill} was marked {marked}, but the grade rests on {used.spelled_out()}"
  Reason { kind: :other_way, detail }
}

// On a day with no order, this is the lowest.
fn latest_mark(lessons: [Lesson], skill: Text) -> DatedMark? {
  claim (result is not none) == was_marked(lessons, skill)
  claim if result is some(found) {
    lessons.has(found.lesson)
      and found.lesson.marks.has(found.mark)
      and found.mark.skill == skill
      and is_latest(found.mark, found.lesson, lessons)
  }

  marks_in(lessons, [skill])
    .max_by(dated => (dated.lesson.when(), -dated.mark.grade.level, -dated.mark.grade.rank))
}
