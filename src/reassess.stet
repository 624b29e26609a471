// Explains why a skill has no credit, or less than the learner once showed.
import ./credit { Support, earns, justifies, shows_together, support }
import ./history { DatedMark, Lesson, Level, cite, marks_in }
import ./syllabus { Need, NewSkill, Weighing }

pub type Kind = never_assessed | never_together | too_low | setback | stale | expired
pub data Reason { kind: Kind, detail: Text }

// On its day, this lesson met the need with no mark below `level`.
spec fn showed(lesson: Lesson, need: Need, level: Int) -> Bool {
  shows_together(lesson, need) and every mark in lesson.marks {
    if need.skills.has(mark.skill) { level <= mark.grade.level }
  }
}

// The lessons earn no grade, or don't earn one that each need was once shown at.
pub spec fn falls_short(lessons: [Lesson], skill: NewSkill, weighing: Weighing) -> Bool {
  any level in 1..=weighing.top {
    not earns(lessons, skill, weighing, level)
      and (level == 1 or every need in skill.needs {
        any lesson in lessons { showed(lesson, need, level) }
      })
  }
}

// Returns nothing if the skill is credited at the best grade that the learner ever showed.
pub fn reasons(lessons: [Lesson], skill: NewSkill, weighing: Weighing) -> List<Reason> {
  proved require weighing.top >= 1
  claim result.is_empty() == not falls_short(lessons, skill, weighing)

  peaks = skill.needs.map(need => peak_level(lessons, need, weighing.top))
  target = max(peaks.min() else return [], 1)
  prove 1 <= target <= weighing.top
  prove target == 1 or every need in skill.needs {
    any lesson in lessons { showed(lesson, need, target) }
  }

  prove any need in skill.needs {
    every lesson in lessons {
      not (target < weighing.top and showed(lesson, need, target + 1))
    }
  }

  prove falls_short(lessons, skill, weighing) == not earns(lessons, skill, weighing, target)

  var all = List<Reason>()
  for done, need in skill.needs {
    invariant all.is_empty() == every earlier in skill.needs[..done] {
      any lesson in lessons { justifies(lessons, lesson, earlier, weighing, target) }
    }

    found = match support(lessons, need, weighing) {
      none => [why_unmet(lessons, need)]
      some(best) if best.level < target => why_lower(lessons, need, best, target, weighing)
      some(_) => []
    }

    prove found.is_empty()
      == any lesson in lessons { justifies(lessons, lesson, need, weighing, target) }

    // Two needs can share a lesson or a setback.
    for reason in found { all.push_unique(reason) }
  }

  all
}

// What a lesson showed on its day, before any age or setback.
fn shown_level(lesson: Lesson, need: Need, top: Level) -> Level {
  claim result <= top
  claim every mark in lesson.marks {
    if need.skills.has(mark.skill) { result <= mark.grade.level }
  }

  claim result == top
    or any mark in lesson.marks { need.skills.has(mark.skill) and result == mark.grade.level }

  var level = top
  for mark in lesson.marks {
    if need.skills.has(mark.skill) { level = min(level, mark.grade.level) }
  }

  level
}

// Returns the last of the lessons that met the need at the highest level.
fn peak_lesson(lessons: [Lesson], need: Need, top: Level) -> read Lesson? {
  claim if result is some(best) { lessons.has(best) and shows_together(best, need) }
  claim every lesson in lessons {
    if shows_together(lesson, need) {
      result is some(best) and shown_level(lesson, need, top) <= shown_level(best, need, top)
    }
  }

  var peak: Size? = none, level = 0
  for at, lesson in lessons {
    invariant if peak is some(found) {
      found < lessons.size
        and shows_together(lessons[found], need)
        and level == shown_level(lessons[found], need, top)
    } else {
      level == 0
    }

    invariant every earlier in lessons[..at] {
      if shows_together(earlier, need) {
        peak is not none and shown_level(earlier, need, top) <= level
      }
    }

    if need.is_met_by(lesson) and shown_level(lesson, need, top) >= level {
      peak = at
      level = shown_level(lesson, need, top)
    }
  }

  lessons[try peak]
}

fn peak_level(lessons: [Lesson], need: Need, top: Level) -> Level {
  claim result <= top
  claim result == 0 or any lesson in lessons { showed(lesson, need, result) }
  claim result == top or every lesson in lessons { not showed(lesson, need, result + 1) }

  shown_level(peak_lesson(lessons, need, top) else return 0, need, top)
}

fn why_unmet(lessons: [Lesson], need: Need) -> Reason {
  unassessed = need.skills.filter(skill => not lessons.any(lesson => lesson.assesses(skill)))
  if not unassessed.is_empty() {
    return Reason { kind: :never_assessed, detail: "there's no mark for {unassessed.join(" or ")}" }
  }

  wanted = need.skills + need.conditions
  Reason { kind: :never_together, detail: "no one lesson has {wanted.join(" and ")}" }
}

fn why_lower(
  lessons: [Lesson],
  need: Need,
  best: Support,
  target: Level,
  weighing: Weighing,
) -> List<Reason> {
  proved require best.level < target <= weighing.top
  claim not result.is_empty()

  lesson = lessons[best.lesson]
  since = marks_in(lessons, need.skills).filter(dated => not dated.lesson.is_before(lesson))
  lowest = since.min_by(dated => dated.mark.grade.level)

  var found = List<Reason>()
  if lowest is some(low) and low.mark.grade.level < target {
    found.push(why_marked_down(lessons, need, low, weighing.top))
  }

  // Only age takes a level below all of its marks, and the supporting lesson is the oldest.
  if best.level < (lowest?.mark.grade.level else weighing.top) {
    found.push(why_aged(lesson, need, weighing))
  }

  found
}

fn why_marked_down(lessons: [Lesson], need: Need, low: DatedMark, top: Level) -> Reason {
  skill = low.mark.skill
  lower = "{low.mark.grade.name} in {cite(low.lesson.label, low.lesson.date)}"
  peak = peak_lesson(lessons, need, top) else panic("a need that has support is met by a lesson")
  if shown_level(peak, need, top) <= low.mark.grade.level {
    return Reason { kind: :too_low, detail: "{skill} was marked {lower}, which earns no grade" }
  }

  high = peak.marks.first_where(mark => mark.skill == skill)
    else panic("a lesson that meets a need has a mark in each of its skills")

  higher = "{high.grade.name} in {cite(peak.label, peak.date)}"
  detail = if peak.is_before(low.lesson) {
    "{skill} fell from {higher} to {lower}"
  } else {
    "{skill} was marked both {higher} and {lower}, and their order isn't known"
  }

  Reason { kind: :setback, detail }
}

fn why_aged(lesson: Lesson, need: Need, weighing: Weighing) -> Reason {
  (kind, days) = match weighing.age(lesson.date) {
    :fresh => panic("a fresh lesson's marks keep their worth")
    :stale => (Kind.stale, weighing.stale_after_days)
    :expired => (Kind.expired, weighing.expired_after_days)
  }

  wanted = (need.skills + need.conditions).join(" and ")
  last = cite(lesson.label, lesson.date)
  Reason {
    kind,
    detail: "{last}, the last with {wanted}, is over {days.with_noun("day", "days")} old",
  }
}
