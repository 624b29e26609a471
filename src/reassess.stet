// Explains why a skill has no credit, or less than the learner once showed.
import ./credit { Support, support }
import ./history { DatedMark, Lesson, Level, cite, marks_in }
import ./syllabus { Need, NewSkill, Weighing }

pub type Kind = never_assessed | never_together | too_low | setback | stale | expired
pub data Reason { kind: Kind, detail: Text }

// Returns nothing if the skill is credited at the best grade that the learner ever showed.
pub fn reasons(lessons: [Lesson], skill: NewSkill, weighing: Weighing) -> List<Reason> {
  peaks = skill.needs.map(need => peak_level(lessons, need, weighing.top))
  target = max(peaks.min() else return [], 1)

  var all = List<Reason>()
  for need in skill.needs {
    found = match support(lessons, need, weighing) {
      none => [why_unmet(lessons, need)]
      some(best) if best.level < target => why_lower(lessons, need, best, target, weighing)
      some(_) => []
    }

    // Two needs can share a lesson or a setback.
    for reason in found { all.push_unique(reason) }
  }

  all
}

// What a lesson showed on its day, before any age or setback.
fn shown_level(lesson: Lesson, need: Need, top: Level) -> Level {
  var level = top
  for mark in lesson.marks {
    if need.skills.has(mark.skill) { level = min(level, mark.grade.level) }
  }

  level
}

// Returns the last of the lessons that met the need at the highest level.
fn peak_lesson(lessons: [Lesson], need: Need, top: Level) -> read Lesson? {
  var peak: Size? = none, level = 0
  for at, lesson in lessons {
    if need.is_met_by(lesson) and shown_level(lesson, need, top) >= level {
      peak = at
      level = shown_level(lesson, need, top)
    }
  }

  lessons[try peak]
}

fn peak_level(lessons: [Lesson], need: Need, top: Level) -> Level {
  shown_level(peak_lesson(lessons, need, top) else return 0, need, top)
}

fn why_unmet(lessons: [Lesson], need: Need) -> Reason {
  unassessed = need.skills.filter(skill => not lessons.any(lesson => lesson.assesses(skill)))
  if not unassessed.is_empty() {
    return Reason { kind: :never_assessed, detail: "there's no mark for {unassessed.join(" or ")}" }
  }

  wanted = need.skills + need.conditions
  Reason { kind: :never_together, detail: "no one lesson has {wanted.join(" and ")}" }
}

fn why_lower(
  lessons: [Lesson],
  need: Need,
  best: Support,
  target: Level,
  weighing: Weighing,
) -> List<Reason> {
  lesson = lessons[best.lesson]
  since = marks_in(lessons, need.skills).filter(dated => not dated.lesson.is_before(lesson))
  lowest = since.min_by(dated => dated.mark.grade.level)

  var found = List<Reason>()
  if lowest is some(low) and low.mark.grade.level < target {
    found.push(why_marked_down(lessons, need, low, weighing.top))
  }

  // Only age takes a level below all of its marks, and the supporting lesson is the oldest.
  if best.level < (lowest?.mark.grade.level else weighing.top) {
    found.push(why_aged(lesson, need, weighing))
  }

  found
}

fn why_marked_down(lessons: [Lesson], need: Need, low: DatedMark, top: Level) -> Reason {
  skill = low.mark.skill
  lower = "{low.mark.grade.name} in {cite(low.lesson.label, low.lesson.date)}"
  peak = peak_lesson(lessons, need, top) else panic("a need that has support is met by a lesson")
  if shown_level(peak, need, top) <= low.mark.grade.level {
    return Reason { kind: :too_low, detail: "{skill} was marked {lower}, which earns no grade" }
  }

  high = peak.marks.first_where(mark => mark.skill == skill)
    else panic("a lesson that meets a need has a mark in each of its skills")

  higher = "{high.grade.name} in {cite(peak.label, peak.date)}"
  detail = if peak.is_before(low.lesson) {
    "{skill} fell from {higher} to {lower}"
  } else {
    "{skill} was marked both {higher} and {lower}, and their order isn't known"
  }

  Reason { kind: :setback, detail }
}

fn why_aged(lesson: Lesson, need: Need, weighing: Weighing) -> Reason {
  (kind, days) = match weighing.age(lesson.date) {
    :fresh => panic("a fresh lesson's marks keep their worth")
    :stale => (Kind.stale, weighing.stale_after_days)
    :expired => (Kind.expired, weighing.expired_after_days)
  }

  wanted = (need.skills + need.conditions).join(" and ")
  last = cite(lesson.label, lesson.date)
  Reason {
    kind,
    detail: "{last}, the last with {wanted}, is over {days.with_noun("day", "days")} old",
  }
}
