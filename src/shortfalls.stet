// Explains why a skill has no credit, or less than the learner once showed.
import time { Date }
import ./choice { permits, reaches }
import ./credit { earns }
import ./history { DatedMark, Lesson, Level, Mark, cite, marks_in, precedes }
import ./quota { counted_toward_top, meets_quota, tally }
import ./reason { Kind, Reason, cite_mark, mark_wording, way_wording }
import ./support { Support, is_last_to_meet, justifies, shows_together, uncapped_support }
import ./syllabus { Need, NewSkill, Way, Weighing }

// On its day, this lesson met the way with no mark below `level`.
spec fn showed(lesson: Lesson, way: Way, level: Int) -> Bool {
  shows_together(lesson, way) and every mark in lesson.marks {
    if way.skills.has(mark.skill) { level <= mark.grade.level }
  }
}

spec fn once_showed(lessons: [Lesson], need: Need, level: Int) -> Bool {
  any way in need.ways {
    way.allows(level) and any lesson in lessons { showed(lesson, way, level) }
  }
}

// The lessons earn no grade, or don't earn one that each need was once shown at.
pub spec fn falls_short(lessons: [Lesson], skill: NewSkill, weighing: Weighing) -> Bool {
  any level in 1..=weighing.top() {
    not earns(lessons, skill, weighing, level)
      and (level == 1 or every need in skill.needs { once_showed(lessons, need, level) })
  }
}

// The wordings are written out again here, so that a slip in the code's can't change these.
//
// `detail` compares a higher mark with a lower one in the same skill. It says that the mark fell if
// the lower one is known to have come after, and that the order isn't known if it isn't.
spec fn compares(detail: [u8], high: Mark, first: Lesson, low: Mark, second: Lesson) -> Bool {
  high.skill == low.skill
    and low.grade.level < high.grade.level
    and not precedes(second, first)
    and detail
      == if precedes(first, second) {
        low.skill.bytes
          + " fell from ".bytes
          + mark_wording(high, first)
          + " to ".bytes
          + mark_wording(low, second)
      } else {
        low.skill.bytes
          + " was marked both ".bytes
          + mark_wording(high, first)
          + " and ".bytes
          + mark_wording(low, second)
          + ", and their order isn't known".bytes
      }
}

spec fn is_true_setback(detail: [u8], lessons: [Lesson], way: Way) -> Bool {
  any first in lessons {
    any high in first.marks {
      way.skills.has(high.skill) and any second in lessons {
        any low in second.marks { compares(detail, high, first, low, second) }
      }
    }
  }
}

spec fn is_true_low_mark(detail: [u8], lessons: [Lesson], way: Way) -> Bool {
  any lesson in lessons {
    any mark in lesson.marks {
      way.skills.has(mark.skill)
        and mark.grade.level == 0
        and detail
          == mark.skill.bytes
            + " was marked ".bytes
            + mark_wording(mark, lesson)
            + ", which earns no grade".bytes
    }
  }
}

// Every other lesson that meets the way is known to have come before the one at `last`.
spec fn is_known_last(lessons: [Lesson], last: Int, way: Way) -> Bool {
  every at, other in lessons {
    if at != last and shows_together(other, way) {
      lessons.get(last) is some(lesson) and precedes(other, lesson)
    }
  }
}

// Rule 8. `detail` begins by naming this lesson, and calls it the last exactly if that's known.
spec fn names_as_last(detail: [u8], lesson: Lesson, is_known: Bool) -> Bool {
  detail.starts_with(
    "lesson {lesson.label} ({lesson.date})".bytes
      + if is_known { ", the last with ".bytes } else { ", one of the last with ".bytes }
  )
}

// `detail` names a lesson that meets the way and is this old, and none that meets it is known to
// be later.
spec fn was_last_met(
  detail: [u8],
  lessons: [Lesson],
  way: Way,
  today: Date,
  over_days: Int,
  up_to_days: Int?,
) -> Bool {
  any at, last in lessons {
    days = today.day_number() - last.date.day_number()
    is_last_to_meet(lessons, last, way)
      and over_days < days <= (up_to_days else days)
      and names_as_last(detail, last, is_known_last(lessons, at, way))
  }
}

// The way would be worth the top grade but for the quota, and `detail` says how many lessons count.
spec fn has_too_few(detail: [u8], lessons: [Lesson], way: Way, weighing: Weighing) -> Bool {
  count = tally(lessons, way, weighing)
  way.allows(weighing.top())
    and 1 <= count < weighing.quota.lessons
    and weighing.grades.last() is some(top_grade)
    and detail
      == top_grade.bytes
        + " takes ".bytes
        + weighing.quota.digits.bytes
        + " lessons with ".bytes
        + way_wording(way)
        + ", but only {count} ".bytes
        + if count == 1 { "counts".bytes } else { "count".bytes }
}

// The reason is for falling short, and what it says of this way is so.
spec fn is_true(reason: Reason, lessons: [Lesson], way: Way, weighing: Weighing) -> Bool {
  match reason.kind {
    :never_assessed => any skill in way.skills {
      every lesson in lessons {
        every mark in lesson.marks { mark.skill != skill }
      }
    }
    :never_together => every lesson in lessons { not shows_together(lesson, way) }
    :too_low => is_true_low_mark(reason.detail, lessons, way)
    :setback => is_true_setback(reason.detail, lessons, way)
    :stale => was_last_met(
      reason.detail, lessons, way, weighing.today, weighing.stale_after_days,
      weighing.expired_after_days,
    )
    :expired =>
      was_last_met(reason.detail, lessons, way, weighing.today, weighing.expired_after_days, none)
    :too_few => has_too_few(reason.detail, lessons, way, weighing)
    :limit | :other_way => false
  }
}

pub spec fn is_true_shortfall(
  reason: Reason,
  lessons: [Lesson],
  skill: NewSkill,
  weighing: Weighing,
) -> Bool {
  opaque
  any need in skill.needs {
    any way in need.ways { is_true(reason, lessons, way, weighing) }
  }
}

// Returns nothing if the skill is credited at the best grade that the learner ever showed.
pub fn shortfalls(lessons: [Lesson], skill: NewSkill, weighing: Weighing) -> List<Reason> {
  proved require weighing.top() >= 1
  claim result.is_empty() == not falls_short(lessons, skill, weighing)
  claim every reason in result { is_true_shortfall(reason, lessons, skill, weighing) }

  peaks = skill.needs.map(need => need.ways.map(way => peak_level(lessons, way, weighing.top())))
  shown = peaks.map(levels => levels.max() else panic("a need has a way"))
  target = max(shown.min() else return [], 1)

  prove every at, need in skill.needs {
    shown[at] <= weighing.top()
      and (shown[at] == 0 or once_showed(lessons, need, shown[at]))
      and (shown[at] == weighing.top() or not once_showed(lessons, need, shown[at] + 1))
  }

  prove target == 1 or every need in skill.needs { once_showed(lessons, need, target) }
  prove target == weighing.top()
    or any need in skill.needs { not once_showed(lessons, need, target + 1) }

  // Below the top, the quota asks for nothing. This step keeps the proof quick.
  prove every level in 1..target {
    every need in skill.needs {
      if reaches(lessons, need, weighing, target) { reaches(lessons, need, weighing, level) }
    }
  }

  prove falls_short(lessons, skill, weighing) == not earns(lessons, skill, weighing, target)

  var all = List<Reason>()
  for done, need in skill.needs {
    invariant all.is_empty()
      == every earlier in skill.needs[..done] { reaches(lessons, earlier, weighing, target) }

    // Two ways can share a lesson or a setback.
    for reason in why_short(lessons, need, peaks[done], target, weighing) {
      all.push_unique(reason)
    }
  }

  all
}

// Explains each way that once showed the target, or every way if none ever earned a grade. Returns
// nothing if a way is still worth the target. `peaks` has what each way once showed.
fn why_short(
  lessons: [Lesson],
  need: Need,
  peaks: [Level],
  target: Level,
  weighing: Weighing,
) -> List<Reason> {
  proved require 1 <= target <= weighing.top()
  proved require peaks == need.ways.map(way => peak_level(lessons, way, weighing.top()))
  proved require target == 1 or peaks.any(peak => peak >= target)
  claim result.is_empty() == reaches(lessons, need, weighing, target)
  claim every reason in result {
    any way in need.ways { is_true(reason, lessons, way, weighing) }
  }

  was_graded = peaks.any(peak => peak > 0)
  var found = List<Reason>()
  for at, way in need.ways {
    invariant found.is_empty() == every earlier in peaks[..at] { was_graded and earlier < target }
    invariant every earlier in need.ways[..at] {
      not permits(lessons, earlier, weighing, target)
        or every lesson in lessons { not justifies(lessons, lesson, earlier, weighing, target) }
    }

    // A way is never worth more than it once showed, so one that's skipped can't meet the target.
    if was_graded and peaks[at] < target { continue }
    match uncapped_support(lessons, way, weighing) {
      none => found.push(why_unmet(lessons, way))
      some(best) if best.level < target =>
        found.append(why_lower(lessons, way, best, target, weighing))
      // The marks are worth the target, and the limit allows it, which leaves just the quota.
      some(_) if meets_quota(lessons, way, weighing, target) => return []
      some(_) => found.push(why_too_few(lessons, way, weighing))
    }
  }

  found
}

// What a lesson showed on its day, before any age or setback.
fn shown_level(lesson: Lesson, way: Way, top: Level) -> Level {
  claim result <= top
  claim every mark in lesson.marks {
    if way.skills.has(mark.skill) { result <= mark.grade.level }
  }

  claim result == top
    or any mark in lesson.marks { way.skills.has(mark.skill) and result == mark.grade.level }

  var level = top
  for mark in lesson.marks {
    if way.skills.has(mark.skill) { level = min(level, mark.grade.level) }
  }

  level
}

// Returns the last of the lessons that met the way at the highest level, as `put_in_order` listed
// them.
fn peak_lesson(lessons: [Lesson], way: Way, top: Level) -> read Lesson? {
  claim if result is some(best) { lessons.has(best) and shows_together(best, way) }
  claim every lesson in lessons {
    if shows_together(lesson, way) {
      result is some(best) and shown_level(lesson, way, top) <= shown_level(best, way, top)
    }
  }

  var peak: Size? = none, level = 0
  for at, lesson in lessons {
    invariant if peak is some(found) {
      found < lessons.size
        and shows_together(lessons[found], way)
        and level == shown_level(lessons[found], way, top)
    } else {
      level == 0
    }

    invariant every earlier in lessons[..at] {
      if shows_together(earlier, way) {
        peak is not none and shown_level(earlier, way, top) <= level
      }
    }

    if way.is_met_by(lesson) and shown_level(lesson, way, top) >= level {
      peak = at
      level = shown_level(lesson, way, top)
    }
  }

  lessons[try peak]
}

// The best that the way once showed, within its limit.
fn peak_level(lessons: [Lesson], way: Way, top: Level) -> Level {
  claim result <= top
  claim way.allows(result)
  claim result == 0 or any lesson in lessons { showed(lesson, way, result) }
  claim result == top
    or not way.allows(result + 1)
    or every lesson in lessons { not showed(lesson, way, result + 1) }

  way.held_to_limit(shown_level(peak_lesson(lessons, way, top) else return 0, way, top))
}

fn why_unmet(lessons: [Lesson], way: Way) -> Reason {
  proved require every lesson in lessons { not shows_together(lesson, way) }
  claim every weighing: Weighing { is_true(result, lessons, way, weighing) }

  unassessed = way.skills.filter(skill => not lessons.any(lesson => lesson.assesses(skill)))
  if not unassessed.is_empty() {
    return Reason { kind: :never_assessed, detail: "there's no mark for {unassessed.join(" or ")}" }
  }

  Reason { kind: :never_together, detail: "no one lesson has {way.spelled_out()}" }
}

fn why_too_few(lessons: [Lesson], way: Way, weighing: Weighing) -> Reason {
  proved require weighing.top() >= 1 and way.allows(weighing.top())
  proved require 1 <= tally(lessons, way, weighing) < weighing.quota.lessons
  claim is_true(result, lessons, way, weighing)

  top_grade = weighing.grade_name(weighing.top())
  count = counted_toward_top(lessons, way, weighing).size
  wanted = "{weighing.quota.digits} lessons with {way.spelled_out()}"
  verb = if count == 1 { "counts" } else { "count" }
  Reason { kind: :too_few, detail: "{top_grade} takes {wanted}, but only {count} {verb}" }
}

fn why_lower(
  lessons: [Lesson],
  way: Way,
  best: Support,
  target: Level,
  weighing: Weighing,
) -> List<Reason> {
  proved require best.level < target <= weighing.top()
  proved require best.lesson < lessons.size and is_last_to_meet(lessons, lessons[best.lesson], way)
  proved require target == 1 or any lesson in lessons { showed(lesson, way, target) }
  proved require not justifies(lessons, lessons[best.lesson], way, weighing, best.level + 1)
  claim not result.is_empty()
  claim every reason in result { is_true(reason, lessons, way, weighing) }

  lesson = lessons[best.lesson]
  since = marks_in(lessons, way.skills).filter(dated => not dated.lesson.is_before(lesson))

  // Of equally low marks, this is the first in the order that `put_in_order` gave the lessons.
  lowest = since.min_by(dated => dated.mark.grade.level)

  var found = List<Reason>()
  if lowest is some(low) and low.mark.grade.level < target {
    found.push(why_marked_down(lessons, way, low, weighing.top()))
  }

  // Only age takes a level below all of its marks, and the supporting lesson is the oldest.
  if best.level < (lowest?.mark.grade.level else weighing.top()) {
    found.push(why_aged(lessons, best.lesson, way, weighing))
  }

  found
}

fn why_marked_down(lessons: [Lesson], way: Way, low: DatedMark, top: Level) -> Reason {
  proved require lessons.has(low.lesson)
    and low.lesson.marks.has(low.mark)
    and way.skills.has(low.mark.skill)
  proved require every lesson in lessons {
    not (shows_together(lesson, way) and precedes(low.lesson, lesson))
  }

  proved require low.mark.grade.level < top
  proved require low.mark.grade.level == 0
    or any lesson in lessons { showed(lesson, way, low.mark.grade.level + 1) }
  claim (result.kind is :too_low and is_true_low_mark(result.detail, lessons, way))
    or (result.kind is :setback and is_true_setback(result.detail, lessons, way))

  skill = low.mark.skill
  lower = cite_mark(low.mark, low.lesson)
  peak = peak_lesson(lessons, way, top) else panic("a way that has support is met by a lesson")
  if shown_level(peak, way, top) <= low.mark.grade.level {
    return Reason { kind: :too_low, detail: "{skill} was marked {lower}, which earns no grade" }
  }

  high = peak.marks.first_where(mark => mark.skill == skill)
    else panic("a lesson that meets a way has a mark in each of its skills")

  higher = cite_mark(high, peak)
  detail = if peak.is_before(low.lesson) {
    "{skill} fell from {higher} to {lower}"
  } else {
    "{skill} was marked both {higher} and {lower}, and their order isn't known"
  }

  prove compares(detail, high, peak, low.mark, low.lesson)
  Reason { kind: :setback, detail }
}

// On a day with no order, another lesson that meets the way may have followed the one at `last`.
fn may_have_been_followed(lessons: [Lesson], last: Size, way: Way) -> Bool {
  proved require last < lessons.size
  claim result == not is_known_last(lessons, last, way)

  for at, other in lessons {
    if at != last and not other.is_before(lessons[last]) and way.is_met_by(other) { return true }
  }

  false
}

fn why_aged(lessons: [Lesson], last: Size, way: Way, weighing: Weighing) -> Reason {
  lesson = lessons[last]
  (kind, days) = match weighing.age(lesson.date) {
    :fresh => panic("a fresh lesson's marks keep their worth")
    :stale => (Kind.stale, weighing.stale_after_days)
    :expired => (Kind.expired, weighing.expired_after_days)
  }

  wanted = way.spelled_out()
  cited = cite(lesson.label, lesson.date)
  which = if may_have_been_followed(lessons, last, way) { "one of the last" } else { "the last" }
  Reason {
    kind,
    detail: "{cited}, {which} with {wanted}, is over {days.with_noun("day", "days")} old",
  }
}
