// Counts the lessons toward a top grade that takes several.
import ./history { Lesson, Level, coincide, marks_in, precedes }
import ./support { justifies, shows_together }
import ./syllabus { Way, Weighing }

part proofs/quota

spec fn moment(lesson: Lesson) -> (Int, Int) { (lesson.date.day_number(), lesson.turn) }

// Rule 12. How many lessons would each justify the top grade by this way, if those on a day with
// no order are taken for one.
pub spec fn tally(lessons: [Lesson], way: Way, weighing: Weighing) -> Int {
  opaque

  claim 0
    <= result
    <= lessons.count(lesson => justifies(lessons, lesson, way, weighing, weighing.top()))
  claim (result > 0)
    == any lesson in lessons { justifies(lessons, lesson, way, weighing, weighing.top()) }

  good = lessons.filter(lesson => justifies(lessons, lesson, way, weighing, weighing.top()))
  SpecSet.of(good.map(lesson => moment(lesson))).size()
}

// Rule 12. Each of these lessons is known to have followed those ahead of it.
spec fn are_in_known_order(positions: [Size], lessons: [Lesson]) -> Bool {
  (every at in positions { at < lessons.size }) and every place, at in positions {
    every ahead in positions[..place] { precedes(lessons[ahead], lessons[at]) }
  }
}

// Whether enough lessons count for a way to keep this level. Only the top grade can ask for more
// than the one lesson that supports the way.
pub fn meets_quota(lessons: [Lesson], way: Way, weighing: Weighing, level: Level) -> Bool {
  claim result == (weighing.takes(level) <= max(tally(lessons, way, weighing), 1))

  wanted = weighing.lessons_for(level)
  wanted == 1 or counted_toward_top(lessons, way, weighing).size >= wanted
}

// Takes a way down from the top grade if too few lessons count toward that.
pub fn held_to_quota(lessons: [Lesson], way: Way, weighing: Weighing, level: Level) -> Level {
  claim result
    == if weighing.takes(level) > max(tally(lessons, way, weighing), 1) { level - 1 } else { level }

  if meets_quota(lessons, way, weighing, level) { level } else { level - 1 }
}

// Returns the positions of the lessons that count toward the top grade by this way, earliest first.
// Those are the candidates, with just one from each day that has no order.
pub fn counted_toward_top(lessons: [Lesson], way: Way, weighing: Weighing) -> List<Size> {
  claim result.size == tally(lessons, way, weighing)
  claim are_in_known_order(result, lessons)
  claim every at in result {
    justifies(lessons, lessons[at], way, weighing, weighing.top())
  }

  claim every lesson in lessons {
    if justifies(lessons, lesson, way, weighing, weighing.top()) {
      any at in result { coincide(lesson, lessons[at]) }
    }
  }

  found = last_of_each_moment(lessons, candidates_for_top(lessons, way, weighing))
  proof one_for_each_moment(found, lessons, way, weighing)
  found
}

// A lesson's position, with its `when`.
data Timed { at: Size, when: (Int, Size) }

// Lessons whose order isn't known may be one that was typed twice. So this keeps just one of those,
// and sorts what's left. It keeps the last by spelling, but only because `put_in_order` listed them
// that way, `positions` follows that list, and the sort here leaves ties as they are.
fn last_of_each_moment(lessons: [Lesson], positions: [Size]) -> List<Size> {
  proved require every at in positions { at < lessons.size }
  claim every at in result { positions.has(at) }
  claim are_in_known_order(result, lessons)
  claim every at in positions {
    any kept in result { coincide(lessons[at], lessons[kept]) }
  }

  var timed = List<Timed>()
  for at in positions { timed.push(Timed { at, when: lessons[at].when() }) }
  timed.sort_by(item => item.when)

  prove every item in timed {
    positions.has(item.at) and item.when == lessons[item.at].when()
  }

  var found = List<Size>()
  for done, item in timed {
    invariant every kept in found {
      any seen in timed[..done] { seen.at == kept }
    }

    // No two that are kept share a moment.
    invariant are_in_known_order(found, lessons)
    invariant every seen in timed[..done] {
      any kept in found { coincide(lessons[seen.at], lessons[kept]) }
    }

    if found.last() is some(last) and lessons[last].when() == item.when {
      found[found.size - 1] = item.at
    } else {
      found.push(item.at)
    }
  }

  found
}

// Returns the positions of the lessons that would each justify the top grade by this way, even if
// they share a day with no order. None does unless it's known to have come after every mark that's
// now worth less.
fn candidates_for_top(lessons: [Lesson], way: Way, weighing: Weighing) -> List<Size> {
  claim every at in result { at < lessons.size }
  claim every at, lesson in lessons {
    result.has(at) == justifies(lessons, lesson, way, weighing, weighing.top())
  }

  lower = marks_in(lessons, way.skills)
    .filter(dated => weighing.worth(dated.mark.grade.level, dated.lesson.date) < weighing.top())
  last_lower = lower.max_by(dated => dated.lesson.when())

  prove every lesson in lessons {
    justifies(lessons, lesson, way, weighing, weighing.top())
      == (shows_together(lesson, way)
        and weighing.worth(weighing.top(), lesson.date) == weighing.top()
        and not (last_lower is some(low) and not precedes(low.lesson, lesson)))
  }

  var found = List<Size>()
  for at, lesson in lessons {
    invariant every place in found { place < at }
    invariant every place in 0..at {
      found.has(place) == justifies(lessons, lessons[place], way, weighing, weighing.top())
    }

    if last_lower is some(low) and not low.lesson.is_before(lesson) { continue }
    if way.is_met_by(lesson) and weighing.worth(weighing.top(), lesson.date) == weighing.top() {
      found.push(at)
    }
  }

  found
}
