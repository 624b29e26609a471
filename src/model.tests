// A slow model of a learner's record. It calls nothing of the program's, and tries every grade on
// every lesson.
import ./progress { Credited, Evidence, OldMark, Progress, Reassessment }
import ./reason { Kind, Reason }
import ./schools { Equivalence, Row, School, Skill, Wanted }
import ./unused { Achievement }

fn Row.level(self, skill: Skill) -> Int? { @grades[Int(skill)]?.level }

// Whether the cards show that this lesson came first. `own` has all of the learner's lessons.
fn Row.precedes(self, other: Row, own: [Row]) -> Bool {
  if @days_ago != other.days_ago { return @days_ago > other.days_ago }
  day = own.filter(row => row.days_ago == @days_ago)
  day.all(row => row.number is not none and day.count(each => each.number == row.number) == 1)
    and @number is some(first)
    and other.number is some(second)
    and first < second
}

// Returns the lessons that none of the others is known to follow. Where there are several, a credit
// names the last by spelling, and an unused achievement names the first.
fn latest(rows: [Row], own: [Row]) -> List<Row> {
  rows.filter(row => not rows.any(other => row.precedes(other, own)))
}

fn Row.showed(self, way: Wanted, level: Int) -> Bool {
  way.conditions.all(condition => @conditions[Int(condition)])
    and way.skills.all(skill => @level(skill) is some(shown) and shown >= level)
}

fn Row.keeps(self, shown: Int, level: Int, school: School) -> Bool {
  (@days_ago <= school.stale_after and shown >= level)
    or (@days_ago <= school.expired_after and shown > level)
}

fn Row.justifies(self, own: [Row], way: Wanted, level: Int, school: School) -> Bool {
  if not @showed(way, level) or not @keeps(school.new_grades.size, level, school) { return false }
  own.filter(row => not row.precedes(self, own)).all(row => {
    way.skills.filter_map(skill => row.level(skill)).all(shown => row.keeps(shown, level, school))
  })
}

// Returns the highest level for which every need has a way that's accepted, or 0.
fn highest(needs: [List<Wanted>], school: School, accepts: fn(Wanted, Int) -> Bool) -> Int {
  for level in reverse 1..school.new_grades.size + 1 {
    allowed = needs.map(ways => ways.filter(way => way.allows(level)))
    if allowed.all(ways => ways.any(way => accepts(way, level))) { return level }
  }

  0
}

// A day with no order gives at most one. Stops at as many lessons as the level takes, which keeps
// long histories cheap.
fn count_justifying(own: [Row], way: Wanted, level: Int, school: School) -> Int {
  var counted = List<Row>()
  for row in own {
    if counted.size < school.takes(level)
        and row.justifies(own, way, level, school)
        and counted.all(other => other.precedes(row, own) or row.precedes(other, own)) {
      counted.push(row)
    }
  }

  counted.size
}

fn level_now(own: [Row], needs: [List<Wanted>], school: School) -> Int {
  highest(needs, school, (way, tried) => {
    count_justifying(own, way, tried, school) >= school.takes(tried)
  })
}

fn level_once(own: [Row], needs: [List<Wanted>], school: School) -> Int {
  highest(needs, school, (way, tried) => own.any(row => row.showed(way, tried)))
}

fn Row.cited(self) -> Text { "lesson {@label} ({@date()})" }

// Returns the lesson that supports a way, or none if no lesson meets it.
fn supporting(own: [Row], way: Wanted) -> Row? {
  meeting = latest(own.filter(row => row.showed(way, 0)), own)
  meeting.max_by(row => row.label)
}

// Returns the way that a credited need uses, with its lesson.
fn used_way(own: [Row], ways: [Wanted], school: School) -> (Wanted, Row) {
  most = level_now(own, [ways], school)
  tied = ways
    .filter(way => level_now(own, [[way]], school) == most)
    .map(way => (way, supporting(own, way) else panic("a way with a grade is met by a lesson")))
  tied.first_where(each => not tied.any(other => each.1.precedes(other.1, own)))
    else panic("one of them is among the latest")
}

// Returns the lessons that a credit at `level` quotes for a way, earliest first.
fn quoted_rows(own: [Row], way: Wanted, level: Int, school: School) -> List<Row> {
  if school.takes(level) == 1 {
    return [supporting(own, way) else panic("a lesson meets the way")]
  }

  var left = own.filter(row => row.justifies(own, way, level, school)), quoted = List<Row>()
  while quoted.size < school.takes(level) {
    last = copy (latest(left, own).max_by(row => row.label) else panic("enough lessons count"))
    left.retain(row => row.precedes(last, own))
    quoted.insert(0, last)
  }

  quoted
}

fn Row.as_evidence(self, way: Wanted) -> Evidence {
  asked_for = Skill.all.filter(skill => way.skills.has(skill))
  Evidence {
    lesson: @label,
    date: @date(),
    conditions: way.conditions.map(each => "{each.name}"),
    marks: asked_for.map(skill => OldMark {
      skill: skill.name,
      grade: @grades[Int(skill)]?.name else panic("the lesson meets the way"),
    }),
  }
}

fn Wanted.listed(self) -> Text {
  var listed = List<Text>()
  for skill in @skills { listed.push_unique(skill.name) }
  for condition in @conditions { listed.push(condition.name) }
  listed.join(" and ")
}

// Something that keeps a way from a grade. Where lessons or marks tie, there are several true ways
// to say it, and any one will do.
data Cause { kind: Kind, wordings: List<Text> }

fn Cause.is_told_by(self, reason: Reason) -> Bool {
  reason.kind == @kind and @wordings.has(reason.detail)
}

fn missing_evidence(own: [Row], way: Wanted) -> Cause {
  var unmarked = List<Text>()
  for skill in way.skills {
    if own.all(row => row.level(skill) is none) { unmarked.push_unique(skill.name) }
  }

  if unmarked.is_empty() {
    Cause { kind: :never_together, wordings: ["no one lesson has {way.listed()}"] }
  } else {
    Cause { kind: :never_assessed, wordings: ["there's no mark for {unmarked.join(" or ")}"] }
  }
}

// Sets each of the lowest marks that count against the last lessons that met the way at its best.
fn low_mark(own: [Row], counting: [Row], way: Wanted, lowest: Int, school: School) -> Cause {
  var best = school.new_grades.size
  while not own.any(row => row.showed(way, best)) { best -= 1 }
  peaks = latest(own.filter(row => row.showed(way, best)), own)

  var wordings = List<Text>()
  for skill in way.skills {
    for low in counting.filter(row => row.level(skill) == lowest) {
      lower = "{low.grades[Int(skill)]?.name else "?"} in {low.cited()}"
      if best == 0 {
        wordings.push("{skill.name} was marked {lower}, which earns no grade")
        continue
      }

      for high in peaks {
        higher = "{high.grades[Int(skill)]?.name else "?"} in {high.cited()}"
        if high.precedes(low, own) {
          wordings.push("{skill.name} fell from {higher} to {lower}")
        } else if not low.precedes(high, own) {
          wordings.push(
            "{skill.name} was marked both {higher} and {lower}, and their order isn't known"
          )
        }
      }
    }
  }

  Cause { kind: if best == 0 { :too_low } else { :setback }, wordings }
}

fn old_age(own: [Row], row: Row, way: Wanted, school: School) -> Cause {
  is_expired = row.days_ago > school.expired_after
  limit = if is_expired { school.expired_after } else { school.stale_after }
  days = if limit == 1 { "1 day" } else { "{limit.with_commas()} days" }
  others = own.filter(other => other != row and other.showed(way, 0))
  which = if others.all(other => other.precedes(row, own)) { "the last" } else { "one of the last" }
  wording = "{row.cited()}, {which} with {way.listed()}, is over {days} old"
  Cause {
    kind: if is_expired { :expired } else { :stale },
    wordings: if row.days_ago > limit { [wording] } else { [] },
  }
}

fn too_few(count: Int, way: Wanted, goal: Int, school: School) -> Cause {
  rule = "{school.new_grades[goal - 1]} takes {school.takes(goal)} lessons with {way.listed()}"
  ending = if count > 1 { "only {count} count" } else { "only 1 counts" }
  Cause { kind: :too_few, wordings: ["{rule}, but {ending}"] }
}

// Returns all that keeps a way from the grade `goal`.
fn causes(own: [Row], way: Wanted, goal: Int, school: School) -> List<Cause> {
  count = count_justifying(own, way, goal, school)
  if count >= school.takes(goal) { return [] }
  if count > 0 { return [too_few(count, way, goal, school)] }
  last = supporting(own, way) else return [missing_evidence(own, way)]
  counting = own.filter(row => not row.precedes(last, own))
  levels = counting.flat_map(row => way.skills.filter_map(skill => row.level(skill)))
  lowest = levels.min() else school.new_grades.size

  var found = List<Cause>()
  if lowest < goal { found.push(low_mark(own, counting, way, lowest, school)) }
  if lowest > 0 and not last.justifies(own, way, lowest, school) {
    found.push(old_age(own, last, way, school))
  }

  found
}

// Returns all that keeps a need from the grade `goal`.
fn need_causes(own: [Row], ways: [Wanted], goal: Int, school: School) -> List<Cause> {
  if level_now(own, [ways], school) >= goal { return [] }
  never_earned = level_once(own, [ways], school) == 0
  told = ways.filter(way => never_earned or level_once(own, [[way]], school) >= goal)
  told.flat_map(way => causes(own, way, goal, school))
}

// Returns what a need has to say about a skill that's credited at `level`.
fn need_caveats(own: [Row], ways: [Wanted], level: Int, school: School) -> List<Cause> {
  used = used_way(own, ways, school).0
  quoted = quoted_rows(own, used, level, school)
  var found = List<Cause>()
  if used.limit == level and level != school.new_grades.size {
    wording = "a lesson with {used.listed()} is worth at most {school.new_grades[level - 1]}"
    found.push(Cause { kind: :limit, wordings: [wording] })
  }

  for old in ways.flat_map(way => way.skills).filter(each => not used.skills.has(each)) {
    last = latest(own.filter(row => row.level(old) is not none), own)
    row = last.min_by(each => (each.grades[Int(old)]?.rank else 0, each.label)) else continue
    mark = row.grades[Int(old)] else panic("the lesson has a mark in that skill")
    if mark.level < level and quoted.any(each => not row.precedes(each, own)) {
      marked = "{old.name} was marked {mark.name} in {row.cited()}"
      wording = "{marked}, but the grade rests on {used.listed()}"
      found.push(Cause { kind: :other_way, wordings: [wording] })
    }
  }

  found
}

// Each reason is true and in its place, none is missing, and none is given twice.
fn expect_reasons(reasons: [Reason], due: [Cause]) {
  for reason in reasons { expect reasons.count(other => other == reason) == 1 }

  var told = 0
  for cause in due {
    if reasons.get(told) is some(next) and cause.is_told_by(next) { told += 1 }
    expect reasons[..told].any(reason => cause.is_told_by(reason))
  }

  expect told == reasons.size
}

fn Equivalence.drawn_on(self, school: School) -> List<Skill> {
  @needs(school).flat_map(ways => ways.flat_map(way => way.skills))
}

// Returns a learner's best mark in an old skill, or none if they have no mark in it.
fn achievement(own: [Row], old: Skill, school: School, skills: [Equivalence]) -> Achievement? {
  best = try own.filter_map(row => row.grades[Int(old)]?.rank).max()
  last = latest(own.filter(row => row.grades[Int(old)]?.rank == best), own)
  row = try last.min_by(each => each.label)

  var wanted_by = List<Text>()
  for at, skill in skills {
    if skill.drawn_on(school).has(old) { wanted_by.push("S{at}") }
  }

  grade = try row.grades[Int(old)]?.name
  Achievement { skill: old.name, grade, lesson: row.label, date: row.date(), wanted_by }
}

pub fn expect_as_modeled(found: Progress, rows: [Row], school: School, skills: [Equivalence]) {
  own = rows.filter(row => row.who.name == found.learner)
  marked = Skill.all.filter(skill => own.any(row => row.level(skill) is not none))

  var expected = Progress { learner: found.learner }, counted = List<Skill>()
  for at, skill in skills {
    name = "S{at}"
    if not skill.drawn_on(school).any(old => marked.has(old)) {
      expected.no_evidence.push(name)
      continue
    }

    needs = skill.needs(school)
    level = level_now(own, needs, school)
    peak = level_once(own, needs, school)
    due_caveats = if level == 0 {
      List<Cause>()
    } else {
      needs.flat_map(ways => need_caveats(own, ways, level, school))
    }

    if level == 0 or level < peak or not due_caveats.is_empty() {
      reasons = found.reassess.first_where(item => item.skill == name)?.reasons else []
      expect not reasons.is_empty()
      shortfalls = needs.flat_map(ways => need_causes(own, ways, max(peak, 1), school))
      expect_reasons(reasons, shortfalls + due_caveats)
      expected.reassess.push(Reassessment { skill: name, reasons })
    }

    if level == 0 { continue }
    var evidence = List<Evidence>()
    for ways in needs {
      (way, row) = used_way(own, ways, school)
      expect row.justifies(own, way, level, school)
      quoted = quoted_rows(own, way, level, school)
      expect quoted.last() == row
      evidence.append(quoted.map(each => each.as_evidence(way)))
      counted.extend(way.skills)
    }

    expected.credited.push(Credited { skill: name, grade: school.new_grades[level - 1], evidence })
  }

  uncounted = Skill.all.filter(old => not counted.has(old))
  expected.unused = uncounted.filter_map(old => achievement(own, old, school, skills))
  expect found == expected
}
