// Reads the instructors' equivalences, in which each line is a setting, a colon and a value.
import ./history { Level, OldGrade }
import ./line_breaks
import ./names
import ./syllabus { Heading, LessonCount, Limit, Need, NewSkill, Quota, Syllabus, Term, Way }

// `line` is none if something is missing from the file as a whole.
pub data Mistake { line: Int?, message: Text }

// A mistake in the line that's being read.
data Refusal { message: Text }

// Stands in place of a new grade, for an old one that earns no credit.
const no_grade = "nothing"

// The syllabus as far as it has been read.
type Draft {
  new_grades: List<Text> = [],
  old_grades: Map<Text, OldGrade> = Map(),
  terms: Map<Text, Term> = Map(),
  stale_after_days: Size? = none,
  expired_after_days: Size? = none,
  quota: Quota? = none,
  skills: List<NewSkill> = [],
  last_setting: Text = "",
}
  claim @skills.all_distinct(skill => skill.name)

// Stops at the first mistake, since later lines depend on the names that earlier ones declare.
pub fn parse(text: Str) -> Syllabus {
  claim if succeeds { result.is_sound() }

  var draft = Draft {}
  for index, line in text.trim_prefix("\u{feff}").lines() {
    draft.read_line(line) catch refusal {
      fail Mistake { line: index + 1, message: refusal.message }
    }
  }

  finish(draft) catch refusal { fail Mistake { line: none, message: refusal.message } }
}

fn Draft.read_line(edit self, typed: Str) {
  if line_breaks.mistake_in_line(typed) is some(message) { fail Refusal { message } }

  line = names.tidy(typed)
  if line.is_empty() or line.starts_with("#") { return }
  (setting, some(rest)) = line.cut(':')
    else fail Refusal { message: "expected a setting, a colon and a value" }

  value = rest.trim()
  key = names.key(setting)
  match key[..] {
    "new grades" => @set_new_grades(value)
    "old grade" => @add_old_grade(value)
    // Under a skill these would read like needs, and yet ask for nothing.
    "old skills" | "conditions" if not @skills.is_empty() => fail Refusal {
      message: "this belongs above the first new skill, and a need is written with 'one lesson with'",
    }
    "old skills" => for name in names_in(value) { @declare(name, :old_skill(name)) }
    "conditions" => for name in names_in(value) { @declare(name, :condition(name)) }
    "stale after" => set_days(edit @stale_after_days, value)
    "expired after" => set_days(edit @expired_after_days, value)
    "top grade takes" => @set_quota(value)
    "new skill" => @add_skill(value)
    "one lesson with" => @add_need(value)
    "or one lesson with" => @add_way(value)
    "worth at most" => @set_limit(value)
    else => fail Refusal { message: "there's no setting called '{setting}'" }
  }

  @last_setting = key
}

fn names_in(value: Str) -> List<Text> {
  listed = names.split(value)
  if listed.is_empty() { fail Refusal { message: "expected at least one name" } }
  listed
}

fn Draft.set_new_grades(edit self, value: Str) {
  if not @new_grades.is_empty() { fail Refusal { message: "this was already set" } }
  for name in names_in(value) {
    if @level_called(name) is not none { fail taken(name) }
    @new_grades.push(name)
  }
}

fn Draft.level_called(self, name: Str) -> Level? {
  key = names.key(name)
  if key == no_grade { return 0 }
  (try @new_grades.find_where(grade => names.key(grade) == key)) + 1
}

fn Draft.add_old_grade(edit self, value: Str) {
  (before, after) = value.cut_last('=')
  name = before.trim()
  new_name = (after else "").trim()
  if name.is_empty() or new_name.is_empty() {
    fail Refusal { message: "expected an old grade, '=' and a new grade or '{no_grade}'" }
  }

  if @old_grades.has(names.key(name)) { fail taken(name) }
  level = @level_called(new_name) else fail unknown_grade(new_name)
  if @old_grades.any((_, lower) => lower.level > level) {
    fail Refusal { message: "old grades go lowest first, but '{name}' is worth less than the last" }
  }

  @old_grades[names.key(name)] = OldGrade { name, rank: @old_grades.size, level }
}

fn Draft.declare(edit self, name: Str, take term: Term) {
  key = names.key(name)
  if @terms.has(key) or Heading.from_name(key) is not none { fail taken(name) }
  @terms[key] = term
}

fn set_days(edit days: Size?, value: Str) {
  if days is not none { fail Refusal { message: "this was already set" } }
  days = parse_days(value) else fail Refusal { message: "expected a time such as '180 days'" }
}

fn parse_days(value: Str) -> Size? {
  (number, unit) = value.cut(' ')
  if names.key(try unit) is not "day" | "days" { return none }
  Size.of(try number.to_int())
}

fn Draft.set_quota(edit self, value: Str) {
  if @quota is not none { fail Refusal { message: "this was already set" } }
  @quota = parse_quota(value)
    else fail Refusal { message: "expected a whole number from 1 up, as in '2 lessons'" }
}

fn parse_quota(value: Str) -> Quota? {
  (digits, unit) = value.cut(' ')
  if names.key(try unit) is not "lesson" | "lessons" { return none }
  lessons = try LessonCount.of(try digits.bytes.parse_size_clamped())
  Quota { lessons, digits: digits.trim_start_chars("0") }
}

fn Draft.add_skill(edit self, name: Str) {
  if name.is_empty() { fail Refusal { message: "expected the skill's name" } }
  key = names.key(name)
  if @skills.any(skill => names.key(skill.name) == key) { fail taken(name) }
  @skills.push(NewSkill { name, needs: [] })
}

fn Draft.read_way(self, value: Str) -> Way {
  var way = Way { skills: [], conditions: [] }
  for name in names_in(value) {
    match @terms.get(names.key(name)) {
      some(:old_skill(skill)) => way.skills.push_unique(skill)
      some(:condition(condition)) => way.conditions.push_unique(condition)
      none => fail Refusal { message: "'{name}' isn't one of the old skills or conditions above" }
    }
  }

  way
}

fn Draft.add_need(edit self, value: Str) {
  way = @read_way(value)
  edit skill = @skills.last() else fail Refusal { message: "this has to follow a 'new skill' line" }
  skill.needs.push(Need { ways: [way] })
}

fn Draft.add_way(edit self, value: Str) {
  way = @read_way(value)
  no_need = Refusal { message: "this has to follow a 'one lesson with' line in the same skill" }
  edit skill = @skills.last() else fail no_need
  edit need = skill.needs.last() else fail no_need
  need.ways.push(way)
}

fn Draft.set_limit(edit self, name: Str) {
  if @last_setting[..] is not "one lesson with" | "or one lesson with" {
    fail Refusal { message: "this has to come straight after the way that it limits" }
  }

  level = @level_called(name) else fail unknown_grade(name)
  limit = Limit.of(level) else fail unknown_grade(name)
  edit skill = @skills.last() else panic("the last setting gave a skill a way")
  edit need = skill.needs.last() else panic("the last setting gave a need a way")
  need.ways[need.ways.size - 1].limit = limit
}

fn finish(take draft: Draft) -> Syllabus {
  Draft {
    new_grades,
    old_grades,
    terms,
    stale_after_days,
    expired_after_days,
    quota,
    skills,
    last_setting: _,
  } = take draft

  if new_grades.is_empty() { fail missing("new grades") }
  if old_grades.is_empty() { fail missing("old grade") }
  if skills.is_empty() { fail missing("new skill") }

  stale = stale_after_days else fail missing("stale after")
  expired = expired_after_days else fail missing("expired after")
  if stale > expired {
    fail Refusal { message: "'stale after' is longer than 'expired after'" }
  }

  // Conditions have no grade, so such a skill could get the top one without ever being marked.
  for skill in skills {
    is_marked = skill.needs.any(need => need.ways.all(way => not way.skills.is_empty()))
    if not skill.needs.is_empty() and not is_marked {
      fail Refusal { message: "'{skill.name}' needs an old skill to take its grade from" }
    }
  }

  Syllabus {
    new_grades,
    old_grades,
    terms,
    stale_after_days: stale,
    expired_after_days: expired,
    quota: quota else Quota {},
    skills,
  }
}

fn taken(name: Str) -> Refusal { Refusal { message: "the name '{name}' is already in use" } }

fn unknown_grade(name: Str) -> Refusal {
  Refusal { message: "'{name}' isn't one of the new grades above" }
}

fn missing(setting: Str) -> Refusal { Refusal { message: "there's no '{setting}' line" } }
