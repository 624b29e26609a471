// Draws schools, their equivalences and their lessons, and runs the program on the text of those.
import time { Date }
import ./cards { Sheet }
import ./equivalences
import ./fixtures { headings, today }
import ./progress { Records, carry_over }

pub type Who = ann | bo
pub type Skill = junctions | mirrors | reversing
pub type Condition = dark | rain

// A school's scales and ages. `worth` has the level of each old grade, and both scales go lowest
// first. Neither is in the order of its spelling, apart from the usual school's.
pub data School {
  new_grades: List<Text>,
  old_grades: List<Text>,
  worth: List<Int>,
  stale_after: Int,
  expired_after: Int,
  top_takes: Int? = none,
}

pub fn School.takes(self, level: Int) -> Int {
  if level == @new_grades.size { @top_takes else 1 } else { 1 }
}

// The school of the other tests.
pub const usual_school = School {
  new_grades: ["Learning", "Practising", "Ready"],
  old_grades: ["1", "2", "3", "4", "5"],
  worth: [0, 1, 2, 2, 3],
  stale_after: 100,
  expired_after: 200,
}

// A scale can have one grade, skip a level, stop short of the top or have none that's worth
// nothing. The two ages can be 0, or the same.
pub type OneToFive = Int where 1 <= it <= 5
pub type ZeroToFive = Int where 0 <= it <= 5

pub table Span | days: Int {
  months       | 100
  zero         | 0
  a_day        | 1
  years        | 1000
}

pub data DrawnSchool {
  new_grades: OneToFive,
  old_grades: OneToFive,
  worth: [ZeroToFive; 5],
  fresh_for: Span,
  stale_for: Span,
}

pub fn DrawnSchool.school(self) -> School {
  new_names: List<Text> = ["Shown", "Guided", "Prompted", "Alone", "Reflective"]
  old_names: List<Text> = ["9", "10", "C", "B+", "A"]
  School {
    new_grades: new_names[..@new_grades],
    old_grades: old_names[..@old_grades],
    worth: @worth[..@old_grades].map(level => Int(level) % (@new_grades + 1)).sorted(),
    stale_after: @fresh_for.days,
    expired_after: @fresh_for.days + @stale_for.days,
  }
}

// These sit on both sides of the two age limits.
pub type When = same_day | recent | last_fresh | now_stale | last_stale | too_old

table days_ago(when: When, school: School) -> Int {
  :same_day   | _ => 0
  :recent     | _ => 1
  :last_fresh | _ => school.stale_after
  :now_stale  | _ => school.stale_after + 1
  :last_stale | _ => school.expired_after
  :too_old    | _ => school.expired_after + 1
}

// What a lesson is called. A huge number is too large for an Int.
pub type Small = Int where 0 <= it <= 12
pub type Name = number(Small) | padded(Small) | huge(Small) | signed(Small) | word

pub data Drawn { who: Who, when: When, name: Name, conditions: [Bool; 2], grades: [OneToFive?; 3] }

// A mark on the cards. `rank` is its position among the old grades.
pub data Given { name: Text, rank: Int, level: Int }

// `number` is none unless the label is digits alone.
pub data Row {
  who: Who,
  days_ago: Int,
  label: Text,
  number: i128?,
  conditions: [Bool; 2],
  grades: List<Given?>,
}

pub data Wanted { skills: List<Skill>, conditions: List<Condition>, limit: Int? = none }

pub fn Wanted.allows(self, level: Int) -> Bool { level <= (@limit else level) }

// `alternatives` has the further ways of each need, and `limits` those of all its ways. The first
// need's ways all have an old skill, as the program requires. A later one's may have just
// conditions.
pub data Equivalence {
  skill: Skill,
  conditions: [Bool; 2],
  others: [Extra?; 2],
  alternatives: [[Extra?; 2]; 3],
  limits: [[OneToFive?; 3]; 3],
}

pub type Extra = alone(Skill) | pair(Skill, Skill, Condition) | any_lesson(Condition)

fn ticked(boxes: [Bool; 2]) -> List<Condition> { Condition.all.filter(each => boxes[Int(each)]) }

fn Extra.wanted(self) -> Wanted {
  match self {
    :alone(skill) => Wanted { skills: [skill], conditions: [] }
    :pair(first, second, condition) => Wanted { skills: [first, second], conditions: [condition] }
    :any_lesson(condition) => Wanted { skills: [], conditions: [condition] }
  }
}

// Returns the ways of each need.
pub fn Equivalence.needs(self, school: School) -> List<List<Wanted>> {
  firsts = [Wanted { skills: [@skill], conditions: ticked(@conditions) }]
    + @others.filter_map(other => other?.wanted())
  List.filled_by(firsts.size, at => {
    further = @alternatives[at].filter_map(other => other?.wanted())
    var ways = [firsts[at]] + further.filter(way => at > 0 or not way.skills.is_empty())
    for place, edit way in ways {
      way.limit = @limits[at][place].map(drawn => (drawn - 1) % school.new_grades.size + 1)
    }

    ways
  })
}

// The same skill with one way for each need, and no limits.
pub fn Equivalence.plain(self) -> Equivalence {
  Equivalence { ..self, alternatives: [[none; 2]; 3], limits: [[none; 3]; 3] }
}

pub fn rules_text(school: School, skills: [Equivalence]) -> Text {
  var text = "new grades: {school.new_grades.join(", ")}\n"
  for rank, name in school.old_grades {
    text.add("old grade: {name} = {school.new_grades.get(school.worth[rank] - 1) else "nothing"}\n")
  }

  text.add("old skills: junctions, mirrors, reversing\nconditions: dark, rain\n")
  text.add("stale after: {school.stale_after} days\nexpired after: {school.expired_after} days\n")
  for at, skill in skills {
    text.add("new skill: S{at}\n")
    for ways in skill.needs(school) {
      for place, way in ways {
        names = way.skills.map(old => "{old.name}") + way.conditions.map(each => "{each.name}")
        if place > 0 { text.add("or ") }
        text.add("one lesson with: {names.join(", ")}\n")
        if way.limit is some(limit) { text.add("worth at most: {school.new_grades[limit - 1]}\n") }
      }
    }
  }

  if school.top_takes is some(lessons) { text.add("top grade takes: {lessons} lessons\n") }
  text
}

fn Name.spelling(self) -> (Text, i128?) {
  match self {
    :number(n) => ("{n}", i128(n))
    :padded(n) => ("0{n}", i128(n))
    :huge(n) => ("1{n.zero_pad(20)}", 100_000_000_000_000_000_000 + i128(n))
    :signed(n) => ("+{n}", none)
    :word => ("am", none)
  }
}

fn School.given(self, drawn: OneToFive) -> Given {
  rank = (drawn - 1) % @old_grades.size
  Given { name: @old_grades[rank], rank, level: @worth[rank] }
}

// A learner can't have a label twice, so a repeated one gets zeros in front.
pub fn labeled(drawn: [Drawn], school: School) -> List<Row> {
  var rows = List<Row>()
  for item in drawn {
    Drawn { who, when, name, conditions, grades } = item
    (spelled, number) = name.spelling()
    var label = copy spelled
    while rows.any(row => row.who == who and row.label == label) { label.insert(0, "0") }
    rows.push(Row {
      who,
      days_ago: days_ago(when, school),
      label,
      number,
      conditions,
      grades: grades.map(grade => grade.map(each => school.given(each))),
    })
  }

  rows
}

pub fn Row.date(self) -> Date {
  today.plus_days(-@days_ago) else panic("that's a recent date")
}

pub fn card_lines(rows: [Row]) -> List<Text> {
  rows.map(row => {
    conditions = ticked(row.conditions).map(each => each.name).join(";")
    grades = row.grades.map(grade => grade?.name else "")
    "{row.who.name},{row.label},{row.date()},{conditions},{grades.join(",")}\n"
  })
}

pub fn run(rules_file: Str, cards_file: Str) -> Records {
  read = equivalences.parse(rules_file)
  carry_over(cards.parse([Sheet { name: "cards", text: cards_file }], read, today), read, today)
}

pub fn records_of(rows: [Row], school: School, skills: [Equivalence]) -> Records {
  run(rules_text(school, skills), headings + card_lines(rows).join(""))
}

// Drawn lessons seldom earn the top grade twice, so these are one learner's, and most of them are
// recent and have the best mark in each skill.
pub data Strong { drawn: Drawn, keeps_age: OneToFive, keeps_marks: [OneToFive; 3] }

pub fn Strong.lesson(self, school: School) -> Drawn {
  best = OneToFive.of(school.old_grades.size)
  var lesson = Drawn { ..@drawn, who: :ann }
  if @keeps_age < 4 { lesson.when = When.all[Int(lesson.when) % 3] }
  for at, edit grade in lesson.grades {
    if @keeps_marks[at] < 5 { grade = best }
  }

  lesson
}
