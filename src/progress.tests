// Tests the records of drawn schools, from the text of the two files on: against the slow model,
// and against each other.
import ./cards { Sheet }
import ./equivalences
import ./fixtures { headings, rules, today }
import ./layout { Layout }
import ./model { expect_as_modeled }
import ./reason { Kind }
import ./report
import ./schools {
  Drawn, DrawnSchool, Equivalence, OneToFive, Row, School, Strong, Who, card_lines, labeled,
  records_of, rules_text, run, usual_school,
}

fn expect_all_as_modeled(drawn: [Drawn], school: School, skills: [Equivalence]) {
  rows = labeled(drawn, school)
  for tried in [skills.map(skill => skill.plain()), copy skills] {
    records = records_of(rows, school, tried)
    expect records.learners.map(found => found.learner)
      == Who.all.filter(who => rows.any(row => row.who == who)).map(who => "{who.name}")
    for found in records.learners { expect_as_modeled(found, rows, school, tried) }
  }
}

test "the records match the model" (drawn: List<Drawn>, skills: [Equivalence; 3]) {
  set_time_limit(120s)
  expect_all_as_modeled(drawn, usual_school, skills)
}

test "any school's records match the model" (
  drawn: [Drawn; 7],
  school: DrawnSchool,
  skills: [Equivalence; 3],
) {
  expect_all_as_modeled(drawn, school.school(), skills)
}

// Lessons that are spread over two learners and six days seldom make a long day.
test "an intensive course matches the model" (drawn: [Drawn; 4], skills: [Equivalence; 3]) {
  one_day = drawn.map(item => Drawn { ..item, who: :ann, when: drawn[0].when })
  expect_all_as_modeled(one_day.first_items(each(2, 3, 4)), usual_school, skills)
}

test "a top grade that takes several lessons matches the model" (
  strong: [Strong; 6],
  drawn_school: DrawnSchool?,
  skills: [Equivalence; 3],
) {
  set_time_limit(120s)
  school = School { ..(drawn_school?.school() else usual_school), top_takes: each(2, 3) }
  expect_all_as_modeled(strong.map(item => item.lesson(school)), school, skills)
}

fn level_of(found: Progress, skill: Str, school: School) -> Int {
  credited = found.credited.first_where(item => item.skill == skill) else return 0
  (school.new_grades.find(credited.grade) else panic("a credit has one of the new grades")) + 1
}

test "the setting only takes the top grade down one step, and that skill is reassessed" (
  strong: [Strong; 6],
  drawn_school: DrawnSchool?,
  skills: [Equivalence; 3],
  lessons: OneToFive,
) {
  school = drawn_school?.school() else usual_school
  rows = labeled(strong.map(item => item.lesson(school)), school)
  before = records_of(rows, school, skills)
  expect records_of(rows, School { ..school, top_takes: 1 }, skills) == before

  after = records_of(rows, School { ..school, top_takes: lessons }, skills).learners[0]
  for name in ["S0", "S1", "S2"] {
    (was, now) = (level_of(before.learners[0], name, school), level_of(after, name, school))
    if now == was { continue }
    expect was == school.new_grades.size and now == was - 1
    expect after.reassess.any(
      item => item.skill == name and item.reasons.any(reason => reason.kind is :too_few)
    )
  }
}

test "typing lessons again under other names never raises a grade" (
  strong: [(Strong, Bool); 4],
  skills: [Equivalence; 3],
) {
  school = School { ..usual_school, top_takes: each(2, 3) }
  rows = labeled(strong.map(item => item.0.lesson(school)), school)
  prefix = each("00000", "Lesson ")
  var again = List<Row>()
  for at, row in rows {
    if strong[at].1 { again.push(Row { ..row, label: prefix + row.label }) }
  }

  once = records_of(rows, school, skills).learners[0]
  twice = records_of(rows + again, school, skills).learners[0]
  for name in ["S0", "S1", "S2"] {
    expect level_of(twice, name, school) <= level_of(once, name, school)
  }
}

test "the order of the rows doesn't matter" (drawn: List<Drawn>, skills: [Equivalence; 3]) {
  rows = labeled(drawn, usual_school)
  expect records_of(rows, usual_school, skills) == records_of(rows.reversed(), usual_school, skills)
}

// How one instructor types up their cards.
data Typing { layout: Layout, has_capitals: Bool, has_gaps: Bool }

// The old skills' columns begin at 4, so a sheet that's turned any further has them in another
// order.
fn Typing.keeps_order_of_skills(self) -> Bool { @layout.first_column <= 4 }

fn Typing.line(self, plain: Str) -> Text {
  cells = plain.trim_end().split(',').map(cell => "{cell}")
  typed = cells.map(cell => if @has_gaps { " {cell}  " } else { cell })
  @layout.line(typed.map(cell => if cell.contains(";") { "\"{cell}\"" } else { cell }))
}

// Deals the lines out to two files in turn, so line `at` is in row `at / 2 + 2` of file `at % 2`.
fn typed_up(lines: [Text], typings: [Typing; 2]) -> List<Sheet> {
  List.filled_by(2, file => {
    typing = typings[file]
    var text = typing.line(if typing.has_capitals { headings.upper_ascii() } else { headings })
    for at in file..lines.size by 2 {
      line = lines[at]
      shouted = line.replace("ann,", "ANN,").replace("dark", "Dark").replace(",B+", ",b+")
      text.add(typing.line(if typing.has_capitals { shouted } else { line }))
    }

    Sheet { name: "{file}", text }
  })
}

test "how the cards are typed up and divided doesn't matter" (
  drawn: [Drawn; 7],
  drawn_school: DrawnSchool,
  skills: [Equivalence; 3],
  typings: [Typing; 2],
) {
  school = drawn_school.school()
  rows = labeled(drawn, school)
  read = equivalences.parse(rules_text(school, skills))
  sheets = typed_up(card_lines(rows), typings)

  var records = carry_over(cards.parse(sheets, read, today), read, today)
  for edit found in records.learners { found.learner = found.learner.lower_ascii() }
  plain = records_of(rows, school, skills)
  if typings.all(typing => typing.keeps_order_of_skills()) { expect records == plain }
  expect apart_from_column_order(records) == apart_from_column_order(plain)
}

// The order of the old skills' columns is that of a lesson's marks, and so decides which of two
// equally low ones a reason names.
fn apart_from_column_order(take records: Records) -> Records {
  for edit found in records.learners {
    for edit credited in found.credited {
      for edit evidence in credited.evidence { evidence.marks.sort_by(mark => mark.skill) }
    }

    for edit item in found.reassess {
      item.reasons = Kind.all
        .filter(kind => item.reasons.any(reason => reason.kind == kind))
        .map(kind => Reason { kind, detail: "" })
    }
  }

  records
}

// A wrong value for one cell of a row.
table Slip           | column: Size | cell: Str {
  no_learner         | 0            | ""
  no_lesson          | 1            | ""
  no_date            | 2            | ""
  impossible_date    | 2            | "2026-02-29"
  ambiguous_date     | 2            | "1/2/2026"
  future_date        | 2            | "2027-01-08"
  unknown_condition  | 3            | "dark;fog"
  skill_as_condition | 3            | "mirrors"
  unknown_grade      | 4            | "0"
  two_grades         | 5            | "3;4"
  new_grade          | 6            | "Ready"
  extra_cell         | 6            | "3,4"
}

test "every mistaken row is reported, and no other" (
  drawn: [(Drawn, Slip?); 6],
  typings: [Typing; 2],
) {
  var lines = card_lines(labeled(drawn.map(each => each.0), usual_school))
  var expected = List<(Text, Int)>()
  for at, each in drawn {
    slip = each.1 else continue
    var cells = lines[at].trim_end().split(',').map(cell => "{cell}")
    cells[slip.column] = slip.cell
    lines[at] = cells.join(",")
    expected.push(("{at % 2}", at / 2 + 2))
  }

  var reported = List<(Text, Int)>()
  _ = cards.parse(
    typed_up(lines, typings),
    equivalences.parse(rules),
    today,
  ) catch cards.Mistakes(mistakes) {
    reported = mistakes.all.map(found => (found.place.sheet, found.place.row))
    []
  }

  expect reported == expected.sorted()
}

test "a damaged file is read or refused, without a panic" (in_cards: Bool, at: u16, byte: u8?) {
  var files = [
    copy rules.bytes,
    concat([headings, "Ann,1,2026-08-01,\"dark, rain\",5,4,\nAnn,2,2026-12-01,,3,,1\n"]),
  ]
  edit damaged = files[if in_cards { 1 } else { 0 }]
  index = Int(at) % damaged.size
  if byte is some(new) { damaged[index] = new } else { damaged.truncate(index) }

  records = run(files[0].utf8_lossy(), files[1].utf8_lossy()) catch _ { return }
  expect report.write(records, :text).starts_with("Progress")
}

test "a lesson that's only needed for its conditions ages from the top grade" {
  (date, grade) = each(("2026-09-29", "Ready"), ("2026-09-28", "Practising"))
  records = run(
    "{rules}\none lesson with: rain",
    "{headings}Ann,1,{date},rain,,,\nAnn,2,2027-01-07,dark,5,5,\n",
  )
  expect records.learners[0].credited[0].grade == grade
}
