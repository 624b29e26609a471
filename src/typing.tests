// However the cards are typed up, they give the same records, or their mistakes are reported.
import ./cards { Sheet }
import ./equivalences
import ./fixtures { headings, rules, today }
import ./layout { Layout }
import ./progress { Records, carry_over }
import ./reason { Kind, Reason }
import ./report
import ./schools {
  Drawn, DrawnSchool, Equivalence, card_lines, labeled, records_of, rules_text, run, usual_school,
}

test "the order of the rows doesn't matter" (drawn: List<Drawn>, skills: [Equivalence; 3]) {
  rows = labeled(drawn, usual_school)
  expect records_of(rows, usual_school, skills) == records_of(rows.reversed(), usual_school, skills)
}

// How one instructor types up their cards.
data Typing { layout: Layout, has_capitals: Bool, has_gaps: Bool }

// The old skills' columns begin at 4, so a sheet that's turned any further has them in another
// order.
fn Typing.keeps_order_of_skills(self) -> Bool { @layout.first_column <= 4 }

fn Typing.line(self, plain: Str) -> Text {
  cells = plain.trim_end().split(',').map(cell => "{cell}")
  typed = cells.map(cell => if @has_gaps { " {cell}  " } else { cell })
  @layout.line(typed.map(cell => if cell.contains(";") { "\"{cell}\"" } else { cell }))
}

// Deals the lines out to two files in turn, so line `at` is in row `at / 2 + 2` of file `at % 2`.
fn typed_up(lines: [Text], typings: [Typing; 2]) -> List<Sheet> {
  List.filled_by(2, file => {
    typing = typings[file]
    var text = typing.line(if typing.has_capitals { headings.upper_ascii() } else { headings })
    for at in file..lines.size by 2 {
      line = lines[at]
      shouted = line.replace("ann,", "ANN,").replace("dark", "Dark").replace(",B+", ",b+")
      text.add(typing.line(if typing.has_capitals { shouted } else { line }))
    }

    Sheet { name: "{file}", text }
  })
}

test "how the cards are typed up and divided doesn't matter" (
  drawn: [Drawn; 7],
  drawn_school: DrawnSchool,
  skills: [Equivalence; 3],
  typings: [Typing; 2],
) {
  school = drawn_school.school()
  rows = labeled(drawn, school)
  read = equivalences.parse(rules_text(school, skills))
  sheets = typed_up(card_lines(rows), typings)

  var records = carry_over(cards.parse(sheets, read, today), read, today)
  for edit found in records.learners { found.learner = found.learner.lower_ascii() }
  plain = records_of(rows, school, skills)
  if typings.all(typing => typing.keeps_order_of_skills()) { expect records == plain }
  expect apart_from_column_order(records) == apart_from_column_order(plain)
}

// The order of the old skills' columns is that of a lesson's marks, and so decides which of two
// equally low ones a reason names.
fn apart_from_column_order(take records: Records) -> Records {
  for edit found in records.learners {
    for edit credited in found.credited {
      for edit evidence in credited.evidence { evidence.marks.sort_by(mark => mark.skill) }
    }

    for edit item in found.reassess {
      item.reasons = Kind.all
        .filter(kind => item.reasons.any(reason => reason.kind == kind))
        .map(kind => Reason { kind, detail: "" })
    }
  }

  records
}

// A wrong value for one cell of a row.
table Slip           | column: Size | cell: Str {
  no_learner         | 0            | ""
  no_lesson          | 1            | ""
  no_date            | 2            | ""
  impossible_date    | 2            | "2026-02-29"
  ambiguous_date     | 2            | "1/2/2026"
  future_date        | 2            | "2027-01-08"
  unknown_condition  | 3            | "dark;fog"
  skill_as_condition | 3            | "mirrors"
  unknown_grade      | 4            | "0"
  two_grades         | 5            | "3;4"
  new_grade          | 6            | "Ready"
  extra_cell         | 6            | "3,4"
}

test "every mistaken row is reported, and no other" (
  drawn: [(Drawn, Slip?); 6],
  typings: [Typing; 2],
) {
  var lines = card_lines(labeled(drawn.map(each => each.0), usual_school))
  var expected = List<(Text, Int)>()
  for at, each in drawn {
    slip = each.1 else continue
    var cells = lines[at].trim_end().split(',').map(cell => "{cell}")
    cells[slip.column] = slip.cell
    lines[at] = cells.join(",")
    expected.push(("{at % 2}", at / 2 + 2))
  }

  var reported = List<(Text, Int)>()
  _ = cards.parse(
    typed_up(lines, typings),
    equivalences.parse(rules),
    today,
  ) catch cards.Mistakes(mistakes) {
    reported = mistakes.all.map(found => (found.place.sheet, found.place.row))
    []
  }

  expect reported == expected.sorted()
}

test "a damaged file is read or refused, without a panic" (in_cards: Bool, at: u16, byte: u8?) {
  var files = [
    copy rules.bytes,
    concat([headings, "Ann,1,2026-08-01,\"dark, rain\",5,4,\nAnn,2,2026-12-01,,3,,1\n"]),
  ]
  edit damaged = files[if in_cards { 1 } else { 0 }]
  index = Int(at) % damaged.size
  if byte is some(new) { damaged[index] = new } else { damaged.truncate(index) }

  records = run(files[0].utf8_lossy(), files[1].utf8_lossy()) catch _ { return }
  expect report.write(records, :text).starts_with("Progress")
}
