import ./equivalences
import ./fixtures { headings, rare_breaks, rules, several_lines, today }
import ./history { OldGrade }
import ./layout { Layout, Shift }

fn read(texts: [Text]) -> List<Learner> {
  sheets = List.filled_by(texts.size, at => Sheet { name: "sheet {at + 1}", text: texts[at] })
  parse(sheets, equivalences.parse(rules), today)
}

fn mistakes_in(texts: [Text]) -> List<Text> {
  _ = read(texts) catch Mistakes(mistakes) {
    return mistakes.all.map(found => "{found.place.sheet}, {found.place.row}: {found.message}")
  }

  []
}

test "a row is a lesson, with a mark for each cell that's filled in" {
  lesson = Lesson {
    label: "7",
    date: today,
    conditions: ["dark", "rain"],
    marks: [Mark { skill: "mirrors", grade: OldGrade { name: "4", rank: 3, level: 2 } }],
  }

  sheet = each(
    "{headings}Ann,7,2027-01-07,dark;rain,,4,",
    "\u{feff}Date;Notes;Mirrors;Conditions;Lesson;Learner;\r\n;;;;;;\r\n"
      + "2027-01-07;Good, calm; 4;Dark, Rain;7; Ann ;\r\n",
  )
  expect read([sheet]) == [Learner { name: "Ann", lessons: [lesson] }]
}

test "a learner's lessons are gathered from every sheet, however the name is typed" {
  learners = read([
    "{headings}Bo,1,2026-12-01,,,,\nAnn Lee,2,2026-12-09,,,,",
    "{headings}ann  LEE,1,2026-12-02,,,,",
  ])
  expect learners.map(learner => learner.name) == ["Ann Lee", "Bo"]
  expect learners[0].lessons.map(lesson => lesson.label) == ["1", "2"]
}

test "learners are listed by name, whatever its capitals" {
  learners = read(["{headings}Cy,1,2026-12-01,,,,\nbo,1,2026-12-01,,,,\nAnn,1,2026-12-01,,,,"])
  expect learners.map(learner => learner.name) == ["Ann", "bo", "Cy"]
}

test "the instructor, empty columns and a repeated condition add nothing" {
  sheet = "learner,lesson,date,conditions,instructor,,\nAnn,1,2026-12-01,dark;Dark,Mr Hall,,"
  expect read([sheet]) == read(["{headings}Ann,1,2026-12-01,dark,,,"])
}

test "a lesson's name can't be repeated in other capitals" {
  expect mistakes_in(["{headings}Ann,mock test,2026-12-01,,,,\nAnn,Mock  Test,2026-12-02,,,,"])
    == ["sheet 1, 3: Ann already has a lesson Mock Test, in row 2 of sheet 1"]
}

test "a note doesn't change which separator is used" {
  (separator, other) = each((";", ","), (",", ";"), ("\t", ","), ("|", ";"), (",", "\t"))
  top = "learner,lesson,date,conditions,notes\nAnn,1,2026-12-01,dark,".replace(",", separator)
  note = "Calm{other} steady\nMirrors{other} good\nSignals{other} late\nGears{other} fine"
  expect mistakes_in(["{top}\"{note}\"\n"]) == ["sheet 1, 2: {several_lines}"]
  expect read(["{top}\"{note.replace("\n", " ")}\"\n"])
    == read(["{headings}Ann,1,2026-12-01,dark,,,"])
}

test "rows with too many cells are reported, and not the headings above them" {
  conditions = `"dark;rain"`
  rows = [
    "Ann,1,2026-12-01,{conditions},,,",
    "Ann,2,2026-12-01,{conditions},,,3,4",
    "Ann,3,2026-12-01,{conditions},,,3,4",
  ]
  expect mistakes_in([headings + rows.join("\n")])
    == [3, 4].map(row => "sheet 1, {row}: expected 7 cells, but there are 8")
}

test "a mistaken row is refused" {
  (row, message) = each(
    (",1,2026-12-01,,,,", "the learner is blank"),
    ("Ann, ,2026-12-01,,,,", "the lesson is blank"),
    ("Ann,1,,,,,", "expected a date such as 2026-11-30, but found ''"),
    ("Ann,1,2026-02-30,,,,", "expected a date such as 2026-11-30, but found '2026-02-30'"),
    ("Ann,1,2027-01-08,,,,", "2027-01-08 is after the day of the move, 2027-01-07"),
    ("Ann,1,2026-12-01,mirrors,,,", "'mirrors' isn't one of the conditions"),
    ("Ann,1,2026-12-01,,6,,", "'6' for junctions isn't one of the old grades"),
    ("Ann,1,2026-12-01,dark,rain,5,,", "expected 7 cells, but there are 8"),
    ("Ann,1,2026-12-01,\"dark,,,", "{csv.ErrorKind.unclosed_quote.message()}"),
  )
  expect mistakes_in(["{headings}Bo,1,2026-12-01,,,,\n\n{row}"]) == ["sheet 1, 4: {message}"]
}

test "mistaken headings are refused" {
  (sheet, message) = each(
    ("", "there are no headings"),
    (
      "pupil;lesson;date;conditions\nAnn;1;2026-12-01;",
      "the column 'pupil' isn't one of the old skills",
    ),
    ("learner,lesson,date,mirrors", "there's no column called 'conditions'"),
    ("learner,lesson,date,conditions,mirors", "the column 'mirors' isn't one of the old skills"),
    ("learner,lesson,date,conditions,mirrors,Mirrors", "there are two columns called 'Mirrors'"),
  )
  expect mistakes_in([sheet]) == ["sheet 1, 1: {message}"]
}

test "every mistaken row of every sheet is reported" {
  expect mistakes_in([
    "learner,lesson,date,conditions,\nAnn,1,2026-12-01,,5\nAnn,2,2026-12-02,,",
    "{headings}ann,2,2026-12-03,,,,",
  ])
    == [
      "sheet 1, 2: '5' is in a column with no heading",
      "sheet 2, 2: ann already has a lesson 2, in row 3 of sheet 1",
    ]
}

test "two ditto marks don't make one lesson out of two rows" {
  sheet = each(
    // This gave the night lesson the mark from the one by day.
    "conditions,learner,lesson,date,instructor,junctions\n,Ann,1,2026-11-01,Mr Hall,2\n"
      + "dark,Ann,2,2026-12-01,\",\n,Ann,3,2026-12-05,\",5\n",
    // These lost a setback.
    "learner,lesson,date,conditions,junctions,notes\nAnn,1,2026-11-01,dark,5,Good\n"
      + "Ann,2,2026-12-01,\"dark,rain\",5,\"\nAnn,3,2026-12-05,,1,\"\n",
    "learner,lesson,date,conditions,junctions,notes\nAnn,1,2026-11-01,dark,5,Good\n"
      + "Ann,2,2026-12-01,dark,5,\"\nAnn,3,2026-12-05,,1,\"\n",
    "{headings}Ann,1,2026-11-01,dark,5,,\n\",2,2026-12-01,,1,,\n\",3,2026-12-05,,1,,\n",
    "junctions,conditions,date,learner,notes,lesson,instructor\n5,dark,2026-12-01,Ann,,1,\n"
      + "4,,2026-12-02,\",,2,\n3,,\",Ann,\",\",\n",
    "learner,lesson,date,conditions,junctions,notes\nAnn,1,2026-11-01,dark,5,Good\n"
      + "Ann,2,2026-12-01,dark,5,\"\nAnn,3,5/12/26,,1,\"\n",
  )
  expect mistakes_in([sheet]) == ["sheet 1, 3: {several_lines}"]
}

// Every kind of column.
const all_headings: List<Text> = [
  "learner", "lesson", "date", "conditions", "instructor", "junctions", "notes",
]

fn laid_out(layout: Layout, rows: [List<Text>]) -> Text {
  ([all_headings] + rows).map(cells => layout.line(cells)).join("")
}

// No two of these lessons have the same date or mark.
fn four_rows() -> List<List<Text>> {
  List.filled_by(4, at => [
    "Ann",
    "{at + 1}",
    "2026-12-0{at + 1}",
    if at % 2 == 0 { "dark" } else { "" },
    "Mr Hall",
    "{5 - at}",
    "Good",
  ])
}

type Stray = ditto | opening | closing

table Stray.typed(self, cell: Str) -> Text {
  :ditto   | _ => "\""
  :opening | _ => "\"{cell}"
  :closing | _ => "{cell}\""
}

test "stray quotes never lose a lesson, or mix two" (
  layout: Layout,
  columns: [Shift; 3],
  strays: [Stray?; 4],
  has_wrong_date: Bool,
) {
  var rows = four_rows()
  if has_wrong_date { rows[2][2] = "3 December" }
  for column in columns.first_items(each(1, 2, 3)) {
    for at, stray in strays {
      if stray is some(slip) { rows[at][column] = slip.typed(four_rows()[at][column]) }
    }
  }

  found = read([laid_out(layout, rows)]) catch Mistakes(_) { return }
  expect found == read([laid_out(layout, four_rows())])
}

// Something that's done to one cell. After `last`, the rest of its row is left off.
type Quirk = ditto | quoted | two_lines | last

data Quirky { column: Shift, quirk: Quirk }

test "cards that are accepted have the lessons that their lines have one by one" (
  layout: Layout,
  ditto_column: Shift,
  drawn: [(Bool, Quirky?); 4],
) {
  var sheet = laid_out(layout, [])
  for at, row in four_rows() {
    (has_ditto, quirky) = drawn[at]
    var cells = layout.turned(row)
    if has_ditto { cells[ditto_column] = "\"" }
    if quirky is some(Quirky { column, quirk }) {
      match quirk {
        :ditto => cells[column] = "\""
        :quoted => cells[column] = "\"{cells[column]}\""
        :two_lines => cells[column] = "\"{cells[column]}\n\""
        :last => cells.truncate(column + 1)
      }
    }

    sheet.add("{cells.join(layout.separator.text)}\n")
  }

  found = read([sheet]) catch Mistakes(_) { return }

  // Two lines of nothing but a quote make a blank row, which is skipped.
  filled = sheet.lines()[1..]
    .filter(line => not line.replace("\"", "").replace(layout.separator.text, "").is_empty())
  one_by_one = filled.map(line => "{laid_out(layout, [])}{line}")
  expect mistakes_in(one_by_one).is_empty()
  expect found == read(one_by_one)
}

test "two lines of nothing but a ditto mark are a blank row" {
  sheet = "{headings}Ann,1,2026-12-01,dark,5,,\n"
  expect read(["{sheet}\"\n\"\n"]) == read([sheet])
}

type Scrap = word | separator | line_break | quote

test "a note that's quoted changes nothing, unless it has several lines" (
  layout: Layout,
  scraps: List<Scrap>,
) {
  pieces = scraps.map(scrap => match scrap {
    :word => "Calm"
    :separator => layout.separator.text
    :line_break => "\n"
    :quote => "\"\""
  })

  note = "\"Test booked{layout.separator.text}2027-02-01\n{pieces.join("")}\n2027-02-01\""

  var rows = four_rows()
  rows[1][6] = note
  expect mistakes_in([laid_out(layout, rows)]) == ["sheet 1, 3: {several_lines}"]

  rows[1][6] = note.replace("\n", " ")
  expect read([laid_out(layout, rows)]) == read([laid_out(layout, four_rows())])
}

test "any line break in any cell is its row's one mistake, and later rows are checked" (
  layout: Layout,
  column: Shift,
) {
  line_break = each(rare_breaks + ["\n", "\r\n"])
  var rows = four_rows()
  rows[1][5] = "6"
  cell = rows[1][column]
  rows[1][column] = each("\"{line_break}{cell}\"", "\"{cell}{line_break}\"")
  rows[3][3] = "fog"
  expect mistakes_in([laid_out(layout, rows)])
    == ["sheet 1, 3: {several_lines}", "sheet 1, 5: 'fog' isn't one of the conditions"]
}

test "a line break in a heading ends the reading of just that sheet" (
  layout: Layout,
  column: Shift,
) {
  heading = all_headings[column]
  broken = each("\"{heading}\n\"", "\"{heading[..2]}\n{heading[2..]}\"")
  row = "Bo,1,2026-12-01,fog,,,"
  sheet = laid_out(layout, four_rows()).replace(heading, broken) + row
  expect mistakes_in([sheet, headings + row])
    == ["sheet 1, 1: {several_lines}", "sheet 2, 2: 'fog' isn't one of the conditions"]
}

test "a ditto mark from a spreadsheet isn't a learner" {
  expect mistakes_in(["{headings}Ann,1,2026-11-01,dark,5,,\n\"\"\"\",2,2026-12-01,dark,1,,"])
    == ["sheet 1, 3: expected the learner's name, but found '\"'"]
}

table Filler       | text: Str {
  quote            | "\"\""
  apostrophe       | "'"
  curly_quote      | "\u{201d}"
  ditto            | "\u{3003}"
  comma            | ","
  dash             | "-"
  question_mark    | "?"
  arrow            | "\u{2193}"
  space            | " "
  zero_width_space | "\u{200b}"
}

test "a learner is accepted exactly if there's a name or a number" (
  before: [Filler?; 2],
  after: [Filler?; 2],
) {
  name = each("", "Ann", "17", "\u{674e}")
  around = [before, after].map(side => side.filter_map(filler => filler?.text).join(""))
  sheet = "{headings}\"{around[0]}{name}{around[1]}\",1,2026-12-01,,5,,"
  expect mistakes_in([sheet]).is_empty() == not name.is_empty()
}

test "a name that reads the same is one learner, whatever it was typed on" {
  (first, second) = each(
    ("Ann", "Ann\u{200b}"),
    ("Ann", "\u{feff}Ann"),
    ("Ann O'Neil", "Ann O\u{2019}Neil"),
    ("Ann Lee-Hart", "Ann Lee\u{2011}Hart"),
    ("\u{130}pek I\u{15f}\u{131}k", "ipek I\u{15e}IK"),
  )
  learners = read(["{headings}{first},1,2026-12-01,dark,5,,\n{second},2,2026-12-05,,1,,"])
  expect learners.map(learner => (learner.name, learner.lessons.size)) == [("{first}", 2)]
}

test "a number with a direction mark after it still orders its day" {
  learners = read(["{headings}Ann,9\u{200e},2026-12-01,,2,,\nAnn,10,2026-12-01,,5,,"])
  expect learners[0].lessons.map(lesson => lesson.turn) == [0, 1]
}

test "an invisible character in any cell changes no lesson" (layout: Layout, column: Shift) {
  invisible = each("\u{ad}", "\u{200b}", "\u{200d}", "\u{200e}", "\u{feff}")
  var rows = four_rows()
  rows[1][column].add(invisible)
  expect read([laid_out(layout, rows)]) == read([laid_out(layout, four_rows())])
}

test "a spreadsheet can have an empty row above its headings" {
  sheet = "{headings}Ann,1,2026-12-01,dark,5,,"
  expect mistakes_in([",,,,,,\n{sheet}"]).is_empty()
}

test "blank rows change nothing, wherever they are" (layout: Layout, widths: [Shift?; 6]) {
  blank_cell = each("", " ", "\u{200b}", "\"\n\"")
  plain = laid_out(layout, four_rows())
  var sheet = ""
  for at, width in widths {
    if width is some(more) {
      sheet.add("{(blank_cell + layout.separator.text).repeat(more)}\n")
    }

    if plain.lines().get(at) is some(line) { sheet.add("{line}\n") }
  }

  expect mistakes_in([sheet]).is_empty()
  expect read([sheet]) == read([plain])
}
