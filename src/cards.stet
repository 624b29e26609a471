// Reads the paper cards, typed up as CSV with a row for each lesson and a column for each old
// skill.
import csv
import time { Date }
import ./history {
  Learner, Lesson, Mark, as_written, has_no_turns, put_in_order, turns_follow_numbers,
}
import ./line_breaks
import ./names
import ./roster { Roster }
import ./syllabus { Heading, Syllabus }

// `name` is only used in messages.
pub data Sheet { name: Text, text: Text }

// `row` is the number that a spreadsheet shows.
pub data Place { sheet: Text, row: Int }
pub data Mistake { place: Place, message: Text }
pub data Mistakes { all: List<Mistake> }

// A mistake in the row that's being read.
data Refusal { message: Text }

// Spreadsheets often save some empty columns, which are `unnamed`.
type Column = heading(Heading) | old_skill(Text) | unnamed

data Row { learner: Text, lesson: Lesson }

// The keys come from `names.key`. Those of `places` are a learner's and a lesson's.
type Register {
  learners: Map<Text, Learner> = Map(),
  places: Map<(Text, Text), Place> = Map(),
  mistakes: List<Mistake> = [],
}
  claim every _, learner in @learners { has_no_turns(learner.lessons) }

// This isn't a claim of Register, since every proof after it would then assume that `key` returns.
spec fn is_keyed_by_name(learners: Map<Text, Learner>) -> Bool {
  every key, learner in learners { key == names.key(learner.name) }
}

// Something was wrong with the quoting, the headings or a row.
spec fn was_refused() -> Bool {
  next_row failed _ or read_columns failed _ or read_row failed _ or Register.add failed _
}

// Each row that has been read so far is among its learner's lessons.
spec fn has_every_row(learners: Map<Text, Learner>) -> Bool {
  every read_row(_, _, _, _) returned row {
    learners.get(names.key(row.learner)) is some(learner) and learner.lessons.has(row.lesson)
  }
}

spec fn is_filed(learners: Map<Text, Learner>, key: Text, lesson: Lesson) -> Bool {
  learners.get(key) is some(learner) and learner.lessons.has(lesson)
}

// Since `earlier`, no lesson was lost, and each that was added came from a row that names its
// learner.
spec fn only_gained_rows(learners: Map<Text, Learner>, earlier: Map<Text, Learner>) -> Bool {
  (every key, learner in earlier {
    every lesson in learner.lessons { is_filed(learners, key, lesson) }
  })
    and every key, learner in learners {
      every lesson in learner.lessons {
        is_filed(earlier, key, lesson) or any read_row(_, _, _, _) returned row {
          row.lesson == lesson and names.key(row.learner) == key
        }
      }
    }
}

spec fn is_on_one_line(cells: [Text]) -> Bool {
  every cell in cells {
    every char in cell.chars { char != '\n' and char != '\r' }
  }
}

// Without a roster, anyone can be a learner.
spec fn is_allowed(roster: Roster?, key: Text) -> Bool {
  if roster is some(listed) { listed.keys.has(key) }
}

// Returns the learners by name, and each one's lessons in order. A row that's left out could be a
// setback, so any mistake fails the whole call, which lists every row that has one.
pub fn parse(
  sheets: [Sheet],
  syllabus: Syllabus,
  today: Date,
  roster: Roster? = none,
) -> List<Learner> {
  claim if succeeds {
    every learner in result { turns_follow_numbers(learner.lessons) }
  }

  // Each row's lesson reaches the learner whom it names, and no learner gets any other.
  claim if succeeds {
    every read_row(_, _, _, _) returned row {
      any learner in result {
        names.key(learner.name) == names.key(row.learner)
          and as_written(learner.lessons).has(row.lesson)
      }
    }
  }

  claim if succeeds {
    every learner in result {
      every lesson in as_written(learner.lessons) {
        any read_row(_, _, _, _) returned row {
          row.lesson == lesson and names.key(row.learner) == names.key(learner.name)
        }
      }
    }
  }

  // No two learners have names that `names.key` takes for one.
  claim if succeeds {
    every at, learner in result {
      every other in result[..at] { names.key(other.name) != names.key(learner.name) }
    }
  }

  // A row for anyone who isn't on the roster is refused.
  claim if succeeds {
    every read_row(_, _, _, _) returned row { is_allowed(roster, names.key(row.learner)) }
  }

  // No mistake is passed over.
  claim if succeeds { not was_refused() }

  var register = Register {}
  spec none_yet = register.learners
  for sheet in sheets {
    invariant if was_refused() { register.mistakes.size > 0 }
    invariant register.mistakes.size > 0 or has_every_row(register.learners)
    invariant only_gained_rows(register.learners, none_yet)
    invariant is_keyed_by_name(register.learners)
    invariant every key, _ in register.learners { is_allowed(roster, key) }

    register.read_sheet(sheet, syllabus, today, roster)
  }

  Register { learners, mistakes, .. } = take register
  if not mistakes.is_empty() { fail Mistakes { all: mistakes } }

  in_order(learners)
}

fn in_order(take learners: Map<Text, Learner>) -> List<Learner> {
  proved require every _, learner in learners { has_no_turns(learner.lessons) }
  claim every learner in result { turns_follow_numbers(learner.lessons) }

  // Each learner keeps just their own lessons.
  claim result.size == (old learners).size
  claim every _, filed in old learners {
    any learner in result { is_ordered_copy(learner, filed) }
  }

  claim every learner in result {
    any _, filed in old learners { is_ordered_copy(learner, filed) }
  }

  claim if (old learners).values().all_distinct(learner => learner.name) {
    result.all_distinct(learner => learner.name)
  }

  var sorted = List<Learner>()
  for _, learner in take learners { sorted.push(learner) }
  prove sorted == (old learners).values()
  sorted.sort_by(learner => names.key(learner.name))
  for edit learner in sorted { put_in_order(edit learner.lessons) }

  sorted
}

spec fn is_ordered_copy(learner: Learner, filed: Learner) -> Bool {
  learner.name == filed.name and is_permutation(as_written(learner.lessons), filed.lessons)
}

fn Register.read_sheet(edit self, sheet: Sheet, syllabus: Syllabus, today: Date, roster: Roster?) {
  claim @mistakes.size >= old @mistakes.size
  claim if was_refused() { @mistakes.size > 0 }
  claim @mistakes.size > 0 or has_every_row(@learners)
  claim only_gained_rows(@learners, old @learners)
  claim if is_keyed_by_name(old @learners) { is_keyed_by_name(@learners) }
  claim every key, _ in @learners { (old @learners).has(key) or is_allowed(roster, key) }

  var reader = csv.reader(sheet.text, separator_of(sheet.text))
  {
    if not next_row(edit reader) { fail Refusal { message: "there are no headings" } }
    columns = read_columns(reader.row, syllabus)
    while next_row(edit reader) {
      invariant if was_refused() { @mistakes.size > 0 }
      invariant @mistakes.size > 0 or has_every_row(@learners)
      invariant only_gained_rows(@learners, old @learners)
      invariant if is_keyed_by_name(old @learners) { is_keyed_by_name(@learners) }
      invariant every key, _ in @learners { (old @learners).has(key) or is_allowed(roster, key) }

      place = Place { sheet: sheet.name, row: reader.row_number }
      @add(read_row(reader.row, columns, syllabus, today), place, roster) catch refusal {
        @mistakes.push(Mistake { place, message: refusal.message })
      }
    }
  } catch refusal {
    place = Place { sheet: sheet.name, row: reader.row_number }
    @mistakes.push(Mistake { place, message: refusal.message })
  }
}

// A tab comes last, since it can also be spacing around a heading.
const separators: List<csv.Separator> = [',', ';', '|', '\t']

// The headings decide, since the rows can mislead, as notes with many commas do.
// Without a `learner` column the file is refused anyway, and a guess only improves the message.
fn separator_of(text: Str) -> csv.Separator {
  separators.first_where(separator => has_learner_heading(text, separator))
    else csv.guess_separator(text)
}

fn has_learner_heading(text: Str, separator: csv.Separator) -> Bool {
  var reader = csv.reader(text, separator)
  has_row = next_filled_row(edit reader) catch _ { false }
  has_row and reader.row.any(cell => Heading.from_name(names.key(cell)) is some(:learner))
}

fn next_filled_row(edit reader: csv.Reader) -> Bool {
  while reader.next() {
    if reader.row.any(cell => not names.visible(cell).is_empty()) { return true }
  }

  false
}

fn next_row(edit reader: csv.Reader) -> Bool {
  next_filled_row(edit reader) catch error { fail Refusal { message: "{error.kind.message()}" } }
}

// Two ditto marks are valid CSV, for one cell that holds all the rows between them. Nothing tells
// that for sure from a note of several lines.
fn refuse_several_lines(cells: [Text]) {
  if cells.any(cell => line_breaks.is_anywhere_in(cell)) {
    fail Refusal {
      message: "this row runs over several lines, so write out any ditto marks and keep notes on one line",
    }
  }
}

fn Register.add(edit self, take row: Row, place: Place, roster: Roster?) {
  proved require row.lesson.turn == 0

  // The lesson goes to the learner whom the row names, and to nobody else.
  spec own_key = names.key((old row).learner)
  claim if succeeds {
    @learners.get(own_key)?.lessons
      == ((old @learners).get(own_key)?.lessons else []) + [(old row).lesson]
  }

  claim every other: Text {
    other == own_key or @learners.get(other) == (old @learners).get(other)
  }

  claim if is_keyed_by_name(old @learners) { is_keyed_by_name(@learners) }

  // The roster refuses a row for anyone else, and no other. A refused row changes nothing.
  claim fails
    == (not is_allowed(roster, own_key)
      or (old @places).has((own_key, names.key((old row).lesson.label))))
  claim if fails { identical(self, old self) }

  Row { learner, lesson } = take row
  learner_key = names.key(learner)
  if roster is some(listed) and not listed.keys.has(learner_key) {
    fail Refusal { message: "'{learner}' isn't one of the learners" }
  }

  lesson_key = (learner_key, names.key(lesson.label))
  if @places.get(lesson_key) is some(first) {
    fail Refusal {
      message: "{learner} already has a lesson {lesson.label}, in row {first.row} of {first.sheet}",
    }
  }

  @places[lesson_key] = place
  @learners.get_or_insert(learner_key, Learner { name: learner, lessons: [] }).lessons.push(lesson)
}

fn read_columns(headings: [Text], syllabus: Syllabus) -> List<Column> {
  // No lesson is swallowed by a heading.
  claim if succeeds { is_on_one_line(headings) }

  refuse_several_lines(headings)
  var columns = List<Column>()
  for heading in headings {
    column = column_called(names.key(heading), syllabus)
      else fail Refusal { message: "the column '{heading}' isn't one of the old skills" }

    if column is not :unnamed and columns.has(column) {
      fail Refusal { message: "there are two columns called '{heading}'" }
    }

    columns.push(column)
  }

  for heading in Heading.all {
    if heading.is_required and not columns.has(:heading(heading)) {
      fail Refusal { message: "there's no column called '{heading.name}'" }
    }
  }

  columns
}

fn column_called(key: Str, syllabus: Syllabus) -> Column? {
  if key.is_empty() { return :unnamed }
  if Heading.from_name(key) is some(heading) { return :heading(heading) }
  some(:old_skill(skill)) = syllabus.terms.get(key) else return none
  :old_skill(skill)
}

fn read_row(cells: [Text], columns: [Column], syllabus: Syllabus, today: Date) -> Row {
  claim if succeeds { result.lesson.turn == 0 }

  // No lesson takes anything from another line.
  claim if succeeds { is_on_one_line(cells) }

  refuse_several_lines(cells)
  if cells.size != columns.size {
    fail Refusal { message: "expected {columns.size} cells, but there are {cells.size}" }
  }

  var learner = "", label = "", date = "", conditions = List<Text>(), marks = List<Mark>()
  for at, column in columns {
    cell = names.visible(cells[at])
    if cell.is_empty() { continue }
    match column {
      :heading(:learner) => learner = names.tidy(cells[at])
      :heading(:lesson) => label = cell
      :heading(:date) => date = cell
      :heading(:conditions) => conditions = read_conditions(cell, syllabus)
      :heading(:instructor) | :heading(:notes) => {}
      :old_skill(skill) => marks.push(read_mark(skill, cell, syllabus))
      :unnamed => fail Refusal { message: "'{cell}' is in a column with no heading" }
    }
  }

  if learner.is_empty() { fail Refusal { message: "the learner is blank" } }
  if not names.has_letter_or_digit(learner) {
    fail Refusal { message: "expected the learner's name, but found '{learner}'" }
  }

  if label.is_empty() { fail Refusal { message: "the lesson is blank" } }
  Row { learner, lesson: Lesson { label, date: read_date(date, today), conditions, marks } }
}

fn read_date(cell: Str, today: Date) -> Date {
  date = Date.read(cell)
    else fail Refusal { message: "expected a date such as 2026-11-30, but found '{cell}'" }

  if date > today {
    fail Refusal { message: "{date} is after the day of the move, {today}" }
  }

  date
}

fn read_conditions(cell: Str, syllabus: Syllabus) -> List<Text> {
  var conditions = List<Text>()
  for name in names.split(cell) {
    some(:condition(condition)) = syllabus.terms.get(names.key(name))
      else fail Refusal { message: "'{name}' isn't one of the conditions" }

    conditions.push_unique(condition)
  }

  conditions
}

fn read_mark(skill: Str, cell: Str, syllabus: Syllabus) -> Mark {
  grade = syllabus.old_grades.get(names.key(cell))
    else fail Refusal { message: "'{cell}' for {skill} isn't one of the old grades" }

  Mark { skill, grade }
}
