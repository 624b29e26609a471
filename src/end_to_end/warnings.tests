// The warnings about dates that run against the lessons' numbers.
import server/scenarios { CommandResult, read_file, run_command, write_file }
import ../fixtures { headings, rules }
import ../main { by_day, command, expect_report, refused, sheet_of, warned, with_inputs }

test "a mistyped year that hides a setback gets a warning" with scenarios {
  learners = """
    Ann
      Credited
        Junctions: Test ready
          lesson 11 (2026-12-14): junctions marked 5
    """
  warning = "Ann's lesson 12 (2026-01-05) is dated before lesson 11 (2026-12-14)"
  sheet = sheet_of(["Ann,11,2026-12-14,,5,", "Ann,12,2026-01-05,,2,"])
  expect_report(by_day, sheet, learners, warnings: [warning])
}

test "numbers are compared across files, and named lessons are left out" with scenarios {
  sheet = sheet_of(["Bo,10,2026-11-02,,,", "Bo,mock,2026-11-09,,3,", "Bo,2,2026-10-05,,2,"])
  more = sheet_of(["BO,9,2026-11-16,,4,", "BO,11,2026-11-23,,5,"])
  learners = """
    Bo
      Credited
        Junctions: Test ready
          lesson 11 (2026-11-23): junctions marked 5
    """
  warning = "Bo's lesson 10 (2026-11-02) is dated before lesson 9 (2026-11-16)"
  expect_report(by_day, sheet, learners, more, [warning])
}

test "a warning is given however the records are written, unless the input is refused"
    with scenarios {
  format = each("text", "json")
  stderr = warned(["A\u{fffd}nn's lesson 2 (2026-01-05) is dated before lesson 1 (2026-12-14)"])
  sheet = sheet_of(["A\u{1b}nn,1,2026-12-14,,5,", "A\u{1b}nn,2,2026-01-05,,2,"])
  with_inputs(by_day, sheet, () => {
    printed = run_command("{command} --format {format}")
    expect printed.exit_code == 0 and printed.stderr == stderr
    expect run_command("{command} --format {format} --out saved") == CommandResult { stderr }
    expect read_file("saved") == printed.stdout

    unsaved = run_command("{command} --format {format} --out no/saved")
    expect unsaved.exit_code == 3 and unsaved.stderr.starts_with(stderr)

    write_file("more", "learner,lesson,date,conditions\nBo,1,2026-12-01,fog")
    expect run_command("{command} more --format {format}")
      == refused(1, ["more, row 2: 'fog' isn't one of the conditions"])
  })
}

// What a lesson is called. The last of the numbers is too large for an Int.
table Label    | text: Str               | number: i128? {
  zero         | "0"                     | 0
  seven        | "7"                     | 7
  padded_seven | "07"                    | 7
  nine         | "009"                   | 9
  ten          | "10"                    | 10
  huge         | "100000000000000000000" | 100_000_000_000_000_000_000
  signed       | "+8"                    | none
  named        | "mock"                  | none
}

table Day   | date: Str {
  last_year | "2025-12-02"
  first     | "2026-12-01"
  second    | "2026-12-02"
}

data Entry { is_ann: Bool, label: Label, day: Day, is_in_second_file: Bool }

fn Entry.learner(self) -> Str {
  if @is_ann { "ann" } else { "Bo" }
}

fn Entry.cited(self) -> Text { "lesson {@label.text} ({@day.date})" }

// Whether this lesson is somewhere ahead of the other in order of number.
fn Entry.is_ahead_of(self, other: Entry) -> Bool {
  @label.number is some(mine)
    and other.label.number is some(theirs)
    and (mine, @day.date, @label.text) < (theirs, other.day.date, other.label.text)
}

// A slow model of one learner's warnings, which looks at every pair of their lessons.
fn due_warnings(own: [Entry]) -> List<Text> {
  var due = List<Text>()
  for place in 0..own.size {
    for entry in own.filter(each => own.count(other => other.is_ahead_of(each)) == place) {
      for ahead in own.filter(each => each.is_ahead_of(entry)) {
        is_next = not own.any(other => ahead.is_ahead_of(other) and other.is_ahead_of(entry))
        if is_next and entry.day.date < ahead.day.date {
          due.push("{entry.learner()}'s {entry.cited()} is dated before {ahead.cited()}")
        }
      }
    }
  }

  due
}

fn has_dates_against_numbers(own: [Entry]) -> Bool {
  own.any(first => own.any(second => {
    first.label.number is some(low)
      and second.label.number is some(high)
      and low < high
      and second.day.date < first.day.date
  }))
}

test "a learner is warned about exactly if their dates run against their numbers" (
  drawn: [Entry; 9],
) with scenarios {
  var entries = List<Entry>(), sheets: [Text; 2] = [headings, headings]
  for entry in drawn {
    if entries.any(other => other.is_ann == entry.is_ann and other.label == entry.label) {
      continue
    }

    entries.push(entry)
    edit sheet = sheets[if entry.is_in_second_file { 1 } else { 0 }]
    sheet.add("{entry.learner()},{entry.label.text},{entry.day.date},,,,\n")
  }

  ann = entries.filter(entry => entry.is_ann)
  bo = entries.filter(entry => not entry.is_ann)
  with_inputs(rules, sheets[0], () => {
    write_file("more", sheets[1])
    found = run_command("{command} more")
    expect found.exit_code == 0
    expect found.stderr.contains("ann's") == has_dates_against_numbers(ann)
    expect found.stderr.contains("Bo's") == has_dates_against_numbers(bo)
    expect found.stderr == warned(due_warnings(ann) + due_warnings(bo))
  })
}
