// These tests run the real main on a simulated machine. This file has the helpers for that, and the
// tests of the command as a whole. Those of each feature are in end_to_end/.
import json
import server/scenarios { CommandResult, read_file, run_command, write_file }
import ./fixtures { headings, rules, today }

// The grades and ages of example/equivalences.txt.
pub const grade_lines = """
  new grades: Learning, Practising, Test ready
  old grade: 1 = nothing
  old grade: 2 = Learning
  old grade: 3 = Practising
  old grade: 4 = Practising
  old grade: 5 = Test ready
  """
pub const age_lines = "stale after: 180 days\nexpired after: 540 days"

// The first nine lines of a school's equivalences, which leave out just its old and new skills.
pub const basics = "{grade_lines}\nconditions: after dark, rain\n{age_lines}"

// Two schools that have one new skill each.
pub const by_day = """
  {basics}
  old skills: junctions, parking
  new skill: Junctions
    one lesson with: junctions
  """
pub const by_night = """
  {basics}
  old skills: junctions, parking
  new skill: Night junctions
    one lesson with: junctions, after dark
  """

// Cards for either of those schools.
pub fn sheet_of(rows: [Text]) -> Text {
  "learner,lesson,date,conditions,junctions,parking\n{rows.join("\n")}"
}

pub const command = "rules cards --as-of 2027-01-07"

// Runs the scene on a machine that has the two files which `command` names.
pub fn with_inputs(school: Str, sheet: Str, scene: fn()) {
  scenarios.run(main, autostart: false, files: [("rules", school), ("cards", sheet)], scene)
}

// Cards for the fixtures' `rules`, which earn one credit.
pub const lessons = "{headings}Ann,1,2026-12-01,,,4,\nAnn,2,2026-12-08,dark;rain,5,,\n"

pub fn with_valid_inputs(scene: fn()) { with_inputs(rules, lessons, scene) }

fn title(day: Date) -> Text { "Progress on the new syllabus, as of {day}\n" }

// `learners` is the report below its title.
pub fn report_on(learners: Str) -> Text { "{title(today)}\n{learners}\n" }

// `more` is a second file of cards.
pub fn expect_report(
  school: Str,
  sheet: Str,
  learners: Str,
  more: Str? = none,
  warnings: [Text] = [],
) {
  with_inputs(school, sheet, () => {
    var line = "{command}"
    if more is some(text) {
      write_file("more", text)
      line.add(" more")
    }

    expect run_command(line)
      == CommandResult { stdout: report_on(learners), stderr: warned(warnings) }
  })
}

// `records` is the JSON with no spacing.
pub fn expect_json(school: Str, sheet: Str, records: Str) {
  stdout = json.pretty(records) + "\n"
  with_inputs(school, sheet, () => {
    expect run_command("{command} --format json") == CommandResult { stdout }
  })
}

// The command exits with 1, prints no records and gives just these messages.
pub fn expect_mistakes(school: Str, sheet: Str, messages: [Text]) {
  with_inputs(school, sheet, () => { expect run_command(command) == refused(1, messages) })
}

pub fn refused(exit_code: u8, messages: [Text]) -> CommandResult {
  CommandResult { exit_code, stderr: messages.map(line => "learner-progress: {line}\n").join("") }
}

pub fn warned(warnings: [Text]) -> Text {
  warnings.map(line => "learner-progress: warning: {line}\n").join("")
}

test "a credit is printed with its lessons" with scenarios {
  learners = """
    Ann
      Credited
        Night junctions: Practising
          lesson 2 (2026-12-08): junctions marked 5, dark
          lesson 1 (2026-12-01): mirrors marked 4
    """
  expect_report(rules, lessons, learners)
}

test "every skill without credit is accounted for, new or old" with scenarios {
  learners = """
    Ann
      To reassess
        Night junctions
          no one lesson has junctions and dark
          there's no mark for mirrors
      No evidence on the cards
        Sat nav
      Counts toward nothing
        junctions: at best 5, in lesson 1 (2026-12-01)
          only used by what isn't credited: Night junctions
        reversing: at best 2, in lesson 1 (2026-12-01)
          no new skill uses it

    Bo
      No evidence on the cards
        Night junctions
        Sat nav
    """
  sheet = "{headings}Ann,1,2026-12-01,,5,,2\nBo,1,2026-12-01,dark,,,\n"
  expect_report("{rules}\nnew skill: Sat nav", sheet, learners)
}

test "the day of the move is today unless it's given" with scenarios {
  with_inputs(rules, headings, () => {
    expect run_command("rules cards") == CommandResult { stdout: title(time.date(Clock.now())) }
  })
}

test "a wrong command line or an unreadable file exits with 2" with scenarios {
  with_valid_inputs(() => {
    expect run_command("{command} x") == refused(2, ["\"x\": no such file or folder"])
    expect run_command("rules").exit_code == 2
    expect run_command("rules cards --as-of 2027-02-30").exit_code == 2
  })
}

test "a name can't send commands to the terminal" with scenarios {
  with_inputs(rules, "{headings}A\u{1b}[2Jnn,1,2026-12-01,,,,", () => {
    expect run_command(command).stdout.contains("\nA\u{fffd}[2Jnn\n")
  })
}

test "the records can be written as JSON" with scenarios {
  expected = `{"as_of":"2027-01-07","learners":[{"learner":"Ann",`
    + `"credited":[{"skill":"Night junctions","grade":"Learning","evidence":[`
    + `{"lesson":"1","date":"2026-08-01","conditions":["dark"],`
    + `"marks":[{"skill":"junctions","grade":"3"}]},`
    + `{"lesson":"2","date":"2026-12-01","conditions":[],`
    + `"marks":[{"skill":"mirrors","grade":"5"}]}]}],`
    + `"reassess":[{"skill":"Night junctions","reasons":[{"kind":"stale","detail":`
    + `"lesson 1 (2026-08-01), the last with junctions and dark, is over 100 days old"}]}],`
    + `"no_evidence":[],`
    + `"unused":[{"skill":"reversing","grade":"4","lesson":"2","date":"2026-12-01",`
    + `"wanted_by":[]}]}]}`
  expect_json(rules, "{headings}Ann,1,2026-08-01,dark,3,,\nAnn,2,2026-12-01,,,5,4\n", expected)
}

test "a mark is stale or expired from the day after that age is reached" with scenarios {
  sheet = """
    learner,lesson,date,conditions,junctions
    Ann,1,2026-07-11,,5
    Ben,1,2026-07-10,,5
    Cai,1,2025-07-16,,5
    Dee,1,2025-07-15,,5
    Eve,1,2026-07-10,,2
    Fay,1,2026-05-04,,5
    Fay,2,2026-06-01,,3
    """
  learners = """
    Ann
      Credited
        Junctions: Test ready
          lesson 1 (2026-07-11): junctions marked 5

    Ben
      Credited
        Junctions: Practising
          lesson 1 (2026-07-10): junctions marked 5
      To reassess
        Junctions
          lesson 1 (2026-07-10), the last with junctions, is over 180 days old

    Cai
      Credited
        Junctions: Practising
          lesson 1 (2025-07-16): junctions marked 5
      To reassess
        Junctions
          lesson 1 (2025-07-16), the last with junctions, is over 180 days old

    Dee
      To reassess
        Junctions
          lesson 1 (2025-07-15), the last with junctions, is over 540 days old
      Counts toward nothing
        junctions: at best 5, in lesson 1 (2025-07-15)
          only used by what isn't credited: Junctions

    Eve
      To reassess
        Junctions
          lesson 1 (2026-07-10), the last with junctions, is over 180 days old
      Counts toward nothing
        junctions: at best 2, in lesson 1 (2026-07-10)
          only used by what isn't credited: Junctions

    Fay
      Credited
        Junctions: Learning
          lesson 2 (2026-06-01): junctions marked 3
      To reassess
        Junctions
          junctions fell from 5 in lesson 1 (2026-05-04) to 3 in lesson 2 (2026-06-01)
          lesson 2 (2026-06-01), the last with junctions, is over 180 days old
    """
  expect_report(by_day, sheet, learners)
}

test "the JSON names the kind of each reason, and the skills with no evidence" with scenarios {
  school = """
    {basics}
    old skills: junctions, mirrors, signals
    new skill: Junctions
      one lesson with: junctions
    new skill: Night junctions
      one lesson with: junctions, after dark
    new skill: Observation
      one lesson with: mirrors
      one lesson with: signals
    new skill: Following a sat nav
    """
  sheet = """
    learner,lesson,date,conditions,junctions,mirrors,signals
    Ann,1,2026-05-04,,5,,
    Ann,2,2026-11-02,after dark,,1,
    """
  expected = `{"as_of":"2027-01-07","learners":[{"learner":"Ann",`
    + `"credited":[{"skill":"Junctions","grade":"Practising","evidence":[`
    + `{"lesson":"1","date":"2026-05-04","conditions":[],`
    + `"marks":[{"skill":"junctions","grade":"5"}]}]}],`
    + `"reassess":[{"skill":"Junctions","reasons":[{"kind":"stale","detail":`
    + `"lesson 1 (2026-05-04), the last with junctions, is over 180 days old"}]},`
    + `{"skill":"Night junctions","reasons":[{"kind":"never_together","detail":`
    + `"no one lesson has junctions and after dark"}]},`
    + `{"skill":"Observation","reasons":[{"kind":"too_low","detail":`
    + `"mirrors was marked 1 in lesson 2 (2026-11-02), which earns no grade"},`
    + `{"kind":"never_assessed","detail":"there's no mark for signals"}]}],`
    + `"no_evidence":["Following a sat nav"],`
    + `"unused":[{"skill":"mirrors","grade":"1","lesson":"2","date":"2026-11-02",`
    + `"wanted_by":["Observation"]}]}]}`
  expect_json(school, sheet, expected)
}
