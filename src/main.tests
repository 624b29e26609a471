// These tests run the real main on a simulated machine. This file has the helpers for that, and the
// tests of the command as a whole. Those of each feature are in end_to_end/.
import json
import server/scenarios { CommandResult, read_file, run_command, write_file }
import ./fixtures { headings, rules, several_lines, today }

// The grades and ages of example/equivalences.txt.
const grade_lines = """
  new grades: Learning, Practising, Test ready
  old grade: 1 = nothing
  old grade: 2 = Learning
  old grade: 3 = Practising
  old grade: 4 = Practising
  old grade: 5 = Test ready
  """
const age_lines = "stale after: 180 days\nexpired after: 540 days"

// The first nine lines of a school's equivalences, which leave out just its old and new skills.
pub const basics = "{grade_lines}\nconditions: after dark, rain\n{age_lines}"

// Two schools that have one new skill each.
pub const by_day = """
  {basics}
  old skills: junctions, parking
  new skill: Junctions
    one lesson with: junctions
  """
pub const by_night = """
  {basics}
  old skills: junctions, parking
  new skill: Night junctions
    one lesson with: junctions, after dark
  """

// Cards for either of those schools.
pub fn sheet_of(rows: [Text]) -> Text {
  "learner,lesson,date,conditions,junctions,parking\n{rows.join("\n")}"
}

pub const command = "rules cards --as-of 2027-01-07"

// Runs the scene on a machine that has the two files which `command` names.
pub fn with_inputs(school: Str, sheet: Str, scene: fn()) {
  scenarios.run(main, autostart: false, files: [("rules", school), ("cards", sheet)], scene)
}

// Cards for the fixtures' `rules`, which earn one credit.
pub const lessons = "{headings}Ann,1,2026-12-01,,,4,\nAnn,2,2026-12-08,dark;rain,5,,\n"

pub fn with_valid_inputs(scene: fn()) { with_inputs(rules, lessons, scene) }

fn title(day: Date) -> Text { "Progress on the new syllabus, as of {day}\n" }

// `learners` is the report below its title.
pub fn report_on(learners: Str) -> Text { "{title(today)}\n{learners}\n" }

// `more` is a second file of cards.
pub fn expect_report(
  school: Str,
  sheet: Str,
  learners: Str,
  more: Str? = none,
  warnings: [Text] = [],
) {
  with_inputs(school, sheet, () => {
    var line = "{command}"
    if more is some(text) {
      write_file("more", text)
      line.add(" more")
    }

    expect run_command(line)
      == CommandResult { stdout: report_on(learners), stderr: warned(warnings) }
  })
}

// `records` is the JSON with no spacing.
pub fn expect_json(school: Str, sheet: Str, records: Str) {
  stdout = json.pretty(records) + "\n"
  with_inputs(school, sheet, () => {
    expect run_command("{command} --format json") == CommandResult { stdout }
  })
}

// The command exits with 1, prints no records and gives just these messages.
pub fn expect_mistakes(school: Str, sheet: Str, messages: [Text]) {
  with_inputs(school, sheet, () => { expect run_command(command) == refused(1, messages) })
}

pub fn refused(exit_code: u8, messages: [Text]) -> CommandResult {
  CommandResult { exit_code, stderr: messages.map(line => "learner-progress: {line}\n").join("") }
}

pub fn warned(warnings: [Text]) -> Text {
  warnings.map(line => "learner-progress: warning: {line}\n").join("")
}

test "a credit is printed with its lessons" with scenarios {
  learners = """
    Ann
      Credited
        Night junctions: Practising
          lesson 2 (2026-12-08): junctions marked 5, dark
          lesson 1 (2026-12-01): mirrors marked 4
    """
  expect_report(rules, lessons, learners)
}

test "every skill without credit is accounted for, new or old" with scenarios {
  learners = """
    Ann
      To reassess
        Night junctions
          no one lesson has junctions and dark
          there's no mark for mirrors
      No evidence on the cards
        Sat nav
      Counts toward nothing
        junctions: at best 5, in lesson 1 (2026-12-01)
          only used by what isn't credited: Night junctions
        reversing: at best 2, in lesson 1 (2026-12-01)
          no new skill uses it

    Bo
      No evidence on the cards
        Night junctions
        Sat nav
    """
  sheet = "{headings}Ann,1,2026-12-01,,5,,2\nBo,1,2026-12-01,dark,,,\n"
  expect_report("{rules}\nnew skill: Sat nav", sheet, learners)
}

test "the day of the move is today unless it's given" with scenarios {
  with_inputs(rules, headings, () => {
    expect run_command("rules cards") == CommandResult { stdout: title(time.date(Clock.now())) }
  })
}

test "mistakes are reported with their places, and no records are printed" with scenarios {
  with_valid_inputs(() => {
    write_file("more", "{headings}Bo,1,2026-12-01,fog,,,\nAnn,2,2026-12-09,,,,\n")
    expect run_command("{command} more") == refused(1, [
      "more, row 2: 'fog' isn't one of the conditions",
      "more, row 3: Ann already has a lesson 2, in row 3 of cards",
    ])

    write_file("rules", "\nskill: Parking")
    expect run_command(command) == refused(1, ["rules, line 2: there's no setting called 'skill'"])
    write_file("rules", "")
    expect run_command(command) == refused(1, ["rules: there's no 'new grades' line"])
  })
}

test "a wrong command line or an unreadable file exits with 2" with scenarios {
  with_valid_inputs(() => {
    expect run_command("{command} x") == refused(2, ["\"x\": no such file or folder"])
    expect run_command("rules").exit_code == 2
    expect run_command("rules cards --as-of 2027-02-30").exit_code == 2
  })
}

test "a name can't send commands to the terminal" with scenarios {
  with_inputs(rules, "{headings}A\u{1b}[2Jnn,1,2026-12-01,,,,", () => {
    expect run_command(command).stdout.contains("\nA\u{fffd}[2Jnn\n")
  })
}

test "the records can be written as JSON" with scenarios {
  expected = `{"as_of":"2027-01-07","learners":[{"learner":"Ann",`
    + `"credited":[{"skill":"Night junctions","grade":"Learning","evidence":[`
    + `{"lesson":"1","date":"2026-08-01","conditions":["dark"],`
    + `"marks":[{"skill":"junctions","grade":"3"}]},`
    + `{"lesson":"2","date":"2026-12-01","conditions":[],`
    + `"marks":[{"skill":"mirrors","grade":"5"}]}]}],`
    + `"reassess":[{"skill":"Night junctions","reasons":[{"kind":"stale","detail":`
    + `"lesson 1 (2026-08-01), the last with junctions and dark, is over 100 days old"}]}],`
    + `"no_evidence":[],`
    + `"unused":[{"skill":"reversing","grade":"4","lesson":"2","date":"2026-12-01",`
    + `"wanted_by":[]}]}]}`
  expect_json(rules, "{headings}Ann,1,2026-08-01,dark,3,,\nAnn,2,2026-12-01,,,5,4\n", expected)
}

test "a top grade that takes no lessons is reported, and no records are printed" with scenarios {
  school = "{by_day}\ntop grade takes: 0 lessons"
  sheet = "learner,lesson,date,conditions,junctions\nAnn,1,2026-11-02,,5"
  message = "rules, line 13: expected a whole number from 1 up, as in '2 lessons'"
  expect_mistakes(school, sheet, [message])
}

test "a need gives too few lessons as a reason only if the top grade was once shown"
    with scenarios {
  school = """
    {basics}
    old skills: mirrors, signals
    top grade takes: 3 lessons
    new skill: Observation
      one lesson with: mirrors
      one lesson with: signals
    """
  sheet = """
    learner,lesson,date,conditions,mirrors,signals
    Ann,1,2026-11-02,,5,
    Ann,2,2026-11-09,,5,5
    Ben,1,2026-11-02,,5,3
    Cai,1,2026-11-02,,5,5
    Cai,2,2026-11-09,,,2
    """
  learners = """
    Ann
      Credited
        Observation: Practising
          lesson 2 (2026-11-09): mirrors marked 5
          lesson 2 (2026-11-09): signals marked 5
      To reassess
        Observation
          Test ready takes 3 lessons with mirrors, but only 2 count
          Test ready takes 3 lessons with signals, but only 1 counts

    Ben
      Credited
        Observation: Practising
          lesson 1 (2026-11-02): mirrors marked 5
          lesson 1 (2026-11-02): signals marked 3

    Cai
      Credited
        Observation: Learning
          lesson 1 (2026-11-02): mirrors marked 5
          lesson 2 (2026-11-09): signals marked 2
      To reassess
        Observation
          Test ready takes 3 lessons with mirrors, but only 1 counts
          signals fell from 5 in lesson 1 (2026-11-02) to 2 in lesson 2 (2026-11-09)
    """
  expect_report(school, sheet, learners)
}

test "a top grade that takes 1 lesson quotes just the latest" with scenarios {
  rows: List<Text> = ["Ann,1,2026-11-02,,5,", "Ben,1,2026-11-02,,5,", "Ben,2,2026-11-09,,5,"]
  learners = """
    Ann
      Credited
        Junctions: Test ready
          lesson 1 (2026-11-02): junctions marked 5

    Ben
      Credited
        Junctions: Test ready
          lesson 2 (2026-11-09): junctions marked 5
    """
  expect_report("top grade takes: 1 lesson\n{by_day}", sheet_of(rows), learners)
}

test "a number of lessons that's too large for an Int is still quoted exactly" with scenarios {
  learners = """
    Ann
      Credited
        Junctions: Practising
          lesson 1 (2026-11-02): junctions marked 5
      To reassess
        Junctions
          Test ready takes 99999999999999999999 lessons with junctions, but only 1 counts
    """
  school = "top grade takes: 99999999999999999999 lessons\n{by_day}"
  expect_report(school, sheet_of(["Ann,1,2026-11-02,,5,"]), learners)
}

test "one lucky lesson doesn't earn the top grade, which quotes the latest that count"
    with scenarios {
  school = """
    {basics}
    old skills: junctions
    top grade takes: 2 lessons
    new skill: Junctions
      one lesson with: junctions
    """
  sheet = """
    learner,lesson,date,conditions,junctions
    Ann,1,2026-11-02,,4
    Ann,2,2026-11-09,,5
    Ben,1,2026-11-02,,2
    Ben,2,2026-11-09,,5
    Ben,3,2026-11-16,,5
    Ben,4,2026-11-23,,5
    Cai,10,2026-12-01,,5
    Cai,9,2026-12-01,,5
    Dee,1,2026-12-01,,4
    Eve,1,2026-05-01,,5
    """
  learners = """
    Ann
      Credited
        Junctions: Practising
          lesson 2 (2026-11-09): junctions marked 5
      To reassess
        Junctions
          Test ready takes 2 lessons with junctions, but only 1 counts

    Ben
      Credited
        Junctions: Test ready
          lesson 3 (2026-11-16): junctions marked 5
          lesson 4 (2026-11-23): junctions marked 5

    Cai
      Credited
        Junctions: Test ready
          lesson 9 (2026-12-01): junctions marked 5
          lesson 10 (2026-12-01): junctions marked 5

    Dee
      Credited
        Junctions: Practising
          lesson 1 (2026-12-01): junctions marked 4

    Eve
      Credited
        Junctions: Practising
          lesson 1 (2026-05-01): junctions marked 5
      To reassess
        Junctions
          lesson 1 (2026-05-01), the last with junctions, is over 180 days old
    """
  expect_report(school, sheet, learners)
}

test "each need takes that many lessons, even one with only conditions" with scenarios {
  school = """
    {basics}
    old skills: junctions, mirrors
    top grade takes: 2 lessons
    new skill: Night junctions
      one lesson with: junctions, after dark
    new skill: Junctions in the wet
      one lesson with: junctions
      one lesson with: rain
    """
  sheet = """
    learner,lesson,date,conditions,junctions,mirrors
    Ann,1,2026-11-02,rain,5,
    Ann,2,2026-11-09,after dark,5,
    Ben,1,2026-11-02,after dark,5,
    Ben,2,2026-11-09,rain,,
    Ben,3,2026-11-16,after dark; rain,5,
    """
  learners = """
    Ann
      Credited
        Night junctions: Practising
          lesson 2 (2026-11-09): junctions marked 5, after dark
        Junctions in the wet: Practising
          lesson 2 (2026-11-09): junctions marked 5
          lesson 1 (2026-11-02): rain
      To reassess
        Night junctions
          Test ready takes 2 lessons with junctions and after dark, but only 1 counts
        Junctions in the wet
          Test ready takes 2 lessons with rain, but only 1 counts

    Ben
      Credited
        Night junctions: Test ready
          lesson 1 (2026-11-02): junctions marked 5, after dark
          lesson 3 (2026-11-16): junctions marked 5, after dark
        Junctions in the wet: Test ready
          lesson 1 (2026-11-02): junctions marked 5
          lesson 3 (2026-11-16): junctions marked 5
          lesson 2 (2026-11-09): rain
          lesson 3 (2026-11-16): rain
    """
  expect_report(school, sheet, learners)
}

test "a way with enough lessons is used over a later one with too few" with scenarios {
  school = """
    {basics}
    old skills: bay park, parallel park, turn in the road
    top grade takes: 2 lessons
    new skill: Reversing
      one lesson with: bay park
      or one lesson with: parallel park
      or one lesson with: turn in the road
        worth at most: Learning
    """
  sheet = """
    learner,lesson,date,conditions,bay park,parallel park,turn in the road
    Ann,1,2026-11-02,,5,,
    Ann,2,2026-11-09,,5,,
    Ann,3,2026-11-16,,,5,
    Ben,1,2026-11-02,,,,5
    """
  learners = """
    Ann
      Credited
        Reversing: Test ready
          lesson 1 (2026-11-02): bay park marked 5
          lesson 2 (2026-11-09): bay park marked 5
      Counts toward nothing
        parallel park: at best 5, in lesson 3 (2026-11-16)
          another way was used for: Reversing

    Ben
      Credited
        Reversing: Learning
          lesson 1 (2026-11-02): turn in the road marked 5
      To reassess
        Reversing
          a lesson with turn in the road is worth at most Learning
    """
  expect_report(school, sheet, learners)
}

test "with only one new grade, too few lessons earn nothing" with scenarios {
  school = """
    new grades: Passed
    old grade: no = nothing
    old grade: yes = Passed
    old skills: junctions
    conditions: after dark, rain
    stale after: 180 days
    expired after: 540 days
    top grade takes: 2 lessons
    new skill: Junctions
      one lesson with: junctions
    """
  sheet = """
    learner,lesson,date,conditions,junctions
    Ann,1,2026-11-02,,yes
    Ben,1,2026-11-02,,yes
    Ben,2,2026-11-09,,yes
    """
  learners = """
    Ann
      To reassess
        Junctions
          Passed takes 2 lessons with junctions, but only 1 counts
      Counts toward nothing
        junctions: at best yes, in lesson 1 (2026-11-02)
          only used by what isn't credited: Junctions

    Ben
      Credited
        Junctions: Passed
          lesson 1 (2026-11-02): junctions marked yes
          lesson 2 (2026-11-09): junctions marked yes
    """
  expect_report(school, sheet, learners)
}

test "in the JSON, each lesson of a top grade is an item of evidence" with scenarios {
  school = """
    {basics}
    old skills: mirrors, signals
    top grade takes: 2 lessons
    new skill: Observation
      one lesson with: mirrors
      one lesson with: signals
    new skill: Signalling
      one lesson with: mirrors, signals
    """
  sheet = """
    learner,lesson,date,conditions,mirrors,signals
    Ann,1,2026-11-02,,5,
    Ann,2,2026-11-09,,5,5
    Ann,3,2026-11-16,,,5
    """
  expected = `{"as_of":"2027-01-07","learners":[{"learner":"Ann",`
    + `"credited":[{"skill":"Observation","grade":"Test ready","evidence":[`
    + `{"lesson":"1","date":"2026-11-02","conditions":[],"marks":[{"skill":"mirrors","grade":"5"}]},`
    + `{"lesson":"2","date":"2026-11-09","conditions":[],"marks":[{"skill":"mirrors","grade":"5"}]},`
    + `{"lesson":"2","date":"2026-11-09","conditions":[],"marks":[{"skill":"signals","grade":"5"}]},`
    + `{"lesson":"3","date":"2026-11-16","conditions":[],"marks":[{"skill":"signals","grade":"5"}]}`
    + `]},{"skill":"Signalling","grade":"Practising","evidence":[`
    + `{"lesson":"2","date":"2026-11-09","conditions":[],`
    + `"marks":[{"skill":"mirrors","grade":"5"},{"skill":"signals","grade":"5"}]}]}],`
    + `"reassess":[{"skill":"Signalling","reasons":[{"kind":"too_few","detail":`
    + `"Test ready takes 2 lessons with mirrors and signals, but only 1 counts"}]}],`
    + `"no_evidence":[],"unused":[]}]}`
  expect_json(school, sheet, expected)
}

test "a top mark from before a setback doesn't count, and a day with no order goes by spelling"
    with scenarios {
  rows: List<Text> = [
    "Ann,1,2026-11-02,,5,", "Ann,2,2026-11-09,,2,", "Ann,3,2026-11-16,,5,",
    "Ben,pm,2026-11-02,,5,", "Ben,am,2026-11-02,,5,", "Ben,lunch,2026-11-02,,5,",
    "Cai,noon,2026-11-02,,5,", "Cai,am,2026-11-02,,5,", "Cai,pm,2026-11-02,,,",
    "Cai,4,2026-11-09,,5,",
  ]
  learners = """
    Ann
      Credited
        Junctions: Practising
          lesson 3 (2026-11-16): junctions marked 5
      To reassess
        Junctions
          Test ready takes 2 lessons with junctions, but only 1 counts

    Ben
      Credited
        Junctions: Practising
          lesson pm (2026-11-02): junctions marked 5
      To reassess
        Junctions
          Test ready takes 2 lessons with junctions, but only 1 counts

    Cai
      Credited
        Junctions: Test ready
          lesson noon (2026-11-02): junctions marked 5
          lesson 4 (2026-11-09): junctions marked 5
    """
  expect_report("top grade takes: 2 lessons\n{by_day}", sheet_of(rows), learners)
}

test "two ditto marks and a note of two lines don't give Ann a mark of Ben's" with scenarios {
  sheet = """
    learner,lesson,date,instructor,notes,conditions,junctions
    Ann,1,2026-11-02,Pat,,after dark,2
    Ann,2,2026-11-09,",,after dark,2
    Ben,1,2026-11-09,","Good drive.
    Book the test.",after dark,5
    """
  expect_mistakes(by_night, sheet, ["cards, row 3: {several_lines}"])
}

test "even a properly quoted note of two lines is refused, and later rows are checked"
    with scenarios {
  sheet = """
    learner,lesson,date,instructor,conditions,junctions,notes
    Ann,1,2026-11-02,Pat,,2,"Calm.
    Slow to signal."
    Ann,2,2026-11-09,"
    Ben,1,2026-11-09,",,5,
    """
  expect_mistakes(by_day, sheet, ["cards, row 2: {several_lines}", "cards, row 3: {several_lines}"])
}

test "a condition that's declared under a skill doesn't earn Night junctions by day"
    with scenarios {
  school = """
    {grade_lines}
    old skills: junctions, parking
    conditions: rain
    {age_lines}
    new skill: Night junctions
      one lesson with: junctions
      conditions: after dark
    """
  sheet = sheet_of(["Ann,1,2026-11-02,after dark,2,", "Ann,2,2026-11-09,,5,"])
  message = "this belongs above the first new skill, and a need is written with 'one lesson with'"
  expect_mistakes(school, sheet, ["rules, line 13: {message}"])
}

test "the ages can follow a skill, and quoted cells on one line are accepted" with scenarios {
  school = """
    {grade_lines}
    old skills: junctions, parking
    conditions: after dark
    conditions: rain
    new skill: Night junctions
      one lesson with: junctions, after dark
    {age_lines}
    """
  sheet = """
    learner,lesson,date,instructor,notes,conditions,junctions
    Ann,1,2026-11-02,Pat,"Calm, but ""slow"" to signal",after dark,2

    "Reid, Tom",1,2026-11-09,Pat,"Good drive. Book the test.","after dark, rain",5
    """
  learners = """
    Ann
      Credited
        Night junctions: Learning
          lesson 1 (2026-11-02): junctions marked 2, after dark

    Reid, Tom
      Credited
        Night junctions: Test ready
          lesson 1 (2026-11-09): junctions marked 5, after dark
    """
  expect_report(school, sheet, learners)
}

test "a lesson that's typed under two names counts once toward the top grade" with scenarios {
  sheet = sheet_of([
    "Ann,07,2026-11-09,,5,", "Ben,1,2026-11-02,,5,", "Ben,3,2026-11-09,,5,",
    "Cai,9,2026-12-01,,5,", "Dee,pm,2026-12-01,,5,",
  ])
  more = sheet_of([
    "Ann,7,2026-11-09,,5,",
    "Ben,Lesson 3,2026-11-09,,5,",
    "Cai,10,2026-12-01,,5,",
    "Dee,am,2026-12-01,,5,",
  ])
  learners = """
    Ann
      Credited
        Junctions: Practising
          lesson 7 (2026-11-09): junctions marked 5
      To reassess
        Junctions
          Test ready takes 2 lessons with junctions, but only 1 counts

    Ben
      Credited
        Junctions: Test ready
          lesson 1 (2026-11-02): junctions marked 5
          lesson Lesson 3 (2026-11-09): junctions marked 5

    Cai
      Credited
        Junctions: Test ready
          lesson 9 (2026-12-01): junctions marked 5
          lesson 10 (2026-12-01): junctions marked 5

    Dee
      Credited
        Junctions: Practising
          lesson pm (2026-12-01): junctions marked 5
      To reassess
        Junctions
          Test ready takes 2 lessons with junctions, but only 1 counts
    """
  expect_report("top grade takes: 2 lessons\n{by_day}", sheet, learners, more)
}
