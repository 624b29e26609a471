// Reading the equivalences and the cards, and reporting their mistakes.
import server/scenarios { run_command, write_file }
import ../fixtures { headings, several_lines }
import ../main {
  age_lines, by_day, by_night, command, expect_mistakes, expect_report, grade_lines, refused,
  sheet_of, with_valid_inputs,
}

test "mistakes are reported with their places, and no records are printed" with scenarios {
  with_valid_inputs(() => {
    write_file("more", "{headings}Bo,1,2026-12-01,fog,,,\nAnn,2,2026-12-09,,,,\n")
    expect run_command("{command} more") == refused(1, [
      "more, row 2: 'fog' isn't one of the conditions",
      "more, row 3: Ann already has a lesson 2, in row 3 of cards",
    ])

    write_file("rules", "\nskill: Parking")
    expect run_command(command) == refused(1, ["rules, line 2: there's no setting called 'skill'"])
    write_file("rules", "")
    expect run_command(command) == refused(1, ["rules: there's no 'new grades' line"])
  })
}

test "the ages can follow a skill, and quoted cells on one line are accepted" with scenarios {
  school = """
    {grade_lines}
    old skills: junctions, parking
    conditions: after dark
    conditions: rain
    new skill: Night junctions
      one lesson with: junctions, after dark
    {age_lines}
    """
  sheet = """
    learner,lesson,date,instructor,notes,conditions,junctions
    Ann,1,2026-11-02,Pat,"Calm, but ""slow"" to signal",after dark,2

    "Reid, Tom",1,2026-11-09,Pat,"Good drive. Book the test.","after dark, rain",5
    """
  learners = """
    Ann
      Credited
        Night junctions: Learning
          lesson 1 (2026-11-02): junctions marked 2, after dark

    Reid, Tom
      Credited
        Night junctions: Test ready
          lesson 1 (2026-11-09): junctions marked 5, after dark
    """
  expect_report(school, sheet, learners)
}

test "a condition that's declared under a skill doesn't earn Night junctions by day"
    with scenarios {
  school = """
    {grade_lines}
    old skills: junctions, parking
    conditions: rain
    {age_lines}
    new skill: Night junctions
      one lesson with: junctions
      conditions: after dark
    """
  sheet = sheet_of(["Ann,1,2026-11-02,after dark,2,", "Ann,2,2026-11-09,,5,"])
  message = "this belongs above the first new skill, and a need is written with 'one lesson with'"
  expect_mistakes(school, sheet, ["rules, line 13: {message}"])
}

test "two ditto marks and a note of two lines don't give Ann a mark of Ben's" with scenarios {
  sheet = """
    learner,lesson,date,instructor,notes,conditions,junctions
    Ann,1,2026-11-02,Pat,,after dark,2
    Ann,2,2026-11-09,",,after dark,2
    Ben,1,2026-11-09,","Good drive.
    Book the test.",after dark,5
    """
  expect_mistakes(by_night, sheet, ["cards, row 3: {several_lines}"])
}

test "even a properly quoted note of two lines is refused, and later rows are checked"
    with scenarios {
  sheet = """
    learner,lesson,date,instructor,conditions,junctions,notes
    Ann,1,2026-11-02,Pat,,2,"Calm.
    Slow to signal."
    Ann,2,2026-11-09,"
    Ben,1,2026-11-09,",,5,
    """
  expect_mistakes(by_day, sheet, ["cards, row 2: {several_lines}", "cards, row 3: {several_lines}"])
}
