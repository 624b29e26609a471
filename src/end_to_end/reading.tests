// Reading the equivalences and the cards, and reporting their mistakes.
import server/scenarios { CommandResult, run_command, write_file }
import ../fixtures { headings, several_lines }
import ../main {
  age_lines, basics, by_day, by_night, command, expect_mistakes, expect_report, grade_lines,
  refused, report_on, sheet_of, with_inputs, with_valid_inputs,
}

test "mistakes are reported with their places, and no records are printed" with scenarios {
  with_valid_inputs(() => {
    write_file("more", "{headings}Bo,1,2026-12-01,fog,,,\nAnn,2,2026-12-09,,,,\n")
    expect run_command("{command} more") == refused(1, [
      "more, row 2: 'fog' isn't one of the conditions",
      "more, row 3: Ann already has a lesson 2, in row 3 of cards",
    ])

    write_file("rules", "\nskill: Parking")
    expect run_command(command) == refused(1, ["rules, line 2: there's no setting called 'skill'"])
    write_file("rules", "")
    expect run_command(command) == refused(1, ["rules: there's no 'new grades' line"])
  })
}

test "the ages can follow a skill, and quoted cells on one line are accepted" with scenarios {
  school = """
    {grade_lines}
    old skills: junctions, parking
    conditions: after dark
    conditions: rain
    new skill: Night junctions
      one lesson with: junctions, after dark
    {age_lines}
    """
  sheet = """
    learner,lesson,date,instructor,notes,conditions,junctions
    Ann,1,2026-11-02,Pat,"Calm, but ""slow"" to signal",after dark,2

    "Reid, Tom",1,2026-11-09,Pat,"Good drive. Book the test.","after dark, rain",5
    """
  learners = """
    Ann
      Credited
        Night junctions: Learning
          lesson 1 (2026-11-02): junctions marked 2, after dark

    Reid, Tom
      Credited
        Night junctions: Test ready
          lesson 1 (2026-11-09): junctions marked 5, after dark
    """
  expect_report(school, sheet, learners)
}

test "a condition that's declared under a skill doesn't earn Night junctions by day"
    with scenarios {
  school = """
    {grade_lines}
    old skills: junctions, parking
    conditions: rain
    {age_lines}
    new skill: Night junctions
      one lesson with: junctions
      conditions: after dark
    """
  sheet = sheet_of(["Ann,1,2026-11-02,after dark,2,", "Ann,2,2026-11-09,,5,"])
  message = "this belongs above the first new skill, and a need is written with 'one lesson with'"
  expect_mistakes(school, sheet, ["rules, line 13: {message}"])
}

test "two ditto marks and a note of two lines don't give Ann a mark of Ben's" with scenarios {
  sheet = """
    learner,lesson,date,instructor,notes,conditions,junctions
    Ann,1,2026-11-02,Pat,,after dark,2
    Ann,2,2026-11-09,",,after dark,2
    Ben,1,2026-11-09,","Good drive.
    Book the test.",after dark,5
    """
  expect_mistakes(by_night, sheet, ["cards, row 3: {several_lines}"])
}

test "even a properly quoted note of two lines is refused, and later rows are checked"
    with scenarios {
  sheet = """
    learner,lesson,date,instructor,conditions,junctions,notes
    Ann,1,2026-11-02,Pat,,2,"Calm.
    Slow to signal."
    Ann,2,2026-11-09,"
    Ben,1,2026-11-09,",,5,
    """
  expect_mistakes(by_day, sheet, ["cards, row 2: {several_lines}", "cards, row 3: {several_lines}"])
}

fn from_windows(text: Str) -> Text { "\u{feff}{text.replace("\n", "\r\n")}" }

test "files that were typed in different ways give one record for each learner" with scenarios {
  school = """
    {basics}
    old skills: junctions
    # The first page ends here.\u{c}
    new skill: Junctions
      one lesson with: junctions

    """
  semicolons = """
    Date;Learner;Lesson;Junctions;Conditions
    2026-11-02;Ann O\u{2019}Neil;1;5;
    2026-11-02;Anna Wei\u{df};1;2;rain, after dark

    """
  tabs = """
    learner\tlesson\tdate\tconditions\tjunctions
    ANN  O'NEIL\t2\t2026-11-09\t\t2
    Jo\u{2013}Ann Lee\t1\t2026-11-09\t\t3
    """
  bars = """
    learner|lesson|date|conditions|junctions
    ANNA WEISS|2|2026-11-16||4
    jo-ann lee|2|2026-11-16||5
    """
  learners = """
    Ann O\u{2019}Neil
      Credited
        Junctions: Learning
          lesson 2 (2026-11-09): junctions marked 2
      To reassess
        Junctions
          junctions fell from 5 in lesson 1 (2026-11-02) to 2 in lesson 2 (2026-11-09)

    Anna Wei\u{df}
      Credited
        Junctions: Practising
          lesson 2 (2026-11-16): junctions marked 4

    Jo\u{2013}Ann Lee
      Credited
        Junctions: Test ready
          lesson 2 (2026-11-16): junctions marked 5
    """
  with_inputs(from_windows(school), from_windows(semicolons), () => {
    write_file("b.tsv", tabs)
    write_file("c.txt", bars)
    write_file("learners", "Ann O'Neil\u{2028}\nAnna Weiss\nJo-Ann Lee\n")
    expect run_command("{command} b.tsv c.txt --learners learners")
      == CommandResult { stdout: report_on(learners) }
  })
}
