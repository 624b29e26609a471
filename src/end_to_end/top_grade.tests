// A top grade that takes several lessons.
import server/scenarios
import ../main { basics, by_day, expect_json, expect_mistakes, expect_report, sheet_of }

test "one lucky lesson doesn't earn the top grade, which quotes the latest that count"
    with scenarios {
  school = """
    {basics}
    old skills: junctions
    top grade takes: 2 lessons
    new skill: Junctions
      one lesson with: junctions
    """
  sheet = """
    learner,lesson,date,conditions,junctions
    Ann,1,2026-11-02,,4
    Ann,2,2026-11-09,,5
    Ben,1,2026-11-02,,2
    Ben,2,2026-11-09,,5
    Ben,3,2026-11-16,,5
    Ben,4,2026-11-23,,5
    Cai,10,2026-12-01,,5
    Cai,9,2026-12-01,,5
    Dee,1,2026-12-01,,4
    Eve,1,2026-05-01,,5
    """
  learners = """
    Ann
      Credited
        Junctions: Practising
          lesson 2 (2026-11-09): junctions marked 5
      To reassess
        Junctions
          Test ready takes 2 lessons with junctions, but only 1 counts

    Ben
      Credited
        Junctions: Test ready
          lesson 3 (2026-11-16): junctions marked 5
          lesson 4 (2026-11-23): junctions marked 5

    Cai
      Credited
        Junctions: Test ready
          lesson 9 (2026-12-01): junctions marked 5
          lesson 10 (2026-12-01): junctions marked 5

    Dee
      Credited
        Junctions: Practising
          lesson 1 (2026-12-01): junctions marked 4

    Eve
      Credited
        Junctions: Practising
          lesson 1 (2026-05-01): junctions marked 5
      To reassess
        Junctions
          lesson 1 (2026-05-01), the last with junctions, is over 180 days old
    """
  expect_report(school, sheet, learners)
}

test "a top grade that takes 1 lesson quotes just the latest" with scenarios {
  rows: List<Text> = ["Ann,1,2026-11-02,,5,", "Ben,1,2026-11-02,,5,", "Ben,2,2026-11-09,,5,"]
  learners = """
    Ann
      Credited
        Junctions: Test ready
          lesson 1 (2026-11-02): junctions marked 5

    Ben
      Credited
        Junctions: Test ready
          lesson 2 (2026-11-09): junctions marked 5
    """
  expect_report("top grade takes: 1 lesson\n{by_day}", sheet_of(rows), learners)
}

test "each need takes that many lessons, even one with only conditions" with scenarios {
  school = """
    {basics}
    old skills: junctions, mirrors
    top grade takes: 2 lessons
    new skill: Night junctions
      one lesson with: junctions, after dark
    new skill: Junctions in the wet
      one lesson with: junctions
      one lesson with: rain
    """
  sheet = """
    learner,lesson,date,conditions,junctions,mirrors
    Ann,1,2026-11-02,rain,5,
    Ann,2,2026-11-09,after dark,5,
    Ben,1,2026-11-02,after dark,5,
    Ben,2,2026-11-09,rain,,
    Ben,3,2026-11-16,after dark; rain,5,
    """
  learners = """
    Ann
      Credited
        Night junctions: Practising
          lesson 2 (2026-11-09): junctions marked 5, after dark
        Junctions in the wet: Practising
          lesson 2 (2026-11-09): junctions marked 5
          lesson 1 (2026-11-02): rain
      To reassess
        Night junctions
          Test ready takes 2 lessons with junctions and after dark, but only 1 counts
        Junctions in the wet
          Test ready takes 2 lessons with rain, but only 1 counts

    Ben
      Credited
        Night junctions: Test ready
          lesson 1 (2026-11-02): junctions marked 5, after dark
          lesson 3 (2026-11-16): junctions marked 5, after dark
        Junctions in the wet: Test ready
          lesson 1 (2026-11-02): junctions marked 5
          lesson 3 (2026-11-16): junctions marked 5
          lesson 2 (2026-11-09): rain
          lesson 3 (2026-11-16): rain
    """
  expect_report(school, sheet, learners)
}

test "a way with enough lessons is used over a later one with too few" with scenarios {
  school = """
    {basics}
    old skills: bay park, parallel park, turn in the road
    top grade takes: 2 lessons
    new skill: Reversing
      one lesson with: bay park
      or one lesson with: parallel park
      or one lesson with: turn in the road
        worth at most: Learning
    """
  sheet = """
    learner,lesson,date,conditions,bay park,parallel park,turn in the road
    Ann,1,2026-11-02,,5,,
    Ann,2,2026-11-09,,5,,
    Ann,3,2026-11-16,,,5,
    Ben,1,2026-11-02,,,,5
    """
  learners = """
    Ann
      Credited
        Reversing: Test ready
          lesson 1 (2026-11-02): bay park marked 5
          lesson 2 (2026-11-09): bay park marked 5
      Counts toward nothing
        parallel park: at best 5, in lesson 3 (2026-11-16)
          another way was used for: Reversing

    Ben
      Credited
        Reversing: Learning
          lesson 1 (2026-11-02): turn in the road marked 5
      To reassess
        Reversing
          a lesson with turn in the road is worth at most Learning
    """
  expect_report(school, sheet, learners)
}

test "a top mark from before a setback doesn't count, and a day with no order goes by spelling"
    with scenarios {
  rows: List<Text> = [
    "Ann,1,2026-11-02,,5,", "Ann,2,2026-11-09,,2,", "Ann,3,2026-11-16,,5,",
    "Ben,pm,2026-11-02,,5,", "Ben,am,2026-11-02,,5,", "Ben,lunch,2026-11-02,,5,",
    "Cai,noon,2026-11-02,,5,", "Cai,am,2026-11-02,,5,", "Cai,pm,2026-11-02,,,",
    "Cai,4,2026-11-09,,5,",
  ]
  learners = """
    Ann
      Credited
        Junctions: Practising
          lesson 3 (2026-11-16): junctions marked 5
      To reassess
        Junctions
          Test ready takes 2 lessons with junctions, but only 1 counts

    Ben
      Credited
        Junctions: Practising
          lesson pm (2026-11-02): junctions marked 5
      To reassess
        Junctions
          Test ready takes 2 lessons with junctions, but only 1 counts

    Cai
      Credited
        Junctions: Test ready
          lesson noon (2026-11-02): junctions marked 5
          lesson 4 (2026-11-09): junctions marked 5
    """
  expect_report("top grade takes: 2 lessons\n{by_day}", sheet_of(rows), learners)
}

test "a lesson that's typed under two names counts once toward the top grade" with scenarios {
  sheet = sheet_of([
    "Ann,07,2026-11-09,,5,", "Ben,1,2026-11-02,,5,", "Ben,3,2026-11-09,,5,",
    "Cai,9,2026-12-01,,5,", "Dee,pm,2026-12-01,,5,",
  ])
  more = sheet_of([
    "Ann,7,2026-11-09,,5,",
    "Ben,Lesson 3,2026-11-09,,5,",
    "Cai,10,2026-12-01,,5,",
    "Dee,am,2026-12-01,,5,",
  ])
  learners = """
    Ann
      Credited
        Junctions: Practising
          lesson 7 (2026-11-09): junctions marked 5
      To reassess
        Junctions
          Test ready takes 2 lessons with junctions, but only 1 counts

    Ben
      Credited
        Junctions: Test ready
          lesson 1 (2026-11-02): junctions marked 5
          lesson Lesson 3 (2026-11-09): junctions marked 5

    Cai
      Credited
        Junctions: Test ready
          lesson 9 (2026-12-01): junctions marked 5
          lesson 10 (2026-12-01): junctions marked 5

    Dee
      Credited
        Junctions: Practising
          lesson pm (2026-12-01): junctions marked 5
      To reassess
        Junctions
          Test ready takes 2 lessons with junctions, but only 1 counts
    """
  expect_report("top grade takes: 2 lessons\n{by_day}", sheet, learners, more)
}

test "with only one new grade, too few lessons earn nothing" with scenarios {
  school = """
    new grades: Passed
    old grade: no = nothing
    old grade: yes = Passed
    old skills: junctions
    conditions: after dark, rain
    stale after: 180 days
    expired after: 540 days
    top grade takes: 2 lessons
    new skill: Junctions
      one lesson with: junctions
    """
  sheet = """
    learner,lesson,date,conditions,junctions
    Ann,1,2026-11-02,,yes
    Ben,1,2026-11-02,,yes
    Ben,2,2026-11-09,,yes
    """
  learners = """
    Ann
      To reassess
        Junctions
          Passed takes 2 lessons with junctions, but only 1 counts
      Counts toward nothing
        junctions: at best yes, in lesson 1 (2026-11-02)
          only used by what isn't credited: Junctions

    Ben
      Credited
        Junctions: Passed
          lesson 1 (2026-11-02): junctions marked yes
          lesson 2 (2026-11-09): junctions marked yes
    """
  expect_report(school, sheet, learners)
}

test "a need gives too few lessons as a reason only if the top grade was once shown"
    with scenarios {
  school = """
    {basics}
    old skills: mirrors, signals
    top grade takes: 3 lessons
    new skill: Observation
      one lesson with: mirrors
      one lesson with: signals
    """
  sheet = """
    learner,lesson,date,conditions,mirrors,signals
    Ann,1,2026-11-02,,5,
    Ann,2,2026-11-09,,5,5
    Ben,1,2026-11-02,,5,3
    Cai,1,2026-11-02,,5,5
    Cai,2,2026-11-09,,,2
    """
  learners = """
    Ann
      Credited
        Observation: Practising
          lesson 2 (2026-11-09): mirrors marked 5
          lesson 2 (2026-11-09): signals marked 5
      To reassess
        Observation
          Test ready takes 3 lessons with mirrors, but only 2 count
          Test ready takes 3 lessons with signals, but only 1 counts

    Ben
      Credited
        Observation: Practising
          lesson 1 (2026-11-02): mirrors marked 5
          lesson 1 (2026-11-02): signals marked 3

    Cai
      Credited
        Observation: Learning
          lesson 1 (2026-11-02): mirrors marked 5
          lesson 2 (2026-11-09): signals marked 2
      To reassess
        Observation
          Test ready takes 3 lessons with mirrors, but only 1 counts
          signals fell from 5 in lesson 1 (2026-11-02) to 2 in lesson 2 (2026-11-09)
    """
  expect_report(school, sheet, learners)
}

test "a number of lessons that's too large for an Int is still quoted exactly" with scenarios {
  learners = """
    Ann
      Credited
        Junctions: Practising
          lesson 1 (2026-11-02): junctions marked 5
      To reassess
        Junctions
          Test ready takes 99999999999999999999 lessons with junctions, but only 1 counts
    """
  school = "top grade takes: 99999999999999999999 lessons\n{by_day}"
  expect_report(school, sheet_of(["Ann,1,2026-11-02,,5,"]), learners)
}

test "in the JSON, each lesson of a top grade is an item of evidence" with scenarios {
  school = """
    {basics}
    old skills: mirrors, signals
    top grade takes: 2 lessons
    new skill: Observation
      one lesson with: mirrors
      one lesson with: signals
    new skill: Signalling
      one lesson with: mirrors, signals
    """
  sheet = """
    learner,lesson,date,conditions,mirrors,signals
    Ann,1,2026-11-02,,5,
    Ann,2,2026-11-09,,5,5
    Ann,3,2026-11-16,,,5
    """
  expected = `{"as_of":"2027-01-07","learners":[{"learner":"Ann",`
    + `"credited":[{"skill":"Observation","grade":"Test ready","evidence":[`
    + `{"lesson":"1","date":"2026-11-02","conditions":[],"marks":[{"skill":"mirrors","grade":"5"}]},`
    + `{"lesson":"2","date":"2026-11-09","conditions":[],"marks":[{"skill":"mirrors","grade":"5"}]},`
    + `{"lesson":"2","date":"2026-11-09","conditions":[],"marks":[{"skill":"signals","grade":"5"}]},`
    + `{"lesson":"3","date":"2026-11-16","conditions":[],"marks":[{"skill":"signals","grade":"5"}]}`
    + `]},{"skill":"Signalling","grade":"Practising","evidence":[`
    + `{"lesson":"2","date":"2026-11-09","conditions":[],`
    + `"marks":[{"skill":"mirrors","grade":"5"},{"skill":"signals","grade":"5"}]}]}],`
    + `"reassess":[{"skill":"Signalling","reasons":[{"kind":"too_few","detail":`
    + `"Test ready takes 2 lessons with mirrors and signals, but only 1 counts"}]}],`
    + `"no_evidence":[],"unused":[]}]}`
  expect_json(school, sheet, expected)
}

test "a top grade that takes no lessons is reported, and no records are printed" with scenarios {
  school = "{by_day}\ntop grade takes: 0 lessons"
  sheet = "learner,lesson,date,conditions,junctions\nAnn,1,2026-11-02,,5"
  message = "rules, line 13: expected a whole number from 1 up, as in '2 lessons'"
  expect_mistakes(school, sheet, [message])
}

test "a need that's written twice quotes its lesson twice, and gives its reason once"
    with scenarios {
  school = """
    {basics}
    old skills: junctions
    new skill: Junctions
      one lesson with: junctions
      one lesson with: junctions
    top grade takes: 0099999999999999999999 lesson
    """
  sheet = """
    learner,lesson,date,conditions,junctions
    Ann,1,2026-11-02,,5
    Ann,2,2026-11-09,,5
    """
  learners = """
    Ann
      Credited
        Junctions: Practising
          lesson 2 (2026-11-09): junctions marked 5
          lesson 2 (2026-11-09): junctions marked 5
      To reassess
        Junctions
          Test ready takes 99999999999999999999 lessons with junctions, but only 2 count
    """
  expect_report(school, sheet, learners)
}

test "the top grade's lessons can't be set again below the skills" with scenarios {
  school = """
    {basics}
    old skills: junctions
    top grade takes: 2 lessons
    new skill: Junctions
      one lesson with: junctions
    top grade takes: 2 lessons
    """
  sheet = "learner,lesson,date,conditions,junctions\nAnn,1,2026-11-02,,5"
  expect_mistakes(school, sheet, ["rules, line 14: this was already set"])
}

test "the setting can't stand between a way and its limit, though a comment can" with scenarios {
  school = """
    {basics}
    old skills: junctions, mirrors
    new skill: Junctions
      one lesson with: junctions
      # Only part credit.

        worth at most: Practising
      or one lesson with: mirrors
    top grade takes: 2 lessons
        worth at most: Learning
    """
  sheet = "learner,lesson,date,conditions,junctions\nAnn,1,2026-11-02,,5"
  message = "rules, line 18: this has to come straight after the way that it limits"
  expect_mistakes(school, sheet, [message])
}
