// The order of lessons, within a day and between days.
import server/scenarios
import ../main { basics, by_day, by_night, expect_json, expect_report, sheet_of }

test "a learner who improves within a day gets the better grade" with scenarios {
  learners = """
    Ann
      Credited
        Junctions: Test ready
          lesson 2 (2026-12-01): junctions marked 5
    """
  expect_report(by_day, sheet_of(["Ann,1,2026-12-01,,2,", "Ann,2,2026-12-01,,5,"]), learners)
}

test "lesson 9 comes before lesson 10, whatever the order of the files" with scenarios {
  tenth = sheet_of(["Ann,10,2026-12-01,,2,", "Bo,10,2026-12-01,,5,"])
  ninth = sheet_of(["Ann,9,2026-12-01,,5,", "Bo,9,2026-12-01,,1,"])
  learners = """
    Ann
      Credited
        Junctions: Learning
          lesson 10 (2026-12-01): junctions marked 2
      To reassess
        Junctions
          junctions fell from 5 in lesson 9 (2026-12-01) to 2 in lesson 10 (2026-12-01)

    Bo
      Credited
        Junctions: Test ready
          lesson 10 (2026-12-01): junctions marked 5
    """
  (sheet, more) = each((tenth, ninth), (ninth, tenth))
  expect_report(by_day, sheet, learners, more)
}

test "a lower mark on the same day counts after the supporting lesson, not before" with scenarios {
  rows: List<Text> = [
    "Ann,1,2026-12-01,,1,",
    "Ann,2,2026-12-01,after dark,5,",
    "Bo,1,2026-12-01,after dark,5,",
    "Bo,2,2026-12-01,,3,",
    "Bo,3,2026-12-01,,5,",
  ]
  learners = """
    Ann
      Credited
        Night junctions: Test ready
          lesson 2 (2026-12-01): junctions marked 5, after dark

    Bo
      Credited
        Night junctions: Practising
          lesson 1 (2026-12-01): junctions marked 5, after dark
      To reassess
        Night junctions
          junctions fell from 5 in lesson 1 (2026-12-01) to 3 in lesson 2 (2026-12-01)
    """
  expect_report(by_night, sheet_of(rows), learners)
}

test "a mark isn't said to fall between named lessons on one day" with scenarios {
  rows: List<Text> = [
    "Ann,am,2026-12-01,,2,",
    "Ann,pm,2026-12-01,,5,",
    "Bo,first,2026-11-30,,5,",
    "Bo,am,2026-12-01,,2,",
    "Bo,pm,2026-12-01,,3,",
  ]
  learners = """
    Ann
      Credited
        Junctions: Learning
          lesson pm (2026-12-01): junctions marked 5
      To reassess
        Junctions
          junctions was marked both 5 in lesson pm (2026-12-01) and 2 in lesson am (2026-12-01), and their order isn't known

    Bo
      Credited
        Junctions: Learning
          lesson pm (2026-12-01): junctions marked 3
      To reassess
        Junctions
          junctions fell from 5 in lesson first (2026-11-30) to 2 in lesson am (2026-12-01)
    """
  expect_report(by_day, sheet_of(rows), learners)
}

test "a named lesson or a repeated number leaves just its own day with no order" with scenarios {
  rows: List<Text> = [
    "Ann,1,2026-12-01,,2,",
    "Ann,2,2026-12-01,,5,",
    "Ann,mock test,2026-12-01,,,",
    "Bo,07,2026-12-01,,2,",
    "Bo,7,2026-12-01,,5,",
    "Cy,taster,2026-11-30,,1,",
    "Cy,1,2026-12-01,,2,",
    "Cy,2,2026-12-01,,5,",
  ]
  learners = """
    Ann
      Credited
        Junctions: Learning
          lesson 2 (2026-12-01): junctions marked 5
      To reassess
        Junctions
          junctions was marked both 5 in lesson 2 (2026-12-01) and 2 in lesson 1 (2026-12-01), and their order isn't known

    Bo
      Credited
        Junctions: Learning
          lesson 7 (2026-12-01): junctions marked 5
      To reassess
        Junctions
          junctions was marked both 5 in lesson 7 (2026-12-01) and 2 in lesson 07 (2026-12-01), and their order isn't known

    Cy
      Credited
        Junctions: Test ready
          lesson 2 (2026-12-01): junctions marked 5
    """
  expect_report(by_day, sheet_of(rows), learners)
}

test "dates come before numbers, and alone decide age" with scenarios {
  rows: List<Text> = [
    "Ann,8,2026-12-01,,5,",
    "Ann,3,2026-12-02,,2,",
    "Bo,1,2026-05-01,,2,",
    "Bo,2,2026-05-01,,5,",
  ]
  learners = """
    Ann
      Credited
        Junctions: Learning
          lesson 3 (2026-12-02): junctions marked 2
      To reassess
        Junctions
          junctions fell from 5 in lesson 8 (2026-12-01) to 2 in lesson 3 (2026-12-02)

    Bo
      Credited
        Junctions: Practising
          lesson 2 (2026-05-01): junctions marked 5
      To reassess
        Junctions
          lesson 2 (2026-05-01), the last with junctions, is over 180 days old
    """
  warning = "Ann's lesson 8 (2026-12-01) is dated before lesson 3 (2026-12-02)"
  expect_report(by_day, sheet_of(rows), learners, warnings: [warning])
}

test "a day's lessons stay apart, and its last best mark is the one that's shown" with scenarios {
  rows: List<Text> = [
    "Ann,8,2026-12-01,,5,4",
    "Ann,9,2026-12-01,,5,4",
    "Ann,10,2026-12-01,after dark,,4",
  ]
  learners = """
    Ann
      To reassess
        Night junctions
          no one lesson has junctions and after dark
      Counts toward nothing
        junctions: at best 5, in lesson 9 (2026-12-01)
          only used by what isn't credited: Night junctions
        parking: at best 4, in lesson 10 (2026-12-01)
          no new skill uses it
    """
  expect_report(by_night, sheet_of(rows), learners)
}

test "a lesson is only one of the last if another on its day may have followed" with scenarios {
  rows: List<Text> = [
    "Ann,lunch,2026-05-01,,5,",
    "Ann,evening,2026-05-01,,5,",
    "Bo,lunch,2026-05-01,,5,",
    "Bo,evening,2026-05-01,,,",
    "Cy,1,2026-05-01,,5,",
    "Cy,2,2026-05-01,,5,",
  ]
  learners = """
    Ann
      Credited
        Junctions: Practising
          lesson lunch (2026-05-01): junctions marked 5
      To reassess
        Junctions
          lesson lunch (2026-05-01), one of the last with junctions, is over 180 days old

    Bo
      Credited
        Junctions: Practising
          lesson lunch (2026-05-01): junctions marked 5
      To reassess
        Junctions
          lesson lunch (2026-05-01), the last with junctions, is over 180 days old

    Cy
      Credited
        Junctions: Practising
          lesson 2 (2026-05-01): junctions marked 5
      To reassess
        Junctions
          lesson 2 (2026-05-01), the last with junctions, is over 180 days old
    """
  expect_report(by_day, sheet_of(rows), learners)
}

test "in the JSON too, a lesson is the last for one need and one of the last for another"
    with scenarios {
  expected = `{"as_of":"2027-01-07","learners":[{"learner":"Di","credited":[],"reassess":[`
    + `{"skill":"Junctions","reasons":[{"kind":"expired","detail":`
    + `"lesson 7 (2025-05-01), one of the last with junctions, is over 540 days old"}]},`
    + `{"skill":"Night junctions","reasons":[{"kind":"expired","detail":`
    + `"lesson 7 (2025-05-01), the last with junctions and after dark, is over 540 days old"}]}],`
    + `"no_evidence":[],`
    + `"unused":[{"skill":"junctions","grade":"5","lesson":"07","date":"2025-05-01",`
    + `"wanted_by":["Junctions","Night junctions"]}]}]}`
  school = "{by_day}\nnew skill: Night junctions\none lesson with: junctions, after dark"
  expect_json(school, sheet_of(["Di,7,2025-05-01,after dark,5,", "Di,07,2025-05-01,,5,"]), expected)
}

test "where marks tie, the one that's named goes by lesson, spelling and column" with scenarios {
  school = """
    {basics}
    old skills: bay park, parallel park, mirrors, signals
    new skill: Reversing
      one lesson with: bay park
      or one lesson with: parallel park
    new skill: Observation
      one lesson with: mirrors, signals
    """
  sheet = """
    learner,lesson,date,conditions,bay park,parallel park,signals,mirrors
    Ann,pm,2026-11-02,,5,3,,
    Ann,noon,2026-11-02,,,3,,
    Ann,lunch,2026-11-02,,,4,,
    Ann,am,2026-11-02,,5,4,,
    Ben,1,2026-11-02,,,,5,5
    Ben,2,2026-11-09,,,,2,2
    Cai,1,2026-11-02,,,,5,5
    Cai,2,2026-11-09,,,,,2
    Cai,3,2026-11-16,,,,2,
    """
  learners = """
    Ann
      Credited
        Reversing: Test ready
          lesson pm (2026-11-02): bay park marked 5
      To reassess
        Reversing
          parallel park was marked 3 in lesson noon (2026-11-02), but the grade rests on bay park
      No evidence on the cards
        Observation
      Counts toward nothing
        parallel park: at best 4, in lesson am (2026-11-02)
          another way was used for: Reversing

    Ben
      Credited
        Observation: Learning
          lesson 2 (2026-11-09): signals marked 2, mirrors marked 2
      To reassess
        Observation
          signals fell from 5 in lesson 1 (2026-11-02) to 2 in lesson 2 (2026-11-09)
      No evidence on the cards
        Reversing

    Cai
      Credited
        Observation: Learning
          lesson 1 (2026-11-02): signals marked 5, mirrors marked 5
      To reassess
        Observation
          mirrors fell from 5 in lesson 1 (2026-11-02) to 2 in lesson 2 (2026-11-09)
      No evidence on the cards
        Reversing
    """
  expect_report(school, sheet, learners)
}
