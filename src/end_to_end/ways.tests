// Needs that can be met in several ways, and the limits on those.
import server/scenarios
import ../main { basics, expect_json, expect_mistakes, expect_report }

const parking = "{basics}\nold skills: bay park, parallel park, turn in the road, mirrors"
const reversing = """
  {parking}
  new skill: Reversing
    one lesson with: bay park
    or one lesson with: parallel park
    or one lesson with: turn in the road
      worth at most: Learning
  """

test "a need uses its best way, and the credit quotes only that" with scenarios {
  sheet = """
    learner,lesson,date,conditions,bay park,parallel park,turn in the road,mirrors
    Ann,1,2026-11-02,,,5,,5
    Bob,1,2026-11-02,,3,,,3
    Bob,2,2026-11-09,,,5,,
    Cy,1,2026-11-02,,,,,5
    Di,1,2026-11-02,,5,,,5
    Di,2,2026-11-09,,,5,,
    Ed,1,2026-11-02,,5,5,,5
    """
  learners = """
    Ann
      Credited
        Reversing: Test ready
          lesson 1 (2026-11-02): parallel park marked 5
          lesson 1 (2026-11-02): mirrors marked 5

    Bob
      Credited
        Reversing: Practising
          lesson 2 (2026-11-09): parallel park marked 5
          lesson 1 (2026-11-02): mirrors marked 3
      Counts toward nothing
        bay park: at best 3, in lesson 1 (2026-11-02)
          another way was used for: Reversing

    Cy
      To reassess
        Reversing
          there's no mark for bay park
          there's no mark for parallel park
          there's no mark for turn in the road
      Counts toward nothing
        mirrors: at best 5, in lesson 1 (2026-11-02)
          only used by what isn't credited: Reversing

    Di
      Credited
        Reversing: Test ready
          lesson 2 (2026-11-09): parallel park marked 5
          lesson 1 (2026-11-02): mirrors marked 5
      Counts toward nothing
        bay park: at best 5, in lesson 1 (2026-11-02)
          another way was used for: Reversing

    Ed
      Credited
        Reversing: Test ready
          lesson 1 (2026-11-02): bay park marked 5
          lesson 1 (2026-11-02): mirrors marked 5
      Counts toward nothing
        parallel park: at best 5, in lesson 1 (2026-11-02)
          another way was used for: Reversing
    """
  expect_report("{reversing}\none lesson with: mirrors", sheet, learners)
}

test "ways aren't mixed, and a limited one gives part credit" with scenarios {
  school = """
    {basics}
    old skills: junctions, roundabouts
    new skill: Poor visibility
      one lesson with: junctions, after dark
      or one lesson with: roundabouts, rain
    new skill: Night junctions
      one lesson with: junctions, after dark
      or one lesson with: junctions
        worth at most: Learning
    """
  sheet = """
    learner,lesson,date,conditions,junctions,roundabouts
    Ann,1,2026-11-02,rain,5,
    Ann,2,2026-11-09,after dark,,5
    Bob,1,2026-11-02,rain,,4
    Cy,1,2026-11-02,after dark,5,
    Cy,2,2026-11-09,,3,
    """
  learners = """
    Ann
      Credited
        Night junctions: Learning
          lesson 1 (2026-11-02): junctions marked 5
      To reassess
        Poor visibility
          no one lesson has junctions and after dark
          no one lesson has roundabouts and rain
        Night junctions
          a lesson with junctions is worth at most Learning
      Counts toward nothing
        roundabouts: at best 5, in lesson 2 (2026-11-09)
          only used by what isn't credited: Poor visibility

    Bob
      Credited
        Poor visibility: Practising
          lesson 1 (2026-11-02): roundabouts marked 4, rain
      No evidence on the cards
        Night junctions

    Cy
      Credited
        Poor visibility: Practising
          lesson 1 (2026-11-02): junctions marked 5, after dark
        Night junctions: Practising
          lesson 1 (2026-11-02): junctions marked 5, after dark
      To reassess
        Poor visibility
          junctions fell from 5 in lesson 1 (2026-11-02) to 3 in lesson 2 (2026-11-09)
        Night junctions
          junctions fell from 5 in lesson 1 (2026-11-02) to 3 in lesson 2 (2026-11-09)
    """
  expect_report(school, sheet, learners)
}

test "a need's only way can have a limit, which is a reason if it's the grade" with scenarios {
  school = """
    {basics}
    old skills: turn in the road
    new skill: Turning round
      one lesson with: turn in the road
        worth at most: Practising
    """
  sheet = """
    learner,lesson,date,conditions,turn in the road
    Ann,1,2026-11-02,,5
    Bob,1,2026-05-04,,5
    Cy,1,2026-05-04,,4
    Di,1,2026-11-02,,2
    """
  learners = """
    Ann
      Credited
        Turning round: Practising
          lesson 1 (2026-11-02): turn in the road marked 5
      To reassess
        Turning round
          a lesson with turn in the road is worth at most Practising

    Bob
      Credited
        Turning round: Practising
          lesson 1 (2026-05-04): turn in the road marked 5
      To reassess
        Turning round
          a lesson with turn in the road is worth at most Practising

    Cy
      Credited
        Turning round: Learning
          lesson 1 (2026-05-04): turn in the road marked 4
      To reassess
        Turning round
          lesson 1 (2026-05-04), the last with turn in the road, is over 180 days old

    Di
      Credited
        Turning round: Learning
          lesson 1 (2026-11-02): turn in the road marked 2
    """
  expect_report(school, sheet, learners)
}

test "a need that falls short explains the ways that once showed the grade" with scenarios {
  sheet = """
    learner,lesson,date,conditions,bay park,parallel park,turn in the road,mirrors
    Ann,1,2025-06-02,,5,,,
    Ann,2,2026-11-02,,,3,,
    Bob,1,2025-06-02,,5,3,,
    Cy,1,2026-11-02,,1,,,
    """
  learners = """
    Ann
      Credited
        Reversing: Practising
          lesson 2 (2026-11-02): parallel park marked 3
      To reassess
        Reversing
          lesson 1 (2025-06-02), the last with bay park, is over 540 days old
      Counts toward nothing
        bay park: at best 5, in lesson 1 (2025-06-02)
          another way was used for: Reversing

    Bob
      To reassess
        Reversing
          lesson 1 (2025-06-02), the last with bay park, is over 540 days old
      Counts toward nothing
        bay park: at best 5, in lesson 1 (2025-06-02)
          only used by what isn't credited: Reversing
        parallel park: at best 3, in lesson 1 (2025-06-02)
          only used by what isn't credited: Reversing

    Cy
      To reassess
        Reversing
          bay park was marked 1 in lesson 1 (2026-11-02), which earns no grade
          there's no mark for parallel park
          there's no mark for turn in the road
      Counts toward nothing
        bay park: at best 1, in lesson 1 (2026-11-02)
          only used by what isn't credited: Reversing
    """
  expect_report(reversing, sheet, learners)
}

test "a lower latest mark in another way is a reason, unless it's known to be earlier"
    with scenarios {
  sheet = """
    learner,lesson,date,conditions,bay park,parallel park,turn in the road,mirrors
    Ann,1,2026-11-02,,5,,,
    Ann,3,2026-12-14,,,2,,
    Bob,1,2026-11-02,,,2,,
    Bob,2,2026-11-09,,5,,,
    Cy,1,2026-11-02,,5,,,
    Cy,2,2026-11-09,,,,2,
    Cy,3,2026-11-16,,,,5,
    Di,am,2026-11-02,,,2,,
    Di,pm,2026-11-02,,5,3,,
    """
  learners = """
    Ann
      Credited
        Reversing: Test ready
          lesson 1 (2026-11-02): bay park marked 5
      To reassess
        Reversing
          parallel park was marked 2 in lesson 3 (2026-12-14), but the grade rests on bay park
      Counts toward nothing
        parallel park: at best 2, in lesson 3 (2026-12-14)
          another way was used for: Reversing

    Bob
      Credited
        Reversing: Test ready
          lesson 2 (2026-11-09): bay park marked 5
      Counts toward nothing
        parallel park: at best 2, in lesson 1 (2026-11-02)
          another way was used for: Reversing

    Cy
      Credited
        Reversing: Test ready
          lesson 1 (2026-11-02): bay park marked 5
      Counts toward nothing
        turn in the road: at best 5, in lesson 3 (2026-11-16)
          another way was used for: Reversing

    Di
      Credited
        Reversing: Test ready
          lesson pm (2026-11-02): bay park marked 5
      To reassess
        Reversing
          parallel park was marked 2 in lesson am (2026-11-02), but the grade rests on bay park
      Counts toward nothing
        parallel park: at best 3, in lesson pm (2026-11-02)
          another way was used for: Reversing
    """
  expect_report(reversing, sheet, learners)
}

test "a lower latest mark in another way is a reason if it follows any quoted lesson"
    with scenarios {
  school = """
    {basics}
    old skills: bay park, parallel park
    top grade takes: 2 lessons
    new skill: Reversing
      one lesson with: bay park
      or one lesson with: parallel park
    """
  sheet = """
    learner,lesson,date,conditions,bay park,parallel park
    Ann,1,2026-11-02,,5,
    Ann,2,2026-11-09,,,2
    Ann,3,2026-11-16,,5,
    Ben,1,2026-11-02,,5,
    Ben,2,2026-11-09,,,2
    Ben,3,2026-11-16,,5,
    Ben,4,2026-11-23,,5,
    Cai,1,2026-11-02,,5,
    Cai,2,2026-11-09,,,2
    Cai,3,2026-11-16,,,5
    Cai,4,2026-11-23,,5,
    Dee,1,2026-11-02,,5,4
    Dee,2,2026-11-09,,5,
    """
  learners = """
    Ann
      Credited
        Reversing: Test ready
          lesson 1 (2026-11-02): bay park marked 5
          lesson 3 (2026-11-16): bay park marked 5
      To reassess
        Reversing
          parallel park was marked 2 in lesson 2 (2026-11-09), but the grade rests on bay park
      Counts toward nothing
        parallel park: at best 2, in lesson 2 (2026-11-09)
          another way was used for: Reversing

    Ben
      Credited
        Reversing: Test ready
          lesson 3 (2026-11-16): bay park marked 5
          lesson 4 (2026-11-23): bay park marked 5
      Counts toward nothing
        parallel park: at best 2, in lesson 2 (2026-11-09)
          another way was used for: Reversing

    Cai
      Credited
        Reversing: Test ready
          lesson 1 (2026-11-02): bay park marked 5
          lesson 4 (2026-11-23): bay park marked 5
      Counts toward nothing
        parallel park: at best 5, in lesson 3 (2026-11-16)
          another way was used for: Reversing

    Dee
      Credited
        Reversing: Test ready
          lesson 1 (2026-11-02): bay park marked 5
          lesson 2 (2026-11-09): bay park marked 5
      To reassess
        Reversing
          parallel park was marked 4 in lesson 1 (2026-11-02), but the grade rests on bay park
      Counts toward nothing
        parallel park: at best 4, in lesson 1 (2026-11-02)
          another way was used for: Reversing
    """
  expect_report(school, sheet, learners)
}

test "in the JSON, a limit and another way follow the other reasons" with scenarios {
  sheet = """
    learner,lesson,date,conditions,bay park,parallel park,turn in the road,mirrors
    Ann,1,2026-11-02,,5,,,
    Ann,2,2026-11-09,,,,5,
    Ann,3,2026-11-16,,1,,,
    """
  expected = `{"as_of":"2027-01-07","learners":[{"learner":"Ann",`
    + `"credited":[{"skill":"Reversing","grade":"Learning","evidence":[`
    + `{"lesson":"2","date":"2026-11-09","conditions":[],`
    + `"marks":[{"skill":"turn in the road","grade":"5"}]}]}],`
    + `"reassess":[{"skill":"Reversing","reasons":[{"kind":"setback","detail":`
    + `"bay park fell from 5 in lesson 1 (2026-11-02) to 1 in lesson 3 (2026-11-16)"},`
    + `{"kind":"limit","detail":"a lesson with turn in the road is worth at most Learning"},`
    + `{"kind":"other_way","detail":`
    + `"bay park was marked 1 in lesson 3 (2026-11-16), but the grade rests on turn in the road"}]}],`
    + `"no_evidence":[],`
    + `"unused":[{"skill":"bay park","grade":"5","lesson":"1","date":"2026-11-02",`
    + `"wanted_by":["Reversing"]}]}]}`
  expect_json(reversing, sheet, expected)
}

test "mistakes in the ways are reported, and no records are printed" with scenarios {
  (lines, message) = each(
    (
      "new skill: Observation\nor one lesson with: mirrors",
      "rules, line 14: this has to follow a 'one lesson with' line in the same skill",
    ),
    (
      "or one lesson with: after dark",
      "rules: 'Reversing' needs an old skill to take its grade from",
    ),
    ("worth at most: nothing", "rules, line 13: 'nothing' isn't one of the new grades above"),
  )
  school = "{parking}\nnew skill: Reversing\none lesson with: bay park\n{lines}"
  sheet = "learner,lesson,date,conditions,bay park\nAnn,1,2026-11-02,after dark,5"
  expect_mistakes(school, sheet, [message])
}
