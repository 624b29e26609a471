import ./credit { credit }
import ./fixtures { lesson, weighing }
import ./history { OldGrade }
import ./syllabus { Need }

const bay = Way { skills: ["bay"], conditions: [] }
const parallel = Way { skills: ["parallel"], conditions: [] }

fn explain(lessons: [Lesson], needs: [List<Way>]) -> List<Text> {
  skill = NewSkill { name: "Reversing", needs: needs.map(ways => Need { ways }) }
  given = credit(lessons, skill, weighing) else panic("the skill is credited")
  caveats(lessons, given, weighing).map(reason => reason.detail)
}

test "a limit is no reason at the top grade, or if something else keeps the grade lower" {
  (limit, mark) = each((3, 3), (2, 1))
  expect explain([lesson(1, [("bay", mark)])], [[Way { ..bay, limit }]]).is_empty()
}

test "a lower mark in another way counts even without that way's conditions" {
  wet = Way { ..parallel, conditions: ["rain"] }
  expect explain([lesson(2, [("bay", 3)]), lesson(1, [("parallel", 0)])], [[bay, wet]])
    == ["parallel was marked 0 in lesson 1 (2027-01-06), but the grade rests on bay"]
}

test "a mark in another way is compared before it has aged" {
  lessons = [lesson(150, [("bay", 3)]), lesson(120, [("parallel", 2)])]
  expect explain(lessons, [[bay, parallel]]).is_empty()
}

test "of two marks that are worth the same on a day with no order, the lower is named" {
  (am, pm) = each((4, 3), (3, 4))
  marked = [("am", am), ("pm", pm)].map(((label, rank)) => Lesson {
    ..lesson(1, []),
    label,
    marks: [Mark { skill: "parallel", grade: OldGrade { name: "{rank}", rank, level: 2 } }],
  })

  lower = if am == 3 { "am" } else { "pm" }
  expect explain([lesson(2, [("bay", 3)]), marked[0], marked[1]], [[bay, parallel]])
    == ["parallel was marked 3 in lesson {lower} (2027-01-06), but the grade rests on bay"]
}

test "caveats go need by need, with the limit first, and none is given twice" {
  lessons = [lesson(2, [("bay", 3), ("hills", 3)]), lesson(1, [("parallel", 1), ("turns", 1)])]
  both = Way { skills: ["turns", "parallel"], conditions: [] }
  bays: List<Way> = [both, Way { ..bay, limit: 2 }, parallel]
  expect explain(lessons, [bays, [Way { skills: ["hills"], conditions: [], limit: 2 }], bays]) == [
    "a lesson with bay is worth at most Practising",
    "turns was marked 1 in lesson 1 (2027-01-06), but the grade rests on bay",
    "parallel was marked 1 in lesson 1 (2027-01-06), but the grade rests on bay",
    "a lesson with hills is worth at most Practising",
  ]
}
