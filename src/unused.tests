import ./equivalences
import ./fixtures { lesson, rules, today }

fn unused_skills(lessons: [Lesson], in_evidence: [Text]) -> List<Text> {
  achievements(lessons, equivalences.parse(rules), in_evidence).map(found => found.skill)
}

test "an old skill counts if a credit quotes it" {
  lessons = [lesson(1, [("junctions", 3), ("mirrors", 3), ("reversing", 3)])]
  expect unused_skills(lessons, []) == ["junctions", "mirrors", "reversing"]
  expect unused_skills(lessons, ["mirrors"]) == ["junctions", "reversing"]
  expect unused_skills(lessons, ["junctions", "mirrors"]) == ["reversing"]
}

test "a skill that was never marked isn't an achievement" {
  expect unused_skills([lesson(1, [("mirrors", 0)])], []) == ["mirrors"]
}

test "the latest of the best marks is shown" {
  lessons = [(9, 2), (1, 2), (0, 1)].map(((days, level)) => lesson(days, [("reversing", level)]))
  date = Date { ..today, day: 6 }
  expect achievements(lessons, equivalences.parse(rules), [])
    == [Achievement { skill: "reversing", grade: "2", lesson: "1", date, wanted_by: [] }]
}
