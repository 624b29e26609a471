import ./fixtures { lesson, taking, weighing }

const night_junctions = NewSkill {
  name: "Night junctions",
  needs: [
    Need { ways: [Way { skills: ["junctions"], conditions: ["dark"] }] },
    Need { ways: [Way { skills: ["mirrors"], conditions: [] }] },
  ],
}

// Adds a fresh mark in mirrors to the lessons.
fn explain(lessons: [Lesson], mirrors: Level = 3) -> List<Text> {
  all = lessons + [lesson(0, [("mirrors", mirrors)])]
  shortfalls(all, night_junctions, weighing).map(reason => "{reason.kind.name}: {reason.detail}")
}

fn at_night(days_ago: Int, level: Level) -> Lesson {
  lesson(days_ago, [("junctions", level)], ["dark"])
}

test "a learner who has kept or regained their best grade isn't reassessed" {
  expect explain([at_night(9, 1), at_night(5, 2)]).is_empty()
  expect explain([at_night(9, 3), at_night(5, 1), at_night(2, 3)]).is_empty()
}

test "a loss that doesn't change the skill's grade isn't reassessed" {
  expect explain([at_night(9, 3), at_night(5, 2)], mirrors: 2).is_empty()
}

test "missing evidence is named" {
  expect explain([]) == ["never_assessed: there's no mark for junctions"]
  expect explain([lesson(9, [("junctions", 3)]), lesson(5, [], ["dark"])])
    == ["never_together: no one lesson has junctions and dark"]
  expect explain([at_night(1, 0)])
    == ["too_low: junctions was marked 0 in lesson 1 (2027-01-06), which earns no grade"]
}

test "a setback is named, in the same conditions or in others" {
  setback = each(at_night(1, 1), lesson(1, [("junctions", 1)]))
  expect explain([at_night(2, 3), setback])
    == ["setback: junctions fell from 3 in lesson 2 (2027-01-05) to 1 in lesson 1 (2027-01-06)"]
}

test "an old lesson is named" {
  expect explain([at_night(101, 3)])
    == ["stale: lesson 101 (2026-09-28), the last with junctions and dark, is over 100 days old"]
  expect explain([at_night(201, 3)])
    == ["expired: lesson 201 (2026-06-20), the last with junctions and dark, is over 200 days old"]
}

test "a setback that has gone stale gives both reasons" {
  lessons = [at_night(150, 3), at_night(120, 2), lesson(0, [("mirrors", 3)])]
  expect shortfalls(lessons, night_junctions, weighing).map(reason => reason.kind)
    == [:setback, :stale]
}

test "two marks whose order isn't known are a setback, but aren't said to have fallen" {
  high = Lesson { ..at_night(1, 3), label: "pm" }
  low = Lesson { ..at_night(1, 1), label: "am" }
  expect explain(each([high, low], [low, high])) == [
    "setback: junctions was marked both 3 in lesson pm (2027-01-06) and 1 in lesson am (2027-01-06), and their order isn't known",
  ]
}

test "a fall is counted from the last lesson at the best level" {
  levels: List<Level> = [1, 3, 3, 1]
  day = List.filled_by(4, turn => Lesson { ..at_night(1, levels[turn]), label: "{turn + 1}", turn })
  expect explain(day)
    == ["setback: junctions fell from 3 in lesson 3 (2027-01-06) to 1 in lesson 4 (2027-01-06)"]
}

test "a limited way is explained only if it once showed the grade within its limit" {
  ways: List<Way> = [
    Way { skills: ["reversing"], conditions: [], limit: 1 },
    night_junctions.needs[0].ways[0],
  ]
  skill = NewSkill { name: "Turning", needs: [Need { ways }] }
  turned = lesson(300, [("reversing", 3)])
  expect shortfalls([turned], skill, weighing).map(reason => reason.kind) == [:expired]
  expect shortfalls([turned, at_night(101, 3)], skill, weighing).map(reason => reason.kind)
    == [:stale]
}

const after_dark = NewSkill { name: "After dark", needs: [night_junctions.needs[0]] }

test "a way that's held down only by the quota says how many lessons count" {
  lessons = [at_night(9, 3), at_night(7, 2), at_night(5, 3), at_night(2, 3)]
  (size, ending) = each((1, "1 counts"), (3, "1 counts"), (4, "2 count"))
  detail = "Ready takes 3 lessons with junctions and dark, but only {ending}"
  expect shortfalls(lessons[..size], after_dark, taking(3)) == [Reason { kind: :too_few, detail }]
}

test "a way that's below the top anyway has the reasons that it would have without the quota" {
  lessons: List<Lesson> =
    each([at_night(101, 3)], [at_night(9, 3), at_night(5, 2)], [at_night(9, 2)])
  expect shortfalls(lessons, after_dark, taking(2)) == shortfalls(lessons, after_dark, weighing)
}
