import ./fixtures { junctions, lesson, mirrors_alone, night_junctions, taking, weighing }

const either = Need { ways: [junctions, mirrors_alone] }

test "a need uses the way that's worth most, after its own age and setbacks" {
  recent = lesson(9, [("mirrors", 2)])
  expect choose([lesson(50, [("junctions", 3)]), recent], either, weighing)?.way == 0
  expect choose([lesson(201, [("junctions", 3)]), recent], either, weighing)?.way == 1

  fallen = [lesson(50, [("junctions", 3)]), recent, lesson(1, [("junctions", 1)])]
  expect choose(fallen, either, weighing) == Choice { way: 1, lesson: 1, level: 2 }
}

test "a tie goes to the way whose lesson is known to be later, and then to the first written" {
  (days_ago, turn, way) = each((4, 0, 1), (5, 1, 1), (5, 0, 0), (6, 0, 0))
  lessons = [lesson(5, [("junctions", 2)]), Lesson { ..lesson(days_ago, [("mirrors", 2)]), turn }]
  expect choose(lessons, either, weighing) == Choice { way, lesson: way, level: 2 }
}

test "ways aren't mixed, even in one lesson" {
  need = Need { ways: [night_junctions, Way { skills: ["mirrors"], conditions: ["rain"] }] }
  expect choose([lesson(1, [("junctions", 3)], ["rain"])], need, weighing) is none
}

test "a way is held to its limit after it has aged, and before it's compared" {
  limited = Way { ..junctions, limit: 2 }
  (days_ago, mark, level) = each((9, 3, 2), (9, 1, 1), (101, 3, 2), (101, 2, 1))
  alone = [lesson(days_ago, [("junctions", mark)])]
  expect choose(alone, Need { ways: [limited] }, weighing)?.level == level

  lessons = [lesson(9, [("junctions", 3)]), lesson(5, [("mirrors", 2)])]
  expect choose(lessons, Need { ways: [limited, mirrors_alone] }, weighing)?.way == 1
}

test "a lesson counts toward the top grade only if it's fresh, and no lower mark may have followed" {
  (first, between, level) = each(
    (lesson(100, [("junctions", 3)], ["dark"]), lesson(5, [("mirrors", 1)]), 3),
    (lesson(101, [("junctions", 3)], ["dark"]), lesson(5, []), 2),
    (lesson(9, [("junctions", 2)], ["dark"]), lesson(5, []), 2),
    (lesson(9, [("junctions", 3)]), lesson(5, [], ["dark"]), 2),
    (lesson(9, [("junctions", 3)], ["dark"]), lesson(5, [("junctions", 2)]), 2),
    (lesson(9, [("junctions", 3)], ["dark"]), lesson(9, [("junctions", 2)]), 2),
    (lesson(9, [("junctions", 3)], ["dark"]), lesson(10, [("junctions", 2)]), 3),
  )
  lessons = [first, between, lesson(1, [("junctions", 3)], ["dark"])]
  expect choose(lessons, Need { ways: [night_junctions] }, taking(2))
    == Choice { way: 0, lesson: 2, level }
}

test "lessons in different ways don't add up to the top grade" {
  lessons = [lesson(9, [("junctions", 3)]), lesson(5, [("mirrors", 3)])]
  expect choose(lessons, either, taking(2))?.level == 2
}

test "a way is held to the quota before it's compared" {
  lessons = [lesson(9, [("junctions", 3)]), lesson(5, [("mirrors", 2)])]
  expect choose(lessons, either, taking(1)) == Choice { way: 0, lesson: 0, level: 3 }
  expect choose(lessons, either, taking(2)) == Choice { way: 1, lesson: 1, level: 2 }
}

test "a way that's below the top for its mark, its age or its limit loses no more to the quota" {
  (days_ago, mark, limit) = each((9, 2, 3), (101, 3, 3), (9, 3, 2))
  need = Need { ways: [Way { ..junctions, limit }] }
  expect choose([lesson(days_ago, [("junctions", mark)])], need, taking(2))?.level == 2
}
