import ./fixtures { junctions, lesson, night_junctions, weighing }

test "a mark loses a grade when it's stale, and all when it has expired" {
  (days_ago, level) = each((0, 3), (100, 3), (101, 2), (200, 2), (201, 0))
  expect uncapped_support([lesson(days_ago, [("junctions", 3)])], junctions, weighing)?.level
    == level
}

test "skills and conditions from different lessons aren't pieced together" {
  lessons = [lesson(5, [("junctions", 3)], ["rain"]), lesson(5, [("mirrors", 3)], ["dark"])]
  way = each(
    night_junctions,
    Way { skills: ["junctions", "mirrors"], conditions: [] },
    Way { skills: [], conditions: ["dark", "rain"] },
  )
  expect uncapped_support(lessons, way, weighing) is none
}

test "a setback lowers what came before it, in whichever order the lessons are listed" {
  night = lesson(9, [("junctions", 3)], ["dark"])
  setback = lesson(each(5, 9), [("junctions", 1)])
  expect uncapped_support([night, setback], night_junctions, weighing)
    == Support { lesson: 0, level: 1 }
  expect uncapped_support([setback, night], night_junctions, weighing)
    == Support { lesson: 1, level: 1 }
}

test "a recovery counts only in the conditions that it was made in" {
  lessons = [
    lesson(9, [("junctions", 3)], ["dark"]),
    lesson(6, [("junctions", 1)]),
    lesson(3, [("junctions", 3)]),
  ]
  expect uncapped_support(lessons, junctions, weighing) == Support { lesson: 2, level: 3 }
  expect uncapped_support(lessons, night_junctions, weighing) == Support { lesson: 0, level: 1 }
}

test "a stale lesson and a fresh setback don't add up" {
  lessons = [lesson(150, [("junctions", 3)], ["dark"]), lesson(3, [("junctions", 2)])]
  expect uncapped_support(lessons, night_junctions, weighing) == Support { lesson: 0, level: 2 }
}
