import ./fixtures { junctions, lesson, mirrors_alone, night_junctions, taking, weighing }

const night_driving = NewSkill {
  name: "Night driving",
  needs: [Need { ways: [night_junctions] }, Need { ways: [mirrors_alone] }],
}

test "a skill gets the grade of its weakest need, and names a lesson for each" {
  lessons = [lesson(9, [("mirrors", 2)]), lesson(5, [("junctions", 3)], ["dark"])]
  needs = night_driving.needs
  expect credit(lessons, night_driving, weighing) == Credit {
    level: 2,
    bases: [
      Basis {
        need: needs[0],
        choice: Choice { way: 0, lesson: 1, level: 3 },
        lessons: [lessons[1]],
      },
      Basis {
        need: needs[1],
        choice: Choice { way: 0, lesson: 0, level: 2 },
        lessons: [lessons[0]],
      },
    ],
  }
}

test "one need that's missing, expired or marked too low leaves a skill without credit" {
  mirrors = each(lesson(9, []), lesson(201, [("mirrors", 3)]), lesson(9, [("mirrors", 0)]))
  lessons = [mirrors, lesson(5, [("junctions", 3)], ["dark"])]
  expect credit(lessons, night_driving, weighing) is none
}

test "a skill with no equivalent is never credited" {
  sat_nav = NewSkill { name: "Sat nav", needs: [] }
  expect credit([lesson(1, [("junctions", 3)])], sat_nav, weighing) is none
}

test "the top grade quotes the latest lessons that count, earliest first, and a lower one just one" {
  lessons = [3, 9, 1, 5].map(days_ago => lesson(days_ago, [("junctions", 3)]))
  either = Need { ways: [junctions, mirrors_alone] }
  choice = Choice { way: 0, lesson: 2, level: 3 }
  expect basis_for(lessons, either, choice, taking(3), 3).lessons.map(each => each.label)
    == ["5", "3", "1"]
  expect basis_for(lessons, either, choice, taking(3), 2).lessons.map(each => each.label) == ["1"]
}
