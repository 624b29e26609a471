import ./fixtures { hidden_break, rare_breaks, rules }

test "every setting is read" {
  read = parse(rules)
  expect read.new_grades == ["Learning", "Practising", "Ready"]
  expect read.old_grades.values().map(grade => grade.level) == [0, 1, 2, 2, 3]
  expect read.old_grades.get("4") == OldGrade { name: "4", rank: 3, level: 2 }
  expect read.stale_after_days == 100 and read.expired_after_days == 200
  expect read.skills == [
    NewSkill {
      name: "Night junctions",
      needs: [
        Need { ways: [Way { skills: ["junctions"], conditions: ["dark"] }] },
        Need { ways: [Way { skills: ["mirrors"], conditions: [] }] },
      ],
    },
  ]
}

test "capitals, spacing, comments and a Windows editor change nothing" {
  retyped = rules.replace("one lesson with: junctions, dark", "One  lesson with :DARK;Junctions")
  expect parse("\u{feff}# A comment\n\n{retyped}".replace("\n", "\r\n")) == parse(rules)
}

test "a name that's repeated in a need counts once" {
  expect parse(rules.replace("with: junctions, dark", "with: junctions, dark, Dark, junctions"))
    == parse(rules)
}

test "an old grade can have '=' in its name, and an age can be one day" {
  read = parse("{rules.replace("100 days", "1 day")}\nold grade: >=6 = Ready")
  expect read.old_grades.get(">=6") == OldGrade { name: ">=6", rank: 5, level: 3 }
  expect read.stale_after_days == 1
}

const misplaced =
  "this belongs above the first new skill, and a need is written with 'one lesson with'"

test "a mistaken line is refused with its number" {
  (line, message) = each(
    ("junctions", "expected a setting, a colon and a value"),
    ("needs: junctions", "there's no setting called 'needs'"),
    ("new grades: Expert", "this was already set"),
    ("stale after: 5 days", "this was already set"),
    ("old grade: 6", "expected an old grade, '=' and a new grade or 'nothing'"),
    ("old grade: 5 = Ready", "the name '5' is already in use"),
    ("old grade: 6 = Expert", "'Expert' isn't one of the new grades above"),
    ("old grade: 6 = Learning", "old grades go lowest first, but '6' is worth less than the last"),
    ("old skills: Dark", misplaced),
    ("conditions: fog", misplaced),
    ("conditions:", misplaced),
    ("new skill: night Junctions", "the name 'night Junctions' is already in use"),
    ("new skill:", "expected the skill's name"),
    ("one lesson with: ,", "expected at least one name"),
    ("one lesson with: mirrors, fog", "'fog' isn't one of the old skills or conditions above"),
    ("worth at most: Expert", "'Expert' isn't one of the new grades above"),
    ("worth at most: Nothing", "'Nothing' isn't one of the new grades above"),
    ("worth at most: 2", "'2' isn't one of the new grades above"),
    ("worth at most:", "'' isn't one of the new grades above"),
    ("or one lesson with:", "expected at least one name"),
    ("or one lesson with: fog", "'fog' isn't one of the old skills or conditions above"),
  )
  expect parse("{rules}\n{line}") fails Mistake { line: 14, message }
}

test "an old skill can't have the name of a condition or a column" {
  name = each("Dark", "Date")
  expect parse(rules.replace("new skill:", "old skills: {name}\nnew skill:")) fails Mistake {
    line: 11,
    message: "the name '{name}' is already in use",
  }
}

test "a mistaken first line is refused" {
  (line, message) = each(
    ("new grades: A, a", "the name 'a' is already in use"),
    ("new grades: Nothing", "the name 'Nothing' is already in use"),
    ("stale after: 6 months", "expected a time such as '180 days'"),
    ("stale after: -1 days", "expected a time such as '180 days'"),
    ("stale after: 99999999999999999999 days", "expected a time such as '180 days'"),
  )
  expect parse(line) fails Mistake { line: 1, message }
}

test "a file that's incomplete or contradicts itself is refused" {
  (text, message) = each(
    ("", "there's no 'new grades' line"),
    (rules.replace("old grade:", "#"), "there's no 'old grade' line"),
    (rules.replace("stale after:", "#"), "there's no 'stale after' line"),
    (rules.replace("expired after:", "#"), "there's no 'expired after' line"),
    (rules.cut_text("new skill").0, "there's no 'new skill' line"),
    (rules.replace("100", "201"), "'stale after' is longer than 'expired after'"),
    (
      "{rules}\nnew skill: Night\none lesson with: dark",
      "'Night' needs an old skill to take its grade from",
    ),
    (
      "{rules}\nnew skill: Night\none lesson with: mirrors\nor one lesson with: dark",
      "'Night' needs an old skill to take its grade from",
    ),
  )
  expect parse(text) fails Mistake { line: none, message }
}

expect parse(rules.replace("new skill:", "#")) fails Mistake {
  line: 12,
  message: "this has to follow a 'new skill' line",
}

test "an 'or' line adds a way to the need above it, even after other settings" {
  ways = "Or  one lesson with: rain\nor one lesson with: reversing"
  read = parse("{rules}\nold grade: 6 = Ready\n{ways}")
  expect read.skills[0].needs.map(need => need.ways.map(way => way.spelled_out()))
    == [["junctions and dark"], ["mirrors", "rain", "reversing"]]
}

test "an 'or' line is refused unless its own skill has a need above it" {
  (above, line) = each(("{rules.cut_text("new skill").0}", 11), ("{rules}\nnew skill: Bays\n", 15))
  expect parse("{above}or one lesson with: reversing\none lesson with: mirrors") fails Mistake {
    line,
    message: "this has to follow a 'one lesson with' line in the same skill",
  }
}

test "a limit belongs to the way just above it, even past a comment" {
  read = parse("""
    {rules}
      # Only part credit.

      Worth at most: PRACTISING
    or one lesson with: reversing
    or one lesson with: junctions
      worth at most: Learning
    """)
  expect read.skills[0].needs.map(need => need.ways.map(way => way.limit)) == [[none], [2, none, 1]]
}

test "a limit is refused unless it's the next setting after a way" {
  message = "this has to come straight after the way that it limits"
  between = each(
    "worth at most: Ready",
    "new skill: Bays",
    "old grade: 6 = Ready",
    "top grade takes: 2 lessons",
  )
  expect parse("{rules}\n{between}\nworth at most: Learning") fails Mistake { line: 15, message }
  expect parse("worth at most: Learning") fails Mistake { line: 1, message }
}

test "the top grade takes one lesson, unless a line anywhere says otherwise" {
  expect parse(rules).quota == Quota { lessons: 1, digits: "1" }

  var lines = rules.lines()
  lines.insert(each(0..lines.size + 1), "top grade takes: 2 lessons")
  expect parse(lines.join("\n"))
    == Syllabus { ..parse(rules), quota: Quota { lessons: 2, digits: "2" } }
}

test "the top grade can take any whole number of lessons from 1 up" {
  (value, lessons, digits) = each(
    ("1 lesson", 1, "1"),
    ("1 lessons", 1, "1"),
    ("3  Lesson", 3, "3"),
    ("010 LESSONS", 10, "10"),
    ("99999999999999999999 lessons", 1 << 56, "99999999999999999999"),
  )
  expect parse("{rules}\nTop grade takes: {value}").quota == Quota { lessons, digits }
}

test "any other number of lessons is refused" {
  value = each(
    "0 lessons",
    "00 lessons",
    "-1 lessons",
    "+2 lessons",
    "2.5 lessons",
    "1,000 lessons",
    "two lessons",
    "2",
    "2lessons",
    "2 days",
    "2 lessons each",
    "lessons",
    "",
  )
  expect parse("{rules}\ntop grade takes: {value}") fails Mistake {
    line: 14,
    message: "expected a whole number from 1 up, as in '2 lessons'",
  }
}

test "the top grade's lessons can't be set twice, even to the same number" {
  line = "top grade takes: {each(1, 2)} lessons"
  expect parse("{line}\n{rules}\n{line}") fails Mistake {
    line: 15,
    message: "this was already set",
  }
}

test "a need that follows a comment and a soft line break isn't skipped" {
  text = "{rules}\n# It has to be wet too.\u{2028}one lesson with: rain"
  expect parse(text) fails Mistake { line: 14, message: hidden_break }
}

test "no line is lost, however the one before it ends" {
  line_break = each(rare_breaks)
  lines = rules.lines().flat_map(line => ["# A comment", line])
  at = each(1..lines.size)
  (above, below) = (lines[..at].join("\n"), lines[at..].join("\n"))

  // At the end of a line, it hides nothing.
  expect parse("{above}{line_break}\n{below}") == parse(rules)
  expect parse("{above}{line_break}{below}") fails Mistake { line: at, message: hidden_break }
}

// The table has every setting that can name an old skill or a condition.
table Naming | setting: Str {
  skills     | "old skills"
  conditions | "conditions"
  shouted    | "CONDITIONS "
  need       | "one lesson with"
  way        | "or one lesson with"
}

test "a name that's accepted under a new skill is one that the skill asks for" {
  name = each("fog", "rain", "reversing")
  var lines =
    "{rules}\nnew skill: Looking\none lesson with: mirrors\none lesson with: junctions".lines()
  at = each(0..lines.size + 1)
  skills_above = lines[..at].count(line => line.starts_with("new skill"))
  naming = each(Naming.all)
  line = "  {naming.setting}: {name}"
  lines.insert(at, line)

  read = parse(lines.join("\n")) catch Mistake(mistake) {
    // A new name can be declared anywhere above the skills.
    expect skills_above > 0 or name != "fog" or naming is :need | :way
    expect skills_above == 0 or mistake.line == at + 1
    return
  }

  if skills_above > 0 {
    ways = read.skills[skills_above - 1].needs.flat_map(need => need.ways)
    expect ways.any(way => way.skills.has(name) or way.conditions.has(name))
  }
}
