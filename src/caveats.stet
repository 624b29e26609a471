// Finds the reasons to reassess a credited skill that don't change its grade.
import ./credit { Choice, Credit }
import ./history { DatedMark, Lesson, Level, cite, marks_in }
import ./reassess { Reason }
import ./syllabus { Need, NewSkill }

// `grades` has the names of the new grades, lowest first.
pub fn caveats(lessons: [Lesson], skill: NewSkill, given: Credit, grades: [Text]) -> List<Reason> {
  var all = List<Reason>()
  for at, need in skill.needs {
    used = need.ways[given.choices[at].way]
    if given.level < grades.size and used.limit == given.level {
      detail = "a lesson with {used.spelled_out()} is worth at most {grades[given.level - 1]}"
      all.push_unique(Reason { kind: :limit, detail })
    }

    for reason in other_ways(lessons, need, given.choices[at], given.level) {
      all.push_unique(reason)
    }
  }

  all
}

// Names the latest marks that the need's choice passes over, which are worth less than `level`.
fn other_ways(lessons: [Lesson], need: Need, choice: Choice, level: Level) -> List<Reason> {
  used = need.ways[choice.way]
  var found = List<Reason>()
  for way in need.ways {
    for skill in way.skills {
      if used.skills.has(skill) { continue }
      DatedMark { mark, lesson } = latest_mark(lessons, skill) else continue
      if mark.grade.level >= level or lesson.is_before(lessons[choice.lesson]) { continue }

      marked = "{mark.grade.name} in {cite(lesson.label, lesson.date)}"
      detail = "{skill} was marked {marked}, but the grade rests on {used.spelled_out()}"
      found.push(Reason { kind: :other_way, detail })
    }
  }

  found
}

// On a day with no order, this is the lowest.
fn latest_mark(lessons: [Lesson], skill: Text) -> DatedMark? {
  marks_in(lessons, [skill])
    .max_by(dated => (dated.lesson.when(), -dated.mark.grade.level, -dated.mark.grade.rank))
}
