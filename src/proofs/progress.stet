// Why an old skill counts exactly if a credit's evidence quotes it.
part of progress

proof fn counted_skills_are_quoted(
  credited: [Credited],
  names: [Text],
  lessons: [Lesson],
  syllabus: Syllabus,
  today: Date,
) {
  require syllabus.is_sound(), names == credited.map(item => item.skill)
  require has_due_credits(credited, lessons, syllabus.skills, syllabus, today)
  claim every old_skill: Text {
    is_counted(old_skill, syllabus, names) == is_quoted(old_skill, credited)
  }

  prove every item in credited {
    every skill in syllabus.skills {
      if item.skill == skill.name { quotes_just_its_needs(item, skill) }
    }
  } by {
    credit_quotes_its_needs(item, lessons, skill, syllabus, today)
  }
}

spec fn quotes_just_its_needs(item: Credited, skill: NewSkill) -> Bool {
  item.evidence.size == skill.needs.size and every at, need in skill.needs {
    every old_skill: Text {
      need.skills.has(old_skill) == any mark in item.evidence[at].marks { mark.skill == old_skill }
    }
  }
}

proof fn credit_quotes_its_needs(
  item: Credited,
  lessons: [Lesson],
  skill: NewSkill,
  syllabus: Syllabus,
  today: Date,
) {
  require is_true_credit(item, lessons, skill, syllabus, today)
  claim quotes_just_its_needs(item, skill)
}
