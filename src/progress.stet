// A learner's record on the new syllabus.
import json { Json }
import time { Date }
import ./credit { credit, earns, justifies, shows_together }
import ./history { Learner, Lesson }
import ./reassess { Reason }
import ./syllabus { Need, NewSkill, Syllabus, Weighing }
import ./unused { Achievement }

pub data Records { as_of: Date, learners: List<Progress> }
pub Records is Json

// A skill that's credited below what the learner once showed is in `reassess` too.
pub data Progress {
  learner: Text,
  credited: List<Credited> = [],
  reassess: List<Reassessment> = [],
  no_evidence: List<Text> = [],
  unused: List<Achievement> = [],
}

// `evidence` has one item for each of the skill's needs.
pub data Credited { skill: Text, grade: Text, evidence: List<Evidence> }

// A lesson, with those of its conditions and marks that the need asked for.
pub data Evidence { lesson: Text, date: Date, conditions: List<Text>, marks: List<OldMark> }
pub data OldMark { skill: Text, grade: Text }

pub data Reassessment { skill: Text, reasons: List<Reason> }

pub fn carry_over(learners: [Learner], syllabus: Syllabus, today: Date) -> Records {
  proved require syllabus.is_sound()

  Records { as_of: today, learners: learners.map(learner => progress(learner, syllabus, today)) }
}

fn progress(learner: Learner, syllabus: Syllabus, today: Date) -> Progress {
  proved require syllabus.is_sound()

  lessons = learner.lessons
  var found = Progress { learner: learner.name }
  for skill in syllabus.skills {
    if not lessons.any(lesson => lesson.marks.any(mark => skill.draws_on(mark.skill))) {
      found.no_evidence.push(skill.name)
      continue
    }

    if record(lessons, skill, syllabus, today) is some(credited) { found.credited.push(credited) }

    reasons = reassess.reasons(lessons, skill, syllabus.weighing(today))
    if not reasons.is_empty() {
      found.reassess.push(Reassessment { skill: skill.name, reasons })
    }
  }

  credited_names = found.credited.map(credited => credited.skill)
  found.unused = unused.achievements(lessons, syllabus, credited_names)
  found
}

// The evidence has this lesson's name and date, the need's conditions, and just the marks that the
// lesson has in the need's skills.
spec fn quotes(evidence: Evidence, lesson: Lesson, need: Need) -> Bool {
  asked_for = lesson.marks.filter(mark => need.skills.has(mark.skill))
  evidence.lesson == lesson.label
    and evidence.date == lesson.date
    and evidence.conditions == need.conditions
    and (every condition in evidence.conditions { lesson.conditions.has(condition) })
    and evidence.marks.size == asked_for.size
    and every at, mark in asked_for {
      evidence.marks[at].skill == mark.skill and evidence.marks[at].grade == mark.grade.name
    }
}

// For each need, the record quotes a lesson that justifies this level.
spec fn has_evidence(
  credited: Credited,
  lessons: [Lesson],
  skill: NewSkill,
  weighing: Weighing,
  level: Int,
) -> Bool {
  credited.evidence.size == skill.needs.size > 0 and every at, need in skill.needs {
    any lesson in lessons {
      quotes(credited.evidence[at], lesson, need)
        and justifies(lessons, lesson, need, weighing, level)
    }
  }
}

// The record has the highest grade that the lessons earn, and the evidence for it.
spec fn is_true_credit(
  credited: Credited,
  lessons: [Lesson],
  skill: NewSkill,
  syllabus: Syllabus,
  today: Date,
) -> Bool {
  weighing = syllabus.weighing(today)
  credited.skill == skill.name and any at, grade in syllabus.new_grades {
    credited.grade == grade
      and has_evidence(credited, lessons, skill, weighing, at + 1)
      and not earns(lessons, skill, weighing, at + 2)
  }
}

fn record(lessons: [Lesson], skill: NewSkill, syllabus: Syllabus, today: Date) -> Credited? {
  claim (result is not none)
    == (skill.needs.size > 0 and earns(lessons, skill, syllabus.weighing(today), 1))
  claim if result is some(written) { is_true_credit(written, lessons, skill, syllabus, today) }

  // The record names the grade and the lessons that `credit` chose.
  spec decision = credit(lessons, skill, syllabus.weighing(today))
  claim (result is none) == (decision is none)
  claim if result is some(written) and decision is some(given) {
    written.skill == skill.name
      and written.grade == syllabus.new_grades[given.level - 1]
      and written.evidence.size == given.supports.size
      and every at, found in given.supports {
        written.evidence[at].lesson == lessons[found.lesson].label
          and written.evidence[at].date == lessons[found.lesson].date
      }
  }

  given = try credit(lessons, skill, syllabus.weighing(today))
  Credited {
    skill: skill.name,
    grade: syllabus.grade_name(given.level),
    evidence: List.filled_by(
      skill.needs.size,
      at => evidence(lessons[given.supports[at].lesson], skill.needs[at]),
    ),
  }
}

fn evidence(lesson: Lesson, need: Need) -> Evidence {
  claim if shows_together(lesson, need) { quotes(result, lesson, need) }

  marks = lesson.marks.filter(mark => need.skills.has(mark.skill))
  Evidence {
    lesson: lesson.label,
    date: lesson.date,
    conditions: need.conditions,
    marks: marks.map(mark => OldMark { skill: mark.skill, grade: mark.grade.name }),
  }
}
