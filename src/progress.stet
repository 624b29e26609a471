// A learner's record on the new syllabus.
import json { Json }
import time { Date }
import ./credit { Basis, Credit, covers_each_need, credit, earns, has_due_lessons }
import ./history { Learner, Lesson, turns_follow_numbers, was_marked }
import ./reason { Reason }
import ./reassess { explains, is_in_doubt, reasons_to_reassess }
import ./support { shows_together }
import ./syllabus { NewSkill, Syllabus, Way, Weighing }
import ./unused { Achievement, is_best_mark }

pub data Records { as_of: Date, learners: List<Progress> }
pub Records is Json

// A skill that's credited below what the learner once showed, or with a caveat, is in `reassess`
// too.
pub data Progress {
  learner: Text,
  credited: List<Credited> = [],
  reassess: List<Reassessment> = [],
  no_evidence: List<Text> = [],
  unused: List<Achievement> = [],
}

// `evidence` goes need by need, and has as many items for each as the grade takes lessons.
pub data Credited { skill: Text, grade: Text, evidence: List<Evidence> }

// A lesson, with those of its conditions and marks that the way asked for.
pub data Evidence { lesson: Text, date: Date, conditions: List<Text>, marks: List<OldMark> }
pub data OldMark { skill: Text, grade: Text }

pub data Reassessment { skill: Text, reasons: List<Reason> }

// The learner has a mark in an old skill that this one draws on.
spec fn is_started(lessons: [Lesson], skill: NewSkill) -> Bool {
  any need in skill.needs {
    any way in need.ways {
      any wanted in way.skills { was_marked(lessons, wanted) }
    }
  }
}

// Rules 1 to 5. Each skill that the lessons earn is credited once, and no other is.
spec fn has_due_credits(
  credited: [Credited],
  lessons: [Lesson],
  skills: [NewSkill],
  weighing: Weighing,
) -> Bool {
  due = skills.filter(skill => skill.needs.size > 0 and earns(lessons, skill, weighing, 1))
  credited.size == due.size
    and every at, skill in due { is_true_credit(credited[at], lessons, skill, weighing) }
}

// Rules 6, 8 and 11. Each skill that was started and is in doubt is listed once, with true reasons.
spec fn has_due_reassessments(
  listed: [Reassessment],
  lessons: [Lesson],
  skills: [NewSkill],
  weighing: Weighing,
) -> Bool {
  due = skills.filter(skill => is_started(lessons, skill) and is_in_doubt(lessons, skill, weighing))
  listed.size == due.size and every at, skill in due {
    listed[at].skill == skill.name
      and listed[at].reasons.size > 0
      and explains(listed[at].reasons, lessons, skill, weighing)
  }
}

spec fn is_in_evidence(old_skill: [u8], credited: [Credited]) -> Bool {
  any item in credited {
    any evidence in item.evidence {
      any mark in evidence.marks { mark.skill == old_skill }
    }
  }
}

// Rule 6. Each old skill with a mark is in a credit's evidence, or else counts toward nothing.
spec fn nothing_vanishes(found: Progress, lessons: [Lesson], syllabus: Syllabus) -> Bool {
  (every item in found.unused {
    is_best_mark(item, lessons) and not is_in_evidence(item.skill, found.credited)
  })
    and every _, term in syllabus.terms {
      if term is :old_skill(skill) and was_marked(lessons, skill) {
        is_in_evidence(skill, found.credited) or any item in found.unused { item.skill == skill }
      }
    }
}

// All that's claimed of one learner's record, which only speaks of that learner's lessons.
spec fn is_record_of(found: Progress, learner: Learner, syllabus: Syllabus, today: Date) -> Bool {
  lessons = learner.lessons
  weighing = syllabus.weighing(today)
  found.learner == learner.name
    and has_due_credits(found.credited, lessons, syllabus.skills, weighing)
    and has_due_reassessments(found.reassess, lessons, syllabus.skills, weighing)
    and found.no_evidence
      == syllabus.skills.filter(skill => not is_started(lessons, skill)).map(skill => skill.name)
    and nothing_vanishes(found, lessons, syllabus)
}

pub fn carry_over(learners: [Learner], syllabus: Syllabus, today: Date) -> Records {
  proved require syllabus.is_sound()

  // The claims take the lessons' turns for what's known of their order.
  proved require every learner in learners { turns_follow_numbers(learner.lessons) }

  claim never panics
  claim result.as_of == today and result.learners.size == learners.size
  claim every at, learner in learners {
    is_record_of(result.learners[at], learner, syllabus, today)
  }

  Records { as_of: today, learners: learners.map(learner => progress(learner, syllabus, today)) }
}

fn progress(learner: Learner, syllabus: Syllabus, today: Date) -> Progress {
  proved require syllabus.is_sound()
  claim is_record_of(result, learner, syllabus, today)

  lessons = learner.lessons
  weighing = syllabus.weighing(today)
  var found = Progress { learner: learner.name }
  for done, skill in syllabus.skills {
    invariant has_due_credits(found.credited, lessons, syllabus.skills[..done], weighing)
    invariant has_due_reassessments(found.reassess, lessons, syllabus.skills[..done], weighing)

    prove is_started(lessons, skill)
      == lessons.any(lesson => lesson.marks.any(mark => skill.draws_on(mark.skill)))
    prove if skill.needs.size > 0 and earns(lessons, skill, weighing, 1) {
      is_started(lessons, skill)
    }

    if not lessons.any(lesson => lesson.marks.any(mark => skill.draws_on(mark.skill))) {
      found.no_evidence.push(skill.name)
      continue
    }

    decision = credit(lessons, skill, weighing)
    prove (decision is not none) == (skill.needs.size > 0 and earns(lessons, skill, weighing, 1))
    if decision is some(given) { found.credited.push(record(lessons, skill, given, weighing)) }

    reasons = reasons_to_reassess(lessons, skill, decision, weighing)
    if not reasons.is_empty() {
      found.reassess.push(Reassessment { skill: skill.name, reasons })
    }
  }

  found.unused = unused.achievements(lessons, syllabus, skills_in_evidence(found.credited))
  found
}

fn skills_in_evidence(credited: [Credited]) -> List<Text> {
  claim every old_skill: Text { result.has(old_skill) == is_in_evidence(old_skill, credited) }

  credited.flat_map(item => item.evidence.flat_map(shown => shown.marks.map(mark => mark.skill)))
}

// The evidence has this lesson's name and date, the way's conditions, and just the marks that the
// lesson has in the way's skills.
spec fn quotes(evidence: Evidence, lesson: Lesson, way: Way) -> Bool {
  asked_for = lesson.marks.filter(mark => way.skills.has(mark.skill))
  evidence.lesson == lesson.label
    and evidence.date == lesson.date
    and evidence.conditions == way.conditions
    and (every condition in evidence.conditions { lesson.conditions.has(condition) })
    and evidence.marks.size == asked_for.size
    and every at, mark in asked_for {
      evidence.marks[at].skill == mark.skill and evidence.marks[at].grade == mark.grade.name
    }
}

// The items quote the lessons of this basis, one each and in order.
spec fn quotes_basis(items: [Evidence], basis: Basis) -> Bool {
  opaque
  items.size == basis.lessons.size
    and every at, lesson in basis.lessons { quotes(items[at], lesson, basis.way()) }
}

// The evidence has the items of each basis in turn, and no others.
spec fn has_evidence(items: [Evidence], bases: [Basis]) -> Bool {
  last = bases.last() else return items.size == 0
  start = items.size - last.lessons.size
  start >= 0
    and quotes_basis(items[start..], last)
    and has_evidence(items[..start], bases[..bases.size - 1])
}

// The record has the highest grade that the lessons earn. For each need, it quotes the right
// lessons by one way, which is within its limit.
spec fn is_true_credit(
  credited: Credited,
  lessons: [Lesson],
  skill: NewSkill,
  weighing: Weighing,
) -> Bool {
  opaque
  credited.skill == skill.name
    and credit(lessons, skill, weighing) is some(given)
    and covers_each_need(given, skill)
    and (every basis in given.bases {
      basis.way().allows(given.level) and has_due_lessons(basis, lessons, weighing, given.level)
    })
    and has_evidence(credited.evidence, given.bases)
    and weighing.grades.get(given.level - 1) == credited.grade
    and not earns(lessons, skill, weighing, given.level + 1)
}

fn record(lessons: [Lesson], skill: NewSkill, given: Credit, weighing: Weighing) -> Credited {
  proved require credit(lessons, skill, weighing) == given
  claim is_true_credit(result, lessons, skill, weighing)

  var all = List<Evidence>()
  for done, basis in given.bases {
    invariant has_evidence(all, given.bases[..done])

    all.append(basis.lessons.map(lesson => evidence(lesson, basis.way())))
  }

  Credited { skill: skill.name, grade: weighing.grade_name(given.level), evidence: all }
}

fn evidence(lesson: Lesson, way: Way) -> Evidence {
  claim if shows_together(lesson, way) { quotes(result, lesson, way) }

  marks = lesson.marks.filter(mark => way.skills.has(mark.skill))
  Evidence {
    lesson: lesson.label,
    date: lesson.date,
    conditions: way.conditions,
    marks: marks.map(mark => OldMark { skill: mark.skill, grade: mark.grade.name }),
  }
}
