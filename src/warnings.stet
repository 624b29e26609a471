// Finds the lessons whose dates run against their numbers, as they do after a mistyped year.
import ./history { Learner, Lesson, cite, is_number, number, sorted_by_number }

// `lesson` is dated before `ahead`, which is the one just ahead of it in order of number.
pub data Warning { learner: Str, lesson: read Lesson, ahead: read Lesson }

spec fn is_out_of_turn(lesson: Lesson, other: Lesson) -> Bool {
  is_number(lesson.label)
    and is_number(other.label)
    and number(other.label) < number(lesson.label)
    and lesson.date.day_number() < other.date.day_number()
}

spec fn has_lesson_out_of_turn(learner: Learner) -> Bool {
  any lesson in learner.lessons {
    any other in learner.lessons { is_out_of_turn(lesson, other) }
  }
}

spec fn is_true_of(warning: Warning, learner: Learner) -> Bool {
  warning.learner == learner.name
    and learner.lessons.has(warning.lesson)
    and learner.lessons.has(warning.ahead)
    and is_out_of_turn(warning.lesson, warning.ahead)
}

// Returns the warnings in the order of the learners, and then by number.
pub fn find(learners: [Learner]) -> List<Warning> {
  // Rule 10. Nobody with a lesson out of turn is passed over, and there's no false alarm.
  claim every learner in learners {
    if has_lesson_out_of_turn(learner) {
      any warning in result { is_true_of(warning, learner) }
    }
  }

  claim every warning in result {
    any learner in learners { is_true_of(warning, learner) }
  }

  learners.flat_map(learner => about(learner))
}

fn about(learner: Learner) -> List<Warning> {
  claim result.is_empty() == not has_lesson_out_of_turn(learner)
  claim every warning in result { is_true_of(warning, learner) }

  numbered = sorted_by_number(learner.lessons)
  var found = List<Warning>()
  for at in 1..numbered.size {
    invariant if found.is_empty() {
      every i in 0..at {
        every j in 0..i {
          numbered[j].date.day_number() <= numbered[i].date.day_number()
        }
      }
    }

    (ahead, lesson) = (numbered[at - 1], numbered[at])
    if lesson.date < ahead.date { found.push(Warning { learner: learner.name, lesson, ahead }) }
  }

  prove found.is_empty() or is_true_of(found[0], learner)
  found
}

pub fn Warning.message(self) -> Text {
  lesson = cite(@lesson.label, @lesson.date)
  "{@learner}'s {lesson} is dated before {cite(@ahead.label, @ahead.date)}"
}
