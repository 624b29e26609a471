// What the instructors ask of the old records before a new skill is credited.
import time { Date }
import ./history { Lesson, Level, OldGrade }

// The keys of both Maps come from `names.key`. Everything else holds a name as it was declared.
pub data Syllabus {
  new_grades: List<Text>,  // Lowest first.
  old_grades: Map<Text, OldGrade>,
  terms: Map<Text, Term>,
  stale_after_days: Size,
  expired_after_days: Size,
  quota: Quota,
  skills: List<NewSkill>,
}

// How many lessons the top grade takes. A number that's too large for `lessons` is held as the
// largest that fits, which nobody can reach either, so a reader is shown `digits`.
pub data Quota { lessons: LessonCount = 1, digits: Text = "1" }
pub type LessonCount = Size where it >= 1

// What the records rely on, and `equivalences.parse` makes sure of.
pub spec fn Syllabus.is_sound(self) -> Bool {
  @new_grades.size >= 1 and @skills.all_distinct(skill => skill.name) and every skill in @skills {
    skill.needs.size == 0 or any need in skill.needs {
      every way in need.ways { way.skills.size > 0 }
    }
  }
}

// Old skills and conditions are listed together in a way, so no name can be both.
pub type Term = old_skill(Text) | condition(Text)

// The columns of the cards that aren't old skills.
pub table Heading | is_required: Bool {
  learner         | true
  lesson          | true
  date            | true
  conditions      | true
  instructor      | false
  notes           | false
}

// A way to meet a need: old skills and conditions that all have to be found in one lesson.
pub data Way { skills: List<Text>, conditions: List<Text>, limit: Limit? = none }

// The most that a way can be worth, which is always a grade.
pub type Limit = Level where it >= 1

pub spec fn Way.allows(self, level: Int) -> Bool { level <= (@limit else level) }

pub fn Way.held_to_limit(self, level: Level) -> Level {
  claim result <= level and @allows(result) and (result == level or not @allows(result + 1))

  min(level, @limit else level)
}

pub fn Way.is_met_by(self, lesson: Lesson) -> Bool {
  @skills.all(skill => lesson.assesses(skill))
    and @conditions.all(condition => lesson.conditions.has(condition))
}

// Names a way for a reader.
pub fn Way.spelled_out(self) -> Text { (@skills + @conditions).join(" and ") }

// Any one of the ways will do. They're in written order.
pub data Need { ways: List<Way> } where ways.size > 0

// A skill with no needs has no equivalent on the paper cards, and is never credited.
pub data NewSkill { name: Text, needs: List<Need> }

pub fn NewSkill.draws_on(self, old_skill: Str) -> Bool {
  @needs.any(need => need.ways.any(way => way.skills.has(old_skill)))
}

// How marks are weighed on the day of the move.
pub data Weighing {
  today: Date,
  stale_after_days: Size,
  expired_after_days: Size,
  grades: List<Text>,  // The new grades, lowest first.
  quota: Quota = Quota {},
}

pub fn Syllabus.weighing(self, today: Date) -> Weighing {
  // The claims about credit call this too, so they wouldn't notice a slip in it.
  claim result.today == today and result.quota == @quota
  claim result.grades == @new_grades and result.top() == @new_grades.size
  claim result.stale_after_days == @stale_after_days
    and result.expired_after_days == @expired_after_days

  Weighing {
    today,
    stale_after_days: @stale_after_days,
    expired_after_days: @expired_after_days,
    grades: @new_grades,
    quota: @quota,
  }
}

pub fn Weighing.top(self) -> Level { @grades.size }

pub fn Weighing.grade_name(self, level: Level) -> Str {
  require 1 <= level <= @top()

  @grades[level - 1]
}

// The same as `lessons_for`, written out again so that a slip in that can't change the claims.
pub spec fn Weighing.takes(self, level: Int) -> Int {
  if 1 <= level == @top() { @quota.lessons } else { 1 }
}

// How many lessons each need takes for this level.
pub fn Weighing.lessons_for(self, level: Level) -> LessonCount {
  if level > 0 and level == @top() { @quota.lessons } else { 1 }
}

pub type Age = fresh | stale | expired

pub fn Weighing.age(self, date: Date) -> Age {
  days = time.days_between(date, @today)
  if days > @expired_after_days {
    :expired
  } else if days > @stale_after_days {
    :stale
  } else {
    :fresh
  }
}

// Returns what a level that was reached on `date` is worth today.
pub fn Weighing.worth(self, level: Level, date: Date) -> Level {
  spec days = @today.day_number() - date.day_number()
  claim if days > @expired_after_days { result == 0 }
  claim if @stale_after_days < days <= @expired_after_days { result == max(level - 1, 0) }
  claim if days <= @stale_after_days and days <= @expired_after_days { result == level }

  match @age(date) {
    :fresh => level
    :stale => max(level - 1, 0)
    :expired => 0
  }
}
