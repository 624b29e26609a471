// Tests the records of drawn schools, from the text of the two files on: against the slow model,
// and against each other.
import ./fixtures { headings, rules }
import ./model { expect_as_modeled }
import ./schools {
  Drawn, DrawnSchool, Equivalence, OneToFive, Row, School, Strong, Who, labeled, records_of, run,
  usual_school,
}

fn expect_all_as_modeled(drawn: [Drawn], school: School, skills: [Equivalence]) {
  rows = labeled(drawn, school)
  for tried in [skills.map(skill => skill.plain()), copy skills] {
    records = records_of(rows, school, tried)
    expect records.learners.map(found => found.learner)
      == Who.all.filter(who => rows.any(row => row.who == who)).map(who => "{who.name}")
    for found in records.learners { expect_as_modeled(found, rows, school, tried) }
  }
}

test "the records match the model" (drawn: List<Drawn>, skills: [Equivalence; 3]) {
  set_time_limit(120s)
  expect_all_as_modeled(drawn, usual_school, skills)
}

test "any school's records match the model" (
  drawn: [Drawn; 7],
  school: DrawnSchool,
  skills: [Equivalence; 3],
) {
  expect_all_as_modeled(drawn, school.school(), skills)
}

// Lessons that are spread over two learners and six days seldom make a long day.
test "an intensive course matches the model" (drawn: [Drawn; 4], skills: [Equivalence; 3]) {
  one_day = drawn.map(item => Drawn { ..item, who: :ann, when: drawn[0].when })
  expect_all_as_modeled(one_day.first_items(each(2, 3, 4)), usual_school, skills)
}

test "a top grade that takes several lessons matches the model" (
  strong: [Strong; 6],
  drawn_school: DrawnSchool?,
  skills: [Equivalence; 3],
) {
  set_time_limit(120s)
  school = School { ..(drawn_school?.school() else usual_school), top_takes: each(2, 3) }
  expect_all_as_modeled(strong.map(item => item.lesson(school)), school, skills)
}

fn level_of(found: Progress, skill: Str, school: School) -> Int {
  credited = found.credited.first_where(item => item.skill == skill) else return 0
  (school.new_grades.find(credited.grade) else panic("a credit has one of the new grades")) + 1
}

test "the setting only takes the top grade down one step, and that skill is reassessed" (
  strong: [Strong; 6],
  drawn_school: DrawnSchool?,
  skills: [Equivalence; 3],
  lessons: OneToFive,
) {
  school = drawn_school?.school() else usual_school
  rows = labeled(strong.map(item => item.lesson(school)), school)
  before = records_of(rows, school, skills)
  expect records_of(rows, School { ..school, top_takes: 1 }, skills) == before

  after = records_of(rows, School { ..school, top_takes: lessons }, skills).learners[0]
  for name in ["S0", "S1", "S2"] {
    (was, now) = (level_of(before.learners[0], name, school), level_of(after, name, school))
    if now == was { continue }
    expect was == school.new_grades.size and now == was - 1
    expect after.reassess.any(
      item => item.skill == name and item.reasons.any(reason => reason.kind is :too_few)
    )
  }
}

test "typing lessons again under other names never raises a grade" (
  strong: [(Strong, Bool); 4],
  skills: [Equivalence; 3],
) {
  school = School { ..usual_school, top_takes: each(2, 3) }
  rows = labeled(strong.map(item => item.0.lesson(school)), school)
  prefix = each("00000", "Lesson ")
  var again = List<Row>()
  for at, row in rows {
    if strong[at].1 { again.push(Row { ..row, label: prefix + row.label }) }
  }

  once = records_of(rows, school, skills).learners[0]
  twice = records_of(rows + again, school, skills).learners[0]
  for name in ["S0", "S1", "S2"] {
    expect level_of(twice, name, school) <= level_of(once, name, school)
  }
}

test "a lesson that's only needed for its conditions ages from the top grade" {
  (date, grade) = each(("2026-09-29", "Ready"), ("2026-09-28", "Practising"))
  records = run(
    "{rules}\none lesson with: rain",
    "{headings}Ann,1,{date},rain,,,\nAnn,2,2027-01-07,dark,5,5,\n",
  )
  expect records.learners[0].credited[0].grade == grade
}
