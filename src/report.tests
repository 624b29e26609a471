import ./cards { Sheet }
import ./equivalences
import ./fixtures { headings, rules, today }
import ./progress { carry_over }

// Every list in this report has at least two items, so none can be cut short unnoticed.
test "the text has all of a record, in its order" {
  syllabus = equivalences.parse("""
    {rules.cut_text("new skill").0}
    old skills: parking, hills, roundabouts
    new skill: Wet nights
      one lesson with: junctions, mirrors, dark, rain
      one lesson with: rain
    new skill: Observation
      one lesson with: mirrors
    new skill: Sat nav
    new skill: Manoeuvres
      one lesson with: reversing, dark
      one lesson with: hills, roundabouts
    new skill: Bays
      one lesson with: reversing, parking
    new skill: Motorways
    """)
  text = """
    learner,lesson,date,conditions,junctions,mirrors,reversing,parking
    Ann,1,2026-12-01,dark;rain,3,5,,
    Ann,2,2026-12-02,,,,4,
    Ann,3,2026-12-03,,,,,2
    """
  learners = cards.parse([Sheet { name: "cards", text }], syllabus, today)
  expect write(carry_over(learners, syllabus, today), :text) == """
    Progress on the new syllabus, as of 2027-01-07

    Ann
      Credited
        Wet nights: Practising
          lesson 1 (2026-12-01): junctions marked 3, mirrors marked 5, dark, rain
          lesson 1 (2026-12-01): rain
        Observation: Ready
          lesson 1 (2026-12-01): mirrors marked 5
      To reassess
        Manoeuvres
          no one lesson has reversing and dark
          there's no mark for hills or roundabouts
        Bays
          no one lesson has reversing and parking
      No evidence on the cards
        Sat nav
        Motorways
      Counts toward nothing
        reversing: at best 4, in lesson 2 (2026-12-02)
          only used by what isn't credited: Manoeuvres, Bays
        parking: at best 2, in lesson 3 (2026-12-03)
          only used by what isn't credited: Bays

    """
}

test "an unquoted old skill lists just the credited skills that name it" {
  syllabus = equivalences.parse("""
    {rules}
    new skill: Observation
      one lesson with: mirrors
      or one lesson with: junctions
    new skill: Turning
      one lesson with: junctions
      or one lesson with: mirrors
    """)
  text = "{headings}Ann,1,2026-12-01,,3,5,"
  learners = cards.parse([Sheet { name: "cards", text }], syllabus, today)
  records = carry_over(learners, syllabus, today)
  expect records.learners[0].unused[0].wanted_by == ["Night junctions", "Observation", "Turning"]
  expect write(records, :text)
    .ends_with("(2026-12-01)\n      another way was used for: Observation, Turning\n")
}
