Progress on the new syllabus, as of 2027-01-07

Amira Khan
  Credited
    Night junctions: Practising
      lesson 2 (2026-11-16): junctions marked 5, after dark
    Observation and signalling: Practising
      lesson 2 (2026-11-16): mirrors marked 5
      lesson 3 (2026-12-14): signals marked 4
  To reassess
    Night junctions
      junctions fell from 5 in lesson 2 (2026-11-16) to 3 in lesson 3 (2026-12-14)
  No evidence on the cards
    Following a sat nav
  Counts toward nothing
    turn in the road: at best 5, in lesson 3 (2026-12-14)
      no new skill uses it

Tom Reid
  Credited
    Observation and signalling: Practising
      lesson 3 (2026-11-23): mirrors marked 5
      lesson 1 (2026-05-11): signals marked 5
  To reassess
    Night junctions
      no one lesson has junctions and after dark
    Observation and signalling
      lesson 1 (2026-05-11), the last with signals, is over 180 days old
  No evidence on the cards
    Following a sat nav
  Counts toward nothing
    junctions: at best 5, in lesson 2 (2026-11-02)
      only used by what isn't credited: Night junctions
