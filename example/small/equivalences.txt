new grades: Learning, Practising, Test ready
old grade: 1 = nothing
old grade: 2 = Learning
old grade: 3 = Practising
old grade: 4 = Practising
old grade: 5 = Test ready
old skills: junctions, mirrors, bay park, parallel park
conditions: after dark, rain
stale after: 180 days
expired after: 540 days

new skill: Night junctions
  one lesson with: junctions, after dark

new skill: Reversing
  one lesson with: bay park
  or one lesson with: parallel park
  one lesson with: mirrors
