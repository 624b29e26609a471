# Both scales go lowest first.
new grades: Learning, Practising, Test ready
old grade: 1 = nothing
old grade: 2 = Learning
old grade: 3 = Practising
old grade: 4 = Practising
old grade: 5 = Test ready

old skills: junctions, mirrors, signals, turn in the road
conditions: after dark, rain

stale after: 180 days
expired after: 540 days

new skill: Night junctions
  one lesson with: junctions, after dark

new skill: Observation and signalling
  one lesson with: mirrors
  one lesson with: signals

# The cards have nothing like this, so it has no needs and is never credited.
new skill: Following a sat nav
