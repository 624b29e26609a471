# Notes

## Open questions about the spec
- **Does a setback in other conditions count?** The spec doesn't say. Here it does: a poor junction
  mark by day lowers night junctions, and a poor one at night lowers plain junctions. That errs
  toward reassessing a learner.
- **How much does age weigh?** The spec gives no figures, so the school supplies two: the age past
  which a mark is worth one grade less, and the age past which it's worth nothing.
- **Must "junction work and a lesson after dark" be one lesson?** Instructors can ask for either.
  The example asks for one lesson.
- **What does the lesson app import?** The spec names no format, so the records are plain JSON.

## Rules that must always hold
1. A learner is credited with a skill only if their own lessons supply everything that it needs, and
   the record names those lessons.
2. A skill that's assembled from several old ones is never graded above the weakest of them.
3. What has to happen together is never pieced together from different lessons.
4. An earlier success never hides a later setback, and an expired lesson never earns a credit.
5. A learner gets the highest grade that their history does support.
6. Nothing vanishes. Each old skill that a learner was marked in either supports a credit or is
   listed as counting toward nothing, and each grade lost to age or a setback is listed to reassess.
7. A mistake in the input is never guessed at or skipped: it's reported, and nothing is written.
