# Notes

## Open questions about the spec
None.

## Rules that must always hold
1. A learner is credited with a skill only if their own lessons supply everything that it needs, and
   the record names those lessons.
2. A skill that's assembled from several old ones is never graded above the weakest of those in the
   ways that are used.
3. A need is worth exactly its best single way. What has to happen together is never pieced together
   from different ways, or from different lessons, even on one day. No way gives more than its
   limit, and adding one never lowers a grade.
4. An expired lesson never earns a credit. In a way that's used, an earlier success never hides a
   later setback, and a lower mark is never passed over unless it's known to have come before the
   supporting lesson.
5. A learner gets the highest grade that their history does support.
6. Nothing vanishes. Each old skill that a learner was marked in is either quoted by a credit or
   listed as counting toward nothing, and each grade lost to age or a setback is listed to reassess.
7. A mistake in the input is never guessed at or skipped: it's reported, and nothing is written. In
   accepted cards, no lesson takes anything from another line.
8. A reason never states an order that isn't known. It says that a mark fell only if the lower mark
   is known to have come after the higher one, and calls a lesson "the last" only if every other
   lesson that meets that way is known to have come before it.
9. With a list of learners, a row for anyone else is always refused, and accepted cards give the
   same records as without the list.
10. If accepted cards date a learner's lesson before one of theirs with a lower number, there's a
    warning about that learner, and otherwise there's none.
11. A lower latest mark in another way is never hidden if it may have followed any lesson that's
    quoted for that need: if it's worth less than the credited grade, the skill is listed to
    reassess.
12. Nobody gets the top grade on fewer lessons than `top grade takes` asks for. For each need, that
    many different lessons each justify it by the same way, no two of them share a day with no
    order, and the record quotes them. The setting never raises a grade. It lowers only the top one,
    and by one step.

## Other rules that a user would notice
### Names
- Names match whatever their capitals, their invisible characters and the amount of space around
  their words, and ß matches ss. Accents count, but the dot of an i doesn't, since Turkish capitals
  differ in it. A learner is shown as first spelled.
- The curly apostrophes ‘ and ’, and ʼ (U+02BC), match the plain one. The en dash and the hyphens
  U+2010 and U+2011 match the plain hyphen. Other marks don't, such as ´, a backtick, an em dash and
  a minus sign.
- A learner's name on the cards needs a letter or a digit, so a dash or a ditto mark is a mistake.
- Skills, conditions and new grades that are declared in a list can't contain a comma or a
  semicolon.
- An old skill and a condition can't share a name, or have that of one of the cards' own columns.

### The equivalences and the list of learners
- A better old grade can't be worth a lower new one.
- The school has to supply both ages, `stale after` and `expired after`. Neither has a default.
- Comments and blank lines may stand between a way and its limit, and other settings between a need
  and its `or` line.
- An `old skills` or `conditions` line below a new skill is reported for being there, whatever else
  is wrong with its names.
- A skill that has no need whose ways all name an old skill is reported with its name and no line
  number.
- The number in `top grade takes` is in the digits 0 to 9, and can be of any length. Either `lesson`
  or `lessons` may follow any number. A reason gives it with no commas or leading zeros.
- The list of learners has no comments or quoting, and an empty one refuses every row.
- The equivalences and then the list of learners are read up to their first mistake.
- A line of either file ends in LF or CR LF. Any other line break inside one is a mistake, though
  not at either end. The others are CR, a vertical tab, a form feed, U+0085, U+2028 and U+2029.

### The cards
- The cells may be separated by commas, semicolons, tabs or bars, and a file's headings show which.
- Any of the line breaks above is a mistake in a cell, even at either end. But blank rows are
  skipped, even if a cell has nothing but a line break.
- A lesson's number is in the digits 0 to 9, and can be of any length. `+2` and `2.5` are names.
- A lesson dated after the day of the move is a mistake. So is a lesson's name or number that a
  learner has twice, even on different days or in different files, since that may be two learners
  with one name. Here 7 and 07 count as different.
- Every mistaken row is reported, though bad headings or broken quoting end the reading of that
  file.
- A row is reported for one mistake. A line break comes first, then a bad cell, then an unlisted
  learner, and then a repeated lesson.

### The records
- Learners are listed by name, and skills in the order that they're declared.
- A stale mark at the lowest new grade is worth nothing.
- For a way with only conditions, the lesson counts as the top grade, and ages like a mark.
- A mark that's worth nothing is still listed as an old achievement.
- On a day with no order, ties go by the lessons' spelling: a credit names the last that meets the
  way, "Counts toward nothing" names the first with the best mark, and an `other_way` reason names
  the first with the lowest. There the lowest goes by the old grades, even if two are worth the
  same.
- A lesson's marks are quoted in the order of their columns. For each way, a reason names just the
  lowest mark: of equally low ones, the earliest lesson's, and then the one in the first column.
- A way's age is given as a reason only if it costs more than its lowest mark does.
- A limit doesn't change which marks a setback compares: the fall is from the way's best lesson.
- A `too_few` reason stands where that way's other reasons would. The `limit` and `other_way`
  reasons come after all of a skill's other reasons, whichever need those are about.
- Warnings are printed before the records, so they're given even if those can't be written. If 7 and
  07 share a date too, they go by spelling, and 07 is ahead.
- `--out` replaces its file whole or not at all. An input that's also named like cards is refused as
  an input.
