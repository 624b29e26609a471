# Reviews

## 2027-01-07, after the ticket on how many lessons the top grade takes
I found one bug, in reading the cards, and none in the grades. The cases use
example/equivalences.txt's grades and ages, and `--as-of 2027-01-07`.

### Bug: ditto marks can still swallow a row, and give its mark to another learner
Run example/equivalences.txt with these cards. Two rows have a ditto mark for the instructor, and
the second has a note of two lines, properly quoted:

    learner,lesson,date,instructor,notes,conditions,junctions
    Ann,1,2026-11-02,Pat,,after dark,2
    Ann,2,2026-11-09,",,after dark,2
    Ben,1,2026-11-09,","Good drive.
    Book the test.",after dark,5

**The right answer** is to refuse row 3 with exit code 1, as it does if the note is on one line. With
`Pat` written out, Ann is Learning and Ben is Test ready. NOTES.md's rules 1, 6 and 7 say that a
learner is credited only from their own lessons, that nothing vanishes, and that no mistake is
skipped.

**The program** exits with 0 and no warning, even with `--learners`. Ben has no record, and Ann, who
was never marked above 2, gets the top grade from his mark:

    Night junctions: Test ready
      lesson 2 (2026-11-09): junctions marked 5, after dark

README.md says to write out ditto marks, and these rows fall outside the check that it describes.
I count it as a bug since no owner would want that record. It also happens when one of the two rows
has a mistake, which is then never reported. With a skill that needs only junctions, each of these
exits with 0 and makes Ann Test ready. In the first, her row stops after its last filled cell, and
she gets Ben's mark. In the second, her setback has a date in the wrong form, and is lost.

    learner,lesson,date,instructor,conditions,junctions
    Ann,1,2026-11-02,Pat,,2
    Ann,2,2026-11-09,"
    Ben,1,2026-11-09,",,5

    learner,lesson,date,conditions,junctions,notes
    Ann,1,2026-11-09,"after dark, rain",5,"
    Ann,2,16/11/2026,,2,"

### For the owner to decide
Each of these could hurt a learner, but may be what you want. The skill needs only junctions, unless
it says otherwise. None gives a warning.
1. **One lesson that's typed twice can earn a top grade that takes two.** Give Ann junctions 5 on
   2026-11-09 as lesson `07` in one file and lesson `7` in another, as when a spreadsheet drops the
   zero. She's Test ready with `top grade takes: 2 lessons`. So she is with `3` and `Lesson 3`, or
   with a curly ditto mark for the second lesson's name. NOTES.md says that 7 and 07 are different
   lessons, which was settled before a repeat could raise a grade.
2. **A failed lesson between the quoted ones goes unremarked if it's in another way.** With the ways
   junctions or mirrors and 2 lessons, give junctions 5, mirrors 1 and junctions 5, in that order.
   The skill is Test ready, and isn't listed to reassess. This is an open question in NOTES.md.
3. **Some styles of apostrophe and hyphen make a second learner.** NOTES.md says that their style
   doesn't matter, and curly apostrophes do match. But `D´Arcy` with a 5 stays Test ready after
   `D'Arcy` gets a 2. A backtick, a full-width apostrophe, an em dash and `Jo - Ann` for `Jo-Ann`
   also split a learner. So does the word `ditto` in place of a name. `--learners` catches these.
4. **A mistyped year on a named lesson hides a setback,** as README.md says. After a 5 in lesson 1 on
   2026-11-02, a 2 in lesson `mock`, dated 2026-01-05 for 2027-01-05, leaves Ann Test ready.
5. **A file that's cut short just before its last mark is accepted,** since that cell looks blank.
   If the mark was a setback, the higher grade stands.

### What I tried
- A separate model that I wrote for the review, on 2,500 random schools with 30,000 learners. They
  had ways, limits, 1 to 3 lessons for the top grade, ties, days with no order, and ages at each
  edge. It agreed on every grade, quoted lesson, kind of reason and unused skill.
- Odd values and places for `top grade takes`, odd dates, line endings, encodings, quotes and names.
- The same file twice, two files joined, an empty file, and the report piped back in as cards.
- `--out` to a link, a folder or an input, a full or closed output, and several time zones.
- Size. test/large.sh passes. 50,000 lessons that each mark two thirds of the old skills, with six
  ways to each new skill, took 14 s with 40 skills on each side, 42 s with 75 and 2 minutes with 150.
  I don't count that as a bug, since a real card is unlikely to have 100 marks for one lesson.

## 2027-01-07, a second review of the same code
I looked where the review above didn't, and found no new bug. **Its bug is still open:** the first
ditto example still makes Ann Test ready on Ben's mark. The cases use the same grades, ages and day.

### For the owner to decide
Each of these could hurt a learner, but may be what you want. The skill needs only junctions, unless
it says otherwise. Each exits with 0 and no warning, and the skill isn't listed to reassess.
1. **A `conditions:` line under a skill reads like a need, but only declares the name.** If
   `after dark` isn't declared anywhere else, this is accepted:

       new skill: Night junctions
         one lesson with: junctions
         conditions: after dark

   Give Ann a 2 after dark, and then a 5 by day. She's Test ready in Night junctions. With
   `one lesson with: junctions, after dark` she's Learning. Nothing says that no way uses a condition.
2. **A way with only conditions is met by a lesson with no marks, even after a failure.** Take the
   needs mirrors, and junctions or after dark. Lesson 1 is after dark, with mirrors 5 and junctions 1.
   Lesson 2 is after dark and unmarked. Ann is Test ready. Two night lessons that are both marked 1
   also meet the need `after dark` for a top grade that takes two, as the last ticket allows.
3. **Two learners can be taken for one, if their lessons' numbers differ,** as booking numbers do.
   Give `Anna Weiß` a 2 in lesson 101, and `Anna Weiss` a 5 in lesson 102 a week later. Weiß is Test
   ready, and Weiss has no record. README.md says to tell apart learners who share a name, but not
   that ß matches ss. `Sıla` and `Sila` merge too, as NOTES.md says. A list with both names is
   refused, which catches this. A slip from one listed name to another isn't caught, as README.md says.
4. **A missing lesson goes unremarked.** With 5, 2 and 5 in lessons 1 to 3, and a top grade that
   takes two, Ann is Practising. Leave out lesson 2, as by forgetting one instructor's file, and
   she's Test ready on lessons 1 and 3. A file with only headings is accepted too.
5. **`--out` can replace cards that aren't named as an input.** Forget the output's name, as in
   `--out cards/*.csv`, and the first instructor's cards are replaced by a report on the others. The
   setback that was in them is gone. `cat c.csv | … /dev/stdin --out c.csv` replaces them too.
6. **The same need written twice is met by one lesson.** Someone who writes
   `one lesson with: junctions` twice, to ask for two lessons, gets Test ready on one, quoted twice.
7. **`top grade takes` does nothing if no old grade reaches the top.** Add `Passed` above Test ready
   in `new grades`, and one 5 is Test ready again with `top grade takes: 2 lessons`.
8. **A wrong year that keeps the order revives an old mark,** as README.md says. A 5 in Ann's last
   lesson, on 2025-12-12, is stale and Practising. Typed as 2026-12-12, it's Test ready.

These are smaller:
- A name that's first pasted with direction marks (U+202A, U+202C) is printed as `�Ann Lee�`. The
  JSON keeps such marks, so the app may not match the name. `#N/A` and `#REF!` pass for learners.
- A comment after a setting is part of it, so there can be a skill called `Junctions # ask Pat`.
- A properly quoted note is refused as a ditto mark if its second line has as many commas as a row,
  as README.md says. The message doesn't mention notes.

### What I tried
- 5,000 random schools, with quotes and separators in names, lessons and notes. The text report
  matched one that I rebuilt from the JSON, no reason was repeated, and the warnings matched a
  separate model. Nothing changed when the rows were shuffled over three files with other
  separators, quoting, line endings and places for the columns, and checked against a list.
- 20,000 damaged cards and equivalences gave no panic. About as many sets of stray quotes, among
  complete rows of one line each, never lost a learner unnoticed.
- The earlier tickets' rules against the code, and the 31 given cases on the built program.
- The row numbers in messages, after blank rows and cells of several lines.
- Repeated and misspelled options, pipes as inputs, and file names that aren't UTF-8. `--out` to a
  named pipe, a private file, and an input reached by a hard link or a standard stream. 30 runs that
  were sent a signal at a random moment left the old records or the new ones, and no stray file.
- Other kinds of size: a million blank rows, 16,384 columns, 5,000 files, 200,000 mistaken rows,
  100,000 long notes, 1,000 new skills, and 100,000 lessons on a day with no order. Each took about
  2 s or less.
