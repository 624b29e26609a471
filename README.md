# Learner Progress, New Syllabus

This command is for a driving school that's moving from paper cards to a lesson app with different
skills and grades. It reads the marks on the cards, and works out which of the new skills each
learner has already earned. It also says which skills to reassess and why, and which old
achievements count toward nothing.

## A small example
The command reads two kinds of file. The first has the *equivalences*, in which the instructors say
what each new skill asks of the cards. This is example/small/equivalences.txt:

```
new grades: Learning, Practising, Test ready
old grade: 1 = nothing
old grade: 2 = Learning
old grade: 3 = Practising
old grade: 4 = Practising
old grade: 5 = Test ready
old skills: junctions, mirrors, bay park, parallel park
conditions: after dark, rain
stale after: 180 days
expired after: 540 days

new skill: Night junctions
  one lesson with: junctions, after dark

new skill: Reversing
  one lesson with: bay park
  or one lesson with: parallel park
  one lesson with: mirrors
```

Each `one lesson with` line is a **need**, and a new skill is credited only if all of its needs are
met. A **way** is a set of old skills and conditions that meets a need if they're all in one lesson.
The need's own line is its first way, and each `or` line adds another. So Reversing has two needs.
The first can be met in two ways, by a bay park or a parallel park, and the second only by mirrors.

The other file has the *cards*, typed up with a row for each lesson. This is
example/small/cards.csv:

```
learner,lesson,date,conditions,junctions,mirrors,bay park,parallel park
Ann,1,2026-11-02,after dark,5,4,,
Ann,2,2026-11-09,,2,,3,
Ann,3,2026-11-16,,,,,5
```

In the project's folder, build the command with `stet build`, and then run it:

```
tmp/main example/small/equivalences.txt example/small/cards.csv --as-of 2027-01-07
```

It prints this report:

```
Progress on the new syllabus, as of 2027-01-07

Ann
  Credited
    Night junctions: Learning
      lesson 1 (2026-11-02): junctions marked 5, after dark
    Reversing: Practising
      lesson 3 (2026-11-16): parallel park marked 5
      lesson 1 (2026-11-02): mirrors marked 4
  To reassess
    Night junctions
      junctions fell from 5 in lesson 1 (2026-11-02) to 2 in lesson 2 (2026-11-09)
  Counts toward nothing
    bay park: at best 3, in lesson 2 (2026-11-09)
      another way was used for: Reversing
```

Under each credit, the report *quotes* the lessons that support it. Ann's 5 for junctions after dark
was followed by a 2. That *setback* holds Night junctions down to Learning, and is a reason to
reassess it. Reversing uses her parallel park, which was better than her bay park, and gets the
grade of its weaker need, the mirrors.

There's a longer example in [example/](example/), with [its report](example/report.txt).

## Running it
Name the equivalences first, and then one or more files of cards, such as one from each instructor.
This saves the records as JSON, for the lesson app:

    tmp/main example/equivalences.txt example/cards.csv --format json --out tmp/progress.json

- `--as-of DATE` gives the day from which the lessons' ages are counted. Without it, that's today.
- `--format json` writes JSON in place of the report.
- `--out FILE` saves the output in place of printing it.
- `--learners FILE` checks the cards against [a list of learners](#the-list-of-learners).

`--out` refuses to replace an input, or to write any name that ends in `.csv` or `.tsv`, in any
capitals, even if there's no such file. So a forgotten name, as in `--out *.csv`, costs no cards.
**That goes by the name alone.** Cards that are reached by another ending, as `cards.txt` or through
a link, are protected only if they're an input, and nothing protects them from the shell's `>`.

The exit code is 0 if the records were written, 1 for a mistake in the cards, the equivalences or
the list of learners, 2 for a wrong command line or a file that can't be read, and 3 if the records
couldn't be written. A pipe that's closed early, as by `head`, ends the command quietly with 141.

## The equivalences
The equivalences are a text file, like [example/equivalences.txt](example/equivalences.txt). Declare
each name before you use it. An `old skills` or `conditions` line below the first `new skill` is a
mistake, since it would read like a need.

| Line | Meaning |
|-|-|
| `new grades: Learning, Practising, Test ready` | These are the app's grades, lowest first. |
| `old grade: 2 = Learning` | This grade on the cards is worth that new grade, or `nothing`. Write one line for each, lowest first. |
| `old skills: junctions, mirrors` | These are the skills on the cards. |
| `conditions: after dark, rain` | A lesson can have these conditions. |
| `stale after: 180 days` | An older mark is worth one new grade less. |
| `expired after: 540 days` | An older mark is worth nothing. |
| `top grade takes: 2 lessons` | This many lessons have to meet a way at the top grade. It's 1 without this line, which can be given once, anywhere but between a way and its limit. |
| `new skill: Night junctions` | This begins a new skill, which is credited only if all of its needs are met. |
| `one lesson with: junctions, after dark` | This is a need, with its first way. The old skills and conditions must all be in **one** lesson. Needs on separate lines may be met by different lessons. |
| `or one lesson with: roundabouts, rain` | This is another way to meet the need above it, in the same skill. |
| `worth at most: Learning` | This is a *limit* on the way just above it, even a need's only way. It has to be the next setting, and one of the new grades. |
| `# …` | A line that begins with `#` is a comment. |

Here the first need has three ways, and the last of those can earn no more than Learning:

    new skill: Reversing
      one lesson with: bay park
      or one lesson with: parallel park
      or one lesson with: turn in the road
        worth at most: Learning
      one lesson with: mirrors

A skill with needs must have one whose ways all name an old skill. A skill with no needs is never
credited, and is listed as having no evidence on the cards.

**The equivalences do just as they're written,** even where you may have meant something else:
- A way with only conditions is met by a lesson that has no marks.
- One lesson meets a need that's written twice, so that doesn't ask for two lessons.
- `top grade takes` does nothing if no old grade is worth the top one.
- A `#` after a setting is part of it, so `new skill: Junctions # ask Pat` gives a skill that whole
  name.

## The cards
The cards are CSV files in UTF-8, like [example/cards.csv](example/cards.csv), with a row for each
lesson. The columns are `learner`, `lesson` (its number or name), `date` (YYYY-MM-DD), `conditions`
(separated by `;`), and any of the old skills, where a cell has a grade or is blank. Columns called
`instructor` and `notes` are ignored. Learners who share a name need something to tell them apart,
such as a pupil number.

**The cards can't show that a lesson is missing.** If a row or an instructor's file is left out, any
setback in it is lost, and the higher grade stands. Nor can they show that a file was cut short just
before its last mark, since that cell then looks blank.

Direction marks, which are invisible and can come with pasted text, don't make a second learner. But
they stay in a name as it's shown: the report can have `�` in their place, and the JSON keeps them.

Write out ditto marks, and keep notes on one line. CSV takes two `"` in a column for the quotes
around one cell, which would swallow the rows between them. So a row with a line break in any cell
is a mistake:

    learner-progress: cards.csv, row 3: this row runs over several lines, so write out any ditto marks and keep notes on one line

**That refuses a properly quoted note or heading of several lines too.** Later rows are still
checked, unless it was the headings, but any rows that the quotes swallowed aren't until it's
mended. Rows are numbered as in a spreadsheet, where the joined lines are one row. The rule doesn't
find ditto marks that join no lines: a curly one, or one that a spreadsheet saved, is ignored under
`instructor` or `notes`, and is taken for a name under `lesson`.

## The list of learners
**Without a list, a misspelled name makes a second learner,** with no complaint. If "Jo McDonald"
has the good mark and "Jo Mc Donald" the setback, the first keeps the top grade. Anything with a
letter or a digit passes for a learner, even `ditto` or a spreadsheet's `#N/A`.

To rule that out, give `--learners FILE`, a text file in UTF-8 with one name on each line. A name
may have a comma, blank lines are skipped, and names match as they do on the cards. Each row for
anyone else is then a mistake:

    learner-progress: cards.csv, row 3: 'Jo Mc Donald' isn't one of the learners

So is a name that's listed twice, or has no letter or digit. A listed learner with no lessons gets
no record, and the others are shown as the cards first spell them. The list can't catch a slip that
turns one listed name into another.

## The order of lessons
Dates come first, and alone decide age. If all of a learner's lessons on one day have different
whole numbers, written in digits alone, they happened in that order: 9 before 10, whatever the order
of the rows or files. "Latest" and "later" follow that order in the grade, the supporting lesson,
the reasons and the lesson named under "Counts toward nothing".

**Any other day has no order,** such as one with a named lesson, even an unmarked one, or with both
7 and 07. If a lesson on that day supports a way, all of that day's marks in the way's skills
count, even the lowest. A reason that compares two of them is still a `setback` in the JSON, but
doesn't say that a mark fell:

    junctions was marked both 5 in lesson pm (2026-12-01) and 2 in lesson am (2026-12-01), and their order isn't known

If another lesson on that day meets the same way, a stale or expired reason says "one of the last"
in place of "the last":

    lesson lunch (2026-05-01), one of the last with junctions, is over 180 days old

To have an improvement within such a day count, give each of its lessons its own number.

Lessons can be taken out of turn, so dates decide even against the numbers. But a mistyped year
looks the same, and can hide a setback. So each learner's numbered lessons, from all the files, are
taken in order of number, and equal numbers by date. Each that's dated before the one just ahead of
it gets a line on standard error:

    learner-progress: warning: Ann's lesson 12 (2026-01-05) is dated before lesson 11 (2026-12-14)

Warnings go by learner and then by number, and change neither the records nor the exit code. There
are none if the input is refused. **A wrong date that keeps the order goes unnoticed,** and so does
one on a named lesson.

## How a grade is found
1. Each way takes the latest lesson that has all of its skills and conditions.
2. The way is worth the least of its skills' marks, in any conditions, after each mark has been
   lowered for its age. Only marks that are known to have come before that lesson are left out. So a
   later setback pulls it down, and only another lesson that meets the way brings it back up. Then
   it's held to its limit.
3. A way keeps the top grade only if as many lessons count as `top grade takes` asks for. Otherwise
   it's worth the grade below, or nothing if there's none. A lesson counts if it would earn the top
   grade by itself in step 2, so **a stale one doesn't count, and nor does one before a setback.**
   On a day with no order, at most one counts: of those that would, the last by spelling.
4. Each need uses the way that's worth most, and the credit quotes only that one. A tie goes to the
   way whose lesson is known to be later, and then to the first written.
5. The new skill gets the grade of its weakest need.

A credit at the top grade quotes as many lessons as that takes, need by need. They're the latest
that count, earliest first, and each is a line of the report and an item of `evidence` in the JSON.
Any other credit quotes one lesson for each need.

A lesson that's typed twice under one date, as `07` and `7` or as `3` and `Lesson 3`, leaves its day
with no order, and so counts once. **The cards can't tell that from two real lessons,** so `am` and
`pm` count once too, until each has its own number. A lesson that's typed again under another date,
or under another number on a day that keeps its order, still counts twice.

A skill is to be reassessed if the learner has a mark in one of its old skills, and it's either not
credited or credited below what they once showed. What a need once showed is the best that any of
its ways did in one lesson, within its limit. A need that falls short of that grade gives reasons
for each way that once showed it, or for every way if none ever earned a grade. The reason is
`too_few` in the JSON if only step 3 holds the way down:

    Test ready takes 2 lessons with junctions and after dark, but only 1 counts

A credited skill is also listed for two kinds of reason that don't change its grade. It's `limit` in
the JSON if the grade is below the top, and is the limit of a way that's used:

    a lesson with turn in the road is worth at most Learning

It's `other_way` for an old skill that a need names only in ways that it doesn't use. That's if the
learner's latest mark in it (on a day with no order, the lowest) is worth less than the grade before
any ageing or limit, and isn't known to have come before the earliest lesson quoted for the need:

    parallel park was marked 2 in lesson 3 (2026-12-14), but the grade rests on bay park

An old skill counts toward nothing unless a credit quotes it. If credited skills name it, the report
says "another way was used for" and lists just those. In the JSON, `wanted_by` has every new skill
that names it.

## What's proved, and what's tested
The proofs start from the cards, the equivalences and the list of learners **once their cells and
lines have been read,** and end at the warnings, the records and their JSON. They take the `csv`,
`json` and `unicode` libraries as right, and suppose that memory doesn't run out.

**That the cards are a true record isn't proved.** A lesson that's typed twice, under another date
or another number, can still count twice toward the top grade.

These are proved of the cards:
- Each row that's read reaches the learner whom it names, and no learner gets any other lesson.
- No cell of an accepted row or heading has an LF or a CR, so no lesson takes anything from another
  line.
- With a list of learners, the cards are accepted only if every row names someone on it.
- A learner has a warning exactly if one of their lessons is dated before one with a lower number.
  Each warning is about two such lessons of theirs.
- Putting lessons in order loses none and changes none. Within a day, one is known to come before
  another exactly if all that day's lessons have different numbers and its number is lower.
- If a mistake is found in a row, the headings or the quoting, the cards are refused and no records
  are written.

These are proved of each learner's record, which is made from their own lessons alone:
- A credit names a lesson for each need, and that one lesson has all of the skills and conditions of
  one of the need's ways. The date, marks and conditions that it quotes are that lesson's, and just
  those that the way asks for.
- A credit at the top grade names as many different lessons for each need as `top grade takes` asks
  for. Each meets the same way at the top grade, isn't stale, and has had no setback since. They're
  the latest such lessons, earliest first, and no two of them share a day that has no order.
- `top grade takes` never raises a grade. It lowers only the top one, and by one step.
- A grade never rests on an expired lesson, and is never above the limit of a way that's used.
- A grade is no higher than any mark in a used way's skills is now worth, unless that mark is known
  to have come before the lessons quoted for that way. So the learner's latest mark in each of those
  skills always counts.
- A skill that has needs gets the highest grade that the lessons justify, if they justify any. Each
  need uses the way that's worth most, with ties settled as above. Adding ways never lowers a grade.
- Each of the declared old skills that the learner has a mark in is either quoted by a credit or
  listed as counting toward nothing, with its best mark, and never both.
- A skill is listed to reassess exactly if the learner has a mark in one of its old skills, and it
  earns no grade, earns less than they once showed, or is due a `limit` or `other_way` reason. In
  the first two cases it has at least one reason that isn't of those two kinds. If they have no such
  mark, it's listed as having no evidence.
- Each `limit` and `other_way` reason that's due is given, in the words above, and no other is. So
  if a need names an old skill only in ways that aren't used, and the latest mark in it is worth
  less than the grade, the new skill is listed to reassess. That's unless the mark is known to have
  come before every lesson quoted for that need.
- A setback quotes two of the learner's marks in one skill. It says that the mark fell if the lower
  one is known to have come after, and otherwise that their order isn't known. A mark that's said to
  earn no grade does earn none. A reason that evidence is missing, stale or expired is given only if
  that's so of one of the skill's ways.
- A `too_few` reason is given only for a way that would otherwise be worth the top grade. It's in
  the words above, with the true number of lessons that count, where a day with no order gives one
  at most.
- A stale or expired reason names a lesson of that age which meets a way. It calls it "the last"
  if every other lesson that meets that way is known to have come before it, and otherwise "one of
  the last". The rest of its wording, and that of missing evidence, is only tested.
- Working out the records never panics, and the JSON stands for exactly those records.

These are only tested:
- Every file and row is read, the cells and lines mean what this page says, the right spellings are
  taken for one name, and valid files are accepted.
- The mistakes are found, such as a lesson that a learner has twice under one name, the rarer kinds
  of line break in a cell, or a condition that's declared under a skill.
- `--out` refuses an input, or a name like that of cards.
- A list of learners refuses no row for someone who's on it, and accepted cards give the same
  records with it as without.
- The warnings are printed, name the right lessons, and have the order and wording above.
- The reasons are the ones that cost the learner their grade, and each need that falls short has
  one. They're about the right ways, they're in order, and none is given twice.
- A `too_few` reason repeats the number that `top grade takes` gave.
- The right lesson or mark is named where several would do, the learners are in order, and an unused
  achievement lists the right new skills as wanting it.
- The text report and the exit codes are right, and what's printed or saved is the report or the
  JSON.

The tests compare every field and reason of the records with a slow model, on generated histories,
ways, limits, scales of grades, ages and numbers of lessons for the top grade, and the warnings with
another. They also type the same cards up in different ways, plant mistakes and stray quotes in
them, try names with each of Unicode's capitals and invisible characters, cut the power while
saving, and run 200,000 lessons, which take a few seconds.

## Where things are
[NOTES.md](NOTES.md) has the rules that must always hold, and the finer points that this page leaves
out. The code is in src/:
- main.stet is the command. It reads its files with equivalences.stet, roster.stet and cards.stet.
- support.stet finds what a way is worth, and quota.stet counts its lessons toward the top grade.
  choice.stet picks each need's way, and credit.stet gives the skill its grade.
- reassess.stet gathers the reasons from shortfalls.stet and caveats.stet.
- progress.stet puts a learner's record together, and report.stet writes it.

A module's tests are beside it, and those that run the whole command are in main.tests and
end_to_end/. The slow model is model.tests, and schools.tests generates its inputs. To check a
change, run `stet prove --thorough` and then `stet test --thorough --scripts`.
