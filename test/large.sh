#!/bin/sh
# Carries 2,000 learners with 100 lessons each onto 40 skills, and then one learner with 20,000,
# first over a year and then in one day. It also carries the 2,000 with three ways to each need,
# and both sizes with a top grade that takes several lessons. Last, it has all the rows refused.
set -e

awk 'BEGIN {
  print "new grades: Learning, Ready\nold grade: 1 = Learning\nold grade: 2 = Ready"
  print "conditions: dark\nstale after: 400 days\nexpired after: 800 days"
  for (i = 0; i < 40; i++) print "old skills: old " i
  for (i = 0; i < 40; i++) {
    print "new skill: New " i
    print "one lesson with: old " i ", dark\none lesson with: old " (i + 1) % 40
  }
}' > rules.txt

# Each lesson marks a fifth of the skills. The last five are by day, and are all setbacks.
cards() {
  awk -v learners="$1" -v lessons="$2" 'BEGIN {
    printf "learner,lesson,date,conditions"
    for (i = 0; i < 40; i++) printf ",old %d", i
    print ""
    for (n = 0; n < lessons; n++) for (who = 0; who < learners; who++) {
      is_late = n >= lessons - 5
      row = sprintf("L%d,%d,2026-%02d-%02d,", who, n, is_late ? 12 : 1 + n % 11, 1 + n % 28)
      row = row (is_late ? "" : "dark")
      for (i = 0; i < 40; i++) row = row "," (i % 5 != n % 5 ? "" : is_late ? 1 : 2)
      print row
    }
  }'
}

cards 2000 100 > school.csv
awk 'BEGIN { for (who = 0; who < 2000; who++) print "l" who }' > learners.txt
"$PROGRAM" rules.txt school.csv --as-of 2027-01-07 --learners learners.txt \
  --format json --out school.json 2> warnings.txt
test "$(grep -c '"grade": "Learning"' school.json)" = 80000
test "$(grep -c '"kind": "setback"' school.json)" = 160000

# The dates go back to January at every eleventh lesson.
test "$(grep -c 'is dated before' warnings.txt)" = 16000

cards 1 20000 > one.csv
"$PROGRAM" rules.txt one.csv --as-of 2027-01-07 > one.txt 2> warnings.txt
test "$(grep -c ': Learning$' one.txt)" = 40
test "$(grep -c 'is dated before' warnings.txt)" = 1817

# Only their numbers now say that the setbacks came last. By spelling, lesson 9999 would be.
sed 's/2026-..-../2026-12-01/' one.csv > day.csv
"$PROGRAM" rules.txt day.csv --as-of 2027-01-07 > day.txt 2> warnings.txt
test "$(grep -c 'fell from 2 in lesson 1999[0-4] .* to 1 in lesson 1999[5-9] ' day.txt)" = 80
test ! -s warnings.txt

# Every way has fallen to Learning, so the one with the latest lesson is used. Its limit is a reason
# too, and so is the setback of the way that has no limit.
awk '!/^one lesson with/ { print }
/^new skill/ {
  print "one lesson with: old " $4 ", dark"
  for (i = 1; i <= 2; i++) print "or one lesson with: old " ($4 + i) % 40 "\nworth at most: Learning"
}' rules.txt > ways.txt
"$PROGRAM" ways.txt school.csv --as-of 2027-01-07 --format json --out ways.json 2> warnings.txt
test "$(grep -c '"grade": "Learning"' ways.json)" = 80000
test "$(grep -c '"kind": "setback"' ways.json)" = 80000
test "$(grep -c '"kind": "limit"' ways.json)" = 80000

# Without the setbacks, each way has 19 lessons that count, or 3,999 for the one learner.
awk -F, 'NR == 1 || $4 == "dark"' school.csv > good.csv
awk -F, 'NR == 1 || $4 == "dark"' day.csv > good_day.csv
taking() {
  { cat rules.txt; echo "top grade takes: $1 lessons"; } > taking.txt
  "$PROGRAM" taking.txt "$2" --as-of 2027-01-07 > taken.txt 2> warnings.txt
}

taking 3 good.csv
test "$(grep -c ': Ready$' taken.txt)" = 80000
test "$(grep -c ' marked 2' taken.txt)" = 480000
taking 3999 good_day.csv
test "$(grep -c ' marked 2' taken.txt)" = 319920
taking 4000 good_day.csv
test "$(grep -c 'Ready takes 4000 lessons with .*, but only 3999 count$' taken.txt)" = 80

# One named lesson takes away that day's order, so just one of them counts.
sed '2s/^L0,0,/L0,mock,/' good_day.csv > named_day.csv
taking 2 named_day.csv
test "$(grep -c 'Ready takes 2 lessons with .*, but only 1 counts$' taken.txt)" = 80

# Every row has a cell of two lines, and each is reported.
sed '2,$s/^\([^,]*\),/"\1\n",/' school.csv > broken.csv
code=0
"$PROGRAM" rules.txt broken.csv --as-of 2027-01-07 > broken.txt 2> mistakes.txt || code=$?
test $code = 1
test ! -s broken.txt
test "$(grep -c 'this row runs over several lines' mistakes.txt)" = 200000
