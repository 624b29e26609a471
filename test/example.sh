#!/bin/sh
# Runs the examples through the built program.
set -e
top=$(cd "$(dirname "$0")/.." && pwd)
example=$top/example

# The README's four fenced blocks are the small example's two files, its command and its report.
block() { awk -v wanted="$1" '/^```/ { fences++; next } fences == 2 * wanted - 1' "$top/README.md"; }
block 1 | diff - "$example/small/equivalences.txt"
block 2 | diff - "$example/small/cards.csv"
(cd "$top" && "$PROGRAM" $(block 3 | sed 's|^tmp/main ||')) > small.txt
block 4 | diff - small.txt

"$PROGRAM" "$example/equivalences.txt" "$example/cards.csv" --as-of 2027-01-07 > report.txt
diff "$example/report.txt" report.txt

"$PROGRAM" "$example/equivalences.txt" "$example/cards.csv" --as-of 2027-01-07 \
  --format json --out progress.json
test "$(grep -c '"grade": "Practising"' progress.json)" = 3

# Without --as-of, the date is the local one. These two zones are never on the same day.
head -n 1 "$example/cards.csv" > empty.csv
for zone in EAST-14 WEST+12; do
  before=$(TZ=$zone date +%F)
  TZ=$zone "$PROGRAM" "$example/equivalences.txt" empty.csv > today.txt
  grep -q -e "$before" -e "$(TZ=$zone date +%F)" today.txt
done

# An unknown zone is never guessed at.
code=0
TZ=Nowhere/Land "$PROGRAM" "$example/equivalences.txt" empty.csv > today.txt 2> error.txt || code=$?
test $code = 2
test ! -s today.txt
grep -q 'the time zone is unknown' error.txt
