#!/bin/sh
# Runs the built program, $PROGRAM, on keys that are far larger and deeper than any in print.
set -eu

# Writes a key of $1 couplets, each with its own character. Each names a taxon or leads on to the
# next, and the last leads to $2.
chain() {
  awk -v count="$1" -v last="$2" 'BEGIN {
    for (i = 1; i <= count; i++) {
      printf "character c%d: yes, no\n", i
      printf "%d. c%d = yes -> \"Taxon %d\"\n", i, i, i
      printf "c%d = no -> %s\n", i, (i < count ? i + 1 : last)
    }
  }'
}

chain 200000 Last > deep.key
"$PROGRAM" check deep.key | grep -q '^200,000 couplets and 200,001 taxa'
"$PROGRAM" identify deep.key --suggest 0 c1=no c150000=yes > out
test "$(head -n 1 out)" = 'Candidates (149999 of 200001):'
test "$(tail -n 1 out)" = '  Taxon 150000'

chain 200000 2 > loop.key
code=0
"$PROGRAM" check loop.key 2> err || code=$?
test "$code" = 1
grep -q 'a path loops: 2 -> 3 -> .* -> 200000 -> 2$' err

# Both choices of each couplet lead to the next, so there are 2^5000 routes.
chain 5000 Last | awk '/yes ->/ && $1 != "5000." { $6 = $1 + 1; NF = 6 } { print }' > ladder.key
"$PROGRAM" identify ladder.key > out
test "$(head -n 1 out)" = 'Candidates (2 of 2):'
test "$(tail -n 1 out)" = '  c5000: yes (1), no (1)'

# Writes a key of $1 couplets that all ask about one measure, and each cut a band from it.
ruler() {
  awk -v count="$1" 'BEGIN {
    print "measure length: cm"
    for (i = 1; i <= count; i++) {
      printf "%d. length = %d to under %d mm -> \"Taxon %d\"\n", i, i - 1, i, i
      printf "length = %d mm or more -> %s\n", i, (i < count ? i + 1 : "Last")
    }
  }'
}

ruler 200000 > ruler.key
"$PROGRAM" identify ruler.key 'length=149.999-150 m' > out
test "$(head -n 1 out)" = 'Candidates (2 of 200001):'
test "$(tail -n 1 out)" = '  length in cm: 14999.9 to under 15000 (1), 15000 (1)'

ruler 2000 > ruler.key
"$PROGRAM" identify ruler.key > out
test "$(tail -n 1 out | tr ',' '\n' | grep -c ' (1)$')" = 2001

# The same keys, where a reading may be off by a quarter of a band.
ruler 200000 | sed '1s/$/, within 0.25 mm/' > ruler.key
"$PROGRAM" identify ruler.key 'length=149.9995-150 m' > out
test "$(head -n 1 out)" = 'Candidates (2 of 200001):'
test "$(tail -n 1 out)" = '  length in cm: 14999.95 to under 14999.975 (1), 14999.975 to 15000 (2)'

ruler 2000 | sed '1s/$/, within 0.25 mm/' > ruler.key
"$PROGRAM" identify ruler.key > out
test "$(tail -n 1 out | tr ',' '\n' | grep -c ' (1)$')" = 2001
test "$(tail -n 1 out | tr ',' '\n' | grep -c ' (2)$')" = 2000
