#!/bin/sh
# Checks that the built program, $PROGRAM, is about as quick with a character narrowed as with it
# unknown.
set -eu

# Identifies with the key $1 and any arguments after $2, and then with the observation $2 as well.
# That may take twice as long, and a second or two more. The limit is on processor time, so that a
# busy machine doesn't fail it.
expect_no_slower() {
  key=$1
  narrowed=$2
  shift 2
  start=$(date +%s%N)
  "$PROGRAM" identify "$key" "$@" > unknown
  seconds=$((2 * ($(date +%s%N) - start) / 1000000000 + 2))
  (ulimit -t "$seconds"; "$PROGRAM" identify "$key" "$@" "$narrowed" > out) ||
    { echo "$key: failed, or took over $seconds s, once it was narrowed"; exit 1; }
}

# Lists the states from s$1 to s$2.
states() { seq -s, -f s%g "$1" "$2"; }

cat > halves.key <<END
character a: $(states 0 3999)
character b: $(states 0 3999)
1. a = $(states 0 1999); b = s0 -> A
   a = $(states 2000 3999); b = s1 -> B
END
expect_no_slower halves.key "a=$(states 0 1999)"
test "$(head -n 1 out)" = 'Candidates (1 of 2):'
tail -n 1 out | grep -q '^  b: s0 (1), s1 (0), s2 (0), .* s3999 (0)$'

# Each of 2,000 taxa lives in 300 of 3,000 counties, and has 50 other characters.
{
  echo "character county: $(states 0 2999)"
  awk 'BEGIN {
    for (j = 0; j < 50; j++) printf "character c%d: a, b, c, d\n", j
    print "1."
    for (i = 0; i < 2000; i++) {
      printf "county = s%d", int(i * 27 / 20)
      for (k = 1; k < 300; k++) printf ",s%d", int(i * 27 / 20) + k
      for (j = 0; j < 50; j++) printf "; c%d = %s", j, substr("abcd", int(i / (j + 1)) % 4 + 1, 1)
      printf " -> \"T%d\"\n", i
    }
  }'
} > flora.key
expect_no_slower flora.key "county=$(states 0 249)"
test "$(head -n 1 out)" = 'Candidates (186 of 2000):'
