#!/bin/sh
# Checks that the built program, $PROGRAM, is about as quick with a character narrowed as with it
# unknown.
set -eu

# Times a run with these arguments. A narrowed one may take twice as long, and a second or two more.
time_unknown() {
  start=$(date +%s%N)
  "$PROGRAM" identify "$@" > out
  seconds=$((2 * ($(date +%s%N) - start) / 1000000000 + 2))
}

# The limit is on processor time, so that a busy machine doesn't fail it.
expect_no_slower() {
  (ulimit -t "$seconds"; "$PROGRAM" identify "$@" > out) ||
    { echo "$1: failed, or took over $seconds s, once it was narrowed"; exit 1; }
}

# Lists the states from s$1 to s$2.
states() { seq -s, -f s%g "$1" "$2"; }

cat > halves.key <<END
character a: $(states 0 3999)
character b: $(states 0 3999)
1. a = $(states 0 1999); b = s0 -> A
   a = $(states 2000 3999); b = s1 -> B
END
time_unknown halves.key
expect_no_slower halves.key "a=$(states 0 1999)"
test "$(head -n 1 out)" = 'Candidates (1 of 2):'
tail -n 1 out | grep -q '^  b: s0 (1), s1 (0), s2 (0), .* s3999 (0)$'

# Each of 2,000 taxa lives in 300 of 3,000 counties, and has 50 other characters.
{
  echo "character county: $(states 0 2999)"
  awk 'BEGIN {
    for (j = 0; j < 50; j++) printf "character c%d: a, b, c, d\n", j
    print "1."
    for (i = 0; i < 2000; i++) {
      printf "county = s%d", int(i * 27 / 20)
      for (k = 1; k < 300; k++) printf ",s%d", int(i * 27 / 20) + k
      for (j = 0; j < 50; j++) printf "; c%d = %s", j, substr("abcd", int(i / (j + 1)) % 4 + 1, 1)
      printf " -> \"T%d\"\n", i
    }
  }'
} > flora.key
time_unknown flora.key
expect_no_slower flora.key "county=$(states 0 249)"
test "$(head -n 1 out)" = 'Candidates (186 of 2000):'

# Writes a key in which `a` has $1 states. Each of its $2 choices lists $3 of those, and also asks
# about one of $4 other characters. Those have $5 states, or are measures if that's 0. The choices
# are in a chain of couplets, and none can be taken once `season=winter` is observed.
wide_key() {
  echo "character a: $(states 0 $(($1 - 1)))"
  echo 'character season: summer, winter'
  awk -v states="$1" -v choices="$2" -v listed="$3" -v others="$4" -v other_states="$5" 'BEGIN {
    for (j = 0; j < others; j++) {
      printf (other_states ? "character c%d: s0" : "measure c%d: mm"), j
      for (k = 1; k < other_states; k++) printf ", s%d", k
      print ""
    }
    for (i = 0; i < choices; i++) {
      if (i % 100 == 0) printf "%d. ", i / 100
      if (i % 100 == 0 && i + 100 < choices) printf "season = summer, winter -> %d\n", i / 100 + 1
      first = int(i * (states - listed) / (choices - 1))
      printf "a = s%d", first
      for (k = 1; k < listed; k++) printf ",s%d", first + k
      printf "; c%d = %s", i % others, (other_states ? "s" i % other_states : "under " i + 1)
      printf "; season = summer -> \"T%d\"\n", i
    }
    print "season = winter -> Dormant"
  }'
}

# Narrows `a` to a few of its $1 states, and to as many as an argument can hold, in several orders.
# The key and any other observations come after $1.
expect_none_slower() {
  last=$(($1 - 1))
  many=$(($1 / 2 < 15000 ? $1 / 2 : 15000))
  shift
  time_unknown "$@"
  for narrowed in "s$last" "s$last,s0" "$(states 0 "$many")" "$(states $((last - many)) "$last")" \
    "$(seq -s, -f s%g "$last" -2 $((last + 2 - 2 * many)))"; do
    expect_no_slower "$@" "a=$narrowed"
  done
}

# Each key makes another part of the work large: looking up the states and listing them, trying
# another character's states, cutting measures into bands, and finding which choices are open.
wide_key 200000 2 1 1 2 > many_states.key
expect_none_slower 200000 many_states.key

wide_key 400 500 200 1 30000 > many_trials.key
expect_none_slower 400 many_trials.key

wide_key 600 2000 300 2000 0 > many_measures.key
expect_none_slower 600 many_measures.key

wide_key 30000 40 15000 1 2 > long_lists.key
expect_none_slower 30000 long_lists.key season=winter
