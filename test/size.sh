#!/bin/sh
# Runs the built program on scripts that are far larger than a real welcome.
set -eu

# Each case takes a second or two at most, so only work that has blown up reaches the limit.
expect_summary() {
  timeout "${seconds:-30}" "$PROGRAM" compile "$@" > out
  [ "$(head -n 1 out)" = "RECORDING LIST: $summary" ] || { head -n 1 out; exit 1; }
}

# 100 choices, no two neighbors of which are both yes. That's about 10^21 listeners.
awk 'BEGIN {
  for (n = 0; n < 100; n++) print "choice c" n ": no, yes"
  for (n = 0; n < 99; n++) print "never c" n " is yes and c" n + 1 " is yes"
  print "script"
  for (n = 0; n < 990; n++) print "Line " n " {c" n % 99 "} {c" n % 99 + 1 "}. [pause 1s] |"
}' > many
summary="2970 to record, 0 to reuse" expect_summary many

"$PROGRAM" todo many > recorded
summary="0 to record, 2970 to reuse" expect_summary many --recorded recorded

"$PROGRAM" compile many --json > json
[ "$(grep -o '"play":' json | wc -l)" -eq 2970 ]

"$PROGRAM" play many $(seq -f 'c%g=no' 0 99) > heard
[ "$(grep -c 'no no\.$' heard)" -eq 990 ]
[ "$(grep -c '^pause  *1s$' heard)" -eq 990 ]
[ "$(wc -l < heard)" -eq 1980 ]

# 13 choices with no cut between them.
awk 'BEGIN {
  for (n = 0; n < 13; n++) print "choice c" n ": no, yes"
  print "script"
  for (n = 0; n < 13; n++) print "{c" n "}"
}' > uncut
summary="8192 to record, 0 to reuse" expect_summary uncut

# Each of those variations is the start of a recording.
"$PROGRAM" todo uncut | sed '/./s/$/ Rest./' > recorded
echo '| Rest.' >> uncut
summary="0 to record, 8192 to reuse" expect_summary uncut --recorded recorded --span

# A greeting by any of 500 names.
printf 'choice name: %s\nchoice time: morning, evening\nscript\nGood {time}, {name}.\n' \
  "$(seq -s ', ' -f 'n%g' 500)" > names
summary="1000 to record, 0 to reuse" expect_summary names

# A long stretch of each kind of line that has no branch, substitution or tone.
for line in '# An old draft' '' 'om' '\#' '|' '[pause 1s]'; do
  { echo script; yes "$line" | head -n 500000; echo Hello.; } > long
  summary="1 to record, 0 to reuse" expect_summary long
done

# 1,000 sentences of three phrases, each by two of 100 choices, with all 4,000 recorded whole.
awk 'BEGIN {
  for (n = 0; n < 100; n++) print "choice c" n ": no, yes"
  print "script"
  for (n = 0; n < 1000; n++) {
    print "Line " n " / {c" n % 100 "} / {c" (n + 1 + 7 * int(n / 100)) % 100 "}. |"
  }
}' > sentences
tr -d / < sentences > whole
tr / '|' < sentences > split
"$PROGRAM" todo whole > recorded
(seconds=10 summary="0 to record, 4000 to reuse" expect_summary split --recorded recorded --span)

# With a third of them missing, the number of new recordings that one hears depends on every choice.
awk 'NR % 3' recorded > some
summary="1004 to record, 2667 to reuse" expect_summary split --recorded some --span

# Every one of the 4,000 is spoiled. With --span, that leaves nothing to play across a cut.
retakes=$(sed -n 's/^\([^:]*\):.*/--retake \1/p' recorded)
summary="4000 to record, 0 to reuse" expect_summary whole --recorded recorded $retakes
summary="1004 to record, 0 to reuse" expect_summary split --recorded recorded --span $retakes
