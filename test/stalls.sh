#!/bin/sh
# Runs the built program on short scripts that have few recordings but a great many listeners.
set -eu

# Each run takes well under a second, so only work that has blown up reaches the limit.
run() { timeout 10 "$PROGRAM" "$@"; }

# Given a script, its number of recordings and a listener, expects `play` to print standard input.
expect_quick() {
  script=$1 count=$2
  shift 2
  cat > expected
  run todo "$script" > recorded
  for options in '' '--span' '--recorded recorded' '--recorded recorded --span'; do
    run compile "$script" --json $options > json
    [ "$(wc -c < json)" -lt 1000000 ]
    [ "$(grep -o '"reused":' json | wc -l)" -eq "$count" ]
    run todo "$script" $options > todo
    case $options in --recorded*) [ ! -s todo ] ;; *) cmp todo recorded ;; esac
    run play "$script" $options "$@" | diff - expected
  done
}

# 100 tips, each for those who gave two answers to 15 choices, between a first and a last line.
tips() {
  awk -v first="$1" -v tip="$2" -v last="$3" 'BEGIN {
    for (i = 0; i < 15; i++) print "choice c" i ": o0, o1, o2, o3"
    print "script\n" first
    for (i = 0; i < 100; i++) {
      printf "[if c%d is o%d and c%d is o%d] " tip " [end]\n",
        i % 15, i % 4, (i + 1 + int(i / 15)) % 15, int(i / 4) % 4, i
    }
    print last
  }'
}

listener='c0=o0 c1=o0 c2=o2 c3=o3 c4=o1 c5=o1 c6=o3 c7=o2 c8=o0 c9=o2 c10=o1 c11=o3 c12=o3 c13=o0 c14=o1'

tips 'Hello. |' 'Tip %d. | [pause 1s]' 'Bye.' > pause_last
expect_quick pause_last 102 $listener <<END
play   hello-2d8bd7d9   Hello.
play   tip-0-99edcc4d   Tip 0.
pause  1s
play   tip-8-eec78f62   Tip 8.
pause  1s
play   tip-49-1d197c82  Tip 49.
pause  1s
play   tip-82-61523c45  Tip 82.
pause  1s
play   bye-d34d6c96     Bye.
END

tips 'Hello.' '| Tip %d.' '| Bye.' > cut_first
expect_quick cut_first 102 $listener <<END
play  hello-2d8bd7d9   Hello.
play  tip-0-99edcc4d   Tip 0.
play  tip-8-eec78f62   Tip 8.
play  tip-49-1d197c82  Tip 49.
play  tip-82-61523c45  Tip 82.
play  bye-d34d6c96     Bye.
END

{ echo 'hello.wav: Hello.'; seq 0 99 | sed '/^57$/d; s/.*/tip&.wav: Tip &./'; } > most
run todo cut_first --recorded most > todo
printf '\ntip-57-4e77849a: Tip 57.\nbye-d34d6c96: Bye.\n' | diff - todo

# 18 optional pauses between two cuts, each by its own choice.
{
  seq -f 'choice c%g: no, yes' 18
  printf 'script\nHello. |\n'
  seq -f '[if c%g is yes] [pause 2s] [end]' 18
  echo '| Bye.'
} > pauses
expect_quick pauses 2 c1=yes $(seq -f 'c%g=no' 2 17) c18=yes <<END
play   hello-2d8bd7d9  Hello.
pause  2s
pause  2s
play   bye-d34d6c96    Bye.
END

# The first of 17 topics that a listener wants and hasn't tried.
{
  seq -f 'choice wants%g: no, yes' 0 16
  seq -f 'choice tried%g: no, yes' 0 16
  printf 'script\nHello. |\n'
  seq 0 16 | sed 's/.*/[else if wants& is yes and tried& is no] Tip &./; 1s/else //'
  echo '[else] Rest. [end] | Bye.'
} > topics
listener="$(seq -f 'wants%g=yes' 0 16) $(seq -f 'tried%g=yes' 0 14) tried15=no tried16=no"
expect_quick topics 20 $listener <<END
play  hello-2d8bd7d9   Hello.
play  tip-15-c6549d96  Tip 15.
play  bye-d34d6c96     Bye.
END

run todo topics | sed 's/.*: //' > todo
{ printf '\nHello.\n'; seq -f 'Tip %g.' 0 16; printf 'Rest.\nBye.\n'; } | diff - todo
grep '^choice' topics > declared
run compile topics | grep '^choice' | diff - declared

# The same, after a branch for those who want none of them.
nothing="$(seq -s ' and ' -f 'wants%g is no' 0 16)"
sed "s/^\[if /[if $nothing] Hello. [else if /" topics > nothing_first
expect_quick nothing_first 20 $(seq -f 'wants%g=yes' 0 16) $(seq -f 'tried%g=yes' 0 16) <<END
play  hello-2d8bd7d9  Hello.
play  rest-a7589399   Rest.
play  bye-d34d6c96    Bye.
END
