# Reviews

## 2027-01-08, of ebbe8be

One bug, of time and memory. No listener was played a wrong word, tone or pause in any run.

### What was tried
- 4,803 random scripts with random recordings and retakes, each with and without `--span`, against a
  separate Python model. For every listener, the JSON's playback and the printed conditions matched. So
  did the names, the reuse marks, the list's order, `todo`, and `play` for one listener of each script.
  With `todo`'s lines added, `todo` printed nothing.
- Odd names for `--retake`, repeated and misplaced options, colliding hashes, accents beside marks,
  invisible characters, the longest pause, and nesting 500 and 501 deep.
- Files that were empty, cut short, joined, linked, piped or not UTF-8, the program's own output as
  its input, and a full disk.
- Large scripts: 1,000 `else if` branches, 500 names with 365 tips, and long rows of optional passages.

### Bug: optional passages that end with a cut and a pause take minutes and gigabytes
This script has 15 four-way choices and 100 tips, each for those who gave two particular answers:

    awk -v n=15 'BEGIN {
      for (i = 0; i < n; i++) print "choice c" i ": o0, o1, o2, o3"
      print "script\nHello. |"
      for (i = 0; i < 100; i++)
        printf "[if c%d is o%d and c%d is o%d] Tip %d. | [pause 1s] [end]\n",
          i % n, i % 4, (i + 1 + int(i / n)) % n, int(i / 4) % 4, i
      print "Bye."
    }' > tips.script
    tmp/main compile tips.script --json

The right answer is 102 recordings, within seconds. Writing `[pause 1s] |` in place of `| [pause 1s]`
gives each listener the same playback, and compiles in 0.01 s and 13 MB, to 32 KB of JSON. The slow
order is the one that examples/welcome.script uses. None of README.md's limits applies: no phrase has
variations, and there's no `never` line, substitution or `--span`. What the program did:

| Choices (`n`) | Time | Memory | JSON |
|-|-|-|-|
| 11 | 9 s | 1.1 GB | 638 KB |
| 13 | 52 s (`todo` took 65 s) | 4.5 GB | 839 KB |
| 15 | stopped after 150 s | 8.8 GB by then | none |

Optional pauses in a row are slow too. Between `Hello. |` and `| Bye.`, put a line
`[if cN is yes] [pause 2s] [end]` for each of 14 two-way choices. Sixteen steps would do, but it took
7 s and printed 22 MB. With 18 choices it was stopped after 30 s. README.md warns of this only for words.

### For the owner to decide
Each of these follows a rule or a gap that README.md or NOTES.md gives, but could hurt a user.

1. **With `--span`, one retake can turn into many new takes, and not be listed itself.** The script
   is `Welcome. | Sit down, | and {goal}.`, with three goals, and these takes leave nothing to record:

       welcome.wav: Welcome.
       old.wav: Welcome. Sit down,
       sleep.wav: Sit down, and sleep.
       focus.wav: Sit down, and focus.
       relax.wav: Sit down, and relax.

   `--span --retake welcome.wav` asks for three new takes ("and sleep.", "and focus." and "and
   relax."), and not for welcome.wav. It brings in the unused old.wav and drops the three good takes.
   Once `todo`'s lines are added, that lasts without the option too. Redoing welcome.wav alone would
   break none of the rules that must always hold, so NOTES.md's open question doesn't account for this
   case. The two ways tie, and `--span`'s third rule picks the costly one. Should a retake win the tie?
2. **A take that spans cuts can't be retaken, and comes back unmended.** For `Sit down, | and rest.`
   and `sit.wav: Sit down, and rest.`, `todo --span --retake sit.wav` asks for two takes under new
   names, with no warning. Record them, add their lines and leave the option off, as the ticket says.
   The spoiled sit.wav is then played again, and neither new take is. README.md says to delete its line,
   but the program doesn't. Nor is there a warning where a good take of the same phrase replaces the
   spoiled one. Should a `--retake` that isn't listed be warned of, at least?
3. **Joining two lists can hide takes.** NOTES.md says to join them. If the first has no last line
   break, `cat` gives `a.wav: Rest.b.wav: Sit.`, which is read as one recording. Both phrases are asked
   for again, with no warning. A take named `#1.wav`, `take 12:30.wav` or `C:/a.wav` is missed as
   quietly. Should the existing recordings that go unused be counted or shown?
4. **A `--recorded` file that's cut short can reuse the wrong take.** If `a.wav: Rest. Now sleep.` is
   cut after `Rest.`, a.wav is played for "Rest." Only the missing line break shows it, and that's allowed.
5. **Text in a word's row that nobody can hear gets no warning.** In `word w by g`, the row
   `a: [if g is b] lost [end]` drops "lost" silently. Below `script`, such a slip is warned of.

The 32-bit hash can still give one name to two phrases in different runs ("Now count to 6673" and "Now
count to 93372"). The owner settled that in the ticket for `--span`.

## 2027-01-08, of ececdbc: a second look

Two bugs, both of time and memory. No wrong word, tone or pause was seen. The bug above is still open.

### What was tried
- 20,000 mangled copies of the example's files, with stray marks, combining accents, Hangul parts and
  invisible characters, half of them with `--span`. None crashed, and each refusal named its file. For
  the 3,052 that compiled, `todo` matched the JSON, and printed nothing once its lines were added.
- Chinese, Persian, Hebrew and emoji, wrapped lines, odd spellings of a pause, and an empty script.
- Other large scripts: 4,000 names, a 365-day course, 1,000 cities tied to 200 countries, and
  `else if` rules over a questionnaire. With `--span`: 1,000 names, 1,080 repeats of a mantra, one take
  across 3,000 phrases, and 200,000 unused takes. Each took under 4 s, but for the rules (bug 1).

### Bug 1: a short `else if` chain whose branches test two answers takes minutes and gigabytes
The app asks which of 17 topics a listener wants, and then which they've tried. The welcome suggests
the first that they want and haven't tried. That's 54 lines:

    awk -v n=17 'BEGIN {
      for (i = 0; i < n; i++) print "choice wants" i ": no, yes"
      for (i = 0; i < n; i++) print "choice tried" i ": no, yes"
      print "script\nHello. |"
      for (i = 0; i < n; i++)
        printf "[%sif wants%d is yes and tried%d is no] Tip %d.\n", i ? "else " : "", i, i, i
      print "[else] Rest. [end] | Bye."
    }' > topics.script
    tmp/main compile topics.script

The right answer is 20 recordings and 8 KB of output, within seconds. With each `tried` choice declared
just after its `wants`, the same list comes in 0.1 s and 46 MB. README.md gives that advice only for
`never` lines and `--span`, and this has neither. Nor does any phrase vary but the one tip. The program
gave the right list, but took:

| Topics (`n`) | Time | Memory |
|-|-|-|
| 12 | 2 s | 245 MB |
| 14 | 11 s (`todo` too) | 892 MB |
| 16 | 67 s | 4.1 GB |
| 17 | 162 s | 8.5 GB |

It doesn't take that pattern. A chain of 40 branches, each for two random answers, took 17 s and 1.1 GB
on 15 four-way choices, and was stopped after 40 s on 20.

### Bug 2: optional passages that begin with their cut take minutes and gigabytes
This is like the first review's bug, but has no pause. In that review's script, make the first spoken
line `Hello.`, each tip `[if …] | Tip N. [end]`, and the last line `| Bye.`

The right answer for `n=11` is 102 recordings, within seconds. With the cuts after the words, as in
`Hello. |` and `[if …] Tip N. | [end]`, each listener gets the same playback, and it compiles in under
0.1 s and 14 MB, to 9 KB. With the cuts before them, it took 98 s and 7.5 GB, and printed 2.3 MB. For
`n=9` it took 11 s and 1 GB. README.md's limits don't name this.

### For the owner to decide
Each of these follows a rule in README.md or NOTES.md, but could hurt a user, and none is warned of.

1. **A wrapped line that begins with `#` loses its words.** `Rest is your`, `#1 priority tonight, so`
   and `lie down.`, on three lines, are recorded as "Rest is your lie down." Anywhere else that `#` is
   an error, so that no words get dropped. Should a comment need a space after its `#`?
2. **A wrapped line in the `--recorded` file can reuse the wrong take.** Let `a.wav: Remember this.` go
   on to an indented line, `Step one: Breathe.` For `Remember this. | Breathe.`, `todo` prints nothing,
   and the app is told to play a.wav, which says more, and "Step one", which doesn't exist. It's an
   error only if the second line has no colon. Should an indented line be refused?
3. **`--span` misses a take that has no space at the cut,** so it's of little use in Chinese or
   Japanese. For `请坐下，|闭上眼睛。` and `a.wav: 请坐下，闭上眼睛。`, it asks for two new takes. So it does
   for `Breathe in—|and out.` Wrapping a Chinese line also adds a space, and loses the match. Should a
   cut with no space beside it match a take with none?
4. **A space before `[end]` parts a word from its full stop.** With branches spaced as in README.md,
   `Time to [if goal is sleep] rest [else] think [end].` asks for "Time to rest ." though
   `a.wav: Time to rest.` exists. Should a space before punctuation be warned of?
