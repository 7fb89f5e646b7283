# Reviews

## 2027-01-08, of ebbe8be

One bug, of time and memory. No listener was played a wrong word, tone or pause in any run.

### What was tried
- 4,803 random scripts with random recordings and retakes, each with and without `--span`, against a
  separate Python model. For every listener, the JSON's playback and the printed conditions matched. So
  did the names, the reuse marks, the list's order, `todo`, and `play` for one listener of each script.
  With `todo`'s lines added, `todo` printed nothing.
- Odd names for `--retake`, repeated and misplaced options, colliding hashes, accents beside marks,
  invisible characters, the longest pause, and nesting 500 and 501 deep.
- Files that were empty, cut short, joined, linked, piped or not UTF-8, the program's own output as
  its input, and a full disk.
- Large scripts: 1,000 `else if` branches, 500 names with 365 tips, and long rows of optional passages.

### Bug: optional passages that end with a cut and a pause take minutes and gigabytes
This script has 15 four-way choices and 100 tips, each for those who gave two particular answers:

    awk -v n=15 'BEGIN {
      for (i = 0; i < n; i++) print "choice c" i ": o0, o1, o2, o3"
      print "script\nHello. |"
      for (i = 0; i < 100; i++)
        printf "[if c%d is o%d and c%d is o%d] Tip %d. | [pause 1s] [end]\n",
          i % n, i % 4, (i + 1 + int(i / n)) % n, int(i / 4) % 4, i
      print "Bye."
    }' > tips.script
    tmp/main compile tips.script --json

The right answer is 102 recordings, within seconds. Writing `[pause 1s] |` in place of `| [pause 1s]`
gives each listener the same playback, and compiles in 0.01 s and 13 MB, to 32 KB of JSON. The slow
order is the one that examples/welcome.script uses. None of README.md's limits applies: no phrase has
variations, and there's no `never` line, substitution or `--span`. What the program did:

| Choices (`n`) | Time | Memory | JSON |
|-|-|-|-|
| 11 | 9 s | 1.1 GB | 638 KB |
| 13 | 52 s (`todo` took 65 s) | 4.5 GB | 839 KB |
| 15 | stopped after 150 s | 8.8 GB by then | none |

Optional pauses in a row are slow too. Between `Hello. |` and `| Bye.`, put a line
`[if cN is yes] [pause 2s] [end]` for each of 14 two-way choices. Sixteen steps would do, but it took
7 s and printed 22 MB. With 18 choices it was stopped after 30 s. README.md warns of this only for words.

### For the owner to decide
Each of these follows a rule or a gap that README.md or NOTES.md gives, but could hurt a user.

1. **With `--span`, one retake can turn into many new takes, and not be listed itself.** The script
   is `Welcome. | Sit down, | and {goal}.`, with three goals, and these takes leave nothing to record:

       welcome.wav: Welcome.
       old.wav: Welcome. Sit down,
       sleep.wav: Sit down, and sleep.
       focus.wav: Sit down, and focus.
       relax.wav: Sit down, and relax.

   `--span --retake welcome.wav` asks for three new takes ("and sleep.", "and focus." and "and
   relax."), and not for welcome.wav. It brings in the unused old.wav and drops the three good takes.
   Once `todo`'s lines are added, that lasts without the option too. Redoing welcome.wav alone would
   break none of the rules that must always hold, so NOTES.md's open question doesn't account for this
   case. The two ways tie, and `--span`'s third rule picks the costly one. Should a retake win the tie?
2. **A take that spans cuts can't be retaken, and comes back unmended.** For `Sit down, | and rest.`
   and `sit.wav: Sit down, and rest.`, `todo --span --retake sit.wav` asks for two takes under new
   names, with no warning. Record them, add their lines and leave the option off, as the ticket says.
   The spoiled sit.wav is then played again, and neither new take is. README.md says to delete its line,
   but the program doesn't. Nor is there a warning where a good take of the same phrase replaces the
   spoiled one. Should a `--retake` that isn't listed be warned of, at least?
3. **Joining two lists can hide takes.** NOTES.md says to join them. If the first has no last line
   break, `cat` gives `a.wav: Rest.b.wav: Sit.`, which is read as one recording. Both phrases are asked
   for again, with no warning. A take named `#1.wav`, `take 12:30.wav` or `C:/a.wav` is missed as
   quietly. Should the existing recordings that go unused be counted or shown?
4. **A `--recorded` file that's cut short can reuse the wrong take.** If `a.wav: Rest. Now sleep.` is
   cut after `Rest.`, a.wav is played for "Rest." Only the missing line break shows it, and that's allowed.
5. **Text in a word's row that nobody can hear gets no warning.** In `word w by g`, the row
   `a: [if g is b] lost [end]` drops "lost" silently. Below `script`, such a slip is warned of.

The 32-bit hash can still give one name to two phrases in different runs ("Now count to 6673" and "Now
count to 93372"). The owner settled that in the ticket for `--span`.
