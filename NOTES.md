# Notes

## Open questions about the spec
None.

## Rules that must always hold
1. Every listener hears exactly the words that the script gives them, in their tones, with the
   script's pauses.
2. A listener's recordings are joined only where the writer allowed that listener a cut.
3. Two phrases share a recording only if their words, tone marks and inner pauses all match. The same
   goes for reusing an existing recording, whether for one phrase or, with `--span`, for several.
4. Nothing is recorded twice: matching phrases share one recording, and a phrase that has an existing
   one gets no new one.
5. Nothing is listed that no possible listener would hear.
6. A recording's name never stands for two different phrases, in one run and its `--recorded` file.
7. `--span` never costs a take: all that it leaves to record would be recorded without it too.
8. With `--span`, a listener whose whole playback can be made from existing recordings is played no
   new one. So once `todo`'s lines are added to the `--recorded` file, `todo` prints nothing,
   so long as `--retake` is left off.
9. A recording named by `--retake` is never marked as reused. It isn't an existing recording in any of
   these rules, but its name still stands for its phrase alone.
10. With `--retake`, every listener hears the same words, tones and pauses as without it.
11. In either file, a line is skipped only if it's blank or a comment, as README.md defines one.
12. Every take that `--retake` names is either listed to record or warned of as unlisted, and never both.

## Other rules that a user would notice
- Every permitted cut is used, except where `--span` plays an existing recording across it. A new
  recording is always played for one phrase.
- With `--span`, an existing recording fits a run of a listener's whole phrases if it matches what they
  would be with a space in place of each cut. So it has each pause between them, which the app doesn't
  play again. Pauses before and after the run are still played as silence.
- `--span` settles each listener's playback alone. It takes the way that plays new recordings the
  fewest times, then the one that plays any recordings the fewest times, and then the one whose
  recording covers more phrases at the first place where they differ.
- A spanning recording is listed once, as reused. A phrase that it covers is listed too only if some
  listener is still played that phrase by itself. The list is in the order of the steps' first uses.
- A pause isn't a cut.
- Capitals and punctuation count as part of the words. So do invisible characters, such as a soft
  hyphen or a zero-width space.
- A tone inside itself differs from that tone alone: `<a><a>x</a></a>` doesn't match `<a>x</a>`.
- A new recording's name is its first words and a 32-bit hash of its phrase, so it stays the same when
  the script is edited. If an existing or earlier recording has that name for other words, it gets `-2`.
- Tone marks match if each letter has the same tones in the same order. So `<a>x</a> <a>y</a>` matches
  `<a>x y</a>`, but `<a><b>x</b></a>` doesn't match `<b><a>x</a></b>`.
- Pauses in a row stay separate, and aren't added up. A pause is above 0 and in whole milliseconds.
- A cut or a pause ends a word, even with no space beside it.
- An accented letter is the same however it was typed, even with a branch's or a substitution's mark
  between the letter and its accent. A recording's name is kept as it was typed.
- A name has to be declared before it's used. `and`, `or`, `not`, `is` and `else` can't be names.
- `and` binds more tightly than `or`.
- A line ends at any of Unicode's line breaks, such as a lone CR or a word processor's soft return.
- Every kind of space is alike, including a no-break one. Any kind makes an indent. Those at the ends of
  a row or after a recording's name aren't part of it, and nor is a byte-order mark at the start of a line.
- A `#` that doesn't begin a comment's line is an error in spoken text unless it's escaped, so that no
  comment gets spoken and no words get dropped. One that begins any other line is reported before the
  file's other mistakes. So a recording's name can't begin with `#`.
- Branches, tones and parentheses can nest 500 deep. Deeper is an error, and not a crash.
- A word can have one `else` row, which comes last. It's allowed even if no option is left for it.
- A substitution is warned of only if no listener comes to it, and one of its rows isn't blank.
- The tables that `compile` and `play` print leave out marks that change the direction of text.
  `todo` and the JSON keep them, and they count as part of the words.
- If the `--recorded` file lists a phrase twice, its first name that isn't spoiled is used. If all are
  spoiled, it's recorded once, under the first in the file. One name for two phrases is an error, and so
  is a recording with a cut, or with a pause at either end.
- A recording's name ends at the first colon on its line.
- `--recorded` can be given only once. To use several lists, join them into one file.
- Existing recordings that the script doesn't need aren't listed.
- A needed phrase whose only take is spoiled is recorded again under that take's name, in its usual
  place in the list. It counts as a new recording, for `--span` and for the warnings too.
- `--retake` takes one name each time, and a repeated name counts once. A name has to match the file's
  exactly, even in its capitals and in how its accents were typed. The first that doesn't, or the first
  of all if there's no `--recorded`, is reported with exit code 2, once both files have been read
  without a mistake.
