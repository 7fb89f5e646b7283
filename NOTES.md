# Notes

## Rules that must always hold
1. Every listener hears exactly the words that the script gives them, in their tones, with the
   script's pauses. Neither `--span` nor `--retake` changes that.
2. A listener's recordings are joined only where the writer allowed that listener a cut.
3. Two phrases share a recording if their words, tone marks and inner pauses all match, and never
   otherwise. Only such a match lets an existing recording be reused, whether for one phrase or, with
   `--span`, for several. A phrase that has an existing recording gets no new one.
4. Nothing is listed that no possible listener would hear.
5. A recording's name never stands for two different phrases, in one run and its `--recorded` file,
   even if that take is spoiled.
6. `--span` never costs a take: all that it leaves to record would be recorded without it too.
7. With `--span`, a listener whose whole playback can be made from existing recordings is played no
   new one. So once `todo`'s lines are added to the `--recorded` file, `todo` prints nothing,
   so long as `--retake` is left off.
8. A take that `--retake` names is never marked as reused, and isn't an existing recording in any of
   these rules. It's either listed to record or warned of as unlisted, and never both.
9. In either file, a line is skipped only if it's blank or a comment, as README.md defines one.

## Other rules that a user would notice

### What matches
- Capitals and punctuation count as part of the words. So do invisible characters, such as a soft
  hyphen or a zero-width space.
- Tone marks match if each letter has the same tones in the same order. So `<a>x</a> <a>y</a>` matches
  `<a>x y</a>`, but `<a><b>x</b></a>` doesn't match `<b><a>x</a></b>`, and `<a><a>x</a></a>` doesn't
  match `<a>x</a>`.
- Pauses in a row stay separate, and aren't added up.
- An accented letter is the same however it was typed, even with a branch's or a substitution's mark
  between the letter and its accent.

### In both files
- A line ends at any of Unicode's line breaks, such as a lone CR or a word processor's soft return.
- Every kind of space is alike, including a no-break one. Any kind makes an indent. Those at the ends of
  a row or after a recording's name aren't part of it, and nor is a byte-order mark at the start of a line.
- A cut or a pause ends a word, even with no space beside it.
- A pause is above 0 and in whole milliseconds.
- An unescaped `#` is a mistake in the middle of spoken text too. One that wrongly begins a line is
  reported before the file's other mistakes.
- Branches, tones and parentheses can nest 500 deep. Deeper is an error, and not a crash.

### In a script
- A name has to be declared before it's used. `and`, `or`, `not`, `is` and `else` can't be names.
- `and` binds more tightly than `or`.
- A word can have one `else` row, which comes last. It's allowed even if no option is left for it.

### In the `--recorded` file
- A recording's name is kept as it was typed. It ends at the first colon on its line, and can't begin
  with `#`.
- If the file lists a phrase twice, its first name that isn't spoiled is used.
- One name for two phrases is an error, and so is a recording with a cut, or with a pause at either end.

### On the command line
- `--recorded` can be given only once. To use several lists, join them into one file.
- A name that's given to `--retake` twice counts once. Its capitals, and how its accents were typed,
  have to be as in the file. The first unknown name, or the first of all if there's no `--recorded`, is
  reported once both files have been read without a mistake.

### In the output
- The list has each recording once, in the order that the steps first use them.
- A new recording's name is its first words and a 32-bit hash of its phrase, so it stays the same when
  the script is edited. If an existing or earlier recording has that name for other words, it gets `-2`.
- A take that's to be redone counts as a new recording, both for `--span` and for the warnings.
- A substitution is warned of only if no listener comes to it, and one of its rows isn't blank.
- The tables that `compile` and `play` print leave out marks that change the direction of text.
  `todo` and the JSON keep them, and they count as part of the words.
