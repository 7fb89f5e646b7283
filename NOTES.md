# Notes

## Open questions about the spec
- **Must every permitted cut be used?** Here it is. Leaving one out can save a take, but it never
  saves a word, and short phrases are likelier to survive the next edit of the script. So an existing
  recording that spans a cut isn't reused.
- **Is a pause also a cut?** Here it isn't. A pause beside a cut is silence that the app plays. A
  pause between two words of a phrase is part of the recording, and the narrator has to keep it.
- **Do capitals and punctuation count as part of the words?** Here they do, since "Ready?" isn't read
  like "Ready." That may cost a recording, but can't put a wrong one in a listener's ear.
- **Should new names have a longer hash?** It has 32 bits, so two drafts of a script can give one name
  to different words, as with "Now count to 6673" and "Now count to 93372", or "ねいとせち" and
  "うしなてあ". Among 300 phrases with no Latin letters, the chance is about 1 in 100,000. It can't
  happen to a name that's in the `--recorded` file. 64 bits would end it in practice, but would rename
  every recording that isn't in such a file.
- **Are invisible characters part of the words?** Here they are. So a pasted soft hyphen, zero-width
  space or direction mark makes a second recording that looks just like the first. Ignoring them would
  save that take, but some of them, such as Persian's non-joiner, are part of a word's spelling.
- **Is a tone inside itself a stronger tone?** Here `<soft><soft>x</soft></soft>` doesn't match
  `<soft>x</soft>`, so a soft word that's substituted into a soft passage can cost a second recording.
  The alternative is to count each tone once.

## Rules that must always hold
1. Every listener hears exactly the words that the script gives them, in their tones, with the
   script's pauses.
2. Recordings are joined only where the writer allowed a cut.
3. Two phrases share a recording only if their words, tone marks and inner pauses all match. The same
   goes for reusing an existing recording.
4. Nothing is recorded twice: matching phrases share one recording, and an existing one is reused.
5. Nothing is recorded that no possible listener would hear.
6. A recording's name never stands for two different phrases, in one run and its `--recorded` file.
   Beyond those, see the question about the hash.

## Other rules that a user would notice
- A new recording's name is its first words and a hash of its phrase, so it stays the same when the
  script is edited. If an existing or earlier recording has that name for other words, it gets `-2`.
- Tone marks match if each letter has the same tones in the same order. So `<a>x</a> <a>y</a>` matches
  `<a>x y</a>`, but `<a><b>x</b></a>` doesn't match `<b><a>x</a></b>`.
- Pauses in a row stay separate, and aren't added up. A pause is above 0 and in whole milliseconds.
- A cut or a pause ends a word, even with no space beside it.
- An accented letter is the same however it was typed, even with a branch's or a substitution's mark
  between the letter and its accent. A recording's name is kept as it was typed.
- A name has to be declared before it's used. `and`, `or`, `not`, `is` and `else` can't be names.
- `and` binds more tightly than `or`.
- A line ends at any of Unicode's line breaks, such as a lone CR or a word processor's soft return.
- Every kind of space is alike, including a no-break one. Those at the ends of a row or of a
  recording's name aren't part of it, and nor is a byte-order mark at the start of a line.
- A `#` that doesn't begin a line is an error unless it's escaped, so that no comment gets spoken and
  no words get dropped.
- Branches, tones and parentheses can nest 500 deep. Deeper is an error, and not a crash.
- A word can have one `else` row, which comes last. It's allowed even if no option is left for it.
- A substitution is warned of only if no listener comes to it, and one of its rows isn't blank.
- The tables that `compile` and `play` print leave out marks that change the direction of text.
  `todo` and the JSON keep them, and they count as part of the words.
- If the `--recorded` file lists a phrase twice, its first name is used. One name for two phrases is an
  error, and so is a recording with a cut, or with a pause at either end.
- A recording's name ends at the first colon on its line.
- `--recorded` can be given only once. To use several lists, join them into one file.
- Existing recordings that the script doesn't need aren't listed.
