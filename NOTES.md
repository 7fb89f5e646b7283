# Notes

## Open questions about the spec
- **Must every permitted cut be used?** Here it is. Leaving one out can save a take, but it never
  saves a word, and short phrases are likelier to survive the next edit of the script. So an existing
  recording that spans a cut isn't reused.
- **Is a pause also a cut?** Here it isn't. A pause beside a cut is silence that the app plays. A
  pause between two words of a phrase is part of the recording, and the narrator has to keep it.
- **Do capitals and punctuation count as part of the words?** Here they do, since "Ready?" isn't read
  like "Ready." That may cost a recording, but can't put a wrong one in a listener's ear.

## Rules that must always hold
1. Every listener hears exactly the words that the script gives them, in their tones, with the
   script's pauses.
2. Recordings are joined only where the writer allowed a cut.
3. Two phrases share a recording only if their words, tone marks and inner pauses all match. The same
   goes for reusing an existing recording.
4. Nothing is recorded twice: matching phrases share one recording, and an existing one is reused.
5. Nothing is recorded that no possible listener would hear.
6. A recording's name never stands for two different phrases.
