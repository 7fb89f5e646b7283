// Lemmas about meaning.stet's terms, for the proofs of `--span`.

part of meaning

// Joining loses, adds and moves no sound.
pub proof fn joining_sounds_the_same(played: [Clip], clips: [Clip], existing: Recordings) {
  require is_joining(played, clips, existing)
  claim in_one_go(played) == in_one_go(clips)

  if played.size > 0 {
    earlier = played[..played.size - 1]
    prove every start in 0..clips.size {
      if is_joining(earlier, clips[..start], existing) {
        in_one_go(clips) == spaced(in_one_go(earlier), in_one_go(clips[start..]))
      }
    } by {
      joining_sounds_the_same(earlier, clips[..start], existing)
      in_two_goes(clips, start)
    }
  }
}

proof fn in_two_goes(clips: [Clip], at: Int) {
  require 0 <= at <= clips.size
  claim in_one_go(clips) == spaced(in_one_go(clips[..at]), in_one_go(clips[at..]))

  if at < clips.size { in_two_goes(clips[..clips.size - 1], at) }
}

pub proof fn joining_needs_nothing_new(played: [Clip], clips: [Clip], existing: Recordings) {
  require is_joining(played, clips, existing)
  claim every clip in played { clips.has(clip) or is_recorded(clip, existing) }

  if played.size > 0 {
    earlier = played[..played.size - 1]
    prove every start in 0..clips.size {
      if is_joining(earlier, clips[..start], existing) {
        every clip in earlier { clips.has(clip) or is_recorded(clip, existing) }
      }
    } by {
      joining_needs_nothing_new(earlier, clips[..start], existing)
    }
  }
}
