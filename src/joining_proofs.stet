// The terms and lemmas behind joining.stet's claims.

part of joining

// Some of the clips have been played, and the rest of them are the run.
spec fn is_partway(played: [Clip], run: [Sound], clips: [Clip], existing: Recordings) -> Bool {
  if run.size == 0 { return is_joining(played, clips, existing) }
  any start in 0..clips.size {
    run == in_one_go(clips[start..]) and is_joining(played, clips[..start], existing)
  }
}

spec fn has_heard(
  diagram: Diagram,
  runs: Runs,
  played: [Clip],
  clips: [Clip],
  existing: Recordings,
  listener: [Int],
) -> Bool {
  any run: List<Piece> {
    is_only_in(diagram, runs, run, listener) and is_partway(played, sounds_of(run), clips, existing)
  }
}

// The clip has been added to the listener's earlier run, which has then been kept or played.
spec fn has_taken(
  diagram: Diagram,
  runs: Runs,
  played: [Clip],
  earlier: [Sound],
  clip: [Sound],
  existing: Recordings,
  listener: [Int],
) -> Bool {
  any run: List<Piece> {
    is_only_in(diagram, runs, run, listener)
      and is_move(earlier, clip, played, sounds_of(run), existing)
  }
}

spec fn is_move(
  earlier: [Sound],
  clip: [Sound],
  played: [Clip],
  run: [Sound],
  existing: Recordings,
) -> Bool {
  whole = spaced(earlier, clip)
  if played.size == 0 { return run == whole }
  played.size == 1
    and played[0] == whole
    and run.size == 0
    and (earlier.size == 0 or is_recorded(whole, existing))
}

proof fn stays_partway(
  played: [Clip],
  earlier: [Sound],
  clips: [Clip],
  clip: Clip,
  more: [Clip],
  run: [Sound],
  existing: Recordings,
) {
  require is_partway(played, earlier, clips, existing),
    is_move(earlier, clip, more, run, existing),
    clip.size > 0
  claim is_partway(played + more, run, clips + [clip], existing)
}

// The listener had the run `own` before the step, and is played `more` for it.
spec fn has_passed(
  diagram: Diagram,
  runs: Runs,
  more: [PlannedStep],
  own: List<Piece>,
  step: PlannedStep,
  existing: Recordings,
  listener: [Int],
) -> Bool {
  if step.when.is_met(listener) {
    has_taken(
      diagram,
      runs,
      heard(more, listener),
      sounds_of(own),
      step.cue.clip(),
      existing,
      listener,
    )
  } else {
    is_only_in(diagram, runs, own, listener) and heard(more, listener) == []
  }
}

proof fn keeps_up(
  before: Diagram,
  earlier: Runs,
  diagram: Diagram,
  runs: Runs,
  joined: [PlannedStep],
  more: [PlannedStep],
  steps: [PlannedStep],
  at: Int,
  existing: Recordings,
  listener: [Int],
) {
  require 0 <= at < steps.size
  require has_heard(
    before,
    earlier,
    heard(joined, listener),
    heard(steps[..at], listener),
    existing,
    listener,
  )
  require every own: List<Piece> {
    if is_only_in(before, earlier, own, listener) {
      has_passed(diagram, runs, more, own, steps[at], existing, listener)
    }
  }

  claim has_heard(
    diagram,
    runs,
    heard(joined + more, listener),
    heard(steps[..at + 1], listener),
    existing,
    listener,
  )

  played = heard(joined, listener)
  clips = heard(steps[..at], listener)
  clip = steps[at].cue.clip()
  if steps[at].when.is_met(listener) {
    prove heard(steps[..at + 1], listener) == clips + [clip]
    prove every own: List<Piece> {
      every run: List<Piece> {
        if is_partway(played, sounds_of(own), clips, existing)
            and is_move(sounds_of(own), clip, heard(more, listener), sounds_of(run), existing) {
          is_partway(played + heard(more, listener), sounds_of(run), clips + [clip], existing)
        }
      }
    } by {
      stays_partway(
        played,
        sounds_of(own),
        clips,
        clip,
        heard(more, listener),
        sounds_of(run),
        existing,
      )
    }
  }
}
