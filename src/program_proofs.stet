// The terms and lemmas behind program.stet's claims.

part of program

// There is a step for each planned one, which plays its cue under its condition. The recordings are
// just those that the steps play.
spec fn carry_out(steps: [Step], recordings: Recordings, planned: [PlannedStep]) -> Bool {
  are_alike(steps, recordings, planned)
    and are_listed(steps, recordings)
    and every name, _ in recordings {
      any step in steps { step.action == :play(name) }
    }
}

spec fn are_alike(steps: [Step], recordings: Recordings, planned: [PlannedStep]) -> Bool {
  steps.size == planned.size and every at, step in steps {
    step.when == planned[at].when and clip_of(step.action, recordings) == planned[at].cue.clip()
  }
}

proof fn plays_its_plan(program: Program, planned: [PlannedStep], script: Script) {
  require carry_out(program.steps, program.recordings.needed, planned)
  require every step in planned {
    any listener: [Int] { script.allows(listener) and step.when.is_met(listener) }
  }

  claim every name, _ in program.recordings.needed { is_played(name, program.steps, script) }
  claim every listener: [Int] {
    program.played_to(listener) == planning.heard(planned, listener)
  } by {
    are_heard_alike(program.steps, program.recordings.needed, planned, listener)
  }
}

proof fn are_heard_alike(
  steps: [Step],
  recordings: Recordings,
  planned: [PlannedStep],
  listener: [Int],
) {
  require are_alike(steps, recordings, planned)
  claim actions_of(steps, listener).map(action => clip_of(action, recordings))
    == planning.heard(planned, listener)

  if steps.size > 0 {
    last = steps.size - 1
    are_heard_alike(steps[..last], recordings, planned[..last], listener)
  }
}

// What a program that joins another's clips needs, but for existing recordings, the other does too.
proof fn needs_no_more(spanned: Program, plain: Program, script: Script) {
  spec existing = spanned.recordings.existing

  require every name, _ in spanned.recordings.needed { is_played(name, spanned.steps, script) }
  require every listener: [Int] {
    if script.allows(listener) {
      is_joining(spanned.played_to(listener), plain.played_to(listener), existing)
    }
  }

  claim every _, said in spanned.recordings.needed {
    is_recorded(said.sounds(), existing) or is_recorded(said.sounds(), plain.recordings.needed)
  }

  prove every name, said in spanned.recordings.needed {
    every listener: [Int] {
      if script.allows(listener) and actions_of(spanned.steps, listener).has(:play(name)) {
        is_recorded(said.sounds(), existing) or is_recorded(said.sounds(), plain.recordings.needed)
      }
    }
  } by {
    meaning.joining_needs_nothing_new(
      spanned.played_to(listener),
      plain.played_to(listener),
      existing,
    )
    lists_each_phrase(plain, said, listener)
  }
}

proof fn lists_each_phrase(program: Program, said: Phrase, listener: [Int]) {
  claim if program.played_to(listener).has(said.sounds()) {
    is_recorded(said.sounds(), program.recordings.needed)
  }
}

proof fn leaves_no_more(first: RecordingList, second: RecordingList, existing: Recordings) {
  require first.existing == existing, second.existing == existing
  require every _, said in first.needed {
    is_recorded(said.sounds(), existing) or is_recorded(said.sounds(), second.needed)
  }

  claim every _, said in first.to_record() {
    any _, other in second.to_record() { other == said }
  }

  left = first.to_record()
  more = second.to_record()
  prove every name, said in existing { first.existing.get(name) == said }
  prove every _, said in left { not is_recorded(said.sounds(), existing) }
  prove every _, said in left { is_recorded(said.sounds(), second.needed) }
  prove every name, said in second.needed {
    more.get(name) == said or is_recorded(said.sounds(), existing)
  }
}
