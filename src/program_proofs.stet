// The terms and lemmas behind program.stet's claims.

part of program

spec fn makes(action: Action, recordings: Recordings, cue: Cue) -> Bool {
  match action {
    :play(name) => cue is :say(said) and recordings.get(name) == said
    :pause(length) => cue == :pause(length)
  }
}

// There is a step for each planned one, which makes its cue under its condition.
spec fn follow(steps: [Step], recordings: Recordings, planned: [PlannedStep]) -> Bool {
  steps.size == planned.size and every at, each in steps {
    each.when == planned[at].when and makes(each.action, recordings, planned[at].cue)
  }
}

proof fn followers_sound_alike(
  steps: [Step],
  recordings: Recordings,
  planned: [PlannedStep],
  listener: [Int],
) {
  require follow(steps, recordings, planned)
  claim sound_like(actions_of(steps, listener), recordings, planning.heard(planned, listener))
  claim played(actions_of(steps, listener), recordings) == planning.heard(planned, listener)

  if planned.size > 0 {
    last = planned.size - 1
    followers_sound_alike(steps[..last], recordings, planned[..last], listener)
  }
}

proof fn has_each_phrase(actions: [Action], recordings: Recordings, clips: [Clip], said: Phrase) {
  require sound_like(actions, recordings, clips)
  claim if clips.has(said.sounds()) { is_recorded(said.sounds(), recordings) }
}

proof fn leaves_no_more(first: RecordingList, second: RecordingList, existing: Recordings) {
  require first.existing == existing, second.existing == existing
  require every _, said in first.needed {
    is_recorded(said.sounds(), existing) or is_recorded(said.sounds(), second.needed)
  }

  claim every _, said in first.to_record() {
    any _, other in second.to_record() { other == said }
  }

  left = first.to_record()
  more = second.to_record()
  prove every name, said in existing { first.existing.get(name) == said }
  prove every _, said in left { not is_recorded(said.sounds(), existing) }
  prove every _, said in left { is_recorded(said.sounds(), second.needed) }
  prove every name, said in second.needed {
    more.get(name) == said or is_recorded(said.sounds(), existing)
  }
}
