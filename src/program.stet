// Compiles a script into a recording list and a playback program.

part program_proofs

import ./conditions { Choice, Condition }
import ./drafting { Cue }
import ./expand
import ./joining
import ./meaning { Clip, is_joining, is_recorded }
import ./phrase { Phrase, Seconds }
import ./planning { PlannedStep }
import ./recordings { RecordingList, Recordings, unspoiled }
import ./script { Script }

pub type Action = play(recording: Text) | pause(Seconds)

pub data Step { when: Condition, action: Action }

// A player goes down the steps once, and does those whose conditions hold. They say nothing
// about a listener who meets one of `impossible`.
pub data Program {
  choices: List<Choice>,
  impossible: List<Condition>,
  recordings: RecordingList,
  steps: List<Step>,
}

pub spec fn actions_of(steps: [Step], listener: [Int]) -> [Action] {
  steps.filter(each => each.when.is_met(listener)).map(each => each.action)
}

// Doing the actions with these recordings plays just these clips.
pub spec fn sound_like(actions: [Action], recordings: Recordings, clips: [Clip]) -> Bool {
  actions.size == clips.size
    and every at, action in actions { plays(action, recordings, clips[at]) }
}

spec fn plays(action: Action, recordings: Recordings, clip: Clip) -> Bool {
  match action {
    :play(name) => recordings.get(name) is some(said) and clip == said.sounds()
    :pause(length) => clip == [:silence(length)]
  }
}

// The clips that the actions play. One whose recording is missing plays an empty clip.
pub spec fn played(actions: [Action], recordings: Recordings) -> [Clip] {
  actions.map(action => clip_of(action, recordings))
}

spec fn clip_of(action: Action, recordings: Recordings) -> Clip {
  match action {
    :play(name) => if recordings.get(name) is some(said) { said.sounds() } else { [] }
    :pause(length) => [:silence(length)]
  }
}

// Some listener whom the script allows is played this recording.
pub spec fn is_played(name: Text, steps: [Step], script: Script) -> Bool {
  any listener: [Int] {
    script.allows(listener) and actions_of(steps, listener).has(:play(name))
  }
}

// With `span`, an existing recording may stand for several phrases in a row. `retakes` names
// those of the takes that are spoiled, and so aren't existing recordings.
pub fn compile(
  script: Script,
  take takes: Recordings,
  span: Bool = false,
  retakes: Set<Text> = Set(),
) -> Program {
  // Each listener whom the script allows is played what it says to them, and nothing else.
  claim if succeeds and not span {
    every listener: [Int] {
      if script.allows(listener) {
        sound_like(
          actions_of(result.steps, listener),
          result.recordings.needed,
          meaning.scripted(script.passages, listener),
        )
      }
    }
  }

  // With `span` they're played the same, but an existing recording may stand for a run of it.
  claim if succeeds and span {
    every listener: [Int] {
      if script.allows(listener) {
        is_joining(
          played(actions_of(result.steps, listener), result.recordings.needed),
          meaning.scripted(script.passages, listener),
          result.recordings.existing,
        )
      }
    }
  }

  // Nothing is listed that nobody is played.
  claim if succeeds {
    every name, _ in result.recordings.needed { is_played(name, result.steps, script) }
  }

  // A spoiled take is never reused: if it's listed, it's to be recorded.
  claim if succeeds {
    every name, said in result.recordings.needed {
      if retakes.has(name) { result.recordings.to_record().get(name) == said }
    }
  }

  // Spoiled or not, a take's name keeps its phrase, and its phrase gets no new name.
  claim if succeeds {
    every name, said in result.recordings.needed {
      every other, words in old takes {
        if other == name or words == said { (old takes).get(name) == said }
      }
    }
  }

  claim if succeeds {
    identical(result.recordings.existing, unspoiled(old takes, retakes))
  }

  claim if succeeds {
    result.choices == script.choices and result.impossible == script.impossible
  }

  claim if fails {
    every listener: [Int] { not script.allows(listener) }
  }

  plan = expand.expand(script)
  var recordings = RecordingList.new(takes, retakes)
  planned = if span { joining.join(plan, script, recordings.existing) } else { take plan.steps }
  prove every listener: [Int] {
    if span and script.allows(listener) {
      is_joining(
        planning.heard(planned, listener),
        meaning.scripted(script.passages, listener),
        recordings.existing,
      )
    }
  }

  prove every step in planned {
    any listener: [Int] { script.allows(listener) and step.when.is_met(listener) }
  }

  var steps = List<Step>()
  for at, step in planned {
    invariant follow(steps, recordings.needed, planned[..at])
    invariant every name, _ in recordings.needed { is_played(name, steps, script) }

    action: Action = match step.cue {
      :say(said) => :play(recordings.add(said))
      :pause(length) => :pause(length)
    }

    steps.push(Step { when: step.when, action })
  }

  prove every listener: [Int] {
    sound_like(actions_of(steps, listener), recordings.needed, planning.heard(planned, listener))
      and played(actions_of(steps, listener), recordings.needed)
        == planning.heard(planned, listener)
  } by {
    followers_sound_alike(steps, recordings.needed, planned, listener)
  }

  Program { choices: script.choices, impossible: script.impossible, recordings, steps }
}

// Each listener hears the same words, tones and pauses, whichever takes are spoiled.
pub proof fn retakes_change_no_sound(
  script: Script,
  takes: Recordings,
  span: Bool,
  retakes: Set<Text>,
  listener: [Int],
) {
  require script.allows(listener)
  claim if compile(script, takes, span, retakes) returns compiled {
    meaning.in_one_go(played(actions_of(compiled.steps, listener), compiled.recordings.needed))
      == meaning.in_one_go(meaning.scripted(script.passages, listener))
  }

  if compile(script, takes, span, retakes) returns compiled {
    heard = played(actions_of(compiled.steps, listener), compiled.recordings.needed)
    clips = meaning.scripted(script.passages, listener)
    if span {
      meaning.joining_sounds_the_same(heard, clips, compiled.recordings.existing)
    }
  }
}

// All that's left to record with `span` would be recorded without it too.
pub proof fn span_costs_no_take(script: Script, takes: Recordings, retakes: Set<Text>) {
  claim if compile(script, takes, true, retakes) returns spanned
      and compile(script, takes, false, retakes) returns plain {
    every _, said in spanned.recordings.to_record() {
      any _, other in plain.recordings.to_record() { other == said }
    }
  }

  if compile(script, takes, true, retakes) returns spanned
      and compile(script, takes, false, retakes) returns plain {
    existing = spanned.recordings.existing
    prove every name, said in spanned.recordings.needed {
      every listener: [Int] {
        if script.allows(listener) and actions_of(spanned.steps, listener).has(:play(name)) {
          is_recorded(said.sounds(), existing)
            or is_recorded(said.sounds(), plain.recordings.needed)
        }
      }
    } by {
      heard = played(actions_of(spanned.steps, listener), spanned.recordings.needed)
      clips = meaning.scripted(script.passages, listener)
      meaning.joining_needs_nothing_new(heard, clips, existing)
      has_each_phrase(actions_of(plain.steps, listener), plain.recordings.needed, clips, said)
    }

    prove every _, said in spanned.recordings.needed {
      is_recorded(said.sounds(), existing) or is_recorded(said.sounds(), plain.recordings.needed)
    }

    leaves_no_more(spanned.recordings, plain.recordings, existing)
  }
}

pub fn Program.actions_for(self, listener: [Int]) -> List<Action> {
  claim result == actions_of(@steps, listener)

  @steps.filter(each => each.when.holds(listener)).map(each => each.action)
}
