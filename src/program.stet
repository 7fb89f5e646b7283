// Compiles a script into a recording list and a playback program.

part program_proofs

import ./conditions { Choice, Condition }
import ./expand
import ./joining
import ./meaning { Clip, in_one_go, is_joining, is_recorded, scripted }
import ./phrase { Phrase, Seconds }
import ./planning { PlannedStep }
import ./recordings { RecordingList, Recordings, unspoiled }
import ./script { Script }

pub type Action = play(recording: Text) | pause(Seconds)

pub data Step { when: Condition, action: Action }

// A player goes down the steps once, and does those whose conditions hold. They say nothing
// about a listener who meets one of `impossible`.
pub data Program {
  choices: List<Choice>,
  impossible: List<Condition>,
  recordings: RecordingList,
  steps: List<Step>,
}

pub spec fn actions_of(steps: [Step], listener: [Int]) -> [Action] {
  steps.filter(each => each.when.is_met(listener)).map(each => each.action)
}

// What an action plays. `compile` claims that no recording is missing.
spec fn clip_of(action: Action, recordings: Recordings) -> Clip {
  match action {
    :play(name) => if recordings.get(name) is some(said) { said.sounds() } else { [] }
    :pause(length) => [:silence(length)]
  }
}

pub spec fn Program.played_to(self, listener: [Int]) -> [Clip] {
  actions_of(@steps, listener).map(action => clip_of(action, @recordings.needed))
}

// Some listener whom the script allows is played this recording.
pub spec fn is_played(name: Text, steps: [Step], script: Script) -> Bool {
  any listener: [Int] {
    script.allows(listener) and actions_of(steps, listener).has(:play(name))
  }
}

// Each recording that a step plays is among these.
pub spec fn are_listed(steps: [Step], recordings: Recordings) -> Bool {
  every step in steps {
    if step.action is :play(name) { recordings.has(name) }
  }
}

// With `span`, an existing recording may stand for several phrases in a row. `retakes` names
// those of the takes that are spoiled, and so aren't existing recordings.
pub fn compile(
  script: Script,
  take takes: Recordings,
  span: Bool = false,
  retakes: Set<Text> = Set(),
) -> Program {
  // Each listener whom the script allows is played what it says to them, and nothing else. With
  // `span`, an existing recording may stand for a run of that.
  claim if succeeds {
    every listener: [Int] {
      if script.allows(listener) {
        if span {
          is_joining(
            result.played_to(listener),
            scripted(script.passages, listener),
            result.recordings.existing,
          )
        } else {
          result.played_to(listener) == scripted(script.passages, listener)
        }
      }
    }
  }

  // Every name that's played is in the list.
  claim if succeeds { are_listed(result.steps, result.recordings.needed) }

  // Nothing is listed that nobody is played.
  claim if succeeds {
    every name, _ in result.recordings.needed { is_played(name, result.steps, script) }
  }

  // A spoiled take is never reused: if it's listed, it's to be recorded.
  claim if succeeds {
    every name, said in result.recordings.needed {
      if retakes.has(name) { result.recordings.to_record().get(name) == said }
    }
  }

  // Spoiled or not, a take's name keeps its phrase, and its phrase gets no new name.
  claim if succeeds {
    every name, said in result.recordings.needed {
      every other, words in old takes {
        if other == name or words == said { (old takes).get(name) == said }
      }
    }
  }

  claim if succeeds {
    identical(result.recordings.existing, unspoiled(old takes, retakes))
  }

  claim if succeeds {
    result.choices == script.choices and result.impossible == script.impossible
  }

  claim if fails {
    every listener: [Int] { not script.allows(listener) }
  }

  plan = expand.expand(script)
  var recordings = RecordingList.new(takes, retakes)
  planned = if span { joining.join(plan, script, recordings.existing) } else { take plan.steps }
  spec kept = planned
  steps = give_recordings(planned, edit recordings)
  compiled = Program { choices: script.choices, impossible: script.impossible, recordings, steps }
  proof plays_its_plan(compiled, kept, script)
  compiled
}

// Returns a step for each planned one, and adds their phrases to the list.
fn give_recordings(take planned: List<PlannedStep>, edit recordings: RecordingList) -> List<Step> {
  proved require recordings.needed.is_empty()
  claim carry_out(result, recordings.needed, old planned)
  claim identical(recordings.existing, old recordings.existing)
  claim identical(recordings.spoiled, old recordings.spoiled)

  var steps = List<Step>()
  for at, step in take planned {
    invariant carry_out(steps, recordings.needed, (old planned)[..at])

    action: Action = match step.cue {
      :say(said) => :play(recordings.add(said))
      :pause(length) => :pause(length)
    }

    steps.push(Step { when: step.when, action })
  }

  steps
}

// Each listener hears the same words, tones and pauses, whichever takes are spoiled.
pub proof fn retakes_change_no_sound(
  script: Script,
  takes: Recordings,
  span: Bool,
  retakes: Set<Text>,
  listener: [Int],
) {
  require script.allows(listener)
  claim if compile(script, takes, span, retakes) returns compiled {
    in_one_go(compiled.played_to(listener)) == in_one_go(scripted(script.passages, listener))
  }

  if span and compile(script, takes, span, retakes) returns compiled {
    clips = scripted(script.passages, listener)
    meaning.joining_sounds_the_same(
      compiled.played_to(listener),
      clips,
      compiled.recordings.existing,
    )
  }
}

// All that's left to record with `span` would be recorded without it too.
pub proof fn span_costs_no_take(script: Script, takes: Recordings, retakes: Set<Text>) {
  claim if compile(script, takes, true, retakes) returns spanned
      and compile(script, takes, false, retakes) returns plain {
    every _, said in spanned.recordings.to_record() {
      any _, other in plain.recordings.to_record() { other == said }
    }
  }

  if compile(script, takes, true, retakes) returns spanned
      and compile(script, takes, false, retakes) returns plain {
    needs_no_more(spanned, plain, script)
    leaves_no_more(spanned.recordings, plain.recordings, spanned.recordings.existing)
  }
}

pub fn Program.actions_for(self, listener: [Int]) -> List<Action> {
  claim result == actions_of(@steps, listener)

  @steps.filter(each => each.when.holds(listener)).map(each => each.action)
}
