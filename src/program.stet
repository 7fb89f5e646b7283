// Compiles a script into a recording list and a playback program.

import ./conditions { Choice, Condition }
import ./expand
import ./phrase { Seconds }
import ./recordings { RecordingList, Recordings }
import ./script { Script }

pub type Action = play(recording: Text) | pause(Seconds)

pub data Instruction { when: Condition, action: Action }

// A player goes down the instructions once, and does those whose conditions hold. They say nothing
// about a listener who meets one of `impossible`.
pub data Program {
  choices: List<Choice>,
  impossible: List<Condition>,
  recordings: RecordingList,
  instructions: List<Instruction>,
}

pub fn compile(script: Script, take existing: Recordings) -> Program {
  var recordings = RecordingList.new(existing), instructions = List<Instruction>()
  for step in expand.expand(script) {
    action: Action = match step.cue {
      :say(said) => :play(recordings.add(said))
      :pause(length) => :pause(length)
    }

    instructions.push(Instruction { when: step.when, action })
  }

  Program { choices: script.choices, impossible: script.impossible, recordings, instructions }
}

pub fn Program.actions_for(self, listener: [Int]) -> List<Action> {
  @instructions.filter(each => each.when.holds(listener)).map(each => each.action)
}
