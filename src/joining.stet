// Joins a listener's steps into one, where an existing recording spans the cuts between them.
//
// spans.stet chooses where. This goes through the steps once, and sorts the listeners by their
// runs. A run is what a listener has come to but hasn't been played yet, so it's empty between
// recordings.

import ./audiences { Audience, Diagram }
import ./catalog { Catalog }
import ./describe
import ./drafting { Cue }
import ./expand { Step }
import ./groups { Groups, add, take_out }
import ./phrase { Piece }
import ./recordings { Recordings }
import ./script { Script }
import ./spans { Turn }

pub fn join(steps: [Step], script: Script, existing: Recordings) -> List<Step> {
  catalog = Catalog.new(existing)
  var diagram = Diagram.new(), turns = List<Turn>()
  possible = diagram.meeting(script.possible())
  for step in steps {
    audience = diagram.both(diagram.meeting(step.when), possible)
    turns.push(Turn { audience, cue: step.cue, cut: step.cut })
  }

  going_on = spans.choose(edit diagram, turns, catalog)
  var joined = List<Step>(), runs = Groups<Piece>()
  runs[[]] = possible
  for at, turn in turns {
    for ended in take_turn(edit diagram, edit runs, turn, going_on[at], catalog) {
      when = if ended.audience == turn.audience {
        steps[at].when
      } else {
        describe.condition_for(edit diagram, ended.audience, possible, script.choices)
      }

      joined.push(Step { when, cue: ended.cue, cut: ended.cut })
    }
  }

  joined
}

// Adds the turn's cue to its listeners' runs, and returns what to play to those who don't go on.
fn take_turn(
  edit diagram: Diagram,
  edit runs: Groups<Piece>,
  turn: Turn,
  going_on: Audience,
  catalog: Catalog,
) -> List<Turn> {
  var ended = List<Turn>()
  for run, group in take_out(edit diagram, edit runs, turn.audience) {
    add(edit diagram, edit runs, drafting.across_cut(run, turn.cue), diagram.both(group, going_on))
    ending = diagram.without(group, going_on)
    if ending is :nobody { continue }
    add(edit diagram, edit runs, [], ending)
    ended.push(Turn { audience: ending, cue: whole_cue(run, turn.cue, catalog), cut: turn.cut })
  }

  ended
}

// The cue that plays the run and then `last` in one go.
fn whole_cue(run: [Piece], last: Cue, catalog: Catalog) -> Cue {
  if run.is_empty() { return last }
  :say(
    catalog.find(drafting.across_cut(run, last)) else panic("only existing recordings span cuts")
  )
}
