// Expands a script's variations between its cuts.
//
// It goes through the script once for all listeners. It sorts them by what they've been told since
// their last cut, and at a cut that becomes steps of the playback. So the work depends on how many
// variations there are between two cuts, and not on how many listeners there are.

import ./audiences { Audience, Diagram }
import ./conditions { Choice, Condition }
import ./describe
import ./markup { Passage }
import ./phrase { Phrase, Piece, Seconds, Stretch }
import ./script { Script }

pub type Cue = say(Phrase) | pause(Seconds)

// A listener hears the cues whose conditions hold for them, in order.
pub data Step { when: Condition, cue: Cue }

pub data NoListeners {}

// Listeners, sorted into audiences that don't overlap and aren't empty.
type Groups<T> = Map<List<T>, Audience>

pub fn expand(script: Script) -> List<Step> {
  var diagram = Diagram.new()
  possible = diagram.meeting(script.possible())
  if possible is :nobody { fail NoListeners {} }

  var steps = List<Step>(), drafts = Groups<Piece>()
  drafts[[]] = possible
  for passage in script.passages {
    audience = diagram.meeting(passage.when)
    if passage.content is :cut {
      steps.append(steps_at_cut(edit diagram, drafts, audience, possible, script.choices))
    }

    drafts = advance(edit diagram, drafts, audience, passage)
  }

  steps + steps_at_cut(edit diagram, drafts, :everybody, possible, script.choices)
}

fn add<T: Key + Copy>(
  edit diagram: Diagram,
  edit groups: Groups<T>,
  take key: List<T>,
  audience: Audience,
) {
  if audience is :nobody { return }
  earlier = groups.get(key) else Audience.nobody
  groups.put(key, diagram.either(earlier, audience))
}

// Returns the drafts as they are once `audience` has come to the passage.
fn advance(
  edit diagram: Diagram,
  take drafts: Groups<Piece>,
  audience: Audience,
  passage: Passage,
) -> Groups<Piece> {
  var next = Groups<Piece>()
  for (draft, group) in drafts.into_list() {
    reached = diagram.both(group, audience)
    if reached is :nobody {
      add(edit diagram, edit next, draft, group)
    } else {
      add(edit diagram, edit next, draft_after(draft, passage), reached)
      add(edit diagram, edit next, draft, diagram.without(group, audience))
    }
  }

  next
}

fn draft_after(draft: [Piece], passage: Passage) -> List<Piece> {
  :say(pieces) = passage.content else return []
  var longer = copy draft
  for piece in pieces {
    // Spaces that part nothing are left out, or each way of laying out a script would be a draft.
    if piece is :space and (longer.is_empty() or longer.last() is some(:space)) { continue }
    longer.push(piece)
  }

  longer
}

// The steps that play the drafts of those in `audience`. The opening pauses, the phrases and the
// closing pauses are grouped separately, so that a pause before many phrases is a single step.
fn steps_at_cut(
  edit diagram: Diagram,
  drafts: Groups<Piece>,
  audience: Audience,
  possible: Audience,
  choices: [Choice],
) -> List<Step> {
  var before = Groups<Cue>(), phrases = Groups<Cue>(), after = Groups<Cue>()
  for draft, group in drafts {
    reached = diagram.both(group, audience)
    if reached is :nobody { continue }

    stretch = Stretch.of(draft)
    add(edit diagram, edit before, stretch.before.map(length => :pause(length)), reached)
    if stretch.phrase is some(said) { add(edit diagram, edit phrases, [:say(said)], reached) }
    add(edit diagram, edit after, stretch.after.map(length => :pause(length)), reached)
  }

  steps_for(edit diagram, before, possible, choices)
    + steps_for(edit diagram, phrases, possible, choices)
    + steps_for(edit diagram, after, possible, choices)
}

fn steps_for(
  edit diagram: Diagram,
  groups: Groups<Cue>,
  possible: Audience,
  choices: [Choice],
) -> List<Step> {
  var steps = List<Step>()
  for cues, group in groups {
    if cues.is_empty() { continue }
    when = describe.condition_for(edit diagram, group, possible, choices)
    for cue in cues { steps.push(Step { when, cue }) }
  }

  steps
}
