// Expands a script's variations between its cuts.
//
// It goes through the script once for all listeners. It sorts them by their drafts, and at a cut
// those become steps of the playback. So the work depends on how many variations there are between
// two cuts, and not on how many listeners there are. Before a cut or a pause that's only for some,
// it also plays the drafts that lookahead.stet finds needn't wait for their own cut.

part expand_proofs

import ./audiences { Audience, Diagram }
import ./describe { Context }
import ./drafting { Drafts }
import ./groups { add, are_known, are_parts_of, is_in, is_in_none, is_only_in, is_regrouping }
import ./lookahead { still_to_play }
import ./markup { Content, Passage }
import ./meaning { after_reading, clips_of, scripted }
import ./phrase { Piece }
import ./planning { Plan, are_taken, heard, steps_at_cut }
import ./script { Script }

pub data NoListeners {}

// How far the listeners have come. `plan` has what they've been played.
type Expansion { diagram: Diagram, context: Context, drafts: Drafts, plan: Plan = Plan {} }
  claim @diagram.knows(@context.possible) and are_known(@diagram, @drafts)
  claim are_parts_of(@diagram, @drafts, @context.possible)
  claim are_taken(@plan.steps, @diagram, @context.possible)

pub fn expand(script: Script) -> Plan {
  claim if succeeds {
    every listener: [Int] {
      if script.allows(listener) {
        heard(result.steps, listener) == scripted(script.passages, listener)
      }
    }
  }

  // Every step is for somebody.
  claim if succeeds {
    every step in result.steps {
      any listener: [Int] { script.allows(listener) and step.when.is_met(listener) }
    }
  }

  claim if fails {
    every listener: [Int] { not script.allows(listener) }
  }

  var expansion = Expansion(script)
  awaiting_words = lookahead.with_words_to_come(edit expansion.diagram, script.passages)
  spec start = expansion.diagram
  for at, passage in script.passages {
    invariant expansion.diagram.extends(start) and expansion.follows(script, at)

    audience = expansion.diagram.meeting(passage.when)
    if passage.is_break() and audience is not :everybody {
      // Those who needn't wait for their own cut are given one here.
      ready = lookahead.ready(edit expansion.diagram, expansion.drafts, awaiting_words[at])
      if ready is not :nobody {
        spec waiting = expansion
        expansion.read(ready, :cut)
        proof may_cut_early(waiting, expansion, ready, script, at)
      }
    }

    spec before = expansion
    expansion.read(audience, passage.content)
    proof moves_on(before, expansion, audience, script, at)
  }

  expansion.play(:everybody)
  take expansion.plan
}

// Everyone begins with an empty draft.
fn Expansion.new(script: Script) -> Expansion {
  claim if succeeds { result.follows(script, 0) }
  claim if fails {
    every listener: [Int] { not script.allows(listener) }
  }

  var diagram = Diagram.new(script.order), drafts = Drafts()
  possible = diagram.meeting(script.possible())
  if possible is :nobody { fail NoListeners {} }

  drafts[[]] = possible
  prove every listener: [Int] {
    if script.allows(listener) {
      is_only_in(diagram, drafts, [], listener)
        and still_to_play([], script.passages, listener) == scripted(script.passages, listener)
    }
  } by {
    lookahead.completes_the_script(script.passages, 0, listener)
  }

  context = Context { possible, choices: script.choices, passages: script.passages }
  Expansion { diagram, context, drafts }
}

// Has the audience read some pieces, or come to a cut.
fn Expansion.read(edit self, audience: Audience, content: Content) {
  proved require @diagram.knows(audience)
  claim @has_read(old self, audience, content)

  if content is :cut { @play(audience) }
  @drafts = advance(edit @diagram, @drafts, audience, content)
}

// Adds the steps that play the audience's drafts.
fn Expansion.play(edit self, audience: Audience) {
  proved require @diagram.knows(audience)
  claim @has_played(old self, audience) and identical(@drafts, old @drafts)

  @plan.add_batch(steps_at_cut(edit @diagram, @drafts, audience, @context))
}

// Returns the drafts as they are once the audience has read the content.
fn advance(
  edit diagram: Diagram,
  take drafts: Drafts,
  audience: Audience,
  content: Content,
) -> Drafts {
  proved require are_known(diagram, drafts), diagram.knows(audience)
  claim is_regrouping(old diagram, old drafts, diagram, result)
  claim every listener: [Int] {
    every own: List<Piece> {
      if is_only_in(old diagram, old drafts, own, listener) {
        has_advanced(diagram, result, own, audience, content, listener)
      }
    }
  }

  var next = Drafts()
  for at, (draft, group) in drafts.into_list() {
    invariant is_regrouping(old diagram, old drafts, diagram, next)
    invariant every listener: [Int] {
      every own: List<Piece> {
        if is_only_in(old diagram, old drafts, own, listener) {
          if (old drafts).position(own) is some(i) and i < at {
            has_advanced(diagram, next, own, audience, content, listener)
          } else {
            is_in_none(diagram, next, listener)
          }
        }
      }
    }

    // A listener is in this group just if this is their draft. Saying so keeps the proof quick.
    prove every listener: [Int] {
      every own: List<Piece> {
        if is_only_in(old diagram, old drafts, own, listener) {
          diagram.includes(group, listener) == (own == draft)
            and (own == draft) == ((old drafts).position(own) == at)
        }
      }
    }

    advance_group(edit diagram, edit next, draft, group, audience, content)
  }

  next
}

// Puts the group among `next`, with a new draft for those of it who are in the audience.
fn advance_group(
  edit diagram: Diagram,
  edit next: Drafts,
  take draft: List<Piece>,
  group: Audience,
  audience: Audience,
  content: Content,
) {
  proved require are_known(diagram, next), diagram.knows(group), diagram.knows(audience)
  claim adds_only(old diagram, old next, diagram, next, group)
  claim every listener: [Int] {
    if (old diagram).includes(group, listener) and is_in_none(old diagram, old next, listener) {
      has_advanced(diagram, next, old draft, audience, content, listener)
    }
  }

  reached = diagram.both(group, audience)
  if reached is :nobody { return add(edit diagram, edit next, draft, group) }

  after = draft_after(draft, content)
  spec kept = after
  add(edit diagram, edit next, after, reached)
  add(edit diagram, edit next, draft, diagram.without(group, audience))

  // Naming the new draft keeps the proof quick.
  prove every listener: [Int] {
    if diagram.includes(reached, listener) and is_in_none(old diagram, old next, listener) {
      is_only_in(diagram, next, kept, listener)
    }
  }
}

fn draft_after(draft: [Piece], content: Content) -> List<Piece> {
  claim result == after_reading(draft, content)

  :say(pieces) = content else return []
  var longer = copy draft
  drafting.extend(edit longer, pieces)
  longer
}
