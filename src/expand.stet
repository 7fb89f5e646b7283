// Expands a script's variations between its cuts.
//
// It goes through the script once for all listeners. It sorts them by their drafts, and at a cut
// those become steps of the playback. So the work depends on how many variations there are between
// two cuts, and not on how many listeners there are. Before a cut or a pause that's only for some,
// it also plays the drafts that lookahead.stet finds needn't wait for their own cut.

import ./audiences { Audience, Diagram }
import ./describe { Context }
import ./drafting { Drafts }
import ./groups { add, are_known, are_parts_of, is_in, is_in_none, is_only_in }
import ./lookahead { still_to_play }
import ./markup { Passage }
import ./meaning { after_reading, clips_of, scripted }
import ./phrase { Piece }
import ./planning { Plan, PlannedStep, are_taken, heard, steps_at_cut }
import ./script { Script }

pub data NoListeners {}

pub fn expand(script: Script) -> Plan {
  claim if succeeds {
    every listener: [Int] {
      if script.allows(listener) {
        heard(result.steps, listener) == scripted(script.passages, listener)
      }
    }
  }

  // Every step is for somebody.
  claim if succeeds {
    every step in result.steps {
      any listener: [Int] { script.allows(listener) and step.when.is_met(listener) }
    }
  }

  claim if fails {
    every listener: [Int] { not script.allows(listener) }
  }

  var diagram = Diagram.new(script.order)
  possible = diagram.meeting(script.possible())
  if possible is :nobody { fail NoListeners {} }

  context = Context { possible, choices: script.choices, passages: script.passages }
  awaiting_words = lookahead.with_words_to_come(edit diagram, script.passages)
  var plan = Plan {}, drafts = Drafts()
  drafts[[]] = possible
  prove every listener: [Int] {
    if script.allows(listener) {
      is_only_in(diagram, drafts, [], listener)
        and still_to_play([], script.passages, listener) == scripted(script.passages, listener)
    }
  } by {
    lookahead.completes_the_script(script.passages, 0, listener)
  }

  spec start = diagram
  for at, passage in script.passages {
    invariant diagram.extends(start) and diagram.knows(possible) and are_known(diagram, drafts)
    invariant are_parts_of(diagram, drafts, possible) and are_taken(plan.steps, diagram, possible)
    invariant every listener: [Int] {
      diagram.includes(possible, listener) == script.allows(listener)
    }

    invariant every listener: [Int] {
      if script.allows(listener) {
        is_on_track(diagram, drafts, plan.steps, script.passages, at, listener)
      }
    }

    audience = diagram.meeting(passage.when)
    if passage.is_break() and audience is not :everybody {
      play_early(edit diagram, edit drafts, edit plan, at, awaiting_words[at], context)
    }

    read_passage(edit diagram, edit drafts, edit plan, at, audience, context)
  }

  plan.add_batch(steps_at_cut(edit diagram, drafts, :everybody, context))
  plan
}

// The steps so far, the listener's draft and the passages from `at` on make up their whole script.
spec fn is_on_track(
  diagram: Diagram,
  drafts: Drafts,
  steps: [PlannedStep],
  passages: [Passage],
  at: Int,
  listener: [Int],
) -> Bool {
  0 <= at <= passages.size and any draft: List<Piece> {
    is_only_in(diagram, drafts, draft, listener)
      and heard(steps, listener) + still_to_play(draft, passages[at..], listener)
        == scripted(passages, listener)
  }
}

// Plays the drafts that needn't wait, as if there were a cut for them before the passage at `at`.
fn play_early(
  edit diagram: Diagram,
  edit drafts: Drafts,
  edit plan: Plan,
  at: Size,
  awaiting_words: Audience,
  context: Context,
) {
  proved require at < context.passages.size,
    diagram.knows(context.possible),
    are_known(diagram, drafts)
  proved require are_parts_of(diagram, drafts, context.possible),
    are_taken(plan.steps, diagram, context.possible)
  proved require lookahead.has_all_awaiting_words(diagram, awaiting_words, context.passages[at..])
  claim diagram.extends(old diagram) and are_known(diagram, drafts)
  claim are_parts_of(diagram, drafts, context.possible)
    and are_taken(plan.steps, diagram, context.possible)
  claim every listener: [Int] {
    if (old diagram).includes(context.possible, listener)
        and is_on_track(old diagram, old drafts, old plan.steps, context.passages, at, listener) {
      is_on_track(diagram, drafts, plan.steps, context.passages, at, listener)
    }
  }

  ready = lookahead.ready(edit diagram, drafts, awaiting_words)
  if ready is :nobody { return }

  prove every listener: [Int] {
    every own: List<Piece> {
      if is_only_in(old diagram, drafts, own, listener) and diagram.includes(ready, listener) {
        still_to_play(own, context.passages[at..], listener)
          == clips_of(own) + still_to_play([], context.passages[at..], listener)
      }
    }
  } by {
    lookahead.need_not_wait(own, context.passages[at..], listener)
  }

  plan.add_batch(steps_at_cut(edit diagram, drafts, ready, context))
  drafts = advance(edit diagram, drafts, ready, Passage { ..context.passages[at], content: :cut })
}

// Brings `audience` to the passage at `at`, and plays their drafts if it's a cut.
fn read_passage(
  edit diagram: Diagram,
  edit drafts: Drafts,
  edit plan: Plan,
  at: Size,
  audience: Audience,
  context: Context,
) {
  proved require at < context.passages.size,
    diagram.knows(context.possible),
    are_known(diagram, drafts)
  proved require are_parts_of(diagram, drafts, context.possible),
    are_taken(plan.steps, diagram, context.possible)
  proved require diagram.knows(audience),
    every listener: [Int] {
      diagram.includes(audience, listener) == context.passages[at].when.is_met(listener)
    }

  claim diagram.extends(old diagram) and are_known(diagram, drafts)
  claim are_parts_of(diagram, drafts, context.possible)
    and are_taken(plan.steps, diagram, context.possible)
  claim every listener: [Int] {
    if (old diagram).includes(context.possible, listener)
        and is_on_track(old diagram, old drafts, old plan.steps, context.passages, at, listener) {
      is_on_track(diagram, drafts, plan.steps, context.passages, at + 1, listener)
    }
  }

  passage = context.passages[at]
  if passage.content is :cut {
    plan.add_batch(steps_at_cut(edit diagram, drafts, audience, context))
  }

  drafts = advance(edit diagram, drafts, audience, passage)
}

// This takes a proof's list, which may be too long to be a key.
spec fn has_draft(diagram: Diagram, drafts: Drafts, draft: [Piece], listener: [Int]) -> Bool {
  any key: List<Piece> { key == draft and is_only_in(diagram, drafts, key, listener) }
}

// Returns the drafts as they are once `audience` has come to the passage.
fn advance(
  edit diagram: Diagram,
  take drafts: Drafts,
  audience: Audience,
  passage: Passage,
) -> Drafts {
  proved require are_known(diagram, drafts), diagram.knows(audience)
  claim diagram.extends(old diagram) and are_known(diagram, result)
  claim every whole: Audience {
    if (old diagram).knows(whole) and are_parts_of(old diagram, old drafts, whole) {
      are_parts_of(diagram, result, whole)
    }
  }

  claim every listener: [Int] {
    every draft: List<Piece> {
      if is_only_in(old diagram, old drafts, draft, listener) {
        if (old diagram).includes(audience, listener) {
          has_draft(diagram, result, after_reading(draft, passage), listener)
        } else {
          is_only_in(diagram, result, draft, listener)
        }
      }
    }
  }

  var next = Drafts()
  for at, (draft, group) in drafts.into_list() {
    invariant diagram.extends(old diagram) and are_known(diagram, next)

    // Sorting the listeners again brings in nobody new, and leaves no group empty.
    invariant every whole: Audience {
      if (old diagram).knows(whole) and are_parts_of(old diagram, old drafts, whole) {
        are_parts_of(diagram, next, whole)
      }
    }

    invariant every listener: [Int] {
      every own: List<Piece> {
        if is_only_in(old diagram, old drafts, own, listener) {
          if not ((old drafts).position(own) is some(i) and i < at) {
            is_in_none(diagram, next, listener)
          } else if (old diagram).includes(audience, listener) {
            has_draft(diagram, next, after_reading(own, passage), listener)
          } else {
            is_only_in(diagram, next, own, listener)
          }
        }
      }
    }

    // A listener is in this group just if this is their draft. Saying so keeps the proof quick.
    prove every listener: [Int] {
      every own: List<Piece> {
        if is_only_in(old diagram, old drafts, own, listener) {
          diagram.includes(group, listener) == (own == draft)
            and (own == draft) == ((old drafts).position(own) == at)
        }
      }
    }

    advance_group(edit diagram, edit next, draft, group, audience, passage)
  }

  next
}

// Puts the group among `next`, with a new draft for those of it who are in `audience`.
fn advance_group(
  edit diagram: Diagram,
  edit next: Drafts,
  take draft: List<Piece>,
  group: Audience,
  audience: Audience,
  passage: Passage,
) {
  proved require are_known(diagram, next), diagram.knows(group), diagram.knows(audience)
  claim diagram.extends(old diagram) and are_known(diagram, next)
  claim every whole: Audience {
    if (old diagram).knows(whole)
        and are_parts_of(old diagram, old next, whole)
        and (old diagram).is_within(group, whole) {
      are_parts_of(diagram, next, whole)
    }
  }

  claim every listener: [Int] {
    if not (old diagram).includes(group, listener) {
      every key: List<Piece> {
        is_in(diagram, next, key, listener) == is_in(old diagram, old next, key, listener)
      }
    } else if is_in_none(old diagram, old next, listener) {
      if (old diagram).includes(audience, listener) {
        has_draft(diagram, next, after_reading(old draft, passage), listener)
      } else {
        is_only_in(diagram, next, old draft, listener)
      }
    }
  }

  reached = diagram.both(group, audience)
  if reached is :nobody { return add(edit diagram, edit next, draft, group) }
  add(edit diagram, edit next, draft_after(draft, passage), reached)
  add(edit diagram, edit next, draft, diagram.without(group, audience))
}

fn draft_after(draft: [Piece], passage: Passage) -> List<Piece> {
  claim result == after_reading(draft, passage)

  :say(pieces) = passage.content else return []
  var longer = copy draft
  drafting.extend(edit longer, pieces)
  longer
}
