// Turns the drafts of those who come to a cut into steps of the playback.

import ./audiences { Audience, Diagram }
import ./conditions { Condition }
import ./describe { Context }
import ./drafting { Cue, Drafts, Part, clips, cues_in, scripted_part }
import ./groups {
  Groups, add, are_known, are_parts_of, is_in, is_in_none, is_only_in, is_regrouping,
}
import ./meaning { Clip, clips_of }
import ./phrase { Piece }

// A step of the playback, before its phrase has a recording.
pub data PlannedStep { when: Condition, cue: Cue }

// The steps that play one set of drafts are a batch. A batch's phrases come together, and nobody
// hears two of them.
pub data Plan {
  steps: List<PlannedStep> = [],
  batches: List<Size> = [],  // for each step, the position where its batch begins
}

pub fn Plan.add_batch(edit self, take batch: List<PlannedStep>) {
  start = @steps.size
  @batches.grow_by(batch.size, start)
  @steps.append(batch)
}

pub spec fn heard(steps: [PlannedStep], listener: [Int]) -> [Clip] {
  steps.filter(step => step.when.is_met(listener)).map(step => step.cue.clip())
}

pub proof fn heard_in_turn(first: [PlannedStep], second: [PlannedStep], listener: [Int]) {
  about heard(first + second, listener)
  claim heard(first + second, listener) == heard(first, listener) + heard(second, listener)
}

// Each step is taken by one of the audience.
pub spec fn are_taken(steps: [PlannedStep], diagram: Diagram, audience: Audience) -> Bool {
  every step in steps {
    any listener: [Int] {
      diagram.includes(audience, listener) and step.when.is_met(listener)
    }
  }
}

// The steps that play the drafts of those in `audience`. The opening pauses, the phrases and the
// closing pauses are grouped separately, so that a pause before many phrases is a single step.
pub fn steps_at_cut(
  edit diagram: Diagram,
  drafts: Drafts,
  audience: Audience,
  context: Context,
) -> List<PlannedStep> {
  proved require are_known(diagram, drafts),
    diagram.knows(audience),
    diagram.knows(context.possible)
  proved require are_parts_of(diagram, drafts, context.possible)
  claim diagram.extends(old diagram) and are_taken(result, old diagram, context.possible)
  claim every listener: [Int] {
    every draft: List<Piece> {
      if (old diagram).includes(context.possible, listener)
          and is_only_in(old diagram, drafts, draft, listener) {
        heard(result, listener)
          == if (old diagram).includes(audience, listener) { clips_of(draft) } else { [] }
      }
    }
  }

  opening = regroup(edit diagram, drafts, audience, :opening)
  words = regroup(edit diagram, drafts, audience, :words)
  closing = regroup(edit diagram, drafts, audience, :closing)
  steps_for(edit diagram, opening, context)
    + steps_for(edit diagram, words, context)
    + steps_for(edit diagram, closing, context)
}

// The listener is in just one group, whose cues play these clips.
spec fn is_cued(
  diagram: Diagram,
  groups: Groups<List<Cue>>,
  played: [Clip],
  listener: [Int],
) -> Bool {
  any cues: List<Cue> {
    is_only_in(diagram, groups, cues, listener) and clips(cues) == played
  }
}

// Sorts those in `audience` by one part of their drafts.
fn regroup(
  edit diagram: Diagram,
  drafts: Drafts,
  audience: Audience,
  part: Part,
) -> Groups<List<Cue>> {
  proved require are_known(diagram, drafts), diagram.knows(audience)
  claim is_regrouping(old diagram, drafts, diagram, result)
  claim every listener: [Int] {
    every draft: List<Piece> {
      if is_only_in(old diagram, drafts, draft, listener) {
        if (old diagram).includes(audience, listener) {
          is_cued(diagram, result, scripted_part(draft, part), listener)
        } else {
          is_in_none(diagram, result, listener)
        }
      }
    }
  }

  var sorted = Groups<List<Cue>>()
  for draft, group in drafts {
    invariant is_regrouping(old diagram, drafts, diagram, sorted)
    invariant every listener: [Int] {
      every own: List<Piece> {
        if is_only_in(old diagram, drafts, own, listener) {
          if (old diagram).includes(audience, listener) and not _rest.has(own) {
            is_cued(diagram, sorted, scripted_part(own, part), listener)
          } else {
            is_in_none(diagram, sorted, listener)
          }
        }
      }
    }

    reached = diagram.both(group, audience)
    if reached is :nobody { continue }

    cues = cues_in(draft, part)
    spec kept = cues
    add(edit diagram, edit sorted, cues, reached)

    // Naming the group's cues keeps the proof quick.
    prove every listener: [Int] {
      if is_only_in(old diagram, drafts, draft, listener) and diagram.includes(reached, listener) {
        is_only_in(diagram, sorted, kept, listener)
      }
    }
  }

  sorted
}

fn steps_for(
  edit diagram: Diagram,
  groups: Groups<List<Cue>>,
  context: Context,
) -> List<PlannedStep> {
  proved require are_known(diagram, groups), diagram.knows(context.possible)
  proved require are_parts_of(diagram, groups, context.possible)
  claim diagram.extends(old diagram) and are_taken(result, old diagram, context.possible)
  claim every listener: [Int] {
    if (old diagram).includes(context.possible, listener) {
      (if is_in_none(old diagram, groups, listener) { heard(result, listener) == [] })
        and every cues: List<Cue> {
          if is_only_in(old diagram, groups, cues, listener) {
            heard(result, listener) == clips(cues)
          }
        }
    }
  }

  var steps = List<PlannedStep>()
  for cues, group in groups {
    invariant are_taken(steps, old diagram, context.possible)
    invariant every listener: [Int] {
      if (old diagram).includes(context.possible, listener) {
        (if is_in_none(old diagram, groups, listener) { heard(steps, listener) == [] })
          and every own: List<Cue> {
            if is_only_in(old diagram, groups, own, listener) {
              heard(steps, listener) == if _rest.has(own) { [] } else { clips(own) }
            }
          }
      }
    }

    if cues.is_empty() { continue }
    when = describe.condition_for(edit diagram, group, context)
    prove every listener: [Int] {
      if (old diagram).includes(context.possible, listener) {
        when.is_met(listener) == is_in(old diagram, groups, cues, listener)
      }
    }

    spec member = (old diagram).member(group)
    prove (old diagram).includes(context.possible, member) and when.is_met(member)
    steps.append(steps_when(when, cues))
  }

  steps
}

fn steps_when(when: Condition, cues: [Cue]) -> List<PlannedStep> {
  claim every step in result { step.when == when }
  claim every listener: [Int] {
    heard(result, listener) == if when.is_met(listener) { clips(cues) } else { [] }
  }

  cues.map(cue => PlannedStep { when, cue })
}
