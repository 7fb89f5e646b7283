// Chooses which runs of each listener's phrases are played from one existing recording.
//
// It goes through the steps backward, and finds the best way to play the rest from each one. A
// way's whole cost can depend on every choice. So it keeps just what a step adds to the cost of
// those after it, which depends on distant choices only where a chain of overlapping recordings
// reaches them.

import ./audiences { Audience, Diagram }
import ./catalog { Catalog }
import ./drafting { Cue }
import ./groups { Groups, add, take_out }
import ./phrase { Piece }

// A planned step, with the possible listeners who take it in place of its condition.
pub data ResolvedStep { audience: Audience, cue: Cue, batch: Size }

// Fewer plays of new recordings is better, and then fewer plays of any.
data Cost { new_plays: Int = 0, plays: Int = 0 }

Cost is Ordered

// A way to start at some step: play up to the step at `end` in one go, and the rest in the best
// way. That costs `extra` more than the best way to play just what's after the first step.
data Way { end: Int, extra: Cost }

// Listeners, by their best way.
type Ways = Groups<Way>

// For each step, returns those of its audience whose recording goes on into their next step.
pub fn choose(edit diagram: Diagram, steps: [ResolvedStep], catalog: Catalog) -> List<Audience> {
  claim diagram.extends(old diagram)

  var best = List.filled(steps.size, Ways())
  for start in reverse 0..steps.size {
    best[start] = best_ways(edit diagram, steps, start, best, catalog)
  }

  var going_on = List<Audience>(), ending = List.filled(steps.size, Audience.nobody)
  var midway = Audience.nobody
  for at, step in steps {
    for way, group in best[at] {
      ending[way.end] = diagram.either(ending[way.end], diagram.without(group, midway))
    }

    going_on.push(diagram.without(step.audience, ending[at]))
    midway = diagram.either(diagram.without(midway, step.audience), going_on[at])
  }

  going_on
}

// `later` has the best ways for the steps after `start`.
fn best_ways(
  edit diagram: Diagram,
  steps: [ResolvedStep],
  start: Int,
  later: [Ways],
  catalog: Catalog,
) -> Ways {
  claim diagram.extends(old diagram)

  first = steps[start]
  var best = Ways()
  best[Way { end: start, extra: cost_alone(first.cue, catalog) }] = first.audience
  :say(said) = first.cue else return best
  if not catalog.goes_on_from(said.pieces) { return best }

  // Those whose run is the start of a recording, by that run and by its extra cost were it a whole
  // one.
  var runs = Groups<(List<Piece>, Cost)>()
  runs[(said.pieces, Cost { plays: 1 })] = first.audience

  // The phrase's other variations come next. They're for other listeners, and can be thousands.
  after = start
    + steps[start..].partition_point(step => step.batch == first.batch and step.cue is :say(_))
  for end in after..steps.size {
    if runs.is_empty() { break }
    for (draft, so_far), group in take_out(edit diagram, edit runs, steps[end].audience) {
      longer = drafting.across_cut(draft, steps[end].cue)
      is_whole = catalog.find(longer) is not none
      is_start = catalog.goes_on_from(longer)
      if not (is_whole or is_start) { continue }

      // Covering this step too saves what it would have added.
      for saved, savers in later[end] {
        reached = diagram.both(group, savers)
        extra = so_far.minus(saved.extra)
        if is_whole { offer(edit diagram, edit best, Way { end, extra }, reached) }
        if is_start { add(edit diagram, edit runs, (longer, extra), reached) }
      }
    }
  }

  best
}

fn cost_alone(cue: Cue, catalog: Catalog) -> Cost {
  :say(said) = cue else return Cost {}
  Cost { new_plays: if catalog.find(said.pieces) is none { 1 } else { 0 }, plays: 1 }
}

fn Cost.minus(self, other: Cost) -> Cost {
  Cost { new_plays: @new_plays - other.new_plays, plays: @plays - other.plays }
}

// Gives the way to those of `audience` who have no cheaper one. It wins a tie, since it covers more
// phrases than any that they were offered before.
fn offer(edit diagram: Diagram, edit best: Ways, way: Way, audience: Audience) {
  claim diagram.extends(old diagram)

  var takers = audience
  for other, group in best {
    if other.extra < way.extra { takers = diagram.without(takers, group) }
  }

  _ = take_out(edit diagram, edit best, takers)
  add(edit diagram, edit best, way, takers)
}
