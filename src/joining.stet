// Joins a listener's steps into one, where an existing recording spans the cuts between them.
//
// spans.stet chooses where. This goes through the steps once, and sorts the listeners by their
// runs. A run is what a listener has come to but hasn't been played yet, so it's empty between
// recordings. The claims here hold whatever was chosen.

part joining_proofs

import ./audiences { Audience, Diagram }
import ./catalog { Catalog }
import ./conditions { Condition }
import ./describe { Context }
import ./drafting { Cue }
import ./groups { Groups, add, are_known, is_in, is_in_none, is_only_in, take_out }
import ./meaning { Clip, in_one_go, is_joining, is_recorded, spaced }
import ./phrase { Piece }
import ./planning { Plan, PlannedStep, are_taken, heard }
import ./recordings { Recordings }
import ./script { Script }
import ./sounds { Sound, sounds_of }
import ./spans { ResolvedStep }

// Listeners, by their runs.
type Runs = Groups<List<Piece>>

pub fn join(plan: Plan, script: Script, existing: Recordings) -> List<PlannedStep> {
  claim every listener: [Int] {
    if script.allows(listener) {
      is_joining(heard(result, listener), heard(plan.steps, listener), existing)
    }
  }

  // Every step is for somebody.
  claim every step in result {
    any listener: [Int] { script.allows(listener) and step.when.is_met(listener) }
  }

  var diagram = Diagram.new(script.order)
  possible = diagram.meeting(script.possible())
  context = Context { possible, choices: script.choices, passages: script.passages }
  catalog = Catalog.new(existing)
  resolved = resolve(edit diagram, plan, possible)
  going_on = spans.choose(edit diagram, resolved, catalog)

  var joined = List<PlannedStep>(), runs = Runs()
  runs[[]] = possible
  prove every listener: [Int] {
    if script.allows(listener) {
      is_only_in(diagram, runs, [], listener) and is_partway([], sounds_of([]), [], existing)
    }
  }

  steps = plan.steps
  for at, step in steps {
    invariant every listener: [Int] {
      diagram.includes(possible, listener) == script.allows(listener)
    }

    invariant every listener: [Int] {
      if script.allows(listener) {
        has_heard(
          diagram,
          runs,
          heard(joined, listener),
          heard(steps[..at], listener),
          existing,
          listener,
        )
      }
    }

    spec before = diagram
    spec earlier = runs
    more = take_step(edit diagram, edit runs, step, going_on[at], context, catalog)
    prove every listener: [Int] {
      if script.allows(listener) {
        has_heard(
          diagram,
          runs,
          heard(joined + more, listener),
          heard(steps[..at + 1], listener),
          existing,
          listener,
        )
      }
    } by {
      keeps_up(before, earlier, diagram, runs, joined, more, steps, at, existing, listener)
    }

    joined.append(more)
  }

  // What's left in a run would never be played.
  for run, _ in runs {
    if not run.is_empty() { panic("every run has ended by the last step") }
  }

  joined
}

fn resolve(edit diagram: Diagram, plan: Plan, possible: Audience) -> List<ResolvedStep> {
  claim diagram.extends(old diagram)

  var resolved = List<ResolvedStep>()
  for at, step in plan.steps {
    audience = diagram.both(diagram.meeting(step.when), possible)
    resolved.push(ResolvedStep { audience, cue: step.cue, batch: plan.batches[at] })
  }

  resolved
}

// Adds the step's cue to its listeners' runs. Returns steps that play those that don't go on.
fn take_step(
  edit diagram: Diagram,
  edit runs: Runs,
  step: PlannedStep,
  going_on: Audience,
  context: Context,
  catalog: Catalog,
) -> List<PlannedStep> {
  proved require are_known(diagram, runs), diagram.knows(context.possible)
  claim diagram.extends(old diagram) and are_known(diagram, runs)
  claim are_taken(result, old diagram, context.possible)
  claim every listener: [Int] {
    every own: List<Piece> {
      if (old diagram).includes(context.possible, listener)
          and is_only_in(old diagram, old runs, own, listener) {
        has_passed(diagram, runs, result, own, step, catalog.existing, listener)
      }
    }
  }

  audience = diagram.both(diagram.meeting(step.when), context.possible)
  arrived = take_out(edit diagram, edit runs, audience)
  spec start = diagram
  prove every listener: [Int] {
    start.includes(audience, listener)
      == (step.when.is_met(listener) and start.includes(context.possible, listener))
  }

  var steps = List<PlannedStep>()
  for run, group in arrived {
    invariant diagram.extends(start) and diagram.extends(old diagram) and are_known(diagram, runs)
    invariant are_taken(steps, old diagram, context.possible)
    invariant every listener: [Int] {
      every own: List<Piece> {
        if (old diagram).includes(context.possible, listener)
            and is_only_in(old diagram, old runs, own, listener) {
          if step.when.is_met(listener) and _rest.has(own) {
            is_in_none(diagram, runs, listener) and heard(steps, listener) == []
          } else {
            has_passed(diagram, runs, steps, own, step, catalog.existing, listener)
          }
        }
      }
    }

    prove every listener: [Int] {
      every own: List<Piece> {
        if (old diagram).includes(context.possible, listener)
            and is_only_in(old diagram, old runs, own, listener) {
          diagram.includes(group, listener) == (step.when.is_met(listener) and own == run)
        }
      }
    }

    steps.append(extend_run(edit diagram, edit runs, run, group, step, going_on, context, catalog))
  }

  steps
}

// Takes the step for the group that has this run, and puts the group back among `runs`.
fn extend_run(
  edit diagram: Diagram,
  edit runs: Runs,
  run: [Piece],
  group: Audience,
  step: PlannedStep,
  going_on: Audience,
  context: Context,
  catalog: Catalog,
) -> List<PlannedStep> {
  require diagram.knows(going_on)
  proved require are_known(diagram, runs), diagram.knows(context.possible), diagram.knows(group)
  proved require diagram.is_within(group, context.possible)
  claim diagram.extends(old diagram) and are_known(diagram, runs)
  claim are_taken(result, old diagram, context.possible)
  claim every listener: [Int] {
    if (old diagram).includes(context.possible, listener)
        and not (old diagram).includes(group, listener) {
      heard(result, listener) == [] and every own: List<Piece> {
        is_in(diagram, runs, own, listener) == is_in(old diagram, old runs, own, listener)
      }
    }
  }

  claim every listener: [Int] {
    if (old diagram).includes(group, listener) and is_in_none(old diagram, old runs, listener) {
      has_taken(
        diagram,
        runs,
        heard(result, listener),
        sounds_of(run),
        step.cue.clip(),
        catalog.existing,
        listener,
      )
    }
  }

  longer = drafting.across_cut(run, step.cue)
  spec kept = longer
  staying = diagram.both(group, going_on)
  ending = diagram.without(group, going_on)
  add(edit diagram, edit runs, longer, staying)
  add(edit diagram, edit runs, [], ending)
  prove every listener: [Int] {
    if (old diagram).includes(group, listener) and is_in_none(old diagram, old runs, listener) {
      if diagram.includes(ending, listener) {
        is_only_in(diagram, runs, [], listener)
      } else {
        is_only_in(diagram, runs, kept, listener)
      }
    }
  }

  if ending is :nobody { return [] }

  spec member = diagram.member(ending)
  when = narrowed(edit diagram, step.when, ending, context)
  prove (old diagram).includes(context.possible, member) and when.is_met(member)
  steps: List<PlannedStep> = [PlannedStep { when, cue: whole_cue(run, step.cue, catalog) }]
  spec clip = steps[0].cue.clip()
  prove is_move(sounds_of(run), step.cue.clip(), [clip], sounds_of([]), catalog.existing)
  prove every listener: [Int] {
    if (old diagram).includes(group, listener) and is_in_none(old diagram, old runs, listener) {
      if steps[0].when.is_met(listener) {
        is_only_in(diagram, runs, [], listener) and heard(steps, listener) == [clip]
      } else {
        is_only_in(diagram, runs, kept, listener) and heard(steps, listener) == []
      }
    }
  }

  steps
}

// A condition for just the audience. If `when` is one already, that saves a search.
fn narrowed(
  edit diagram: Diagram,
  when: Condition,
  audience: Audience,
  context: Context,
) -> Condition {
  claim diagram.extends(old diagram)
  claim every listener: [Int] {
    if diagram.includes(context.possible, listener) {
      result.is_met(listener) == diagram.includes(audience, listener)
    }
  }

  if diagram.both(diagram.meeting(when), context.possible) == audience { return when }
  describe.condition_for(edit diagram, audience, context)
}

// The cue that plays the run and then `last` in one go.
fn whole_cue(run: [Piece], last: Cue, catalog: Catalog) -> Cue {
  claim result.clip() == spaced(sounds_of(run), last.clip())
  claim run.is_empty() or is_recorded(result.clip(), catalog.existing)

  if run.is_empty() { return last }
  whole = drafting.across_cut(run, last)
  :say(catalog.find(whole) else panic("only existing recordings span cuts"))
}
