// The search for a whole shaft, a step at a time.
must not panic

import ./dial { Divisions }
import ./lathe { Lathe }
import ./plan { Plan, whole_divisions }
import ./planner { Refusal, Ways }
import ./sequence { Sequence, follows }
import ./shaft { Shaft }

// The first step that can't be cut, and why.
pub data Obstacle { step: Int, refusal: Refusal }

// The ways to cut each step. All of a step's ways leave the same diameter for the next to start
// from, so any of them goes with any of the others'.
pub type Choices {
  pub readonly shaft: Shaft,
  pub readonly lathe: Lathe,
  pub readonly steps: List<Ways>,
}
  claim @steps.size == @shaft.steps.size and all_join(@shaft, @lathe, @steps)

spec fn all_join(shaft: Shaft, lathe: Lathe, steps: [Ways]) -> Bool {
  steps.size <= shaft.steps.size and every step, ways in steps {
    every way in ways.plans {
      way.operation == shaft.operation(step)
        and way.lathe == lathe
        and (if step == 0 {
          way.roughed == 0
        } else {
          every earlier in steps[step - 1].plans { follows(way, earlier) }
        })
    }
  }
}

// Whether every way's finishing cut goes from one count of divisions to the other.
spec fn all_finish(ways: Ways, shaft: Shaft, lathe: Lathe, from: Int, to: Int) -> Bool {
  every way in ways.plans {
    way.finishing().cut.before == shaft.start - from * lathe.dial.bite()
      and way.finishing().cut.after == shaft.start - to * lathe.dial.bite()
  }
}

// Whether the step after these, which can all be cut, is refused for this reason.
spec fn is_stuck(shaft: Shaft, lathe: Lathe, earlier: [Ways], refusal: Refusal) -> Bool {
  step = earlier.size
  if step >= shaft.steps.size or not all_join(shaft, lathe, earlier) { return false }
  reached = if step == 0 { 0 } else { whole_divisions(shaft.operation(step - 1), lathe) }
  if whole_divisions(shaft.operation(step), lathe) == reached {
    return refusal is :under_one_division
  }

  roughed: Divisions = if step == 0 { 0 } else { earlier[step - 1].plans[0].roughed_to() }
  Ways.find(shaft.operation(step), lathe, roughed) fails reason and reason == refusal
}

pub fn Choices.find(shaft: Shaft, lathe: Lathe) -> Choices {
  claim if succeeds { result.shaft == shaft and result.lathe == lathe }
  claim if fails Obstacle { step, refusal } {
    any earlier: List<Ways> {
      earlier.size == step and is_stuck(shaft, lathe, earlier, refusal)
    }
  }

  var steps = List<Ways>(), roughed = 0, reached = 0
  for step in 0..shaft.steps.size {
    invariant steps.size == step and all_join(shaft, lathe, steps)
    invariant if step == 0 {
      roughed == 0 and reached == 0
    } else {
      reached == whole_divisions(shaft.operation(step - 1), lathe)
        and roughed == steps[step - 1].plans[0].roughed_to()
    }

    invariant if step > 0 { all_finish(steps[step - 1], shaft, lathe, roughed, reached) }

    operation = shaft.operation(step)
    if whole_divisions(operation, lathe) == reached {
      fail Obstacle { step, refusal: :under_one_division }
    }

    ways = Ways.find(operation, lathe, roughed) catch refusal { fail Obstacle { step, refusal } }
    (roughed, reached) = (ways.plans[0].roughed_to(), whole_divisions(operation, lathe))
    prove every way in ways.plans {
      way.finishing().cut.before == shaft.start - roughed * lathe.dial.bite()
        and way.finishing().cut.after == shaft.start - reached * lathe.dial.bite()
    } by {
      planner.finish_alike(ways, way, ways.plans[0])
      plan.ends_on_a_division(way)
    }

    steps.push(ways)
  }

  Choices { shaft, lathe, steps }
}

// Cuts each step with the number of rough cuts that was picked for it, or else the quickest way.
pub fn Choices.pick(self, picks: [Int?]) -> Sequence {
  require picks.size == @steps.size
  claim result.shaft == @shaft and result.lathe == @lathe
  claim every step, ways in @steps { result.steps[step] == ways.pick(picks[step]) }

  Sequence(@shaft, @lathe, List.filled_by(@steps.size, step => @steps[step].pick(picks[step])))
}
