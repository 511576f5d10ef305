// The search for a whole shaft, a step at a time.
must not panic

import ./job { Shaft }
import ./lathe { Lathe }
import ./plan { Plan, whole_divisions }
import ./planner { Refusal, Ways }
import ./sequence { Sequence, follows }

// The first step that can't be cut, and why.
pub data Obstacle { step: Int, refusal: Refusal }

// The ways to cut each step. All of a step's ways leave the same diameter for the next to start
// from, so any of them goes with any of the others'.
pub type Choices {
  pub readonly shaft: Shaft,
  pub readonly lathe: Lathe,
  pub readonly steps: List<Ways>,
}
  claim @steps.size == @shaft.steps.size and all_join(@shaft, @lathe, @steps)

spec fn all_join(shaft: Shaft, lathe: Lathe, steps: [Ways]) -> Bool {
  steps.size <= shaft.steps.size and every step, ways in steps {
    every way in ways.plans {
      way.job == shaft.job(step)
        and way.lathe == lathe
        and (if step == 0 {
          way.roughed == 0
        } else {
          every earlier in steps[step - 1].plans { follows(way, earlier) }
        })
    }
  }
}

pub fn Choices.find(shaft: Shaft, lathe: Lathe) -> Choices {
  claim if succeeds { result.shaft == shaft and result.lathe == lathe }

  var steps = List<Ways>(), roughed = 0, reached = 0
  for step in 0..shaft.steps.size {
    job = shaft.job(step)
    if whole_divisions(job, lathe) == reached {
      fail Obstacle { step, refusal: :under_one_division }
    }

    ways = Ways.find(job, lathe, roughed) catch refusal { fail Obstacle { step, refusal } }
    (roughed, reached) = (ways.plans[0].roughed_to(), whole_divisions(job, lathe))
    steps.push(ways)
  }

  Choices { shaft, lathe, steps }
}

// Cuts each step with the number of rough cuts that was picked for it, or else the quickest way.
pub fn Choices.pick(self, picks: [Int?]) -> Sequence {
  require picks.size == @steps.size
  claim result.shaft == @shaft and result.lathe == @lathe
  claim every step, ways in @steps { result.steps[step] == ways.pick(picks[step]) }

  Sequence(@shaft, @lathe, List.filled_by(@steps.size, step => @steps[step].pick(picks[step])))
}
