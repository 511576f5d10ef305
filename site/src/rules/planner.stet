// The search for a plan. It only proposes splits, so it can't break a Plan's rules.
must not panic

import ./cutting
import ./dial { Divisions }
import ./lathe { Lathe }
import ./plan { Plan, can_cut, can_split, max_rough_cuts, pass_between, whole_divisions }
import ./shaft { Operation }

pub type Refusal =
  | under_one_division  // There's less to take off than the dial can show.
  | dial_too_coarse     // One division is deeper than the metal's deepest cut.
  | motor_too_weak      // One division off the bar is too much for the motor.
  | too_many_cuts       // It would take more than 99 rough cuts, if they're even.

// Every way to cut an operation, from the fewest rough cuts to the most.
pub type Ways { pub readonly plans: List<Plan> }
  claim @plans.size > 0
  claim every later in 0..@plans.size {
    every earlier in 0..later { @plans[earlier].passes.size < @plans[later].passes.size }
  }
  claim every way in @plans {
    is_finishing_cut(
      way.operation,
      way.lathe,
      way.roughed,
      way.passes[way.passes.size - 1].divisions,
    )
  }

// Every way leaves the same diameter for its finishing cut, and ends at the same one.
pub proof fn finish_alike(ways: Ways, one: Plan, other: Plan) {
  require ways.plans.has(one) and ways.plans.has(other)
  require one.operation == other.operation
    and one.lathe == other.lathe
    and one.roughed == other.roughed
  claim one.finishing().cut == other.finishing().cut

  plan.ends_on_a_division(one)
  plan.ends_on_a_division(other)
  prove one.finishing().divisions == other.finishing().divisions
}

// The finishing cut is the most whole divisions that are within the finishing depth and can be cut,
// or else one.
spec fn is_finishing_cut(operation: Operation, lathe: Lathe, roughed: Int, divisions: Int) -> Bool {
  left = whole_divisions(operation, lathe) - roughed
  1 <= divisions <= left
    and (divisions == 1 or can_finish_with(operation, lathe, divisions))
    and every deeper in divisions + 1..=left { not can_finish_with(operation, lathe, deeper) }
}

spec fn can_finish_with(operation: Operation, lathe: Lathe, divisions: Int) -> Bool {
  total = whole_divisions(operation, lathe)
  divisions * lathe.dial.bite() <= 2 * operation.figures.finish_depth
    and can_cut(operation, lathe, total - divisions, total)
}

// Whether an operation can be cut with this many even rough cuts, and then its finishing cut.
spec fn is_a_way(operation: Operation, lathe: Lathe, roughed: Int, rough_cuts: Int) -> Bool {
  any finishing in 1..=whole_divisions(operation, lathe) {
    is_finishing_cut(operation, lathe, roughed, finishing)
      and can_split(operation, lathe, roughed, finishing, rough_cuts)
  }
}

// The ways to go on, once earlier steps' rough cuts have taken off `roughed` divisions.
pub fn Ways.find(operation: Operation, lathe: Lathe, roughed: Divisions = 0) -> Ways {
  claim if succeeds {
    every way in result.plans {
      way.operation == operation and way.lathe == lathe and way.roughed == roughed
    }
  }

  // No way is missed, so an operation is refused only if there's none.
  claim every rough_cuts in 0..=max_rough_cuts {
    if is_a_way(operation, lathe, roughed, rough_cuts) {
      succeeds and any way in result.plans { way.passes.size == rough_cuts + 1 }
    }
  }

  // Each refusal's reason is true.
  spec bite = lathe.dial.bite()
  spec left = whole_divisions(operation, lathe) - roughed
  claim if fails :under_one_division {
    operation.start - roughed * bite - operation.finished < bite
  }

  claim if fails :dial_too_coarse { bite > 2 * operation.figures.deepest_cut }
  claim if fails :motor_too_weak {
    cutting.stalls(operation, lathe, operation.start, operation.start - bite)
  }

  claim if fails :too_many_cuts {
    can_cut(operation, lathe, 0, 1) and left > max_rough_cuts + 1
  }

  // The harm that mustn't happen: turning away work that the lathe can plainly do. If it can take
  // some cut off the raw bar, and 99 of those would be enough, there's a plan.
  claim every depth in 1..=whole_divisions(operation, lathe) {
    if can_cut(operation, lathe, 0, depth) and 0 < left <= max_rough_cuts * depth + 1 { succeeds }
  }

  if whole_divisions(operation, lathe) <= roughed { fail Refusal.under_one_division }
  if lathe.dial.bite() > 2 * operation.figures.deepest_cut { fail Refusal.dial_too_coarse }

  finishing = finishing_divisions(operation, lathe, roughed)
  var plans = List<Plan>()
  for rough_cuts in 0..=max_rough_cuts {
    if Plan.split(operation, lathe, finishing, rough_cuts, roughed) is some(way) { plans.push(way) }
  }

  if not plans.is_empty() { return Ways { plans } }
  spec enough = min(left - finishing, max_rough_cuts)

  // Even the lightest rough cuts won't do.
  prove not can_split(operation, lathe, roughed, finishing, enough)
  prove every depth in 1..=whole_divisions(operation, lathe) {
    if can_cut(operation, lathe, 0, depth) { left > max_rough_cuts * depth + 1 }
  } by {
    plan.light_cuts_will_do(operation, lathe, roughed, finishing, depth)
  }

  if pass_between(operation, lathe, :rough, 0, 1) is none { fail Refusal.motor_too_weak }
  fail Refusal.too_many_cuts
}

// The finishing cut is as near to the wanted depth as the dial allows without going over, but at
// least one division. It's lighter still if the motor needs that.
fn finishing_divisions(operation: Operation, lathe: Lathe, roughed: Divisions) -> Divisions {
  proved require whole_divisions(operation, lathe) > roughed
  claim is_finishing_cut(operation, lathe, roughed, result)

  total = whole_divisions(operation, lathe)
  wanted = min(2 * operation.figures.finish_depth / lathe.dial.bite(), total - roughed)
  for divisions in reverse 2..=wanted {
    if pass_between(operation, lathe, :finish, total - divisions, total) is not none {
      return divisions
    }
  }

  1
}

// Of two that are as quick, it's the one with fewer cuts.
pub fn Ways.quickest(self) -> Plan {
  claim never panics
  claim @plans.has(result) and every way in @plans { result.work_seconds() <= way.work_seconds() }
  claim every way in @plans {
    if way.work_seconds() == result.work_seconds() { result.passes.size <= way.passes.size }
  }

  @plans.min_by(way => way.seconds()) else never
}

// The plan with as many rough cuts as someone has asked for, or the quickest if there's none.
pub fn Ways.pick(self, rough_cuts: Int?) -> Plan {
  spec is_offered = any way in @plans { rough_cuts == some(way.passes.size - 1) }
  claim @plans.has(result)
  claim if is_offered { rough_cuts == some(result.passes.size - 1) } else { result == @quickest() }

  @plans.first_where(way => way.rough_cuts() == rough_cuts) else @quickest()
}
