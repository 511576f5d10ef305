// The search for a plan. It only proposes splits, so it can't break a Plan's rules.
must not panic

import ./dial { Divisions }
import ./job { Job }
import ./lathe { Lathe }
import ./plan { Plan, max_rough_cuts, pass_between, whole_divisions }

pub type Refusal =
  | under_one_division  // There's less to take off than the dial can show.
  | dial_too_coarse     // One division is deeper than the metal's deepest cut.
  | motor_too_weak      // One division off the bar is too much for the motor.
  | too_many_cuts

// Every way to cut a job, from the fewest rough cuts to the most.
pub type Ways { pub readonly plans: List<Plan> }
  claim @plans.size > 0

pub fn Ways.find(job: Job, lathe: Lathe) -> Ways {
  claim if succeeds {
    every way in result.plans { way.job == job and way.lathe == lathe }
  }

  if whole_divisions(job, lathe) == 0 { fail Refusal.under_one_division }
  if lathe.dial.step() > 2 * job.figures.deepest_cut { fail Refusal.dial_too_coarse }

  finishing = finishing_divisions(job, lathe)
  var plans = List<Plan>()
  for rough_cuts in 0..=max_rough_cuts {
    if Plan.split(job, lathe, finishing, rough_cuts) is some(way) { plans.push(way) }
  }

  if not plans.is_empty() { return Ways { plans } }
  if pass_between(job, lathe, :rough, 0, 1) is none { fail Refusal.motor_too_weak }
  fail Refusal.too_many_cuts
}

// The finishing cut is as near to the wanted depth as the dial allows without going over, but at
// least one division. It's lighter still if the motor needs that.
fn finishing_divisions(job: Job, lathe: Lathe) -> Divisions {
  total = whole_divisions(job, lathe)
  wanted = min(2 * job.figures.finish_depth / lathe.dial.step(), total)
  for divisions in reverse 2..=wanted {
    if pass_between(job, lathe, :finish, total - divisions, total) is not none { return divisions }
  }

  1
}

// Of two that are as quick, it's the one with fewer cuts.
pub fn Ways.quickest(self) -> Plan {
  claim @plans.has(result) and every way in @plans { result.seconds() <= way.seconds() }

  @plans.min_by(way => way.seconds()) else never
}

// The plan with as many rough cuts as someone has asked for, or the quickest if there's none.
pub fn Ways.pick(self, rough_cuts: Int?) -> Plan {
  claim @plans.has(result)

  @plans.first_where(way => way.rough_cuts() == rough_cuts) else @quickest()
}
