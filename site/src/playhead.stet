// Which pass is on show.
import ./rules/plan { Plan }

var chosen = 0

// A new plan may have fewer passes than the one that the choice was made in.
pub fn index_in(plan: Plan) -> Int { min(@chosen, plan.passes.size - 1) }

pub fn show(index: Int) { @chosen = index }
