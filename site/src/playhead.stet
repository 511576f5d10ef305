// Which pass is on show, and how far along it the tool is drawn.
import ./rules/plan { Plan }

// A pass that's picked is drawn part way through, so that its layer shows both cut and uncut.
const resting_progress = 0.4

var chosen = 0
pub var progress = resting_progress

// A new plan may have fewer passes than the one that the choice was made in.
pub fn index_in(plan: Plan) -> Int { min(@chosen, plan.passes.size - 1) }

pub fn show(index: Int) { (@chosen, @progress) = (index, resting_progress) }
