// Which pass is on show, and how far along it the tool is drawn.
import ./rules/plan { Plan }

// A pass that's picked is drawn part way through, so that its layer shows both cut and uncut.
const resting_phase = 0.4

// When the passes are played, the tool waits through a phase below 0 while the dial is wound in.
const winding_phase = -0.3
const ms_for_a_cut = 2000.0

var chosen = 0
var phase = resting_phase
pub var is_playing = false

pub live progress = max(@phase, 0.0)
pub live is_cutting = 0.0 < @phase < 1.0

// A new plan may have fewer passes than the one that the choice was made in.
pub fn index_in(plan: Plan) -> Int { min(@chosen, plan.rough_cuts()) }

pub fn show(index: Int) {
  (@chosen, @phase, @is_playing) = (index, resting_phase, false)
}

pub fn pause() { @is_playing = false }

// Plays from the start of the pass on show, or from the first if the piece is finished.
pub fn play(plan: Plan) {
  @chosen = if @phase >= 1.0 { 0 } else { index_in(plan) }
  (@phase, @is_playing) = (winding_phase, true)
}

pub fn advance(plan: Plan, ms: F64) {
  @phase += ms / ms_for_a_cut
  if @phase < 1.0 { return }
  if @chosen < plan.rough_cuts() {
    (@chosen, @phase) = (@chosen + 1, winding_phase)
  } else {
    (@phase, @is_playing) = (1.0, false)
  }
}
