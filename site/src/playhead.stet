// Which pass is on show, and how far along it the tool is drawn.
import ./rules/sequence { Sequence }

// A pass that's picked is drawn part way through, so that its layer shows both cut and uncut.
const resting_phase = 0.4

// When the passes are played, the tool waits through a phase below 0 while the dial is wound in.
const winding_phase = -0.3
const ms_for_a_cut = 2000.0

// A step and one of its own passes, which stays in that step when the number of rough cuts changes.
data Place { step: Int, pass: Int }

// This is none for the first pass, whichever step has that.
var chosen: Place? = none
var phase = resting_phase
pub var is_playing = false

pub live progress = max(@phase, 0.0)
pub live is_cutting = 0.0 < @phase < 1.0

// A new plan may have fewer steps or passes than the one that the choice was made in.
pub fn index_in(sequence: Sequence) -> Int {
  place = @chosen else return 0
  step = min(place.step, sequence.steps.size - 1)
  sequence.index_of(step, min(place.pass, sequence.steps[step].rough_cuts()))
}

fn move_to(sequence: Sequence, index: Int) {
  step = sequence.passes[index].step
  pass = sequence.passes[..index].count(it => it.step == step)
  @chosen = if index == 0 { none } else { Place { step, pass } }
}

pub fn show(sequence: Sequence, index: Int) {
  move_to(sequence, index)
  (@phase, @is_playing) = (resting_phase, false)
}

pub fn pause() { @is_playing = false }

// Plays from the start of the pass on show, or from the first if the piece is finished.
pub fn play(sequence: Sequence) {
  move_to(sequence, if @phase >= 1.0 { 0 } else { index_in(sequence) })
  (@phase, @is_playing) = (winding_phase, true)
}

pub fn advance(sequence: Sequence, ms: F64) {
  @phase += ms / ms_for_a_cut
  if @phase < 1.0 { return }
  next = index_in(sequence) + 1
  if next < sequence.passes.size {
    move_to(sequence, next)
    @phase = winding_phase
  } else {
    (@phase, @is_playing) = (1.0, false)
  }
}
