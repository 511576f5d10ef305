// Removing a step brings another button under the pointer, where the rest of a double click lands.
// Stet drops that click only if the button is a new one and the browser counts two in a row. But
// the next step's Remove is the same button, and the count starts again if the hand slips.
import ../bench

const within_ms = 500.0
const within_pixels = 40.0

data Removal { x: F64, y: F64, time: F64, steps_left: Int }

var last_removal: Removal? = none

// Call this once a click has removed a step.
pub fn note_removal(click: PointerEvent) {
  steps_left = bench.sheet.steps.size
  @last_removal = Removal {
    x: click.client_x,
    y: click.client_y,
    time: click.time_stamp,
    steps_left,
  }
}

// Whether this is the second half of a double click that removed a step. A key never is, and nor is
// a click after Undo.
pub fn repeats_removal(click: PointerEvent) -> Bool {
  first = @last_removal else return false
  click.click_count > 0
    and first.steps_left == bench.sheet.steps.size
    and click.time_stamp - first.time < within_ms
    and (click.client_x - first.x).hypot(click.client_y - first.y) < within_pixels
}
