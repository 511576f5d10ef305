// The page's state: the sheet as it's typed, and all that follows from it.
import storage
import widgets/toasts
import ./entry/fields { Field, Part }
import ./entry/handbook { Metal, Tool }
import ./entry/sheet { Sheet }
import ./rules/dial { Scale }
import ./rules/job { Job }
import ./rules/lathe { Lathe }
import ./rules/planner { Refusal, Ways }
import ./rules/quote { Quote, Terms }

pub type Outcome = incomplete | refused(Refusal, Job, Lathe) | planned(Ways)

// One job put in place of another at a stroke, and what the page says about that.
data Replacement { before: Sheet, after: Sheet, notice: Text }

live saved = storage.slot("sheet", Sheet {})

pub live sheet = @saved.value
pub live mistakes = @sheet.mistakes()

// These are apart from the search, so that a new price doesn't start it again.
live job: Job? = @sheet.job() catch _ { none }
live lathe: Lathe? = @sheet.lathe() catch _ { none }

pub live outcome = work_out(@job, @lathe)

// A mistake in the terms takes away the quote, and leaves the plan.
pub live terms: Terms? = @sheet.terms() catch _ { none }

pub live quote: Quote? = if @outcome is :planned(ways) and @terms is some(agreed) {
  Quote(agreed, ways.pick(@sheet.rough_cuts))
} else {
  none
}

// The part of the form that's open.
pub var part = Part.job

var replacements = List<Replacement>()

// Undo is offered only while the job is as it was left, so it can't erase work done in any tab.
live undoable = if_untouched(@replacements.last(), @sheet)

task offer_undo {
  restart on @undoable

  Replacement { before, notice, .. } = @undoable else return
  if await toasts.show_with_button(notice, "Undo", duration: 0s) {
    _ = @replacements.pop()
    @saved.change(it => it = it.with_job_of(before))
  } else {
    @replacements.clear()
  }
}

fn if_untouched(replacement: Replacement?, current: Sheet) -> Replacement? {
  last = try replacement
  if current.has_job_of(last.after) { last } else { none }
}

fn work_out(entered_job: Job?, entered_lathe: Lathe?) -> Outcome {
  (some(order), some(machine)) = (entered_job, entered_lathe) else return :incomplete
  ways = Ways.find(order, machine) catch refusal { return :refused(refusal, order, machine) }
  :planned(ways)
}

pub fn open(chosen: Part) { @part = chosen }

pub fn enter(field: Field, text: Str) { @saved.change(it => it.enter(field, text)) }

pub fn look_up(metal: Metal, tool: Tool) {
  // Arrow keys choose each metal on the way, so an Undo that's on offer has to outlast them.
  is_work_at_stake = @sheet.has_changes(:metal) or @undoable is not none
  before = @sheet
  @saved.change(it => it.look_up(metal, tool))
  notice = "Took the handbook's figures for {metal.grade} and {tool.label.lower_ascii()}."
  if is_work_at_stake { set_aside(before, notice) }
}

pub fn set_scale(scale: Scale) { @saved.change(it => it.scale = scale) }

pub fn set_rough_cuts(count: Int?) { @saved.change(it => it.rough_cuts = count) }

pub fn take_up(other: Sheet, notice: Str) {
  before = @sheet
  @saved.change(it => it = it.with_job_of(other))
  set_aside(before, notice)
}

fn set_aside(before: Sheet, notice: Str) {
  if @sheet.has_job_of(before) {
    toasts.show(notice)
  } else {
    @replacements.push(Replacement { before, after: @sheet, notice })
  }
}
