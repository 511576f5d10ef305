// The page's state: the sheet as it's typed, and all that follows from it.
import storage
import widgets/toasts
import ./entry/fields { Field, Part }
import ./entry/handbook { Metal, Tool }
import ./entry/sheet { Sheet }
import ./rules/choices { Choices, Obstacle }
import ./rules/dial { Scale }
import ./rules/lathe { Lathe }
import ./rules/quote { Quote, Terms }
import ./rules/shaft { Shaft }
import ./words

pub type Outcome = incomplete | refused(Obstacle, Shaft, Lathe) | planned(Choices)

// What the page says of a job that it has put on the bench. One from the book has a quoted price.
data Notice { news: Text, quoted: Int? = none }

// One job put in place of another at a stroke.
data Replacement { before: Sheet, after: Sheet, notice: Notice }

live saved = storage.slot("sheet", Sheet {})

pub live sheet = @saved.value
pub live mistakes = @sheet.mistakes()

// These are apart from the search, so that a new price doesn't start it again.
live entered_shaft: Shaft? = @sheet.shaft() catch _ { none }
live entered_lathe: Lathe? = @sheet.lathe() catch _ { none }

pub live outcome: Outcome = if @entered_shaft is some(shaft) and @entered_lathe is some(lathe) {
  work_out(shaft, lathe)
} else {
  :incomplete
}

// A mistake in the terms takes away the quote, and leaves the plan.
pub live terms: Terms? = @sheet.terms() catch _ { none }

pub live quote: Quote? = if @outcome is :planned(choices) and @terms is some(agreed) {
  Quote(agreed, choices.pick(@sheet.picks()))
} else {
  none
}

// The part of the form that's open.
pub var part = Part.job

var replacements = List<Replacement>()

// Undo is offered only while the job is as it was left, so it can't erase work done in any tab.
live undoable = if_untouched(@replacements.last(), @sheet)

// Undo outlasts a change to the lathe or the rate, so the price in its notice has to follow them.
live undo_text = @undoable.map(last => last.notice.text(@quote))

task offer_undo {
  restart on @undoable, @undo_text

  (some(Replacement { before, .. }), some(text)) = (@undoable, @undo_text) else return
  if await toasts.show_with_button(text, "Undo", duration: 0s) {
    _ = @replacements.pop()
    @saved.change(it => it = it.with_job_of(before))
  } else {
    @replacements.clear()
  }
}

fn Notice.text(self, today: Quote?) -> Text {
  quoted = @quoted else return @news
  if today?.total == quoted { return @news }
  now = if today is some(priced) { "comes to {words.yen(priced.total)}" } else { "has no quote" }
  "{@news} It was quoted at {words.yen(quoted)}, and {now} today."
}

fn if_untouched(replacement: Replacement?, current: Sheet) -> Replacement? {
  last = try replacement
  if current.has_job_of(last.after) { last } else { none }
}

fn work_out(shaft: Shaft, lathe: Lathe) -> Outcome {
  choices = Choices.find(shaft, lathe) catch obstacle { return :refused(obstacle, shaft, lathe) }
  :planned(choices)
}

pub fn open(chosen: Part) { @part = chosen }

pub fn enter(field: Field, text: Str, step: Size) {
  @saved.change(it => it.enter(field, text, step))
}

pub fn add_step() { @saved.change(it => it.add_step()) }

pub fn remove_step(step: Size) {
  before = @sheet
  @saved.change(it => it.remove_step(step))
  set_aside(before, Notice { news: "Removed step {step + 1}." })
}

pub fn look_up(metal: Metal, tool: Tool) {
  // Arrow keys choose each metal on the way, so an Undo that's on offer has to outlast them.
  is_work_at_stake = @sheet.has_own_figures() or @undoable is not none
  before = @sheet
  @saved.change(it => it.look_up(metal, tool))
  news = "Took the handbook's figures for {metal.grade} and {tool.label.lower_ascii()}."
  if is_work_at_stake { set_aside(before, Notice { news }) }
}

pub fn set_scale(scale: Scale) { @saved.change(it => it.scale = scale) }

pub fn keep_levers(is_ticked: Bool) { @saved.change(it => it.keeps_levers = is_ticked) }

pub fn set_rough_cuts(step: Size, count: Int?) { @saved.change(it => it.pick(step, count)) }

pub fn take_up(other: Sheet, quoted: Int, news: Str) {
  before = @sheet
  @saved.change(it => it = it.with_job_of(other))
  set_aside(before, Notice { news, quoted })
}

fn set_aside(before: Sheet, notice: Notice) {
  if @sheet.has_job_of(before) {
    toasts.show(notice.text(@quote))
  } else {
    @replacements.push(Replacement { before, after: @sheet, notice })
  }
}
