// The whole form, just as it was typed. It's kept as text so that a half-typed figure is a mistake
// that shows, and a plan is never drawn from some earlier figure in its place.
must not panic

import json { Json }
import ../rules/dial { Dial, Scale }
import ../rules/lathe { Lathe }
import ../rules/quote { Terms }
import ../rules/shaft { Figures, Shaft, Step, max_steps }
import ./fields { Field, Mistake }
import ./handbook { Metal, Tool }
import ./stored { StoredSheet }

// `rough_cuts` is the way that was picked, and none for the quickest.
pub data TypedStep { finished: Text, length: Text, roughness: Text, rough_cuts: Int? = none }

pub TypedStep is Json

const starting_step = TypedStep {
  finished: Field.finished.initial,
  length: Field.length.initial,
  roughness: Field.roughness.initial,
}

// `typed` has the fields that the steps share. One that isn't there has its usual text.
pub data Sheet {
  metal: Metal = :s45c,
  tool: Tool = :carbide,
  scale: Scale = :radius,
  typed: Map<Field, Text> = Map(),
  steps: List<TypedStep> = [starting_step],
  keeps_levers: Bool = false,
}
  where 1 <= steps.size <= max_steps
    and not (typed.has(:finished) or typed.has(:length) or typed.has(:roughness))

pub Sheet is Json

pub Sheet is StandIn {
  fn stand_in(self) -> StoredSheet { StoredSheet(self) }
  fn from_stand_in(take found: StoredSheet) -> Sheet? { found.sheet() }
}

pub fn Sheet.picks(self) -> List<Int?> { @steps.map(step => step.rough_cuts) }

// What a field is called, with its step if there are others.
pub fn Sheet.label(self, field: Field, step: Size) -> Text {
  if field.belongs_to_step() and @steps.size > 1 {
    "{field.label} (step {step + 1})"
  } else {
    field.label
  }
}

pub fn Sheet.text(self, field: Field, step: Size = 0) -> Text {
  match (field, @steps.get(step)) {
    (:finished, some(own)) => own.finished
    (:length, some(own)) => own.length
    (:roughness, some(own)) => own.roughness
    else => @typed.get(field) else @usual_text(field)
  }
}

fn Sheet.usual_text(self, field: Field) -> Text {
  figures = handbook.figures(@metal, @tool)
  field.write(match field {
    :rough_speed => figures.rough_speed
    :finish_speed => figures.finish_speed
    :deepest_cut => figures.deepest_cut
    :finish_depth => figures.finish_depth
    :heaviest_feed => figures.heaviest_feed
    :force => figures.force
    else => return field.initial
  })
}

// Whether any of the metal's fields reads differently from the handbook's figure, as text.
pub fn Sheet.has_own_figures(self) -> Bool {
  @typed.any((field, text) => field.part is :metal and text != @usual_text(field))
}

const made_up_speeds = Field.speeds.read_list(Field.speeds.initial)
const made_up_feeds = Field.feeds.read_list(Field.feeds.initial)

// Whether the speeds are still the ones that the page began with.
pub fn Sheet.has_made_up_speeds(self) -> Bool {
  // What counts is the lathe that a plan is made for, and not how it was typed.
  claim if @lathe() returns lathe { result == (lathe.speeds == made_up_speeds) }

  @lists(:speeds, made_up_speeds)
}

pub fn Sheet.has_made_up_feeds(self) -> Bool {
  claim if @lathe() returns lathe { result == (lathe.feeds == made_up_feeds) }

  @lists(:feeds, made_up_feeds)
}

// Whether a list holds just these numbers. One with a mistake holds none.
fn Sheet.lists(self, field: Field, numbers: [Int]) -> Bool {
  found = field.read_list(@text(field)) catch _ { return false }
  found == numbers
}

// Another tab may just have removed a step, so this and the others below ignore one that isn't
// there.
pub fn Sheet.enter(edit self, field: Field, text: Str, step: Size = 0) {
  claim field is :hourly_rate or @text(:hourly_rate) == old @text(:hourly_rate)

  if step >= @steps.size { return }
  match field {
    :finished => @steps[step].finished = text
    :length => @steps[step].length = text
    :roughness => @steps[step].roughness = text
    else => @typed[field] = text
  }

  if field is :start | :finished { @clear_picks() }
}

pub fn Sheet.pick(edit self, step: Size, rough_cuts: Int?) {
  if step < @steps.size { @steps[step].rough_cuts = rough_cuts }
}

pub fn Sheet.add_step(edit self) {
  claim @text(:hourly_rate) == old @text(:hourly_rate)

  if @steps.size == max_steps { return }
  roughness = @steps[@steps.size - 1].roughness
  @steps.push(TypedStep { finished: "", length: "", roughness })
  @clear_picks()
}

pub fn Sheet.remove_step(edit self, step: Size) {
  claim @text(:hourly_rate) == old @text(:hourly_rate)

  if @steps.size == 1 or step >= @steps.size { return }
  _ = @steps.remove(step)
  @clear_picks()
}

// A number of cuts that suited one pair of diameters says nothing about another.
fn Sheet.clear_picks(edit self) {
  for edit step in @steps { step.rough_cuts = none }
}

// Takes the handbook's figures for this metal and tool, in place of any that were typed.
pub fn Sheet.look_up(edit self, metal: Metal, tool: Tool) {
  claim @text(:hourly_rate) == old @text(:hourly_rate)

  (@metal, @tool) = (metal, tool)
  @typed.retain((field, _) => field.part is not :metal)
}

// A mistake for each field that has one.
pub fn Sheet.mistakes(self) -> List<Mistake> {
  var found = List<Mistake>()
  for step in 0..@steps.size {
    for field in Field.all {
      if step > 0 and not field.belongs_to_step() { continue }
      @check(field, step) catch mistake {
        if mistake.field == field and mistake.step == step { found.push(mistake) }
      }
    }
  }

  found
}

fn Sheet.check(self, field: Field, step: Size) {
  match field {
    :finished => _ = @finished(step)
    :length => _ = @length(step)
    :touch => _ = @touch()
    :speeds | :feeds => _ = field.read_list(@text(field))
    else => _ = @number(field, step)
  }
}

fn Sheet.number(self, field: Field, step: Size = 0) -> Int {
  field.read(@text(field, step)) catch mistake { fail Mistake { ..mistake, step } }
}

fn Sheet.finished(self, step: Size) -> Int {
  if step == 0 {
    return @number_below(:finished, :start, "the starting diameter")
  }

  @number_below(:finished, :finished, "step {step}'s diameter", step)
}

fn Sheet.length(self, step: Size) -> Int {
  if step == 0 { return @number(:length) }
  @number_below(:length, :length, "step {step}'s length", step)
}

fn Sheet.touch(self) -> Int { @number_below(:touch, :marks, "the divisions in a turn") }

// A later step's limit is a field of the step before it.
fn Sheet.number_below(self, field: Field, limit: Field, limit_name: Str, step: Size = 0) -> Int {
  number = @number(field, step)
  if number >= @number(limit, max(step - 1, 0)) {
    fail Mistake { field, advice: "This has to be less than {limit_name}.", step }
  }

  number
}

pub fn Sheet.shaft(self) -> Shaft {
  start = @number(:start)
  var steps = List<Step>()
  for step in 0..@steps.size {
    steps.push(Step {
      finished: @finished(step),
      length: @length(step),
      roughness: @number(:roughness, step),
    })
  }

  Shaft {
    start,
    steps,
    nose: @number(:nose),
    figures: Figures {
      rough_speed: @number(:rough_speed),
      finish_speed: @number(:finish_speed),
      force: @number(:force),
      heaviest_feed: @number(:heaviest_feed),
      deepest_cut: @number(:deepest_cut),
      finish_depth: @number(:finish_depth),
    },
  }
}

pub fn Sheet.lathe(self) -> Lathe {
  Lathe {
    speeds: Field.speeds.read_list(@text(:speeds)).map(rpm => rpm),
    feeds: Field.feeds.read_list(@text(:feeds)).map(feed => feed),
    motor: @number(:motor),
    efficiency: @number(:efficiency),
    dial: Dial {
      scale: @scale,
      division: @number(:division),
      marks: @number(:marks),
      touch: @touch(),
    },
    handling: @number(:handling),
    keeps_levers: @keeps_levers,
  }
}

pub fn Sheet.terms(self) -> Terms {
  Terms {
    pieces: @number(:pieces),
    setup: @number(:setup),
    loading: @number(:loading),
    hourly_rate: @number(:hourly_rate),
    material: @number(:material),
  }
}

// A job is all of a sheet but its lathe and its rate: the shaft, the metal, the picks and the
// batch. This is another sheet's job, on this sheet's lathe and at its rate. Every field is written
// out, so that the result means the same even if the handbook changes.
pub fn Sheet.with_job_of(self, other: Sheet) -> Sheet {
  claim result.text(:hourly_rate) == @text(:hourly_rate)
  claim result.keeps_levers == @keeps_levers

  var typed = Map<Field, Text>()
  for field in Field.all {
    if field.belongs_to_step() { continue }
    typed[field] = if field.belongs_to_shop() { @text(field) } else { other.text(field) }
  }

  Sheet { ..other, scale: @scale, keeps_levers: @keeps_levers, typed }
}

// Whether two sheets differ in nothing but their lathes and their rates.
pub fn Sheet.has_job_of(self, other: Sheet) -> Bool { @with_job_of(self) == @with_job_of(other) }
