// The whole form, just as it was typed. It's kept as text so that a half-typed figure is a mistake
// that shows, and a plan is never drawn from some earlier figure in its place.
must not panic

import json { Json }
import ../rules/dial { Dial, Scale }
import ../rules/job { Figures, Job }
import ../rules/lathe { Lathe }
import ../rules/quote { Terms }
import ./fields { Field, Mistake, Part }
import ./handbook { Metal, Tool }

// `typed` has only the fields that someone has changed. `rough_cuts` is none for the quickest way.
pub data Sheet {
  metal: Metal = :s45c,
  tool: Tool = :carbide,
  scale: Scale = :radius,
  typed: Map<Field, Text> = Map(),
  rough_cuts: Int? = none,
}

pub Sheet is Json

pub fn Sheet.text(self, field: Field) -> Text { @typed.get(field) else @usual_text(field) }

fn Sheet.usual_text(self, field: Field) -> Text {
  figures = handbook.figures(@metal, @tool)
  field.write(match field {
    :rough_speed => figures.rough_speed
    :finish_speed => figures.finish_speed
    :deepest_cut => figures.deepest_cut
    :finish_depth => figures.finish_depth
    :heaviest_feed => figures.heaviest_feed
    :force => figures.force
    else => return field.initial
  })
}

// Whether anything in this part differs from the handbook's figure, or the one the page began with.
pub fn Sheet.has_changes(self, part: Part) -> Bool {
  @typed.any((field, text) => field.part == part and text != @usual_text(field))
}

// Whether the speeds and feeds are still the ones that the page began with.
pub fn Sheet.has_made_up_lathe(self) -> Bool {
  @text(:speeds) == Field.speeds.initial and @text(:feeds) == Field.feeds.initial
}

pub fn Sheet.enter(edit self, field: Field, text: Str) {
  claim field is :hourly_rate or @text(:hourly_rate) == old @text(:hourly_rate)

  @typed[field] = text

  // A number of cuts that suited one pair of diameters says nothing about another.
  if field is :start | :finished { @rough_cuts = none }
}

// Takes the handbook's figures for this metal and tool, in place of any that were typed.
pub fn Sheet.look_up(edit self, metal: Metal, tool: Tool) {
  claim @text(:hourly_rate) == old @text(:hourly_rate)

  (@metal, @tool) = (metal, tool)
  @typed.retain((field, _) => field.part is not :metal)
}

// A mistake for each field that has one.
pub fn Sheet.mistakes(self) -> List<Mistake> {
  var found = List<Mistake>()
  for field in Field.all {
    @check(field) catch mistake {
      if mistake.field == field { found.push(mistake) }
    }
  }

  found
}

fn Sheet.check(self, field: Field) {
  match field {
    :finished => _ = @finished()
    :touch => _ = @touch()
    :speeds | :feeds => _ = field.read_list(@text(field))
    else => _ = @number(field)
  }
}

fn Sheet.number(self, field: Field) -> Int { field.read(@text(field)) }

fn Sheet.finished(self) -> Int { @number_below(:finished, :start, "the starting diameter") }

fn Sheet.touch(self) -> Int { @number_below(:touch, :marks, "the divisions in a turn") }

fn Sheet.number_below(self, field: Field, limit: Field, limit_name: Str) -> Int {
  number = @number(field)
  if number >= @number(limit) {
    fail Mistake { field, advice: "This has to be less than {limit_name}." }
  }

  number
}

pub fn Sheet.job(self) -> Job {
  Job {
    start: @number(:start),
    finished: @finished(),
    length: @number(:length),
    roughness: @number(:roughness),
    nose: @number(:nose),
    figures: Figures {
      rough_speed: @number(:rough_speed),
      finish_speed: @number(:finish_speed),
      force: @number(:force),
      heaviest_feed: @number(:heaviest_feed),
      deepest_cut: @number(:deepest_cut),
      finish_depth: @number(:finish_depth),
    },
  }
}

pub fn Sheet.lathe(self) -> Lathe {
  Lathe {
    speeds: Field.speeds.read_list(@text(:speeds)).map(rpm => rpm),
    feeds: Field.feeds.read_list(@text(:feeds)).map(feed => feed),
    motor: @number(:motor),
    efficiency: @number(:efficiency),
    dial: Dial {
      scale: @scale,
      division: @number(:division),
      marks: @number(:marks),
      touch: @touch(),
    },
    handling: @number(:handling),
  }
}

pub fn Sheet.terms(self) -> Terms {
  Terms {
    pieces: @number(:pieces),
    setup: @number(:setup),
    loading: @number(:loading),
    hourly_rate: @number(:hourly_rate),
    material: @number(:material),
  }
}

// Another sheet's job, metal and batch, on this sheet's lathe and at its rate. Every field is
// written out, so that the result means the same even if the handbook changes.
pub fn Sheet.with_job_of(self, other: Sheet) -> Sheet {
  claim result.text(:hourly_rate) == @text(:hourly_rate)

  var typed = Map<Field, Text>()
  for field in Field.all {
    typed[field] = if field.belongs_to_shop() { @text(field) } else { other.text(field) }
  }

  Sheet { ..other, scale: @scale, typed }
}

// Whether two sheets differ in nothing but their lathes and their rates.
pub fn Sheet.has_job_of(self, other: Sheet) -> Bool { @with_job_of(self) == @with_job_of(other) }
