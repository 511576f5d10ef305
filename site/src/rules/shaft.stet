// A piece to turn, and the cutting figures for its metal. Lengths are in microns.

pub type Diameter = Int where 500 <= it <= 1_000_000
pub type Length = Int where 100 <= it <= 5_000_000
pub type Distance = Int where 0 <= it <= 5_000_000
pub type NoseRadius = Int where 50 <= it <= 5000

// The average roughness of a surface, Ra, in nanometers.
pub type Roughness = Int where 100 <= it <= 50_000

// How fast the metal passes the tool's edge, in meters a minute.
pub type CuttingSpeed = Int where 1 <= it <= 1000

// The force that it takes to cut a chip, in newtons for each square millimeter of its section.
pub type CuttingForce = Int where 100 <= it <= 6000

// How far the tool goes into the bar. The diameter loses twice this.
pub type Depth = Int where 10 <= it <= 20_000

pub type FeedLimit = Int where 10 <= it <= 3000

pub data Figures {
  rough_speed: CuttingSpeed,
  finish_speed: CuttingSpeed,
  force: CuttingForce,
  heaviest_feed: FeedLimit,
  deepest_cut: Depth,
  finish_depth: Depth,
}

// The turning of one of a shaft's steps, with all that it takes to plan that. `start` is the raw
// bar's diameter, and both lengths are from its free end. `step` counts from 0 at the chuck, and
// `next_shoulder` is where the next step ends.
pub data Operation {
  start: Diameter,
  finished: Diameter,
  length: Length,
  roughness: Roughness,
  nose: NoseRadius,
  figures: Figures,
  step: Int = 0,
  next_shoulder: Distance = 0,
} where finished < start and next_shoulder < length

pub const max_steps = 6

// `length` is from the bar's free end to the step's shoulder.
pub data Step { finished: Diameter, length: Length, roughness: Roughness }

// The whole piece. Its first step is nearest the chuck.
pub data Shaft { start: Diameter, steps: List<Step>, nose: NoseRadius, figures: Figures }
  where 1 <= steps.size <= max_steps and steps_down(start, steps)

// Each step is under the bar's diameter, and is smaller and shorter than the one before.
fn steps_down(start: Diameter, steps: [Step]) -> Bool {
  claim result == every i, step in steps {
    step.finished < start and (i == 0 or step.is_within(steps[i - 1]))
  }

  for i, step in steps {
    if step.finished >= start or (i > 0 and not step.is_within(steps[i - 1])) { return false }
  }

  true
}

fn Step.is_within(self, other: Step) -> Bool {
  @finished < other.finished and @length < other.length
}

pub fn Shaft.is_stepped(self) -> Bool { @steps.size > 1 }

pub fn Shaft.operation(self, step: Int) -> Operation {
  require 0 <= step < @steps.size

  Step { finished, length, roughness } = @steps[step]
  next_shoulder: Distance = if step + 1 < @steps.size { @steps[step + 1].length } else { 0 }
  Operation {
    start: @start,
    finished,
    length,
    roughness,
    nose: @nose,
    figures: @figures,
    step,
    next_shoulder,
  }
}
