// A piece to turn, and the cutting figures for its metal. Lengths are in microns.

pub type Diameter = Int where 500 <= it <= 1_000_000
pub type Length = Int where 100 <= it <= 5_000_000
pub type Distance = Int where 0 <= it <= 5_000_000
pub type NoseRadius = Int where 50 <= it <= 5000

// The average roughness of a surface, Ra, in nanometers.
pub type Roughness = Int where 100 <= it <= 50_000

// How fast the metal passes the tool's edge, in meters a minute.
pub type CuttingSpeed = Int where 1 <= it <= 1000

// The force that it takes to cut a chip, in newtons for each square millimeter of its section.
pub type CuttingForce = Int where 100 <= it <= 6000

// How far the tool goes into the bar. The diameter loses twice this.
pub type Depth = Int where 10 <= it <= 20_000

pub type FeedLimit = Int where 10 <= it <= 3000

pub data Figures {
  rough_speed: CuttingSpeed,
  finish_speed: CuttingSpeed,
  force: CuttingForce,
  heaviest_feed: FeedLimit,
  deepest_cut: Depth,
  finish_depth: Depth,
}

// One diameter to turn on a raw bar, whose own is `start`. Both lengths are from the bar's free
// end. If this is part of a shaft, `step` counts from 0 at the chuck, and `next_shoulder` is where
// the next step ends.
pub data Job {
  start: Diameter,
  finished: Diameter,
  length: Length,
  roughness: Roughness,
  nose: NoseRadius,
  figures: Figures,
  step: Int = 0,
  next_shoulder: Distance = 0,
} where finished < start and next_shoulder < length
