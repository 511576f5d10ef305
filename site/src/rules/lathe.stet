// What one lathe can do.
must not panic

import ./dial { Dial }

pub type Rpm = Int where 10 <= it <= 5000

// How far the tool advances in one turn of the spindle, in microns.
pub type Feed = Int where 5 <= it <= 3000

pub type MotorWatts = Int where 50 <= it <= 50_000
pub type Efficiency = Int where 10 <= it <= 100
pub type HandlingSeconds = Int where 0 <= it <= 3600

// `efficiency` is the percentage of the motor's power that gets through the belts and gears.
// `handling` is the time that each pass takes besides cutting, to wind back and set the dial.
// `keeps_levers` has all of a step's rough cuts taken at one speed and one feed.
pub data Lathe {
  speeds: List<Rpm>,
  feeds: List<Feed>,
  motor: MotorWatts,
  efficiency: Efficiency,
  dial: Dial,
  handling: HandlingSeconds,
  keeps_levers: Bool = false,
} where speeds.size > 0 and feeds.size > 0

// The power that reaches the cut, rounded down.
pub fn Lathe.watts(self) -> Int {
  claim result * 100 <= @motor * @efficiency < (result + 1) * 100

  @motor * @efficiency / 100
}

pub fn Lathe.slowest(self) -> Rpm {
  claim @speeds.has(result) and every speed in @speeds { result <= speed }

  @speeds.min() else never
}

pub fn Lathe.finest(self) -> Feed {
  claim @feeds.has(result) and every feed in @feeds { result <= feed }

  @feeds.min() else never
}
