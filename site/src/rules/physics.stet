// The handbook's formulas, for claims to use. Nothing here is ever run, or rounded unless it says
// so, and the code that plans shares none of it. π is taken as 355/113, which is a hair too
// large, so it errs on the safe side.
import ./lathe { Lathe }
import ./shaft { Operation }

// What `power` gives for one watt.
pub spec fn watt() -> Int { 2_000_000 * 113 * 60_000_000 }

// Power is the force on the tool times the speed of the metal past it.
pub spec fn power(operation: Operation, before: Int, after: Int, rpm: Int, feed: Int) -> Int {
  // These are newtons times 2,000,000, since the depth is half of what the diameter loses.
  force = operation.figures.force * (before - after) * feed

  // These are meters a second times 113 × 60,000,000.
  speed = 355 * before * rpm
  force * speed
}

// No setting takes less power than one that's both slower and finer.
pub proof fn power_rises(
  operation: Operation,
  before: Int,
  after: Int,
  rpm: Int,
  feed: Int,
  higher_rpm: Int,
  heavier_feed: Int,
) {
  require 0 <= after <= before and 0 <= rpm <= higher_rpm and 0 <= feed <= heavier_feed
  claim power(operation, before, after, rpm, feed)
    <= power(operation, before, after, higher_rpm, heavier_feed)

  prove rpm * feed <= higher_rpm * heavier_feed
}

pub spec fn is_within_power(
  operation: Operation,
  lathe: Lathe,
  before: Int,
  after: Int,
  rpm: Int,
  feed: Int,
) -> Bool {
  power(operation, before, after, rpm, feed) * 100 <= lathe.motor * lathe.efficiency * watt()
}

// The same, without the last fraction of a watt that reaches the spindle. A plan needn't use that.
pub spec fn is_within_whole_watts(
  operation: Operation,
  lathe: Lathe,
  before: Int,
  after: Int,
  rpm: Int,
  feed: Int,
) -> Bool {
  power(operation, before, after, rpm, feed) <= lathe.motor * lathe.efficiency / 100 * watt()
}

// What `surface_speed` gives for one meter a minute.
pub spec fn meter_a_minute() -> Int { 1_000_000 * 113 }

// The metal passes the tool at π × diameter × rpm.
pub spec fn surface_speed(diameter: Int, rpm: Int) -> Int { 355 * diameter * rpm }

pub spec fn is_within_speed(meters_a_minute: Int, diameter: Int, rpm: Int) -> Bool {
  surface_speed(diameter, rpm) <= meters_a_minute * meter_a_minute()
}

// A round nose leaves ridges whose Ra is feed² / (32 × nose radius).
pub spec fn is_smooth_enough(operation: Operation, feed: Int) -> Bool {
  1000 * feed * feed <= 32 * operation.nose * operation.roughness
}

// The tool goes one feed in each turn. The time is rounded up to a second.
pub spec fn cutting_seconds(travel: Int, rpm: Int, feed: Int) -> Int {
  (60 * travel + rpm * feed - 1) / (rpm * feed)
}
