// The handbook's formulas, for claims to use. Nothing here is rounded or ever run, and the code
// that plans a job shares none of it. π is taken as 355/113, which is a hair too large, so it errs
// on the safe side.
import ./job { Job }
import ./lathe { Lathe }

// Power is the force on the tool times the speed of the metal past it.
pub spec fn is_within_power(
  job: Job,
  lathe: Lathe,
  before: Int,
  after: Int,
  rpm: Int,
  feed: Int,
) -> Bool {
  // These are newtons times 2,000,000, since the depth is half of what the diameter loses.
  force = job.figures.force * (before - after) * feed

  // These are meters a second times 113 × 60,000,000.
  speed = 355 * before * rpm
  force * speed * 100 <= lathe.motor * lathe.efficiency * 2_000_000 * 113 * 60_000_000
}

// The metal passes the tool at π × diameter × rpm.
pub spec fn is_within_speed(meters_a_minute: Int, diameter: Int, rpm: Int) -> Bool {
  355 * diameter * rpm <= meters_a_minute * 1_000_000 * 113
}

// A round nose leaves ridges whose Ra is feed² / (32 × nose radius).
pub spec fn is_smooth_enough(job: Job, feed: Int) -> Bool {
  1000 * feed * feed <= 32 * job.nose * job.roughness
}
