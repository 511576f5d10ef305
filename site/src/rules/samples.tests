// A lathe and a job with round figures, for tests whose answers are worked out by hand.
import ./dial { Dial }
import ./job { Figures, Job }
import ./lathe { Lathe }

// 1,500 W reach the cut, and a division takes 0.1 mm off the diameter.
pub const old_lathe = Lathe {
  speeds: [100, 200, 400, 800],
  feeds: [50, 100, 200, 400],
  motor: 2000,
  efficiency: 75,
  dial: Dial { scale: :radius, division: 50, marks: 80, touch: 0 },
  handling: 20,
}

pub const steel = Figures {
  rough_speed: 80,
  finish_speed: 120,
  force: 2000,
  heaviest_feed: 400,
  deepest_cut: 2500,
  finish_depth: 250,
}

pub const shaft = Job {
  start: 50_000,
  finished: 40_000,
  length: 100_000,
  roughness: 1600,
  nose: 400,
  figures: steel,
}
