// One cut: what limits it, and which of the lathe's speeds and feeds to take it with.
must not panic

import ./lathe { Feed, Lathe, Rpm }
import ./physics
import ./shaft { Diameter, Distance, Operation }

pub type Kind = rough | finish

pub data Cut { kind: Kind, before: Diameter, after: Diameter } where after < before

// Where the levers stand.
pub data Setting { rpm: Rpm, feed: Feed }

// How far the tool travels in a minute, in microns. Time falls and power rises in step with it.
pub fn Setting.advance(self) -> Int { @rpm * @feed }

// The most that a cut allows. The metal limits the speed, the metal and the finish limit the feed,
// and the motor limits their product.
pub data Limits { rpm: Int, feed: Int, advance: Int }

// A cut's watts are its load times its advance, divided by this. It gathers the units, the 2 that
// makes a depth of a diameter, and the 113 of π = 355/113.
const load_per_watt: i128 = 2 * 113 * 60_000 * 1_000_000_000

// The speed is taken at the outside of the cut, where it's highest.
fn load(operation: Operation, cut: Cut) -> i128 {
  i128(operation.figures.force) * i128(cut.before - cut.after) * i128(cut.before) * 355
}

// The power that a cut draws, rounded up.
pub fn watts(operation: Operation, cut: Cut, setting: Setting) -> Int {
  spec exact = physics.power(operation, cut.before, cut.after, setting.rpm, setting.feed)
  claim (result - 1) * physics.watt() < exact <= result * physics.watt()

  Int((load(operation, cut) * i128(setting.advance()) + load_per_watt - 1) / load_per_watt)
}

// The time that the tool takes to go this far along the bar, rounded up.
pub fn seconds(travel: Distance, setting: Setting) -> Int {
  claim (result - 1) * setting.rpm * setting.feed < travel * 60
  claim travel * 60 <= result * setting.rpm * setting.feed
  claim result == physics.cutting_seconds(travel, setting.rpm, setting.feed)

  (travel * 60).ceil_div(setting.advance())
}

// How fast the metal passes the tool, to the nearest meter a minute.
pub fn surface_speed(diameter: Diameter, rpm: Rpm) -> Int {
  spec error = result * physics.meter_a_minute() - physics.surface_speed(diameter, rpm)
  claim 2 * error.abs() <= physics.meter_a_minute()

  (355 * diameter * rpm + 56_500_000) / 113_000_000
}

// The Ra that a feed leaves in theory, in nanometers, rounded up.
pub fn roughness(operation: Operation, feed: Feed) -> Int {
  claim (result - 1) * 32 * operation.nose < 1000 * feed * feed <= result * 32 * operation.nose
  claim (result <= operation.roughness) == physics.is_smooth_enough(operation, feed)

  (1000 * feed * feed).ceil_div(32 * operation.nose)
}

// The cutting speed that the metal's figures give for this kind of cut.
pub fn wanted_speed(operation: Operation, kind: Kind) -> Int {
  match kind {
    :rough => operation.figures.rough_speed
    :finish => operation.figures.finish_speed
  }
}

// The highest spindle speed that keeps to the metal's cutting speed.
pub fn top_rpm(operation: Operation, cut: Cut) -> Int {
  claim physics.is_within_speed(wanted_speed(operation, cut.kind), cut.before, result)
  claim not physics.is_within_speed(wanted_speed(operation, cut.kind), cut.before, result + 1)

  wanted_speed(operation, cut.kind) * 113_000_000 / (355 * cut.before)
}

// The heaviest feed that the metal allows, and that a finishing cut is smooth enough with.
pub fn top_feed(operation: Operation, kind: Kind) -> Int {
  claim every feed: Feed { (feed <= result) == is_fine_enough(operation, kind, feed) }

  match kind {
    :rough => operation.figures.heaviest_feed
    :finish => min(
      operation.figures.heaviest_feed,
      (32 * operation.nose * operation.roughness / 1000).isqrt(),
    )
  }
}

// The slowest speed and the finest feed can always be used, since a turner would use them and
// take care. The motor's limit never gives way.
pub fn limits(operation: Operation, lathe: Lathe, cut: Cut) -> Limits {
  Limits {
    rpm: max(top_rpm(operation, cut), lathe.slowest()),
    feed: max(top_feed(operation, cut.kind), lathe.finest()),
    advance: Int(i128(lathe.watts()) * load_per_watt / load(operation, cut)),
  }
}

pub fn Limits.can_use(self, setting: Setting) -> Bool {
  setting.advance() <= @advance and setting.rpm <= @rpm and setting.feed <= @feed
}

// The quickest of the lathe's settings that can be used. Of two that are as quick, it takes the one
// with the slower spindle, which is kinder to the tool.
pub fn Limits.quickest(self, lathe: Lathe) -> Setting? {
  claim if result is some(chosen) {
    lathe.speeds.has(chosen.rpm) and lathe.feeds.has(chosen.feed) and @can_use(chosen)
  }

  claim every rpm in lathe.speeds {
    every feed in lathe.feeds {
      if @can_use(Setting { rpm, feed }) {
        result is some(chosen) and is_no_worse(chosen, rpm, feed)
      }
    }
  }

  var best: Setting? = none
  for rpm in lathe.speeds {
    for feed in lathe.feeds {
      setting = Setting { rpm, feed }
      if @can_use(setting) and beats(setting, best) { best = setting }
    }
  }

  best
}

fn beats(setting: Setting, best: Setting?) -> Bool {
  other = best else return true
  if setting.advance() == other.advance() { return setting.rpm < other.rpm }
  setting.advance() > other.advance()
}

// The setting for a cut, or none if the motor can't take it at any.
pub fn choose(operation: Operation, lathe: Lathe, cut: Cut) -> Setting? {
  claim if result is some(chosen) { is_fit(operation, lathe, cut, chosen) }
  claim if result is some(chosen) { watts(operation, cut, chosen) <= lathe.watts() }
  claim if result is some(chosen) { is_quickest(operation, lathe, cut, chosen) }
  claim (result is none) == stalls(operation, lathe, cut.before, cut.after)

  own = limits(operation, lathe, cut)
  prove every rpm in lathe.speeds {
    every feed in lathe.feeds {
      other = Setting { rpm, feed }
      if is_candidate(operation, lathe, cut, other) { own.can_use(other) }
    }
  }

  found = own.quickest(lathe)
  if found is some(Setting { rpm, feed }) {
    proof physics.power_rises(
      operation,
      cut.before,
      cut.after,
      lathe.slowest(),
      lathe.finest(),
      rpm,
      feed,
    )
  }

  found
}

// One setting for several cuts, which is the quickest that they all allow.
pub fn choose_for_all(operation: Operation, lathe: Lathe, cuts: [Cut]) -> Setting {
  proved require cuts.size > 0
    and every cut in cuts { not stalls(operation, lathe, cut.before, cut.after) }
  claim is_quickest_for_all(operation, lathe, cuts, result)

  var shared = limits(operation, lathe, cuts[0])
  for done, cut in cuts {
    invariant every setting: Setting {
      shared.can_use(setting)
        == every i in 0..max(done, 1) { limits(operation, lathe, cuts[i]).can_use(setting) }
    }

    own = limits(operation, lathe, cut)
    shared = Limits {
      rpm: min(shared.rpm, own.rpm),
      feed: min(shared.feed, own.feed),
      advance: min(shared.advance, own.advance),
    }
  }

  prove every cut in cuts { can_use_just_the_candidates(operation, lathe, cut) } by {
    limits_are_exact(operation, lathe, cut)
  }

  spec lightest = Setting { rpm: lathe.slowest(), feed: lathe.finest() }
  prove suits_all(operation, lathe, cuts, lightest)
  prove shared.can_use(lightest)
  shared.quickest(lathe) else never
}

spec fn can_use_just_the_candidates(operation: Operation, lathe: Lathe, cut: Cut) -> Bool {
  every rpm in lathe.speeds {
    every feed in lathe.feeds {
      setting = Setting { rpm, feed }
      limits(operation, lathe, cut).can_use(setting) == is_candidate(operation, lathe, cut, setting)
    }
  }
}

proof fn limits_are_exact(operation: Operation, lathe: Lathe, cut: Cut) {
  claim can_use_just_the_candidates(operation, lathe, cut)

  limits_are_no_tighter_than_needed(operation, lathe, cut)
}

// Each of the three limits that the code works out is just where the formulas put it.
pub proof fn limits_are_the_formulas(
  operation: Operation,
  lathe: Lathe,
  cut: Cut,
  setting: Setting,
) {
  spec rpm = setting.rpm
  spec feed = setting.feed
  claim (rpm <= top_rpm(operation, cut)) == is_slow_enough(operation, cut, rpm)
  claim (feed <= top_feed(operation, cut.kind)) == is_fine_enough(operation, cut.kind, feed)
  claim (setting.advance() <= limits(operation, lathe, cut).advance)
    == physics.is_within_whole_watts(operation, lathe, cut.before, cut.after, rpm, feed)
}

proof fn limits_are_no_tighter_than_needed(operation: Operation, lathe: Lathe, cut: Cut) {
  claim every setting: Setting {
    if is_fit(operation, lathe, cut, setting) { setting.rpm <= limits(operation, lathe, cut).rpm }
  }

  claim every setting: Setting {
    if is_fit(operation, lathe, cut, setting) { setting.feed <= limits(operation, lathe, cut).feed }
  }

  claim every setting: Setting {
    if physics.is_within_whole_watts(
      operation, lathe, cut.before, cut.after, setting.rpm, setting.feed,
    ) {
      setting.advance() <= limits(operation, lathe, cut).advance
    }
  }
}

// Whether a spindle speed keeps to the metal's speed for this kind of cut. Claims say that by this,
// and not by `wanted_speed`, which is the code that they check.
pub spec fn is_slow_enough(operation: Operation, cut: Cut, rpm: Int) -> Bool {
  figures = operation.figures
  speed = if cut.kind is :rough { figures.rough_speed } else { figures.finish_speed }
  physics.is_within_speed(speed, cut.before, rpm)
}

// Whether the metal takes a feed, and a finishing cut is smooth enough with it.
pub spec fn is_fine_enough(operation: Operation, kind: Kind, feed: Int) -> Bool {
  feed <= operation.figures.heaviest_feed
    and (kind is :rough or physics.is_smooth_enough(operation, feed))
}

// All that a setting has to be, for a cut to be taken with it.
pub spec fn is_fit(operation: Operation, lathe: Lathe, cut: Cut, setting: Setting) -> Bool {
  Setting { rpm, feed } = setting
  is_on_the_lathe = lathe.speeds.has(rpm) and lathe.feeds.has(feed)
  is_on_the_lathe
    and physics.is_within_power(operation, lathe, cut.before, cut.after, rpm, feed)
    and (is_slow_enough(operation, cut, rpm) or rpm == lathe.slowest())
    and (is_fine_enough(operation, cut.kind, feed) or feed == lathe.finest())
}

// A setting that the planner has to consider, which is any fit one that doesn't need the motor's
// last fraction of a watt.
pub spec fn is_candidate(operation: Operation, lathe: Lathe, cut: Cut, setting: Setting) -> Bool {
  is_fit(operation, lathe, cut, setting)
    and physics.is_within_whole_watts(
      operation, lathe, cut.before, cut.after, setting.rpm, setting.feed,
    )
}

// A setting is quicker than this speed and feed, or as quick with a spindle that's no faster.
spec fn is_no_worse(setting: Setting, rpm: Int, feed: Int) -> Bool {
  rpm * feed < setting.rpm * setting.feed
    or (rpm * feed == setting.rpm * setting.feed and setting.rpm <= rpm)
}

// The setting is a candidate, and no other is quicker.
pub spec fn is_quickest(operation: Operation, lathe: Lathe, cut: Cut, setting: Setting) -> Bool {
  is_candidate(operation, lathe, cut, setting) and every rpm in lathe.speeds {
    every feed in lathe.feeds {
      if is_candidate(operation, lathe, cut, Setting { rpm, feed }) {
        is_no_worse(setting, rpm, feed)
      }
    }
  }
}

spec fn suits_all(operation: Operation, lathe: Lathe, cuts: [Cut], setting: Setting) -> Bool {
  every cut in cuts { is_candidate(operation, lathe, cut, setting) }
}

// The setting is a candidate for each of the cuts, and no other such is quicker.
pub spec fn is_quickest_for_all(
  operation: Operation,
  lathe: Lathe,
  cuts: [Cut],
  setting: Setting,
) -> Bool {
  suits_all(operation, lathe, cuts, setting) and every other: Setting {
    if suits_all(operation, lathe, cuts, other) { is_no_worse(setting, other.rpm, other.feed) }
  }
}

// Whether a cut is too much for the motor even at the slowest speed and the finest feed.
pub spec fn stalls(operation: Operation, lathe: Lathe, before: Int, after: Int) -> Bool {
  not physics.is_within_whole_watts(
    operation,
    lathe,
    before,
    after,
    lathe.slowest(),
    lathe.finest(),
  )
}
