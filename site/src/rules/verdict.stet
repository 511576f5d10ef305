// What the chart says of taking a cut at some setting. "Allowed" means within every limit. A pass
// can also use a setting that's too fast or too coarse, if the lathe has nothing slower or finer.
must not panic

import ./cutting { Cut, Limits, Setting, is_fine_enough, is_slow_enough }
import ./lathe { Lathe }
import ./physics
import ./shaft { Operation }

pub table Verdict         | words: Str {
  allowed                 | "allowed"
  nothing_slower          | "too fast for the metal, but the lathe has nothing slower"
  nothing_finer           | "too coarse a feed, but the lathe has nothing finer"
  nothing_slower_or_finer | "too fast for the metal, but the lathe has nothing slower; too coarse a feed, but the lathe has nothing finer"
  over_power              | "too much for the motor"
  too_fast                | "too fast for the metal"
  too_coarse              | "too coarse a feed"
}

// `limits` are this cut's. The chart works them out once for all its settings.
pub fn judge(operation: Operation, cut: Cut, limits: Limits, setting: Setting) -> Verdict {
  if setting.advance() > limits.advance { return :over_power }
  if setting.rpm > limits.rpm { return :too_fast }
  if setting.feed > limits.feed { return :too_coarse }

  is_fast = setting.rpm > cutting.top_rpm(operation, cut)
  is_coarse = setting.feed > cutting.top_feed(operation, cut.kind)
  match (is_fast, is_coarse) {
    (false, false) => :allowed
    (true, false) => :nothing_slower
    (false, true) => :nothing_finer
    (true, true) => :nothing_slower_or_finer
  }
}

// The harm that mustn't happen: a learner taking a setting that's over a limit for a good one.
pub proof fn allowed_is_within_every_limit(
  operation: Operation,
  lathe: Lathe,
  cut: Cut,
  setting: Setting,
) {
  spec said = judge(operation, cut, cutting.limits(operation, lathe, cut), setting).words

  claim (said == "allowed")
    == (is_slow_enough(operation, cut, setting.rpm)
      and is_fine_enough(operation, cut.kind, setting.feed)
      and physics.is_within_whole_watts(
        operation, lathe, cut.before, cut.after, setting.rpm, setting.feed,
      ))

  // `judge` says so just when the setting is within the three limits that the code works out.
  cutting.limits_are_the_formulas(operation, lathe, cut, setting)
}

// Each of the lathe's settings can be used, or else is ruled out for a limit that it's really over.
pub proof fn verdicts_are_true(operation: Operation, lathe: Lathe, cut: Cut, setting: Setting) {
  spec rpm = setting.rpm
  spec feed = setting.feed
  spec limits = cutting.limits(operation, lathe, cut)
  spec verdict = judge(operation, cut, limits, setting)

  require lathe.speeds.has(rpm) and lathe.feeds.has(feed)

  claim limits.can_use(setting) == cutting.is_candidate(operation, lathe, cut, setting)
  claim limits.can_use(setting) == not (verdict is :over_power | :too_fast | :too_coarse)
  claim (verdict is :over_power)
    == not physics.is_within_whole_watts(operation, lathe, cut.before, cut.after, rpm, feed)
  claim if verdict is :too_fast { not is_slow_enough(operation, cut, rpm) }
  claim if verdict is :too_coarse { not is_fine_enough(operation, cut.kind, feed) }

  cutting.limits_are_the_formulas(operation, lathe, cut, setting)
}
