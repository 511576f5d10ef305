// What to charge for a batch, in whole yen.
must not panic

pub type Pieces = Int where 1 <= it <= 100_000
pub type SetupMinutes = Int where 0 <= it <= 1440
pub type LoadingSeconds = Int where 0 <= it <= 3600
pub type Yen = Int where 0 <= it <= 1_000_000

// The slowest job that can be entered takes less than this.
pub type PassSeconds = Int where 0 <= it <= 1_000_000_000

// `setup` is spent once. `loading` and `material` are for each piece.
pub data Terms {
  pieces: Pieces,
  setup: SetupMinutes,
  loading: LoadingSeconds,
  hourly_rate: Yen,
  material: Yen,
}

// Some time in the shop, and the price of it.
pub data Labor { seconds: Int, yen: Int }

pub data Quote {
  setup: Labor,
  turning: Labor,
  loading: Labor,
  material: Int,
  seconds: Int,
  total: Int,
  each: Int,
}

// Each line is rounded up to a whole yen by itself, so that the lines add up to the total.
pub fn Quote.new(terms: Terms, pass_seconds: PassSeconds) -> Quote {
  spec work = terms.setup * 60 + terms.pieces * (pass_seconds + terms.loading)
  spec for_labor = result.total - terms.pieces * terms.material
  claim result.total == result.setup.yen + result.turning.yen + result.loading.yen + result.material
  claim result.seconds == work

  // The shop never works for less than its rate, and rounding costs the customer under three yen.
  claim work * terms.hourly_rate <= for_labor * 3600 < work * terms.hourly_rate + 3 * 3600
  claim (result.each - 1) * terms.pieces < result.total <= result.each * terms.pieces

  setup = labor(terms.setup * 60, terms.hourly_rate)
  turning = labor(terms.pieces * pass_seconds, terms.hourly_rate)
  loading = labor(terms.pieces * terms.loading, terms.hourly_rate)
  material = terms.pieces * terms.material
  seconds = setup.seconds + turning.seconds + loading.seconds
  total = setup.yen + turning.yen + loading.yen + material
  Quote { setup, turning, loading, material, seconds, total, each: total.ceil_div(terms.pieces) }
}

fn labor(seconds: Int, hourly_rate: Yen) -> Labor {
  proved require 0 <= seconds <= 100_000_000_000_000

  Labor { seconds, yen: Int((i128(seconds) * i128(hourly_rate) + 3599) / 3600) }
}
