// What to charge for a batch, in whole yen.
must not panic

import ./plan { PassSeconds }
import ./sequence { Sequence }

pub type Pieces = Int where 1 <= it <= 100_000
pub type SetupMinutes = Int where 0 <= it <= 1440
pub type LoadingSeconds = Int where 0 <= it <= 3600
pub type Yen = Int where 0 <= it <= 1_000_000

// `setup` is spent once. `loading` and `material` are for each piece.
pub data Terms {
  pieces: Pieces,
  setup: SetupMinutes,
  loading: LoadingSeconds,
  hourly_rate: Yen,
  material: Yen,
}

// Some time in the shop, and the price of it.
pub data Labor { seconds: Int, yen: Int }

pub data Quote {
  setup: Labor,
  turning: Labor,
  loading: Labor,
  material: Int,
  seconds: Int,
  total: Int,
  each: Int,
}

// The price of a batch, when each piece takes these passes.
pub fn Quote.new(terms: Terms, sequence: Sequence) -> Quote {
  claim is_fair(result, terms, sequence.work_seconds())

  price(terms, sequence.seconds())
}

// All that a quote has to be, when the passes on one piece take this long.
spec fn is_fair(quote: Quote, terms: Terms, pass_seconds: Int) -> Bool {
  work = terms.setup * 60 + terms.pieces * (pass_seconds + terms.loading)
  for_labor = quote.total - terms.pieces * terms.material
  is_charged_for(quote.setup, terms.setup * 60, terms)
    and is_charged_for(quote.turning, terms.pieces * pass_seconds, terms)
    and is_charged_for(quote.loading, terms.pieces * terms.loading, terms)
    and quote.material == terms.pieces * terms.material
    and quote.total == quote.setup.yen + quote.turning.yen + quote.loading.yen + quote.material
    and quote.seconds == work
    // The shop never works for less than its rate, and rounding costs the customer under three yen.
    and work * terms.hourly_rate <= for_labor * 3600 < work * terms.hourly_rate + 3 * 3600
    and (quote.each - 1) * terms.pieces < quote.total <= quote.each * terms.pieces
}

spec fn is_charged_for(line: Labor, seconds: Int, terms: Terms) -> Bool {
  line.seconds == seconds and (line.yen - 1) * 3600 < seconds * terms.hourly_rate <= line.yen * 3600
}

// Each line is rounded up to a whole yen by itself, so that the lines add up to the total.
fn price(terms: Terms, pass_seconds: PassSeconds) -> Quote {
  claim is_fair(result, terms, pass_seconds)

  setup = labor(terms.setup * 60, terms.hourly_rate)
  turning = labor(terms.pieces * pass_seconds, terms.hourly_rate)
  loading = labor(terms.pieces * terms.loading, terms.hourly_rate)
  material = terms.pieces * terms.material
  seconds = setup.seconds + turning.seconds + loading.seconds
  total = setup.yen + turning.yen + loading.yen + material
  Quote { setup, turning, loading, material, seconds, total, each: total.ceil_div(terms.pieces) }
}

fn labor(seconds: Int, hourly_rate: Yen) -> Labor {
  proved require 0 <= seconds <= 400_000_000_000_000

  Labor { seconds, yen: Int((i128(seconds) * i128(hourly_rate) + 3599) / 3600) }
}
