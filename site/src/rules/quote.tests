import ./choices { Choices }
import ./samples { old_lathe, turn_to_40 }

const batch = Terms { pieces: 7, setup: 20, loading: 45, hourly_rate: 4000, material: 350 }

test "a batch pays for one setup, and for the rest by the piece" {
  expect price(batch, 269) == Quote {
    setup: Labor { seconds: 1200, yen: 1334 },
    turning: Labor { seconds: 1883, yen: 2093 },
    loading: Labor { seconds: 315, yen: 350 },
    material: 2450,
    seconds: 3398,
    total: 6227,
    each: 890,
  }
}

test "a favor costs nothing" {
  expect price(Terms { ..batch, hourly_rate: 0, material: 0 }, 269).total == 0
}

test "the largest batch of the slowest job has a price" {
  largest = Terms { pieces: 100_000, setup: 0, loading: 0, hourly_rate: 1_000_000, material: 0 }
  expect price(largest, 900_000_000).total == 25_000_000_000_000_000
  expect price(largest, 3_600_000_000).total == 100_000_000_000_000_000
}

test "a plan is priced for its cutting, and for the time between its passes" {
  // It spends 189 s cutting, and 20 s besides on each of four passes.
  expect Quote(batch, Choices.find(samples.shaft_of(turn_to_40), old_lathe).pick([none]))
    == price(batch, 269)
}
