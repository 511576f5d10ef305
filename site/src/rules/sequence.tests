import ./choices { Choices }
import ./samples { old_lathe }
import ./shaft { Step }

const small_dial = Lathe { ..old_lathe, dial: Dial { ..old_lathe.dial, marks: 16, touch: 3 } }

fn wind_in(from: Int, turns: Int, divisions: Int) -> Winding {
  Winding { from, outward: none, inward: Amount { turns, divisions } }
}

test "the dial is wound on from the last reading, in full turns and divisions" {
  sequence = Choices.find(samples.shaft_of(samples.turn_to_40), small_dial).pick([3])
  expect sequence.winding(0) == wind_in(3, 1, 15)
  expect sequence.winding(1) == wind_in(2, 2, 0)
  expect sequence.winding(3) == wind_in(2, 0, 5)
}

test "the tool comes out to a full turn beyond the reading, and goes back in" {
  tip = Step { finished: 38_000, length: 40_000, roughness: 1600 }
  sequence = Choices.find(samples.shaft_of(samples.turn_to_40, [tip]), small_dial).pick([3, 1])
  expect sequence.passes.map(pass => pass.cut.after)
    == [46_900, 43_700, 40_500, 38_500, 38_000, 40_000]
  expect sequence.winding(3) == wind_in(2, 1, 4)
  expect sequence.winding(5)
    == Winding { ..wind_in(11, 1, 0), outward: Amount { turns: 2, divisions: 4 } }
}
