import ./dial { Dial }
import ./samples { old_lathe, turn_to_40 }

fn split(operation: Operation, lathe: Lathe, finishing: Divisions, rough_cuts: RoughCuts) -> Plan {
  Plan.split(operation, lathe, finishing, rough_cuts) else panic("that split can be cut")
}

test "95 divisions are shared among three rough cuts, and five are kept for the finish" {
  plan = split(turn_to_40, old_lathe, 5, 3)
  expect plan.passes.map(pass => pass.divisions) == [31, 32, 32, 5]
  expect plan.passes.map(pass => pass.cut.after) == [46_900, 43_700, 40_500, 40_000]
  readings = plan.passes.map(pass => (pass.reading.turns, pass.reading.mark))
  expect readings == [(0, 31), (0, 63), (1, 15), (1, 20)]
  expect plan.remainder == 0
}

test "a diameter dial is wound twice as far for the same operation" {
  lathe = Lathe { ..old_lathe, dial: Dial { ..old_lathe.dial, scale: :diameter } }
  plan = split(turn_to_40, lathe, 10, 2)
  expect plan.passes.map(pass => pass.divisions) == [95, 95, 10]
  expect plan.finishing().reading == Reading { turns: 2, mark: 40 }
  expect plan.finishing().cut.after == 40_000
}

test "what's less than a division is left on, even if one more would come closer" {
  plan = split(Operation { ..turn_to_40, finished: 40_010 }, old_lathe, 5, 3)
  expect (plan.finishing().cut.after, plan.remainder) == (40_100, 90)
}

test "the time and the power add up over the passes" {
  // The rough cuts advance 160 mm a minute, and the finishing cut 80.
  plan = split(turn_to_40, old_lathe, 5, 3)
  expect plan.cutting_seconds() == 38 + 38 + 38 + 75
  expect plan.seconds() == 189 + 4 * 20

  // 2000 × 1.55 × 0.4 is 1,240 N, at 1.047 m/s.
  expect plan.peak_watts() == 1299
}

test "a step goes on from earlier roughing, and is finished only from the next shoulder" {
  middle = Operation { ..turn_to_40, step: 1, next_shoulder: 60_000 }
  plan = Plan.split(middle, old_lathe, 5, 2, roughed: 40) else panic("that split can be cut")
  expect plan.passes.map(pass => (pass.cut.before, pass.reading.mark))
    == [(46_000, 67), (43_300, 15), (40_500, 20)]
  expect plan.passes.map(pass => (pass.starts_at, pass.stops_at, pass.seconds()))
    == [(0, 100_000, 38), (0, 100_000, 38), (60_000, 100_000, 30)]
}

test "a split that can't be cut gives no plan" {
  expect Plan.split(turn_to_40, old_lathe, 5, 1) is none  // The rough cut would be 4.75 mm deep.
  expect Plan.split(turn_to_40, old_lathe, 5, 0) is none
  expect Plan.split(turn_to_40, old_lathe, 5, 96) is none
  expect Plan.split(turn_to_40, old_lathe, 0, 3) is none
  expect Plan.split(turn_to_40, old_lathe, 101, 0) is none
}
