import ./samples { old_lathe, turn_to_40, steel }
import ./shaft { Figures }

const first_cut = Cut { kind: :rough, before: 50_000, after: 46_000 }
const last_cut = Cut { kind: :finish, before: 40_500, after: 40_000 }

test "the formulas agree with a handbook's arithmetic" {
  setting = Setting { rpm: 400, feed: 200 }

  // π × 50 mm × 400 rpm is 62.83 m/min, and 2000 × 2 mm × 0.2 mm is 800 N, so it takes 837.8 W.
  expect surface_speed(50_000, 400) == 63
  expect watts(turn_to_40, first_cut, setting) == 838

  // 100 mm at 80 mm a minute.
  expect seconds(turn_to_40.length, setting) == 75

  // 0.2² / (32 × 0.4) mm is 3.125 µm.
  expect roughness(turn_to_40, 200) == 3125
}

test "a setting can be used up to each limit, and not past it" {
  // 80 m/min is 509 rpm at 50 mm, and 1,500 W is 143 mm a minute.
  found = limits(turn_to_40, old_lathe, first_cut)
  expect found == Limits { rpm: 509, feed: 400, advance: 143_239 }
  for (rpm, feed) in [(509, 281), (358, 400)] { expect found.can_use(Setting { rpm, feed }) }
  for (rpm, feed) in [(509, 282), (510, 50), (100, 401)] {
    expect not found.can_use(Setting { rpm, feed })
  }
}

test "of two settings that are as quick, the slower spindle is chosen" {
  expect choose(turn_to_40, old_lathe, first_cut) == Setting { rpm: 200, feed: 400 }
}

test "the finishing cut takes the coarsest feed that's smooth enough" {
  expect choose(turn_to_40, old_lathe, last_cut) == Setting { rpm: 800, feed: 100 }

  // A feed of 0.2 mm leaves exactly Ra 3.125.
  expect choose(Operation { ..turn_to_40, roughness: 3125 }, old_lathe, last_cut)?.feed == 200
  expect choose(Operation { ..turn_to_40, roughness: 3124 }, old_lathe, last_cut)?.feed == 100
}

test "the slowest speed and finest feed are used when even they are too much for the operation" {
  fussy = Operation { ..turn_to_40, roughness: 100, figures: Figures { ..steel, finish_speed: 5 } }
  expect choose(fussy, old_lathe, last_cut) == Setting { rpm: 100, feed: 50 }
}

test "there's no setting for a cut that would stall the motor" {
  // The lightest setting takes 53 W, and 37 W reach the cut.
  expect choose(turn_to_40, Lathe { ..old_lathe, motor: 50 }, first_cut) is none
}

test "the watts agree with floating point" (operation: Operation, cut: Cut, setting: Setting) {
  depth = F64(cut.before - cut.after) / 2000.0
  newtons = F64(operation.figures.force) * depth * F64(setting.feed) / 1000.0
  meters_a_second = 3.141592653589793 * F64(cut.before) / 1e6 * F64(setting.rpm) / 60.0
  exact = newtons * meters_a_second
  expect exact <= F64(watts(operation, cut, setting)) <= exact * 1.0000001 + 1.0
}
