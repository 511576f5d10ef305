import ./dial { Dial, Scale }
import ./model { Row }
import ./samples { old_lathe, turn_to_40, steel }
import ./shaft { Figures }

fn divisions_of(way: Plan) -> List<Int> { way.passes.map(pass => pass.divisions) }

test "the quickest way isn't always the one with the fewest cuts" {
  // Two rough cuts are deep enough to need half the advance, at least for the first of them.
  ways = Ways.find(turn_to_40, Lathe { ..old_lathe, handling: 10 })
  expect ways.plans[..3].map(way => (way.rough_cuts(), way.seconds()))
    == [(2, 255), (3, 229), (4, 277)]
  expect divisions_of(ways.quickest()) == [31, 32, 32, 5]
}

test "someone may ask for another number of rough cuts, if it can be cut that way" {
  ways = Ways.find(turn_to_40, old_lathe)
  expect divisions_of(ways.pick(5)) == [19, 19, 19, 19, 19, 5]
  expect ways.pick(1) == ways.quickest()
  expect ways.pick(none) == ways.quickest()
}

test "a skim is one finishing cut" {
  ways = Ways.find(Operation { ..turn_to_40, finished: 49_650 }, old_lathe)
  expect ways.plans.map(divisions_of) == [[3]]
  expect ways.quickest().remainder == 50
}

test "the finishing cut is at least one division, and no more than the motor can take" {
  light = Operation { ..turn_to_40, figures: Figures { ..steel, finish_depth: 10 } }
  expect Ways.find(light, old_lathe).quickest().finishing().divisions == 1

  // At the lightest setting, 2 mm deep takes 46 W, 1.6 mm takes 36.2 W and 1.65 mm takes 37.4 W.
  heavy = Operation { ..turn_to_40, figures: Figures { ..steel, finish_depth: 2000 } }
  expect Ways.find(heavy, Lathe { ..old_lathe, motor: 50 }).quickest().finishing().divisions == 32
}

test "a finishing cut is no deeper than what earlier roughing left" {
  expect Ways.find(turn_to_40, old_lathe, roughed: 97).plans.map(divisions_of) == [[3]]
  expect Ways.find(turn_to_40, old_lathe, roughed: 100) fails Refusal.under_one_division
}

test "each refusal has its reason" {
  expect Ways.find(
    Operation { ..turn_to_40, finished: 49_901 },
    old_lathe,
  ) fails Refusal.under_one_division

  delicate = Operation { ..turn_to_40, figures: Figures { ..steel, deepest_cut: 49 } }
  expect Ways.find(delicate, old_lathe) fails Refusal.dial_too_coarse

  feeble = Lathe { ..old_lathe, motor: 50, speeds: [800], feeds: [400] }
  expect Ways.find(turn_to_40, feeble) fails Refusal.motor_too_weak

  expect Ways.find(
    Operation { ..turn_to_40, start: 600_000 },
    old_lathe,
  ) fails Refusal.too_many_cuts
}

test "99 rough cuts are allowed, and 100 are not" {
  shallow = Figures { ..steel, deepest_cut: 50, finish_depth: 50 }
  expect Ways.find(Operation { ..turn_to_40, figures: shallow }, old_lathe).quickest().rough_cuts()
    == 99

  one_more = Operation { ..turn_to_40, finished: 39_900, figures: shallow }
  expect Ways.find(one_more, old_lathe) fails Refusal.too_many_cuts
}

// A turner who follows a plan's dial readings and nothing else. Returns the diameter that's left.
fn follow_the_dial(way: Plan) -> Int {
  collar = way.lathe.dial
  var radius = F64(way.operation.start) / 2.0, turns = 0, mark = collar.touch
  for pass in way.passes {
    while (turns, mark) != (pass.reading.turns, pass.reading.mark) {
      mark += 1
      if mark == collar.marks { (turns, mark) = (turns + 1, 0) }
      radius -= F64(collar.division) / (if collar.scale is :radius { 1.0 } else { 2.0 })
    }
  }

  (radius * 2.0).to_int() else panic("a diameter is a number")
}

type Removal = Int where 1 <= it <= 1200
type Motor = Int where 50 <= it <= 3000

// A claim can't catch a planner that refuses too much, so this one has to answer.
test "an everyday operation is planned, and following the dial cuts it to size" (
  removal: Removal,
  motor: Motor,
  collar: Dial,
) {
  operation = Operation { ..turn_to_40, finished: turn_to_40.start - removal * 10 }
  lathe = Lathe { ..old_lathe, motor, dial: collar }
  bite = collar.division * (if collar.scale is :radius { 2 } else { 1 })
  if removal * 10 < bite {
    expect Ways.find(operation, lathe) fails Refusal.under_one_division
    return
  }

  way = Ways.find(operation, lathe).quickest()
  expect follow_the_dial(way) == operation.finished + removal * 10 % bite
  expect way.remainder == removal * 10 % bite
}

fn rows_of(way: Plan) -> List<Row> { way.passes.map(pass => samples.row_of(way, pass)) }

fn expect_the_models_answer(operation: Operation, lathe: Lathe) {
  wanted = model.answer(operation, lathe)
  ways = Ways.find(operation, lathe) catch refusal {
    expect wanted == :refused(refusal)
    return
  }

  all_rows = ways.plans.map(rows_of)
  expect wanted == :ways(all_rows)
  expect rows_of(ways.quickest()) == model.quickest(all_rows, lathe)
  expect ways.plans.map(way => way.seconds()) == all_rows.map(rows => model.seconds(rows, lathe))
}

test "a workshop's operations are planned or refused as a plain model has it" (seed: u32) {
  (operation, lathe) = samples.draw(seed)
  expect_the_models_answer(operation, lathe)
  expect_the_models_answer(operation, Lathe { ..lathe, keeps_levers: true })
}

test "so are operations and lathes at the ends of their ranges" (
  operation: Operation,
  lathe: Lathe,
) {
  expect_the_models_answer(operation, lathe)
}

test "the drawn operations are mostly planned, and meet every refusal" {
  var refusals = List<Refusal>()
  for seed in 0..200 {
    (operation, lathe) = samples.draw(seed)
    _ = Ways.find(operation, lathe) catch refusal { refusals.push(refusal) }
  }

  expect refusals.size < 100 and Refusal.all.all(refusal => refusals.has(refusal))
}

fn settings_of(way: Plan) -> List<(Int, Int)> {
  way.passes.map(pass => (Int(pass.setting.rpm), Int(pass.setting.feed)))
}

test "keeping the levers changes only rough cuts' settings, and the first's only for the motor" {
  var slowed = 0, clashes = 0
  for seed in 0..200 {
    (operation, lathe) = samples.draw(seed)
    free = Ways.find(operation, lathe) catch _ { continue }
    kept = Ways.find(operation, Lathe { ..lathe, keeps_levers: true })
    expect kept.plans.map(divisions_of) == free.plans.map(divisions_of)
    for i, way in kept.plans {
      (rough, alone) = (way.passes[..way.rough_cuts()], free.plans[i])
      expect way.finishing() == alone.finishing() and way.peak_watts() <= lathe.watts()
      expect rough.all(pass => pass.setting == rough[0].setting)

      first = alone.passes[0].setting
      is_clash = rough.any(pass => cutting.watts(operation, pass.cut, first) > lathe.watts())
      expect (way.passes[0].setting != first) == is_clash
      if is_clash { clashes += 1 } else if way.seconds() > alone.seconds() { slowed += 1 }
    }
  }

  // The drawn operations meet both cases often.
  expect slowed > 50 and clashes > 50
}

test "kept levers suit a later cut that's a division deeper, to the watt" {
  // 3 divisions are shared as 1 and 2. At 400 rpm and 0.4 mm, they take 41.9 W and 83.6 W.
  light = Operation { ..turn_to_40, finished: 49_200 }
  (motor, kept) = each((84, (400, 400)), (83, (200, 400)))
  lathe = Lathe { ..old_lathe, motor, efficiency: 100, keeps_levers: true }
  expect settings_of(Ways.find(light, lathe).pick(2))[..2] == [kept, kept]
}

test "only equal cuts count toward a refusal, though ones that deepen as the bar thins would do" {
  operation = Operation { ..turn_to_40, start: 200_000, finished: 20_000 }
  lathe = Lathe { ..old_lathe, motor: 80 }
  expect Ways.find(operation, lathe) fails Refusal.too_many_cuts

  total = whole_divisions(operation, lathe)
  var wound = 0, cuts = 0
  while wound < total {
    from = wound
    while wound < total and pass_between(operation, lathe, :rough, from, wound + 1) is not none {
      wound += 1
    }

    cuts += 1
  }

  expect cuts == 92
}
