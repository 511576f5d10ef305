// A lathe and an operation with round figures, for tests whose answers are worked out by hand, and
// others that are drawn at random.
import random { Rng }
import ./dial { Dial }
import ./lathe { Lathe }
import ./model { Row }
import ./plan { Pass, Plan }
import ./shaft { Figures, Operation, Shaft, Step }

// 1,500 W reach the cut, and a division takes 0.1 mm off the diameter.
pub const old_lathe = Lathe {
  speeds: [100, 200, 400, 800],
  feeds: [50, 100, 200, 400],
  motor: 2000,
  efficiency: 75,
  dial: Dial { scale: :radius, division: 50, marks: 80, touch: 0 },
  handling: 20,
}

pub const steel = Figures {
  rough_speed: 80,
  finish_speed: 120,
  force: 2000,
  heaviest_feed: 400,
  deepest_cut: 2500,
  finish_depth: 250,
}

pub const turn_to_40 = Operation {
  start: 50_000,
  finished: 40_000,
  length: 100_000,
  roughness: 1600,
  nose: 400,
  figures: steel,
}

// An operation and a lathe that a workshop might have, or a little worse. Values that are drawn
// from the whole of their types are nearly always refused, and these are mostly planned.
pub fn draw(seed: Int) -> (Operation, Lathe) {
  var rng = random.new(seed)
  start = spread(edit rng, 8000, 500_000)
  operation = Operation {
    start,
    finished: max(start - spread(edit rng, 80, start * 3 / 4), 500),
    length: spread(edit rng, 5000, 900_000),
    roughness: spread(edit rng, 200, 25_000),
    nose: spread(edit rng, 200, 1600),
    figures: Figures {
      rough_speed: spread(edit rng, 10, 300),
      finish_speed: spread(edit rng, 10, 400),
      force: spread(edit rng, 600, 4000),
      heaviest_feed: spread(edit rng, 60, 800),
      deepest_cut: spread(edit rng, 40, 6000),
      finish_depth: spread(edit rng, 20, 1500),
    },
  }

  marks = spread(edit rng, 10, 300)
  lathe = Lathe {
    speeds: gears(edit rng, 30, 2000).map(rpm => rpm),
    feeds: gears(edit rng, 30, 600).map(feed => feed),
    motor: spread(edit rng, 50, 4000),
    efficiency: spread(edit rng, 20, 100),
    dial: Dial {
      scale: if rng.chance(0.5) { :radius } else { :diameter },
      division: spread(edit rng, 5, 150),
      marks,
      touch: rng.below(marks),
    },
    handling: rng.below(60),
  }

  (operation, lathe)
}

// A shaft whose first step is this operation, with up to five of these others that fit after it.
pub fn shaft_of(operation: Operation, others: [Step] = []) -> Shaft {
  var steps: List<Step> = [
    Step { finished: operation.finished, length: operation.length, roughness: operation.roughness },
  ]
  for step in others {
    last = steps[steps.size - 1]
    if steps.size < 6 and step.finished < last.finished and step.length < last.length {
      steps.push(step)
    }
  }

  Shaft { start: operation.start, steps, nose: operation.nose, figures: operation.figures }
}

// A drawn operation with more steps after it, some of which are closer than a finishing cut or a
// division.
pub fn draw_stepped(seed: Int) -> (Shaft, Lathe) {
  (operation, lathe) = draw(seed)
  var rng = random.new(seed + 1), steps = List<Step>()
  var finished: Int = operation.finished, length: Int = operation.length
  for _ in 0..=rng.below(5) {
    finished = max(finished - spread(edit rng, 60, 6000), 500)
    length = max(length - spread(edit rng, 50, length), 100)
    steps.push(Step { finished, length, roughness: spread(edit rng, 200, 25_000) })
  }

  (shaft_of(operation, steps), lathe)
}

// Any number in a range, with each tenfold step as likely as the next.
fn spread(edit rng: Rng, low: Int, high: Int) -> Int {
  (F64(low) * (rng.float() * (F64(high) / F64(low)).ln()).exp()).to_int_clamped(low, high)
}

fn gears(edit rng: Rng, low: Int, high: Int) -> List<Int> {
  var found = List<Int>()
  for _ in 0..=rng.below(8) {
    gear = spread(edit rng, low, high)
    if not found.has(gear) { found.push(gear) }
  }

  found
}

// A pass as the model would write it.
pub fn row_of(way: Plan, pass: Pass) -> Row {
  collar = way.lathe.dial
  Row {
    step: pass.step,
    starts_at: pass.starts_at,
    stops_at: pass.stops_at,
    is_finish: pass.cut.kind is :finish,
    divisions: pass.divisions,
    wound: pass.reading.turns * collar.marks + pass.reading.mark - collar.touch,
    before: pass.cut.before,
    after: pass.cut.after,
    rpm: pass.setting.rpm,
    feed: pass.setting.feed,
    watts: way.watts(pass),
    seconds: pass.seconds(),
  }
}
