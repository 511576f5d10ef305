// A slow, plain planner, written from README.md. It calls none of the code that it checks, and none
// of physics.stet, so keep it that way.
import ./lathe { Lathe }
import ./planner { Refusal }
import ./shaft { Operation, Shaft }

// One pass. `wound` counts divisions from the touch, and `seconds` is the time spent cutting.
pub data Row {
  step: Int,
  starts_at: Int,
  stops_at: Int,
  is_finish: Bool,
  divisions: Int,
  wound: Int,
  before: Int,
  after: Int,
  rpm: Int,
  feed: Int,
  watts: Int,
  seconds: Int,
}

// Each way is a list of its passes.
pub type Answer = refused(Refusal) | ways(List<List<Row>>)

pub fn bite(lathe: Lathe) -> Int {
  if lathe.dial.scale is :diameter { lathe.dial.division } else { lathe.dial.division * 2 }
}

pub fn available_watts(lathe: Lathe) -> Int { lathe.motor * lathe.efficiency / 100 }

// In microns a minute, rounded up.
pub fn surface_speed(diameter: Int, rpm: Int) -> Int { (diameter * rpm * 355).ceil_div(113) }

pub fn speed_limit(operation: Operation, is_finish: Bool) -> Int {
  if is_finish { operation.figures.finish_speed } else { operation.figures.rough_speed }
}

// In nanometers, rounded up.
pub fn ra(operation: Operation, feed: Int) -> Int {
  (feed * feed * 1000).ceil_div(operation.nose * 32)
}

// Force × depth × feed is in micronewtons, so with microns a minute there are 60 × 10¹² to a watt.
fn watts(operation: Operation, before: Int, after: Int, rpm: Int, feed: Int) -> Int {
  above = i128(operation.figures.force * (before - after) * feed) * i128(before * rpm * 355)
  below = i128(2 * 113) * i128(60_000_000_000_000)
  Int(above / below) + if above % below == 0 { 0 } else { 1 }
}

fn row(
  operation: Operation,
  lathe: Lathe,
  is_finish: Bool,
  from: Int,
  to: Int,
  slower_than: Int = Int.max_value(),
) -> Row? {
  (before, after) = (operation.start - from * bite(lathe), operation.start - to * bite(lathe))
  if before - after > operation.figures.deepest_cut * 2 { return none }

  starts_at = if is_finish { operation.next_shoulder } else { 0 }
  var best: Row? = none
  for i, rpm in lathe.speeds.sorted() {
    if i > 0 and surface_speed(before, rpm) > speed_limit(operation, is_finish) * 1_000_000 {
      break
    }

    for j, feed in lathe.feeds.sorted() {
      is_coarse = feed > operation.figures.heaviest_feed
        or (is_finish and ra(operation, feed) > operation.roughness)
      power = watts(operation, before, after, rpm, feed)
      if (j > 0 and is_coarse) or power > available_watts(lathe) { break }
      if rpm * feed >= slower_than { break }
      if best is some(other) and other.rpm * other.feed >= rpm * feed { continue }
      seconds = ((operation.length - starts_at) * 60).ceil_div(rpm * feed)
      best = Row {
        step: operation.step,
        starts_at,
        stops_at: operation.length,
        is_finish,
        divisions: to - from,
        wound: to,
        before,
        after,
        rpm,
        feed,
        watts: power,
        seconds,
      }
    }
  }

  best
}

// The same cut with the levers somewhere else.
fn at(operation: Operation, it: Row, rpm: Int, feed: Int) -> Row {
  seconds = ((it.stops_at - it.starts_at) * 60).ceil_div(rpm * feed)
  Row { ..it, rpm, feed, watts: watts(operation, it.before, it.after, rpm, feed), seconds }
}

// What the chart has to say of taking this pass at some setting.
pub fn verdict(operation: Operation, lathe: Lathe, it: Row, rpm: Int, feed: Int) -> Text {
  is_fast = surface_speed(it.before, rpm) > speed_limit(operation, it.is_finish) * 1_000_000
  is_coarse = feed > operation.figures.heaviest_feed
    or (it.is_finish and ra(operation, feed) > operation.roughness)
  if at(operation, it, rpm, feed).watts > available_watts(lathe) { return "too much for the motor" }
  if is_fast and lathe.speeds.any(other => other < rpm) { return "too fast for the metal" }
  if is_coarse and lathe.feeds.any(other => other < feed) { return "too coarse a feed" }

  var faults = List<Text>()
  if is_fast {
    faults.push("too fast for the metal, but the lathe has nothing slower")
  }

  if is_coarse {
    faults.push("too coarse a feed, but the lathe has nothing finer")
  }

  if faults.is_empty() { "allowed" } else { faults.join("; ") }
}

// Rough cuts all take the first one's setting. If that's too much for the motor on any of them, the
// first is worked out again for a lighter setting, until there's one that isn't.
fn with_levers_kept(operation: Operation, lathe: Lathe, rows: [Row]) -> List<Row> {
  var first = rows[0]
  loop {
    kept = rows.map(it => at(operation, it, first.rpm, first.feed))
    if kept.all(it => it.watts <= available_watts(lathe)) { return kept }
    from = first.wound - first.divisions
    first = row(operation, lathe, false, from, first.wound, slower_than: first.rpm * first.feed)
      else never
  }
}

fn way(
  operation: Operation,
  lathe: Lathe,
  roughed: Int,
  total: Int,
  finishing: Int,
  rough_cuts: Int,
) -> List<Row>? {
  roughing = total - finishing - roughed
  if rough_cuts > roughing or (rough_cuts == 0 and roughing > 0) { return none }

  var rows = List<Row>(), wound = roughed
  for i in 0..rough_cuts {
    share = (roughing + i) / rough_cuts
    rows.push(try row(operation, lathe, false, wound, wound + share))
    wound += share
  }

  if lathe.keeps_levers and rough_cuts > 0 { rows = with_levers_kept(operation, lathe, rows) }
  rows.push(try row(operation, lathe, true, wound, total))
  rows
}

pub fn answer(operation: Operation, lathe: Lathe, roughed: Int = 0) -> Answer {
  total = (operation.start - operation.finished) / bite(lathe)
  if total <= roughed { return :refused(:under_one_division) }
  if bite(lathe) > operation.figures.deepest_cut * 2 { return :refused(:dial_too_coarse) }
  if row(operation, lathe, false, 0, 1) is none { return :refused(:motor_too_weak) }

  var finishing = (operation.figures.finish_depth * 2 / bite(lathe)).clamp(1, total - roughed)
  while finishing > 1 and row(operation, lathe, true, total - finishing, total) is none {
    finishing -= 1
  }

  var found = List<List<Row>>()
  for rough_cuts in 0..100 {
    if way(operation, lathe, roughed, total, finishing, rough_cuts) is some(rows) {
      found.push(rows)
    }
  }

  if found.is_empty() { :refused(:too_many_cuts) } else { :ways(found) }
}

pub fn seconds(rows: [Row], lathe: Lathe) -> Int { rows.sum(it => it.seconds + lathe.handling) }

pub fn quickest(ways: [List<Row>], lathe: Lathe) -> List<Row> {
  ways.sorted_by(rows => (seconds(rows, lathe), rows.size))[0]
}

// Either the first step that can't be cut, or the ways to cut each.
pub type ShaftAnswer = refused(Int, Refusal) | steps(List<List<List<Row>>>)

pub fn operation_of(shaft: Shaft, step: Int) -> Operation {
  Operation {
    start: shaft.start,
    finished: shaft.steps[step].finished,
    length: shaft.steps[step].length,
    roughness: shaft.steps[step].roughness,
    nose: shaft.nose,
    figures: shaft.figures,
    step,
    next_shoulder: if shaft.steps.get(step + 1) is some(next) { next.length } else { 0 },
  }
}

pub fn shaft_answer(shaft: Shaft, lathe: Lathe) -> ShaftAnswer {
  var found = List<List<List<Row>>>(), roughed = 0, ended_at: Int = shaft.start
  for step, wanted in shaft.steps {
    if ended_at - bite(lathe) < wanted.finished { return :refused(step, :under_one_division) }
    match answer(operation_of(shaft, step), lathe, roughed) {
      :refused(refusal) => return :refused(step, refusal)
      :ways(ways) => {
        for it in ways[0] {
          if it.is_finish { ended_at = it.after } else { roughed = it.wound }
        }

        found.push(ways)
      }
    }
  }

  :steps(found)
}

// One way for each step, as the passes are taken.
pub fn in_order(ways: [List<Row>]) -> List<Row> {
  rows = ways.flat_map(it => it)
  rows.filter(it => not it.is_finish) + rows.filter(it => it.is_finish).reversed()
}
