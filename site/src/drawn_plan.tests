// The plan that the page shows for drawn jobs and lathes, against the plain model's answer.
import test_tabs { BrowserTab, css }
import ./drawn { clock, depth, kw, mm, open_drawn, plain }
import ./rules/lathe { Lathe }
import ./rules/model { Row }
import ./rules/planner { Refusal }
import ./rules/samples { shaft_of }
import ./rules/shaft { Figures, Operation, Shaft, Step }
import ./workshop { column, measure, price, summary }

with test_tabs

fn meters_a_minute(row: Row) -> Text {
  (355.0 / 113.0 * F64(row.before) * F64(row.rpm) / 1e6 + 1e-9).to_fixed(0)
}

fn about(shaft: Shaft, step: Int) -> Text {
  if shaft.steps.size > 1 { "Step {step + 1}: " } else { "" }
}

fn finishing(rows: [Row], step: Int) -> Row { rows.last_where(row => row.step == step) else never }

// The first step that's over this many diameters long.
fn first_over(diameters: Int, shaft: Shaft) -> Int? {
  shaft.steps.find_where(it => it.length > diameters * it.finished)
}

fn wind(rows: [Row], i: Int, marks: Int) -> Text {
  further = rows[i].wound - (if i == 0 { 0 } else { rows[i - 1].wound })
  if further > 0 { return "+{further}" }
  (turns, rest) = (1 - further / marks, -further % marks)
  "Out {turns.with_noun("turn", "turns")}{if rest > 0 { " and {rest}" } else { "" }}, then in 1 turn"
}

fn expect_table(tab: BrowserTab, shaft: Shaft, lathe: Lathe, rows: [Row]) {
  (touch, marks) = (lathe.dial.touch, lathe.dial.marks)
  expect column(tab, "Pass") == List.filled_by(
    rows.size,
    i => "{i + 1} {if rows[i].is_finish { "Finish" } else { "Rough" }}",
  )
  expect column(tab, "Dial") == rows.map(row => "{(touch + row.wound) % marks}")
  expect column(tab, "Turns") == rows.map(row => "{(touch + row.wound) / marks}")
  expect column(tab, if shaft.steps.size > 1 { "Wind" } else { "Wind in" })
    == List.filled_by(rows.size, i => wind(rows, i, marks))
  expect column(tab, "Step") == rows.map(row => "{row.step + 1}")
  expect column(tab, "From mm") == rows.map(row => plain(row.starts_at))
  expect column(tab, "Stop mm") == rows.map(row => plain(row.stops_at))
  expect column(tab, "Depth mm") == rows.map(row => depth(row.before - row.after))
  expect column(tab, "To Ø mm") == rows.map(row => mm(row.after))
  expect column(tab, "rpm") == rows.map(row => "{row.rpm}")
  expect column(tab, "mm/rev") == rows.map(row => mm(row.feed))
  expect column(tab, "m/min") == rows.map(meters_a_minute)
  expect column(tab, "kW") == rows.map(row => kw(row.watts))
  expect column(tab, "Cutting") == rows.map(row => clock(row.seconds))

  support = match first_over(12, shaft) else first_over(3, shaft) {
    some(step) if shaft.steps.size > 1 =>
      "Support the end with the tailstock. Step {step + 1} needs it. "
    some(_) => "Support the end with the tailstock. "
    none => ""
  }

  scale = if lathe.dial.scale is :radius { "radius" } else { "diameter" }
  of_steps = if shaft.steps.size > 1 {
    " Touch only once, and measure From and Stop from the free end. A + is divisions to wind in. Where the tool comes out, Turns counts back down, and the last full turn in takes up the backlash."
  } else {
    ""
  }

  of_levers = if lathe.keeps_levers {
    " The levers are kept at one speed and one feed for each step's rough cuts."
  } else {
    ""
  }

  expect tab.texts(css(".passes .lead")) == [
    "{support}Touch the tool on the Ø{mm(shaft.start)} bar with the dial at {touch}. It shows {scale}, so a division takes {mm(model.bite(lathe))} mm off the diameter. Turns counts how often zero has gone by.{of_steps}{of_levers}",
  ]
}

fn expect_summary(tab: BrowserTab, shaft: Shaft, lathe: Lathe, rows: [Row]) {
  steps = shaft.steps.size
  seconds = model.seconds(rows, lathe)
  peak = rows.map(row => row.watts).max() else never
  expect summary(tab, "passes") == [
    "{rows.size}",
    if rows.size == 1 {
      "One finishing cut"
    } else if rows.size == steps {
      "{steps} finishing cuts"
    } else {
      "{rows.size - steps} rough, {steps} finish"
    },
  ]
  for step, wanted in shaft.steps {
    last = finishing(rows, step)
    over = last.after - wanted.finished
    size: List<Text> = [
      "Ø{mm(last.after)}",
      if over == 0 { "Exactly to size" } else { "{mm(over)} mm over" },
    ]
    ra = "Ra {plain(model.ra(model.operation_of(shaft, step), last.feed).round_up(10))}"
    if steps == 1 {
      expect summary(tab, "size") == size and summary(tab, "finish")[0] == ra
    } else {
      expect summary(tab, "step-{step + 1}") == size + ["{ra} in theory"]
    }
  }

  expect summary(tab, "power")
    == ["{kw(peak)} kW", "of {kw(model.available_watts(lathe))} available"]
  expect summary(tab, "time")
    == [clock(seconds), "{clock(rows.sum(row => row.seconds))} of it cutting"]

  // The first sheet has 12 pieces at ¥1.25 a second, and ¥9,600 to set up, load and buy the metal.
  expect price(tab) == "¥{(9600 + 15 * seconds).with_commas()}"
  expect tab.texts(css(".working"))[1] == "12 × {clock(seconds)}"
}

// What the turner has to be told about one step's passes.
fn step_warnings(operation: Operation, lathe: Lathe, rows: [Row]) -> List<Text> {
  var due = List<Text>()
  last = rows[rows.size - 1]
  if last.after != operation.finished {
    due.push(
      "{mm(last.after - operation.finished)} mm is left on the diameter. One more division would take off {mm(model.bite(lathe))} mm and leave the piece under size."
    )
  }

  if model.ra(operation, last.feed) > operation.roughness {
    due.push(
      "The finish won't reach Ra {plain(operation.roughness)}. Even the finest feed is too coarse, so use a larger nose radius, or allow for polishing."
    )
  }

  for row in rows {
    limit = model.speed_limit(operation, row.is_finish)
    if model.surface_speed(row.before, row.rpm) <= limit * 1_000_000 { continue }
    excess = if meters_a_minute(row) == "{limit}" {
      "just over the {limit} m/min that the metal allows"
    } else {
      "{meters_a_minute(row)} m/min, where the metal allows {limit}"
    }

    due.push(
      "Even {row.rpm} rpm is too fast at Ø{mm(row.before)}. That's {excess}, so the tool will wear quickly."
    )
    break
  }

  due
}

fn warnings(shaft: Shaft, lathe: Lathe, rows: [Row]) -> List<Text> {
  var due = List<Text>()
  for step in 0..shaft.steps.size {
    own = step_warnings(
      model.operation_of(shaft, step),
      lathe,
      rows.filter(row => row.step == step),
    )
    due.append(own.map(warning => about(shaft, step) + warning))
  }

  if rows.any(row => row.feed > shaft.figures.heaviest_feed) {
    due.push(
      "Even the finest feed is too heavy. The metal's figures allow {mm(shaft.figures.heaviest_feed)} mm/rev."
    )
  }

  if first_over(12, shaft) is some(step) {
    slender = if shaft.steps.size > 1 { "Step {step + 1}" } else { "This piece" }
    due.push(
      "{slender} is over 12 diameters long. It needs a steady rest as well as the tailstock, and may need lighter cuts."
    )
  }

  due
}

// The whole of what has to come off is drawn 250 high, and a figure is read to a hundredth.
fn expect_layers(tab: BrowserTab, shaft: Shaft, all_rows: [Row]) {
  step = all_rows[0].step
  (rows, finished) = (all_rows.filter(row => row.step == step), shaft.steps[step].finished)
  scale = 250.0 / F64(shaft.start - finished)
  expect tab.count(css(".band")) == rows.size
  for i in [0, rows.size / 2, rows.size - 1] {
    for (attribute, microns) in [
      ("y", shaft.start - rows[i].before),
      ("height", rows[i].before - rows[i].after),
    ] {
      drawn = measure(tab, ".band:nth-of-type({i + 1}) rect", attribute).to_float() else never
      expect (drawn - F64(microns) * scale).abs() < 0.006
    }
  }

  last = rows[rows.size - 1]
  expect tab.texts(css(".band text")).last()
    == "Pass {all_rows.size - step}: {depth(last.before - last.after)} deep, to Ø{mm(last.after)}"

  over = last.after - finished
  stated: List<Text> = if over == 0 { [] } else { ["{mm(over)} left on the diameter"] }
  expect tab.texts(css(".left-on")) == stated
}

fn expect_plan(tab: BrowserTab, shaft: Shaft, lathe: Lathe, rows: [Row]) {
  expect_table(tab, shaft, lathe, rows)
  expect_summary(tab, shaft, lathe, rows)
  expect tab.texts(css(".caution")) == warnings(shaft, lathe, rows)
  expect_layers(tab, shaft, rows)
}

fn reason(refusal: Refusal, shaft: Shaft, step: Int, lathe: Lathe) -> List<Text> {
  bite = model.bite(lathe)
  match refusal {
    :under_one_division => [
      "That's less than one division",
      "There's {mm((shaft.start - shaft.steps[step].finished) % bite)} mm to come off the diameter, and one division takes {mm(bite)} mm. All of it is left, for a file or emery cloth.",
    ]
    :dial_too_coarse => [
      "The dial is too coarse for this metal",
      "One division cuts {depth(bite)} mm deep, and the deepest cut is {mm(shaft.figures.deepest_cut)} mm.",
    ]
    :motor_too_weak => [
      "The motor can't take this cut",
      "Even one division, at the slowest speed and the finest feed, needs more than the {mm(model.available_watts(lathe))} kW that reaches the spindle.",
    ]
    :too_many_cuts => [
      "That would take more than 99 equal rough cuts",
      if step == 0 {
        "Start from a bar that's nearer the finished size, or plan the job in two stages."
      } else {
        "Bring its diameter nearer to step {step}'s, or plan the job in two stages."
      },
    ]
  }
}

fn quickest(steps: [List<List<Row>>], lathe: Lathe) -> List<Row> {
  model.in_order(steps.map(ways => model.quickest(ways, lathe)))
}

fn expect_the_models_answer(shaft: Shaft, lathe: Lathe) {
  tab = open_drawn(shaft, lathe)
  match model.shaft_answer(shaft, lathe) {
    :refused(step, refusal) => {
      said = reason(refusal, shaft, step, lathe)
      expect tab.texts(css(".no-plan h2, .no-plan p")) == [about(shaft, step) + said[0], said[1]]
      expect tab.count(css(".passes, .collar, .summary")) == 0
    }
    :steps(steps) => expect_plan(tab, shaft, lathe, quickest(steps, lathe))
  }
}

test "the page shows what a plain model works out" (seed: u32) {
  (operation, lathe) = samples.draw(seed)
  expect_the_models_answer(shaft_of(operation), lathe)
}

test "so it does for a shaft with several steps" {
  (shaft, lathe) = samples.draw_stepped(each(0..100))
  expect_the_models_answer(shaft, lathe)
}

test "so it does with the levers kept" {
  seed = each(0..60)
  (first, lathe) = samples.draw(seed)
  shaft = if seed % 2 == 0 { shaft_of(first) } else { samples.draw_stepped(seed).0 }
  expect_the_models_answer(shaft, Lathe { ..lathe, keeps_levers: true })
}

test "so it does at the ends of every range" (
  operation: Operation,
  others: List<Step>,
  lathe: Lathe,
) {
  // The form takes 48 of each, and a chart of that many is slow to draw.
  speeds = lathe.speeds[..min(lathe.speeds.size, 6)]
  feeds = lathe.feeds[..min(lathe.feeds.size, 6)]
  expect_the_models_answer(shaft_of(operation, others), Lathe { ..lathe, speeds, feeds })
}

test "so it does for the slowest job, a micron left on, and a motor that stalls" {
  (sample, lathe) = (samples.turn_to_40, samples.old_lathe)
  shallow = Figures { ..samples.steel, deepest_cut: 50, finish_depth: 50 }
  (operation, machine) = each(
    (
      Operation { ..sample, length: 5_000_000, figures: shallow },
      Lathe { ..lathe, speeds: [10], feeds: [5], handling: 3600 },
    ),
    (Operation { ..sample, finished: 39_999 }, lathe),
    (sample, Lathe { ..lathe, motor: 50, speeds: [800], feeds: [400] }),
  )
  expect_the_models_answer(shaft_of(operation), machine)
}

test "picking another way changes all of that to match" {
  (operation, lathe) = samples.draw(each(0..40))
  :ways(ways) = model.answer(operation, lathe) else return
  tab = open_drawn(shaft_of(operation), lathe)
  expect tab.count(css(".way")) == min(ways.size, 6)
  name = tab.texts(css(".way > span:first-child")).last() else never
  rough_cuts = if name == "No rough cut" { 0 } else { name.cut(' ').0.to_int() else never }
  picked = ways.first_where(rows => rows.size == rough_cuts + 1) else panic("{name} won't do")
  tab.click("{name}, {clock(model.seconds(picked, lathe))}")
  expect_plan(tab, shaft_of(operation), lathe, picked)
}

test "the drawn jobs meet every warning, and some have none" {
  var seen = List<Text>()
  for seed in 0..100 {
    (operation, lathe) = samples.draw(seed)
    :ways(ways) = model.answer(operation, lathe) else continue
    seen.push(warnings(shaft_of(operation), lathe, model.quickest(ways, lathe)).join(" "))
  }

  expect seen.has("")
  for words in ["is left on", "won't reach", "too fast", "too heavy", "steady rest"] {
    expect seen.any(text => text.contains(words))
  }
}
