// What the page says of each limit for drawn jobs and lathes, against the plain model's answer.
import test_tabs { BrowserTab, css }
import ./drawn { open_drawn }
import ./rules/lathe { Lathe }
import ./rules/model { Row }
import ./rules/samples { shaft_of }
import ./rules/shaft { Figures, Operation }
import ./workshop { column }

with test_tabs

// The number that comes just before this unit, if the text has one.
fn figure_before(unit: Str, text: Str) -> F64? {
  (before, some(_)) = text.cut_text(" {unit}") else return none
  (try before.words().list().last()).replace(",", "").to_float()
}

fn expect_the_chart_to_add_up(tab: BrowserTab) {
  legend = tab.texts(css(".legend .power"))[0]
  available = figure_before("kW", legend) else never
  for i in 1..=tab.count(css(".dot")) {
    tip = tab.attribute(css(".dot:nth-of-type({i})"), "data-tip") else never
    needed = figure_before("kW", tip) else never
    expect tip.contains("too much for the motor") == (needed > available)
  }

  taken = figure_before("mm/min", tab.texts(css(".chart .lead"))[0]) else never
  expect taken <= (figure_before("mm/min", legend) else never)
}

test "a figure is shown on the side of its limit that it's said to be on, however near it is" {
  (operation, lathe) = samples.draw(each(0..20))
  :ways(ways) = model.answer(operation, lathe) else return

  // The motor has just what the first pass needs, or a watt less.
  motor = max(model.quickest(ways, lathe)[0].watts - each(0, 1), 50)
  tab = open_drawn(shaft_of(operation), Lathe { ..lathe, motor, efficiency: 100 })
  if tab.count(css(".chart")) > 0 { expect_the_chart_to_add_up(tab) }

  // The metal allows a little less than the slowest speed.
  limit = max(model.surface_speed(operation.start, lathe.slowest()) / 1_000_000, 1)
  figures = Figures { ..operation.figures, rough_speed: limit, finish_speed: limit }
  hurried = open_drawn(shaft_of(Operation { ..operation, figures }), lathe)
  for warning in hurried.texts(css(".caution", showing: "m/min")) {
    expect warning.contains("over the {limit} m/min")
      or (figure_before("m/min", warning) else never) > F64(limit)
  }
}

// What each dot has to say, going through the feeds for each speed in turn.
fn verdicts(operation: Operation, lathe: Lathe, row: Row) -> List<Text> {
  feeds = lathe.feeds.sorted()
  lathe.speeds.sorted()
    .flat_map(rpm => feeds.map(feed => model.verdict(operation, lathe, row, rpm, feed)))
}

const charted_jobs = 40

test "the chart gives every setting the model's verdict, on the first pass and the last" {
  (operation, lathe) = samples.draw(each(0..charted_jobs))
  :ways(ways) = model.answer(operation, lathe) else return
  rows = model.quickest(ways, lathe)
  tab = open_drawn(shaft_of(operation), lathe)
  for i in [0, rows.size - 1] {
    tab.click(column(tab, "Pass")[i])
    due = verdicts(operation, lathe, rows[i])
    for at, verdict in due {
      tip = tab.attribute(css(".dot:nth-of-type({at + 1})"), "data-tip") else never
      expect tip.cut_text(" kW, ").1 == verdict
    }

    expect tab.texts(css(".chart output"))[0].cut_text(" kW, ").1
      == model.verdict(operation, lathe, rows[i], rows[i].rpm, rows[i].feed)
    usable = due.count(it => it == "allowed" or it.contains("but the lathe has nothing"))
    expect tab.count(css(".dot.usable")) == usable
    expect tab.has_text(css(".chart .lead"), "can use {usable} of the {due.size},")
  }
}

test "those jobs meet all seven verdicts" {
  var seen = Set<Text>()
  for seed in 0..charted_jobs {
    (operation, lathe) = samples.draw(seed)
    :ways(ways) = model.answer(operation, lathe) else continue
    rows = model.quickest(ways, lathe)
    for i in [0, rows.size - 1] {
      for verdict in verdicts(operation, lathe, rows[i]) { seen.add(verdict) }
    }
  }

  expect seen.size == 7
}

test "the chart blames the kept levers for just those passes that are slower for them" {
  (operation, free) = samples.draw(each(0..30))
  lathe = Lathe { ..free, keeps_levers: true }
  (:ways(ways), :ways(alone)) =
    (model.answer(operation, lathe), model.answer(operation, free)) else return
  rows = model.quickest(ways, lathe)
  own = alone.first_where(it => it.size == rows.size) else panic("the same ways can be cut")
  tab = open_drawn(shaft_of(operation), lathe)
  for i in [0, rows.size / 2, max(rows.size - 2, 0), rows.size - 1] {
    tab.click(column(tab, "Pass")[i])
    is_slower = rows[i].rpm * rows[i].feed < own[i].rpm * own[i].feed
    expect tab.has_text(css(".chart"), "because the levers are kept") == is_slower
    expect tab.has_text(css(".chart"), "quickest") == not is_slower
  }
}
