// A turner follows the page, and not the Plan. So this works a pretend lathe by what the page says,
// and then measures the bar.
import test_tabs { css }
import ./drawn { depth, mm, open_drawn }
import ./rules/dial { Dial }
import ./rules/model
import ./rules/samples { shaft_of }
import ./workshop { column, summary }

with test_tabs

// A lathe that's worked by the words beside the dial, and knows nothing of any plan. Its screw has
// a full turn of backlash, of which `slack` is what has to be wound in before the tool moves.
type Slide { collar: Dial, mark: Int, diameter: Int, slack: Int = 0 }

// `direction` is 1 for in, and -1 for out.
fn Slide.turn(edit self, divisions: Int, direction: Int) {
  for _ in 0..divisions {
    @mark = (@mark + direction).floor_mod(@collar.marks)
    if 0 <= @slack - direction <= @collar.marks {
      @slack -= direction
    } else {
      @diameter -= direction * @collar.division * (if @collar.scale is :radius { 2 } else { 1 })
    }
  }
}

fn Slide.wind(edit self, amounts: Str, direction: Int) {
  for amount in amounts.split_text(" and ") {
    (count, some(unit)) = amount.cut(' ') else panic("{amounts}")
    expect ["full turn", "division"].has(unit.trim_suffix("s"))
    size = if unit.starts_with("full turn") { @collar.marks } else { 1 }
    @turn(size * (count.to_int() else panic("{amounts}")), direction)
  }
}

// Follows a sentence such as "Wind in 1 full turn and 15 divisions, from 3 to 2."
fn Slide.obey(edit self, order: Str) {
  from = @mark
  match order.split_text(", ").list() {
    [inward, marks] => {
      @wind(inward.trim_prefix("Wind in "), 1)
      expect marks == "from {from} to {@mark}."
    }
    [outward, inward, mark] => {
      @wind(outward.trim_prefix("Wind out "), -1)
      @wind(inward.trim_prefix("then in "), 1)
      expect mark == "to {@mark}."
    }
    else => panic("{order}")
  }
}

// Reads a line such as "Step 2, from 30 to 70 mm".
fn microns_run(line: Str) -> List<Int> {
  figures = line.words().list().filter_map(word => word.to_float())
  figures.map(it => (it * 1000.0).round().to_int() else never)
}

test "a turner who does just what the dial says ends at size, or over by what's stated" {
  set_time_limit(120s)

  // Stepping through every pass is slow, so this takes fewer jobs.
  seed = each(0..90)
  (first, lathe) = samples.draw(seed)
  shaft = if seed < 50 { shaft_of(first) } else { samples.draw_stepped(seed).0 }
  if model.shaft_answer(shaft, lathe) is :refused(_, _) { return }

  // The bar is measured at its end, and at the micron on each side of every shoulder.
  places: List<Int> = [0] + shaft.steps.flat_map(it => [it.length - 1, it.length])
  var bar = List.filled(places.size, Int(shaft.start))

  tab = open_drawn(shaft, lathe)
  (speeds, feeds, depths) = (column(tab, "rpm"), column(tab, "mm/rev"), column(tab, "Depth mm"))
  var slide = Slide { collar: lathe.dial, mark: lathe.dial.touch, diameter: shaft.start }
  for i in 0..speeds.size {
    if i > 0 { tab.click("Next pass") }
    slide.obey(tab.texts(css(".order"))[0])
    [from, to] = microns_run(tab.texts(css(".run"))[0]) else panic("a pass has two ends")
    for at, place in places {
      if place < from or place >= to { continue }
      expect depth(bar[at] - slide.diameter) == depths[i]
      bar[at] = slide.diameter
    }

    expect tab.texts(css(".reading, .figured, .levers dd")) == [
      "{slide.mark}",
      "{mm(slide.mark * lathe.dial.division)} mm",
      speeds[i],
      feeds[i],
      "Ø{mm(slide.diameter)}",
    ]
  }

  expect tab.is_disabled("Next pass")
  for at, place in places {
    if shaft.steps.find_last_where(it => place < it.length) is some(step) {
      over = bar[at] - shaft.steps[step].finished
      stated = summary(tab, if shaft.steps.size > 1 { "step-{step + 1}" } else { "size" })[1]
      expect 0 <= over < model.bite(lathe)
      expect stated == (if over == 0 { "Exactly to size" } else { "{mm(over)} mm over" })
    } else {
      expect bar[at] == shaft.start
    }
  }
}
