import random { Rng }

fn with_entries(entries: [(Field, Str)]) -> Sheet {
  var sheet = Sheet {}
  for (field, text) in entries { sheet.enter(field, text) }
  sheet
}

test "each field reaches its own place in the shaft" {
  sheet = with_entries([
    (:start, "60"), (:finished, "41.5"), (:length, "75"), (:roughness, "3.2"), (:nose, "0.8"),
    (:rough_speed, "81"), (:finish_speed, "122"), (:force, "2,100"),
    (:heaviest_feed, "0.33"), (:deepest_cut, "1.7"), (:finish_depth, "0.15"),
  ])
  figures = Figures {
    rough_speed: 81,
    finish_speed: 122,
    force: 2100,
    heaviest_feed: 330,
    deepest_cut: 1700,
    finish_depth: 150,
  }

  step = Step { finished: 41_500, length: 75_000, roughness: 3200 }
  expect sheet.shaft() == Shaft { start: 60_000, steps: [step], nose: 800, figures }
}

test "each field reaches its own place in the lathe and the terms" {
  sheet = with_entries([(:speeds, "300 90"), (:feeds, "0.1"), (:touch, "7"), (:handling, "25")])
  dial = Dial { scale: :radius, division: 50, marks: 80, touch: 7 }
  expect sheet.lathe()
    == Lathe { speeds: [90, 300], feeds: [100], motor: 2200, efficiency: 75, dial, handling: 25 }
  expect sheet.terms()
    == Terms { pieces: 12, setup: 20, loading: 60, hourly_rate: 4500, material: 600 }
}

test "looking up a metal replaces its figures, and nothing else" (metal: Metal, tool: Tool) {
  var sheet = with_entries([(:force, "999"), (:length, "75")])
  expect sheet.has_own_figures()
  sheet.look_up(metal, tool)
  expect not sheet.has_own_figures()
  expect (sheet.shaft().figures, sheet.shaft().steps[0].length)
    == (handbook.figures(metal, tool), 75_000)
}

test "every mistake is listed once, at its own field" {
  expect Sheet {}.mistakes() == []

  sheet = with_entries([(:start, "x"), (:feeds, ""), (:touch, "80")])
  expect sheet.mistakes().map(mistake => mistake.field) == [:start, :feeds, :touch]

  advice = "This has to be less than the starting diameter."
  expect with_entries([(:finished, "50")]).mistakes() == [Mistake { field: :finished, advice }]
}

test "a sheet reads whenever it shows no mistake" (entries: [(Field, u16, u8)]) {
  var sheet = each(Sheet {}, three_steps())
  for (field, number, step) in entries {
    sheet.enter(field, field.write(number), step % sheet.steps.size)
  }

  reads = {
    _ = (sheet.shaft(), sheet.lathe(), sheet.terms())
    true
  } catch _ {
    false
  }

  expect reads == sheet.mistakes().is_empty()
}

test "new diameters go back to the quickest way" {
  var sheet = Sheet {}
  sheet.pick(0, 7)
  sheet.enter(:length, "80")
  expect sheet.picks() == [7]
  sheet.enter(each(Field.start, Field.finished), "45")
  expect sheet.picks() == [none]
}

test "taking up another job leaves the lathe as it is" (today: Sheet, filed: Sheet) {
  opened = today.with_job_of(filed)
  expect (opened.scale, opened.metal, opened.tool) == (today.scale, filed.metal, filed.tool)
  expect opened.steps == filed.steps and opened.keeps_levers == today.keeps_levers
  expect [opened.text(:speeds), opened.text(:touch)] == [today.text(:speeds), today.text(:touch)]
  expect [opened.text(:start), opened.text(:force)] == [filed.text(:start), filed.text(:force)]
}

test "a filed job has every figure written out, and none from the shop as it was then" (
  today: Sheet,
  filed: Sheet,
  field: Field,
) {
  source = if field.part is :lathe or field is :hourly_rate { today } else { filed }
  expect today.with_job_of(filed).stand_in().typed.get(field) == source.text(field)
}

fn three_steps() -> Sheet {
  var sheet = with_entries([(:finished, "40"), (:roughness, "6.3")])
  for at, (finished, length, roughness) in [("32", "70", "3.2"), ("25", "30", "0.8")] {
    sheet.add_step()
    sheet.enter(:finished, finished, at + 1)
    sheet.enter(:length, length, at + 1)
    sheet.enter(:roughness, roughness, at + 1)
  }

  for step in 0..3 { sheet.pick(step, 4 + step) }
  sheet
}

test "each step's figures and pick reach their own place" {
  expect three_steps().picks() == [4, 5, 6]
  expect three_steps().shaft().steps == [
    Step { finished: 40_000, length: 120_000, roughness: 6300 },
    Step { finished: 32_000, length: 70_000, roughness: 3200 },
    Step { finished: 25_000, length: 30_000, roughness: 800 },
  ]
}

test "a new step has only the last one's smoothness, and there are six at most" {
  var sheet = three_steps()
  sheet.add_step()
  expect sheet.steps[3] == TypedStep { finished: "", length: "", roughness: "0.8" }
  expect sheet.mistakes().map(it => (it.field, it.step)) == [(:finished, 3), (:length, 3)]
  expect sheet.picks() == [none, none, none, none]
  for _ in 0..3 { sheet.add_step() }
  expect sheet.steps.size == 6
}

test "any step can be removed, but not the only one" {
  var sheet = three_steps(), left = three_steps().shaft().steps
  step = each(0..3)
  sheet.remove_step(step)
  _ = left.remove(step)
  expect sheet.shaft().steps == left and sheet.picks() == [none, none]
  for _ in 0..2 { sheet.remove_step(0) }
  expect sheet.shaft().steps == left[1..]
}

test "any step's diameter clears every pick, and its other figures clear none" {
  var sheet = three_steps()
  step = each(0..3)
  for field in [Field.length, Field.roughness] { sheet.enter(field, "50", step) }
  expect sheet.picks() == [4, 5, 6]
  sheet.enter(each(Field.start, Field.finished), "45", step)
  expect sheet.picks() == [none, none, none]
}

test "a change to a step that has gone touches no other" {
  var sheet = three_steps()
  sheet.enter(:finished, "10", 3)
  sheet.pick(3, 1)
  sheet.remove_step(3)
  expect sheet == three_steps()
}

test "a figure that can't be read is no mistake of the next step's" {
  var sheet = three_steps()
  field = each(Field.finished, Field.length)
  sheet.enter(field, "x", 1)
  expect sheet.mistakes().map(it => (it.field, it.step)) == [(field, 1)]
}

// Each of the made-up lathe's numbers, in some of the ways that it can be written.
const speed_spellings: List<Text> = [
  "45 045 ４５",
  "70 ７０",
  "110 0110",
  "175",
  "280 ２８０",
  "440",
  "700",
  "1100 1,100 １，１００",
]

const feed_spellings: List<Text> = [
  "0.05 .05 0.050", "0.08 ０．０８", "0.12", "0.16 .160", "0.2 0.20 ０。２", "0.25", "0.32",
  "0.4 .4 0.400",
]

// Writes each number up to three times, in any order, with anything that separates them.
fn respell(edit rng: Rng, numbers: [Text]) -> Text {
  var written = List<Text>()
  for spellings in numbers {
    forms = spellings.words().list()
    for _ in 0..=rng.below(3) { written.push(forms[rng.below(forms.size)]) }
  }

  rng.shuffle(edit written)
  gaps = [" ", "  ", "\n", ", ", "、", "\u{3000}"]
  written.map(word => word + gaps[rng.below(gaps.size)]).join("")
}

test "a list is made up if it has the first numbers in any form, and no fewer, others or mistake" (
  seed: u32,
) {
  var rng = random.new(seed), sheet = Sheet {}
  (field, numbers, other) =
    each((Field.speeds, speed_spellings, "46"), (Field.feeds, feed_spellings, "0.051"))
  sheet.enter(field, respell(edit rng, numbers))
  expect sheet.has_made_up_speeds() and sheet.has_made_up_feeds()

  gone = rng.below(numbers.size)
  fewer = numbers[..gone] + numbers[gone + 1..]
  for changed in [fewer, fewer + [other], numbers + [other], numbers + ["x"], []] {
    sheet.enter(field, respell(edit rng, changed))
    expect sheet.has_made_up_speeds() == (field is :feeds)
    expect sheet.has_made_up_feeds() == (field is :speeds)
  }
}
