fn with_entries(entries: [(Field, Str)]) -> Sheet {
  var sheet = Sheet {}
  for (field, text) in entries { sheet.enter(field, text) }
  sheet
}

test "each field reaches its own place in the job" {
  sheet = with_entries([
    (:start, "60"), (:finished, "41.5"), (:length, "75"), (:roughness, "3.2"), (:nose, "0.8"),
    (:rough_speed, "81"), (:finish_speed, "122"), (:force, "2,100"),
    (:heaviest_feed, "0.33"), (:deepest_cut, "1.7"), (:finish_depth, "0.15"),
  ])
  figures = Figures {
    rough_speed: 81,
    finish_speed: 122,
    force: 2100,
    heaviest_feed: 330,
    deepest_cut: 1700,
    finish_depth: 150,
  }

  expect sheet.job()
    == Job { start: 60_000, finished: 41_500, length: 75_000, roughness: 3200, nose: 800, figures }
}

test "each field reaches its own place in the lathe and the terms" {
  sheet = with_entries([(:speeds, "300 90"), (:feeds, "0.1"), (:touch, "7"), (:handling, "25")])
  dial = Dial { scale: :radius, division: 50, marks: 80, touch: 7 }
  expect sheet.lathe()
    == Lathe { speeds: [90, 300], feeds: [100], motor: 2200, efficiency: 75, dial, handling: 25 }
  expect sheet.terms()
    == Terms { pieces: 12, setup: 20, loading: 60, hourly_rate: 4500, material: 600 }
}

test "looking up a metal replaces its figures, and nothing else" (metal: Metal, tool: Tool) {
  var sheet = with_entries([(:force, "999"), (:length, "75")])
  expect sheet.has_changes(:metal)
  sheet.look_up(metal, tool)
  expect not sheet.has_changes(:metal)
  expect (sheet.job().figures, sheet.job().length) == (handbook.figures(metal, tool), 75_000)
}

test "every mistake is listed once, at its own field" {
  expect Sheet {}.mistakes() == []

  sheet = with_entries([(:start, "x"), (:feeds, ""), (:touch, "80")])
  expect sheet.mistakes().map(mistake => mistake.field) == [:start, :feeds, :touch]

  advice = "This has to be less than the starting diameter."
  expect with_entries([(:finished, "50")]).mistakes() == [Mistake { field: :finished, advice }]
}

test "a sheet reads whenever it shows no mistake" (entries: [(Field, u16)]) {
  var sheet = Sheet {}
  for (field, number) in entries { sheet.enter(field, field.write(number)) }
  reads = {
    _ = (sheet.job(), sheet.lathe(), sheet.terms())
    true
  } catch _ {
    false
  }

  expect reads == sheet.mistakes().is_empty()
}

test "new diameters go back to the quickest way" {
  var sheet = Sheet { rough_cuts: 7 }
  sheet.enter(:length, "80")
  expect sheet.rough_cuts == 7
  sheet.enter(each(Field.start, Field.finished), "45")
  expect sheet.rough_cuts is none
}

test "taking up another job leaves the lathe as it is" (today: Sheet, filed: Sheet) {
  opened = today.with_job_of(filed)
  expect (opened.scale, opened.metal, opened.tool) == (today.scale, filed.metal, filed.tool)
  expect opened.rough_cuts == filed.rough_cuts
  expect [opened.text(:speeds), opened.text(:touch)] == [today.text(:speeds), today.text(:touch)]
  expect [opened.text(:start), opened.text(:force)] == [filed.text(:start), filed.text(:force)]
}

test "a filed job has every figure written out, and none from the shop as it was then" (
  today: Sheet,
  filed: Sheet,
  field: Field,
) {
  source = if field.part is :lathe or field is :hourly_rate { today } else { filed }
  expect today.with_job_of(filed).typed.get(field) == source.text(field)
}
