import test_tabs { BrowserTab, css }
import ../workshop { levers_box, open_part, open_stored, picks, price, totals, turning_time }

with test_tabs

const stepped_and_picked = [
  `{"metal":"s45c","tool":"carbide","scale":"radius",`,
  `"typed":[["finished","40"],["roughness","6.3"]],"rough_cuts":3,"later_steps":[`,
  `{"finished":"32","length":"70","roughness":"3.2"},`,
  `{"finished":"25","length":"30","roughness":"0.8","rough_cuts":4}],"keeps_levers":true}`,
].join("")

// Each step's diameter, length and Ra, as the form has them.
fn steps_shown(tab: BrowserTab) -> List<Text> {
  labels = ["Finished diameter", "Length to turn", "Smoothness, Ra"]
  List.filled_by(
    tab.count(css(".step")),
    step => labels.map(label => tab.value("{label} (step {step + 1})")).join(" "),
  )
}

fn expect_stepped_and_picked(tab: BrowserTab) {
  expect steps_shown(tab) == ["40 120 6.3", "32 70 3.2", "25 30 0.8"]
  expect picks(tab).map(said => "{said.cut('.').0}")
    == ["You've picked 3 rough cuts for step 1", "You've picked 4 rough cuts for step 3"]
  expect totals(tab) == ["12", "8:43", "¥17,445"]
}

test "a sheet is stored as it always was, so that an earlier release can read it" {
  written = json.encode(json.decode<Sheet>(stepped_and_picked))
  expect written == stepped_and_picked.replace(`["roughness"`, `["length","120"],["roughness"`)
}

test "any stored sheet is read with all that it held, and the starting figures for the rest" (
  found: StoredSheet,
) {
  read = json.decode<Sheet>(json.encode(found))
  expect (read.metal, read.tool, read.scale) == (found.metal, found.tool, found.scale)
  expect read.keeps_levers == found.keeps_levers
  expect read.steps[0].rough_cuts == found.rough_cuts and read.steps[1..] == found.later_steps

  starting = Sheet { metal: found.metal, tool: found.tool }
  for field in Field.all {
    expect read.text(field) == (found.typed.get(field) else starting.text(field))
  }
}

test "a stored sheet with a seventh step can't be read" {
  step = `{"finished":"","length":"","roughness":""}`
  for later in [5, 6] {
    text = `{"later_steps":[` + List.filled(later, step).join(",") + "]}"
    expect (json.try_decode<Sheet>(text) is none) == (later == 6)
  }
}

test "a stored sheet opens with its steps, its picks and its levers" {
  tab = open_stored(stepped_and_picked)
  expect_stepped_and_picked(tab)
  open_part(tab, "Lathe")
  expect tab.is_checked(levers_box)
}

test "its first step can be removed, and Undo brings back every step and pick" {
  tab = open_stored(stepped_and_picked)
  tab.click("Remove step 1")
  expect steps_shown(tab) == ["32 70 3.2", "25 30 0.8"] and picks(tab) == []
  expect turning_time(tab) == "6:06" and price(tab) == "¥15,090"
  tab.click("Undo")
  expect_stepped_and_picked(tab)
  tab.reload()
  expect_stepped_and_picked(tab)
}

test "a sheet from before there were steps opens with its pick" {
  tab = open_stored(
    `{"metal":"s45c","tool":"carbide","scale":"radius","typed":[["finished","40"],["length","100"]],"rough_cuts":4}`
  )
  expect totals(tab) == ["5", "4:46", "¥13,890"]
  expect picks(tab) == ["You've picked 4 rough cuts. With 2, a piece takes 3:35. Use the quickest"]
}
