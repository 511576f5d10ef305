import test_tabs { BrowserTab, css, open_tab, wait }
import ../workshop {
  click_twice, column, fill, notices, open_longest, open_steps, price, summary, totals,
}

with test_tabs

test "a shaft is typed in, a step at a time" {
  tab = open_tab("/")
  expect tab.has_text(css(".form"), "measured from the bar's free end to the step's shoulder")
  expect not tab.is_visible("Remove step 1")
  tab.type("Finished diameter", "40")
  for (step, finished, length) in [(2, "32", "70"), (3, "25", "30")] {
    tab.click("Add a step")
    expect tab.is_focused("Finished diameter (step {step})")
    tab.type("Finished diameter (step {step})", finished)
    tab.type("Length to turn (step {step})", length)
  }

  tab.click("Medium finish (step 1)")
  tab.reload()
  expect totals(tab) == ["9", "7:01", "¥15,915"] and tab.is_visible("Remove step 1")
  tab.click("Rough finish (step 2)")
  expect [1, 2, 3].map(step => tab.value("Smoothness, Ra (step {step})")) == ["6.3", "25", "1.6"]
}

test "a step that isn't smaller and shorter than the one before has a mistake" {
  tab = open_steps()
  (label, typed, figure) = each(
    ("Finished diameter (step 2)", "40", "diameter"),
    ("Length to turn (step 2)", "120", "length"),
  )
  tab.type(label, typed)
  expect tab.texts(css(".no-plan li")) == ["{label}: This has to be less than step 1's {figure}."]
  expect tab.attribute(label, "aria-invalid") == "true"
    and tab.count(css("[aria-invalid=true]")) == 1
  tab.click("Go to {label}")
  expect tab.is_focused(label) and totals(tab) == []
}

test "mistakes are listed with step 1's and the shared ones first, and then the later steps'" {
  tab = open_tab("/")
  tab.type("Finished diameter", "50")
  tab.click("Add a step")
  fill(tab, "Job", [("Finished diameter (step 2)", "60"), ("Length to turn (step 2)", "130")])
  fill(tab, "Lathe", [("Reading at touch", "80")])
  expect tab.texts(css(".no-plan li")) == [
    "Finished diameter (step 1): This has to be less than the starting diameter.",
    "Reading at touch: This has to be less than the divisions in a turn.",
    "Finished diameter (step 2): This has to be less than step 1's diameter.",
    "Length to turn (step 2): This has to be less than step 1's length.",
  ]
}

test "a new step takes the plan away, until it's filled in or removed" {
  tab = open_steps()
  tab.click("Add a step")
  expect totals(tab) == [] and tab.count(css(".no-plan li")) == 2
  if each(true, false) {
    tab.click("Remove step 4")
    expect totals(tab) == ["9", "7:01", "¥15,915"]
  } else {
    tab.type("Finished diameter (step 4)", "20")
    tab.type("Length to turn (step 4)", "10")
    expect summary(tab, "step-4")[0] == "Ø20.00"
  }
}

test "Undo brings back a step that was removed, and its pick" {
  tab = open_steps()
  for label in ["3 Rough", "3 rough cuts, 7:30", "Remove step 2"] { tab.click(label) }
  expect totals(tab) == ["7", "5:42", "¥14,730"] and notices(tab) == ["Removed step 2."]
  expect (column(tab, "From mm")[6], column(tab, "Stop mm")[6]) == ("30", "120")
  tab.click("Undo")
  expect totals(tab) == ["10", "7:30", "¥16,350"]
}

test "steps are removed down to one, even the one on show, and come back one at a time" {
  tab = open_steps()
  for label in ["7 Finish", "Remove step 3", "Remove step 1"] { tab.click(label) }
  expect (tab.value("Finished diameter"), tab.value("Length to turn")) == ("32", "70")
  expect summary(tab, "size")[0] == "Ø32.00" and not tab.is_visible("Remove step 1")
  for _ in 0..2 { tab.click("Undo") }
  expect totals(tab) == ["9", "7:01", "¥15,915"]
}

fn diameters(tab: BrowserTab) -> List<Text> {
  List.filled_by(tab.count(css(".step")), step => tab.value(css("#{field_id(:finished, step)}")))
}

const fine_steps: List<(Text, Text, Text)> = [
  ("40", "120", "1.6"), ("32", "70", "1.6"), ("25", "30", "1.6"),
]

test "a double click on Remove takes one step, and one Undo brings it back" {
  tab = open_steps(fine_steps)
  gap = each(80ms, 250ms)
  expect price(tab) == "¥16,095"
  click_twice(tab, "Remove step 2", gap)
  expect diameters(tab) == ["40", "25"] and price(tab) == "¥15,045"
  expect notices(tab) == ["Removed step 2."]
  tab.click("Undo")
  expect price(tab) == "¥16,095"
  click_twice(tab, "Remove step 1", gap)
  expect diameters(tab) == ["32", "25"] and price(tab) == "¥14,610"
}

test "a double click takes just the step that was pointed at, whatever then moves under it" {
  set_time_limit(120s)

  (count, width) = (each(2..=6), each(1280, 390))
  steps: List<(Text, Text, Text)> =
    List.filled_by(count, i => ("{45 - 5 * i}", "{120 - 20 * i}", "1.6"))
  all = steps.map(it => it.0)
  tab = open_steps(steps)
  tab.resize(width, 800)
  for step in 0..count {
    click_twice(tab, "Remove step {step + 1}", if step % 2 == 0 { 80ms } else { 400ms })
    expect diameters(tab) == all[..step] + all[step + 1..]
    expect notices(tab) == ["Removed step {step + 1}."]
    tab.click("Undo")
    expect diameters(tab) == all and notices(tab) == []
  }
}

test "so it does when the form scrolls back, and brings a finish mark under the pointer" {
  set_time_limit(120s)

  steps: List<(Text, Text, Text)> =
    List.filled_by(6, i => ("{45 - 5 * i}", "{120 - 20 * i}", "3.2"))
  tab = open_steps(steps)
  tab.resize(1280, 900)

  // The form's end is in view, so it has to scroll back by a step's height.
  tab.scroll_by(css(".form"), 0.0, 9999.0)
  wait(1s)
  click_twice(tab, "Remove step {each(5, 6)}", 80ms)
  expect [1, 2, 3, 4, 5].all(step => tab.value("Smoothness, Ra (step {step})") == "3.2")
  tab.click("Undo")
  expect diameters(tab) == steps.map(it => it.0)
}

test "nor does the rest of it take the handbook's figures in place of the workshop's own" {
  link = "Use the handbook's"
  tab = open_steps(fine_steps, [(:rough_speed, "60")])
  tab.resize(1280, 700)

  // Remove is scrolled to where the link will be, once the form is scrolled to its end.
  tab.scroll_by(css(".form"), 0.0, 9999.0)
  tab.focus(link)
  wait(1s)
  (place, remove) = (tab.bounding_box(link), tab.bounding_box("Remove step 3"))
  tab.scroll_by(css(".form"), 0.0, remove.y - place.y)
  wait(1s)
  tab.point_at("Remove step 3", 5.0, 5.0)
  tab.click("Remove step 3")
  tab.scroll_by(css(".form"), 0.0, 9999.0)
  tab.click(link)
  expect tab.is_visible(link) and notices(tab) == ["Removed step 3."]
  wait(1s)
  tab.click(link)
  expect not tab.is_visible(link)
}

test "every button under Job is a JobButton, which ignores the rest of a double click" {
  tab = open_steps(fine_steps, [(:rough_speed, "60")])
  expect tab.count(css("[data-job-button]")) > 0
  expect tab.texts(css(".entries button:not([data-job-button])")) == []
}

test "two clicks on Remove that are a second apart take two steps" {
  tab = open_steps(fine_steps)
  click_twice(tab, "Remove step 2", 1s)
  expect diameters(tab) == ["40"] and price(tab) == "¥13,290"
  for _ in 0..2 { tab.click("Undo") }
  expect diameters(tab) == ["40", "32", "25"] and price(tab) == "¥16,095"
}

test "a double click is one even if the hand slips, but a quick click after Undo is another" {
  tab = open_steps(fine_steps)
  for (x, y) in [(20.0, 5.0), (35.0, 15.0)] {
    tab.point_at("Remove step 2", x, y)
    tab.click("Remove step 2")
  }

  expect diameters(tab) == ["40", "25"]
  tab.click("Undo")
  tab.double_click("Remove step 2")
  expect diameters(tab) == ["40", "25"]
}

test "the keyboard stays on Remove, for the step that moves up" {
  tab = open_steps(fine_steps)
  tab.press_in("Remove step 2", "enter")
  expect diameters(tab) == ["40", "25"] and tab.is_focused("Remove step 2")
  tab.press("enter")
  expect diameters(tab) == ["40"] and tab.is_focused(css(".steps"))
}

test "two tabs share the steps, and Undo in one can't erase what's typed in the other" {
  (office, shop) = (open_steps(), open_tab("/"))
  shop.click("7 Finish")
  office.click("Remove step 3")
  expect office.is_visible("Undo") and totals(shop) == totals(office)
  shop.type("Length to turn (step 2)", "60")
  expect not office.is_visible("Undo") and column(office, "From mm").last() == "60"
}

test "there's no seventh step, and no hundredth rough cut in the sixth" {
  tab = open_longest()
  expect tab.is_disabled("Add a step")
  tab.type("Finished diameter (step 6)", "40.4")
  expect tab.is_visible("Step 6: That would take more than 99 equal rough cuts")
  tab.click("Go to Finished diameter (step 6)")
  expect tab.is_focused("Finished diameter (step 6)") and totals(tab) == []
}
