import test_tabs { css, open_tab }
import ../workshop {
  column, fill, open_shaft, open_steps, picks, price, summary, totals, turning_time,
}

with test_tabs

test "the ways are listed with their times, and the quickest is in use" {
  // Two rough cuts take 75 s each, more take 38 s, the finish takes 75 s, and each pass adds 20 s.
  tab = open_shaft()
  expect tab.texts(css(".way .time")) == ["4:45", "4:29", "5:27", "6:25", "7:23", "8:21"]
  expect tab.attribute("3 rough cuts, 4:29", "aria-pressed") == "true"
  expect tab.has_text("3 rough cuts, 4:29", "quickest")
  expect not tab.is_visible("Use the quickest")
}

test "picking a way plans by it, until the quickest is asked for again" {
  tab = open_shaft()
  tab.click("2 rough cuts, 4:45")
  tab.reload()
  expect column(tab, "Wind in") == ["+47", "+48", "+5"] and turning_time(tab) == "4:45"
  expect tab.has_text(css("p.choice"), "You've picked 2 rough cuts. With 3, a piece takes 4:29.")
  tab.click("Use the quickest")
  expect turning_time(tab) == "4:29"
}

test "the list moves along to keep the picked way in its middle" {
  tab = open_shaft()
  tab.click("7 rough cuts, 8:21")
  expect tab.texts(css(".way .time")) == ["5:27", "6:25", "7:23", "8:21", "9:19", "10:17"]
}

test "a picked way that can no longer be cut gives way to the quickest" {
  tab = open_shaft()
  tab.click("2 rough cuts, 4:45")
  fill(tab, "Metal", [("Deepest cut", "2")])
  expect column(tab, "Wind in") == ["+31", "+32", "+32", "+5"]
}

test "it's kept, though, and is back once it can be cut again" {
  tab = open_tab("/")
  tab.click("6 rough cuts, 7:20")
  expect totals(tab) == ["7", "7:20", "¥16,200"]
  fill(tab, "Metal", [("Deepest cut", "1")])
  expect summary(tab, "passes")[1] == "9 rough, 1 finish"
  expect totals(tab) == ["10", "10:09", "¥18,735"] and picks(tab) == []
  tab.type("Deepest cut", "2.5")
  expect totals(tab) == ["7", "7:20", "¥16,200"]
  expect picks(tab) == ["You've picked 6 rough cuts. With 4, a piece takes 6:07. Use the quickest"]
}

test "a skim has only one way" {
  tab = open_shaft()
  tab.type("Finished diameter", "49.8")
  expect tab.is_visible("There's only one way to divide this job.")
  expect tab.is_visible("No rough cut, 2:50")
}

test "so has a step that needs no rough cut, and the first pass may be the last step's" {
  tab = open_steps([("49.8", "100", "1.6"), ("49.6", "40", "1.6")])
  expect tab.is_visible("Pass 1 of 2, the finishing cut of step 2")
  expect tab.is_visible("For step 2.")
  expect tab.has_text(css(".splits .lead"), "There's only one way to divide this step.")
  expect tab.count(css(".way")) == 1 and tab.is_visible("No rough cut, 1:52")
}

test "a bar's parts are as long as their times" {
  // Three rough cuts spend 189 s cutting and 80 s between passes, and the longest way takes 501 s.
  tab = open_shaft()
  expect tab.attribute(css("[aria-pressed=true] .cutting"), "style")?.contains("width: 37.72")
    == true
  expect tab.attribute(css("[aria-pressed=true] .handling"), "style")?.contains("width: 15.96")
    == true
}

test "picking the quickest way goes on following whichever is quickest" {
  tab = open_shaft()
  if each(false, true) { tab.click(css(".way", showing: "4 rough cuts")) }
  tab.click("3 rough cuts, 4:29")
  fill(tab, "Lathe", [("Time between passes", "60")])
  expect column(tab, "Wind in") == ["+47", "+48", "+5"]
}

test "the ways are those of the step on show, and each step keeps its own pick" {
  tab = open_steps()
  tab.click("3 Rough")
  tab.click("3 rough cuts, 7:30")
  expect column(tab, "To Ø mm").join(" ")
    == "45.30 40.50 37.90 35.20 32.50 29.00 25.50 25.00 32.00 40.00"
  expect price(tab) == "¥16,350"
  expect tab.has_text(
    css("p.choice"),
    "picked 3 rough cuts for step 2. With 2, a piece takes 7:01.",
  )

  tab.click("1 Rough")
  tab.click(css(".way", showing: "4 rough cuts"))
  tab.reload()
  expect column(tab, "Pass").size == 12 and picks(tab).size == 2
  tab.click("Use the quickest for step 1")
  expect price(tab) == "¥16,350"
}

test "picking keeps the step on show, whichever of its passes that is" {
  tab = open_steps()
  for _ in 0..each(0..9) { tab.click("Next pass") }
  shown = tab.texts(css(".splits strong"))
  expect shown.size == 1
  for count in [5, 2] {
    tab.click(css(".way", showing: "{count} rough cuts"))
    expect tab.texts(css(".splits strong")) == shown and tab.count(css(".band")) == count + 1
  }
}

test "so does a pick that takes away the pass on show" {
  tab = open_steps()
  tab.click(css(".way", showing: "5 rough cuts"))
  tab.click("5 Rough")
  tab.click("2 rough cuts, 7:01")
  expect tab.is_visible("For step 1.")
}
