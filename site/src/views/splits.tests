import test_tabs { css }
import ../workshop { column, fill, open_shaft, summary }

with test_tabs

test "the ways are listed with their times, and the quickest is in use" {
  // Two rough cuts take 75 s each, more take 38 s, the finish takes 75 s, and each pass adds 20 s.
  tab = open_shaft()
  expect tab.texts(css(".way .time")) == ["4:45", "4:29", "5:27", "6:25", "7:23", "8:21"]
  expect tab.attribute("3 rough cuts, 4:29", "aria-pressed") == "true"
  expect tab.has_text("3 rough cuts, 4:29", "quickest")
  expect not tab.is_visible("Use the quickest")
}

test "picking a way plans by it, until the quickest is asked for again" {
  tab = open_shaft()
  tab.click("2 rough cuts, 4:45")
  tab.reload()
  expect column(tab, "Wind in") == ["+47", "+48", "+5"] and summary(tab, "time")[0] == "4:45"
  expect tab.has_text(css("p.choice"), "You've picked 2 rough cuts. With 3, a piece takes 4:29.")
  tab.click("Use the quickest")
  expect summary(tab, "time")[0] == "4:29"
}

test "the list moves along to keep the picked way in its middle" {
  tab = open_shaft()
  tab.click("7 rough cuts, 8:21")
  expect tab.texts(css(".way .time")) == ["5:27", "6:25", "7:23", "8:21", "9:19", "10:17"]
}

test "a picked way that can no longer be cut gives way to the quickest" {
  tab = open_shaft()
  tab.click("2 rough cuts, 4:45")
  fill(tab, "Metal", [("Deepest cut", "2")])
  expect column(tab, "Wind in") == ["+31", "+32", "+32", "+5"]
}

test "a skim has only one way" {
  tab = open_shaft()
  tab.type("Finished diameter", "49.8")
  expect tab.is_visible("There's only one way to divide this job.")
  expect tab.is_visible("No rough cut, 2:50")
}

test "a bar's parts are as long as their times" {
  // Three rough cuts spend 189 s cutting and 80 s between passes, and the longest way takes 501 s.
  tab = open_shaft()
  expect tab.attribute(css("[aria-pressed=true] .cutting"), "style")?.contains("width: 37.72")
    == true
  expect tab.attribute(css("[aria-pressed=true] .handling"), "style")?.contains("width: 15.96")
    == true
}

test "picking the quickest way goes on following whichever is quickest" {
  tab = open_shaft()
  tab.click("3 rough cuts, 4:29")
  fill(tab, "Lathe", [("Time between passes", "60")])
  expect column(tab, "Wind in") == ["+47", "+48", "+5"]
}
