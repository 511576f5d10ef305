// Keeping the levers where they are while roughing, on the lathe of a first visit.
import test_tabs { BrowserTab, css, open_tab }
import ./workshop {
  book_column, column, fill, levers_box, notices, open_job, open_longest, open_part, open_steps,
  open_stored, save_as, summary, toggle_levers, totals, turning_time,
}

with test_tabs

// Each pass's speed and feed.
fn settings(tab: BrowserTab) -> List<Text> {
  (speeds, feeds) = (column(tab, "rpm"), column(tab, "mm/rev"))
  List.filled_by(speeds.size, i => "{speeds[i]} {feeds[i]}")
}

fn is_ticked(tab: BrowserTab) -> Bool {
  open_part(tab, "Lathe")
  tab.is_checked(levers_box)
}

test "the starting job's rough cuts all take the first one's speed and feed" {
  tab = open_tab("/")
  expect not is_ticked(tab) and totals(tab) == ["5", "6:07", "¥15,105"]
  expect settings(tab) == ["440 0.25", "440 0.32", "440 0.32", "700 0.25", "1100 0.12"]
  toggle_levers(tab)
  expect column(tab, "Dial") == ["43", "7", "51", "15", "20"]
  expect settings(tab) == ["440 0.25", "440 0.25", "440 0.25", "440 0.25", "1100 0.12"]
  expect column(tab, "Cutting")[..4] == ["1:06", "1:06", "1:06", "1:06"]
  expect totals(tab) == ["5", "6:59", "¥15,885"] and summary(tab, "price")[1] == "¥1,324 a piece"
  tab.click("4 Rough")
  expect tab.texts(css(".levers dd")) == ["440", "0.25", "Ø32.50"]
}

test "the other ways' times follow, and a pick outlasts ticking and unticking" {
  tab = open_tab("/")
  toggle_levers(tab)
  expect tab.texts(css(".way .time")) == ["6:59", "7:15", "8:27", "9:39", "10:51", "12:03"]
  tab.click("6 rough cuts, 8:27")
  expect settings(tab) == List<Text>.filled(6, "440 0.32") + ["1100 0.12"]
  expect totals(tab) == ["7", "8:27", "¥17,205"]
  toggle_levers(tab)
  expect settings(tab).size == 7 and totals(tab) == ["7", "7:20", "¥16,200"]
  toggle_levers(tab)
  expect totals(tab) == ["7", "8:27", "¥17,205"]
}

test "another number of rough cuts may become the quickest" {
  tab = open_steps([("27", "200", "1.6")], [(:start, "40")])
  expect summary(tab, "passes")[1] == "3 rough, 1 finish" and turning_time(tab) == "6:35"
  toggle_levers(tab)
  expect column(tab, "To Ø mm") == ["36.90", "33.80", "30.70", "27.50", "27.00"]
  expect settings(tab)[..4] == List<Text>.filled(4, "700 0.32")
    and totals(tab) == ["5", "6:47", "¥15,705"]
  expect tab.is_visible("3 rough cuts, 7:09") and tab.has_text("4 rough cuts, 6:47", "quickest")
}

test "each step has its own setting, and the readings and finishing cuts don't change" {
  tab = open_steps()
  headings = ["Step", "Dial", "Turns", "Wind", "To Ø mm", "From mm", "Stop mm"]
  (columns, finishing) = (headings.map(heading => column(tab, heading)), settings(tab)[6..].list())
  toggle_levers(tab)
  expect settings(tab)[..6]
    == ["440 0.25", "440 0.25", "700 0.25", "700 0.25", "700 0.32", "700 0.32"]
  expect headings.map(heading => column(tab, heading)) == columns
    and settings(tab)[6..] == finishing
  expect totals(tab) == ["9", "7:02", "¥15,930"]
}

test "a job with one rough cut, or none, is the same either way" {
  tab = open_tab("/")
  if each(false, true) { toggle_levers(tab) }
  fill(tab, "Job", [("Finished diameter", "46")])
  expect settings(tab) == ["440 0.32", "700 0.12"] and turning_time(tab) == "2:58"
  tab.type("Finished diameter", "49.6")
  expect column(tab, "Pass") == ["1 Finish"] and turning_time(tab) == "1:46"
}

test "the first cut's setting gives way, if a later cut would be too much for the motor at it" {
  // At 175 rpm and 0.32, the first cut takes 1,642 W of the 1,650, and the deeper second 1,659.
  tab = open_steps([("152", "120", "1.6")], [(:start, "159")])
  expect settings(tab)[..2] == ["175 0.32", "175 0.25"]
  toggle_levers(tab)
  expect column(tab, "Depth mm") == ["1.60", "1.65", "0.25"]
  expect settings(tab)[..2] == ["175 0.25", "175 0.25"]
  expect summary(tab, "power") == ["1.30 kW", "of 1.65 available"]
}

test "no lever moves in any of the longest shaft's 99 rough cuts a step" {
  tab = open_longest()
  toggle_levers(tab)
  used = settings(tab)
  expect used.size == 600 and used[..594].chunks(99).all(step => step.all(it => it == step[0]))

  // 100 m/min is 318 rpm at Ø100, and 630 rpm at the Ø50.5 that the sixth step starts from.
  expect (used[0], used[593]) == ("280 0.32", "440 0.32")
}

test "the words above the table say that the levers are kept, on paper too" {
  tab = open_tab("/")
  is_kept = each(false, true)
  if is_kept { toggle_levers(tab) }
  if each(false, true) { tab.set_printing(true) }
  said = "The levers are kept at one speed and one feed for each step's rough cuts."
  expect tab.has_text(css(".passes .lead"), said) == is_kept
}

test "the box is remembered, and opening a job or pressing Undo leaves it alone" {
  tab = open_tab("/")
  save_as(tab, "Shafts")
  tab.type("Finished diameter", "46")
  toggle_levers(tab)
  tab.reload()
  expect is_ticked(tab)
  open_job(tab, "Shafts")
  expect is_ticked(tab)
  expect notices(tab)[0].ends_with("It was quoted at ¥15,105, and comes to ¥15,885 today.")
  tab.click("Undo")
  expect is_ticked(tab) and summary(tab, "size")[0] == "Ø46.00"
  tab.click("Job book")
  expect book_column(tab, "Price") == ["¥15,105"]
}

test "Undo outlasts unticking in another tab, and a job that was saved ticked doesn't tick it" {
  (office, shop) = (open_tab("/"), open_tab("/"))
  toggle_levers(shop)
  save_as(office, "Shafts")
  office.type("Finished diameter", "46")
  open_job(office, "Shafts")
  toggle_levers(shop)
  expect notices(office)[0].ends_with("It was quoted at ¥15,885, and comes to ¥15,105 today.")
  office.click("Undo")
  expect not is_ticked(office) and summary(office, "size")[0] == "Ø46.00"
  open_job(office, "Shafts")
  expect not is_ticked(shop) and totals(office) == ["5", "6:07", "¥15,105"]
}

test "a lathe that was stored before there was a box opens unticked" {
  stored = `{"metal":"s45c","tool":"carbide","scale":"radius","typed":[["handling","30"]],"later_steps":[]}`
  tab = open_stored(stored)
  expect not is_ticked(tab) and totals(tab) == ["5", "6:57", "¥15,855"]
}
