import json
import test_tabs { BrowserTab, css, open_blank_tab, open_tab, wait }
import time
import ../book { Entry }
import ../entry/fields as form_fields { Field }
import ../entry/stored { StoredSheet }
import ../workshop {
  book_column, click_twice, column, fill, notices, open_job, open_shaft, open_steps, price, save_as,
  summary,
}

with test_tabs

fn names(tab: BrowserTab) -> List<Text> { tab.texts(css(".book tbody .link")) }

test "saved jobs are listed, newest first, at the prices that were quoted" {
  tab = open_shaft()
  save_as(tab, "Shafts")
  fill(tab, "Price", [("Pieces", "1")])
  save_as(tab, "One spare")
  fill(tab, "Lathe", [("Time between passes", "90")])
  tab.reload()
  tab.click("Job book")
  expect names(tab) == ["One spare", "Shafts"]
  expect tab.texts(css(".work"))[0] == "S45C Ø50 → Ø40 × 100"
  expect book_column(tab, "Pieces") == ["1", "12"]
  expect book_column(tab, "Price") == ["¥2,512", "¥13,635"]
  for order in [["One spare", "Shafts"], ["Shafts", "One spare"]] {
    tab.click(css(".book th button", text: "Price"))
    expect names(tab) == [order[0], order[1]]
  }
}

test "a job opens on the lathe as it is now, and Undo brings back the one that was on the bench" {
  tab = open_shaft()
  save_as(tab, "Shafts")
  fill(tab, "Job", [("Finished diameter", "45")])
  fill(tab, "Lathe", [("One division", "0.025")])
  open_job(tab, "Shafts")
  expect summary(tab, "size")[0] == "Ø40.00"
    and column(tab, "Wind in") == ["+63", "+63", "+64", "+10"]
  tab.click("Undo")
  expect summary(tab, "size")[0] == "Ø45.00" and tab.value("One division") == "0.025"
}

test "a double click on Delete takes just the job that was pointed at" {
  set_time_limit(120s)

  tab = open_shaft()
  all: List<Text> = ["Pins", "Rollers", "Shafts"]
  for name in reverse all { save_as(tab, name) }
  tab.click("Job book")
  for name in all {
    click_twice(tab, "Delete {name}", 250ms)
    expect names(tab) == all.filter(other => other != name)
    tab.click("Undo")
    expect names(tab) == all
  }
}

test "a price finds its job, with or without a yen sign" {
  tab = open_tab("/")
  save_as(tab, "Pump shaft")
  tab.click("Job book")
  for search in ["¥15,105", "￥15,105", "pump ¥15,105", "15,105", "15105"] {
    tab.type("Search the book", search)
    expect names(tab) == ["Pump shaft"]
    tab.type("Search the book", "¥15,106")
    expect names(tab) == []
  }
}

fn search_for(tab: BrowserTab, search: Str) -> List<Text> {
  tab.type("Search the book", search)
  names(tab)
}

// Files an entry, and opens the book in Osaka.
fn open_book_of(entry: Entry) -> BrowserTab {
  tab = open_blank_tab()
  tab.set_time_zone("Asia/Tokyo")
  tab.visit("/")
  tab.store_file("jobs/{entry.id}", json.encode(entry).bytes)
  tab.reload()
  tab.click("Job book")
  wait(1s)
  tab
}

test "all that a row shows finds it, and so does its price, however that's typed" {
  (yen, grouped) = each((0, "0"), (980, "980"), (20_450, "20,450"), (123_456_789, "123,456,789"))
  name = each("Pins at ¥75", "田中 ￥3,000x2")

  // In Osaka, this is already the next year.
  quoted = time.parse("2026-12-31T20:00:00Z") else never
  tab = open_book_of(Entry { id: "1", name, quoted, work: "S45C Ø50 → Ø4", pieces: 6100, yen })
  cells = tab.texts(css(".book tbody tr > *"))
  expect cells.has("¥{grouped}")

  var searches = cells + cells.flat_map(cell => cell.words().list().map(word => "{word}"))
  for sign in ["", "¥", "￥", "¥ "] {
    for digits in [grouped, "{yen}", grouped.replace("0", "０").replace(",", "，")] {
      searches.push("{sign}{digits}")
    }
  }

  expect searches.filter(search => search_for(tab, search) != [name]) == []

  // A yen sign says that it's a price, so it doesn't find a number of pieces.
  expect search_for(tab, "¥6100") == []
}

test "a deleted job can be brought back" {
  tab = open_shaft()
  save_as(tab, "Shafts")
  tab.click("Job book")
  tab.click("Delete Shafts")
  expect names(tab) == [] and tab.count(css(".book .empty")) == 1
  tab.click("Undo")
  expect names(tab) == ["Shafts"]
}

test "a job isn't saved twice, or without a name or a quote" {
  tab = open_shaft()
  tab.click("Job book")
  tab.type("Name this job", "  ")
  expect tab.is_disabled("Save at ¥13,635")
  tab.type("Name this job", "Shafts")
  tab.press("enter")
  tab.press("enter")
  expect names(tab) == ["Shafts"]
  tab.click("Close")
  tab.type("Length to turn", "")
  tab.click("Job book")
  expect tab.is_visible("The job on the bench has no quote, so it can't be saved yet.")
}

test "two tabs share the sheet and the book, and neither loses the other's work" {
  office = open_shaft()
  shop = open_tab("/")
  office.type("Length to turn", "80")
  shop.type("Finished diameter", "44")
  save_as(office, "From the office")
  save_as(shop, "From the shop")
  office.click("Job book")
  expect names(office) == ["From the shop", "From the office"]
  expect office.texts(css(".work"))[1] == "S45C Ø50 → Ø44 × 80"
}

test "a job is saved at the price of the way that was picked, and opens that way" {
  tab = open_shaft()
  tab.click("2 rough cuts, 4:45")
  save_as(tab, "Shafts")
  tab.click("Use the quickest")
  tab.click("Job book")
  expect book_column(tab, "Price") == ["¥13,875"]
  tab.click("Close")
  open_job(tab, "Shafts")
  expect column(tab, "Wind in") == ["+47", "+48", "+5"] and price(tab) == "¥13,875"
}

test "a job that wasn't saved can be had back, after looking through two others" {
  tab = open_shaft()
  save_as(tab, "Shafts")
  tab.type("Finished diameter", "41")
  save_as(tab, "Pins")
  tab.type("Finished diameter", "45")
  for name in ["Shafts", "Pins"] { open_job(tab, name) }
  for diameter in ["40", "45"] {
    tab.click("Undo")
    expect tab.value("Finished diameter") == diameter
  }

  expect not tab.is_visible("Undo")
}

test "it can be had back after a long look, too" {
  tab = open_shaft()
  save_as(tab, "Shafts")
  tab.type("Finished diameter", "45")
  open_job(tab, "Shafts")
  wait(5m)
  tab.click("Undo")
  expect tab.value("Finished diameter") == "45"
}

test "Undo isn't left to erase what has since been typed in another tab" {
  office = open_shaft()
  shop = open_tab("/")
  save_as(office, "Shafts")
  office.type("Finished diameter", "45")
  open_job(office, "Shafts")
  expect office.is_visible("Undo")
  shop.type("Length to turn", "77")
  expect not office.is_visible("Undo")
}

test "a book whose jobs can't be read doesn't pass for an empty one" {
  tab = open_shaft()
  tab.store_file("jobs/old", `{"id": 3}`.bytes)
  tab.reload()
  tab.click("Job book")
  wait(1s)
  expect tab.has_text(css(".book"), "1 saved job can't be read")
}

test "a book that the browser won't read says so, and doesn't pass for an empty one" {
  (is_empty, is_unavailable, unreadable) = (each(true, false), each(true, false), each(0, 2))
  drawn = Condition.html(is_empty, is_unavailable, unreadable).text()
  expect drawn.contains("read the book, so some jobs may be missing") == is_unavailable
  expect drawn.contains("Jobs that you save are kept")
    == (is_empty and not is_unavailable and unreadable == 0)
}

test "every job that's stored is either listed or counted as unreadable" {
  (sound, damaged) = (each(0, 1), each(0..=3))
  tab = open_shaft()
  for i in 0..sound { save_as(tab, "Job {i}") }
  for i, text in ["", `{"id": "x", "name": "Pi`, "[]"][..damaged] {
    tab.store_file("jobs/{i}", text.bytes)
  }

  tab.reload()
  tab.click("Job book")
  wait(1s)
  counted = tab.texts(css(".book .unread")).sum(text => text.cut(' ').0.to_int() else never)
  expect (names(tab).size, counted) == (sound, damaged)
  expect tab.count(css(".book .empty")) == (if sound + damaged == 0 { 1 } else { 0 })
}

test "the notice gives prices just when the total differs, however the rates were typed" {
  // Each is the rate as it's typed, and the total at that rate.
  (filed, today) = (
    each(("4500", "¥13,635"), ("7,000", "¥17,211")),
    each(("４,５００", "¥13,635"), ("7000", "¥17,211"), ("0", "¥7,200")),
  )
  tab = open_shaft()
  fill(tab, "Price", [("Shop rate", filed.0)])
  save_as(tab, "Shafts")
  fill(tab, "Price", [("Shop rate", today.0), ("Pieces", "")])
  open_job(tab, "Shafts")
  expect tab.value("Shop rate") == today.0 and price(tab) == today.1
  prices = " It was quoted at {filed.1}, and comes to {today.1} today."
  expect notices(tab)
    == ["Opened “Shafts”, on the lathe as it is now.{if filed.1 == today.1 { "" } else { prices }}"]
}

test "a job is filed with every figure written out, so that a new handbook can't change it" {
  tab = open_tab("/")
  save_as(tab, "Shafts")
  tab.click("Job book")
  id = tab.attribute("Open Shafts", "data-id") else never
  file = tab.stored_file("jobs/{id}") else panic("the job wasn't stored")
  filed = json.parse(file.text()).at("sheet").decode<StoredSheet>().typed
  expect Field.all.all(field => filed.has(field))
  expect filed.get(:force) == "2,200" and filed.get(:rough_speed) == "100"
}

test "the book lists every step" {
  tab = open_steps()
  save_as(tab, "Stepped")
  tab.click("Job book")
  expect tab.texts(css(".work")) == ["S45C Ø50 → Ø40 × 120, Ø32 × 70, Ø25 × 30"]
}
