import test_tabs { css, open_tab }
import ../workshop { fill, open_shaft, price, summary, turning_time }

with test_tabs

test "the quote shows its working, and adds up" {
  tab = open_shaft()
  fill(tab, "Price", [
    ("Pieces", "7"),
    ("Shop rate", "4000"),
    ("Loading each piece", "45"),
    ("Material for each piece", "350"),
  ])
  expect tab.is_visible("Quote for 7 pieces")
  expect tab.has_text(css(".bill .lead"), "57 min in the shop at ¥4,000 an hour")
  expect tab.texts(css(".working"))
    == ["20 min", "7 × 4:29", "7 × 0:45", "7 × ¥350", "¥890 a piece, rounded up"]
  expect tab.texts(css(".amount")) == ["¥1,334", "¥2,093", "¥350", "¥2,450", "¥6,227"]
  expect summary(tab, "price") == ["¥6,227", "¥890 a piece"]
}

test "a batch may be one piece" {
  tab = open_tab("/")
  fill(tab, "Price", [("Pieces", "1")])
  expect tab.is_visible("Quote for 1 piece")
  expect tab.texts(css(".bill .lead"))[0].starts_with("28 min in the shop at ¥4,500 an hour")
  expect tab.texts(css(".amount")) == ["¥1,500", "¥459", "¥75", "¥600", "¥2,634"]
}

test "the quote follows the way that's picked" {
  // 12 pieces at ¥1.25 a second, with ¥1,500 to set up, ¥900 to load and ¥7,200 of metal.
  tab = open_shaft()
  expect price(tab) == "¥13,635"
  tab.click("2 rough cuts, 4:45")
  expect price(tab) == "¥13,875"
}

test "a mistake in the price takes away the quote, and leaves the plan" {
  tab = open_shaft()
  fill(tab, "Price", [("Pieces", "0")])
  expect price(tab) == "—" and turning_time(tab) == "4:29"
  expect tab.texts(css(".bill li")) == ["Pieces: Enter a whole number from 1 to 100,000."]
}
