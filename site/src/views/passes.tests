import test_tabs { css }
import ../workshop { column, fill, open_shaft }

with test_tabs

test "the table has every figure of every pass" {
  tab = open_shaft()
  headings = tab.texts(css(".passes thead th"))
  expect headings.map(heading => "{heading}: {column(tab, heading).join(", ")}") == [
    "Pass: 1 Rough, 2 Rough, 3 Rough, 4 Finish",
    "Dial: 31, 63, 15, 20",
    "Turns: 0, 0, 1, 1",
    "Wind in: +31, +32, +32, +5",
    "Depth mm: 1.55, 1.60, 1.60, 0.25",
    "To Ø mm: 46.90, 43.70, 40.50, 40.00",
    "rpm: 400, 400, 400, 800",
    "mm/rev: 0.40, 0.40, 0.40, 0.10",
    "m/min: 63, 59, 55, 102",
    "kW: 1.30, 1.26, 1.17, 0.09",
    "Cutting: 0:38, 0:38, 0:38, 1:15",
  ]
}

test "the readings double on a diameter dial, and count on from the touch" {
  tab = open_shaft()
  fill(tab, "Lathe", [("Reading at touch", "70")])
  tab.click("Diameter")

  // The dial is wound to 70 + 63, + 63, + 64 and + 10, and has 80 divisions.
  expect column(tab, "Dial") == ["53", "36", "20", "30"]
  expect column(tab, "Turns") == ["1", "2", "3", "3"]
  expect column(tab, "To Ø mm") == ["46.85", "43.70", "40.50", "40.00"]
  expect tab.has_text(css(".passes .lead"), "at 70. It shows diameter, so a division takes 0.05 mm")
}

test "the longest plan is listed to its end" {
  tab = open_shaft()
  fill(tab, "Metal", [("Finishing depth", "0.05"), ("Deepest cut", "0.05")])
  expect column(tab, "Pass").size == 100 and column(tab, "Pass")[99] == "100 Finish"
}
