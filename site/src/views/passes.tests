import test_tabs { BrowserTab, css }
import ../workshop { column, fill, open_longest, open_shaft, open_steps }

with test_tabs

test "the table has every figure of every pass" {
  tab = open_shaft()
  headings = tab.texts(css(".passes thead th"))
  expect headings.map(heading => "{heading}: {column(tab, heading).join(", ")}") == [
    "Pass: 1 Rough, 2 Rough, 3 Rough, 4 Finish",
    "Step: 1, 1, 1, 1",
    "Dial: 31, 63, 15, 20",
    "Turns: 0, 0, 1, 1",
    "Wind in: +31, +32, +32, +5",
    "Depth mm: 1.55, 1.60, 1.60, 0.25",
    "To Ø mm: 46.90, 43.70, 40.50, 40.00",
    "From mm: 0, 0, 0, 0",
    "Stop mm: 100, 100, 100, 100",
    "rpm: 400, 400, 400, 800",
    "mm/rev: 0.40, 0.40, 0.40, 0.10",
    "m/min: 63, 59, 55, 102",
    "kW: 1.30, 1.26, 1.17, 0.09",
    "Cutting: 0:38, 0:38, 0:38, 1:15",
  ]
}

test "the readings double on a diameter dial, and count on from the touch" {
  tab = open_shaft()
  fill(tab, "Lathe", [("Reading at touch", "70")])
  tab.click("Diameter")

  // The dial is wound to 70 + 63, + 63, + 64 and + 10, and has 80 divisions.
  expect column(tab, "Dial") == ["53", "36", "20", "30"]
  expect column(tab, "Turns") == ["1", "2", "3", "3"]
  expect column(tab, "To Ø mm") == ["46.85", "43.70", "40.50", "40.00"]
  expect tab.has_text(css(".passes .lead"), "at 70. It shows diameter, so a division takes 0.05 mm")
}

test "the longest plan is listed to its end" {
  tab = open_shaft()
  fill(tab, "Metal", [("Finishing depth", "0.05"), ("Deepest cut", "0.05")])
  expect column(tab, "Pass").size == 100 and column(tab, "Pass")[99] == "100 Finish"
}

test "a shaft is roughed from step 1 onwards, and finished on the way back" {
  tab = open_steps()
  headings = [
    "Pass", "Step", "Dial", "Turns", "To Ø mm", "From mm", "Stop mm", "rpm", "mm/rev", "Cutting",
  ]
  cells = headings.map(heading => column(tab, heading))
  expect List.filled_by(cells[0].size, i => cells.map(it => it[i]).join(" | ")) == [
    "1 Rough | 1 | 47 | 0 | 45.30 | 0 | 120 | 440 | 0.25 | 1:06",
    "2 Rough | 1 | 15 | 1 | 40.50 | 0 | 120 | 700 | 0.16 | 1:05",
    "3 Rough | 2 | 55 | 1 | 36.50 | 0 | 70 | 700 | 0.25 | 0:24",
    "4 Rough | 2 | 15 | 2 | 32.50 | 0 | 70 | 700 | 0.25 | 0:24",
    "5 Rough | 3 | 50 | 2 | 29.00 | 0 | 30 | 700 | 0.32 | 0:09",
    "6 Rough | 3 | 5 | 3 | 25.50 | 0 | 30 | 700 | 0.32 | 0:09",
    "7 Finish | 3 | 10 | 3 | 25.00 | 0 | 30 | 1100 | 0.12 | 0:14",
    "8 Finish | 2 | 20 | 2 | 32.00 | 30 | 70 | 1100 | 0.12 | 0:19",
    "9 Finish | 1 | 20 | 1 | 40.00 | 70 | 120 | 1100 | 0.25 | 0:11",
  ]
  expect column(tab, "Depth mm")[6..] == ["0.25", "0.25", "0.25"]
}

test "winding out isn't shown as winding in, on the screen or on paper" {
  tab = open_steps()
  if each(false, true) { tab.set_printing(true) }
  expect column(tab, "Wind")[..7] == ["+47", "+48", "+40", "+40", "+35", "+35", "+5"]
  expect column(tab, "Wind")[7..]
    == ["Out 1 turn and 70, then in 1 turn", "Out 2 turns, then in 1 turn"]
}

test "every step's readings count from the one touch" {
  tab = open_steps()
  fill(tab, "Lathe", [("Reading at touch", "70")])
  tab.click("Diameter")
  expect column(tab, "Dial").join(" ") == "5 20 20 20 10 0 10 30 30"
  expect column(tab, "Turns").join(" ") == "2 3 4 5 6 7 7 5 3"
  expect tab.is_visible("12 × 7:01")
}

test "the longest shaft's 600 passes are listed to their end" {
  tab = open_longest()
  expect column(tab, "Pass")
    == List.filled_by(600, i => "{i + 1} {if i < 594 { "Rough" } else { "Finish" }}")
  expect tab.is_visible("12 × 10:13:55") and tab.texts(css(".total .amount")) == ["¥562,125"]
}

fn open_with_long_figures() -> BrowserTab {
  open_steps(
    [("140.125", "4999.995", "6.3"), ("100.125", "3999.995", "1.6")],
    [(:start, "150"), (:division, "0.001"), (:marks, "125")],
  )
}

test "a phone shows every figure of every pass, without scrolling sideways" {
  tab = match each(0..3) {
    0 => open_shaft()
    1 => open_steps()
    else => open_with_long_figures()
  }

  tab.resize(390, 800)
  expect not tab.overflows_horizontally(css("html"))
  cells = tab.bounding_boxes(css(".passes tbody tr > *"))
  expect cells.size == 14 * tab.count(css(".row-link"))
  expect cells.all(cell => cell.width > 0.0 and cell.x >= 0.0 and cell.x + cell.width <= 370.0)
  for label in ["Dial", "Turns", "Stop mm", "rpm", "mm/rev"] {
    expect not tab.overflows_horizontally(css(".passes tr:last-child [data-label='{label}']"))
  }
}

test "every column fits across a sheet of A4" {
  tab = open_with_long_figures()
  tab.resize(700, 900)
  tab.set_printing(true)
  expect tab.bounding_box(css(".passes table")).width <= 700.0
}
