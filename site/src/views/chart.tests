import test_tabs { BrowserTab, css, open_tab, wait }
import ../workshop { fill, measure, open_part, open_shaft, open_steps, price, toggle_levers }

with test_tabs

fn place(tab: BrowserTab, selector: Str) -> (Text, Text) {
  (measure(tab, selector, "cx"), measure(tab, selector, "cy"))
}

test "a rough cut's limits are explained" {
  tab = open_shaft()
  expect tab.is_visible("Why 400 rpm and 0.40 mm/rev?")
  expect tab.has_text(
    css(".chart .lead"),
    "Pass 1 can use 12 of the 16, and takes the quickest, at 160 mm/min.",
  )
  expect tab.count(css(".dot.usable")) == 12
  expect tab.texts(css(".legend li")) == [
    "Speed. 80 m/min at Ø50.00 is 509 rpm.",
    "Feed. The metal takes up to 0.40 mm/rev.",
    "Power. At 1.55 mm deep, 1.50 kW allows 184.825 mm/min.",
  ]
}

test "the finishing cut's feed is limited by the smoothness" {
  tab = open_shaft()
  tab.click("4 Finish")
  expect tab.has_text(
    css(".chart .lead"),
    "Pass 4 can use 8 of the 16, and takes the quickest, at 80 mm/min.",
  )
  expect tab.texts(css(".legend li"))[..2] == [
    "Speed. 120 m/min at Ø40.50 is 943 rpm.",
    "Feed. Ra 1.6 with a 0.4 mm nose allows 0.143 mm/rev.",
  ]
}

test "the chosen dot and the fences are where their figures put them" {
  // Each axis spans ln 8 + 0.4. So 400 rpm is 380 × (ln 4 + 0.2) / 2.479 across, and so on.
  tab = open_shaft()
  expect place(tab, ".chosen") == ("243.12", "17.75")
  expect measure(tab, ".fence.speed", "x") == "280.05"
  expect measure(tab, ".fence.feed", "y") == "-9981.25"

  // At the left edge, which is 81.9 rpm, the motor would allow a feed of 2.26 mm.
  expect tab.attribute(css(".fence.power"), "d")?.starts_with("M0 -135.8") == true
}

test "each dot is in its place, and says what it would take" {
  // The dots go through the feeds for each speed in turn, so the twelfth is the chosen one.
  tab = open_shaft()
  expect place(tab, ".dot:nth-of-type(12)") == place(tab, ".chosen")
  tab.hover(css(".dot:nth-of-type(13)"))
  wait(1s)
  expect tab.is_visible("800 rpm, 0.05 mm/rev: 0.325 kW, too fast for the metal")
  tab.hover(css(".dot:nth-of-type(16)"))
  wait(1s)
  expect tab.is_visible("800 rpm, 0.40 mm/rev: 2.598 kW, too much for the motor")
}

test "the chart follows a late pass, and a light cut's limit has its thousands" {
  // There are 19 rough cuts of 0.25 mm, and the last of them starts at Ø41.
  tab = open_shaft()
  fill(tab, "Metal", [("Deepest cut", "0.25"), ("Heaviest feed", "0.2")])
  tab.click("19 Rough")
  expect tab.has_text(
    css(".chart .lead"),
    "Pass 19 can use 9 of the 16, and takes the quickest, at 80 mm/min.",
  )

  // 1,500 W ÷ (2000 N/mm² × 0.25 mm × π × 41 mm) is 23.29 mm/s.
  expect tab.texts(css(".legend li")) == [
    "Speed. 80 m/min at Ø41.00 is 621 rpm.",
    "Feed. The metal takes up to 0.20 mm/rev.",
    "Power. At 0.25 mm deep, 1.50 kW allows 1,397.457 mm/min.",
  ]

  tab.hover(css(".dot:nth-of-type(4)"))
  wait(1s)
  expect tab.is_visible("100 rpm, 0.40 mm/rev: 0.043 kW, too coarse a feed")
}

test "what a dot would take can be found out with the keyboard" {
  tab = open_shaft()
  tab.type("Try a speed", "800")
  expect tab.texts(css(".chart output"))
    == ["800 rpm, 0.40 mm/rev: 2.598 kW, too much for the motor"]
}

test "every tooltip on the page can be had from the chart's two lists, for any pass" {
  tab = open_shaft()
  tab.click(each("1 Rough", "4 Finish"))
  expect tab.count(css("[data-tip]")) == 16
  for i, rpm in ["100", "200", "400", "800"] {
    for j, feed in ["0.05", "0.10", "0.20", "0.40"] {
      tab.type("Try a speed", rpm)
      tab.type("Try a feed", feed)
      tip = tab.attribute(css(".dot:nth-of-type({4 * i + j + 1})"), "data-tip") else never
      expect tab.texts(css(".chart output")) == [tip]
    }
  }
}

test "a setting that was tried is dropped when the lathe no longer has it" {
  tab = open_shaft()
  tab.type("Try a speed", "800")
  open_part(tab, "Lathe")
  tab.press_in("Spindle speeds", "backspace")
  expect tab.value("Spindle speeds") == "100 200 400 80"
  expect tab.value("Try a speed") == "400"
}

test "a step's finishing cut is explained by its own smoothness" {
  tab = open_steps()
  (pass, ra, feed) = each(("8 Finish", "1.6", "0.143"), ("9 Finish", "6.3", "0.283"))
  tab.click(pass)
  expect tab.texts(css(".legend .feed"))
    == ["Feed. Ra {ra} with a 0.4 mm nose allows {feed} mm/rev."]
}

test "a rough cut that's slower for the kept levers says so, and no other pass does" {
  tab = open_tab("/")
  toggle_levers(tab)
  for pass in ["1 Rough", "5 Finish"] {
    tab.click(pass)
    expect tab.has_text(css(".chart .lead"), "and takes the quickest")
  }

  // 440 rpm is the sixth of eight speeds, and 0.25 the sixth of eight feeds.
  tab.click("4 Rough")
  expect tab.is_visible("Why 440 rpm and 0.25 mm/rev?")
  expect place(tab, ".chosen") == place(tab, ".dot:nth-of-type(46)")
  expect tab.texts(css(".chart .lead")) == [
    "Each dot is a setting that the lathe has. Pass 4 can use 48 of the 64, but is slower because the levers are kept at one setting, which has to suit all of this step's rough cuts. It goes at 110 mm/min, and by itself could go at 175.",
  ]
}

test "so does a first cut that's held back for a deeper one" {
  tab = open_steps([("152", "120", "1.6")], [(:start, "159")])
  toggle_levers(tab)
  expect tab.has_text(css(".chart .lead"), "It goes at 43.75 mm/min, and by itself could go at 56.")
  tab.click("2 Rough")
  expect tab.has_text(css(".chart .lead"), "and takes the quickest, at 43.75 mm/min.")
}

fn line(tab: BrowserTab) -> Text { tab.texts(css(".chart output"))[0] }

test "the slowest speed isn't called allowed when it's too fast, though the pass can use it" {
  tab = open_steps([("99", "120", "1.6")], [(:start, "100"), (:speeds, "700 1100")])
  expect line(tab)
    == "700 rpm, 0.32 mm/rev: 0.646 kW, too fast for the metal, but the lathe has nothing slower"
  expect tab.attribute(css(".dot:nth-of-type(7)"), "data-tip") == line(tab)
  expect tab.has_text(css(".chart .lead"), "Pass 1 can use 7 of the 16,")
  expect tab.count(css(".dot.usable")) == 7 and price(tab) == "¥11,985"
  tab.type("Try a speed", "1100")
  expect line(tab).ends_with("kW, too fast for the metal")
}

test "nor is the finest feed, on a pass that it's too coarse for" {
  tab = open_tab("/")
  fill(tab, "Lathe", [("Feeds", "0.2 0.4")])
  expect line(tab) == "440 rpm, 0.20 mm/rev: 1.09 kW, allowed"
  tab.click("5 Finish")
  expect line(tab)
    == "1100 rpm, 0.20 mm/rev: 0.206 kW, too coarse a feed, but the lathe has nothing finer"
  expect price(tab) == "¥15,615"
}

test "a setting that's over both limits says both" {
  tab = open_steps(
    [("99", "120", "1.6")],
    [(:start, "100"), (:speeds, "700 1100"), (:feeds, "0.2 0.4")],
  )
  tab.click("2 Finish")
  expect line(tab)
    == "700 rpm, 0.20 mm/rev: 0.402 kW, too fast for the metal, but the lathe has nothing slower; too coarse a feed, but the lathe has nothing finer"
  expect price(tab) == "¥11,760"
}
