import test_tabs { css }
import ../workshop { fill, measure, open_shaft, open_steps }

with test_tabs

test "each layer is as thick as its cut is deep" {
  // The 5 mm that come off are drawn 250 high.
  tab = open_shaft()
  heights = List.filled_by(4, i => measure(tab, ".band:nth-of-type({i + 1}) rect", "height"))
  expect heights == ["77.50", "80.00", "80.00", "12.50"]
  expect tab.is_visible("5.00 mm comes off each side of the bar.")
  expect tab.texts(css(".band text")) == [
    "Pass 1: 1.55 deep, to Ø46.90",
    "Pass 2: 1.60 deep, to Ø43.70",
    "Pass 3: 1.60 deep, to Ø40.50",
    "Pass 4: 0.25 deep, to Ø40.00",
  ]
}

test "a remainder is drawn under the finishing cut" {
  tab = open_shaft()
  expect tab.count(css(".remainder")) == 0
  tab.type("Finished diameter", "49.75")
  expect (measure(tab, ".remainder", "y"), measure(tab, ".remainder", "height"))
    == ("200.00", "50.00")
  expect tab.texts(css(".left-on")) == ["0.05 left on the diameter"]
  expect tab.is_visible("0.10 mm comes off each side of the bar.")
}

test "a click on a layer shows its pass" {
  tab = open_shaft()
  tab.click(css(".band:nth-of-type(3) rect"))
  expect tab.is_visible("Pass 3 of 4, a rough cut")
}

test "when the layers are too thin to label, only the one on show and the last are" {
  tab = open_shaft()
  fill(tab, "Metal", [("Deepest cut", "0.25")])
  expect tab.texts(css(".band text"))
    == ["Pass 1: 0.25 deep, to Ø49.50", "Pass 20: 0.25 deep, to Ø40.00"]
}

test "the layers are those of the step on show, from where earlier roughing left it" {
  // The 4.25 mm that come off are drawn 250 high.
  tab = open_steps()
  tab.click("3 Rough")
  heights = List.filled_by(3, i => measure(tab, ".band:nth-of-type({i + 1}) rect", "height"))
  expect heights == ["117.65", "117.65", "14.71"]
  expect tab.is_visible("4.25 mm comes off each side of step 2.")
  expect tab.texts(css(".layers text")) == [
    "Ø40.50 after earlier roughing",
    "Ø32.00 wanted",
    "Pass 3: 2.00 deep, to Ø36.50",
    "Pass 4: 2.00 deep, to Ø32.50",
    "Pass 8: 0.25 deep, to Ø32.00",
  ]
  tab.click(css(".band:nth-of-type(3) rect"))
  expect tab.attribute("8 Finish", "aria-current") == "true"
}
