import test_tabs { BrowserTab, css }
import ../workshop { measure, open_shaft }

with test_tabs

// A figure of each layer's upper band, from the outside in.
fn bands(tab: BrowserTab, attribute: Str) -> List<Text> {
  List.filled_by(
    4,
    i => measure(tab, ".scene > g:nth-of-type({i + 1}) > rect:nth-child(2)", attribute),
  )
}

test "the bar and its layers are drawn to scale" {
  // Ø50 is drawn 190 wide, which is 3.8 for each millimeter.
  tab = open_shaft()
  expect measure(tab, "#stub", "height") == "190.00"
  expect (measure(tab, "#core", "width"), measure(tab, "#core", "height")) == ("380.00", "152.00")
  expect bands(tab, "y") == ["-95.00", "-89.11", "-83.03", "-76.95"]
  expect bands(tab, "height") == ["5.89", "6.08", "6.08", "0.95"]
  expect tab.texts(css(".scene text")) == ["Ø50", "Ø40", "100 mm"]
}

test "earlier layers are gone, and the one on show is cut as far as the tool" {
  tab = open_shaft()
  expect tab.is_disabled("Previous pass")
  tab.click("Next pass")
  expect tab.is_visible("Pass 2 of 4, a rough cut")
  expect bands(tab, "width") == ["0.00", "228.00", "380.00", "380.00"]
  expect tab.attribute(css("#tool"), "transform")?.starts_with("translate(228 83.0") == true
}

test "a long bar gets the tailstock, and says when it's drawn short" {
  tab = open_shaft()
  expect tab.count(css("#tailstock")) == 0
  tab.type("Length to turn", "450")
  expect tab.count(css("#tailstock")) == 1
  expect tab.has_text(css(".passes .lead"), "Support the end with the tailstock.")
  expect tab.texts(css(".scene .length")) == ["450 mm, not to scale"]
}

test "a pass that's picked from the table stays in range when the plan shrinks" {
  tab = open_shaft()
  tab.click("4 Finish")
  expect tab.is_visible("Pass 4 of 4, the finishing cut") and tab.is_disabled("Next pass")
  tab.type("Finished diameter", "48")
  expect tab.is_visible("Pass 2 of 2, the finishing cut")
  tab.click("Previous pass")
  expect tab.attribute("1 Rough", "aria-current") == "true"
}

test "a layer's lower band mirrors its upper one" {
  tab = open_shaft()
  expect measure(tab, ".scene > g:nth-of-type(1) > rect:nth-child(4)", "y") == "89.11"
}

test "the piece is drawn and labeled as it ends up, with any remainder" {
  tab = open_shaft()
  tab.type("Finished diameter", "40.01")
  expect measure(tab, "#core", "height") == "152.38"
  expect tab.texts(css(".scene text")) == ["Ø50", "Ø40.1", "100 mm"]
}
