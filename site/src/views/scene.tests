import test_tabs { BrowserTab, css }
import ../workshop { column, measure, open_shaft, open_steps }

with test_tabs

// A figure of each layer's upper band, in the order of the passes.
fn bands(tab: BrowserTab, attribute: Str) -> Text {
  figures = List.filled_by(
    column(tab, "Pass").size,
    i => measure(tab, ".scene > g:nth-of-type({i + 1}) > rect:nth-child(2)", attribute),
  )
  figures.map(figure => figure.without_trailing_zeros()).join(" ")
}

test "the bar and its layers are drawn to scale" {
  // Ø50 is drawn 190 wide, which is 3.8 for each millimeter.
  tab = open_shaft()
  expect measure(tab, "#stub", "height") == "190.00"
  expect (measure(tab, "#core-1", "width"), measure(tab, "#core-1", "height"))
    == ("380.00", "152.00")
  expect bands(tab, "y") == "-95 -89.11 -83.03 -76.95"
  expect bands(tab, "height") == "5.89 6.08 6.08 0.95"
  expect tab.texts(css(".scene text")) == ["Ø50", "Ø40", "100 mm"]
}

test "earlier layers are gone, and the one on show is cut as far as the tool" {
  tab = open_shaft()
  expect tab.is_disabled("Previous pass")
  tab.click("Next pass")
  expect tab.is_visible("Pass 2 of 4, a rough cut")
  expect bands(tab, "width") == "0 228 380 380"
  expect tab.attribute(css("#tool"), "transform")?.starts_with("translate(228 83.0") == true
}

test "a long bar gets the tailstock, and says when it's drawn short" {
  tab = open_shaft()
  expect tab.count(css("#tailstock")) == 0
  tab.type("Length to turn", "450")
  expect tab.count(css("#tailstock")) == 1
  expect tab.has_text(css(".passes .lead"), "Support the end with the tailstock.")
  expect tab.texts(css(".scene .length")) == ["450 mm, not to scale"]
}

test "a pass that's picked from the table stays in range when the plan shrinks" {
  tab = open_shaft()
  tab.click("4 Finish")
  expect tab.is_visible("Pass 4 of 4, the finishing cut") and tab.is_disabled("Next pass")
  tab.type("Finished diameter", "48")
  expect tab.is_visible("Pass 2 of 2, the finishing cut")
  tab.click("Previous pass")
  expect tab.attribute("1 Rough", "aria-current") == "true"
}

test "a layer's lower band mirrors its upper one" {
  tab = open_shaft()
  expect measure(tab, ".scene > g:nth-of-type(1) > rect:nth-child(4)", "y") == "89.11"
}

test "the piece is drawn and labeled as it ends up, with any remainder" {
  tab = open_shaft()
  tab.type("Finished diameter", "40.01")
  expect measure(tab, "#core-1", "height") == "152.38"
  expect tab.texts(css(".scene text")) == ["Ø50", "Ø40.1", "100 mm"]
}

test "a stepped bar is drawn to scale, with each diameter and length" {
  // 120 mm is drawn 390 long, which is 3.25 for each millimeter.
  tab = open_steps()
  cores = [1, 2, 3].map(
    step => ["x", "width", "height"].map(it => measure(tab, "#core-{step}", it)).join(" ")
  )
  expect cores == ["0.00 162.50 130.00", "162.50 130.00 104.00", "292.50 97.50 81.25"]
  expect tab.texts(css(".scene text"))
    == ["Ø50", "Step 1: Ø40 × 120 mm", "Step 2: Ø32 × 70 mm", "Step 3: Ø25 × 30 mm"]
  expect bands(tab, "x") == "0 0 162.5 162.5 292.5 292.5 292.5 162.5 0"
}

test "it stands as it does at the pass on show" {
  tab = open_steps()
  tab.click("3 Rough")
  expect bands(tab, "width") == "0 0 136.5 227.5 97.5 97.5 97.5 130 162.5"
  tab.click("8 Finish")
  expect bands(tab, "width") == "0 0 0 0 0 0 0 78 162.5"
  place =
    (tab.attribute(css("#tool"), "transform") else never).trim_prefix("translate(").trim_suffix(")")
  expect place.words().list().map(it => it.to_float()?.to_fixed(2)) == ["240.50", "52.00"]
}

test "a step that's too short to see is drawn longer, and the drawing says so" {
  tab = open_steps([("40", "120", "1.6"), ("30", "0.1", "1.6")])
  expect measure(tab, "#core-2", "width") == "10.31" and tab.is_visible("Lengths not to scale")
}

test "six steps' labels are apart and inside the drawing, however close the steps are" {
  (start, gap) = each((50, 1), (50, 20), (999, 1))
  steps: List<(Text, Text, Text)> =
    List.filled_by(6, i => ("{start - 1 - i}.125", "{120 - gap * i}.125", "1.6"))
  tab = open_steps(steps, [(:start, "{start}.125")])
  tab.resize(each(390, 1280), 900)
  frame = tab.bounding_box(css(".scene"))
  labels = tab.bounding_boxes(css(".scene text"))
  expect labels.size >= 7
  for i, a in labels {
    expect a.x >= frame.x and a.y >= frame.y and a.x + a.width <= frame.x + frame.width
    expect not labels[..i].any(b => a.overlaps(b))
  }
}
