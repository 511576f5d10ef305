import test_tabs { css }
import ../workshop { fill, open_shaft, open_steps }

with test_tabs

test "the dial shows the reading, the way there and the levers" {
  tab = open_shaft()
  expect tab.is_visible("Wind in 31 divisions, from 0 to 31.")
  tab.click("3 Rough")
  expect tab.is_visible("Wind in 32 divisions, from 63 to 15.")
  expect tab.texts(css(".scale-name, .reading, .figured")) == ["radius", "15", "0.75 mm"]
  expect tab.texts(css(".levers dd")) == ["400", "0.40", "Ø40.50"]
  expect tab.attribute(css(".wound"), "stroke-dasharray") == "32 80"
}

test "the drawn dial has its reading under the index" {
  // 100 divisions of 4.5° is a turn and a quarter, and the 20 is engraved a quarter turn back.
  tab = open_shaft()
  tab.click("4 Finish")
  expect tab.attribute(css(".scale"), "style")?.contains("rotate: 450deg") == true
  expect tab.attribute(css(".scale > g", text: "20"), "transform") == "rotate(-90)"
  expect tab.count(css(".scale line")) == 80
}

test "a dial with other marks is drawn to match" {
  // 200 divisions of 7.2° are four turns, and they start from the 10, which is engraved 72° back.
  tab = open_shaft()
  fill(tab, "Lathe", [("Divisions in a turn", "50"), ("Reading at touch", "10")])
  tab.click("Diameter")
  tab.click("4 Finish")
  expect tab.texts(css(".scale-name, .reading, .figured")) == ["diameter", "10", "0.50 mm"]
  expect tab.attribute(css(".scale"), "style")?.contains("rotate: 1512deg") == true
  expect tab.attribute(css(".scale > g", text: "10"), "transform") == "rotate(-72)"
}

test "a cut of a turn or more is given in turns" {
  tab = open_shaft()
  fill(tab, "Lathe", [("Divisions in a turn", "16"), ("Reading at touch", "3")])
  expect tab.is_visible("Wind in 1 full turn and 15 divisions, from 3 to 2.")
  tab.click("Next pass")
  expect tab.is_visible("Wind in 2 full turns, from 2 to 2.")
}

test "no figure crowds the zero" {
  tab = open_shaft()
  fill(tab, "Lathe", [("Divisions in a turn", "127")])
  expect tab.texts(css(".scale text")) == ["0", "20", "40", "60", "80", "100"]
}

test "the card gives the step, where it runs, and the way out and back in" {
  tab = open_steps()
  for (pass, said, run, arc) in [
    ("7 Finish", "Wind in 5 divisions, from 5 to 10.", "Step 3, from 0 to 30 mm", "5 80"),
    (
      "8 Finish",
      "Wind out 1 full turn and 70 divisions, then in 1 full turn, to 20.",
      "Step 2, from 30 to 70 mm",
      "80 80",
    ),
    (
      "9 Finish",
      "Wind out 2 full turns, then in 1 full turn, to 20.",
      "Step 1, from 70 to 120 mm",
      "80 80",
    ),
  ] {
    tab.click(pass)
    expect tab.texts(css(".order, .run")) == [said, run]
    expect tab.attribute(css(".wound"), "stroke-dasharray") == arc
  }
}
