import test_tabs { BrowserTab, css, wait }
import ../workshop { open_shaft, open_steps }

with test_tabs

// Each pass takes 2.6 seconds to play.
fn start_playing() -> BrowserTab {
  tab = open_shaft()
  tab.set_frame_rate(10)
  tab.click("Play")
  tab
}

fn tool(tab: BrowserTab) -> Text? { tab.attribute(css("#tool"), "transform") }

test "Play takes every pass in turn, stops at the end, and starts again from the first" {
  tab = start_playing()
  wait(4s)
  expect tab.is_visible("Pass 2 of 4, a rough cut") and tab.texts(css(".reading")) == ["63"]
  wait(8s)
  expect tab.is_visible("Pass 4 of 4, the finishing cut") and tool(tab) == "translate(0 76)"
  tab.click("Play")
  expect tab.is_visible("Pass 1 of 4, a rough cut")
}

test "Stop holds the tool where it is" {
  tab = start_playing()
  at_the_start = tool(tab)
  wait(1500ms)
  tab.click("Stop")
  stopped_at = tool(tab)
  wait(5s)
  expect tool(tab) == stopped_at and stopped_at != at_the_start
}

test "picking a pass stops the playing" {
  tab = start_playing()
  tab.click("3 Rough")
  wait(5s)
  expect tab.is_visible("Pass 3 of 4, a rough cut") and tab.is_visible("Play")
}

test "changing the job stops the playing, even by way of a mistake" {
  tab = start_playing()
  wait(1s)
  tab.paste("Length to turn", each("0", "x"))
  tab.type("Length to turn", "90")
  wait(5s)
  expect tab.is_visible("Pass 1 of 4, a rough cut") and tab.is_visible("Play")
}

test "Play runs through every pass of a shaft" {
  tab = open_steps()
  tab.set_frame_rate(10)
  tab.click("Play")
  var seen = List<Text>()
  for _ in 0..26 {
    now = "{tab.texts(css(".run"))[0].cut(',').0} at {tab.texts(css(".reading"))[0]}"
    if seen.last() != now { seen.push(now) }
    wait(1s)
  }

  expect seen.join(", ").replace("Step ", "")
    == "1 at 47, 1 at 15, 2 at 55, 2 at 15, 3 at 50, 3 at 5, 3 at 10, 2 at 20, 1 at 20"
  expect tab.is_visible("Play") and tool(tab) == "translate(0 65)"
  tab.click("7 Finish")
  expect tab.is_visible("Pass 7 of 9, the finishing cut of step 3")
    and not tab.is_disabled("Next pass")
}
