import test_tabs { BrowserTab, css, wait }
import ../workshop { open_shaft }

with test_tabs

// Each pass takes 2.6 seconds to play.
fn start_playing() -> BrowserTab {
  tab = open_shaft()
  tab.set_frame_rate(10)
  tab.click("Play")
  tab
}

fn tool(tab: BrowserTab) -> Text? { tab.attribute(css("#tool"), "transform") }

test "Play takes every pass in turn, stops at the end, and starts again from the first" {
  tab = start_playing()
  wait(4s)
  expect tab.is_visible("Pass 2 of 4, a rough cut") and tab.texts(css(".reading")) == ["63"]
  wait(8s)
  expect tab.is_visible("Pass 4 of 4, the finishing cut") and tool(tab) == "translate(0 76)"
  tab.click("Play")
  expect tab.is_visible("Pass 1 of 4, a rough cut")
}

test "Stop holds the tool where it is" {
  tab = start_playing()
  at_the_start = tool(tab)
  wait(1500ms)
  tab.click("Stop")
  stopped_at = tool(tab)
  wait(5s)
  expect tool(tab) == stopped_at and stopped_at != at_the_start
}

test "picking a pass stops the playing" {
  tab = start_playing()
  tab.click("3 Rough")
  wait(5s)
  expect tab.is_visible("Pass 3 of 4, a rough cut") and tab.is_visible("Play")
}

test "changing the job stops the playing, even by way of a mistake" {
  tab = start_playing()
  wait(1s)
  tab.paste("Length to turn", each("0", "x"))
  tab.type("Length to turn", "90")
  wait(5s)
  expect tab.is_visible("Pass 1 of 4, a rough cut") and tab.is_visible("Play")
}
