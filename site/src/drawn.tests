// Helpers for the tests that put drawn jobs and lathes on the page. They write figures without
// words.stet, which is among what those tests check, so keep it that way.
import test_tabs { BrowserTab }
import ./entry/fields { Field }
import ./entry/sheet { Sheet }
import ./rules/lathe { Lathe }
import ./rules/shaft { Shaft }
import ./workshop { enter_steps, open_sheet }

pub fn mm(microns: Int) -> Text {
  (F64(microns) / 1000.0).to_fixed(if microns % 10 == 0 { 2 } else { 3 })
}

pub fn plain(thousandths: Int) -> Text { mm(thousandths).without_trailing_zeros() }

pub fn depth(diameter: Int) -> Text {
  if diameter % 2 == 0 { mm(diameter / 2) } else { (F64(diameter) / 2000.0).to_fixed(4) }
}

// Half a watt is added so that a tie goes up.
pub fn kw(watts: Int) -> Text { ((F64(watts) + 0.5) / 1000.0).to_fixed(2) }

pub fn clock(seconds: Int) -> Text {
  if seconds < 3600 { return "{seconds / 60}:{(seconds % 60).zero_pad(2)}" }
  "{(seconds / 3600).with_commas()}:{clock(seconds % 3600).pad_start(5, '0')}"
}

// Opens the page with this shaft and this lathe in the form.
pub fn open_drawn(shaft: Shaft, lathe: Lathe) -> BrowserTab {
  (figures, collar) = (shaft.figures, lathe.dial)
  entries: List<(Field, Text)> = [
    (:start, mm(shaft.start)),
    (:nose, mm(shaft.nose)),
    (:force, "{figures.force}"),
    (:rough_speed, "{figures.rough_speed}"),
    (:finish_speed, "{figures.finish_speed}"),
    (:deepest_cut, mm(figures.deepest_cut)),
    (:finish_depth, mm(figures.finish_depth)),
    (:heaviest_feed, mm(figures.heaviest_feed)),
    (:handling, "{lathe.handling}"),
    (:speeds, lathe.speeds.map(rpm => "{rpm}").join(" ")),
    (:feeds, lathe.feeds.map(feed => mm(feed)).join(", ")),
    (:motor, mm(lathe.motor)),
    (:efficiency, "{lathe.efficiency}"),
    (:division, mm(collar.division)),
    (:marks, "{collar.marks}"),
    (:touch, "{collar.touch}"),
  ]

  var sheet = Sheet { scale: collar.scale, keeps_levers: lathe.keeps_levers }
  for (field, text) in entries { sheet.enter(field, text) }
  enter_steps(edit sheet, shaft.steps.map(it => (mm(it.finished), mm(it.length), mm(it.roughness))))
  open_sheet(sheet)
}
