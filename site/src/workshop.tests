// Steps that the page tests share.
import test_tabs { BrowserTab, css, open_tab }

// Types in the lathe and the shaft of rules/samples.tests, whose round figures can be checked by
// hand. Its quickest plan has rough cuts of 31, 32 and 32 divisions, and a finishing cut of 5.
pub fn open_shaft() -> BrowserTab {
  tab = open_tab("/")
  fill(tab, "Lathe", [
    ("Spindle speeds", "100 200 400 800"), ("Feeds", "0.05 0.1 0.2 0.4"), ("Motor", "2"),
  ])
  fill(tab, "Metal", [
    ("Roughing speed", "80"), ("Finishing speed", "120"), ("Cutting force", "2000"),
    ("Heaviest feed", "0.4"),
  ])
  fill(tab, "Job", [("Finished diameter", "40"), ("Length to turn", "100")])
  tab
}

pub fn fill(tab: BrowserTab, part: Str, entries: [(Str, Str)]) {
  tab.click(css("[role=tab]", text: part))
  for (label, text) in entries { tab.type(label, text) }
}

// The two lines of one of the summary's figures.
pub fn summary(tab: BrowserTab, id: Str) -> List<Text> { tab.texts(css("#{id} dd")) }

// One column of the table of passes, where the first is 1.
pub fn column(tab: BrowserTab, number: Int) -> List<Text> {
  tab.texts(css(".passes tbody tr > :nth-child({number})"))
}
