// The helpers that the page tests share. Look here before you write another.
import json
import test_tabs { BrowserTab, css, open_blank_tab, wait }
import ./entry/fields { Field }
import ./entry/sheet { Sheet }

// Opens the page with the lathe and the shaft of rules/samples.tests, whose round figures can be
// checked by hand. The quickest plan has rough cuts of 31, 32 and 32 divisions, and then one of 5.
pub fn open_shaft() -> BrowserTab {
  var sheet = Sheet {}
  sheet.enter(:speeds, "100 200 400 800")
  sheet.enter(:feeds, "0.05 0.1 0.2 0.4")
  sheet.enter(:motor, "2")
  sheet.enter(:rough_speed, "80")
  sheet.enter(:finish_speed, "120")
  sheet.enter(:force, "2000")
  sheet.enter(:heaviest_feed, "0.4")
  sheet.enter(:finished, "40")
  sheet.enter(:length, "100")
  open_sheet(sheet)
}

// Each step's diameter, length and Ra.
pub const three_steps: List<(Text, Text, Text)> = [
  ("40", "120", "6.3"), ("32", "70", "1.6"), ("25", "30", "1.6"),
]

// Opens the page as on a first visit, but for these steps and figures.
pub fn open_steps(
  steps: [(Text, Text, Text)] = three_steps,
  figures: [(Field, Str)] = [],
) -> BrowserTab {
  var sheet = Sheet {}
  for (field, text) in figures { sheet.enter(field, text) }
  enter_steps(edit sheet, steps)
  open_sheet(sheet)
}

// Six steps, with 99 rough cuts and a finishing cut each.
pub fn open_longest() -> BrowserTab {
  diameters: List<Text> = ["90", "80.1", "70.2", "60.3", "50.4", "40.5"]
  steps: List<(Text, Text, Text)> = List.filled_by(6, i => (diameters[i], "{120 - 20 * i}", "1.6"))
  open_steps(steps, [(:start, "100"), (:deepest_cut, "0.05")])
}

pub fn enter_steps(edit sheet: Sheet, steps: [(Text, Text, Text)]) {
  for step, (finished, length, roughness) in steps {
    if step > 0 { sheet.add_step() }
    sheet.enter(:finished, finished, step)
    sheet.enter(:length, length, step)
    sheet.enter(:roughness, roughness, step)
  }
}

pub fn open_sheet(sheet: Sheet) -> BrowserTab { open_stored(json.encode(sheet)) }

// Opens the page in a browser that holds this text as its sheet.
pub fn open_stored(text: Str) -> BrowserTab {
  tab = open_blank_tab()
  tab.store(:local, "sheet", text)
  tab.visit("/")
  tab
}

// Shows one of the form's four parts.
pub fn open_part(tab: BrowserTab, part: Str) { tab.click(css("[role=tab]", text: part)) }

pub fn fill(tab: BrowserTab, part: Str, entries: [(Str, Str)]) {
  open_part(tab, part)
  for (label, text) in entries { tab.type(label, text) }
}

// The second click goes to whatever has come under the pointer. Asking for the layout moves the
// test to Chromium, which knows what that is.
pub fn click_twice(tab: BrowserTab, label: Str, gap: Duration) {
  box = tab.bounding_box(label)
  tab.point_at(label, box.width / 2.0, box.height / 2.0)
  for pause in [gap, 1s] {
    tab.pointer_down()
    tab.pointer_up()
    wait(pause)
  }
}

pub const levers_box = "Keep the levers while roughing"

// Ticks the box, or unticks it.
pub fn toggle_levers(tab: BrowserTab) {
  open_part(tab, "Lathe")
  tab.click(levers_box)
}

pub fn save_as(tab: BrowserTab, name: Str) {
  tab.click("Job book")
  tab.type("Name this job", name)
  tab.press("enter")
  wait(1s)
  tab.click("Close")
}

// Opens a job from the book.
pub fn open_job(tab: BrowserTab, name: Str) {
  tab.click("Job book")
  tab.click("Open {name}")
}

// What each toast says, newest first.
pub fn notices(tab: BrowserTab) -> List<Text> { tab.texts(css("[data-kind] > span")) }

// What the page says of each step that isn't cut the quickest way, with its button.
pub fn picks(tab: BrowserTab) -> List<Text> { tab.texts(css("p.choice")) }

// The two lines of one of the summary's figures.
pub fn summary(tab: BrowserTab, id: Str) -> List<Text> { tab.texts(css("#{id} dd")) }

pub fn turning_time(tab: BrowserTab) -> Text { summary(tab, "time")[0] }

pub fn price(tab: BrowserTab) -> Text { summary(tab, "price")[0] }

// The number of passes, a piece's time and the price, or nothing if there's no plan.
pub fn totals(tab: BrowserTab) -> List<Text> {
  tab.texts(css("#passes dt + dd, #time dt + dd, #price dt + dd"))
}

// The column of the table of passes that has this heading.
pub fn column(tab: BrowserTab, heading: Str) -> List<Text> { cells_under(tab, ".passes", heading) }

// The same for the job book, which has to be open.
pub fn book_column(tab: BrowserTab, heading: Str) -> List<Text> {
  cells_under(tab, ".book", heading)
}

fn cells_under(tab: BrowserTab, within: Str, heading: Str) -> List<Text> {
  headings = tab.texts(css("{within} thead th"))
  at = headings.find(heading) else panic("no column is headed {heading}")
  tab.texts(css("{within} tbody tr > :nth-child({at + 1})"))
}

// A number from the drawing, to the nearest hundredth.
pub fn measure(tab: BrowserTab, selector: Str, attribute: Str) -> Text {
  text = tab.attribute(css(selector), attribute) else panic("{selector} has no {attribute}")
  (text.to_float() else panic("{text} isn't a number")).to_fixed(2)
}
