import test_tabs { BrowserTab, css, open_tab, wait }
import ./workshop {
  book_column, column, fill, notices, open_job, open_part, open_steps, price, save_as,
}

with test_tabs

const opened = "Opened “Pump shaft”, on the lathe as it is now."

// A first visit, with its starting job saved at ¥15,105.
fn open_with_pump_shaft() -> BrowserTab {
  tab = open_tab("/")
  save_as(tab, "Pump shaft")
  tab
}

fn quote_another_job_at_a_higher_rate(tab: BrowserTab) {
  fill(tab, "Job", [("Finished diameter", "40")])
  fill(tab, "Price", [("Shop rate", "6000"), ("Pieces", "3"), ("Material for each piece", "900")])
  expect price(tab) == "¥6,230"
}

// The finished diameter, the pieces, the material, the shop's rate and the quote.
fn figures(tab: BrowserTab) -> List<Text> {
  open_part(tab, "Job")
  diameter = tab.value("Finished diameter")
  open_part(tab, "Price")
  typed = ["Pieces", "Material for each piece", "Shop rate"].map(label => tab.value(label))
  [diameter] + typed + [price(tab)]
}

test "a repeat order is priced at today's rate, and the book keeps what was quoted" {
  tab = open_with_pump_shaft()
  quote_another_job_at_a_higher_rate(tab)
  open_job(tab, "Pump shaft")
  expect figures(tab) == ["32", "12", "600", "6000", "¥17,740"]
  expect notices(tab) == ["{opened} It was quoted at ¥15,105, and comes to ¥17,740 today."]
  tab.reload()
  expect figures(tab) == ["32", "12", "600", "6000", "¥17,740"]
  tab.click("Job book")
  expect book_column(tab, "Price") == ["¥15,105"]
}

test "Undo outlasts a new rate, and leaves it as it is" {
  tab = open_with_pump_shaft()
  quote_another_job_at_a_higher_rate(tab)
  open_job(tab, "Pump shaft")
  tab.type("Shop rate", "7000")
  expect price(tab) == "¥19,498"
  expect notices(tab) == ["{opened} It was quoted at ¥15,105, and comes to ¥19,498 today."]
  tab.click("Undo")
  expect figures(tab) == ["40", "3", "900", "7000", "¥6,819"]
}

test "the notice gives no price until the total differs, as it does on a slower lathe" {
  tab = open_with_pump_shaft()
  open_job(tab, "Pump shaft")
  expect notices(tab) == [opened]
  fill(tab, "Lathe", [("Time between passes", "30")])
  open_job(tab, "Pump shaft")
  expect notices(tab)[0] == "{opened} It was quoted at ¥15,105, and comes to ¥15,855 today."
}

test "a rate that's empty or mistaken stays so, and the notice gives the quoted price alone" {
  tab = open_with_pump_shaft()
  rate = each("", "6,00")
  fill(tab, "Price", [("Shop rate", rate)])
  open_job(tab, "Pump shaft")
  expect figures(tab) == ["32", "12", "600", rate, "—"]
  expect tab.attribute("Shop rate", "aria-invalid") == "true" and column(tab, "Wind in").size == 5
  expect notices(tab) == ["{opened} It was quoted at ¥15,105, and has no quote today."]
}

test "a job that today's lathe can't cut gives the quoted price alone" {
  tab = open_with_pump_shaft()
  fill(tab, "Lathe", [
    ("Motor", "0.05"), ("Feeds", "0.4"), ("Spindle speeds", each("1100", "fast")),
  ])
  open_job(tab, "Pump shaft")
  expect notices(tab) == ["{opened} It was quoted at ¥15,105, and has no quote today."]
}

test "a job that was filed when it brought back its own rate opens at today's" {
  filed = [
    `{"id":"old","name":"Pump shaft","quoted":"2026-03-01T09:00:00Z",`,
    `"work":"S45C Ø50 → Ø32 × 120","pieces":12,"yen":15105,`,
    `"sheet":{"metal":"s45c","tool":"carbide","scale":"radius","typed":[`,
    `["finished","32"],["pieces","12"],["hourly_rate","4,500"],["setup","20"],["material","600"]]}}`,
  ]
  tab = open_tab("/")
  tab.store_file("jobs/old", filed.join("").bytes)
  tab.reload()
  quote_another_job_at_a_higher_rate(tab)
  tab.type("Setting up", "45")
  open_job(tab, "Pump shaft")
  expect figures(tab) == ["32", "12", "600", "6000", "¥17,740"] and tab.value("Setting up") == "20"
}

// The starting job, just as the page filed it before there were steps.
const filed_without_steps = [
  `{"id":"old","name":"Pump shaft","quoted":"2026-03-01T09:00:00Z","work":"S45C Ø50 → Ø32 × 120",`,
  `"pieces":12,"yen":15105,"sheet":{"metal":"s45c","tool":"carbide","scale":"radius","typed":[`,
  `["start","50"],["finished","32"],["length","120"],["roughness","1.6"],["nose","0.4"],`,
  `["rough_speed","100"],["finish_speed","140"],["deepest_cut","2.5"],["finish_depth","0.25"],`,
  `["heaviest_feed","0.35"],["force","2,200"],["speeds","45 70 110 175 280 440 700 1100"],`,
  `["feeds","0.05 0.08 0.12 0.16 0.2 0.25 0.32 0.4"],["motor","2.2"],["efficiency","75"],`,
  `["division","0.05"],["marks","80"],["touch","0"],["handling","20"],["pieces","12"],`,
  `["hourly_rate","4,500"],["setup","20"],["loading","60"],["material","600"]]}}`,
]

test "an old job opens with one step, and a stepped one with all its steps and picks" {
  tab = open_steps()
  tab.store_file("jobs/old", filed_without_steps.join("").bytes)
  for label in ["3 Rough", "3 rough cuts, 7:30"] { tab.click(label) }
  save_as(tab, "Stepped")
  fill(tab, "Price", [("Shop rate", "6000")])
  tab.reload()

  open_job(tab, "Pump shaft")
  expect column(tab, "Step").join("") == "11111" and price(tab) == "¥17,740"
  tab.click("Job book")
  tab.type("Search the book", "Ø25")
  expect tab.texts(css(".book tbody .link")) == ["Stepped"]
  tab.click("Open Stepped")
  expect column(tab, "Step").join("") == "1122233321"
  expect notices(tab)[0].ends_with("It was quoted at ¥16,350, and comes to ¥19,400 today.")

  for steps in ["11111", "1122233321"] {
    tab.click("Undo")
    expect column(tab, "Step").join("") == steps
  }
}
