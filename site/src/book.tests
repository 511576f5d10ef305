import test_tabs { BrowserTab, css, open_tab, wait }
import ./workshop { column, fill, notices, open_job, save_as, summary }

with test_tabs

const opened = "Opened “Pump shaft”, on the lathe as it is now."

// A first visit, with its starting job saved at ¥15,105.
fn open_with_pump_shaft() -> BrowserTab {
  tab = open_tab("/")
  save_as(tab, "Pump shaft")
  tab
}

fn quote_another_job_at_a_higher_rate(tab: BrowserTab) {
  fill(tab, "Job", [("Finished diameter", "40")])
  fill(tab, "Price", [("Shop rate", "6000"), ("Pieces", "3"), ("Material for each piece", "900")])
  expect summary(tab, "price")[0] == "¥6,230"
}

// The finished diameter, the pieces, the material, the shop's rate and the quote.
fn figures(tab: BrowserTab) -> List<Text> {
  fill(tab, "Job", [])
  diameter = tab.value("Finished diameter")
  fill(tab, "Price", [])
  typed = ["Pieces", "Material for each piece", "Shop rate"].map(label => tab.value(label))
  [diameter] + typed + [summary(tab, "price")[0]]
}

test "a repeat order is priced at today's rate, and the book keeps what was quoted" {
  tab = open_with_pump_shaft()
  quote_another_job_at_a_higher_rate(tab)
  open_job(tab, "Pump shaft")
  expect figures(tab) == ["32", "12", "600", "6000", "¥17,740"]
  expect notices(tab) == ["{opened} It was quoted at ¥15,105, and comes to ¥17,740 today."]
  tab.reload()
  expect figures(tab) == ["32", "12", "600", "6000", "¥17,740"]
  tab.click("Job book")
  expect tab.texts(css(".book tbody tr > :nth-child(4)")) == ["¥15,105"]
}

test "Undo outlasts a new rate, and leaves it as it is" {
  tab = open_with_pump_shaft()
  quote_another_job_at_a_higher_rate(tab)
  open_job(tab, "Pump shaft")
  tab.type("Shop rate", "7000")
  expect summary(tab, "price")[0] == "¥19,498"
  expect notices(tab) == ["{opened} It was quoted at ¥15,105, and comes to ¥19,498 today."]
  tab.click("Undo")
  expect figures(tab) == ["40", "3", "900", "7000", "¥6,819"]
}

test "the notice gives no price until the total differs, as it does on a slower lathe" {
  tab = open_with_pump_shaft()
  open_job(tab, "Pump shaft")
  expect notices(tab) == [opened]
  fill(tab, "Lathe", [("Time between passes", "30")])
  open_job(tab, "Pump shaft")
  expect notices(tab)[0] == "{opened} It was quoted at ¥15,105, and comes to ¥15,855 today."
}

test "a rate that's empty or mistaken stays so, and the notice gives the quoted price alone" {
  tab = open_with_pump_shaft()
  rate = each("", "6,00")
  fill(tab, "Price", [("Shop rate", rate)])
  open_job(tab, "Pump shaft")
  expect figures(tab) == ["32", "12", "600", rate, "—"]
  expect tab.attribute("Shop rate", "aria-invalid") == "true" and column(tab, "Wind in").size == 5
  expect notices(tab) == ["{opened} It was quoted at ¥15,105, and has no quote today."]
}

test "a job that today's lathe can't cut gives the quoted price alone" {
  tab = open_with_pump_shaft()
  fill(tab, "Lathe", [
    ("Motor", "0.05"), ("Feeds", "0.4"), ("Spindle speeds", each("1100", "fast")),
  ])
  open_job(tab, "Pump shaft")
  expect notices(tab) == ["{opened} It was quoted at ¥15,105, and has no quote today."]
}

test "a job that was filed when it brought back its own rate opens at today's" {
  filed = [
    `{"id":"old","name":"Pump shaft","quoted":"2026-03-01T09:00:00Z",`,
    `"work":"S45C Ø50 → Ø32 × 120","pieces":12,"yen":15105,`,
    `"sheet":{"metal":"s45c","tool":"carbide","scale":"radius","typed":[`,
    `["finished","32"],["pieces","12"],["hourly_rate","4,500"],["setup","20"],["material","600"]]}}`,
  ]
  tab = open_tab("/")
  tab.store_file("jobs/old", filed.join("").bytes)
  tab.reload()
  quote_another_job_at_a_higher_rate(tab)
  tab.type("Setting up", "45")
  open_job(tab, "Pump shaft")
  expect figures(tab) == ["32", "12", "600", "6000", "¥17,740"] and tab.value("Setting up") == "20"
}
