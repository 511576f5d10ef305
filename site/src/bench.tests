import random
import test_tabs { BrowserTab, css, open_tab, wait }
import ./workshop { book_column, fill, notices, open_job, open_part, open_shaft, price, save_as }

with test_tabs

type Move =
  | type_here
  | type_in_another_tab
  | open_shafts
  | open_pins
  | choose_metal
  | choose_tool
  | use_handbook
  | change_lathe_and_rate
  | look_away
  | undo

// Types a figure of the job and one of the metal.
fn type_work(tab: BrowserTab, figure: Int) {
  fill(tab, "Metal", [("Roughing speed", "{figure}")])
  fill(tab, "Job", [("Length to turn", "{figure}")])
}

test "whatever is done, the job that was last typed is on the bench, or Undo leads back to it" {
  set_time_limit(120s)

  var rng = random.new(each(0..25))
  (office, shop) = (open_shaft(), open_tab("/"))
  save_as(office, "Shafts")
  fill(office, "Job", [("Metal to cut", "C3604 brass"), ("Length to turn", "30")])
  save_as(office, "Pins")

  var last_typed = 201, last_touch = 0
  type_work(office, last_typed)
  for _ in 0..6 {
    match Move.all[rng.below(Move.all.size)] {
      :type_here => {
        last_typed += 1
        type_work(office, last_typed)
      }
      :type_in_another_tab => {
        last_typed += 1
        type_work(shop, last_typed)
      }
      :open_shafts => open_job(office, "Shafts")
      :open_pins => open_job(office, "Pins")
      :choose_metal => fill(office, "Job", [("Metal to cut", "FC250 cast iron")])
      :choose_tool => fill(office, "Job", [("Tool", "High-speed steel")])
      :use_handbook => {
        open_part(office, "Job")
        if office.is_visible("Use the handbook's") { office.click("Use the handbook's") }
      }
      :change_lathe_and_rate => {
        last_touch += 1
        fill(shop, "Lathe", [("Reading at touch", "{last_touch}")])
        fill(shop, "Price", [("Shop rate", "{5000 + last_touch}")])
      }
      :look_away => wait(1m)
      :undo => if office.is_visible("Undo") { office.click("Undo") }
    }
  }

  for _ in 0..6 {
    if office.is_visible("Undo") { office.click("Undo") }
  }

  for (part, label, figure) in [
    ("Job", "Length to turn", last_typed),
    ("Metal", "Roughing speed", last_typed),
    ("Lathe", "Reading at touch", last_touch),
  ] {
    open_part(office, part)
    expect office.value(label) == "{figure}"
  }
}

type PricingMove =
  | type_rate
  | type_pieces
  | change_lathe
  | choose_metal
  | open_shafts
  | open_pins
  | delete_and_restore
  | undo
  | reload

// What the notice of an opened job has to say, from the two prices as the page shows them.
fn opening_notice(name: Str, quoted: Str, today: Str) -> Text {
  opened = "Opened “{name}”, on the lathe as it is now."
  if today == quoted { return opened }
  now = if today == "—" { "has no quote" } else { "comes to {today}" }
  "{opened} It was quoted at {quoted}, and {now} today."
}

test "whatever is done, the rate is as it was last typed, and each job keeps its quoted price" {
  set_time_limit(120s)

  var rng = random.new(each(0..12))
  tabs = [open_shaft(), open_tab("/")]
  office = tabs[0]
  save_as(office, "Shafts")
  fill(office, "Price", [("Pieces", "1"), ("Shop rate", "9000")])
  save_as(office, "Pins")
  quoted: List<(Text, Text)> = [("Pins", "¥4,423"), ("Shafts", "¥13,635")]

  rates = ["4500", "9,000", "６０００", "0", "", "60,00"]
  var rate = "9000"
  for _ in 0..10 {
    tab = tabs[rng.below(2)]
    match PricingMove.all[rng.below(PricingMove.all.size)] {
      :type_rate => {
        rate = rates[rng.below(rates.size)]
        fill(tab, "Price", [("Shop rate", rate)])
      }
      :type_pieces => fill(tab, "Price", [("Pieces", "{rng.below(3)}")])
      :change_lathe => fill(tab, "Lathe", [("Time between passes", "{20 + rng.below(2)}")])
      :choose_metal => fill(office, "Job", [("Metal to cut", "FC250 cast iron")])
      :open_shafts => open_job(office, "Shafts")
      :open_pins => open_job(office, "Pins")
      :delete_and_restore => {
        tabs[1].click("Job book")
        for label in ["Delete Shafts", "Undo", "Close"] { tabs[1].click(label) }
      }
      :undo => if office.is_visible("Undo") { office.click("Undo") }
      :reload => tab.reload()
    }

    open_part(tab, "Price")
    expect tab.value("Shop rate") == rate

    // A notice that stays, for its Undo, has to stay true.
    wait(6s)
    today = price(office)
    for notice in notices(office) {
      expect notice.starts_with("Took the handbook's")
        or quoted.any(((name, yen)) => notice == opening_notice(name, yen, today))
    }
  }

  office.click("Job book")
  expect book_column(office, "Price") == quoted.map(job => job.1)
}
