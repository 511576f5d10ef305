import random
import test_tabs { BrowserTab, open_tab, wait }
import ./workshop { fill, open_job, open_shaft, save_as }

with test_tabs

type Step =
  | type_here
  | type_in_another_tab
  | open_shafts
  | open_pins
  | choose_metal
  | choose_tool
  | use_handbook
  | change_lathe
  | look_away
  | undo

// Types a figure of the job and one of the metal.
fn type_work(tab: BrowserTab, figure: Int) {
  fill(tab, "Metal", [("Roughing speed", "{figure}")])
  fill(tab, "Job", [("Length to turn", "{figure}")])
}

test "whatever is done, the job that was last typed is on the bench, or Undo leads back to it" {
  set_time_limit(120s)

  var rng = random.new(each(0..25))
  (office, shop) = (open_shaft(), open_tab("/"))
  save_as(office, "Shafts")
  fill(office, "Job", [("Metal to cut", "C3604 brass"), ("Length to turn", "30")])
  save_as(office, "Pins")

  var last_typed = 201, last_touch = 0
  type_work(office, last_typed)
  for _ in 0..6 {
    match Step.all[rng.below(Step.all.size)] {
      :type_here => {
        last_typed += 1
        type_work(office, last_typed)
      }
      :type_in_another_tab => {
        last_typed += 1
        type_work(shop, last_typed)
      }
      :open_shafts => open_job(office, "Shafts")
      :open_pins => open_job(office, "Pins")
      :choose_metal => fill(office, "Job", [("Metal to cut", "FC250 cast iron")])
      :choose_tool => fill(office, "Job", [("Tool", "High-speed steel")])
      :use_handbook => {
        fill(office, "Job", [])
        if office.is_visible("Use the handbook's") { office.click("Use the handbook's") }
      }
      :change_lathe => {
        last_touch += 1
        fill(shop, "Lathe", [("Reading at touch", "{last_touch}")])
      }
      :look_away => wait(1m)
      :undo => if office.is_visible("Undo") { office.click("Undo") }
    }
  }

  for _ in 0..6 {
    if office.is_visible("Undo") { office.click("Undo") }
  }

  for (part, label, figure) in [
    ("Job", "Length to turn", last_typed),
    ("Metal", "Roughing speed", last_typed),
    ("Lathe", "Reading at touch", last_touch),
  ] {
    fill(office, part, [])
    expect office.value(label) == "{figure}"
  }
}
