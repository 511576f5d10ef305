// The table of passes, which is what goes to the lathe on paper.
import fields
import extra/data_table { Query }
import ../playhead
import ../rules/cautions
import ../rules/cutting
import ../rules/sequence { Amount, Sequence }
import ../words

data Line {
  index: Int,
  name: Text,
  step: Text,
  turn: Text,
  dial: Text,
  wind: Text,
  depth: Text,
  diameter: Text,
  from: Text,
  stop: Text,
  rpm: Text,
  feed: Text,
  speed: Text,
  power: Text,
  time: Text,
}

Line is fields.Fields

fn headings(is_stepped: Bool) -> List<(Text, Text)> {
  [
    ("step", "Step"),
    ("dial", "Dial"),
    ("turn", "Turns"),
    ("wind", if is_stepped { "Wind" } else { "Wind in" }),
    ("depth", "Depth mm"),
    ("diameter", "To Ø mm"),
    ("from", "From mm"),
    ("stop", "Stop mm"),
    ("rpm", "rpm"),
    ("feed", "mm/rev"),
    ("speed", "m/min"),
    ("power", "kW"),
    ("time", "Cutting"),
  ]
}

fn lines(sequence: Sequence) -> List<Line> {
  List.filled_by(sequence.passes.size, index => {
    pass = sequence.passes[index]
    Line {
      index,
      name: "{index + 1} {if pass.cut.kind is :rough { "Rough" } else { "Finish" }}",
      step: "{pass.step + 1}",
      turn: "{pass.reading.turns}",
      dial: "{pass.reading.mark}",
      wind: wind(sequence, index),
      depth: words.half_mm(pass.cut.before - pass.cut.after),
      diameter: words.mm(pass.cut.after),
      from: words.thousandths(pass.starts_at),
      stop: words.thousandths(pass.stops_at),
      rpm: "{pass.setting.rpm}",
      feed: words.mm(pass.setting.feed),
      speed: "{cutting.surface_speed(pass.cut.before, pass.setting.rpm)}",
      power: words.kw(sequence.steps[pass.step].watts(pass)),
      time: words.clock(pass.seconds()),
    }
  })
}

fn wind(sequence: Sequence, index: Int) -> Text {
  winding = sequence.winding(index)
  outward = winding.outward else return "+{sequence.passes[index].divisions}"
  "Out {briefly(outward)}, then in {briefly(winding.inward)}"
}

fn briefly(amount: Amount) -> Text {
  turns = amount.turns.with_noun("turn", "turns")
  if amount.divisions == 0 { turns } else { "{turns} and {amount.divisions}" }
}

// The passes only make sense in their own order, so no column sorts.
fn columns(is_stepped: Bool) -> List<data_table.Column> {
  [data_table.column("name", "Pass", sortable: false)] + headings(is_stepped)
    .map(((field, label)) => data_table.column(field, label, sortable: false, numeric: true))
}

pub view Passes(sequence: Sequence) {
  live table = data_table.table(
    lines(sequence),
    line => "{line.index}",
    columns(sequence.shaft.is_stepped()),
    Query { page_size: sequence.passes.size },
  )

  live shown = playhead.index_in(sequence)
  live dial = sequence.lathe.dial

  <section class="card passes">
    <h2>"Pass by pass"</h2>
    <p class="lead">
      neediest = cautions.neediest(sequence.shaft)
      if cautions.support(neediest) is not :chuck_only {
        "Support the end with the tailstock. "
        if sequence.shaft.is_stepped() { "Step {neediest.step + 1} needs it. " }
      }
      "Touch the tool on the Ø{words.mm(sequence.shaft.start)} bar with the dial at {@dial.touch}. It shows "
      "{@dial.scale.name}, so a division takes {words.mm(@dial.bite())} mm off the diameter. Turns counts how often "
      "zero has gone by."
      if sequence.shaft.is_stepped() {
        " Touch only once, and measure From and Stop from the free end. A + is divisions to wind in. Where the tool comes "
        "out, Turns counts back down, and the last full turn in takes up the backlash."
      }
      if sequence.lathe.keeps_levers {
        " The levers are kept at one speed and one feed for each step's rough cuts."
      }
    </p>
    <data_table.Table table={@table} label="Passes" cards={false} class="pin-first">
      view cell(line, field) {
        match field {
          "name" => {
            <button
              class="plain row-link"
              aria-current={line.index == @shown}
              on.click={playhead.show(sequence, line.index)}
            >
              {line.name}
            </button>
          }
          "dial" => <strong class="mark">{line.dial}</strong>
          else => "{@table.cell_text(line, field)}"
        }
      }
    </data_table.Table>
  </section>
}
