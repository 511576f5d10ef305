// The table of passes, which is what goes to the lathe on paper.
import fields
import extra/data_table { Query }
import ../playhead
import ../rules/cautions
import ../rules/cutting
import ../rules/sequence { Sequence }
import ../words

data Line {
  index: Int,
  name: Text,
  turn: Text,
  dial: Text,
  wind: Text,
  depth: Text,
  diameter: Text,
  rpm: Text,
  feed: Text,
  speed: Text,
  power: Text,
  time: Text,
}

Line is fields.Fields

const headings: List<(Text, Text)> = [
  ("dial", "Dial"),
  ("turn", "Turns"),
  ("wind", "Wind in"),
  ("depth", "Depth mm"),
  ("diameter", "To Ø mm"),
  ("rpm", "rpm"),
  ("feed", "mm/rev"),
  ("speed", "m/min"),
  ("power", "kW"),
  ("time", "Cutting"),
]

fn lines(whole: Sequence) -> List<Line> {
  List.filled_by(whole.passes.size, index => {
    pass = whole.passes[index]
    Line {
      index,
      name: "{index + 1} {if pass.cut.kind is :rough { "Rough" } else { "Finish" }}",
      turn: "{pass.reading.turns}",
      dial: "{pass.reading.mark}",
      wind: "+{pass.divisions}",
      depth: words.half_mm(pass.cut.before - pass.cut.after),
      diameter: words.mm(pass.cut.after),
      rpm: "{pass.setting.rpm}",
      feed: words.mm(pass.setting.feed),
      speed: "{cutting.surface_speed(pass.cut.before, pass.setting.rpm)}",
      power: words.kw(whole.steps[pass.step].watts(pass)),
      time: words.clock(pass.seconds()),
    }
  })
}

// The passes only make sense in their own order, so no column sorts.
fn columns() -> List<data_table.Column> {
  [data_table.column("name", "Pass", sortable: false)] + headings.map(
    ((field, label)) => data_table.column(field, label, sortable: false, numeric: true)
  )
}

pub view Passes(whole: Sequence) {
  live table = data_table.table(lines(whole), line => "{line.index}", columns(), Query {
    page_size: whole.passes.size,
  })

  live shown = playhead.index_in(whole)
  live dial = whole.lathe.dial

  <section class="card passes">
    <h2>"Pass by pass"</h2>
    <p class="lead">
      if cautions.support(whole.shaft.job(0)) is not :chuck_only {
        "Support the end with the tailstock. "
      }
      "Touch the tool on the Ø{words.mm(whole.shaft.start)} bar with the dial at {@dial.touch}. It shows "
      "{@dial.scale.name}, so a division takes {words.mm(@dial.bite())} mm off the diameter. Turns counts how often "
      "zero has gone by."
    </p>
    <data_table.Table table={@table} label="Passes" cards={false} class="pin-first">
      view cell(line, field) {
        match field {
          "name" => {
            <button
              class="plain row-link"
              aria-current={line.index == @shown}
              on.click={playhead.show(whole, line.index)}
            >
              {line.name}
            </button>
          }
          "dial" => <strong class="mark">{line.dial}</strong>
          else => "{@table.cell_text(line, field)}"
        }
      }
    </data_table.Table>
  </section>
}
