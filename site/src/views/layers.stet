// The layers that come off one side of a step, magnified so that a finishing cut can be seen.
import ../playhead
import ../rules/plan { Plan }
import ../rules/sequence { Sequence }
import ../words
import ./scene { shade }

// The drawing's origin is on the surface that the step starts from, and its finished size is this
// far below.
const height = 250.0
const line_height = 17.0

// Where a diameter is in the drawing.
fn level(plan: Plan, diameter: Int) -> F64 {
  start = plan.passes[0].cut.before
  height * F64(start - diameter) / F64(start - plan.operation.finished)
}

fn middle(plan: Plan, index: Int) -> F64 {
  cut = plan.passes[index].cut
  (level(plan, cut.before) + level(plan, cut.after)) / 2.0
}

// A label is beside the middle of its layer, or below that if it has to clear the one above.
fn label_level(plan: Plan, index: Int) -> F64 {
  if index == 0 or index < plan.rough_cuts() { return max(middle(plan, index), line_height / 2.0) }
  max(middle(plan, index), label_level(plan, index - 1) + line_height)
}

pub view Layers(sequence: Sequence, plan: Plan) {
  live shown = playhead.index_in(sequence)
  live start = plan.passes[0].cut.before
  live part = if sequence.shaft.is_stepped() { "step {plan.operation.step + 1}" } else { "the bar" }
  live last = plan.rough_cuts()
  live has_room = level(plan, plan.passes[0].cut.after) >= line_height
  live left_on = level(plan, plan.finishing().cut.after)

  <section class="card layers">
    <h2>"The layers, magnified"</h2>
    <p class="lead">
      "{words.half_mm(@start - plan.finishing().cut.after)} mm comes off each side of {@part}."
    </p>
    <svg viewBox="0 -24 360 340" role="img" aria-label="The depth of each pass, to scale">
      <text class="edge" x="0" y="-12">
        "Ø{words.mm(@start)} {if plan.roughed == 0 { "as it comes" } else { "after earlier roughing" }}"
      </text>
      <rect class="piece" x="0" y={height} width="150" height="60"/>
      <text class="edge on-piece" x="8" y={height + 32.0}>
        "Ø{words.mm(plan.operation.finished)} wanted"
      </text>
      for index, pass in plan.passes key index {
        overall = sequence.index_of(pass.step, index)
        top = level(plan, pass.cut.before)
        <g
          class="band"
          role="presentation"
          class.is-shown={overall == @shown}
          on.click={playhead.show(sequence, overall)}
        >
          <rect
            class={shade(sequence, overall)}
            x="0"
            y={top}
            width={70.0 + 80.0 * F64(index + 1) / F64(@last + 1)}
            height={level(plan, pass.cut.after) - top}
          />
          if @has_room or index == @last or overall == @shown {
            <text x="162" y={label_level(plan, index)}>
              "Pass {overall + 1}: {words.half_mm(pass.cut.before - pass.cut.after)} deep, to Ø{words.mm(pass.cut.after)}"
            </text>
          }
        </g>
      }
      if plan.remainder > 0 {
        <rect class="remainder" x="0" y={@left_on} width="150" height={height - @left_on}/>
        <text
          class="left-on"
          x="162"
          y={max((@left_on + height) / 2.0, label_level(plan, @last) + line_height)}
        >
          "{words.mm(plan.remainder)} left on the diameter"
        </text>
      }
    </svg>
  </section>
}
