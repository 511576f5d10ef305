// The same step with more or fewer rough cuts, to compare and choose from.
import ../bench
import ../rules/choices { Choices }
import ../rules/plan { Plan }
import ../rules/planner { Ways }
import ../rules/sequence { Sequence }
import ../words

const most_listed = 6

// The ways on either side of the one in use.
fn neighbors(ways: Ways, current: Plan) -> List<Plan> {
  at = ways.plans.count(way => way.rough_cuts() < current.rough_cuts())
  first = max(min(at - most_listed / 2, ways.plans.size - most_listed), 0)
  ways.plans[first..min(first + most_listed, ways.plans.size)]
}

fn name(way: Plan) -> Text {
  if way.rough_cuts() == 0 {
    "No rough cut"
  } else {
    way.rough_cuts().with_noun("rough cut", "rough cuts")
  }
}

// The time for a whole piece, if one of its steps is cut this way and the others as they are.
fn piece_time(sequence: Sequence, way: Plan) -> Text {
  words.clock(sequence.seconds() - sequence.steps[way.operation.step].seconds() + way.seconds())
}

pub view Splits(sequence: Sequence, ways: Ways, current: Plan) {
  live quickest = ways.quickest().rough_cuts()
  live listed = neighbors(ways, current)
  live longest = F64(@listed.map(way => way.seconds()).max() else 1)

  <section class="card splits screen-only">
    <h2>"Other ways to cut it"</h2>
    <p class="lead">
      is_stepped = sequence.shaft.is_stepped()
      if is_stepped {
        <strong>"For step {current.operation.step + 1}. "</strong>
        "The bars are this step's, and the times are a whole piece's. "
      }
      if ways.plans.size == 1 {
        "There's only one way to divide this {if is_stepped { "step" } else { "job" }}."
      } else {
        "More cuts are lighter ones, but each adds time to wind back. Pick one to plan and price by it."
      }
    </p>
    for way in @listed key way.rough_cuts() {
      count = way.rough_cuts()
      <button
        class="plain way"
        aria-label="{name(way)}, {piece_time(sequence, way)}"
        aria-pressed={count == current.rough_cuts()}
        on.click={bench.set_rough_cuts(
          current.operation.step,
          if count == @quickest { none } else { count },
        )}
      >
        <span>{name(way)}</span>
        <span class="bar">
          <span
            class="cutting"
            style.width="{100.0 * F64(way.cutting_seconds()) / @longest}%"
          ></span>
          <span
            class="handling"
            style.width="{100.0 * F64(way.handling_seconds()) / @longest}%"
          ></span>
        </span>
        <span class="time">{piece_time(sequence, way)}</span>
        <small>
          if count == @quickest { "quickest" }
        </small>
      </button>
    }
    <p class="key">
      <span class="cutting"></span>"Cutting"<span class="handling"></span>"Between passes"
    </p>
  </section>
}

// Says so of each step that's cut by someone's choice, and not the quickest way.
pub view Picks(choices: Choices, sequence: Sequence) {
  for step, current in sequence.steps key step {
    quickest = choices.steps[step].quickest()
    if current.rough_cuts() == quickest.rough_cuts() { continue }
    for_step = if sequence.shaft.is_stepped() { " for step {step + 1}" } else { "" }
    <p class="choice screen-only">
      "You've picked {name(current)}{for_step}. With {quickest.rough_cuts()}, a piece takes {piece_time(sequence, quickest)}. "
      <button class="link" on.click={bench.set_rough_cuts(step, none)}>
        "Use the quickest{for_step}"
      </button>
    </p>
  }
}
