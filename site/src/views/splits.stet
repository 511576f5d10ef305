// The same job with more or fewer rough cuts, to compare and choose from.
import ../bench
import ../rules/plan { Plan }
import ../rules/planner { Ways }
import ../words

const most_listed = 6

// The ways on either side of the one in use.
fn neighbors(ways: Ways, current: Plan) -> List<Plan> {
  at = ways.plans.count(way => way.rough_cuts() < current.rough_cuts())
  first = max(min(at - most_listed / 2, ways.plans.size - most_listed), 0)
  ways.plans[first..min(first + most_listed, ways.plans.size)]
}

fn name(way: Plan) -> Text {
  if way.rough_cuts() == 0 {
    "No rough cut"
  } else {
    way.rough_cuts().with_noun("rough cut", "rough cuts")
  }
}

pub view Splits(ways: Ways, current: Plan) {
  live quickest = ways.quickest().rough_cuts()
  live listed = neighbors(ways, current)
  live longest = F64(@listed.map(way => way.seconds()).max() else 1)

  <section class="card splits screen-only">
    <h2>"Other ways to cut it"</h2>
    <p class="lead">
      if ways.plans.size == 1 {
        "There's only one way to divide this job."
      } else {
        "More cuts are lighter ones, but each adds time to wind back. Pick one to plan and price by it."
      }
    </p>
    for way in @listed key way.rough_cuts() {
      count = way.rough_cuts()
      <button
        class="plain way"
        aria-label="{name(way)}, {words.clock(way.seconds())}"
        aria-pressed={count == current.rough_cuts()}
        on.click={bench.set_rough_cuts(if count == @quickest { none } else { count })}
      >
        <span>{name(way)}</span>
        <span class="bar">
          <span
            class="cutting"
            style.width="{100.0 * F64(way.cutting_seconds()) / @longest}%"
          ></span>
          <span
            class="handling"
            style.width="{100.0 * F64(way.handling_seconds()) / @longest}%"
          ></span>
        </span>
        <span class="time">{words.clock(way.seconds())}</span>
        <small>
          if count == @quickest { "quickest" }
        </small>
      </button>
    }
    <p class="key">
      <span class="cutting"></span>"Cutting"<span class="handling"></span>"Between passes"
    </p>
  </section>
}

// Says so when the plan on show is someone's choice, and not the quickest.
pub view Choice(ways: Ways, current: Plan) {
  live quickest = ways.quickest()

  if current.rough_cuts() != @quickest.rough_cuts() {
    <p class="choice screen-only">
      "You've picked {name(current)}. With {@quickest.rough_cuts()}, a piece takes {words.clock(@quickest.seconds())}. "
      <button class="link" on.click={bench.set_rough_cuts(none)}>"Use the quickest"</button>
    </p>
  }
}
