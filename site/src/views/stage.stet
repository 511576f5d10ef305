// One pass at a time, as it would look at the lathe.
import icons { Icon }
import ../playhead
import ../rules/plan { Plan }
import ./collar { Collar }
import ./scene { Scene }

pub view Stage(plan: Plan) {
  live shown = playhead.index_in(plan)
  live is_last = @shown == plan.rough_cuts()

  <section class="card stage">
    <header>
      <h2 aria-live="polite">
        "Pass {@shown + 1} of {plan.passes.size}, {if @is_last { "the finishing cut" } else { "a rough cut" }}"
      </h2>
      <button
        class="icon"
        aria-label="Previous pass"
        disabled={@shown == 0}
        on.click={playhead.show(@shown - 1)}
      >
        <Icon name={icons.chevron_left}/>
      </button>
      <button
        class="icon"
        aria-label="Next pass"
        disabled={@is_last}
        on.click={playhead.show(@shown + 1)}
      >
        <Icon name={icons.chevron_right}/>
      </button>
    </header>
    <Scene plan={plan}/>
    <Collar dial={plan.lathe.dial} pass={plan.passes[@shown]}/>
  </section>
}
