// A turning calculator for an old lathe. The rules are in rules/, the reading of the form is in
// entry/, the state is in bench.stet, and the parts of the page are in views/.
import icons { Icon }
import widgets/toasts
import widgets/tooltips
import ./bench
import ./playhead
import ./rules/bar  // Nothing calls its proofs, but a release fails unless the page imports them.
import ./rules/choices { Choices }
import ./rules/shaft { Shaft }
import ./views/bill { Bill }
import ./views/chart { Chart }
import ./views/form { Form }
import ./views/job_book { JobBook }
import ./views/layers { Layers }
import ./views/notices { Cautions, Incomplete, MadeUpLathe, Refused }
import ./views/passes { Passes }
import ./views/splits { Picks, Splits }
import ./views/stage { Stage }
import ./views/summary { Summary }
import ./words

view Page() {
  var is_book_open = false

  <div class="page">
    <header class="masthead">
      <hgroup>
        <h1>"Passes on an Old Lathe"</h1>
        <p>
          "Cuts, dial readings and a price, from the speeds and feeds that your lathe really has."
        </p>
      </hgroup>
      <div class="row screen-only">
        <button on.click={@is_book_open = true}><Icon name={icons.book_open}/>"Job book"</button>
        <button disabled={bench.outcome is not :planned(_)} on.click={Window.print()}>
          <Icon name={icons.printer}/>"Print"
        </button>
      </div>
    </header>
    <div class="workbench">
      <Form/>
      <main>
        <MadeUpLathe/>
        match bench.outcome {
          :planned(choices) => <Results choices={choices}/>
          :refused(obstacle, shaft, lathe) => <Refused
            obstacle={obstacle}
            shaft={shaft}
            lathe={lathe}
          />
          :incomplete => <Incomplete/>
        }
      </main>
    </div>
    if @is_book_open { <JobBook on.close={@is_book_open = false}/> }
    <toasts.ToastList/>
    <tooltips.Tooltips/>
  </div>
}

view Results(choices: Choices) {
  live sequence = choices.pick(bench.sheet.picks())
  live shown = playhead.index_in(@sequence)
  live pass = @sequence.passes[@shown]
  live plan = @sequence.steps[@pass.step]

  <Heading shaft={choices.shaft}/>
  <Summary sequence={@sequence} quote={bench.quote}/>
  <Picks choices={choices} sequence={@sequence}/>
  <Cautions sequence={@sequence}/>
  <Stage sequence={@sequence}/>
  <Passes sequence={@sequence}/>
  <div class="pair screen-only">
    <Layers sequence={@sequence} plan={@plan}/>
    <Chart operation={@plan.operation} lathe={@plan.lathe} pass={@pass} number={@shown + 1}/>
  </div>
  <div class="pair">
    <Splits sequence={@sequence} ways={choices.steps[@pass.step]} current={@plan}/>
    <Bill sequence={@sequence}/>
  </div>
}

// The form isn't printed, so this says on paper what the job is.
view Heading(shaft: Shaft) {
  live steps =
    shaft.steps.map(step => "{words.size(step)} mm, Ra {words.thousandths(step.roughness)}")

  <h2 class="paper-only">
    "{bench.sheet.metal.grade} Ø{words.thousandths(shaft.start)} → {@steps.join("; ")}. "
    "{bench.sheet.tool.label} tool, {words.thousandths(shaft.nose)} mm nose."
  </h2>
}
