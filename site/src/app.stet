// A turning calculator for an old lathe. The rules are in rules/, the reading of the form is in
// entry/, the state is in bench.stet, and the parts of the page are in views/.
import icons { Icon }
import widgets/toasts
import widgets/tooltips
import ./bench
import ./playhead
import ./rules/job { Job }
import ./rules/planner { Ways }
import ./views/bill { Bill }
import ./views/chart { Chart }
import ./views/form { Form }
import ./views/job_book { JobBook }
import ./views/layers { Layers }
import ./views/notices { Cautions, Incomplete, MadeUpLathe, Refused }
import ./views/passes { Passes }
import ./views/splits { Choice, Splits }
import ./views/stage { Stage }
import ./views/summary { Summary }
import ./words

view Page() {
  var is_book_open = false

  <div class="page">
    <header class="masthead">
      <hgroup>
        <h1>"Passes on an Old Lathe"</h1>
        <p>
          "Cuts, dial readings and a price, from the speeds and feeds that your lathe really has."
        </p>
      </hgroup>
      <div class="row screen-only">
        <button on.click={@is_book_open = true}><Icon name={icons.book_open}/>"Job book"</button>
        <button disabled={bench.outcome is not :planned(_)} on.click={Window.print()}>
          <Icon name={icons.printer}/>"Print"
        </button>
      </div>
    </header>
    <div class="workbench">
      <Form/>
      <main>
        if bench.sheet.has_made_up_lathe() { <MadeUpLathe/> }
        match bench.outcome {
          :planned(ways) => <Results ways={ways}/>
          :refused(refusal, job, lathe) => <Refused refusal={refusal} job={job} lathe={lathe}/>
          :incomplete => <Incomplete/>
        }
      </main>
    </div>
    if @is_book_open { <JobBook on.close={@is_book_open = false}/> }
    <toasts.ToastList/>
    <tooltips.Tooltips/>
  </div>
}

view Results(ways: Ways) {
  live plan = ways.pick(bench.sheet.rough_cuts)
  live shown = playhead.index_in(@plan)

  <Heading job={@plan.job}/>
  <Summary plan={@plan} quote={bench.quote}/>
  <Choice ways={ways} current={@plan}/>
  <Cautions plan={@plan}/>
  <Stage plan={@plan}/>
  <Passes plan={@plan}/>
  <div class="pair screen-only">
    <Layers plan={@plan}/>
    <Chart job={@plan.job} lathe={@plan.lathe} pass={@plan.passes[@shown]} number={@shown + 1}/>
  </div>
  <div class="pair">
    <Splits ways={ways} current={@plan}/>
    <Bill plan={@plan}/>
  </div>
}

// The form isn't printed, so this says on paper what the job is.
view Heading(job: Job) {
  <h2 class="paper-only">
    "{words.work(bench.sheet.metal.grade, job)} mm, Ra {words.thousandths(job.roughness)}. "
    "{bench.sheet.tool.label} tool, {words.thousandths(job.nose)} mm nose."
  </h2>
}
