// The figures that sum up a job: its passes, sizes, power, time and quote.
import ../rules/cutting
import ../rules/plan { Plan }
import ../rules/quote { Quote }
import ../rules/sequence { Sequence }
import ../words

pub view Summary(sequence: Sequence, quote: Quote?) {
  live finishing_cuts = sequence.steps.size
  live rough_cuts = sequence.passes.size - @finishing_cuts

  <dl class="stats summary">
    <div id="passes">
      <dt>"Passes"</dt>
      <dd>"{sequence.passes.size}"</dd>
      <dd>
        if @rough_cuts > 0 {
          "{@rough_cuts} rough, {@finishing_cuts} finish"
        } else if @finishing_cuts > 1 {
          "{@finishing_cuts} finishing cuts"
        } else {
          "One finishing cut"
        }
      </dd>
    </div>
    if sequence.steps is [only] {
      <div id="size"><dt>"Ends at"</dt><FinalSize plan={only}/></div>
      <div id="finish">
        <dt>"Finish"</dt>
        <dd>{finish(only)}</dd>
        <dd>"µm, in theory"</dd>
      </div>
    }
    <div id="power">
      <dt>"Most power"</dt>
      <dd>"{words.kw(sequence.peak_watts())} kW"</dd>
      <dd>"of {words.kw(sequence.lathe.watts())} available"</dd>
    </div>
    <div id="time">
      <dt>"Turning a piece"</dt>
      <dd>{words.clock(sequence.seconds())}</dd>
      <dd>"{words.clock(sequence.cutting_seconds())} of it cutting"</dd>
    </div>
    <div id="price">
      <dt>"Quote"</dt>
      if quote is some(priced) {
        <dd>{words.yen(priced.total)}</dd>
        <dd>"{words.yen(priced.each)} a piece"</dd>
      } else {
        <dd>"—"</dd>
        <dd class="danger">"See the Price tab"</dd>
      }
    </div>
  </dl>
  if sequence.shaft.is_stepped() {
    <dl class="stats summary">
      for step, way in sequence.steps key step {
        <div id="step-{step + 1}">
          <dt>"Step {step + 1} ends at"</dt>
          <FinalSize plan={way}/>
          <dd>"{finish(way)} in theory"</dd>
        </div>
      }
    </dl>
  }
}

view FinalSize(plan: Plan) {
  <dd>"Ø{words.mm(plan.finishing().cut.after)}"</dd>
  if plan.remainder == 0 {
    <dd>"Exactly to size"</dd>
  } else {
    <dd class="warning">"{words.mm(plan.remainder)} mm over"</dd>
  }
}

fn finish(plan: Plan) -> Text {
  "Ra {words.ra(cutting.roughness(plan.operation, plan.finishing().setting.feed))}"
}
