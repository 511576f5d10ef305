// The figures that sum up a plan.
import ../rules/cutting
import ../rules/plan { Plan }
import ../rules/quote { Quote }
import ../words

pub view Summary(plan: Plan, quote: Quote?) {
  <dl class="stats summary">
    <div id="passes">
      <dt>"Passes"</dt>
      <dd>"{plan.passes.size}"</dd>
      <dd>
        if plan.rough_cuts() == 0 {
          "One finishing cut"
        } else {
          "{plan.rough_cuts()} rough, 1 finish"
        }
      </dd>
    </div>
    <div id="size">
      <dt>"Ends at"</dt>
      <dd>"Ø{words.mm(plan.finishing().cut.after)}"</dd>
      if plan.remainder == 0 {
        <dd>"Exactly to size"</dd>
      } else {
        <dd class="warning">"{words.mm(plan.remainder)} mm over"</dd>
      }
    </div>
    <div id="finish">
      <dt>"Finish"</dt>
      <dd>"Ra {words.ra(cutting.roughness(plan.job, plan.finishing().setting.feed))}"</dd>
      <dd>"µm, in theory"</dd>
    </div>
    <div id="power">
      <dt>"Most power"</dt>
      <dd>"{words.kw(plan.peak_watts())} kW"</dd>
      <dd>"of {words.kw(plan.lathe.watts())} available"</dd>
    </div>
    <div id="time">
      <dt>"Turning a piece"</dt>
      <dd>{words.clock(plan.seconds())}</dd>
      <dd>"{words.clock(plan.cutting_seconds())} of it cutting"</dd>
    </div>
    <div id="price">
      <dt>"Quote"</dt>
      if quote is some(priced) {
        <dd>{words.yen(priced.total)}</dd>
        <dd>"{words.yen(priced.each)} a piece"</dd>
      } else {
        <dd>"—"</dd>
        <dd class="danger">"See the Price tab"</dd>
      }
    </div>
  </dl>
}
