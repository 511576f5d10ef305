// The quote, line by line, with the working shown.
import ../bench
import ../rules/quote { Quote, Terms }
import ../rules/sequence { Sequence }
import ../words
import ./notices { FieldLink, Mistakes }

pub view Bill(sequence: Sequence) {
  <section class="card bill">
    if bench.terms is some(terms) and bench.quote is some(priced) {
      <Lines terms={terms} priced={priced} pass_seconds={sequence.seconds()}/>
    } else {
      <h2>"No quote yet"</h2>
      <Mistakes/>
    }
  </section>
}

view Lines(terms: Terms, priced: Quote, pass_seconds: Int) {
  live pieces = terms.pieces.with_commas()

  <h2>"Quote for {@pieces} {if terms.pieces == 1 { "piece" } else { "pieces" }}"</h2>
  <p class="lead">
    "{words.span(priced.seconds)} in the shop at {words.yen(terms.hourly_rate)} an hour, before tax. "
    <span class="screen-only"><FieldLink field={:hourly_rate}/></span>
  </p>
  <dl>
    <Line name="Setting up" working="{terms.setup} min" yen={priced.setup.yen}/>
    <Line
      name="Turning"
      working="{@pieces} × {words.clock(pass_seconds)}"
      yen={priced.turning.yen}
    />
    <Line
      name="Loading"
      working="{@pieces} × {words.clock(terms.loading)}"
      yen={priced.loading.yen}
    />
    <Line name="Material" working="{@pieces} × {words.yen(terms.material)}" yen={priced.material}/>
    <Line
      class="total"
      name="Total"
      working="{words.yen(priced.each)} a piece, rounded up"
      yen={priced.total}
    />
  </dl>
}

view Line(name: Str, working: Str, yen: Int, ...div) {
  <div ...>
    <dt>{name}</dt>
    <dd class="working">{working}</dd>
    <dd class="amount">{words.yen(yen)}</dd>
  </div>
}
