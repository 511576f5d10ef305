// Why a pass has its speed and feed: every setting on the lathe, and the limits that fence them in.
import ../rules/cutting { Cut, Limits, Setting }
import ../rules/lathe { Lathe }
import ../rules/plan { Pass }
import ../rules/shaft { Operation }
import ../rules/verdict
import ../words

const width = 380.0
const height = 220.0

// Both axes are logarithmic, which spaces a gearbox's steps evenly and makes the motor's limit a
// straight line. `low` and `high` are the logarithms at an axis's ends.
data Axis { low: F64, high: F64, size: F64 }

fn Axis.new(least: Int, most: Int, size: F64) -> Axis {
  Axis { low: F64(least).ln() - 0.2, high: F64(most).ln() + 0.2, size }
}

fn Axis.at_log(self, log: F64) -> F64 { @size * (log - @low) / (@high - @low) }

fn Axis.at(self, value: Int) -> F64 { @at_log(F64(max(value, 1)).ln()) }

// Those of some rising values that are far enough apart to label.
fn Axis.ticks(self, values: List<Int>, gap: F64) -> List<Int> {
  var kept = List<Int>()
  for value in values {
    if kept.last() is some(last) and @at(value) - @at(last) < gap { continue }
    kept.push(value)
  }

  kept
}

fn tip(operation: Operation, cut: Cut, limits: Limits, setting: Setting) -> Text {
  power = words.exact_kw(cutting.watts(operation, cut, setting))
  said = verdict.judge(operation, cut, limits, setting).words
  "{setting.rpm} rpm, {words.mm(setting.feed)} mm/rev: {power} kW, {said}"
}

pub view Chart(operation: Operation, lathe: Lathe, pass: Pass, number: Int) {
  live limits = cutting.limits(operation, lathe, pass.cut)
  live speeds: List<Int> = lathe.speeds.map(rpm => rpm)
  live feeds: List<Int> = lathe.feeds.map(feed => feed)
  live across = Axis(lathe.slowest(), @speeds[@speeds.size - 1], width)
  live up = Axis(lathe.finest(), @feeds[@feeds.size - 1], height)
  live settings = lathe.speeds.flat_map(rpm => lathe.feeds.map(feed => Setting { rpm, feed }))
  live usable = @settings.count(setting => @limits.can_use(setting))
  live quickest = @limits.quickest(lathe) else panic("a pass can use its own setting")

  <section class="card chart">
    <h2>"Why {pass.setting.rpm} rpm and {words.mm(pass.setting.feed)} mm/rev?"</h2>
    <p class="lead">
      "Each dot is a setting that the lathe has. Pass {number} can use {@usable} of the {@settings.size}, "
      taken = words.thousandths(pass.setting.advance())
      if pass.setting.advance() < @quickest.advance() {
        "but is slower because the levers are kept at one setting, which has to suit all of this step's rough cuts. "
        "It goes at {taken} mm/min, and by itself could go at {words.thousandths(@quickest.advance())}."
      } else {
        "and takes the quickest, at {taken} mm/min."
      }
    </p>
    <svg
      viewBox="-46 -20 434 262"
      role="img"
      aria-label="The lathe's speeds and feeds, and this pass's limits"
    >
      <Fences
        operation={operation}
        cut={pass.cut}
        advance={@limits.advance}
        across={@across}
        up={@up}
      />
      <text class="side" x="-6" y="-10">"mm/rev"</text>
      for feed in @up.ticks(@feeds, 13.0) {
        <text class="side" x="-6" y={height - @up.at(feed)}>{words.mm(feed)}</text>
      }
      <text class="side" x="-6" y={height + 13.0}>"rpm"</text>
      for rpm in @across.ticks(@speeds, 32.0) {
        <text class="below" x={@across.at(rpm)} y={height + 13.0}>"{rpm}"</text>
      }
      for setting in @settings key (setting.rpm, setting.feed) {
        <circle
          class="dot"
          class.usable={@limits.can_use(setting)}
          cx={@across.at(setting.rpm)}
          cy={height - @up.at(setting.feed)}
          r={if @settings.size > 150 { 2 } else { 4 }}
          data-tip={tip(operation, pass.cut, @limits, setting)}
        />
      }
      <circle
        class="chosen"
        cx={@across.at(pass.setting.rpm)}
        cy={height - @up.at(pass.setting.feed)}
        r="7"
      />
    </svg>
    <Legend operation={operation} lathe={lathe} cut={pass.cut} advance={@limits.advance}/>
    <Trial operation={operation} lathe={lathe} pass={pass} key={lathe}/>
  </section>
}

// What any dot's tooltip says, for someone who has no mouse to hover with.
view Trial(operation: Operation, lathe: Lathe, pass: Pass) {
  var tried: Setting? = none
  live setting = @tried else pass.setting
  live limits = cutting.limits(operation, lathe, pass.cut)

  <div class="trial">
    <label>
      "Try a speed"
      <select value={@setting.rpm} on.change={@tried = Setting { ..@setting, rpm: value }}>
        for rpm in lathe.speeds { <option value={rpm}>"{rpm}"</option> }
      </select>
    </label>
    <label>
      "Try a feed"
      <select value={@setting.feed} on.change={@tried = Setting { ..@setting, feed: value }}>
        for feed in lathe.feeds { <option value={feed}>{words.mm(feed)}</option> }
      </select>
    </label>
    <output>{tip(operation, pass.cut, @limits, @setting)}</output>
  </div>
}

// The three limits, with what's beyond each shaded. The inner <svg> cuts them off at its edges.
view Fences(operation: Operation, cut: Cut, advance: Int, across: Axis, up: Axis) {
  live fastest = across.at(cutting.top_rpm(operation, cut))
  live coarsest = height - up.at(cutting.top_feed(operation, cut.kind))
  live left = height - up.at_log(F64(advance).ln() - across.low)
  live right = height - up.at_log(F64(advance).ln() - across.high)

  <svg width={width} height={height}>
    <rect class="plot" width={width} height={height}/>
    <rect class="fence speed" x={@fastest} y="-9" width="9999" height="999"/>
    <rect class="fence feed" x="-9" y={@coarsest - 9999.0} width="999" height="9999"/>
    <path class="fence power" d="M0 {@left}L{width} {@right}h9V-99999H-9V{@left}z"/>
  </svg>
}

view Legend(operation: Operation, lathe: Lathe, cut: Cut, advance: Int) {
  live top_feed = cutting.top_feed(operation, cut.kind)

  <ul class="legend">
    <li class="speed">
      <strong>"Speed. "</strong>
      "{cutting.wanted_speed(operation, cut.kind)} m/min at Ø{words.mm(cut.before)} is {cutting.top_rpm(operation, cut)} rpm."
    </li>
    <li class="feed">
      <strong>"Feed. "</strong>
      if @top_feed < operation.figures.heaviest_feed {
        "Ra {words.thousandths(operation.roughness)} with a {words.thousandths(operation.nose)} mm nose allows "
      } else {
        "The metal takes up to "
      }
      "{words.mm(@top_feed)} mm/rev."
    </li>
    <li class="power">
      <strong>"Power. "</strong>
      "At {words.half_mm(cut.before - cut.after)} mm deep, {words.exact_kw(lathe.watts())} kW allows "
      "{words.thousandths(advance).with_commas()} mm/min."
    </li>
  </ul>
}
