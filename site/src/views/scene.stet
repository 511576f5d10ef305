// The lathe from above: the chuck, the bar with a band for each pass, and the tool.
import ../playhead
import ../rules/cautions
import ../rules/plan { Pass }
import ../rules/sequence { Sequence }
import ../rules/shaft { Shaft }
import ../words

// The drawing's origin is on the lathe's axis, at the first step's shoulder.
const longest = 390.0
const shortest = 190.0
const widest = 190.0
const thinnest = 90.0
const narrowest_step = 10.0
const row_height = 30.0

// `scale` is the drawing's units for each micron across the bar, and `length` is the turned part's.
// `edges` has where each step's shoulder is, and then the free end.
data Frame { scale: F64, length: F64, edges: List<F64>, is_to_scale: Bool }

// Diameters are always to scale. A length that would be unreadable at that scale is not.
fn Frame.new(shaft: Shaft) -> Frame {
  (start, turned, count) = (F64(shaft.start), F64(shaft.steps[0].length), shaft.steps.size)
  scale = (longest / turned).clamp(thinnest / start, widest / start)
  true_length = turned * scale
  length = true_length.clamp(shortest, longest)

  // If a step would be too narrow to see, each is given that much, and they share the rest.
  shares = shaft.steps.map(step => 1.0 - F64(step.length) / turned) + [1.0]
  is_cramped = List
    .filled_by(count, i => shares[i + 1] - shares[i])
    .any(share => share * length < narrowest_step)
  least = if is_cramped { narrowest_step } else { 0.0 }
  edges = List.filled_by(count + 1, i => least * F64(i) + shares[i] * (length - least * F64(count)))
  Frame { scale, length, edges, is_to_scale: (length - true_length).abs() < 0.5 and not is_cramped }
}

fn Frame.radius(self, diameter: Int) -> F64 { F64(diameter) * @scale / 2.0 }

// Where a pass stops, and how long it is.
fn Frame.span(self, pass: Pass) -> (F64, F64) {
  right = if pass.starts_at == 0 { @length } else { @edges[pass.step + 1] }
  (@edges[pass.step], right - @edges[pass.step])
}

// The class that colors a pass's layer, here and in the magnified drawing.
pub fn shade(sequence: Sequence, index: Int) -> Literal {
  if index == playhead.index_in(sequence) { return "layer-shown" }
  if sequence.passes[index].cut.kind is :finish { return "layer-finish" }
  if index % 2 == 0 { "layer-even" } else { "layer-odd" }
}

pub view Scene(sequence: Sequence) {
  live frame = Frame(sequence.shaft)
  live shown = playhead.index_in(sequence)
  live span = @frame.span(sequence.passes[@shown])
  live still_to_cut = @span.1 * (1.0 - playhead.progress)
  live bar = @frame.radius(sequence.shaft.start)
  live rows = sequence.steps.size
    + (if sequence.shaft.is_stepped() and not @frame.is_to_scale { 1 } else { 0 })
  live top = min(-@bar - 16.0 - row_height * F64(@rows), -145.0)

  <svg
    class="scene"
    viewBox="-150 {@top} 640 {175.0 - @top}"
    role="img"
    aria-label="The bar in the lathe, during pass {@shown + 1}"
  >
    <defs><Steel/></defs>
    <rect
      id="stub"
      class="metal"
      x="-100"
      y={-@bar}
      width="100"
      height={@bar * 2.0}
      fill="url(#steel)"
    />
    for index, pass in sequence.passes key index {
      (x, length) = @frame.span(pass)
      <Layer
        outer={@frame.radius(pass.cut.before)}
        inner={@frame.radius(pass.cut.after)}
        x={x}
        length={length}
        uncut={if index < @shown { 0.0 } else if index == @shown { @still_to_cut } else { length }}
        class={shade(sequence, index)}
      />
    }
    for step, way in sequence.steps key step {
      (x, length) = @frame.span(way.finishing())
      core = @frame.radius(way.finishing().cut.after)
      <rect
        id="core-{step + 1}"
        class="metal"
        x={x}
        y={-core}
        width={length}
        height={core * 2.0}
        fill="url(#steel)"
      />
    }
    <Chuck bar={@bar}/>
    if cautions.support(cautions.neediest(sequence.shaft)) is not :chuck_only {
      <Tailstock x={@frame.length}/>
    }
    <line class="axis" x1="-150" x2="490" y1="0" y2="0"/>
    <text class="on-metal" x="-31" y="-6">"Ø{words.thousandths(sequence.shaft.start)}"</text>
    if sequence.steps is [only] {
      <text class="on-metal" x={@frame.length / 2.0} y="-6">
        "Ø{words.thousandths(only.finishing().cut.after)}"
      </text>
      <Dimension length={@frame.length} y={-@bar - 18.0}>
        "{words.thousandths(only.operation.length)} mm"
        if not @frame.is_to_scale { ", not to scale" }
      </Dimension>
    } else {
      <StepDimensions sequence={sequence} frame={@frame} lowest={-@bar - 16.0}/>
    }
    <Tool x={@span.0 + @still_to_cut} y={@frame.radius(sequence.passes[@shown].cut.after)}/>
  </svg>
}

// A layer shows on both sides of the axis. What has been cut away is left as a ghost.
view Layer(outer: F64, inner: F64, x: F64, length: F64, uncut: F64, ...g) {
  <g ...>
    for side, y in [-outer, inner] key side {
      <rect class="gone" x={x} y={y} width={length} height={outer - inner}/>
      <rect class="uncut" x={x} y={y} width={uncut} height={outer - inner}/>
    }
  </g>
}

view Steel() {
  <linearGradient id="steel" x1="0" y1="0" x2="0" y2="1">
    <stop offset="0" stop-color="#8f979c"/>
    <stop offset="0.3" stop-color="#f3f5f6"/>
    <stop offset="0.6" stop-color="#c3c9cd"/>
    <stop offset="1" stop-color="#737b81"/>
  </linearGradient>
}

view Chuck(bar: F64) {
  <rect class="enamel" x="-160" y="-140" width="26" height="280" rx="6"/>
  <rect
    class="metal chuck"
    x="-134"
    y={-bar - 38.0}
    width="44"
    height={bar * 2.0 + 76.0}
    rx="5"
    fill="url(#steel)"
  />
  for side, flip in [1, -1] key side {
    <path
      class="iron"
      transform="scale(1 {flip}) translate(-90 {bar})"
      d="M0 0h28v11h-9v10h-9v10h-10z"
    />
  }
}

view Tailstock(x: F64) {
  <g id="tailstock" transform="translate({x} 0)">
    <path class="metal" d="M0 0l20 -12h14v24h-14z" fill="url(#steel)"/>
    <rect class="metal" x="34" y="-19" width="30" height="38" fill="url(#steel)"/>
    <rect class="enamel" x="64" y="-34" width="400" height="68" rx="8"/>
  </g>
}

view Dimension(length: F64, y: F64, children: view()) {
  <g transform="translate(0 {y})">
    <path class="dimension" d="M0 -5v18M{length} -5v18M0 0H{length}"/>
    <text class="length" x={length / 2.0} y="-7">children()</text>
  </g>
}

// Each step's figures have a row to themselves, so that none overlap however close the steps are.
view StepDimensions(sequence: Sequence, frame: Frame, lowest: F64) {
  live count = sequence.steps.size

  for step, way in sequence.steps key step {
    y = lowest - row_height * F64(@count - 1 - step)
    (x, ends_at) = (frame.edges[step], way.finishing().cut.after)
    <path
      class="dimension"
      d="M{x} {y - 5.0}V{-frame.radius(ends_at)}M{frame.length} {y - 5.0}V{lowest + 12.0}M{x} {y}H{frame.length}"
    />
    <text class="stacked" x={frame.length - 6.0} y={y - 7.0}>
      "Step {step + 1}: Ø{words.thousandths(ends_at)} × {words.thousandths(way.operation.length)} mm"
    </text>
  }
  if not frame.is_to_scale {
    <text class="stacked" x={frame.length - 6.0} y={lowest - row_height * F64(@count) - 7.0}>
      "Lengths not to scale"
    </text>
  }
}

// Its tip is at (x, y).
view Tool(x: F64, y: F64) {
  <g id="tool" transform="translate({x} {y})">
    <path class="iron" d="M3 8l27 8v200h-27z"/>
    <path class="insert" d="M0 0l22 9l-20 15z"/>
    <rect class="enamel" x="-12" y="52" width="74" height="160" rx="5"/>
    <circle class="iron" cx="25" cy="72" r="8"/>
    if playhead.is_cutting {
      <path
        class="chip"
        class.curling={playhead.is_playing}
        d="M0 3c-16 0 -18 17 -8 16s-2 -14 -13 -4s-3 19 2 13s-6 -11 -14 0s0 16 3 11"
      />
    }
  </g>
}
