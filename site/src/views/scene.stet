// The lathe from above: the chuck, the bar with a band for each pass, and the tool.
import ../playhead
import ../rules/cautions
import ../rules/job { Job }
import ../rules/sequence { Sequence }
import ../words

// The drawing's origin is on the lathe's axis, at the shoulder where each pass ends.
const longest = 390.0
const shortest = 190.0
const widest = 190.0
const thinnest = 90.0

// `scale` is the drawing's units for each micron across the bar, and `length` is the turned part's.
data Frame { scale: F64, length: F64, is_to_scale: Bool }

// Diameters are always to scale. A length that would be unreadable at that scale is not.
fn Frame.new(job: Job) -> Frame {
  start = F64(job.start)
  scale = (longest / F64(job.length)).clamp(thinnest / start, widest / start)
  true_length = F64(job.length) * scale
  length = true_length.clamp(shortest, longest)
  Frame { scale, length, is_to_scale: (length - true_length).abs() < 0.5 }
}

fn Frame.radius(self, diameter: Int) -> F64 { F64(diameter) * @scale / 2.0 }

// The class that colors a pass's layer, here and in the magnified drawing.
pub fn shade(whole: Sequence, index: Int) -> Literal {
  if index == playhead.index_in(whole) { return "layer-shown" }
  if whole.passes[index].cut.kind is :finish { return "layer-finish" }
  if index % 2 == 0 { "layer-even" } else { "layer-odd" }
}

pub view Scene(whole: Sequence) {
  live frame = Frame(whole.shaft.job(0))
  live shown = playhead.index_in(whole)
  live tool_x = @frame.length * (1.0 - playhead.progress)
  live bar = @frame.radius(whole.shaft.start)
  live ends_at = whole.steps[0].finishing().cut.after
  live core = @frame.radius(@ends_at)

  <svg
    class="scene"
    viewBox="-150 -145 640 320"
    role="img"
    aria-label="The bar in the lathe, during pass {@shown + 1}"
  >
    <defs><Steel/></defs>
    <rect
      id="stub"
      class="metal"
      x="-100"
      y={-@bar}
      width="100"
      height={@bar * 2.0}
      fill="url(#steel)"
    />
    for index, pass in whole.passes key index {
      <Layer
        outer={@frame.radius(pass.cut.before)}
        inner={@frame.radius(pass.cut.after)}
        length={@frame.length}
        uncut={if index < @shown { 0.0 } else if index == @shown { @tool_x } else { @frame.length }}
        class={shade(whole, index)}
      />
    }
    <rect
      id="core"
      class="metal"
      x="0"
      y={-@core}
      width={@frame.length}
      height={@core * 2.0}
      fill="url(#steel)"
    />
    <Chuck bar={@bar}/>
    if cautions.support(cautions.neediest(whole.shaft)) is not :chuck_only {
      <Tailstock x={@frame.length}/>
    }
    <line class="axis" x1="-150" x2="490" y1="0" y2="0"/>
    <text class="on-metal" x="-31" y="-6">"Ø{words.thousandths(whole.shaft.start)}"</text>
    <text class="on-metal" x={@frame.length / 2.0} y="-6">"Ø{words.thousandths(@ends_at)}"</text>
    <Dimension length={@frame.length} y={-@bar - 18.0}>
      "{words.thousandths(whole.shaft.job(0).length)} mm"
      if not @frame.is_to_scale { ", not to scale" }
    </Dimension>
    <Tool x={@tool_x} y={@frame.radius(whole.passes[@shown].cut.after)}/>
  </svg>
}

// A layer shows on both sides of the axis. What has been cut away is left as a ghost.
view Layer(outer: F64, inner: F64, length: F64, uncut: F64, ...g) {
  <g ...>
    for side, y in [-outer, inner] key side {
      <rect class="gone" x="0" y={y} width={length} height={outer - inner}/>
      <rect class="uncut" x="0" y={y} width={uncut} height={outer - inner}/>
    }
  </g>
}

view Steel() {
  <linearGradient id="steel" x1="0" y1="0" x2="0" y2="1">
    <stop offset="0" stop-color="#8f979c"/>
    <stop offset="0.3" stop-color="#f3f5f6"/>
    <stop offset="0.6" stop-color="#c3c9cd"/>
    <stop offset="1" stop-color="#737b81"/>
  </linearGradient>
}

view Chuck(bar: F64) {
  <rect class="enamel" x="-160" y="-140" width="26" height="280" rx="6"/>
  <rect
    class="metal chuck"
    x="-134"
    y={-bar - 38.0}
    width="44"
    height={bar * 2.0 + 76.0}
    rx="5"
    fill="url(#steel)"
  />
  for side, flip in [1, -1] key side {
    <path
      class="iron"
      transform="scale(1 {flip}) translate(-90 {bar})"
      d="M0 0h28v11h-9v10h-9v10h-10z"
    />
  }
}

view Tailstock(x: F64) {
  <g id="tailstock" transform="translate({x} 0)">
    <path class="metal" d="M0 0l20 -12h14v24h-14z" fill="url(#steel)"/>
    <rect class="metal" x="34" y="-19" width="30" height="38" fill="url(#steel)"/>
    <rect class="enamel" x="64" y="-34" width="400" height="68" rx="8"/>
  </g>
}

view Dimension(length: F64, y: F64, children: view()) {
  <g transform="translate(0 {y})">
    <path class="dimension" d="M0 -5v18M{length} -5v18M0 0H{length}"/>
    <text class="length" x={length / 2.0} y="-7">children()</text>
  </g>
}

// Its tip is at (x, y).
view Tool(x: F64, y: F64) {
  <g id="tool" transform="translate({x} {y})">
    <path class="iron" d="M3 8l27 8v200h-27z"/>
    <path class="insert" d="M0 0l22 9l-20 15z"/>
    <rect class="enamel" x="-12" y="52" width="74" height="160" rx="5"/>
    <circle class="iron" cx="25" cy="72" r="8"/>
    if playhead.is_cutting {
      <path
        class="chip"
        class.curling={playhead.is_playing}
        d="M0 3c-16 0 -18 17 -8 16s-2 -14 -13 -4s-3 19 2 13s-6 -11 -14 0s0 16 3 11"
      />
    }
  </g>
}
