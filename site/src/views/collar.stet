// The cross-slide dial as it stands for one pass, and what to do to get it there.
import ../rules/dial { Dial }
import ../rules/plan { Pass }
import ../rules/sequence { Amount, Winding }
import ../words

pub view Collar(dial: Dial, pass: Pass, winding: Winding) {
  live per_mark = 360.0 / F64(dial.marks)

  // Whole turns are counted in, so that the dial is seen to go all the way round.
  live angle = F64(pass.reading.turns * dial.marks + pass.reading.mark) * @per_mark
  live wound_in = winding.inward.turns * dial.marks + winding.inward.divisions

  <div class="collar">
    <svg viewBox="-124 -136 248 260" role="img" aria-label="The dial, at {pass.reading.mark}">
      <circle class="housing" r="122"/>
      <circle
        class="wound"
        r="114"
        pathLength={dial.marks}
        stroke-dasharray="{@wound_in} {dial.marks}"
        transform="rotate(-90)"
      />
      <circle class="face" r="108"/>
      if winding.outward is some(Amount { turns, divisions }) {
        <g
          class="scale backing-out"
          key={pass.step}
          style.rotate="{@angle}deg"
          style.--out="{F64(turns * dial.marks + divisions) * @per_mark}deg"
        >
          <Engraving marks={dial.marks}/>
        </g>
      } else {
        <g class="scale" style.rotate="{@angle}deg"><Engraving marks={dial.marks}/></g>
      }
      <circle class="hub" r="58"/>
      <path class="index" d="M0 -107l-9 -27h18z"/>
      <text class="scale-name" y="-29">{dial.scale.name}</text>
      <text class="reading" y="13">"{pass.reading.mark}"</text>
      <text class="figured" y="33">"{words.mm(pass.reading.mark * dial.division)} mm"</text>
    </svg>
    <p class="order">{order(winding, pass.reading.mark)}</p>
    <p class="run">
      "Step {pass.step + 1}, from {words.thousandths(pass.starts_at)} to {words.thousandths(pass.stops_at)} mm"
    </p>
    <dl class="levers">
      <div><dt>"Spindle"</dt><dd>"{pass.setting.rpm}"</dd></div>
      <div><dt>"Feed"</dt><dd>{words.mm(pass.setting.feed)}</dd></div>
      <div><dt>"Leaves"</dt><dd>"Ø{words.mm(pass.cut.after)}"</dd></div>
    </dl>
  </div>
}

// Winding in turns the dial clockwise, so its figures rise the other way round.
view Engraving(marks: Int) {
  live gap = [2, 5, 10, 20, 25].first_where(it => marks <= it * 12) else 50

  for mark in 0..marks {
    // A figure that would crowd the zero is left off.
    has_figure = mark % @gap == 0 and marks - mark > @gap / 2
    <g transform="rotate({-360.0 * F64(mark) / F64(marks)})">
      <line
        y1="-108"
        y2={if has_figure { -91 } else if mark % 5 == 0 { -95 } else { -100 }}
        class.thin={marks > 200}
      />
      if has_figure { <text y="-74">"{mark}"</text> }
    </g>
  }
}

fn order(winding: Winding, to: Int) -> Text {
  inward = in_words(winding.inward)
  outward = winding.outward else return "Wind in {inward}, from {winding.from} to {to}."
  "Wind out {in_words(outward)}, then in {inward}, to {to}."
}

fn in_words(amount: Amount) -> Text {
  Amount { turns, divisions } = amount
  var parts = List<Text>()
  if turns > 0 { parts.push(turns.with_noun("full turn", "full turns")) }
  if divisions > 0 { parts.push(divisions.with_noun("division", "divisions")) }
  parts.join(" and ")
}
