// What the page says about a plan's shortcomings, or in place of a plan.
import icons { Icon }
import ../bench
import ../entry/fields { Field }
import ../rules/cautions
import ../rules/choices { Obstacle }
import ../rules/cutting
import ../rules/lathe { Lathe }
import ../rules/plan { Plan, max_rough_cuts, whole_divisions }
import ../rules/sequence { Sequence }
import ../rules/shaft { Shaft }
import ../words
import ./form

pub view Cautions(sequence: Sequence) {
  live neediest = cautions.neediest(sequence.shaft)

  <div class="cautions" role="status">
    for step, way in sequence.steps key step {
      <StepCautions plan={way} about={words.about(sequence.shaft, step)}/>
    }
    if sequence.steps.any(cautions.is_too_heavy) {
      <Caution>
        <strong>"Even the finest feed is too heavy. "</strong>
        "The metal's figures allow {words.mm(sequence.shaft.figures.heaviest_feed)} mm/rev."
      </Caution>
    }
    if cautions.support(@neediest) is :steady_rest {
      slender = if sequence.shaft.is_stepped() { "Step {@neediest.step + 1}" } else { "This piece" }
      <Caution>
        <strong>"{slender} is over 12 diameters long. "</strong>
        "It needs a steady rest as well as the tailstock, and may need lighter cuts."
      </Caution>
    }
  </div>
}

view StepCautions(plan: Plan, about: Str) {
  if plan.remainder > 0 {
    <Caution>
      <strong>"{about}{words.mm(plan.remainder)} mm is left on the diameter. "</strong>
      "One more division would take off {words.mm(plan.lathe.dial.bite())} mm and leave the piece under size."
    </Caution>
  }
  if cautions.is_too_rough(plan) {
    <Caution>
      <strong>
        "{about}The finish won't reach Ra {words.thousandths(plan.operation.roughness)}. "
      </strong>
      "Even the finest feed is too coarse, so use a larger nose radius, or allow for polishing."
    </Caution>
  }
  if cautions.first_too_fast(plan) is some(pass) {
    speed = cutting.surface_speed(pass.cut.before, pass.setting.rpm)
    allowed = cutting.wanted_speed(plan.operation, pass.cut.kind)
    <Caution>
      <strong>
        "{about}Even {pass.setting.rpm} rpm is too fast at Ø{words.mm(pass.cut.before)}. "
      </strong>
      if speed > allowed {
        "That's {speed} m/min, where the metal allows {allowed}, "
      } else {
        "That's just over the {allowed} m/min that the metal allows, "
      }
      "so the tool will wear quickly."
    </Caution>
  }
}

// The page falls back on this lathe whenever the browser has no sheet that it can read.
pub view MadeUpLathe() {
  match (bench.sheet.has_made_up_speeds(), bench.sheet.has_made_up_feeds()) {
    (true, true) => <Caution>
      <strong>"This is a made-up lathe. "</strong>
      "Copy in your own speeds, feeds, motor and dial before you cut or quote. "
      <span class="screen-only"><FieldLink field={:speeds}/></span>
    </Caution>
    (true, false) => <MadeUpList field={:speeds} name="speeds"/>
    (false, true) => <MadeUpList field={:feeds} name="feeds"/>
    (false, false) => {}
  }
}

view MadeUpList(field: Field, name: Str) {
  <Caution>
    <strong>"The {name} are still made up. "</strong>
    "Copy in your own, and check the motor and the dial, before you cut or quote. "
    <span class="screen-only"><FieldLink field={field}/></span>
  </Caution>
}

view Caution(children: view()) {
  <p class="caution"><Icon name={icons.triangle_alert}/><span>children()</span></p>
}

pub view Incomplete() {
  <section class="card no-plan">
    <h2>"A figure needs another look"</h2>
    <Mistakes/>
  </section>
}

pub view Mistakes() {
  <ul>
    for mistake in bench.mistakes key (mistake.field, mistake.step) {
      <li><FieldLink field={mistake.field} step={mistake.step}/>": {mistake.advice}"</li>
    }
  </ul>
}

// The diameter beside a step's shoulder, which is the bar's, or the one that the step before ends
// at.
fn diameter_above(shaft: Shaft, lathe: Lathe, step: Int) -> Int {
  if step == 0 { return shaft.start }
  shaft.start - whole_divisions(shaft.operation(step - 1), lathe) * lathe.dial.bite()
}

pub view Refused(obstacle: Obstacle, shaft: Shaft, lathe: Lathe) {
  <section class="card no-plan">
    step = obstacle.step
    about = words.about(shaft, step)
    match obstacle.refusal {
      :under_one_division => {
        <h2>"{about}That's less than one division"</h2>
        <p>
          "There's {words.mm(diameter_above(shaft, lathe, step) - shaft.steps[step].finished)} mm to come off the diameter, and one division takes "
          "{words.mm(lathe.dial.bite())} mm. All of it is left, for a file or emery cloth."
        </p>
        <FieldLink field={:finished} step={step}/>
      }
      :dial_too_coarse => {
        <h2>"{about}The dial is too coarse for this metal"</h2>
        <p>
          "One division cuts {words.half_mm(lathe.dial.bite())} mm deep, and the deepest cut is "
          "{words.mm(shaft.figures.deepest_cut)} mm."
        </p>
        <FieldLink field={:deepest_cut}/>
      }
      :motor_too_weak => {
        <h2>"{about}The motor can't take this cut"</h2>
        <p>
          "Even one division, at the slowest speed and the finest feed, needs more than the "
          "{words.exact_kw(lathe.watts())} kW that reaches the spindle."
        </p>
        <FieldLink field={:motor}/>
      }
      :too_many_cuts => {
        <h2>"{about}That would take more than {max_rough_cuts} equal rough cuts"</h2>
        if step == 0 {
          <p>"Start from a bar that's nearer the finished size, or plan the job in two stages."</p>
          <FieldLink field={:start}/>
        } else {
          <p>"Bring its diameter nearer to step {step}'s, or plan the job in two stages."</p>
          <FieldLink field={:finished} step={step}/>
        }
      }
    }
  </section>
}

pub view FieldLink(field: Field, step: Size = 0) {
  live label = bench.sheet.label(field, step)

  <button class="link" aria-label="Go to {@label}" on.click={form.go_to(field, step)}>
    {@label}
  </button>
}
