// What the page says about a plan's shortcomings, or in place of a plan.
import icons { Icon }
import ../bench
import ../entry/fields { Field }
import ../rules/cautions
import ../rules/choices { Obstacle }
import ../rules/cutting
import ../rules/job { Shaft }
import ../rules/lathe { Lathe }
import ../rules/plan { Plan, max_rough_cuts }
import ../words

pub view Cautions(plan: Plan) {
  <div class="cautions" role="status">
    if plan.remainder > 0 {
      <Caution>
        <strong>"{words.mm(plan.remainder)} mm is left on the diameter. "</strong>
        "One more division would take off {words.mm(plan.lathe.dial.bite())} mm and leave the piece under size."
      </Caution>
    }
    if cautions.is_too_rough(plan) {
      <Caution>
        <strong>"The finish won't reach Ra {words.thousandths(plan.job.roughness)}. "</strong>
        "Even the finest feed is too coarse, so use a larger nose radius, or allow for polishing."
      </Caution>
    }
    if cautions.first_too_fast(plan) is some(pass) {
      speed = cutting.surface_speed(pass.cut.before, pass.setting.rpm)
      allowed = cutting.wanted_speed(plan.job, pass.cut.kind)
      <Caution>
        <strong>"Even {pass.setting.rpm} rpm is too fast at Ø{words.mm(pass.cut.before)}. "</strong>
        if speed > allowed {
          "That's {speed} m/min, where the metal allows {allowed}, "
        } else {
          "That's just over the {allowed} m/min that the metal allows, "
        }
        "so the tool will wear quickly."
      </Caution>
    }
    if cautions.is_too_heavy(plan) {
      <Caution>
        <strong>"Even the finest feed is too heavy. "</strong>
        "The metal's figures allow {words.mm(plan.job.figures.heaviest_feed)} mm/rev."
      </Caution>
    }
    if cautions.support(plan.job) is :steady_rest {
      <Caution>
        <strong>"This piece is over 12 diameters long. "</strong>
        "It needs a steady rest as well as the tailstock, and may need lighter cuts."
      </Caution>
    }
  </div>
}

// The page falls back on this lathe whenever the browser has no sheet that it can read.
pub view MadeUpLathe() {
  <Caution>
    <strong>"This is a made-up lathe. "</strong>
    "Copy in your own speeds, feeds, motor and dial before you cut or quote. "
    <span class="screen-only"><FieldLink field={:speeds}/></span>
  </Caution>
}

view Caution(children: view()) {
  <p class="caution"><Icon name={icons.triangle_alert}/><span>children()</span></p>
}

pub view Incomplete() {
  <section class="card no-plan">
    <h2>"A figure needs another look"</h2>
    <Mistakes/>
  </section>
}

pub view Mistakes() {
  <ul>
    for mistake in bench.mistakes key mistake.field {
      <li><FieldLink field={mistake.field}/>": {mistake.advice}"</li>
    }
  </ul>
}

pub view Refused(obstacle: Obstacle, shaft: Shaft, lathe: Lathe) {
  <section class="card no-plan">
    job = shaft.job(obstacle.step)
    match obstacle.refusal {
      :under_one_division => {
        <h2>"That's less than one division"</h2>
        <p>
          "There's {words.mm(job.start - job.finished)} mm to come off the diameter, and one division takes "
          "{words.mm(lathe.dial.bite())} mm. All of it is left, for a file or emery cloth."
        </p>
        <FieldLink field={:finished}/>
      }
      :dial_too_coarse => {
        <h2>"The dial is too coarse for this metal"</h2>
        <p>
          "One division cuts {words.half_mm(lathe.dial.bite())} mm deep, and the deepest cut is "
          "{words.mm(job.figures.deepest_cut)} mm."
        </p>
        <FieldLink field={:deepest_cut}/>
      }
      :motor_too_weak => {
        <h2>"The motor can't take this cut"</h2>
        <p>
          "Even one division, at the slowest speed and the finest feed, needs more than the "
          "{words.exact_kw(lathe.watts())} kW that reaches the spindle."
        </p>
        <FieldLink field={:motor}/>
      }
      :too_many_cuts => {
        <h2>"That would take more than {max_rough_cuts} equal rough cuts"</h2>
        <p>"Start from a bar that's nearer the finished size, or plan the job in two stages."</p>
        <FieldLink field={:start}/>
      }
    }
  </section>
}

// Opens a field's tab, and puts the cursor in it.
pub view FieldLink(field: Field) {
  <button
    class="link"
    aria-label="Go to {field.label}"
    on.click={
      bench.open(field.part)
      Window.focus("field-{field.name}")
    }
  >
    {field.label}
  </button>
}
