// The form, in four tabs.
import icons { Icon }
import widgets/tabs
import ../bench
import ../entry/fields { Field, Part }
import ../entry/handbook { FinishMark, Metal, Tool }
import ../rules/dial { Scale }
import ../rules/shaft { max_steps }
import ./double_click

fn field_id(field: Field, step: Size) -> HtmlName { "field-{field.name}-{step}" }

// Opens a field's tab, and puts the cursor in it.
pub fn go_to(field: Field, step: Size) {
  bench.open(field.part)
  Window.focus(field_id(field, step))
}

pub view Form() {
  <aside class="form card" aria-label="Figures">
    <tabs.Tabs
      id="parts"
      aria-label="Figures"
      items={Part.all}
      selected={bench.part}
      on.select={bench.open(value)}
    >
      view label(part) {
        {part.label}
        if bench.mistakes.any(mistake => mistake.field.part == part) {
          <span class="flag" role="img" aria-label="has a mistake"></span>
        }
      }
    </tabs.Tabs>
    <tabs.Panel id="parts">
      <div class="entries">
        match bench.part {
          :job => <JobPart/>
          :metal => <MetalPart/>
          :lathe => <LathePart/>
          :price => <PricePart/>
        }
      </div>
    </tabs.Panel>
  </aside>
}

view JobPart() {
  live count = bench.sheet.steps.size

  fn add_step() {
    bench.add_step()
    go_to(:finished, @count - 1)
  }

  <Entry field={:start}/>
  <Entry field={:nose}/>
  <div class="full steps" tabindex="-1">
    <p class="hint">
      "A length is measured from the bar's free end to the step's shoulder. Step 1 is nearest the chuck, "
      "and each later step is smaller and shorter."
    </p>
    for step in 0..@count { <StepEntries step={step} has_others={@count > 1}/> }
    <JobButton disabled={@count == max_steps} on.press={add_step()}>
      <Icon name={icons.plus}/>"Add a step"
    </JobButton>
    if @count == max_steps { <p class="hint">"A job has {max_steps} steps at most."</p> }
  </div>
  <MetalChoice/>
}

// Every button under Job has to be one of these, and a test checks that. Removing a step moves and
// scrolls the form, so the second half of a double click on Remove can land on any of them, even
// the last. It would then change the job unseen, and could take away the Undo for the step.
view JobButton(children: view(), on.press: PointerEvent, ...button) {
  <button
    ...
    data-job-button=""
    on.click={if not double_click.repeats_removal(event) { on.press(event) }}
  >
    children()
  </button>
}

view StepEntries(step: Size, has_others: Bool) {
  fn remove(click: PointerEvent) {
    bench.remove_step(step)
    double_click.note_removal(click)
  }

  <div class="entries step" role="group" aria-label="Step {step + 1}">
    if has_others {
      <header class="full">
        <strong>"Step {step + 1}"</strong>
        <JobButton class="ghost small" aria-label="Remove step {step + 1}" on.press={remove(value)}>
          <Icon name={icons.trash}/>"Remove"
        </JobButton>
      </header>
    }
    <Entry field={:finished} step={step}/>
    <Entry field={:length} step={step}/>
    <Entry
      field={:roughness}
      step={step}
      is_wide
      hint={if step == 0 { "A smaller Ra is smoother, and takes a finer feed." } else { "" }}
    />
    <FinishMarks step={step} whose={if has_others { " (step {step + 1})" } else { "" }}/>
  </div>
}

view FinishMarks(step: Size, whose: Str) {
  live wanted: Int? = Field.roughness.read(bench.sheet.text(:roughness, step)) catch _ { none }

  <div class="marks full" role="group" aria-label="Finish marks{whose}">
    for mark in FinishMark.all {
      text = Field.roughness.write(mark.roughness)
      <JobButton
        aria-label="{mark.label} finish{whose}"
        aria-pressed={@wanted == mark.roughness}
        on.press={bench.enter(:roughness, text, step)}
      >
        <span>{mark.symbol}</span>
        <small>"{mark.label}, {text}"</small>
      </JobButton>
    }
  </div>
}

view MetalChoice() {
  <label class="full">
    "Metal to cut"
    <select value={bench.sheet.metal} on.change={bench.look_up(value, bench.sheet.tool)}>
      for metal in Metal.all {
        <option value={metal.name}>"{metal.grade} {metal.kind}"</option>
      }
    </select>
  </label>
  <label class="full">
    "Tool"
    <select value={bench.sheet.tool} on.change={bench.look_up(bench.sheet.metal, value)}>
      for tool in Tool.all { <option value={tool.name}>{tool.label}</option> }
    </select>
  </label>
  if bench.sheet.has_own_figures() {
    <p class="full hint">
      "You're using your own cutting figures. Choosing a metal or a tool replaces them. "
      <JobButton class="link" on.press={bench.look_up(bench.sheet.metal, bench.sheet.tool)}>
        "Use the handbook's"
      </JobButton>
    </p>
  }
}

view MetalPart() {
  <MetalChoice/>
  <Entry field={:rough_speed}/>
  <Entry field={:finish_speed}/>
  <Entry field={:deepest_cut}/>
  <Entry field={:finish_depth}/>
  <Entry field={:heaviest_feed}/>
  <Entry field={:force}/>
  <p class="full hint">
    "A depth is how far the tool goes in, so the diameter loses twice that. The handbook's figures "
    "are a place to start, and the workshop's own are better."
  </p>
}

view LathePart() {
  <Entry field={:speeds} is_wide/>
  <Entry field={:feeds} is_wide hint="Copy both from the plates on the headstock."/>
  <Entry field={:motor}/>
  <Entry field={:efficiency}/>
  <ScaleChoice/>
  <Entry field={:division}/>
  <Entry field={:marks}/>
  <Entry field={:touch} hint="0 if the collar can be zeroed."/>
  <Entry field={:handling} hint="To wind back and set the levers."/>
  <LeverChoice/>
}

view LeverChoice() {
  <div class="full choice">
    <label>
      <input
        type="checkbox"
        aria-describedby="about-levers"
        checked={bench.sheet.keeps_levers}
        on.change={bench.keep_levers(checked)}
      />
      "Keep the levers while roughing"
    </label>
    <p id="about-levers" class="hint">
      "One speed and one feed for all of a step's rough cuts. It may take a little longer."
    </p>
  </div>
}

view ScaleChoice() {
  <div class="full choice" role="group" aria-labelledby="scale-label">
    <span id="scale-label">"The cross-slide dial shows"</span>
    <div class="segmented">
      for scale in Scale.all {
        <button aria-pressed={bench.sheet.scale == scale} on.click={bench.set_scale(scale)}>
          if scale is :radius { "Radius" } else { "Diameter" }
        </button>
      }
    </div>
    <p class="hint">"Not sure? Cut 1 mm by the dial. If the bar loses 2 mm, it shows radius."</p>
  </div>
}

view PricePart() {
  <Entry field={:pieces}/>
  <Entry field={:hourly_rate}/>
  <Entry field={:setup} hint="Once for the batch."/>
  <Entry field={:loading} hint="To chuck it and measure it."/>
  <Entry field={:material} is_wide/>
}

view Entry(field: Field, step: Size = 0, is_wide: Bool = false, hint: Str = "") {
  live mistake = bench.mistakes.first_where(it => it.field == field and it.step == step)
  live is_wrong = @mistake is not none
  live id = field_id(field, step)

  <div class="entry" class.full={is_wide}>
    <label for={@id}>{field.label}</label>
    <div class="input">
      if field.is_list() {
        <textarea
          id={@id}
          aria-invalid={@is_wrong}
          aria-describedby="{@id}-unit {@id}-about"
          value={bench.sheet.text(field, step)}
          on.input={bench.enter(field, value, step)}
        ></textarea>
      } else {
        <input
          id={@id}
          inputmode="decimal"
          autocomplete="off"
          aria-label={bench.sheet.label(field, step)}
          aria-invalid={@is_wrong}
          aria-describedby="{@id}-unit {@id}-about"
          value={bench.sheet.text(field, step)}
          on.input={bench.enter(field, value, step)}
        />
      }
      <span id="{@id}-unit">{field.unit}</span>
    </div>
    <p id="{@id}-about" class="hint" class.danger={@is_wrong}>{@mistake?.advice else hint}</p>
  </div>
}
