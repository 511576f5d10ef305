// The form, in four tabs.
import widgets/tabs
import ../bench
import ../entry/fields { Field, Part }
import ../entry/handbook { FinishMark, Metal, Tool }
import ../rules/dial { Scale }

pub view Form() {
  <aside class="form card" aria-label="Figures">
    <tabs.Tabs
      id="parts"
      aria-label="Figures"
      items={Part.all}
      selected={bench.part}
      on.select={bench.open(value)}
    >
      view label(part) {
        {part.label}
        if bench.mistakes.any(mistake => mistake.field.part == part) {
          <span class="flag" role="img" aria-label="has a mistake"></span>
        }
      }
    </tabs.Tabs>
    <tabs.Panel id="parts">
      <div class="entries">
        match bench.part {
          :job => <JobPart/>
          :metal => <MetalPart/>
          :lathe => <LathePart/>
          :price => <PricePart/>
        }
      </div>
    </tabs.Panel>
  </aside>
}

view JobPart() {
  <Entry field={:start}/>
  <Entry field={:finished}/>
  <Entry field={:length}/>
  <Entry field={:nose}/>
  <MetalChoice/>
  <Entry field={:roughness} is_wide hint="A smaller Ra is smoother, and takes a finer feed."/>
  <FinishMarks/>
}

view FinishMarks() {
  live wanted: Int? = Field.roughness.read(bench.sheet.text(:roughness)) catch _ { none }

  <div class="marks full" role="group" aria-label="Finish marks">
    for mark in FinishMark.all {
      text = Field.roughness.write(mark.roughness)
      <button
        aria-label="{mark.label} finish"
        aria-pressed={@wanted == mark.roughness}
        on.click={bench.enter(:roughness, text)}
      >
        <span>{mark.symbol}</span>
        <small>"{mark.label}, {text}"</small>
      </button>
    }
  </div>
}

view MetalChoice() {
  <label class="full">
    "Metal to cut"
    <select value={bench.sheet.metal} on.change={bench.look_up(value, bench.sheet.tool)}>
      for metal in Metal.all {
        <option value={metal.name}>"{metal.grade} {metal.kind}"</option>
      }
    </select>
  </label>
  <label class="full">
    "Tool"
    <select value={bench.sheet.tool} on.change={bench.look_up(bench.sheet.metal, value)}>
      for tool in Tool.all { <option value={tool.name}>{tool.label}</option> }
    </select>
  </label>
  if bench.sheet.has_changes(:metal) {
    <p class="full hint">
      "You're using your own cutting figures. Choosing a metal or a tool replaces them. "
      <button class="link" on.click={bench.look_up(bench.sheet.metal, bench.sheet.tool)}>
        "Use the handbook's"
      </button>
    </p>
  }
}

view MetalPart() {
  <MetalChoice/>
  <Entry field={:rough_speed}/>
  <Entry field={:finish_speed}/>
  <Entry field={:deepest_cut}/>
  <Entry field={:finish_depth}/>
  <Entry field={:heaviest_feed}/>
  <Entry field={:force}/>
  <p class="full hint">
    "A depth is how far the tool goes in, so the diameter loses twice that. The handbook's figures "
    "are a place to start, and the workshop's own are better."
  </p>
}

view LathePart() {
  <Entry field={:speeds} is_wide/>
  <Entry field={:feeds} is_wide hint="Copy both from the plates on the headstock."/>
  <Entry field={:motor}/>
  <Entry field={:efficiency}/>
  <ScaleChoice/>
  <Entry field={:division}/>
  <Entry field={:marks}/>
  <Entry field={:touch} hint="0 if the collar can be zeroed."/>
  <Entry field={:handling} hint="To wind back and set the levers."/>
}

view ScaleChoice() {
  <div class="full choice" role="group" aria-labelledby="scale-label">
    <span id="scale-label">"The cross-slide dial shows"</span>
    <div class="segmented">
      for scale in Scale.all {
        <button aria-pressed={bench.sheet.scale == scale} on.click={bench.set_scale(scale)}>
          if scale is :radius { "Radius" } else { "Diameter" }
        </button>
      }
    </div>
    <p class="hint">"Not sure? Cut 1 mm by the dial. If the bar loses 2 mm, it shows radius."</p>
  </div>
}

view PricePart() {
  <Entry field={:pieces}/>
  <Entry field={:hourly_rate}/>
  <Entry field={:setup} hint="Once for the batch."/>
  <Entry field={:loading} hint="To chuck it and measure it."/>
  <Entry field={:material} is_wide/>
}

view Entry(field: Field, is_wide: Bool = false, hint: Str = "") {
  live mistake = bench.mistakes.first_where(it => it.field == field)
  live is_wrong = @mistake is not none

  <div class="entry" class.full={is_wide}>
    <label for="field-{field.name}-0">{field.label}</label>
    <div class="input">
      if field.is_list() {
        <textarea
          id="field-{field.name}-0"
          aria-invalid={@is_wrong}
          aria-describedby="unit-{field.name} about-{field.name}"
          value={bench.sheet.text(field)}
          on.input={bench.enter(field, value)}
        ></textarea>
      } else {
        <input
          id="field-{field.name}-0"
          inputmode="decimal"
          autocomplete="off"
          aria-invalid={@is_wrong}
          aria-describedby="unit-{field.name} about-{field.name}"
          value={bench.sheet.text(field)}
          on.input={bench.enter(field, value)}
        />
      }
      <span id="unit-{field.name}">{field.unit}</span>
    </div>
    <p id="about-{field.name}" class="hint" class.danger={@is_wrong}>
      {@mistake?.advice else hint}
    </p>
  </div>
}
