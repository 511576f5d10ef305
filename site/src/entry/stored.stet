// How a sheet is laid out in the browser's storage, by itself or in a saved job. No other file
// needs to know. The layout is older than steps, and is kept so that every sheet ever stored still
// opens, and so that a tab which was left open on an earlier release can read what this one writes.
must not panic

import json { Json }
import ../rules/dial { Scale }
import ../rules/shaft { max_steps }
import ./fields { Field }
import ./handbook { Metal, Tool }
import ./sheet { Sheet, TypedStep }

// The first step is in `rough_cuts` and `typed`, which may lack a figure that was never changed.
pub data StoredSheet {
  metal: Metal = :s45c,
  tool: Tool = :carbide,
  scale: Scale = :radius,
  typed: Map<Field, Text> = Map(),
  rough_cuts: Int? = none,
  later_steps: List<TypedStep> = [],
  keeps_levers: Bool = false,
} where later_steps.size < max_steps

pub StoredSheet is Json

pub fn StoredSheet.new(sheet: Sheet) -> StoredSheet {
  // Nothing is lost on the way to storage and back.
  claim result.sheet() == sheet

  first = sheet.steps[0]
  var typed = sheet.typed
  typed[:finished] = first.finished
  typed[:length] = first.length
  typed[:roughness] = first.roughness
  StoredSheet {
    metal: sheet.metal,
    tool: sheet.tool,
    scale: sheet.scale,
    typed,
    rough_cuts: first.rough_cuts,
    later_steps: sheet.steps[1..],
    keeps_levers: sheet.keeps_levers,
  }
}

pub fn StoredSheet.sheet(self) -> Sheet {
  first = TypedStep {
    finished: @text(:finished),
    length: @text(:length),
    roughness: @text(:roughness),
    rough_cuts: @rough_cuts,
  }

  var typed = @typed
  typed.retain((field, _) => not field.belongs_to_step())
  Sheet {
    metal: @metal,
    tool: @tool,
    scale: @scale,
    typed,
    steps: [first] + @later_steps,
    keeps_levers: @keeps_levers,
  }
}

fn StoredSheet.text(self, field: Field) -> Text { @typed.get(field) else field.initial }
