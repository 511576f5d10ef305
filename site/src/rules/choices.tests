import ./model
import ./samples
import ./shaft { Operation, Step }

// `turn` decides which way each step is cut.
fn expect_the_models_answer(shaft: Shaft, lathe: Lathe, turn: Int) {
  wanted = model.shaft_answer(shaft, lathe)
  choices = Choices.find(shaft, lathe) catch obstacle {
    expect wanted == :refused(obstacle.step, obstacle.refusal)
    return
  }

  steps = choices.steps.map(
    ways => ways.plans.map(way => way.passes.map(pass => samples.row_of(way, pass)))
  )
  expect wanted == :steps(steps)

  picked = steps.map(ways => ways[turn % ways.size])
  sequence = choices.pick(picked.map(rows => some(rows.size - 1)))
  rows = model.in_order(picked)
  expect sequence.passes.map(pass => samples.row_of(sequence.steps[pass.step], pass)) == rows
  expect sequence.seconds() == model.seconds(rows, lathe)
}

test "a workshop's shafts are planned or refused as a plain model has it" (seed: u32, turn: u8) {
  (shaft, lathe) = samples.draw_stepped(seed)
  expect_the_models_answer(shaft, lathe, turn)
  expect_the_models_answer(shaft, Lathe { ..lathe, keeps_levers: true }, turn)
}

test "so are those at the ends of their ranges" (
  operation: Operation,
  others: List<Step>,
  lathe: Lathe,
) {
  expect_the_models_answer(samples.shaft_of(operation, others), lathe, 0)
}

test "the drawn shafts have every number of steps, and some are refused at a later one" {
  var sizes = Set<Int>(), refusals = Set<Refusal>()
  for seed in 0..200 {
    (shaft, lathe) = samples.draw_stepped(seed)
    match model.shaft_answer(shaft, lathe) {
      :steps(steps) => sizes.add(steps.size)
      :refused(step, refusal) => if step > 0 { refusals.add(refusal) }
    }
  }

  expect [2, 3, 4, 5, 6].all(size => sizes.has(size)) and refusals.has(:under_one_division)
}
