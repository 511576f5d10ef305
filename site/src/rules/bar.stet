// The bar as a turner leaves it, who touches it once and then goes by each pass's winding, start
// and stop alone. Nothing here is ever run.
import ./physics
import ./plan { Plan }
import ./sequence { Sequence, pass_is_sound }

// The diameter that the tool is set to, after this many windings.
spec fn tool(sequence: Sequence, done: Int) -> Int {
  if done <= 0 or done > sequence.passes.size { return sequence.shaft.start }
  dial = sequence.lathe.dial
  tool(sequence, done - 1) - sequence.winding(done - 1).net(dial) * dial.bite()
}

// The bar's diameter after this many passes, at a place that's measured from its free end.
spec fn diameter(sequence: Sequence, done: Int, place: Int) -> Int {
  if done <= 0 or done > sequence.passes.size { return sequence.shaft.start }
  pass = sequence.passes[done - 1]
  met = diameter(sequence, done - 1, place)
  if pass.starts_at <= place < pass.stops_at { min(met, tool(sequence, done)) } else { met }
}

// Whether a place is between a step's shoulder and the next one's, or the free end.
spec fn is_on_step(sequence: Sequence, step: Int, place: Int) -> Bool {
  steps = sequence.shaft.steps
  0 <= step < steps.size
    and 0 <= place < steps[step].length
    and (step == steps.size - 1 or place >= steps[step + 1].length)
}

// Every step ends at its size plus its remainder, and is never under size on the way.
pub proof fn ends_at_size(sequence: Sequence, step: Int, place: Int, done: Int) {
  require is_on_step(sequence, step, place) and 0 <= done <= sequence.passes.size

  spec wanted = sequence.shaft.steps[step].finished
  claim diameter(sequence, sequence.passes.size, place) == wanted + sequence.steps[step].remainder
  claim diameter(sequence, done, place) >= wanted

  diameter_on_step(sequence, step, place, sequence.passes.size)
  diameter_on_step(sequence, step, place, done)
}

// Nothing is cut beyond the first step's shoulder.
pub proof fn the_rest_is_untouched(sequence: Sequence, place: Int, done: Int) {
  require place >= sequence.shaft.steps[0].length and 0 <= done <= sequence.passes.size
  claim diameter(sequence, done, place) == sequence.shaft.start

  if done > 0 {
    the_rest_is_untouched(sequence, place, done - 1)
    pass_is_sound(sequence, done - 1)
    steps_descend(sequence, 0, sequence.passes[done - 1].step)
  }
}

// All along its run, a pass meets just the metal that it was planned for. So it's really within the
// lathe's power and the deepest cut.
pub proof fn meets_what_was_planned(sequence: Sequence, index: Int, place: Int) {
  require 0 <= index < sequence.passes.size

  spec pass = sequence.passes[index]
  spec met = diameter(sequence, index, place)
  spec left = diameter(sequence, index + 1, place)

  require pass.starts_at <= place < pass.stops_at

  claim met == pass.cut.before and left == pass.cut.after
  claim met - left <= 2 * sequence.shaft.figures.deepest_cut
  claim sequence.lathe.speeds.has(pass.setting.rpm) and sequence.lathe.feeds.has(pass.setting.feed)
  claim physics.is_within_power(
    sequence.shaft.operation(pass.step),
    sequence.lathe,
    met,
    left,
    pass.setting.rpm,
    pass.setting.feed,
  )

  pass_is_sound(sequence, index)
  spec step = step_at(sequence, pass.step, place)
  diameter_on_step(sequence, step, place, index)
  diameter_on_step(sequence, step, place, index + 1)
  one_pass(sequence, step, place, index)
}

// The step that a place is on, which is this one or a later one.
spec fn step_at(sequence: Sequence, step: Int, place: Int) -> Int {
  claim if 0 <= step < sequence.shaft.steps.size
      and 0 <= place < sequence.shaft.steps[step].length {
    is_on_step(sequence, result, place)
  }

  steps = sequence.shaft.steps
  if step < 0 or step + 1 >= steps.size or place >= steps[step + 1].length { return step }
  step_at(sequence, step + 1, place)
}

// A step comes down with the tool until it's roughed, and then waits for its finishing cut.
spec fn expected(sequence: Sequence, step: Int, done: Int) -> Int {
  require 0 <= step < sequence.steps.size and 0 <= done <= sequence.passes.size

  cut = sequence.steps[step].finishing().cut
  if done >= sequence.passes.size - step { return cut.after }
  if done > sequence.passes.size - sequence.steps.size { return cut.before }
  max(sequence.tool_after(done), cut.before)
}

proof fn diameter_on_step(sequence: Sequence, step: Int, place: Int, done: Int) {
  require is_on_step(sequence, step, place) and 0 <= done <= sequence.passes.size
  claim diameter(sequence, done, place) == expected(sequence, step, done)

  if done == 0 {
    steps_descend(sequence, 0, step)
    passes_descend(sequence.steps[0], 0, sequence.steps[0].passes.size - 1)
  } else {
    diameter_on_step(sequence, step, place, done - 1)
    winding_sets_the_tool(sequence, done)
    one_pass(sequence, step, place, done - 1)
  }
}

proof fn winding_sets_the_tool(sequence: Sequence, done: Int) {
  require 0 <= done <= sequence.passes.size
  claim tool(sequence, done) == sequence.tool_after(done)

  if done > 0 { winding_sets_the_tool(sequence, done - 1) }
}

proof fn one_pass(sequence: Sequence, step: Int, place: Int, index: Int) {
  require is_on_step(sequence, step, place) and 0 <= index < sequence.passes.size

  spec pass = sequence.passes[index]
  spec met = expected(sequence, step, index)
  spec left = expected(sequence, step, index + 1)
  claim if pass.starts_at <= place < pass.stops_at {
    met == pass.cut.before and left == pass.cut.after
  } else {
    left == met
  }

  pass_is_sound(sequence, index)
  steps_descend(sequence, min(step, pass.step), max(step, pass.step))
  if index < sequence.passes.size - sequence.steps.size {
    rough_cut_is_between(sequence.steps[pass.step], pass)
  } else {
    prove pass == sequence.steps[sequence.passes.size - 1 - index].finishing()
    prove pass.step == sequence.passes.size - 1 - index
    steps_descend(sequence, step, sequence.steps.size - 1)
  }
}

proof fn steps_descend(sequence: Sequence, earlier: Int, later: Int) {
  require 0 <= earlier <= later < sequence.steps.size

  spec roughed = sequence.steps[earlier].finishing().cut.before
  claim sequence.steps[later].finishing().cut.before <= roughed
  claim sequence.shaft.steps[later].length <= sequence.shaft.steps[earlier].length
  claim if earlier < later {
    sequence.steps[later].passes[0].cut.before <= roughed
      and sequence.shaft.steps[later].length <= sequence.shaft.steps[earlier + 1].length
  }

  if earlier < later {
    steps_descend(sequence, earlier, later - 1)
    passes_descend(sequence.steps[later], 0, sequence.steps[later].passes.size - 1)
  }
}

proof fn rough_cut_is_between(way: Plan, pass: plan.Pass) {
  require way.passes.has(pass) and pass.cut.kind is :rough
  claim pass.cut.before <= way.passes[0].cut.before and pass.cut.after >= way.finishing().cut.before

  spec at = way.passes.find(pass) else 0
  passes_descend(way, 0, at)
  passes_descend(way, at + 1, way.passes.size - 1)
}

proof fn passes_descend(way: Plan, earlier: Int, later: Int) {
  require 0 <= earlier <= later < way.passes.size
  claim way.passes[later].cut.before <= way.passes[earlier].cut.before

  if earlier < later { passes_descend(way, earlier, later - 1) }
}
