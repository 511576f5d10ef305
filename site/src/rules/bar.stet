// The bar as a turner leaves it, who touches it once and then goes by each pass's winding, start
// and stop alone. Nothing here is ever run.
import ./physics
import ./plan { Plan }
import ./sequence { Sequence }

// The diameter that the tool is set to, after this many windings.
spec fn tool(whole: Sequence, done: Int) -> Int {
  if done <= 0 or done > whole.passes.size { return whole.shaft.start }
  dial = whole.lathe.dial
  tool(whole, done - 1) - whole.winding(done - 1).net(dial) * dial.bite()
}

// The bar's diameter after this many passes, at a place that's measured from its free end.
spec fn diameter(whole: Sequence, done: Int, place: Int) -> Int {
  if done <= 0 or done > whole.passes.size { return whole.shaft.start }
  pass = whole.passes[done - 1]
  met = diameter(whole, done - 1, place)
  if pass.starts_at <= place < pass.stops_at { min(met, tool(whole, done)) } else { met }
}

// Whether a place is between a step's shoulder and the next one's, or the free end.
spec fn is_on_step(whole: Sequence, step: Int, place: Int) -> Bool {
  steps = whole.shaft.steps
  0 <= step < steps.size
    and 0 <= place < steps[step].length
    and (step == steps.size - 1 or place >= steps[step + 1].length)
}

// Every step ends at its size plus its remainder, and is never under size on the way.
pub proof fn ends_at_size(whole: Sequence, step: Int, place: Int, done: Int) {
  require is_on_step(whole, step, place) and 0 <= done <= whole.passes.size

  spec wanted = whole.shaft.steps[step].finished
  claim diameter(whole, whole.passes.size, place) == wanted + whole.steps[step].remainder
  claim diameter(whole, done, place) >= wanted

  diameter_on_step(whole, step, place, whole.passes.size)
  diameter_on_step(whole, step, place, done)
}

// Nothing is cut beyond the first step's shoulder.
pub proof fn the_rest_is_untouched(whole: Sequence, place: Int, done: Int) {
  require place >= whole.shaft.steps[0].length and 0 <= done <= whole.passes.size
  claim diameter(whole, done, place) == whole.shaft.start

  if done > 0 {
    the_rest_is_untouched(whole, place, done - 1)
    sequence.pass_is_sound(whole, done - 1)
    steps_descend(whole, 0, whole.passes[done - 1].step)
  }
}

// All along its run, a pass meets just the metal that it was planned for. So it's really within the
// lathe's power and the deepest cut.
pub proof fn meets_what_was_planned(whole: Sequence, index: Int, place: Int) {
  require 0 <= index < whole.passes.size

  spec pass = whole.passes[index]
  spec met = diameter(whole, index, place)
  spec left = diameter(whole, index + 1, place)

  require pass.starts_at <= place < pass.stops_at

  claim met == pass.cut.before and left == pass.cut.after
  claim met - left <= 2 * whole.shaft.figures.deepest_cut
  claim whole.lathe.speeds.has(pass.setting.rpm) and whole.lathe.feeds.has(pass.setting.feed)
  claim physics.is_within_power(
    whole.shaft.operation(pass.step),
    whole.lathe,
    met,
    left,
    pass.setting.rpm,
    pass.setting.feed,
  )

  sequence.pass_is_sound(whole, index)
  spec step = step_at(whole, pass.step, place)
  diameter_on_step(whole, step, place, index)
  diameter_on_step(whole, step, place, index + 1)
  one_pass(whole, step, place, index)
}

// The step that a place is on, which is this one or a later one.
spec fn step_at(whole: Sequence, step: Int, place: Int) -> Int {
  claim if 0 <= step < whole.shaft.steps.size and 0 <= place < whole.shaft.steps[step].length {
    is_on_step(whole, result, place)
  }

  steps = whole.shaft.steps
  if step < 0 or step + 1 >= steps.size or place >= steps[step + 1].length { return step }
  step_at(whole, step + 1, place)
}

// A step comes down with the tool until it's roughed, and then waits for its finishing cut.
spec fn expected(whole: Sequence, step: Int, done: Int) -> Int {
  require 0 <= step < whole.steps.size and 0 <= done <= whole.passes.size

  cut = whole.steps[step].finishing().cut
  if done >= whole.passes.size - step { return cut.after }
  if done > whole.passes.size - whole.steps.size { return cut.before }
  max(whole.tool_after(done), cut.before)
}

proof fn diameter_on_step(whole: Sequence, step: Int, place: Int, done: Int) {
  require is_on_step(whole, step, place) and 0 <= done <= whole.passes.size
  claim diameter(whole, done, place) == expected(whole, step, done)

  if done == 0 {
    steps_descend(whole, 0, step)
    passes_descend(whole.steps[0], 0, whole.steps[0].passes.size - 1)
  } else {
    diameter_on_step(whole, step, place, done - 1)
    winding_sets_the_tool(whole, done)
    one_pass(whole, step, place, done - 1)
  }
}

proof fn winding_sets_the_tool(whole: Sequence, done: Int) {
  require 0 <= done <= whole.passes.size
  claim tool(whole, done) == whole.tool_after(done)

  if done > 0 { winding_sets_the_tool(whole, done - 1) }
}

proof fn one_pass(whole: Sequence, step: Int, place: Int, index: Int) {
  require is_on_step(whole, step, place) and 0 <= index < whole.passes.size

  spec pass = whole.passes[index]
  spec met = expected(whole, step, index)
  spec left = expected(whole, step, index + 1)
  claim if pass.starts_at <= place < pass.stops_at {
    met == pass.cut.before and left == pass.cut.after
  } else {
    left == met
  }

  sequence.pass_is_sound(whole, index)
  steps_descend(whole, min(step, pass.step), max(step, pass.step))
  if index < whole.passes.size - whole.steps.size {
    rough_cut_is_between(whole.steps[pass.step], pass)
  } else {
    prove pass == whole.steps[whole.passes.size - 1 - index].finishing()
    prove pass.step == whole.passes.size - 1 - index
    steps_descend(whole, step, whole.steps.size - 1)
  }
}

proof fn steps_descend(whole: Sequence, earlier: Int, later: Int) {
  require 0 <= earlier <= later < whole.steps.size

  spec roughed = whole.steps[earlier].finishing().cut.before
  claim whole.steps[later].finishing().cut.before <= roughed
  claim whole.shaft.steps[later].length <= whole.shaft.steps[earlier].length
  claim if earlier < later {
    whole.steps[later].passes[0].cut.before <= roughed
      and whole.shaft.steps[later].length <= whole.shaft.steps[earlier + 1].length
  }

  if earlier < later {
    steps_descend(whole, earlier, later - 1)
    passes_descend(whole.steps[later], 0, whole.steps[later].passes.size - 1)
  }
}

proof fn rough_cut_is_between(way: Plan, pass: plan.Pass) {
  require way.passes.has(pass) and pass.cut.kind is :rough
  claim pass.cut.before <= way.passes[0].cut.before and pass.cut.after >= way.finishing().cut.before

  spec at = way.passes.find(pass) else 0
  passes_descend(way, 0, at)
  passes_descend(way, at + 1, way.passes.size - 1)
}

proof fn passes_descend(way: Plan, earlier: Int, later: Int) {
  require 0 <= earlier <= later < way.passes.size
  claim way.passes[later].cut.before <= way.passes[earlier].cut.before

  if earlier < later { passes_descend(way, earlier, later - 1) }
}
