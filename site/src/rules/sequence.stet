// All the passes on a shaft, in the order that they're cut, and the winding from each to the next.
must not panic

import ./dial { Dial, Reading }
import ./lathe { Lathe }
import ./plan { Pass, PassSeconds, Plan }
import ./shaft { Shaft }

// `steps` has a plan for each of the shaft's steps.
pub type Sequence {
  pub readonly shaft: Shaft,
  pub readonly lathe: Lathe,
  pub readonly steps: List<Plan>,
  pub readonly passes: List<Pass>,
}
  claim are_joined(@shaft, @lathe, @steps)
  // All roughing comes first, from the chuck outward, and then the finishing cuts, on the way back.
  claim @passes.size == roughing(@steps).size + @steps.size
  claim @passes[..@passes.size - @steps.size] == roughing(@steps)
  claim every step, way in @steps { @passes[@passes.size - 1 - step] == way.finishing() }
  claim are_rough_cuts(@passes[..@passes.size - @steps.size], @shaft.start, @steps)

spec fn roughing(steps: [Plan]) -> [Pass] {
  steps.flat_map(way => way.passes[..way.passes.size - 1])
}

// Each is one of its step's, and goes on from the one before. The last leaves just a finishing cut.
pub spec fn are_rough_cuts(passes: [Pass], start: Int, steps: [Plan]) -> Bool {
  left = if passes.size == 0 { start } else { passes[passes.size - 1].cut.after }
  left == (if steps.size == 0 { start } else { steps[steps.size - 1].finishing().cut.before })
    and every i, pass in passes {
      pass.cut.kind is :rough
        and is_in_its_step(pass, steps)
        and pass.cut.before == (if i == 0 { start } else { passes[i - 1].cut.after })
    }
}

pub spec fn is_in_its_step(pass: Pass, steps: [Plan]) -> Bool {
  0 <= pass.step < steps.size and steps[pass.step].passes.has(pass)
}

pub proof fn pass_is_sound(sequence: Sequence, index: Int) {
  require 0 <= index < sequence.passes.size

  spec pass = sequence.passes[index]
  spec collar = sequence.lathe.dial
  claim is_in_its_step(pass, sequence.steps)
  claim plan.is_sound(sequence.shaft.operation(pass.step), sequence.lathe, pass)
  claim pass.cut.after == sequence.shaft.start - pass.reading.wound(collar) * collar.bite()

  spec from_last = sequence.passes.size - 1 - index
  prove if from_last < sequence.steps.size {
    pass == sequence.steps[from_last].finishing() and pass.step == from_last
  }
}

// The harm that mustn't happen to someone who keeps the levers: having to shift one while roughing
// a step.
pub proof fn no_lever_moves(sequence: Sequence, one: Int, other: Int) {
  require sequence.lathe.keeps_levers and 0 <= one < other < sequence.passes.size

  spec earlier = sequence.passes[one]
  spec later = sequence.passes[other]
  claim if earlier.step == later.step and earlier.cut.kind is :rough and later.cut.kind is :rough {
    earlier.setting == later.setting
  }

  pass_is_sound(sequence, one)
  pass_is_sound(sequence, other)
}

// Whether these are plans for this shaft's steps, from the raw bar on.
spec fn are_joined(shaft: Shaft, lathe: Lathe, steps: [Plan]) -> Bool {
  steps.size == shaft.steps.size and every step, way in steps {
    way.operation == shaft.operation(step)
      and way.lathe == lathe
      and (if step == 0 { way.roughed == 0 } else { follows(way, steps[step - 1]) })
  }
}

// A step begins where the roughing of the one before left off, and ends on a further division.
pub spec fn follows(way: Plan, earlier: Plan) -> Bool {
  way.passes[0].cut.before == earlier.finishing().cut.before
    and way.finishing().cut.after < earlier.finishing().cut.after
}

pub fn Sequence.new(shaft: Shaft, lathe: Lathe, take steps: List<Plan>) -> Sequence {
  proved require are_joined(shaft, lathe, steps)
  claim result.shaft == shaft and result.lathe == lathe and result.steps == steps

  var passes = List<Pass>()
  for step, way in steps {
    invariant passes == roughing(steps[..step])
    invariant are_rough_cuts(passes, shaft.start, steps[..step])

    passes.extend(way.passes[..way.rough_cuts()])
  }

  spec rough = passes
  for step, way in reverse steps {
    invariant passes.size == rough.size + steps.size - step and passes[..rough.size] == rough

    passes.push(way.finishing())
  }

  Sequence { shaft, lathe, steps, passes }
}

// Where one of a step's own passes comes among all of them.
pub fn Sequence.index_of(self, step: Int, pass: Int) -> Int {
  require 0 <= step < @steps.size and 0 <= pass < @steps[step].passes.size

  if pass == @steps[step].rough_cuts() { return @passes.size - 1 - step }
  @steps[..step].sum(way => Int(way.rough_cuts())) + pass
}

// Some full turns of the dial, and then some divisions.
pub data Amount { turns: Int, divisions: Int }

// How to get from one reading to the next: from this mark, outward if need be, and then inward.
pub data Winding { from: Int, outward: Amount?, inward: Amount }

fn Amount.new(dial: Dial, divisions: Size) -> Amount {
  claim result.count(dial) == divisions and result.is_plain(dial)

  Amount { turns: divisions / dial.marks, divisions: divisions % dial.marks }
}

spec fn Amount.count(self, dial: Dial) -> Int { @turns * dial.marks + @divisions }

spec fn Amount.is_plain(self, dial: Dial) -> Bool { @turns >= 0 and 0 <= @divisions < dial.marks }

// How many divisions further in it leaves the tool.
pub spec fn Winding.net(self, dial: Dial) -> Int {
  @inward.count(dial) - (if @outward is some(amount) { amount.count(dial) } else { 0 })
}

// The diameter that the tool is set to cut, once this many passes are done.
pub fn Sequence.tool_after(self, done: Int) -> Int {
  require 0 <= done <= @passes.size

  if done == 0 { @shaft.start } else { @passes[done - 1].cut.after }
}

// Where the dial stands once this many passes are done.
spec fn Sequence.reading_after(self, done: Int) -> Reading {
  require 0 <= done <= @passes.size

  if done == 0 { Reading { turns: 0, mark: @lathe.dial.touch } } else { @passes[done - 1].reading }
}

// A winding starts where the dial was left, and ends at this pass's diameter and its reading.
spec fn Sequence.is_reached_by(self, index: Int, winding: Winding) -> Bool {
  require 0 <= index < @passes.size

  (dial, last, pass) = (@lathe.dial, @reading_after(index), @passes[index])
  winding.from == last.mark
    and winding.net(dial) * dial.bite() == @tool_after(index) - pass.cut.after
    and last.wound(dial) + winding.net(dial) == pass.reading.wound(dial)
}

// An old screw has backlash, so a winding ends by going in, and by a full turn if it came out.
spec fn Winding.takes_up_backlash(self, dial: Dial) -> Bool {
  goes_in = @inward.count(dial) > 0 and @inward.is_plain(dial)
  outward = @outward else return goes_in
  goes_in and outward.is_plain(dial) and @inward == Amount { turns: 1, divisions: 0 }
}

// From one pass to the next, the tool moves by as many divisions as the readings are apart.
proof fn tool_follows_the_dial(sequence: Sequence, index: Int) {
  require 0 <= index < sequence.passes.size

  spec dial = sequence.lathe.dial
  spec pass = sequence.passes[index]
  spec apart = pass.reading.wound(dial) - sequence.reading_after(index).wound(dial)
  claim sequence.tool_after(index) - pass.cut.after == apart * dial.bite()

  pass_is_sound(sequence, index)
  pass_is_sound(sequence, max(index - 1, 0))
}

pub fn Sequence.winding(self, index: Int) -> Winding {
  require 0 <= index < @passes.size
  claim @is_reached_by(index, result)
  claim result.takes_up_backlash(@lathe.dial)
  claim (result.outward is not none) == (@passes[index].cut.after >= @tool_after(index))

  proof tool_follows_the_dial(self, index)
  dial = @lathe.dial
  from = if index == 0 { dial.touch } else { @passes[index - 1].reading.mark }
  further = (@tool_after(index) - @passes[index].cut.after) / dial.bite()
  if further > 0 {
    return Winding { from, outward: none, inward: Amount(dial, further) }
  }

  Winding {
    from,
    outward: Amount(dial, dial.marks - further),
    inward: Amount { turns: 1, divisions: 0 },
  }
}

pub fn Sequence.peak_watts(self) -> Int {
  claim any way in @steps { way.peak_watts() == result }
  claim every way in @steps { way.peak_watts() <= result }
  claim result <= @lathe.watts()

  @steps.map(way => way.peak_watts()).max() else never
}

pub fn Sequence.cutting_seconds(self) -> Int { @steps.sum(way => way.cutting_seconds()) }

// The time that all the passes take on one piece.
pub fn Sequence.seconds(self) -> PassSeconds {
  claim result == @work_seconds()

  @steps.sum(way => Int(way.seconds()))
}

pub spec fn Sequence.work_seconds(self) -> Int { @steps.sum(way => way.work_seconds()) }
