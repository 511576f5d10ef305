// One operation's passes. A Plan's claims are the page's rules, and no Plan exists without them.
must not panic

import ./cutting { Cut, Kind, Setting }
import ./dial { Divisions, Reading }
import ./lathe { Lathe }
import ./physics
import ./shaft { Diameter, Distance, Operation }

pub const max_rough_cuts = 99

pub type RoughCuts = Int where 0 <= it <= max_rough_cuts

// The slowest job that can be entered takes less than this.
pub type PassSeconds = Int where 0 <= it <= 4_000_000_000

// `divisions` is how deep the cut is, and `reading` is where the dial stands for it. The tool runs
// from `starts_at` to `stops_at`, which are measured from the bar's free end.
pub data Pass {
  step: Int,
  cut: Cut,
  divisions: Divisions,
  reading: Reading,
  setting: Setting,
  starts_at: Distance,
  stops_at: Distance,
} where starts_at < stops_at

// `roughed` is the divisions that earlier steps' rough cuts have already taken off. `remainder` is
// the diameter that's left on the piece, because it's less than one division.
pub type Plan {
  pub readonly operation: Operation,
  pub readonly lathe: Lathe,
  pub readonly roughed: Divisions,
  pub readonly passes: List<Pass>,
  pub readonly remainder: Int,
}
  claim 1 <= @passes.size <= max_rough_cuts + 1
  // The passes begin at the bar as it was left, and each goes on from the one before.
  claim @passes[0].cut.before == @operation.start - @roughed * @lathe.dial.bite()
  claim every i in 1..@passes.size { @passes[i].cut.before == @passes[i - 1].cut.after }
  // They end at the finished diameter, or above it by a remainder of less than one division.
  claim @passes[@passes.size - 1].cut.after == @operation.finished + @remainder
  claim 0 <= @remainder < @lathe.dial.bite()
  // The last pass, and no other, is the finishing cut.
  claim every i, pass in @passes { (pass.cut.kind is :finish) == (i == @passes.size - 1) }
  claim every pass in @passes { is_sound(@operation, @lathe, pass) }
  claim every pass in @passes { is_in_place(@operation, pass) }
  // The rough cuts are even, to within a division, and the odd divisions go to the later ones.
  claim every later in 0..@passes.size - 1 {
    every earlier in 0..later {
      0 <= @passes[later].divisions - @passes[earlier].divisions <= 1
    }
  }
  // If the levers are kept, none moves between two rough cuts.
  claim if @lathe.keeps_levers {
    share_a_setting(@operation, @lathe, @passes[..@passes.size - 1])
  }
  // The harm that mustn't happen: metal can't be put back, so no pass may go under size.
  claim every pass in @passes { pass.cut.after >= @operation.finished }

// What holds of each pass by itself.
pub spec fn is_sound(operation: Operation, lathe: Lathe, pass: Pass) -> Bool {
  Pass { cut, divisions, reading, setting, .. } = pass
  sides = if lathe.dial.scale is :radius { 2 } else { 1 }
  cut.before - cut.after == divisions * lathe.dial.division * sides
    and cut.after == operation.start - reading.wound(lathe.dial) * lathe.dial.division * sides
    and 0 <= reading.mark < lathe.dial.marks
    and cut.before - cut.after <= 2 * operation.figures.deepest_cut
    and cutting.is_fit(operation, lathe, cut, setting)
    and (if lathe.keeps_levers and cut.kind is :rough {
      cutting.is_candidate(operation, lathe, cut, setting)
    } else {
      cutting.is_quickest(operation, lathe, cut, setting)
    })
}

// These passes all have one setting, which is the quickest that suits them all.
spec fn share_a_setting(operation: Operation, lathe: Lathe, passes: [Pass]) -> Bool {
  passes.size == 0
    or (cutting.is_quickest_for_all(
      operation,
      lathe,
      passes.map(pass => pass.cut),
      passes[0].setting,
    ) and every pass in passes { pass.setting == passes[0].setting })
}

// A rough cut starts at the free end, and the finishing cut at the next step's shoulder.
spec fn is_in_place(operation: Operation, pass: Pass) -> Bool {
  pass.step == operation.step
    and pass.starts_at == (if pass.cut.kind is :rough { 0 } else { operation.next_shoulder })
    and pass.stops_at == operation.length
}

pub fn Pass.seconds(self) -> Int {
  claim result == @cutting_seconds()

  cutting.seconds(@stops_at - @starts_at, @setting)
}

pub spec fn Pass.cutting_seconds(self) -> Int {
  physics.cutting_seconds(@stops_at - @starts_at, @setting.rpm, @setting.feed)
}

// How many whole divisions fit in what has to come off.
pub fn whole_divisions(operation: Operation, lathe: Lathe) -> Divisions {
  claim 0 <= operation.start - operation.finished - result * lathe.dial.bite() < lathe.dial.bite()

  (operation.start - operation.finished) / lathe.dial.bite()
}

// Whether the metal and the motor allow a cut from one count of divisions to another.
pub spec fn can_cut(operation: Operation, lathe: Lathe, from: Int, to: Int) -> Bool {
  bite = lathe.dial.bite()
  (to - from) * bite <= 2 * operation.figures.deepest_cut
    and not cutting.stalls(
      operation,
      lathe,
      operation.start - from * bite,
      operation.start - to * bite,
    )
}

// The pass that winds the dial on from one count of divisions to another, if it can be cut.
pub fn pass_between(
  operation: Operation,
  lathe: Lathe,
  kind: Kind,
  from: Divisions,
  to: Divisions,
) -> Pass? {
  proved require from < to <= whole_divisions(operation, lathe)
  claim (result is not none) == can_cut(operation, lathe, from, to)
  claim if result is some(pass) {
    is_sound(operation, lathe, pass)
      and is_in_place(operation, pass)
      and pass.divisions == to - from
      and pass.cut.kind == kind
      and pass.cut.before == operation.start - from * lathe.dial.bite()
      and pass.cut.after == operation.start - to * lathe.dial.bite()
      and pass.cut.after >= operation.finished
  }

  bite = lathe.dial.bite()
  cut = Cut { kind, before: operation.start - from * bite, after: operation.start - to * bite }
  if cut.before - cut.after > 2 * operation.figures.deepest_cut { return none }
  setting = try cutting.choose(operation, lathe, cut)
  Pass {
    step: operation.step,
    cut,
    divisions: to - from,
    reading: lathe.dial.reading(to),
    setting,
    starts_at: if kind is :rough { 0 } else { operation.next_shoulder },
    stops_at: operation.length,
  }
}

// How far the dial is wound in after some of a number of even cuts.
spec fn wound_after(done: Int, cuts: Int, divisions: Int) -> Int {
  if cuts == 0 { return 0 }
  lighter_cuts = cuts - divisions % cuts
  done * (divisions / cuts) + max(done - lighter_cuts, 0)
}

// Whether an operation can be cut with this finishing cut, after this many even rough cuts.
pub spec fn can_split(
  operation: Operation,
  lathe: Lathe,
  roughed: Int,
  finishing: Int,
  rough_cuts: Int,
) -> Bool {
  total = whole_divisions(operation, lathe)
  roughing = total - roughed - finishing
  finishing > 0
    and (if rough_cuts == 0 { roughing == 0 } else { roughing >= rough_cuts })
    and can_cut(operation, lathe, total - finishing, total)
    and every done in 0..rough_cuts {
      can_cut(
        operation,
        lathe,
        roughed + wound_after(done, rough_cuts, roughing),
        roughed + wound_after(done + 1, rough_cuts, roughing),
      )
    }
}

// Takes the last `finishing` divisions in one cut, and shares the others evenly among the rough
// cuts. Any odd divisions go to the later ones, where the bar is thinner and takes less power.
pub fn Plan.split(
  operation: Operation,
  lathe: Lathe,
  finishing: Divisions,
  rough_cuts: RoughCuts,
  roughed: Divisions = 0,
) -> Plan? {
  claim (result is not none) == can_split(operation, lathe, roughed, finishing, rough_cuts)
  claim if result is some(plan) {
    plan.operation == operation
      and plan.lathe == lathe
      and plan.roughed == roughed
      and plan.passes.size == rough_cuts + 1
      and plan.passes[rough_cuts].divisions == finishing
  }

  total = whole_divisions(operation, lathe)
  roughing = total - roughed - finishing
  if finishing == 0 or roughing < rough_cuts or (roughing > 0 and rough_cuts == 0) { return none }

  var passes = List<Pass>(), wound: Int = roughed
  for done in 0..rough_cuts {
    invariant if done == 0 {
      wound == roughed
    } else {
      passes[0].cut.before == operation.start - roughed * lathe.dial.bite()
        and passes[done - 1].cut.after == operation.start - wound * lathe.dial.bite()
    }

    invariant every i in 1..done { passes[i].cut.before == passes[i - 1].cut.after }
    invariant every pass in passes {
      pass.cut.kind is :rough
        and is_sound(operation, lathe, pass)
        and pass.cut.after >= operation.finished
    }

    invariant every pass in passes { is_in_place(operation, pass) }
    invariant wound == roughed + wound_after(done, rough_cuts, roughing)
    invariant every i in 0..done {
      passes[i].divisions
        == roughing / rough_cuts + (if i < rough_cuts - roughing % rough_cuts { 0 } else { 1 })
    }

    invariant every i in 0..done {
      can_cut(
        operation,
        lathe,
        roughed + wound_after(i, rough_cuts, roughing),
        roughed + wound_after(i + 1, rough_cuts, roughing),
      )
    }

    share = (roughed + roughing - wound) / (rough_cuts - done)
    proof even_share(done, rough_cuts, roughing)
    passes.push(try pass_between(operation, lathe, :rough, wound, wound + share))
    wound += share
  }

  // The first cut's own setting won't always do, since a later one may be a division deeper.
  if lathe.keeps_levers and rough_cuts > 0 {
    setting = cutting.choose_for_all(operation, lathe, passes.map(pass => pass.cut))
    passes = passes.map(pass => Pass { ..pass, setting })
  }

  passes.push(try pass_between(operation, lathe, :finish, wound, total))
  remainder = operation.start - operation.finished - total * lathe.dial.bite()
  Plan { operation, lathe, roughed, passes, remainder }
}

// Sharing out what's left, a cut at a time, comes to the same as sharing it all at once.
proof fn even_share(done: Int, cuts: Int, divisions: Int) {
  require 0 <= done < cuts <= divisions

  spec wound = wound_after(done, cuts, divisions)
  spec share = divisions / cuts + (if done < cuts - divisions % cuts { 0 } else { 1 })
  claim wound_after(done + 1, cuts, divisions) == wound + share
  claim (divisions - wound) / (cuts - done) == share
  claim 0 <= wound < wound + share <= divisions
}

// If one cut can be taken off the raw bar, so can any that's no deeper, as the bar gets thinner.
proof fn later_cut_is_lighter(operation: Operation, lathe: Lathe, depth: Int, from: Int, to: Int) {
  require 0 <= from < to <= whole_divisions(operation, lathe) and to - from <= depth
  require can_cut(operation, lathe, 0, depth)
  claim can_cut(operation, lathe, from, to)
}

// If 99 such cuts are enough for an operation, it can be split.
pub proof fn light_cuts_will_do(
  operation: Operation,
  lathe: Lathe,
  roughed: Divisions,
  finishing: Int,
  depth: Int,
) {
  spec total = whole_divisions(operation, lathe)
  spec roughing = total - roughed - finishing
  spec cuts = min(roughing, max_rough_cuts)

  require 1 <= finishing <= total - roughed and depth >= 1 and can_cut(operation, lathe, 0, depth)
  require finishing == 1 or can_cut(operation, lathe, total - finishing, total)

  claim if total - roughed <= max_rough_cuts * depth + 1 {
    can_split(operation, lathe, roughed, finishing, cuts)
  }

  later_cut_is_lighter(operation, lathe, depth, total - 1, total)
}

// Kept levers stand where the first rough cut would have them by itself, whenever the motor can
// take every rough cut that way.
pub proof fn keeps_the_first_setting(way: Plan, first: Setting) {
  spec rough = way.passes[..way.passes.size - 1]

  require way.lathe.keeps_levers and rough.size > 0
  require cutting.choose(way.operation, way.lathe, rough[0].cut) == first
  require every pass in rough {
    physics.is_within_whole_watts(
      way.operation, way.lathe, pass.cut.before, pass.cut.after, first.rpm, first.feed,
    )
  }

  claim every pass in rough { pass.setting == first }

  // The bar only gets thinner, so a speed that suits the first cut suits them all.
  prove every pass in rough {
    pass.cut.kind is :rough and pass.cut.before <= rough[0].cut.before
  }

  prove every pass in rough {
    cutting.is_candidate(way.operation, way.lathe, pass.cut, first)
  }

  spec kept = rough[0].setting
  prove cutting.is_candidate(way.operation, way.lathe, rough[0].cut, kept)
  prove kept.rpm * kept.feed == first.rpm * first.feed and kept.rpm == first.rpm
}

pub fn Plan.rough_cuts(self) -> RoughCuts {
  claim result + 1 == @passes.size

  @passes.size - 1
}

pub fn Plan.finishing(self) -> Pass {
  claim @passes.has(result) and result.cut.kind is :finish
  claim result.cut.after == @operation.finished + @remainder

  @passes[@passes.size - 1]
}

pub proof fn ends_on_a_division(way: Plan) {
  spec last = way.finishing()
  spec collar = way.lathe.dial
  claim last.cut.after
    == way.operation.start - whole_divisions(way.operation, way.lathe) * collar.bite()
  claim last.cut.before == last.cut.after + last.divisions * collar.bite()

  spec wound = last.reading.wound(collar)
  prove last.cut.after == way.operation.start - wound * collar.bite()

  // Only one whole number of divisions leaves less than a division on.
  prove wound == whole_divisions(way.operation, way.lathe)
}

// How far the dial has been wound in from the touch, once this step is roughed.
pub fn Plan.roughed_to(self) -> Divisions {
  claim @finishing().cut.before == @operation.start - result * @lathe.dial.bite()

  proof ends_on_a_division(self)
  whole_divisions(@operation, @lathe) - @finishing().divisions
}

pub fn Plan.watts(self, pass: Pass) -> Int { cutting.watts(@operation, pass.cut, pass.setting) }

pub fn Plan.peak_watts(self) -> Int {
  claim any pass in @passes { cutting.watts(@operation, pass.cut, pass.setting) == result }
  claim every pass in @passes { cutting.watts(@operation, pass.cut, pass.setting) <= result }

  // The page never shows more power in use than it shows as available.
  claim result <= @lathe.watts()

  @passes.map(pass => @watts(pass)).max() else never
}

pub fn Plan.cutting_seconds(self) -> Int {
  claim result == @passes.sum(pass => pass.cutting_seconds())
  claim 0 <= result <= 600_000_000

  proof sum_bounds(@passes, pass => pass.cutting_seconds(), 0, 6_000_000)
  @passes.sum(pass => pass.seconds())
}

pub fn Plan.handling_seconds(self) -> Int { @passes.size * @lathe.handling }

// The time that all the passes take on one piece.
pub fn Plan.seconds(self) -> PassSeconds {
  claim result == @work_seconds()

  @cutting_seconds() + @handling_seconds()
}

// Each pass takes its own cutting time, and then the time to wind back and set the dial.
pub spec fn Plan.work_seconds(self) -> Int {
  @passes.sum(pass => pass.cutting_seconds() + @lathe.handling)
}
