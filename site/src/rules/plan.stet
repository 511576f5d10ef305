// A job divided into passes. A Plan's claims are the page's rules, and no Plan exists without them.
must not panic

import ./cutting { Cut, Kind, Setting }
import ./dial { Divisions, Reading }
import ./job { Diameter, Job }
import ./lathe { Lathe }
import ./physics

pub const max_rough_cuts = 99

pub type RoughCuts = Int where 0 <= it <= max_rough_cuts

// The slowest job that can be entered takes less than this.
pub type PassSeconds = Int where 0 <= it <= 1_000_000_000

// `divisions` is how far the dial is wound in for this pass, and `reading` is where that leaves it.
pub data Pass { cut: Cut, divisions: Divisions, reading: Reading, setting: Setting }

// `remainder` is the diameter that's left on the piece, because it's less than one division.
pub type Plan {
  pub readonly job: Job,
  pub readonly lathe: Lathe,
  pub readonly passes: List<Pass>,
  pub readonly remainder: Int,
}
  claim 1 <= @passes.size <= max_rough_cuts + 1
  // The passes begin at the bar, and each goes on from the one before.
  claim @passes[0].cut.before == @job.start
  claim every i in 1..@passes.size { @passes[i].cut.before == @passes[i - 1].cut.after }
  // They end at the finished diameter, or above it by a remainder of less than one division.
  claim @passes[@passes.size - 1].cut.after == @job.finished + @remainder
  claim 0 <= @remainder < @lathe.dial.step()
  // The last pass, and no other, is the finishing cut.
  claim every i, pass in @passes { (pass.cut.kind is :finish) == (i == @passes.size - 1) }
  claim every pass in @passes { is_sound(@job, @lathe, pass) }
  // The harm that mustn't happen: metal can't be put back, so no pass may go under size.
  claim every pass in @passes { pass.cut.after >= @job.finished }

// What holds of each pass by itself.
spec fn is_sound(job: Job, lathe: Lathe, pass: Pass) -> Bool {
  Pass { cut, divisions, reading, setting } = pass
  wound = reading.turns * lathe.dial.marks + reading.mark - lathe.dial.touch
  sides = if lathe.dial.scale is :radius { 2 } else { 1 }
  cut.before - cut.after == divisions * lathe.dial.division * sides
    and cut.after == job.start - wound * lathe.dial.division * sides
    and 0 <= reading.mark < lathe.dial.marks
    and cut.before - cut.after <= 2 * job.figures.deepest_cut
    and cutting.is_fit(job, lathe, cut, setting)
    and cutting.is_quickest(job, lathe, cut, setting)
}

// How many whole divisions fit in what has to come off.
pub fn whole_divisions(job: Job, lathe: Lathe) -> Divisions {
  (job.start - job.finished) / lathe.dial.step()
}

// The pass that winds the dial on from one count of divisions to another. It's none if that's too
// deep for the metal or the motor.
pub fn pass_between(job: Job, lathe: Lathe, kind: Kind, from: Divisions, to: Divisions) -> Pass? {
  proved require from < to <= whole_divisions(job, lathe)
  claim if result is some(pass) {
    is_sound(job, lathe, pass)
      and pass.cut.kind == kind
      and pass.cut.before == job.start - from * lathe.dial.step()
      and pass.cut.after == job.start - to * lathe.dial.step()
      and pass.cut.after >= job.finished
  }

  step = lathe.dial.step()
  cut = Cut { kind, before: job.start - from * step, after: job.start - to * step }
  if cut.before - cut.after > 2 * job.figures.deepest_cut { return none }
  setting = try cutting.choose(job, lathe, cut)
  Pass { cut, divisions: to - from, reading: lathe.dial.reading(to), setting }
}

// Takes the last `finishing` divisions in one cut, and shares the others evenly among the rough
// cuts. Any odd divisions go to the later ones, where the bar is thinner and takes less power.
pub fn Plan.split(job: Job, lathe: Lathe, finishing: Divisions, rough_cuts: RoughCuts) -> Plan? {
  claim if result is some(plan) {
    plan.job == job and plan.lathe == lathe and plan.passes.size == rough_cuts + 1
  }

  total = whole_divisions(job, lathe)
  roughing = total - finishing
  if finishing == 0 or roughing < rough_cuts or (roughing > 0 and rough_cuts == 0) { return none }

  var passes = List<Pass>(), wound = 0
  for done in 0..rough_cuts {
    invariant if done == 0 {
      wound == 0
    } else {
      passes[0].cut.before == job.start
        and passes[done - 1].cut.after == job.start - wound * lathe.dial.step()
    }

    invariant every i in 1..done { passes[i].cut.before == passes[i - 1].cut.after }
    invariant every pass in passes {
      pass.cut.kind is :rough and is_sound(job, lathe, pass) and pass.cut.after >= job.finished
    }

    share = (roughing - wound) / (rough_cuts - done)
    passes.push(try pass_between(job, lathe, :rough, wound, wound + share))
    wound += share
  }

  passes.push(try pass_between(job, lathe, :finish, wound, total))
  remainder = job.start - job.finished - total * lathe.dial.step()
  Plan { job, lathe, passes, remainder }
}

pub fn Plan.rough_cuts(self) -> RoughCuts { @passes.size - 1 }

pub fn Plan.finishing(self) -> Pass { @passes[@passes.size - 1] }

pub fn Plan.watts(self, pass: Pass) -> Int { cutting.watts(@job, pass.cut, pass.setting) }

pub fn Plan.peak_watts(self) -> Int {
  claim any pass in @passes { cutting.watts(@job, pass.cut, pass.setting) == result }
  claim every pass in @passes { cutting.watts(@job, pass.cut, pass.setting) <= result }

  // The page never shows more power in use than it shows as available.
  claim result <= @lathe.watts()

  @passes.map(pass => @watts(pass)).max() else never
}

pub fn Plan.cutting_seconds(self) -> Int {
  claim result
    == @passes.sum(pass => physics.cutting_seconds(@job, pass.setting.rpm, pass.setting.feed))

  @passes.sum(pass => cutting.seconds(@job, pass.setting))
}

pub fn Plan.handling_seconds(self) -> Int { @passes.size * @lathe.handling }

// The time that all the passes take on one piece.
pub fn Plan.seconds(self) -> PassSeconds {
  claim result == @work_seconds()

  @cutting_seconds() + @handling_seconds()
}

// Each pass takes its own cutting time, and then the time to wind back and set the dial.
pub spec fn Plan.work_seconds(self) -> Int {
  @passes.sum(
    pass => physics.cutting_seconds(@job, pass.setting.rpm, pass.setting.feed) + @lathe.handling
  )
}
