// What a turner should be told about a plan, before cutting or quoting it.
import ./cutting
import ./physics
import ./plan { Pass, Plan }
import ./shaft { Operation, Shaft }

// What holds the bar besides the chuck.
pub type Support = chuck_only | tailstock | steady_rest

// By the usual rule of thumb, a bar bends away from the tool once it's three diameters long, and
// does so even between centers at twelve.
pub fn support(operation: Operation) -> Support {
  if operation.length > 12 * operation.finished { return :steady_rest }
  if operation.length > 3 * operation.finished { :tailstock } else { :chuck_only }
}

// The step that decides the support, which is the first of those that need the most.
pub fn neediest(shaft: Shaft) -> Operation {
  claim result == shaft.operation(result.step)
  claim every step in 0..shaft.steps.size {
    Int(support(shaft.operation(step))) <= Int(support(result))
  }

  operations = List.filled_by(shaft.steps.size, step => shaft.operation(step))
  operations.min_by(it => -Int(support(it))) else never
}

// The first pass in which even the slowest speed is more than the metal's figures allow.
pub fn first_too_fast(plan: Plan) -> Pass? {
  claim (result is none) == every pass in plan.passes { keeps_to_speed(plan.operation, pass) }
  claim if result is some(pass) {
    plan.passes.has(pass)
      and not keeps_to_speed(plan.operation, pass)
      and pass.setting.rpm == plan.lathe.slowest()
  }

  plan.passes.first_where(pass => is_too_fast(plan.operation, pass))
}

fn is_too_fast(operation: Operation, pass: Pass) -> Bool {
  claim result == not keeps_to_speed(operation, pass)

  pass.setting.rpm > cutting.top_rpm(operation, pass.cut)
}

spec fn keeps_to_speed(operation: Operation, pass: Pass) -> Bool {
  cutting.is_slow_enough(operation, pass.cut, pass.setting.rpm)
}

// Whether even the finest feed is heavier than the metal's figures allow.
pub fn is_too_heavy(plan: Plan) -> Bool {
  claim result
    == any pass in plan.passes { pass.setting.feed > plan.operation.figures.heaviest_feed }

  plan.lathe.finest() > plan.operation.figures.heaviest_feed
}

// Whether even the finest feed leaves the piece rougher than was asked.
pub fn is_too_rough(plan: Plan) -> Bool {
  claim result == not physics.is_smooth_enough(plan.operation, plan.finishing().setting.feed)
  claim if result { plan.finishing().setting.feed == plan.lathe.finest() }

  cutting.roughness(plan.operation, plan.finishing().setting.feed) > plan.operation.roughness
}
