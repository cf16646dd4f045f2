// What the claims on `rank` mean, and why they hold. None of this is in the built program.
part of repairs

// The traffic-weighted count of bad pairings, once the steps are carried out.
spec fn bad_traffic(verdicts: Verdicts, steps: [Step]) -> Int {
  rows_total(verdicts, steps, verdicts.wheels.traffic.size)
}

spec fn rows_total(verdicts: Verdicts, steps: [Step], wheels: Int) -> Int {
  if wheels <= 0 { return 0 }
  rows_total(verdicts, steps, wheels - 1)
    + row_total(verdicts, steps, wheels - 1, verdicts.rails.traffic.size)
}

spec fn row_total(verdicts: Verdicts, steps: [Step], wheel: Int, rails: Int) -> Int {
  if rails <= 0 { return 0 }
  rail = rails - 1
  row_total(verdicts, steps, wheel, rail) + weight_if_bad(
    verdicts,
    wheel,
    is_repaired(steps, :wheel, wheel),
    rail,
    is_repaired(steps, :rail, rail),
  )
}

spec fn is_repaired(steps: [Step], part: Part, index: Int) -> Bool {
  any step in steps { step.repair.part == part and step.repair.index == index }
}

spec fn weight_if_bad(
  verdicts: Verdicts,
  wheel: Int,
  is_reshaped: Bool,
  rail: Int,
  is_ground: Bool,
) -> Int {
  (wheels, rails) = (verdicts.wheels, verdicts.rails)
  if not (0 <= wheel < wheels.traffic.size and 0 <= rail < rails.traffic.size) { return 0 }
  row = if is_reshaped { wheels.target } else { wheel }
  column = if is_ground { rails.target } else { rail }
  if verdicts.is_bad(row, column) { wheels.traffic[wheel] * rails.traffic[rail] } else { 0 }
}

// Whether `done` marks just the repairs that are in the steps.
spec fn records(verdicts: Verdicts, done: Each<Bool>, steps: [Step]) -> Bool {
  done.wheels.size == verdicts.wheels.traffic.size
    and done.rails.size == verdicts.rails.traffic.size
    and (every i in 0..done.wheels.size { done.wheels[i] == is_repaired(steps, :wheel, i) })
    and (every i in 0..done.rails.size { done.rails[i] == is_repaired(steps, :rail, i) })
}

// What a repair saves in its pairings with the first `count` on the opposite side.
spec fn saved(verdicts: Verdicts, done: Each<Bool>, repair: Repair, count: Int) -> Int {
  if count <= 0 { return 0 }
  (own, other) = (repair.index, count - 1)
  saved(verdicts, done, repair, other) + match repair.part {
    :wheel => {
      is_ground = done.rails.get(other) == true
      weight_if_bad(verdicts, own, false, other, is_ground)
        - weight_if_bad(verdicts, own, true, other, is_ground)
    }
    :rail => {
      is_reshaped = done.wheels.get(other) == true
      weight_if_bad(verdicts, other, is_reshaped, own, false)
        - weight_if_bad(verdicts, other, is_reshaped, own, true)
    }
  }
}

// What reshaping a wheel saves on the first `rails` rails, for each unit of its own traffic.
spec fn wheel_gained(verdicts: Verdicts, is_ground: [Bool], wheel: Int, rails: Int) -> Int {
  require 0 <= wheel < verdicts.wheels.traffic.size
  require rails <= is_ground.size, is_ground.size == verdicts.rails.traffic.size

  if rails <= 0 { return 0 }
  (rail, target) = (rails - 1, verdicts.wheels.target)
  shape = if is_ground[rail] { verdicts.rails.target } else { rail }
  wheel_gained(verdicts, is_ground, wheel, rail) + relief(
    verdicts.rails.traffic[rail],
    verdicts.is_bad(wheel, shape),
    verdicts.is_bad(target, shape),
  )
}

// The same for grinding a rail.
spec fn rail_gained(verdicts: Verdicts, is_reshaped: [Bool], rail: Int, wheels: Int) -> Int {
  require 0 <= rail < verdicts.rails.traffic.size
  require wheels <= is_reshaped.size, is_reshaped.size == verdicts.wheels.traffic.size

  if wheels <= 0 { return 0 }
  (wheel, target) = (wheels - 1, verdicts.rails.target)
  shape = if is_reshaped[wheel] { verdicts.wheels.target } else { wheel }
  rail_gained(verdicts, is_reshaped, rail, wheel) + relief(
    verdicts.wheels.traffic[wheel],
    verdicts.is_bad(shape, rail),
    verdicts.is_bad(shape, target),
  )
}

proof fn saved_is_gain_by_traffic(
  verdicts: Verdicts,
  done: Each<Bool>,
  repair: Repair,
  count: Int,
) {
  require done.wheels.size == verdicts.wheels.traffic.size,
    done.rails.size == verdicts.rails.traffic.size
  require repair.index < done.of(repair.part).size,
    0 <= count <= done.of(opposite(repair.part)).size
  claim saved(verdicts, done, repair, count) == match repair.part {
    :wheel => wheel_gained(verdicts, done.rails, repair.index, count)
      * verdicts.wheels.traffic[repair.index]
    :rail =>
      rail_gained(verdicts, done.wheels, repair.index, count) * verdicts.rails.traffic[repair.index]
  }

  if count > 0 { saved_is_gain_by_traffic(verdicts, done, repair, count - 1) }
}

spec fn is_next(verdicts: Verdicts, done: Each<Bool>, steps: [Step], repair: Repair) -> Bool {
  records(verdicts, done, steps)
    and repair.index < done.of(repair.part).size
    and not is_repaired(steps, repair.part, repair.index)
}

// A repair changes one row or one column of pairings, so adding up that line gives its saving.
proof fn saving_is_exact(verdicts: Verdicts, done: Each<Bool>, steps: [Step], step: Step) {
  require is_next(verdicts, done, steps, step.repair)
  claim bad_traffic(verdicts, steps) - bad_traffic(verdicts, steps + [step])
    == saved(verdicts, done, step.repair, done.of(opposite(step.repair.part)).size)

  rows_change(verdicts, done, steps, step, done.wheels.size)
}

proof fn rows_change(verdicts: Verdicts, done: Each<Bool>, steps: [Step], step: Step, wheels: Int) {
  require is_next(verdicts, done, steps, step.repair), 0 <= wheels <= done.wheels.size
  claim rows_total(verdicts, steps, wheels) - rows_total(verdicts, steps + [step], wheels)
    == match step.repair.part {
      :wheel => if step.repair.index < wheels {
        saved(verdicts, done, step.repair, done.rails.size)
      } else {
        0
      }
      :rail => saved(verdicts, done, step.repair, wheels)
    }

  if wheels > 0 {
    rows_change(verdicts, done, steps, step, wheels - 1)
    row_change(verdicts, done, steps, step, wheels - 1, done.rails.size)
  }
}

proof fn row_change(
  verdicts: Verdicts,
  done: Each<Bool>,
  steps: [Step],
  step: Step,
  wheel: Int,
  rails: Int,
) {
  require is_next(verdicts, done, steps, step.repair)
  require 0 <= wheel < done.wheels.size, 0 <= rails <= done.rails.size
  claim row_total(verdicts, steps, wheel, rails) - row_total(verdicts, steps + [step], wheel, rails)
    == match step.repair.part {
      :wheel => if step.repair.index == wheel {
        saved(verdicts, done, step.repair, rails)
      } else {
        0
      }
      :rail => if step.repair.index < rails {
        saved(verdicts, done, step.repair, wheel + 1) - saved(verdicts, done, step.repair, wheel)
      } else {
        0
      }
    }

  if rails > 0 { row_change(verdicts, done, steps, step, wheel, rails - 1) }
}
