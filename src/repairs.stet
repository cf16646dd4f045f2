// Ranks the wheels to reshape and the rails to grind.
//
// A pairing weighs its wheel's traffic times its rail's, and the *bad traffic* is the weight of all
// the bad pairings. A repair gives a wheel or a rail the shape of its side's target.
part repairs_proof

import ./outline { Part }

// The traffic of each wheel or of each rail, and the position of the one that's the target.
pub data Side { traffic: List<u32>, target: Size } where target < traffic.size

// bad[w][r] says whether wheel w fits rail r badly.
pub data Verdicts { wheels: Side, rails: Side, bad: List<List<Bool>> }
  where bad.size == wheels.traffic.size and every row in bad { row.size == rails.traffic.size }

pub data Repair { part: Part, index: Size }

// `saving` is the bad traffic that the repair removes, once those ranked above it are done.
pub data Step { repair: Repair, saving: i128 }

// A value for each wheel and for each rail.
data Each<T> { wheels: List<T>, rails: List<T> }

// Takes the repair that saves the most, again and again, until none saves anything. A repair also
// has to help by itself, so that it does good even if those above it are put off.
pub fn rank(verdicts: Verdicts) -> List<Step> {
  // Each repair lowers the bad traffic by just its saving, after those above it.
  claim every i in 0..result.size {
    result[i].saving > 0
      and bad_traffic(verdicts, result[..i + 1])
        == bad_traffic(verdicts, result[..i]) - result[i].saving
  }

  // It would also lower the bad traffic if it were the only one done.
  claim every step in result { bad_traffic(verdicts, [step]) < bad_traffic(verdicts, []) }

  nothing_done = verdicts.for_each(_ => false)
  alone = verdicts.for_each(repair => verdicts.saving(nothing_done, repair))
  var done = copy nothing_done, savings = copy alone, steps = List<Step>()
  while best_repair(savings, alone) is some(repair) {
    invariant records(verdicts, done, steps)

    // The running savings only choose the repair. What's recommended is worked out afresh.
    saving = verdicts.saving(done, repair)
    if saving <= 0 or verdicts.saving(nothing_done, repair) <= 0 {
      panic("the running savings are wrong")
    }

    step = Step { repair, saving }
    proof saving_is_exact(verdicts, done, steps, step)
    proof saving_is_exact(verdicts, nothing_done, [], step)
    steps.push(step)
    verdicts.update_savings(edit savings, done, repair)
    done.set(repair, true)
  }

  steps
}

// On a tie, wheels come before rails, and then it's the order of their lists.
fn best_repair(savings: Each<i128>, alone: Each<i128>) -> Repair? {
  var best: Repair? = none, most: i128 = 0
  for part in Part.all {
    for index, saving in savings.of(part) {
      if saving > most and alone.of(part)[index] > 0 {
        (best, most) = (Repair { part, index }, saving)
      }
    }
  }

  best
}

// Returns the bad traffic that a repair would remove now, which is negative if it would do harm.
fn Verdicts.saving(self, done: Each<Bool>, repair: Repair) -> i128 {
  require repair.index < done.of(repair.part).size
  require done.wheels.size == @wheels.traffic.size, done.rails.size == @rails.traffic.size
  claim result
    == if done.of(repair.part)[repair.index] {
      0
    } else {
      saved(self, done, repair, done.of(opposite(repair.part)).size)
    }

  var total: i128 = 0
  if done.of(repair.part)[repair.index] { return total }
  for other, is_done in done.of(opposite(repair.part)) {
    total += @saving_with(repair, other, is_done)
  }

  total
}

// The part of a repair's saving that's from its pairing with `other`, on the opposite side.
fn Verdicts.saving_with(self, repair: Repair, other: Size, is_other_done: Bool) -> i128 {
  match repair.part {
    :wheel => {
      @cost(repair.index, false, other, is_other_done)
        - @cost(repair.index, true, other, is_other_done)
    }
    :rail => {
      @cost(other, is_other_done, repair.index, false)
        - @cost(other, is_other_done, repair.index, true)
    }
  }
}

// A pairing's weight if it's bad, and otherwise 0.
fn Verdicts.cost(self, wheel: Size, is_reshaped: Bool, rail: Size, is_ground: Bool) -> i128 {
  row = if is_reshaped { @wheels.target } else { wheel }
  column = if is_ground { @rails.target } else { rail }
  if @bad[row][column] { i128(@wheels.traffic[wheel]) * @rails.traffic[rail] } else { 0 }
}

// A repair changes one pairing of each on the opposite side, and none of the others on its own.
fn Verdicts.update_savings(self, edit savings: Each<i128>, done: Each<Bool>, repair: Repair) {
  savings.set(repair, 0)
  part = opposite(repair.part)
  for index, is_done in done.of(part) {
    if is_done { continue }
    other = Repair { part, index }
    change = @saving_with(other, repair.index, true) - @saving_with(other, repair.index, false)
    savings.set(other, savings.of(part)[index] + change)
  }
}

fn Verdicts.for_each<T>(self, value: fn(Repair) -> T) -> Each<T> {
  Each {
    wheels: List.filled_by(@wheels.traffic.size, index => value(Repair { part: :wheel, index })),
    rails: List.filled_by(@rails.traffic.size, index => value(Repair { part: :rail, index })),
  }
}

fn Each.of<T>(self, part: Part) -> [T] {
  if part is :wheel { @wheels } else { @rails }
}

fn Each.set<T>(edit self, repair: Repair, take value: T) {
  match repair.part {
    :wheel => @wheels[repair.index] = value
    :rail => @rails[repair.index] = value
  }
}

table opposite(part: Part) -> Part {
  :wheel => :rail
  :rail  => :wheel
}
