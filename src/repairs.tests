import random

// Each row is a wheel, with an x for each rail that it fits badly. The targets come last.
fn verdicts_of(wheels: List<u32>, rails: List<u32>, rows: [Str]) -> Verdicts {
  verdicts_from(
    Side { traffic: wheels, target: wheels.size - 1 },
    Side { traffic: rails, target: rails.size - 1 },
    rows.map(row => row.bytes.map(mark => mark == 'x')),
  )
}

fn verdicts_from(take wheels: Side, take rails: Side, rows: [List<Bool>]) -> Verdicts {
  var bad = List.filled(rails.traffic.size.ceil_div(64), List.filled(rows.size, u64(0)))
  for w, row in rows {
    for r, is_bad in row {
      if is_bad { bad[r / 64][w] |= u64(1) << (r % 64) }
    }
  }

  Verdicts { wheels, rails, bad }
}

fn step(part: Part, index: Size, saving: i128) -> Step {
  Step { repair: Repair { part, index }, saving }
}

test "a pairing that one repair cures isn't counted again for another" {
  verdicts = verdicts_of([10, 3, 0], [5, 2, 0], ["xx.", ".x.", "..."])
  expect rank(verdicts) == [step(:wheel, 0, 70), step(:wheel, 1, 6)]
}

test "traffic decides, and not the number of bad pairings" {
  verdicts = verdicts_of([1, 50, 0], [1, 1, 1, 0], ["xxxx", "x..x", "...."])
  expect rank(verdicts) == [step(:wheel, 1, 50), step(:wheel, 0, 3)]
}

test "a repair that only moves the trouble, or has no traffic, isn't recommended" {
  expect rank(verdicts_of([4, 0], [5, 5, 0], ["x.x", ".xx"])) == []
  expect rank(verdicts_of([0, 0], [5, 0], ["x.", ".."])) == []
}

test "a repair that would do no good by itself isn't recommended" {
  // Once the rail is ground, reshaping the second wheel would help too, but not before.
  expect rank(verdicts_of([9, 1, 0], [1, 0], ["x.", "xx", "x."])) == [step(:rail, 0, 9)]
}

test "the heaviest traffic doesn't overflow" {
  most = u32.max_value()
  expect rank(verdicts_of([most, 0], [most, most, 0], ["xx.", "..."]))
    == [step(:wheel, 0, 2 * i128(most) * most)]
}

fn recount(verdicts: Verdicts, repairs: [Repair]) -> i128 {
  var total: i128 = 0
  for w, wheel_traffic in verdicts.wheels.traffic {
    for r, rail_traffic in verdicts.rails.traffic {
      row = if repairs.has(Repair { part: :wheel, index: w }) { verdicts.wheels.target } else { w }
      column = if repairs.has(Repair { part: :rail, index: r }) { verdicts.rails.target } else { r }
      if verdicts.is_bad(row, column) { total += i128(wheel_traffic) * rail_traffic }
    }
  }

  total
}

// Tries every repair at every step, and counts everything again each time.
fn plain_rank(verdicts: Verdicts) -> List<Step> {
  helpful = (
    List.filled_by(verdicts.wheels.traffic.size, index => Repair { part: :wheel, index })
      + List.filled_by(verdicts.rails.traffic.size, index => Repair { part: :rail, index })
  ).filter(repair => recount(verdicts, [repair]) < recount(verdicts, []))
  var steps = List<Step>()
  loop {
    done = steps.map(each => each.repair)
    best = helpful.min_by(repair => recount(verdicts, done + [repair])) else return steps
    saving = recount(verdicts, done) - recount(verdicts, done + [best])
    if saving <= 0 { return steps }
    steps.push(Step { repair: best, saving })
  }
}

fn random_side(edit rng: random.Rng) -> Side {
  (size, unit) = (1 + rng.below(7), [1, 1, 1_000_000_000][rng.below(3)])
  Side { traffic: List.filled_by(size, _ => u32(rng.below(5) * unit)), target: rng.below(size) }
}

test "the ranking is the one that recounting everything gives" (seed: u32) {
  var rng = random.new(seed)
  (wheels, rails) = (random_side(edit rng), random_side(edit rng))
  bad = wheels.traffic.map(_ => rails.traffic.map(_ => rng.chance(0.4)))
  verdicts = verdicts_from(wheels, rails, bad)
  expect rank(verdicts) == plain_rank(verdicts)
}

// Only a few have any traffic, which keeps the plain ranking short.
fn long_side(edit rng: random.Rng, size: Size) -> Side {
  var traffic = List.filled(size, u32(0))
  for _ in 0..5 { traffic[rng.below(size)] = u32(1 + rng.below(3)) }
  traffic[size - 1] = 2
  Side { traffic, target: rng.below(size) }
}

test "so is a ranking of more than one stripe" (seed: u32, has_many_rails: Bool) {
  var rng = random.new(seed)
  (many, few) = (long_side(edit rng, 64 + rng.below(70)), random_side(edit rng))
  (wheels, rails) = if has_many_rails { (few, many) } else { (many, few) }
  bad = wheels.traffic.map(_ => rails.traffic.map(_ => rng.chance(0.4)))
  verdicts = verdicts_from(wheels, rails, bad)
  expect rank(verdicts) == plain_rank(verdicts)
}
