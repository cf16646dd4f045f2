import random
import ./plain

fn expect_plain_answer(wheel: Profile, rail: Profile, shift: Int, tolerance: Tolerance) {
  var touching = Cells { first: 3, words: [7, 7] }  // What it held before mustn't matter.
  contact = settle(wheel, rail, shift, tolerance, edit touching)
  expected = plain.settle(wheel, rail, shift, tolerance)
  expect contact == Contact { gap: expected.gap, cell: expected.cell }
  expect touching.count() == expected.touching.size
  expect expected.touching.all(cell => touching.has(cell))
}

fn rough(edit rng: random.Rng, first: Int, size: Int, roughness: Int) -> Profile {
  Profile {
    first,
    heights: List.filled_by(size, _ => Height(rng.below(2 * roughness + 1) - roughness)),
  }
}

test "a shift moves the wheel away from the flange side" {
  wheel = Profile { first: -2, heights: [90, 40, 50, 60, 70] }
  rail = Profile { first: -1, heights: [0, 5, 0] }
  var touching = Cells(0, 0)
  expect settle(wheel, rail, 0, 0, edit touching) == Contact { gap: 40, cell: -1 }
  expect settle(wheel, rail, 1, 0, edit touching) == Contact { gap: 35, cell: 0 }
  expect settle(wheel, rail, -1, 5, edit touching) == Contact { gap: 50, cell: -1 }
  expect touching == Cells { first: -1, words: [0b011] }
}

test "the contact is found in every lane, at every length" {
  for size in 1..=70 {
    rail = Profile { first: 0, heights: List.filled(size, 0) }
    for at in 0..size {
      wheel = Profile { first: 0, heights: List.filled_by(size, i => if i == at { 1 } else { 9 }) }
      expect_plain_answer(wheel, rail, 0, 7)
    }
  }
}

test "the largest gaps either way are exact" {
  high = Profile { first: 0, heights: List.filled(40, 1_000_000) }
  low = Profile { first: 0, heights: List.filled(40, -1_000_000) }
  expect_plain_answer(high, low, 0, each(0, 1_000_000))
  expect_plain_answer(low, high, 0, 1_000_000)
}

test "rough profiles settle as a plain calculation says" (seed: u32, tolerance: u8) {
  var rng = random.new(seed)
  roughness = [2, 300, 1_000_000][rng.below(3)]
  wheel = rough(edit rng, rng.below(99) - 50, 1 + rng.below(200), roughness)
  rail = rough(edit rng, rng.below(99) - 50, 1 + rng.below(200), roughness)

  // This is any shift at which they overlap, down to a single cell.
  shift = rail.first - (wheel.end() - 1) + rng.below(wheel.heights.size + rail.heights.size - 1)
  expect_plain_answer(wheel, rail, shift, tolerance)
}
