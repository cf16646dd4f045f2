// Made-up wheels and rails, for comparing the code that takes 64 rails at once with the plain one.
import random
import ./packed { Packed }
import ./pairing { Sweep }
import ./patch { Patch }
import ./profile { Height, Profile }
import ./rack { Rack }

pub data Scene { wheel: Profile, rails: List<Profile>, sweep: Sweep }

pub fn rack_of(rails: [Profile]) -> Rack { Rack(rails.map(rail => Packed(rail))) }

// The rails vary from nearly the same to wildly different, so that the gaps fall on both sides of
// what fits a byte, and of what fits 16 bits.
pub fn scene(seed: u32, most_rails: Size) -> Scene {
  var rng = random.new(seed)
  (noise, variety) = ([1, 20, 90, 300][rng.below(4)], [1, 1, 30, 200, 3000, 40_000][rng.below(6)])
  tolerance = [0, 9, 50, 50, 150 + rng.below(120), 2000, 40_000][rng.below(7)]
  steps = [0, 1, 2, 3, 17][rng.below(5)]
  sweep = Sweep {
    steps,
    stride: if steps > 3 { 1 } else { [1, 3, 5, 10][rng.below(4)] },
    tolerance,
    clear: u16([1, 1, 2, 4, 9, 11, 20, 35][rng.below(8)]),
  }

  reach = if steps <= 1 and rng.chance(0.3) { 150 } else { 5 + rng.below(25) }

  crown = rng.below(40) * 30 / reach
  var rails = List.filled_by(1 + rng.below(most_rails), _ => {
    bumpy(edit rng, reach, -crown, rng.below(variety), noise)
  })

  wheel_reach = max(reach + sweep.reach() - rng.below(4), sweep.reach() + 1)
  var wheel = bumpy(edit rng, wheel_reach, -rng.below(crown + 9), rng.below(variety + 60), noise)
  if rng.chance(0.25) {
    // A flange comes down about as far as the ledges, which are mostly too deep for the rack.
    depth = 30_900 + rng.below(3000)
    for edit rail in rails { add_ledges(edit rail, depth + rng.below(200)) }
    add_ledges(edit wheel, depth - 500 + rng.below(1000))
  }

  Scene { wheel, rails, sweep }
}

fn add_ledges(edit shape: Profile, depth: Int) {
  ledge = List.filled(20, Height(shape.heights[shape.heights.size / 2] - depth))
  shape = Profile { first: shape.first - ledge.size, heights: ledge + shape.heights + ledge }
}

// A parabola with a ripple and noise on it, at a height of its own.
fn bumpy(edit rng: random.Rng, reach: Int, curve: Int, ripple: Int, noise: Int) -> Profile {
  (first, base, period) = (rng.below(3) - reach, rng.below(99_000), 3 + rng.below(40))
  heights = List.filled_by(reach - rng.below(3) - first + 1, i => {
    cell = first + i
    wave = (i % (2 * period) - period).abs() * ripple / period
    Height(base + curve * cell * cell / 100 + wave + rng.below(noise))
  })

  Profile { first, heights }
}

// The cells of one lane of a patch, numbered from `first`.
pub fn cells_in(patch: Patch, lane: Int, first: Int = 0) -> List<Int> {
  var cells = List<Int>()
  for cell in patch.from * 5..patch.to * 5 {
    if ((patch.groups[cell / 5][lane] >> (cell % 5)) & 1) == 1 { cells.push(first + cell) }
  }

  cells
}
