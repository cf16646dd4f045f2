import random
import ./profile { Height }
import ./shapes

fn level_rail(first: Int, size: Size, height: Height) -> Profile {
  Profile { first, heights: List.filled(size, height) }
}

test "a rail that's too wide is left loose, unless the rest of it is far below its head" {
  footed = Profile {
    first: -700,
    heights: List.filled_by(1401, i => if (i - 700).abs() <= 12 { 5 } else { -170_000 }),
  }

  rack = shapes.rack_of([level_rail(-700, 1401, 0), footed, level_rail(-3, 20, 7)])
  expect (rack.loose, rack.bundles.map(bundle => bundle.rails)) == ([0], [[1, 2]])
  expect (rack.first, rack.blocks()) == (-12, 3)
  expect shapes.rack_of([level_rail(600, 41, 0)]).bundles.is_empty()
}

test "a bundle has each rail's shape, within its bounds" (seed: u32) {
  var rng = random.new(seed)
  rails = List.filled_by(1 + rng.below(70), _ => {
    (roughness, base) = ([9, 400, 40_000][rng.below(3)], rng.below(9000))
    heights = List.filled_by(1 + rng.below(20), _ => Height(base - rng.below(roughness)))
    Profile { first: rng.below(9) - 9, heights }
  })

  rack = shapes.rack_of(rails)
  expect rack.bundles.flat_map(bundle => bundle.rails).sorted()
    == List.filled_by(rails.size, i => i)
  for bundle in rack.bundles {
    for k, index in bundle.rails {
      var levels = Set<Int>()
      for cell, row in bundle.depths {
        (least, most) = (bundle.least[cell / block_cells], bundle.most[cell / block_cells])
        leveled = row[k] - rack.slopes[cell]
        expect least <= leveled <= most and bundle.excess[cell][k] == min(leveled - least, 255)
        if row[k] < far + max_slope {
          rail = rails[index]
          levels.add(rail.heights[rack.first + cell - rail.first] + Int(row[k]))
        }
      }

      expect levels.size <= 1
    }
  }
}
