import random
import ./outline { Part }

test "wherever a wheel's two sides are lowest, it's the wrong way round just if they differ by 10 mm" (
  seed: u32,
) {
  var rng = random.new(seed)
  (lift, inner) = (rng.below(900_000) - 450_000, rng.below(3) * 9000)
  lower_by = [-28_000, 0, 9999, 10_000, 28_000][rng.below(5)]
  (inner_at, outer_at) = (-rng.below(rng.below(9) + 1), 1 + rng.below(8))
  var points = List.filled_by(17, i => {
    at = i - 8
    depth = if at == inner_at { inner } else if at == outer_at { inner + lower_by } else { 0 }
    Point { y: at * 9000, z: lift - depth }
  })

  if rng.chance(0.5) { points.reverse() }

  // From the fifth point out, they're beyond both zones.
  hangs_beside_zone = inner_at <= -5 and outer_at >= 5 and inner + lower_by >= 10_000
  expect refusal(:wheel, points)
    == if lower_by >= 10_000 { :wrong_side } else if hangs_beside_zone { :only_back } else { none }

  // A rail has no wrong way round.
  rises_beside_zone = outer_at >= 5 and lower_by < 0 and inner < 10_000
  expect refusal(:rail, points) == if rises_beside_zone { :only_back } else { none }
}

fn refusal(part: Part, points: [Point]) -> Reason? {
  :refused(reason) =
    examine(points, Zone(part, 5000, 99_000), Span { from: 0, to: 1 }) else return none

  reason
}

test "an outline with no point in its zone isn't taken for a back" {
  points = [Point { y: -45_000, z: 0 }, Point { y: 45_000, z: 0 }]
  expect refusal(each(Part.all), points) is none
}
