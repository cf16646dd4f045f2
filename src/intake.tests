import random

test "wherever a wheel's two sides are lowest, it's set aside just if they differ by 10 mm" (
  seed: u32,
) {
  var rng = random.new(seed)
  (lift, inner) = (rng.below(900_000) - 450_000, rng.below(3) * 9000)
  lower_by = [-28_000, 0, 9999, 10_000, 28_000][rng.below(5)]
  (inner_at, outer_at) = (-rng.below(rng.below(9) + 1), 1 + rng.below(8))
  var points = List.filled_by(17, i => {
    at = i - 8
    depth = if at == inner_at { inner } else if at == outer_at { inner + lower_by } else { 0 }
    Point { y: at * 9000, z: lift - depth }
  })

  if rng.chance(0.5) { points.reverse() }
  span = Span { from: 0, to: 1 }
  expect (examine(points, Zone(:wheel, 5000, 99_000), span) is :complete(_)) == (lower_by < 10_000)

  // A rail may have any shape.
  expect examine(points, Zone(:rail, 5000, 99_000), span) is :complete(_)
}
