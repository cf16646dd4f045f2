// Slow and obvious calculations for the tests to compare with. They call none of the program's
// code, and should stay that way.
import ./profile { Profile }

pub data Settled { gap: Int, cell: Int, touching: List<Int> }

pub fn settle(wheel: Profile, rail: Profile, shift: Int, tolerance: Int) -> Settled {
  var gaps = List<(Int, Int)>()
  for i, below in rail.heights {
    cell = rail.first + i
    if wheel.heights.get(cell - shift - wheel.first) is some(above) {
      gaps.push((Int(above) - Int(below), cell))
    }
  }

  (gap, cell) = gaps.min() else panic("the wheel is over the rail")
  Settled { gap, cell, touching: gaps.filter(g => g.0 - gap <= tolerance).map(g => g.1) }
}
