// Slow and obvious calculations for the tests to compare with. They call none of the program's
// code, and should stay that way.
import ./pairing { Fit }
import ./profile { Profile }

pub data Settled { gap: Int, cell: Int, touching: List<Int> }

pub fn settle(wheel: Profile, rail: Profile, shift: Int, tolerance: Int) -> Settled {
  var gaps = List<(Int, Int)>()
  for i, below in rail.heights {
    cell = rail.first + i
    if wheel.heights.get(cell - shift - wheel.first) is some(above) {
      gaps.push((Int(above) - Int(below), cell))
    }
  }

  (gap, cell) = gaps.min() else panic("the wheel is over the rail")
  Settled { gap, cell, touching: gaps.filter(g => g.0 - gap <= tolerance).map(g => g.1) }
}

pub fn fit(wheel: Profile, rail: Profile, shifts: [Int], tolerance: Int, clear: Int) -> Fit {
  settled = shifts.map(shift => settle(wheel, rail, shift, tolerance))
  var on_rail = Set<Int>(), on_wheel = Set<Int>(), jump = 0, split = 0
  for i, now in settled {
    on_rail.extend(now.touching)
    on_wheel.extend(now.touching.map(cell => cell - shifts[i]))
    for k in 1..now.touching.size {
      split = max(split, now.touching[k] - now.touching[k - 1] - 1)
    }

    if i > 0 {
      last = settled[i - 1]
      (low, high) = (min(last.cell, now.cell), max(last.cell, now.cell))
      touched = (last.touching + now.touching).filter(cell => low <= cell <= high).sorted()
      for k in 1..touched.size {
        if touched[k] - touched[k - 1] - 1 >= clear { jump = max(jump, high - low) }
      }
    }
  }

  Fit {
    rail_band: on_rail.size * 100,
    wheel_band: on_wheel.size * 100,
    jump: jump * 100,
    split: split * 100,
  }
}
