import random

const limits = Limits { band: 8000, jump: 10_000, split: 10_000 }

fn any_name(edit rng: random.Rng) -> Text {
  parts = ["W", "7", "MAR12", "true", " ", "-", ".", "é", "_", ",", "\"", "=", "+", "@", "\t", "'"]
  choices = [5, 9, parts.size][rng.below(3)]
  List.filled_by([1, 2, 3, 14][rng.below(4)], _ => parts[rng.below(choices)]).join("")
}

fn any_traffic(edit rng: random.Rng) -> Traffic {
  if rng.chance(0.1) { Traffic.max_value() } else { Traffic(rng.below(1 << rng.below(33))) }
}

test "rows are just what the CSV writer makes of them" (seed: u32) {
  var rng = random.new(seed)
  rails = List.filled_by(1 + rng.below(40), _ => {
    Listing { name: any_name(edit rng), traffic: any_traffic(edit rng) }
  })

  widths = rails.map(_ => {
    [a, b, c, d] = List.filled_by(4, _ => u16(rng.below(121))) else panic("there are four")
    Widths { rail_band: a, wheel_band: b, jump: c, split: d }
  })

  (name, traffic) = (any_name(edit rng), any_traffic(edit rng))
  var text = copy "before\n".bytes, expected = "before\n"
  RowWriter(rails, limits, 120).add_rows(name, traffic, widths, edit text)
  for r, rail in rails {
    expected += plain_row(name, rail.name, u64(traffic) * rail.traffic, widths[r].fit(), limits)
  }

  expect text.utf8_lossy() == expected
}

test "ordinary names take the quick way" {
  expect name_cell(each("W01", "0042", "WG-17 axle 2.L", "Überweg_3")) is not none
}

fn expect_digits(traffic: u64) {
  var row = [u8(0); 32]
  end = put_traffic(edit row, 1, traffic)
  expect row[1..end].utf8_lossy() == "{traffic},"
}

test "traffic is written in full" (traffic: u64) { expect_digits(traffic) }

test "so is every group of four digits, and each power of ten" {
  for n in 0..10_000 { expect_digits(u64(n * 10_001)) }
  for power in 0..20 {
    expect_digits(u64(10).pow(power))
    expect_digits(u64(10).pow(power) - 1)
  }
}
