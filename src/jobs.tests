import ./lists { Listing, Spare }
import ./packed { Packed }
import ./profile { Height }

const level = Profile { first: 0, heights: [0, 0] }

// As a wheel or as a rail, it takes `cut` to make it level.
fn worn(cut: Int, spare: Spare? = none, take axle: Text? = none, is_due: Bool = false) -> Member {
  profile = Packed(Profile { first: 0, heights: [0, Height(cut)] })
  Member { listing: Listing { name: "", traffic: 1, spare, axle, is_due }, profile }
}

fn jobs_of(part: Part, members: [Member], costs: Costs = Costs {}) -> List<Job> {
  list(Zone(part, 5000, 2000), members, level, costs)
}

test "mates are turned in one job, at the earlier one's place and to the deeper cut" {
  wheels = [
    worn(1, axle: "A"),
    worn(2),
    worn(9, axle: "B"),
    worn(4, axle: "alone"),
    worn(5, axle: "B"),
    worn(6),
    worn(7, axle: "A"),
  ]
  expect jobs_of(:wheel, wheels, Costs { turn_cost: 30 })
      .map(job => (job.index, job.mate, job.cut, job.cost))
    == [(0, 6, 7, 30), (1, none, 2, 30), (2, 4, 9, 30), (3, none, 4, 30), (5, none, 6, 30)]
}

test "grinding costs whole passes, and at least one" {
  rails = [worn(0), worn(1), worn(200), worn(201), worn(1001)]
  expect jobs_of(:rail, rails, Costs { pass_cost: 7 }).map(job => job.cost) == [7, 7, 7, 14, 42]

  dearest = Costs { pass_cost: 4_294_967_295, pass_depth: 0.001 }
  expect jobs_of(:rail, [worn(1_000_000)], dearest)[0].cost == 4_294_967_295_000_000
}

test "a job may use up all the spare metal, but no more" {
  members = [worn(0, 0), worn(1, 0), worn(400, 400), worn(401, 400), worn(1_000_000)]
  expect jobs_of(each(Part.all), members).map(job => job.is_too_worn)
    == [false, true, false, true, false]
}

test "a wheel that needs no cut can still be too thin for its mate's" {
  spare = each(499, 500)
  (thin, hollow) = (worn(0, spare, "A"), worn(500, none, "A"))
  expect jobs_of(:wheel, each([thin, hollow], [hollow, thin]))[0].is_too_worn == (spare == 499)
}

test "a job is due if either of its wheels is" {
  (first, second) = (each(false, true), each(false, true))
  wheels = [worn(1, axle: "A", is_due: first), worn(2), worn(3, axle: "A", is_due: second)]
  expect jobs_of(:wheel, wheels).map(job => job.is_due) == [first or second, false]
}
