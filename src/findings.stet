// Tries every wheel on every rail, and sums up what was found.
import parallel
import ./fitter { Fitter }
import ./pairing { Faults }
import ./profile { Profile }
import ./rack { Rack }
import ./repairs { Side, Verdicts }
import ./settings { Settings }
import ./survey { Group, Survey }

// faults[w][r] is for wheel w on rail r. A supplied target comes after the members of its group,
// with no traffic.
pub type Findings { survey: read Survey, faults: List<List<Faults>> }

pub data Pairing { wheel: Size, rail: Size, traffic: i128 }

// How many measured pairings are of some kind, their traffic, and the few that have the most.
pub data Tally { count: Int = 0, traffic: i128 = 0, busiest: List<Pairing> = [] }

const busiest_shown = 5
const wheels_per_job = 32

pub fn Findings.new(survey: Survey, settings: Settings) -> Findings {
  (sweep, limits) = (settings.sweep(), settings.limits())
  rails = shapes(survey.rails)
  (wheels, rack) = (shapes(survey.wheels), Rack(rails))
  faults = parallel
    .map(wheels.chunks(wheels_per_job).list(), job => {
      var fitter = Fitter(rack, sweep), bits = List.filled(rails.size, u8(0))
      job.map(wheel => {
        fitter.judge(wheel, rack, rails, limits, edit bits)
        bits.map(each => Faults.from_bits(each))
      })
    })
    .flatten()

  Findings { survey, faults }
}

fn shapes(group: Group) -> List<Profile> {
  var profiles = group.members.map(member => member.profile)
  if group.target is some(target) { profiles.push(target) }
  profiles
}

pub fn Findings.tally(self, counts: fn(Faults) -> Bool) -> Tally {
  var tally = Tally {}
  for w, wheel in @survey.wheels.members {
    for r, rail in @survey.rails.members {
      if counts(@faults[w][r]) {
        tally.add(Pairing { wheel: w, rail: r, traffic: i128(wheel.traffic) * rail.traffic })
      }
    }
  }

  tally
}

fn Tally.add(edit self, pairing: Pairing) {
  @count += 1
  @traffic += pairing.traffic
  place = @busiest.count(other => other.traffic >= pairing.traffic)
  if place < busiest_shown {
    @busiest.insert(place, pairing)
    @busiest.truncate(busiest_shown)
  }
}

pub fn Findings.verdicts(self) -> Verdicts {
  bad = @faults.map(row => row.map(faults => faults.is_bad()))
  (wheels, rails) = (@survey.wheels, @survey.rails)
  Verdicts {
    wheels: side(wheels, rails, (wheel, rail) => bad[wheel][rail]),
    rails: side(rails, wheels, (rail, wheel) => bad[wheel][rail]),
    bad,
  }
}

// If no target was supplied, the member that meets the least bad traffic stands in for it.
fn side(group: Group, opposite: Group, is_bad: fn(Int, Int) -> Bool) -> Side {
  traffic = group.members.map(member => member.traffic)
  if group.target is not none { return Side { traffic: traffic + [0], target: traffic.size } }

  var met = List.filled(traffic.size, 0)
  for own in 0..met.size {
    for other, member in opposite.members {
      if is_bad(own, other) { met[own] += member.traffic }
    }
  }

  Side { traffic, target: met.find_min_by(amount => amount) else panic("a group has members") }
}
