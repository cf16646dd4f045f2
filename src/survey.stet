// A survey's measured wheels and rails.
import ./lists { Listing }
import ./packed { Packed }

// A wheel or a rail that's surveyed.
pub data Member { listing: Listing, profile: Packed }

// All the wheels, or all the rails. `target` is the shape that a repair would give them.
pub data Group { members: List<Member>, target: Packed? }

// This is all that the findings and repairs are worked out from. It holds nothing about the
// profiles that were set aside, so those can't affect them.
pub data Survey { wheels: Group, rails: Group }

pub fn Group.name_of(self, index: Size) -> Str { @members[index].listing.name }

// The members' profiles, and then the target's if there is one.
pub fn Group.shapes(self) -> List<Packed> {
  var shapes = @members.map(member => member.profile)
  if @target is some(target) { shapes.push(target) }
  shapes
}
