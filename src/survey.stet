// A survey's measured wheels and rails, and the list files that give their traffic.
import ./outline { BadLine }
import ./packed { Packed }

// Any whole number that's in proportion to use, such as trips in a year.
pub type Traffic = u32

pub data Listing { name: Text, traffic: Traffic }
pub data Member { name: Text, traffic: Traffic, profile: Packed }

// All the wheels, or all the rails. `target` is the shape that a repair would give them.
pub data Group { members: List<Member>, target: Packed? }

// This is all that the findings and repairs are worked out from. It holds nothing about the
// profiles that were set aside, so those can't affect them.
pub data Survey { wheels: Group, rails: Group }

// The members' profiles, and then the target's if there is one.
pub fn Group.shapes(self) -> List<Packed> {
  var shapes = @members.map(member => member.profile)
  if @target is some(target) { shapes.push(target) }
  shapes
}

// Reads CSV with the columns name and traffic.
pub fn parse_list(text: Str) -> List<Listing> {
  var listings = List<Listing>(), names = Set<Text>()
  outline.each_row(text, "name", "traffic", (line, name, figure) => {
    if name.is_empty() or name.contains("/") {
      fail BadLine { line, problem: "a name can't be empty or contain a slash" }
    }

    if names.has(name) { fail BadLine { line, problem: "{name} is listed twice" } }
    traffic = parse_traffic(figure) else fail BadLine {
      line,
      problem: "\"{figure}\" isn't a whole number from 0 to {Traffic.max_value()}",
    }

    names.add(name)
    listings.push(Listing { name, traffic })
  })

  listings
}

fn parse_traffic(text: Str) -> Traffic? { Traffic.of(try text.to_int()) }

test "a list gives each name its traffic" {
  expect parse_list("traffic,name\n0, a b\n4294967295,c\n")
    == [Listing { name: "a b", traffic: 0 }, Listing { name: "c", traffic: 4_294_967_295 }]
}

test "a bad name or figure is refused" {
  row = each("a,2", ",2", "../b,2", "b,-1", "b,1.5", "b,4294967296", "b,")
  expect parse_list("name,traffic\na,1\n{row}\n") fails BadLine { line: 3, .. }
}
