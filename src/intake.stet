// Sorts the outlines that were read into those that are surveyed and those that are set aside.
import ./lists { Listing }
import ./outline { Point }
import ./packed { Packed, Span }
import ./survey { Member }
import ./zone { Stretch, Zone, has_flange_on_wrong_side, has_flange_on_wrong_side_spec }

pub type Reading = complete(Packed) | refused(Reason)

pub type Reason = incomplete(Stretch) | wrong_side | only_back | unlisted

// A target has no `listing`, and nor does a file that isn't listed.
pub data SetAside { file: Text, reason: Reason, listing: Listing? = none }

pub fn Reason.description(self) -> Text {
  match self {
    :incomplete(stretch) => stretch.description()
    :wrong_side => "flange on the wrong side"
    :only_back => "running surface not measured"
    :unlisted => "not in the list of traffic"
  }
}

// Applies zone.stet's three rules. Every profile comes in through here, as main.stet claims.
pub fn examine(points: [Point], zone: Zone, span: Span) -> Reading {
  // An outline becomes a profile just if it has no missing stretch, isn't a wheel that's the
  // wrong way round, and isn't just the back of a section.
  claim (result is :complete(_))
    == (zone.missing_stretch(points) is none
      and not (zone.part is :wheel and has_flange_on_wrong_side_spec(points))
      and not zone.holds_only_back_spec(points))

  // The first of those that applies is the reason that's given.
  claim if result is :refused(reason) {
    reason
      == if zone.missing_stretch(points) is some(stretch) {
        :incomplete(stretch)
      } else if zone.part is :wheel and has_flange_on_wrong_side_spec(points) {
        :wrong_side
      } else {
        :only_back
      }
  }

  claim if result is :complete(kept) {
    every cell in span.from..span.to { kept.cells.follows(zone.part, points, cell) }
  }

  if zone.missing_stretch(points) is some(stretch) { return :refused(:incomplete(stretch)) }
  if zone.part is :wheel and has_flange_on_wrong_side(points) { return :refused(:wrong_side) }
  if zone.holds_only_back(points) { return :refused(:only_back) }
  :complete(packed.resample(zone.part, points, span))
}

// One line of a list, and what was found in its file.
pub data Entry { listing: Listing, file: Text, reading: Reading }

// Returns the complete entries, and adds the others to `set_aside`.
pub fn sort_out(take entries: List<Entry>, edit set_aside: List<SetAside>) -> List<Member> {
  // Each complete one is kept, in order, with all that its line says. Each other one is named.
  claim identical(result, entries.flat_map(entry => as_member(entry)))
  claim set_aside == old set_aside + entries.flat_map(entry => as_set_aside(entry))

  var members = List<Member>()
  for entry in take entries {
    Entry { listing, file, reading } = take entry
    match take reading {
      :complete(profile) => members.push(Member { listing, profile })
      :refused(reason) => set_aside.push(SetAside { file, reason, listing })
    }
  }

  members
}

spec fn as_member(entry: Entry) -> [Member] {
  :complete(profile) = entry.reading else return []
  [Member { listing: entry.listing, profile }]
}

spec fn as_set_aside(entry: Entry) -> [SetAside] {
  :refused(reason) = entry.reading else return []
  [SetAside { file: entry.file, reason, listing: entry.listing }]
}

// Wherever it's listed, and with whatever traffic, a refused profile leaves the members just as
// they'd be without it.
pub proof fn a_set_aside_profile_has_no_effect(before: [Entry], entry: Entry, after: [Entry]) {
  require entry.reading is :refused(_)
  claim identical(
    (before + [entry] + after).flat_map(each => as_member(each)),
    (before + after).flat_map(each => as_member(each)),
  )
}
