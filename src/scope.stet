// Which dictionaries a lookup asks about, and where each one is on its path.
import ./as_path { AsPath }
import ./state { Asn }

// A lookup gives a `dictionary` for `only`, or a `path` for `along`.
pub type Scope = everyone | only(Asn) | along(AsPath)

// Where a dictionary is on a lookup's path. That's the nearest hop that's one of its numbers,
// counted from 1, which is either the one that it's published under or a sibling.
pub type Place = no_path | off_path | own_hop(Size) | sibling_hop(Size)

pub fn Place.hop(self) -> Size? {
  claim every hop: Size {
    (result == hop) == (self == :own_hop(hop) or self == :sibling_hop(hop))
  }

  match self {
    :own_hop(hop) | :sibling_hop(hop) => hop
    :no_path | :off_path => none
  }
}
