// What a lookup's right answer is. It's worded in terms of the saved entries alone, and not of how
// they're searched. Keep it apart from the code that it checks, or one slip would change both.
import ./as_path { AsPath }
import ./community { Community }
import ./dictionary { Entry }
import ./lookup_reply { Hop, Publisher, Result }
import ./scope { Place, Scope }
import ./state { Asn, Publication, State }

part lookup_guarantees

// Whether this is the result that a community has to get.
pub spec fn is_right(shown: Result, state: State, scope: Scope, community: Community) -> Bool {
  shown.community == community.text() and match shown.status {
    :unreadable => false
    :unknown => shown == (Result { text: shown.text, status: :unknown, community: shown.community })
      and every asn: Asn { not is_candidate(state, scope, asn, community) }
    :known => shown.entry is some(entry)
      and shown.published_by is some(by)
      and shown.also_described_by is some(others)
      and shown.also_described_count is some(count)
      and wins(entry, by, state, scope, community, without: none)
      and (any all: List<Asn> {
        is_summed_up(all, others, count) and every asn: Asn {
          all.has(asn) == (asn != by.asn and is_candidate(state, scope, asn, community))
        }
      })
      and match shown.runner_up {
        none => scope is not :along(_) or every asn: Asn {
          asn == by.asn or not is_candidate(state, scope, asn, community)
        }
        some(next) => scope is :along(_)
          and wins(next.entry, next.published_by, state, scope, community, without: by.asn)
      }
  }
}

// Whether the entry is its publisher's, and beats all that match in the dictionaries that count.
// That of the AS `without` is left out.
pub spec fn wins(
  entry: Entry,
  by: Publisher,
  state: State,
  scope: Scope,
  community: Community,
  without: Asn?,
) -> Bool {
  without != by.asn
    and in_scope(state, scope, by.asn, community) is some(row)
    and (by.operator, by.version, by.hop)
      == (row.operator, row.version, place_of(state, scope, by.asn).hop())
    and row.dictionary.entries.has(entry)
    and entry.pattern.matches(community)
    and every asn: Asn {
      if without != asn and in_scope(state, scope, asn, community) is some(other) {
        every rival in other.dictionary.entries {
          if rival.pattern.matches(community) {
            beats(state, scope, community, (by.asn, row, entry), (asn, other, rival))
          }
        }
      }
    }
}

// Within a dictionary the narrower entry wins outright. Between two, the value's own AS comes
// first, then one for which it counts as a sibling, and then the narrower entry. A tie goes to the
// nearer hop, and at one hop to that number's own dictionary, or with no path to the lower AS.
pub spec fn beats(
  state: State,
  scope: Scope,
  community: Community,
  ours: (Asn, Publication, Entry),
  theirs: (Asn, Publication, Entry),
) -> Bool {
  ((asn, row, entry), (rival_asn, rival_row, rival)) = (ours, theirs)
  (coverage, rival_coverage) = (entry.pattern.coverage(), rival.pattern.coverage())
  if asn == rival_asn { return rival == entry or coverage < rival_coverage }
  if rival_asn == community.first_part() { return false }
  if asn == community.first_part() { return true }
  if state.is_counted_sibling(rival_row, community.first_part()) { return false }
  if state.is_counted_sibling(row, community.first_part()) { return true }
  if coverage != rival_coverage { return coverage < rival_coverage }
  :along(path) = scope else return asn < rival_asn
  place_of(state, scope, asn).hop() is some(hop)
    and place_of(state, scope, rival_asn).hop() is some(rival_hop)
    and (hop < rival_hop or (hop == rival_hop and path.hops.get(hop - 1) == asn))
}

// Whether `all` is in rising order, `listed` is its first ten, and `count` is its size.
pub spec fn is_summed_up(all: [Asn], listed: [Asn], count: Int) -> Bool {
  count == all.size
    and listed.size == min(all.size, 10)
    and (every at, asn in listed { asn == all[at] })
    and every later in 0..all.size {
      every earlier in 0..later { all[earlier] < all[later] }
    }
}

// Whether this AS's dictionary both counts for the community and describes it.
pub spec fn is_candidate(state: State, scope: Scope, asn: Asn, community: Community) -> Bool {
  in_scope(state, scope, asn, community) is some(row) and row.dictionary.describes(community)
}

// This AS's dictionary, if it has one that counts for the community.
spec fn in_scope(state: State, scope: Scope, asn: Asn, community: Community) -> Publication? {
  if counts(state, scope, asn, community) { state.publications.row(asn) } else { none }
}

pub spec fn counts(state: State, scope: Scope, asn: Asn, community: Community) -> Bool {
  match scope {
    :everyone => true
    :only(chosen) => asn == chosen
    :along(path) => counts_along(state, path, asn, community)
  }
}

// Whether this AS's dictionary may decode the community on a route with this path.
pub spec fn counts_along(state: State, path: AsPath, asn: Asn, community: Community) -> Bool {
  first = community.first_part()
  (any number in path.hops { state.serves(asn, number) })
    or (state.serves(asn, first)
      and not (64_512 <= first <= 65_534 or 4_200_000_000 <= first <= 4_294_967_294))
}

pub spec fn place_of(state: State, scope: Scope, asn: Asn) -> Place {
  if scope is :along(path) { place_along(state, path, asn) } else { :no_path }
}

// This AS's dictionary is at the nearest hop that it serves.
pub spec fn place_along(state: State, path: AsPath, asn: Asn) -> Place {
  at = path.hops.find_where(number => state.serves(asn, number)) else return :off_path
  if path.hops[at] == asn { :own_hop(at + 1) } else { :sibling_hop(at + 1) }
}

// Whether these are the hops in order, each with its own dictionary or else the one that lists it,
// or none if there's no path.
pub spec fn is_path_of(shown: List<Hop>?, state: State, scope: Scope) -> Bool {
  :along(path) = scope else return shown is none
  shown is some(hops) and hops.size == path.hops.size and every at, hop in hops {
    hop.asn == path.hops[at]
      and if Asn.of(hop.asn) is some(asn) and state.publications.row(asn) is some(row) {
        hop.operator == row.operator and hop.version == row.version and hop.sibling_of is none
      } else {
        (any asn: Asn {
          state.publications.row(asn) is some(row)
            and row.lists(hop.asn)
            and hop.operator == row.operator
            and hop.version == row.version
            and hop.sibling_of == asn
        })
          or (hop.operator is none
            and hop.version is none
            and hop.sibling_of is none
            and every asn: Asn { not state.serves(asn, hop.asn) })
      }
  }
}
