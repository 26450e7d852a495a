// Chooses the dictionaries that a lookup searches, and the communities to search each one for.
import ./as_path { AsPath, is_private }
import ./community { Community }
import ./lookup_spec { counts_along, place_along }
import ./scope { Place }
import ./source { are_in_order, Group, have_no_repeats, holds, Source }
import ./state { Asn, State }

fn place_on(path: AsPath, asn: Asn, siblings: [Int]) -> Place {
  claim match result {
    :no_path => false
    :off_path => true
    :own_hop(hop) => 1 <= hop <= path.hops.size and path.hops[hop - 1] == asn
    :sibling_hop(hop) =>
      1 <= hop <= path.hops.size and path.hops[hop - 1] != asn and siblings.has(path.hops[hop - 1])
  }

  claim every at, number in path.hops {
    if number == asn or siblings.has(number) { result.hop() is some(hop) and hop <= at + 1 }
  }

  own = path.hops.find(asn)
  if not siblings.is_empty() {
    nearer = path.hops[..own else path.hops.size]
    if nearer.find_where(number => siblings.has(number)) is some(at) { return :sibling_hop(at + 1) }
  }

  if own is some(at) { :own_hop(at + 1) } else { :off_path }
}

// Returns each dictionary that has a pattern whose first part may match.
pub fn sources(state: State, communities: Set<Community>) -> List<Source> {
  claim every source in result { source.is_current(state) and source.place is :no_path }

  claim are_in_order(result)

  // The indexes miss no dictionary that describes a community.
  claim every community in communities {
    every asn: Asn {
      if describes(state, asn, community) {
        any source in result { source.asn == asn and holds(source.groups, community) }
      }
    }
  }

  listed = communities.keys()
  var wanted = by_exact_first_part(state, listed)
  whole = Frozen.of(listed)
  ranged = state.publications.all_with_key(it => it.has_first_range, true).keys()
  spec before = wanted
  for done, asn in ranged {
    invariant every _, groups in wanted { have_no_repeats(groups) }
    invariant every other: Asn {
      every one in communities {
        if wants(before, other, one) or ranged[..done].has(other) { wants(wanted, other, one) }
      }
    }

    wanted[asn] = [whole]
  }

  prove every one in communities {
    every asn: Asn {
      if describes(state, asn, one) { wants(wanted, asn, one) }
    }
  }

  var found = wanted.map((asn, groups) => Source(state, asn, groups))
  prove found.all_distinct(source => source.asn)
  found.sort_by_int(source => source.asn)
  found
}

// Returns the communities for each dictionary that names their first parts exactly.
fn by_exact_first_part(state: State, communities: [Community]) -> Map<Asn, List<Group>> {
  claim if communities.all_distinct(one => one) {
    every _, groups in result { have_no_repeats(groups) }
  }

  claim every one in communities {
    every asn: Asn {
      if names(state, asn, one.first_part()) { wants(result, asn, one) }
    }
  }

  var wanted = Map<Asn, List<Group>>()
  grouped = communities.group_by(community => community.first_part())
  prove every first_part, alike in grouped {
    every one in alike { one.first_part() == first_part }
  }

  prove every one in communities {
    grouped.get(one.first_part()) is some(alike) and alike.has(one)
  }

  prove if communities.all_distinct(one => one) {
    every _, alike in grouped { alike.all_distinct(one => one) }
  }

  for first_part, alike in grouped {
    invariant if communities.all_distinct(one => one) {
      every _, groups in wanted { have_no_repeats(groups) }
    }

    invariant every asn: Asn {
      every one: Community {
        wants(wanted, asn, one)
          == (communities.has(one)
            and not _rest.has(one.first_part())
            and names(state, asn, one.first_part()))
      }
    }

    spec before = wanted
    group = Frozen.of(alike)
    exact = state.publications.all_with_key(it => it.first_part, first_part).keys()
    prove exact.all_distinct(asn => asn)
    prove every asn: Asn { exact.has(asn) == names(state, asn, first_part) }
    for done, asn in exact {
      invariant if communities.all_distinct(one => one) {
        every _, groups in wanted { have_no_repeats(groups) }
      }

      invariant every other: Asn {
        every one: Community {
          wants(wanted, other, one)
            == (wants(before, other, one) or (exact[..done].has(other) and alike.has(one)))
        }
      }

      prove every one in alike { not wants(wanted, asn, one) }
      wanted.get_or_insert(asn, []).push(group)
    }
  }

  wanted
}

// Returns each dictionary that counts on this path, with the communities that it counts for. It
// gets them by their AS numbers, so the others cost nothing.
pub fn sources_along(state: State, communities: Set<Community>, path: AsPath) -> List<Source> {
  claim every source in result {
    source.is_current(state)
      and source.place == place_along(state, path, source.asn)
      and every one: Community {
        if holds(source.groups, one) { counts_along(state, path, source.asn, one) }
      }
  }

  claim are_in_order(result)
  claim every community in communities {
    every asn: Asn {
      if counts_along(state, path, asn, community) and describes(state, asn, community) {
        any source in result { source.asn == asn and holds(source.groups, community) }
      }
    }
  }

  wanted = counted_by_number(state, communities.keys(), path)
  var found = List<Source>()
  for number, group in wanted {
    invariant found.all_distinct(source => source.asn)
    invariant every source in found {
      source.is_current(state)
        and source.place == place_along(state, path, source.asn)
        and not _rest.has(source.asn)
        and source.groups.size == 1
        and identical(wanted.get(source.asn), some(source.groups[0]))
    }

    invariant every asn: Asn {
      if wanted.has(asn) and not _rest.has(asn) and state.publications.row(asn) is not none {
        any source in found { source.asn == asn }
      }
    }

    asn = Asn.of(number) else continue
    publication = state.publications.get(asn) else continue
    siblings = state.counted_siblings(publication)
    found.push(Source {
      asn,
      place: place_on(path, asn, siblings),
      publication,
      siblings,
      groups: [group],
    })
  }

  found.sort_by_int(source => source.asn)
  found
}

// Returns the communities that each AS's dictionary counts for. Some of them may have none.
fn counted_by_number(state: State, communities: [Community], path: AsPath) -> Map<Int, Group> {
  claim if communities.all_distinct(one => one) {
    every _, group in result { group.all_distinct(one => one) }
  }

  claim every asn: Asn {
    every one: Community {
      if state.publications.row(asn) is not none {
        has_in(result, asn, one) == (communities.has(one) and counts_along(state, path, asn, one))
      }
    }
  }

  var wanted = Map<Int, Group>()
  grouped = communities.group_by(community => community.first_part())
  prove every first_part, alike in grouped {
    every one in alike { one.first_part() == first_part and communities.has(one) }
  }

  prove every one in communities {
    grouped.get(one.first_part()) is some(alike) and alike.has(one)
  }

  prove if communities.all_distinct(one => one) {
    every _, alike in grouped { alike.all_distinct(one => one) }
  }

  for first_part, alike in grouped {
    invariant every number: Int {
      identical(
        wanted.get(number),
        if _rest.has(number) or is_private(number) {
          none
        } else {
          grouped.get(number).map(one => Frozen.of(one))
        },
      )
    }

    if not is_private(first_part) { wanted[first_part] = Frozen.of(alike) }
  }

  listers = state.counted_listers(path.hops + grouped.keys())
  for sibling, asn in listers {
    invariant if communities.all_distinct(one => one) {
      every _, group in wanted { group.all_distinct(one => one) }
    }

    invariant every other: Asn {
      every one: Community {
        has_in(wanted, other, one)
          == (communities.has(one)
            and not is_private(one.first_part())
            and (other == one.first_part()
              or (listers.get(one.first_part()) == other and not _rest.has(one.first_part()))))
      }
    }

    if not is_private(sibling) and grouped.get(sibling) is some(alike) {
      var joined = Set.of(alike)
      if wanted.get(asn) is some(group) { joined.extend(group) }
      wanted[asn] = Frozen.of(joined.keys())
    }
  }

  whole = Frozen.of(copy communities)
  spec own = wanted
  for done, number in path.hops {
    invariant if communities.all_distinct(one => one) {
      every _, group in wanted { group.all_distinct(one => one) }
    }

    invariant every other: Asn {
      identical(
        wanted.get(other),
        if any hop in path.hops[..done] { hop == other or listers.get(hop) == other } {
          some(whole)
        } else {
          own.get(other)
        },
      )
    }

    wanted[number] = whole
    if listers.get(number) is some(asn) { wanted[asn] = whole }
  }

  wanted
}

spec fn has_in(wanted: Map<Int, Group>, number: Int, community: Community) -> Bool {
  wanted.get(number) is some(group) and group.has(community)
}

spec fn describes(state: State, asn: Asn, community: Community) -> Bool {
  state.publications.row(asn) is some(row) and row.dictionary.describes(community)
}

// Whether the dictionary has this first part in a pattern, and no range there in any.
spec fn names(state: State, asn: Asn, first_part: Int) -> Bool {
  state.publications.row(asn) is some(row)
    and (every entry in row.dictionary.entries {
      entry.pattern.first.low == entry.pattern.first.high
    })
    and any entry in row.dictionary.entries { entry.pattern.first.low == first_part }
}

spec fn wants(wanted: Map<Asn, List<Group>>, asn: Asn, community: Community) -> Bool {
  wanted.get(asn) is some(groups) and holds(groups, community)
}
