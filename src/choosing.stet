// Chooses the dictionaries that a lookup searches, and the communities to search each one for.
import error
import ./as_path { AsPath, is_private }
import ./community { Community }
import ./lookup_spec { counts, counts_along, is_candidate, place_of }
import ./paste { Value }
import ./scope { Scope }
import ./source { are_in_order, Group, have_no_repeats, holds, Source }
import ./state { Asn, State }

pub fn sources_for(state: State, values: [Value], scope: Scope) -> List<Source> {
  claim fails == (scope is :only(asn) and state.publications.row(asn) is none)
  claim if succeeds { are_sources_for(result, state, values, scope) }

  communities = Set.of(values.filter_map(value => value.community)).keys()
  wanted = match scope {
    :everyone => wanted_by_anyone(state, communities)
    :along(path) => wanted_along(state, communities, path)
    :only(asn) => {
      if not state.publications.has(asn) { fail error.not_found() }
      Wanted.of_pairs([(asn, [Frozen.of(communities)])])
    }
  }

  prove wants_nothing_twice(wanted)
  prove every asn: Asn {
    every one: Community {
      if wants(wanted, asn, one) { counts(state, scope, asn, one) }
    }
  }

  prove every value in values {
    every asn: Asn {
      if value.community is some(one) and is_candidate(state, scope, asn, one) {
        wants(wanted, asn, one)
      }
    }
  }

  sources_in_order(state, scope, wanted)
}

// Whether these are only current dictionaries, each once and for values that it counts for, and
// miss none that describes a value.
pub spec fn are_sources_for(
  sources: [Source],
  state: State,
  values: [Value],
  scope: Scope,
) -> Bool {
  are_in_order(sources)
    and (every source in sources {
      source.is_current(state)
        and source.place == place_of(state, scope, source.asn)
        and every community: Community {
          if source.has_match(community) { counts(state, scope, source.asn, community) }
        }
    })
    and every value in values {
      every asn: Asn {
        if value.community is some(community) and is_candidate(state, scope, asn, community) {
          any source in sources { source.asn == asn and source.has_match(community) }
        }
      }
    }
}

// The communities that each chosen dictionary is to be searched for.
type Wanted = Map<Asn, List<Group>>

spec fn wants(wanted: Wanted, asn: Asn, community: Community) -> Bool {
  wanted.get(asn) is some(groups) and holds(groups, community)
}

spec fn wants_nothing_twice(wanted: Wanted) -> Bool {
  every _, groups in wanted { have_no_repeats(groups) }
}

// Chooses each dictionary that has a pattern whose first part may match.
fn wanted_by_anyone(state: State, communities: [Community]) -> Wanted {
  claim if communities.all_distinct(one => one) { wants_nothing_twice(result) }

  // The indexes miss no dictionary that describes a community.
  claim every one in communities {
    every asn: Asn {
      if is_candidate(state, :everyone, asn, one) { wants(result, asn, one) }
    }
  }

  parts = by_first_part(communities).map((first_part, alike) => Share {
    group: Frozen.of(alike),
    takers: with_exact_first_part(state, first_part),
  })

  ranged = state.publications.all_with_key(it => it.has_first_range, true).keys()
  share_out(parts, Share { group: Frozen.of(copy communities), takers: ranged })
}

// Returns the dictionaries that have this first part in a pattern, and no range there in any.
fn with_exact_first_part(state: State, first_part: Int) -> List<Asn> {
  claim result.all_distinct(asn => asn)
  claim every asn: Asn {
    result.has(asn)
      == (state.publications.row(asn) is some(row)
        and (every entry in row.dictionary.entries {
          entry.pattern.first.low == entry.pattern.first.high
        })
        and any entry in row.dictionary.entries { entry.pattern.first.low == first_part })
  }

  state.publications.all_with_key(it => it.first_part, first_part).keys()
}

// Chooses each dictionary that counts on this path. One that serves a hop counts for every
// community, and any other for those that begin with a public number that it serves. They're found
// by those numbers, so the rest cost nothing.
fn wanted_along(state: State, communities: [Community], path: AsPath) -> Wanted {
  claim if communities.all_distinct(one => one) { wants_nothing_twice(result) }
  claim every asn: Asn {
    every one: Community {
      wants(result, asn, one) == (communities.has(one) and counts_along(state, path, asn, one))
    }
  }

  grouped = by_first_part(communities)
  listers = state.counted_listers(path.hops + grouped.keys())
  parts = grouped.map((first_part, alike) => Share {
    group: Frozen.of(alike),
    takers: if is_private(first_part) { [] } else { serving(state, listers, first_part) },
  })

  on_path = path.hops.flat_map(hop => serving(state, listers, hop))
  share_out(parts, Share { group: Frozen.of(copy communities), takers: on_path })
}

// Returns the number's own dictionary and the one that `listers` has for it, where there are such.
fn serving(state: State, listers: Map<Int, Asn>, number: Int) -> List<Asn> {
  var found = List<Asn>()
  if Asn.of(number) is some(own) and state.publications.has(own) { found.push(own) }
  if listers.get(number) is some(lister) { _ = found.push_unique(lister) }
  found
}

// Groups the communities by the number that they begin with.
fn by_first_part(communities: [Community]) -> Map<Int, List<Community>> {
  claim every first_part, alike in result {
    every one in alike { one.first_part() == first_part and communities.has(one) }
  }

  claim every one in communities {
    result.get(one.first_part()) is some(alike) and alike.has(one)
  }

  claim if communities.all_distinct(one => one) {
    every _, alike in result { alike.all_distinct(one => one) }
  }

  communities.group_by(community => community.first_part())
}

// Some communities, and the dictionaries that are to be searched for them.
data Share { group: Group, takers: List<Asn> }

spec fn Share.gives(self, asn: Asn, community: Community) -> Bool {
  @takers.has(asn) and @group.has(community)
}

// Whether no community is in them twice, and none has a taker twice.
spec fn are_disjoint(shares: [Share]) -> Bool {
  every at, share in shares {
    share.group.all_distinct(one => one)
      and share.takers.all_distinct(asn => asn)
      and every earlier in 0..at {
        every one in share.group { not shares[earlier].group.has(one) }
      }
  }
}

// Gives each share's group to its takers. `whole` has every community, so it replaces any of the
// `parts` that a dictionary also takes.
fn share_out(parts: [Share], whole: Share) -> Wanted {
  claim if are_disjoint(parts) and whole.group.all_distinct(one => one) {
    wants_nothing_twice(result)
  }

  claim every asn: Asn {
    every one: Community {
      wants(result, asn, one)
        == if whole.takers.has(asn) {
          whole.group.has(one)
        } else {
          any share in parts { share.gives(asn, one) }
        }
    }
  }

  var wanted = Wanted()
  for at, share in parts {
    invariant if are_disjoint(parts) { wants_nothing_twice(wanted) }
    invariant every asn: Asn {
      every one: Community {
        wants(wanted, asn, one) == any earlier in parts[..at] { earlier.gives(asn, one) }
      }
    }

    spec before = wanted
    for done, asn in share.takers {
      invariant if are_disjoint(parts) { wants_nothing_twice(wanted) }
      invariant every other: Asn {
        every one: Community {
          wants(wanted, other, one)
            == (wants(before, other, one)
              or (share.takers[..done].has(other) and share.group.has(one)))
        }
      }

      prove if are_disjoint(parts) {
        every one in share.group { not wants(wanted, asn, one) }
      }

      wanted.get_or_insert(asn, []).push(share.group)
    }
  }

  spec of_parts = wanted
  for done, asn in whole.takers {
    invariant every other: Asn {
      every one: Community {
        wants(wanted, other, one)
          == if whole.takers[..done].has(other) {
            whole.group.has(one)
          } else {
            wants(of_parts, other, one)
          }
      }
    }

    invariant if are_disjoint(parts) and whole.group.all_distinct(one => one) {
      wants_nothing_twice(wanted)
    }

    wanted[asn] = [whole.group]
  }

  wanted
}

fn sources_in_order(state: State, scope: Scope, wanted: Wanted) -> List<Source> {
  claim if wants_nothing_twice(wanted) { are_in_order(result) }
  claim every source in result {
    source.is_current(state)
      and source.place == place_of(state, scope, source.asn)
      and identical(wanted.get(source.asn), some(source.groups))
  }

  claim every asn, _ in wanted {
    any source in result { source.asn == asn }
  }

  var sources = wanted.map((asn, groups) => Source(state, scope, asn, groups))
  prove sources.all_distinct(source => source.asn)
  sources.sort_by_int(source => source.asn)
  sources
}
