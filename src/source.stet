// A dictionary that a lookup searches, and what it's searched for.
import ./as_path { AsPath }
import ./batch { Positions }
import ./community { Community }
import ./lookup_spec { place_of }
import ./scope { Place, Scope }
import ./state { Asn, Publication, State }

// Communities that a lookup's sources share, since it may have thousands of them.
pub type Group = Frozen<List<Community>>

// A dictionary, those of its siblings that count, and the communities that it may describe.
pub data Source {
  asn: Asn,
  place: Place,
  publication: Publication,
  counted_siblings: List<Int>,
  groups: List<Group>,
}

// Returns the source for an AS that has a dictionary.
pub fn Source.new(state: State, scope: Scope, asn: Asn, take groups: List<Group>) -> Source {
  claim result.asn == asn and identical(result.groups, old groups)
  claim result.is_current(state) and result.place == place_of(state, scope, asn)

  publication = state.publications.get(asn) else panic("that AS has no dictionary")
  counted_siblings = state.counted_siblings(publication)
  place = if scope is :along(path) { place_on(path, asn, counted_siblings) } else { :no_path }
  Source { asn, place, publication, counted_siblings, groups }
}

fn place_on(path: AsPath, asn: Asn, counted_siblings: [Int]) -> Place {
  claim match result {
    :no_path => false
    :off_path => true
    :own_hop(hop) => 1 <= hop <= path.hops.size and path.hops[hop - 1] == asn
    :sibling_hop(hop) => 1 <= hop <= path.hops.size
      and path.hops[hop - 1] != asn
      and counted_siblings.has(path.hops[hop - 1])
  }

  claim every at, number in path.hops {
    if number == asn or counted_siblings.has(number) { result.hop() is some(hop) and hop <= at + 1 }
  }

  own = path.hops.find(asn)
  if not counted_siblings.is_empty() {
    nearer = path.hops[..own else path.hops.size]
    if nearer.find_where(number => counted_siblings.has(number)) is some(at) {
      return :sibling_hop(at + 1)
    }
  }

  if own is some(at) { :own_hop(at + 1) } else { :off_path }
}

// Whether it has the dictionary as it's saved, and just the siblings that count.
pub spec fn Source.is_current(self, state: State) -> Bool {
  identical(state.publications.row(@asn), some(@publication)) and every number: Int {
    @counted_siblings.has(number) == state.is_counted_sibling(@publication, number)
  }
}

// Whether it's searched for the community, and has an entry for it.
pub spec fn Source.has_match(self, community: Community) -> Bool {
  holds(@groups, community) and @publication.dictionary.describes(community)
}

pub spec fn holds(groups: [Group], community: Community) -> Bool {
  any group in groups { group.has(community) }
}

// Whether no community is there twice, which would count its dictionary twice.
pub spec fn have_no_repeats(groups: [Group]) -> Bool {
  every at, group in groups {
    group.all_distinct(one => one) and every earlier in 0..at {
      every one in group { not groups[earlier].has(one) }
    }
  }
}

// Whether they can be tallied, one after another.
pub spec fn are_in_order(sources: [Source]) -> Bool {
  every at, source in sources {
    have_no_repeats(source.groups) and every earlier in 0..at { sources[earlier].asn < source.asn }
  }
}

// A source, with its groups joined into one list. A lookup has just one of these at a time.
pub type Search { pub readonly source: read Source, pub readonly communities: List<Community> }
  claim every one in @communities { holds(@source.groups, one) }
  claim every group in @source.groups {
    every one in group { @communities.has(one) }
  }
  claim if have_no_repeats(@source.groups) { @communities.all_distinct(one => one) }

pub fn Search.new(source: Source) -> Search {
  claim identical(result.source, source)

  var communities = List<Community>()
  for at, group in source.groups {
    invariant every one: Community { communities.has(one) == holds(source.groups[..at], one) }

    communities.extend(group)
  }

  Search { source, communities }
}

// Whether each position is that of its community's most specific entry, or none if it has no entry.
pub spec fn Search.is_answered_by(self, positions: [Size?]) -> Bool {
  positions.size == @communities.size and every index, community in @communities {
    batch.is_answer(@source.publication.dictionary, community, positions[index])
  }
}

pub fn Search.run(self) -> Positions {
  claim @is_answered_by(result)

  batch.find_all(@source.publication.dictionary, @communities)
}
