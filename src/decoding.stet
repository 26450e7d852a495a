// Decodes communities against every dictionary that may describe them. Anyone can publish thousands
// that describe every value, so they share their lists, and their matches are tallied and not kept.
import ./as_path { AsPath, is_private }
import ./batch { Positions }
import ./community { Community }
import ./dictionary { Entry }
import ./lookup_spec { counts_along, is_summed_up, place_along }
import ./scope { Place }
import ./state { Asn, Publication, State }

// Communities that a lookup's sources share.
pub type Group = Frozen<List<Community>>

fn place_on(path: AsPath, asn: Asn, siblings: [Int]) -> Place {
  claim match result {
    :no_path => false
    :off_path => true
    :own_hop(hop) => 1 <= hop <= path.hops.size and path.hops[hop - 1] == asn
    :sibling_hop(hop) =>
      1 <= hop <= path.hops.size and path.hops[hop - 1] != asn and siblings.has(path.hops[hop - 1])
  }

  claim every at, number in path.hops {
    if number == asn or siblings.has(number) { result.hop() is some(hop) and hop <= at + 1 }
  }

  own = path.hops.find(asn)
  if not siblings.is_empty() {
    nearer = path.hops[..own else path.hops.size]
    if nearer.find_where(number => siblings.has(number)) is some(at) { return :sibling_hop(at + 1) }
  }

  if own is some(at) { :own_hop(at + 1) } else { :off_path }
}

// A dictionary, those of its siblings that count, and the communities that it may describe.
pub data Source {
  asn: Asn,
  place: Place = :no_path,
  publication: Publication,
  siblings: List<Int>,
  groups: List<Group>,
}

// Returns the source for an AS that has a dictionary, in a lookup that has no path.
pub fn Source.new(state: State, asn: Asn, take groups: List<Group>) -> Source {
  publication = state.publications.get(asn) else panic("that AS has no dictionary")
  Source { asn, publication, siblings: state.counted_siblings(publication), groups }
}

// Whether it has the dictionary as it's saved, and just the siblings that count.
pub spec fn Source.is_current(self, state: State) -> Bool {
  identical(state.publications.row(@asn), some(@publication)) and every number: Int {
    @siblings.has(number) == state.is_counted_sibling(@publication, number)
  }
}

pub spec fn Source.describes(self, community: Community) -> Bool {
  holds(@groups, community) and @publication.dictionary.describes(community)
}

spec fn holds(groups: [Group], community: Community) -> Bool {
  any group in groups { group.has(community) }
}

// Whether no community is there twice, which would count its dictionary twice.
spec fn have_no_repeats(groups: [Group]) -> Bool {
  every at, group in groups {
    group.all_distinct(one => one) and every earlier in 0..at {
      every one in group { not groups[earlier].has(one) }
    }
  }
}

// Whether they can be tallied, one after another.
pub spec fn are_in_order(sources: [Source]) -> Bool {
  every at, source in sources {
    have_no_repeats(source.groups) and every earlier in 0..at { sources[earlier].asn < source.asn }
  }
}

// Returns each dictionary that has a pattern whose first part may match.
pub fn sources(state: State, communities: Set<Community>) -> List<Source> {
  claim every source in result { source.is_current(state) and source.place is :no_path }

  claim are_in_order(result)

  // The indexes miss no dictionary that describes a community.
  claim every community in communities {
    every asn: Asn {
      if describes(state, asn, community) {
        any source in result { source.asn == asn and holds(source.groups, community) }
      }
    }
  }

  listed = communities.keys()
  var wanted = by_exact_first_part(state, listed)
  whole = Frozen.of(listed)
  ranged = state.publications.all_with_key(it => it.has_first_range, true).keys()
  spec before = wanted
  for done, asn in ranged {
    invariant every _, groups in wanted { have_no_repeats(groups) }
    invariant every other: Asn {
      every one in communities {
        if wants(before, other, one) or ranged[..done].has(other) { wants(wanted, other, one) }
      }
    }

    wanted[asn] = [whole]
  }

  prove every one in communities {
    every asn: Asn {
      if describes(state, asn, one) { wants(wanted, asn, one) }
    }
  }

  var found = wanted.map((asn, groups) => Source(state, asn, groups))
  prove found.all_distinct(source => source.asn)
  found.sort_by_int(source => source.asn)
  found
}

// Returns the communities for each dictionary that names their first parts exactly.
fn by_exact_first_part(state: State, communities: [Community]) -> Map<Asn, List<Group>> {
  claim if communities.all_distinct(one => one) {
    every _, groups in result { have_no_repeats(groups) }
  }

  claim every one in communities {
    every asn: Asn {
      if names(state, asn, one.first_part()) { wants(result, asn, one) }
    }
  }

  var wanted = Map<Asn, List<Group>>()
  grouped = communities.group_by(community => community.first_part())
  prove every first_part, alike in grouped {
    every one in alike { one.first_part() == first_part }
  }

  prove every one in communities {
    grouped.get(one.first_part()) is some(alike) and alike.has(one)
  }

  prove if communities.all_distinct(one => one) {
    every _, alike in grouped { alike.all_distinct(one => one) }
  }

  for first_part, alike in grouped {
    invariant if communities.all_distinct(one => one) {
      every _, groups in wanted { have_no_repeats(groups) }
    }

    invariant every asn: Asn {
      every one: Community {
        wants(wanted, asn, one)
          == (communities.has(one)
            and not _rest.has(one.first_part())
            and names(state, asn, one.first_part()))
      }
    }

    spec before = wanted
    group = Frozen.of(alike)
    exact = state.publications.all_with_key(it => it.first_part, first_part).keys()
    prove exact.all_distinct(asn => asn)
    prove every asn: Asn { exact.has(asn) == names(state, asn, first_part) }
    for done, asn in exact {
      invariant if communities.all_distinct(one => one) {
        every _, groups in wanted { have_no_repeats(groups) }
      }

      invariant every other: Asn {
        every one: Community {
          wants(wanted, other, one)
            == (wants(before, other, one) or (exact[..done].has(other) and alike.has(one)))
        }
      }

      prove every one in alike { not wants(wanted, asn, one) }
      wanted.get_or_insert(asn, []).push(group)
    }
  }

  wanted
}

// Returns each dictionary that counts on this path, with the communities that it counts for. It
// gets them by their AS numbers, so the others cost nothing.
pub fn sources_along(state: State, communities: Set<Community>, path: AsPath) -> List<Source> {
  claim every source in result {
    source.is_current(state)
      and source.place == place_along(state, path, source.asn)
      and every one: Community {
        if holds(source.groups, one) { counts_along(state, path, source.asn, one) }
      }
  }

  claim are_in_order(result)
  claim every community in communities {
    every asn: Asn {
      if counts_along(state, path, asn, community) and describes(state, asn, community) {
        any source in result { source.asn == asn and holds(source.groups, community) }
      }
    }
  }

  wanted = counted_by_number(state, communities.keys(), path)
  var found = List<Source>()
  for number, group in wanted {
    invariant found.all_distinct(source => source.asn)
    invariant every source in found {
      source.is_current(state)
        and source.place == place_along(state, path, source.asn)
        and not _rest.has(source.asn)
        and source.groups.size == 1
        and identical(wanted.get(source.asn), some(source.groups[0]))
    }

    invariant every asn: Asn {
      if wanted.has(asn) and not _rest.has(asn) and state.publications.row(asn) is not none {
        any source in found { source.asn == asn }
      }
    }

    asn = Asn.of(number) else continue
    publication = state.publications.get(asn) else continue
    siblings = state.counted_siblings(publication)
    found.push(Source {
      asn,
      place: place_on(path, asn, siblings),
      publication,
      siblings,
      groups: [group],
    })
  }

  found.sort_by_int(source => source.asn)
  found
}

// Returns the communities that each AS's dictionary counts for. Some of them may have none.
fn counted_by_number(state: State, communities: [Community], path: AsPath) -> Map<Int, Group> {
  claim if communities.all_distinct(one => one) {
    every _, group in result { group.all_distinct(one => one) }
  }

  claim every asn: Asn {
    every one: Community {
      if state.publications.row(asn) is not none {
        has_in(result, asn, one) == (communities.has(one) and counts_along(state, path, asn, one))
      }
    }
  }

  var wanted = Map<Int, Group>()
  grouped = communities.group_by(community => community.first_part())
  prove every first_part, alike in grouped {
    every one in alike { one.first_part() == first_part and communities.has(one) }
  }

  prove every one in communities {
    grouped.get(one.first_part()) is some(alike) and alike.has(one)
  }

  prove if communities.all_distinct(one => one) {
    every _, alike in grouped { alike.all_distinct(one => one) }
  }

  for first_part, alike in grouped {
    invariant every number: Int {
      identical(
        wanted.get(number),
        if _rest.has(number) or is_private(number) {
          none
        } else {
          grouped.get(number).map(one => Frozen.of(one))
        },
      )
    }

    if not is_private(first_part) { wanted[first_part] = Frozen.of(alike) }
  }

  listers = state.counted_listers(path.hops + grouped.keys())
  for sibling, asn in listers {
    invariant if communities.all_distinct(one => one) {
      every _, group in wanted { group.all_distinct(one => one) }
    }

    invariant every other: Asn {
      every one: Community {
        has_in(wanted, other, one)
          == (communities.has(one)
            and not is_private(one.first_part())
            and (other == one.first_part()
              or (listers.get(one.first_part()) == other and not _rest.has(one.first_part()))))
      }
    }

    if not is_private(sibling) and grouped.get(sibling) is some(alike) {
      var joined = Set.of(alike)
      if wanted.get(asn) is some(group) { joined.extend(group) }
      wanted[asn] = Frozen.of(joined.keys())
    }
  }

  whole = Frozen.of(copy communities)
  spec own = wanted
  for done, number in path.hops {
    invariant if communities.all_distinct(one => one) {
      every _, group in wanted { group.all_distinct(one => one) }
    }

    invariant every other: Asn {
      identical(
        wanted.get(other),
        if any hop in path.hops[..done] { hop == other or listers.get(hop) == other } {
          some(whole)
        } else {
          own.get(other)
        },
      )
    }

    wanted[number] = whole
    if listers.get(number) is some(asn) { wanted[asn] = whole }
  }

  wanted
}

spec fn has_in(wanted: Map<Int, Group>, number: Int, community: Community) -> Bool {
  wanted.get(number) is some(group) and group.has(community)
}

spec fn describes(state: State, asn: Asn, community: Community) -> Bool {
  state.publications.row(asn) is some(row) and row.dictionary.describes(community)
}

// Whether the dictionary has this first part in a pattern, and no range there in any.
spec fn names(state: State, asn: Asn, first_part: Int) -> Bool {
  state.publications.row(asn) is some(row)
    and (every entry in row.dictionary.entries {
      entry.pattern.first.low == entry.pattern.first.high
    })
    and any entry in row.dictionary.entries { entry.pattern.first.low == first_part }
}

spec fn wants(wanted: Map<Asn, List<Group>>, asn: Asn, community: Community) -> Bool {
  wanted.get(asn) is some(groups) and holds(groups, community)
}

// A source, with its groups joined into one list. A lookup has just one of these at a time.
pub type Search { pub readonly source: read Source, pub readonly communities: List<Community> }
  claim every one in @communities { holds(@source.groups, one) }
  claim every group in @source.groups {
    every one in group { @communities.has(one) }
  }
  claim if have_no_repeats(@source.groups) { @communities.all_distinct(one => one) }

pub fn Search.new(source: Source) -> Search {
  claim identical(result.source, source)

  var communities = List<Community>()
  for at, group in source.groups {
    invariant every one: Community { communities.has(one) == holds(source.groups[..at], one) }

    communities.extend(group)
  }

  Search { source, communities }
}

// Whether each position is that of its community's most specific entry, or none if it has no entry.
pub spec fn Search.is_answered_by(self, positions: [Size?]) -> Bool {
  positions.size == @communities.size and every index, community in @communities {
    batch.is_answer(@source.publication.dictionary, community, positions[index])
  }
}

pub fn Search.run(self) -> Positions {
  claim @is_answered_by(result)

  batch.find_all(@source.publication.dictionary, @communities)
}

// How a dictionary stands to the AS that a value begins with, from the strongest.
pub type Standing = own | sibling | stranger

fn Source.standing(self, community: Community) -> Standing {
  first = community.first_part()
  if @asn == first { return :own }
  if @siblings.has(first) { :sibling } else { :stranger }
}

// One dictionary's most specific entry for a community.
pub data Match { asn: Asn, place: Place, standing: Standing, position: Size, coverage: i128 }

fn Match.turn(self) -> Int { @place.turn(@asn) }

// Whether this dictionary's entry is shown in preference to the other's.
fn Match.outranks(self, other: Match) -> Bool {
  // However specific a stranger's pattern is, it can't override an operator on its own AS's values.
  claim if (@standing is :own) != (other.standing is :own) { result == (@standing is :own) }

  // Nor can it on those of a sibling.
  claim if (@standing is :stranger) != (other.standing is :stranger) {
    result == (other.standing is :stranger)
  }

  claim if @standing == other.standing {
    result
      == (@coverage < other.coverage or (@coverage == other.coverage and @turn() < other.turn()))
  }

  (Int(@standing), @coverage, @turn()) < (Int(other.standing), other.coverage, other.turn())
}

const max_listed = 10

// What's kept of a community's matches so far. Any of the first ones may turn out to be the winner,
// so it has one more of their AS numbers than a result lists. With no path there's no runner-up.
pub type Tally {
  best: Match,
  runner_up: Match? = none,
  first_asns: List<Asn>,
  count: Size,
  matches: ProofOnly<List<Match>>,
}
  claim @count == @matches.size and @matches.has(@best)
  claim @first_asns.size == min(@count, max_listed + 1)
  claim every at, asn in @first_asns { asn == @matches[at].asn }

spec fn Match.is_ahead_of(self, other: Match) -> Bool {
  (Int(@standing), @coverage, @turn()) <= (Int(other.standing), other.coverage, other.turn())
}

spec fn Tally.has_best(self) -> Bool {
  every other in @matches { @best.is_ahead_of(other) }
}

// Whether the runner-up is the best match other than the winner, or none if there's none or no
// path.
spec fn Tally.has_runner_up(self) -> Bool {
  (if @runner_up is some(next) {
    @matches.has(next) and next.place is not :no_path and next.asn != @best.asn
  })
    and every other in @matches {
      if other.place is not :no_path and other.asn != @best.asn {
        @runner_up is some(next) and next.is_ahead_of(other)
      }
    }
}

fn Tally.new(found: Match) -> Tally {
  Tally { best: found, first_asns: [found.asn], count: 1, matches: proof_only([found]) }
}

fn Tally.add(edit self, found: Match) {
  claim @matches == old @matches + [found]
  claim if (old self).has_best() { @has_best() }
  claim if (old self).has_best()
      and (old self).has_runner_up()
      and (old self).is_rising()
      and every earlier in old @matches { earlier.asn < found.asn } {
    @has_runner_up()
  }

  if found.outranks(@best) {
    if @best.place is not :no_path { @runner_up = @best }
    @best = found
  } else if found.place is not :no_path and (@runner_up is not some(next) or found.outranks(next)) {
    @runner_up = found
  }

  if @first_asns.size <= max_listed { @first_asns.push(found.asn) }
  @count += 1
  @matches = proof_only(@matches + [found])
}

// A community that has had no match has no tally.
pub type Tallies = Map<Community, Tally>

// Whether this is the match that the source has to give for the community.
spec fn Source.gives(self, community: Community, one: Match) -> Bool {
  entries = @publication.dictionary.entries
  (one.asn, one.place, one.standing) == (@asn, @place, @standing(community))
    and holds(@groups, community)
    and one.position < entries.size
    and @publication.dictionary.gives(community, entries[one.position])
    and one.coverage == entries[one.position].pattern.coverage()
}

// Whether the tally has the match of each source that describes the community, in order.
spec fn is_tally_of(tally: Tally?, sources: [Source], community: Community) -> Bool {
  kept = tally else return every source in sources { not source.describes(community) }
  kept.has_best()
    and kept.has_runner_up()
    and (every at, one in kept.matches {
      (any source in sources { source.gives(community, one) })
        and every earlier in 0..at { kept.matches[earlier].asn < one.asn }
    })
    and every source in sources {
      if source.describes(community) {
        any one in kept.matches { source.gives(community, one) }
      }
    }
}

pub spec fn are_tallies_of(tallies: Tallies, sources: [Source]) -> Bool {
  every community: Community { is_tally_of(tallies.get(community), sources, community) }
}

// Whether the search's source is the one to tally after those that are done.
pub spec fn Search.is_next(self, tallies: Tallies, done: [Source]) -> Bool {
  are_tallies_of(tallies, done)
    and have_no_repeats(@source.groups)
    and every earlier in done { earlier.asn < @source.asn }
}

// Adds what the search found. Sources have to come in rising order of AS number.
pub fn add_matches(edit tallies: Tallies, search: Search, positions: Positions) {
  claim every done: List<Source> {
    if search.is_next(old tallies, done) and search.is_answered_by(positions) {
      are_tallies_of(tallies, done + [search.source])
    }
  }

  source = search.source
  for index, community in search.communities {
    invariant every done: List<Source> {
      if search.is_next(old tallies, done) and search.is_answered_by(positions) {
        every one: Community {
          if search.communities[..index].has(one) {
            is_tally_of(tallies.get(one), done + [source], one)
          } else {
            is_tally_of(tallies.get(one), done, one)
          }
        }
      }
    }

    position = positions[index] else continue
    coverage = source.publication.dictionary.entries[position].pattern.coverage()
    found = Match {
      asn: source.asn,
      place: source.place,
      standing: source.standing(community),
      position,
      coverage,
    }

    prove if search.is_answered_by(positions) { source.gives(community, found) }
    if edit tallies.get(community) is some(tally) {
      tally.add(found)
    } else {
      tallies[community] = Tally(found)
    }
  }
}

// One dictionary's entry for a community, and where it came from.
pub data Pick {
  asn: Asn,
  place: Place,
  standing: Standing,
  publication: read Publication,
  entry: read Entry,
}

// What a community means. `other_count` other dictionaries describe it, and `others` are the
// lowest.
pub data Decoded { best: Pick, runner_up: Pick?, others: List<Asn>, other_count: Int }

// Whether it's the entry that one of the sources gives for the community.
pub spec fn Pick.is_from(self, sources: [Source], community: Community) -> Bool {
  @publication.dictionary.gives(community, @entry) and any source in sources {
    (source.asn, source.place, source.standing(community)) == (@asn, @place, @standing)
      and identical(source.publication, @publication)
      and source.describes(community)
  }
}

// Whether the source has no better entry for the community.
pub spec fn Pick.is_ahead_of(self, source: Source, community: Community) -> Bool {
  every rival in source.publication.dictionary.entries {
    if rival.pattern.matches(community) {
      (Int(@standing), @entry.pattern.coverage(), @place.turn(@asn))
        <= (
          Int(source.standing(community)),
          rival.pattern.coverage(),
          source.place.turn(source.asn),
        )
    }
  }
}

// Whether the answer comes from one of the sources, and no other source has a better one. The same
// goes for the runner-up, among those other than the winner, if there's a path.
pub spec fn Decoded.is_best_of(self, sources: [Source], community: Community) -> Bool {
  @best.is_from(sources, community)
    and (every source in sources {
      if source.describes(community) { @best.is_ahead_of(source, community) }
    })
    and (if @runner_up is some(next) {
      next.is_from(sources, community) and next.place is not :no_path and next.asn != @best.asn
    })
    and (every source in sources {
      if source.describes(community) and source.place is not :no_path and source.asn != @best.asn {
        @runner_up is some(next) and next.is_ahead_of(source, community)
      }
    })
    and any all: List<Asn> {
      is_summed_up(all, @others, @other_count) and every other: Asn {
        all.has(other)
          == (other != @best.asn
            and any source in sources { source.asn == other and source.describes(community) })
      }
    }
}

// Returns the lowest AS numbers other than the winner's.
fn Tally.others(self) -> List<Asn> {
  claim if @is_rising() { is_summed_up(@all_others(), result, @count - 1) }

  var others = copy @first_asns
  if others.find(@best.asn) is some(at) { _ = others.remove(at) }
  others.truncate(max_listed)
  others
}

spec fn Tally.is_rising(self) -> Bool {
  every later in 0..@matches.size {
    every earlier in 0..later { @matches[earlier].asn < @matches[later].asn }
  }
}

spec fn Tally.all_others(self) -> [Asn] {
  claim result.size <= @count
  claim if @is_rising() {
    every other: Asn {
      result.has(other) == (other != @best.asn and any one in @matches { one.asn == other })
    }
  }

  asns = @matches.map(one => one.asn)
  at = asns.find(@best.asn) else return asns
  asns[..at] + asns[at + 1..]
}

fn Match.pick(self, sources: [Source]) -> Pick {
  publication = sources[sources.partition_point(source => source.asn < @asn)].publication
  Pick {
    asn: @asn,
    place: @place,
    standing: @standing,
    publication,
    entry: publication.dictionary.entries[@position],
  }
}

// Turns the tallies of these sources into answers. A community that has no tally is left out.
pub fn combine(sources: [Source], tallies: Tallies) -> Map<Community, Decoded> {
  from sources
  spec is_answered = are_tallies_of(tallies, sources) and are_in_order(sources)
  claim if is_answered {
    every community: Community {
      match result.get(community) {
        none => not any source in sources { source.describes(community) }
        some(answer) => answer.is_best_of(sources, community)
      }
    }
  }

  var decoded = Map<Community, Decoded>()
  for community, tally in tallies {
    invariant every one, _ in tallies { _rest.has(one) or decoded.has(one) }
    invariant if is_answered {
      every one, answer in decoded { answer.is_best_of(sources, one) }
    }

    prove if is_answered { is_tally_of(tally, sources, community) and tally.is_rising() }
    prove if is_answered {
      every other: Asn {
        tally.all_others().has(other)
          == (other != tally.best.asn
            and any source in sources { source.asn == other and source.describes(community) })
      }
    }

    prove if is_answered { tally.count <= sources.size } by {
      pigeonhole(tally.matches, one => one.asn, sources.map(source => source.asn))
    }

    answer = Decoded {
      best: tally.best.pick(sources),
      runner_up: tally.runner_up.map(next => next.pick(sources)),
      others: tally.others(),
      other_count: tally.count - 1,
    }

    prove if is_answered { answer.is_best_of(sources, community) }
    decoded[community] = answer
  }

  decoded
}
