// Ranks the matches that a lookup's sources give. Anyone can publish thousands of dictionaries that
// describe every value, so the matches are tallied and not kept.
import ./batch { Positions }
import ./community { Community }
import ./dictionary { Entry }
import ./lookup_spec { is_summed_up }
import ./scope { Place }
import ./source { are_in_order, have_no_repeats, holds, Search, Source }
import ./state { Asn, Publication }

// How a dictionary stands to the AS that a value begins with, from the strongest: it's published
// under that number, has it as a counted sibling, or neither. So a member's other dictionary is as
// `unrelated` as a stranger's, unless it lists the number.
pub type Standing = own | counted_sibling | unrelated

fn standing_of(source: Source, community: Community) -> Standing {
  first = community.first_part()
  if source.asn == first { return :own }
  if source.counted_siblings.has(first) { :counted_sibling } else { :unrelated }
}

// One dictionary's most specific entry for a community.
pub data Match { asn: Asn, place: Place, standing: Standing, position: Size, coverage: i128 }

fn Match.turn(self) -> Int { turn_of(@place, @asn) }

// Between equally specific entries, the nearer hop comes first, and at one hop that number's own
// dictionary. With no hop, the lower AS number does.
fn turn_of(place: Place, asn: Asn) -> Int {
  match place {
    :own_hop(hop) => 2 * hop
    :sibling_hop(hop) => 2 * hop + 1
    :no_path | :off_path => asn
  }
}

// Whether this dictionary's entry is shown in preference to the other's.
fn Match.outranks(self, other: Match) -> Bool {
  // However specific another dictionary is, it can't override an operator on its own AS's values.
  claim if (@standing is :own) != (other.standing is :own) { result == (@standing is :own) }

  // Nor can an unrelated one on those of a counted sibling.
  claim if (@standing is :unrelated) != (other.standing is :unrelated) {
    result == (other.standing is :unrelated)
  }

  claim if @standing == other.standing {
    result
      == (@coverage < other.coverage or (@coverage == other.coverage and @turn() < other.turn()))
  }

  (Int(@standing), @coverage, @turn()) < (Int(other.standing), other.coverage, other.turn())
}

const max_listed = 10

// What's kept of a community's matches so far. Any of the first ones may turn out to be the winner,
// so it has one more of their AS numbers than a result lists. With no path there's no runner-up.
pub type Tally {
  best: Match,
  runner_up: Match? = none,
  first_asns: List<Asn>,
  count: Size,
  matches: ProofOnly<List<Match>>,
}
  claim @count == @matches.size and @matches.has(@best)
  claim @first_asns.size == min(@count, max_listed + 1)
  claim every at, asn in @first_asns { asn == @matches[at].asn }

spec fn Match.is_ahead_of(self, other: Match) -> Bool {
  (Int(@standing), @coverage, @turn()) <= (Int(other.standing), other.coverage, other.turn())
}

spec fn Tally.has_best(self) -> Bool {
  every other in @matches { @best.is_ahead_of(other) }
}

// Whether the runner-up is the best match other than the winner, or none if there's none or no
// path.
spec fn Tally.has_runner_up(self) -> Bool {
  (if @runner_up is some(next) {
    @matches.has(next) and next.place is not :no_path and next.asn != @best.asn
  })
    and every other in @matches {
      if other.place is not :no_path and other.asn != @best.asn {
        @runner_up is some(next) and next.is_ahead_of(other)
      }
    }
}

fn Tally.new(found: Match) -> Tally {
  Tally { best: found, first_asns: [found.asn], count: 1, matches: proof_only([found]) }
}

fn Tally.add(edit self, found: Match) {
  claim @matches == old @matches + [found]
  claim if (old self).has_best() { @has_best() }
  claim if (old self).has_best()
      and (old self).has_runner_up()
      and (old self).is_rising()
      and every earlier in old @matches { earlier.asn < found.asn } {
    @has_runner_up()
  }

  if found.outranks(@best) {
    if @best.place is not :no_path { @runner_up = @best }
    @best = found
  } else if found.place is not :no_path and (@runner_up is not some(next) or found.outranks(next)) {
    @runner_up = found
  }

  if @first_asns.size <= max_listed { @first_asns.push(found.asn) }
  @count += 1
  @matches = proof_only(@matches + [found])
}

// A community that has had no match has no tally.
pub type Tallies = Map<Community, Tally>

// Whether this is the match that the source has to give for the community.
spec fn is_match_of(source: Source, community: Community, one: Match) -> Bool {
  entries = source.publication.dictionary.entries
  (one.asn, one.place, one.standing) == (source.asn, source.place, standing_of(source, community))
    and holds(source.groups, community)
    and one.position < entries.size
    and source.publication.dictionary.gives(community, entries[one.position])
    and one.coverage == entries[one.position].pattern.coverage()
}

// Whether the tally has the match of each source that describes the community, in order.
spec fn is_tally_of(tally: Tally?, sources: [Source], community: Community) -> Bool {
  kept = tally else return every source in sources { not source.has_match(community) }
  kept.has_best()
    and kept.has_runner_up()
    and (every at, one in kept.matches {
      (any source in sources { is_match_of(source, community, one) })
        and every earlier in 0..at { kept.matches[earlier].asn < one.asn }
    })
    and every source in sources {
      if source.has_match(community) {
        any one in kept.matches { is_match_of(source, community, one) }
      }
    }
}

pub spec fn are_tallies_of(tallies: Tallies, sources: [Source]) -> Bool {
  every community: Community { is_tally_of(tallies.get(community), sources, community) }
}

// Whether the search's source is the one to tally after those that are done.
pub spec fn is_next(search: Search, tallies: Tallies, done: [Source]) -> Bool {
  are_tallies_of(tallies, done)
    and have_no_repeats(search.source.groups)
    and every earlier in done { earlier.asn < search.source.asn }
}

// Adds what the search found. Sources have to come in rising order of AS number.
pub fn add_matches(edit tallies: Tallies, search: Search, positions: Positions) {
  claim every done: List<Source> {
    if is_next(search, old tallies, done) and search.is_answered_by(positions) {
      are_tallies_of(tallies, done + [search.source])
    }
  }

  source = search.source
  for index, community in search.communities {
    invariant every done: List<Source> {
      if is_next(search, old tallies, done) and search.is_answered_by(positions) {
        every one: Community {
          if search.communities[..index].has(one) {
            is_tally_of(tallies.get(one), done + [source], one)
          } else {
            is_tally_of(tallies.get(one), done, one)
          }
        }
      }
    }

    position = positions[index] else continue
    coverage = source.publication.dictionary.entries[position].pattern.coverage()
    found = Match {
      asn: source.asn,
      place: source.place,
      standing: standing_of(source, community),
      position,
      coverage,
    }

    prove if search.is_answered_by(positions) { is_match_of(source, community, found) }
    if edit tallies.get(community) is some(tally) {
      tally.add(found)
    } else {
      tallies[community] = Tally(found)
    }
  }
}

// One dictionary's entry for a community, and where it came from.
pub data Pick {
  asn: Asn,
  place: Place,
  standing: Standing,
  publication: read Publication,
  entry: read Entry,
}

// What a community means. `other_count` other dictionaries describe it, and `others` are the
// lowest.
pub data Decoded { best: Pick, runner_up: Pick?, others: List<Asn>, other_count: Int }

// Whether it's the entry that one of the sources gives for the community.
pub spec fn Pick.is_from(self, sources: [Source], community: Community) -> Bool {
  @publication.dictionary.gives(community, @entry) and any source in sources {
    (source.asn, source.place, standing_of(source, community)) == (@asn, @place, @standing)
      and identical(source.publication, @publication)
      and source.has_match(community)
  }
}

// Whether the source has no better entry for the community.
pub spec fn Pick.is_ahead_of(self, source: Source, community: Community) -> Bool {
  every rival in source.publication.dictionary.entries {
    if rival.pattern.matches(community) {
      (Int(@standing), @entry.pattern.coverage(), turn_of(@place, @asn))
        <= (
          Int(standing_of(source, community)),
          rival.pattern.coverage(),
          turn_of(source.place, source.asn),
        )
    }
  }
}

// Whether the answer comes from one of the sources, and no other source has a better one. The same
// goes for the runner-up, among those other than the winner, if there's a path.
pub spec fn Decoded.is_best_of(self, sources: [Source], community: Community) -> Bool {
  @best.is_from(sources, community)
    and (every source in sources {
      if source.has_match(community) { @best.is_ahead_of(source, community) }
    })
    and (if @runner_up is some(next) {
      next.is_from(sources, community) and next.place is not :no_path and next.asn != @best.asn
    })
    and (every source in sources {
      if source.has_match(community) and source.place is not :no_path and source.asn != @best.asn {
        @runner_up is some(next) and next.is_ahead_of(source, community)
      }
    })
    and any all: List<Asn> {
      is_summed_up(all, @others, @other_count) and every other: Asn {
        all.has(other)
          == (other != @best.asn
            and any source in sources { source.asn == other and source.has_match(community) })
      }
    }
}

// Returns the lowest AS numbers other than the winner's.
fn Tally.others(self) -> List<Asn> {
  claim if @is_rising() { is_summed_up(@all_others(), result, @count - 1) }

  var others = copy @first_asns
  if others.find(@best.asn) is some(at) { _ = others.remove(at) }
  others.truncate(max_listed)
  others
}

spec fn Tally.is_rising(self) -> Bool {
  every later in 0..@matches.size {
    every earlier in 0..later { @matches[earlier].asn < @matches[later].asn }
  }
}

spec fn Tally.all_others(self) -> [Asn] {
  claim result.size <= @count
  claim if @is_rising() {
    every other: Asn {
      result.has(other) == (other != @best.asn and any one in @matches { one.asn == other })
    }
  }

  asns = @matches.map(one => one.asn)
  at = asns.find(@best.asn) else return asns
  asns[..at] + asns[at + 1..]
}

fn Match.pick(self, sources: [Source]) -> Pick {
  publication = sources[sources.partition_point(source => source.asn < @asn)].publication
  Pick {
    asn: @asn,
    place: @place,
    standing: @standing,
    publication,
    entry: publication.dictionary.entries[@position],
  }
}

// Turns the tallies of these sources into answers. A community that has no tally is left out.
pub fn combine(sources: [Source], tallies: Tallies) -> Map<Community, Decoded> {
  from sources
  spec is_answered = are_tallies_of(tallies, sources) and are_in_order(sources)
  claim if is_answered {
    every community: Community {
      match result.get(community) {
        none => not any source in sources { source.has_match(community) }
        some(answer) => answer.is_best_of(sources, community)
      }
    }
  }

  var decoded = Map<Community, Decoded>()
  for community, tally in tallies {
    invariant every one, _ in tallies { _rest.has(one) or decoded.has(one) }
    invariant if is_answered {
      every one, answer in decoded { answer.is_best_of(sources, one) }
    }

    prove if is_answered { is_tally_of(tally, sources, community) and tally.is_rising() }
    prove if is_answered {
      every other: Asn {
        tally.all_others().has(other)
          == (other != tally.best.asn
            and any source in sources { source.asn == other and source.has_match(community) })
      }
    }

    prove if is_answered { tally.count <= sources.size } by {
      pigeonhole(tally.matches, one => one.asn, sources.map(source => source.asn))
    }

    answer = Decoded {
      best: tally.best.pick(sources),
      runner_up: tally.runner_up.map(next => next.pick(sources)),
      others: tally.others(),
      other_count: tally.count - 1,
    }

    prove if is_answered { answer.is_best_of(sources, community) }
    decoded[community] = answer
  }

  decoded
}
