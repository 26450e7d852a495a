// Decodes communities against every dictionary that may describe them.
import ./community { Community }
import ./dictionary { Entry }
import ./state { Asn, Publication, State }

// The communities to look for in one dictionary.
pub data Search { asn: Asn, publication: Publication, communities: List<Community> }

// Returns a search of each dictionary that has a pattern whose first part may match.
pub fn searches(state: State, communities: Set<Community>) -> List<Search> {
  claim every search in result {
    identical(state.publications.row(search.asn), some(search.publication))
  }

  claim result.all_distinct(search => search.asn)
  claim every community in communities {
    every asn: Asn {
      if describes(state, asn, community) {
        any search in result { search.asn == asn and search.communities.has(community) }
      }
    }
  }

  var wanted = Map<Asn, List<Community>>()
  ranged = state.publications.all_with_key(it => it.has_first_range, true).keys()
  for done, asn in ranged {
    invariant every earlier in ranged[..done] {
      every community in communities { wants(wanted, earlier, community) }
    }

    wanted[asn] = communities.keys()
  }

  for community in communities {
    invariant every asn in ranged {
      every one in communities { wants(wanted, asn, one) }
    }

    invariant every one in communities {
      _rest.has(one) or every asn: Asn {
        if describes(state, asn, one) { wants(wanted, asn, one) }
      }
    }

    spec before = wanted
    exact = state.publications.all_with_key(it => it.first_part, community.first_part()).keys()
    prove every asn: Asn {
      if describes(state, asn, community) { ranged.has(asn) or exact.has(asn) }
    }

    for done, asn in exact {
      invariant every other: Asn {
        every one: Community {
          if wants(before, other, one) { wants(wanted, other, one) }
        }
      }

      invariant every earlier in exact[..done] { wants(wanted, earlier, community) }

      wanted.get_or_insert(asn, []).push(community)
    }
  }

  prove every one in communities {
    every asn: Asn {
      if describes(state, asn, one) { wants(wanted, asn, one) }
    }
  }

  wanted.map((asn, listed) => Search {
    asn,
    publication: state.publications.get(asn) else panic("an index only has rows of its table"),
    communities: listed,
  })
}

spec fn describes(state: State, asn: Asn, community: Community) -> Bool {
  state.publications.row(asn) is some(row) and row.dictionary.describes(community)
}

spec fn wants(wanted: Map<Asn, List<Community>>, asn: Asn, community: Community) -> Bool {
  wanted.get(asn) is some(listed) and listed.has(community)
}

// The position of each community's entry in the dictionary, or none if it has none.
pub type Positions = List<Size?>

pub fn Search.run(self) -> Positions {
  @communities.map(community => @publication.dictionary.find(community))
}

// One dictionary's most specific entry for a community.
pub data Match { asn: Asn, position: Size, coverage: i128 }

// Picks the dictionary whose entry is shown.
pub fn choose(community: Community, matches: [Match]) -> Match? {
  claim (result is none) == matches.is_empty()
  claim if result is some(chosen) { matches.has(chosen) }

  // However specific a stranger's pattern is, it can't override an operator on its own AS's values.
  claim if matches.any(one => one.asn == community.first_part()) {
    result?.asn == community.first_part()
  }

  claim if result is some(chosen) and chosen.asn != community.first_part() {
    every other in matches {
      chosen.coverage < other.coverage
        or (chosen.coverage == other.coverage and chosen.asn <= other.asn)
    }
  }

  matches.min_by(one => (one.asn != community.first_part(), one.coverage, one.asn))
}

// What a community means. `others` are the other dictionaries that describe it, in order.
pub data Decoded { asn: Asn, publication: Publication, entry: Entry, others: List<Asn> }

// Combines what the searches found. A community that none of them found is left out.
pub fn combine(searched: [Search], found: [Positions]) -> Map<Community, Decoded> {
  require found.size == searched.size

  var matches = Map<Community, List<Match>>()
  for at, search in searched {
    for index, community in search.communities {
      position = found[at][index] else continue
      coverage = search.publication.dictionary.entries[position].pattern.coverage()
      matches.get_or_insert(community, []).push(Match { asn: search.asn, position, coverage })
    }
  }

  publications = Map.of(searched, search => (search.asn, search.publication))
  var decoded = Map<Community, Decoded>()
  for community, rivals in matches {
    Match { asn, position, .. } = choose(community, rivals) else panic("each list has a match")
    publication = publications.get(asn) else panic("each match came from a search")
    others = rivals.map(rival => rival.asn).filter(other => other != asn).sorted()
    decoded[community] = Decoded {
      asn,
      publication,
      entry: publication.dictionary.entries[position],
      others,
    }
  }

  decoded
}
