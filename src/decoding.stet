// Decodes communities against every dictionary that may describe them.
import ./batch { Positions }
import ./community { Community }
import ./dictionary { Entry }
import ./state { Asn, Publication, State }

// The communities to look for in one dictionary.
pub data Search { asn: Asn, publication: Publication, communities: List<Community> }

// Returns a search of each dictionary that has a pattern whose first part may match.
pub fn searches(state: State, communities: Set<Community>) -> List<Search> {
  claim every search in result {
    identical(state.publications.row(search.asn), some(search.publication))
  }

  claim result.all_distinct(search => search.asn)

  // The indexes miss no dictionary that describes a community.
  claim every community in communities {
    every asn: Asn {
      if describes(state, asn, community) {
        any search in result { search.asn == asn and search.communities.has(community) }
      }
    }
  }

  var wanted = Map<Asn, List<Community>>()
  ranged = state.publications.all_with_key(it => it.has_first_range, true).keys()
  for done, asn in ranged {
    invariant every earlier in ranged[..done] {
      every community in communities { wants(wanted, earlier, community) }
    }

    wanted[asn] = communities.keys()
  }

  for community in communities {
    invariant every asn in ranged {
      every one in communities { wants(wanted, asn, one) }
    }

    invariant every one in communities {
      _rest.has(one) or every asn: Asn {
        if describes(state, asn, one) { wants(wanted, asn, one) }
      }
    }

    spec before = wanted
    exact = state.publications.all_with_key(it => it.first_part, community.first_part()).keys()
    prove every asn: Asn {
      if describes(state, asn, community) { ranged.has(asn) or exact.has(asn) }
    }

    for done, asn in exact {
      invariant every other: Asn {
        every one: Community {
          if wants(before, other, one) { wants(wanted, other, one) }
        }
      }

      invariant every earlier in exact[..done] { wants(wanted, earlier, community) }

      wanted.get_or_insert(asn, []).push(community)
    }
  }

  prove every one in communities {
    every asn: Asn {
      if describes(state, asn, one) { wants(wanted, asn, one) }
    }
  }

  wanted.map((asn, listed) => Search {
    asn,
    publication: state.publications.get(asn) else panic("an index only has rows of its table"),
    communities: listed,
  })
}

spec fn describes(state: State, asn: Asn, community: Community) -> Bool {
  state.publications.row(asn) is some(row) and row.dictionary.describes(community)
}

spec fn wants(wanted: Map<Asn, List<Community>>, asn: Asn, community: Community) -> Bool {
  wanted.get(asn) is some(listed) and listed.has(community)
}

// Whether each position is that of its community's most specific entry, or none if it has no entry.
pub spec fn Search.is_answered_by(self, positions: [Size?]) -> Bool {
  positions.size == @communities.size and every index, community in @communities {
    batch.is_answer(@publication.dictionary, community, positions[index])
  }
}

pub spec fn are_answered_by(searched: [Search], found: [Positions]) -> Bool {
  found.size == searched.size and every at, search in searched { search.is_answered_by(found[at]) }
}

pub fn Search.run(self) -> Positions {
  claim @is_answered_by(result)

  batch.find_all(@publication.dictionary, @communities)
}

// One dictionary's most specific entry for a community.
pub data Match { asn: Asn, position: Size, coverage: i128 }

// Picks the dictionary whose entry is shown.
pub fn choose(community: Community, matches: [Match]) -> Match? {
  claim (result is none) == matches.is_empty()
  claim if result is some(chosen) { matches.has(chosen) }

  // However specific a stranger's pattern is, it can't override an operator on its own AS's values.
  claim if matches.any(one => one.asn == community.first_part()) {
    result?.asn == community.first_part()
  }

  claim if result is some(chosen) and chosen.asn != community.first_part() {
    every other in matches {
      chosen.coverage < other.coverage
        or (chosen.coverage == other.coverage and chosen.asn <= other.asn)
    }
  }

  matches.min_by(one => (one.asn != community.first_part(), one.coverage, one.asn))
}

// What a community means. `others` are the other dictionaries that describe it, in order.
pub data Decoded { asn: Asn, publication: Publication, entry: Entry, others: List<Asn> }

pub spec fn Search.describes(self, community: Community) -> Bool {
  @communities.has(community) and @publication.dictionary.describes(community)
}

// Whether this is the match that the search has to find for the community.
spec fn Search.gives(self, community: Community, one: Match) -> Bool {
  entries = @publication.dictionary.entries
  one.asn == @asn
    and @communities.has(community)
    and one.position < entries.size
    and @publication.dictionary.gives(community, entries[one.position])
    and one.coverage == entries[one.position].pattern.coverage()
}

spec fn has_match(matches: Map<Community, List<Match>>, community: Community, asn: Asn) -> Bool {
  matches.get(community) is some(rivals) and rivals.any(one => one.asn == asn)
}

// Whether each list has a match, and only has matches that one of the searches gives.
spec fn come_from(matches: Map<Community, List<Match>>, searched: [Search]) -> Bool {
  every community, rivals in matches {
    not rivals.is_empty() and every one in rivals {
      any search in searched { search.gives(community, one) }
    }
  }
}

// Returns the matches that the searches found for each community.
fn matches_by_community(searched: [Search], found: [Positions]) -> Map<Community, List<Match>> {
  require found.size == searched.size
  spec is_answered = are_answered_by(searched, found)
  claim if is_answered { come_from(result, searched) }
  claim if is_answered {
    every search in searched {
      every community in search.communities {
        if search.publication.dictionary.describes(community) {
          has_match(result, community, search.asn)
        }
      }
    }
  }

  var matches = Map<Community, List<Match>>()
  for at, search in searched {
    invariant if is_answered { come_from(matches, searched) }
    invariant every i in 0..at {
      every j, one in searched[i].communities {
        if j < found[i].size and found[i][j] is not none {
          has_match(matches, one, searched[i].asn)
        }
      }
    }

    spec before = matches
    for index, community in search.communities {
      invariant if is_answered { come_from(matches, searched) }
      invariant every one: Community {
        every asn: Asn {
          if has_match(before, one, asn) { has_match(matches, one, asn) }
        }
      }

      invariant every j in 0..index {
        if j < found[at].size and found[at][j] is not none {
          has_match(matches, search.communities[j], search.asn)
        }
      }

      position = found[at][index] else continue
      coverage = search.publication.dictionary.entries[position].pattern.coverage()
      matches.get_or_insert(community, []).push(Match { asn: search.asn, position, coverage })
    }
  }

  matches
}

// Whether the answer comes from one of the searches, and no other search has a better one.
pub spec fn Decoded.is_best_of(self, searched: [Search], community: Community) -> Bool {
  (any search in searched {
    search.asn == @asn and identical(search.publication, @publication)
  })
    and @publication.dictionary.gives(community, @entry)
    and (every search in searched {
      if search.describes(community) and @asn != community.first_part() {
        search.asn != community.first_part()
          and every rival in search.publication.dictionary.entries {
            if rival.pattern.matches(community) {
              (@entry.pattern.coverage(), @asn) <= (rival.pattern.coverage(), search.asn)
            }
          }
      }
    })
    and every other: Asn {
      @others.has(other)
        == (other != @asn
          and any search in searched { search.asn == other and search.describes(community) })
    }
}

// Combines what the searches found. A community that none of them found is left out.
pub fn combine(searched: [Search], found: [Positions]) -> Map<Community, Decoded> {
  require found.size == searched.size
  spec is_answered =
    are_answered_by(searched, found) and searched.all_distinct(search => search.asn)
  claim if is_answered {
    every community: Community {
      match result.get(community) {
        none => not any search in searched { search.describes(community) }
        some(answer) => answer.is_best_of(searched, community)
      }
    }
  }

  matches = matches_by_community(searched, found)
  publications = Map.of(searched, search => (search.asn, search.publication))
  var decoded = Map<Community, Decoded>()
  for community, rivals in matches {
    invariant every one, _ in matches { _rest.has(one) or decoded.has(one) }
    invariant if is_answered {
      every one, answer in decoded { answer.is_best_of(searched, one) }
    }

    chosen = choose(community, rivals) else panic("each list has a match")
    Match { asn, position, .. } = chosen
    publication = publications.get(asn) else panic("each match came from a search")
    others = rivals.map(rival => rival.asn).filter(other => other != asn).sorted()
    prove if is_answered {
      every one in rivals {
        any search in searched { search.gives(community, one) }
      }
    }

    prove if is_answered {
      every search in searched {
        if search.describes(community) {
          any one in rivals { search.gives(community, one) }
        }
      }
    }

    prove if is_answered {
      any search in searched {
        search.gives(community, chosen) and identical(search.publication, publication)
      }
    }

    prove every other: Asn {
      others.has(other) == (other != asn and any one in rivals { one.asn == other })
    }

    answer = Decoded { asn, publication, entry: publication.dictionary.entries[position], others }
    prove if is_answered { answer.is_best_of(searched, community) }
    decoded[community] = answer
  }

  decoded
}
