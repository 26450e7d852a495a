// Decodes a pasted list: it chooses the sources, searches each, ranks the matches and fills in the
// reply. lookup_spec.stet says what that reply has to be.
import error
import tasks
import server/http { Request }
import ./answers
import ./as_path { AsPath }
import ./choosing { are_sources_for, sources_for }
import ./community { Community }
import ./dictionary { Dictionary, Entry, has_no_ties }
import ./lookup_reply { Hop, Publisher, Result, Results, RunnerUp }
import ./lookup_spec { beats, is_candidate, is_path_of, is_right, place_along, wins }
import ./paste { Value }
import ./ranking { are_tallies_of, Decoded, Pick, Tallies }
import ./scope { Scope }
import ./source { are_in_order, Search, Source }
import ./state { Asn, database, State }

part decoding_lemmas

// An ordinary BGP message has room for about 1,000 communities.
const max_values = 2_000

pub fn look_up(request: Request, pasted: Str, scope: Scope) -> Results {
  spec listed = paste.read(pasted)

  // What's sent is `results` of the pasted values, so each has one, in order.
  claim if succeeds {
    any results(values, _, _) returned shown {
      identical(values, listed) and identical(result.results, shown)
    }
  }

  // The proof can't see into the cache, so it supposes that a kept answer is one that `run` gives.
  claim if succeeds
      and every answers.for_search(_, search) returned kept { search.is_answered_by(kept) } {
    any sources_for(state, _, _) returned _ {
      if state.is_valid() {
        every at, value in listed {
          if value.community is some(community) {
            is_right(result.results[at], state, scope, community)
          }
        }
      }
    }
  }

  // The path shows the same state as the results do.
  claim if succeeds {
    every sources_for(state, _, _) returned _ { is_path_of(result.path, state, scope) }
  }

  values = paste.read(pasted)
  if values.size > max_values {
    fail error.bad_request(
      "A lookup can have at most {max_values} values.",
      code: "too_many_values",
    )
  }

  // These are read together, so that the reply has each dictionary at one version.
  (sources, path) =
    database.read(request, state => (sources_for(state, values, scope), hops_for(state, scope)))
  var tallies = Tallies()
  for at, source in sources {
    invariant if are_in_order(sources)
        and every answers.for_search(_, search) returned kept { search.is_answered_by(kept) } {
      are_tallies_of(tallies, sources[..at])
    }

    // Neither a kept answer nor a tally waits, so this is what lets other requests run.
    if not tasks.yield_now() {
      fail error.stopped("the lookup was canceled or ran out of time")
    }

    search = Search(source)
    ranking.add_matches(edit tallies, search, answers.for_search(request, search))
  }

  shown = request.compute(() => results(values, sources, tallies))

  // Naming the call lets the proof follow it through `compute`.
  prove any results(_, _, _) returned computed { identical(computed, shown) }
  prove shown.size == values.size
  Results { results: shown, path }
}

fn hops_for(state: State, scope: Scope) -> List<Hop>? {
  claim is_path_of(result, state, scope)

  :along(path) = scope else return none
  listers = state.counted_listers(path.hops)
  path.hops.map(number => {
    asn = Asn.of(number) else return Hop { asn: number }
    if state.publications.get(asn) is some(own) {
      return Hop { asn, operator: own.operator, version: own.version }
    }

    sibling_of = listers.get(asn) else return Hop { asn }
    lister = state.publications.get(sibling_of) else panic("an index only has rows of its table")
    Hop { asn, operator: lister.operator, version: lister.version, sibling_of }
  })
}

fn results(values: [Value], sources: [Source], tallies: Tallies) -> List<Result> {
  claim result.size == values.size
  claim every at, value in values {
    result[at].text == value.text
      and (result[at].status is :unreadable) == (value.community is none)
  }

  // The tallies may have come from the cache, so this only holds if they're what the sources give.
  claim every state: State {
    every scope: Scope {
      if are_sources_for(sources, state, values, scope)
          and are_tallies_of(tallies, sources)
          and state.is_valid() {
        every at, value in values {
          if value.community is some(community) { is_right(result[at], state, scope, community) }
        }
      }
    }
  }

  decoded = ranking.combine(sources, tallies)
  prove every state: State {
    every scope: Scope {
      every value in values {
        if are_sources_for(sources, state, values, scope)
            and are_tallies_of(tallies, sources)
            and state.is_valid() {
          if value.community is some(community) {
            is_right(result_for(value, decoded), state, scope, community)
          }
        }
      }
    }
  } by {
    if value.community is some(community) {
      result_is_right(value, decoded, sources, state, values, scope, community)
    }
  }

  values.map(value => result_for(value, decoded))
}

fn result_for(value: Value, decoded: Map<Community, Decoded>) -> Result {
  text = value.text
  community = value.community else return Result { text, status: :unreadable }
  found = decoded.get(community)
    else return Result { text, status: :unknown, community: community.text() }
  Result {
    text,
    status: :known,
    community: community.text(),
    entry: found.best.entry,
    published_by: publisher(found.best),
    also_described_by: found.others,
    also_described_count: found.other_count,
    runner_up: found.runner_up.map(next => RunnerUp {
      entry: next.entry,
      published_by: publisher(next),
    }),
  }
}

fn publisher(pick: Pick) -> Publisher {
  Pick { asn, place, publication, .. } = pick
  Publisher { asn, operator: publication.operator, version: publication.version, hop: place.hop() }
}
