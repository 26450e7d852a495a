// The routes that decode a pasted community list.
import error
import format
import json { Json }
import tasks
import url
import server/http { Anyone, Request, Response, SignedIn }
import server/rate
import server/verbs { Verbs }
import ./access
import ./answers
import ./as_path { AsPath }
import ./choosing
import ./community { Community }
import ./dictionary { Dictionary, Entry, has_no_ties }
import ./lookup_reply { Hop, Publisher, Result, Results, RunnerUp }
import ./lookup_spec {
  beats, counts, is_candidate, is_path_of, is_right, place_along, place_of, wins,
}
import ./paste { Value }
import ./ranking { are_tallies_of, Decoded, Pick, Tallies }
import ./scope { Scope }
import ./source { are_in_order, Search, Source }
import ./state { Asn, database, State }

pub fn add_routes(edit router: http.Router<Text>) {
  router.read("GET /lookup", look_up_publicly)
  router.with(access.with_any_key, group => {
    group.with(
      http.Options { max_body: 128 << 10 },
      large => large.read("POST /lookup", look_up_signed_in),
    )
  })
}

// `communities` is the list as a router prints it, and `path` is the route's AS path. With
// `dictionary`, only that AS's is used.
data Lookup is Json { communities: Text, dictionary: Asn?, path: Text? }

// The same fields, in a query string.
data LookupQuery is http.Query { fields: format.Flat<Lookup> }

const known_names = format.names_of<LookupQuery, http.InQuery>()

type PublicLookups {}
PublicLookups is http.Limit { rate = rate.Rate { name: "public_lookups", n: 600, per: 1m } }

fn look_up_publicly(
  _: Anyone<PublicLookups>,
  request: Request,
  query: http.Later<LookupQuery>,
) -> Response {
  refuse_unknown_names(request)
  respond(request, query.read().fields.value)
}

// The library ignores a query's unknown names, and without its `path` a stranger's meaning can win.
// Pages add a name that begins with "_" against caching.
fn refuse_unknown_names(request: Request) {
  (_, query) = request.target().cut('?')
  for url.Param { name, .. } in url.parse_query(query else "") {
    if not known_names.has(name) and not name.starts_with("_") {
      fail error.with_field(error.bad_request("isn't a known field", code: "unknown_name"), name)
    }
  }
}

fn look_up_signed_in(_: SignedIn<Text>, request: Request, asked: Lookup) -> Response {
  respond(request, asked)
}

fn respond(request: Request, asked: Lookup) -> Response {
  path = as_path.read(asked.path else "") catch bad {
    return refuse_path(match bad {
      :bad_word(word) => "\"{word}\" isn't an AS number, such as 3356, AS3356 or 1.10"
      :too_many_hops => "can have at most {as_path.max_hops} hops"
    })
  }

  scope: Scope = match (asked.dictionary, path) {
    (none, none) => :everyone
    (some(asn), none) => :only(asn)
    (none, some(given)) => :along(given)
    (some(_), some(_)) => return refuse_path("can't be used together with dictionary")
  }

  http.json_of(200, look_up(request, asked.communities, scope))
}

data PathRefusal is Json { error: Text = "bad_request", message: Text, field: Text = "path" }

// This isn't an `error.Error`, whose message is logged and so can't quote the caller.
fn refuse_path(reason: Str) -> Response {
  http.json(400, json.encode(PathRefusal { message: "path: {reason}" }))
}

// An ordinary BGP message has room for about 1,000 communities.
const max_values = 2_000

fn look_up(request: Request, pasted: Str, scope: Scope) -> Results {
  spec listed = paste.read(pasted)

  // What's sent is `results` of the pasted values, so each has one, in order.
  claim if succeeds {
    any results(values, _, _) returned shown {
      identical(values, listed) and identical(result.results, shown)
    }
  }

  // The proof can't see into the cache, so it supposes that a kept answer is one that `run` gives.
  claim if succeeds
      and every answers.for_search(_, search) returned kept { search.is_answered_by(kept) } {
    any sources_for(state, _, _) returned _ {
      if state.is_valid() {
        every at, value in listed {
          if value.community is some(community) {
            is_right(result.results[at], state, scope, community)
          }
        }
      }
    }
  }

  // The path shows the same state as the results do.
  claim if succeeds {
    every sources_for(state, _, _) returned _ { is_path_of(result.path, state, scope) }
  }

  values = paste.read(pasted)
  if values.size > max_values {
    fail error.bad_request(
      "A lookup can have at most {max_values} values.",
      code: "too_many_values",
    )
  }

  // These are read together, so that the reply has each dictionary at one version.
  (sources, path) =
    database.read(request, state => (sources_for(state, values, scope), hops_for(state, scope)))
  var tallies = Tallies()
  for at, source in sources {
    invariant if are_in_order(sources)
        and every answers.for_search(_, search) returned kept { search.is_answered_by(kept) } {
      are_tallies_of(tallies, sources[..at])
    }

    // Neither a kept answer nor a tally waits, so this is what lets other requests run.
    if not tasks.yield_now() {
      fail error.stopped("the lookup was canceled or ran out of time")
    }

    search = Search(source)
    ranking.add_matches(edit tallies, search, answers.for_search(request, search))
  }

  shown = request.compute(() => results(values, sources, tallies))

  // Naming the call lets the proof follow it through `compute`.
  prove any results(_, _, _) returned computed { identical(computed, shown) }
  prove shown.size == values.size
  Results { results: shown, path }
}

fn sources_for(state: State, values: [Value], scope: Scope) -> List<Source> {
  claim fails == (scope is :only(asn) and state.publications.row(asn) is none)
  claim if succeeds { are_sources_for(result, state, values, scope) }

  communities = Set.of(values.filter_map(value => value.community))
  match scope {
    :everyone => choosing.sources(state, communities)
    :along(path) => choosing.sources_along(state, communities, path)
    :only(asn) => {
      if not state.publications.has(asn) { fail error.not_found() }
      [Source(state, asn, [Frozen.of(communities.keys())])]
    }
  }
}

fn hops_for(state: State, scope: Scope) -> List<Hop>? {
  claim is_path_of(result, state, scope)

  :along(path) = scope else return none
  listers = state.listers(path.hops)
  path.hops.map(number => {
    asn = Asn.of(number) else return Hop { asn: number }
    if state.publications.get(asn) is some(own) {
      return Hop { asn, operator: own.operator, version: own.version }
    }

    sibling_of = listers.get(asn) else return Hop { asn }
    lister = state.publications.get(sibling_of) else panic("an index only has rows of its table")
    Hop { asn, operator: lister.operator, version: lister.version, sibling_of }
  })
}

fn results(values: [Value], sources: [Source], tallies: Tallies) -> List<Result> {
  claim result.size == values.size
  claim every at, value in values {
    result[at].text == value.text
      and (result[at].status is :unreadable) == (value.community is none)
  }

  // The tallies may have come from the cache, so this only holds if they're what the sources give.
  claim every state: State {
    every scope: Scope {
      if are_sources_for(sources, state, values, scope)
          and are_tallies_of(tallies, sources)
          and state.is_valid() {
        every at, value in values {
          if value.community is some(community) { is_right(result[at], state, scope, community) }
        }
      }
    }
  }

  decoded = ranking.combine(sources, tallies)
  prove every state: State {
    every scope: Scope {
      every value in values {
        if are_sources_for(sources, state, values, scope)
            and are_tallies_of(tallies, sources)
            and state.is_valid() {
          if value.community is some(community) {
            is_right(result_for(value, decoded), state, scope, community)
          }
        }
      }
    }
  } by {
    if value.community is some(community) {
      result_is_right(value, decoded, sources, state, values, scope, community)
    }
  }

  values.map(value => result_for(value, decoded))
}

fn result_for(value: Value, decoded: Map<Community, Decoded>) -> Result {
  text = value.text
  community = value.community else return Result { text, status: :unreadable }
  found = decoded.get(community)
    else return Result { text, status: :unknown, community: community.text() }
  Result {
    text,
    status: :known,
    community: community.text(),
    entry: found.best.entry,
    published_by: publisher(found.best),
    also_described_by: found.others,
    also_described_count: found.other_count,
    runner_up: found.runner_up.map(next => RunnerUp {
      entry: next.entry,
      published_by: publisher(next),
    }),
  }
}

fn publisher(pick: Pick) -> Publisher {
  Pick { asn, place, publication, .. } = pick
  Publisher { asn, operator: publication.operator, version: publication.version, hop: place.hop() }
}

// The best of the sources is the best of the saved entries.
proof fn result_is_right(
  value: Value,
  decoded: Map<Community, Decoded>,
  sources: [Source],
  state: State,
  values: [Value],
  scope: Scope,
  community: Community,
) {
  require are_sources_for(sources, state, values, scope) and state.is_valid()
  require values.has(value) and value.community == community
  require match decoded.get(community) {
    none => not any source in sources { source.has_match(community) }
    some(found) => found.is_best_of(sources, community)
  }

  claim is_right(result_for(value, decoded), state, scope, community)

  prove every asn: Asn {
    is_candidate(state, scope, asn, community)
      == any source in sources { source.asn == asn and source.has_match(community) }
  }

  if decoded.get(community) is some(found) {
    pick_wins(found.best, sources, state, values, scope, community, without: none)
    if found.runner_up is some(next) {
      pick_wins(next, sources, state, values, scope, community, without: found.best.asn)
    }
  }
}

// A pick that no source is ahead of, but for that of `without`, wins among the saved entries.
proof fn pick_wins(
  pick: Pick,
  sources: [Source],
  state: State,
  values: [Value],
  scope: Scope,
  community: Community,
  without: Asn?,
) {
  require are_sources_for(sources, state, values, scope) and state.is_valid()
  require any value in values { value.community == community }
  require pick.is_from(sources, community) and without != pick.asn
  require every source in sources {
    if source.has_match(community) and without != source.asn { pick.is_ahead_of(source, community) }
  }

  claim wins(pick.entry, publisher(pick), state, scope, community, without)

  prove every source in sources {
    every rival in source.publication.dictionary.entries {
      if source.has_match(community)
          and without != source.asn
          and rival.pattern.matches(community) {
        beats(
          state,
          scope,
          community,
          (pick.asn, pick.publication, pick.entry),
          (source.asn, source.publication, rival),
        )
      }
    }
  } by {
    if source.asn != pick.asn {
      share_no_sibling(state, pick.asn, source.asn)
      if scope is :along(path) { share_no_place(state, path, pick.asn, source.asn) }
    } else {
      narrowest_is_alone(pick.publication.dictionary, community, pick.entry, rival)
    }
  }
}

proof fn narrowest_is_alone(
  found_in: Dictionary,
  community: Community,
  entry: Entry,
  rival: Entry,
) {
  require has_no_ties(found_in.entries) and found_in.gives(community, entry)
  require found_in.entries.has(rival) and rival.pattern.matches(community)

  claim rival == entry or entry.pattern.coverage() < rival.pattern.coverage()
}

proof fn share_no_sibling(state: State, one: Asn, other: Asn) {
  require state.is_valid() and one != other

  claim if state.publications.row(one) is some(row)
      and state.publications.row(other) is some(rival) {
    every sibling in row.siblings { not rival.has_sibling(sibling) }
  }
}

proof fn share_no_place(state: State, path: AsPath, one: Asn, other: Asn) {
  require state.is_valid() and one != other

  spec place = place_along(state, path, one)
  claim place == :off_path or place != place_along(state, path, other)
}

// Whether these are only current dictionaries, each once and for values that it counts for, and
// miss none that describes a value.
spec fn are_sources_for(sources: [Source], state: State, values: [Value], scope: Scope) -> Bool {
  are_in_order(sources)
    and (every source in sources {
      source.is_current(state)
        and source.place == place_of(state, scope, source.asn)
        and every community: Community {
          if source.has_match(community) { counts(state, scope, source.asn, community) }
        }
    })
    and every value in values {
      every asn: Asn {
        if value.community is some(community) and is_candidate(state, scope, asn, community) {
          any source in sources { source.asn == asn and source.has_match(community) }
        }
      }
    }
}
