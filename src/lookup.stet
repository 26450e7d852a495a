// The routes that decode a pasted community list.
import error
import json { Json }
import tasks
import server/http { Anyone, Request, SignedIn }
import server/rate
import server/verbs { Verbs }
import ./access
import ./answers
import ./community { Community }
import ./decoding { are_in_order, are_tallies_of, Decoded, is_summed_up, Search, Source, Tallies }
import ./dictionary { Entry }
import ./paste { Value }
import ./state { Asn, database, Publication, State }

pub fn add_routes(edit router: http.Router<Text>) {
  router.read("GET /lookup", look_up_publicly)
  router.with(access.with_any_key, group => {
    group.with(
      http.Options { max_body: 128 << 10 },
      large => large.read("POST /lookup", look_up_signed_in),
    )
  })
}

// `communities` is the list as a router prints it. With `dictionary`, only that AS's is used.
data LookupQuery is http.Query { communities: Text, dictionary: Asn? }
data LookupBody is Json { communities: Text, dictionary: Asn? }

type PublicLookups {}
PublicLookups is http.Limit { rate = rate.Rate { name: "public_lookups", n: 600, per: 1m } }

fn look_up_publicly(_: Anyone<PublicLookups>, request: Request, asked: LookupQuery) -> Results {
  look_up(request, asked.communities, asked.dictionary)
}

fn look_up_signed_in(_: SignedIn<Text>, request: Request, asked: LookupBody) -> Results {
  look_up(request, asked.communities, asked.dictionary)
}

// An ordinary BGP message has room for about 1,000 communities.
const max_values = 2_000

fn look_up(request: Request, pasted: Str, only: Asn?) -> Results {
  spec listed = paste.read(pasted)

  // What's sent is `results` of the pasted values, so each has one, in order.
  claim if succeeds {
    any results(values, _, _) returned shown {
      identical(values, listed) and identical(result.results, shown)
    }
  }

  // The proof can't see into the cache, so it supposes that a kept answer is one that `run` gives.
  claim if succeeds
      and every answers.for_search(_, search) returned kept { search.is_answered_by(kept) } {
    any sources_for(state, _, _) returned _ {
      if state.is_valid() {
        every at, value in listed {
          if value.community is some(community) {
            is_right(result.results[at], state, only, community)
          }
        }
      }
    }
  }

  values = paste.read(pasted)
  if values.size > max_values {
    fail error.bad_request(
      "A lookup can have at most {max_values} values.",
      code: "too_many_values",
    )
  }

  sources = database.read(request, state => sources_for(state, values, only))
  var tallies = Tallies()
  for at, source in sources {
    invariant if are_in_order(sources)
        and every answers.for_search(_, search) returned kept { search.is_answered_by(kept) } {
      are_tallies_of(tallies, sources[..at])
    }

    // Neither a kept answer nor a tally waits, so this is what lets other requests run.
    if not tasks.yield_now() {
      fail error.stopped("the lookup was canceled or ran out of time")
    }

    search = Search(source)
    decoding.add_matches(edit tallies, search, answers.for_search(request, search))
  }

  shown = request.compute(() => results(values, sources, tallies))

  // Naming the call lets the proof follow it through `compute`.
  prove any results(_, _, _) returned computed { identical(computed, shown) }
  prove shown.size == values.size
  Results { results: shown }
}

fn sources_for(state: State, values: [Value], only: Asn?) -> List<Source> {
  claim fails == (only is some(asn) and state.publications.row(asn) is none)
  claim if succeeds { are_sources_for(result, state, values, only) }

  communities = Set.of(values.filter_map(value => value.community))
  asn = only else return decoding.sources(state, communities)
  [
    Source {
      asn,
      publication: error.found(state.publications.get(asn)),
      groups: [Frozen.of(communities.keys())],
    },
  ]
}

data Results is Json { results: List<Result> }

// A value is `unknown` if no dictionary describes it, and `unreadable` if it isn't a community.
type Status = known | unknown | unreadable

data Result {
  text: Text,
  status: Status,
  community: Text? = none,
  entry: Entry? = none,
  published_by: Publisher? = none,
  also_described_by: List<Asn>? = none,
  also_described_count: Int? = none,
}

data Publisher { asn: Asn, operator: Text, version: Int }

fn results(values: [Value], sources: [Source], tallies: Tallies) -> List<Result> {
  claim result.size == values.size
  claim every at, value in values {
    result[at].text == value.text
      and (result[at].status is :unreadable) == (value.community is none)
  }

  // The tallies may have come from the cache, so this only holds if they're what the sources give.
  claim every state: State {
    every only: Asn? {
      if are_sources_for(sources, state, values, only)
          and are_tallies_of(tallies, sources)
          and state.is_valid() {
        every at, value in values {
          if value.community is some(community) { is_right(result[at], state, only, community) }
        }
      }
    }
  }

  decoded = decoding.combine(sources, tallies)
  values.map(value => result_for(value, decoded))
}

fn result_for(value: Value, decoded: Map<Community, Decoded>) -> Result {
  text = value.text
  community = value.community else return Result { text, status: :unreadable }
  found = decoded.get(community)
    else return Result { text, status: :unknown, community: community.text() }
  Result {
    text,
    status: :known,
    community: community.text(),
    entry: found.entry,
    published_by: Publisher {
      asn: found.asn,
      operator: found.publication.operator,
      version: found.publication.version,
    },
    also_described_by: found.others,
    also_described_count: found.other_count,
  }
}

// Whether this is the result that a community has to get. It's worded in terms of the saved
// entries alone, and not of how they're searched.
spec fn is_right(shown: Result, state: State, only: Asn?, community: Community) -> Bool {
  shown.community == community.text() and match shown.status {
    :unreadable => false
    :unknown => shown.entry is none
      and every asn: Asn { not describes(state, only, asn, community) }
    :known => shown.entry is some(entry)
      and shown.published_by is some(by)
      and shown.also_described_by is some(others)
      and shown.also_described_count is some(count)
      and in_scope(state, only, by.asn) is some(row)
      and (by.operator, by.version) == (row.operator, row.version)
      and row.dictionary.entries.has(entry)
      and entry.pattern.matches(community)
      and (any all: List<Asn> {
        is_summed_up(all, others, count) and every asn: Asn {
          all.has(asn) == (asn != by.asn and describes(state, only, asn, community))
        }
      })
      and every asn: Asn {
        if in_scope(state, only, asn) is some(other) {
          every rival in other.dictionary.entries {
            if rival.pattern.matches(community) { beats(community, by.asn, entry, asn, rival) }
          }
        }
      }
  }
}

// Within a dictionary the narrower entry wins outright. Between two, the value's own AS comes
// first.
spec fn beats(community: Community, asn: Asn, entry: Entry, rival_asn: Asn, rival: Entry) -> Bool {
  (coverage, rival_coverage) = (entry.pattern.coverage(), rival.pattern.coverage())
  if asn == rival_asn { return rival == entry or coverage < rival_coverage }
  if rival_asn == community.first_part() { return false }
  asn == community.first_part() or (coverage, asn) < (rival_coverage, rival_asn)
}

// The dictionary that a lookup may use for this AS number, if there is one.
spec fn in_scope(state: State, only: Asn?, asn: Asn) -> Publication? {
  if only is none or only == asn { state.publications.row(asn) } else { none }
}

spec fn describes(state: State, only: Asn?, asn: Asn, community: Community) -> Bool {
  in_scope(state, only, asn) is some(row) and row.dictionary.describes(community)
}

// Whether these are only current dictionaries, each once, and miss none that describes a value.
spec fn are_sources_for(sources: [Source], state: State, values: [Value], only: Asn?) -> Bool {
  are_in_order(sources)
    and (every source in sources {
      identical(in_scope(state, only, source.asn), some(source.publication))
    })
    and every value in values {
      every asn: Asn {
        if value.community is some(community) and describes(state, only, asn, community) {
          any source in sources { source.asn == asn and source.describes(community) }
        }
      }
    }
}
