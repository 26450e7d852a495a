// The routes that decode a pasted community list.
import error
import json { Json }
import server/http { Anyone, Request, SignedIn }
import server/rate
import server/verbs { Verbs }
import ./access
import ./answers
import ./community { Community }
import ./decoding { Decoded, Search }
import ./dictionary { Entry }
import ./paste { Value }
import ./state { Asn, database, State }

pub fn add_routes(edit router: http.Router<Text>) {
  router.read("GET /lookup", look_up_publicly)
  router.with(access.with_any_key, group => {
    group.with(
      http.Options { max_body: 128 << 10 },
      large => large.read("POST /lookup", look_up_signed_in),
    )
  })
}

// `communities` is the list as a router prints it. With `dictionary`, only that AS's is used.
data LookupQuery is http.Query { communities: Text, dictionary: Asn? }
data LookupBody is Json { communities: Text, dictionary: Asn? }

type PublicLookups {}
PublicLookups is http.Limit { rate = rate.Rate { name: "public_lookups", n: 600, per: 1m } }

fn look_up_publicly(_: Anyone<PublicLookups>, request: Request, asked: LookupQuery) -> Results {
  look_up(request, asked.communities, asked.dictionary)
}

fn look_up_signed_in(_: SignedIn<Text>, request: Request, asked: LookupBody) -> Results {
  look_up(request, asked.communities, asked.dictionary)
}

// An ordinary BGP message has room for about 1,000 communities.
const max_values = 2_000

fn look_up(request: Request, pasted: Str, only: Asn?) -> Results {
  values = paste.read(pasted)
  if values.size > max_values {
    fail error.bad_request(
      "A lookup can have at most {max_values} values.",
      code: "too_many_values",
    )
  }

  communities = Set.of(values.filter_map(value => value.community))
  searches = database.read(request, state => searches_for(state, communities, only))
  found = searches.map(search => answers.for_search(request, search))
  request.compute(() => Results { results: results(values, decoding.combine(searches, found)) })
}

fn searches_for(state: State, communities: Set<Community>, only: Asn?) -> List<Search> {
  asn = only else return decoding.searches(state, communities)
  [
    Search {
      asn,
      publication: error.found(state.publications.get(asn)),
      communities: communities.keys(),
    },
  ]
}

data Results is Json { results: List<Result> }

// A value is `unknown` if no dictionary describes it, and `unreadable` if it isn't a community.
type Status = known | unknown | unreadable

data Result {
  text: Text,
  status: Status,
  community: Text? = none,
  entry: Entry? = none,
  published_by: Publisher? = none,
  also_described_by: List<Asn>? = none,
}

data Publisher { asn: Asn, operator: Text, version: Int }

fn results(values: [Value], decoded: Map<Community, Decoded>) -> List<Result> {
  claim result.size == values.size
  claim every at, value in values {
    result[at].text == value.text
      and (result[at].status is :unreadable) == (value.community is none)
  }

  values.map(value => result_for(value, decoded))
}

fn result_for(value: Value, decoded: Map<Community, Decoded>) -> Result {
  text = value.text
  community = value.community else return Result { text, status: :unreadable }
  found = decoded.get(community)
    else return Result { text, status: :unknown, community: community.text() }
  Result {
    text,
    status: :known,
    community: community.text(),
    entry: found.entry,
    published_by: Publisher {
      asn: found.asn,
      operator: found.publication.operator,
      version: found.publication.version,
    },
    also_described_by: found.others,
  }
}
