// The routes that decode a pasted community list.
import error
import format
import json { Json }
import url
import server/http { Anyone, Request, Response, SignedIn }
import server/rate
import server/verbs { Verbs }
import ./access
import ./as_path
import ./decoding
import ./scope { Scope }
import ./state { Asn }

pub fn add_routes(edit router: http.Router<Text>) {
  router.read("GET /lookup", look_up_publicly)
  router.with(access.with_any_key, group => {
    group.with(
      http.Options { max_body: 128 << 10 },
      large => large.read("POST /lookup", look_up_signed_in),
    )
  })
}

// `communities` is the list as a router prints it, and `path` is the route's AS path. With
// `dictionary`, only that AS's is used.
data Lookup is Json { communities: Text, dictionary: Asn?, path: Text? }

// The same fields, in a query string.
data LookupQuery is http.Query { fields: format.Flat<Lookup> }

const known_names = format.names_of<LookupQuery, http.InQuery>()

type PublicLookups {}
PublicLookups is http.Limit { rate = rate.Rate { name: "public_lookups", n: 600, per: 1m } }

fn look_up_publicly(
  _: Anyone<PublicLookups>,
  request: Request,
  query: http.Later<LookupQuery>,
) -> Response {
  refuse_unknown_names(request)
  respond(request, query.read().fields.value)
}

// The library ignores a query's unknown names, and without its `path` a stranger's meaning can win.
// Pages add a name that begins with "_" against caching.
fn refuse_unknown_names(request: Request) {
  (_, query) = request.target().cut('?')
  for url.Param { name, .. } in url.parse_query(query else "") {
    if not known_names.has(name) and not name.starts_with("_") {
      fail error.with_field(error.bad_request("isn't a known field", code: "unknown_name"), name)
    }
  }
}

fn look_up_signed_in(_: SignedIn<Text>, request: Request, asked: Lookup) -> Response {
  respond(request, asked)
}

fn respond(request: Request, asked: Lookup) -> Response {
  path = as_path.read(asked.path else "") catch bad {
    return refuse_path(match bad {
      :bad_word(word) => "\"{word}\" isn't an AS number, such as 3356, AS3356 or 1.10"
      :too_many_hops => "can have at most {as_path.max_hops} hops"
    })
  }

  scope: Scope = match (asked.dictionary, path) {
    (none, none) => :everyone
    (some(asn), none) => :only(asn)
    (none, some(given)) => :along(given)
    (some(_), some(_)) => return refuse_path("can't be used together with dictionary")
  }

  http.json_of(200, decoding.look_up(request, asked.communities, scope))
}

data PathRefusal is Json { error: Text = "bad_request", message: Text, field: Text = "path" }

// This isn't an `error.Error`, whose message is logged and so can't quote the caller.
fn refuse_path(reason: Str) -> Response {
  http.json(400, json.encode(PathRefusal { message: "path: {reason}" }))
}
