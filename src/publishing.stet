// The routes that publish dictionaries and show them. Anyone may read a dictionary.
import error
import json { Json }
import server/http { Anyone, Request, Response, SignedIn }
import server/rate
import server/verbs { Verbs }
import ./access
import ./as_path { is_private }
import ./dictionary { Accepted, Category, Entry, has_no_controls, max_entries, Meaning, Tie }
import ./pattern { Pattern, spells }
import ./state { Asn, database, Numbers, OperatorName, Publication, Siblings }

pub fn add_routes(edit router: http.Router<Text>) {
  router.read("GET /dictionaries", list)
  router.read("GET /dictionaries/:asn", show)
  router.with(access.with_publish_key, group => {
    group.write("DELETE /dictionaries/:asn", withdraw)
    group.with(
      http.Options { max_body: 4 << 20 },
      large => large.write("PUT /dictionaries/:asn", publish),
    )
  })
}

pub data Summary is Json {
  asn: Asn,
  operator: Text,
  version: Int,
  published_at: Moment,
  entry_count: Int,
}

pub fn summary(asn: Asn, publication: Publication) -> Summary {
  Publication { operator, version, published_at, dictionary, .. } = publication
  Summary { asn, operator, version, published_at, entry_count: dictionary.entries.size }
}

type PageSize = Int where 1 <= it <= 200
data Wanted is http.Query { from: Text = "", limit: PageSize = 50 }

data Listing { dictionaries: List<Summary>, next: Text? }
Listing is Json { writes_null = true }

fn list(_: Anyone, request: Request, wanted: Wanted) -> Listing {
  database.read(request, state => {
    page = state.publications.all().page(wanted.from, wanted.limit, (asn, row) => summary(asn, row))
    Listing { dictionaries: page.items, next: page.next }
  })
}

data Contents is Json {
  asn: Asn,
  operator: Text,
  version: Int,
  published_at: Moment,
  siblings: List<Asn>?,
  entries: List<Entry>,
}

fn show(_: Anyone, request: Request, asn: Asn) -> Response {
  database.read(request, state => {
    Publication { operator, version, published_at, dictionary, siblings, .. } =
      error.found(state.publications.get(asn))
    http.json_of(200, Contents {
      asn,
      operator,
      version,
      published_at,
      siblings: if siblings.is_empty() { none } else { siblings },
      entries: dictionary.entries,
    })
  })
}

// These are stricter than the saved types, which have to hold what was published in the past.
type DraftOperator = OperatorName
  where not it.is_blank(), "can't be blank",
    has_no_controls(it), "can't have a control character, other than a tab or a line feed"

type DraftMeaning = Meaning
  where has_no_controls(it), "can't have a control character, other than a tab or a line feed"

type DraftCategory = Category
  where has_no_controls(it), "can't have a control character, other than a tab or a line feed"

// The pattern is kept as text, so that a refusal can quote it as its author wrote it.
data DraftEntry is Json { pattern: Text, meaning: DraftMeaning, category: DraftCategory }

type DraftEntries = List<DraftEntry> where it.size <= max_entries
data Draft is Json { operator: DraftOperator, entries: DraftEntries, siblings: Siblings? }

// Looking for ties in a large dictionary is slow enough that one member could keep a core busy.
const publishes = rate.Rate { name: "publishes", n: 60, per: 1m }

fn publish(caller: SignedIn<Text>, request: Request, asn: Asn, draft: Draft) -> Response {
  rate.enforce(publishes, caller.id)
  numbers = check_siblings(asn, draft.siblings else [])
  dictionary = match request.compute(() => check_draft(draft)) {
    :accepted(accepted) => accepted
    :refused(refusal) => return http.json(422, json.encode(refusal))
  }

  database.write(request, caller, (state, tx) => {
    access.permit_changing(state, tx, numbers.asn)

    // A listing takes a sibling whether or not it counts. They're in rising order, so this names
    // the lowest that's taken.
    listers = state.listers(numbers.siblings)
    for sibling in numbers.siblings {
      if listers.get(sibling) is some(lister) and lister != numbers.asn {
        fail error.conflict(
          "AS{lister} already lists {sibling} as a sibling.",
          code: "sibling_taken",
        )
      }
    }

    publication = state.publish(tx, numbers, draft.operator, dictionary)
    http.json_of(if publication.version == 1 { 201 } else { 200 }, summary(asn, publication))
  })
}

// The list's type has already refused one that's too long or has a reserved number.
fn check_siblings(asn: Asn, sent: Siblings) -> Numbers {
  claim succeeds
    == (sent.all_distinct(number => number) and every number in sent {
      number != asn and not is_private(number) and not is_private(asn)
    })

  claim if succeeds { result.asn == asn and is_permutation(result.siblings, sent) }

  for at, number in sent {
    if is_private(asn) { fail bad_siblings("a private AS number can't have any") }
    if is_private(number) { fail bad_siblings("can't have a private AS number") }
    if number == asn {
      fail bad_siblings("can't have the dictionary's own AS number")
    }

    if sent[..at].has(number) { fail bad_siblings("can't have a number twice") }
  }

  Numbers(asn, sent.sorted())
}

fn bad_siblings(reason: error.Sentence) -> error.Error {
  error.with_field(error.bad_request(reason), "siblings")
}

data TieRefusal is Json { error: Text, message: Text, patterns: List<Text>, positions: List<Int> }

type Verdict = accepted(Accepted) | refused(TieRefusal)

fn check_draft(draft: Draft) -> Verdict {
  claim succeeds == every sent in draft.entries { Pattern.read(sent.pattern) is not none }

  // What's accepted is what was sent. Its type says that it has no ties.
  claim if succeeds and result is :accepted(accepted) {
    accepted.dictionary.entries.size == draft.entries.size
      and every at, sent in draft.entries { is_read_as(sent, accepted.dictionary.entries[at]) }
  }

  // A refusal names two patterns that really tie, as they were sent.
  claim if succeeds and result is :refused(refusal) {
    refusal.positions is [earlier, later]
      and 0 <= earlier < later < draft.entries.size
      and refusal.patterns == [draft.entries[earlier].pattern, draft.entries[later].pattern]
      and Pattern.read(refusal.patterns[0]) is some(one)
      and Pattern.read(refusal.patterns[1]) is some(other)
      and one.overlaps(other)
      and one.coverage() == other.coverage()
  }

  var entries = List<Entry>()
  for at, DraftEntry { pattern: written, meaning, category } in draft.entries {
    pattern = error.check_field(
      "entries[{at}].pattern",
      Pattern.read(written),
      "must be like 64500:100, 64500:100-199, 64500:* or 64500:1:*, with each part in its width",
    )

    entries.push(Entry { pattern, meaning, category })
  }

  dictionary = Accepted(entries) catch Tie { earlier, later } {
    (one, other) = (draft.entries[earlier].pattern, draft.entries[later].pattern)
    count = entries[earlier].pattern.coverage()
    return :refused(TieRefusal {
      error: "tied_patterns",
      message: "{one} and {other} overlap and cover equally many values ({count}), so neither would win.",
      patterns: [one, other],
      positions: [earlier, later],
    })
  }

  :accepted(dictionary)
}

spec fn is_read_as(sent: DraftEntry, entry: Entry) -> Bool {
  spells(sent.pattern, entry.pattern)
    and entry.meaning == sent.meaning
    and entry.category == sent.category
}

fn withdraw(caller: SignedIn<Text>, request: Request, asn: Asn) -> Response {
  database.write(request, caller, (state, tx) => {
    if not state.publications.has(asn) { fail error.not_found() }
    access.permit_changing(state, tx, asn)
    state.publications.remove(asn)
    http.empty(204)
  })
}
