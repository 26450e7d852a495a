import server/saved_state
import ./choosing { sources_for }
import ./community
import ./dictionary { Accepted, Tie }
import ./paste
import ./pattern { Pattern }
import ./state { Numbers, State }

fn add(edit state: State, asn: Asn, patterns: [Str]) {
  entries = patterns.map(text => Entry {
    pattern: Pattern.read(text) else panic("that isn't a pattern"),
    meaning: "meaning",
    category: "origin",
  })

  tx = saved_state.fake_tx("ann", Moment.epoch())
  _ = state.publish(tx, Numbers(asn, []), "Example", Accepted(entries))
}

fn decode_from(searched: [Source]) -> Map<Community, Decoded> {
  var tallies = Tallies()
  for source in searched {
    search = Search(source)
    add_matches(edit tallies, search, search.run())
  }

  combine(searched, tallies)
}

fn answer(state: State, text: Str) -> Text {
  value = community.read(text) else panic("that isn't a community")
  searched = sources_for(state, paste.read(text), :everyone)
  decoded = decode_from(searched)
  found = decoded.get(value) else return "unknown"
  "{found.best.entry.pattern} of AS{found.best.asn}, also {found.others}"
}

test "a stranger's narrower pattern doesn't override an operator on its own values" {
  var state = State {}
  add(edit state, 100, ["100:0-999", "100:*:*"])
  add(edit state, 7, ["100:5", "100:1000", "100:1:1"])
  expect answer(state, "100:5") == "100:0-999 of AS100, also [7]"
  expect answer(state, "100:1:1") == "100:*:* of AS100, also [7]"
  expect answer(state, "100:1000") == "100:1000 of AS7, also []"
  expect answer(state, "100:1001") == "unknown"
}

test "among other operators the most specific pattern wins, and then the lowest AS number" {
  var state = State {}
  add(edit state, 9, ["65000:1", "65000:2"])
  add(edit state, 8, ["65000:1"])
  add(edit state, 1, ["64512-65534:*"])
  expect answer(state, "65000:1") == "65000:1 of AS8, also [1, 9]"
  expect answer(state, "65000:2") == "65000:2 of AS9, also [1]"
  expect answer(state, "64512:2") == "64512-65534:* of AS1, also []"
}

type Small = u8 where 1 <= it <= 3
type Part = one(Small) | up_to(Small) | any_number

fn Part.text(self) -> Text {
  match self {
    :one(n) => "{n}"
    :up_to(n) => "0-{n}"
    :any_number => "*"
  }
}

test "the indexes miss no dictionary, as versions replace each other" (
  publishes: List<(Small, List<(Part, Part)>)>,
) {
  var state = State {}
  for (asn, parts) in publishes {
    texts = parts.first_items(3).map(((first, second)) => "{first.text()}:{second.text()}")
    add(edit state, asn, texts.map(text => text[..])) catch Tie { .. } {}
  }

  var communities = List<Community>()
  for first in 0..=4 {
    for second in 0..=4 { communities.push(:standard(u16(first), u16(second))) }
  }

  everywhere = state.publications.all()
    .keys()
    .map(asn => Source(state, :everyone, asn, [Frozen.of(communities)]))
  values = communities.map(one => paste.Value { text: one.text(), community: one })
  indexed = sources_for(state, values, :everyone)
  expect decode_from(indexed) == decode_from(everywhere)
}
