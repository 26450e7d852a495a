import server/saved_state
import ./choosing { sources_for }
import ./dictionary { Accepted }
import ./paste
import ./samples { community_of, entries_of }
import ./state { Numbers, State }

pub fn add_dictionary(edit state: State, asn: Asn, patterns: [Str]) {
  tx = saved_state.fake_tx("ann", Moment.epoch())
  _ = state.publish(tx, Numbers(asn, []), "Example", Accepted(entries_of(patterns)))
}

pub fn decode_from(searched: [Source]) -> Map<Community, Decoded> {
  var tallies = Tallies()
  for source in searched {
    search = Search(source)
    add_matches(edit tallies, search, search.run())
  }

  combine(searched, tallies)
}

fn answer(state: State, text: Str) -> Text {
  value = community_of(text)
  searched = sources_for(state, paste.read(text), :everyone)
  decoded = decode_from(searched)
  found = decoded.get(value) else return "unknown"
  "{found.best.entry.pattern} of AS{found.best.asn}, also {found.others}"
}

test "a stranger's narrower pattern doesn't override an operator on its own values" {
  var state = State {}
  add_dictionary(edit state, 100, ["100:0-999", "100:*:*"])
  add_dictionary(edit state, 7, ["100:5", "100:1000", "100:1:1"])
  expect answer(state, "100:5") == "100:0-999 of AS100, also [7]"
  expect answer(state, "100:1:1") == "100:*:* of AS100, also [7]"
  expect answer(state, "100:1000") == "100:1000 of AS7, also []"
  expect answer(state, "100:1001") == "unknown"
}

test "among other operators the most specific pattern wins, and then the lowest AS number" {
  var state = State {}
  add_dictionary(edit state, 9, ["65000:1", "65000:2"])
  add_dictionary(edit state, 8, ["65000:1"])
  add_dictionary(edit state, 1, ["64512-65534:*"])
  expect answer(state, "65000:1") == "65000:1 of AS8, also [1, 9]"
  expect answer(state, "65000:2") == "65000:2 of AS9, also [1]"
  expect answer(state, "64512:2") == "64512-65534:* of AS1, also []"
}
