import ./dictionary { Tie }
import ./ranking { add_dictionary, decode_from }

type Small = u8 where 1 <= it <= 3
type Part = one(Small) | up_to(Small) | any_number

fn Part.text(self) -> Text {
  match self {
    :one(n) => "{n}"
    :up_to(n) => "0-{n}"
    :any_number => "*"
  }
}

test "the indexes miss no dictionary, as versions replace each other" (
  publishes: List<(Small, List<(Part, Part)>)>,
) {
  var state = State {}
  for (asn, parts) in publishes {
    texts = parts.first_items(3).map(((first, second)) => "{first.text()}:{second.text()}")
    add_dictionary(edit state, asn, texts.map(text => text[..])) catch Tie { .. } {}
  }

  var communities = List<Community>()
  for first in 0..=4 {
    for second in 0..=4 { communities.push(:standard(u16(first), u16(second))) }
  }

  everywhere = state.publications.all()
    .keys()
    .map(asn => Source(state, :everyone, asn, [Frozen.of(communities)]))
  values = communities.map(one => Value { text: one.text(), community: one })
  indexed = sources_for(state, values, :everyone)
  expect decode_from(indexed) == decode_from(everywhere)
}
