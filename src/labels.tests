import random

// ---- Which words are labels

test "a word that only mentions communities isn't a label" {
  // FRR prints the alias that an operator has given a community in place of its value.
  expect seen("Community: customer-community 1:1") == "?customer-community 1:1"
  expect seen("co.mmunities com-munity:") == "?co.mmunities ?com-munity:"
  expect seen("customer-community:5") == "?customer-community:5"
  expect seen("bgp-ext-communities=1:1 Route-Communities: 1:2") == "?1:1 1:2"
}

test "a word that only looks like a label of extended communities is a value" {
  expect seen("Transitive-Extended Community: 64500:1") == "?Transitive-Extended 64500:1"
  expect seen("ipv6_ext_communities: 64500:1") == "?ipv6_ext_communities: 64500:1"
}

test "a value that resembles a label's word comes back, unless it's part of one" {
  expect seen(`{"communities": ["extended"], "large": ["1:2:3"]}`) == "?extended 1:2:3"
  expect seen("large, Extended: 1:1") == "?large ?1:1"
  expect seen("extended Standard: 1:1") == "?extended 1:1"
  expect seen("standard to-ext ext-community-in 1:1") == "?standard ?to-ext ?ext-community-in 1:1"
  expect seen(`extended BGP 1:1 "peer": 1:2 large bgp`)
    == "?extended ?BGP 1:1 ?peer 1:2 ?large ?bgp"
  expect seen("Community:: 1:1 large:1:2: 1:2") == "1:1 ?large:1:2: 1:2"
}

test "an alias that resembles part of a label or a type is a value of its own" (
  before: List<Piece>,
  after: List<Piece>,
) {
  alias = each("large", "extended", "ext.", "rt", "ro", "soo")

  // "large Community:" really is a label, and "rt 1:1" an extended community.
  is_type = alias is "rt" | "ro" | "soo"
  if after.first() is some(:label(_)) and not is_type { return }
  if after.first() is some(:plain(:standard(_, _))) and is_type { return }

  expect read("{text_of(before)} {alias} {text_of(after)}")
    == values_of(before)
      + [Value { text: alias, community: none }]
      + values_of(before + after)[values_of(before).size..]
}

test "a label may join its words in other ways, and have BGP between them" {
  for label in [
    "route.extCommunities:", "ext-bgp-communities=", "Ext. BGP Community", "Extcomms:",
  ] {
    expect seen("{label} 1:1 Large BGP Communities: 1:2:3") == "?1:1 1:2:3"
  }
}

// ---- A value right after a label

test "a label needs no space after its colon" (pieces: List<Piece>) {
  expect read(text_of(pieces).replace("y: ", "y:").replace("s: ", "s:")) == values_of(pieces)
}

test "a label of extended communities, or Standard:, needs no space after it" {
  expect seen("route.ext_communities:64500:1 1:1 Standard:64500:2") == "?64500:1 ?1:1 64500:2"
  expect seen(`{"extended":["1:1"],"communities":65537}`) == "?1:1 1:1"
  expect seen(`{ "extended" : [ "1:1" ], "large" : [ "1:2:3" ] }`) == "?1:1 1:2:3"
}

// ---- Where extended communities begin and end

test "a label with ext or extended among its words is of extended communities" {
  for label in [
    "route.ext_communities:",
    "attrs.extended_communities:",
    "Transitive-Extended-Community:",
    "Extended BGP Communities:",
  ] {
    expect seen("{label} 64500:1") == "?64500:1"
  }

  expect seen(each("next-hop-community: 64500:1", "external-communities: 64500:1")) == "64500:1"
}

test "a label in JSON, or Standard:, begins or ends the extended communities" {
  expect seen(`{"extended": ["64500:9"], "standard": ["64500:1"]}`) == "?64500:9 64500:1"
  expect seen("Extended: RT:1:1 Standard: 64500:1") == "?RT:1:1 64500:1"
  expect seen(`{"ext_communities": [], "std_communities": ["64500:1"]}`) == "64500:1"
}

test "a count of the extended communities doesn't end them" {
  expect seen("Carried extended communities: (1 community) Route Target: 64500:1")
    == "?Carried ?1 ?Route ?Target: ?64500:1"
  expect seen("Extended: 1:1 (2 communities) 1:2 Communities 1:3") == "?1:1 ?2 ?1:2 1:3"
}

// Draws a label from words, and says whether one of those makes it a label of extended communities.
fn draw_label(edit rng: random.Rng) -> (Text, Bool) {
  kinds = ["ext", "extended", "large", "standard", "std", "external", "next", "context", "route"]
  last = ["community", "communities"][rng.below(2)]
  words: List<Text> = match rng.below(4) {
    0 => [kinds[rng.below(4)]]
    1 => [kinds[rng.below(3)], " ", ["", "bgp "][rng.below(2)], last]
    else => List
        .filled_by(rng.below(4), _ => (kinds[..] + ["bgp"])[rng.below(kinds.size + 1)])
        .flat_map(word => [word, [".", "-", "_"][rng.below(3)]])
        .map(word => copy word)
      + [last]
  }

  cased = words.map(word => if rng.below(2) == 0 { word.upper_ascii() } else { copy word })
  quote = ["", "\"", "'"][rng.below(3)]
  ("{quote}{cased.join("")}{quote}:", words.has("ext") or words.has("extended"))
}

test "under any labels, each value comes back, and is decoded unless its label says extended" (
  seed: u64,
) {
  var rng = random.new(seed), pasted = "", expected = List<Text>()
  for section in 0..8 {
    (label, is_extended) = draw_label(edit rng)
    values = List.filled_by(rng.below(3), at => "{section}:{at}")
    listed = if rng.below(2) == 0 {
      "[{values.map(one => "\"{one}\"").join(",")}],"
    } else {
      values.join(" ")
    }

    pasted.add("{label} {listed}\n")
    for value in values {
      expected.push(if is_extended { "?{value}" } else { value })
    }
  }

  expect seen(pasted) == expected.join(" ")
}
