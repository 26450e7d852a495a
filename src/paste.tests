// labels.tests has the tests of labels, and shares these helpers.
import random

// Shows each value as its community, or as "?" and its text if it isn't one.
fn seen(pasted: Str) -> Text {
  read(pasted).map(value => value.community?.text() else "?{value.text}").join(" ")
}

// ---- Notations

test "a list of communities is read whole" (communities: List<Community>) {
  pasted = communities.map(one => one.text()).join(each(" ", ",", "\n"))
  expect read(pasted) == communities.map(one => Value { text: one.text(), community: one })
}

test "a value keeps the text that it was pasted with" {
  expect read("(64500, 1, 2) NO_EXPORT 1:2").map(value => value.text)
    == ["(64500, 1, 2)", "NO_EXPORT", "1:2"]
}

test "what can't be read is kept in its place" {
  expect seen("1:1 65536:1 01:1 100 large:1:2 é (1,65536) 1:1 rt")
    == "1:1 ?65536:1 ?01:1 ?100 ?large:1:2 ?é ?(1,65536) 1:1 ?rt"

  expect seen("(1,2 (3,4)") == "?1 ?2 3:4" and seen(" ,\n") == ""
}

test "a bare number is a community only if it needs both halves, and fits in them" {
  expect seen("0 65535 65536 65537 131071") == "?0 ?65535 1:0 1:1 1:65535"
  expect seen("4294967295 4294967296 065536") == "65535:65535 ?4294967296 ?065536"
}

// These are from IANA's registry of well-known communities, as 32-bit numbers. "internet", "gshut"
// and "local-AS" are Cisco's names, and "planned-shut" is GoBGP's.
const well_known: List<(Text, u32)> = [
  ("internet", 0),
  ("graceful-shutdown", 0xffff_0000),
  ("gshut", 0xffff_0000),
  ("planned-shut", 0xffff_0000),
  ("accept-own", 0xffff_0001),
  ("route-filter-translated-v4", 0xffff_0002),
  ("route-filter-v4", 0xffff_0003),
  ("route-filter-translated-v6", 0xffff_0004),
  ("route-filter-v6", 0xffff_0005),
  ("llgr-stale", 0xffff_0006),
  ("no-llgr", 0xffff_0007),
  ("accept-own-nexthop", 0xffff_0008),
  ("standby-pe", 0xffff_0009),
  ("blackhole", 0xffff_029a),
  ("no-export", 0xffff_ff01),
  ("no-advertise", 0xffff_ff02),
  ("no-export-subconfed", 0xffff_ff03),
  ("local-AS", 0xffff_ff03),
  ("no-peer", 0xffff_ff04),
]

test "each well-known name is read as its value, however it's spelled" {
  for (name, number) in well_known {
    for text in [name, name.upper_ascii().replace("-", "_"), name.replace("-", "")] {
      expect seen(text) == "{number / 65_536}:{number % 65_536}"
    }
  }

  expect seen("no-exports black export") == "?no-exports ?black ?export"
}

// ---- Extended communities

test "an extended community isn't taken for a standard one" {
  expect seen("Extended Community: RT:64500:1 target:64500:1") == "?RT:64500:1 ?target:64500:1"
  expect seen("rt 64500:1 (ro, 64500, 1) 1:2") == "?rt 64500:1 ?(ro, 64500, 1) 1:2"
  expect seen("Ext. Communities: rt 64500:1 (ro, 64500, 1) 1:2\nLarge: 1:2:3")
    == "?rt 64500:1 ?(ro, 64500, 1) ?1:2 1:2:3"
}

test "rt, ro or soo, in any case, takes the value after it, unless that's a large community" {
  expect seen("SOO 1:1 Ro: 1:2 rt 1:2:3 1:3") == "?SOO 1:1 ?Ro: 1:2 ?rt 1:2:3 1:3"
  expect read("SOO 1:1 Ro: 1:2 rt 1:2:3 1:3").map(value => value.text)
    == ["SOO 1:1", "Ro: 1:2", "rt", "1:2:3", "1:3"]
}

test "a piece of another kind of value isn't decoded as a standard community" {
  expect seen(`{Extcomms: [64500:100], [64500:200]}`) == "?64500:100 ?64500:200"  // GoBGP
  expect seen("Ext-Community: <RT: 64500:1>") == "?RT: 64500:1"                   // H3C
  expect seen("Ext-Community:RT <100 : 4227072100>") == "?RT <100 : 4227072100>"  // Huawei
  expect seen(`"large-community": [[4200000000, 1, 2]]`) == "4200000000:1:2"      // ExaBGP
}

// ---- Spaces and separators

// Unicode's White_Space property, and then the zero-width space and the byte-order mark.
const spaces = "\t\n\u{b}\u{c}\r \u{85}\u{a0}\u{1680}\u{2000}\u{2001}\u{2002}\u{2003}\u{2004}"
  + "\u{2005}\u{2006}\u{2007}\u{2008}\u{2009}\u{200a}\u{2028}\u{2029}\u{202f}\u{205f}\u{3000}"
  + "\u{200b}\u{feff}"

const punctuation = ",;|=\"'[]\{}<>()"

test "a bar separates values, as in a line from bgpdump" {
  expect seen("0|0|3356:1 3356:2 3356:3|NAG||") == "?0 ?0 3356:1 3356:2 3356:3 ?NAG"
}

test "a byte-order mark and a document's spaces aren't part of a value" {
  pasted = "\u{feff}3356:1\u{2009}3356:2\u{200b}\u{3000}no-export\u{c}(3356,\u{202f}3)"
  expect seen(pasted) == "3356:1 3356:2 65535:65281 3356:3"
  expect read(pasted)[0].text == "3356:1"
}

test "a character separates two values if and only if it's a space or punctuation" {
  for code in u32(0)..=0xffff {
    between = Char.of(code) else continue
    pasted = "1:2{between}3:4"
    expect read(pasted).map(value => value.text)
      == if (spaces + punctuation).contains("{between}") { ["1:2", "3:4"] } else { [pasted] }
  }
}

// ---- Brackets

test "names in parentheses are a list, and not a tuple" {
  expect seen(each("(no-export, blackhole)", "(Community no-export, blackhole)"))
    == "65535:65281 65535:666"
  expect seen("(65537, no-export)") == "1:1 65535:65281"
}

test "an array is one value only if it's in another, and its numbers make a community" {
  expect seen("[4227072100, 4227072101, 4227072102]") == "64500:100 64500:101 64500:102"
  expect seen("[[4227072100, 4227072101], [1, 2], [1, 2") == "64500:100 64500:101 1:2 ?1 ?2"
}

test "a list in brackets is still read" {
  expect seen("(no-export, blackhole)") == "65535:65281 65535:666"
  expect seen("[219938818, 219938939]") == "3356:2 3356:123"
  expect seen(`["no-export", "my-alias"]`) == "65535:65281 ?my-alias"
  expect seen("(no-export RT:64500:1)") == "65535:65281 ?RT:64500:1"
  expect seen("(see 64500:2)") == "?see 64500:2"
}

test "parentheses around a list that has a name change nothing, if it can all be read" (
  numbers: List<u32>,
  at: u8,
) {
  quote = each("", "'", "\"")
  words = [well_known[at % well_known.size].0] + numbers.map(number => "{number}")
  listed = words.map(word => "{quote}{word}{quote}").join(each(",", " ", ";")) + ", 65537"
  is_readable = numbers.all(number => number > 0xffff)
  expect read("({listed})") == read(listed)
    .map(value => if is_readable { value } else { Value { ..value, community: none } })
}

test "a comment, or a piece of a value that's too wide, isn't read as a community" {
  expect seen("64500:1 (Internet Exchange) 64500:2 (Do not blackhole) no-export")
    == "64500:1 ?Internet ?Exchange 64500:2 ?Do ?not ?blackhole 65535:65281"
  expect seen("[[64500, 1], [70000, 1]]") == "64500:1 ?70000 ?1"
  expect seen("Large Community: [396982, 1, 2]") == "?396982 ?1 ?2"
  expect seen("(64500, 100000") == "?64500 ?100000"
}

test "a bracket closes only a pair of its own kind" {
  expect seen("(not ] blackhole) 65537") == "?not ?blackhole 1:1"
  expect seen("[(not] blackhole") == "?not ?blackhole"
  expect seen("(not [7) 65537 blackhole] 65537 blackhole")
    == "?not ?7 ?65537 65535:666 1:1 65535:666"
}

test "braces and angle brackets aren't pairs" {
  expect seen(`{not blackhole} <not 65537>`) == "?not 65535:666 ?not 1:1"
  expect seen(`(not {blackhole})`) == "?not ?blackhole"
}

// What can stand in brackets. `prose` is unreadable and has no colon, and `other` is neither that,
// a name nor a bare number. Each has its text, and how it's seen by itself.
table Sample | text: Str    | alone: Str    | kind: SampleKind {
  well_known | "blackhole"  | "65535:666"   | :name
  bare       | "65537"      | "1:1"         | :number
  comment    | "not"        | "?not"        | :prose
  small      | "7"          | "?7"          | :prose
  wide_tuple | "(70000, 1)" | "?(70000, 1)" | :prose
  standard   | "1:2"        | "1:2"         | :other
  tuple      | "(1, 2)"     | "1:2"         | :other
  wide       | "70000:1"    | "?70000:1"    | :other
  target     | "rt 1:1"     | "?rt 1:1"     | :other
  label      | "Community"  | ""            | :other
}

type SampleKind = name | number | prose | other
type Around = nothing | parentheses | square_brackets

// Draws what one pair holds, among other pairs. Returns its text, and how each value has to be
// seen.
fn draw_nested(edit rng: random.Rng, around: Around, depth: Int) -> (Text, List<Text>) {
  own = List.filled_by(rng.below(4), _ => Sample.all[rng.below(Sample.all.size)])
  has_prose = own.any(sample => sample.kind is :prose)
  var text = "", expected = List<Text>()
  for at in 0..=own.size {
    if depth > 0 and rng.below(2) == 0 {
      inner = if rng.below(2) == 0 { Around.parentheses } else { :square_brackets }
      (inside, values) = draw_nested(edit rng, inner, depth - 1)
      text.add(if inner is :parentheses { "({inside})" } else { "[{inside}]" })
      expected.append(values)
    }

    sample = own.get(at) else break
    text.add(" {sample.text} ")
    is_doubted = match (sample.kind, around) {
      (:name | :number, :parentheses) | (:number, :square_brackets) => has_prose
      else => false
    }

    if sample is :label { continue }
    expected.push(if is_doubted { "?{sample.text}" } else { sample.alone })
  }

  (text, expected)
}

test "a name or a bare number is read unless its innermost pair holds prose" (seed: u64) {
  var rng = random.new(seed)
  (text, expected) = draw_nested(edit rng, :nothing, 3)

  // A bracket that closes nothing is punctuation, and a pair that's left open runs to the end.
  unclosed = text[..(text.find_last(' ') else 0)]
  for pasted in [text, "]){text}", unclosed] { expect seen(pasted) == expected.join(" ") }
}

// ---- Nothing is lost

test "a value isn't lost in the word beside it" {
  expect seen("Community:no-export Large-Community:64500:1:2") == "65535:65281 64500:1:2"  // Huawei
  expect seen("Community: 1:1 ro\nLarge Community: 64500:1:2") == "1:1 ?ro 64500:1:2"
  expect seen("Community: large 1:1") == "?large 1:1"
  expect seen("('no-export', 4227072100)") == "65535:65281 64500:100"
}

fn digits_in(text: Str) -> List<u8> { text.bytes.filter(byte => byte.is_digit()) }

test "no digit of any text is dropped" (pieces: List<Text>) {
  pasted = pieces.join(each("", " ", "(", "1,2)"))
  expect digits_in(read(pasted).map(value => value.text).join("")) == digits_in(pasted)
}

fn has_label_word(text: Str) -> Bool {
  ["communit", "large", "ext", "standard"].any(word => text.lower_ascii().contains(word))
}

fn without_punctuation(text: Str) -> List<Char> {
  dropped = (spaces + punctuation + ":").char_list()
  text.char_list().filter(c => not dropped.has(c))
}

test "nothing but punctuation is dropped from a text that has no label" (pieces: List<Text>) {
  pasted = pieces.filter(piece => not has_label_word(piece)).join(each(" ", "(", ",", "a, b)"))
  expect without_punctuation(read(pasted).map(value => value.text).join(" "))
    == without_punctuation(pasted)
}

// A piece of a router's output. `name` and `label` are positions in a list, and wrap around.
type Piece = plain(Community) | tuple(Community) | name(u8) | alias(Alias) | label(u8)
type Alias = customer | customer_community | communities_in | large_peers | external

const labels: List<Text> = [
  "Community:",
  "Communities",
  "Large Community :",
  "BGP.large_community:",
  "Ext. Communities:",
  ".large-communities=",
]

// Returns the value that the piece has to come back as, or none for a label.
fn Piece.value(self) -> Value? {
  match self {
    :plain(one) => Value { text: one.text(), community: one }
    :tuple(one) => Value { text: "({one.text().replace(":", ", ")})", community: one }
    :name(at) => {
      (name, number) = well_known[at % well_known.size]
      Value { text: name, community: :standard(u16(number / 65_536), u16(number % 65_536)) }
    }
    :alias(alias) => Value { text: alias.name, community: none }
    :label(_) => none
  }
}

fn Piece.text(self) -> Text {
  if self is :label(at) { return labels[at % labels.size] }
  @value()?.text else panic("only a label has no value")
}

fn text_of(pieces: [Piece]) -> Text { pieces.map(piece => piece.text()).join(" ") }

// What follows the label of extended communities keeps its text, and isn't decoded.
fn values_of(pieces: [Piece]) -> List<Value> {
  var values = List<Value>(), label = ""
  for piece in pieces {
    match piece.value() {
      none => label = piece.text()
      some(value) => values.push(
        if label.starts_with("Ext") { Value { ..value, community: none } } else { value }
      )
    }
  }

  values
}

test "every value comes back in order, among any labels and punctuation" (pieces: List<Piece>) {
  listed = pieces.map(piece => piece.text()).join(each(" ", ",", ", ", ";\r\n"))
  values = values_of(pieces)
  expect read(each(listed, "[{listed}]")) == values

  // In parentheses, an unreadable word with no colon takes the names with it.
  has_prose = values.any(value => value.community is none and not value.text.has(':'))
  expect read("({listed})") == values.map(value => {
    is_name = well_known.any(((name, _)) => name == value.text)
    if has_prose and is_name { Value { ..value, community: none } } else { value }
  })
}

test "every value comes back in order, whatever is before, between and after them" (
  pieces: List<Piece>,
  seed: u64,
) {
  var rng = random.new(seed)
  gaps = (spaces + ",;|").char_list()
  listed = [""] + pieces.map(piece => piece.text())
  pasted = listed.map(text => "{text}{gaps[rng.below(gaps.size)]}{gaps[rng.below(gaps.size)]}")
  expect read(pasted.join("")) == values_of(pieces)
}

// ---- Routers' formats

test "each router's output gives the same communities" {
  expect seen(
    each(
      "Community: 64500:100 no-export\r\n  Large Community: 64500:1:2",  // Cisco, Arista and FRR
      "Community: 4227072100 no-export\nLarge Community: 64500:1:2",  // Cisco's older format
      "Communities: 64500:100 no-export large:64500:1:2",  // Junos
      "BGP.community: (64500,100) (65535,65281)\n\tBGP.large_community: (64500, 1, 2)",  // BIRD
      "Community: <64500:100>, no-export\nLarge-Community: <64500:1:2>",  // Huawei
      "Community      : 64500:100 no-export 64500:1:2",  // Nokia
      "Communities: 64500:100 NO_EXPORT\nLarge Communities: 64500:1:2",  // OpenBGPD
      ".communities=64500:100,no-export .large-communities=64500:1:2",  // MikroTik
      `{Communities: 64500:100, no-export} {LargeCommunity: [ 64500:1:2]}`,  // GoBGP
      `["64500:100","65535:65281","64500:1:2"]`,
      "(64500:100,\u{a0}noExport, 64500:1:2)",
    )
  ) == "64500:100 65535:65281 64500:1:2"
}

data Route { standard: List<(u16, u16)>, extended: List<(u16, u32)>, large: List<(u32, u32, u32)> }

// How a router prints one kind of community. In `value`, A, B and C stand for the parts.
data Format { label: Text, value: Text, separator: Text = " ", end: Text = "\n" }

fn Format.text(self, values: [List<Int>]) -> Text {
  listed = values.map(parts => {
    var text = copy @value
    for at, part in parts { text = text.replace(["A", "B", "C"][at], "{part}") }
    text
  })

  @label + listed.join(@separator) + @end
}

// Each has the formats for standard, extended and large communities.
const routers: List<[Format; 3]> = [
  [  // Cisco and FRR
    Format { label: "Community: ", value: "A:B" },
    Format { label: "Extended Community: ", value: "RT:A:B" },
    Format { label: "Large Community: ", value: "A:B:C" },
  ],
  [  // Junos
    Format { label: "Communities: ", value: "A:B", end: " " },
    Format { label: "", value: "target:A:B", end: " " },
    Format { label: "", value: "large:A:B:C", end: " " },
  ],
  [  // BIRD
    Format { label: "BGP.community: ", value: "(A,B)" },
    Format { label: "BGP.ext_community: ", value: "(rt, A, B)" },
    Format { label: "BGP.large_community: ", value: "(A, B, C)" },
  ],
  [  // Huawei
    Format { label: "Community:", value: "<A:B>", separator: ", " },
    Format { label: "Ext-Community:", value: "RT <A : B>", separator: ",\n    " },
    Format { label: "Large-Community:", value: "<A:B:C>", separator: ", " },
  ],
  [  // H3C
    Format { label: "Community      : ", value: "<A:B>", separator: ", " },
    Format { label: "Ext-Community  : ", value: "<RT: A:B>", separator: ", " },
    Format { label: "Large-Community: ", value: "<A:B:C>", separator: ", " },
  ],
  [  // OpenBGPD
    Format { label: "Communities: ", value: "A:B" },
    Format { label: "Ext. Communities: ", value: "bdc A:B" },
    Format { label: "Large Communities: ", value: "A:B:C" },
  ],
  [  // GoBGP
    Format { label: `{Communities: `, value: "A:B", separator: ", ", end: "} " },
    Format { label: `{Extcomms: `, value: "[A:B]", separator: ", ", end: "} " },
    Format { label: `{LargeCommunity: [ `, value: "A:B:C", separator: ", ", end: "]} " },
  ],
  [  // ExaBGP
    Format { label: `"community": [ `, value: "[ A, B ]", separator: ", ", end: " ], " },
    Format { label: `"extended-community": [`, value: `"target:A:B"`, separator: ",", end: "], " },
    Format { label: `"large-community":[`, value: "[A,B,C]", separator: ",", end: "], " },
  ],
]

test "whichever router prints a route, just its standard and large communities are decoded" (
  route: Route,
) {
  [standard, extended, large] = routers[each(0..routers.size)]
  var printed = [
    standard.text(route.standard.map(((a, b)) => [Int(a), b])),
    extended.text(route.extended.map(((a, b)) => [Int(a), b])),
    large.text(route.large.map(((a, b, c)) => [Int(a), b, c])),
  ]

  if each(false, true) { printed.swap(0, 1) }
  expect read(printed.join("")).filter_map(value => value.community?.text())
    == route.standard.map(((a, b)) => "{a}:{b}") + route.large.map(((a, b, c)) => "{a}:{b}:{c}")
}

test "any space does what a plain one does, in each router's labels and values" {
  formats = routers[each(0..routers.size)]
  printed = formats.map(format => format.text([[64500, 1, 2], [100, 65537, 3]])).join("")
  for space in spaces.chars {
    expect read(printed.replace(" ", "{space}")) == read(printed)
  }
}
