import server/scenarios { Reply, TestClient, anonymous, becomes_true, kill, start, wait }
import ./scenes {
  decode, decode_along, entries_of_2914, entries_of_3356, publish_siblings, put_dictionary,
  put_with_siblings, sign_up, with_server,
}

with scenarios

test "each value comes back in order, with its entry and operator, or as unknown" {
  with_server(() => {
    (ann, bo) = (sign_up("ann"), sign_up("bo"))
    _ = put_dictionary(ann, 64500, [("64500:*", "Other"), ("64500:100-199", "Europe")])
    _ = put_dictionary(bo, 64501, [("64501:1:*", "Prepend"), ("64500:150", "Not ours to say")])

    reply = decode(ann, "Community: (64500,150) 1:1 70000:1 large:64501:1:9 64500:7 1:1")
    expect reply.int_at("results.size") == 6
    expect reply.json_at("results.0")
      == `{"text":"(64500,150)","status":"known","community":"64500:150",`
        + `"entry":{"pattern":"64500:100-199","meaning":"Europe","category":"origin"},`
        + `"published_by":{"asn":64500,"operator":"Network 64500","version":1},`
        + `"also_described_by":[64501],"also_described_count":1}`

    expect reply.json_at("results.1") == `{"text":"1:1","status":"unknown","community":"1:1"}`
    expect reply.json_at("results.2") == `{"text":"70000:1","status":"unreadable"}`
    expect reply.text_at("results.3.entry.meaning") == "Prepend"
    expect reply.int_at("results.3.published_by.asn") == 64501
    expect reply.text_at("results.4.entry.meaning") == "Other"
    expect reply.json_at("results.5") == reply.json_at("results.1")
  })
}

test "a lookup can be kept to one dictionary" {
  with_server(() => {
    ann = sign_up("ann")
    _ = put_dictionary(ann, 1, [("65000:1", "First"), ("65000:2", "Only in the first")])
    _ = put_dictionary(ann, 2, [("65000:1", "Second")])

    reply = anonymous().get("/lookup?communities=65000:1+65000:2&dictionary=2")
    expect reply.text_at("results.0.entry.meaning") == "Second"
    expect reply.text_at("results.1.status") == "unknown"
    expect ann.post("/lookup", `{"communities":"65000:1 65000:2","dictionary":2}`).body
      == reply.body
    expect anonymous().get("/lookup?communities=65000:1&dictionary=3").status() == 404
  })
}

// A result's publisher, the others that it lists, and their count.
fn describers(reply: Reply, at: Int) -> (Int, Text, Int) {
  (
    reply.int_at("results.{at}.published_by.asn"),
    reply.json_at("results.{at}.also_described_by"),
    reply.int_at("results.{at}.also_described_count"),
  )
}

test "a result lists the lowest ten of the other dictionaries, and counts them all" {
  with_server(() => {
    ann = sign_up("ann")
    for asn in 101..=112 { _ = put_dictionary(ann, asn, [("*:*", "Anything")]) }
    _ = put_dictionary(ann, 3356, [("3356:2", "Europe")])
    from_101 = "[101,102,103,104,105,106,107,108,109,110]"
    from_102 = "[102,103,104,105,106,107,108,109,110,111]"

    crowded = decode(ann, "3356:2 174:1")
    expect describers(crowded, 0) == (3356, from_101, 12)
    expect describers(crowded, 1) == (101, from_102, 11)

    alone = anonymous().get("/lookup?communities=3356:2+174:1&dictionary=3356")
    expect describers(alone, 0) == (3356, "[]", 0)
    expect alone.json_at("results.1") == `{"text":"174:1","status":"unknown","community":"174:1"}`

    _ = put_dictionary(ann, 112, [("174:1", "Narrower")])
    narrowed = decode(ann, "3356:2 174:1")
    expect describers(narrowed, 0) == (3356, from_101, 11)
    expect describers(narrowed, 1) == (112, from_101, 11)

    _ = ann.delete("/dictionaries/101")
    fewer = decode(ann, "3356:2 174:1")
    expect describers(fewer, 0) == (3356, from_102, 10)
    expect describers(fewer, 1) == (112, from_102, 10)
  })
}

test "a list may be empty or have 2,000 values, and a longer one is refused whole" {
  with_server(() => {
    ann = sign_up("ann")
    expect decode(ann, "").body == `{"results":[]}`
    expect decode(ann, "1:1 ".repeat(2_000)).int_at("results.size") == 2_000
    widest = "(4294967295, 4294967295, 4294967295) "
    expect decode(ann, widest.repeat(2_000)).int_at("results.size") == 2_000
    expect decode(ann, "1:1 ".repeat(2_001)).text_at("error") == "too_many_values"
  })
}

test "a lookup's body may have 128 KiB" {
  with_server(() => {
    (ann, room) = (sign_up("ann"), (128 << 10) - `{"communities":""}`.size)
    expect decode(ann, "1:1".pad_end(room)).int_at("results.size") == 1
    expect decode(ann, "1:1".pad_end(room + 1)).status() == 413
  })
}

test "lookups without signing in are limited to 600 a minute" {
  with_server(() => {
    ann = sign_up("ann")
    for _ in 0..600 {
      expect anonymous().get("/lookup?communities=1:1").status() == 200
    }

    expect anonymous().get("/lookup?communities=1:1").status() == 429
    expect decode(ann, "1:1").status() == 200 and decode(anonymous(), "1:1").status() == 401
    wait(2m)
    expect anonymous().get("/lookup?communities=1:1").status() == 200
  })
}

// Four networks, of which three describe the private value 65000:174.
fn publish_networks() -> TestClient {
  ann = sign_up("ann")
  _ = put_dictionary(ann, 3356, [("3356:2", "Europe"), ("65000:*", "Don't announce")])
  _ = put_dictionary(ann, 2914, [("65000:*", "Prepend"), ("65000:0", "Prepend to all")])
  _ = put_dictionary(ann, 174, [("174:21000", "North America")])
  _ = put_dictionary(ann, 101, [("*:*", "Anything"), ("65000:174", "Not ours to say")])
  ann
}

// A line for each result, with its winner, any runner-up, and the others that it lists and counts.
fn outline(reply: Reply) -> List<Text> {
  expect reply.status() == 200
  body = json.parse(reply.body)
  var lines = List<Text>()
  for result in body.at("results").items() {
    if result.at("status").text() != "known" {
      lines.push(result.at("status").text())
      continue
    }

    (_, others, count) = describers(reply, lines.size)
    next = result.at("runner_up")
    then = if next.at("entry").at("pattern").opt_text() is none {
      ""
    } else {
      ", then {meaning_line(next)}"
    }

    lines.push("{meaning_line(result)}{then}, also {others} of {count}")
  }

  lines
}

fn meaning_line(meaning: json.Node) -> Text {
  by = meaning.at("published_by")
  hop = by.at("hop").opt_int().map(hop => " at {hop}") else ""
  "{meaning.at("entry").at("pattern").text()} of AS{by.at("asn").int()}{hop}"
}

test "with a path, only the hops and a value's own AS decode it" {
  with_server(() => {
    (ann, pasted) = (publish_networks(), "3356:2 65000:174 174:21000 174:5 70000:1")
    expect outline(decode_along(ann, pasted, "3356 396982 i")) == [
      "3356:2 of AS3356 at 1, also [] of 0",
      "65000:* of AS3356 at 1, also [] of 0",
      "174:21000 of AS174, also [] of 0",
      "unknown",
      "unreadable",
    ]

    without = decode(ann, pasted)
    expect outline(without) == [
      "3356:2 of AS3356, also [101] of 1",
      "65000:174 of AS101, also [2914,3356] of 2",
      "174:21000 of AS174, also [101] of 1",
      "*:* of AS101, also [] of 0",
      "unreadable",
    ]

    for field in ["path", "hop", "runner_up"] { expect not without.body.contains("\"{field}\"") }
    for empty in ["", " [], "] { expect decode_along(ann, pasted, empty).body == without.body }
  })
}

test "the most specific pattern wins, and then the nearest hop" {
  with_server(() => {
    ann = publish_networks()
    expect outline(decode_along(ann, "65000:174 65000:0", "3356 3356 3356 2914")) == [
      "65000:* of AS3356 at 1, then 65000:* of AS2914 at 2, also [2914] of 1",
      "65000:0 of AS2914 at 2, then 65000:* of AS3356 at 1, also [3356] of 1",
    ]

    expect outline(decode_along(ann, "65000:174 65000:0", "2914 3356 2914")) == [
      "65000:* of AS2914 at 1, then 65000:* of AS3356 at 2, also [3356] of 1",
      "65000:0 of AS2914 at 1, then 65000:* of AS3356 at 2, also [3356] of 1",
    ]
  })
}

test "a private AS number's dictionary counts only if it's a hop" {
  with_server(() => {
    ann = publish_networks()
    _ = put_dictionary(ann, 65000, [("65000:*", "Ours")])
    expect outline(decode_along(ann, "65000:0", "3356")) == ["65000:* of AS3356 at 1, also [] of 0"]
    expect outline(decode_along(ann, "65000:0", "3356 2914 65000"))
      == ["65000:* of AS65000 at 3, then 65000:0 of AS2914 at 2, also [2914,3356] of 2"]
    expect outline(decode(ann, "65000:0")) == ["65000:* of AS65000, also [101,2914,3356] of 3"]
  })
}

test "off the path, a dictionary counts for its own values on either side of the private ranges" {
  with_server(() => {
    ann = sign_up("ann")
    public = [64_511, 65_536, 4_199_999_999]
    for asn in public[..] + [64_512, 65_534, 4_200_000_000, 4_294_967_294] {
      _ = put_dictionary(ann, asn, [("*:*:*", "Anything")])
      own = if public.has(asn) { "*:*:* of AS{asn}, also [] of 0" } else { "unknown" }
      expect outline(decode_along(ann, "{asn}:1:1 7:1:1", "7")) == [own, "unknown"]
    }
  })
}

test "a path with no networks leaves only each value's own AS" {
  with_server(() => {
    ann = publish_networks()
    _ = put_dictionary(ann, 65000, [("65000:*", "Ours")])
    reply = decode_along(ann, "3356:2 65000:174", "i")
    expect outline(reply) == ["3356:2 of AS3356, also [] of 0", "unknown"]
    expect reply.json_at("path") == "[]"
  })
}

test "a path's answers follow a publish and a withdrawal" {
  with_server(() => {
    ann = publish_networks()
    _ = put_dictionary(ann, 65000, [("65000:*", "Ours")])
    expect outline(decode_along(ann, "3356:2 65000:0", "2914"))
      == ["3356:2 of AS3356, also [] of 0", "65000:0 of AS2914 at 1, also [] of 0"]

    _ = put_dictionary(ann, 2914, [("3356:*", "From our peer")])
    reply = decode_along(ann, "3356:2 65000:0", "2914")
    expect outline(reply)
      == ["3356:2 of AS3356, then 3356:* of AS2914 at 1, also [2914] of 1", "unknown"]
    expect reply.json_at("results.0.runner_up")
      == `{"entry":{"pattern":"3356:*","meaning":"From our peer","category":"origin"},`
        + `"published_by":{"asn":2914,"operator":"Network 2914","version":2,"hop":1}}`

    _ = ann.delete("/dictionaries/3356")
    expect outline(decode_along(ann, "3356:2 65000:0", "2914"))
      == ["3356:* of AS2914 at 1, also [] of 0", "unknown"]
  })
}

test "a large community's own AS counts off the path, unless it's private" {
  with_server(() => {
    ann = sign_up("ann")
    _ = put_dictionary(ann, 396982, [("396982:1:*", "Public")])
    _ = put_dictionary(ann, 4200000001, [("4200000001:*:*", "Private")])
    _ = put_dictionary(ann, 3356, [("*:1:2", "Anyone's")])
    expect outline(decode_along(ann, "396982:1:2 4200000001:1:2", "3356")) == [
      "396982:1:* of AS396982, then *:1:2 of AS3356 at 1, also [3356] of 1",
      "*:1:2 of AS3356 at 1, also [] of 0",
    ]
  })
}

test "the reply lists each hop, with its operator and version if it has a dictionary" {
  with_server(() => {
    ann = publish_networks()
    for pasted in ["3356:2 65000:174 174:21000 174:5 70000:1", "1:1", ""] {
      expect decode_along(ann, pasted, "3356 396982 i").json_at("path")
        == `[{"asn":3356,"operator":"Network 3356","version":1},{"asn":396982}]`
    }

    _ = put_dictionary(ann, 174, [])
    _ = ann.delete("/dictionaries/3356")
    expect decode_along(ann, "1:1", "0 3356 174 4294967295").json_at("path")
      == `[{"asn":0},{"asn":3356},{"asn":174,"operator":"Network 174","version":2},`
        + `{"asn":4294967295}]`
  })
}

fn hop_numbers(reply: Reply) -> List<Int> {
  List.filled_by(reply.int_at("path.size"), at => reply.int_at("path.{at}.asn"))
}

test "a path is taken as a router prints it, with up to 100 hops" {
  with_server(() => {
    ann = sign_up("ann")
    expect hop_numbers(decode_along(ann, "1:1", "AS3356, (65001 65002) 1.10 \{64501,3356} 65535 ?"))
      == [3356, 65001, 65002, 65546, 64501, 65535]

    numbers = List.filled_by(100, at => at + 1)
    prepended = numbers.map(number => "{number} ".repeat(3)).join("")
    expect hop_numbers(decode_along(ann, "1:1", prepended)) == numbers
  })
}

fn path_refusal(reply: Reply) -> Text {
  expect (reply.status(), reply.text_at("error"), reply.text_at("field"))
    == (400, "bad_request", "path")
  reply.text_at("message")
}

test "a path is refused if it has too many hops, or a bad word, which is quoted" {
  with_server(() => {
    ann = sign_up("ann")
    for (path, word) in [
      ("3356 foo", "foo"),
      ("4294967296", "4294967296"),
      ("03356", "03356"),
      ("1.65536", "1.65536"),
      ("3356 i 174", "i"),
    ] {
      expect path_refusal(decode_along(ann, "1:1", path)).contains("\"{word}\"")
    }

    too_long = List.filled_by(101, at => "{at + 1}").join(" ")
    expect path_refusal(decode_along(ann, "1:1", too_long)) == "path: can have at most 100 hops"
  })
}

test "a path can't go with a dictionary, unless it has no words" {
  with_server(() => {
    ann = publish_networks()
    for (path, asn) in [("174", 174), ("i", 174), ("174", 7)] {
      got = anonymous().get("/lookup?communities=174:21000&path={path}&dictionary={asn}")
      expect path_refusal(got) == "path: can't be used together with dictionary"
      body = json.object().put("communities", "174:21000").put("path", path).put("dictionary", asn)
      expect path_refusal(ann.post("/lookup", body.finish())) == path_refusal(got)
    }

    expect outline(anonymous().get("/lookup?communities=174:21000&path=+,&dictionary=101"))
      == ["*:* of AS101, also [] of 0"]
  })
}

test "a value that begins with a sibling is the dictionary's own, if it describes it as written" {
  with_server(() => {
    (ann, _) = publish_siblings()
    expect outline(decode(ann, "3549:7 209:2 65000:1"))
      == ["3549:* of AS3356, also [2914] of 1", "unknown", "65000:* of AS2914, also [3356] of 1"]

    expect outline(anonymous().get("/lookup?communities=3549:7&dictionary=2914"))
      == ["3549:7 of AS2914, also [] of 0"]
  })
}

test "listing an AS as a sibling doesn't override its own dictionary, whichever came first" {
  with_server(() => {
    (ann, bo) = (sign_up("ann"), sign_up("bo"))
    _ = put_dictionary(ann, 3356, [("3356:0-99", "Ours"), ("3356:*:*", "Ours")])
    narrower = ["3356:2", "3356:100-199", "3356:1:1", "174:2"].map(pattern => (pattern[..], "Not"))
    expect put_with_siblings(bo, 7, narrower, [174, 3356]).status() == 201
    expect put_dictionary(ann, 174, [("174:*", "Ours")]).status() == 201
    _ = put_dictionary(bo, 1, [("3356:100", "A stranger's")])

    expect outline(decode(ann, "3356:2 3356:1:1 174:2 3356:100")) == [
      "3356:0-99 of AS3356, also [7] of 1",
      "3356:*:* of AS3356, also [7] of 1",
      "174:* of AS174, also [7] of 1",
      "3356:100 of AS1, also [7] of 1",
    ]
  })
}

test "off the path, a dictionary counts for its siblings' values and no others" {
  with_server(() => {
    (ann, _) = publish_siblings()
    expect outline(decode_along(ann, "3549:7 65000:1", "2914")) == [
      "3549:* of AS3356, then 3549:7 of AS2914 at 1, also [2914] of 1",
      "65000:* of AS2914 at 1, also [] of 0",
    ]

    _ = put_with_siblings(ann, 174, [("*:*", "Anything"), ("*:*:*", "Anything")], [7, 396982])
    expect outline(decode_along(ann, "174:1 7:1 396982:1:1 7:2 8:1", "i")) == [
      "*:* of AS174, also [] of 0",
      "*:* of AS174, also [] of 0",
      "*:*:* of AS174, also [] of 0",
      "*:* of AS174, also [] of 0",
      "unknown",
    ]
  })
}

test "a dictionary counts once on a path, at the nearest of its numbers" {
  with_server(() => {
    (ann, _) = publish_siblings()
    for _ in 0..2 {
      reply = decode_along(ann, "65000:1", "3549 2914 3356")
      expect outline(reply)
        == ["65000:* of AS3356 at 1, then 65000:* of AS2914 at 2, also [2914] of 1"]
      expect reply.json_at("path")
        == `[{"asn":3549,"operator":"Network 3356","version":1,"sibling_of":3356},`
          + `{"asn":2914,"operator":"Network 2914","version":1},`
          + `{"asn":3356,"operator":"Network 3356","version":1}]`

      expect outline(decode_along(ann, "65000:1", "2914 209 3549"))
        == ["65000:* of AS2914 at 1, then 65000:* of AS3356 at 2, also [3356] of 1"]
      expect outline(decode_along(ann, "3549:7", "209 3549 3356"))
        == ["3549:* of AS3356 at 1, also [] of 0"]

      kill()
      start([])
    }
  })
}

test "answers follow a sibling that's dropped, withdrawn and listed by another dictionary" {
  with_server(() => {
    (ann, bo) = publish_siblings()
    expect outline(decode(ann, "3549:7")) == ["3549:* of AS3356, also [2914] of 1"]
    expect outline(decode_along(ann, "65000:1", "3549")) == ["65000:* of AS3356 at 1, also [] of 0"]

    _ = put_with_siblings(ann, 3356, entries_of_3356, [209])
    expect outline(decode(ann, "3549:7")) == ["3549:7 of AS2914, also [3356] of 1"]
    dropped = decode_along(ann, "65000:1", "3549")
    expect outline(dropped) == ["unknown"] and dropped.json_at("path") == `[{"asn":3549}]`
    expect decode_along(ann, "65000:1", "209").json_at("results.0.published_by")
      == `{"asn":3356,"operator":"Network 3356","version":2,"hop":1}`

    _ = ann.delete("/dictionaries/3356")
    expect outline(decode_along(ann, "65000:1", "209")) == ["unknown"]
    expect put_with_siblings(bo, 2914, entries_of_2914, [209, 3549]).status() == 200
    expect decode_along(ann, "65000:1", "209").json_at("results.0.published_by")
      == `{"asn":2914,"operator":"Network 2914","version":2,"hop":1}`
  })
}

test "a number's own dictionary comes before its member's other one that lists it, and both count" {
  with_server(() => {
    (ann, bo) = (sign_up("ann"), sign_up("bo"))
    _ = put_dictionary(ann, 3356, [("3356:0-99", "Ours"), ("65000:*", "Ours")])
    other = ["3356:2", "3356:100", "65000:*", "65000:2"].map(pattern => (pattern[..], "Also ours"))
    _ = put_with_siblings(ann, 7, other, [3356])

    reply = decode_along(ann, "3356:2 3356:100 65000:1 65000:2", "3356")
    expect reply.json_at("path") == `[{"asn":3356,"operator":"Network 3356","version":1}]`
    expect outline(reply) == [
      "3356:0-99 of AS3356 at 1, then 3356:2 of AS7 at 1, also [7] of 1",
      "3356:100 of AS7 at 1, also [] of 0",
      "65000:* of AS3356 at 1, then 65000:* of AS7 at 1, also [7] of 1",
      "65000:2 of AS7 at 1, then 65000:* of AS3356 at 1, also [3356] of 1",
    ]

    expect outline(decode_along(ann, "3356:2", "7"))
      == ["3356:0-99 of AS3356, then 3356:2 of AS7 at 1, also [7] of 1"]

    _ = put_dictionary(bo, 1, [("3356:2", "A stranger's")])
    expect outline(decode_along(ann, "3356:2", "1"))
      == ["3356:0-99 of AS3356, then 3356:2 of AS7, also [1,7] of 2"]
  })
}

// Ann publishes AS3356, and Bo publishes AS7 with the siblings 3356 and 2914, in either order.
fn publish_beside_a_stranger() -> TestClient {
  (ann, bo, is_ann_first) = (sign_up("ann"), sign_up("bo"), each(true, false))
  for is_anns_turn in [is_ann_first, not is_ann_first] {
    reply = if is_anns_turn {
      put_dictionary(ann, 3356, [("3356:0-5", "Ours"), ("65000:*", "Ours")])
    } else {
      put_with_siblings(bo, 7, [("3356:9", "Theirs"), ("65000:1", "Theirs")], [3356, 2914])
    }

    expect reply.status() == 201
  }

  ann
}

test "a stranger who lists my number doesn't get onto my path, or count for my values" {
  with_server(() => {
    ann = publish_beside_a_stranger()
    for _ in 0..2 {
      expect outline(decode_along(ann, "65000:1 3356:9", "3356 15169"))
        == ["65000:* of AS3356 at 1, also [] of 0", "unknown"]

      kill()
      start([])
    }

    expect outline(decode_along(ann, "65000:1 3356:9", "3356 2914")) == [
      "65000:1 of AS7 at 2, then 65000:* of AS3356 at 1, also [3356] of 1",
      "3356:9 of AS7 at 2, also [] of 0",
    ]

    _ = ann.delete("/dictionaries/3356")
    expect outline(decode_along(ann, "65000:1 3356:9", "3356 15169"))
      == ["65000:1 of AS7 at 1, also [] of 0", "3356:9 of AS7 at 1, also [] of 0"]
  })
}

test "a hop that shows another number's dictionary says whose it is" {
  with_server(() => {
    ann = publish_beside_a_stranger()
    expect decode_along(ann, "65000:1 3356:9", "3356 2914").json_at("path")
      == `[{"asn":3356,"operator":"Network 3356","version":1},`
        + `{"asn":2914,"operator":"Network 7","version":1,"sibling_of":7}]`

    _ = ann.delete("/dictionaries/3356")
    expect decode_along(ann, "65000:1 3356:9", "3356 15169").json_at("path")
      == `[{"asn":3356,"operator":"Network 7","version":1,"sibling_of":7},{"asn":15169}]`
  })
}

test "an empty dictionary under my sibling keeps strangers out, and mine still serves it" {
  with_server(() => {
    (ann, bo) = (sign_up("ann"), sign_up("bo"))
    _ = put_with_siblings(ann, 3356, [("3549:7", "Legacy"), ("65000:*", "Prepend")], [3549, 209])
    expect put_dictionary(ann, 3549, []).status() == 201
    expect put_dictionary(bo, 3549, []).status() == 403

    reply = decode_along(ann, "3549:7 65000:1", "3549")
    expect outline(reply)
      == ["3549:7 of AS3356 at 1, also [] of 0", "65000:* of AS3356 at 1, also [] of 0"]
    expect reply.json_at("path") == `[{"asn":3549,"operator":"Network 3549","version":1}]`
  })
}

test "a listing that counts for nothing takes the sibling, and counts once the holder has left" {
  with_server(() => {
    (ann, bo) = (sign_up("ann"), sign_up("bo"))
    _ = put_dictionary(ann, 3549, [])
    _ = put_with_siblings(bo, 7, [("3549:1", "Theirs")], [3549])
    taken = put_with_siblings(ann, 3356, [], [3549])
    expect taken.status() == 409
    expect taken.text_at("message") == "AS7 already lists 3549 as a sibling."
    expect anonymous().get("/dictionaries/7").json_at("siblings") == "[3549]"
    expect outline(decode_along(bo, "3549:1", "3549")) == ["unknown"]

    expect ann.delete("/me").status() == 204
    expect becomes_true(30s, () => anonymous().get("/dictionaries/3549").status() == 404)
    reply = decode_along(bo, "3549:1", "3549")
    expect outline(reply) == ["3549:1 of AS7 at 1, also [] of 0"]
    expect reply.int_at("path.0.sibling_of") == 7
  })
}

test "a misspelled path is refused by its name, but an empty one or a name with _ is ignored" {
  with_server(() => {
    (_, asked) = (publish_networks(), "/lookup?communities=65000:1")
    for name in ["as_path", "Path"] {
      refusal = anonymous().get("{asked}&{name}=3356")
      expect refusal.status() == 400 and refusal.text_at("field") == name
    }

    for extra in ["_=17", "path=", "dictionary="] {
      reply = anonymous().get("{asked}&{extra}")
      expect (reply.status(), reply.body) == (200, anonymous().get(asked).body)
    }
  })
}

test "a bad query is refused by the field of its first fault" {
  with_server(() => {
    for (query, field) in [
      ("y=2&x=1&path=foo", "y"),
      ("path=foo", "communities"),
      ("communities=1:1&dictionary=0", "dictionary"),
      ("communities=1:1&path=1&path=2", "path"),
    ] {
      refusal = anonymous().get("/lookup?{query}")
      expect refusal.status() == 400 and refusal.text_at("field") == field
    }

    both = anonymous().get("/lookup?communities=1:1&path=foo&dictionary=999")
    expect path_refusal(both).contains(`"foo"`)
  })
}

test "GET refuses any unknown name as POST does, wherever it is, unless it begins with _" (
  drawn: Text,
) {
  with_server(() => {
    ann = sign_up("ann")
    known = ["communities", "dictionary", "path"]
    for name in known.flat_map(one => [drawn + one, one + drawn, one.upper_ascii()]) + [drawn] {
      if known.has(name) { continue }
      posted = ann.post("/lookup", json.object().put(name, "7").put("communities", "1:1").finish())
      expect posted.status() == 400

      sent = "{name.percent_encode()}=7"
      for query in ["{sent}&communities=1:1", "communities=1:1&_=1&{sent}"] {
        got = anonymous().get("/lookup?{query}")
        if name.starts_with("_") {
          expect got.body == decode(ann, "1:1").body
        } else {
          expect (got.status(), got.text_at("error")) == (400, posted.text_at("error"))
          if not name.is_empty() { expect got.text_at("field") == name }
        }
      }
    }
  })
}
