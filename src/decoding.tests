import server/scenarios { anonymous }
import ./scenes {
  decode, decode_along, describers, outline, publish_networks, put_dictionary, sign_up, with_server,
}

with scenarios

// ---- Without a path

test "each value comes back in order, with its entry and operator, or as unknown" {
  with_server(() => {
    (ann, bo) = (sign_up("ann"), sign_up("bo"))
    _ = put_dictionary(ann, 64500, [("64500:*", "Other"), ("64500:100-199", "Europe")])
    _ = put_dictionary(bo, 64501, [("64501:1:*", "Prepend"), ("64500:150", "Not ours to say")])

    reply = decode(ann, "Community: (64500,150) 1:1 70000:1 large:64501:1:9 64500:7 1:1")
    expect reply.int_at("results.size") == 6
    expect reply.json_at("results.0")
      == `{"text":"(64500,150)","status":"known","community":"64500:150",`
        + `"entry":{"pattern":"64500:100-199","meaning":"Europe","category":"origin"},`
        + `"published_by":{"asn":64500,"operator":"Network 64500","version":1},`
        + `"also_described_by":[64501],"also_described_count":1}`

    expect reply.json_at("results.1") == `{"text":"1:1","status":"unknown","community":"1:1"}`
    expect reply.json_at("results.2") == `{"text":"70000:1","status":"unreadable"}`
    expect reply.text_at("results.3.entry.meaning") == "Prepend"
    expect reply.int_at("results.3.published_by.asn") == 64501
    expect reply.text_at("results.4.entry.meaning") == "Other"
    expect reply.json_at("results.5") == reply.json_at("results.1")
  })
}

test "a lookup can be kept to one dictionary" {
  with_server(() => {
    ann = sign_up("ann")
    _ = put_dictionary(ann, 1, [("65000:1", "First"), ("65000:2", "Only in the first")])
    _ = put_dictionary(ann, 2, [("65000:1", "Second")])

    reply = anonymous().get("/lookup?communities=65000:1+65000:2&dictionary=2")
    expect reply.text_at("results.0.entry.meaning") == "Second"
    expect reply.text_at("results.1.status") == "unknown"
    expect ann.post("/lookup", `{"communities":"65000:1 65000:2","dictionary":2}`).body
      == reply.body
    expect anonymous().get("/lookup?communities=65000:1&dictionary=3").status() == 404
  })
}

test "a result lists the lowest ten of the other dictionaries, and counts them all" {
  with_server(() => {
    ann = sign_up("ann")
    for asn in 101..=112 { _ = put_dictionary(ann, asn, [("*:*", "Anything")]) }
    _ = put_dictionary(ann, 3356, [("3356:2", "Europe")])
    from_101 = "[101,102,103,104,105,106,107,108,109,110]"
    from_102 = "[102,103,104,105,106,107,108,109,110,111]"

    crowded = decode(ann, "3356:2 174:1")
    expect describers(crowded, 0) == (3356, from_101, 12)
    expect describers(crowded, 1) == (101, from_102, 11)

    alone = anonymous().get("/lookup?communities=3356:2+174:1&dictionary=3356")
    expect describers(alone, 0) == (3356, "[]", 0)
    expect alone.json_at("results.1") == `{"text":"174:1","status":"unknown","community":"174:1"}`

    _ = put_dictionary(ann, 112, [("174:1", "Narrower")])
    narrowed = decode(ann, "3356:2 174:1")
    expect describers(narrowed, 0) == (3356, from_101, 11)
    expect describers(narrowed, 1) == (112, from_101, 11)

    _ = ann.delete("/dictionaries/101")
    fewer = decode(ann, "3356:2 174:1")
    expect describers(fewer, 0) == (3356, from_102, 10)
    expect describers(fewer, 1) == (112, from_102, 10)
  })
}

// ---- Along a path

test "with a path, only the hops and a value's own AS decode it" {
  with_server(() => {
    (ann, pasted) = (publish_networks(), "3356:2 65000:174 174:21000 174:5 70000:1")
    expect outline(decode_along(ann, pasted, "3356 396982 i")) == [
      "3356:2 of AS3356 at 1, also [] of 0",
      "65000:* of AS3356 at 1, also [] of 0",
      "174:21000 of AS174, also [] of 0",
      "unknown",
      "unreadable",
    ]

    without = decode(ann, pasted)
    expect outline(without) == [
      "3356:2 of AS3356, also [101] of 1",
      "65000:174 of AS101, also [2914,3356] of 2",
      "174:21000 of AS174, also [101] of 1",
      "*:* of AS101, also [] of 0",
      "unreadable",
    ]

    for field in ["path", "hop", "runner_up"] { expect not without.body.contains("\"{field}\"") }
    for empty in ["", " [], "] { expect decode_along(ann, pasted, empty).body == without.body }
  })
}

test "a path with no networks leaves only each value's own AS" {
  with_server(() => {
    ann = publish_networks()
    _ = put_dictionary(ann, 65000, [("65000:*", "Ours")])
    reply = decode_along(ann, "3356:2 65000:174", "i")
    expect outline(reply) == ["3356:2 of AS3356, also [] of 0", "unknown"]
    expect reply.json_at("path") == "[]"
  })
}

test "the most specific pattern wins, and then the nearest hop" {
  with_server(() => {
    ann = publish_networks()
    expect outline(decode_along(ann, "65000:174 65000:0", "3356 3356 3356 2914")) == [
      "65000:* of AS3356 at 1, then 65000:* of AS2914 at 2, also [2914] of 1",
      "65000:0 of AS2914 at 2, then 65000:* of AS3356 at 1, also [3356] of 1",
    ]

    expect outline(decode_along(ann, "65000:174 65000:0", "2914 3356 2914")) == [
      "65000:* of AS2914 at 1, then 65000:* of AS3356 at 2, also [3356] of 1",
      "65000:0 of AS2914 at 1, then 65000:* of AS3356 at 2, also [3356] of 1",
    ]
  })
}

test "a private AS number's dictionary counts only if it's a hop" {
  with_server(() => {
    ann = publish_networks()
    _ = put_dictionary(ann, 65000, [("65000:*", "Ours")])
    expect outline(decode_along(ann, "65000:0", "3356")) == ["65000:* of AS3356 at 1, also [] of 0"]
    expect outline(decode_along(ann, "65000:0", "3356 2914 65000"))
      == ["65000:* of AS65000 at 3, then 65000:0 of AS2914 at 2, also [2914,3356] of 2"]
    expect outline(decode(ann, "65000:0")) == ["65000:* of AS65000, also [101,2914,3356] of 3"]
  })
}

test "a large community's own AS counts off the path, unless it's private" {
  with_server(() => {
    ann = sign_up("ann")
    _ = put_dictionary(ann, 396982, [("396982:1:*", "Public")])
    _ = put_dictionary(ann, 4200000001, [("4200000001:*:*", "Private")])
    _ = put_dictionary(ann, 3356, [("*:1:2", "Anyone's")])
    expect outline(decode_along(ann, "396982:1:2 4200000001:1:2", "3356")) == [
      "396982:1:* of AS396982, then *:1:2 of AS3356 at 1, also [3356] of 1",
      "*:1:2 of AS3356 at 1, also [] of 0",
    ]
  })
}

test "off the path, a dictionary counts for its own values on either side of the private ranges" {
  with_server(() => {
    ann = sign_up("ann")
    public = [64_511, 65_536, 4_199_999_999]
    for asn in public[..] + [64_512, 65_534, 4_200_000_000, 4_294_967_294] {
      _ = put_dictionary(ann, asn, [("*:*:*", "Anything")])
      own = if public.has(asn) { "*:*:* of AS{asn}, also [] of 0" } else { "unknown" }
      expect outline(decode_along(ann, "{asn}:1:1 7:1:1", "7")) == [own, "unknown"]
    }
  })
}

test "a path's answers follow a publish and a withdrawal" {
  with_server(() => {
    ann = publish_networks()
    _ = put_dictionary(ann, 65000, [("65000:*", "Ours")])
    expect outline(decode_along(ann, "3356:2 65000:0", "2914"))
      == ["3356:2 of AS3356, also [] of 0", "65000:0 of AS2914 at 1, also [] of 0"]

    _ = put_dictionary(ann, 2914, [("3356:*", "From our peer")])
    reply = decode_along(ann, "3356:2 65000:0", "2914")
    expect outline(reply)
      == ["3356:2 of AS3356, then 3356:* of AS2914 at 1, also [2914] of 1", "unknown"]
    expect reply.json_at("results.0.runner_up")
      == `{"entry":{"pattern":"3356:*","meaning":"From our peer","category":"origin"},`
        + `"published_by":{"asn":2914,"operator":"Network 2914","version":2,"hop":1}}`

    _ = ann.delete("/dictionaries/3356")
    expect outline(decode_along(ann, "3356:2 65000:0", "2914"))
      == ["3356:* of AS2914 at 1, also [] of 0", "unknown"]
  })
}

test "the reply lists each hop, with its operator and version if it has a dictionary" {
  with_server(() => {
    ann = publish_networks()
    for pasted in ["3356:2 65000:174 174:21000 174:5 70000:1", "1:1", ""] {
      expect decode_along(ann, pasted, "3356 396982 i").json_at("path")
        == `[{"asn":3356,"operator":"Network 3356","version":1},{"asn":396982}]`
    }

    _ = put_dictionary(ann, 174, [])
    _ = ann.delete("/dictionaries/3356")
    expect decode_along(ann, "1:1", "0 3356 174 4294967295").json_at("path")
      == `[{"asn":0},{"asn":3356},{"asn":174,"operator":"Network 174","version":2},`
        + `{"asn":4294967295}]`
  })
}
