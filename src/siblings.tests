import tasks
import server/scenarios { Reply, TestClient, anonymous, becomes_true, kill, start, wait }
import ./scenes {
  decode, decode_along, outline, put_dictionary, put_with_siblings, sign_up, with_server,
}

with scenarios

// Ann publishes AS3356 with the siblings 3549 and 209, and Bo publishes AS2914 with none.
fn publish_siblings() -> (TestClient, TestClient) {
  (ann, bo) = (sign_up("ann"), sign_up("bo"))
  expect put_with_siblings(ann, 3356, entries_of_3356, [3549, 209]).status() == 201
  expect put_dictionary(bo, 2914, entries_of_2914).status() == 201
  (ann, bo)
}

const entries_of_3356: [(Str, Str)] = [
  ("3356:2", "Europe"),
  ("3549:*", "Legacy"),
  ("65000:*", "Don't announce"),
]

const entries_of_2914: [(Str, Str)] = [("3549:7", "From our peer"), ("65000:*", "Prepend")]

// ---- Listing siblings

test "a dictionary shows its siblings in rising order, and goes by its own number alone" {
  with_server(() => {
    (_, bo) = publish_siblings()
    kill()
    start([])
    expect anonymous().get("/dictionaries/3356").json_at("siblings") == "[209,3549]"
    expect not anonymous().get("/dictionaries/2914").body.contains("siblings")

    listed = anonymous().get("/dictionaries")
    expect listed.int_at("dictionaries.size") == 2 and not listed.body.contains("siblings")
    expect (listed.int_at("dictionaries.0.asn"), listed.int_at("dictionaries.1.asn"))
      == (2914, 3356)
    expect anonymous().get("/dictionaries/3549").status() == 404
    expect anonymous().get("/lookup?communities=3549:7&dictionary=3549").status() == 404
    expect bo.put("/follows/3549", "").status() == 404
    expect bo.delete("/dictionaries/3549").status() == 404
  })
}

fn is_bad_siblings(reply: Reply) -> Bool {
  (reply.status(), reply.text_at("error")) == (400, "bad_request")
    and reply.text_at("field").starts_with("siblings")
}

test "siblings are a list of numbers, or null" {
  with_server(() => {
    ann = sign_up("ann")
    start_of_body = `{"operator":"Example","entries":[],"siblings":`
    for bad in ["7", `"7"`, `["7"]`, "[7.5]", "[null]", "[[7]]", "[99999999999999999999]"] {
      expect is_bad_siblings(ann.put("/dictionaries/1", start_of_body + bad + "}"))
    }

    for empty in ["null", "[]"] {
      _ = put_with_siblings(ann, 1, [], [7])
      expect ann.put("/dictionaries/1", start_of_body + empty + "}").status() == 200
      expect not anonymous().get("/dictionaries/1").body.contains("siblings")
    }
  })
}

test "a bad or a taken sibling is refused, and nothing changes" {
  with_server(() => {
    (ann, bo) = publish_siblings()
    before = anonymous().get("/dictionaries/2914").body
    taken = put_with_siblings(bo, 2914, entries_of_2914, [3549])
    expect (taken.status(), taken.text_at("error")) == (409, "sibling_taken")
    expect put_with_siblings(ann, 1299, [], [7, 209]).status() == 409

    for number in [2914, 65_000, 0, 65_535, 4_294_967_295, 4_294_967_296, -1] {
      expect is_bad_siblings(put_with_siblings(bo, 2914, entries_of_2914, [number]))
    }

    lists: List<List<Int>> = [[7, 7], [7, 8, 7], [7, 2914], List.filled_by(11, at => at + 1)]
    for list in lists {
      expect is_bad_siblings(put_with_siblings(bo, 2914, entries_of_2914, list))
    }

    expect anonymous().get("/dictionaries/2914").body == before
    expect is_bad_siblings(put_with_siblings(bo, 65_001, [], [7]))
    expect anonymous().get("/dictionaries").int_at("dictionaries.size") == 2
    expect put_with_siblings(bo, 174, [("174:1", "Peer")], List.filled_by(10, at => at + 1))
        .status()
      == 201
  })
}

test "a number on either side of the private ranges may have siblings, or be one" {
  with_server(() => {
    ann = sign_up("ann")
    for private in [64_512, 65_534, 4_200_000_000, 4_294_967_294] {
      expect is_bad_siblings(put_with_siblings(ann, 1, [], [private]))
      expect is_bad_siblings(put_with_siblings(ann, private, [], [1]))
      expect put_with_siblings(ann, private, [], []).status() == 201
    }

    for at, public in [64_511, 65_536, 4_199_999_999] {
      expect put_with_siblings(ann, at + 1, [], [public]).status() == 201
      expect put_with_siblings(ann, public, [], [at + 11]).status() == 201
    }
  })
}

test "bad siblings are refused before a tie, and another's dictionary before a taken sibling" {
  with_server(() => {
    (ann, _) = publish_siblings()
    tied = [("1:1", "a"), ("1:1", "b")]
    expect put_with_siblings(ann, 2914, tied, [209, 209]).status() == 400
    expect put_with_siblings(ann, 2914, tied, [209]).status() == 422
    expect put_with_siblings(ann, 2914, [], [209]).status() == 403
  })
}

test "the refusal of a taken sibling names the lowest, and the AS that lists it" {
  with_server(() => {
    (ann, bo) = publish_siblings()
    _ = put_dictionary(ann, 3549, [])
    expect put_with_siblings(bo, 174, [], [1, 3549, 209]).text_at("message")
      == "AS3356 already lists 209 as a sibling."

    // A number that the dictionary already lists isn't taken from it.
    _ = put_with_siblings(bo, 174, [], [1, 4_199_999_999])
    expect put_with_siblings(bo, 174, [], [1, 3549]).text_at("message")
      == "AS3356 already lists 3549 as a sibling."
    expect put_with_siblings(ann, 3356, [], [4_199_999_999, 209]).text_at("message")
      == "AS174 already lists 4199999999 as a sibling."
  })
}

test "a sibling is free again once it's left out, or its dictionary or its member has gone" {
  with_server(() => {
    (ann, bo) = (sign_up("ann"), sign_up("bo"))
    for asn in 1..=4 { _ = put_with_siblings(ann, asn, [], [asn + 10, asn + 20]) }
    expect put_with_siblings(ann, 1, [], [21]).status() == 200
    expect put_with_siblings(bo, 5, [], [21]).status() == 409
    _ = put_dictionary(ann, 2, [])
    _ = ann.delete("/dictionaries/3")
    expect put_with_siblings(bo, 5, [], [11, 12, 22, 13, 23]).status() == 201

    expect put_with_siblings(bo, 5, [], [14]).status() == 409
    expect ann.delete("/me").status() == 204
    wait(5s)
    expect put_with_siblings(bo, 5, [], [14, 21]).status() == 200
  })
}

test "when two members list one sibling at once, only one gets it" {
  with_server(() => {
    rivals = [sign_up("ann"), sign_up("bo")]
    statuses = simulate(only: [], () => {
      tasks.map_index(2, i => put_with_siblings(rivals[i], i + 1, [], [i + 3, 7]).status())
    })

    expect statuses.sorted() == [201, 409]
    expect anonymous().get("/dictionaries").int_at("dictionaries.size") == 1
  })
}

// ---- Lookups with siblings that count

test "a value that begins with a sibling is the dictionary's own, if it describes it as written" {
  with_server(() => {
    (ann, _) = publish_siblings()
    expect outline(decode(ann, "3549:7 209:2 65000:1"))
      == ["3549:* of AS3356, also [2914] of 1", "unknown", "65000:* of AS2914, also [3356] of 1"]

    expect outline(anonymous().get("/lookup?communities=3549:7&dictionary=2914"))
      == ["3549:7 of AS2914, also [] of 0"]
  })
}

test "off the path, a dictionary counts for its siblings' values and no others" {
  with_server(() => {
    (ann, _) = publish_siblings()
    expect outline(decode_along(ann, "3549:7 65000:1", "2914")) == [
      "3549:* of AS3356, then 3549:7 of AS2914 at 1, also [2914] of 1",
      "65000:* of AS2914 at 1, also [] of 0",
    ]

    _ = put_with_siblings(ann, 174, [("*:*", "Anything"), ("*:*:*", "Anything")], [7, 396982])
    expect outline(decode_along(ann, "174:1 7:1 396982:1:1 7:2 8:1", "i")) == [
      "*:* of AS174, also [] of 0",
      "*:* of AS174, also [] of 0",
      "*:*:* of AS174, also [] of 0",
      "*:* of AS174, also [] of 0",
      "unknown",
    ]
  })
}

test "a dictionary counts once on a path, at the nearest of its numbers" {
  with_server(() => {
    (ann, _) = publish_siblings()
    for _ in 0..2 {
      reply = decode_along(ann, "65000:1", "3549 2914 3356")
      expect outline(reply)
        == ["65000:* of AS3356 at 1, then 65000:* of AS2914 at 2, also [2914] of 1"]
      expect reply.json_at("path")
        == `[{"asn":3549,"operator":"Network 3356","version":1,"sibling_of":3356},`
          + `{"asn":2914,"operator":"Network 2914","version":1},`
          + `{"asn":3356,"operator":"Network 3356","version":1}]`

      expect outline(decode_along(ann, "65000:1", "2914 209 3549"))
        == ["65000:* of AS2914 at 1, then 65000:* of AS3356 at 2, also [3356] of 1"]
      expect outline(decode_along(ann, "3549:7", "209 3549 3356"))
        == ["3549:* of AS3356 at 1, also [] of 0"]

      kill()
      start([])
    }
  })
}

test "answers follow a sibling that's dropped, withdrawn and listed by another dictionary" {
  with_server(() => {
    (ann, bo) = publish_siblings()
    expect outline(decode(ann, "3549:7")) == ["3549:* of AS3356, also [2914] of 1"]
    expect outline(decode_along(ann, "65000:1", "3549")) == ["65000:* of AS3356 at 1, also [] of 0"]

    _ = put_with_siblings(ann, 3356, entries_of_3356, [209])
    expect outline(decode(ann, "3549:7")) == ["3549:7 of AS2914, also [3356] of 1"]
    dropped = decode_along(ann, "65000:1", "3549")
    expect outline(dropped) == ["unknown"] and dropped.json_at("path") == `[{"asn":3549}]`
    expect decode_along(ann, "65000:1", "209").json_at("results.0.published_by")
      == `{"asn":3356,"operator":"Network 3356","version":2,"hop":1}`

    _ = ann.delete("/dictionaries/3356")
    expect outline(decode_along(ann, "65000:1", "209")) == ["unknown"]
    expect put_with_siblings(bo, 2914, entries_of_2914, [209, 3549]).status() == 200
    expect decode_along(ann, "65000:1", "209").json_at("results.0.published_by")
      == `{"asn":2914,"operator":"Network 2914","version":2,"hop":1}`
  })
}

test "a number's own dictionary comes before its member's other one that lists it, and both count" {
  with_server(() => {
    (ann, bo) = (sign_up("ann"), sign_up("bo"))
    _ = put_dictionary(ann, 3356, [("3356:0-99", "Ours"), ("65000:*", "Ours")])
    other = ["3356:2", "3356:100", "65000:*", "65000:2"].map(pattern => (pattern[..], "Also ours"))
    _ = put_with_siblings(ann, 7, other, [3356])

    reply = decode_along(ann, "3356:2 3356:100 65000:1 65000:2", "3356")
    expect reply.json_at("path") == `[{"asn":3356,"operator":"Network 3356","version":1}]`
    expect outline(reply) == [
      "3356:0-99 of AS3356 at 1, then 3356:2 of AS7 at 1, also [7] of 1",
      "3356:100 of AS7 at 1, also [] of 0",
      "65000:* of AS3356 at 1, then 65000:* of AS7 at 1, also [7] of 1",
      "65000:2 of AS7 at 1, then 65000:* of AS3356 at 1, also [3356] of 1",
    ]

    expect outline(decode_along(ann, "3356:2", "7"))
      == ["3356:0-99 of AS3356, then 3356:2 of AS7 at 1, also [7] of 1"]

    _ = put_dictionary(bo, 1, [("3356:2", "A stranger's")])
    expect outline(decode_along(ann, "3356:2", "1"))
      == ["3356:0-99 of AS3356, then 3356:2 of AS7, also [1,7] of 2"]
  })
}

test "an empty dictionary under my sibling keeps strangers out, and mine still serves it" {
  with_server(() => {
    (ann, bo) = (sign_up("ann"), sign_up("bo"))
    _ = put_with_siblings(ann, 3356, [("3549:7", "Legacy"), ("65000:*", "Prepend")], [3549, 209])
    expect put_dictionary(ann, 3549, []).status() == 201
    expect put_dictionary(bo, 3549, []).status() == 403

    reply = decode_along(ann, "3549:7 65000:1", "3549")
    expect outline(reply)
      == ["3549:7 of AS3356 at 1, also [] of 0", "65000:* of AS3356 at 1, also [] of 0"]
    expect reply.json_at("path") == `[{"asn":3549,"operator":"Network 3549","version":1}]`
  })
}

// ---- A stranger's listing

test "listing an AS as a sibling doesn't override its own dictionary, whichever came first" {
  with_server(() => {
    (ann, bo) = (sign_up("ann"), sign_up("bo"))
    _ = put_dictionary(ann, 3356, [("3356:0-99", "Ours"), ("3356:*:*", "Ours")])
    narrower = ["3356:2", "3356:100-199", "3356:1:1", "174:2"].map(pattern => (pattern[..], "Not"))
    expect put_with_siblings(bo, 7, narrower, [174, 3356]).status() == 201
    expect put_dictionary(ann, 174, [("174:*", "Ours")]).status() == 201
    _ = put_dictionary(bo, 1, [("3356:100", "A stranger's")])

    expect outline(decode(ann, "3356:2 3356:1:1 174:2 3356:100")) == [
      "3356:0-99 of AS3356, also [7] of 1",
      "3356:*:* of AS3356, also [7] of 1",
      "174:* of AS174, also [7] of 1",
      "3356:100 of AS1, also [7] of 1",
    ]
  })
}

// Ann publishes AS3356, and Bo publishes AS7 with the siblings 3356 and 2914, in either order.
fn publish_beside_a_stranger() -> TestClient {
  (ann, bo, is_ann_first) = (sign_up("ann"), sign_up("bo"), each(true, false))
  for is_anns_turn in [is_ann_first, not is_ann_first] {
    reply = if is_anns_turn {
      put_dictionary(ann, 3356, [("3356:0-5", "Ours"), ("65000:*", "Ours")])
    } else {
      put_with_siblings(bo, 7, [("3356:9", "Theirs"), ("65000:1", "Theirs")], [3356, 2914])
    }

    expect reply.status() == 201
  }

  ann
}

test "a stranger who lists my number doesn't get onto my path, or count for my values" {
  with_server(() => {
    ann = publish_beside_a_stranger()
    for _ in 0..2 {
      expect outline(decode_along(ann, "65000:1 3356:9", "3356 15169"))
        == ["65000:* of AS3356 at 1, also [] of 0", "unknown"]

      kill()
      start([])
    }

    expect outline(decode_along(ann, "65000:1 3356:9", "3356 2914")) == [
      "65000:1 of AS7 at 2, then 65000:* of AS3356 at 1, also [3356] of 1",
      "3356:9 of AS7 at 2, also [] of 0",
    ]

    _ = ann.delete("/dictionaries/3356")
    expect outline(decode_along(ann, "65000:1 3356:9", "3356 15169"))
      == ["65000:1 of AS7 at 1, also [] of 0", "3356:9 of AS7 at 1, also [] of 0"]
  })
}

test "a hop that shows another number's dictionary says whose it is" {
  with_server(() => {
    ann = publish_beside_a_stranger()
    expect decode_along(ann, "65000:1 3356:9", "3356 2914").json_at("path")
      == `[{"asn":3356,"operator":"Network 3356","version":1},`
        + `{"asn":2914,"operator":"Network 7","version":1,"sibling_of":7}]`

    _ = ann.delete("/dictionaries/3356")
    expect decode_along(ann, "65000:1 3356:9", "3356 15169").json_at("path")
      == `[{"asn":3356,"operator":"Network 7","version":1,"sibling_of":7},{"asn":15169}]`
  })
}

test "a listing that counts for nothing takes the sibling, and counts once the holder has left" {
  with_server(() => {
    (ann, bo) = (sign_up("ann"), sign_up("bo"))
    _ = put_dictionary(ann, 3549, [])
    _ = put_with_siblings(bo, 7, [("3549:1", "Theirs")], [3549])
    taken = put_with_siblings(ann, 3356, [], [3549])
    expect taken.status() == 409
    expect taken.text_at("message") == "AS7 already lists 3549 as a sibling."
    expect anonymous().get("/dictionaries/7").json_at("siblings") == "[3549]"
    expect outline(decode_along(bo, "3549:1", "3549")) == ["unknown"]

    expect ann.delete("/me").status() == 204
    expect becomes_true(30s, () => anonymous().get("/dictionaries/3549").status() == 404)
    reply = decode_along(bo, "3549:1", "3549")
    expect outline(reply) == ["3549:1 of AS7 at 1, also [] of 0"]
    expect reply.int_at("path.0.sibling_of") == 7
  })
}
