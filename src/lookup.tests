import server/scenarios { Reply, anonymous, wait }
import ./scenes { decode, put_dictionary, sign_up, with_server }

with scenarios

test "each value comes back in order, with its entry and operator, or as unknown" {
  with_server(() => {
    (ann, bo) = (sign_up("ann"), sign_up("bo"))
    _ = put_dictionary(ann, 64500, [("64500:*", "Other"), ("64500:100-199", "Europe")])
    _ = put_dictionary(bo, 64501, [("64501:1:*", "Prepend"), ("64500:150", "Not ours to say")])

    reply = decode(ann, "Community: (64500,150) 1:1 70000:1 large:64501:1:9 64500:7 1:1")
    expect reply.int_at("results.size") == 6
    expect reply.json_at("results.0")
      == `{"text":"(64500,150)","status":"known","community":"64500:150",`
        + `"entry":{"pattern":"64500:100-199","meaning":"Europe","category":"origin"},`
        + `"published_by":{"asn":64500,"operator":"Network 64500","version":1},`
        + `"also_described_by":[64501],"also_described_count":1}`

    expect reply.json_at("results.1") == `{"text":"1:1","status":"unknown","community":"1:1"}`
    expect reply.json_at("results.2") == `{"text":"70000:1","status":"unreadable"}`
    expect reply.text_at("results.3.entry.meaning") == "Prepend"
    expect reply.int_at("results.3.published_by.asn") == 64501
    expect reply.text_at("results.4.entry.meaning") == "Other"
    expect reply.json_at("results.5") == reply.json_at("results.1")
  })
}

test "a lookup can be kept to one dictionary" {
  with_server(() => {
    ann = sign_up("ann")
    _ = put_dictionary(ann, 1, [("65000:1", "First"), ("65000:2", "Only in the first")])
    _ = put_dictionary(ann, 2, [("65000:1", "Second")])

    reply = anonymous().get("/lookup?communities=65000:1+65000:2&dictionary=2")
    expect reply.text_at("results.0.entry.meaning") == "Second"
    expect reply.text_at("results.1.status") == "unknown"
    expect ann.post("/lookup", `{"communities":"65000:1 65000:2","dictionary":2}`).body
      == reply.body
    expect anonymous().get("/lookup?communities=65000:1&dictionary=3").status() == 404
  })
}

// A result's publisher, the others that it lists, and their count.
fn describers(reply: Reply, at: Int) -> (Int, Text, Int) {
  (
    reply.int_at("results.{at}.published_by.asn"),
    reply.json_at("results.{at}.also_described_by"),
    reply.int_at("results.{at}.also_described_count"),
  )
}

test "a result lists the lowest ten of the other dictionaries, and counts them all" {
  with_server(() => {
    ann = sign_up("ann")
    for asn in 101..=112 { _ = put_dictionary(ann, asn, [("*:*", "Anything")]) }
    _ = put_dictionary(ann, 3356, [("3356:2", "Europe")])
    from_101 = "[101,102,103,104,105,106,107,108,109,110]"
    from_102 = "[102,103,104,105,106,107,108,109,110,111]"

    crowded = decode(ann, "3356:2 174:1")
    expect describers(crowded, 0) == (3356, from_101, 12)
    expect describers(crowded, 1) == (101, from_102, 11)

    alone = anonymous().get("/lookup?communities=3356:2+174:1&dictionary=3356")
    expect describers(alone, 0) == (3356, "[]", 0)
    expect alone.json_at("results.1") == `{"text":"174:1","status":"unknown","community":"174:1"}`

    _ = put_dictionary(ann, 112, [("174:1", "Narrower")])
    narrowed = decode(ann, "3356:2 174:1")
    expect describers(narrowed, 0) == (3356, from_101, 11)
    expect describers(narrowed, 1) == (112, from_101, 11)

    _ = ann.delete("/dictionaries/101")
    fewer = decode(ann, "3356:2 174:1")
    expect describers(fewer, 0) == (3356, from_102, 10)
    expect describers(fewer, 1) == (112, from_102, 10)
  })
}

test "a list may be empty or have 2,000 values, and a longer one is refused whole" {
  with_server(() => {
    ann = sign_up("ann")
    expect decode(ann, "").body == `{"results":[]}`
    expect decode(ann, "1:1 ".repeat(2_000)).int_at("results.size") == 2_000
    widest = "(4294967295, 4294967295, 4294967295) "
    expect decode(ann, widest.repeat(2_000)).int_at("results.size") == 2_000
    expect decode(ann, "1:1 ".repeat(2_001)).text_at("error") == "too_many_values"
  })
}

test "a lookup's body may have 128 KiB" {
  with_server(() => {
    (ann, room) = (sign_up("ann"), (128 << 10) - `{"communities":""}`.size)
    expect decode(ann, "1:1".pad_end(room)).int_at("results.size") == 1
    expect decode(ann, "1:1".pad_end(room + 1)).status() == 413
  })
}

test "lookups without signing in are limited to 600 a minute" {
  with_server(() => {
    ann = sign_up("ann")
    for _ in 0..600 {
      expect anonymous().get("/lookup?communities=1:1").status() == 200
    }

    expect anonymous().get("/lookup?communities=1:1").status() == 429
    expect decode(ann, "1:1").status() == 200 and decode(anonymous(), "1:1").status() == 401
    wait(2m)
    expect anonymous().get("/lookup?communities=1:1").status() == 200
  })
}
