import tasks
import server/scenarios { Reply, day, wait }
import ./scenes { decode, decode_along, put_dictionary, put_with_siblings, sign_up, with_server }

with scenarios

fn meaning(reply: Reply) -> Text {
  if reply.text_at("results.0.status") == "unknown" { return "unknown" }
  reply.text_at("results.0.entry.meaning")
}

test "a list is decoded once for each version of a dictionary" {
  with_server(() => {
    (ann, bo) = (sign_up("ann"), sign_up("bo"))
    _ = put_dictionary(ann, 1, [("1:1", "First")])
    _ = put_dictionary(bo, 2, [("2:1", "Second")])
    first = decode(ann, "1:1 2:1")
    wait(day)
    expect decode(bo, "1:1 2:1").body == first.body
    expect cached.Store.add.calls.size == 2

    _ = put_dictionary(bo, 2, [("2:1", "Changed")])
    expect decode(ann, "1:1 2:1").text_at("results.1.entry.meaning") == "Changed"
    expect cached.Store.add.calls.size == 3
  })
}

test "a path searches only the dictionaries that count, and another path reuses their answers" {
  with_server(() => {
    ann = sign_up("ann")
    for asn in 1..=9 { _ = put_dictionary(ann, asn, [("*:*", "From {asn}")]) }
    expect meaning(decode_along(ann, "65000:1 9:1", "1 2")) == "From 1"
    expect cached.Store.add.calls.size == 3
    expect meaning(decode_along(ann, "65000:1 9:1", "2 1")) == "From 2"
    expect cached.Store.add.calls.size == 3
  })
}

test "a dictionary is searched once, however many of its numbers a lookup has" {
  with_server(() => {
    ann = sign_up("ann")
    _ = put_with_siblings(ann, 1, [("*:*", "Ours")], [2, 3])
    _ = put_with_siblings(ann, 4, [("*:*", "Off the path")], [5, 6])
    _ = put_with_siblings(ann, 7, [("*:*", "A stranger's")], [8, 9])
    expect meaning(decode_along(ann, "65000:1 1:1 2:1 4:1 5:1 6:1", "3 2 1")) == "Ours"
    expect cached.Store.add.calls.size == 2
  })
}

test "no answer outlasts the version that gave it" {
  with_server(() => {
    (ann, bo) = (sign_up("ann"), sign_up("bo"))
    _ = put_dictionary(ann, 1, [("1:2", "Another value")])
    expect meaning(decode(ann, "1:1")) == "unknown"
    _ = put_dictionary(ann, 1, [("1:*", "Wide")])
    expect meaning(decode(ann, "1:1")) == "Wide"
    _ = put_dictionary(ann, 1, [("1:*", "Wide"), ("1:1", "Narrow")])
    expect meaning(decode(ann, "1:1")) == "Narrow"
    _ = ann.delete("/dictionaries/1")
    expect meaning(decode(ann, "1:1")) == "unknown"

    // This is version 1 again, and the first version 1 didn't describe the value.
    _ = put_dictionary(bo, 1, [("1:1", "New owner")])
    expect meaning(decode(ann, "1:1")) == "New owner"
  })
}

test "a lookup that races with a publish sees one whole version, and leaves no old answer" {
  with_server(() => {
    ann = sign_up("ann")
    _ = put_dictionary(ann, 1, [("1:1", "Version 1")])
    simulate(only: [], () => {
      _ = tasks.map_index(3, i => {
        if i == 0 {
          _ = put_dictionary(ann, 1, [("1:2", "Another value"), ("1:*", "Version 2")])
        }

        reply = decode(ann, "1:1")
        expect meaning(reply) == "Version {reply.int_at("results.0.published_by.version")}"
        if i == 0 { expect meaning(reply) == "Version 2" }
      })
    })

    expect meaning(decode(ann, "1:1")) == "Version 2"
  })
}

test "a lookup along a path that races with publishes shows each dictionary at one version" {
  with_server(() => {
    ann = sign_up("ann")
    for asn in 1..=2 { _ = put_dictionary(ann, asn, [("9:*", "Version 1")]) }
    simulate(only: [], () => {
      _ = tasks.map_index(4, i => {
        for version in 2..=3 {
          if i < 2 {
            _ = put_dictionary(ann, i + 1, [("9:*", "Version {version}")])
          }

          reply = ann.get("/lookup?communities=9:1+9:2&path=1+2")
          for at in 0..2 {
            for hop, shown in ["results.{at}", "results.{at}.runner_up"] {
              listed = reply.int_at("path.{hop}.version")
              expect reply.int_at("{shown}.published_by.version") == listed
              expect reply.text_at("{shown}.entry.meaning") == "Version {listed}"
              if hop == i { expect listed == version }
            }
          }
        }
      })
    })

    expect meaning(decode_along(ann, "9:1 9:2", "2 1")) == "Version 3"
  })
}

// The sibling passes from AS1 to AS2, whose version 1 doesn't list it.
test "a lookup that races with a sibling's move shows the same dictionary in its path and results" {
  with_server(() => {
    (ann, bo) = (sign_up("ann"), sign_up("bo"))
    _ = put_with_siblings(ann, 1, [("*:*", "First")], [7])
    _ = put_dictionary(bo, 2, [("*:*", "Not yet")])
    simulate(only: [], () => {
      _ = tasks.map_index(3, i => {
        if i == 0 {
          _ = put_dictionary(ann, 1, [("*:*", "No longer")])
          expect put_with_siblings(bo, 2, [("*:*", "Second")], [7]).status() == 200
          return
        }

        for _ in 0..2 {
          reply = ann.get("/lookup?communities=65000:1&path=7")
          expect reply.json_at("path.0") == match meaning(reply) {
            "First" => `{"asn":7,"operator":"Network 1","version":1,"sibling_of":1}`
            "Second" => `{"asn":7,"operator":"Network 2","version":2,"sibling_of":2}`
            "unknown" => `{"asn":7}`
            else => panic("a version that doesn't list the hop was used")
          }
        }
      })
    })

    expect meaning(decode_along(ann, "65000:1", "7")) == "Second"
  })
}
