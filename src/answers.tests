import tasks
import server/scenarios { Reply, day, wait }
import ./scenes { decode, put_dictionary, sign_up, with_server }

with scenarios

fn meaning(reply: Reply) -> Text {
  if reply.text_at("results.0.status") == "unknown" { return "unknown" }
  reply.text_at("results.0.entry.meaning")
}

test "a list is decoded once for each version of a dictionary" {
  with_server(() => {
    (ann, bo) = (sign_up("ann"), sign_up("bo"))
    _ = put_dictionary(ann, 1, [("1:1", "First")])
    _ = put_dictionary(bo, 2, [("2:1", "Second")])
    first = decode(ann, "1:1 2:1")
    wait(day)
    expect decode(bo, "1:1 2:1").body == first.body
    expect cached.Store.add.calls.size == 2

    _ = put_dictionary(bo, 2, [("2:1", "Changed")])
    expect decode(ann, "1:1 2:1").text_at("results.1.entry.meaning") == "Changed"
    expect cached.Store.add.calls.size == 3
  })
}

test "no answer outlasts the version that gave it" {
  with_server(() => {
    (ann, bo) = (sign_up("ann"), sign_up("bo"))
    _ = put_dictionary(ann, 1, [("1:2", "Another value")])
    expect meaning(decode(ann, "1:1")) == "unknown"
    _ = put_dictionary(ann, 1, [("1:*", "Wide")])
    expect meaning(decode(ann, "1:1")) == "Wide"
    _ = put_dictionary(ann, 1, [("1:*", "Wide"), ("1:1", "Narrow")])
    expect meaning(decode(ann, "1:1")) == "Narrow"
    _ = ann.delete("/dictionaries/1")
    expect meaning(decode(ann, "1:1")) == "unknown"

    // This is version 1 again, and the first version 1 didn't describe the value.
    _ = put_dictionary(bo, 1, [("1:1", "New owner")])
    expect meaning(decode(ann, "1:1")) == "New owner"
  })
}

test "a lookup that races with a publish sees one whole version, and leaves no old answer" {
  with_server(() => {
    ann = sign_up("ann")
    _ = put_dictionary(ann, 1, [("1:1", "Version 1")])
    simulate(only: [], () => {
      _ = tasks.map_index(3, i => {
        if i == 0 {
          _ = put_dictionary(ann, 1, [("1:2", "Another value"), ("1:*", "Version 2")])
        }

        reply = decode(ann, "1:1")
        expect meaning(reply) == "Version {reply.int_at("results.0.published_by.version")}"
        if i == 0 { expect meaning(reply) == "Version 2" }
      })
    })

    expect meaning(decode(ann, "1:1")) == "Version 2"
  })
}
