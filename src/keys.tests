import tasks
import server/scenarios { anonymous, becomes_true, count_writes_containing, kill, start, wait }
import ./scenes { decode, listed_numbers, new_key, put_dictionary, sign_up, with_key, with_server }

with scenarios

test "a publish key acts as its member, and a read key can only look up" {
  with_server(() => {
    ann = sign_up("ann")
    (pipeline, glass) = (with_key(new_key(ann, "publish")), with_key(new_key(ann, "read")))
    expect put_dictionary(pipeline, 1, [("1:1", "Customer")]).status() == 201
    expect put_dictionary(ann, 1, [("1:1", "Peer")]).status() == 200
    for script in [pipeline, glass] {
      expect decode(script, "1:1").text_at("results.0.entry.meaning") == "Peer"
    }

    expect put_dictionary(glass, each(1, 2), []).status() == 401
    expect glass.delete("/dictionaries/1").status() == 401
  })
}

test "a key needs the password, is shown once, and can't manage the account" {
  with_server(() => {
    (ann, scope) = (sign_up("ann"), each("read", "publish"))
    expect ann.post("/keys", json.object().put("label", "a").put("scope", scope).finish()).status()
      == 403

    created = new_key(ann, scope)
    listed = ann.get("/keys")
    expect listed.int_at("keys.size") == 1 and listed.text_at("keys.0.scope") == scope
    expect not listed.contains(created.text_at("key"))
    expect count_writes_containing(created.text_at("key")) == 0

    script = with_key(created)
    expect new_key(script, "publish").status() == 401 and script.get("/keys").status() == 401
    expect script.delete("/me").status() == 401
  })
}

test "only its member can revoke a key, and then it stops working" {
  with_server(() => {
    ann = sign_up("ann")
    created = new_key(ann, each("read", "publish"))
    path = "/keys/{created.text_at("id")}"
    expect sign_up("bo").delete(path).status() == 404
    expect decode(with_key(created), "1:1").status() == 200
    expect ann.delete(path).status() == 204
    expect decode(with_key(created), "1:1").status() == 401
  })
}

test "a member has at most 100 keys of each scope" {
  with_server(() => {
    ann = sign_up("ann")
    for scope in ["read", "publish"] {
      for _ in 0..100 { expect new_key(ann, scope).status() == 201 }
      expect new_key(ann, scope).status() == 409
    }
  })
}

test "a member's keys and dictionaries end with their account" {
  with_server(() => {
    ann = sign_up("ann")
    script = with_key(new_key(ann, each("read", "publish")))
    _ = put_dictionary(ann, 1, [])
    expect ann.delete("/me").status() == 204
    expect becomes_true(10s, () => anonymous().get("/dictionaries/1").status() == 404)
    expect decode(script, "1:1").status() == 401
  })
}

test "whoever takes a leaver's name gets nothing of theirs, and keeps what they publish" {
  with_server(() => {
    (ann, bo) = (sign_up("ann"), sign_up("bo"))
    for _ in 0..2 { _ = put_dictionary(ann, 1, []) }
    glass = with_key(new_key(ann, "read"))
    for member in [ann, bo] { expect member.put("/follows/1", "").status() == 204 }
    expect ann.delete("/me").status() == 204
    expect becomes_true(30s, () => anonymous().get("/dictionaries/1").status() == 404)

    newcomer = sign_up("ann")
    expect newcomer.get("/keys").body == `{"keys":[]}`
    expect newcomer.get("/follows").body == `{"follows":[]}`
    expect decode(glass, "1:1").status() == 401
    published = put_dictionary(newcomer, 1, [])
    expect published.status() == 201 and published.int_at("version") == 1
    expect bo.get("/news").json_at("published") == "[{published.body}]"

    kill()
    start([])
    wait(30s)
    expect anonymous().get("/dictionaries/1").int_at("version") == 1
  })
}

// This runs many times, each with a different crash, power loss or disk fault.
test "whatever fails, an account goes with its keys and dictionaries, or they all stay" {
  with_server(() => {
    ann = sign_up("ann")
    glass = with_key(new_key(ann, "read"))
    for asn in 1..=3 { _ = put_dictionary(ann, asn, []) }
    reply = simulate(() => {
      answer = ann.delete("/me")
      wait(1s)
      answer
    })

    has_left = ann.get("/keys").status() == 401
    if reply.end is :status(204) { expect has_left }
    expect decode(glass, "1:1").status() == if has_left { 401 } else { 200 }
    wait(30s)
    expect anonymous().get("/dictionaries").int_at("dictionaries.size")
      == if has_left { 0 } else { 3 }
  })
}

test "members who leave at once, even as they publish, leave only the others' dictionaries" {
  with_server(() => {
    clients = [sign_up("ann"), sign_up("bo"), sign_up("cy")]
    for at in 0..6 { _ = put_dictionary(clients[at % 3], at + 1, []) }
    simulate(only: [], () => {
      _ = tasks.map_index(5, i => {
        if i < 2 {
          expect clients[i].delete("/me").status() == 204
        } else {
          _ = put_dictionary(clients[i - 2], i + 10, [])
        }
      })
    })

    wait(1s)
    expect listed_numbers(anonymous().get("/dictionaries")) == [3, 6, 14]
  })
}
