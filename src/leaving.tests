import server/scenarios { anonymous, becomes_true, day, kill, start, wait }
import ./scenes { decode, listed_numbers, new_key, put_dictionary, sign_up, with_key, with_server }
import ./state { follow_as, publish_as }

with scenarios

test "an old session needs the password to delete the account" {
  with_server(() => {
    ann = sign_up("ann")
    wait(day)
    expect ann.delete("/me").status() == 403
    expect ann.call("DELETE", "/me", `{"password":"ann password"}`).status() == 204
  })
}

test "a member's keys and dictionaries end with their account" {
  with_server(() => {
    ann = sign_up("ann")
    script = with_key(new_key(ann, each("read", "publish")))
    _ = put_dictionary(ann, 1, [])
    expect ann.delete("/me").status() == 204
    expect becomes_true(10s, () => anonymous().get("/dictionaries/1").status() == 404)
    expect decode(script, "1:1").status() == 401
  })
}

test "a removed member's rows are deleted, and nobody else's are" {
  var state = State {}, tx = saved_state.fake_tx("ann", Moment.epoch())
  for asn in [1, 3] { publish_as(edit state, "ann", asn) }
  publish_as(edit state, "bo", 2)
  for member_id in ["ann", "bo"] { follow_as(edit state, member_id, 2) }
  note_leaver(edit state, edit tx)
  while state.leavers.has("ann") { delete_some_rows(edit state, edit tx) }
  expect state.follows.size() == 1 and state.follows.has(("bo", 2))
  expect state.publications.all().keys() == [2]
}

test "whoever takes a leaver's name gets nothing of theirs, and keeps what they publish" {
  with_server(() => {
    (ann, bo) = (sign_up("ann"), sign_up("bo"))
    for _ in 0..2 { _ = put_dictionary(ann, 1, []) }
    glass = with_key(new_key(ann, "read"))
    for member in [ann, bo] { expect member.put("/follows/1", "").status() == 204 }
    expect ann.delete("/me").status() == 204
    expect becomes_true(30s, () => anonymous().get("/dictionaries/1").status() == 404)

    newcomer = sign_up("ann")
    expect newcomer.get("/keys").body == `{"keys":[]}`
    expect newcomer.get("/follows").body == `{"follows":[]}`
    expect decode(glass, "1:1").status() == 401
    published = put_dictionary(newcomer, 1, [])
    expect published.status() == 201 and published.int_at("version") == 1
    expect bo.get("/news").json_at("published") == "[{published.body}]"

    kill()
    start([])
    wait(30s)
    expect anonymous().get("/dictionaries/1").int_at("version") == 1
  })
}

// This runs many times, each with a different crash, power loss or disk fault.
test "whatever fails, an account goes with its keys and dictionaries, or they all stay" {
  with_server(() => {
    ann = sign_up("ann")
    glass = with_key(new_key(ann, "read"))
    for asn in 1..=3 { _ = put_dictionary(ann, asn, []) }
    reply = simulate(() => {
      answer = ann.delete("/me")
      wait(1s)
      answer
    })

    has_left = ann.get("/keys").status() == 401
    if reply.end is :status(204) { expect has_left }
    expect decode(glass, "1:1").status() == if has_left { 401 } else { 200 }
    wait(30s)
    expect anonymous().get("/dictionaries").int_at("dictionaries.size")
      == if has_left { 0 } else { 3 }
  })
}

test "members who leave at once, even as they publish, leave only the others' dictionaries" {
  with_server(() => {
    clients = [sign_up("ann"), sign_up("bo"), sign_up("cy")]
    for at in 0..6 { _ = put_dictionary(clients[at % 3], at + 1, []) }
    simulate(only: [], () => {
      _ = tasks.map_index(5, i => {
        if i < 2 {
          expect clients[i].delete("/me").status() == 204
        } else {
          _ = put_dictionary(clients[i - 2], i + 10, [])
        }
      })
    })

    wait(1s)
    expect listed_numbers(anonymous().get("/dictionaries")) == [3, 6, 14]
  })
}
