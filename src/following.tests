import tasks
import server/scenarios { OpenStream, anonymous, kill, start }
import ./scenes { new_key, put_dictionary, sign_up, with_key, with_server }

with scenarios

// Returns the AS number and the version in each event that arrives in the next two seconds.
fn told(live: OpenStream) -> List<(Int, Int)> {
  live.read_for(2s).map(event => (event.int_at("asn"), event.int_at("version")))
}

test "a follower is told of each new version of what they follow, and of nothing else" {
  with_server(() => {
    (ann, bo) = (sign_up("ann"), sign_up("bo"))
    for asn in [1, 2] { _ = put_dictionary(ann, asn, []) }
    (live, bystander) = (bo.stream("/events"), ann.stream("/events"))
    expect bo.put("/follows/1", "").status() == 204 and bo.put("/follows/3", "").status() == 404
    expect bo.get("/follows").body == `{"follows":[1]}` and told(live) == []

    for version in [2, 3] {
      for asn in [1, 2] { _ = put_dictionary(ann, asn, []) }
      expect told(live) == [(1, version)]
    }

    expect put_dictionary(ann, 1, [("1:1", "a"), ("1:1", "b")]).status() == 422
    expect told(live) == []

    expect bo.delete("/follows/1").status() == 204
    _ = put_dictionary(ann, 1, [])
    expect told(live) == [] and told(bystander) == []
    expect anonymous().get("/events").status() == 401
  })
}

test "a follower who was away is told of the newest versions, even after a restart" {
  with_server(() => {
    (ann, bo) = (sign_up("ann"), sign_up("bo"))
    for asn in [1, 2, 3] {
      _ = put_dictionary(ann, asn, [])
      _ = bo.put("/follows/{asn}", "")
    }

    _ = put_dictionary(ann, 3, [])
    first = bo.stream("/events")
    id = first.next(2s).header("id")
    first.close()
    for asn in [2, 1, 1] { _ = put_dictionary(ann, asn, []) }
    _ = bo.put("/follows/1", "")

    kill()
    start([])
    expect told(bo.with_header("last-event-id", id).stream("/events")) == [(2, 2), (1, 3)]
    expect told(bo.with_header("last-event-id", "999").stream("/events"))
      == [(3, 2), (2, 2), (1, 3)]
    expect bo.with_header("last-event-id", "x").get("/events").status() == 400
  })
}

test "a backlog of more than one batch arrives whole and in order" {
  with_server(() => {
    follower = sign_up("follower")
    for member in 0..6 {
      operator = sign_up("operator{member}")
      for asn in member * 20 + 1..=member * 20 + 20 {
        _ = put_dictionary(operator, asn, [])
        _ = follower.put("/follows/{asn}", "")
        _ = put_dictionary(operator, asn, [])
      }
    }

    expect told(follower.stream("/events")) == List.filled_by(120, at => (at + 1, 2))
  })
}

test "publishes at the same time all reach a follower" {
  with_server(() => {
    ann = sign_up("ann")
    for asn in [1, 2] {
      _ = put_dictionary(ann, asn, [])
      _ = ann.put("/follows/{asn}", "")
    }

    live = ann.stream("/events")
    _ = simulate(only: [], () => tasks.map_index(3, i => put_dictionary(ann, 1 + i % 2, [])))
    expect Map.of_pairs(told(live)) == Map.of_pairs([(1, 3), (2, 2)])
  })
}

test "a read key hears its member's news until it's revoked" {
  with_server(() => {
    ann = sign_up("ann")
    created = new_key(ann, "read")
    _ = put_dictionary(ann, 1, [])
    _ = ann.put("/follows/1", "")
    expect with_key(created).delete("/follows/1").status() == 401
    live = with_key(created).stream("/events")
    _ = put_dictionary(ann, 1, [])
    expect told(live) == [(1, 2)]

    _ = ann.delete("/keys/{created.text_at("id")}")
    _ = put_dictionary(ann, 1, [])
    expect told(live) == []
    _ = live.wait_for_close(2s)
  })
}
