import random
import tasks
import server/scenarios { Reply, TestClient, anonymous, kill, main_host, start, wait }
import ./scenes { new_key, put_dictionary, sign_up, with_key, with_server }

with scenarios

// Returns the AS number and the version of each publication in the reply.
fn told(reply: Reply) -> List<(Int, Int)> {
  List.filled_by(reply.int_at("published.size"), at => {
    (reply.int_at("published.{at}.asn"), reply.int_at("published.{at}.version"))
  })
}

// Takes these steps while the client is waiting for news, and returns the client's reply.
fn poll_during(client: TestClient, after: Int, steps: concurrent fn()) -> Reply {
  tasks.all(
    () => client.get("/news?after={after}"),
    () => {
      wait(1s)
      steps()
    },
  ).0
}

test "a follower is told of each new version of what they follow, and of nothing else" {
  with_server(() => {
    (ann, bo) = (sign_up("ann"), sign_up("bo"))
    for asn in [1, 2] { _ = put_dictionary(ann, asn, []) }
    expect bo.put("/follows/1", "").status() == 204 and bo.put("/follows/3", "").status() == 404
    expect bo.get("/follows").body == `{"follows":[1]}` and told(bo.get("/news")) == []

    var after = 0
    for version in [2, 3] {
      reply = poll_during(bo.with_timeout(3s), after, () => {
        for asn in [2, 1] { _ = put_dictionary(ann, asn, []) }
      })

      expect told(reply) == [(1, version)]
      after = reply.int_at("next")
    }

    expect put_dictionary(ann, 1, [("1:1", "a"), ("1:1", "b")]).status() == 422
    expect told(bo.get("/news?after={after}")) == []

    expect told(ann.get("/news")) == [] and ann.get("/follows").body == `{"follows":[]}`

    expect bo.delete("/follows/1").status() == 204
    _ = put_dictionary(ann, 1, [])
    expect told(bo.get("/news")) == []
    expect anonymous().get("/news").status() == 401
  })
}

test "a follower who was away is told of the newest versions, even after a restart" {
  with_server(() => {
    (ann, bo) = (sign_up("ann"), sign_up("bo"))
    for asn in [1, 2, 3] {
      _ = put_dictionary(ann, asn, [])
      _ = bo.put("/follows/{asn}", "")
    }

    _ = put_dictionary(ann, 3, [])
    after = bo.get("/news").int_at("next")
    for asn in [2, 1, 1] { _ = put_dictionary(ann, asn, []) }
    _ = bo.put("/follows/1", "")

    kill()
    start([])
    expect told(bo.get("/news?after={after}")) == [(2, 2), (1, 3)]
    expect told(bo.get("/news?after=9999999999999")) == [(3, 2), (2, 2), (1, 3)]
    expect bo.get("/news?after=x").status() == 400
  })
}

type Backup = Map<Text, List<u8>>

fn back_up() -> Backup {
  kill()
  backup = main_host().edit_disk(disk => copy disk.files)
  start([])
  backup
}

fn restore(backup: Backup) {
  kill()
  main_host().edit_disk(disk => { disk.files = backup })
  wait(1s)
  start([])
}

test "a version that's published after a restore reaches a follower who was further on" {
  with_server(() => {
    ann = sign_up("ann")
    for asn in [1, 2] { _ = put_dictionary(ann, asn, []) }
    _ = ann.put("/follows/1", "")
    backup = back_up()
    _ = put_dictionary(ann, 1, [])
    after = ann.get("/news").int_at("next")

    restore(backup)
    for asn in [1, 2] { _ = put_dictionary(ann, asn, []) }
    expect told(ann.get("/news?after={after}")) == [(1, 2)]
  })
}

// A restore may make the server repeat some news, so this only asks that none is missed.
test "a follower misses no new version, whichever backups are restored" (seed: u64) {
  var rng = random.new(seed)
  steps = List.filled_by(30, _ => (rng.below(8), rng.below(3)))
  with_server(() => {
    ann = sign_up("ann")
    for asn in 1..=3 {
      _ = put_dictionary(ann, asn, [])
      _ = ann.put("/follows/{asn}", "")
    }

    var backups: List<Backup> = [back_up()], untold = Map<Int, Int>(), after = 0
    for (kind, pick) in steps {
      match kind {
        0..=3 => untold[pick + 1] = put_dictionary(ann, pick + 1, []).int_at("version")
        4 => backups.push(back_up())
        5 => {
          restore(backups[pick % backups.size])
          untold.clear()
        }
        else => {
          polled = ann.get("/news?after={after}")
          expect untold.all((asn, version) => told(polled).has((asn, version)))
          after = polled.int_at("next")
          untold.clear()
        }
      }
    }
  })
}

test "a long backlog arrives whole and in order" {
  with_server(() => {
    follower = sign_up("follower")
    for member in 0..6 {
      operator = sign_up("operator{member}")
      for asn in member * 20 + 1..=member * 20 + 20 {
        _ = put_dictionary(operator, asn, [])
        _ = follower.put("/follows/{asn}", "")
        _ = put_dictionary(operator, asn, [])
      }
    }

    expect told(follower.get("/news")) == List.filled_by(120, at => (at + 1, 2))
  })
}

// The model is a list of what the follower hasn't been told yet, and knows nothing of serials.
test "a follower is told once of each newest version, whatever happens between polls" (seed: u64) {
  var rng = random.new(seed)
  steps = List.filled_by(40, _ => (rng.below(12), 1 + rng.below(3)))
  with_server(() => {
    (ann, bo) = (sign_up("ann"), sign_up("bo"))
    var versions = Map<Int, Int>(), followed = Set<Int>(), untold = List<(Int, Int)>(), after = 0
    for (kind, asn) in steps {
      match kind {
        0..=3 => {
          versions.increment(asn)
          expect put_dictionary(ann, asn, []).int_at("version") == versions[asn]
          untold.retain(news => news.0 != asn)
          if followed.has(asn) { untold.push((asn, versions[asn])) }
        }
        4 => {
          _ = ann.delete("/dictionaries/{asn}")
          _ = versions.swap_remove(asn)
          untold.retain(news => news.0 != asn)
        }
        5 | 6 => {
          expect bo.put("/follows/{asn}", "").status() == if versions.has(asn) { 204 } else { 404 }
          if versions.has(asn) { followed.add(asn) }
        }
        7 => {
          expect bo.delete("/follows/{asn}").status() == 204
          _ = followed.swap_remove(asn)
          untold.retain(news => news.0 != asn)
        }
        8 => {
          kill()
          start([])
        }
        9 => _ = ann.put("/follows/{asn}", "")  // Another member's follows make no difference.
        else => {
          polled = bo.get("/news?after={after}")
          expect told(polled) == untold
          after = polled.int_at("next")
          untold.clear()
        }
      }
    }

    expect told(bo.get("/news?after={after}")) == untold
  })
}

test "publishes at the same time all reach a follower who is polling" {
  with_server(() => {
    ann = sign_up("ann")
    for asn in [1, 2] {
      _ = put_dictionary(ann, asn, [])
      _ = ann.put("/follows/{asn}", "")
    }

    (first, _) = simulate(
      only: [],
      () => tasks.all(
        () => ann.get("/news"),
        () => tasks.map_index(3, i => put_dictionary(ann, 1 + i % 2, [])),
      ),
    )

    var newest = Map<Int, Int>()
    rest = ann.get("/news?after={first.int_at("next")}")
    for (asn, version) in told(first) + told(rest) { newest[asn] = version }
    expect newest == Map.of_pairs([(1, 3), (2, 2)])
  })
}

test "a read key hears its member's news until it's revoked" {
  with_server(() => {
    ann = sign_up("ann")
    created = new_key(ann, "read")
    _ = put_dictionary(ann, 1, [])
    _ = ann.put("/follows/1", "")
    expect with_key(created).delete("/follows/1").status() == 401
    heard = poll_during(with_key(created), 0, () => _ = put_dictionary(ann, 1, []))
    expect told(heard) == [(1, 2)]

    refused = poll_during(with_key(created), heard.int_at("next"), () => {
      _ = ann.delete("/keys/{created.text_at("id")}")
      _ = put_dictionary(ann, 1, [])
    })

    expect refused.status() == 401
  })
}
