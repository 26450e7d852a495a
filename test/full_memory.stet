// Checks that a deleted account's keys and dictionaries go when the server's memory is full, which
// a simulation can't show.
import exec
import json { Json }
import tasks
import web
import ./support/service { discard, Entry, password, sign_up, start, try_publish, with_token }

data NewKey is Json { label: Text = "glass", scope: Text = "read", password: Text }
data Created is Json { key: Text }

const first_asn = 100
const per_member = 20

fn status(api: web.Client, method: Str, path: Url, body: web.Body = :empty) -> u16? {
  api.send(path, web.Request { method, body }).status()
}

// How the dictionaries' first parts lie among each other, which decides how much of the index one
// removal touches.
type Layout = apart | interleaved | shared

fn Layout.first_part(self, dictionary: Int, entry: Int) -> Int {
  1_000_000 + match self {
    :apart => dictionary * 10_000 + entry
    :interleaved => entry * 1_000 + dictionary
    :shared => entry
  }
}

// `sizes` are those of the dictionaries, in entries. Each is used until it has had `refusals`, so
// the smaller ones leave no room at all. `restart` is the memory to start again with, if the server
// is killed as soon as it has said that the account is deleted.
data Trial {
  memory: Literal,
  layout: Layout,
  meaning_size: Size,
  sizes: List<Size> = [10_000, 2_000, 500, 100],
  refusals: Int = 4,
  restart: Literal? = none,
}

// Publishes for each AS number in turn, and returns how many dictionaries there are.
fn fill(members: [web.Client], trial: Trial) -> Int {
  var count = 0
  for size in trial.sizes {
    var refusals = 0
    while refusals < trial.refusals {
      entries = List.filled_by(size, at => Entry {
        pattern: "{trial.layout.first_part(count, at)}:1:1",
        meaning: ".".repeat(trial.meaning_size),
        category: "origin",
      })

      // A publish that ran out of memory may have been saved, and then the next gets 200.
      answer = try_publish(members[count / per_member], first_asn + count, entries)
      if answer is some(200 | 201) { count += 1 } else { refusals += 1 }
    }
  }

  count
}

// Whether the key is refused, and none of the first member's dictionaries is there.
fn has_gone(glass: web.Client, other: web.Client) -> Bool {
  status(glass, "POST", "/lookup", web.Body.json(`{"communities":"1:1"}`)) == 401
    and every asn in first_asn..first_asn + per_member {
      status(other, "GET", "/lookup?communities=1:1&dictionary={asn}") == 404
    }
}

// Fills the server, deletes the first member and waits for them to go. `then` gets one who has
// no dictionary.
fn check_leaving<E>(url: Url, trial: Trial, then: fn(web.Client) fails E) {
  var server = start(trial.memory)
  members = List.filled_by(30, at => sign_up(url, "member{at}"))
  created = members[0].post_json<Created>("/keys", json.encode(NewKey { password }))
  glass = with_token(url, created.key)
  count = fill(members, trial)
  other = members[count / per_member + 1]

  if status(members[0], "DELETE", "/me") != 204 { panic("the account wasn't deleted") }
  began = Clock.monotonic()
  if trial.restart is some(memory) {
    _ = exec.stop(server, :kill, 0s)
    server = start(memory)
  }

  while not has_gone(glass, other) {
    if Clock.monotonic() - began > 30s { panic("a deleted account is still in use") }
    _ = tasks.sleep(200ms)
  }

  Console.print("{trial.memory}, {count} {trial.layout}: gone after {Clock.monotonic() - began}")
  then(other)
  discard(server)
}

fn main() {
  url = service.address()
  for layout in Layout.all {
    trial = Trial { memory: "128M", layout, meaning_size: 340 }
    check_leaving(url, trial, _ => {})
    check_leaving(url, Trial { ..trial, restart: "128M" }, _ => {})
  }

  // Here the index is most of the memory, and takes more of it after a restart.
  mostly_index = Trial { memory: "192M", layout: :interleaved, meaning_size: 1, restart: "192M" }
  check_leaving(url, mostly_index, _ => {})

  largest = Trial {
    memory: "512M",
    layout: :apart,
    meaning_size: 340,
    sizes: [10_000],
    refusals: 1,
  }

  check_leaving(url, largest, other => {
    if not other.get("/lookup?communities=1000001:1:1").body.contains(`"unknown"`) {
      panic("a deleted account's value is still known")
    }

    entry = Entry { pattern: "100:1", meaning: "New", category: "origin" }
    if try_publish(other, first_asn, [entry]) != 201 {
      panic("a deleted account's AS number isn't free")
    }
  })
}
