// Checks that a deleted account's keys and dictionaries go when the server's memory is full, which
// a simulation can't show. It starts in an empty folder, with the program's path in PROGRAM and its
// address in URL.
import exec
import io
import json { Json }
import settings
import tasks
import web

data Login is Json { name: Text, password: Text = "a long password" }
data Joined is Json { token: Text }

data NewKey is Json {
  label: Text = "glass",
  scope: Text = "read",
  password: Text = "a long password",
}

data Created is Json { key: Text }
data Entry is Json { pattern: Text, meaning: Text, category: Text = "origin" }
data Draft is Json { operator: Text = "Example", entries: List<Entry> }

const first_asn = 100
const per_member = 20

// Starts the server, and waits until it says that it's ready. Its log has a trace for each request
// that ran out of memory, so it's left out.
fn start(memory: Literal) -> exec.Child {
  program = settings.program("PROGRAM") else panic("PROGRAM isn't set")
  options = exec.Start {
    output: :pipe,
    settings: [exec.EnvVar { name: "STET_MEMORY", value: "{memory}" }],
    overrides: exec.any_environment(),
  }

  :started(server) = exec.start(program, options) else panic("the server didn't start")
  if Exec.stream(server, :output)?.next() is none { panic("the server didn't start") }
  server
}

fn with_token(url: Url, token: Text) -> web.Client {
  web.Client { site: web.site(url), auth: web.bearer_from_secret(copy token, url) }
}

fn sign_up(url: Url, name: Str) -> web.Client {
  anyone = web.Client { site: web.site(url) }
  with_token(url, anyone.post_json<Joined>("/join", json.encode(Login { name })).token)
}

fn status(api: web.Client, method: Str, path: Url, body: web.Body = :empty) -> u16? {
  api.send(path, web.Request { method, body }).status()
}

fn publish(api: web.Client, asn: Int, entries: List<Entry>) -> u16? {
  status(api, "PUT", "/dictionaries/{asn}", web.Body.json(json.encode(Draft { entries })))
}

// How the dictionaries' first parts lie among each other, which decides how much of the index one
// removal touches.
type Layout = apart | interleaved | shared

fn Layout.first_part(self, dictionary: Int, entry: Int) -> Int {
  1_000_000 + match self {
    :apart => dictionary * 10_000 + entry
    :interleaved => entry * 1_000 + dictionary
    :shared => entry
  }
}

// `sizes` are those of the dictionaries, in entries. Each is used until it has had `refusals`, so
// the smaller ones leave no room at all. `restart` is the memory to start again with, if the server
// is killed as soon as it has said that the account is deleted.
data Trial {
  memory: Literal,
  layout: Layout,
  meaning_size: Size,
  sizes: List<Size> = [10_000, 2_000, 500, 100],
  refusals: Int = 4,
  restart: Literal? = none,
}

// Publishes for each AS number in turn, and returns how many dictionaries there are.
fn fill(members: [web.Client], trial: Trial) -> Int {
  var count = 0
  for size in trial.sizes {
    var refusals = 0
    while refusals < trial.refusals {
      entries = List.filled_by(size, at => Entry {
        pattern: "{trial.layout.first_part(count, at)}:1:1",
        meaning: ".".repeat(trial.meaning_size),
      })

      // A publish that ran out of memory may have been saved, and then the next gets 200.
      answer = publish(members[count / per_member], first_asn + count, entries)
      if answer is some(200 | 201) { count += 1 } else { refusals += 1 }
    }
  }

  count
}

// Whether the key is refused, and none of the first member's dictionaries is there.
fn has_gone(glass: web.Client, other: web.Client) -> Bool {
  status(glass, "POST", "/lookup", web.Body.json(`{"communities":"1:1"}`)) == 401
    and every asn in first_asn..first_asn + per_member {
      status(other, "GET", "/lookup?communities=1:1&dictionary={asn}") == 404
    }
}

// Fills the server, deletes the first member and waits for them to go. `then` gets one who has
// no dictionary.
fn check_leaving<E>(url: Url, trial: Trial, then: fn(web.Client) fails E) {
  var server = start(trial.memory)
  members = List.filled_by(30, at => sign_up(url, "member{at}"))
  glass = with_token(url, members[0].post_json<Created>("/keys", json.encode(NewKey {})).key)
  count = fill(members, trial)
  other = members[count / per_member + 1]

  if status(members[0], "DELETE", "/me") != 204 { panic("the account wasn't deleted") }
  began = Clock.monotonic()
  if trial.restart is some(memory) {
    _ = exec.stop(server, :kill, 0s)
    server = start(memory)
  }

  while not has_gone(glass, other) {
    if Clock.monotonic() - began > 30s { panic("a deleted account is still in use") }
    _ = tasks.sleep(200ms)
  }

  Console.print("{trial.memory}, {count} {trial.layout}: gone after {Clock.monotonic() - began}")
  then(other)
  _ = exec.stop(server, :kill, 0s)
  io.remove_tree("data")
}

fn main() {
  url = settings.url("URL") else panic("URL isn't set")
  for layout in Layout.all {
    trial = Trial { memory: "128M", layout, meaning_size: 340 }
    check_leaving(url, trial, _ => {})
    check_leaving(url, Trial { ..trial, restart: "128M" }, _ => {})
  }

  // Here the index is most of the memory, and takes more of it after a restart.
  mostly_index = Trial { memory: "192M", layout: :interleaved, meaning_size: 1, restart: "192M" }
  check_leaving(url, mostly_index, _ => {})

  largest = Trial {
    memory: "512M",
    layout: :apart,
    meaning_size: 340,
    sizes: [10_000],
    refusals: 1,
  }

  check_leaving(url, largest, other => {
    if not other.get("/lookup?communities=1000001:1:1").body.contains(`"unknown"`) {
      panic("a deleted account's value is still known")
    }

    if publish(other, first_asn, [Entry { pattern: "100:1", meaning: "New" }]) != 201 {
      panic("a deleted account's AS number isn't free")
    }
  })
}
