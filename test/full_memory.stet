// Checks that a deleted account's keys and dictionaries go when the server's memory is full, which
// a simulation can't show. It starts in an empty folder, with the program's path in PROGRAM and its
// address in URL.
import exec
import io
import json { Json }
import settings
import tasks
import web

data Login is Json { name: Text, password: Text = "a long password" }
data Joined is Json { token: Text }

data NewKey is Json {
  label: Text = "glass",
  scope: Text = "read",
  password: Text = "a long password",
}

data Created is Json { key: Text }
data Entry is Json { pattern: Text, meaning: Text, category: Text = "origin" }
data Draft is Json { operator: Text = "Example", entries: List<Entry> }

const first_asn = 100
const per_member = 20

// Starts the server, and waits until it says that it's ready. Its log has a trace for each request
// that ran out of memory, so it's left out.
fn start(memory: Literal) -> exec.Child {
  program = settings.program("PROGRAM") else panic("PROGRAM isn't set")
  options = exec.Start {
    output: :pipe,
    settings: [exec.EnvVar { name: "STET_MEMORY", value: "{memory}" }],
    overrides: exec.any_environment(),
  }

  :started(server) = exec.start(program, options) else panic("the server didn't start")
  if Exec.stream(server, :output)?.next() is none { panic("the server didn't start") }
  server
}

fn with_token(url: Url, token: Text) -> web.Client {
  web.Client { site: web.site(url), auth: web.bearer_from_secret(copy token, url) }
}

fn sign_up(url: Url, name: Str) -> web.Client {
  anyone = web.Client { site: web.site(url) }
  with_token(url, anyone.post_json<Joined>("/join", json.encode(Login { name })).token)
}

fn status(api: web.Client, method: Str, path: Url, body: web.Body = :empty) -> u16? {
  api.send(path, web.Request { method, body }).status()
}

fn publish(api: web.Client, asn: Int, entries: List<Entry>) -> u16? {
  status(api, "PUT", "/dictionaries/{asn}", web.Body.json(json.encode(Draft { entries })))
}

// Publishes for each AS number in turn until one is refused, and returns how many were accepted.
fn fill(members: [web.Client]) -> Int {
  var count = 0
  loop {
    entries = List.filled_by(10_000, at => Entry {
      pattern: "{1_000_000 + count * 10_000 + at}:1:1",
      meaning: ".".repeat(340),
    })

    if publish(members[count / per_member], first_asn + count, entries) != 201 { return count }
    count += 1
  }
}

// Whether the key is refused, and none of the first member's dictionaries is there.
fn has_gone(glass: web.Client, other: web.Client) -> Bool {
  status(glass, "POST", "/lookup", web.Body.json(`{"communities":"1:1"}`)) == 401
    and every asn in first_asn..first_asn + per_member {
      status(other, "GET", "/lookup?communities=1:1&dictionary={asn}") == 404
    }
}

fn check_leaving(url: Url) {
  server = start("512M")
  members = List.filled_by(5, at => sign_up(url, "member{at}"))
  glass = with_token(url, members[0].post_json<Created>("/keys", json.encode(NewKey {})).key)
  count = fill(members)
  last = members[(count - 1) / per_member]

  if status(members[0], "DELETE", "/me") != 204 { panic("the account wasn't deleted") }
  began = Clock.monotonic()
  while not has_gone(glass, last) {
    if Clock.monotonic() - began > 30s { panic("a deleted account is still in use") }
    _ = tasks.sleep(100ms)
  }

  Console.print("gone after {Clock.monotonic() - began}, beside {count} dictionaries")
  if not last.get("/lookup?communities=1000001:1:1").body.contains(`"unknown"`) {
    panic("a deleted account's value is still known")
  }

  if publish(members[4], first_asn, [Entry { pattern: "100:1", meaning: "New" }]) != 201 {
    panic("a deleted account's AS number isn't free")
  }

  _ = exec.stop(server, :kill, 0s)
  io.remove_tree("data")
}

fn main() {
  url = settings.url("URL") else panic("URL isn't set")
  check_leaving(url)
}
