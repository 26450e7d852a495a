// A check of the built server, for what a simulation can't show: real sockets and files, and speed.
// It starts in an empty folder, with the program's path in PROGRAM and its address in URL.
import exec
import json { Json }
import settings
import unix
import web

data Login is Json { name: Text, password: Text }
data Joined is Json { token: Text }
data Entry is Json { pattern: Text, meaning: Text, category: Text }
data Draft is Json { operator: Text, entries: List<Entry> }
data Contents is Json { version: Int, entries: List<Entry> }
data Lookup is Json { communities: Text }
data Result is Json { entry: Entry }
data Results is Json { results: List<Result> }

const max_entries = 10_000
const max_values = 2_000

// Starts the server, and waits until it says that it's ready.
fn start() -> exec.Child {
  program = settings.program("PROGRAM") else panic("PROGRAM isn't set")
  options = exec.Start { output: :pipe, error: :inherit, overrides: exec.any_environment() }
  :started(server) = exec.start(program, options) else panic("the server didn't start")
  if Exec.stream(server, :output)?.next() is none { panic("the server didn't start") }
  server
}

// Every pair of these overlaps, which is the slowest case for both publishing and decoding. The
// body is close to the largest that's allowed.
fn largest_dictionary(meaning: Str) -> List<Entry> {
  List.filled_by(max_entries, at => Entry {
    pattern: "*:*:0-{max_entries - at}",
    meaning: meaning.pad_end(340, '.'),
    category: "origin",
  })
}

fn publish(api: web.Client, entries: List<Entry>) {
  body = web.Body.json(json.encode(Draft { operator: "Example", entries }))
  _ = api.request("/dictionaries/64500", web.Request { method: "PUT", body })
}

// Each value's narrowest pattern is the one that ends at it. `entries` has the widest first.
fn check_largest_lookup(api: web.Client, entries: [Entry]) {
  values = List.filled_by(max_values, at => "4294967295:4294967295:{at + 1}")
  body = json.encode(Lookup { communities: values.join(" ") })
  found = api.post_json<Results>("/lookup", body).results.map(one => one.entry)
  if found != entries.reversed().first_items(max_values) { panic("a value got the wrong entry") }
}

fn main() {
  url = settings.url("URL") else panic("URL isn't set")
  var api = web.Client { site: web.site(url) }, server = start()
  login = Login { name: "ann", password: "a long password" }
  token = api.post_json<Joined>("/join", json.encode(login)).token
  api.auth = web.bearer_from_secret(copy token, url)
  (first, second) = (largest_dictionary("First"), largest_dictionary("Second").reversed())
  publish(api, first)
  for _ in 0..2 { check_largest_lookup(api, first) }
  publish(api, second)
  check_largest_lookup(api, second.reversed())

  // The dictionary is really on the disk.
  _ = exec.stop(server, :kill, 0s)
  server = start()
  saved = api.get_json<Contents>("/dictionaries/64500")
  if saved != (Contents { version: 2, entries: second }) { panic("the dictionary is lost") }

  // On Windows, :term is a kill.
  stopped = exec.stop(server, :term, 10s)
  if stopped is not :exited(0) and Process.system() is not :windows {
    panic("the server didn't stop cleanly")
  }
}
