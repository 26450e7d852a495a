// Helpers for the scripts that run the built server. Each script starts in an empty folder, with
// the program's path in PROGRAM and its address in URL.
import exec
import io
import json { Json }
import settings
import web

pub const max_entries = 10_000
pub const max_values = 2_000
pub const password = "a long password"

// ---- The server

pub fn address() -> Url { settings.url("URL") else panic("URL isn't set") }

// Starts the server, and waits until it says that it's ready. With a limit on its `memory`, its log
// has a trace for each request that ran out, so it's left out.
pub fn start(memory: Literal? = none) -> exec.Child {
  program = settings.program("PROGRAM") else panic("PROGRAM isn't set")
  var options = exec.Start { output: :pipe, overrides: exec.any_environment() }
  match memory {
    none => options.error = :inherit
    some(limit) => options.settings = [exec.EnvVar { name: "STET_MEMORY", value: "{limit}" }]
  }

  :started(server) = exec.start(program, options) else panic("the server didn't start")
  if Exec.stream(server, :output)?.next() is none { panic("the server didn't start") }
  server
}

// Kills the server and deletes its data, so that the next one starts afresh.
pub fn discard(server: exec.Child) {
  _ = exec.stop(server, :kill, 0s)
  io.remove_tree("data")
}

// ---- Members

data Login is Json { name: Text, password: Text }
data Joined is Json { token: Text }

pub fn sign_up(url: Url, name: Str) -> web.Client { sign_in(url, "/join", name) }

pub fn log_in(url: Url, name: Str) -> web.Client { sign_in(url, "/login", name) }

fn sign_in(url: Url, route: Url, name: Str) -> web.Client {
  anyone = web.Client { site: web.site(url) }
  with_token(url, anyone.post_json<Joined>(route, json.encode(Login { name, password })).token)
}

pub fn with_token(url: Url, token: Text) -> web.Client {
  web.Client { site: web.site(url), auth: web.bearer_from_secret(copy token, url) }
}

// ---- Dictionaries

pub data Entry is Json { pattern: Text, meaning: Text, category: Text }
pub data Contents is Json { version: Int, entries: List<Entry>, siblings: List<Int>? = none }
data Draft is Json { operator: Text, entries: List<Entry>, siblings: List<Int>? }

pub fn publish(api: web.Client, asn: Int, entries: List<Entry>, siblings: List<Int>? = none) {
  if try_publish(api, asn, entries, siblings) is not some(200 | 201) {
    panic("a publish was refused")
  }
}

// Returns the reply's status, or none if there was no reply.
pub fn try_publish(
  api: web.Client,
  asn: Int,
  entries: List<Entry>,
  siblings: List<Int>? = none,
) -> u16? {
  body = web.Body.json(json.encode(Draft { operator: "Example", entries, siblings }))
  api.send("/dictionaries/{asn}", web.Request { method: "PUT", body }).status()
}

pub fn withdraw(api: web.Client, asn: Int) {
  _ = api.request("/dictionaries/{asn}", web.Request { method: "DELETE" })
}

// Every pair of these overlaps, which is the slowest case for both publishing and decoding. The
// body is close to the largest that's allowed.
pub fn largest_dictionary(meaning: Str) -> List<Entry> {
  List.filled_by(max_entries, at => Entry {
    pattern: "*:*:0-{max_entries - at}",
    meaning: meaning.pad_end(340, '.'),
    category: "origin",
  })
}

// ---- Lookups

pub data Lookup is Json { communities: Text, path: Text? = none }
pub data Publisher is Json { asn: Int, operator: Text, hop: Int? }
pub data RunnerUp is Json { published_by: Publisher }

pub data Result is Json {
  entry: Entry,
  published_by: Publisher,
  also_described_by: List<Int>,
  also_described_count: Int?,
  runner_up: RunnerUp?,
}

pub data Results is Json { results: List<Result> }
