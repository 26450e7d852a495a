// A check of the built server, for what a simulation can't show: real sockets and files, and speed.
// It starts in an empty folder, with the program's path in PROGRAM and its address in URL.
import exec
import io
import json { Json }
import random
import settings
import unix
import web

data Login is Json { name: Text, password: Text }
data Joined is Json { token: Text }
data Entry is Json { pattern: Text, meaning: Text, category: Text }
data Draft is Json { operator: Text, entries: List<Entry>, siblings: List<Int>? }
data Contents is Json { version: Int, entries: List<Entry>, siblings: List<Int>? = none }
data Lookup is Json { communities: Text, path: Text? = none }
data Publisher is Json { asn: Int, operator: Text, hop: Int? }
data RunnerUp is Json { published_by: Publisher }

data Result is Json {
  entry: Entry,
  published_by: Publisher,
  also_described_by: List<Int>,
  also_described_count: Int?,
  runner_up: RunnerUp?,
}

data Results is Json { results: List<Result> }

const max_entries = 10_000
const max_values = 2_000

// Starts the server, and waits until it says that it's ready.
fn start() -> exec.Child {
  program = settings.program("PROGRAM") else panic("PROGRAM isn't set")
  options = exec.Start { output: :pipe, error: :inherit, overrides: exec.any_environment() }
  :started(server) = exec.start(program, options) else panic("the server didn't start")
  if Exec.stream(server, :output)?.next() is none { panic("the server didn't start") }
  server
}

// Every pair of these overlaps, which is the slowest case for both publishing and decoding. The
// body is close to the largest that's allowed.
fn largest_dictionary(meaning: Str) -> List<Entry> {
  List.filled_by(max_entries, at => Entry {
    pattern: "*:*:0-{max_entries - at}",
    meaning: meaning.pad_end(340, '.'),
    category: "origin",
  })
}

fn publish(api: web.Client, asn: Int, entries: List<Entry>, siblings: List<Int>? = none) {
  body = web.Body.json(json.encode(Draft { operator: "Example", entries, siblings }))
  _ = api.request("/dictionaries/{asn}", web.Request { method: "PUT", body })
}

fn withdraw(api: web.Client, asn: Int) {
  _ = api.request("/dictionaries/{asn}", web.Request { method: "DELETE" })
}

// Each value's narrowest pattern is the one that ends at it. `entries` has the widest first.
fn check_largest_lookup(api: web.Client, entries: [Entry]) {
  values = List.filled_by(max_values, at => "4294967295:4294967295:{at + 1}")
  body = json.encode(Lookup { communities: values.join(" ") })
  found = api.post_json<Results>("/lookup", body).results.map(one => one.entry)
  if found != entries.reversed().first_items(max_values) { panic("a value got the wrong entry") }
}

fn sign_up(url: Url, name: Str) -> web.Client { sign_in(url, "/join", name) }

fn sign_in(url: Url, route: Url, name: Str) -> web.Client {
  var api = web.Client { site: web.site(url) }
  login = Login { name, password: "a long password" }
  token = api.post_json<Joined>(route, json.encode(login)).token
  api.auth = web.bearer_from_secret(copy token, url)
  api
}

// Returns the best of several times, each for a list in a new order, so that no answer was kept.
fn time_lookup(api: web.Client, values: [Text], path: Text? = none) -> Duration {
  var best = 1h
  for turn in 0..5 {
    body = json.encode(Lookup { communities: values[turn..].join(" "), path })
    began = Clock.monotonic()
    _ = api.request("/lookup", web.Request { method: "POST", body: web.Body.json(body) })
    best = min(best, Clock.monotonic() - began)
  }

  best
}

// Anyone can describe anyone's values, but that mustn't make looking them up many times slower.
fn check_stranger(api: web.Client, stranger: web.Client, values: [Text], entries: [Entry]) {
  alone = time_lookup(api, values)
  for asn in 1..=2 { publish(stranger, asn, copy entries) }
  crowded = time_lookup(api, values)
  Console.print("{entries[0].pattern}: {alone} alone, and {crowded} beside a stranger")
  if crowded > alone * 20 {
    panic("a stranger's dictionaries made a lookup twenty times slower")
  }

  for asn in 1..=2 { withdraw(stranger, asn) }
}

// Draws a dictionary of the most entries, in any order, whose patterns differ in the part `varied`.
// Each one's range there has a size of its own, and starts in `starts`. The other parts are `*`.
fn drawn_dictionary(
  edit rng: random.Rng,
  parts: Size,
  varied: Size,
  starts: (Int, Int),
) -> List<Entry> {
  var entries = List.filled_by(max_entries, at => {
    low = starts.0 + rng.below(starts.1 - starts.0)
    spans =
      List.filled_by(parts, part => if part == varied { "{low}-{low + 2_000 + at}" } else { "*" })
    Entry { pattern: spans.join(":"), meaning: "Not theirs to say", category: "origin" }
  })

  rng.shuffle(edit entries)
  entries
}

fn check_strangers(api: web.Client, stranger: web.Client) {
  publish(api, 1000, ["1000:*", "1000:*:*"].map(pattern => Entry {
    pattern,
    meaning: "Our own",
    category: "origin",
  }))

  large = List.filled_by(max_values, at => "1000:{at}:{at}")
  check_stranger(api, stranger, large, largest_dictionary("Not theirs to say"))

  // These patterns match some of the values, or none of them.
  var rng = random.new(1)
  standard = List.filled_by(max_values, at => "1000:{at}")
  for (parts, values) in [(2, standard), (3, large)] {
    for varied in 0..parts {
      starts = if rng.below(2) == 0 { (0, 2_000) } else { (2_000, 50_000) }
      check_stranger(api, stranger, values, drawn_dictionary(edit rng, parts, varied, starts))
    }
  }
}

// Publishes the dictionaries of a crowd, from its `from`th up to its `to`th, 20 to an account.
fn add_to_crowd(url: Url, from: Int, to: Int, pattern: Str) {
  for first in from..to by 20 {
    stranger = sign_up(url, "stranger{first}")
    for at in first..first + 20 {
      publish(stranger, 100_000 + at, [Entry { pattern, meaning: "Anything", category: "origin" }])
    }
  }
}

// The largest lookup has to succeed when `size` dictionaries all describe each of its values.
fn check_crowded_lookup(api: web.Client, size: Int) {
  values = List.filled_by(max_values, at => "65000:{at}")
  began = Clock.monotonic()
  found = api.post_json<Results>("/lookup", json.encode(Lookup { communities: values.join(" ") }))
  Console.print("{Clock.monotonic() - began} beside {size} dictionaries")
  is_right = found.results.size == max_values and found.results.all(result => {
    result.published_by.asn == 100_000
      and result.also_described_by == List.filled_by(10, at => 100_001 + at)
      and result.also_described_count == size - 1
  })

  if not is_right { panic("a crowded value got the wrong answer") }
}

// A path through twelve of the crowd, from 100031 down to 100020.
const crowd_path = List.filled_by(12, at => "{100_031 - at}").join(" ")

fn check_lookup_along_path(api: web.Client) {
  values = List.filled_by(max_values, at => "65000:{at}")
  body = json.encode(Lookup { communities: values.join(" "), path: crowd_path })
  found = api.post_json<Results>("/lookup", body)
  is_right = found.results.size == max_values and found.results.all(result => {
    result.published_by == (Publisher { asn: 100_031, operator: "Example", hop: 1 })
      and result.runner_up?.published_by
        == (Publisher { asn: 100_030, operator: "Example", hop: 2 })
      and result.also_described_by == List.filled_by(10, at => 100_020 + at)
      and result.also_described_count == 11
  })

  if not is_right { panic("a crowded value got the wrong answer along a path") }
}

// Each `first` gives a list of its own, so that no answer was kept.
fn time_along_path(api: web.Client, first: Int) -> Duration {
  time_lookup(api, List.filled_by(max_values, at => "65000:{first + at}"), crowd_path)
}

fn check_crowd(url: Url, pattern: Str) {
  server = start()
  api = sign_up(url, "ann")
  add_to_crowd(url, 0, 40, pattern)
  uncrowded = time_along_path(api, 10_000)
  add_to_crowd(url, 40, 4_000, pattern)
  check_crowded_lookup(api, 4_000)
  check_lookup_along_path(api)
  add_to_crowd(url, 4_000, 8_000, pattern)
  check_crowded_lookup(api, 8_000)

  crowded = time_along_path(api, 20_000)
  Console.print("along a path, {uncrowded} beside 40 dictionaries and {crowded} beside 8000")
  if crowded > uncrowded * 3 { panic("dictionaries that don't count slowed a lookup") }
  _ = exec.stop(server, :kill, 0s)
  io.remove_tree("data")
}

// 200 dictionaries have ten siblings each, and describe everything. Each value begins with a
// different sibling, and the path goes through one of each of the first hundred's.
fn check_most_siblings(url: Url) {
  server = start()
  anything = Entry { pattern: "*:*", meaning: "Anything", category: "origin" }
  for first in 0..200 by 20 {
    owner = sign_up(url, "owner{first}")
    for at in first..first + 20 {
      publish(owner, 100_000 + at, [anything], List.filled_by(10, nth => 1 + at * 10 + nth))
    }
  }

  api = sign_up(url, "ann")
  communities = List.filled_by(max_values, at => "{1 + at}:1").join(" ")
  path = List.filled_by(100, at => "{1 + at * 10}").join(" ")
  began = Clock.monotonic()
  found = api.post_json<Results>("/lookup", json.encode(Lookup { communities, path })).results
  Console.print("{Clock.monotonic() - began} along a path of siblings")
  is_right = found.size == max_values and every at, result in found {
    result.published_by.asn == 100_000 + at / 10
      and result.published_by.hop == (if at < 1_000 { some(at / 10 + 1) } else { none })
      and result.runner_up?.published_by.hop == (if at < 10 { 2 } else { 1 })
      and result.also_described_count == (if at < 1_000 { 99 } else { 100 })
  }

  if not is_right { panic("a sibling's value got the wrong answer") }
  _ = exec.stop(server, :kill, 0s)
  io.remove_tree("data")
}

// A release that allowed any text wrote this folder. In it, the member "early" has published for
// AS64501, with a blank operator and an escape sequence.
const old_data = embed "old_data/"

// That dictionary is served as it was saved, and its owner can then make the change.
fn check_old_data<E>(url: Url, change: fn(web.Client) fails E) {
  io.make_folders("data")
  for (name, contents) in old_data { io.save("data/{name}", contents) }
  server = start()
  owner = sign_in(url, "/login", "early")
  publish(owner, 1, [])
  found = owner.post_json<Results>("/lookup", `{"communities":"64501:1"}`).results[0]
  if found.published_by.operator != " " or found.entry.meaning != "a\u{1b}[2J" {
    panic("the saved text has changed")
  }

  if owner.get_json<Contents>("/dictionaries/64501").siblings is not none {
    panic("an old dictionary has siblings")
  }

  change(owner)
  if owner.request("/lookup?communities=64501:1", web.Request {}).body.contains("[2J") {
    panic("the old version is still served")
  }

  _ = exec.stop(server, :kill, 0s)
  io.remove_tree("data")
}

fn main() {
  url = settings.url("URL") else panic("URL isn't set")
  check_old_data(url, owner => publish(owner, 64501, []))
  check_old_data(url, owner => publish(owner, 64501, [], siblings: [64502]))
  check_old_data(url, owner => withdraw(owner, 64501))

  // A lookup finds these two kinds of dictionary by different indexes.
  for pattern in ["*:*", "65000:*"] { check_crowd(url, pattern) }
  check_most_siblings(url)

  var server = start()
  api = sign_up(url, "ann")
  check_strangers(api, sign_up(url, "stranger"))

  (first, second) = (largest_dictionary("First"), largest_dictionary("Second").reversed())
  publish(api, 64500, first)
  for _ in 0..2 { check_largest_lookup(api, first) }
  publish(api, 64500, second)
  check_largest_lookup(api, second.reversed())

  // The dictionary is really on the disk.
  _ = exec.stop(server, :kill, 0s)
  server = start()
  saved = api.get_json<Contents>("/dictionaries/64500")
  if saved != (Contents { version: 2, entries: second }) { panic("the dictionary is lost") }

  // On Windows, :term is a kill.
  stopped = exec.stop(server, :term, 10s)
  if stopped is not :exited(0) and Process.system() is not :windows {
    panic("the server didn't stop cleanly")
  }
}
