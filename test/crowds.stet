// Checks how much other people's dictionaries can slow a lookup. Scripts run side by side, so the
// checks that compare times are all in this one, where they don't disturb each other.
import json
import random
import web
import ./support/service {
  discard, Entry, largest_dictionary, Lookup, max_entries, max_values, publish, Publisher, Results,
  sign_up, start, withdraw,
}

fn main() {
  url = service.address()

  // A lookup finds these two kinds of dictionary by different indexes.
  for pattern in ["*:*", "65000:*"] { check_crowd(url, pattern) }
  check_strangers(url)
}

// Returns the best of several times, each for a list in a new order, so that no answer was kept.
fn time_lookup(api: web.Client, values: [Text], path: Text? = none) -> Duration {
  var best = 1h
  for turn in 0..5 {
    body = json.encode(Lookup { communities: values[turn..].join(" "), path })
    began = Clock.monotonic()
    _ = api.request("/lookup", web.Request { method: "POST", body: web.Body.json(body) })
    best = min(best, Clock.monotonic() - began)
  }

  best
}

// ---- Thousands of small dictionaries

fn check_crowd(url: Url, pattern: Str) {
  server = start()
  api = sign_up(url, "ann")
  add_to_crowd(url, 0, 40, pattern)
  uncrowded = time_along_path(api, 10_000)
  add_to_crowd(url, 40, 4_000, pattern)
  check_crowded_lookup(api, 4_000)
  check_lookup_along_path(api)
  add_to_crowd(url, 4_000, 8_000, pattern)
  check_crowded_lookup(api, 8_000)

  crowded = time_along_path(api, 20_000)
  Console.print("along a path, {uncrowded} beside 40 dictionaries and {crowded} beside 8000")
  if crowded > uncrowded * 3 { panic("dictionaries that don't count slowed a lookup") }
  discard(server)
}

// Publishes the dictionaries of a crowd, from its `from`th up to its `to`th, 20 to an account.
fn add_to_crowd(url: Url, from: Int, to: Int, pattern: Str) {
  for first in from..to by 20 {
    stranger = sign_up(url, "stranger{first}")
    for at in first..first + 20 {
      publish(stranger, 100_000 + at, [Entry { pattern, meaning: "Anything", category: "origin" }])
    }
  }
}

// The largest lookup has to succeed when `size` dictionaries all describe each of its values.
fn check_crowded_lookup(api: web.Client, size: Int) {
  values = List.filled_by(max_values, at => "65000:{at}")
  began = Clock.monotonic()
  found = api.post_json<Results>("/lookup", json.encode(Lookup { communities: values.join(" ") }))
  Console.print("{Clock.monotonic() - began} beside {size} dictionaries")
  is_right = found.results.size == max_values and found.results.all(result => {
    result.published_by.asn == 100_000
      and result.also_described_by == List.filled_by(10, at => 100_001 + at)
      and result.also_described_count == size - 1
  })

  if not is_right { panic("a crowded value got the wrong answer") }
}

// A path through twelve of the crowd, from 100031 down to 100020.
const crowd_path = List.filled_by(12, at => "{100_031 - at}").join(" ")

fn check_lookup_along_path(api: web.Client) {
  values = List.filled_by(max_values, at => "65000:{at}")
  body = json.encode(Lookup { communities: values.join(" "), path: crowd_path })
  found = api.post_json<Results>("/lookup", body)
  is_right = found.results.size == max_values and found.results.all(result => {
    result.published_by == (Publisher { asn: 100_031, operator: "Example", hop: 1 })
      and result.runner_up?.published_by
        == (Publisher { asn: 100_030, operator: "Example", hop: 2 })
      and result.also_described_by == List.filled_by(10, at => 100_020 + at)
      and result.also_described_count == 11
  })

  if not is_right { panic("a crowded value got the wrong answer along a path") }
}

// Each `first` gives a list of its own, so that no answer was kept.
fn time_along_path(api: web.Client, first: Int) -> Duration {
  time_lookup(api, List.filled_by(max_values, at => "65000:{first + at}"), crowd_path)
}

// ---- A stranger's largest dictionaries

fn check_strangers(url: Url) {
  server = start()
  (api, stranger) = (sign_up(url, "ann"), sign_up(url, "stranger"))
  publish(api, 1000, ["1000:*", "1000:*:*"].map(pattern => Entry {
    pattern,
    meaning: "Our own",
    category: "origin",
  }))

  large = List.filled_by(max_values, at => "1000:{at}:{at}")
  check_stranger(api, stranger, large, largest_dictionary("Not theirs to say"))

  // These patterns match some of the values, or none of them.
  var rng = random.new(1)
  standard = List.filled_by(max_values, at => "1000:{at}")
  for (parts, values) in [(2, standard), (3, large)] {
    for varied in 0..parts {
      starts = if rng.below(2) == 0 { (0, 2_000) } else { (2_000, 50_000) }
      check_stranger(api, stranger, values, drawn_dictionary(edit rng, parts, varied, starts))
    }
  }

  discard(server)
}

// Anyone can describe anyone's values, but that mustn't make looking them up many times slower.
fn check_stranger(api: web.Client, stranger: web.Client, values: [Text], entries: [Entry]) {
  alone = time_lookup(api, values)
  for asn in 1..=2 { publish(stranger, asn, copy entries) }
  crowded = time_lookup(api, values)
  Console.print("{entries[0].pattern}: {alone} alone, and {crowded} beside a stranger")
  if crowded > alone * 20 {
    panic("a stranger's dictionaries made a lookup twenty times slower")
  }

  for asn in 1..=2 { withdraw(stranger, asn) }
}

// Draws a dictionary of the most entries, in any order, whose patterns differ in the part `varied`.
// Each one's range there has a size of its own, and starts in `starts`. The other parts are `*`.
fn drawn_dictionary(
  edit rng: random.Rng,
  parts: Size,
  varied: Size,
  starts: (Int, Int),
) -> List<Entry> {
  var entries = List.filled_by(max_entries, at => {
    low = starts.0 + rng.below(starts.1 - starts.0)
    spans =
      List.filled_by(parts, part => if part == varied { "{low}-{low + 2_000 + at}" } else { "*" })
    Entry { pattern: spans.join(":"), meaning: "Not theirs to say", category: "origin" }
  })

  rng.shuffle(edit entries)
  entries
}
