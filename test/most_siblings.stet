// Checks the largest lookup along the longest path, where every number is a sibling.
import json
import ./support/service { discard, Entry, Lookup, max_values, publish, Results, sign_up, start }

// 200 dictionaries have ten siblings each, and describe everything. Each value begins with a
// different sibling, and the path goes through one of each of the first hundred's.
fn main() {
  url = service.address()
  server = start()
  anything = Entry { pattern: "*:*", meaning: "Anything", category: "origin" }
  for first in 0..200 by 20 {
    owner = sign_up(url, "owner{first}")
    for at in first..first + 20 {
      publish(owner, 100_000 + at, [anything], List.filled_by(10, nth => 1 + at * 10 + nth))
    }
  }

  api = sign_up(url, "ann")
  communities = List.filled_by(max_values, at => "{1 + at}:1").join(" ")
  path = List.filled_by(100, at => "{1 + at * 10}").join(" ")
  began = Clock.monotonic()
  found = api.post_json<Results>("/lookup", json.encode(Lookup { communities, path })).results
  Console.print("{Clock.monotonic() - began} along a path of siblings")
  is_right = found.size == max_values and every at, result in found {
    result.published_by.asn == 100_000 + at / 10
      and result.published_by.hop == (if at < 1_000 { some(at / 10 + 1) } else { none })
      and result.runner_up?.published_by.hop == (if at < 10 { 2 } else { 1 })
      and result.also_described_count == (if at < 1_000 { 99 } else { 100 })
  }

  if not is_right { panic("a sibling's value got the wrong answer") }
  discard(server)
}
