// Checks the largest dictionary and the largest lookup on the built server, and that it keeps the
// dictionary through a kill and stops cleanly.
import exec
import json
import unix
import web
import ./support/service {
  Contents, Entry, largest_dictionary, Lookup, max_values, publish, Results, sign_up, start,
}

// Each value's narrowest pattern is the one that ends at it. `entries` has the widest first.
fn check_largest_lookup(api: web.Client, entries: [Entry]) {
  values = List.filled_by(max_values, at => "4294967295:4294967295:{at + 1}")
  body = json.encode(Lookup { communities: values.join(" ") })
  found = api.post_json<Results>("/lookup", body).results.map(one => one.entry)
  if found != entries.reversed().first_items(max_values) { panic("a value got the wrong entry") }
}

fn main() {
  var server = start()
  api = sign_up(service.address(), "ann")
  (first, second) = (largest_dictionary("First"), largest_dictionary("Second").reversed())
  publish(api, 64500, first)
  for _ in 0..2 { check_largest_lookup(api, first) }
  publish(api, 64500, second)
  check_largest_lookup(api, second.reversed())

  // The dictionary is really on the disk.
  _ = exec.stop(server, :kill, 0s)
  server = start()
  saved = api.get_json<Contents>("/dictionaries/64500")
  if saved != (Contents { version: 2, entries: second }) { panic("the dictionary is lost") }

  // On Windows, :term is a kill.
  stopped = exec.stop(server, :term, 10s)
  if stopped is not :exited(0) and Process.system() is not :windows {
    panic("the server didn't stop cleanly")
  }
}
