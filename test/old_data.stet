// Checks that the built server opens data which an earlier release wrote.
import io
import web
import ./support/service { Contents, discard, log_in, publish, Results, start, withdraw }

// A release that allowed any text wrote this folder. In it, the member "early" has published for
// AS64501, with a blank operator and an escape sequence.
const old_data = embed "old_data/"

// That dictionary is served as it was saved, and its owner can then make the change.
fn check_old_data<E>(url: Url, change: fn(web.Client) fails E) {
  io.make_folders("data")
  for (name, contents) in old_data { io.save("data/{name}", contents) }
  server = start()
  owner = log_in(url, "early")
  publish(owner, 1, [])
  found = owner.post_json<Results>("/lookup", `{"communities":"64501:1"}`).results[0]
  if found.published_by.operator != " " or found.entry.meaning != "a\u{1b}[2J" {
    panic("the saved text has changed")
  }

  if owner.get_json<Contents>("/dictionaries/64501").siblings is not none {
    panic("an old dictionary has siblings")
  }

  change(owner)
  if owner.request("/lookup?communities=64501:1", web.Request {}).body.contains("[2J") {
    panic("the old version is still served")
  }

  discard(server)
}

fn main() {
  url = service.address()
  check_old_data(url, owner => publish(owner, 64501, []))
  check_old_data(url, owner => publish(owner, 64501, [], siblings: [64502]))
  check_old_data(url, owner => withdraw(owner, 64501))
}
