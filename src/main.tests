// Tests of the whole server, which find each route by themselves.
import server/access_test { Customer }
import server/request_search
import server/scenarios
import ./scenes {
  log_in, new_key, put_dictionary, put_with_siblings, sign_up, with_key, with_server,
}

with scenarios

fn set_up_customer(name: Str) -> Customer {
  (owner, spare) = (sign_up(name), log_in(name))
  asn = 64500 + name.bytes.sum(byte => Int(byte))
  _ = put_dictionary(owner, asn, [])
  _ = owner.put("/follows/{asn}", "")
  _ = put_dictionary(owner, asn, [("{asn}:1", "Customer route"), ("*:*", "Anything else")])

  // The list is full, or the test would add a number of its own, which only one dictionary can
  // have.
  siblings = List.filled_by(10, at => asn * 100 + at)
  _ = put_with_siblings(owner, asn + 100_000, [], siblings)
  keys = ["publish", "read"].map(scope => with_key(new_key(owner, scope)))
  spare_key = new_key(owner, "publish")
  Customer {
    people: [owner] + keys,
    leavers: [
      (spare, spare.new_request("POST", "/logout", "")),
      (with_key(spare_key), owner.new_request("DELETE", "/keys/{spare_key.text_at("id")}", "")),
    ],
  }
}

// Anyone may read a dictionary, decode with it and follow it. The `next` in a reply to /news is the
// serial of anyone's last publish, which is public.
test "each route keeps customers apart" {
  set_time_limit(5m)
  access_test.run(with_server, set_up_customer, [
    :shared("GET /dictionaries/*"),
    :shared("/lookup"),
    :shared_input("PUT /follows/:asn", "asn"),
    :shared_reply("GET /news"),
  ])
}

// This sends thousands of generated requests, and fails if one breaks a rule in state.stet, causes
// a panic or gets a 500.
test "no sequence of requests breaks a rule" (seed: request_search.Seed) {
  request_search.run(with_server, seed, set_up_customer)
}
