// These tests break each rule in `State.rules` on purpose. The routes never do, so nothing else
// would notice if a rule were weakened or removed.
import ./dictionary { Entry }
import ./samples { pattern_of }

// Returns whether the rules let `user_id` make this edit, starting from a State in which Ann has
// published for AS1.
fn is_allowed(user_id: Str, make_edit: fn(edit State)) -> Bool {
  var before = State {}
  publish_as(edit before, "ann", 1)
  var after = copy before, tx = saved_state.fake_tx(user_id, Moment.epoch())
  make_edit(edit after)
  saved_state.run_rules(before, after, edit tx)
  tx.broken_rule is none
}

pub fn publish_as(edit state: State, owner: Str, asn: Asn) {
  tx = saved_state.fake_tx(owner, Moment.epoch())
  _ = state.publish(tx, Numbers(asn, []), "Example", Accepted([]))
}

test "only its owner can change a dictionary" {
  expect is_allowed("ann", state => publish_as(edit state, "ann", 1))
  expect is_allowed("ann", state => state.publications.remove(1))
  expect not is_allowed("bo", state => publish_as(edit state, "bo", 1))
  expect not is_allowed("bo", state => publish_as(edit state, "ann", 2))
  expect not is_allowed("bo", state => state.publications.remove(1))
}

test "a changed dictionary gets a new serial" {
  expect not is_allowed(
    "ann",
    state => _ = state.publications.update(1, row => row.operator = "New"),
  )
  expect not is_allowed("ann", state => _ = state.publications.update(1, row => row.serial += 1))
  expect not is_allowed("ann", state => state.counters.clear())
}

fn allows_texts(operator: Str, meaning: Str, category: Str) -> Bool {
  pattern = pattern_of("1:1")
  dictionary = Frozen.of(Dictionary([Entry { pattern, meaning, category }]))
  is_allowed("ann", state => {
    publish_as(edit state, "ann", 1)
    _ = state.publications.update(1, row => row = Publication { ..row, operator, dictionary })
  })
}

test "a new version names its operator and has no control character" {
  expect allows_texts("Example", "Peer", "origin")
  expect not allows_texts(each(" ", "a\u{1b}"), "Peer", "origin")
  expect not allows_texts("Example", "a\u{1b}", "origin")
  expect not allows_texts("Example", "Peer", "a\u{1b}")
}

fn allows_siblings(asn: Asn, siblings: Siblings) -> Bool {
  is_allowed("ann", state => {
    publish_as(edit state, "ann", asn)
    _ = state.publications.update(asn, row => row.siblings = siblings)
  })
}

test "siblings are a public AS's other public numbers, in order" {
  expect allows_siblings(1, [2, 3]) and allows_siblings(65_000, [])
  expect not allows_siblings(1, [3, 2])
  expect not allows_siblings(1, [2, 2])
  expect not allows_siblings(1, [1, 2])
  expect not allows_siblings(1, [2, 65_000])
  expect not allows_siblings(65_000, [2])
}

test "a member has at most 20 dictionaries" {
  expect is_allowed("ann", state => for asn in 2..=20 { publish_as(edit state, "ann", asn) })
  expect not is_allowed("ann", state => for asn in 2..=21 { publish_as(edit state, "ann", asn) })
}

pub fn follow_as(edit state: State, member_id: Str, asn: Asn) {
  state.follows.put((member_id, asn), Follow { since_serial: state.last_serial() })
}

test "a member can change only their own follows, and has at most 1,000" {
  expect not is_allowed("bo", state => follow_as(edit state, "ann", 1))
  expect is_allowed("bo", state => for asn in 1..=1_000 { follow_as(edit state, "bo", asn) })
  expect not is_allowed("bo", state => for asn in 1..=1_001 { follow_as(edit state, "bo", asn) })
}

test "a follow starts at the last serial, and stays there" {
  since_serial = each(0, 2)
  expect not is_allowed("bo", state => state.follows.put(("bo", 1), Follow { since_serial }))

  var before = State {}, tx = saved_state.fake_tx("bo", Moment.epoch())
  follow_as(edit before, "bo", 1)
  publish_as(edit before, "ann", 1)
  var after = copy before
  follow_as(edit after, "bo", 1)
  saved_state.run_rules(before, after, edit tx)
  expect tx.broken_rule is not none
}

test "nobody can make another member leave" {
  expect is_allowed("ann", state => state.leavers.put("ann", Moment.epoch()))
  expect not is_allowed("bo", state => state.leavers.put("ann", Moment.epoch()))
}
