import tasks
import server/scenarios { anonymous, kill, start }
import ./scenes { sign_up, with_server }

with scenarios

const draft = `{"operator":"Example"}`

test "each publish is a new version, and survives a crash" {
  with_server(() => {
    ann = sign_up("ann")
    first = ann.put("/dictionaries/64500", draft)
    expect first.status() == 201 and first.int_at("version") == 1

    kill()
    start([])
    second = ann.put("/dictionaries/64500", draft)
    expect second.status() == 200 and second.int_at("version") == 2
  })
}

test "only its owner can replace a dictionary" {
  with_server(() => {
    expect sign_up("ann").put("/dictionaries/64500", draft).status() == 201
    expect sign_up("bo").put("/dictionaries/64500", draft).status() == 403
    expect anonymous().put("/dictionaries/64500", draft).status() == 401
  })
}

test "nobody can publish for a reserved AS number" {
  with_server(() => {
    ann = sign_up("ann")
    for asn in ["0", "65535", "4294967295", "4294967296", "-1", "x"] {
      expect ann.put("/dictionaries/{asn}", draft).status() == 404
    }
  })
}

test "when two members publish for a new AS at once, only one gets it" {
  with_server(() => {
    rivals = [sign_up("ann"), sign_up("bo")]
    statuses = simulate(only: [], () => {
      tasks.map_index(2, i => rivals[i].put("/dictionaries/64500", draft).status())
    })

    expect statuses.sorted() == [201, 403]
  })
}
