import server/scenarios { count_writes_containing }
import ./scenes { decode, new_key, put_dictionary, sign_up, with_key, with_server }

with scenarios

test "a publish key acts as its member, and a read key can only look up" {
  with_server(() => {
    ann = sign_up("ann")
    (pipeline, glass) = (with_key(new_key(ann, "publish")), with_key(new_key(ann, "read")))
    expect put_dictionary(pipeline, 1, [("1:1", "Customer")]).status() == 201
    expect put_dictionary(ann, 1, [("1:1", "Peer")]).status() == 200
    for script in [pipeline, glass] {
      expect decode(script, "1:1").text_at("results.0.entry.meaning") == "Peer"
    }

    expect put_dictionary(glass, each(1, 2), []).status() == 401
    expect glass.delete("/dictionaries/1").status() == 401
  })
}

test "a key needs the password, is shown once, and can't manage the account" {
  with_server(() => {
    (ann, scope) = (sign_up("ann"), each("read", "publish"))
    expect ann.post("/keys", json.object().put("label", "a").put("scope", scope).finish()).status()
      == 403

    created = new_key(ann, scope)
    listed = ann.get("/keys")
    expect listed.int_at("keys.size") == 1 and listed.text_at("keys.0.scope") == scope
    expect not listed.contains(created.text_at("key"))
    expect count_writes_containing(created.text_at("key")) == 0

    script = with_key(created)
    expect new_key(script, "publish").status() == 401 and script.get("/keys").status() == 401
    expect script.delete("/me").status() == 401
  })
}

test "only its member can revoke a key, and then it stops working" {
  with_server(() => {
    ann = sign_up("ann")
    created = new_key(ann, each("read", "publish"))
    path = "/keys/{created.text_at("id")}"
    expect sign_up("bo").delete(path).status() == 404
    expect decode(with_key(created), "1:1").status() == 200
    expect ann.delete(path).status() == 204
    expect decode(with_key(created), "1:1").status() == 401
  })
}

test "a member has at most 100 keys of each scope" {
  with_server(() => {
    ann = sign_up("ann")
    for scope in ["read", "publish"] {
      for _ in 0..100 { expect new_key(ann, scope).status() == 201 }
      expect new_key(ann, scope).status() == 409
    }
  })
}
