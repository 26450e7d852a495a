// What the lookup routes accept and refuse. decoding.tests and siblings.tests have their answers.
import server/scenarios { Reply, anonymous, wait }
import ./scenes { decode, decode_along, outline, publish_networks, sign_up, with_server }

with scenarios

// ---- A query's names

test "a misspelled path is refused by its name, but an empty one or a name with _ is ignored" {
  with_server(() => {
    (_, asked) = (publish_networks(), "/lookup?communities=65000:1")
    for name in ["as_path", "Path"] {
      refusal = anonymous().get("{asked}&{name}=3356")
      expect refusal.status() == 400 and refusal.text_at("field") == name
    }

    for extra in ["_=17", "path=", "dictionary="] {
      reply = anonymous().get("{asked}&{extra}")
      expect (reply.status(), reply.body) == (200, anonymous().get(asked).body)
    }
  })
}

test "GET refuses any unknown name as POST does, wherever it is, unless it begins with _" (
  drawn: Text,
) {
  with_server(() => {
    ann = sign_up("ann")
    known = ["communities", "dictionary", "path"]
    for name in known.flat_map(one => [drawn + one, one + drawn, one.upper_ascii()]) + [drawn] {
      if known.has(name) { continue }
      posted = ann.post("/lookup", json.object().put(name, "7").put("communities", "1:1").finish())
      expect posted.status() == 400

      sent = "{name.percent_encode()}=7"
      for query in ["{sent}&communities=1:1", "communities=1:1&_=1&{sent}"] {
        got = anonymous().get("/lookup?{query}")
        if name.starts_with("_") {
          expect got.body == decode(ann, "1:1").body
        } else {
          expect (got.status(), got.text_at("error")) == (400, posted.text_at("error"))
          if not name.is_empty() { expect got.text_at("field") == name }
        }
      }
    }
  })
}

test "a bad query is refused by the field of its first fault" {
  with_server(() => {
    for (query, field) in [
      ("y=2&x=1&path=foo", "y"),
      ("path=foo", "communities"),
      ("communities=1:1&dictionary=0", "dictionary"),
      ("communities=1:1&path=1&path=2", "path"),
    ] {
      refusal = anonymous().get("/lookup?{query}")
      expect refusal.status() == 400 and refusal.text_at("field") == field
    }

    both = anonymous().get("/lookup?communities=1:1&path=foo&dictionary=999")
    expect path_refusal(both).contains(`"foo"`)
  })
}

// ---- Paths

fn hop_numbers(reply: Reply) -> List<Int> {
  List.filled_by(reply.int_at("path.size"), at => reply.int_at("path.{at}.asn"))
}

test "a path is taken as a router prints it, with up to 100 hops" {
  with_server(() => {
    ann = sign_up("ann")
    expect hop_numbers(decode_along(ann, "1:1", "AS3356, (65001 65002) 1.10 \{64501,3356} 65535 ?"))
      == [3356, 65001, 65002, 65546, 64501, 65535]

    numbers = List.filled_by(100, at => at + 1)
    prepended = numbers.map(number => "{number} ".repeat(3)).join("")
    expect hop_numbers(decode_along(ann, "1:1", prepended)) == numbers
  })
}

fn path_refusal(reply: Reply) -> Text {
  expect (reply.status(), reply.text_at("error"), reply.text_at("field"))
    == (400, "bad_request", "path")
  reply.text_at("message")
}

test "a path is refused if it has too many hops, or a bad word, which is quoted" {
  with_server(() => {
    ann = sign_up("ann")
    for (path, word) in [
      ("3356 foo", "foo"),
      ("4294967296", "4294967296"),
      ("03356", "03356"),
      ("1.65536", "1.65536"),
      ("3356 i 174", "i"),
    ] {
      expect path_refusal(decode_along(ann, "1:1", path)).contains("\"{word}\"")
    }

    too_long = List.filled_by(101, at => "{at + 1}").join(" ")
    expect path_refusal(decode_along(ann, "1:1", too_long)) == "path: can have at most 100 hops"
  })
}

test "a path can't go with a dictionary, unless it has no words" {
  with_server(() => {
    ann = publish_networks()
    for (path, asn) in [("174", 174), ("i", 174), ("174", 7)] {
      got = anonymous().get("/lookup?communities=174:21000&path={path}&dictionary={asn}")
      expect path_refusal(got) == "path: can't be used together with dictionary"
      body = json.object().put("communities", "174:21000").put("path", path).put("dictionary", asn)
      expect path_refusal(ann.post("/lookup", body.finish())) == path_refusal(got)
    }

    expect outline(anonymous().get("/lookup?communities=174:21000&path=+,&dictionary=101"))
      == ["*:* of AS101, also [] of 0"]
  })
}

// ---- Limits

test "a list may be empty or have 2,000 values, and a longer one is refused whole" {
  with_server(() => {
    ann = sign_up("ann")
    expect decode(ann, "").body == `{"results":[]}`
    expect decode(ann, "1:1 ".repeat(2_000)).int_at("results.size") == 2_000
    widest = "(4294967295, 4294967295, 4294967295) "
    expect decode(ann, widest.repeat(2_000)).int_at("results.size") == 2_000
    expect decode(ann, "1:1 ".repeat(2_001)).text_at("error") == "too_many_values"
  })
}

test "a lookup's body may have 128 KiB" {
  with_server(() => {
    (ann, room) = (sign_up("ann"), (128 << 10) - `{"communities":""}`.size)
    expect decode(ann, "1:1".pad_end(room)).int_at("results.size") == 1
    expect decode(ann, "1:1".pad_end(room + 1)).status() == 413
  })
}

test "lookups without signing in are limited to 600 a minute" {
  with_server(() => {
    ann = sign_up("ann")
    for _ in 0..600 {
      expect anonymous().get("/lookup?communities=1:1").status() == 200
    }

    expect anonymous().get("/lookup?communities=1:1").status() == 429
    expect decode(ann, "1:1").status() == 200 and decode(anonymous(), "1:1").status() == 401
    wait(2m)
    expect anonymous().get("/lookup?communities=1:1").status() == 200
  })
}
