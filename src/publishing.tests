// siblings.tests has the tests of a publish's siblings.
import tasks
import unicode
import server/scenarios { Reply, TestClient, anonymous, kill, start, wait }
import ./scenes {
  decode, draft, listed_numbers, new_key, put_dictionary, sign_up, with_key, with_server,
}

with scenarios

// ---- Versions

test "each publish is a new version, and survives a crash" {
  with_server(() => {
    ann = sign_up("ann")
    first = put_dictionary(ann, 64500, [])
    expect first.status() == 201 and first.int_at("version") == 1

    kill()
    start([])
    second = put_dictionary(ann, 64500, [])
    expect second.status() == 200 and second.int_at("version") == 2
  })
}

test "anyone can read a dictionary, and a new version replaces all of the old one" {
  with_server(() => {
    ann = sign_up("ann")
    expect anonymous().get("/dictionaries/64500").status() == 404
    _ = put_dictionary(ann, 64500, [("64500:1", "Customer"), ("64500:2", "Peer")])
    _ = put_dictionary(ann, 64500, [("64500:1:*", "Learned in Zürich")])

    kill()
    start([])
    shown = anonymous().get("/dictionaries/64500")
    expect shown.text_at("operator") == "Network 64500" and shown.int_at("version") == 2
    expect shown.json_at("entries")
      == `[{"pattern":"64500:1:*","meaning":"Learned in Zürich","category":"origin"}]`
  })
}

// This runs many times, each with a different crash, power loss or disk fault.
test "whatever fails, an acknowledged publish is kept and a retry doesn't count twice" {
  with_server(() => {
    ann = sign_up("ann").with_header("idempotency-key", "first")
    reply = simulate(() => put_dictionary(ann, 64500, [("64500:1", "Customer")]))
    if reply.end is :status(201) {
      expect anonymous().get("/dictionaries/64500").text_at("entries.0.meaning") == "Customer"
    }

    expect put_dictionary(ann, 64500, [("64500:1", "Customer")]).status() == 201
    expect anonymous().get("/dictionaries/64500").int_at("version") == 1
  })
}

// ---- Who holds an AS number

test "only its owner can replace a dictionary" {
  with_server(() => {
    expect put_dictionary(sign_up("ann"), 64500, []).status() == 201
    expect put_dictionary(sign_up("bo"), 64500, []).status() == 403
    expect put_dictionary(anonymous(), 64500, []).status() == 401
  })
}

test "only its owner can withdraw a dictionary, which frees its AS number" {
  with_server(() => {
    (ann, bo) = (sign_up("ann"), sign_up("bo"))
    _ = put_dictionary(ann, 64500, [])
    expect bo.delete("/dictionaries/64500").status() == 403
    expect ann.delete("/dictionaries/64500").status() == 204
    expect ann.delete("/dictionaries/64500").status() == 404
    expect put_dictionary(bo, 64500, []).status() == 201
  })
}

test "when two members publish for a new AS at once, only one gets it" {
  with_server(() => {
    rivals = [sign_up("ann"), sign_up("bo")]
    statuses = simulate(only: [], () => {
      tasks.map_index(2, i => put_dictionary(rivals[i], 64500, []).status())
    })

    expect statuses.sorted() == [201, 403]
  })
}

test "nobody can publish for a reserved AS number" {
  with_server(() => {
    ann = sign_up("ann")
    for asn in ["0", "65535", "4294967295", "4294967296", "-1", "x"] {
      expect ann.put("/dictionaries/{asn}", draft("Example", [])).status() == 404
    }
  })
}

// ---- Entries and texts

test "a tie is refused with both patterns as they were sent, and the old version stays" {
  with_server(() => {
    ann = sign_up("ann")
    _ = put_dictionary(ann, 64500, [("64500:1", "Customer")])
    refusal = put_dictionary(ann, 64500, [("64500:0-65535", "a"), ("64500:7", "b"), ("*:666", "c")])
    expect refusal.status() == 422 and refusal.text_at("error") == "tied_patterns"
    expect refusal.json_at("patterns") == `["64500:0-65535","*:666"]`
    expect refusal.json_at("positions") == "[0,2]"
    expect refusal.text_at("message")
      == "64500:0-65535 and *:666 overlap and cover equally many values (65536), so neither would win."

    expect anonymous().get("/dictionaries/64500").int_at("version") == 1
  })
}

test "a bad entry is refused by its position" {
  with_server(() => {
    ann = sign_up("ann")
    too_wide = put_dictionary(ann, 64500, [("64500:1", "Customer"), ("64500:65536", "Peer")])
    expect too_wide.status() == 400 and too_wide.text_at("field") == "entries[1].pattern"
    blank = put_dictionary(ann, 64500, [("64500:1", " ")])
    expect blank.status() == 400 and blank.text_at("field") == "entries[0].meaning"
    expect anonymous().get("/dictionaries/64500").status() == 404
  })
}

fn put_texts(client: TestClient, operator: Str, meaning: Str, category: Str) -> Reply {
  entry = `"pattern":"1:1","meaning":` + json.quote(meaning) + `,"category":` + json.quote(category)
  client.put(
    "/dictionaries/1",
    `{"operator":` + json.quote(operator) + `,"entries":[{` + entry + "}]}",
  )
}

test "an operator may have 100 characters, a meaning 500 and a category 40, and none is empty" {
  with_server(() => {
    // The limits count characters, and this one has two bytes.
    (ann, letter) = (sign_up("ann"), "é")
    (operator, meaning, category) = (letter.repeat(100), letter.repeat(500), letter.repeat(40))
    expect put_texts(ann, letter, letter, letter).status() == 201
    expect put_texts(ann, operator, meaning, category).status() == 200

    for (field, refusal) in [
      ("operator", put_texts(ann, operator + letter, meaning, category)),
      ("operator", put_texts(ann, "", meaning, category)),
      ("entries[0].meaning", put_texts(ann, operator, meaning + letter, category)),
      ("entries[0].meaning", put_texts(ann, operator, "", category)),
      ("entries[0].category", put_texts(ann, operator, meaning, category + letter)),
      ("entries[0].category", put_texts(ann, operator, meaning, "")),
      ("entries[0].category", put_texts(ann, operator, meaning, " ")),
    ] {
      expect refusal.status() == 400 and refusal.text_at("field") == field
    }

    shown = anonymous().get("/dictionaries/1")
    expect shown.int_at("version") == 2 and shown.text_at("operator") == operator
    expect shown.text_at("entries.0.meaning") == meaning
    expect shown.text_at("entries.0.category") == category
  })
}

test "a control character or a blank operator is refused by its field, and the version stays" {
  with_server(() => {
    ann = sign_up("ann")
    _ = put_dictionary(ann, 1, [("1:1", "Customer")])
    for (field, refusal) in [
      ("entries[1].meaning", put_dictionary(ann, 1, [("1:1", "Peer"), ("1:2", "a\u{1b}[2J")])),
      ("entries[0].category", put_texts(ann, "Example", "Peer", "origin\u{9b}")),
      ("operator", put_texts(ann, " ", "Peer", "origin")),
    ] {
      expect refusal.status() == 400 and refusal.text_at("field") == field
    }

    expect anonymous().get("/dictionaries/1").int_at("version") == 1
    expect put_texts(ann, "Réseau Nord", "One line\nand another", "origin").int_at("version") == 2
    found = decode(ann, "1:1")
    expect found.text_at("results.0.published_by.operator") == "Réseau Nord"
    expect found.text_at("results.0.entry.meaning") == "One line\nand another"
  })
}

test "each text refuses the control characters, but for tab and line feed, and keeps any other" {
  with_server(() => {
    ann = sign_up("ann")
    var version = 0
    for code in List.filled_by(0xb0, at => at) + [0x11b, 0x201b, 0x2028, 0xfeff, 0x1f600] {
      wait(5s)  // for the limit on publishes
      c = Char.of(u32(code)) else panic("that isn't a character")
      text = ["{c}a", "a{c}é", "é{c}"][code % 3]
      if unicode.category(c).label == "Cc" and c is not '\t' | '\n' {
        for (field, refusal) in [
          ("operator", put_texts(ann, text, "a", "a")),
          ("entries[0].meaning", put_texts(ann, "a", text, "a")),
          ("entries[0].category", put_texts(ann, "a", "a", text)),
        ] {
          expect refusal.status() == 400 and refusal.text_at("field") == field
        }
      } else {
        version += 1
        expect put_texts(ann, text, text, text).int_at("version") == version
        shown = anonymous().get("/dictionaries/1")
        for path in ["operator", "entries.0.meaning", "entries.0.category"] {
          expect shown.text_at(path) == text
        }
      }
    }
  })
}

test "an operator's name is blank whenever a meaning would be" {
  with_server(() => {
    ann = sign_up("ann")
    for blank in ["  ", "\t\n", "\u{a0}", " \u{2009}\u{3000}", "\u{200b}\u{feff}"] {
      expect put_texts(ann, "a", blank, "a").text_at("field") == "entries[0].meaning"
      expect put_texts(ann, blank, "a", "a").text_at("field") == "operator"
    }
  })
}

// ---- Limits

test "a dictionary may have 10,000 entries, and one more is refused whole" {
  with_server(() => {
    ann = sign_up("ann")
    patterns = List.filled_by(10_001, at => "1:{at}")
    too_many = put_dictionary(ann, 1, patterns.map(pattern => (pattern[..], "Customer")))
    expect too_many.status() == 400 and too_many.text_at("field") == "entries"
    expect anonymous().get("/dictionaries/1").status() == 404

    // An early tie shows that the size was accepted, and saves comparing every pair.
    // test/largest.stet publishes this many.
    tied = put_dictionary(ann, 1, List.filled(10_000, ("1:1", "Customer")))
    expect tied.status() == 422 and tied.json_at("positions") == "[0,1]"
  })
}

test "a publish's body may have 4 MiB" {
  with_server(() => {
    (ann, body) = (sign_up("ann"), draft("Example", []))
    padded = body + " ".repeat((4 << 20) - body.size)
    expect ann.put("/dictionaries/1", padded).status() == 201
    expect ann.put("/dictionaries/1", padded + " ").status() == 413
  })
}

test "a member with 20 dictionaries can replace one, and can add one only after a withdrawal" {
  with_server(() => {
    ann = sign_up("ann")
    for asn in 1..=20 { expect put_dictionary(ann, asn, []).status() == 201 }
    expect put_dictionary(ann, 21, []).status() == 409
    expect put_dictionary(ann, 20, []).status() == 200
    _ = ann.delete("/dictionaries/1")
    expect put_dictionary(ann, 21, []).status() == 201
  })
}

test "a member can try 60 publishes a minute, counting refusals and those of their keys" {
  with_server(() => {
    (ann, bo) = (sign_up("ann"), sign_up("bo"))
    pipeline = with_key(new_key(ann, "publish"))
    for version in 1..=20 {
      expect put_dictionary(ann, 1, []).int_at("version") == version
      expect put_dictionary(pipeline, 2, []).int_at("version") == version
      expect put_dictionary(ann, 1, [("1:1", "a"), ("1:1", "b")]).status() == 422
    }

    wait(50s)
    for client in [ann, pipeline] { expect put_dictionary(client, 1, []).status() == 429 }
    expect anonymous().get("/dictionaries/1").int_at("version") == 20
    expect put_dictionary(bo, 3, []).status() == 201
    wait(15s)
    expect put_dictionary(ann, 1, []).int_at("version") == 21
  })
}

// ---- Pages of dictionaries

test "dictionaries are listed in pages, by AS number" {
  with_server(() => {
    ann = sign_up("ann")
    for asn in [4200000000, 7, 64500] { _ = put_dictionary(ann, asn, [("1:1", "Customer")]) }
    first = anonymous().get("/dictionaries?limit=2")
    expect first.int_at("dictionaries.0.asn") == 7 and first.int_at("dictionaries.1.asn") == 64500
    expect first.int_at("dictionaries.0.entry_count") == 1
    rest = anonymous().get("/dictionaries?limit=2&from={first.text_at("next")}")
    expect rest.int_at("dictionaries.0.asn") == 4200000000 and rest.json_at("next") == "null"
  })
}

test "a page has 50 dictionaries, unless it's given a limit from 1 to 200" {
  with_server(() => {
    members = [sign_up("ann"), sign_up("bo"), sign_up("cy")]
    numbers = List.filled_by(51, at => at + 1)
    for asn in numbers { _ = put_dictionary(members[asn % 3], asn, []) }

    first = anonymous().get("/dictionaries")
    expect listed_numbers(first) == numbers[..50]
    expect anonymous().get("/dictionaries?foo=1").body == first.body
    rest = anonymous().get("/dictionaries?from={first.text_at("next")}")
    expect listed_numbers(rest) == [51] and rest.json_at("next") == "null"

    expect listed_numbers(anonymous().get("/dictionaries?limit=200")) == numbers
    for limit in [0, 201] {
      refusal = anonymous().get("/dictionaries?limit={limit}")
      expect refusal.status() == 400 and refusal.text_at("field") == "limit"
    }
  })
}
