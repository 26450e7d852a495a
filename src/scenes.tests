// Helpers for the tests that run the real server on a simulated network, disk and clock.
import json
import server/scenarios { Reply, TestClient, anonymous, as_user }
import ./main

pub fn with_server(scene: fn()) { scenarios.run(main.main, scene) }

pub fn sign_up(name: Str) -> TestClient {
  as_user(name).with_login(anonymous().post("/join", "name={name}&password={name}+password", :form))
}

pub fn log_in(name: Str) -> TestClient {
  as_user(name)
    .with_login(anonymous().post("/login", "name={name}&password={name}+password", :form))
}

data DraftEntry is json.Json { pattern: Text, meaning: Text, category: Text = "origin" }

// The body of a publish, from pairs of a pattern and its meaning.
pub fn draft(operator: Str, entries: [(Str, Str)]) -> Text { fields(operator, entries).finish() }

fn fields(operator: Str, entries: [(Str, Str)]) -> json.Writer {
  listed = entries.map(((pattern, meaning)) => DraftEntry { pattern, meaning })
  json.object().put("operator", operator).put("entries", listed)
}

pub fn put_dictionary(client: TestClient, asn: Int, entries: [(Str, Str)]) -> Reply {
  client.put("/dictionaries/{asn}", draft("Network {asn}", entries))
}

pub fn put_with_siblings(
  client: TestClient,
  asn: Int,
  entries: [(Str, Str)],
  siblings: List<Int>,
) -> Reply {
  body = fields("Network {asn}", entries).put("siblings", siblings).finish()
  client.put("/dictionaries/{asn}", body)
}

// Four networks, of which three describe the private value 65000:174.
pub fn publish_networks() -> TestClient {
  ann = sign_up("ann")
  _ = put_dictionary(ann, 3356, [("3356:2", "Europe"), ("65000:*", "Don't announce")])
  _ = put_dictionary(ann, 2914, [("65000:*", "Prepend"), ("65000:0", "Prepend to all")])
  _ = put_dictionary(ann, 174, [("174:21000", "North America")])
  _ = put_dictionary(ann, 101, [("*:*", "Anything"), ("65000:174", "Not ours to say")])
  ann
}

// The AS numbers on a page of /dictionaries.
pub fn listed_numbers(page: Reply) -> List<Int> {
  List.filled_by(page.int_at("dictionaries.size"), at => page.int_at("dictionaries.{at}.asn"))
}

pub fn decode(client: TestClient, pasted: Str) -> Reply {
  client.post("/lookup", json.object().put("communities", pasted).finish())
}

// Looks the list up by both routes, which have to agree.
pub fn decode_along(client: TestClient, pasted: Str, path: Str) -> Reply {
  body = json.object().put("communities", pasted).put("path", path).finish()
  posted = client.post("/lookup", body)
  got = client.get("/lookup?communities={pasted.percent_encode()}&path={path.percent_encode()}")
  expect (got.status(), got.body) == (posted.status(), posted.body)
  posted
}

// A result's publisher, the others that it lists, and their count.
pub fn describers(reply: Reply, at: Int) -> (Int, Text, Int) {
  (
    reply.int_at("results.{at}.published_by.asn"),
    reply.json_at("results.{at}.also_described_by"),
    reply.int_at("results.{at}.also_described_count"),
  )
}

// A line for each result, with its winner, any runner-up, and the others that it lists and counts.
pub fn outline(reply: Reply) -> List<Text> {
  expect reply.status() == 200
  body = json.parse(reply.body)
  var lines = List<Text>()
  for result in body.at("results").items() {
    if result.at("status").text() != "known" {
      lines.push(result.at("status").text())
      continue
    }

    (_, others, count) = describers(reply, lines.size)
    next = result.at("runner_up")
    then = if next.at("entry").at("pattern").opt_text() is none {
      ""
    } else {
      ", then {meaning_line(next)}"
    }

    lines.push("{meaning_line(result)}{then}, also {others} of {count}")
  }

  lines
}

fn meaning_line(meaning: json.Node) -> Text {
  by = meaning.at("published_by")
  hop = by.at("hop").opt_int().map(hop => " at {hop}") else ""
  "{meaning.at("entry").at("pattern").text()} of AS{by.at("asn").int()}{hop}"
}

pub fn new_key(client: TestClient, scope: Str) -> Reply {
  body = json.object()
    .put("label", "{client.name} {scope}")
    .put("scope", scope)
    .put("password", "{client.name} password")
  client.post("/keys", body.finish())
}

// A script that signs in with the key in this reply.
pub fn with_key(created: Reply) -> TestClient {
  as_user(created.text_at("label")).with_header("authorization", "Bearer {created.text_at("key")}")
}
