// Helpers for the tests that run the real server on a simulated network, disk and clock.
import json
import server/scenarios { Reply, TestClient, anonymous, as_user }
import ./main

pub fn with_server(scene: fn()) { scenarios.run(main.main, scene) }

pub fn sign_up(name: Str) -> TestClient {
  as_user(name).with_login(anonymous().post("/join", "name={name}&password={name}+password", :form))
}

pub fn log_in(name: Str) -> TestClient {
  as_user(name)
    .with_login(anonymous().post("/login", "name={name}&password={name}+password", :form))
}

data DraftEntry is json.Json { pattern: Text, meaning: Text, category: Text = "origin" }

// The body of a publish, from pairs of a pattern and its meaning.
pub fn draft(operator: Str, entries: [(Str, Str)]) -> Text { fields(operator, entries).finish() }

fn fields(operator: Str, entries: [(Str, Str)]) -> json.Writer {
  listed = entries.map(((pattern, meaning)) => DraftEntry { pattern, meaning })
  json.object().put("operator", operator).put("entries", listed)
}

pub fn put_dictionary(client: TestClient, asn: Int, entries: [(Str, Str)]) -> Reply {
  client.put("/dictionaries/{asn}", draft("Network {asn}", entries))
}

pub fn put_with_siblings(
  client: TestClient,
  asn: Int,
  entries: [(Str, Str)],
  siblings: List<Int>,
) -> Reply {
  body = fields("Network {asn}", entries).put("siblings", siblings).finish()
  client.put("/dictionaries/{asn}", body)
}

// The AS numbers on a page of /dictionaries.
pub fn listed_numbers(page: Reply) -> List<Int> {
  List.filled_by(page.int_at("dictionaries.size"), at => page.int_at("dictionaries.{at}.asn"))
}

// Ann publishes AS3356 with the siblings 3549 and 209, and Bo publishes AS2914 with none.
pub fn publish_siblings() -> (TestClient, TestClient) {
  (ann, bo) = (sign_up("ann"), sign_up("bo"))
  expect put_with_siblings(ann, 3356, entries_of_3356, [3549, 209]).status() == 201
  expect put_dictionary(bo, 2914, entries_of_2914).status() == 201
  (ann, bo)
}

pub const entries_of_3356: [(Str, Str)] = [
  ("3356:2", "Europe"),
  ("3549:*", "Legacy"),
  ("65000:*", "Don't announce"),
]

pub const entries_of_2914: [(Str, Str)] = [("3549:7", "From our peer"), ("65000:*", "Prepend")]

pub fn decode(client: TestClient, pasted: Str) -> Reply {
  client.post("/lookup", json.object().put("communities", pasted).finish())
}

// Looks the list up by both routes, which have to agree.
pub fn decode_along(client: TestClient, pasted: Str, path: Str) -> Reply {
  body = json.object().put("communities", pasted).put("path", path).finish()
  posted = client.post("/lookup", body)
  got = client.get("/lookup?communities={pasted.percent_encode()}&path={path.percent_encode()}")
  expect (got.status(), got.body) == (posted.status(), posted.body)
  posted
}

pub fn new_key(client: TestClient, scope: Str) -> Reply {
  body = json.object()
    .put("label", "{client.name} {scope}")
    .put("scope", scope)
    .put("password", "{client.name} password")
  client.post("/keys", body.finish())
}

// A script that signs in with the key in this reply.
pub fn with_key(created: Reply) -> TestClient {
  as_user(created.text_at("label")).with_header("authorization", "Bearer {created.text_at("key")}")
}
