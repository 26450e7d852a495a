// Who may do what. Handlers don't test the caller themselves.
import error
import server/api_keys
import server/http
import server/saved_state { Tx }
import ./state { Asn, database, State }

// A route accepts only sessions unless it's under one of these. To the library, a `publish` key is
// a "key" and a `read` key is a "team_key".
pub const with_any_key = http.Options { caller_kinds: ["_", "key", "team_key"] }
pub const with_publish_key = http.Options { caller_kinds: ["_", "key"] }

// The member that a session or a key acts for.
pub fn member_behind(caller: http.SignedIn<Text>) -> Text {
  api_keys.team_of(database.members(), caller) else caller.id
}

// The first member to publish for an AS number holds it for as long as their dictionary is there.
pub fn permit_changing(state: State, tx: Tx, asn: Asn) {
  if state.publications.get(asn) is some(current) and current.owner != tx.user_id {
    fail error.forbidden("Another account publishes this AS's dictionary.", code: "not_yours")
  }
}
