// Who may do what. Handlers don't test the caller themselves.
import error
import server/saved_state { Tx }
import ./state { Asn, State }

// The first member to publish for an AS number holds it for as long as their dictionary is there.
pub fn permit_changing(state: State, tx: Tx, asn: Asn) {
  if state.publications.get(asn) is some(current) and current.owner != tx.user_id {
    fail error.forbidden("Another account publishes this AS's dictionary.", code: "not_yours")
  }
}
