// The routes that follow a dictionary, and the stream that tells its followers of new versions.
import error
import json { Json }
import sse
import server/http { Request, Response, SignedIn }
import server/rules
import server/updates
import server/verbs { Verbs }
import ./access
import ./publishing
import ./state { Asn, database, Follow, Publication, State }

pub fn add_routes(edit router: http.Router<Text>) {
  router.with(access.with_publish_key, group => {
    group.write("PUT /follows/:asn", follow)
    group.write("DELETE /follows/:asn", unfollow)
  })

  router.with(access.with_any_key, group => {
    group.read("GET /follows", list)
    group.stream("GET /events", watch)
  })
}

fn follow(caller: SignedIn<Text>, request: Request, asn: Asn) -> Response {
  database.write(request, caller, (state, tx) => {
    if not state.publications.has(asn) { fail error.not_found() }

    // Following again keeps the first row, or news that hasn't been read yet would be lost.
    if not state.follows.has((tx.user_id, asn)) {
      state.follows.insert((tx.user_id, asn), Follow { since_serial: state.last_serial() })
    }

    http.empty(204)
  })
}

fn unfollow(caller: SignedIn<Text>, request: Request, asn: Asn) -> Response {
  database.write(request, caller, (state, tx) => {
    state.follows.remove((tx.user_id, asn))
    http.empty(204)
  })
}

data Follows is Json { follows: List<Asn> }

fn list(caller: SignedIn<Text>, request: Request) -> Follows {
  member_id = access.member_behind(caller)
  database.read(request, state => Follows {
    follows: state.follows.all().under(member_id).keys().map(key => key.1),
  })
}

const events_per_batch = 100

// An event's id is its publication's serial, so a client that reconnects goes on where it left off.
fn watch(caller: SignedIn<Text>, edit out: http.Stream, request: Request) {
  member_id = access.member_behind(caller)
  updates.stream(
    request,
    rules.caller(caller),
    updates.Options {},
    edit out,
    last_serial_seen(request),
    () => (database.state(), database.members()),
    (state, seen, events) => {
      unseen = news(state, member_id, seen)
      for (asn, publication) in unseen.first_items(events_per_batch) {
        summary = json.encode(publishing.summary(asn, publication))
        events.push(sse.Event { name: "published", id: "{publication.serial}", data: summary })
        seen = publication.serial
      }

      if unseen.size > events_per_batch { :more } else { :wait }
    },
  )
}

fn last_serial_seen(request: Request) -> Int {
  id = request.header("last-event-id") else return 0
  serial =
    id.bytes.parse_digits(10) else fail error.bad_request("Last-Event-ID must be an event's id.")

  // An id that this store hasn't reached, as after a restore from a backup, would hide new
  // versions.
  if serial > database.state().last_serial() { 0 } else { serial }
}

// Returns the followed dictionaries that were published after the serial `seen`, oldest first.
fn news(state: State, member_id: Str, seen: Int) -> List<(Asn, Publication)> {
  var unseen = List<(Asn, Publication)>()
  for row in state.follows.all().under(member_id) {
    (_, asn) = row.key()
    publication = state.publications.get(asn) else continue  // It has been withdrawn.
    if publication.serial > max(seen, row.value().since_serial) { unseen.push((asn, publication)) }
  }

  unseen.sort_by(((_, publication)) => publication.serial)
  unseen
}
