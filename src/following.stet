// The routes that follow a dictionary, and the long poll that tells its followers of new versions.
import error
import json { Json }
import server/http { Request, Response, SignedIn }
import server/updates
import server/verbs { Verbs }
import ./access
import ./publishing { Summary }
import ./state { Asn, database, Follow, Publication, State }

pub fn add_routes(edit router: http.Router<Text>) {
  router.with(access.with_publish_key, group => {
    group.write("PUT /follows/:asn", follow)
    group.write("DELETE /follows/:asn", unfollow)
  })

  router.with(access.with_any_key, group => {
    group.read("GET /follows", list)
    group.stream("GET /news", wait_for_news)
  })
}

fn follow(caller: SignedIn<Text>, request: Request, asn: Asn) -> Response {
  database.write(request, caller, (state, tx) => {
    if not state.publications.has(asn) { fail error.not_found() }

    // Following again keeps the first row, or news that hasn't been read yet would be lost.
    if not state.follows.has((tx.user_id, asn)) {
      state.follows.insert((tx.user_id, asn), Follow { since_serial: state.last_serial() })
    }

    http.empty(204)
  })
}

fn unfollow(caller: SignedIn<Text>, request: Request, asn: Asn) -> Response {
  database.write(request, caller, (state, tx) => {
    state.follows.remove((tx.user_id, asn))
    http.empty(204)
  })
}

data Follows is Json { follows: List<Asn> }

fn list(caller: SignedIn<Text>, request: Request) -> Follows {
  member_id = access.member_behind(caller)
  database.read(request, state => Follows {
    follows: state.follows.all().under(member_id).keys().map(key => key.1),
  })
}

// `after` is the last reply's `next`, which is a serial, so a client goes on where it left off.
data Position is http.Query { after: Size = 0 }
data News is Json { published: List<Summary>, next: Int }

// Replies as soon as there's news, or with none once the poll's time is up.
fn wait_for_news(
  caller: SignedIn<Text>,
  edit out: http.Stream,
  request: Request,
  position: Position,
) {
  member_id = access.member_behind(caller)

  // A serial that the store hasn't reached, as after a restore from a backup, would hide news.
  seen = if position.after > database.state().last_serial() { 0 } else { position.after }
  _ = updates.long_poll(request, member_id, updates.PollOptions {}, edit out, () => {
    not news(database.state(), member_id, seen).is_empty()
  })

  out.send(database.read(request, state => http.json_of(200, reply(state, member_id, seen))))
}

fn reply(state: State, member_id: Str, seen: Int) -> News {
  // Whatever is published after this has a higher serial, so it's news to a client that sends
  // `next`.
  claim result.next == state.last_serial()
  claim every asn: Asn {
    result.published.any(told => told.asn == asn) == is_news(state, member_id, seen, asn)
  }

  claim every told in result.published {
    state.publications.row(told.asn) is some(row) and told.version == row.version
  }

  published = news(state, member_id, seen).map(((asn, row)) => publishing.summary(asn, row))
  News { published, next: state.last_serial() }
}

// Whether the member follows the dictionary, and its version came after both that and `seen`.
spec fn is_news(state: State, member_id: Text, seen: Int, asn: Asn) -> Bool {
  state.follows.row((member_id, asn)) is some(follow)
    and state.publications.row(asn) is some(row)
    and row.serial > follow.since_serial
    and row.serial > seen
}

// Returns the followed dictionaries that were published after the serial `seen`, oldest first.
fn news(state: State, member_id: Str, seen: Int) -> List<(Asn, Publication)> {
  claim every asn: Asn {
    result.any(told => told.0 == asn) == is_news(state, member_id, seen, asn)
  }

  claim every (asn, row) in result { identical(state.publications.row(asn), some(row)) }
  claim every at in 1..result.size { result[at - 1].1.serial <= result[at].1.serial }

  var unseen = List<(Asn, Publication)>()
  for row in state.follows.all().under(member_id) {
    invariant every told in unseen { is_news(state, member_id, seen, told.0) }
    invariant every other: Asn {
      if is_news(state, member_id, seen, other) {
        _rest.rows_left().has((member_id, other)) or unseen.any(told => told.0 == other)
      }
    }

    (_, asn) = row.key()
    publication = state.publications.get(asn) else continue  // It has been withdrawn.
    if publication.serial > max(seen, row.value().since_serial) { unseen.push((asn, publication)) }
  }

  unseen.sort_by(((_, publication)) => publication.serial)
  unseen
}
