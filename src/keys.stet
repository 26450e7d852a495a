// The routes that manage API keys. They need a session, so one key can't make or revoke another.
import json { Json }
import server/account
import server/api_keys { Key }
import server/http { Request, Response, SignedIn }
import server/members
import server/verbs { Verbs }
import ./state { database }

pub fn add_routes(edit router: http.Router<Text>) {
  router.read("GET /keys", list)
  router.write("DELETE /keys/:id", revoke)
  router.with(members.slow, group => group.write("POST /keys", create))
}

// A looking glass faces the public, so its key shouldn't be able to replace a dictionary. To tell
// the two apart, a `read` key belongs to a team whose id is its member's (see access.stet).
type Scope = read | publish

data KeyView is Json {
  id: Text,
  label: Text,
  scope: Scope,
  created_at: Moment,
  last_used_at: Moment?,
}

fn view(key: Key, scope: Scope) -> KeyView {
  KeyView {
    id: key.id,
    label: key.label,
    scope,
    created_at: key.created_at,
    last_used_at: key.last_used_at,
  }
}

data NewKey is Json { label: Text, scope: Scope, password: account.Password? }

// A key outlasts a session, so this always needs the password. The library adds the key's text to
// the response as "key", and that's the only time it's shown.
fn create(caller: SignedIn<Text>, request: Request, new: NewKey) -> Response {
  rights: api_keys.Rights = match new.scope {
    :read => :team(caller.id)
    :publish => :member
  }

  api_keys.create(
    request,
    caller,
    new.password,
    new.label,
    database,
    password_grace: 0s,
    rights: rights,
    respond: (_, _, key) => { http.json_of(201, view(key, new.scope)) },
  )
}

data KeyList is Json { keys: List<KeyView> }

fn list(caller: SignedIn<Text>) -> KeyList {
  all = database.members()
  keys = api_keys.list(all, :team(caller.id)).map(key => view(key, :read))
    + api_keys.list(all, :member(caller.id)).map(key => view(key, :publish))

  KeyList { keys: keys.sorted_by(key => key.created_at) }
}

fn revoke(caller: SignedIn<Text>, request: Request, id: Str) -> Response {
  database.write(request, caller, (_, tx) => {
    member_id = copy tx.user_id
    is_read_key = api_keys.list(tx.members, :team(member_id)).any(key => key.id == id)
    api_keys.revoke(edit tx, if is_read_key { :team(member_id) } else { :member(member_id) }, id)
    http.empty(204)
  })
}
