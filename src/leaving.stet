// Deleting an account, which has two stages so that it works when memory is full:
// 1. One small change removes the account, ends its keys and notes the member as a leaver.
// 2. A task then deletes each leaver's rows, a dictionary at a time.
// Both stages act as that member, so `tx.user_id` is always their id.
import tasks
import server/account
import server/api_keys
import server/http { Request, Response, SignedIn }
import server/members
import server/rules
import server/saved_state { Operator, Tx }
import server/verbs { Verbs }
import ./state { database, State }

pub fn add_routes(edit router: http.Router<Text>) {
  // This may hash a password, so it gets a longer time limit.
  router.with(members.slow, group => group.write("DELETE /me", leave))

  // `leave` has done this already, unless an earlier release removed the member. The library runs
  // it as that member, and also drops their stored responses.
  members.on_removed(edit router, database, (state, tx, _) => note_leaver(edit state, edit tx))
}

// Ten minutes after logging in, a member has to send their password to do this.
fn leave(caller: SignedIn<Text>, request: Request) -> Response {
  password = account.password_if_sent(request)
  members.confirm_caller(request, caller, password, database, grace: 600s)
  database.write(request, rules.caller(caller).ignore_idempotency_key(), (state, tx) => {
    members.remove_account(edit tx, copy tx.user_id, members.as_self(), database)
    note_leaver(edit state, edit tx)
    http.empty(204)
  })
}

// Notes that a removed member's rows have to go, and ends their `read` keys. It's safe to repeat.
fn note_leaver(edit state: State, edit tx: Tx) {
  tx.allow_when_full()
  state.leavers.put(tx.user_id, tx.now)

  // The library ends a member's own keys, but their `read` keys belong to a team.
  api_keys.revoke_team_keys(edit tx, copy tx.user_id)
}

// Deletes the leavers' rows, until it's canceled. Run it beside `main`, and not as a job. Removing
// a large dictionary from the indexes takes several megabytes, and when memory is full, the runtime
// stops any request or job that needs so much.
pub fn run_cleanup(operator: Operator) {
  while tasks.may_wait() {
    {
      member_id = wait_for_leaver() else continue
      database.change(rules.no_caller(), (state, tx) => {
        tx.act_for(operator, member_id)
        delete_some_rows(edit state, edit tx)
      })
    } catch e {
      Log.line("couldn't delete a removed member's rows, and will try again: {e}")
      _ = tasks.sleep(1s)
    }
  }
}

// Returns a leaver's id, or none if the wait ends without one.
fn wait_for_leaver() -> Text? {
  watch = database.watch(state => state.leavers.size() > 0)
  if not watch.key.wait_until(forever, () => watch.is_due()) { return none }
  database.state().leavers.all().limit(1).keys().first()
}

// Deletes one of a leaver's dictionaries, or once those have gone, the rest of their rows.
fn delete_some_rows(edit state: State, edit tx: Tx) {
  // A new table won't compile until it's listed here.
  State { publications: _, follows: _, counters: _, leavers: _ } = state
  tx.allow_when_full()
  if state.publications.all_with_key(it => it.owner, tx.user_id).keys().first() is some(asn) {
    state.publications.remove(asn)
  } else {
    _ = state.follows.remove_range(:under(tx.user_id))
    state.leavers.remove(tx.user_id)
  }
}
