// Signing up, logging in and leaving.
import tasks
import server/account
import server/http { Anyone, NoLimit, Request, Response, SignedIn }
import server/members
import server/rules
import server/saved_state { Operator }
import server/verbs { Verbs }
import ./state { database, State }

pub fn add_routes(edit router: http.Router<Text>) {
  router.write("POST /logout", log_out)

  // These hash a password, so they get a longer time limit.
  router.with(members.slow, group => {
    group.write("POST /join", join)
    group.write("POST /login", log_in)
    group.write("DELETE /me", leave)
  })

  // `leave` has done this already, unless an earlier release removed the member. The library also
  // drops their stored responses here.
  members.on_removed(edit router, database, State.remove_member)
}

// server/members limits these two itself.
fn join(_: Anyone<NoLimit>, request: Request) -> Response {
  members.sign_up_by_name(request, database)
}

fn log_in(_: Anyone<NoLimit>, request: Request) -> Response {
  members.log_in_by_name(request, database)
}

fn log_out(caller: SignedIn<Text>, request: Request) -> Response {
  members.log_out(request, caller, database)
}

// Ten minutes after logging in, a member has to send their password to do this.
fn leave(caller: SignedIn<Text>, request: Request) -> Response {
  password = account.password_if_sent(request)
  members.confirm_caller(request, caller, password, database, grace: 600s)
  database.write(request, rules.caller(caller).ignore_idempotency_key(), (state, tx) => {
    member_id = copy tx.user_id
    members.remove_account(edit tx, member_id, members.as_self(), database)
    state.remove_member(edit tx, member_id)
    http.empty(204)
  })
}

// Deletes the rows of each member who has left, until it's canceled. Run it beside `main`, and not
// as a job. Removing a large dictionary from the indexes takes several megabytes, and when memory
// is full, the runtime stops any request or job that needs so much.
pub fn clear_leavers(operator: Operator) {
  while tasks.may_wait() {
    clear_next_leaver(operator) catch e {
      Log.line("couldn't delete a removed member's rows, and will try again: {e}")
      _ = tasks.sleep(1s)
    }
  }
}

// Waits until there's a leaver, and deletes some of their rows.
fn clear_next_leaver(operator: Operator) {
  watch = database.watch(state => state.leavers.size() > 0)
  if not watch.key.wait_until(forever, () => watch.is_due()) { return }
  member_id = database.state().leavers.all().limit(1).keys().first() else return
  database.change(rules.no_caller(), (state, tx) => {
    tx.act_for(operator, member_id)
    state.clear_leaver(edit tx)
  })
}
