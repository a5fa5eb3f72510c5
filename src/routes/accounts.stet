// Signing up, logging in and leaving.
import error
import settings
import server/account
import server/http { Anyone, NoLimit, Request, Response, SignedIn }
import server/members
import server/verbs { Verbs }
import ../access { JoinCode }
import ../state { database, State }

pub fn add_routes(edit router: http.Router<Text>) {
  router.write("POST /logout", log_out)

  // These hash a password, so they get a longer time limit.
  router.with(members.slow, group => {
    group.write("POST /join", join)
    group.write("POST /login", log_in)
    group.write("DELETE /me", leave)
  })

  members.on_removed(edit router, database, State.remove_member)
}

// server/members limits these two itself. Give any other route that lets anyone write a rate limit
// (`stet doc http.Limit`).
fn join(_: Anyone<NoLimit>, request: Request) -> Response {
  claim before members.sign_up_by_name(_, _) { JoinCode.admits returned true }

  // This comes first, so that a stranger can't learn which names are taken. Reading a header fails
  // if it was sent twice.
  sent = request.header_bytes("join-code") catch error.Error { status: 400, .. } { none }
  if not settings.Given<JoinCode>.get().admits(sent) {
    fail error.forbidden("Send the join code in a Join-Code header.", code: "join_code_required")
  }

  members.sign_up_by_name(request, database)
}

fn log_in(_: Anyone<NoLimit>, request: Request) -> Response {
  members.log_in_by_name(request, database)
}

fn log_out(caller: SignedIn<Text>, request: Request) -> Response {
  members.log_out(request, caller, database)
}

// Ten minutes after logging in, a member has to send their password to do this.
fn leave(caller: SignedIn<Text>, request: Request) -> Response {
  password = account.password_if_sent(request)
  members.confirm_caller(request, caller, password, database, grace: 600s)
  database.write(request, caller, (state, tx) => {
    tx.allow_when_full()

    // Clients depend on these tables, so each has to be deleted on purpose.
    if state.catalog.count_owned(tx.user_id) > 0 {
      fail error.conflict("Delete your tables first.", code: "owns_tables")
    }

    members.remove_account(edit tx, caller.id, members.as_self(), database)
    http.empty(204)
  })
}
