// Signing up, logging in and leaving.
import error
import json
import settings
import server/account
import server/http { Anyone, NoLimit, Request, Response, SignedIn }
import server/members
import server/saved_state { Draft }
import server/verbs { Verbs }
import ./invitations { Admission }
import ./state { database, State }

pub fn add_routes(edit router: http.Router<Text>) {
  router.write("POST /logout", log_out)

  // These hash a password, so they get a longer time limit.
  router.with(members.slow, group => {
    group.write("POST /join", join)
    group.write("POST /login", log_in)
    group.write("DELETE /me", leave)
  })

  database.background(
    edit router,
    operator => members.clean_up_removed(operator, database, State.remove_member),
  )
}

// server/members limits these two itself.
fn join(_: Anyone<NoLimit>, request: Request) -> Response {
  login = members.login_in(request, "name")
  admission = settings.Given<Admission>.get()
  invitation = invitations.sent_with(request)

  // Check this first too, so that someone uninvited can't have a password hashed or try out names.
  _ = admission.check(database.state(), invitation)
  members.sign_up_and_log_in(request, login, database, (Draft { state, tx }, member) => {
    admission.admit(edit state, invitation)
    if state.is_name_taken(tx, member.name) {
      fail error.conflict("That name's owner is still leaving the plateau.", code: "taken")
    }

    member.to_member().to_response()
  })
}

fn log_in(_: Anyone<NoLimit>, request: Request) -> Response {
  members.log_in_by_name(request, database)
}

fn log_out(caller: SignedIn<Text>, request: Request) -> Response {
  members.log_out(request, caller, database)
}

// A member needn't send their password in the first ten minutes after logging in.
fn leave(caller: SignedIn<Text>, request: Request, body: http.Body) -> Response {
  // Any password that's sent is checked, which the library only does outside the grace.
  claim before members.delete_account(_, _, sent, _, grace) {
    grace == 0s or (sent is none and last account.password_if_sent returned none)
  }

  password = account.password_if_sent(request)

  // The library reads a value that isn't text, such as 5, as no password at all.
  is_sent = password is not none or has_json_password(body)
  password_grace = if is_sent { 0s } else { 600s }
  members.delete_account(request, caller, password, database, password_grace)
}

// The body may also be empty, or a form.
fn has_json_password(body: http.Body) -> Bool {
  fields = json.parse(body.bytes) catch _ { return false }
  fields.at("password").has_value()
}
