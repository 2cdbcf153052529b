// Joining and logging in, deleting an account, and who may have a name.
import json
import tasks
import server/scenarios { TestClient, anonymous, as_user, day, wait }
import ./helpers {
  ana_alone, ana_and_bo, can_log_in, claim_plot, code_a, code_b, delete_account, join, log_in,
  owner_of_plot, password_of, refusal, sign_up, standings, with_invitations, with_server,
}

test "a player may join and log in by a form, as well as by JSON" with scenarios {
  with_server(() => {
    form = "name=ana&password=ana+password"
    for path in ["/join", "/login"] {
      ana = as_user("ana").with_login(anonymous().post(path, form, :form))
      expect ana.get("/deals").status() == 200
    }
  })
}

test "logging out ends just that session, and the health check needs none" with scenarios {
  with_server(() => {
    (_, first) = ana_and_bo()
    second = as_user("bo").with_login(log_in("bo"))
    expect first.post("/logout", "").status() == 204
    expect refusal(first.get("/deals")) == (401, "bad_key")
    expect second.get("/deals").status() == 200
    expect anonymous().get("/healthz").status() == 200
  })
}

// Deleting an account

test "a new session needs no password to delete the account" with scenarios {
  body = each("", `{}`, `{"password":null}`)
  with_server(() => {
    expect sign_up("cy").call("DELETE", "/me", body).status() == 204
    expect not can_log_in("cy")
  })
}

test "an old session needs the password to delete the account" with scenarios {
  with_server(() => {
    ana = sign_up("ana")
    wait(day)
    expect delete_account(ana).status() == 403
    expect delete_account(ana, password_of("ana")).status() == 204
  })
}

fn expect_bo_is_still_playing(bo: TestClient) {
  wait(1m)
  expect bo.get("/deals").status() == 200 and standings().contains("G6")
  expect anonymous().get("/turbines/2").text_at("owner") == "bo"
}

test "a wrong password deletes nothing, even just after logging in" with scenarios {
  with_server(() => {
    (_, bo) = ana_and_bo()
    for wrong in ["wrong password", "a", ""] {
      reply = delete_account(bo, wrong)
      expect reply.status() == 403 and reply.text_at("error") == "bad_password"
    }

    expect bo.call("DELETE", "/me", `{"password":5}`).status() == 403
    expect_bo_is_still_playing(bo)
    expect delete_account(bo, password_of("bo")).status() == 204
  })
}

type SentPassword = nothing | right | in_json(json.Sample) | in_form(Text)

test "only the right password deletes an account, or none in a new session" (
  sent: SentPassword,
  is_new: Bool,
) with scenarios {
  with_server(() => {
    bo = sign_up("bo")
    wait(if is_new { 590s } else { 610s })
    (reply, may_delete) = match sent {
      :nothing => (delete_account(bo), is_new)
      :right => (delete_account(bo, password_of("bo")), true)
      :in_json(sample) => {
        value = json.encode(sample.tree())
        reply = bo.call("DELETE", "/me", "\{\"password\":{value}}")
        (reply, value == `"bo password"` or (value == "null" and is_new))
      }
      :in_form(text) => {
        (bo.call("DELETE", "/me", "password={text.percent_encode()}", :form), text == "bo password")
      }
    }

    if may_delete {
      expect reply.status() == 204
    } else {
      expect refusal(reply) == (403, "bad_password")
    }

    expect bo.get("/deals").status() == if may_delete { 401 } else { 200 }
  })
}

test "guesses at the password are slowed as much in a new session as in an old one" with scenarios {
  age = each(0s, 1h)
  with_server(() => {
    (_, bo) = ana_and_bo()
    wait(age)
    started = Clock.now()
    for guess in 1..=8 {
      expect bo.call("DELETE", "/me", "password=guess+{guess}", :form).status() == 403
    }

    // After five, there's one every 1.5 s.
    expect (Clock.now() - started).seconds() == 4
    expect_bo_is_still_playing(bo)
  })
}

// Names

// The long s has the same `name_key` as an s.
test "owners may have names that only look alike" with scenarios {
  with_server(() => {
    for (name, plot) in [("sara", "F6"), ("s\u{430}ra", "F7"), ("\u{17F}ara", "G6")] {
      expect claim_plot(sign_up(name), plot).status() == 201
    }
  })
}

// Deletes the account of F7's owner. The disk fills while that's being synced, so their removal
// from the plateau has to wait for its next try.
fn start_leaving(owner: TestClient) {
  scenarios.set_disk_fault(:slow(1s))
  (reply, _) = tasks.all(
    () => delete_account(owner),
    () => {
      wait(500ms)
      scenarios.set_disk_fault(:full)
    },
  )

  expect reply.status() == 204
  wait(5s)
  scenarios.set_disk_fault(:ok)
  expect standings().contains("F7")
}

test "a name is taken until its departed owner is off the plateau" with scenarios {
  with_server(() => {
    start_leaving(ana_alone())
    early = join("ana")
    expect early.status() == 409 and early.text_at("error") == "taken"

    wait(1m)
    expect standings() == "[]"
    expect claim_plot(sign_up("ana"), "G6").status() == 201
    expect standings() == `[{"owner":"ana","balance_cents":0,"plots":["G6"]}]`
  })
}

test "a departed owner holds each spelling of their name, as their account did" with scenarios {
  (name, spelling) = each(
    ("ana", "ANA"),
    ("Íñigo", "i\u{301}Ñigo"),
    ("Νίκος", "ΝΊΚΟΣ"),
    ("ana@example.com", "Ana@example.com"),
    ("علی\u{200C}رضا", "علیرضا"),
    ("लक्\u{200D}ष्मी", "लक्ष्मी"),
  )
  with_invitations(() => {
    owner = sign_up(name, code_a)
    expect claim_plot(owner, "F7").status() == 201
    expect refusal(join(spelling, code_b)) == (409, "taken")
    start_leaving(owner)
    expect refusal(join(spelling, code_b)) == (409, "taken")
    wait(1m)
    expect join(spelling, code_b).status() == 200
  })
}

test "a newcomer who joins as an owner leaves never shares their name" with scenarios {
  with_server(() => {
    ana = owner_of_plot("ana", "F7")
    simulate(only: [], () => {
      _ = tasks.all(
        () => delete_account(ana).status(),
        () => {
          var reply = join("ana")
          while reply.status() == 409 { reply = join("ana") }
          expect claim_plot(as_user("ana").with_login(reply), "G6").status() == 201
          expect standings() == `[{"owner":"ana","balance_cents":0,"plots":["G6"]}]`
        },
      )
    })
  })
}
