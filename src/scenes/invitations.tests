// Joining a game by invitation.
import tasks
import server/scenarios { TestClient, anonymous, as_user, kill, power_loss, start, wait }
import ../main
import ./helpers {
  can_log_in, claim_plot, code_a, code_b, delete_account, join, refusal, sign_up, with_invitations,
  with_server,
}

test "a spare account can't join a game by invitation" with scenarios {
  with_invitations(() => {
    expect claim_plot(sign_up("ana", code_a), "F7").status() == 201
    refused = join("spare")
    expect refused.status() == 403 and refused.text_at("error") == "needs_invitation"
    for code in [code_a, "CIERZO-0000-0000-BBBB", "cierzo-0000-0000-cccc"] {
      reply = join("spare", code)
      expect reply.status() == 403 and reply.body == refused.body
    }

    expect not can_log_in("spare")
    expect join("bo", code_b).status() == 200
  })
}

type Player = ana | bo | cy

table Invitation | code: Str {
  a              | code_a
  b              | code_b
}

type Action = join(Player, Invitation?) | leave(Player) | restart(listed: List<Invitation>)
type Actions = List<Action> where it.size <= 16

test "each listed code admits one account, whatever came before" (actions: Actions) with scenarios {
  set_time_limit(120s)
  with_invitations(() => {
    var listed: List<Invitation> = [:a, :b]
    var used = List<Invitation>(), players = Map<Text, TestClient>()
    for action in actions {
      match action {
        :join(player, sent) => {
          reply = join(player.name, sent?.code)
          is_invited = sent is some(code) and listed.has(code) and not used.has(code)
          if not listed.is_empty() and not is_invited {
            expect reply.status() == 403 and reply.text_at("error") == "needs_invitation"
          } else if players.has(player.name) {
            expect refusal(reply) == (409, "taken")
          } else {
            expect reply.status() == 200
            players[player.name] = as_user(player.name).with_login(reply)
            if is_invited and sent is some(code) { used.push(code) }
          }
        }
        :leave(player) => if players.swap_remove(player.name) is some(client) {
          expect delete_account(client).status() == 204
        }
        :restart(codes) => {
          listed = codes
          power_loss()
          start(["INVITATIONS={codes.map(it => it.code).join(",")}"])
        }
      }
    }

    for player in Player.all { expect can_log_in(player.name) == players.has(player.name) }
  })
}

test "the server starts with short, long, padded or repeated codes" with scenarios {
  (shortest, longest) = ("azAZ09-azAZ09-az", "x".repeat(64))
  (list, code) =
    each((shortest, shortest), (longest[..], longest[..]), (" {code_a} , {code_a},", code_a))
  scenarios.run(main.main, settings: ["INVITATIONS={list}"], () => {
    expect join("ana", code).status() == 200
    expect refusal(join("bo", code)) == (403, "needs_invitation")
    expect refusal(join("bo", "")) == (403, "needs_invitation")
  })
}

test "the server won't start with a bad code or an empty list, and shows no code" with scenarios {
  list = each(
    "cierzo-0000-000",
    "cierzo-{"0".repeat(58)}",
    "cierzo_0000-0000-aaaa",
    "cierzo-0000-0000-ññññ",
    "{code_a} {code_b}",
    "{code_a},cierzo",
    ",",
    " ",
  )
  scenarios.run(main.main, autostart: false, settings: ["INVITATIONS={list}"], () => {
    since = scenarios.checkpoint()
    start([])
    expect since.exit_codes() == [2] and since.was_logged("INVITATIONS")
    expect not since.was_logged("cierzo") and since.output() == ""
    expect scenarios.main_host().edit_disk(disk => disk.files.is_empty())
  })
}

test "a join that's refused doesn't use up its code" with scenarios {
  with_invitations(() => {
    _ = sign_up("ana", code_a)
    expect refusal(join("ANA", code_b)) == (409, "taken")
    expect refusal(join("bo", code_b, password: "a")) == (400, "bad_password")
    expect join("bo", code_b).status() == 200
  })
}

test "a code stays used after its account is deleted, and it's listed again" with scenarios {
  with_invitations(() => {
    expect delete_account(sign_up("ana", code_a)).status() == 204
    kill()
    start(["INVITATIONS={code_b}"])
    start(["INVITATIONS={code_a},{code_b}"])
    expect refusal(join("ana", code_a)) == (403, "needs_invitation")
    expect join("ana", code_b).status() == 200
  })
}

test "when two players join with one code at once, only one gets in" with scenarios {
  with_invitations(() => {
    names = ["ana", "bo"]
    statuses = simulate(only: [], () => tasks.map_index(2, i => join(names[i], code_a).status()))
    expect statuses.sorted() == [200, 403]
    for i, name in names { expect can_log_in(name) == (statuses[i] == 200) }
  })
}

test "whatever fails, a code is used up just if its account is made" with scenarios {
  set_time_limit(120s)
  with_invitations(() => {
    reply = simulate(() => join("ana", code_a))
    has_joined = can_log_in("ana")
    if reply.end is :status(200) { expect has_joined }
    expect join("bo", code_a).status() == if has_joined { 403 } else { 200 }
  })
}

test "an open game uses up no code, and its accounts outlast it" with scenarios {
  with_server(() => {
    (ana, _) = (sign_up("ana", code_a), sign_up("bo"))
    start(["INVITATIONS={code_a}"])
    expect can_log_in("ana") and can_log_in("bo") and claim_plot(ana, "F7").status() == 201
    expect refusal(join("cy")) == (403, "needs_invitation")
    expect join("cy", code_a).status() == 200
  })
}

test "an invitation that's no code is refused as a missing one, or ignored" with scenarios {
  value = each("null", "5", "[\"{code_a}\"]", "\"{code_a}\\u0000\"", "\" {code_a}\"")
  body = "\{\"name\":\"ana\",\"password\":\"ana password\",\"invitation\":{value}}"
  with_invitations(() => {
    reply = anonymous().post("/join", body)
    expect reply.status() == 403 and reply.body == join("ana").body
    start(["INVITATIONS="])
    expect anonymous().post("/join", body).status() == 200
  })
}

test "no reply, log or file has a code" with scenarios {
  scenarios.run(main.main, autostart: false, () => {
    since = scenarios.checkpoint()
    start(["INVITATIONS={code_a},{code_b}"])
    replies = [
      join("ana", code_a),
      join("spare", code_a),
      join("spare", "cierzo-0000-0000-cccc"),
      join("ana", code_b),
      join("bo", code_b, password: "a"),
      anonymous().post("/join", "\{\"invitation\":{code_b}}"),
      anonymous().post("/join?invitation={code_b}", "name=bo&password=bo+password", :form),
      anonymous().post("/join", "name=bonifacio&password=bo+password&invitation={code_b}", :form),
    ]

    wait(10s)
    expect replies.map(reply => reply.status()) == [200, 403, 403, 409, 400, 400, 403, 200]
    expect not replies.any(reply => reply.contains("cierzo"))
    expect since.places_reached("cierzo").is_empty() and not since.output().contains("cierzo")
    expect scenarios.count_writes_containing("cierzo") == 0
    expect since.was_logged("/join") and scenarios.count_writes_containing("bonifacio") > 0
  })
}
