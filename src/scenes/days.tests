// Playing days, and reading their reports.
import server/scenarios { anonymous, day, kill, start, wait }
import ../main
import ./helpers { ana_and_bo, balance, next_day, sign_up, with_server, with_short_days }

test "a day is played at midnight, and each owner gets a report and their sales" with scenarios {
  with_server(() => {
    (ana, bo) = ana_and_bo()
    expect anonymous().get("/plateau").text_at("ends_at") == "2027-03-02T00:00:00.000Z"
    wait(14h)
    expect next_day() == 1 and bo.get("/reports/1").status() == 404

    wait(1h)
    (anas, bos) = (ana.get("/reports/1"), bo.get("/reports/1"))
    expect next_day() == 2 and bos.int_at("weather.size") == 24
    expect bos.int_at("turbines.0.number") == 2 and bos.int_at("turbines.0.hours.size") == 24
    expect anas.int_at("summary.loss_wh") == 0 and bos.int_at("summary.loss_wh") > 0
    expect bos.text_at("summary.shaded_by.0.owner") == "ana"
    expect bos.int_at("summary.shaded_by.0.wh") == bos.int_at("summary.loss_wh")
    expect anas.int_at("summary.shaded.0.wh") == bos.int_at("summary.loss_wh")
    expect balance("bo") == bos.int_at("summary.sales_cents") - 300_000
    expect sign_up("cy").get("/reports/1").status() == 404
  })
}

test "there are no reports before the first day, and a page's limit is 1 to 100" with scenarios {
  with_server(() => {
    (_, bo) = ana_and_bo()
    expect bo.get("/reports").body == `{"reports":[],"next":null}`
    for limit in [0, 101] { expect bo.get("/reports?limit={limit}").status() == 400 }
  })
}

test "reports are listed from the latest, a page at a time" with scenarios {
  with_short_days(() => {
    (ana, _) = ana_and_bo()
    wait(3m)
    first = ana.get("/reports?limit=2")
    expect first.int_at("reports.0.day") == 3 and first.int_at("reports.1.day") == 2
    rest = ana.get("/reports?limit=2&from={first.text_at("next")}")
    expect rest.int_at("reports.0.day") == 1 and rest.json_at("next") == "null"
  })
}

test "the game pauses while the server is down" with scenarios {
  with_server(() => {
    _ = ana_and_bo()
    kill()
    wait(day * 5)
    start([])
    wait(1m)
    expect next_day() == 2
  })
}

test "the server won't start with a day that's too short, too long or uneven" with scenarios {
  length = each("0s", "1500ms", "25h")
  scenarios.run(main.main, autostart: false, settings: ["DAY_LENGTH={length}"], () => {
    since = scenarios.checkpoint()
    start([])
    expect since.exit_codes() == [2]
  })
}
