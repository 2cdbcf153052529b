// What a running deal pays, and that each day pays it once.
import json
import server/scenarios { Reply, TestClient, wait }
import ./helpers {
  Terms, accept, agree_to_turn, ana_and_bo, balance, delete_account, give_up_everything, next_day,
  offer, set_yaw, take_down, time_left_today, with_short_days,
}

const cents_per_hour = Terms {}.cents_per_hour

// The hours of a report in which the wind came from there and its first turbine was turned aside.
fn hours_turned_aside(report: Reply, from: Str = "NW") -> List<Int> {
  List.filled_by(24, at => at).filter(at => {
    report.text_at("weather.{at}.from") == from
      and report.json_at("turbines.0.hours.{at}.used") == `{"yaw":20,"power":100}`
  })
}

test "a kept promise is paid for on the deal's days, and then the deal ends" with scenarios {
  with_short_days(() => {
    (ana, bo) = ana_and_bo()
    deal = accept(ana, offer(bo, Terms { days: 1 }))
    expect deal.text_at("status") == "running" and deal.json_at("is_in_table") == "false"
    expect deal.int_at("first_day") == 1 and deal.int_at("last_day") == 1
    set_yaw(ana, 20)
    expect bo.get("/deals").json_at("deals.0.is_in_table") == "true"

    wait(1m)
    (anas, bos) = (ana.get("/reports/1"), bo.get("/reports/1"))
    hours = hours_turned_aside(anas)
    expect not hours.is_empty() and bos.json_at("summary.to_pay.0.hours") == json.encode(hours)
    expect anas.json_at("summary.to_receive") == bos.json_at("summary.to_pay")
    owed = cents_per_hour * hours.size
    expect balance("ana") == anas.int_at("summary.sales_cents") + owed - 300_000
    expect balance("bo") == bos.int_at("summary.sales_cents") - owed - 300_000
    expect bo.get("/deals").int_at("deals.size") == 0

    wait(1m)
    expect bo.get("/reports/2").int_at("summary.to_pay.size") == 0
  })
}

test "a promise that's taken back before the day is played earns nothing" with scenarios {
  with_short_days(() => {
    (ana, bo) = ana_and_bo()
    set_yaw(ana, 20)
    expect accept(bo, offer(ana, payer: "bo")).status() == 200
    set_yaw(ana, 0)
    wait(1m)
    expect bo.get("/reports/1").int_at("summary.to_pay.0.cents") == 0
  })
}

test "a deal ends if its turbine is taken down or its payer leaves" with scenarios {
  is_taken_down = each(true, false)
  with_short_days(() => {
    (ana, bo) = ana_and_bo()
    expect accept(ana, offer(bo)).status() == 200
    ending = if is_taken_down { take_down(ana, 1) } else { delete_account(bo) }
    expect ending.status() == 204
    wait(1m)
    expect ana.get("/deals").int_at("deals.size") == 0 and next_day() == 2
  })
}

test "a payer still owes after giving up their turbines and land" with scenarios {
  with_short_days(() => {
    (ana, bo) = ana_and_bo()
    _ = agree_to_turn(ana, bo, days: 1)
    give_up_everything(bo)
    wait(1m)
    owed = cents_per_hour * hours_turned_aside(ana.get("/reports/1")).size
    expect owed > 0 and bo.get("/reports/1").int_at("summary.net_cents") == -owed
  })
}

test "a payer with no land sees their balance follow their reports" with scenarios {
  with_short_days(() => {
    (ana, bo) = ana_and_bo()
    _ = agree_to_turn(ana, bo)
    give_up_everything(bo)
    var cents = -300_000
    for played in 1..=3 {
      wait(1m)
      cents += bo.get("/reports/{played}").int_at("summary.net_cents")
      expect balance("bo") == cents
    }

    expect cents < -300_000
  })
}

// Crashes and races

// The winds that the first day may start with, and for how many days Bo pays Ana in each.
const promises: List<(Text, Int)> = [("NW", 1), ("WNW", 2), ("NNW", 365)]

fn ana_and_bo_with_deals() -> (TestClient, TestClient) {
  (ana, bo) = ana_and_bo()
  for (from, days) in promises {
    set_yaw(ana, 20, from)
    expect accept(ana, offer(bo, Terms { from, days })).int_at("first_day") == 1
  }

  (ana, bo)
}

// Works out both balances from the hours in the reports, and not from their payments.
fn expect_each_day_paid_once(ana: TestClient, bo: TestClient) {
  days_played = next_day() - 1
  expect days_played >= 1
  for owner in [ana, bo] {
    expect owner.get("/reports").int_at("reports.size") == days_played
    expect owner.get("/deals").int_at("deals.size")
      == promises.count(((_, days)) => days > days_played)
  }

  var anas_sales = 0, bos_sales = 0, owed = 0
  for played in 1..=days_played {
    (anas, bos) = (ana.get("/reports/{played}"), bo.get("/reports/{played}"))
    running = promises.filter(((_, days)) => played <= days)
    expect bos.int_at("summary.to_pay.size") == running.size
    expect bos.json_at("summary.to_pay") == anas.json_at("summary.to_receive")
    anas_sales += anas.int_at("summary.sales_cents")
    bos_sales += bos.int_at("summary.sales_cents")
    for (from, _) in running { owed += cents_per_hour * hours_turned_aside(anas, from).size }
  }

  expect owed > 0
  expect balance("ana") == anas_sales + owed - 300_000
  expect balance("bo") == bos_sales - owed - 300_000
}

test "whatever fails, each day is reported and paid exactly once" with scenarios {
  set_time_limit(120s)
  with_short_days(() => {
    (ana, bo) = ana_and_bo_with_deals()
    simulate(() => wait(2m))
    wait(2m)
    expect_each_day_paid_once(ana, bo)
  })
}

// The test above has too many faults to try them all, so this one aims at the moment that matters.
test "a crash as a day is saved neither loses nor repeats a payment" with scenarios {
  with_short_days(() => {
    (ana, bo) = ana_and_bo_with_deals()
    wait(time_left_today() - 10ms)
    simulate(only: [:crash, :power_loss], () => wait(1s))
    wait(90s)
    expect_each_day_paid_once(ana, bo)
  })
}

test "a deal that's accepted just as a day ends is paid on the day that it names" with scenarios {
  with_short_days(() => {
    (ana, bo) = ana_and_bo()
    offered = offer(bo, Terms { days: 1 })
    wait(time_left_today() - 1s)

    // A simulation resumes the day's job a few milliseconds late.
    delay = each(0ms, 999ms, 1_005ms, 1_010ms, 2s)
    first_day = simulate(only: [], () => {
      wait(delay)
      accept(ana, offered).int_at("first_day")
    })

    if delay == 0ms { expect first_day == 1 }
    if delay == 2s { expect first_day == 2 }
    wait(150s)
    for played in 1..=3 {
      expect bo.get("/reports/{played}").int_at("summary.to_pay.size")
        == if played == first_day { 1 } else { 0 }
    }
  })
}
