// Gathers a day's turbines and payments into each owner's report.
part of day

// The parts of one owner's report, as they're gathered.
data Gathered {
  turbines: List<TurbineDay> = [],
  shaded: Map<Text, Int> = Map(),
  to_receive: List<Payment> = [],
  to_pay: List<Payment> = [],
}

spec fn turbines_of(by_owner: Map<Text, Gathered>, owner: Str) -> [TurbineDay] {
  if by_owner.get(owner) is some(parts) { parts.turbines } else { [] }
}

spec fn paid_by(by_owner: Map<Text, Gathered>, owner: Str) -> [Payment] {
  if by_owner.get(owner) is some(parts) { parts.to_pay } else { [] }
}

spec fn paid_to(by_owner: Map<Text, Gathered>, owner: Str) -> [Payment] {
  if by_owner.get(owner) is some(parts) { parts.to_receive } else { [] }
}

spec fn Gathered.gain_cents(self) -> Int {
  @to_receive.sum(each => each.cents) - @to_pay.sum(each => each.cents)
}

spec fn loss_caused(by_owner: Map<Text, Gathered>, owner: Str, victim_name: Str) -> Int {
  if by_owner.get(owner) is some(parts) { parts.shaded.get(victim_name) else 0 } else { 0 }
}

// Gives each turbine's day to its owner, and notes whose turbines shaded it.
fn gather(take turbines: List<TurbineDay>, layout: Layout) -> Map<Text, Gathered> {
  proved require every played in turbines {
    every share in played.shaded_by { layout.names_owner(share) }
  }

  claim if layout.has_unique_names() {
    every a, a_name in layout.names {
      every b, b_name in layout.names {
        loss_caused(result, a, b_name) == turbines_of(result, b).sum(each => each.blamed_on(a_name))
      }
    }
  }

  claim every owner: Text {
    turbines_of(result, owner) == (old turbines).filter(played => layout.owns(owner, played.number))
  }

  claim every _, parts in result { parts.to_pay.is_empty() and parts.to_receive.is_empty() }

  var by_owner = Map<Text, Gathered>()
  for done, played in take turbines {
    invariant every id: Text {
      paid_by(by_owner, id).is_empty() and paid_to(by_owner, id).is_empty()
    }

    invariant every id: Text {
      turbines_of(by_owner, id)
        == (old turbines)[..done].filter(each => layout.owns(id, each.number))
    }

    invariant if layout.has_unique_names() {
      every a, a_name in layout.names {
        every b, b_name in layout.names {
          loss_caused(by_owner, a, b_name)
            == turbines_of(by_owner, b).sum(each => each.blamed_on(a_name))
        }
      }
    }

    owner = layout.owner_of(played.number)
    note_shade(edit by_owner, played, layout.name_of(owner), layout)
    by_owner.get_or_insert(owner, Gathered {}).turbines.push(played)
  }

  by_owner
}

// Adds a turbine's loss to what each of those who shaded it has cost its owner.
fn note_shade(
  edit by_owner: Map<Text, Gathered>,
  played: TurbineDay,
  victim_name: Str,
  layout: Layout,
) {
  proved require every share in played.shaded_by { layout.names_owner(share) }
  claim every id: Text { turbines_of(by_owner, id) == turbines_of(old by_owner, id) }
  claim every id: Text {
    paid_by(by_owner, id) == paid_by(old by_owner, id)
      and paid_to(by_owner, id) == paid_to(old by_owner, id)
  }

  claim if layout.has_unique_names() {
    every id, name in layout.names {
      every other: Text {
        loss_caused(by_owner, id, other) - loss_caused(old by_owner, id, other)
          == if other == victim_name { played.blamed_on(name) } else { 0 }
      }
    }
  }

  for at, share in played.shaded_by {
    invariant every id: Text { turbines_of(by_owner, id) == turbines_of(old by_owner, id) }
    invariant every id: Text {
      paid_by(by_owner, id) == paid_by(old by_owner, id)
        and paid_to(by_owner, id) == paid_to(old by_owner, id)
    }

    invariant if layout.has_unique_names() {
      every id, name in layout.names {
        every other: Text {
          loss_caused(by_owner, id, other) - loss_caused(old by_owner, id, other)
            == if other == victim_name {
              played.shaded_by[..at].sum(each => if each.owner == name { each.wh } else { 0 })
            } else {
              0
            }
        }
      }
    }

    edit shader = by_owner.get_or_insert(layout.owner_of(share.turbine), Gathered {})
    shader.shaded.get_or_insert(victim_name, 0) += share.wh
  }
}

// Works out what a deal pays, and gives the same payment to both of its parties.
fn settle(
  edit by_owner: Map<Text, Gathered>,
  id: Str,
  deal: Deal,
  weather: [Wind],
  layout: Layout,
) {
  claim by_owner.values().sum(parts => parts.gain_cents())
    == (old by_owner).values().sum(parts => parts.gain_cents())
  claim paid_by(by_owner, deal.payer).last() is some(added)
    and layout.settles(added, id, deal, weather, turbines_of(old by_owner, deal.payee))
    and every owner: Text {
      paid_by(by_owner, owner)
          == paid_by(old by_owner, owner) + (if owner == deal.payer { [added] } else { [] })
        and paid_to(by_owner, owner)
          == paid_to(old by_owner, owner) + (if owner == deal.payee { [added] } else { [] })
    }

  claim every owner: Text {
    turbines_of(by_owner, owner) == turbines_of(old by_owner, owner)
  }

  claim every owner: Text {
    every name: Text {
      loss_caused(by_owner, owner, name) == loss_caused(old by_owner, owner, name)
    }
  }

  edit payee = by_owner.get(deal.payee) else panic("a deal ends with its turbine")
  promised = payee.turbines.first_where(played => played.number == deal.terms.turbine)
    else panic("a deal ends with its turbine")
  payment = Payment(
    id,
    layout.name_of(deal.payer),
    layout.name_of(deal.payee),
    deal.terms,
    weather,
    promised,
  )
  payee.to_receive.push(payment)
  by_owner.get_or_insert(deal.payer, Gathered {}).to_pay.push(payment)
}

fn write_reports(
  day: Int,
  weather: [Wind],
  take by_owner: Map<Text, Gathered>,
) -> Map<Text, Report> {
  claim every owner, _ in old by_owner { result.has(owner) }
  claim every owner, each in result {
    (old by_owner).get(owner) is some(parts)
      and each.turbines == parts.turbines
      and each.summary.to_pay == parts.to_pay
      and each.summary.to_receive == parts.to_receive
      and every name: Text {
        wh_under(each.summary.shaded, name) == (parts.shaded.get(name) else 0)
      }
  }

  claim every _, each in result {
    each.summary.day == day and each.weather == weather and each.summary.adds_up(each.turbines)
  }

  claim every _, each in result {
    every name: Text {
      wh_under(each.summary.shaded_by, name) == each.turbines.sum(played => played.blamed_on(name))
    }
  }

  claim every _, each in result { each.summary.is_balanced() }
  claim result.values().sum(each => each.summary.net_cents - each.summary.sales_cents)
    == (old by_owner).values().sum(parts => parts.gain_cents())

  var reports = Map<Text, Report>()
  spec entries = by_owner.entry_list()
  spec var done = 0
  for owner, parts in take by_owner {
    invariant done == reports.size and done <= entries.size
    invariant reports.keys() == entries[..done].map(entry => entry.key)
    invariant reports.values().sum(each => each.summary.net_cents - each.summary.sales_cents)
      == entries[..done].sum(entry => entry.value.gain_cents())

    spec done += 1
    summary = Summary(day, parts.turbines, parts.shaded, parts.to_receive, parts.to_pay)
    reports[owner] = Report { summary, weather, turbines: parts.turbines }
  }

  reports
}
