// Proves what the owners' net gains have to do with each other. None of this runs.
part of appraisal

// The `net_gain_cents` that's shown under this name, or 0 if it isn't listed.
spec fn net_gain_under(listed: [Effect], name: Str) -> Int {
  listed.first_where(effect => effect.owner == name)?.net_gain_cents else 0
}

// What the member's plan changes that owner's net by.
spec fn Prospect.net_gain_of(self, owner: Str, member: Str, winds: [Spell]) -> Int {
  total_net(winds, @side_after(member), owner) - total_net(winds, @side_before(), owner)
}

proof fn net_gain_is_shown(listed: [Effect], member: Str, winds: [Spell], prospect: Prospect) {
  require prospect.has_effects(listed, member, winds) and prospect.layout_after.has_unique_names()
  claim every id, name in prospect.layout_after.names {
    net_gain_under(listed, name) == prospect.net_gain_of(id, member, winds)
  }
}

// `appraise` claims `has_effects`, so these are the effects of two plans, of which the second also
// proposes `terms` for a neighbor's turbine. That moves its cents from the member's figure to the
// neighbor's, and changes nobody else's.
pub proof fn proposal_moves_its_cents(
  first_effects: [Effect],
  second_effects: [Effect],
  member: Str,
  winds: [Spell],
  first: Prospect,
  second: Prospect,
  terms: Terms,
  at: Size,
  neighbor: Str,
) {
  require first.has_effects(first_effects, member, winds)
  require second.has_effects(second_effects, member, winds)
  require identical(second, Prospect { ..first, proposed: second.proposed })
  require at <= first.proposed.size
    and second.proposed == first.proposed[..at] + [terms] + first.proposed[at..]
  require first.layout_after.owns(neighbor, terms.turbine) and neighbor != member
  require first.layout_after.has_unique_names()

  spec cents = cents_due(winds, first.layout_after, terms)
  claim every id, name in first.layout_after.names {
    net_gain_under(second_effects, name) - net_gain_under(first_effects, name)
      == if id == neighbor { cents } else if id == member { -cents } else { 0 }
  }

  net_gain_is_shown(first_effects, member, winds, first)
  net_gain_is_shown(second_effects, member, winds, second)
}
