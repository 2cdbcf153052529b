// Who may do what. Handlers don't test the caller themselves.
import error
import server/http { SignedIn }
import server/private_rows { Private }
import ./deal { Deal }
import ./land { Plot }
import ./report { Report }
import ./state { State }
import ./turbine { Turbine, TurbineNumber }

pub fn require_plot(state: State, member: Str, plot: Plot) {
  claim succeeds == (state.plots.row(plot) is some(owner) and owner == member)

  if state.plots.get(plot) is some(owner) and owner == member { return }
  fail error.forbidden("That isn't your plot.", code: "not_your_plot")
}

pub fn own_turbine(state: State, member: Str, number: TurbineNumber) -> Turbine {
  claim if succeeds { result.owner == member }

  turbine = error.found(state.turbines.get(number))
  require_turbine(turbine, member)
  turbine
}

pub fn require_turbine(turbine: Turbine, member: Str) {
  if turbine.owner != member {
    fail error.forbidden("That isn't your turbine.", code: "not_your_turbine")
  }
}

// Returns none if the report is someone else's.
pub fn read_report(caller: SignedIn<Text>, stored: Private<Report>) -> Report? {
  claim (result is not none) == (stored.owner == caller.id)

  stored.read(private_rows.read_as(caller.id))
}

// Other people's deals get 404, as if they didn't exist.
pub fn own_deal(state: State, member: Str, id: Str) -> Deal {
  claim if succeeds { result.payer == member or result.payee == member }

  deal = error.found(state.deals.get(id))
  if not deal.has_party(member) { fail error.not_found() }
  deal
}

pub fn require_party(deal: Deal, member: Str) {
  if not deal.has_party(member) {
    fail error.forbidden(
      "Only a turbine's owner may ask someone else to pay.",
      code: "not_your_turbine",
    )
  }
}

pub fn require_recipient(deal: Deal, member: Str) {
  if deal.offered_to() != member {
    fail error.forbidden("That's your own offer.", code: "own_offer")
  }
}
