// The routes for claiming land and giving it up.
import error
import json { Json }
import server/http { Created, Reply, Request, Response, SignedIn }
import server/verbs { Verbs }
import ./access
import ./land { Plot }
import ./siting
import ./state { Owner, database }

pub fn add_routes(edit router: http.Router<Text>) {
  router.write("POST /plots", claim_plot)
  router.write("DELETE /plots/:plot", give_up_plot)
}

data PlotClaim is Json { plot: Plot }

fn claim_plot(caller: SignedIn<Text>, request: Request, wanted: PlotClaim) -> Response {
  database.write(request, caller, (state, tx) => {
    siting.require_claimable(state.plots, wanted.plot, state.plot_count(tx.user_id))
    if not state.owners.has(tx.user_id) {
      member = tx.members.get(tx.user_id) else panic("the caller is a member")

      // An older version may have let them join before their name's last owner was removed.
      if state.is_name_taken(tx, member.name) {
        fail error.conflict("Your name's last owner is still leaving the plateau.", code: "taken")
      }

      state.owners.insert(tx.user_id, Owner { name: member.name })
    }

    state.plots.insert(wanted.plot, tx.user_id)
    Created(wanted).respond()
  })
}

fn give_up_plot(caller: SignedIn<Text>, request: Request, plot: Plot) -> Response {
  database.write(request, caller, (state, tx) => {
    access.require_plot(state, tx.user_id, plot)
    if not state.turbines_on(plot).is_empty() {
      fail error.conflict("Take down that plot's turbines first.", code: "plot_in_use")
    }

    state.plots.remove(plot)
    if state.plot_count(tx.user_id) == 0 and state.offer_count(tx.user_id) > 0 {
      fail error.conflict("Withdraw your offers, or keep a plot.", code: "has_open_offers")
    }

    http.empty(204)
  })
}
