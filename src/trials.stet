// The route for asking what other settings would be worth, and to whom, before bargaining.
import json { Json }
import server/http { Request, SignedIn }
import server/verbs { Verbs }
import ./day
import ./rotor { Setting }
import ./state { database }
import ./turbine { TurbineNumber }
import ./wind { Wind }

pub fn add_routes(edit router: http.Router<Text>) {
  // allow(mass-assignment): the sender chooses the whole wind, and a trial saves nothing.
  router.read("POST /trials", try_settings)
}

data TrialChange is Json { turbine: TurbineNumber, setting: Setting }
data Trial is Json { wind: Wind, changes: List<TrialChange> }

// `gain_cents` is the change in that owner's sales.
data TrialEffect is Json { owner: Text, before_wh: Int, after_wh: Int, gain_cents: Int }

// `effects` has each owner whose output would change, with the one who gains most first.
data TrialResult is Json { gain_cents: Int, effects: List<TrialEffect> }

// Plays one hour with the tables as they are, and again with the changes. It saves nothing, so the
// changes may be to anyone's turbines.
fn try_settings(_: SignedIn<Text>, request: Request, trial: Trial) -> TrialResult {
  database.read(request, state => {
    var layout = state.layout()
    before = day.play(state.day, [trial.wind], layout)
    for change in trial.changes {
      layout.change_setting(change.turbine, trial.wind.from, change.setting)
    }

    after = day.play(state.day, [trial.wind], layout)
    effects = before.filter_map((owner, was) => {
      now = after.get(owner) else panic("the same owners have turbines")
      if now.summary.output_wh == was.summary.output_wh { return none }
      TrialEffect {
        owner: layout.name_of(owner),
        before_wh: was.summary.output_wh,
        after_wh: now.summary.output_wh,
        gain_cents: now.summary.sales_cents - was.summary.sales_cents,
      }
    })

    TrialResult {
      gain_cents: effects.sum(effect => effect.gain_cents),
      effects: effects.sorted_by(effect => -effect.gain_cents),
    }
  })
}
