// The routes for building turbines and setting them. Anyone may see both.
import error
import json { Json }
import server/http { Anyone, Created, Reply, Request, Response, SignedIn }
import server/verbs { Verbs }
import ./access
import ./land { Meters, Plot, Spot }
import ./rotor { Setting }
import ./siting
import ./state { State, building_cost_cents, database }
import ./turbine { Turbine, TurbineNumber }
import ./wind { Direction }

pub fn add_routes(edit router: http.Router<Text>) {
  router.read("GET /turbines", list)
  router.read("GET /turbines/:number", show)
  router.write("POST /turbines", build_turbine)
  router.write("DELETE /turbines/:number", take_down)
  router.write("PUT /turbines/:number/settings", replace_table)
  router.write("PUT /turbines/:number/settings/:from", change_setting)
}

data TurbineView is Json {
  number: TurbineNumber,
  owner: Text,
  plot: Plot,
  x: Meters,
  y: Meters,
  settings: Map<Direction, Setting>,
}

fn view(state: State, number: TurbineNumber, turbine: Turbine) -> TurbineView {
  TurbineView {
    number,
    owner: state.owner(turbine.owner).name,
    plot: turbine.spot.plot(),
    x: turbine.spot.x,
    y: turbine.spot.y,
    settings: turbine.settings,
  }
}

data TurbineList is Json { turbines: List<TurbineView> }

fn list(_: Anyone, request: Request) -> TurbineList {
  database.read(request, state => {
    rows = state.turbines.all().to_list()
    TurbineList { turbines: rows.map(((number, turbine)) => view(state, number, turbine)) }
  })
}

fn show(_: Anyone, request: Request, number: TurbineNumber) -> TurbineView {
  database.read(request, state => view(state, number, error.found(state.turbines.get(number))))
}

data NewTurbine is Json { x: Meters, y: Meters }

fn build_turbine(caller: SignedIn<Text>, request: Request, site: NewTurbine) -> Response {
  database.write(request, caller, (state, tx) => {
    spot = Spot { x: site.x, y: site.y }
    access.require_plot(state, tx.user_id, spot.plot())
    standing = state.turbines_on(spot.plot()).map(turbine => turbine.spot)
    siting.require_buildable(spot, standing)

    turbine = Turbine { owner: tx.user_id, spot }
    state.turbines_built += 1
    state.turbines.insert(state.turbines_built, turbine)
    state.add_to_balance(tx.user_id, -building_cost_cents)
    Created(view(state, state.turbines_built, turbine)).respond()
  })
}

fn take_down(caller: SignedIn<Text>, request: Request, number: TurbineNumber) -> Response {
  database.write(request, caller, (state, tx) => {
    _ = access.own_turbine(state, tx.user_id, number)
    state.remove_turbine(number)
    http.empty(204)
  })
}

data NewTable is Json { settings: Map<Direction, Setting> }

fn replace_table(
  caller: SignedIn<Text>,
  request: Request,
  number: TurbineNumber,
  new: NewTable,
) -> Response {
  database.write(request, caller, (state, tx) => {
    var turbine = access.own_turbine(state, tx.user_id, number)
    turbine.settings = new.settings
    state.turbines.put(number, turbine)
    http.json_of(200, view(state, number, turbine))
  })
}

fn change_setting(
  caller: SignedIn<Text>,
  request: Request,
  number: TurbineNumber,
  from: Direction,
  setting: Setting,
) -> Response {
  database.write(request, caller, (state, tx) => {
    var turbine = access.own_turbine(state, tx.user_id, number)
    turbine.settings[from] = setting
    state.turbines.put(number, turbine)
    http.json_of(200, view(state, number, turbine))
  })
}
