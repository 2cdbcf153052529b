// A picture of the plateau in one wind, with each turbine's wake.
import markup
import server/http { Anyone, Request, Response }
import server/verbs { Verbs }
import ./flow { Flow }
import ./land { Plot, plot_meters, plots_per_side }
import ./rotor
import ./state { State, database }
import ./wind { Direction, Speed, Wind, whole }

// One unit of the picture is a meter, and its y runs south from the plateau's north edge.
const side_meters = plots_per_side * plot_meters
const wake_drawn_meters = 2_400

pub fn add_routes(edit router: http.Router<Text>) { router.read("GET /map.svg", show_map) }

// What's left out is taken from the forecast.
data ChosenWind is http.Query { from: Direction? = none, speed: Speed? = none }

fn show_map(_: Anyone, request: Request, chosen: ChosenWind) -> Response {
  svg = database.read(request, state => {
    wind = Wind {
      from: chosen.from else state.forecast.from,
      speed: chosen.speed else state.forecast.speed,
    }

    draw(state, wind)
  })

  http.bytes(200, "image/svg+xml", svg.xml().into_bytes())
}

fn draw(state: State, wind: Wind) -> Html {
  shown = land.all_plots().filter(plot => plot.is_open(state.plots.size()) or state.plots.has(plot))
  margin = shown.map(plots_from_edge).min() else panic("the middle is always open")
  (corner, size) = (margin * plot_meters, side_meters - 2 * margin * plot_meters)
  heading = size / 16
  flows = flow.blow(wind, state.layout().placed(wind.from))

  """
    <svg xmlns="http://www.w3.org/2000/svg" viewBox="{corner} {corner - heading} {size} {size + heading}" font-family="sans-serif">
    <linearGradient id="fade"><stop stop-color="#17467a"/><stop offset="0.3" stop-color="#17467a" stop-opacity="0.4"/><stop offset="1" stop-color="#17467a" stop-opacity="0"/></linearGradient>
    <rect x="{corner}" y="{corner}" width="{size}" height="{size}" fill="#d9cdb0"/>
    {shown.map(plot => draw_plot(state, plot))}
    <svg x="{corner}" y="{corner}" width="{size}" height="{size}" viewBox="{corner} {corner} {size} {size}">{flows.map(air => draw_wake(wind, air))}</svg>
    {flows.map(air => draw_turbine(wind, air))}
    <rect x="{corner}" y="{corner - heading}" width="{size}" height="{heading}" fill="#33291d"/>
    <text x="{corner + heading / 3}" y="{corner - heading / 3}" font-size="{heading * 2 / 5}" fill="#f6efdc">Páramo de Valdecierzo, day {state.day}: wind from {wind.from} at {wind.speed} m/s</text>
    </svg>
    """
}

fn plots_from_edge(plot: Plot) -> Int {
  min(min(plot.column, plot.row), plots_per_side - 1 - max(plot.column, plot.row))
}

fn draw_plot(state: State, plot: Plot) -> Html {
  (x, y) = (plot.column * plot_meters, side_meters - (plot.row + 1) * plot_meters)
  name = state.plots.get(plot).map(id => state.owner(id).name)
  fill = if name is some(owner) { "hsl({hue_for(owner)}, 55%, 82%)" } else { "#efe6cd" }
  label = if name is some(owner) { "{plot} {owner.first_bytes(16)}" } else { "{plot}" }

  """
    <rect x="{x}" y="{y}" width="{plot_meters}" height="{plot_meters}" fill="{fill}" stroke="#9b8a68" stroke-width="5"/>
    <text x="{x + 20}" y="{y + 70}" font-size="60" fill="#5c4e36">{label}</text>
    """
}

// An owner keeps their color whoever else comes and goes.
fn hue_for(name: Str) -> Int {
  var hue = 0
  for byte in name.bytes { hue = (hue * 31 + Int(byte) * 137) % 360 }
  hue
}

// A transform to the turbine's own frame, where x runs downwind and y is to the right of that.
fn frame(wind: Wind, air: Flow) -> Text {
  degrees = F64(Int(wind.from)) * 22.5 + 90.0
  "translate({air.turbine.spot.x} {side_meters - air.turbine.spot.y}) rotate({degrees})"
}

fn draw_wake(wind: Wind, air: Flow) -> Html {
  var left = List<Text>(), right = List<Text>()
  for behind in 0..=wake_drawn_meters by 200 {
    (center, radius) = (air.wake.drift(behind), flow.wake_width(behind) / 2)
    left.push("{behind},{center - radius}")
    right.push("{behind},{center + radius}")
  }

  outline = (left + right.reversed()).join(" ")
  opacity = F64(air.wake.strength) / F64(whole)
  """
    <polygon transform="{frame(wind, air)}" points="{outline}" fill="url(#fade)" fill-opacity="{opacity}"/>
    """
}

// A hub is white in clean air and redder the more it's shaded, or gray if the rotor stands still.
fn draw_turbine(wind: Wind, air: Flow) -> Html {
  wanted = air.turbine.wanted
  yaw = rotor.setting_used(wanted, wind, air.speed)?.yaw else 0
  (made, unshaded) =
    (rotor.output_wh(wanted, wind, air.speed), rotor.output_wh(wanted, wind, wind.speed))
  fill = if made == 0 { "#888" } else { "hsl(5, 85%, {35 + 65 * made / unshaded}%)" }
  radius = rotor.rotor_meters / 2

  // A rotor pushes its wake to the side that its upwind face is turned toward.
  """
    <g transform="{frame(wind, air)} rotate({-yaw})" stroke="#222">
    <title>Turbine {air.turbine.number}: {made / 1_000} kW at {air.speed} m/s</title>
    <line y1="{-radius}" y2="{radius}" stroke-width="14" stroke-linecap="round"/>
    <circle r="24" fill="{fill}" stroke-width="7"/>
    </g>
    <text x="{air.turbine.spot.x}" y="{side_meters - air.turbine.spot.y + 112}" font-size="52" text-anchor="middle">{air.turbine.number}</text>
    """
}
