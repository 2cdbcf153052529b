// A typical year of the plateau's weather, and the route that shows it to anyone.
import json { Json }
import server/http { Anyone }
import server/verbs { Verbs }
import ./weather
import ./wind { Direction, MetersPerSecond, Speed, Wind }

pub fn add_routes(edit router: http.Router<Text>) { router.read("GET /climate", show_climate) }

data ClimateView is Json { winds: List<Spell> }

// This can't read the game, so it can't give away anything that's in it.
fn show_climate(_: Anyone) -> ClimateView uses nothing { ClimateView { winds: typical_year } }

const hours_per_year = 8_760

pub type SpellHours = Int where 1 <= it <= hours_per_year

// Some hours of one wind.
pub data Spell { from: Direction, speed: Speed, hours: SpellHours = 1 }
pub Spell is Json

pub fn Spell.wind(self) -> Wind { Wind { from: @from, speed: @speed } }

// There's a row for each direction and each band of speeds that has any hours. They go clockwise
// from north, slowest first.
pub const typical_year: List<Spell> = share_out_year()

type WholeHours = Decimal(0)

fn share_out_year() -> List<Spell> {
  bands = weather.band_odds().entry_list().sorted_by(band => band.key)
  var winds = List<Wind>(), weights = List<Int>()
  for from, odds in weather.direction_odds() {
    for band in bands {
      winds.push(Wind { from, speed: middle_speed(band.key) })
      weights.push(odds * band.value)
    }
  }

  shares = WholeHours.units(hours_per_year).split_by_weights(weights) else panic("some wind blows")
  var year = List<Spell>()
  for at, wind in winds {
    hours = shares[at].units
    if hours > 0 {
      year.push(Spell { from: wind.from, speed: wind.speed, hours })
    }
  }

  year
}

// The weather's speeds are whole tenths, so the middle of band 8 is 8.45 m/s.
fn middle_speed(band: Int) -> Speed { MetersPerSecond.units(band * 100 + 45) }
