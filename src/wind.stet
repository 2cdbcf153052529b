// The wind, and where things stand in it.
import json { Json }
import ./land { Spot }

// Fractions are whole numbers of ten-thousandths, so a day comes out the same on every machine.
pub const whole = 10_000

pub type Fraction = Int where 0 <= it <= whole
pub type SignedFraction = Int where -whole <= it <= whole

// Where a wind comes from. The columns are a unit vector that points into that wind.
pub table Direction | east: SignedFraction | north: SignedFraction {
  n                 | 0                    | 10_000
  nne               | 3_827                | 9_239
  ne                | 7_071                | 7_071
  ene               | 9_239                | 3_827
  e                 | 10_000               | 0
  ese               | 9_239                | -3_827
  se                | 7_071                | -7_071
  sse               | 3_827                | -9_239
  s                 | 0                    | -10_000
  ssw               | -3_827               | -9_239
  sw                | -7_071               | -7_071
  wsw               | -9_239               | -3_827
  w                 | -10_000              | 0
  wnw               | -9_239               | 3_827
  nw                | -7_071               | 7_071
  nnw               | -3_827               | 9_239
}

pub Direction is Shown {
  fn text(self) -> Text { @name.upper_ascii() }
}

pub Direction is FromText {
  misfit = "must be one of the 16 compass points, such as NW or SSE"
  fn read(text: Str) -> Direction? { Direction.all.first_where(point => point.text() == text) }
}

// How far this wind has come when it reaches the spot, in ten-thousandths of a meter. Of two
// spots, the one with the lower depth is upwind.
pub fn Direction.depth(self, spot: Spot) -> Int { -(spot.x * @east + spot.y * @north) }

// How far to the right the spot is, looking downwind, in the same unit.
pub fn Direction.offset(self, spot: Spot) -> Int { spot.y * @east - spot.x * @north }

pub type MetersPerSecond = Decimal(2)
pub type Speed = MetersPerSecond where 0 <= it <= 40

// One hour's wind, as it blows where no turbine has slowed it.
pub data Wind { from: Direction, speed: Speed }
pub Wind is Json
