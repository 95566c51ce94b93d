// How readily liquids evaporate, by Antoine's equation and Raoult's law.
//
// A good column leaves traces that are too small for a float, and those traces decide what the
// stages below hold. So the shares of a mixture are kept as natural logarithms.

pub const kelvin_at_zero_celsius = 273.15
const gas_constant = 8.314462618  // in joules per mole per kelvin

// Antoine's equation at the room's pressure, for a temperature in degrees Celsius:
// ln(vapor pressure / room pressure) = a - b / (celsius + c).
pub data Curve { a: F64, b: F64, c: F64 }

// The failure of a search whose numbers wouldn't converge.
pub data Unsettled {}

// The logarithm of a liquid's share of the vapor, divided by its share of the liquid.
pub fn Curve.log_volatility(self, celsius: F64) -> F64 { @a - @b / (celsius + @c) }

// How much `log_volatility` gains with each degree.
fn Curve.slope(self, celsius: F64) -> F64 { @b / (celsius + @c).powi(2) }

pub fn Curve.boiling_point(self) -> F64 { @b / @a - @c }

// The heat of vaporization, by the Clausius-Clapeyron equation.
pub fn Curve.joules_per_mole(self, celsius: F64) -> F64 {
  gas_constant * (celsius + kelvin_at_zero_celsius).powi(2) * @slope(celsius)
}

// The logarithm of the sum of two numbers, given their logarithms.
pub fn log_add(first: F64, second: F64) -> F64 {
  max(first, second) + (-(first - second).abs()).exp().log1p()
}

// The logarithm of the sum of some numbers, given their logarithms.
pub fn log_sum(logs: [F64]) -> F64 {
  largest = logs.max() else panic("a mixture has at least one liquid")
  largest + logs.sum(log => (log - largest).exp()).ln()
}

// Turns the logarithms of amounts into the logarithms of shares that add up to one.
pub fn log_shares(take logs: List<F64>) -> List<F64> {
  total = log_sum(logs)
  for edit log in logs { log -= total }
  logs
}

// The liquid that is in equilibrium with a vapor.
pub data Dew { celsius: F64, log_moles: List<F64> }

const max_dew_rounds = 200
const dew_tolerance = 1e-8

// Finds where a vapor starts to condense, given the logarithms of its mole shares. A `guess` close
// to the answer saves time.
pub fn dew_point(curves: [Curve], log_vapor: [F64], guess: F64? = none) -> Dew {
  require curves.size == log_vapor.size

  // No mixture condenses below its lowest boiling point. The function to solve is convex and
  // falling from there on, so Newton's method converges if it's kept in that range.
  coolest = curves.map(curve => curve.boiling_point()).min() else panic("there is a liquid")
  var celsius = guess else coolest
  for _ in 0..max_dew_rounds {
    logs = condensate(curves, log_vapor, celsius)
    excess = log_sum(logs)
    var slope = 0.0
    for at, curve in curves { slope += (logs[at] - excess).exp() * curve.slope(celsius) }
    celsius = max(celsius + excess / slope, coolest)
    if excess.abs() < dew_tolerance {
      return Dew { celsius, log_moles: log_shares(condensate(curves, log_vapor, celsius)) }
    }
  }

  fail Unsettled {}
}

// The logarithms of the liquid's mole shares by Raoult's law. They add up to one at the dew point.
fn condensate(curves: [Curve], log_vapor: [F64], celsius: F64) -> List<F64> {
  List.filled_by(curves.size, at => log_vapor[at] - curves[at].log_volatility(celsius))
}
