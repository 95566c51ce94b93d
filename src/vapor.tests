import ./handbook { Chemical }

// Takes a liquid whose constants are for millimeters of mercury and degrees Celsius.
fn at_one_atmosphere(chemical: Chemical) -> Curve {
  Curve { a: chemical.a * 10.0.ln() - 760.0.ln(), b: chemical.b * 10.0.ln(), c: chemical.c }
}

const benzene = at_one_atmosphere(:benzene)
const toluene = at_one_atmosphere(:toluene)

test "boiling points and heats of vaporization are near the measured ones" {
  expect benzene.boiling_point().is_near(80.1, 0.05)
  expect toluene.boiling_point().is_near(110.6, 0.05)

  // Treating the vapor as an ideal gas makes the heat a few percent too high.
  expect 30_720.0 < benzene.joules_per_mole(80.1) < 30_720.0 * 1.05
}

test "the dew point of benzene and toluene is the textbook's, from any guess" {
  guess = each(80.0, 95.0, 5000.0)
  dew = dew_point([benzene, toluene], [0.7136.ln(), 0.2864.ln()], guess)
  expect dew.celsius.is_near(92.11, 0.01)
  expect dew.log_moles[0].exp().is_near(0.5, 0.0001)
}

test "a trace that is too small for a float is kept" {
  dew = dew_point([benzene, toluene], [0.0, -5000.0])
  expect dew.celsius.is_near(benzene.boiling_point(), 1e-9)
  expect dew.log_moles[1].is_near(-5000.0 + 2.6.ln(), 0.01)
}

test "logarithms add as their numbers do" {
  expect log_add(2.0.ln(), 3.0.ln()).is_near(5.0.ln(), 1e-12)
  expect log_add(-F64.infinity(), 1.0) == 1.0
  expect log_sum([1000.0, 1000.0]).is_near(1000.0 + 2.0.ln(), 1e-12)
}
