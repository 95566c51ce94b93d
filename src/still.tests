import ./samples { Experiment, MadeUp }
import ./vapor { Curve }

test "a simple distillation follows Rayleigh's equation" {
  // The first liquid is always 2.5 times as volatile as the second.
  var setup = Setup { ..samples.benzene_toluene(), stages: 0 }
  heavy = setup.liquids[1].curve
  setup.liquids[0].curve = Curve { ..heavy, a: heavy.a + 2.5.ln() }
  for sample in run(setup) {
    light_left = F64(sample.left[0]) / F64(setup.liquids[0].volume)
    heavy_left = F64(sample.left[1]) / F64(setup.liquids[1].volume)
    expect light_left.is_near(heavy_left.pow(2.5), 1e-4)
  }
}

test "a pure liquid holds its boiling point, and takes its heat of vaporization" {
  var setup = Setup { ..samples.benzene_toluene(), leave_percent: 50 }
  setup.liquids.truncate(1)
  taken = run(setup, 2)
  expect taken.all(sample => sample.thermometer == 80_100 and sample.pot_temperature == 80_100)

  // 20 milliliters are 0.2243 moles, and five times that is boiled, at 31.96 kilojoules a mole.
  last = taken[taken.size - 1]
  expect last.left == [20 * units.milliliter]
  expect last.time.float_seconds().is_near(0.2243 * 5.0 * 31_960.0 / 50.0, 0.5)
}

test "a heater that would take too long is refused" {
  expect run(Setup { ..samples.benzene_toluene(), watts: 1e-12 }, 2) fails Endless {}
}

test "any mixture settles, and stays between its boiling points" (experiment: Experiment) {
  setup = experiment.setup()
  taken = run(setup, 2)
  coolest = experiment.mixture.map(liquid => liquid.boils_at).min() else panic("there's one")
  hottest = experiment.mixture.map(liquid => liquid.boils_at).max() else panic("there's one")
  for at, sample in taken {
    expect coolest * 1000 <= sample.thermometer <= sample.pot_temperature <= hottest * 1000
    expect sample.drop_shares().sum().is_near(1.0, 1e-9)
    if at > 0 { expect sample.time >= taken[at - 1].time }
  }

  share_left = F64(taken[taken.size - 1].left.sum()) / F64(taken[0].left.sum())
  expect share_left.is_near(0.05, 1e-5)
}

test "a mixture settles even if the solver's errors have to grow on the way" {
  mixture: samples.Mixture = [
    MadeUp { boils_at: 13, size: :plenty, is_bulky: false, is_steep: false },
    MadeUp { boils_at: -17, size: :lots, is_bulky: false, is_steep: true },
    MadeUp { boils_at: 76, size: :trace, is_bulky: false, is_steep: true },
  ]
  expect run(Experiment { mixture, stages: 27, reflux: :little }.setup(), 2).size == 191
}

test "boiling points that are far apart settle in a tall column with little returned" {
  set_time_limit(120s)
  source = """
    \{"stages": 40, "watts": 50, "returned_percent": 0.567, "leave_percent": 60,
    "antoine_units": "mmhg_celsius", "liquids": [
      \{"name": "a", "milliliters": 69.56, "grams_per_milliliter": 1.29, "grams_per_mole": 78.07,
        "antoine": \{"a": 8.0403, "b": 4188.32, "c": 199.13}},
      \{"name": "b", "milliliters": 93.1, "grams_per_milliliter": 0.912, "grams_per_mole": 35.93,
        "antoine": \{"a": 7.4693, "b": 2447.07, "c": 187.95}},
      \{"name": "c", "milliliters": 86.56, "grams_per_milliliter": 1.489, "grams_per_mole": 180.56,
        "antoine": \{"a": 7.1255, "b": 606.07, "c": 187.79}},
      \{"name": "d", "milliliters": 7.34, "grams_per_milliliter": 1.144, "grams_per_mole": 78.84,
        "antoine": \{"a": 7.272, "b": 3595.98, "c": 177.12}}]}
    """
  expect run(setup.read(source)).size == 4001
}

test "a liquid that has boiled away is in no stage" {
  setup = Setup { ..samples.three_alkanes(), returned_percent: 99.0 }
  taken = run(setup, 2)
  last = taken[taken.size - 1]
  expect last.left[0] == 0
  stages = levels(setup, last)
  expect stages.size == 6
  expect stages.all(level => level.shares[0] == 0.0 and level.shares[2] > 0.999)
}

// Plateaus are chosen on the unrounded curve, where even a very small kink can pass for a pause.
fn expect_same_curve_at_any_size(experiment: Experiment) {
  var tiny = experiment.setup(), large = experiment.setup()
  for at in 0..tiny.liquids.size {
    tiny.liquids[at].volume = (at + 1) * units.microliter
    large.liquids[at].volume = (at + 1) * 1000 * units.milliliter
  }

  expected = run(large, 2)
  for at, sample in run(tiny, 2) {
    expect sample.on_curve.celsius == expected[at].on_curve.celsius
  }
}

test "the thermometer's curve is the same for microliters as for liters" (experiment: Experiment) {
  expect_same_curve_at_any_size(experiment)
}

test "the curve is the same at any size even where a sharp rise magnifies the solver's noise" {
  light = MadeUp { boils_at: 0, size: :trace, is_bulky: false, is_steep: false }
  mixture: samples.Mixture = [light, light, MadeUp { ..light, boils_at: 236, is_bulky: true }]
  expect_same_curve_at_any_size(Experiment { mixture, stages: 11, reflux: :nearly_all })
}

type Volatility = Int where 8 <= it <= 20

test "a liquid stays in the drops until it's far too little to move the thermometer" (
  size: samples.Portion,
  volatility: Volatility,
) {
  // The light liquid fades gradually, so its last share shows how much was ignored after that.
  var setup = Setup { ..samples.benzene_toluene(), stages: 0, leave_percent: 1 }
  heavy = setup.liquids[1].curve
  setup.liquids[0].curve = Curve { ..heavy, a: heavy.a + F64(volatility).ln() }
  for edit liquid in setup.liquids { liquid.volume = size.microliters * units.microliter }
  shares = run(setup, 10).map(sample => sample.drop_shares()[0])
  expect shares.any(share => 0.0 < share < 1e-10)
}
