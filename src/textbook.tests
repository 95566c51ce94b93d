// Checks the simulation against the textbook's method, worked from the handbook's own constants. It
// uses none of the program's arithmetic: no logarithms of shares, no Newton steps, and moles in
// place of volumes.
import ./samples { Experiment }
import ./setup { Setup }
import ./still

data Chemical { a: F64, b: F64, c: F64, milliliters_per_mole: F64 }

const benzene = Chemical { a: 6.90565, b: 1211.033, c: 220.79, milliliters_per_mole: 78.11 / 0.876 }
const toluene = Chemical { a: 6.95464, b: 1344.8, c: 219.482, milliliters_per_mole: 92.14 / 0.867 }

fn Chemical.atmospheres(self, celsius: F64) -> F64 { 10.0.pow(@a - @b / (celsius + @c)) / 760.0 }

fn Chemical.joules_per_mole(self, celsius: F64) -> F64 {
  gain = (@atmospheres(celsius + 0.01) / @atmospheres(celsius - 0.01)).ln() / 0.02
  8.3145 * (celsius + 273.15).powi(2) * gain
}

fn bisect(low: F64, high: F64, is_too_high: fn(F64) -> Bool) -> F64 {
  var below = low, above = high
  for _ in 0..26 {
    middle = (below + above) / 2.0
    if is_too_high(middle) { above = middle } else { below = middle }
  }

  (below + above) / 2.0
}

// Here a composition is benzene's mole fraction.
fn dew_point(vapor: F64) -> F64 {
  bisect(80.0, 111.0, celsius => {
    vapor / benzene.atmospheres(celsius) + (1.0 - vapor) / toluene.atmospheres(celsius) < 1.0
  })
}

// McCabe and Thiele's steps, from the drop down to the vapor over the pot.
fn vapor_over_pot(drop: F64, stages: Int, returned: F64) -> F64 {
  var vapor = drop
  for _ in 0..stages {
    vapor = returned * liquid_under(vapor) + (1.0 - returned) * drop
  }

  vapor
}

fn liquid_under(vapor: F64) -> F64 { vapor / benzene.atmospheres(dew_point(vapor)) }

data Rates { drop: F64, seconds_per_mole: F64 }

fn rates(pot: F64, stages: Int, returned: F64) -> Rates {
  drop = bisect(0.0, 1.0, trial => liquid_under(vapor_over_pot(trial, stages, returned)) > pot)
  vapor = vapor_over_pot(drop, stages, returned)
  celsius = dew_point(vapor)
  heat = vapor * benzene.joules_per_mole(celsius) + (1.0 - vapor) * toluene.joules_per_mole(celsius)
  Rates { drop, seconds_per_mole: heat / (1.0 - returned) / 50.0 }
}

fn moles_per_milliliter(drop: F64) -> F64 {
  1.0 / (drop * benzene.milliliters_per_mole + (1.0 - drop) * toluene.milliliters_per_mole)
}

test "a run of benzene and toluene agrees with the textbook's method" {
  set_time_limit(120s)
  (stages, returned) = each((0, 0.0), (2, 0.5), (8, 0.8))
  setup = Setup { ..samples.benzene_toluene(), stages, returned_percent: returned * 100.0 }
  taken = still.run(setup)

  // The midpoint rule, half a milliliter at a time.
  var light = 40.0 / benzene.milliliters_per_mole, heavy = 60.0 / toluene.milliliters_per_mole
  var seconds = 0.0
  for half_milliliters in 0..=190 {
    now = rates(light / (light + heavy), stages, returned)
    sample = taken[half_milliliters * 50]
    benzene_by_volume = now.drop * benzene.milliliters_per_mole * moles_per_milliliter(now.drop)
    expect (F64(sample.thermometer) / 1000.0).is_near(dew_point(now.drop), 0.05)
    expect sample.drop_shares()[0].is_near(benzene_by_volume, 0.001)
    expect (F64(sample.left[0]) / 1e9).is_near(light * benzene.milliliters_per_mole, 0.01)
    expect sample.time.float_seconds().is_near(seconds, 0.5)

    half = 0.25 * moles_per_milliliter(now.drop)
    middle = rates((light - half * now.drop) / (light + heavy - half), stages, returned)
    moles = 0.5 * moles_per_milliliter(middle.drop)
    light -= moles * middle.drop
    heavy -= moles * (1.0 - middle.drop)
    seconds += moles * middle.seconds_per_mole
  }
}

test "with three liquids, every stage boils at the room's pressure and balances its flows" {
  // These are the file's constants, for bars and kelvins.
  constants = [
    (3.9892, 1070.617, -40.454),
    (4.00266, 1171.53, -48.784),
    (4.04867, 1355.126, -63.633),
  ]
  molarities = [0.626 / 72.15, 0.659 / 86.18, 0.703 / 114.23]
  setup = samples.three_alkanes()
  taken = still.run(setup, 2)
  for at in 0..190 {
    // From the top down, these are the stages and then the pot. That's the one that the step leaves
    // behind, except at the start.
    pot = taken[if at == 0 { 0 } else { at + 1 }].left
    var liquids = still.levels(setup, taken[at]).map(level => (level.celsius, copy level.shares))
    liquids.push((F64(taken[at].pot_temperature) / 1000.0, pot.map(left => F64(left))))

    drop = mole_fractions(taken[at].drop_shares(), molarities)
    var rising = copy drop
    for (celsius, volumes) in liquids {
      liquid = mole_fractions(volumes, molarities)
      for index, (a, b, c) in constants {
        bars = 10.0.pow(a - b / (celsius + 273.15 + c))
        expect (liquid[index] * bars / 1.01325).is_near(rising[index], 5e-5)
        rising[index] = 0.75 * liquid[index] + 0.25 * drop[index]
      }
    }
  }
}

// These equations have one solution, so this pins all that's told of the start. The steps here are
// long, so a start that had been worked out from any later pot would be far off.
test "the first drop, its stages and its pot balance with just what was poured in" (
  experiment: Experiment,
) {
  setup = experiment.setup()
  first = still.run(setup, 2)[0]
  var liquids = still.levels(setup, first).map(level => (level.celsius, copy level.shares))
  liquids.push(
    (F64(first.pot_temperature) / 1000.0, setup.liquids.map(liquid => F64(liquid.volume)))
  )
  expect (F64(first.thermometer) / 1000.0).is_near(liquids[0].0, 0.001)

  molarities = setup.liquids.map(liquid => liquid.moles_per_milliliter)
  returned = setup.returned_percent / 100.0
  drop = mole_fractions(first.drop_shares(), molarities)
  var rising = copy drop
  for (celsius, volumes) in liquids {
    liquid = mole_fractions(volumes, molarities)
    for index, poured in setup.liquids {
      vapor = liquid[index] * (poured.curve.a - poured.curve.b / (celsius + poured.curve.c)).exp()

      // A trace has to balance as well as the bulk does, down to where a float gives out.
      expect vapor.is_near(rising[index], 2e-4 * rising[index] + 1e-280)
      rising[index] = returned * liquid[index] + (1.0 - returned) * drop[index]
    }
  }
}

fn mole_fractions(volumes: [F64], molarities: [F64]) -> List<F64> {
  moles = List.filled_by(volumes.size, at => volumes[at] * molarities[at])
  moles.map(amount => amount / moles.sum())
}
