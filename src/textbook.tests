// Checks the simulation against the textbook's method, worked from constants in a handbook's form.
// It uses none of the program's arithmetic: not its curves, no logarithms of shares, no Newton
// steps, and moles in place of volumes.
import ./column { Level }
import ./handbook { Chemical, Scale }
import ./samples { Experiment, MadeUp }
import ./setup { Setup }
import ./still { Sample }
import ./units { Volume }

data Constants { a: F64, b: F64, c: F64, scale: Scale, milliliters_per_mole: F64 }

fn looked_up(chemical: Chemical) -> Constants {
  Constants {
    a: chemical.a,
    b: chemical.b,
    c: chemical.c,
    scale: chemical.scale,
    milliliters_per_mole: chemical.mass / chemical.density,
  }
}

// What a handbook would give for a made-up liquid, which has 760 millimeters where it boils.
fn made_up(liquid: MadeUp) -> Constants {
  decades = liquid.steepness() / 10.0.ln()
  Constants {
    a: 760.0.log10() + decades,
    b: decades * (F64(liquid.boils_at) + samples.made_up_c),
    c: samples.made_up_c,
    scale: :mmhg_celsius,
    milliliters_per_mole: 1.0 / liquid.moles_per_milliliter(),
  }
}

const benzene = looked_up(:benzene)
const toluene = looked_up(:toluene)

fn Constants.atmospheres(self, celsius: F64) -> F64 {
  match @scale {
    :mmhg_celsius => 10.0.pow(@a - @b / (celsius + @c)) / 760.0
    :bar_kelvin => 10.0.pow(@a - @b / (celsius + 273.15 + @c)) / 1.01325
  }
}

fn Constants.joules_per_mole(self, celsius: F64) -> F64 {
  gain = (@atmospheres(celsius + 0.01) / @atmospheres(celsius - 0.01)).ln() / 0.02
  8.3145 * (celsius + 273.15).powi(2) * gain
}

fn bisect(low: F64, high: F64, is_too_high: fn(F64) -> Bool) -> F64 {
  var below = low, above = high
  for _ in 0..26 {
    middle = (below + above) / 2.0
    if is_too_high(middle) { above = middle } else { below = middle }
  }

  (below + above) / 2.0
}

// Here a composition is benzene's mole fraction.
fn dew_point(vapor: F64) -> F64 {
  bisect(80.0, 111.0, celsius => {
    vapor / benzene.atmospheres(celsius) + (1.0 - vapor) / toluene.atmospheres(celsius) < 1.0
  })
}

// McCabe and Thiele's steps, from the drop down to the vapor over the pot.
fn vapor_over_pot(drop: F64, stages: Int, returned: F64) -> F64 {
  var vapor = drop
  for _ in 0..stages {
    vapor = returned * liquid_under(vapor) + (1.0 - returned) * drop
  }

  vapor
}

fn liquid_under(vapor: F64) -> F64 { vapor / benzene.atmospheres(dew_point(vapor)) }

data Rates { drop: F64, seconds_per_mole: F64 }

fn rates(pot: F64, stages: Int, returned: F64) -> Rates {
  drop = bisect(0.0, 1.0, trial => liquid_under(vapor_over_pot(trial, stages, returned)) > pot)
  vapor = vapor_over_pot(drop, stages, returned)
  celsius = dew_point(vapor)
  heat = vapor * benzene.joules_per_mole(celsius) + (1.0 - vapor) * toluene.joules_per_mole(celsius)
  Rates { drop, seconds_per_mole: heat / (1.0 - returned) / 50.0 }
}

fn moles_per_milliliter(drop: F64) -> F64 {
  1.0 / (drop * benzene.milliliters_per_mole + (1.0 - drop) * toluene.milliliters_per_mole)
}

test "a run of benzene and toluene agrees with the textbook's method" {
  set_time_limit(120s)
  (stages, returned) = each((0, 0.0), (2, 0.5), (8, 0.8))
  setup = Setup { ..samples.benzene_toluene(), stages, returned_percent: returned * 100.0 }
  taken = still.run(setup)

  // The midpoint rule, half a milliliter at a time.
  var light = 40.0 / benzene.milliliters_per_mole, heavy = 60.0 / toluene.milliliters_per_mole
  var seconds = 0.0
  for half_milliliters in 0..=190 {
    now = rates(light / (light + heavy), stages, returned)
    sample = taken[half_milliliters * 50]
    benzene_by_volume = now.drop * benzene.milliliters_per_mole * moles_per_milliliter(now.drop)
    expect (F64(sample.thermometer) / 1000.0).is_near(dew_point(now.drop), 0.05)
    expect sample.drop_shares()[0].is_near(benzene_by_volume, 0.001)
    expect (F64(sample.left[0]) / 1e9).is_near(light * benzene.milliliters_per_mole, 0.01)
    expect sample.time.float_seconds().is_near(seconds, 0.5)

    half = 0.25 * moles_per_milliliter(now.drop)
    middle = rates((light - half * now.drop) / (light + heavy - half), stages, returned)
    moles = 0.5 * moles_per_milliliter(middle.drop)
    light -= moles * middle.drop
    heavy -= moles * (1.0 - middle.drop)
    seconds += moles * middle.seconds_per_mole
  }
}

test "with three liquids, every stage boils at the room's pressure and balances its flows" {
  liquids = [looked_up(:nist_pentane), looked_up(:hexane), looked_up(:nist_octane)]
  setup = samples.three_alkanes()
  taken = still.run(setup, 2)
  for at in 0..190 {
    // The pot is the one that the step leaves behind, except at the start.
    pot = taken[if at == 0 { 0 } else { at + 1 }].left
    expect_balanced(levels_of(setup, taken[at], pot), taken[at], liquids, 0.75, _ => 5e-5)
  }
}

// These equations have one solution, so this pins all that's told of the start. The steps here are
// long, so a start that had been worked out from any later pot would be far off.
test "the first drop, its stages and its pot balance with just what was poured in" (
  experiment: Experiment,
) {
  setup = experiment.setup()
  first = still.run(setup, 2)[0]
  levels = levels_of(setup, first, setup.liquids.map(liquid => liquid.volume))
  expect (F64(first.thermometer) / 1000.0).is_near(levels[0].celsius, 0.001)

  // A trace has to balance as well as the bulk does, down to where a float gives out.
  liquids = experiment.mixture.map(liquid => made_up(liquid))
  returned = experiment.reflux.percent / 100.0
  expect_balanced(levels, first, liquids, returned, share => 2e-4 * share + 1e-280)
}

// From the top down, these are a sample's stages and then a pot that holds these volumes.
fn levels_of(setup: Setup, sample: Sample, pot: [Volume]) -> List<Level> {
  still.levels(setup, sample)
    + [Level { celsius: F64(sample.pot_temperature) / 1000.0, shares: pot.map(left => F64(left)) }]
}

// Walks down from the sample's drop. Each level has to boil at one atmosphere, and give off just
// the vapor that the one above it takes in. `tolerance` is given that vapor's mole fraction of a
// liquid.
fn expect_balanced(
  levels: [Level],
  sample: Sample,
  liquids: [Constants],
  returned: F64,
  tolerance: fn(F64) -> F64,
) {
  drop = mole_fractions(sample.drop_shares(), liquids)
  var rising = copy drop
  for level in levels {
    held = mole_fractions(level.shares, liquids)
    for at, liquid in liquids {
      expect (held[at] * liquid.atmospheres(level.celsius)).is_near(
        rising[at],
        tolerance(rising[at]),
      )
      rising[at] = returned * held[at] + (1.0 - returned) * drop[at]
    }
  }
}

fn mole_fractions(volumes: [F64], liquids: [Constants]) -> List<F64> {
  moles = List.filled_by(volumes.size, at => volumes[at] / liquids[at].milliliters_per_mole)
  moles.map(amount => amount / moles.sum())
}
