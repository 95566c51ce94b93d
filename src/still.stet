// Steps a distillation from its first drop until the heat is turned off.
import ./column { Column, Level, Separation }
import ./setup { Setup }
import ./units { Temperature, Time, Volume }
import ./vapor

// The still as a drop is about to fall. Each list has an item for each of the setup's liquids.
// The first sample's temperatures and drop are those of the mixture as it was poured. Each later
// one's are those of its whole step, and so of the pot as that step leaves it.
pub data Sample {
  time: Time,
  thermometer: Temperature,  // at the top of the column
  on_curve: Point,
  pot_temperature: Temperature,
  left: List<Volume>,   // in the pot, which still holds the drop
  log_drop: List<F64>,  // the logarithms of the drop's shares, by volume
}

// A point on the thermometer's smooth curve, which is taken to run straight from one to the next.
// The curve is only for comparing how long stretches last, so its seconds aren't a time on the
// clock, and the first point's are below zero.
pub data Point { seconds: F64, celsius: F64 }

// The failure of a run that would outlast the clock, which counts some 36,000 years.
pub data Endless {}

// A step is a ten-thousandth of what was poured in, whatever the size of a real drop.
pub const default_steps_per_percent = 100

// A liquid has boiled away when less than this share of a drop is left. Leaving it out any sooner
// would put a kink in the thermometer's curve, which could pass for a pause.
const negligible_share = 1e-12

pub fn Sample.drop_shares(self) -> List<F64> { @log_drop.map(log => log.exp()) }

// Whether there's a first sample, whose pot holds just what the tutor poured in.
pub spec fn starts_full(samples: [Sample], setup: Setup) -> Bool {
  samples.size > 0
    and samples[0].left.size == setup.liquids.size
    and every at, liquid in setup.liquids { samples[0].left[at] == liquid.volume }
}

// Whether a pot holds no more of any liquid than it did before.
pub spec fn has_no_more(after: [Volume], before: [Volume]) -> Bool {
  after.size == before.size
    and (every liquid, amount in after { amount <= before[liquid] })
    and after.sum() <= before.sum()
}

// Whether nothing ever comes back to the pot.
pub spec fn only_drains(samples: [Sample]) -> Bool {
  every later in 0..samples.size {
    every earlier in 0..later { has_no_more(samples[later].left, samples[earlier].left) }
  }
}

// Whether the clock never goes back.
pub spec fn keeps_time(samples: [Sample]) -> Bool {
  every later in 0..samples.size {
    every earlier in 0..later { samples[earlier].time <= samples[later].time }
  }
}

// The first sample is the first drop. The last one's drop is never collected.
pub fn run(setup: Setup, steps_per_percent: Int = default_steps_per_percent) -> List<Sample> {
  require steps_per_percent >= 2
  claim if succeeds {
    starts_full(result, setup) and only_drains(result) and keeps_time(result)
  }

  claim if succeeds {
    every sample in result { sample.left.size == setup.liquids.size }
  }

  // The stock and the drop are shares of what was poured in. So rounding to picoliters can't build
  // up from step to step, and a mixture's temperatures are the same however much there is of it.
  poured = setup.liquids.sum(liquid => F64(liquid.volume))
  var stock = setup.liquids.map(liquid => F64(liquid.volume) / poured)
  drop_size = 1.0 / F64(100 * steps_per_percent)
  drop_milliliters = drop_size * poured / F64(units.milliliter)
  log_poured = vapor.log_shares(stock.map(amount => amount.ln()))
  var step = next_step(setup, stock, drop_size, log_poured)
  var samples: List<Sample> = [first_sample(setup, log_poured, drop_milliliters, step.log_drop)]
  var left = setup.liquids.map(liquid => liquid.volume), seconds = 0.0
  for _ in 0..(100 - setup.leave_percent) * steps_per_percent {
    invariant every sample in samples { has_no_more(left, sample.left) }

    seconds += drop_milliliters * step.separation.joules_per_milliliter / setup.watts
    for index, at in step.present {
      stock[at] *= 1.0 - step.separation.portions[index]
      left[at] =
        (stock[at] * poured).round().to_int(0, left[at]) else panic("a portion is from 0 to 1")
    }

    step = next_step(setup, stock, drop_size, step.log_drop)
    time = clock(seconds) else fail Endless {}
    if time < samples[samples.size - 1].time { panic("boiling a drop takes time") }
    samples.push(Sample {
      time,
      thermometer: temperature(step.separation.top_celsius),
      on_curve: Point { seconds, celsius: step.separation.top_celsius },
      pot_temperature: temperature(step.separation.pot_celsius),
      left,
      log_drop: step.log_drop,
    })
  }

  samples
}

// One step's separation of the liquids that are still present, and its drop among all the liquids.
data Step { present: List<Int>, separation: Separation, log_drop: List<F64> }

// Works out how the next drop leaves the stock. `guess` is a `log_drop` that's close to it.
fn next_step(setup: Setup, stock: [F64], drop_size: F64, guess: [F64]) -> Step {
  present = places_above(stock, negligible_share * drop_size)
  separation = column_for(setup, present).separate(
    vapor.log_shares(present.map(at => stock[at].ln())),
    drop_size / present.sum(at => stock[at]),
    present.map(at => guess[at]),
  )

  log_drop = spread(separation.log_drop, present, stock.size, -F64.infinity())
  Step { present, separation, log_drop }
}

// One step can take much of a scarce, light liquid, and so be far hotter than its own first drop.
// So this has the temperatures and the drop of a pot that nothing has left yet.
fn first_sample(setup: Setup, log_poured: [F64], drop_milliliters: F64, guess: [F64]) -> Sample {
  first = Column.new(setup, setup.liquids).separate(log_poured, 0.0, guess)

  // Every later reading is a step ahead of its clock. So the curve has this one a step before the
  // start, or it would have a kink that keeps an opening plateau from beginning there.
  step_seconds = drop_milliliters * first.joules_per_milliliter / setup.watts
  Sample {
    time: 0s,
    thermometer: temperature(first.top_celsius),
    on_curve: Point { seconds: -step_seconds, celsius: first.top_celsius },
    pot_temperature: temperature(first.pot_celsius),
    left: setup.liquids.map(liquid => liquid.volume),
    log_drop: first.log_drop,
  }
}

// The column's stages at a sample, from the top down.
pub fn levels(setup: Setup, sample: Sample) -> List<Level> {
  present = places_above(sample.log_drop, -F64.infinity())
  column_for(setup, present).levels(present.map(at => sample.log_drop[at])).map(level => {
    Level { ..level, shares: spread(level.shares, present, sample.left.size, 0.0) }
  })
}

fn clock(seconds: F64) -> Time? { Time.of(try Duration.from_float_seconds(seconds)) }

pub fn temperature(celsius: F64) -> Temperature {
  thousandths = (celsius * F64(units.degree)).round().to_int() else panic("it's a number")
  Temperature.of(thousandths) else panic("it's between the boiling points, which were checked")
}

fn places_above(amounts: [F64], least: F64) -> List<Int> {
  List.filled_by(amounts.size, at => at).filter(at => amounts[at] > least)
}

// A liquid that has boiled away has no logarithm, so the column leaves it out.
fn column_for(setup: Setup, present: [Int]) -> Column {
  Column.new(setup, present.map(at => setup.liquids[at]))
}

// Turns a value for each liquid that's present into a value for every liquid.
fn spread(values: [F64], present: [Int], size: Int, absent: F64) -> List<F64> {
  var all = List.filled(size, absent)
  for index, at in present { all[at] = values[index] }
  all
}
