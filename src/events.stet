// Finds the turning points of a run. Nothing here knows the level of detail or the flask changes,
// so they can't affect an event's number.
import ./plateaus { Steadiness, Stretch }
import ./still { Sample }

// `at` is the sample at which the event begins. A liquid is its place in the setup.
pub data Event { at: Size, kind: Kind }

pub type Kind =
  | start
  | turns_impure(liquid: Size)
  | takes_over(liquid: Size)
  | turns_pure(liquid: Size)
  | rise(Stretch)
  | fall(Stretch)  // This is rare, and takes liquids whose vapor pressure curves cross.
  | plateau(Stretch)
  | end

// The percentage from which a drop counts as pure. Only one liquid at a time can be above half.
pub type Purity = Tenths where 50 < it < 100
pub type Tenths = Decimal(1)

// Whether an event that announces a plateau is right to, by the thermometer and the clock.
pub spec fn is_justified(event: Event, samples: [Sample], steadiness: Steadiness) -> Bool {
  if event.kind is :plateau(stretch) {
    event.at == stretch.first
      and stretch.first <= stretch.last < samples.size
      and samples[stretch.last].time - samples[stretch.first].time >= steadiness.hold
      and every one in stretch.first..=stretch.last {
        every other in stretch.first..=stretch.last {
          samples[one].thermometer - samples[other].thermometer <= steadiness.band
        }
      }
  } else {
    true
  }
}

// Whether an event that announces a rise or a fall is right to: the thermometer ends more than a
// band from where it began, in the direction that's told.
pub spec fn is_real_move(event: Event, samples: [Sample], band: Int) -> Bool {
  match event.kind {
    :rise(stretch) => {
      event.at == stretch.first < stretch.last < samples.size
        and samples[stretch.last].thermometer - samples[stretch.first].thermometer > band
    }
    :fall(stretch) => {
      event.at == stretch.first < stretch.last < samples.size
        and samples[stretch.first].thermometer - samples[stretch.last].thermometer > band
    }
    else => true
  }
}

// Whether the drops are pure in this liquid at one sample, and not at the other.
spec fn is_pure_only_at(
  samples: [Sample],
  pure_at: Int,
  impure_at: Int,
  liquid: Size,
  purity: Purity,
) -> Bool {
  0 <= pure_at < samples.size
    and 0 <= impure_at < samples.size
    and pure_liquid(samples[pure_at], purity) == some(liquid)
    and pure_liquid(samples[impure_at], purity) != some(liquid)
}

// Whether purity is said to be gained or lost at each drop where it is, and at no other.
pub spec fn tells_purity(events: [Event], samples: [Sample], purity: Purity) -> Bool {
  every at: Size {
    every liquid: Size {
      events.has(Event { at, kind: :turns_pure(liquid) })
          == is_pure_only_at(samples, at, at - 1, liquid, purity)
        and events.has(Event { at, kind: :turns_impure(liquid) })
          == is_pure_only_at(samples, at - 1, at, liquid, purity)
    }
  }
}

// How many of the events announce a plateau that includes the sample `at`.
pub spec fn plateaus_at(events: [Event], at: Int) -> Int {
  events.count(event => event.kind is :plateau(stretch) and stretch.first <= at <= stretch.last)
}

// Events at the same moment are told with the drops first, and then what the thermometer does next.
pub fn find(samples: [Sample], steadiness: Steadiness, purity: Purity) -> List<Event> {
  require samples.size > 0
  claim every event in result { is_justified(event, samples, steadiness) }
  claim every at: Int { plateaus_at(result, at) <= 1 }
  claim every event in result { is_real_move(event, samples, steadiness.band) }
  claim tells_purity(result, samples, purity)
  claim every event in result { event.at < samples.size }
  claim every index in 1..result.size { result[index - 1].at <= result[index].at }

  var events: List<Event> = [Event { at: 0, kind: :start }]
  events.append(purity_events(samples, purity))
  events.append(thermometer_events(samples, steadiness))
  events.push(Event { at: samples.size - 1, kind: :end })
  events.sort_by(event => event.at)
  events
}

fn thermometer_events(samples: [Sample], steadiness: Steadiness) -> List<Event> {
  claim every event in result {
    event.kind is :plateau(_) | :rise(_) | :fall(_) and event.at < samples.size
  }

  claim every event in result { is_justified(event, samples, steadiness) }
  claim every at: Int { plateaus_at(result, at) <= 1 }
  claim every event in result { is_real_move(event, samples, steadiness.band) }

  found = plateaus.find(samples, steadiness)
  var events = List<Event>(), since: Size = 0
  for index, plateau in found {
    invariant since == if index == 0 { 0 } else { found[index - 1].last }
    invariant every at: Int {
      plateaus_at(events, at) <= if index > 0 and at <= since { 1 } else { 0 }
    }

    events.extend(movement(samples, Stretch { first: since, last: plateau.first }, steadiness.band))
    events.push(Event { at: plateau.first, kind: :plateau(plateau) })
    since = plateau.last
  }

  events + movement(samples, Stretch { first: since, last: samples.size - 1 }, steadiness.band)
}

// Between plateaus, the thermometer is only worth a mention if it moves by more than the band.
fn movement(samples: [Sample], gap: Stretch, band: Int) -> List<Event> {
  gain = samples[gap.last].thermometer - samples[gap.first].thermometer
  if gain.abs() <= band { return [] }
  [Event { at: gap.first, kind: if gain > 0 { :rise(gap) } else { :fall(gap) } }]
}

fn purity_events(samples: [Sample], purity: Purity) -> List<Event> {
  claim every event in result {
    event.kind is :turns_impure(_) | :takes_over(_) | :turns_pure(_) and event.at < samples.size
  }

  claim tells_purity(result, samples, purity)

  var events = List<Event>()
  var leader = main_liquid(samples[0]), pure = pure_liquid(samples[0], purity)
  for at, sample in samples {
    invariant pure == pure_liquid(samples[max(at - 1, 0)], purity)
    invariant tells_purity(events, samples[..at], purity)

    now_pure = pure_liquid(sample, purity)
    if now_pure != pure and pure is some(liquid) {
      events.push(Event { at, kind: :turns_impure(liquid) })
    }

    // The margin keeps two liquids with equal shares from taking turns.
    shares = millionths(sample)
    if shares[main_liquid(sample)] > shares[leader] + 1 {
      leader = main_liquid(sample)
      events.push(Event { at, kind: :takes_over(leader) })
    }

    if now_pure != pure and now_pure is some(liquid) {
      events.push(Event { at, kind: :turns_pure(liquid) })
    }

    pure = now_pure
  }

  events
}

fn main_liquid(sample: Sample) -> Size {
  sample.log_drop.find_max_by(log => log) else panic("there is a liquid")
}

fn pure_liquid(sample: Sample, purity: Purity) -> Size? {
  millionths(sample).find_where(share => share >= purity.units * 1000)
}

// Rounding removes the solver's noise, which would make a share that sits on the limit flicker.
fn millionths(sample: Sample) -> List<Int> {
  sample.drop_shares()
    .map(share => (share * 1e6).round().to_int() else panic("a share is a number"))
}
