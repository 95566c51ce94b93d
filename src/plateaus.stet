// Finds where the thermometer holds steady.
import ./still { Point, Sample }
import ./units { Temperature, degree }

// What counts as steady. The band is the most that any two readings may differ by.
pub data Steadiness { band: Size, hold: Duration }

// Whether the band and the hold are no finer than what's spoken, so that rounding can't break them.
pub spec fn is_spoken_exactly(steadiness: Steadiness) -> Bool {
  steadiness.band % (degree / 10) == 0 and steadiness.hold.micros() % 1_000_000 == 0
}

// Some readings in a row, including both ends.
pub data Stretch { first: Size, last: Size }

pub spec fn stays_within(samples: [Sample], first: Int, last: Int, band: Int) -> Bool {
  0 <= first <= last < samples.size and every one in first..=last {
    every other in first..=last {
      samples[one].thermometer - samples[other].thermometer <= band
    }
  }
}

pub spec fn is_plateau(samples: [Sample], stretch: Stretch, steadiness: Steadiness) -> Bool {
  stays_within(samples, stretch.first, stretch.last, steadiness.band)
    and samples[stretch.last].time - samples[stretch.first].time >= steadiness.hold
}

// Each stretch ends before the next begins, so none overlap and none is there twice.
pub spec fn is_one_after_another(stretches: [Stretch]) -> Bool {
  every at in 1..stretches.size { stretches[at - 1].last < stretches[at].first }
}

// A part of the smooth curve that stays within the band. It may end between two readings, so it can
// last longer than the stretch of readings that it holds.
data Steady { stretch: Stretch, seconds: F64 }

// A slow climb is steady for a while from every reading, and announcing those parts one after
// another would be a staircase that isn't there. So one is only chosen if it's steadier than just
// before and just after it, and outlasts every one that overlaps it.
//
// They're compared on the smooth curve. Neighbors differ by far less than a step, or than the
// rounding of a reading, so by the readings alone some would win by luck.
pub fn find(samples: [Sample], steadiness: Steadiness) -> List<Stretch> {
  claim every stretch in result { is_plateau(samples, stretch, steadiness) }

  claim is_one_after_another(result)

  band = F64(steadiness.band) / F64(degree)

  // The search goes over these many times, and is quicker if they lie side by side.
  curve = samples.map(sample => sample.on_curve)
  starting = List.filled_by(curve.size, at => follow(curve, at, :forward, band))
  ending = List.filled_by(curve.size, at => follow(curve, at, :backward, band))
  rivals = starting + ending
  chosen = rivals.filter(steady => {
    steady.seconds > ending[steady.stretch.first].seconds
      and steady.seconds > starting[steady.stretch.last].seconds
      and not rivals.any(rival => outlasts(rival, steady))
      and holds(samples, steady.stretch, steadiness)
  })

  in_order(chosen.map(steady => steady.stretch))
}

// Drops repeats too, since a part with a reading at each end is found from both.
fn in_order(found: [Stretch]) -> List<Stretch> {
  proved require every one in found { one.first <= one.last }
  proved require every one in found {
    every other in found {
      one == other or one.last < other.first or other.last < one.first
    }
  }

  claim every stretch in result { found.has(stretch) }
  claim every stretch in found { result.has(stretch) }
  claim is_one_after_another(result)

  var stretches = found.sorted_by(stretch => stretch.first)
  stretches.dedup()
  stretches
}

table Direction | step: Int {
  forward       | 1
  backward      | -1
}

// Follows the curve from a reading, until it leaves the band or the run ends.
fn follow(curve: [Point], from: Size, direction: Direction, band: F64) -> Steady {
  start = curve[from]
  var at = from, lowest = start.celsius, highest = lowest
  var until = start.seconds
  while curve.get(at + direction.step) is some(next) {
    if next.celsius > lowest + band or next.celsius < highest - band {
      edge = if next.celsius > highest { lowest + band } else { highest - band }
      until = crossing(curve[at], next, edge)
      break
    }

    if next.celsius < lowest { lowest = next.celsius }
    if next.celsius > highest { highest = next.celsius }
    until = next.seconds
    at += direction.step
  }

  Steady {
    stretch: Stretch { first: min(from, at), last: max(from, at) },
    seconds: (until - start.seconds).abs(),
  }
}

// When the curve passes a temperature on its way from one point to another.
fn crossing(from: Point, to: Point, celsius: F64) -> F64 {
  from.seconds
    + (to.seconds - from.seconds) * (celsius - from.celsius) / (to.celsius - from.celsius)
}

// A tie goes to the one that starts earlier, and then to the one with more readings.
fn outlasts(rival: Steady, steady: Steady) -> Bool {
  theirs = rival.stretch
  own = steady.stretch
  if theirs.last < own.first or own.last < theirs.first { return false }
  if rival.seconds != steady.seconds { return rival.seconds > steady.seconds }
  theirs.first < own.first or (theirs.first == own.first and theirs.last > own.last)
}

// The student is told the readings, so they have to keep to the band and the time by themselves.
fn holds(samples: [Sample], stretch: Stretch, steadiness: Steadiness) -> Bool {
  claim result == is_plateau(samples, stretch, steadiness)

  temperatures = samples[stretch.first..=stretch.last].map(sample => sample.thermometer)
  lowest = temperatures.min() else panic("a stretch has a reading")
  highest = temperatures.max() else panic("a stretch has a reading")
  highest - lowest <= steadiness.band
    and samples[stretch.last].time - samples[stretch.first].time >= steadiness.hold
}

// Whether the readings from `first` to `last` last for the hold by any reckoning: by the clock, by
// the clock as it's spoken, or with the step at each end, during which the curve leaves the band.
pub spec fn may_last(samples: [Sample], first: Int, last: Int, hold: Duration) -> Bool {
  start = samples[first].time
  end = samples[last].time
  end - start >= hold
    or units.to_second(end) - units.to_second(start) >= hold
    or samples[min(last + 1, samples.size - 1)].time - samples[max(first - 1, 0)].time >= hold
}

pub spec fn never_steady(samples: [Sample], steadiness: Steadiness) -> Bool {
  every first in 0..samples.size {
    every last in first..samples.size {
      not (stays_within(samples, first, last, steadiness.band)
        and may_last(samples, first, last, steadiness.hold))
    }
  }
}

// This is more than finding no plateau, since a stretch can be steady and still not be chosen.
pub fn is_never_steady(samples: [Sample], steadiness: Steadiness) -> Bool {
  require every at in 1..samples.size { samples[at - 1].time <= samples[at].time }
  claim result == never_steady(samples, steadiness)

  prove every later in 0..samples.size {
    every earlier in 0..=later { samples[earlier].time <= samples[later].time }
  }

  // The search goes over these many times, and is quicker if they lie side by side.
  readings = samples.map(sample => sample.thermometer)
  for first in 0..samples.size {
    last = steady_until(readings, first, steadiness.band)
    prove stays_within(samples, first, last, steadiness.band)
    prove every later in last + 1..samples.size {
      not stays_within(samples, first, later, steadiness.band)
    } by {
      prove not is_within(readings, first, later, steadiness.band)
    }

    start = samples[first].time
    end = samples[last].time
    spoken = units.to_second(end) - units.to_second(start)
    widened = samples[min(last + 1, samples.size - 1)].time - samples[max(first - 1, 0)].time
    if max(spoken, widened) >= steadiness.hold { return false }
    prove every from in first..=last {
      every until in from..=last { not may_last(samples, from, until, steadiness.hold) }
    } by {
      shorter_parts(samples, first, last, steadiness.hold)
    }

    if last == samples.size - 1 { break }  // Every later stretch is a part of this one.
  }

  true
}

// The end of the longest stretch of readings that begins at `first` and stays within the band.
fn steady_until(readings: [Temperature], first: Size, band: Size) -> Size {
  require first < readings.size
  claim first <= result < readings.size and is_within(readings, first, result, band)
  claim every last in result + 1..readings.size { not is_within(readings, first, last, band) }

  var lowest = readings[first], highest = lowest
  for next in first + 1..readings.size {
    invariant every at in first..next { lowest <= readings[at] <= highest }

    lowest = min(lowest, readings[next])
    highest = max(highest, readings[next])
    if highest - lowest > band { return next - 1 }
  }

  readings.size - 1
}

spec fn is_within(readings: [Temperature], first: Int, last: Int, band: Int) -> Bool {
  0 <= first <= last < readings.size and every one in first..=last {
    every other in first..=last { readings[one] - readings[other] <= band }
  }
}

proof fn shorter_parts(samples: [Sample], first: Int, last: Int, hold: Duration) {
  require 0 <= first <= last < samples.size, not may_last(samples, first, last, hold)
  require every later in 0..samples.size {
    every earlier in 0..=later { samples[earlier].time <= samples[later].time }
  }

  claim every from in first..=last {
    every until in from..=last { not may_last(samples, from, until, hold) }
  }
}
