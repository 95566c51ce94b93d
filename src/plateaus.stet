// Finds where the thermometer holds steady.
import ./units { Temperature, degree }

// The clock and the thermometer as they're read, and the point that those were rounded from.
pub data Reading { time: Duration, temperature: Temperature, exact: Point }

// A point on the thermometer's smooth curve, which is taken to run straight from one to the next.
pub data Point { seconds: F64, celsius: F64 }

// What counts as steady. The band is the most that any two readings may differ by.
pub data Steadiness { band: Size, hold: Duration }

// Some readings in a row, including both ends.
pub data Stretch { first: Size, last: Size }

pub spec fn stays_within(readings: [Reading], first: Int, last: Int, band: Int) -> Bool {
  0 <= first <= last < readings.size and every one in first..=last {
    every other in first..=last {
      readings[one].temperature - readings[other].temperature <= band
    }
  }
}

pub spec fn is_plateau(readings: [Reading], stretch: Stretch, steadiness: Steadiness) -> Bool {
  stays_within(readings, stretch.first, stretch.last, steadiness.band)
    and readings[stretch.last].time - readings[stretch.first].time >= steadiness.hold
}

// Each stretch ends before the next begins, so none overlap and none is there twice.
pub spec fn is_one_after_another(stretches: [Stretch]) -> Bool {
  every at in 1..stretches.size { stretches[at - 1].last < stretches[at].first }
}

// A part of the smooth curve that stays within the band. It may end between two readings, so it can
// last longer than the stretch of readings that it holds.
data Steady { stretch: Stretch, seconds: F64 }

// A slow climb is steady for a while from every reading, and announcing those parts one after
// another would be a staircase that isn't there. So one is only chosen if it's steadier than just
// before and just after it, and outlasts every one that overlaps it.
//
// They're compared on the smooth curve. Neighbors differ by far less than a step, or than the
// rounding of a reading, so by the readings alone some would win by luck.
pub fn find(readings: [Reading], steadiness: Steadiness) -> List<Stretch> {
  claim every stretch in result { is_plateau(readings, stretch, steadiness) }

  claim is_one_after_another(result)

  band = F64(steadiness.band) / F64(degree)
  starting = List.filled_by(readings.size, at => follow(readings, at, :forward, band))
  ending = List.filled_by(readings.size, at => follow(readings, at, :backward, band))
  rivals = starting + ending
  chosen = rivals.filter(steady => {
    steady.seconds > ending[steady.stretch.first].seconds
      and steady.seconds > starting[steady.stretch.last].seconds
      and not rivals.any(rival => outlasts(rival, steady))
      and holds(readings, steady.stretch, steadiness)
  })

  in_order(chosen.map(steady => steady.stretch))
}

// Drops repeats too, since a part with a reading at each end is found from both.
fn in_order(found: [Stretch]) -> List<Stretch> {
  proved require every one in found { one.first <= one.last }
  proved require every one in found {
    every other in found {
      one == other or one.last < other.first or other.last < one.first
    }
  }

  claim every stretch in result { found.has(stretch) }
  claim every stretch in found { result.has(stretch) }
  claim is_one_after_another(result)

  var stretches = found.sorted_by(stretch => stretch.first)
  stretches.dedup()
  prove every stretch in stretches { found.has(stretch) }
  prove every at in 1..stretches.size { stretches[at - 1].first <= stretches[at].first }
  prove every at in 1..stretches.size { stretches[at - 1].last < stretches[at].first }
  stretches
}

table Direction | step: Int {
  forward       | 1
  backward      | -1
}

// Follows the curve from a reading, until it leaves the band or the run ends.
fn follow(readings: [Reading], from: Size, direction: Direction, band: F64) -> Steady {
  start = readings[from].exact
  var at = from, lowest = start.celsius, highest = lowest
  var until = start.seconds
  while readings.get(at + direction.step) is some(reading) {
    next = reading.exact
    if next.celsius > lowest + band or next.celsius < highest - band {
      edge = if next.celsius > highest { lowest + band } else { highest - band }
      until = crossing(readings[at].exact, next, edge)
      break
    }

    if next.celsius < lowest { lowest = next.celsius }
    if next.celsius > highest { highest = next.celsius }
    until = next.seconds
    at += direction.step
  }

  Steady {
    stretch: Stretch { first: min(from, at), last: max(from, at) },
    seconds: (until - start.seconds).abs(),
  }
}

// When the curve passes a temperature on its way from one point to another.
fn crossing(from: Point, to: Point, celsius: F64) -> F64 {
  from.seconds
    + (to.seconds - from.seconds) * (celsius - from.celsius) / (to.celsius - from.celsius)
}

// A tie goes to the one that starts earlier, and then to the one with more readings.
fn outlasts(rival: Steady, steady: Steady) -> Bool {
  theirs = rival.stretch
  own = steady.stretch
  if theirs.last < own.first or own.last < theirs.first { return false }
  if rival.seconds != steady.seconds { return rival.seconds > steady.seconds }
  theirs.first < own.first or (theirs.first == own.first and theirs.last > own.last)
}

// The student is told the readings, so they have to keep to the band and the time by themselves.
fn holds(readings: [Reading], stretch: Stretch, steadiness: Steadiness) -> Bool {
  claim result == is_plateau(readings, stretch, steadiness)

  temperatures = readings[stretch.first..=stretch.last].map(reading => reading.temperature)
  lowest = temperatures.min() else panic("a stretch has a reading")
  highest = temperatures.max() else panic("a stretch has a reading")
  highest - lowest <= steadiness.band
    and readings[stretch.last].time - readings[stretch.first].time >= steadiness.hold
}
