// Finds where the thermometer holds steady.
import ./units { Temperature }

pub data Reading { time: Duration, temperature: Temperature }

// What counts as steady. The band is the most that any two readings may differ by.
pub data Steadiness { band: Size, hold: Duration }

// Some readings in a row, including both ends.
pub data Stretch { first: Size, last: Size }

pub spec fn stays_within(readings: [Reading], first: Int, last: Int, band: Int) -> Bool {
  0 <= first <= last < readings.size and every one in first..=last {
    every other in first..=last {
      readings[one].temperature - readings[other].temperature <= band
    }
  }
}

pub spec fn is_plateau(readings: [Reading], stretch: Stretch, steadiness: Steadiness) -> Bool {
  stays_within(readings, stretch.first, stretch.last, steadiness.band)
    and readings[stretch.last].time - readings[stretch.first].time >= steadiness.hold
}

// A slow climb has a steady stretch starting at every reading, and announcing them one after
// another would be a staircase that isn't there. So a stretch is only chosen if it lasts longer
// than every steady stretch that overlaps it, and the earlier one wins a tie.
pub fn find(readings: [Reading], steadiness: Steadiness) -> List<Stretch> {
  claim every stretch in result { is_plateau(readings, stretch, steadiness) }

  // No moment is announced as part of two plateaus.
  claim every one in result {
    every other in result {
      one == other or one.last < other.first or other.last < one.first
    }
  }

  stretches = List.filled_by(readings.size, first => steady_from(readings, first, steadiness.band))
  stretches.filter(stretch => {
    length(readings, stretch) >= steadiness.hold
      and not stretches.any(other => outlasts(readings, other, stretch))
  })
}

// The longest stretch that starts at `first` and stays within the band.
fn steady_from(readings: [Reading], first: Size, band: Size) -> Stretch {
  require first < readings.size
  claim result.first == first and stays_within(readings, first, result.last, band)

  var lowest = readings[first].temperature, highest = lowest
  for next in first + 1..readings.size {
    invariant every at in first..next { lowest <= readings[at].temperature <= highest }

    lowest = min(lowest, readings[next].temperature)
    highest = max(highest, readings[next].temperature)
    if highest - lowest > band { return Stretch { first, last: next - 1 } }
  }

  Stretch { first, last: readings.size - 1 }
}

fn length(readings: [Reading], stretch: Stretch) -> Duration {
  readings[stretch.last].time - readings[stretch.first].time
}

fn outlasts(readings: [Reading], rival: Stretch, stretch: Stretch) -> Bool {
  if rival.last < stretch.first or stretch.last < rival.first { return false }
  rival_length = length(readings, rival)
  own_length = length(readings, stretch)
  rival_length > own_length or (rival_length == own_length and rival.first < stretch.first)
}
