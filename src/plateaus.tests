// Takes a reading each second, and returns the ends of each plateau.
fn ends(temperatures: [Temperature], band: Size, hold: Duration) -> List<(Int, Int)> {
  readings = List.filled_by(temperatures.size, at => {
    Reading { time: 1s * at, temperature: temperatures[at] }
  })

  find(readings, Steadiness { band, hold }).map(stretch => (Int(stretch.first), Int(stretch.last)))
}

test "the band and the time may be met exactly, but not missed" {
  expect ends([0, 5, 10, 90], 10, 2s) == [(0, 2)]
  expect ends([0, 5, 11, 90], 10, 2s) == []
  expect ends([0, 5, 10, 90], 10, 2s + 1us) == []
  expect ends([], 10, 1s) == []
}

test "a spike breaks a plateau, and so does a dip" {
  expect ends([50, 50, 50, each(0, 99), 50, 50, 50], 10, 2s) == [(0, 2), (4, 6)]
}

test "the slow end of a rise doesn't cut a plateau short" {
  expect ends([0, 80, 85, 90, 95, 99, 99, 99, 100], 10, 2s) == [(3, 8)]
}

test "a steady climb isn't a staircase" {
  expect ends([0, 5, 10, 15, 20, 25, 30], 10, 2s) == [(0, 2)]
}

test "two plateaus are both found when a slow climb joins them" {
  expect ends([0, 0, 0, 5, 10, 15, 20, 25, 30, 35, 40, 40, 40], 10, 2s) == [(0, 4), (8, 12)]
}

type Small = Int where 0 <= it <= 4

test "it matches a model that tries every stretch" (
  steps: List<(Small, Small)>,
  band: Small,
  hold: Small,
) {
  var readings = List<Reading>(), time = 0s
  for (wait, temperature) in steps.first_items(14) {
    time += 1s * wait
    readings.push(Reading { time, temperature })
  }

  // These are the stretches within the band that can't go on any further, with their lengths.
  var steady = List<(Int, Int, Duration)>()
  for first in 0..readings.size {
    for last in reverse first..readings.size {
      part = readings[first..=last]
      if part.all(one => part.all(other => one.temperature - other.temperature <= band)) {
        steady.push((first, last, readings[last].time - readings[first].time))
        break
      }
    }
  }

  // Going from the longest down, a stretch is announced if none before it has touched its readings.
  steady.sort_by(((first, _, lasts)) => (-lasts, first))
  var touched = List.filled(readings.size, false), expected = List<Stretch>()
  for (first, last, lasts) in steady {
    if lasts >= 1s * hold and not touched[first..=last].has(true) {
      expected.push(Stretch { first, last })
    }

    for at in first..=last { touched[at] = true }
  }

  expected.sort_by(stretch => stretch.first)
  expect find(readings, Steadiness { band, hold: 1s * hold }) == expected
}
