import ./samples { sample_at }

fn reading(seconds: Int, degrees: Int) -> Sample { sample_at(F64(seconds), F64(degrees)) }

// Takes a reading each second, in whole degrees, and returns the ends of each plateau.
fn ends(temperatures: [Int], band: Size, hold: Duration) -> List<(Int, Int)> {
  readings = List.filled_by(temperatures.size, at => reading(at, temperatures[at]))
  find(readings, Steadiness { band: band * degree, hold })
    .map(stretch => (Int(stretch.first), Int(stretch.last)))
}

test "the band and the time may be met exactly, but not missed" {
  expect ends([0, 5, 10, 90], 10, 2s) == [(0, 2)]
  expect ends([0, 5, 11, 90], 10, 2s) == []
  expect ends([0, 5, 10, 90], 10, 2s + 1us) == []
  expect ends([], 10, 1s) == []
}

test "a spike breaks a plateau, and so does a dip" {
  expect ends([50, 50, 50, each(0, 99), 50, 50, 50], 10, 2s) == [(0, 2), (4, 6)]
}

test "the slow end of a rise doesn't cut a plateau short" {
  expect ends([0, 80, 85, 90, 95, 99, 99, 99, 100], 10, 2s) == [(3, 8)]
}

test "an even climb has no plateau, since no part is steadier than the next" {
  expect ends([0, 5, 10, 15, 20, 25, 30], 10, 2s) == []
}

test "a short step isn't a plateau just because it's the first to fit in the band" {
  // The climb gathers speed all the way, but the first step is long and takes it out of the band.
  readings = [reading(0, 0), reading(12, 11), reading(21, 20), reading(29, 32)]
  expect find(readings, Steadiness { band: 10 * degree, hold: 1s }) == []
}

test "the rounding of the clock and the thermometer doesn't move an opening plateau" {
  // The climb gathers speed so gently that it takes less than a microsecond off each stretch.
  readings = List.filled_by(2000, at => {
    seconds = F64(at) / 299.0
    sample_at(seconds, 60.0 + 0.09 * seconds + 1e-7 * seconds * seconds)
  })

  expect find(readings, Steadiness { band: 100, hold: 1s }) == [Stretch { first: 0, last: 332 }]
}

test "two plateaus are both found when a slow climb joins them" {
  expect ends([0, 0, 0, 5, 10, 15, 20, 25, 30, 35, 40, 40, 40], 10, 2s) == [(0, 4), (8, 12)]
}

test "the thermometer is only called never steady if no stretch comes close to the hold" {
  readings = [reading(0, 0), reading(1, 50), reading(11, 60), reading(13, 99), reading(14, 150)]
  expect not is_never_steady(readings, Steadiness { band: 10 * degree, hold: 13s })
  expect is_never_steady(readings, Steadiness { band: 10 * degree, hold: 14s })
  expect is_never_steady([], Steadiness { band: 10 * degree, hold: 1s })
}

test "an even climb is steady, though it has no plateau" {
  readings = List.filled_by(50, at => reading(at, at))
  steadiness = Steadiness { band: 10 * degree, hold: 5s }
  expect find(readings, steadiness) == [] and not is_never_steady(readings, steadiness)
}

type Small = Int where 0 <= it <= 4

test "it matches a model that tries every stretch" (
  steps: List<(Small, Small)>,
  band: Small,
  hold: Small,
) {
  // The model draws the curve in twelfths of a step and of a degree. No step moves by more than 4
  // degrees, so the curve always leaves the band on one of those marks.
  var readings = List<Sample>(), marks = List<(Int, Int)>()
  for (wait, degrees) in steps.first_items(14) {
    if marks.last() is some((time, level)) {
      for part in 1..=12 {
        marks.push((time + wait * part, level + (degrees - level / 12) * part))
      }
    } else {
      marks.push((0, 12 * degrees))
    }

    readings.push(reading(marks[marks.size - 1].0, degrees))
  }

  // These are the longest parts within the band that start, and that end, at each reading. Each has
  // the first and last readings that it holds, and its length.
  var starting = List<(Int, Int, Int)>(), ending = List<(Int, Int, Int)>()
  for at in 0..readings.size {
    mark = 12 * at
    for last in reverse mark..marks.size {
      if spread(marks[mark..=last]) <= 12 * band {
        starting.push((at, last / 12, marks[last].0 - marks[mark].0))
        break
      }
    }

    for first in 0..=mark {
      if spread(marks[first..=mark]) <= 12 * band {
        ending.push((first.ceil_div(12), at, marks[mark].0 - marks[first].0))
        break
      }
    }
  }

  // Going from the longest down, a part is announced if none before it has touched its readings.
  var touched = List.filled(readings.size, false), expected = List<Stretch>()
  for (first, last, lasts) in (starting + ending).sorted_by(part => (-part.2, part.0, -part.1)) {
    is_steadier = lasts > ending[first].2 and lasts > starting[last].2
    is_held = readings[last].time - readings[first].time >= 12s * hold
    if is_steadier and is_held and not touched[first..=last].has(true) {
      expected.push(Stretch { first, last })
    }

    for at in first..=last { touched[at] = true }
  }

  expected.sort_by(stretch => stretch.first)
  expect find(readings, Steadiness { band: band * degree, hold: 12s * hold }) == expected
}

fn spread(marks: [(Int, Int)]) -> Int {
  levels = marks.map(mark => mark.1).sorted()
  levels[levels.size - 1] - levels[0]
}
