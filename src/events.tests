import ./samples
import ./setup { Setup }
import ./units

const usual = Steadiness { band: 1000, hold: 2m }

// Takes a sample each minute, from its degrees and the first of two liquids' percentage in the
// drop.
fn events_of(rows: [(Int, F64)]) -> List<(Int, Kind)> {
  taken = List.filled_by(rows.size, at => {
    (degrees, percent) = rows[at]
    Sample {
      time: 1m * at,
      thermometer: degrees * 1000,
      pot_temperature: degrees * 1000,
      left: [1, 1],
      log_drop: [(percent / 100.0).ln(), (1.0 - percent / 100.0).ln()],
    }
  })

  find(taken, usual, 95).map(event => (Int(event.at), event.kind))
}

test "a clean separation is two plateaus, with a rise and the changes of purity between them" {
  rows = [
    (60, 99.0),
    (60, 99.0),
    (61, 95.0),
    (70, 60.0),
    (80, 40.0),
    (90, 5.0),
    (90, 1.0),
    (90, 1.0),
  ]
  expect events_of(rows) == [
    (0, :start),
    (0, :plateau(Stretch { first: 0, last: 2 })),
    (2, :rise(Stretch { first: 2, last: 5 })),
    (3, :turns_impure(0)),
    (4, :takes_over(1)),
    (5, :turns_pure(1)),
    (5, :plateau(Stretch { first: 5, last: 7 })),
    (7, :end),
  ]
}

test "events at the same moment keep a sensible order" {
  expect events_of([(60, 99.0), (90, 1.0)]) == [
    (0, :start),
    (0, :rise(Stretch { first: 0, last: 1 })),
    (1, :turns_impure(0)),
    (1, :takes_over(1)),
    (1, :turns_pure(1)),
    (1, :end),
  ]
}

test "a move within the band isn't a rise, and a fall isn't called one" {
  expect events_of([(60, 70.0), (61, 70.0)]) == [(0, :start), (1, :end)]
  expect events_of([(60, 70.0), (58, 70.0)])[1] == (0, :fall(Stretch { first: 0, last: 1 }))
}

test "liquids that boil alike don't flicker, at a tie or at the limit of purity" {
  var setup = samples.benzene_toluene()
  setup.liquids[1].curve = setup.liquids[0].curve
  setup.liquids[0].volume = each(60, 19 * 60) * units.milliliter
  expect find(still.run(setup, 2), usual, 95).map(event => event.kind)
    == [:start, :plateau(Stretch { first: 0, last: 190 }), :end]
}

test "three liquids in a good column give three plateaus" {
  taken = still.run(Setup { ..samples.three_alkanes(), returned_percent: 95.0 }, 2)
  expect find(taken, usual, 95).count(event => event.kind is :plateau(_)) == 3
}
