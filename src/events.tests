import math { tau }
import ./samples { BandTenths, sample_at, steadiness_of, usual }
import ./setup { Setup }
import ./units

// Takes a sample each minute, from its degrees and the first of two liquids' percentage in the
// drop.
fn events_of(rows: [(Int, F64)]) -> List<(Int, Kind)> {
  taken = List.filled_by(rows.size, at => {
    (degrees, percent) = rows[at]
    sample_at(60.0 * F64(at), F64(degrees), [percent / 100.0, 1.0 - percent / 100.0])
  })

  find(taken, usual, 95).map(event => (Int(event.at), event.kind))
}

test "a clean separation is two plateaus, with a rise and the changes of purity between them" {
  rows = [
    (60, 99.0),
    (60, 99.0),
    (61, 95.0),
    (70, 60.0),
    (80, 40.0),
    (90, 5.0),
    (90, 1.0),
    (90, 1.0),
  ]
  expect events_of(rows) == [
    (0, :start),
    (0, :plateau(Stretch { first: 0, last: 2 })),
    (2, :rise(Stretch { first: 2, last: 5 })),
    (3, :turns_impure(0)),
    (4, :takes_over(1)),
    (5, :turns_pure(1)),
    (5, :plateau(Stretch { first: 5, last: 7 })),
    (7, :end),
  ]
}

test "events at the same moment keep a sensible order" {
  expect events_of([(60, 99.0), (90, 1.0)]) == [
    (0, :start),
    (0, :rise(Stretch { first: 0, last: 1 })),
    (1, :turns_impure(0)),
    (1, :takes_over(1)),
    (1, :turns_pure(1)),
    (1, :end),
  ]
}

test "the main liquid doesn't change for a lead of one millionth" {
  var taken = samples_of([
    Drop { degrees: 0, first: 12, second: 8 },
    Drop { degrees: 0, first: 8, second: 8 },
  ])
  taken[1].log_drop = [0.4.ln(), 0.400001.ln(), 0.199999.ln()]
  expect find(taken, usual, 95).map(event => event.kind) == [:start, :end]

  taken[1].log_drop = [0.4.ln(), 0.400002.ln(), 0.199998.ln()]
  expect find(taken, usual, 95).map(event => event.kind) == [:start, :takes_over(1), :end]
}

test "a move within the band isn't a rise, and a fall isn't called one" {
  expect events_of([(60, 70.0), (61, 70.0)]) == [(0, :start), (1, :end)]
  expect events_of([(60, 70.0), (58, 70.0)])[1] == (0, :fall(Stretch { first: 0, last: 1 }))
}

// A drop of three liquids in twentieths, so that shares often tie or sit on the limit of purity.
data Drop { degrees: FewDegrees, first: Twentieths, second: Twentieths }

type FewDegrees = Int where 0 <= it <= 4
type Twentieths = Int where 0 <= it <= 20
type Drops = List<Drop> where 1 <= it.size <= 30

fn Drop.percents(self) -> List<Int> {
  second = min(@second, 20 - @first)
  [5 * @first, 5 * second, 5 * (20 - @first - second)]
}

fn samples_of(drops: [Drop]) -> List<Sample> {
  List.filled_by(drops.size, at => {
    shares = drops[at].percents().map(percent => F64(percent) / 100.0)
    sample_at(60.0 * F64(at), F64(drops[at].degrees), shares)
  })
}

type TenthsAboveHalf = Int where 501 <= it <= 999

test "changes of purity and of the main liquid match a model in whole percents" (
  drops: Drops,
  drawn: TenthsAboveHalf,
) {
  limit = each(drawn, 550, 950)
  var expected = List<Event>(), leader = 0
  for at, drop in drops {
    before = drops[max(at - 1, 0)].percents()
    now = drop.percents()
    for liquid in 0..3 {
      if before[liquid] * 10 >= limit > now[liquid] * 10 {
        expected.push(Event { at, kind: :turns_impure(liquid) })
      }
    }

    // A liquid has to pass the main one, and not just draw level with it.
    earlier_leader = leader
    for liquid in 0..3 {
      if now[liquid] > now[leader] { leader = liquid }
    }

    if at > 0 and leader != earlier_leader {
      expected.push(Event { at, kind: :takes_over(leader) })
    }

    for liquid in 0..3 {
      if before[liquid] * 10 < limit <= now[liquid] * 10 {
        expected.push(Event { at, kind: :turns_pure(liquid) })
      }
    }
  }

  told = find(samples_of(drops), usual, Tenths.units(limit))
  expect told.filter(event => event.kind is :turns_impure(_) | :takes_over(_) | :turns_pure(_))
    == expected
}

test "each gap between plateaus is told as one move, or else ends within a band" (drops: Drops) {
  taken = samples_of(drops)
  told = find(taken, usual, 95)
  expect told[0] == Event { at: 0, kind: :start }
  expect told[told.size - 1] == Event { at: drops.size - 1, kind: :end }

  var ends: List<Size> = [0]
  for plateau in plateaus_in(taken, usual) { ends.extend([plateau.first, plateau.last]) }
  ends.push(drops.size - 1)

  var expected = List<Kind>()
  for pair in ends.chunks(2) {
    gap = Stretch { first: pair[0], last: pair[1] }
    gain = drops[gap.last].degrees - drops[gap.first].degrees
    if gain >= 2 { expected.push(:rise(gap)) }
    if gain <= -2 { expected.push(:fall(gap)) }
  }

  expect told.map(event => event.kind).filter(kind => kind is :rise(_) | :fall(_)) == expected
}

test "liquids that boil alike don't flicker, at a tie or at the limit of purity" {
  var setup = samples.benzene_toluene()
  setup.liquids[1].curve = setup.liquids[0].curve
  setup.liquids[0].volume = each(60, 19 * 60) * units.milliliter
  expect find(still.run(setup, 2), usual, 95).map(event => event.kind)
    == [:start, :plateau(Stretch { first: 0, last: 190 }), :end]
}

test "three liquids in a good column give three plateaus" {
  taken = still.run(Setup { ..samples.three_alkanes(), returned_percent: 95.0 }, 2)
  expect find(taken, usual, 95).count(event => event.kind is :plateau(_)) == 3
}

fn plateaus_in(taken: [Sample], steadiness: Steadiness) -> List<Stretch> {
  find(taken, steadiness, 95).filter_map(event => {
    :plateau(stretch) = event.kind else return none
    stretch
  })
}

// A made-up climb whose pace comes in smooth waves. Each wave rises by 100 bands, and is counted in
// eighths. It's slowest at 0, gathers speed until 4, and slows again until 8.
data Climb { from: Eighth, eighths: Eighths, steps: StepsPerEighth, swell: Swell, band: NarrowBand }

type Eighth = Int where 0 <= it <= 7
type Eighths = Int where 1 <= it <= 18
type StepsPerEighth = Int where 30 <= it <= 150

// Each climb below has to leave its band, and the slowest gains only a few degrees.
type NarrowBand = BandTenths where it <= 20

// How far the pace strays from its average.
table Swell | share: F64 {
  strong    | 0.9
  mild      | 0.1
  faint     | 0.0005
}

fn Climb.samples(self) -> List<Sample> {
  List.filled_by(@eighths * @steps + 1, at => {
    // As in a real run, the steps take unequal times.
    evenly = (F64(@from) + F64(at) / F64(@steps)) / 8.0
    waves = evenly + 0.1 * (8.0 * tau * evenly).sin() / (8.0 * tau)
    celsius = 60.0 + 10.0 * F64(@band) * (waves - @swell.share * (tau * waves).sin() / tau)
    sample_at(2000.0 * (waves - F64(@from) / 8.0), celsius)
  })
}

// The samples at which the climb is slower than on either side, as far as it goes.
fn Climb.pauses(self) -> List<Int> {
  var pauses = List<Int>()
  for passed in 0..=@eighths {
    eighth = (@from + passed) % 8
    was_slowing = passed == 0 or eighth == 0 or eighth > 4
    will_gather = passed == @eighths or eighth < 4
    if was_slowing and will_gather { pauses.push(passed * @steps) }
  }

  pauses
}

test "a smooth climb has a plateau around each pause, and nowhere else" (climb: Climb) {
  told = plateaus_in(climb.samples(), steadiness_of(climb.band, 1))
  pauses = climb.pauses()
  expect told.size == pauses.size
  for index, pause in pauses { expect told[index].first <= pause <= told[index].last }
}

type Milliliters = Int where 1 <= it <= 200

// With no middle liquid, the climb gathers speed and then slows, or does just one of the two.
test "two liquids have no plateau but an opening and a closing one" (
  benzene: Milliliters,
  stages: samples.FewStages,
  reflux: samples.Reflux,
  band: NarrowBand,
) {
  var setup = Setup { ..samples.benzene_toluene(), stages, returned_percent: reflux.percent }
  setup.liquids[0].volume = benzene * units.milliliter
  taken = still.run(setup, 4)
  for plateau in plateaus_in(taken, steadiness_of(band, 1)) {
    expect plateau.first == 0 or plateau.last == taken.size - 1
  }
}

type Plenty = Int where 150 <= it <= 2000

// With this much benzene and no column, the climb begins at its slowest.
test "a climb that gathers speed from the first drop has a plateau from the start" (
  benzene: Plenty,
  band: NarrowBand,
) {
  var setup = Setup { ..samples.benzene_toluene(), stages: 0 }
  setup.liquids[0].volume = benzene * units.milliliter
  taken = still.run(setup, 4)
  opening = plateaus_in(taken, steadiness_of(band, 1))[0]
  expect opening.first == 0
  expect taken[opening.last + 1].thermometer - taken[0].thermometer >= band * 100
}
