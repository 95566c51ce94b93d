import ./flasks { Change, flask_of }
import ./samples { Experiment, Microliters, Wait, story_of }
import ./story { Story }
import ./units { max_volume, microliter, milliliter }

test "a flask recovers a liquid from exactly the purity up, however large it is" {
  twentieth = each(1, max_volume / 20)
  expect recovered([flask_of([19 * twentieth, twentieth])], 0, 95) == 19 * twentieth
  expect recovered([flask_of([19 * twentieth - 1, twentieth])], 0, 95) == 0
}

test "what's recovered is the liquid alone, from each flask where it's pure" {
  filled = [
    flask_of([98, 2]),
    flask_of([0, 0]),
    flask_of([60, 40]),
    flask_of([96, 4]),
    flask_of([1, 30]),
  ]
  expect recovered(filled, 0, 95) == 98 + 96
  expect recovered(filled, 1, 95) == 30
  expect recovered(filled, 1, 99.9) == 0
}

// Every total that the account can speak, up to all that was poured in.
fn every_spoken_total(story: Story) -> List<Volume> {
  poured = story.setup.liquids.sum(liquid => Int(liquid.volume))
  var totals = List<Volume>()
  for total in microliter..milliliter by microliter { totals.push(total) }
  for total in milliliter..=poured by milliliter / 10 { totals.push(total) }
  totals
}

// Each step where a spoken total changes the flask, with the lowest that does, by trying them all.
fn stops_by_trial(story: Story, delay: Duration) -> List<(Size, Volume)> {
  changes = every_spoken_total(story).map(total => Change.at_volume(total))
  var stops = List<(Size, Volume)>()
  for flask in flasks.collect(story, changes, delay).flasks {
    if flask.ended_by?.change is some(:at_volume(total)) and flask.from < flask.until {
      stops.push((flask.until, total))
    }
  }

  stops
}

test "a step's total is the lowest spoken one that changes the flask there" {
  var setup = samples.benzene_toluene()
  setup.liquids[0].volume = each(1, 137, 1500, 7777, 40_000) * microliter
  setup.liquids[1].volume = setup.liquids[0].volume
  story = story_of(setup)
  delay = each(0s, 1s, 20s, 9h)
  var stops = List<(Size, Volume)>()
  for at, total in delayed(story, spoken_totals(story), delay) {
    if total is some(lowest) { stops.push((at, lowest)) }
  }

  expect stops == stops_by_trial(story, delay)
}

// What one flask recovers: each liquid whose unrounded share is at least the purity.
fn gain_by_hand(before: [Volume], after: [Volume], purity: Purity) -> Int {
  held = before.sum() - after.sum()
  var gain = 0
  for liquid in 0..before.size {
    amount = before[liquid] - after[liquid]
    if amount * 1000 >= held * purity.units { gain += amount }
  }

  gain
}

// The lowest of these is the best: the most recovered, the fewest changes, then the lowest totals.
fn standing(gain: Int, totals: [Volume]) -> (Int, Int, List<Volume>) {
  (-gain, totals.size, totals)
}

// Tries every set of the stops.
fn best_of_every_set(run: [Sample], stops: [(Size, Volume)], purity: Purity) -> List<Change> {
  var best = standing(0, [])
  for set in 0..(1 << stops.size) {
    var gain = 0, from = 0, totals = List<Volume>()
    for index, (at, total) in stops {
      if (set >> index) % 2 == 0 { continue }
      gain += gain_by_hand(run[from].left, run[at].left, purity)
      totals.push(total)
      from = at
    }

    gain += gain_by_hand(run[from].left, run[run.size - 1].left, purity)
    if standing(gain, totals) < best { best = standing(gain, totals) }
  }

  best.2.map(total => Change.at_volume(total))
}

// With so few picoliters to a drop, ties are common, and a liquid can be pure again and again.
type Picoliters = Int where 0 <= it <= 4
data Drop { amounts: [Picoliters; 3], can_change_before: Bool }
type Drops = List<Drop> where 1 <= it.size <= 10

table Strictness | purity: Purity {
  barely         | 50.1
  loose          | 60
  middling       | 75
  strict         | 99.9
}

test "no set of changes beats the advice, whatever the drops hold" (
  drops: Drops,
  strictness: Strictness,
) {
  var sample = samples.sample_at(0.0, 0.0)
  sample.left = List.filled_by(3, liquid => drops.sum(drop => Int(drop.amounts[liquid])))

  var run: List<Sample> = [sample], totals = List<Volume?>(), stops = List<(Size, Volume)>()
  for at, drop in drops {
    totals.push(if drop.can_change_before { at + 1 } else { none })
    if drop.can_change_before { stops.push((at, at + 1)) }
    for liquid, amount in drop.amounts { sample.left[liquid] -= amount }
    run.push(sample)
  }

  totals.push(none)
  expect stops_of(best_plans(run, totals, strictness.purity)).map(at => Change.at_volume(at + 1))
    == best_of_every_set(run, stops, strictness.purity)
}

// Works forward, and keeps the best totals that end at each stop. It tries every flask.
fn best_of_every_flask(story: Story, delay: Duration) -> List<Change> {
  stops: List<(Size, Volume)> =
    [(0, 0)] + stops_by_trial(story, delay) + [(story.samples.size - 1, 0)]
  var best: List<(Int, Int, List<Volume>)> = [standing(0, [])]
  for index in 1..stops.size {
    (until, total) = stops[index]
    ways = List.filled_by(index, earlier => {
      gain =
        gain_by_hand(story.samples[stops[earlier].0].left, story.samples[until].left, story.purity)
      standing(gain - best[earlier].0, best[earlier].2 + [total])
    })

    best.push(ways.min() else panic("the start is always a way"))
  }

  totals = best[best.size - 1].2
  totals[..totals.size - 1].map(total => Change.at_volume(total))
}

test "the advice for a real run is what a slow search finds" (
  experiment: Experiment,
  poured: [Microliters; 4],
  purity: Purity,
  wait: Wait,
) {
  set_time_limit(120s)
  var setup = experiment.setup()
  for at, edit liquid in setup.liquids { liquid.volume = poured[at] * microliter }
  story = story_of(setup, purity: purity)
  for delay in [0s, wait.delay(story)] {
    expect best_changes(story, delay) == best_of_every_flask(story, delay)
  }
}
