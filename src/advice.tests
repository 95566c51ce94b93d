import ./flasks { Change }
import ./plateaus { Steadiness }
import ./samples { Experiment }
import ./setup { Setup }
import ./story { Story }
import ./units { degree, max_volume, microliter, milliliter }

fn flask_of(contents: [Volume]) -> Flask { Flask { from: 0, until: 1, contents, ended_by: none } }

test "a flask recovers a liquid from exactly the purity up, however large it is" {
  twentieth = each(1, max_volume / 20)
  expect recovered([flask_of([19 * twentieth, twentieth])], 0, 95) == 19 * twentieth
  expect recovered([flask_of([19 * twentieth - 1, twentieth])], 0, 95) == 0
}

test "what's recovered is the liquid alone, from each flask where it's pure" {
  filled = [
    flask_of([98, 2]),
    flask_of([0, 0]),
    flask_of([60, 40]),
    flask_of([96, 4]),
    flask_of([1, 30]),
  ]
  expect recovered(filled, 0, 95) == 98 + 96
  expect recovered(filled, 1, 95) == 30
  expect recovered(filled, 1, 99.9) == 0
}

fn story_of(setup: Setup, purity: Purity = 95) -> Story {
  Story.new(setup, Steadiness { band: degree, hold: 2m }, purity, steps_per_percent: 2)
}

// Every total that the account can speak, up to all that was poured in.
fn every_spoken_total(story: Story) -> List<Volume> {
  poured = story.setup.liquids.sum(liquid => Int(liquid.volume))
  var totals = List<Volume>()
  for total in microliter..milliliter by microliter { totals.push(total) }
  for total in milliliter..=poured by milliliter / 10 { totals.push(total) }
  totals
}

// Each step where a spoken total changes the flask, with the lowest that does, by trying them all.
fn stops_by_trial(story: Story) -> List<(Size, Volume)> {
  changes = every_spoken_total(story).map(total => Change.at_volume(total))
  var stops = List<(Size, Volume)>()
  for flask in flasks.collect(story, changes).flasks {
    if flask.ended_by is some(:at_volume(total)) and flask.from < flask.until {
      stops.push((flask.until, total))
    }
  }

  stops
}

test "a step's total is the lowest spoken one that changes the flask there" {
  var setup = samples.benzene_toluene()
  setup.liquids[0].volume = each(1, 137, 1500, 7777, 40_000) * microliter
  setup.liquids[1].volume = setup.liquids[0].volume
  story = story_of(setup)
  var stops = List<(Size, Volume)>()
  for at, total in spoken_totals(story) {
    if total is some(lowest) { stops.push((at, lowest)) }
  }

  expect stops == stops_by_trial(story)
}
