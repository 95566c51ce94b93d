import ./column
import ./samples { Experiment, Percent, Wait, story_of }
import ./setup { Setup }
import ./story { NoSuchEvent }
import ./units { degree, milliliter }
import ./vapor

// A made-up flask, for tests that only look at what it holds.
pub fn flask_of(contents: [Volume]) -> Flask {
  Flask { from: 0, until: 1, contents, held: contents.sum(), ended_by: none }
}

fn Flask.share(self, liquid: Int) -> F64 { F64(@contents[liquid]) / F64(@contents.sum()) }

test "with no change, one flask collects everything" {
  collection = collect(story_of(samples.benzene_toluene()), [], 0s)
  expect collection.flasks.size == 1 and collection.missed == []
  expect units.volume(collection.flasks[0].contents.sum()) == "95 milliliters"
}

test "changes are made at the first drop that meets them, in the order of time" {
  story = story_of(samples.benzene_toluene())
  flasks = collect(
    story,
    [:at_time(40m), :at_temperature(90 * degree), :at_volume(10 * milliliter)],
    0s,
  ).flasks
  expect flasks.map(flask => flask.ended_by?.change)
    == [:at_volume(10 * milliliter), :at_temperature(90 * degree), :at_time(40m), none]
  expect flasks[0].until == 20
  expect story.samples[flasks[1].until - 1].thermometer
    < 89_950
    <= story.samples[flasks[1].until].thermometer
  expect story.samples[flasks[2].until - 1].time
    < 40m - 500ms
    <= story.samples[flasks[2].until].time
}

test "the last numbers of the account are reached, and anything beyond them is missed" {
  story = story_of(samples.benzene_toluene())
  end = units.to_second(story.samples[story.samples.size - 1].time)
  reached: List<Change> = [:at_temperature(110_600), :at_time(end), :at_volume(95 * milliliter)]
  beyond: List<Change> = [
    :at_temperature(110_700),
    :at_time(end + 1s),
    :at_volume(95_001 * units.microliter),
  ]
  collection = collect(story, reached + beyond, 0s)
  expect collection.flasks.size == 4
  expect collection.missed == beyond.map(change => Missed { change, was_due: false })
}

test "a change at the start, or at the moment of another, leaves a flask empty" {
  changes: List<Change> = [:at_temperature(0), :at_event(4), :at_event(4)]
  flasks = collect(story_of(samples.benzene_toluene()), changes, 0s).flasks
  expect flasks.map(flask => flask.contents.sum() == 0) == [true, false, true, false]
}

test "a small volume isn't reached before the first drop of a large run" {
  var setup = samples.benzene_toluene()
  setup.liquids[0].volume = 2000 * milliliter
  expect collect(story_of(setup), [:at_volume(units.microliter)], 0s).flasks[0].until == 1
}

test "a volume that is a whole number of steps is reached at that step" (experiment: Experiment) {
  story = story_of(experiment.setup())
  step = story.setup.liquids.sum(liquid => Int(liquid.volume)) / 200
  changes = List.filled_by(190, at => Change.at_volume((at + 1) * step))
  collection = collect(story, changes, 0s)
  expect collection.missed == []
  for at, flask in collection.flasks[..190] { expect flask.until == at + 1 }
}

test "a change at an event that doesn't exist is refused" {
  story = story_of(samples.benzene_toluene())
  expect collect(story, [:at_event(each(0, 9))], 0s) fails NoSuchEvent { last: 8, .. }
}

test "changing at the changes of purity gives pure flasks, and loses nothing" (
  experiment: Experiment,
) {
  story = story_of(experiment.setup())
  var changes = List<Change>()
  for index, event in story.events {
    if event.kind is :turns_pure(_) | :turns_impure(_) { changes.push(:at_event(index + 1)) }
  }

  flasks = collect(story, changes, 0s).flasks
  for flask in flasks {
    some(:at_event(number)) = flask.ended_by?.change else continue
    :turns_impure(liquid) = story.events[number - 1].kind else continue
    if flask.until == 1 {
      // Only the first drop was pure, and the flask gets all of the first step.
      expect flask.share(liquid).is_near(first_step(story.setup)[liquid].exp(), 0.001)
    } else {
      expect flask.share(liquid) > 0.9499
    }
  }

  left = story.samples[story.samples.size - 1].left
  for at, liquid in story.setup.liquids {
    expect flasks.sum(flask => Int(flask.contents[at])) + left[at] == liquid.volume
  }
}

// The logarithms of the shares in all that the first step of a `story_of` collects.
fn first_step(setup: Setup) -> List<F64> {
  step_share = 0.01 / F64(samples.few_steps_per_percent)
  log_poured = vapor.log_shares(setup.liquids.map(liquid => F64(liquid.volume).ln()))
  column.Column.new(setup, setup.liquids).separate(log_poured, step_share, log_poured).log_drop
}

fn spoken_seconds(story: Story, at: Size) -> Int {
  (story.samples[at].time.micros() + 500_000) / 1_000_000
}

test "with no delay, a change is made at its own step, among others of the same second" {
  changes = List.filled_by(190, at => Change.at_volume((at + 1) * milliliter / 2))
  for at, flask in collect(story_of(samples.quick_benzene_toluene()), changes, 0s).flasks[..190] {
    expect flask.ended_by == Swap { change: changes[at], due: at + 1, made: at + 1 }
    expect flask.until == at + 1
  }
}

test "changes that land on one step keep the order that they were due in" {
  story = story_of(samples.quick_benzene_toluene())
  sooner = Change.at_volume(story.collected(0, story.events[3].at - 1).sum())
  [first, second, _] = collect(story, [:at_event(4), sooner], 5s).flasks else panic("both are made")
  due = story.events[3].at
  expect first.ended_by == Swap { change: sooner, due: due - 1, made: first.until }
  expect second.ended_by?.due == due
  expect first.until == second.until and first.held > 0 and second.held == 0
}

test "a delay that ends on the last step is in time, and any longer one is too late" {
  story = story_of(samples.benzene_toluene())
  last = story.samples.size - 1
  rest = 1s * (spoken_seconds(story, last) - spoken_seconds(story, story.events[3].at))
  expect collect(story, [:at_event(4)], rest).flasks.map(flask => flask.until) == [last, last]
  expect collect(story, [:at_event(4), :at_time(9h)], each(rest + 1s, units.max_time)).missed == [
    Missed { change: :at_event(4), was_due: true },
    Missed { change: :at_time(9h), was_due: false },
  ]
}

type Watts = Int where 1 <= it <= 20_000

test "each change waits from its own due step, until the first that's late enough" (
  experiment: Experiment,
  watts: Watts,
  marks: List<Percent>,
  wait: Wait,
) {
  story = story_of(Setup { ..experiment.setup(), watts: F64(watts) })
  last = story.samples.size - 1
  seconds = wait.delay(story).seconds()
  changes = marks.flat_map(mark => [
    Change.at_event(1 + mark % story.events.size),
    Change.at_temperature(story.samples[last * mark / 110].thermometer),
    Change.at_time(story.samples[last].time / 100 * mark),
    Change.at_volume(story.samples[0].left.sum() * mark / 100),
  ])

  // This takes the changes as they're made with no delay, and walks on from each.
  var expected = List<(Swap?, Size)>(), too_late = 0
  for flask in collect(story, changes, 0s).flasks {
    change = flask.ended_by?.change else continue
    var at = flask.until
    while at <= last and spoken_seconds(story, at) < spoken_seconds(story, flask.until) + seconds {
      at += 1
    }

    if at <= last {
      expected.push((Swap { change, due: flask.until, made: at }, at))
    } else {
      too_late += 1
    }
  }

  delayed = collect(story, changes, 1s * seconds)
  expect delayed.flasks.map(flask => (flask.ended_by, flask.until)) == expected + [(none, last)]
  expect delayed.missed.count(one => one.was_due) == too_late
}
