import ../listener
import ../samples { BandTenths, Experiment, HoldSeconds, Wait, story_of }

test "advice only adds lines at the end, and they can be spoken" (
  experiment: Experiment,
  detail: Detail,
  one_event: Bool,
  changes: List<Change>,
  wait: Wait,
) {
  story = story_of(experiment.setup())
  event = if one_event { some(2) } else { none }
  possible = without_missing_events(story, changes)
  delay = each(0s, wait.delay(story))
  plain = answer(story, detail, event, possible, delay)
  advised = answer(story, detail, event, possible, delay, advise: true)
  expect advised[..plain.size] == plain
  expect advised[plain.size].starts_with("The advice for 95 percent purity has ")
  for line in advised[plain.size..] { expect_speakable(line) }
}

// The totals of the advised changes, as she'd type them after hearing them.
fn heard_changes(lines: [Text]) -> List<Change> {
  lines
    .filter(line => line.starts_with("Advised flask ") and line.contains(" is changed "))
    .map(line => {
      microliters =
        listener.thousandths(listener.between(line, "collected reaches ", " milliliter"))
      Change.at_volume(microliters * units.microliter)
    })
}

test "making the advised changes gives just the advised flasks, and what was promised" (
  experiment: Experiment,
  purity: events.Purity,
  wait: Wait,
) {
  story = story_of(experiment.setup(), purity: purity)
  delay = each(0s, wait.delay(story))
  advised = tell_advice(story, :full, delay, none)
  changes = heard_changes(advised)
  collection = flasks.collect(story, changes, delay)
  hers = tell_flasks(story, :full, collection)
  count = story.setup.liquids.size
  expect hers[..hers.size - 1] == advised[1..advised.size - count].map(line => {
    line.replace("Advised flask ", "Flask ").cut_text(" The change ").0 + ""
  })

  for line in tell_advice(story, :full, delay, collection.flasks).last_items(count) {
    promised = if line.contains("recovers no ") {
      "none"
    } else {
      listener.between(line, ", which is ", ". ")
    }

    expect line.contains(" Your flasks recover {promised}.")
  }
}

test "her changes, band and hold don't affect the advised totals" (
  experiment: Experiment,
  tenths: BandTenths,
  seconds: HoldSeconds,
  changes: List<Change>,
) {
  story = story_of(experiment.setup(), samples.steadiness_of(tenths, seconds))
  expect heard_changes(
    answer(story, :short, none, without_missing_events(story, changes), 0s, advise: true)
  ) == heard_changes(tell_advice(story_of(experiment.setup()), :short, 0s, none))
}

test "an advised change is placed where its total is reached, and I'm told to go by that" (
  experiment: Experiment,
  purity: events.Purity,
  wait: Wait,
) {
  story = story_of(experiment.setup(), purity: purity)
  delay = each(0s, wait.delay(story))
  lines = tell_advice(story, :short, delay, none)
  changes = heard_changes(lines)
  expect lines[0].contains(" Go by the totals ") != changes.is_empty()

  prompt = flasks.collect(story, changes, 0s).flasks
  for index in 0..changes.size {
    reached = prompt[index].until
    verb = if delay == 0s { "comes" } else { "is due" }
    place = listener.between(lines[index + 1], " The change {verb} after event ", " Celsius")
    expect_reading(listener.between(place, ", at ", " degree"), story.samples[reached])
    number = listener.thousandths(place) / 1000
    expect story.events[number - 1].at <= reached
    expect story.events[number..].all(event => event.at > reached)
  }
}

// This flask, with its change due and made at other samples.
fn swapped(flask: Flask, due: Size, made: Size) -> Flask {
  swap = flask.ended_by else panic("it's changed")
  Flask { ..flask, until: made, ended_by: flasks.Swap { ..swap, due, made } }
}

test "a change on an event's own step comes after the last event there" {
  story = story_of(samples.benzene_toluene())
  filled = flasks.collect(story, [:at_event(1), :at_event(4)], 0s).flasks
  expect filled.map(flask => landmark(story, flask).cut(',').0 + "")
    == [" The change comes after event 2", " The change comes after event 4", ""]
  made = filled[1].until
  expect landmark(story, swapped(filled[1], made - 1, made - 1)).contains(" comes after event 3,")
  expect landmark(story, swapped(filled[1], made - 1, made)).contains(" is due after event 3,")
}

test "I'm told to have two flasks ready just where I hear that two advised swaps overlap" (
  experiment: Experiment,
  purity: events.Purity,
  detail: Detail,
  wait: Wait,
) {
  // Made-up mixtures seldom have two changes that are close together, and the alkanes do.
  setup = each(experiment.setup(), samples.three_alkanes())
  story = story_of(setup, purity: purity)
  lines = tell_advice(story, detail, wait.delay(story), none)
  var last_changed = 0s, overlaps = 0
  for index, line in lines.filter(line => line.contains(", and is changed ")) {
    if listener.time_at(line, "is due") < last_changed {
      overlaps += 1
      expect line.ends_with(
        " Celsius. That is before advised flask {index} is changed, so have two empty flasks ready."
      )
    }

    last_changed = listener.time_at(line, "is changed")
  }

  expect lines.count(line => line.contains("two empty flasks")) == overlaps
}

test "swaps don't overlap if their times are spoken alike, and hers are never said to" {
  story = story_of(samples.quick_benzene_toluene())
  flask = flasks.collect(story, [:at_time(9s)], 1s).flasks[0]
  second = story.samples.find_where(sample => sample.time >= 1500ms) else panic("it runs on")
  expect story.samples[second].time < story.samples[second + 1].time < 2500ms
  for due in 1..=second + 1 {
    next = Flask { ..swapped(flask, due, flask.until), from: second + 1 }
    expect tell_advised_flask(story, :short, 2, next)[0].ends_with(" flasks ready.")
      == (due < second)
    expect not tell_flask(story, :short, 2, next)[0].contains(" flasks ready")
  }
}

test "her flasks are compared if she asked for any change, even one that's missed" {
  story = story_of(samples.benzene_toluene())
  expect not answer(story, :short, none, [], 0s, advise: true)
    .any(line => line.contains("Your flask"))
  told = answer(story, :short, none, [:at_time(9h)], 0s, advise: true)
  expect told.last_items(2).all(line => line.ends_with(" milliliters. Your flasks recover none."))
}

test "each flask that's spoken as the purity but is below it is named, and no other" {
  hers = [[9495, 505], [0, 0], [9500, 500], [9494, 506], [9499, 501], [9504, 496], [504, 9496]].map(
    amounts => flasks.flask_of(amounts.map(amount => amount * units.microliter))
  )
  story = story_of(samples.benzene_toluene())
  short = "falls just short of 95 percent, though it rounds up to that."
  expect comparison(story, hers, 0)
    == " Your flasks recover 19 milliliters. Your flask 1 {short} Your flask 5 {short}"
  expect comparison(story, hers, 1) == " Your flasks recover none. Your flask 7 {short}"
}

test "she may do better than the advice, between spoken totals" {
  var setup = samples.benzene_toluene()
  for edit liquid in setup.liquids { liquid.volume /= 10 }
  story = story_of(setup, steps_per_percent: 10)
  told = answer(story, :short, 1, [:at_volume(3640 * units.microliter)], 0s, advise: true)
  expect told[told.size - 2].ends_with(
    "benzene, which is 3.4 milliliters. Your flasks recover 3.5 milliliters."
  )
}
