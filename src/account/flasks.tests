import ../listener
import ../samples { Experiment, Microliters, Percent, Wait, story_of }

test "I hear when each flask was changed and what it holds, or that the moment never came" (
  experiment: Experiment,
  marks: List<Percent>,
) {
  story = story_of(experiment.setup())
  end = story.samples[story.samples.size - 1]
  times = marks.map(mark => (end.time / 100 * mark).round_down(1s) + 1s).sorted()
  lines = answer(story, :short, none, times.reversed().map(time => Change.at_time(time)), 0s)
  flask_lines = lines.filter(line => line.starts_with("Flask "))
  expect lines.count(line => line.starts_with("The run ends before the clock reaches "))
    == times.count(time => end.time < time - 500ms)
  expect flask_lines.size - 1 == times.count(time => end.time >= time - 500ms)

  var in_pot = story.samples[0].left.sum()
  for index, line in flask_lines {
    expect line.starts_with("Flask {index + 1} ")
    var sample = end
    if index < flask_lines.size - 1 {
      sample =
        story.samples.first_where(one => one.time >= times[index] - 500ms) else panic("it came")
      expect (listener.time_at(line, "is changed") - sample.time).abs() <= 500ms
    }

    caught = in_pot - sample.left.sum()
    expect listener.between(line, "It holds ", ", which")
      == if caught == 0 { "nothing." } else { units.volume(caught) }
    in_pot -= caught
  }

  expect lines[lines.size - 1].starts_with("The pot is left with {units.volume(in_pot)}, ")
}

test "a flask is told with its own change, and the readings of its own drops" {
  story = story_of(samples.benzene_toluene())
  collection = flasks.collect(story, [:at_temperature(90_100), :at_time(2h + 1s)], 0s)
  lines = tell_flasks(story, :full, collection)
  expect lines[0]
    == "The run ends before the clock reaches 2 hours 1 second, so that flask change is not made."
  expect lines[1].contains(", when the thermometer reaches 90.1 degrees Celsius. ")

  // The drop that sets off the change goes into the second flask.
  change = collection.flasks[0].until
  expect_reading(listener.between(lines[2], " and ", " Celsius"), story.samples[change - 1])
  expect_reading(listener.between(lines[5], "between ", " and "), story.samples[change])
}

test "I'm never just told that the run fell short of a number that I heard it reach" (
  experiment: Experiment,
  poured: Microliters,
) {
  var setup = experiment.setup()
  setup.liquids[0].volume = poured * units.microliter
  story = story_of(setup)
  [.., ending, flask, _] = answer(story, :short, none, [], 0s) else panic("they're always told")
  time = listener.time_at(ending, "comes")
  reading = listener.thousandths(listener.between(ending, " turned off at ", ","))
  expect missed_lines(story, [:at_time(time), :at_temperature(reading)]) == []

  heard = listener.between(flask, "It holds ", ",")
  microliters = listener.thousandths(heard) / if heard.contains("microliter") { 1000 } else { 1 }
  for asked in microliters - 60..=microliters + 60 {
    if asked < 1 { continue }
    for line in missed_lines(story, [:at_volume(asked * units.microliter)]) {
      expect line.ends_with(" rounds up to {heard}.") == (asked <= microliters)
    }
  }
}

fn missed_lines(story: Story, changes: [Change]) -> List<Text> {
  tell_flasks(story, :short, flasks.collect(story, changes, 0s))
    .filter(line => line.starts_with("The run ends before "))
}

type TenthsAway = Int where -30 <= it <= 30

test "the thermometer is said to reach my reading only if it wasn't heard to start above it" (
  experiment: Experiment,
  away: TenthsAway,
  wait: Wait,
) {
  story = story_of(experiment.setup())
  delay = wait.delay(story)
  first = listener.thousandths(listener.between(headline(story, 0), " falls at ", " Celsius"))
  for tenths in [Int(away), -1, 0, 1] {
    mark = first + 100 * tenths
    for waited in [0s, delay] {
      line = answer(story, :short, 1, [:at_temperature(mark)], waited)[1]
      is_missed = line.starts_with("The run ends ")
      verb = if mark < first and not is_missed { "is already above" } else { "reaches" }
      heard = listener.between(line, "the thermometer {verb} ", " Celsius")
      expect listener.thousandths(heard) == mark
      if not is_missed {
        expect line.contains(" at the start, when ") == (mark <= first)
      }
    }
  }
}

test "a missed change at a reading below the first drop's is told as any other" {
  expect answer(story_of(samples.benzene_toluene()), :short, 1, [:at_temperature(50_000)], 9h)[1]
    == "The run ends too soon after the thermometer reaches 50 degrees Celsius, so that flask change is not made."
}

test "by the times that I hear, no flask is changed before my delay is over, and no event moves" (
  experiment: Experiment,
  detail: Detail,
  marks: List<Percent>,
  wait: Wait,
) {
  story = story_of(experiment.setup())
  end = story.samples[story.samples.size - 1]
  delay = wait.delay(story)
  changes = marks.flat_map(mark => [
    Change.at_event(1 + mark % story.events.size),
    Change.at_temperature(end.thermometer - (100 - mark) * 500),
    Change.at_time((end.time / 100 * mark).round_down(1s) + 1s),
    Change.at_volume((1 + mark * mark * mark) * units.microliter),
  ])

  lines = answer(story, detail, none, changes, delay)
  told = tell(story, detail)
  expect lines[..told.size] == told
  for line in lines[told.size..] { expect_speakable(line) }

  // Each flask is due just when it's changed with no delay, as long as there's time for it.
  prompt = answer(story, detail, none, changes, 0s).filter(line => line.contains(" is changed "))
  delayed = lines.filter(line => line.contains(" is changed "))
  expect delayed.map(line => listener.time_at(line, "is due"))
    == prompt
      .map(line => listener.time_at(line, "is changed"))
      .filter(due => due + delay <= end.time + 500ms)
  expect delayed.size + lines.count(line => line.starts_with("The run ends too soon after "))
    == prompt.size
  for line in delayed {
    expect listener.time_at(line, "is changed") - listener.time_at(line, "is due") >= delay
  }
}

test "a total that's reached too late for the delay isn't said to fall short" {
  changes: List<Change> = [:at_volume(95 * units.milliliter), :at_temperature(110_600)]
  expect answer(story_of(samples.benzene_toluene()), :short, 1, changes, 30m)[1..3] == [
    "The run ends too soon after the total collected reaches 95 milliliters, so that flask change is not made.",
    "The run ends too soon after the thermometer reaches 110.6 degrees Celsius, so that flask change is not made.",
  ]
}
