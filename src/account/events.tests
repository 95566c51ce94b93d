import ../listener
import ../samples { BandTenths, Experiment, HoldSeconds, story_of }
import ../setup { Setup }

test "the thermometer reads what I'm told, all the time that a plateau is said to last" (
  experiment: Experiment,
  tenths: BandTenths,
  seconds: HoldSeconds,
) {
  story = story_of(experiment.setup(), samples.steadiness_of(tenths, seconds))
  lines = tell(story, :short)
  plateaus = lines.filter_map(line => listener.plateau(line))
  expect plateaus.is_empty() == lines.any(line => line.contains(" no plateau"))

  var free_from = 0s
  for plateau in plateaus {
    expect plateau.start >= free_from
    free_from = plateau.start + plateau.length
    for sample in story.samples {
      if plateau.start + 500ms <= sample.time < free_from - 500ms {
        expect plateau.lowest - 50 <= sample.thermometer < plateau.highest + 50
      }
    }
  }
}

test "a single liquid has one plateau at one temperature" {
  var setup = samples.benzene_toluene()
  setup.liquids.truncate(1)
  expect tell(story_of(setup), :short)[2..] == [
    "Event 1 comes at the start. The first drop falls at 80.1 degrees Celsius. It is more than 99.9 percent benzene.",
    "Event 2 comes at the start. A plateau begins. The thermometer stays at 80.1 degrees Celsius for 22 minutes 42 seconds.",
    "Event 3 comes at 22 minutes 42 seconds. The heat is turned off at 80.1 degrees Celsius, with 2 milliliters left in the pot.",
  ]
}

test "a run that's too quick for a plateau says so" {
  lines = tell(story_of(Setup { ..samples.benzene_toluene(), watts: 1000.0 }), :short)
  expect lines[2]
    == "The thermometer never stays within a band of 1 degree Celsius for 2 minutes, so there is no plateau."
  expect not lines.any(line => line.contains("A plateau begins"))
}

test "rises and changes of purity are heard with their own moment, reading and liquid" (
  experiment: Experiment,
) {
  story = story_of(experiment.setup())
  for index, event in story.events {
    line = tell_event(story, :short, index)[0]
    sample = story.samples[event.at]
    start = listener.time_at(line, "comes")
    expect line.contains(" comes at the start.") == (event.at == 0)
    expect (start - sample.time).abs() <= 500ms

    if event.kind is :rise(stretch) {
      end = story.samples[stretch.last]
      expect_reading(listener.between(line, "climbs from ", " to "), sample)
      expect_reading(listener.between(line, " to ", " in "), end)
      expect (start + listener.time(listener.between(line, "Celsius in ", ".")) - end.time).abs()
        <= 500ms
    }

    if event.kind is :turns_impure(_) | :takes_over(_) | :turns_pure(_) {
      expect_reading(listener.between(line, ", at ", " Celsius"), sample)
      name = listener.between(
        line,
        if line.contains("becomes") { "becomes liquid " } else { "of liquid " },
        ",",
      )
      shares = sample.drop_shares()
      share = shares[listener.thousandths(name) / 1000 - 1]
      if line.contains("falls below 95 percent") {
        expect share < 0.95
      } else if line.contains("reaches 95 percent") {
        expect share > 0.949999
      } else {
        expect shares.all(other => other <= share)
      }
    }
  }
}

test "a fall is told as one" {
  event = Event { at: 0, kind: :fall(Stretch { first: 0, last: 1 }) }
  expect what_happens(story_of(samples.benzene_toluene()), event)
    .starts_with("A fall begins. The thermometer sinks from 80.2 to ")
}

// Made-up liquids whose curves cross. Once the pot is hot, the steep one comes over first.
const crossing = """
  \{"stages": 10, "watts": 1700, "returned_percent": 99.99, "antoine_units": "mmhg_celsius", "liquids": [
    \{"name": "steep", "milliliters": 36, "grams_per_milliliter": 0.47, "grams_per_mole": 440,
      "antoine": \{"a": 44.3, "b": 11100, "c": 64}},
    \{"name": "flat", "milliliters": 17000, "grams_per_milliliter": 0.064, "grams_per_mole": 920,
      "antoine": \{"a": 3.99, "b": 1806, "c": 1544}},
    \{"name": "heavy", "milliliters": 340, "grams_per_milliliter": 2.6, "grams_per_mole": 265,
      "antoine": \{"a": 4.82, "b": 5900, "c": 230}}]}
  """

test "a fall is told from its own start, and passes its halfway mark part way down" {
  story = story_of(setup.read(crossing), steps_per_percent: 30)
  index = story.events.find_where(event => event.kind is :fall(_)) else panic("there is a fall")
  :fall(stretch) = story.events[index].kind else panic("it was just found")
  (top, bottom) = (story.samples[stretch.first], story.samples[stretch.last])
  [first_line, _, _, halfway_line, ..] =
    tell_event(story, :full, index) else panic("it's told in full")
  expect_reading(listener.between(first_line, "sinks from ", " to "), top)
  expect_reading(listener.between(first_line, " to ", " in "), bottom)

  middle = (top.thermometer + bottom.thermometer) / 2
  passing = story.samples[stretch.first..].first_where(sample => sample.thermometer <= middle)
    else panic("it falls that far")
  expect halfway_line
    == "The thermometer passes the halfway mark, {degrees(middle)}, at {duration(passing.time)}."
}

// Whether `longer` is `shorter` with lines added.
fn only_adds(shorter: [Text], longer: [Text]) -> Bool {
  var matched = 0
  for line in longer {
    if matched < shorter.size and line == shorter[matched] { matched += 1 }
  }

  matched == shorter.size
}

test "every level tells the same events, numbered in the order of time" (experiment: Experiment) {
  story = story_of(experiment.setup())
  levels = Detail.all.map(detail => tell(story, detail))
  expect only_adds(levels[0], levels[1]) and only_adds(levels[1], levels[2])
  expect story.events.map(event => story.samples[event.at].time).is_sorted()
  for lines in levels {
    headlines = lines.filter(line => line.starts_with("Event "))
    expect headlines.size == story.events.size
    for index, line in headlines { expect line.starts_with("Event {index + 1} comes ") }
  }
}

test "the events told one at a time make up the account" {
  story = story_of(samples.three_alkanes())
  detail = each(Detail.all)
  var lines = introduction(story, detail)
  for index in 0..story.events.size { lines.append(tell_event(story, detail, index)) }
  expect lines == tell(story, detail)
}
