import ./listener
import ./plateaus { Steadiness }
import ./samples { Experiment, Wait }
import ./setup { Setup }

const usual = Steadiness { band: 1000, hold: 2m }

fn story_of(setup: Setup) -> Story { Story.new(setup, usual, 95, steps_per_percent: 2) }

// A line is sentences made of words and numbers, with no symbols or spacing to give it a layout,
// and every number that isn't a label leads to a unit.
fn expect_speakable(line: Str) {
  expect line[0] is 'A'..='Z' and line.ends_with(".") and not line.contains("  ")
  expect line.bytes.all(byte => byte.is_letter() or byte.is_digit() or " .,".has(byte))
  words = line.words().map(word => word.trim_chars(ascii_set(".,")))
  for at, word in words {
    if not word[0].is_digit()
        or words[at - 1].lower_ascii() is "event" | "liquid" | "stage" | "flask" {
      continue
    }

    unit = words[at + 1].trim_suffix("s")
    if unit is "to" | "and" {
      expect words[at + 2..].first_items(3).any(later => later.starts_with("degree"))
    } else if unit == "flask" {
      expect words[at + 2].starts_with("change")
    } else {
      expect unit is "degree" | "percent" | "milliliter" | "microliter" | "hour" | "minute"
        | "second" | "kilopascal" | "watt" | "stage" | "event"
    }
  }
}

test "every line can be spoken" (experiment: Experiment, changes: List<Change>) {
  story = story_of(experiment.setup())
  possible = without_missing_events(story, changes)
  for line in tell(story, :stages) + tell_flasks(story, :stages, flasks.collect(story, possible)) {
    expect_speakable(line)
  }
}

type BandTenths = Int where 1 <= it <= 50
type HoldSeconds = Int where 1 <= it <= 600

test "the thermometer reads what I'm told, all the time that a plateau is said to last" (
  experiment: Experiment,
  tenths: BandTenths,
  seconds: HoldSeconds,
) {
  steadiness = Steadiness { band: tenths * 100, hold: 1s * seconds }
  story = Story.new(experiment.setup(), steadiness, 95, steps_per_percent: 2)
  lines = tell(story, :short)
  plateaus = lines.filter_map(line => listener.plateau(line))
  expect plateaus.is_empty() == lines.any(line => line.contains(" no plateau"))

  var free_from = 0s
  for plateau in plateaus {
    expect plateau.start >= free_from
    free_from = plateau.start + plateau.length
    for sample in story.samples {
      if plateau.start + 500ms <= sample.time < free_from - 500ms {
        expect plateau.lowest - 50 <= sample.thermometer < plateau.highest + 50
      }
    }
  }
}

test "rises and changes of purity are heard with their own moment, reading and liquid" (
  experiment: Experiment,
) {
  story = story_of(experiment.setup())
  for index, event in story.events {
    line = tell_event(story, :short, index)[0]
    sample = story.samples[event.at]
    moment = listener.between(line, " comes at ", ".")
    start = if event.at == 0 { 0s } else { listener.time(moment) }
    expect (moment == "the start") == (event.at == 0) and (start - sample.time).abs() <= 500ms

    if event.kind is :rise(stretch) {
      end = story.samples[stretch.last]
      expect_reading(listener.between(line, "climbs from ", " to "), sample)
      expect_reading(listener.between(line, " to ", " in "), end)
      expect (start + listener.time(listener.between(line, "Celsius in ", ".")) - end.time).abs()
        <= 500ms
    }

    if event.kind is :turns_impure(_) | :takes_over(_) | :turns_pure(_) {
      expect_reading(listener.between(line, ", at ", " Celsius"), sample)
      name = listener.between(
        line,
        if line.contains("becomes") { "becomes liquid " } else { "of liquid " },
        ",",
      )
      shares = sample.drop_shares()
      share = shares[listener.thousandths(name) / 1000 - 1]
      if line.contains("falls below 95 percent") {
        expect share < 0.95
      } else if line.contains("reaches 95 percent") {
        expect share > 0.949999
      } else {
        expect shares.all(other => other <= share)
      }
    }
  }
}

fn expect_reading(words: Str, sample: Sample) {
  expect (listener.thousandths(words) - sample.thermometer).abs() <= 50
}

type Percent = Int where 0 <= it <= 110

test "I hear when each flask was changed and what it holds, or that the moment never came" (
  experiment: Experiment,
  marks: List<Percent>,
) {
  story = story_of(experiment.setup())
  end = story.samples[story.samples.size - 1]
  times = marks.map(mark => (end.time / 100 * mark).round_down(1s) + 1s).sorted()
  lines = answer(story, :short, none, times.reversed().map(time => Change.at_time(time)))
  flask_lines = lines.filter(line => line.starts_with("Flask "))
  expect lines.count(line => line.starts_with("The run ends before the clock reaches "))
    == times.count(time => end.time < time - 500ms)
  expect flask_lines.size - 1 == times.count(time => end.time >= time - 500ms)

  var in_pot = story.samples[0].left.sum()
  for index, line in flask_lines {
    expect line.starts_with("Flask {index + 1} ")
    var sample = end
    if index < flask_lines.size - 1 {
      sample =
        story.samples.first_where(one => one.time >= times[index] - 500ms) else panic("it came")
      expect (listener.time(listener.between(line, " is changed at ", ".")) - sample.time).abs()
        <= 500ms
    }

    caught = in_pot - sample.left.sum()
    expect listener.between(line, "It holds ", ", which")
      == if caught == 0 { "nothing." } else { units.volume(caught) }
    in_pot -= caught
  }

  expect lines[lines.size - 1].starts_with("The pot is left with {units.volume(in_pot)}, ")
}

type Microliters = Int where 1 <= it <= 5000

test "I'm never just told that the run fell short of a number that I heard it reach" (
  experiment: Experiment,
  poured: Microliters,
) {
  var setup = experiment.setup()
  setup.liquids[0].volume = poured * units.microliter
  story = story_of(setup)
  [.., ending, flask, _] = answer(story, :short, none, []) else panic("they're always told")
  time = listener.time(listener.between(ending, " comes at ", "."))
  reading = listener.thousandths(listener.between(ending, " turned off at ", ","))
  expect missed_lines(story, [:at_time(time), :at_temperature(reading)]) == []

  heard = listener.between(flask, "It holds ", ",")
  microliters = listener.thousandths(heard) / if heard.contains("microliter") { 1000 } else { 1 }
  for asked in microliters - 60..=microliters + 60 {
    if asked < 1 { continue }
    for line in missed_lines(story, [:at_volume(asked * units.microliter)]) {
      expect line.ends_with(" rounds up to {heard}.") == (asked <= microliters)
    }
  }
}

fn missed_lines(story: Story, changes: [Change]) -> List<Text> {
  tell_flasks(story, :short, flasks.collect(story, changes))
    .filter(line => line.starts_with("The run ends before "))
}

test "a single liquid has one plateau at one temperature" {
  var setup = samples.benzene_toluene()
  setup.liquids.truncate(1)
  expect tell(story_of(setup), :short)[2..] == [
    "Event 1 comes at the start. The first drop falls at 80.1 degrees Celsius. It is more than 99.9 percent benzene.",
    "Event 2 comes at the start. A plateau begins. The thermometer stays at 80.1 degrees Celsius for 22 minutes 42 seconds.",
    "Event 3 comes at 22 minutes 42 seconds. The heat is turned off at 80.1 degrees Celsius, with 2 milliliters left in the pot.",
  ]
}

test "a run that's too quick for a plateau says so" {
  lines = tell(story_of(Setup { ..samples.benzene_toluene(), watts: 1000.0 }), :short)
  expect lines[2]
    == "The thermometer never stays within a band of 1 degree Celsius for 2 minutes, so there is no plateau."
  expect not lines.any(line => line.contains("A plateau begins"))
}

test "a fall is told as one" {
  event = Event { at: 0, kind: :fall(Stretch { first: 0, last: 1 }) }
  expect what_happens(story_of(samples.benzene_toluene()), event)
    .starts_with("A fall begins. The thermometer sinks from 80.2 to ")
}

// Made-up liquids whose curves cross. Once the pot is hot, the steep one comes over first.
const crossing = """
  \{"stages": 10, "watts": 1700, "returned_percent": 99.99, "antoine_units": "mmhg_celsius", "liquids": [
    \{"name": "steep", "milliliters": 36, "grams_per_milliliter": 0.47, "grams_per_mole": 440,
      "antoine": \{"a": 44.3, "b": 11100, "c": 64}},
    \{"name": "flat", "milliliters": 17000, "grams_per_milliliter": 0.064, "grams_per_mole": 920,
      "antoine": \{"a": 3.99, "b": 1806, "c": 1544}},
    \{"name": "heavy", "milliliters": 340, "grams_per_milliliter": 2.6, "grams_per_mole": 265,
      "antoine": \{"a": 4.82, "b": 5900, "c": 230}}]}
  """

test "a fall is told from its own start, and passes its halfway mark part way down" {
  story = Story.new(setup.read(crossing), usual, 95, steps_per_percent: 30)
  index = story.events.find_where(event => event.kind is :fall(_)) else panic("there is a fall")
  :fall(stretch) = story.events[index].kind else panic("it was just found")
  (top, bottom) = (story.samples[stretch.first], story.samples[stretch.last])
  [first_line, _, _, halfway_line, ..] =
    tell_event(story, :full, index) else panic("it's told in full")
  expect_reading(listener.between(first_line, "sinks from ", " to "), top)
  expect_reading(listener.between(first_line, " to ", " in "), bottom)

  middle = (top.thermometer + bottom.thermometer) / 2
  passing = story.samples[stretch.first..].first_where(sample => sample.thermometer <= middle)
    else panic("it falls that far")
  expect halfway_line
    == "The thermometer passes the halfway mark, {degrees(middle)}, at {duration(passing.time)}."
}

test "a flask is told with its own change, and the readings of its own drops" {
  story = story_of(samples.benzene_toluene())
  collection = flasks.collect(story, [:at_temperature(90_100), :at_time(2h + 1s)])
  lines = tell_flasks(story, :full, collection)
  expect lines[0]
    == "The run ends before the clock reaches 2 hours 1 second, so that flask change is not made."
  expect lines[1].contains(", when the thermometer reaches 90.1 degrees Celsius. ")

  // The drop that sets off the change goes into the second flask.
  change = collection.flasks[0].until
  expect_reading(listener.between(lines[2], " and ", " Celsius"), story.samples[change - 1])
  expect_reading(listener.between(lines[5], "between ", " and "), story.samples[change])
}

test "a liquid is named from the share that rounds to a tenth of a percent" {
  story = story_of(samples.benzene_toluene())
  expect mixture(story, [0.0006, 0.9994]) == "99.9 percent toluene and 0.1 percent benzene"
  expect mixture(story, [0.0004, 0.9996]) == "more than 99.9 percent toluene"
}

// Whether `longer` is `shorter` with lines added.
fn only_adds(shorter: [Text], longer: [Text]) -> Bool {
  var matched = 0
  for line in longer {
    if matched < shorter.size and line == shorter[matched] { matched += 1 }
  }

  matched == shorter.size
}

test "every level tells the same events, numbered in the order of time" (experiment: Experiment) {
  story = story_of(experiment.setup())
  levels = Detail.all.map(detail => tell(story, detail))
  expect only_adds(levels[0], levels[1]) and only_adds(levels[1], levels[2])
  expect story.events.map(event => story.samples[event.at].time).is_sorted()
  for lines in levels {
    headlines = lines.filter(line => line.starts_with("Event "))
    expect headlines.size == story.events.size
    for index, line in headlines { expect line.starts_with("Event {index + 1} comes ") }
  }
}

test "the events told one at a time make up the account" {
  story = story_of(samples.three_alkanes())
  detail = each(Detail.all)
  var lines = introduction(story, detail)
  for index in 0..story.events.size { lines.append(tell_event(story, detail, index)) }
  expect lines == tell(story, detail)
}

test "her flasks are compared if she asked for any change, even one that's missed" {
  story = story_of(samples.benzene_toluene())
  expect not answer(story, :short, none, [], advise: true).any(line => line.contains("Your flask"))
  told = answer(story, :short, none, [:at_time(9h)], advise: true)
  expect told.last_items(2).all(line => line.ends_with(" milliliters. Your flasks recover none."))
}

test "each flask that's spoken as the purity but is below it is named, and no other" {
  hers = [[9495, 505], [0, 0], [9500, 500], [9494, 506], [9499, 501], [9504, 496], [504, 9496]].map(
    amounts => Flask {
      from: 0,
      until: 1,
      due: 1,
      contents: amounts.map(amount => amount * units.microliter),
      held: amounts.sum() * units.microliter,
      ended_by: none,
    }
  )
  story = story_of(samples.benzene_toluene())
  short = "falls just short of 95 percent, though it rounds up to that."
  expect comparison(story, hers, 0)
    == " Your flasks recover 19 milliliters. Your flask 1 {short} Your flask 5 {short}"
  expect comparison(story, hers, 1) == " Your flasks recover none. Your flask 7 {short}"
}

test "she may do better than the advice, between spoken totals" {
  var setup = samples.benzene_toluene()
  for edit liquid in setup.liquids { liquid.volume /= 10 }
  story = Story.new(setup, usual, 95, steps_per_percent: 10)
  told = answer(story, :short, 1, [:at_volume(3640 * units.microliter)], advise: true)
  expect told[told.size - 2].ends_with(
    "benzene, which is 3.4 milliliters. Your flasks recover 3.5 milliliters."
  )
}

fn without_missing_events(story: Story, changes: [Change]) -> List<Change> {
  changes.filter(change => change is not :at_event(number) or 1 <= number <= story.events.size)
}

test "advice only adds lines at the end, and they can be spoken" (
  experiment: Experiment,
  detail: Detail,
  one_event: Bool,
  changes: List<Change>,
  wait: Wait,
) {
  story = story_of(experiment.setup())
  event = if one_event { some(2) } else { none }
  possible = without_missing_events(story, changes)
  delay = each(0s, wait.delay(story))
  plain = answer(story, detail, event, possible, delay)
  advised = answer(story, detail, event, possible, delay, advise: true)
  expect advised[..plain.size] == plain
  expect advised[plain.size].starts_with("The advice for 95 percent purity has ")
  for line in advised[plain.size..] { expect_speakable(line) }
}

// The totals of the advised changes, as she'd type them after hearing them.
fn heard_changes(lines: [Text]) -> List<Change> {
  lines
    .filter(line => line.starts_with("Advised flask ") and line.contains(" is changed "))
    .map(line => {
      microliters =
        listener.thousandths(listener.between(line, "collected reaches ", " milliliter"))
      Change.at_volume(microliters * units.microliter)
    })
}

test "making the advised changes gives just the advised flasks, and what was promised" (
  experiment: Experiment,
  purity: events.Purity,
  wait: Wait,
) {
  story = Story.new(experiment.setup(), usual, purity, steps_per_percent: 2)
  delay = each(0s, wait.delay(story))
  advised = tell_advice(story, :full, delay, none)
  changes = heard_changes(advised)
  collection = flasks.collect(story, changes, delay)
  hers = tell_flasks(story, :full, collection)
  count = story.setup.liquids.size
  expect hers[..hers.size - 1] == advised[1..advised.size - count].map(line => {
    line.replace("Advised flask ", "Flask ").cut_text(" The change ").0 + ""
  })

  for line in tell_advice(story, :full, delay, collection.flasks).last_items(count) {
    promised = if line.contains("recovers no ") {
      "none"
    } else {
      listener.between(line, ", which is ", ". ")
    }

    expect line.contains(" Your flasks recover {promised}.")
  }
}

test "her changes, band and hold don't affect the advised totals" (
  experiment: Experiment,
  tenths: BandTenths,
  seconds: HoldSeconds,
  changes: List<Change>,
) {
  steadiness = Steadiness { band: tenths * 100, hold: 1s * seconds }
  story = Story.new(experiment.setup(), steadiness, 95, steps_per_percent: 2)
  expect heard_changes(
    answer(story, :short, none, without_missing_events(story, changes), advise: true)
  ) == heard_changes(tell_advice(story_of(experiment.setup()), :short, 0s, none))
}

test "a change on an event's own step comes after the last event there" {
  story = story_of(samples.benzene_toluene())
  filled = flasks.collect(story, [:at_event(1), :at_event(4)]).flasks
  expect filled.map(flask => landmark(story, flask).cut(',').0 + "")
    == [" The change comes after event 2", " The change comes after event 4", ""]
  sooner = filled[1].until - 1
  expect landmark(story, Flask { ..filled[1], due: sooner, until: sooner })
    .contains(" comes after event 3,")
  expect landmark(story, Flask { ..filled[1], due: sooner }).contains(" is due after event 3,")
}

test "an advised change is placed where its total is reached, and I'm told to go by that" (
  experiment: Experiment,
  purity: events.Purity,
  wait: Wait,
) {
  story = Story.new(experiment.setup(), usual, purity, steps_per_percent: 2)
  delay = each(0s, wait.delay(story))
  lines = tell_advice(story, :short, delay, none)
  changes = heard_changes(lines)
  expect lines[0].contains(" Go by the totals ") != changes.is_empty()

  prompt = flasks.collect(story, changes).flasks
  for index in 0..changes.size {
    reached = prompt[index].until
    verb = if delay == 0s { "comes" } else { "is due" }
    place = listener.between(lines[index + 1], " The change {verb} after event ", " Celsius")
    expect_reading(listener.between(place, ", at ", " degree"), story.samples[reached])
    number = listener.thousandths(place) / 1000
    expect story.events[number - 1].at <= reached
    expect story.events[number..].all(event => event.at > reached)
  }
}

fn heard_time(line: Str, verb: Str) -> Duration {
  words = listener.between(line, " is {verb} at ", ".").cut_text(", ").0 + ""
  if words == "the start" { 0s } else { listener.time(words) }
}

expect heard_time("Flask 1 is due at 2,300 hours, and is changed at 2,301 hours.", "due") == 2300h

test "by the times that I hear, no flask is changed before my delay is over, and no event moves" (
  experiment: Experiment,
  detail: Detail,
  marks: List<Percent>,
  wait: Wait,
) {
  story = story_of(experiment.setup())
  end = story.samples[story.samples.size - 1]
  delay = wait.delay(story)
  changes = marks.flat_map(mark => [
    Change.at_event(1 + mark % story.events.size),
    Change.at_temperature(end.thermometer - (100 - mark) * 500),
    Change.at_time((end.time / 100 * mark).round_down(1s) + 1s),
    Change.at_volume((1 + mark * mark * mark) * units.microliter),
  ])

  lines = answer(story, detail, none, changes, delay)
  told = tell(story, detail)
  expect lines[..told.size] == told
  for line in lines[told.size..] { expect_speakable(line) }

  // Each flask is due just when it's changed with no delay, as long as there's time for it.
  prompt = answer(story, detail, none, changes).filter(line => line.contains(" is changed "))
  delayed = lines.filter(line => line.contains(" is changed "))
  expect delayed.map(line => heard_time(line, "due"))
    == prompt
      .map(line => heard_time(line, "changed"))
      .filter(due => due + delay <= end.time + 500ms)
  expect delayed.size + lines.count(line => line.starts_with("The run ends too soon after "))
    == prompt.size
  for line in delayed {
    expect heard_time(line, "changed") - heard_time(line, "due") >= delay
  }
}

test "a total that's reached too late for the delay isn't said to fall short" {
  changes: List<Change> = [:at_volume(95 * units.milliliter), :at_temperature(110_600)]
  expect answer(story_of(samples.benzene_toluene()), :short, 1, changes, 30m)[1..3] == [
    "The run ends too soon after the total collected reaches 95 milliliters, so that flask change is not made.",
    "The run ends too soon after the thermometer reaches 110.6 degrees Celsius, so that flask change is not made.",
  ]
}

test "I'm told to have two flasks ready just where I hear that two advised swaps overlap" (
  experiment: Experiment,
  purity: events.Purity,
  detail: Detail,
  wait: Wait,
) {
  // Made-up mixtures seldom have two changes that are close together, and the alkanes do.
  setup = each(experiment.setup(), samples.three_alkanes())
  story = Story.new(setup, usual, purity, steps_per_percent: 2)
  lines = tell_advice(story, detail, wait.delay(story), none)
  var last_changed = 0s, overlaps = 0
  for index, line in lines.filter(line => line.contains(", and is changed ")) {
    if heard_time(line, "due") < last_changed {
      overlaps += 1
      expect line.ends_with(
        " Celsius. That is before advised flask {index} is changed, so have two empty flasks ready."
      )
    }

    last_changed = heard_time(line, "changed")
  }

  expect lines.count(line => line.contains("two empty flasks")) == overlaps
}

test "swaps don't overlap if their times are spoken alike, and hers are never said to" {
  // Here there are several samples to a second.
  story = story_of(Setup { ..samples.benzene_toluene(), watts: 5000.0 })
  flask = flasks.collect(story, [:at_time(9s)], 1s).flasks[0]
  second = story.samples.find_where(sample => sample.time >= 1500ms) else panic("it runs on")
  expect story.samples[second].time < story.samples[second + 1].time < 2500ms
  for due in 1..=second + 1 {
    next = Flask { ..flask, from: second + 1, due }
    expect tell_flask(story, :short, :advised, 2, next)[0].ends_with(" flasks ready.")
      == (due < second)
    expect not tell_flask(story, :short, :hers, 2, next)[0].contains(" flasks ready")
  }
}

type TenthsAway = Int where -30 <= it <= 30

test "the thermometer is said to reach my reading only if it wasn't heard to start above it" (
  experiment: Experiment,
  away: TenthsAway,
  wait: Wait,
) {
  story = story_of(experiment.setup())
  delay = wait.delay(story)
  first = listener.thousandths(listener.between(headline(story, 0), " falls at ", " Celsius"))
  for tenths in [Int(away), -1, 0, 1] {
    mark = first + 100 * tenths
    for waited in [0s, delay] {
      line = answer(story, :short, 1, [:at_temperature(mark)], waited)[1]
      is_missed = line.starts_with("The run ends ")
      verb = if mark < first and not is_missed { "is already above" } else { "reaches" }
      heard = listener.between(line, "the thermometer {verb} ", " Celsius")
      expect listener.thousandths(heard) == mark
      if not is_missed {
        expect line.contains(" at the start, when ") == (mark <= first)
      }
    }
  }
}

test "a missed change at a reading below the first drop's is told as any other" {
  expect answer(story_of(samples.benzene_toluene()), :short, 1, [:at_temperature(50_000)], 9h)[1]
    == "The run ends too soon after the thermometer reaches 50 degrees Celsius, so that flask change is not made."
}
