// Tells the introduction and the events.
part of account

fn tell(story: Story, detail: Detail) -> List<Text> {
  claim if succeeds { announces_all(result, story) }

  var lines = introduction(story, detail)
  for index in 0..story.events.size {
    invariant headlines_in(lines).size == index

    lines.append(tell_event(story, detail, index))
  }

  lines
}

spec fn is_about_no_plateau(line: Text) -> Bool { line.starts_with("The thermometer ") }

fn introduction(story: Story, detail: Detail) -> List<Text> {
  claim announces_nothing(result)

  // It says that there's no plateau just when none is told.
  claim result.any(line => is_about_no_plateau(line))
    != story.events.any(event => event.kind is :plateau(_))
  claim every line in result {
    if line.starts_with("The thermometer never ") {
      plateaus.never_steady(story.samples, story.steadiness)
    }
  }

  poured = story.setup.liquids.map(liquid => "{volume(liquid.volume)} of {liquid.name}")
  var lines: List<Text> = ["The pot starts with {listed(poured)}."]
  if detail is not :short { lines.append(conditions(story)) }
  lines.push(
    "There are {story.events.size} events. Times count from the first drop, and percentages are by volume."
  )
  if not story.events.any(event => event.kind is :plateau(_)) { lines.push(no_plateau(story)) }
  lines
}

fn conditions(story: Story) -> List<Text> {
  claim announces_nothing(result)
  claim every line in result { not is_about_no_plateau(line) }

  setup = story.setup
  var lines: List<Text> = [
    "The pressure is {units.as_given(setup.kilopascals, "kilopascal")}, and the heater gives {units.as_given(setup.watts, "watt")}.",
    "The column has {setup.stages.with_noun("stage")} above the pot, and {setup.returned_percent.without_exponent()} percent of the condensed vapor is returned.",
  ]
  for liquid in setup.liquids {
    boiling_point = still.temperature(liquid.curve.boiling_point())
    lines.push("By itself, {liquid.name} boils at {degrees(boiling_point)}.")
  }

  lines + ["A plateau has to stay {steady_rule(story)}."]
}

// A stretch that isn't a plateau may still be steady: it may be too close to the hold to call, or
// be part of an even climb.
fn no_plateau(story: Story) -> Text {
  claim is_about_no_plateau(result)
  claim result.starts_with("The thermometer never ")
    == plateaus.never_steady(story.samples, story.steadiness)

  if plateaus.is_never_steady(story.samples, story.steadiness) {
    "The thermometer never stays {steady_rule(story)}, so there is no plateau."
  } else {
    "The thermometer has no pause that clearly stays {steady_rule(story)}, so no plateau is told."
  }
}

fn steady_rule(story: Story) -> Text {
  "within a band of {degrees(story.steadiness.band)} for {duration(story.steadiness.hold)}"
}

// Only the headline is told at every level of detail.
fn tell_event(story: Story, detail: Detail, index: Size) -> List<Text> {
  claim if succeeds { headlines_in(result) == [headline(story, index)] }

  event = story.events[index]
  more = match detail {
    :short => List<Text>()
    :full => particulars(story, event)
    :stages => particulars(story, event) + stage_by_stage(story, story.samples[event.at])
  }

  [headline(story, index)] + more
}

fn headline(story: Story, index: Size) -> Text {
  claim result.starts_with("Event {index + 1} comes ")

  // The numbers that are spoken of a plateau keep to the band and the hold too.
  claim if story.events[index].kind is :plateau(stretch) {
    span = span_of(story, stretch)
    time = length(story, stretch)
    result.ends_with("The thermometer stays {span.words()} for {duration(time)}.")
      and span.highest - span.lowest <= story.steadiness.band
      and time >= story.steadiness.hold
  }

  event = story.events[index]
  "Event {index + 1} comes {when(story, event.at)}. {what_happens(story, event)}"
}

fn what_happens(story: Story, event: Event) -> Text {
  sample = story.samples[event.at]
  reading = degrees(sample.thermometer)
  limit = chosen_purity(story)
  liquids = story.setup.liquids
  match event.kind {
    :start => "The first drop falls at {reading}. It is {mixture(story, sample.drop_shares())}."
    :turns_impure(liquid) =>
      "The share of {liquids[liquid].name} in the drops falls below {limit}, at {reading}."
    :takes_over(liquid) =>
      "The main liquid in the drops becomes {liquids[liquid].name}, at {reading}."
    :turns_pure(liquid) =>
      "The share of {liquids[liquid].name} in the drops reaches {limit}, at {reading}."
    :rise(stretch) => "A rise begins. The thermometer climbs {journey(story, stretch)}."
    :fall(stretch) => "A fall begins. The thermometer sinks {journey(story, stretch)}."
    :plateau(stretch) => {
      span = span_of(story, stretch)
      "A plateau begins. The thermometer stays {span.words()} for {duration(length(story, stretch))}."
    }
    :end => "The heat is turned off at {reading}, with {volume(sample.left.sum())} left in the pot."
  }
}

fn journey(story: Story, stretch: Stretch) -> Text {
  from = units.bare_degrees(story.samples[stretch.first].thermometer)
  to = degrees(story.samples[stretch.last].thermometer)
  "from {from} to {to} in {duration(length(story, stretch))}"
}

// This subtracts the times as they're spoken, so that a listener's own sums come out right.
fn length(story: Story, stretch: Stretch) -> Duration {
  claim (result - (story.samples[stretch.last].time - story.samples[stretch.first].time)).abs() < 1s

  units.to_second(story.samples[stretch.last].time)
    - units.to_second(story.samples[stretch.first].time)
}

fn particulars(story: Story, event: Event) -> List<Text> {
  claim announces_nothing(result)

  sample = story.samples[event.at]
  var lines = match event.kind {
    :start | :end => List<Text>()
    :turns_impure(_) | :takes_over(_) | :turns_pure(_) => [drops(story, sample)]
    :plateau(stretch) => [drops(story, sample), outcome(story, stretch)]
    :rise(stretch) | :fall(stretch) => {
      [drops(story, sample), outcome(story, stretch), halfway(story, stretch)]
    }
  }

  if event.at > 0 {
    lines.push("The total collected by this event is {volume(story.collected(0, event.at).sum())}.")
  }

  lines
    + ["The pot is at {degrees(sample.pot_temperature)}, and holds {contents(story, sample.left)}."]
}

fn drops(story: Story, sample: Sample) -> Text {
  "The drops are {mixture(story, sample.drop_shares())}."
}

fn outcome(story: Story, stretch: Stretch) -> Text {
  collected = contents(story, story.collected(stretch.first, stretch.last))
  "This lasts until {duration(story.samples[stretch.last].time)}, and yields {collected}."
}

// This gives a feel for whether a rise comes early or late in its stretch.
fn halfway(story: Story, stretch: Stretch) -> Text {
  start = story.samples[stretch.first].thermometer
  distance = story.samples[stretch.last].thermometer - start
  passing = story.samples[stretch.first..=stretch.last].first_where(
    sample => 2 * (sample.thermometer - start).abs() >= distance.abs()
  ) else panic("the last sample is past halfway")
  "The thermometer passes the halfway mark, {degrees(start + distance / 2)}, at {duration(passing.time)}."
}

// Follows the vapor up from the pot.
fn stage_by_stage(story: Story, sample: Sample) -> List<Text> {
  claim if succeeds { announces_nothing(result) }

  var lines = List<Text>()
  for index, level in still.levels(story.setup, sample).reversed() {
    place = if index + 1 == story.setup.stages {
      ", at the top,"
    } else if index == 0 {
      ", just above the pot,"
    } else {
      ""
    }

    temperature = degrees(still.temperature(level.celsius))
    lines.push(
      "Stage {index + 1}{place} is at {temperature}. Its liquid is {mixture(story, level.shares)}."
    )
  }

  lines
}
