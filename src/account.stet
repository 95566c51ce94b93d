// Tells a story in complete sentences. Each item of a result is a line, and a screen reader can
// step from line to line.
import ./events { Event }
import ./plateaus { Stretch }
import ./story { Story }
import ./units { degrees, duration, listed, percent, volume }

pub fn tell(story: Story) -> List<Text> {
  var lines = introduction(story)
  for index in 0..story.events.size { lines.push(headline(story, index)) }
  lines
}

fn introduction(story: Story) -> List<Text> {
  poured = story.setup.liquids.map(liquid => "{volume(liquid.volume)} of {liquid.name}")
  var lines: List<Text> = [
    "The pot starts with {listed(poured)}.",
    "There are {story.events.size} events. Times count from the first drop, and percentages are by volume.",
  ]
  if not story.events.any(event => event.kind is :plateau(_)) {
    lines.push("The thermometer never stays {steady_rule(story)}, so there is no plateau.")
  }

  lines
}

fn steady_rule(story: Story) -> Text {
  "within a band of {degrees(story.steadiness.band)} for {duration(story.steadiness.hold)}"
}

fn headline(story: Story, index: Size) -> Text {
  event = story.events[index]
  "Event {index + 1} comes {when(story, event.at)}. {what_happens(story, event)}"
}

fn when(story: Story, at: Size) -> Text {
  if at == 0 { "at the start" } else { "at {duration(story.samples[at].time)}" }
}

fn what_happens(story: Story, event: Event) -> Text {
  sample = story.samples[event.at]
  reading = degrees(sample.thermometer)
  limit = "{story.purity.text().without_trailing_zeros()} percent"
  liquids = story.setup.liquids
  match event.kind {
    :start => "The first drop falls at {reading}. It is {mixture(story, sample.drop_shares())}."
    :turns_impure(liquid) =>
      "The drops are now less than {limit} {liquids[liquid].name}, at {reading}."
    :takes_over(liquid) =>
      "The main liquid in the drops becomes {liquids[liquid].name}, at {reading}."
    :turns_pure(liquid) =>
      "The drops are now at least {limit} {liquids[liquid].name}, at {reading}."
    :rise(stretch) => "A rise begins. The thermometer climbs {journey(story, stretch)}."
    :fall(stretch) => "A fall begins. The thermometer sinks {journey(story, stretch)}."
    :plateau(stretch) => {
      "A plateau begins. The thermometer stays {range(story, stretch)} for {length(story, stretch)}."
    }
    :end => "The heat is turned off at {reading}, with {volume(sample.left.sum())} left in the pot."
  }
}

fn journey(story: Story, stretch: Stretch) -> Text {
  from = units.bare_degrees(story.samples[stretch.first].thermometer)
  "from {from} to {degrees(story.samples[stretch.last].thermometer)} in {length(story, stretch)}"
}

fn range(story: Story, stretch: Stretch) -> Text {
  readings = story.samples[stretch.first..=stretch.last].map(sample => sample.thermometer)
  lowest = readings.min() else panic("a stretch has a reading")
  highest = readings.max() else panic("a stretch has a reading")
  if units.to_tenth(lowest) == units.to_tenth(highest) { return "at {degrees(lowest)}" }
  "between {units.bare_degrees(lowest)} and {degrees(highest)}"
}

// This subtracts the times as they're spoken, so that a listener's own sums come out right.
fn length(story: Story, stretch: Stretch) -> Text {
  start = units.to_second(story.samples[stretch.first].time)
  duration(units.to_second(story.samples[stretch.last].time) - start)
}

// Names the main liquid first, and leaves out any other that would round to nothing.
fn mixture(story: Story, shares: [F64]) -> Text {
  var phrases = List<Text>()
  for at in List.filled_by(shares.size, at => at).sorted_by(at => -shares[at]) {
    if phrases.is_empty() or shares[at] >= 0.0005 {
      phrases.push("{percent(shares[at])} {story.setup.liquids[at].name}")
    }
  }

  listed(phrases)
}
