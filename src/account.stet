// Tells a story in complete sentences. Each item of a result is a line, and a screen reader can
// step from line to line.
import ./advice
import ./events { Event }
import ./flasks { Change, Collection, Flask, Missed }
import ./plateaus { Stretch }
import ./still { Sample }
import ./story { Story }
import ./units { Temperature, Volume, degrees, duration, listed, percent, volume }

// Each level says all that the one before it does, and adds lines.
pub type Detail = short | full | stages

// The lines that announce events, out of all that's told.
pub spec fn headlines_in(lines: [Text]) -> List<Text> {
  lines.filter(line => line.starts_with("Event "))
}

spec fn announces_nothing(lines: [Text]) -> Bool {
  every line in lines { not line.starts_with("Event ") }
}

// Whether these lines announce each event once and in order, and announce nothing else. A headline
// depends on the story alone, so no level of detail or flask change can add, drop, move or renumber
// one.
pub spec fn announces_all(lines: [Text], story: Story) -> Bool {
  headlines_in(lines).size == story.events.size
    and every index, line in headlines_in(lines) { line == headline(story, index) }
}

// All that the student hears. With an `event`, that's its passage, and the flasks if she changed
// any. Advice comes after all the rest.
pub fn answer(
  story: Story,
  detail: Detail,
  event: Int?,
  changes: [Change],
  delay: Duration = 0s,
  advise: Bool = false,
) -> List<Text> {
  claim if succeeds {
    if event is some(number) {
      headlines_in(result) == [headline(story, number - 1)]
    } else {
      announces_all(result, story)
    }
  }

  // The flasks that are told are worked out from just the changes that she asked for, and her
  // delay.
  claim before tell_flasks(_, _, collection) {
    flasks.collect(story, changes, delay) returned collection
  }

  // The advice is for that same delay.
  claim before tell_advice(_, _, wait, _) { wait == delay }

  hers = flasks.collect(story, changes, delay)
  var lines = if event is some(number) {
    tell_event(story, detail, story.event_index(number))
  } else {
    tell(story, detail)
  }

  if event is none or not changes.is_empty() { lines.append(tell_flasks(story, detail, hers)) }
  if advise {
    lines.append(
      tell_advice(story, detail, delay, if changes.is_empty() { none } else { hers.flasks[..] })
    )
  }

  lines
}

// Asking for advice only adds lines at the end.
pub proof fn advice_changes_nothing_else(
  story: Story,
  detail: Detail,
  event: Int?,
  changes: [Change],
  delay: Duration,
) {
  claim if answer(story, detail, event, changes, delay, true) returns advised {
    answer(story, detail, event, changes, delay, false).is_prefix_of(advised)
  }
}

fn tell(story: Story, detail: Detail) -> List<Text> {
  claim if succeeds { announces_all(result, story) }

  var lines = introduction(story, detail)
  for index in 0..story.events.size {
    invariant headlines_in(lines).size == index

    lines.append(tell_event(story, detail, index))
  }

  lines
}

// Only the headline is told at every level of detail.
fn tell_event(story: Story, detail: Detail, index: Size) -> List<Text> {
  claim if succeeds { headlines_in(result) == [headline(story, index)] }

  event = story.events[index]
  more = match detail {
    :short => List<Text>()
    :full => particulars(story, event)
    :stages => particulars(story, event) + stage_by_stage(story, story.samples[event.at])
  }

  [headline(story, index)] + more
}

spec fn is_about_no_plateau(line: Text) -> Bool { line.starts_with("The thermometer ") }

fn introduction(story: Story, detail: Detail) -> List<Text> {
  claim announces_nothing(result)

  // It says that there's no plateau just when none is told.
  claim result.any(line => is_about_no_plateau(line))
    != story.events.any(event => event.kind is :plateau(_))
  claim every line in result {
    if line.starts_with("The thermometer never ") {
      plateaus.never_steady(story.readings(), story.steadiness)
    }
  }

  poured = story.setup.liquids.map(liquid => "{volume(liquid.volume)} of {liquid.name}")
  var lines: List<Text> = ["The pot starts with {listed(poured)}."]
  if detail is not :short { lines.append(conditions(story)) }
  lines.push(
    "There are {story.events.size} events. Times count from the first drop, and percentages are by volume."
  )
  if not story.events.any(event => event.kind is :plateau(_)) { lines.push(no_plateau(story)) }
  lines
}

// A stretch that isn't a plateau may still be steady: it may be too close to the hold to call, or
// be part of an even climb.
fn no_plateau(story: Story) -> Text {
  claim is_about_no_plateau(result)
  claim result.starts_with("The thermometer never ")
    == plateaus.never_steady(story.readings(), story.steadiness)

  if plateaus.is_never_steady(story.readings(), story.steadiness) {
    "The thermometer never stays {steady_rule(story)}, so there is no plateau."
  } else {
    "The thermometer has no pause that clearly stays {steady_rule(story)}, so no plateau is told."
  }
}

fn conditions(story: Story) -> List<Text> {
  claim announces_nothing(result)
  claim every line in result { not is_about_no_plateau(line) }

  setup = story.setup
  var lines: List<Text> = [
    "The pressure is {units.as_given(setup.kilopascals, "kilopascal")}, and the heater gives {units.as_given(setup.watts, "watt")}.",
    "The column has {setup.stages.with_noun("stage")} above the pot, and {setup.returned_percent.without_exponent()} percent of the condensed vapor is returned.",
  ]
  for liquid in setup.liquids {
    boiling_point = still.temperature(liquid.curve.boiling_point())
    lines.push("By itself, {liquid.name} boils at {degrees(boiling_point)}.")
  }

  lines + ["A plateau has to stay {steady_rule(story)}."]
}

fn steady_rule(story: Story) -> Text {
  "within a band of {degrees(story.steadiness.band)} for {duration(story.steadiness.hold)}"
}

fn headline(story: Story, index: Size) -> Text {
  claim result.starts_with("Event {index + 1} comes ")

  // The numbers that are spoken of a plateau keep to the band and the hold too.
  claim if story.events[index].kind is :plateau(stretch) {
    span = span_of(story, stretch)
    time = length(story, stretch)
    result.ends_with("The thermometer stays {span.words()} for {duration(time)}.")
      and span.highest - span.lowest <= story.steadiness.band
      and time >= story.steadiness.hold
  }

  event = story.events[index]
  "Event {index + 1} comes {when(story, event.at)}. {what_happens(story, event)}"
}

fn when(story: Story, at: Size) -> Text {
  if at == 0 { "at the start" } else { "at {duration(story.samples[at].time)}" }
}

fn what_happens(story: Story, event: Event) -> Text {
  sample = story.samples[event.at]
  reading = degrees(sample.thermometer)
  limit = chosen_purity(story)
  liquids = story.setup.liquids
  match event.kind {
    :start => "The first drop falls at {reading}. It is {mixture(story, sample.drop_shares())}."
    :turns_impure(liquid) =>
      "The share of {liquids[liquid].name} in the drops falls below {limit}, at {reading}."
    :takes_over(liquid) =>
      "The main liquid in the drops becomes {liquids[liquid].name}, at {reading}."
    :turns_pure(liquid) =>
      "The share of {liquids[liquid].name} in the drops reaches {limit}, at {reading}."
    :rise(stretch) => "A rise begins. The thermometer climbs {journey(story, stretch)}."
    :fall(stretch) => "A fall begins. The thermometer sinks {journey(story, stretch)}."
    :plateau(stretch) => {
      span = span_of(story, stretch)
      "A plateau begins. The thermometer stays {span.words()} for {duration(length(story, stretch))}."
    }
    :end => "The heat is turned off at {reading}, with {volume(sample.left.sum())} left in the pot."
  }
}

fn chosen_purity(story: Story) -> Text { "{story.purity.text().without_trailing_zeros()} percent" }

fn particulars(story: Story, event: Event) -> List<Text> {
  claim announces_nothing(result)

  sample = story.samples[event.at]
  var lines = match event.kind {
    :start | :end => List<Text>()
    :turns_impure(_) | :takes_over(_) | :turns_pure(_) => [drops(story, sample)]
    :plateau(stretch) => [drops(story, sample), outcome(story, stretch)]
    :rise(stretch) | :fall(stretch) => {
      [drops(story, sample), outcome(story, stretch), halfway(story, stretch)]
    }
  }

  if event.at > 0 {
    lines.push("The total collected by this event is {volume(story.collected(0, event.at).sum())}.")
  }

  lines
    + ["The pot is at {degrees(sample.pot_temperature)}, and holds {contents(story, sample.left)}."]
}

fn drops(story: Story, sample: Sample) -> Text {
  "The drops are {mixture(story, sample.drop_shares())}."
}

fn outcome(story: Story, stretch: Stretch) -> Text {
  collected = contents(story, story.collected(stretch.first, stretch.last))
  "This lasts until {duration(story.samples[stretch.last].time)}, and yields {collected}."
}

// This gives a feel for whether a rise comes early or late in its stretch.
fn halfway(story: Story, stretch: Stretch) -> Text {
  start = story.samples[stretch.first].thermometer
  distance = story.samples[stretch.last].thermometer - start
  passing = story.samples[stretch.first..=stretch.last].first_where(
    sample => 2 * (sample.thermometer - start).abs() >= distance.abs()
  ) else panic("the last sample is past halfway")
  "The thermometer passes the halfway mark, {degrees(start + distance / 2)}, at {duration(passing.time)}."
}

// Follows the vapor up from the pot.
fn stage_by_stage(story: Story, sample: Sample) -> List<Text> {
  claim if succeeds { announces_nothing(result) }

  var lines = List<Text>()
  for index, level in still.levels(story.setup, sample).reversed() {
    place = if index + 1 == story.setup.stages {
      ", at the top,"
    } else if index == 0 {
      ", just above the pot,"
    } else {
      ""
    }

    temperature = degrees(still.temperature(level.celsius))
    lines.push(
      "Stage {index + 1}{place} is at {temperature}. Its liquid is {mixture(story, level.shares)}."
    )
  }

  lines
}

fn tell_flasks(story: Story, detail: Detail, collection: Collection) -> List<Text> {
  claim announces_nothing(result)

  var lines = collection.missed.map(missed => tell_missed(story, missed))
  for index, flask in collection.flasks {
    lines.append(tell_flask(story, detail, :hers, index + 1, flask))
  }

  lines + ["The pot is left with {contents(story, story.samples[story.samples.size - 1].left)}."]
}

fn tell_missed(story: Story, missed: Missed) -> Text {
  rest = "{condition(missed.change)}, so that flask change is not made."
  if missed.was_due {
    "The run ends too soon after {rest}"
  } else {
    "The run ends before {rest}{near_miss(story, missed.change)}"
  }
}

// A volume has to be really reached, so the total that she hears may seem to be enough.
fn near_miss(story: Story, missed: Change) -> Text {
  total = story.collected(0, story.samples.size - 1).sum()
  if missed is :at_volume(asked) and asked <= units.to_spoken_volume(total) {
    " The total falls just short, though it rounds up to {volume(total)}."
  } else {
    ""
  }
}

type Whose = hers | advised

fn tell_flask(story: Story, detail: Detail, whose: Whose, number: Int, flask: Flask) -> List<Text> {
  claim announces_nothing(result)

  told = "{number} {ending(story, flask)}. It holds {contents(story, flask.contents)}."
  var lines: List<Text> = match whose {
    :hers => ["Flask {told}"]
    :advised => ["Advised flask {told}{landmark(story, flask)}{overlap(story, number, flask)}"]
  }

  if detail is :short or flask.held == 0 { return lines }

  drops = Stretch { first: flask.from, last: flask.until - 1 }
  var recovered = List<Text>()
  for at, liquid in story.setup.liquids {
    recovered.push(
      "{percent(F64(flask.contents[at]) / F64(liquid.volume))} of all the {liquid.name}"
    )
  }

  lines + ["Its drops came over {span_of(story, drops).words()}.", "It caught {listed(recovered)}."]
}

// Any delay puts a change at a later sample than the one where it's due.
fn ending(story: Story, flask: Flask) -> Text {
  change = flask.ended_by else return "stays until the heat is turned off"
  cue = match change {
    :at_time(_) => ""
    :at_temperature(mark) if mark < units.to_tenth(story.samples[0].thermometer) =>
      ", when the thermometer is already above {degrees(mark)}"
    else => ", when {condition(change)}"
  }

  if flask.due == flask.until {
    "is changed {when(story, flask.until)}{cue}"
  } else {
    "is due {when(story, flask.due)}{cue}, and is changed {when(story, flask.until)}"
  }
}

// Places an advised change among the things that she can listen for. She may take those as her cue,
// so they're of the sample where she has to begin the swap.
fn landmark(story: Story, flask: Flask) -> Text {
  if flask.ended_by is none { return "" }
  verb = if flask.due == flask.until { "comes" } else { "is due" }
  number = story.events.count(event => event.at <= flask.due)
  " The change {verb} after event {number}, at {degrees(story.samples[flask.due].thermometer)}."
}

// Warns of a swap that has to begin before the last one is over. That one ends where this flask
// takes over, so neither the first flask nor the one that stays is ever due sooner.
fn overlap(story: Story, number: Int, flask: Flask) -> Text {
  due = units.to_second(story.samples[flask.due].time)
  if due >= units.to_second(story.samples[flask.from].time) { return "" }
  " That is before advised flask {number - 1} is changed, so have two empty flasks ready."
}

// `hers` is none if she asked for no change.
fn tell_advice(story: Story, detail: Detail, delay: Duration, hers: [Flask]?) -> List<Text> {
  claim if succeeds { announces_nothing(result) }

  // The flasks that are advised, and that its promises come from, are those that she'd get by
  // asking for the best changes herself, with her delay.
  claim before flasks.collect(run, asked, wait) {
    identical(run, story) and wait == delay and advice.best_changes(story, delay) returned asked
  }

  claim before tell_flask(_, _, _, number, flask) {
    any flasks.collect(_, _, _) returned got { got.flasks.get(number - 1) == some(flask) }
  }

  claim before promise(_, filled, _) {
    any flasks.collect(_, _, _) returned got { got.flasks == filled }
  }

  changes = advice.best_changes(story, delay)
  advised = flasks.collect(story, changes, delay).flasks
  summary = if changes.is_empty() {
    "no flask changes."
  } else {
    "{changes.size.with_noun("flask change")}. Go by the totals and not the thermometer, since a change that is slightly early or late can cost a flask its purity."
  }

  var lines: List<Text> = ["The advice for {chosen_purity(story)} purity has {summary}"]
  for index, flask in advised {
    // Without this, the proof takes a long search.
    invariant announces_nothing(lines)

    lines.append(tell_flask(story, detail, :advised, index + 1, flask))
  }

  for liquid in 0..story.setup.liquids.size {
    invariant announces_nothing(lines)

    compared = if hers is some(filled) { comparison(story, filled, liquid) } else { "" }
    lines.push("The advice recovers {promise(story, advised, liquid)}.{compared}")
  }

  lines
}

fn promise(story: Story, advised: [Flask], at: Size) -> Text {
  liquid = story.setup.liquids[at]
  amount = advice.recovered(advised, at, story.purity)
  if amount > 0 {
    return "{percent(F64(amount) / F64(liquid.volume))} of all the {liquid.name}, which is {volume(amount)}"
  }

  log_peak = story.samples.map(sample => sample.log_drop[at]).max_by(log => log)
    else panic("there is a first drop")
  "no {liquid.name}. Its share of the drops peaks at {percent(log_peak.exp())}"
}

fn comparison(story: Story, hers: [Flask], liquid: Size) -> Text {
  amount = advice.recovered(hers, liquid, story.purity)
  var told = " Your flasks recover {if amount == 0 { "none" } else { volume(amount) }}."
  limit = chosen_purity(story)
  for index, flask in hers {
    part = flask.contents[liquid]
    if not advice.is_pure(part, flask.held, story.purity)
        and percent(F64(part) / F64(flask.held)) == limit {
      told.add(" Your flask {index + 1} falls just short of {limit}, though it rounds up to that.")
    }
  }

  told
}

fn condition(change: Change) -> Text {
  match change {
    :at_event(number) => "event {number} comes"
    :at_temperature(mark) => "the thermometer reaches {degrees(mark)}"
    :at_time(time) => "the clock reaches {duration(time)}"
    :at_volume(total) => {
      "the total collected reaches {units.exactly(total / units.microliter, "milliliter")}"
    }
  }
}

fn journey(story: Story, stretch: Stretch) -> Text {
  from = units.bare_degrees(story.samples[stretch.first].thermometer)
  to = degrees(story.samples[stretch.last].thermometer)
  "from {from} to {to} in {duration(length(story, stretch))}"
}

// The lowest and highest readings of a stretch, as they're spoken.
data Span { lowest: Temperature, highest: Temperature }

fn span_of(story: Story, stretch: Stretch) -> Span {
  spec samples = story.samples[stretch.first..=stretch.last]
  claim every sample in samples {
    result.lowest <= units.to_tenth(sample.thermometer) <= result.highest
  }

  claim any sample in samples { units.to_tenth(sample.thermometer) == result.lowest }
  claim any sample in samples { units.to_tenth(sample.thermometer) == result.highest }

  readings = story.samples[stretch.first..=stretch.last].map(sample => sample.thermometer)
  lowest = readings.min() else panic("a stretch has a reading")
  highest = readings.max() else panic("a stretch has a reading")
  Span { lowest: units.to_tenth(lowest), highest: units.to_tenth(highest) }
}

fn Span.words(self) -> Text {
  if @lowest == @highest { return "at {degrees(@lowest)}" }
  "between {units.bare_degrees(@lowest)} and {degrees(@highest)}"
}

// This subtracts the times as they're spoken, so that a listener's own sums come out right.
fn length(story: Story, stretch: Stretch) -> Duration {
  claim (result - (story.samples[stretch.last].time - story.samples[stretch.first].time)).abs() < 1s

  units.to_second(story.samples[stretch.last].time)
    - units.to_second(story.samples[stretch.first].time)
}

// Takes the volume of each liquid.
fn contents(story: Story, amounts: [Volume]) -> Text {
  total = amounts.sum()
  if total == 0 { return "nothing" }
  "{volume(total)}, which is {mixture(story, amounts.map(amount => F64(amount) / F64(total)))}"
}

// Names the main liquid first, and leaves out any other that would round to nothing.
fn mixture(story: Story, shares: [F64]) -> Text {
  var phrases = List<Text>()
  for at in List.filled_by(shares.size, at => at).sorted_by(at => -shares[at]) {
    if phrases.is_empty() or shares[at] >= 0.0005 {
      phrases.push("{percent(shares[at])} {story.setup.liquids[at].name}")
    }
  }

  listed(phrases)
}
