// Tells the student's flasks, and the changes that she missed.
part of account

fn tell_flasks(story: Story, detail: Detail, collection: Collection) -> List<Text> {
  claim announces_nothing(result)

  var lines = collection.missed.map(missed => tell_missed(story, missed))
  for index, flask in collection.flasks {
    lines.append(tell_flask(story, detail, :hers, index + 1, flask))
  }

  lines + ["The pot is left with {contents(story, story.samples[story.samples.size - 1].left)}."]
}

type Whose = hers | advised

fn tell_flask(story: Story, detail: Detail, whose: Whose, number: Int, flask: Flask) -> List<Text> {
  claim announces_nothing(result)

  told = "{number} {ending(story, flask)}. It holds {contents(story, flask.contents)}."
  var lines: List<Text> = match whose {
    :hers => ["Flask {told}"]
    :advised => ["Advised flask {told}{landmark(story, flask)}{overlap(story, number, flask)}"]
  }

  if detail is :short or flask.held == 0 { return lines }

  drops = Stretch { first: flask.from, last: flask.until - 1 }
  var recovered = List<Text>()
  for at, liquid in story.setup.liquids {
    recovered.push(
      "{percent(F64(flask.contents[at]) / F64(liquid.volume))} of all the {liquid.name}"
    )
  }

  lines + ["Its drops came over {span_of(story, drops).words()}.", "It caught {listed(recovered)}."]
}

// Any delay puts a change at a later sample than the one where it's due.
fn ending(story: Story, flask: Flask) -> Text {
  change = flask.ended_by else return "stays until the heat is turned off"
  cue = match change {
    :at_time(_) => ""
    :at_temperature(mark) if mark < units.to_tenth(story.samples[0].thermometer) =>
      ", when the thermometer is already above {degrees(mark)}"
    else => ", when {condition(change)}"
  }

  if flask.due == flask.until {
    "is changed {when(story, flask.until)}{cue}"
  } else {
    "is due {when(story, flask.due)}{cue}, and is changed {when(story, flask.until)}"
  }
}

fn condition(change: Change) -> Text {
  match change {
    :at_event(number) => "event {number} comes"
    :at_temperature(mark) => "the thermometer reaches {degrees(mark)}"
    :at_time(time) => "the clock reaches {duration(time)}"
    :at_volume(total) => {
      "the total collected reaches {units.exactly(total / units.microliter, "milliliter")}"
    }
  }
}

fn tell_missed(story: Story, missed: Missed) -> Text {
  rest = "{condition(missed.change)}, so that flask change is not made."
  if missed.was_due {
    "The run ends too soon after {rest}"
  } else {
    "The run ends before {rest}{near_miss(story, missed.change)}"
  }
}

// A volume has to be really reached, so the total that she hears may seem to be enough.
fn near_miss(story: Story, missed: Change) -> Text {
  total = story.collected(0, story.samples.size - 1).sum()
  if missed is :at_volume(asked) and asked <= units.to_spoken_volume(total) {
    " The total falls just short, though it rounds up to {volume(total)}."
  } else {
    ""
  }
}
