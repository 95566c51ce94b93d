// Tells the student's flasks, and the changes that she missed.
part of account

fn tell_flasks(story: Story, detail: Detail, collection: Collection) -> List<Text> {
  claim announces_nothing(result)

  var lines = collection.missed.map(missed => tell_missed(story, missed))
  for index, flask in collection.flasks {
    lines.append(tell_flask(story, detail, index + 1, flask))
  }

  lines + ["The pot is left with {contents(story, story.samples[story.samples.size - 1].left)}."]
}

fn tell_flask(story: Story, detail: Detail, number: Int, flask: Flask) -> List<Text> {
  claim announces_nothing(result)

  ["Flask {number} {flask_summary(story, flask)}"] + flask_particulars(story, detail, flask)
}

// This follows a flask's name, whether it's hers or an advised one.
fn flask_summary(story: Story, flask: Flask) -> Text {
  "{ending(story, flask)}. It holds {contents(story, flask.contents)}."
}

fn ending(story: Story, flask: Flask) -> Text {
  swap = flask.ended_by else return "stays until the heat is turned off"

  // A change by the clock would only repeat its time.
  reason = if swap.change is :at_time(_) {
    ""
  } else {
    ", when {cue(story, swap.change, is_made: true)}"
  }

  if swap.is_delayed() {
    "is due {when(story, swap.due)}{reason}, and is changed {when(story, swap.made)}"
  } else {
    "is changed {when(story, swap.made)}{reason}"
  }
}

// What a change waits for. This follows "when" if it's made, and "before" or "after" if it isn't.
fn cue(story: Story, change: Change, is_made: Bool) -> Text {
  first_reading = units.to_tenth(story.samples[0].thermometer)
  match change {
    :at_event(number) => "event {number} comes"
    :at_temperature(mark) if is_made and mark < first_reading =>
      "the thermometer is already above {degrees(mark)}"
    :at_temperature(mark) => "the thermometer reaches {degrees(mark)}"
    :at_time(time) => "the clock reaches {duration(time)}"
    :at_volume(total) => {
      "the total collected reaches {units.exactly(total / units.microliter, "milliliter")}"
    }
  }
}

fn flask_particulars(story: Story, detail: Detail, flask: Flask) -> List<Text> {
  claim announces_nothing(result)

  if detail is :short or flask.held == 0 { return [] }

  drops = Stretch { first: flask.from, last: flask.until - 1 }
  var caught = List<Text>()
  for at, liquid in story.setup.liquids {
    caught.push("{percent(F64(flask.contents[at]) / F64(liquid.volume))} of all the {liquid.name}")
  }

  ["Its drops came over {span_of(story, drops).words()}.", "It caught {listed(caught)}."]
}

fn tell_missed(story: Story, missed: Missed) -> Text {
  rest = "{cue(story, missed.change, is_made: false)}, so that flask change is not made."
  if missed.was_due {
    "The run ends too soon after {rest}"
  } else {
    "The run ends before {rest}{near_miss_of_total(story, missed.change)}"
  }
}

// A volume has to be really reached, so the total that she hears may seem to be enough.
fn near_miss_of_total(story: Story, missed: Change) -> Text {
  total = story.collected(0, story.samples.size - 1).sum()
  if missed is :at_volume(asked) and asked <= units.to_spoken_volume(total) {
    " The total falls just short, though it rounds up to {volume(total)}."
  } else {
    ""
  }
}
