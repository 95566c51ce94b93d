// Tells the advice, and how her own flasks compare with it.
part of account

// `hers` is none if she asked for no change.
fn tell_advice(story: Story, detail: Detail, delay: Duration, hers: [Flask]?) -> List<Text> {
  claim if succeeds { announces_nothing(result) }

  // The flasks that are advised, and that its promises come from, are those that she'd get by
  // asking for the best changes herself, with her delay.
  claim before flasks.collect(run, asked, wait) {
    identical(run, story) and wait == delay and advice.best_changes(story, delay) returned asked
  }

  claim before tell_advised_flask(_, _, number, flask) {
    any flasks.collect(_, _, _) returned got { got.flasks.get(number - 1) == some(flask) }
  }

  claim before promise(_, filled, _) {
    any flasks.collect(_, _, _) returned got { got.flasks == filled }
  }

  changes = advice.best_changes(story, delay)
  advised = flasks.collect(story, changes, delay).flasks
  summary = if changes.is_empty() {
    "no flask changes."
  } else {
    "{changes.size.with_noun("flask change")}. Go by the totals and not the thermometer, since a change that is slightly early or late can cost a flask its purity."
  }

  var lines: List<Text> = ["The advice for {chosen_purity(story)} purity has {summary}"]
  for index, flask in advised {
    // Without this, the proof takes a long search.
    invariant announces_nothing(lines)

    lines.append(tell_advised_flask(story, detail, index + 1, flask))
  }

  for liquid in 0..story.setup.liquids.size {
    invariant announces_nothing(lines)

    compared = if hers is some(filled) { comparison(story, filled, liquid) } else { "" }
    lines.push("The advice recovers {promise(story, advised, liquid)}.{compared}")
  }

  lines
}

fn tell_advised_flask(story: Story, detail: Detail, number: Int, flask: Flask) -> List<Text> {
  claim announces_nothing(result)

  guidance = "{landmark(story, flask)}{overlap(story, number, flask)}"
  ["Advised flask {number} {flask_summary(story, flask)}{guidance}"]
    + flask_particulars(story, detail, flask)
}

// Places an advised change among the things that she can listen for. She may take those as her cue,
// so they're of the sample where she has to begin the swap.
fn landmark(story: Story, flask: Flask) -> Text {
  swap = flask.ended_by else return ""
  verb = if swap.is_delayed() { "is due" } else { "comes" }
  number = story.events.count(event => event.at <= swap.due)
  " The change {verb} after event {number}, at {degrees(story.samples[swap.due].thermometer)}."
}

// Warns of a swap that has to begin before the last one is over. That one ends where this flask
// takes over, so the first flask is never due sooner.
fn overlap(story: Story, number: Int, flask: Flask) -> Text {
  swap = flask.ended_by else return ""
  due = units.to_second(story.samples[swap.due].time)
  if due >= units.to_second(story.samples[flask.from].time) { return "" }
  " That is before advised flask {number - 1} is changed, so have two empty flasks ready."
}

fn promise(story: Story, advised: [Flask], at: Size) -> Text {
  liquid = story.setup.liquids[at]
  amount = advice.recovered(advised, at, story.purity)
  if amount > 0 {
    return "{percent(F64(amount) / F64(liquid.volume))} of all the {liquid.name}, which is {volume(amount)}"
  }

  log_peak = story.samples.map(sample => sample.log_drop[at]).max_by(log => log)
    else panic("there is a first drop")
  "no {liquid.name}. Its share of the drops peaks at {percent(log_peak.exp())}"
}

fn comparison(story: Story, hers: [Flask], liquid: Size) -> Text {
  amount = advice.recovered(hers, liquid, story.purity)
  recovered = if amount == 0 { "none" } else { volume(amount) }
  " Your flasks recover {recovered}.{near_misses_of_purity(story, hers, liquid)}"
}

// The purity has to be really reached, so the share that she hears may seem to be enough.
fn near_misses_of_purity(story: Story, hers: [Flask], liquid: Size) -> Text {
  limit = chosen_purity(story)
  var told = ""
  for index, flask in hers {
    part = flask.contents[liquid]
    if not advice.is_pure(part, flask.held, story.purity)
        and percent(F64(part) / F64(flask.held)) == limit {
      told.add(" Your flask {index + 1} falls just short of {limit}, though it rounds up to that.")
    }
  }

  told
}
