// The phrases that the events, the flasks and the advice have in common.
part of account

fn when(story: Story, at: Size) -> Text {
  if at == 0 { "at the start" } else { "at {duration(story.samples[at].time)}" }
}

fn chosen_purity(story: Story) -> Text { "{story.purity.text().without_trailing_zeros()} percent" }

// Takes the volume of each liquid.
fn contents(story: Story, amounts: [Volume]) -> Text {
  total = amounts.sum()
  if total == 0 { return "nothing" }
  "{volume(total)}, which is {mixture(story, amounts.map(amount => F64(amount) / F64(total)))}"
}

// Names the main liquid first, and leaves out any other that would round to nothing.
fn mixture(story: Story, shares: [F64]) -> Text {
  var phrases = List<Text>()
  for at in List.filled_by(shares.size, at => at).sorted_by(at => -shares[at]) {
    if phrases.is_empty() or shares[at] >= 0.0005 {
      phrases.push("{percent(shares[at])} {story.setup.liquids[at].name}")
    }
  }

  listed(phrases)
}

// The lowest and highest readings of a stretch, as they're spoken.
data Span { lowest: Temperature, highest: Temperature }

fn span_of(story: Story, stretch: Stretch) -> Span {
  spec samples = story.samples[stretch.first..=stretch.last]
  claim every sample in samples {
    result.lowest <= units.to_tenth(sample.thermometer) <= result.highest
  }

  claim any sample in samples { units.to_tenth(sample.thermometer) == result.lowest }
  claim any sample in samples { units.to_tenth(sample.thermometer) == result.highest }

  readings = story.samples[stretch.first..=stretch.last].map(sample => sample.thermometer)
  lowest = readings.min() else panic("a stretch has a reading")
  highest = readings.max() else panic("a stretch has a reading")
  Span { lowest: units.to_tenth(lowest), highest: units.to_tenth(highest) }
}

fn Span.words(self) -> Text {
  if @lowest == @highest { return "at {degrees(@lowest)}" }
  "between {units.bare_degrees(@lowest)} and {degrees(@highest)}"
}
