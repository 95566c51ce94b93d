import ./listener
import ./samples { Experiment, story_of }

// A line is sentences made of words and numbers, with no symbols or spacing to give it a layout,
// and every number that isn't a label leads to a unit.
fn expect_speakable(line: Str) {
  expect line[0] is 'A'..='Z' and line.ends_with(".") and not line.contains("  ")
  expect line.bytes.all(byte => byte.is_letter() or byte.is_digit() or " .,".has(byte))
  words = line.words().map(word => word.trim_chars(ascii_set(".,")))
  for at, word in words {
    if not word[0].is_digit()
        or words[at - 1].lower_ascii() is "event" | "liquid" | "stage" | "flask" {
      continue
    }

    unit = words[at + 1].trim_suffix("s")
    if unit is "to" | "and" {
      expect words[at + 2..].first_items(3).any(later => later.starts_with("degree"))
    } else if unit == "flask" {
      expect words[at + 2].starts_with("change")
    } else {
      expect unit is "degree" | "percent" | "milliliter" | "microliter" | "hour" | "minute"
        | "second" | "kilopascal" | "watt" | "stage" | "event"
    }
  }
}

test "every line can be spoken" (experiment: Experiment, changes: List<Change>) {
  story = story_of(experiment.setup())
  hers = flasks.collect(story, without_missing_events(story, changes), 0s)
  for line in tell(story, :stages) + tell_flasks(story, :stages, hers) { expect_speakable(line) }
}

fn expect_reading(words: Str, sample: Sample) {
  expect (listener.thousandths(words) - sample.thermometer).abs() <= 50
}

fn without_missing_events(story: Story, changes: [Change]) -> List<Change> {
  changes.filter(change => change is not :at_event(number) or 1 <= number <= story.events.size)
}
