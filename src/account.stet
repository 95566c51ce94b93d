// Tells a story in complete sentences. Each item of a result is a line, and a screen reader can
// step from line to line.
part account/advice, account/events, account/flasks, account/phrases

import ./advice
import ./events { Event }
import ./flasks { Change, Collection, Flask, Missed }
import ./plateaus { Stretch }
import ./still { Sample }
import ./story { Story }
import ./units { Temperature, Volume, degrees, duration, listed, percent, volume }

// Each level says all that the one before it does, and adds lines.
pub type Detail = short | full | stages

// The lines that announce events, out of all that's told.
pub spec fn headlines_in(lines: [Text]) -> List<Text> {
  lines.filter(line => line.starts_with("Event "))
}

spec fn announces_nothing(lines: [Text]) -> Bool {
  every line in lines { not line.starts_with("Event ") }
}

// Whether these lines announce each event once and in order, and announce nothing else. A headline
// depends on the story alone, so no level of detail or flask change can add, drop, move or renumber
// one.
pub spec fn announces_all(lines: [Text], story: Story) -> Bool {
  headlines_in(lines).size == story.events.size
    and every index, line in headlines_in(lines) { line == headline(story, index) }
}

// All that the student hears. With an `event`, that's its passage, and the flasks if she changed
// any. Advice comes after all the rest.
pub fn answer(
  story: Story,
  detail: Detail,
  event: Int?,
  changes: [Change],
  delay: Duration,
  advise: Bool = false,
) -> List<Text> {
  claim if succeeds {
    if event is some(number) {
      headlines_in(result) == [headline(story, number - 1)]
    } else {
      announces_all(result, story)
    }
  }

  // The flasks that are told are worked out from just the changes that she asked for, and her
  // delay.
  claim before tell_flasks(_, _, collection) {
    flasks.collect(story, changes, delay) returned collection
  }

  // The advice is for that same delay.
  claim before tell_advice(_, _, wait, _) { wait == delay }

  hers = flasks.collect(story, changes, delay)
  var lines = if event is some(number) {
    tell_event(story, detail, story.event_index(number))
  } else {
    tell(story, detail)
  }

  if event is none or not changes.is_empty() { lines.append(tell_flasks(story, detail, hers)) }
  if advise {
    lines.append(
      tell_advice(story, detail, delay, if changes.is_empty() { none } else { hers.flasks[..] })
    )
  }

  lines
}

// Asking for advice only adds lines at the end.
pub proof fn advice_changes_nothing_else(
  story: Story,
  detail: Detail,
  event: Int?,
  changes: [Change],
  delay: Duration,
) {
  claim if answer(story, detail, event, changes, delay, true) returns advised {
    answer(story, detail, event, changes, delay, false).is_prefix_of(advised)
  }
}
