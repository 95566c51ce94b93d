// Works out what the student's flask changes collect. A change is *due* at the first sample that
// has what it waits for, and is *made* at the first one from there at which her delay is over.
part proofs/flasks

import ./story { Story }
import ./units { Temperature, Volume }

// When to change flasks. A volume is the total in all the flasks so far.
pub type Change =
  | at_event(number: Int)
  | at_temperature(Temperature)
  | at_time(Duration)
  | at_volume(Volume)

// A change that's made, with the samples at which it's due and made.
pub data Swap { change: Change, due: Size, made: Size }

// Any delay puts a change at a later sample than the one where it's due.
pub fn Swap.is_delayed(self) -> Bool { @made != @due }

// A change that isn't made. If it was due, the run ended before the delay was over.
pub data Missed { change: Change, was_due: Bool }

// A flask gets the drop of the sample `from`, but not that of `until`.
pub data Flask {
  from: Size,
  until: Size,
  contents: List<Volume>,  // for each liquid
  held: Volume,            // all the contents together
  ended_by: Swap?,         // none for the flask that's there when the heat is turned off
}

pub data Collection { flasks: List<Flask>, missed: List<Missed> }

// Makes the changes in the order that they're due, whatever order they're given in. Each waits for
// the delay from its own due sample. The missed ones keep the order given.
pub fn collect(story: Story, changes: [Change], delay: Duration) -> Collection {
  // Only a change at an event that doesn't exist is refused. Each other is either made or missed.
  claim fails == changes.any(change => names_no_event(story, change))
  claim if succeeds { result.accounts_for(changes) }

  // A change is made as soon as the delay is over, counting from where it's first due. It's missed
  // only if it's never due, or if the run ends first.
  claim if succeeds { result.is_on_time(story, delay) }

  // However that's worked out, she always has her delay, and never waits if she asked for none.
  claim if succeeds { result.respects(story, delay) }

  // She never hears of a later event, reading, time or total before an earlier one. Changes that
  // are given in the order that they come are all made, in that order.
  claim if succeeds { result.goes_from_low_to_high() }
  claim if succeeds and come_in_order(story, changes, delay) { result.follows(story, changes) }

  // The flasks take turns, each holds its own drops, and no liquid is lost or invented.
  claim if succeeds { are_filled(story, result.flasks) }

  var swaps = List<Swap>(), missed = List<Missed>()
  for index, change in changes {
    invariant if come_in_order(story, changes, delay) {
      swaps.size == index and every at, swap in swaps { swap.due == due_at(story, changes[at]) }
    }

    first_due = find_due(story, change)
    if first_due is some(due) and find_made(story, due, delay) is some(made) {
      swaps.push(Swap { change, due, made })
    } else {
      missed.push(Missed { change, was_due: first_due is not none })
    }
  }

  spec unsorted = swaps
  swaps.sort_by(swap => (swap.due, rank(swap.change)))
  prove if come_in_order(story, changes, delay) { swaps == unsorted }
  prove every swap in swaps { is_rightly_made(story, swap, delay) }

  // The clock never goes back, so a change that's due later is never made sooner.
  prove every at in 1..swaps.size { swaps[at - 1].made <= swaps[at].made }

  prove every at, swap in swaps {
    every earlier in 0..at {
      (swaps[earlier].due, rank(swaps[earlier].change)) <= (swap.due, rank(swap.change))
    }
  }

  prove every at, swap in swaps {
    every earlier in 0..at { not is_sooner(swap.change, swaps[earlier].change) }
  }

  Collection { flasks: fill_all(story, swaps), missed }
}

// Fills a flask up to each swap, and one more up to the end of the run.
fn fill_all(story: Story, swaps: [Swap]) -> List<Flask> {
  proved require every at in 1..swaps.size { swaps[at - 1].made <= swaps[at].made }
  claim swaps_of(result) == swaps and are_filled(story, result)

  var flasks = List<Flask>(), from: Size = 0
  for index, swap in swaps {
    invariant add_up(story, flasks, from)
    invariant flasks.size == index and take_turns(flasks) and swaps_of(flasks) == swaps[..index]
    invariant from == if index == 0 { 0 } else { swaps[index - 1].made }
    invariant every at, flask in flasks {
      flask.ended_by == some(swaps[at]) and flask.until == swaps[at].made
    }

    flasks.push(fill(story, from, swap.made, swap))
    from = swap.made
  }

  flasks.push(fill(story, from, story.samples.size - 1, none))
  flasks
}

fn fill(story: Story, from: Size, until: Size, ended_by: Swap?) -> Flask {
  contents = story.collected(from, until)
  Flask { from, until, held: contents.sum(), contents, ended_by }
}

// Changes that are due at one sample go by their kind, and then by what they wait for.
fn rank(change: Change) -> (Int, Int) {
  match change {
    :at_event(number) => (0, number)
    :at_temperature(mark) => (1, mark)
    :at_time(time) => (2, time.micros())
    :at_volume(volume) => (3, volume)
  }
}

// The first sample at which a change is due. The thermometer and the clock are read as they're
// spoken, so that a number from the account is always reached.
fn find_due(story: Story, change: Change) -> Size? {
  claim fails == names_no_event(story, change)
  claim if succeeds {
    if result is some(at) { is_first_due(story, change, at) } else { is_never_due(story, change) }
  }

  samples = story.samples
  match change {
    :at_event(number) => story.events[story.event_index(number)].at
    :at_temperature(mark) =>
      samples.find_where(sample => units.to_tenth(sample.thermometer) >= mark)
    :at_time(time) => samples.find_where(sample => units.to_second(sample.time) >= time)
    :at_volume(volume) => {
      enough = enough_for(story, volume)
      poured = samples[0].left.sum()

      // Advice can have thousands of changes, so this doesn't go through every sample for each.
      at = samples.partition_point(sample => poured - sample.left.sum() < enough)
      prove if at < samples.size { poured - samples[at].left.sum() >= enough }
      if at < samples.size { at } else { none }
    }
  }
}

// The sample at which a change is made, if it's due at the sample `due` and the run lasts that
// long.
pub fn find_made(story: Story, due: Size, delay: Duration) -> Size? {
  claim if result is some(at) {
    at == made_at(story, due, delay) < story.samples.size
  } else {
    made_at(story, due, delay) == story.samples.size
  }

  start = units.to_second(story.samples[due].time)
  rest = story.samples[due..]
  steps = rest.partition_point(sample => units.to_second(sample.time) - start < delay)
  if steps < rest.size { due + steps } else { none }
}

// How much has to be collected to reach a total. The solver may leave a round volume short by far
// less than a millionth of it, and each liquid is rounded to a picoliter.
pub fn enough_for(story: Story, total: Int) -> Int {
  total - total / 1_000_000 - story.setup.liquids.size
}
