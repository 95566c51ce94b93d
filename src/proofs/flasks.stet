// The terms of the claims about flasks, in the order of the claims on `collect`.
part of flasks

spec fn names_no_event(story: Story, change: Change) -> Bool {
  change is :at_event(number) and not (1 <= number <= story.events.size)
}

spec fn times_made(flasks: [Flask], change: Change) -> Int {
  flasks.count(flask => flask.ended_by is some(swap) and swap.change == change)
}

spec fn times_missed(missed: [Missed], change: Change) -> Int {
  missed.count(one => one.change == change)
}

// Whether what a change waits for is so at the sample `at`.
pub spec fn is_due(story: Story, change: Change, at: Int) -> Bool {
  0 <= at < story.samples.size and match change {
    :at_event(number) => 1 <= number <= story.events.size and story.events[number - 1].at == at
    :at_temperature(mark) => units.to_tenth(story.samples[at].thermometer) >= mark
    :at_time(time) => units.to_second(story.samples[at].time) >= time
    :at_volume(volume) => {
      collected = story.samples[0].left.sum() - story.samples[at].left.sum()
      volume - collected <= volume / 1_000_000 + story.setup.liquids.size
    }
  }
}

pub spec fn is_first_due(story: Story, change: Change, at: Int) -> Bool {
  is_due(story, change, at) and every earlier in 0..at { not is_due(story, change, earlier) }
}

spec fn is_never_due(story: Story, change: Change) -> Bool {
  every at in 0..story.samples.size { not is_due(story, change, at) }
}

// The first sample at which a change is due, or the number of samples if there's none.
pub spec fn due_at(story: Story, change: Change) -> Int {
  opaque

  claim (result == story.samples.size and is_never_due(story, change))
    or is_first_due(story, change, result)

  range_list(0, story.samples.size).find_where(at => is_due(story, change, at))
    else story.samples.size
}

// Whether the delay is over at the sample `at`, by the spoken times, for a change that was due at
// the sample `due`.
pub spec fn is_delay_over(story: Story, due: Int, delay: Duration, at: Int) -> Bool {
  0 <= due <= at < story.samples.size
    and units.to_second(story.samples[at].time) - units.to_second(story.samples[due].time) >= delay
}

// The sample at which a change is made, if it's due at the sample `due`. This is the number of
// samples if the run ends first.
pub spec fn made_at(story: Story, due: Int, delay: Duration) -> Int {
  opaque

  claim result == story.samples.size or is_delay_over(story, due, delay, result)
  claim every earlier in 0..result { not is_delay_over(story, due, delay, earlier) }

  range_list(0, story.samples.size).find_where(at => is_delay_over(story, due, delay, at))
    else story.samples.size
}

spec fn is_on_time(story: Story, swap: Swap, delay: Duration) -> Bool {
  is_first_due(story, swap.change, swap.due)
    and swap.made == made_at(story, swap.due, delay) < story.samples.size
}

spec fn ends_on_time(story: Story, flask: Flask, delay: Duration) -> Bool {
  swap = flask.ended_by else return flask.until == story.samples.size - 1
  flask.until == swap.made and is_on_time(story, swap, delay)
}

spec fn is_rightly_missed(story: Story, missed: Missed, delay: Duration) -> Bool {
  missed.was_due != is_never_due(story, missed.change)
    and made_at(story, due_at(story, missed.change), delay) == story.samples.size
}

// Whether one change waits for less than another of its own kind.
spec fn is_sooner(one: Change, other: Change) -> Bool {
  match (one, other) {
    (:at_event(first), :at_event(second)) => first < second
    (:at_temperature(first), :at_temperature(second)) => first < second
    (:at_time(first), :at_time(second)) => first < second
    (:at_volume(first), :at_volume(second)) => first < second
    else => false
  }
}

spec fn ends_sooner(one: Flask, other: Flask) -> Bool {
  one.ended_by is some(first)
    and other.ended_by is some(second)
    and is_sooner(first.change, second.change)
}

// Whether every change is made, and each is due at a later sample than the one before it.
pub spec fn come_in_order(story: Story, changes: [Change], delay: Duration) -> Bool {
  (every change in changes {
    made_at(story, due_at(story, change), delay) < story.samples.size
  }) and every at in 1..changes.size { due_at(story, changes[at - 1]) < due_at(story, changes[at]) }
}

pub spec fn take_turns(flasks: [Flask]) -> Bool {
  every at, flask in flasks {
    flask.from == if at == 0 { 0 } else { flasks[at - 1].until }
  }
}

// Whether a flask holds just what left the pot while it was in place.
pub spec fn holds_its_drops(story: Story, flask: Flask) -> Bool {
  flask.from <= flask.until < story.samples.size
    and flask.contents.size == story.setup.liquids.size
    and flask.held == flask.contents.sum()
    and every liquid, amount in flask.contents {
      amount == story.samples[flask.from].left[liquid] - story.samples[flask.until].left[liquid]
    }
}

spec fn caught(flasks: [Flask], liquid: Int) -> Int {
  flasks.sum(flask => flask.contents.get(liquid) else 0)
}

spec fn times_swapped(swaps: [Swap], change: Change) -> Int {
  swaps.count(swap => swap.change == change)
}
