// The terms of the claims about flasks, in the order of those on `collect`.
part of flasks

spec fn names_no_event(story: Story, change: Change) -> Bool {
  change is :at_event(number) and not (1 <= number <= story.events.size)
}

// The changes that ended these flasks.
pub spec fn swaps_of(flasks: [Flask]) -> [Swap] { flasks.filter_map(flask => flask.ended_by) }

// Whether each change is made or missed as often as it was asked for, and no other is.
spec fn Collection.accounts_for(self, changes: [Change]) -> Bool {
  every change: Change {
    swaps_of(@flasks).count(swap => swap.change == change)
        + @missed.count(one => one.change == change)
      == changes.count_of(change)
  }
}

// Whether what a change waits for is so at the sample `at`.
pub spec fn is_due(story: Story, change: Change, at: Int) -> Bool {
  0 <= at < story.samples.size and match change {
    :at_event(number) => 1 <= number <= story.events.size and story.events[number - 1].at == at
    :at_temperature(mark) => units.to_tenth(story.samples[at].thermometer) >= mark
    :at_time(time) => units.to_second(story.samples[at].time) >= time
    :at_volume(volume) => {
      collected = story.samples[0].left.sum() - story.samples[at].left.sum()
      volume - collected <= volume / 1_000_000 + story.setup.liquids.size
    }
  }
}

pub spec fn is_first_due(story: Story, change: Change, at: Int) -> Bool {
  is_due(story, change, at) and every earlier in 0..at { not is_due(story, change, earlier) }
}

spec fn is_never_due(story: Story, change: Change) -> Bool {
  every at in 0..story.samples.size { not is_due(story, change, at) }
}

// The first sample at which a change is due, or the number of samples if there's none.
pub spec fn due_at(story: Story, change: Change) -> Int {
  opaque

  claim (result == story.samples.size and is_never_due(story, change))
    or is_first_due(story, change, result)

  range_list(0, story.samples.size).find_where(at => is_due(story, change, at))
    else story.samples.size
}

// Whether the delay is over at the sample `at`, by the spoken times, for a change that was due at
// the sample `due`.
pub spec fn is_delay_over(story: Story, due: Int, delay: Duration, at: Int) -> Bool {
  0 <= due <= at < story.samples.size
    and units.to_second(story.samples[at].time) - units.to_second(story.samples[due].time) >= delay
}

// The sample at which a change is made, if it's due at the sample `due`. This is the number of
// samples if the run ends first.
pub spec fn made_at(story: Story, due: Int, delay: Duration) -> Int {
  opaque

  claim result == story.samples.size or is_delay_over(story, due, delay, result)
  claim every earlier in 0..result { not is_delay_over(story, due, delay, earlier) }

  range_list(0, story.samples.size).find_where(at => is_delay_over(story, due, delay, at))
    else story.samples.size
}

spec fn is_rightly_made(story: Story, swap: Swap, delay: Duration) -> Bool {
  is_first_due(story, swap.change, swap.due)
    and swap.made == made_at(story, swap.due, delay) < story.samples.size
}

spec fn is_rightly_missed(story: Story, missed: Missed, delay: Duration) -> Bool {
  missed.was_due != is_never_due(story, missed.change)
    and made_at(story, due_at(story, missed.change), delay) == story.samples.size
}

spec fn Collection.is_on_time(self, story: Story, delay: Duration) -> Bool {
  (every swap in swaps_of(@flasks) { is_rightly_made(story, swap, delay) })
    and every one in @missed { is_rightly_missed(story, one, delay) }
}

// By the spoken times, no change is made sooner than the delay after it's due. With no delay, it's
// made at the very sample where it's due, even if others are spoken as the same second, and is
// missed only if it's never due.
spec fn Collection.respects(self, story: Story, delay: Duration) -> Bool {
  (every swap in swaps_of(@flasks) {
    swap.due <= swap.made < story.samples.size
      and units.to_second(story.samples[swap.made].time)
        >= units.to_second(story.samples[swap.due].time) + delay
      and (delay != 0s or swap.made == swap.due)
  }) and every one in @missed { delay != 0s or not one.was_due }
}

// Whether one change waits for less than another of its own kind.
spec fn is_sooner(one: Change, other: Change) -> Bool {
  match (one, other) {
    (:at_event(first), :at_event(second)) => first < second
    (:at_temperature(first), :at_temperature(second)) => first < second
    (:at_time(first), :at_time(second)) => first < second
    (:at_volume(first), :at_volume(second)) => first < second
    else => false
  }
}

spec fn Collection.goes_from_low_to_high(self) -> Bool {
  swaps = swaps_of(@flasks)
  every at, swap in swaps {
    every earlier in 0..at { not is_sooner(swap.change, swaps[earlier].change) }
  }
}

// Whether every change is made, and each is due at a later sample than the one before it.
pub spec fn come_in_order(story: Story, changes: [Change], delay: Duration) -> Bool {
  (every change in changes {
    made_at(story, due_at(story, change), delay) < story.samples.size
  }) and every at in 1..changes.size { due_at(story, changes[at - 1]) < due_at(story, changes[at]) }
}

spec fn Collection.follows(self, story: Story, changes: [Change]) -> Bool {
  swaps = swaps_of(@flasks)
  swaps.size == changes.size
    and every at, change in changes { swaps[at].due == due_at(story, change) }
}

// Whether each swap ends one flask, in order, and one more flask stays to the end of the run.
spec fn end_with(story: Story, flasks: [Flask], swaps: [Swap]) -> Bool {
  flasks.size == swaps.size + 1
    and (every at, swap in swaps {
      flasks[at].ended_by == some(swap) and flasks[at].until == swap.made
    })
    and flasks[swaps.size].ended_by is none
    and flasks[swaps.size].until == story.samples.size - 1
}

pub spec fn take_turns(flasks: [Flask]) -> Bool {
  every at, flask in flasks {
    flask.from == if at == 0 { 0 } else { flasks[at - 1].until }
  }
}

// Whether a flask holds just what left the pot while it was in place.
pub spec fn holds_its_drops(story: Story, flask: Flask) -> Bool {
  flask.from <= flask.until < story.samples.size
    and flask.contents.size == story.setup.liquids.size
    and flask.held == flask.contents.sum()
    and every liquid, amount in flask.contents {
      amount == story.samples[flask.from].left[liquid] - story.samples[flask.until].left[liquid]
    }
}

// Whether the flasks, and the pot at the sample `at`, hold just what was poured in of each liquid.
spec fn add_up(story: Story, flasks: [Flask], at: Int) -> Bool {
  0 <= at < story.samples.size and every liquid, poured in story.setup.liquids {
    flasks.sum(flask => flask.contents.get(liquid) else 0) + story.samples[at].left[liquid]
      == poured.volume
  }
}

spec fn are_filled(story: Story, flasks: [Flask]) -> Bool {
  end_with(story, flasks, swaps_of(flasks))
    and take_turns(flasks)
    and (every flask in flasks { holds_its_drops(story, flask) })
    and add_up(story, flasks, story.samples.size - 1)
}
