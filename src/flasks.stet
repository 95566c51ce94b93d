// Works out what the student's flask changes collect.
import ./story { Story }
import ./units { Temperature, Volume }

// When to change flasks. A volume is the total in all the flasks so far.
pub type Change =
  | at_event(number: Int)
  | at_temperature(Temperature)
  | at_time(Duration)
  | at_volume(Volume)

// A flask gets the drop of the sample `from`, but not that of `until`.
pub data Flask {
  from: Size,
  until: Size,
  contents: List<Volume>,  // for each liquid
  held: Volume,            // all the contents together
  ended_by: Change?,       // none for the flask that's there when the heat is turned off
}

// `missed` has the changes whose moment never came.
pub data Collection { flasks: List<Flask>, missed: List<Change> }

spec fn caught(flasks: [Flask], liquid: Int) -> Int {
  flasks.sum(flask => flask.contents.get(liquid) else 0)
}

// Whether what a change waits for is so at the sample `at`.
pub spec fn is_due(story: Story, change: Change, at: Int) -> Bool {
  0 <= at < story.samples.size and match change {
    :at_event(number) => 1 <= number <= story.events.size and story.events[number - 1].at == at
    :at_temperature(mark) => units.to_tenth(story.samples[at].thermometer) >= mark
    :at_time(time) => units.to_second(story.samples[at].time) >= time
    :at_volume(volume) => {
      collected = story.samples[0].left.sum() - story.samples[at].left.sum()
      volume - collected <= volume / 1_000_000 + story.setup.liquids.size
    }
  }
}

pub spec fn is_first_due(story: Story, change: Change, at: Int) -> Bool {
  is_due(story, change, at) and every earlier in 0..at { not is_due(story, change, earlier) }
}

// The first sample at which a change is due, or the number of samples if there's none.
pub spec fn moment(story: Story, change: Change) -> Int {
  opaque

  claim (result == story.samples.size and is_never_due(story, change))
    or is_first_due(story, change, result)

  range_list(0, story.samples.size).find_where(at => is_due(story, change, at))
    else story.samples.size
}

// Whether every change comes, and each at a later sample than the one before it.
pub spec fn come_in_order(story: Story, changes: [Change]) -> Bool {
  (every change in changes { moment(story, change) < story.samples.size })
    and every at in 1..changes.size { moment(story, changes[at - 1]) < moment(story, changes[at]) }
}

spec fn is_never_due(story: Story, change: Change) -> Bool {
  every at in 0..story.samples.size { not is_due(story, change, at) }
}

spec fn names_no_event(story: Story, change: Change) -> Bool {
  change is :at_event(number) and not (1 <= number <= story.events.size)
}

spec fn times_made(flasks: [Flask], change: Change) -> Int {
  flasks.count(flask => flask.ended_by == some(change))
}

spec fn ends_when_due(story: Story, flask: Flask) -> Bool {
  change = flask.ended_by else return flask.until == story.samples.size - 1
  is_first_due(story, change, flask.until)
}

// Whether one change waits for less than another of its own kind.
spec fn is_sooner(one: Change, other: Change) -> Bool {
  match (one, other) {
    (:at_event(first), :at_event(second)) => first < second
    (:at_temperature(first), :at_temperature(second)) => first < second
    (:at_time(first), :at_time(second)) => first < second
    (:at_volume(first), :at_volume(second)) => first < second
    else => false
  }
}

spec fn ends_sooner(one: Flask, other: Flask) -> Bool {
  one.ended_by is some(first) and other.ended_by is some(second) and is_sooner(first, second)
}

pub spec fn take_turns(flasks: [Flask]) -> Bool {
  every at, flask in flasks {
    flask.from == if at == 0 { 0 } else { flasks[at - 1].until }
  }
}

// Whether a flask holds just what left the pot while it was in place.
pub spec fn holds_its_drops(story: Story, flask: Flask) -> Bool {
  flask.from <= flask.until < story.samples.size
    and flask.contents.size == story.setup.liquids.size
    and flask.held == flask.contents.sum()
    and every liquid, amount in flask.contents {
      amount == story.samples[flask.from].left[liquid] - story.samples[flask.until].left[liquid]
    }
}

// Makes the changes in the order that their moments come, whatever order they're given in.
pub fn collect(story: Story, changes: [Change]) -> Collection {
  // The flasks and the pot together hold just what was poured in, of each liquid.
  claim if succeeds {
    every at, liquid in story.setup.liquids {
      caught(result.flasks, at) + story.samples[story.samples.size - 1].left[at] == liquid.volume
    }
  }

  // Each change either starts a new flask or is reported as missed.
  claim if succeeds { result.flasks.size - 1 + result.missed.size == changes.size }
  claim if succeeds {
    every change: Change {
      times_made(result.flasks, change) + result.missed.count_of(change) == changes.count_of(change)
    }
  }

  // A change is made at the first moment that it's due, and is missed only if it never is.
  claim if succeeds {
    every flask in result.flasks { ends_when_due(story, flask) }
  }

  claim if succeeds {
    every change in result.missed { is_never_due(story, change) }
  }

  // She never hears of a later event, reading, time or total before an earlier one.
  claim if succeeds {
    every at, flask in result.flasks {
      every earlier in 0..at { not ends_sooner(flask, result.flasks[earlier]) }
    }
  }

  // Changes that are given in the order that they come are all made, in that order.
  claim if succeeds and come_in_order(story, changes) {
    result.flasks.size == changes.size + 1
      and every at, change in changes { result.flasks[at].until == moment(story, change) }
  }

  // Every flask but the last is ended by one of the changes.
  claim if succeeds {
    result.flasks.size > 0
      and result.flasks[result.flasks.size - 1].until == story.samples.size - 1
      and every flask in result.flasks[..result.flasks.size - 1] {
        flask.ended_by is some(change)
          and changes.has(change)
          and is_first_due(story, change, flask.until)
      }
  }

  // Each flask takes over from the one before it, and holds its own drops.
  claim if succeeds { take_turns(result.flasks) }
  claim if succeeds {
    every flask in result.flasks { holds_its_drops(story, flask) }
  }

  // Only a change at an event that doesn't exist is refused.
  claim fails == changes.any(change => names_no_event(story, change))

  Schedule { due, missed } = schedule(story, changes)
  var flasks = List<Flask>(), from: Size = 0
  for index, (until, change) in due {
    invariant every at, liquid in story.setup.liquids {
      caught(flasks, at) + story.samples[from].left[at] == liquid.volume
    }

    invariant flasks.size == index and take_turns(flasks)
    invariant from == if index == 0 { 0 } else { due[index - 1].0 }
    invariant every at, flask in flasks { flask.ended_by == some(due[at].1) }
    invariant every at, flask in flasks { flask.until == due[at].0 }
    invariant index == 0 or from == flasks[index - 1].until

    flasks.push(fill(story, from, until, change))
    from = until
  }

  flasks.push(fill(story, from, story.samples.size - 1, none))
  Collection { flasks, missed }
}

fn fill(story: Story, from: Size, until: Size, ended_by: Change?) -> Flask {
  contents = story.collected(from, until)
  Flask { from, until, held: contents.sum(), contents, ended_by }
}

// The changes that will be made, each with its sample and in that order, and those that won't.
data Schedule { due: List<(Size, Change)>, missed: List<Change> }

spec fn times_due(due: [(Size, Change)], change: Change) -> Int {
  due.count(one => one.1 == change)
}

fn schedule(story: Story, changes: [Change]) -> Schedule {
  claim fails == changes.any(change => names_no_event(story, change))
  claim if succeeds {
    result.due.size + result.missed.size == changes.size
      and (every at in 1..result.due.size { result.due[at - 1].0 <= result.due[at].0 })
      and (every one in result.due { is_first_due(story, one.1, one.0) })
      and (every change in result.missed { is_never_due(story, change) })
  }

  claim if succeeds {
    every change: Change {
      times_due(result.due, change) + result.missed.count_of(change) == changes.count_of(change)
    }
  }

  claim if succeeds {
    every at, one in result.due {
      every earlier in 0..at { not is_sooner(one.1, result.due[earlier].1) }
    }
  }

  claim if succeeds {
    every one in result.due { changes.has(one.1) }
  }

  claim if succeeds and come_in_order(story, changes) {
    result.due.size == changes.size
      and every at, change in changes { result.due[at].0 == moment(story, change) }
  }

  var due = List<(Size, Change)>(), missed = List<Change>()
  for index, change in changes {
    invariant if come_in_order(story, changes) {
      due.size == index and every at, one in due { one.0 == moment(story, changes[at]) }
    }

    if moment_of(story, change) is some(at) { due.push((at, change)) } else { missed.push(change) }
  }

  spec unsorted = due
  due.sort_by(((at, change)) => (at, rank(change)))
  prove if come_in_order(story, changes) { due == unsorted }
  Schedule { due, missed }
}

// Changes that fall on one sample go by their kind, and then by what they wait for.
fn rank(change: Change) -> (Int, Int) {
  match change {
    :at_event(number) => (0, number)
    :at_temperature(mark) => (1, mark)
    :at_time(time) => (2, time.micros())
    :at_volume(volume) => (3, volume)
  }
}

// The first sample at which a change is due. The thermometer and the clock are read as they're
// spoken, so that a number from the account is always reached.
fn moment_of(story: Story, change: Change) -> Size? {
  claim fails == names_no_event(story, change)
  claim if succeeds {
    if result is some(at) { is_first_due(story, change, at) } else { is_never_due(story, change) }
  }

  samples = story.samples
  match change {
    :at_event(number) => story.events[story.event_index(number)].at
    :at_temperature(mark) =>
      samples.find_where(sample => units.to_tenth(sample.thermometer) >= mark)
    :at_time(time) => samples.find_where(sample => units.to_second(sample.time) >= time)
    :at_volume(volume) => {
      enough = enough_for(story, volume)
      poured = samples[0].left.sum()

      // Advice can have thousands of changes, so this doesn't go through every sample for each.
      at = samples.partition_point(sample => poured - sample.left.sum() < enough)
      prove every sample in samples { sample.left.sum() <= poured }
      prove if at < samples.size { poured - samples[at].left.sum() >= enough }
      if at < samples.size { at } else { none }
    }
  }
}

// How much has to be collected to reach a total. The solver may leave a round volume short by far
// less than a millionth of it, and each liquid is rounded to a picoliter.
pub fn enough_for(story: Story, total: Int) -> Int {
  total - total / 1_000_000 - story.setup.liquids.size
}
