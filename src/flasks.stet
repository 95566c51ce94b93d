// Works out what the student's flask changes collect.
import ./story { Story }
import ./units { Temperature, Volume }

// When to change flasks. A volume is the total in all the flasks so far.
pub type Change =
  | at_event(number: Int)
  | at_temperature(Temperature)
  | at_time(Duration)
  | at_volume(Volume)

// A flask gets the drop of the sample `from`, but not that of `until`.
pub data Flask {
  from: Size,
  until: Size,
  contents: List<Volume>,  // for each liquid
  ended_by: Change?,       // none for the flask that's there when the heat is turned off
}

// `missed` has the changes whose moment never came.
pub data Collection { flasks: List<Flask>, missed: List<Change> }

spec fn caught(flasks: [Flask], liquid: Int) -> Int {
  flasks.sum(flask => flask.contents.get(liquid) else 0)
}

// Makes the changes in the order that their moments come, whatever order they're given in.
pub fn collect(story: Story, changes: [Change]) -> Collection {
  // The flasks and the pot together hold just what was poured in, of each liquid.
  claim if succeeds {
    every at, liquid in story.setup.liquids {
      caught(result.flasks, at) + story.samples[story.samples.size - 1].left[at] == liquid.volume
    }
  }

  // Each change either starts a new flask or is reported as missed.
  claim if succeeds { result.flasks.size - 1 + result.missed.size == changes.size }

  var due = List<(Size, Change)>(), missed = List<Change>()
  for change in changes {
    if moment_of(story, change) is some(at) { due.push((at, change)) } else { missed.push(change) }
  }

  due.sort_by(((at, _)) => at)
  var flasks = List<Flask>(), from: Size = 0
  for (until, change) in due {
    invariant every at, liquid in story.setup.liquids {
      caught(flasks, at) + story.samples[from].left[at] == liquid.volume
    }

    flasks.push(Flask { from, until, contents: story.collected(from, until), ended_by: change })
    from = until
  }

  until = story.samples.size - 1
  flasks.push(Flask { from, until, contents: story.collected(from, until), ended_by: none })
  Collection { flasks, missed }
}

// The first sample at which a change is due. The thermometer and the clock are read as they're
// spoken, so that a number from the account is always reached.
fn moment_of(story: Story, change: Change) -> Size? {
  samples = story.samples
  match change {
    :at_event(number) => story.events[story.event_index(number)].at
    :at_temperature(mark) =>
      samples.find_where(sample => units.to_tenth(sample.thermometer) >= mark)
    :at_time(time) => samples.find_where(sample => units.to_second(sample.time) >= time)
    :at_volume(volume) => {
      // The solver may leave a round volume short by far less than a millionth of it, and each
      // liquid is rounded to a picoliter.
      enough = volume - volume / 1_000_000 - story.setup.liquids.size
      poured = samples[0].left.sum()
      samples.find_where(sample => poured - sample.left.sum() >= enough)
    }
  }
}
