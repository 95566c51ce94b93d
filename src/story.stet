// A finished run and its events: all that there is to tell, before any choice of how to tell it.
import ./events { Event, Purity }
import ./plateaus { Steadiness }
import ./setup { Setup }
import ./still { Sample }
import ./units { Volume }

pub type Story {
  pub readonly setup: Setup,
  pub readonly steadiness: Steadiness,
  pub readonly purity: Purity,
  pub readonly samples: List<Sample>,
  pub readonly events: List<Event>,
}
  // A plateau is announced only if the thermometer stayed within the band for long enough.
  claim every event in @events { events.is_justified(event, @samples, @steadiness) }
  // No moment is announced as part of two plateaus, or of one plateau twice.
  claim every at: Int { events.plateaus_at(@events, at) <= 1 }
  // A rise or a fall is announced only if the thermometer made it.
  claim every event in @events { events.is_real_move(event, @samples, @steadiness.band) }
  // Events are in the order that they happen.
  claim every event in @events { event.at < @samples.size }
  claim every index in 1..@events.size { @events[index - 1].at <= @events[index].at }
  claim plateaus.is_spoken_exactly(@steadiness)
  claim still.starts_full(@samples, @setup)
  claim still.only_drains(@samples)
  claim still.keeps_time(@samples)
  claim every sample in @samples { sample.left.size == @setup.liquids.size }

pub fn Story.new(
  take setup: Setup,
  steadiness: Steadiness,
  purity: Purity,
  steps_per_percent: Int = still.default_steps_per_percent,
) -> Story {
  proved require plateaus.is_spoken_exactly(steadiness)
  claim if succeeds { result.steadiness == steadiness and result.purity == purity }
  claim if succeeds { events.tells_purity(result.events, result.samples, purity) }

  samples = still.run(setup, steps_per_percent)
  found = events.find(samples, steadiness, purity)
  Story { setup, steadiness, purity, samples, events: found }
}

pub data NoSuchEvent { number: Int, last: Size }

// Events are numbered from 1.
pub fn Story.event_index(self, number: Int) -> Size {
  if not (1 <= number <= @events.size) { fail NoSuchEvent { number, last: @events.size } }
  number - 1
}

// The volume of each liquid that comes over from one sample's drop on, until another's.
pub fn Story.collected(self, from: Size, until: Size) -> List<Volume> {
  before = @samples[from].left
  after = @samples[until].left
  List.filled_by(before.size, liquid => before[liquid] - after[liquid])
}
