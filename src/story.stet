// A finished run and its events: all that there is to tell, before any choice of how to tell it.
import ./events { Event, Purity }
import ./plateaus { Steadiness }
import ./setup { Setup }
import ./still { Sample }

pub type Story {
  pub readonly setup: Setup,
  pub readonly steadiness: Steadiness,
  pub readonly purity: Purity,
  pub readonly samples: List<Sample>,
  pub readonly events: List<Event>,
}

pub fn Story.new(
  take setup: Setup,
  steadiness: Steadiness,
  purity: Purity,
  steps_per_percent: Int = still.default_steps_per_percent,
) -> Story {
  samples = still.run(setup, steps_per_percent)
  found = events.find(samples, steadiness, purity)
  Story { setup, steadiness, purity, samples, events: found }
}
