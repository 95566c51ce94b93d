// The terms and lemmas that show that the search finds the best plan.
part of advice

// What one flask recovers of all the liquids, if it's in place from one sample until another.
spec fn gain(samples: [Sample], from: Int, until: Int, purity: Purity) -> Int {
  opaque
  if not (0 <= from < samples.size and 0 <= until < samples.size) { return 0 }
  before = samples[from].left
  after = samples[until].left
  range_list(0, before.size)
    .sum(liquid => pure_part(drained(before, after, liquid), before.sum() - after.sum(), purity))
}

spec fn drained(before: [Volume], after: [Volume], liquid: Int) -> Int {
  (before.get(liquid) else 0) - (after.get(liquid) else 0)
}

// Whether a flask can begin or end at this sample.
spec fn is_stop(totals: [Volume?], at: Int) -> Bool {
  0 <= at < totals.size and (at == 0 or at == totals.size - 1 or totals[at] is not none)
}

// Whether the plan's first flask, and then the plan from its end, recover all that it says.
spec fn is_kept(
  plan: Plan,
  from: Int,
  plans: [Plan],
  samples: [Sample],
  totals: [Volume?],
  purity: Purity,
) -> Bool {
  from < plan.until < plans.size
    and is_stop(totals, plan.until)
    and plan.recovered <= gain(samples, from, plan.until, purity) + plans[plan.until].recovered
}

spec fn is_unbeaten(
  plan: Plan,
  from: Int,
  plans: [Plan],
  samples: [Sample],
  totals: [Volume?],
  purity: Purity,
) -> Bool {
  every until in from + 1..plans.size {
    if 0 <= until and is_stop(totals, until) {
      gain(samples, from, until, purity) + plans[until].recovered <= plan.recovered
    }
  }
}

spec fn are_best(plans: [Plan], samples: [Sample], totals: [Volume?], purity: Purity) -> Bool {
  plans.size == samples.size == totals.size
    and plans.size > 0
    and plans[plans.size - 1].recovered == 0
    and every from in 0..plans.size - 1 {
      if is_stop(totals, from) {
        is_kept(plans[from], from, plans, samples, totals, purity)
          and is_unbeaten(plans[from], from, plans, samples, totals, purity)
      }
    }
}

// Whether a liquid is pure in a flask that's in place from one sample until another.
spec fn is_pure_in(samples: [Sample], from: Int, until: Int, liquid: Int, purity: Purity) -> Bool {
  0 <= from < samples.size
    and 0 <= until < samples.size
    and 0 <= liquid < samples[from].left.size
    and drained(samples[from].left, samples[until].left, liquid) * 1000
      >= (samples[from].left.sum() - samples[until].left.sum()) * purity.units
}

// Purity is above half, so a flask recovers one liquid at most.
proof fn one_liquid_at_most(samples: [Sample], from: Int, until: Int, purity: Purity) {
  require 0 <= from < until < samples.size
    and still.has_no_more(samples[until].left, samples[from].left)
  claim gain(samples, from, until, purity) >= 0
  claim every liquid in 0..samples[from].left.size {
    if is_pure_in(samples, from, until, liquid, purity) {
      gain(samples, from, until, purity) == drained(samples[from].left, samples[until].left, liquid)
    }
  }

  claim gain(samples, from, until, purity) == 0
    or any liquid in 0..samples[from].left.size { is_pure_in(samples, from, until, liquid, purity) }

  before = samples[from].left
  after = samples[until].left
  held = before.sum() - after.sum()
  majority(before, after, before.size, held, purity)
}

proof fn majority(before: [Volume], after: [Volume], count: Int, held: Int, purity: Purity) {
  require 0 <= count <= before.size and still.has_no_more(after, before)
  require before[..count].sum() - after[..count].sum() <= held and held * purity.units >= 501 * held

  spec total =
    range_list(0, count).sum(liquid => pure_part(drained(before, after, liquid), held, purity))
  claim 0 <= total <= before[..count].sum() - after[..count].sum()
  claim every liquid in 0..count {
    if drained(before, after, liquid) * 1000 >= held * purity.units {
      total == drained(before, after, liquid)
    }
  }

  claim total == 0
    or any liquid in 0..count { drained(before, after, liquid) * 1000 >= held * purity.units }

  if count > 0 { majority(before, after, count - 1, held, purity) }
}

// Whether each stop is where the plan from the one before ends its flask, up to the last sample.
spec fn follows(plans: [Plan], stops: [Size]) -> Bool {
  plans.size > 0
    and (every stop in stops { stop < plans.size - 1 })
    and (every index, stop in stops {
      stop == plans[if index == 0 { 0 } else { stops[index - 1] }].until
    })
    and plans[stops.last() else 0].until >= plans.size - 1
}

proof fn flask_gains(story: Story, flask: Flask) {
  require flasks.holds_its_drops(story, flask)
  claim flask.contents.sum(amount => pure_part(amount, flask.held, story.purity))
    == gain(story.samples, flask.from, flask.until, story.purity)
  claim if flask.from == flask.until {
    gain(story.samples, flask.from, flask.until, story.purity) == 0
  }

  before = story.samples[flask.from].left
  after = story.samples[flask.until].left
  prove every count in 0..=before.size {
    flask.contents[..count].sum() == before[..count].sum() - after[..count].sum()
  }
}

// The first flasks, and the best plan from where they end, never beat the best plan from the start.
proof fn flasks_trail_the_plan(
  story: Story,
  totals: [Volume?],
  plans: [Plan],
  filled: [Flask],
  count: Int,
) {
  require are_best(plans, story.samples, totals, story.purity) and 0 <= count <= filled.size
  require flasks.take_turns(filled)
  require every flask in filled {
    flasks.holds_its_drops(story, flask) and is_stop(totals, flask.until)
  }

  claim all_recovered(filled[..count], story.purity)
      + plans[if count == 0 { 0 } else { filled[count - 1].until }].recovered
    <= plans[0].recovered

  if count > 0 {
    flasks_trail_the_plan(story, totals, plans, filled, count - 1)
    flask = filled[count - 1]
    flask_gains(story, flask)
  }
}

// The first flasks that follow the best plan, and the plan from where they end, lose nothing of it.
proof fn flasks_keep_the_plan(
  story: Story,
  totals: [Volume?],
  plans: [Plan],
  filled: [Flask],
  count: Int,
) {
  require are_best(plans, story.samples, totals, story.purity) and 0 <= count <= filled.size
  require flasks.take_turns(filled)
  require every flask in filled {
    flasks.holds_its_drops(story, flask)
      and (flask.from == plans.size - 1 or flask.until == plans[flask.from].until)
  }

  spec end = if count == 0 { 0 } else { filled[count - 1].until }
  claim is_stop(totals, end)
  claim all_recovered(filled[..count], story.purity) + plans[end].recovered >= plans[0].recovered

  if count > 0 {
    flasks_keep_the_plan(story, totals, plans, filled, count - 1)
    flask = filled[count - 1]
    flask_gains(story, flask)
  }
}

proof fn nothing_beats_the_plan(
  story: Story,
  delay: Duration,
  totals: [Volume?],
  plans: [Plan],
  others: List<Change>,
) {
  require are_best(plans, story.samples, totals, story.purity)
  require every at, lowest in totals {
    every total: Volume {
      if is_spoken(total)
          and flasks.made_at(story, flasks.due_at(story, :at_volume(total)), delay) == at {
        lowest is not none
      }
    }
  }

  claim if are_at_spoken_totals(others) and flasks.collect(story, others, delay) returns theirs {
    all_recovered(theirs.flasks, story.purity) <= plans[0].recovered
  }

  if are_at_spoken_totals(others) and flasks.collect(story, others, delay) returns theirs {
    filled = theirs.flasks
    prove every swap in flasks.swaps_of(filled) { others.has(swap.change) }

    prove every swap in flasks.swaps_of(filled) { is_stop(totals, swap.made) }
    flasks_trail_the_plan(story, totals, plans, filled, filled.size)
  }
}

proof fn advice_recovers_the_plan(
  story: Story,
  delay: Duration,
  totals: [Volume?],
  plans: [Plan],
  stops: [Size],
  changes: List<Change>,
) {
  require are_best(plans, story.samples, totals, story.purity) and follows(plans, stops)
  require changes.size == stops.size and every index, stop in stops {
    flasks.made_at(story, flasks.due_at(story, changes[index]), delay) == stop
  }

  claim if flasks.collect(story, changes, delay) returns advised {
    all_recovered(advised.flasks, story.purity) >= plans[0].recovered
  }

  prove every index in 0..stops.size { is_stop(totals, stops[index]) }
  prove flasks.come_in_order(story, changes, delay)

  if flasks.collect(story, changes, delay) returns advised {
    filled = advised.flasks
    prove every index, stop in stops { filled[index].until == stop }

    flasks_keep_the_plan(story, totals, plans, filled, filled.size)
  }
}
