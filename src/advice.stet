// Finds the flask changes that recover the most.
part proofs/advice

import ./events { Purity }
import ./flasks { Change, Flask }
import ./still { Sample }
import ./story { Story }
import ./units { Volume }

// Whether `amount` is at least the purity's share of `held`, with no rounding.
pub fn is_pure(amount: Volume, held: Volume, purity: Purity) -> Bool {
  1000 * amount >= purity.units * held
}

// What a flask recovers of one of its liquids.
spec fn pure_part(amount: Int, held: Int, purity: Purity) -> Int {
  if amount * 1000 >= held * purity.units { amount } else { 0 }
}

// The volume of one liquid alone, in all the flasks where it's pure.
pub fn recovered(filled: [Flask], liquid: Size, purity: Purity) -> Volume {
  claim result
    == filled.sum(flask => pure_part(flask.contents.get(liquid) else 0, flask.held, purity))

  filled.sum(flask => {
    amount = flask.contents[liquid]
    if is_pure(amount, flask.held, purity) { amount } else { 0 }
  })
}

// What some flasks recover, adding up all the liquids.
spec fn all_recovered(filled: [Flask], purity: Purity) -> Int {
  filled.sum(flask => flask.contents.sum(amount => pure_part(amount, flask.held, purity)))
}

spec fn are_at_spoken_totals(changes: [Change]) -> Bool {
  every change in changes { change is :at_volume(total) and is_spoken(total) }
}

// The changes at spoken totals that recover the most, adding up all the liquids. Of those that tie,
// these are the fewest, and then the lowest. Each is made after the delay, as hers would be.
pub fn best_changes(story: Story, delay: Duration) -> List<Change> {
  claim are_at_spoken_totals(result)

  // No other changes at spoken totals recover more, in any number or order.
  claim every others: List<Change> {
    if are_at_spoken_totals(others)
        and flasks.collect(story, others, delay) returns theirs
        and flasks.collect(story, result, delay) returns advised {
      all_recovered(theirs.flasks, story.purity) <= all_recovered(advised.flasks, story.purity)
    }
  }

  totals = delayed(story, spoken_totals(story), delay)
  plans = best_plans(story.samples, totals, story.purity)
  stops = stops_of(plans)
  changes = stops.map(
    at => Change.at_volume(totals[at] else panic("a plan changes flasks only at spoken totals"))
  )
  proof advice_recovers_the_plan(story, delay, totals, plans, stops, changes)
  prove every others: List<Change> {
    if are_at_spoken_totals(others) and flasks.collect(story, others, delay) returns theirs {
      all_recovered(theirs.flasks, story.purity) <= plans[0].recovered
    }
  } by {
    nothing_beats_the_plan(story, delay, totals, plans, others)
  }

  changes
}

// Whole microliters below 1 milliliter, and tenths of a milliliter from there up.
spec fn is_spoken(total: Int) -> Bool {
  total > 0 and total % (if total < 1_000_000_000 { 1_000_000 } else { 100_000_000 }) == 0
}

// For each sample, the lowest spoken total that's first reached there, if any is.
fn spoken_totals(story: Story) -> List<Volume?> {
  claim result.size == story.samples.size
  claim every at, lowest in result {
    if lowest is some(total) {
      is_spoken(total) and flasks.is_first_due(story, :at_volume(total), at)
    }
  }

  claim every at, lowest in result {
    every total: Volume {
      if is_spoken(total) and flasks.is_first_due(story, :at_volume(total), at) {
        lowest is some(least) and least <= total
      }
    }
  }

  poured = story.samples[0].left.sum()
  var totals = List<Volume?>(), next = units.microliter
  for at, sample in story.samples {
    invariant totals.size == at and is_spoken(next)
    invariant every total: Volume {
      if is_spoken(total) {
        (total < next) == (at > 0 and flasks.is_due(story, :at_volume(total), at - 1))
      }
    }

    collected = poured - sample.left.sum()
    lowest = next
    while next <= units.max_volume and flasks.enough_for(story, next) <= collected {
      invariant every total: Volume {
        if is_spoken(total) and total < next { flasks.is_due(story, :at_volume(total), at) }
      }

      next += units.spoken_unit(next)
    }

    totals.push(if next > lowest { lowest } else { none })
  }

  totals
}

// Moves each total from the sample where it's due to the one where it changes the flask. Of several
// that land on one sample, the earliest stays, which is the lowest.
fn delayed(story: Story, totals: [Volume?], delay: Duration) -> List<Volume?> {
  proved require totals.size == story.samples.size
  claim result.size == totals.size
  claim every at, landed in result {
    landed is none
      or any due, total in totals { total == landed and flasks.made_at(story, due, delay) == at }
  }

  claim every due, total in totals {
    at = flasks.made_at(story, due, delay)
    if total is not none and at < result.size { result[at] is not none }
  }

  var landed = List<Volume?>.filled(totals.size, none)
  for due, total in reverse totals {
    if total is not none and flasks.find_made(story, due, delay) is some(at) { landed[at] = total }
  }

  landed
}

// A way to collect the rest of a run: what it recovers, in how many flasks, and the sample at which
// the first of those ends.
data Plan { recovered: Int, flask_count: Int, until: Size }

// This plan, with a flask before it that recovers `amount` and ends at its start, `until`.
fn Plan.after_flask(self, amount: Int, until: Size) -> Plan {
  Plan { recovered: amount + @recovered, flask_count: @flask_count + 1, until }
}

fn better(one: Plan, other: Plan) -> Plan {
  if one.recovered != other.recovered {
    return if one.recovered > other.recovered { one } else { other }
  }

  if (one.flask_count, one.until) <= (other.flask_count, other.until) { one } else { other }
}

// The best plan from each sample where a flask can begin, worked out from the end of the run back.
fn best_plans(samples: [Sample], totals: [Volume?], purity: Purity) -> List<Plan> {
  proved require samples.size == totals.size and samples.size > 0 and still.only_drains(samples)
  claim are_best(result, samples, totals, purity)

  last = samples.size - 1
  in_pot = samples.map(sample => sample.left.sum())
  var plans = List.filled(samples.size, Plan { recovered: 0, flask_count: 0, until: last })

  // The best plan whose first flask counts for nothing. It doesn't matter where that one begins.
  var wasteful = plans[last].after_flask(0, last)
  for from in reverse 0..last {
    invariant plans.size == samples.size and plans[last].recovered == 0
    invariant every at in from..last {
      if is_stop(totals, at) { is_kept(plans[at], at, plans, samples, totals, purity) }
    }

    invariant every at in from..last {
      if is_stop(totals, at) { is_unbeaten(plans[at], at, plans, samples, totals, purity) }
    }

    invariant from <= wasteful.until
      and is_stop(totals, wasteful.until)
      and wasteful.recovered == plans[wasteful.until].recovered
    invariant every at in from..=last {
      if is_stop(totals, at) { plans[at].recovered <= wasteful.recovered }
    }

    if from > 0 and totals[from] is none { continue }
    var best = wasteful
    proof one_liquid_at_most(samples, from, wasteful.until, purity)
    for liquid, stock in samples[from].left {
      invariant is_kept(best, from, plans, samples, totals, purity)
        and best.recovered >= wasteful.recovered
      invariant every until in from + 1..samples.size {
        every earlier in 0..liquid {
          if is_stop(totals, until) and is_pure_in(samples, from, until, earlier, purity) {
            gain(samples, from, until, purity) + plans[until].recovered <= best.recovered
          }
        }
      }

      spec so_far = best.recovered
      for until in from + 1..samples.size {
        invariant is_kept(best, from, plans, samples, totals, purity) and best.recovered >= so_far
        invariant every sooner in from + 1..until {
          if is_stop(totals, sooner) and is_pure_in(samples, from, sooner, liquid, purity) {
            gain(samples, from, sooner, purity) + plans[sooner].recovered <= best.recovered
          }
        }

        proof one_liquid_at_most(samples, from, until, purity)

        // A flask that's too large for all of the stock to make pure ends the search. So the
        // liquids together take at most two passes over the run, however many there are.
        held = in_pot[from] - in_pot[until]
        if not is_pure(stock, held, purity) {
          prove every later in until..samples.size {
            not is_pure_in(samples, from, later, liquid, purity)
          } by {
            prove samples[from].left.sum() - samples[later].left.sum() >= held
            prove (samples[from].left.sum() - samples[later].left.sum()) * purity.units
              >= held * purity.units
          }

          break
        }

        if until < last and totals[until] is none { continue }
        amount = stock - samples[until].left[liquid]
        if is_pure(amount, held, purity) {
          best = better(best, plans[until].after_flask(amount, until))
        }
      }
    }

    prove every until in from + 1..samples.size {
      if is_stop(totals, until) {
        gain(samples, from, until, purity) + plans[until].recovered <= best.recovered
      }
    } by {
      one_liquid_at_most(samples, from, until, purity)
    }

    plans[from] = best
    wasteful = better(wasteful, best.after_flask(0, from))
  }

  plans
}

// The samples at which the flask is changed, by the plan that begins at the first drop.
fn stops_of(plans: [Plan]) -> List<Size> {
  claim follows(plans, result)

  var stops = List<Size>(), at = plans[0].until
  while at < plans.size - 1 {
    stops.push(at)
    at = plans[at].until
  }

  stops
}
