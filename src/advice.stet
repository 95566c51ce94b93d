// Finds the flask changes that recover the most.
import ./events { Purity }
import ./flasks { Change, Flask }
import ./still { Sample }
import ./story { Story }
import ./units { Volume }

// Whether `amount` is at least the purity's share of `held`, with no rounding.
pub fn is_pure(amount: Volume, held: Volume, purity: Purity) -> Bool {
  1000 * amount >= purity.units * held
}

// The volume of one liquid alone, in all the flasks where it's pure.
pub fn recovered(filled: [Flask], liquid: Size, purity: Purity) -> Volume {
  filled.sum(flask => {
    amount = flask.contents[liquid]
    if is_pure(amount, flask.held, purity) { amount } else { 0 }
  })
}

// The changes at spoken totals that recover the most, adding up all the liquids. Of those that tie,
// these are the fewest, and then the lowest.
pub fn best_changes(story: Story) -> List<Change> {
  totals = spoken_totals(story)
  follow(best_plans(story.samples, totals, story.purity), totals)
}

// For each sample, the lowest spoken total that changes the flask there, if any does.
fn spoken_totals(story: Story) -> List<Volume?> {
  poured = story.samples[0].left.sum()
  var totals = List<Volume?>(), next = units.microliter
  for sample in story.samples {
    collected = poured - sample.left.sum()
    lowest = next
    while next <= units.max_volume and flasks.enough_for(story, next) <= collected {
      next += units.spoken_unit(next)
    }

    totals.push(if next > lowest { lowest } else { none })
  }

  totals
}

// A way to collect the rest of a run: what it recovers, in how many flasks, and the sample at which
// the first of those ends.
data Plan { recovered: Int, flask_count: Int, until: Size }

// This plan, with a flask before it that recovers `amount` and ends at its start, `until`.
fn Plan.after_flask(self, amount: Int, until: Size) -> Plan {
  Plan { recovered: amount + @recovered, flask_count: @flask_count + 1, until }
}

fn better(one: Plan, other: Plan) -> Plan {
  if one.recovered != other.recovered {
    return if one.recovered > other.recovered { one } else { other }
  }

  if (one.flask_count, one.until) <= (other.flask_count, other.until) { one } else { other }
}

// The best plan from each sample where a flask can begin, worked out from the end of the run back.
fn best_plans(samples: [Sample], totals: [Volume?], purity: Purity) -> List<Plan> {
  last = samples.size - 1
  in_pot = samples.map(sample => sample.left.sum())
  var plans = List.filled(samples.size, Plan { recovered: 0, flask_count: 0, until: last })

  // The best plan whose first flask counts for nothing. It doesn't matter where that one begins.
  var wasteful = plans[last].after_flask(0, last)
  for from in reverse 0..last {
    if from > 0 and totals[from] is none { continue }
    var best = wasteful
    for liquid, stock in samples[from].left {
      for until in from + 1..samples.size {
        // A flask that's too large for all of the stock to make pure ends the search. So the
        // liquids together take at most two passes over the run, however many there are.
        held = in_pot[from] - in_pot[until]
        if not is_pure(stock, held, purity) { break }
        if until < last and totals[until] is none { continue }
        amount = stock - samples[until].left[liquid]
        if is_pure(amount, held, purity) {
          best = better(best, plans[until].after_flask(amount, until))
        }
      }
    }

    plans[from] = best
    wasteful = better(wasteful, best.after_flask(0, from))
  }

  plans
}

// The changes of the plan that begins at the first drop.
fn follow(plans: [Plan], totals: [Volume?]) -> List<Change> {
  var changes = List<Change>(), at = plans[0].until
  while at < plans.size - 1 {
    changes.push(:at_volume(totals[at] else panic("a plan changes flasks only at spoken totals")))
    at = plans[at].until
  }

  changes
}
