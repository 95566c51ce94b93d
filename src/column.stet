// The column: ideal stages above a pot, which hold no liquid of their own. The same number of moles
// rises through each, and a fixed share of what condenses at the top runs back down.
import ./newton
import ./setup { Liquid, Setup }
import ./vapor { Curve, Dew, log_add, log_shares, log_sum }

const rounds_per_stage = 2000

// A column for just the liquids that are still in the pot.
pub type Column {
  curves: List<Curve>,
  log_moles_per_milliliter: List<F64>,
  stages: Int,
  returned_share: F64,
}

// The liquid on one stage, or in the pot.
pub data Level { celsius: F64, shares: List<F64> }

// One step of a distillation.
pub data Separation {
  log_drop: List<F64>,  // the logarithms of the drop's shares, by volume
  portions: List<F64>,  // how much of each liquid's stock goes into the drop, from 0 to 1
  top_celsius: F64,
  pot_celsius: F64,
  joules_per_milliliter: F64,  // the heat that it takes to collect the drop
}

pub fn Column.new(setup: Setup, liquids: [Liquid]) -> Column {
  Column {
    curves: liquids.map(liquid => liquid.curve),
    log_moles_per_milliliter: liquids.map(liquid => liquid.moles_per_milliliter.ln()),
    stages: setup.stages,
    returned_share: setup.returned_percent / 100.0,
  }
}

// Walks from the top stage down to the pot, as McCabe and Thiele do, given the drop that comes out.
// It shows each stage to `visit`, and returns the pot.
fn Column.descend(self, log_drop: [F64], visit: fn(Dew)) -> Dew {
  drop = @by_moles(log_drop)
  log_returned = @returned_share.ln()
  log_taken = (-@returned_share).log1p()
  var dew = vapor.dew_point(@curves, drop)
  for _ in 0..@stages {
    visit(dew)

    // What rises into a stage either runs back down from it, or leaves as the drop.
    rising = List.filled_by(drop.size, at => {
      log_add(log_returned + dew.log_moles[at], log_taken + drop[at])
    })

    dew = vapor.dew_point(@curves, rising, dew.celsius)
  }

  dew
}

fn Column.by_moles(self, log_volumes: [F64]) -> List<F64> {
  log_shares(
    List.filled_by(log_volumes.size, at => log_volumes[at] + @log_moles_per_milliliter[at])
  )
}

fn Column.by_volume(self, log_moles: [F64]) -> List<F64> {
  log_shares(List.filled_by(log_moles.size, at => log_moles[at] - @log_moles_per_milliliter[at]))
}

// The stages from the top down, with their shares by volume, while this drop comes out.
pub fn Column.levels(self, log_drop: [F64]) -> List<Level> {
  var levels = List<Level>()
  _ = @descend(log_drop, dew => {
    shares = @by_volume(dew.log_moles).map(log => log.exp())
    levels.push(Level { celsius: dew.celsius, shares })
  })

  levels
}

// Splits the stock, given as the logarithms of its shares by volume, into a drop that is
// `drop_share` of it and the pot that's left. The column joins the drop to the pot as it is
// afterward, so no step can take more of a liquid than there is. `guess` is an earlier `log_drop`.
// With a share of 0, the drop is the one that comes from the stock as it stands.
pub fn Column.separate(self, log_stock: [F64], drop_share: F64, guess: [F64]) -> Separation {
  require 0.0 <= drop_share < 1.0

  // As a liquid runs out, the next one climbs the whole column in a single step, and the solver may
  // have to follow it there stage by stage.
  max_rounds = rounds_per_stage.saturating_mul(@stages.saturating_add(1))
  log_drop = log_shares(newton.solve(guess, max_rounds, trial => {
    // Adding the total makes the solution's shares add up to one, which nothing else would.
    total = log_sum(trial)
    needed = @stock_needed(log_shares(trial), @descend(trial, _ => {}), drop_share)
    List.filled_by(trial.size, at => needed[at] + total - log_stock[at])
  }))

  pot = @descend(log_drop, _ => {})
  needed = @stock_needed(log_drop, pot, drop_share)
  Separation {
    log_drop,
    portions: List.filled_by(
      needed.size,
      at => (drop_share.ln() + log_drop[at] - needed[at]).exp(),
    ),
    top_celsius: vapor.dew_point(@curves, @by_moles(log_drop)).celsius,
    pot_celsius: pot.celsius,
    joules_per_milliliter: @joules_per_milliliter(log_drop, pot),
  }
}

// The logarithms of the shares of a stock that would split into this drop and this pot.
fn Column.stock_needed(self, log_drop: [F64], pot: Dew, drop_share: F64) -> List<F64> {
  log_pot = @by_volume(pot.log_moles)
  List.filled_by(log_drop.size, at => {
    log_add(drop_share.ln() + log_drop[at], (-drop_share).log1p() + log_pot[at])
  })
}

// The heater has to boil the moles that are returned too.
fn Column.joules_per_milliliter(self, log_drop: [F64], pot: Dew) -> F64 {
  var drop_moles = 0.0, joules_per_mole = 0.0
  for at, curve in @curves {
    drop_moles += (log_drop[at] + @log_moles_per_milliliter[at]).exp()
    vapor_share = (pot.log_moles[at] + curve.log_volatility(pot.celsius)).exp()
    joules_per_mole += vapor_share * curve.joules_per_mole(pot.celsius)
  }

  drop_moles / (1.0 - @returned_share) * joules_per_mole
}
