// Solves a small system of equations by Newton's method with damping.
import ./vapor { Unsettled }

const tolerance = 1e-8
const nudge = 1e-6  // for measuring slopes

// Finds the unknowns at which every error is zero. Each error should grow with its own unknown, at
// a slope of about 1 or less.
//
// A column that is pinched has long flats, where an unknown has to travel far before any error
// changes. The damping limits a step there to error / damping. It shrinks while steps make
// progress, so that they cross the flat, and grows when one overshoots.
pub fn solve(
  take guess: List<F64>,
  max_rounds: Int,
  errors_at: fn([F64]) -> List<F64> fails Unsettled,
) -> List<F64> {
  var errors = errors_at(guess), slopes = List<List<F64>>()
  var damping = min(length(errors), 1.0)
  for _ in 0..max_rounds {
    if length(errors) < tolerance { return guess }
    if slopes.is_empty() { slopes = measure_slopes(guess, errors, errors_at) }

    step = damped_step(copy slopes, errors, damping)
    trial = List.filled_by(guess.size, at => guess[at] - step[at])
    if trial.all(unknown => unknown.is_finite()) {
      trial_errors = errors_at(trial)
      if is_progress(errors, trial_errors, predicted: step.map(part => part * damping)) {
        guess = trial
        errors = trial_errors
        slopes.clear()
        damping /= 3.0
        continue
      }
    }

    damping *= 4.0
  }

  fail Unsettled {}
}

// The way to a solution can lead through larger errors, so a step also counts if it went much as
// the slopes predicted. Asking only for smaller errors leaves some mixtures stuck.
fn is_progress(before: [F64], after: [F64], predicted: [F64]) -> Bool {
  surprise = List.filled_by(after.size, at => after[at] - predicted[at])
  length(after) < length(before) or length(surprise) < length(before) / 2.0
}

fn length(vector: [F64]) -> F64 { vector.sum(part => part * part).sqrt() }

// Returns a row for each error, which holds its slope against each unknown.
fn measure_slopes(
  point: [F64],
  errors: [F64],
  errors_at: fn([F64]) -> List<F64> fails Unsettled,
) -> List<List<F64>> {
  var rows = List.filled(point.size, List<F64>()), nudged = copy point
  for at, unknown in point {
    nudged[at] = unknown + nudge
    for row, error in errors_at(nudged) { rows[row].push((error - errors[row]) / nudge) }
    nudged[at] = unknown
  }

  rows
}

// Solves (slopes + damping) * step = errors, by Gauss-Jordan elimination with pivoting. If there's
// no single solution, the step isn't finite.
fn damped_step(take rows: List<List<F64>>, errors: [F64], damping: F64) -> List<F64> {
  size = errors.size
  for at, edit row in rows {
    row[at] += damping
    row.push(errors[at])
  }

  for column in 0..size {
    below = rows[column..].find_max_by(row => row[column].abs()) else panic("a row is left")
    rows.swap(column, column + below)
    pivot = copy rows[column]
    for at, edit row in rows {
      if at == column { continue }
      factor = row[column] / pivot[column]
      for cell in column..=size { row[cell] -= factor * pivot[cell] }
    }
  }

  List.filled_by(size, at => rows[at][size] / rows[at][at])
}
