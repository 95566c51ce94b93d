test "it solves equations that depend on each other" {
  root = solve([0.0, 0.0], 100, x => [x[0] + x[1].tanh() / 2.0 - 1.0, x[1] - x[0] / 2.0 + 0.5])
  expect root[0].is_near(1.0, 1e-7) and root[1].is_near(0.0, 1e-7)
}

test "it crosses a long flat" {
  root = solve([-3000.0], 100, x => [vapor.log_add(x[0], 0.0) - 1e-5])
  expect root[0].is_near(1e-5.ln(), 0.01)
}

test "it fails if there's no solution" { expect solve([0.0], 100, _ => [1.0]) fails Unsettled {} }

test "a step is found when the first pivot is zero" {
  expect damped_step([[0.0, 2.0], [4.0, 0.0]], [6.0, 8.0], 0.0) == [2.0, 3.0]
}
