import ./plateaus { Steadiness }
import ./samples
import ./setup { Setup }
import ./story { Story }
import ./units { max_volume }

fn flask_of(contents: [Volume]) -> Flask { Flask { from: 0, until: 1, contents, ended_by: none } }

test "a flask recovers a liquid from exactly the purity up, however large it is" {
  twentieth = each(1, max_volume / 20)
  expect recovered([flask_of([19 * twentieth, twentieth])], 0, 95) == 19 * twentieth
  expect recovered([flask_of([19 * twentieth - 1, twentieth])], 0, 95) == 0
}

test "what's recovered is the liquid alone, from each flask where it's pure" {
  filled = [
    flask_of([98, 2]),
    flask_of([0, 0]),
    flask_of([60, 40]),
    flask_of([96, 4]),
    flask_of([1, 30]),
  ]
  expect recovered(filled, 0, 95) == 98 + 96
  expect recovered(filled, 1, 95) == 30
  expect recovered(filled, 1, 99.9) == 0
}
