import ../samples { story_of }

test "a liquid is named from the share that rounds to a tenth of a percent" {
  story = story_of(samples.benzene_toluene())
  expect mixture(story, [0.0006, 0.9994]) == "99.9 percent toluene and 0.1 percent benzene"
  expect mixture(story, [0.0004, 0.9996]) == "more than 99.9 percent toluene"
}
