// The start of a run whose very first step takes so much of the light liquid that the drops get
// heavier.
import server/scenarios
import ../handbook { setup_file }
import ../main { distill, event_lines, told }

with scenarios

const wet_glycol =
  setup_file(`"stages": 6, "watts": 50, "returned_percent": 92`, [(:water, 0.2), (:glycol, 99.8)])

const little_pentane =
  setup_file(`"stages": 8, "watts": 50, "returned_percent": 70`, [(:pentane, 1.0), (:decane, 99.0)])

test "the first drop is that of the mixture as it was poured" {
  expect distill(wet_glycol, "--event 1 --advise") == told([
    "Event 1 comes at the start. The first drop falls at 100 degrees Celsius. It is more than 99.9 percent water.",
    "The advice for 95 percent purity has no flask changes.",
    "Advised flask 1 stays until the heat is turned off. It holds 95 milliliters, which is 99.8 percent glycol and 0.2 percent water.",
    "The advice recovers no water. Its share of the drops peaks at more than 99.9 percent.",
    "The advice recovers 95 percent of all the glycol, which is 94.8 milliliters.",
  ])
  expect distill(little_pentane, "--event 1 --detail full") == told([
    "Event 1 comes at the start. The first drop falls at 61.3 degrees Celsius. It is 98.5 percent pentane and 1.5 percent decane.",
    "The pot is at 160.8 degrees Celsius, and holds 100 milliliters, which is 99 percent decane and 1 percent pentane.",
  ])
}

test "what follows goes on from the first drop" {
  heard = event_lines(distill(wet_glycol).stdout)
  expect heard[1].starts_with(
    "Event 2 comes at the start. A rise begins. The thermometer climbs from 100 to "
  )
  expect heard[2..5] == [
    "Event 3 comes at 7 seconds. The share of water in the drops falls below 95 percent, at 133.6 degrees Celsius.",
    "Event 4 comes at 41 seconds. The main liquid in the drops becomes glycol, at 159 degrees Celsius.",
    "Event 5 comes at 4 minutes 57 seconds. The share of glycol in the drops reaches 95 percent, at 192.9 degrees Celsius.",
  ]
}

test "a flask gets the whole first step, though only its first drop is pure" {
  expect distill(wet_glycol, "--event 3 --change-at-event 3") == told([
    "Event 3 comes at 7 seconds. The share of water in the drops falls below 95 percent, at 133.6 degrees Celsius.",
    "Flask 1 is changed at 7 seconds, when event 3 comes. It holds 10 microliters, which is 90.5 percent water and 9.5 percent glycol.",
    "Flask 2 stays until the heat is turned off. It holds 95 milliliters, which is 99.8 percent glycol and 0.2 percent water.",
    "The pot is left with 5 milliliters, which is more than 99.9 percent glycol.",
  ])
}
