// Her own flask changes, when it takes her time to make them.
import server/scenarios
import ../main { benzene_toluene_events, distill, told }
import ../samples { benzene_toluene_file, three_alkanes_file }

with scenarios

test "with a delay, each flask is due and then changed, and the events stay" {
  options = "--delay 10s --change-at-event 4 --change-at-event 6"
  expect distill(benzene_toluene_file, options) == told([
    benzene_toluene_events,
    "Flask 1 is due at 17 minutes 56 seconds, when event 4 comes, and is changed at 18 minutes 6 seconds. It holds 29.2 milliliters, which is 99.2 percent benzene and 0.8 percent toluene.",
    "Flask 2 is due at 34 minutes 16 seconds, when event 6 comes, and is changed at 34 minutes 26 seconds. It holds 28.2 milliliters, which is 61.9 percent toluene and 38.1 percent benzene.",
    "Flask 3 stays until the heat is turned off. It holds 37.5 milliliters, which is 99.3 percent toluene and 0.7 percent benzene.",
    "The pot is left with 5 milliliters, which is more than 99.9 percent toluene.",
  ])
}

test "a delay with no change tells nothing more" {
  expect distill(three_alkanes_file, "--event 5 --delay 20s") == told([
    "Event 5 comes at 11 minutes 57 seconds. The main liquid in the drops becomes hexane, at 55.8 degrees Celsius.",
  ])
}

test "a change of any kind waits from its own due step" {
  options = "--event 9 --delay 1m --change-at-milliliters 20 --change-at-time 19m30s --change-at-degrees 100 --change-at-event 9 --change-at-event 10"
  expect distill(three_alkanes_file, options) == told([
    "Event 9 comes at 31 minutes 36 seconds. The share of hexane in the drops falls below 95 percent, at 75.2 degrees Celsius.",
    "Flask 1 is due at 8 minutes 18 seconds, when the total collected reaches 20 milliliters, and is changed at 9 minutes 18 seconds. It holds 22.4 milliliters, which is 97 percent pentane and 3 percent hexane.",
    "Flask 2 is due at 19 minutes 30 seconds, and is changed at 20 minutes 30 seconds. It holds 27.6 milliliters, which is 70.4 percent hexane and 29.6 percent pentane.",
    "Flask 3 is due at 31 minutes 36 seconds, when event 9 comes, and is changed at 32 minutes 36 seconds. It holds 29.4 milliliters, which is 97.1 percent hexane, 2.5 percent octane and 0.4 percent pentane.",
    "Flask 4 is due at 32 minutes 16 seconds, when the thermometer reaches 100 degrees Celsius, and is changed at 33 minutes 16 seconds. It holds 1.7 milliliters, which is 63 percent octane and 37 percent hexane.",
    "Flask 5 is due at 32 minutes 32 seconds, when event 10 comes, and is changed at 33 minutes 32 seconds. It holds 672 microliters, which is 75.3 percent octane and 24.7 percent hexane.",
    "Flask 6 stays until the heat is turned off. It holds 32.3 milliliters, which is 98.2 percent octane and 1.8 percent hexane.",
    "The pot is left with 6 milliliters, which is more than 99.9 percent octane.",
  ])
}

test "until a delayed change is made, the drops fall into the old flask" {
  options = "--event 4 --detail full --delay 15s --change-at-degrees 94.5"
  expect distill(benzene_toluene_file, options) == told([
    "Event 4 comes at 17 minutes 56 seconds. The share of benzene in the drops falls below 95 percent, at 82.2 degrees Celsius.",
    "The drops are 95 percent benzene and 5 percent toluene.",
    "The total collected by this event is 28.9 milliliters.",
    "The pot is at 102.7 degrees Celsius, and holds 71.1 milliliters, which is 84.1 percent toluene and 15.9 percent benzene.",
    "Flask 1 is due at 22 minutes 27 seconds, when the thermometer reaches 94.5 degrees Celsius, and is changed at 22 minutes 42 seconds. It holds 36.7 milliliters, which is 94.7 percent benzene and 5.3 percent toluene.",
    "Its drops came over between 80.2 and 95.1 degrees Celsius.",
    "It caught 87 percent of all the benzene and 3.2 percent of all the toluene.",
    "Flask 2 stays until the heat is turned off. It holds 58.3 milliliters, which is 91.1 percent toluene and 8.9 percent benzene.",
    "Its drops came over between 95.1 and 110.6 degrees Celsius.",
    "It caught 13 percent of all the benzene and 88.4 percent of all the toluene.",
    "The pot is left with 5 milliliters, which is more than 99.9 percent toluene.",
  ])
}

test "two delayed changes that land on one step leave a flask empty" {
  options = "--event 1 --delay 30s --change-at-event 2 --change-at-event 1"
  expect distill(benzene_toluene_file, options) == told([
    "Event 1 comes at the start. The first drop falls at 80.2 degrees Celsius. It is 99.8 percent benzene and 0.2 percent toluene.",
    "Flask 1 is due at the start, when event 1 comes, and is changed at 30 seconds. It holds 810 microliters, which is 99.8 percent benzene and 0.2 percent toluene.",
    "Flask 2 is due at the start, when event 2 comes, and is changed at 30 seconds. It holds nothing.",
    "Flask 3 stays until the heat is turned off. It holds 94.2 milliliters, which is 58.4 percent toluene and 41.6 percent benzene.",
    "The pot is left with 5 milliliters, which is more than 99.9 percent toluene.",
  ])
}

test "a change that's due too late is told among the missed ones" {
  options = "--event 8 --delay 10s --change-at-time 54m47s --change-at-time 54m46s --change-at-degrees 120 --change-at-event 8"
  expect distill(benzene_toluene_file, options) == told([
    "Event 8 comes at 54 minutes 56 seconds. The heat is turned off at 110.6 degrees Celsius, with 5 milliliters left in the pot.",
    "The run ends too soon after event 8 comes, so that flask change is not made.",
    "The run ends before the thermometer reaches 120 degrees Celsius, so that flask change is not made.",
    "The run ends too soon after the clock reaches 54 minutes 47 seconds, so that flask change is not made.",
    "Flask 1 is due at 54 minutes 46 seconds, and is changed at 54 minutes 56 seconds. It holds 95 milliliters, which is 57.9 percent toluene and 42.1 percent benzene.",
    "Flask 2 stays until the heat is turned off. It holds 20 microliters, which is more than 99.9 percent toluene.",
    "The pot is left with 5 milliliters, which is more than 99.9 percent toluene.",
  ])
}

const slow_liter = benzene_toluene_file
  .replace(`"returned_percent": 80`, `"returned_percent": 99`)
  .replace(`"milliliters": 40`, `"milliliters": 400`)
  .replace(`"milliliters": 60`, `"milliliters": 600`)

test "where steps are long, the delay counts from the due step's own time" {
  expect distill(slow_liter, "--event 1 --delay 10s --change-at-time 5m") == told([
    "Event 1 comes at the start. The first drop falls at 80.1 degrees Celsius. It is more than 99.9 percent benzene.",
    "Flask 1 is due at 6 minutes 8 seconds, and is changed at 7 minutes 22 seconds. It holds 600 microliters, which is more than 99.9 percent benzene.",
    "Flask 2 stays until the heat is turned off. It holds 949.4 milliliters, which is 57.9 percent toluene and 42.1 percent benzene.",
    "The pot is left with 50 milliliters, which is more than 99.9 percent toluene.",
  ])
}
