// The student's own flask changes.
import server/scenarios
import ../handbook { setup_file }
import ../main { distill, refused, simple, told }
import ../samples { benzene_toluene_file }

with scenarios

test "flask changes add their results, and leave the events as they were" {
  plain = distill(simple).stdout.cut_text("Flask 1 stays").0.lines().map(line => "{line}")
  options = "--change-at-milliliters 2.5 --change-at-degrees 200 --change-at-degrees -5 --change-at-time 5m --change-at-event 3"
  expect distill(simple, options).stdout.lines().map(line => "{line}")
    == plain + [
      "The run ends before the thermometer reaches 200 degrees Celsius, so that flask change is not made.",
      "Flask 1 is changed at the start, when the thermometer is already above minus 5 degrees Celsius. It holds nothing.",
      "Flask 2 is changed at 1 minute 26 seconds, when the total collected reaches 2.5 milliliters. It holds 2.5 milliliters, which is 62 percent benzene and 38 percent toluene.",
      "Flask 3 is changed at 5 minutes. It holds 6.2 milliliters, which is 61 percent benzene and 39 percent toluene.",
      "Flask 4 is changed at 5 minutes 45 seconds, when event 3 comes. It holds 1.3 milliliters, which is 60.1 percent benzene and 39.9 percent toluene.",
      "Flask 5 stays until the heat is turned off. It holds nothing.",
      "The pot is left with 90 milliliters, which is 62.3 percent toluene and 37.7 percent benzene.",
    ]
}

test "one event is told without the flasks, unless there are changes" {
  expect distill(simple, "--event 3").stdout.lines().size == 1
  expect distill(simple, "--event 3 --change-at-time 1m").stdout.lines().size == 4
  expect distill(simple, "--change-at-event 4")
    == refused(2, "There is no event 4. The events are numbered from 1 to 3.")
}

test "changes at one moment are told in the order of their events" {
  heard = distill(simple, "--event 1 --change-at-event 2 --change-at-event 1").stdout
  expect heard.lines()[1..3] == [
    "Flask 1 is changed at the start, when event 1 comes. It holds nothing.",
    "Flask 2 is changed at the start, when event 2 comes. It holds nothing.",
  ]
}

test "a volume that's missed only by rounding is explained" {
  // This run collects 9.96 milliliters.
  setup = simple.replace(`"milliliters": 60`, `"milliliters": 59.6`)
  expect distill(setup, "--band 0.1 --change-at-milliliters 10") == told([
    "The pot starts with 40 milliliters of benzene and 59.6 milliliters of toluene.",
    "There are 3 events. Times count from the first drop, and percentages are by volume.",
    "The thermometer never stays within a band of 0.1 degrees Celsius for 2 minutes, so there is no plateau.",
    "Event 1 comes at the start. The first drop falls at 93.8 degrees Celsius. It is 62.5 percent benzene and 37.5 percent toluene.",
    "Event 2 comes at the start. A rise begins. The thermometer climbs from 93.8 to 94.5 degrees Celsius in 5 minutes 44 seconds.",
    "Event 3 comes at 5 minutes 44 seconds. The heat is turned off at 94.5 degrees Celsius, with 89.6 milliliters left in the pot.",
    "The run ends before the total collected reaches 10 milliliters, so that flask change is not made. The total falls just short, though it rounds up to 10 milliliters.",
    "Flask 1 stays until the heat is turned off. It holds 10 milliliters, which is 61.3 percent benzene and 38.7 percent toluene.",
    "The pot is left with 89.6 milliliters, which is 62.2 percent toluene and 37.8 percent benzene.",
  ])
}

// The thermometer sinks from its first reading to 63.2 degrees, some 46 minutes later.
const sinking = setup_file(`"stages": 4, "watts": 50, "returned_percent": 90`, [
  (:methanol, 10.0),
  (:chloroform, 10.0),
  (:glycol, 80.0),
])

test "the thermometer is already above a reading that's below the first drop's" {
  expect distill(sinking, "--event 1 --change-at-degrees 63.5 --change-at-degrees 63.2") == told([
    "Event 1 comes at the start. The first drop falls at 63.5 degrees Celsius. It is 53.4 percent chloroform and 46.6 percent methanol.",
    "Flask 1 is changed at the start, when the thermometer is already above 63.2 degrees Celsius. It holds nothing.",
    "Flask 2 is changed at the start, when the thermometer reaches 63.5 degrees Celsius. It holds nothing.",
    "Flask 3 stays until the heat is turned off. It holds 95 milliliters, which is 78.9 percent glycol, 10.5 percent methanol and 10.5 percent chloroform.",
    "The pot is left with 5 milliliters, which is more than 99.9 percent glycol.",
  ])
  expect distill(benzene_toluene_file, "--event 1 --change-at-degrees 50 --delay 10s") == told([
    "Event 1 comes at the start. The first drop falls at 80.2 degrees Celsius. It is 99.8 percent benzene and 0.2 percent toluene.",
    "Flask 1 is due at the start, when the thermometer is already above 50 degrees Celsius, and is changed at 10 seconds. It holds 260 microliters, which is 99.8 percent benzene and 0.2 percent toluene.",
    "Flask 2 stays until the heat is turned off. It holds 94.7 milliliters, which is 58.1 percent toluene and 41.9 percent benzene.",
    "The pot is left with 5 milliliters, which is more than 99.9 percent toluene.",
  ])
}
