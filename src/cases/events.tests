// Which events are told, and at what level of detail.
import server/scenarios
import ../handbook { setup_file }
import ../main { distill, event_lines, refused, simple, told }

with scenarios

test "the band, the time and the purity are the student's choice" {
  expect distill(simple).stdout.contains("A plateau begins.")
  expect distill(simple, "--band 0.1 --hold 1m30s").stdout
    .contains("never stays within a band of 0.1 degrees Celsius for 1 minute 30 seconds")
  expect distill(simple, "--purity 61.5").stdout
    .contains("benzene in the drops falls below 61.5 percent")
}

test "one event can be heard by itself, if there is one" {
  expect distill(simple, "--event 2 --detail full").stdout.starts_with("Event 2 comes ")
  for number in [0, 4] {
    expect distill(simple, "--event {number}")
      == refused(2, "There is no event {number}. The events are numbered from 1 to 3.")
  }
}

test "the printed events are the same at every level, whatever flasks are changed" {
  headlines = event_lines(distill(simple).stdout)
  expect headlines.size == 3
  options =
    "--detail {each("full", "stages")} {each("", "--change-at-event 2 --change-at-time 1h")}"
  expect event_lines(distill(simple, options).stdout) == headlines
  expect event_lines(distill(simple, "{options} --event 2").stdout) == [headlines[1]]
}

const liquid_air = setup_file(
  `"stages": 2, "watts": 20, "returned_percent": 60, "kilopascals": 84, "leave_percent": 10`,
  [(:nitrogen, 75.0), (:oxygen, 25.0)],
)

test "the full level adds the conditions, the drops and the pot, even far below zero" {
  expect distill(liquid_air, "--detail full") == told([
    "The pot starts with 75 milliliters of nitrogen and 25 milliliters of oxygen.",
    "The pressure is 84 kilopascals, and the heater gives 20 watts.",
    "The column has 2 stages above the pot, and 60 percent of the condensed vapor is returned.",
    "By itself, nitrogen boils at minus 196.9 degrees Celsius.",
    "By itself, oxygen boils at minus 184.6 degrees Celsius.",
    "A plateau has to stay within a band of 1 degree Celsius for 2 minutes.",
    "There are 8 events. Times count from the first drop, and percentages are by volume.",
    "Event 1 comes at the start. The first drop falls at minus 196.7 degrees Celsius. It is 99.2 percent nitrogen and 0.8 percent oxygen.",
    "The pot is at minus 194.8 degrees Celsius, and holds 100 milliliters, which is 75 percent nitrogen and 25 percent oxygen.",
    "Event 2 comes at the start. A plateau begins. The thermometer stays between minus 196.7 and minus 195.7 degrees Celsius for 21 minutes 8 seconds.",
    "The drops are 99.2 percent nitrogen and 0.8 percent oxygen.",
    "This lasts until 21 minutes 8 seconds, and yields 56.4 milliliters, which is 98.5 percent nitrogen and 1.5 percent oxygen.",
    "The pot is at minus 194.8 degrees Celsius, and holds 100 milliliters, which is 75 percent nitrogen and 25 percent oxygen.",
    "Event 3 comes at 21 minutes 8 seconds. A rise begins. The thermometer climbs from minus 195.7 to minus 185.6 degrees Celsius in 10 minutes 42 seconds.",
    "The drops are 96.3 percent nitrogen and 3.7 percent oxygen.",
    "This lasts until 31 minutes 50 seconds, and yields 25.4 milliliters, which is 75.1 percent nitrogen and 24.9 percent oxygen.",
    "The thermometer passes the halfway mark, minus 190.6 degrees Celsius, at 27 minutes 58 seconds.",
    "The total collected by this event is 56.4 milliliters.",
    "The pot is at minus 191.6 degrees Celsius, and holds 43.6 milliliters, which is 55.3 percent oxygen and 44.7 percent nitrogen.",
    "Event 4 comes at 22 minutes 39 seconds. The share of nitrogen in the drops falls below 95 percent, at minus 195.3 degrees Celsius.",
    "The drops are 95 percent nitrogen and 5 percent oxygen.",
    "The total collected by this event is 60.3 milliliters.",
    "The pot is at minus 191 degrees Celsius, and holds 39.7 milliliters, which is 60.4 percent oxygen and 39.6 percent nitrogen.",
    "Event 5 comes at 29 minutes 29 seconds. The main liquid in the drops becomes oxygen, at minus 188.2 degrees Celsius.",
    "The drops are 50 percent oxygen and 50 percent nitrogen.",
    "The total collected by this event is 76.9 milliliters.",
    "The pot is at minus 186.3 degrees Celsius, and holds 23.1 milliliters, which is 91.2 percent oxygen and 8.8 percent nitrogen.",
    "Event 6 comes at 31 minutes 50 seconds. A plateau begins. The thermometer stays between minus 185.6 and minus 184.6 degrees Celsius for 4 minutes 21 seconds.",
    "The drops are 82.7 percent oxygen and 17.3 percent nitrogen.",
    "This lasts until 36 minutes 11 seconds, and yields 8.3 milliliters, which is 94.6 percent oxygen and 5.4 percent nitrogen.",
    "The total collected by this event is 81.7 milliliters.",
    "The pot is at minus 185.1 degrees Celsius, and holds 18.3 milliliters, which is 97.5 percent oxygen and 2.5 percent nitrogen.",
    "Event 7 comes at 33 minutes 37 seconds. The share of oxygen in the drops reaches 95 percent, at minus 184.9 degrees Celsius.",
    "The drops are 95 percent oxygen and 5 percent nitrogen.",
    "The total collected by this event is 85.2 milliliters.",
    "The pot is at minus 184.7 degrees Celsius, and holds 14.8 milliliters, which is 99.3 percent oxygen and 0.7 percent nitrogen.",
    "Event 8 comes at 36 minutes 11 seconds. The heat is turned off at minus 184.6 degrees Celsius, with 10 milliliters left in the pot.",
    "The total collected by this event is 90 milliliters.",
    "The pot is at minus 184.6 degrees Celsius, and holds 10 milliliters, which is more than 99.9 percent oxygen.",
    "Flask 1 stays until the heat is turned off. It holds 90 milliliters, which is 83.3 percent nitrogen and 16.7 percent oxygen.",
    "Its drops came over between minus 196.7 and minus 184.6 degrees Celsius.",
    "It caught more than 99.9 percent of all the nitrogen and 60 percent of all the oxygen.",
    "The pot is left with 10 milliliters, which is more than 99.9 percent oxygen.",
  ])
}

const acetone_butanol = setup_file(`"stages": 3, "watts": 30, "returned_percent": 70`, [
  (:acetone, 30.0),
  (:butanol, 30.0),
])

test "the stages level follows the vapor up from the pot" {
  expect distill(acetone_butanol, "--event 4 --detail stages") == told([
    "Event 4 comes at 21 minutes. The share of acetone in the drops falls below 95 percent, at 61.7 degrees Celsius.",
    "The drops are 95 percent acetone and 5 percent (plus or minus)-2-butanol.",
    "The total collected by this event is 24.7 milliliters.",
    "The pot is at 87.5 degrees Celsius, and holds 35.3 milliliters, which is 84.5 percent (plus or minus)-2-butanol and 15.5 percent acetone.",
    "Stage 1, just above the pot, is at 81.9 degrees Celsius. Its liquid is 75.5 percent (plus or minus)-2-butanol and 24.5 percent acetone.",
    "Stage 2 is at 71.6 degrees Celsius. Its liquid is 54.4 percent (plus or minus)-2-butanol and 45.6 percent acetone.",
    "Stage 3, at the top, is at 61.7 degrees Celsius. Its liquid is 75.7 percent acetone and 24.3 percent (plus or minus)-2-butanol.",
  ])
}

// The vapor pressure curves of methanol and chloroform cross.
const falling = setup_file(
  `"stages": 4, "watts": 50, "returned_percent": 90, "leave_percent": 76`,
  [(:methanol, 5.0), (:chloroform, 20.0), (:glycol, 75.0)],
)

test "a fall is told, and a move within the band isn't" {
  expect distill(falling, "--band 0.1 --hold 30s") == told([
    "The pot starts with 5 milliliters of methanol, 20 milliliters of chloroform and 75 milliliters of glycol.",
    "There are 5 events. Times count from the first drop, and percentages are by volume.",
    "Event 1 comes at the start. The first drop falls at 62.4 degrees Celsius. It is 82.6 percent chloroform and 17.4 percent methanol.",
    "Event 2 comes at the start. A plateau begins. The thermometer stays between 62.4 and 62.5 degrees Celsius for 13 minutes 33 seconds.",
    "Event 3 comes at 22 minutes 44 seconds. A plateau begins. The thermometer stays between 62.6 and 62.7 degrees Celsius for 18 minutes 38 seconds.",
    "Event 4 comes at 41 minutes 22 seconds. A fall begins. The thermometer sinks from 62.6 to 62.4 degrees Celsius in 1 minute 24 seconds.",
    "Event 5 comes at 42 minutes 46 seconds. The heat is turned off at 62.4 degrees Celsius, with 76 milliliters left in the pot.",
    "Flask 1 stays until the heat is turned off. It holds 24 milliliters, which is 79.6 percent chloroform and 20.4 percent methanol.",
    "The pot is left with 76 milliliters, which is 98.7 percent glycol, 1.2 percent chloroform and 0.1 percent methanol.",
  ])
}
