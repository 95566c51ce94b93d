// Where plateaus are told, and where they aren't.
import server/scenarios
import ../handbook { setup_file }
import ../listener
import ../main { distill, no_column, simple, told }
import ../samples { BandTenths, HoldSeconds, benzene_toluene_file, three_alkanes_file }

with scenarios

// The simple run climbs 0.7 degrees in 345 seconds, so these are the choices that make a
// difference.
type TellingBand = BandTenths where it <= 12
type TellingHold = HoldSeconds where it <= 400

test "what's heard of a plateau keeps to the band and the hold that were typed" (
  tenths: TellingBand,
  seconds: TellingHold,
) {
  options = "--band {tenths / 10}.{tenths % 10} --hold {seconds / 60}m{seconds % 60}s"
  heard = distill(simple, "--detail full {options}").stdout
  rule = listener.between(heard, "A plateau has to stay within a band of ", "\n")
  expect listener.thousandths(rule) == tenths * 100
  expect listener.time(listener.between(rule, " for ", ".")) == 1s * seconds

  plateaus = heard.lines().filter_map(line => listener.plateau(line))
  expect plateaus.is_empty() == (heard.contains(" no plateau"))
  for plateau in plateaus {
    expect plateau.highest - plateau.lowest <= tenths * 100 and plateau.length >= 1s * seconds
  }
}

test "the thermometer isn't said never to stay as long as a plateau was said to" {
  // It's a little short of the second that it's rounded to.
  heard = distill(benzene_toluene_file, "--hold 20m").stdout
  expect heard.contains("Celsius for 20 minutes 1 second.") and not heard.contains(" no plateau")
  expect distill(benzene_toluene_file, "--hold 20m1s") == told([
    "The pot starts with 40 milliliters of benzene and 60 milliliters of toluene.",
    "There are 6 events. Times count from the first drop, and percentages are by volume.",
    "The thermometer has no pause that clearly stays within a band of 1 degree Celsius for 20 minutes 1 second, so no plateau is told.",
    "Event 1 comes at the start. The first drop falls at 80.2 degrees Celsius. It is 99.8 percent benzene and 0.2 percent toluene.",
    "Event 2 comes at the start. A rise begins. The thermometer climbs from 80.2 to 110.6 degrees Celsius in 54 minutes 56 seconds.",
    "Event 3 comes at 17 minutes 56 seconds. The share of benzene in the drops falls below 95 percent, at 82.2 degrees Celsius.",
    "Event 4 comes at 23 minutes 42 seconds. The main liquid in the drops becomes toluene, at 97.5 degrees Celsius.",
    "Event 5 comes at 34 minutes 16 seconds. The share of toluene in the drops reaches 95 percent, at 109.4 degrees Celsius.",
    "Event 6 comes at 54 minutes 56 seconds. The heat is turned off at 110.6 degrees Celsius, with 5 milliliters left in the pot.",
    "Flask 1 stays until the heat is turned off. It holds 95 milliliters, which is 57.9 percent toluene and 42.1 percent benzene.",
    "The pot is left with 5 milliliters, which is more than 99.9 percent toluene.",
  ])
  expect distill(benzene_toluene_file, "--hold 20m2s").stdout.lines()[2]
    == "The thermometer never stays within a band of 1 degree Celsius for 20 minutes 2 seconds, so there is no plateau."
}

const aromatics = setup_file(`"stages": 2, "watts": 15, "returned_percent": 90`, [
  (:benzene, 50.0),
  (:toluene, 40.0),
  (:xylene, 60.0),
])

test "an opening plateau begins at the start" {
  expect distill(no_column, "--event 2 --change-at-event 2") == told([
    "Event 2 comes at the start. A plateau begins. The thermometer stays between 92.9 and 93.9 degrees Celsius for 2 minutes 16 seconds.",
    "Flask 1 is changed at the start, when event 2 comes. It holds nothing.",
    "Flask 2 stays until the heat is turned off. It holds 28.5 milliliters, which is 52.4 percent cyclohexane and 47.6 percent toluene.",
    "The pot is left with 1.5 milliliters, which is 95.8 percent toluene and 4.2 percent cyclohexane.",
  ])
  expect distill(aromatics, "--event 1 --change-at-event 2") == told([
    "Event 1 comes at the start. The first drop falls at 83.3 degrees Celsius. It is 93.6 percent benzene, 5.7 percent toluene and 0.7 percent xylene.",
    "Flask 1 is changed at the start, when event 2 comes. It holds nothing.",
    "Flask 2 stays until the heat is turned off. It holds 142.5 milliliters, which is 36.8 percent xylene, 35.1 percent benzene and 28.1 percent toluene.",
    "The pot is left with 7.5 milliliters, which is more than 99.9 percent xylene.",
  ])
}

// The lowest and highest reading of each plateau that's told, in degrees Celsius.
fn plateau_ranges(setup: [u8], options: Str = "") -> List<(F64, F64)> {
  distill(setup, options).stdout
    .lines()
    .filter_map(line => listener.plateau(line))
    .map(plateau => (F64(plateau.lowest) / 1000.0, F64(plateau.highest) / 1000.0))
}

// The tests from here on also ask for a later event by its number. That shows that no other event,
// such as a rise, came or went with a plateau, which would have renumbered it.
test "a narrow band and a short hold don't turn a rise into a staircase" {
  expect plateau_ranges(benzene_toluene_file, "--band 0.5 --hold 10s")
    == [(80.2, 80.7), (110.1, 110.6)]
  expect distill(benzene_toluene_file, "--band 0.5 --hold 10s --event 5") == told([
    "Event 5 comes at 23 minutes 42 seconds. The main liquid in the drops becomes toluene, at 97.5 degrees Celsius.",
  ])

  expect plateau_ranges(benzene_toluene_file, "--band 0.2 --hold 10s")
    == [(80.2, 80.4), (110.4, 110.6)]
  expect distill(benzene_toluene_file, "--band 0.2 --hold 10s --event 8") == told([
    "Event 8 comes at 54 minutes 56 seconds. The heat is turned off at 110.6 degrees Celsius, with 5 milliliters left in the pot.",
  ])

  expect plateau_ranges(three_alkanes_file, "--hold 10s")
    == [(36.3, 37.3), (67.9, 68.9), (124.7, 125.7)]
  expect distill(three_alkanes_file, "--hold 10s --event 13") == told([
    "Event 13 comes at 45 minutes 44 seconds. The heat is turned off at 125.7 degrees Celsius, with 6 milliliters left in the pot.",
  ])
}

test "a slow climb has no plateau where it never pauses" {
  expect plateau_ranges(aromatics) == [(83.3, 84.3), (120.2, 121.2), (137.4, 138.4)]
  expect distill(aromatics, "--event 10") == told([
    "Event 10 comes at 8 hours 57 minutes 4 seconds. The heat is turned off at 138.4 degrees Celsius, with 7.5 milliliters left in the pot.",
  ])
}

const solvents = setup_file(`"stages": 2, "watts": 10, "returned_percent": 75, "kilopascals": 84`, [
  (:acetone, 54.0),
  (:ethyl_acetate, 34.0),
  (:octane, 8.0),
])

test "a middle liquid's short plateau is one of the events" {
  expect plateau_ranges(solvents, "--band 0.5") == [(52.9, 53.4), (71.8, 72.3)]
  expect distill(solvents, "--band 0.5 --event 11") == told([
    "Event 11 comes at 3 hours 58 minutes 28 seconds. The heat is turned off at 118.9 degrees Celsius, with 4.8 milliliters left in the pot.",
  ])
}

// A tiny run. The last trace of chloroform leaves the pot part way up the last rise.
const microscale = setup_file(`"stages": 5, "watts": 0.00005, "returned_percent": 50`, [
  (:cold_chloroform, 0.001),
  (:toluene, 0.002),
  (:xylene, 0.002),
])

test "a tiny run has no plateau where a liquid's last trace boils away" {
  expect plateau_ranges(microscale, "--band 0.1") == [(62.8, 62.9), (122.0, 122.1), (138.0, 138.1)]
  expect distill(microscale, "--band 0.1 --event 7") == told([
    "Event 7 comes at 10 hours 20 minutes 12 seconds. A rise begins. The thermometer climbs from 122.1 to 138 degrees Celsius in 7 hours 14 minutes 49 seconds.",
  ])
}
