// The advice, and how her own flasks compare with it.
import server/scenarios
import ../handbook { setup_file }
import ../main { benzene_toluene_events, distill, no_column, told }
import ../samples { benzene_toluene_file, three_alkanes_file }

with scenarios

// For benzene and toluene, with no delay. Her own changes make no difference to these lines.
const advised_flasks = """
  The advice for 95 percent purity has 2 flask changes. Go by the totals and not the thermometer, since a change that is slightly early or late can cost a flask its purity.
  Advised flask 1 is changed at 22 minutes 30 seconds, when the total collected reaches 36.4 milliliters. It holds 36.4 milliliters, which is 95.1 percent benzene and 4.9 percent toluene. The change comes after event 4, at 94.6 degrees Celsius.
  Advised flask 2 is changed at 26 minutes, when the total collected reaches 42.4 milliliters. It holds 6 milliliters, which is 54 percent toluene and 46 percent benzene. The change comes after event 5, at 102.1 degrees Celsius.
  Advised flask 3 stays until the heat is turned off. It holds 52.6 milliliters, which is 95 percent toluene and 5 percent benzene.
  """

test "the advice follows the whole account" {
  expect distill(benzene_toluene_file, "--advise") == told([
    benzene_toluene_events,
    "Flask 1 stays until the heat is turned off. It holds 95 milliliters, which is 57.9 percent toluene and 42.1 percent benzene.",
    "The pot is left with 5 milliliters, which is more than 99.9 percent toluene.",
    advised_flasks,
    "The advice recovers 86.5 percent of all the benzene, which is 34.6 milliliters.",
    "The advice recovers 83.3 percent of all the toluene, which is 50 milliliters.",
  ])
}

test "advised flasks are told at her level of detail, for her purity" {
  expect distill(three_alkanes_file, "--purity 90 --event 1 --detail full --advise") == told([
    "Event 1 comes at the start. The first drop falls at 36.3 degrees Celsius. It is 99.5 percent pentane and 0.5 percent hexane.",
    "The pot is at 60.9 degrees Celsius, and holds 120 milliliters, which is 41.7 percent hexane, 33.3 percent octane and 25 percent pentane.",
    "The advice for 90 percent purity has 2 flask changes. Go by the totals and not the thermometer, since a change that is slightly early or late can cost a flask its purity.",
    "Advised flask 1 is changed at 11 minutes 56 seconds, when the total collected reaches 28.7 milliliters. It holds 28.7 milliliters, which is 90.1 percent pentane and 9.9 percent hexane. The change comes after event 4, at 55.8 degrees Celsius.",
    "Its drops came over between 36.3 and 55.7 degrees Celsius.",
    "It caught 86.2 percent of all the pentane, 5.7 percent of all the hexane and less than 0.1 percent of all the octane.",
    "Advised flask 2 is changed at 32 minutes 31 seconds, when the total collected reaches 79.2 milliliters. It holds 50.5 milliliters, which is 90.6 percent hexane, 8.2 percent pentane and 1.3 percent octane. The change comes after event 9, at 105.5 degrees Celsius.",
    "Its drops came over between 55.8 and 105.4 degrees Celsius.",
    "It caught 13.8 percent of all the pentane, 91.5 percent of all the hexane and 1.6 percent of all the octane.",
    "Advised flask 3 stays until the heat is turned off. It holds 34.8 milliliters, which is 95.9 percent octane and 4.1 percent hexane.",
    "Its drops came over between 105.5 and 125.7 degrees Celsius.",
    "It caught less than 0.1 percent of all the pentane, 2.9 percent of all the hexane and 83.4 percent of all the octane.",
    "The advice recovers 86.2 percent of all the pentane, which is 25.9 milliliters.",
    "The advice recovers 91.5 percent of all the hexane, which is 45.7 milliliters.",
    "The advice recovers 83.4 percent of all the octane, which is 33.4 milliliters.",
  ])
}

test "where nothing can be recovered, the advice tells how pure the drops get" {
  expect distill(no_column, "--event 1 --advise") == told([
    "Event 1 comes at the start. The first drop falls at 92.9 degrees Celsius. It is 70.8 percent cyclohexane and 29.2 percent toluene.",
    "The advice for 95 percent purity has no flask changes.",
    "Advised flask 1 stays until the heat is turned off. It holds 28.5 milliliters, which is 52.4 percent cyclohexane and 47.6 percent toluene.",
    "The advice recovers no cyclohexane. Its share of the drops peaks at 70.8 percent.",
    "The advice recovers no toluene. Its share of the drops peaks at 90.9 percent.",
  ])
}

const two_milliliters =
  setup_file(`"stages": 2, "watts": 2, "returned_percent": 50`, [(:pentane, 0.6), (:octane, 1.4)])

test "below a milliliter, the advice is to the microliter" {
  expect distill(two_milliliters, "--event 1 --advise") == told([
    "Event 1 comes at the start. The first drop falls at 36.4 degrees Celsius. It is 99.9 percent pentane and 0.1 percent octane.",
    "The advice for 95 percent purity has 1 flask change. Go by the totals and not the thermometer, since a change that is slightly early or late can cost a flask its purity.",
    "Advised flask 1 is changed at 2 minutes 25 seconds, when the total collected reaches 0.584 milliliters. It holds 584 microliters, which is 95.8 percent pentane and 4.2 percent octane. The change comes after event 4, at 100.1 degrees Celsius.",
    "Advised flask 2 stays until the heat is turned off. It holds 1.3 milliliters, which is 96.9 percent octane and 3.1 percent pentane.",
    "The advice recovers 93.3 percent of all the pentane, which is 560 microliters.",
    "The advice recovers 91.1 percent of all the octane, which is 1.3 milliliters.",
  ])
}

test "her own flasks are compared with the advice" {
  options = "--event 4 --change-at-event 4 --change-at-event 6 --advise"
  expect distill(benzene_toluene_file, options) == told([
    "Event 4 comes at 17 minutes 56 seconds. The share of benzene in the drops falls below 95 percent, at 82.2 degrees Celsius.",
    "Flask 1 is changed at 17 minutes 56 seconds, when event 4 comes. It holds 28.9 milliliters, which is 99.2 percent benzene and 0.8 percent toluene.",
    "Flask 2 is changed at 34 minutes 16 seconds, when event 6 comes. It holds 28.2 milliliters, which is 61 percent toluene and 39 percent benzene.",
    "Flask 3 stays until the heat is turned off. It holds 37.8 milliliters, which is 99.3 percent toluene and 0.7 percent benzene.",
    "The pot is left with 5 milliliters, which is more than 99.9 percent toluene.",
    advised_flasks,
    "The advice recovers 86.5 percent of all the benzene, which is 34.6 milliliters. Your flasks recover 28.7 milliliters.",
    "The advice recovers 83.3 percent of all the toluene, which is 50 milliliters. Your flasks recover 37.6 milliliters.",
  ])
}

test "a flask of hers that only rounds up to the purity is pointed out" {
  options = "--event 4 --change-at-milliliters 36.5 --change-at-milliliters 50 --change-at-milliliters 70 --advise"
  expect distill(benzene_toluene_file, options) == told([
    "Event 4 comes at 17 minutes 56 seconds. The share of benzene in the drops falls below 95 percent, at 82.2 degrees Celsius.",
    "Flask 1 is changed at 22 minutes 33 seconds, when the total collected reaches 36.5 milliliters. It holds 36.5 milliliters, which is 95 percent benzene and 5 percent toluene.",
    "Flask 2 is changed at 30 minutes 18 seconds, when the total collected reaches 50 milliliters. It holds 13.5 milliliters, which is 67.2 percent toluene and 32.8 percent benzene.",
    "Flask 3 is changed at 41 minutes 18 seconds, when the total collected reaches 70 milliliters. It holds 20 milliliters, which is 95.5 percent toluene and 4.5 percent benzene.",
    "Flask 4 stays until the heat is turned off. It holds 25 milliliters, which is 99.9 percent toluene and 0.1 percent benzene.",
    "The pot is left with 5 milliliters, which is more than 99.9 percent toluene.",
    advised_flasks,
    "The advice recovers 86.5 percent of all the benzene, which is 34.6 milliliters. Your flasks recover none. Your flask 1 falls just short of 95 percent, though it rounds up to that.",
    "The advice recovers 83.3 percent of all the toluene, which is 50 milliliters. Your flasks recover 44.1 milliliters.",
  ])
}

const xylene_first = setup_file(`"stages": 2, "watts": 60, "returned_percent": 90`, [
  (:xylene, 60.0),
  (:benzene, 50.0),
  (:toluene, 36.0),
])

test "what's recovered is told in the setup's order" {
  options = "--purity 90 --event 1 --change-at-degrees 86 --change-at-degrees 125 --advise"
  expect distill(xylene_first, options) == told([
    "Event 1 comes at the start. The first drop falls at 83.1 degrees Celsius. It is 94.2 percent benzene, 5.2 percent toluene and 0.7 percent xylene.",
    "Flask 1 is changed at 28 minutes 32 seconds, when the thermometer reaches 86 degrees Celsius. It holds 28 milliliters, which is 91.8 percent benzene, 7.2 percent toluene and 1 percent xylene.",
    "Flask 2 is changed at 1 hour 26 minutes 27 seconds, when the thermometer reaches 125 degrees Celsius. It holds 59.5 milliliters, which is 43.4 percent toluene, 40.8 percent benzene and 15.8 percent xylene.",
    "Flask 3 stays until the heat is turned off. It holds 51.2 milliliters, which is 84.1 percent xylene and 15.9 percent toluene.",
    "The pot is left with 7.3 milliliters, which is more than 99.9 percent xylene.",
    "The advice for 90 percent purity has 2 flask changes. Go by the totals and not the thermometer, since a change that is slightly early or late can cost a flask its purity.",
    "Advised flask 1 is changed at 39 minutes 42 seconds, when the total collected reaches 38.9 milliliters. It holds 38.9 milliliters, which is 90 percent benzene, 8.8 percent toluene and 1.2 percent xylene. The change comes after event 4, at 89 degrees Celsius.",
    "Advised flask 2 is changed at 1 hour 33 minutes 46 seconds, when the total collected reaches 95.7 milliliters. It holds 56.8 milliliters, which is 49.9 percent toluene, 26.4 percent benzene and 23.8 percent xylene. The change comes after event 8, at 129 degrees Celsius.",
    "Advised flask 3 stays until the heat is turned off. It holds 43 milliliters, which is 90.1 percent xylene and 9.9 percent toluene.",
    "The advice recovers 64.5 percent of all the xylene, which is 38.7 milliliters. Your flasks recover none.",
    "The advice recovers 70 percent of all the benzene, which is 35 milliliters. Your flasks recover 25.7 milliliters.",
    "The advice recovers no toluene. Its share of the drops peaks at 69.7 percent. Your flasks recover none.",
  ])
}

const water = setup_file(`"stages": 0, "watts": 100, "returned_percent": 0`, [(:water, 50.0)])

test "a single liquid needs no change, and all her flasks of it count" {
  expect distill(water, "--event 1 --change-at-time 5m --advise") == told([
    "Event 1 comes at the start. The first drop falls at 100 degrees Celsius. It is more than 99.9 percent water.",
    "Flask 1 is changed at 5 minutes. It holds 13 milliliters, which is more than 99.9 percent water.",
    "Flask 2 stays until the heat is turned off. It holds 34.5 milliliters, which is more than 99.9 percent water.",
    "The pot is left with 2.5 milliliters, which is more than 99.9 percent water.",
    "The advice for 95 percent purity has no flask changes.",
    "Advised flask 1 stays until the heat is turned off. It holds 47.5 milliliters, which is more than 99.9 percent water.",
    "The advice recovers 95 percent of all the water, which is 47.5 milliliters. Your flasks recover 47.5 milliliters.",
  ])
}

// Her change is the one that's advised with no delay.
test "the advice allows for her delay, and her own delayed flasks are compared" {
  options = "--event 4 --delay 15s --change-at-milliliters 36.4 --advise"
  expect distill(benzene_toluene_file, options) == told([
    "Event 4 comes at 17 minutes 56 seconds. The share of benzene in the drops falls below 95 percent, at 82.2 degrees Celsius.",
    "Flask 1 is due at 22 minutes 30 seconds, when the total collected reaches 36.4 milliliters, and is changed at 22 minutes 45 seconds. It holds 36.8 milliliters, which is 94.7 percent benzene and 5.3 percent toluene.",
    "Flask 2 stays until the heat is turned off. It holds 58.2 milliliters, which is 91.2 percent toluene and 8.8 percent benzene.",
    "The pot is left with 5 milliliters, which is more than 99.9 percent toluene.",
    "The advice for 95 percent purity has 2 flask changes. Go by the totals and not the thermometer, since a change that is slightly early or late can cost a flask its purity.",
    "Advised flask 1 is due at 22 minutes 15 seconds, when the total collected reaches 36 milliliters, and is changed at 22 minutes 30 seconds. It holds 36.4 milliliters, which is 95.1 percent benzene and 4.9 percent toluene. The change is due after event 4, at 93.9 degrees Celsius.",
    "Advised flask 2 is due at 25 minutes 47 seconds, when the total collected reaches 42 milliliters, and is changed at 26 minutes 2 seconds. It holds 6 milliliters, which is 54 percent toluene and 46 percent benzene. The change is due after event 5, at 101.7 degrees Celsius.",
    "Advised flask 3 stays until the heat is turned off. It holds 52.6 milliliters, which is 95 percent toluene and 5 percent benzene.",
    "The advice recovers 86.5 percent of all the benzene, which is 34.6 milliliters. Your flasks recover none.",
    "The advice recovers 83.2 percent of all the toluene, which is 49.9 milliliters. Your flasks recover none.",
  ])
}

test "the advice warns of a swap that's due before the last one is over" {
  expect distill(three_alkanes_file, "--event 1 --delay 30s --advise") == told([
    "Event 1 comes at the start. The first drop falls at 36.3 degrees Celsius. It is 99.5 percent pentane and 0.5 percent hexane.",
    "The advice for 95 percent purity has 4 flask changes. Go by the totals and not the thermometer, since a change that is slightly early or late can cost a flask its purity.",
    "Advised flask 1 is due at 9 minutes 47 seconds, when the total collected reaches 23.5 milliliters, and is changed at 10 minutes 17 seconds. It holds 24.7 milliliters, which is 95 percent pentane and 5 percent hexane. The change is due after event 4, at 47 degrees Celsius.",
    "Advised flask 2 is due at 13 minutes 41 seconds, when the total collected reaches 33 milliliters, and is changed at 14 minutes 11 seconds. It holds 9.5 milliliters, which is 52.5 percent hexane and 47.5 percent pentane. The change is due after event 5, at 60.8 degrees Celsius.",
    "Advised flask 3 is due at 31 minutes 33 seconds, when the total collected reaches 76.9 milliliters, and is changed at 32 minutes 3 seconds. It holds 43.8 milliliters, which is 95 percent hexane, 4.6 percent pentane and 0.4 percent octane. The change is due after event 8, at 72.6 degrees Celsius.",
    "Advised flask 4 is due at 31 minutes 49 seconds, when the total collected reaches 77.5 milliliters, and is changed at 32 minutes 19 seconds. It holds 636 microliters, which is 65.4 percent hexane and 34.6 percent octane. The change is due after event 9, at 85.9 degrees Celsius. That is before advised flask 3 is changed, so have two empty flasks ready.",
    "Advised flask 5 stays until the heat is turned off. It holds 35.3 milliliters, which is 95.1 percent octane and 4.9 percent hexane.",
    "The advice recovers 78.2 percent of all the pentane, which is 23.5 milliliters.",
    "The advice recovers 83.3 percent of all the hexane, which is 41.6 milliliters.",
    "The advice recovers 84 percent of all the octane, which is 33.6 milliliters.",
  ])
}
