// These tests run the real main on a simulated machine.
import server/scenarios { CommandResult, run_command, start_command }
import ./handbook { setup_file }
import ./listener
import ./samples { benzene_toluene_file, three_alkanes_file }

with scenarios

// A short simple distillation, which is quick to work out.
const simple = benzene_toluene_file.replace(`"stages": 8`, `"stages": 0, "leave_percent": 90`)

const cold = simple.replace(`"watts": 50`, `"watts": 1e-15`)

// Runs a scene on a machine that has this setup in the file "setup".
fn with_setup(setup: [u8], scene: fn()) {
  scenarios.run(main, autostart: false, files: [("setup", setup)], scene)
}

fn distill(setup: [u8], options: Str = "") -> CommandResult {
  var result: CommandResult? = none
  with_setup(setup, () => result = run_command("setup {options}"))
  result else panic("the scene has run")
}

fn told(lines: [Str]) -> CommandResult {
  CommandResult { exit_code: 0, stdout: lines.join("\n") + "\n" }
}

fn refused(exit_code: u8, message: Str) -> CommandResult {
  CommandResult { exit_code, stderr: "{message}\n" }
}

test "the band, the time and the purity are the student's choice" {
  expect distill(simple).stdout.contains("A plateau begins.")
  expect distill(simple, "--band 0.1 --hold 1m30s").stdout
    .contains("never stays within a band of 0.1 degrees Celsius for 1 minute 30 seconds")
  expect distill(simple, "--purity 61.5").stdout
    .contains("benzene in the drops falls below 61.5 percent")
}

type BandTenths = Int where 1 <= it <= 12
type HoldSeconds = Int where 1 <= it <= 400

test "what's heard of a plateau keeps to the band and the hold that were typed" (
  tenths: BandTenths,
  seconds: HoldSeconds,
) {
  options = "--band {tenths / 10}.{tenths % 10} --hold {seconds / 60}m{seconds % 60}s"
  heard = distill(simple, "--detail full {options}").stdout
  rule = listener.between(heard, "A plateau has to stay within a band of ", "\n")
  expect listener.thousandths(rule) == tenths * 100
  expect listener.time(listener.between(rule, " for ", ".")) == 1s * seconds

  plateaus = heard.lines().filter_map(line => listener.plateau(line))
  expect plateaus.is_empty() == (heard.contains(" no plateau"))
  for plateau in plateaus {
    expect plateau.highest - plateau.lowest <= tenths * 100 and plateau.length >= 1s * seconds
  }
}

test "one event can be heard by itself, if there is one" {
  expect distill(simple, "--event 2 --detail full").stdout.starts_with("Event 2 comes ")
  for number in [0, 4] {
    expect distill(simple, "--event {number}")
      == refused(2, "There is no event {number}. The events are numbered from 1 to 3.")
  }
}

test "flask changes add their results, and leave the events as they were" {
  plain = distill(simple).stdout.cut_text("Flask 1 stays").0.lines().map(line => "{line}")
  options = "--change-at-milliliters 2.5 --change-at-degrees 200 --change-at-degrees -5 --change-at-time 5m --change-at-event 3"
  expect distill(simple, options).stdout.lines().map(line => "{line}")
    == plain + [
      "The run ends before the thermometer reaches 200 degrees Celsius, so that flask change is not made.",
      "Flask 1 is changed at the start, when the thermometer is already above minus 5 degrees Celsius. It holds nothing.",
      "Flask 2 is changed at 1 minute 26 seconds, when the total collected reaches 2.5 milliliters. It holds 2.5 milliliters, which is 62 percent benzene and 38 percent toluene.",
      "Flask 3 is changed at 5 minutes. It holds 6.2 milliliters, which is 61 percent benzene and 39 percent toluene.",
      "Flask 4 is changed at 5 minutes 45 seconds, when event 3 comes. It holds 1.3 milliliters, which is 60.1 percent benzene and 39.9 percent toluene.",
      "Flask 5 stays until the heat is turned off. It holds nothing.",
      "The pot is left with 90 milliliters, which is 62.3 percent toluene and 37.7 percent benzene.",
    ]
}

test "changes at one moment are told in the order of their events" {
  heard = distill(simple, "--event 1 --change-at-event 2 --change-at-event 1").stdout
  expect heard.lines()[1..3] == [
    "Flask 1 is changed at the start, when event 1 comes. It holds nothing.",
    "Flask 2 is changed at the start, when event 2 comes. It holds nothing.",
  ]
}

test "a volume that's missed only by rounding is explained" {
  // This run collects 9.96 milliliters.
  setup = simple.replace(`"milliliters": 60`, `"milliliters": 59.6`)
  heard = distill(setup, "--event 1 --change-at-milliliters 10").stdout.lines()
  expect heard[1]
    == "The run ends before the total collected reaches 10 milliliters, so that flask change is not made. The total falls just short, though it rounds up to 10 milliliters."
  expect heard[2].starts_with(
    "Flask 1 stays until the heat is turned off. It holds 10 milliliters,"
  )
}

test "the printed events are the same at every level, whatever flasks are changed" {
  headlines = event_lines(distill(simple).stdout)
  expect headlines.size == 3
  options =
    "--detail {each("full", "stages")} {each("", "--change-at-event 2 --change-at-time 1h")}"
  expect event_lines(distill(simple, options).stdout) == headlines
  expect event_lines(distill(simple, "{options} --event 2").stdout) == [headlines[1]]
}

fn event_lines(heard: Str) -> List<Text> {
  heard.lines().filter(line => line.starts_with("Event ")).map(line => "{line}")
}

test "one event is told without the flasks, unless there are changes" {
  expect distill(simple, "--event 3").stdout.lines().size == 1
  expect distill(simple, "--event 3 --change-at-time 1m").stdout.lines().size == 4
  expect distill(simple, "--change-at-event 4")
    == refused(2, "There is no event 4. The events are numbered from 1 to 3.")
}

test "a setup that isn't there is refused" {
  with_setup(simple, () => {
    expect run_command("x")
      == refused(2, "The setup file can't be read, because there is no such file or folder.")
  })
}

test "mistakes are refused, with nothing narrated" {
  expect distill(`{}`) == refused(2, "On line 1 of the setup, the field liquids is needed.")
  expect distill(cold) == refused(1, "This distillation would take thousands of years.")
  expect distill(simple, "--purity 50") == refused(
    2,
    "The option --purity takes from 50.1 to 99.9 percent, with at most 1 decimal place.",
  )
  for mistake in ["--band 0", "--band 0.05", "--hold 0s", "--hold 1.5s", "--purity 100", "--x"] {
    result = distill(simple, mistake)
    expect result.exit_code == 2 and result.stdout == ""
  }
}

fn expect_refused_in_sentences(result: CommandResult) -> Text {
  expect result.exit_code == 2 and result.stdout == "" and result.stderr.lines().size == 1
  listener.expect_sentences(result.stderr.trim())
  result.stderr.trim()
}

test "each option in the help says what it takes, whatever is wrong with its value" {
  for option in options.help.words().filter(word => word.starts_with("--")) {
    if option == "--advise" { continue }  // It takes no value, and has a test of its own.
    for value in ["", "=", " x", " 250ms", " 0.00001", " 1e30", " -99999999999999999999", " --x"] {
      said = expect_refused_in_sentences(distill(simple, "{option}{value}"))
      expect said.starts_with("The option {option} takes ")
    }
  }
}

test "the range that a refusal gives is the one that's accepted" {
  for (option, finest) in [
    ("--band", 100),
    ("--purity", 100),
    ("--change-at-degrees", 100),
    ("--change-at-milliliters", 1),
  ] {
    said = expect_refused_in_sentences(distill(simple, "{option} x"))
    low = listener.thousandths(listener.between(said, " from ", " to "))
    high = listener.thousandths(listener.between(said, " to ", ","))
    for value in [low - finest, low, high, high + finest] {
      result = distill(simple, "{option} {F64(value) / 1000.0}")
      expect result.exit_code == if low <= value <= high { 0 } else { 2 }
    }
  }

  example =
    listener.between(expect_refused_in_sentences(distill(simple, "--hold 250ms")), "such as ", ".")
  (typed, some(meaning)) = example.cut_text(" for ") else panic("it says what it's for")
  expect distill(simple, "--hold {typed} --detail full").stdout.contains("Celsius for {meaning}.")
}

test "other mistakes in the command are told in sentences" {
  with_setup(simple, () => {
    for (arguments, said) in [
      ("", "The command needs the name of one setup file."),
      ("setup other", "The command needs the name of one setup file."),
      ("-", "The command needs the name of one setup file."),
      ("a|b", "The setup file can't be read, because there is no such file or folder."),
      (".", "The setup file can't be read, because it's a folder."),
      ("setup --ban 1", "There is no option --ban. Did you mean --band?"),
      ("setup -x", "There is no option -x. The option --help tells them all."),
      ("setup --x|y|z", "One of the options is unknown. The option --help tells them all."),
      ("setup -band 1", "The option --band has to begin with two dashes."),
      ("--help=1", "The option --help takes nothing after it."),
      ("setup --event -3", "There is no event minus 3. The events are numbered from 1 to 3."),
    ] {
      expect expect_refused_in_sentences(run_command(arguments)) == said
    }
  })
}

test "the help is in sentences" {
  with_setup(simple, () => {
    result = run_command("--help")
    expect result.exit_code == 0
    expect result.stdout.lines().all(line => line.ends_with(".") and not line.contains("  "))
    for line in result.stdout.lines() { listener.expect_sentences(line) }
  })
}

test "a reader that goes away ends the tool with 141" {
  with_setup(simple, () => {
    process = start_command("setup")
    process.close_output()
    expect process.wait_for_exit(1m) == 141
  })
}

// Classroom setups, for the tests below of where plateaus are told.
const aromatics = setup_file(`"stages": 2, "watts": 15, "returned_percent": 90`, [
  (:benzene, 50.0),
  (:toluene, 40.0),
  (:xylene, 60.0),
])

const no_column = setup_file(`"stages": 0, "watts": 10, "returned_percent": 0`, [
  (:cyclohexane, 15.0),
  (:toluene, 15.0),
])

const solvents = setup_file(`"stages": 2, "watts": 10, "returned_percent": 75, "kilopascals": 84`, [
  (:acetone, 54.0),
  (:ethyl_acetate, 34.0),
  (:octane, 8.0),
])

test "a narrow band and a short hold don't turn a rise into a staircase" {
  expect distill(benzene_toluene_file, "--band 0.5 --hold 10s --event 5") == told([
    "Event 5 comes at 23 minutes 42 seconds. The main liquid in the drops becomes toluene, at 97.5 degrees Celsius.",
  ])
  expect distill(benzene_toluene_file, "--band 0.2 --hold 10s --event 8") == told([
    "Event 8 comes at 54 minutes 56 seconds. The heat is turned off at 110.6 degrees Celsius, with 5 milliliters left in the pot.",
  ])
  expect distill(three_alkanes_file, "--hold 10s --event 13") == told([
    "Event 13 comes at 45 minutes 44 seconds. The heat is turned off at 125.7 degrees Celsius, with 6 milliliters left in the pot.",
  ])
}

test "a slow climb has no plateau where it never pauses" {
  expect distill(aromatics, "--event 10") == told([
    "Event 10 comes at 8 hours 57 minutes 4 seconds. The heat is turned off at 138.4 degrees Celsius, with 7.5 milliliters left in the pot.",
  ])
}

test "an opening plateau begins at the start" {
  expect distill(no_column, "--event 2 --change-at-event 2") == told([
    "Event 2 comes at the start. A plateau begins. The thermometer stays between 92.9 and 93.9 degrees Celsius for 2 minutes 16 seconds.",
    "Flask 1 is changed at the start, when event 2 comes. It holds nothing.",
    "Flask 2 stays until the heat is turned off. It holds 28.5 milliliters, which is 52.4 percent cyclohexane and 47.6 percent toluene.",
    "The pot is left with 1.5 milliliters, which is 95.8 percent toluene and 4.2 percent cyclohexane.",
  ])
  expect distill(aromatics, "--event 1 --change-at-event 2") == told([
    "Event 1 comes at the start. The first drop falls at 83.3 degrees Celsius. It is 93.6 percent benzene, 5.7 percent toluene and 0.7 percent xylene.",
    "Flask 1 is changed at the start, when event 2 comes. It holds nothing.",
    "Flask 2 stays until the heat is turned off. It holds 142.5 milliliters, which is 36.8 percent xylene, 35.1 percent benzene and 28.1 percent toluene.",
    "The pot is left with 7.5 milliliters, which is more than 99.9 percent xylene.",
  ])
}

test "a middle liquid's short plateau is one of the events" {
  expect distill(solvents, "--band 0.5 --event 11") == told([
    "Event 11 comes at 3 hours 58 minutes 28 seconds. The heat is turned off at 118.9 degrees Celsius, with 4.8 milliliters left in the pot.",
  ])
}

test "the thermometer isn't said never to stay as long as a plateau was said to" {
  // It's a little short of the second that it's rounded to.
  heard = distill(benzene_toluene_file, "--hold 20m").stdout
  expect heard.contains("Celsius for 20 minutes 1 second.") and not heard.contains(" no plateau")
  expect distill(benzene_toluene_file, "--hold 20m1s").stdout.lines()[2]
    == "The thermometer has no pause that clearly stays within a band of 1 degree Celsius for 20 minutes 1 second, so no plateau is told."
  expect distill(benzene_toluene_file, "--hold 20m2s").stdout.lines()[2]
    == "The thermometer never stays within a band of 1 degree Celsius for 20 minutes 2 seconds, so there is no plateau."
}

// A tiny run. The last trace of chloroform leaves the pot part way up the last rise.
const microscale = setup_file(`"stages": 5, "watts": 0.00005, "returned_percent": 50`, [
  (:cold_chloroform, 0.001),
  (:toluene, 0.002),
  (:xylene, 0.002),
])

test "a tiny run has no plateau where a liquid's last trace boils away" {
  expect distill(microscale, "--band 0.1 --event 7") == told([
    "Event 7 comes at 10 hours 20 minutes 12 seconds. A rise begins. The thermometer climbs from 122.1 to 138 degrees Celsius in 7 hours 14 minutes 49 seconds.",
  ])
}

test "the advice follows the whole account" {
  expect distill(benzene_toluene_file, "--advise") == told([
    "The pot starts with 40 milliliters of benzene and 60 milliliters of toluene.",
    "There are 8 events. Times count from the first drop, and percentages are by volume.",
    "Event 1 comes at the start. The first drop falls at 80.2 degrees Celsius. It is 99.8 percent benzene and 0.2 percent toluene.",
    "Event 2 comes at the start. A plateau begins. The thermometer stays between 80.2 and 81.2 degrees Celsius for 16 minutes 48 seconds.",
    "Event 3 comes at 16 minutes 48 seconds. A rise begins. The thermometer climbs from 81.2 to 109.6 degrees Celsius in 18 minutes 7 seconds.",
    "Event 4 comes at 17 minutes 56 seconds. The share of benzene in the drops falls below 95 percent, at 82.2 degrees Celsius.",
    "Event 5 comes at 23 minutes 42 seconds. The main liquid in the drops becomes toluene, at 97.5 degrees Celsius.",
    "Event 6 comes at 34 minutes 16 seconds. The share of toluene in the drops reaches 95 percent, at 109.4 degrees Celsius.",
    "Event 7 comes at 34 minutes 55 seconds. A plateau begins. The thermometer stays between 109.6 and 110.6 degrees Celsius for 20 minutes 1 second.",
    "Event 8 comes at 54 minutes 56 seconds. The heat is turned off at 110.6 degrees Celsius, with 5 milliliters left in the pot.",
    "Flask 1 stays until the heat is turned off. It holds 95 milliliters, which is 57.9 percent toluene and 42.1 percent benzene.",
    "The pot is left with 5 milliliters, which is more than 99.9 percent toluene.",
    "The advice for 95 percent purity has 2 flask changes. Go by the totals and not the thermometer, since a change that is slightly early or late can cost a flask its purity.",
    "Advised flask 1 is changed at 22 minutes 30 seconds, when the total collected reaches 36.4 milliliters. It holds 36.4 milliliters, which is 95.1 percent benzene and 4.9 percent toluene. The change comes after event 4, at 94.6 degrees Celsius.",
    "Advised flask 2 is changed at 26 minutes, when the total collected reaches 42.4 milliliters. It holds 6 milliliters, which is 54 percent toluene and 46 percent benzene. The change comes after event 5, at 102.1 degrees Celsius.",
    "Advised flask 3 stays until the heat is turned off. It holds 52.6 milliliters, which is 95 percent toluene and 5 percent benzene.",
    "The advice recovers 86.5 percent of all the benzene, which is 34.6 milliliters.",
    "The advice recovers 83.3 percent of all the toluene, which is 50 milliliters.",
  ])
}

test "advised flasks are told at her level of detail, for her purity" {
  expect distill(three_alkanes_file, "--purity 90 --event 1 --detail full --advise") == told([
    "Event 1 comes at the start. The first drop falls at 36.3 degrees Celsius. It is 99.5 percent pentane and 0.5 percent hexane.",
    "The pot is at 60.9 degrees Celsius, and holds 120 milliliters, which is 41.7 percent hexane, 33.3 percent octane and 25 percent pentane.",
    "The advice for 90 percent purity has 2 flask changes. Go by the totals and not the thermometer, since a change that is slightly early or late can cost a flask its purity.",
    "Advised flask 1 is changed at 11 minutes 56 seconds, when the total collected reaches 28.7 milliliters. It holds 28.7 milliliters, which is 90.1 percent pentane and 9.9 percent hexane. The change comes after event 4, at 55.8 degrees Celsius.",
    "Its drops came over between 36.3 and 55.7 degrees Celsius.",
    "It caught 86.2 percent of all the pentane, 5.7 percent of all the hexane and less than 0.1 percent of all the octane.",
    "Advised flask 2 is changed at 32 minutes 31 seconds, when the total collected reaches 79.2 milliliters. It holds 50.5 milliliters, which is 90.6 percent hexane, 8.2 percent pentane and 1.3 percent octane. The change comes after event 9, at 105.5 degrees Celsius.",
    "Its drops came over between 55.8 and 105.4 degrees Celsius.",
    "It caught 13.8 percent of all the pentane, 91.5 percent of all the hexane and 1.6 percent of all the octane.",
    "Advised flask 3 stays until the heat is turned off. It holds 34.8 milliliters, which is 95.9 percent octane and 4.1 percent hexane.",
    "Its drops came over between 105.5 and 125.7 degrees Celsius.",
    "It caught less than 0.1 percent of all the pentane, 2.9 percent of all the hexane and 83.4 percent of all the octane.",
    "The advice recovers 86.2 percent of all the pentane, which is 25.9 milliliters.",
    "The advice recovers 91.5 percent of all the hexane, which is 45.7 milliliters.",
    "The advice recovers 83.4 percent of all the octane, which is 33.4 milliliters.",
  ])
}

test "where nothing can be recovered, the advice tells how pure the drops get" {
  expect distill(no_column, "--event 1 --advise") == told([
    "Event 1 comes at the start. The first drop falls at 92.9 degrees Celsius. It is 70.8 percent cyclohexane and 29.2 percent toluene.",
    "The advice for 95 percent purity has no flask changes.",
    "Advised flask 1 stays until the heat is turned off. It holds 28.5 milliliters, which is 52.4 percent cyclohexane and 47.6 percent toluene.",
    "The advice recovers no cyclohexane. Its share of the drops peaks at 70.8 percent.",
    "The advice recovers no toluene. Its share of the drops peaks at 90.9 percent.",
  ])
}

const two_milliliters =
  setup_file(`"stages": 2, "watts": 2, "returned_percent": 50`, [(:pentane, 0.6), (:octane, 1.4)])

test "below a milliliter, the advice is to the microliter" {
  expect distill(two_milliliters, "--event 1 --advise") == told([
    "Event 1 comes at the start. The first drop falls at 36.4 degrees Celsius. It is 99.9 percent pentane and 0.1 percent octane.",
    "The advice for 95 percent purity has 1 flask change. Go by the totals and not the thermometer, since a change that is slightly early or late can cost a flask its purity.",
    "Advised flask 1 is changed at 2 minutes 25 seconds, when the total collected reaches 0.584 milliliters. It holds 584 microliters, which is 95.8 percent pentane and 4.2 percent octane. The change comes after event 4, at 100.1 degrees Celsius.",
    "Advised flask 2 stays until the heat is turned off. It holds 1.3 milliliters, which is 96.9 percent octane and 3.1 percent pentane.",
    "The advice recovers 93.3 percent of all the pentane, which is 560 microliters.",
    "The advice recovers 91.1 percent of all the octane, which is 1.3 milliliters.",
  ])
}

test "the option for advice is in the help, and takes no value" {
  with_setup(simple, () => {
    expect run_command("--help").stdout.contains("The option --advise takes no value")
    for value in ["", "x", "1", "true", "false"] {
      expect run_command("setup --advise={value}")
        == refused(2, "The option --advise takes nothing after it.")
    }

    expect run_command("setup --advise x")
      == refused(2, "The command needs the name of one setup file.")
    expect run_command("setup --advice")
      == refused(2, "There is no option --advice. Did you mean --advise?")
    expect run_command("--advise setup --advise") == run_command("setup --advise")
  })
}

test "a refused command gives no advice" {
  (setup, arguments) = each<([u8], Str)>(
    (simple, "x"),
    (`{}`, "setup"),
    (cold, "setup"),
    (simple, "setup --event 4"),
    (simple, "setup --change-at-event 4"),
    (simple, "setup --purity 50"),
  )
  with_setup(setup, () => {
    result = run_command("{arguments} --advise")
    expect result.stdout == "" and result == run_command(arguments)
  })
}

test "her own flasks are compared with the advice" {
  options = "--event 4 --change-at-event 4 --change-at-event 6 --advise"
  expect distill(benzene_toluene_file, options) == told([
    "Event 4 comes at 17 minutes 56 seconds. The share of benzene in the drops falls below 95 percent, at 82.2 degrees Celsius.",
    "Flask 1 is changed at 17 minutes 56 seconds, when event 4 comes. It holds 28.9 milliliters, which is 99.2 percent benzene and 0.8 percent toluene.",
    "Flask 2 is changed at 34 minutes 16 seconds, when event 6 comes. It holds 28.2 milliliters, which is 61 percent toluene and 39 percent benzene.",
    "Flask 3 stays until the heat is turned off. It holds 37.8 milliliters, which is 99.3 percent toluene and 0.7 percent benzene.",
    "The pot is left with 5 milliliters, which is more than 99.9 percent toluene.",
    "The advice for 95 percent purity has 2 flask changes. Go by the totals and not the thermometer, since a change that is slightly early or late can cost a flask its purity.",
    "Advised flask 1 is changed at 22 minutes 30 seconds, when the total collected reaches 36.4 milliliters. It holds 36.4 milliliters, which is 95.1 percent benzene and 4.9 percent toluene. The change comes after event 4, at 94.6 degrees Celsius.",
    "Advised flask 2 is changed at 26 minutes, when the total collected reaches 42.4 milliliters. It holds 6 milliliters, which is 54 percent toluene and 46 percent benzene. The change comes after event 5, at 102.1 degrees Celsius.",
    "Advised flask 3 stays until the heat is turned off. It holds 52.6 milliliters, which is 95 percent toluene and 5 percent benzene.",
    "The advice recovers 86.5 percent of all the benzene, which is 34.6 milliliters. Your flasks recover 28.7 milliliters.",
    "The advice recovers 83.3 percent of all the toluene, which is 50 milliliters. Your flasks recover 37.6 milliliters.",
  ])
}

test "a flask of hers that only rounds up to the purity is pointed out" {
  options = "--event 4 --change-at-milliliters 36.5 --change-at-milliliters 50 --change-at-milliliters 70 --advise"
  expect distill(benzene_toluene_file, options) == told([
    "Event 4 comes at 17 minutes 56 seconds. The share of benzene in the drops falls below 95 percent, at 82.2 degrees Celsius.",
    "Flask 1 is changed at 22 minutes 33 seconds, when the total collected reaches 36.5 milliliters. It holds 36.5 milliliters, which is 95 percent benzene and 5 percent toluene.",
    "Flask 2 is changed at 30 minutes 18 seconds, when the total collected reaches 50 milliliters. It holds 13.5 milliliters, which is 67.2 percent toluene and 32.8 percent benzene.",
    "Flask 3 is changed at 41 minutes 18 seconds, when the total collected reaches 70 milliliters. It holds 20 milliliters, which is 95.5 percent toluene and 4.5 percent benzene.",
    "Flask 4 stays until the heat is turned off. It holds 25 milliliters, which is 99.9 percent toluene and 0.1 percent benzene.",
    "The pot is left with 5 milliliters, which is more than 99.9 percent toluene.",
    "The advice for 95 percent purity has 2 flask changes. Go by the totals and not the thermometer, since a change that is slightly early or late can cost a flask its purity.",
    "Advised flask 1 is changed at 22 minutes 30 seconds, when the total collected reaches 36.4 milliliters. It holds 36.4 milliliters, which is 95.1 percent benzene and 4.9 percent toluene. The change comes after event 4, at 94.6 degrees Celsius.",
    "Advised flask 2 is changed at 26 minutes, when the total collected reaches 42.4 milliliters. It holds 6 milliliters, which is 54 percent toluene and 46 percent benzene. The change comes after event 5, at 102.1 degrees Celsius.",
    "Advised flask 3 stays until the heat is turned off. It holds 52.6 milliliters, which is 95 percent toluene and 5 percent benzene.",
    "The advice recovers 86.5 percent of all the benzene, which is 34.6 milliliters. Your flasks recover none. Your flask 1 falls just short of 95 percent, though it rounds up to that.",
    "The advice recovers 83.3 percent of all the toluene, which is 50 milliliters. Your flasks recover 44.1 milliliters.",
  ])
}

const xylene_first = setup_file(`"stages": 2, "watts": 60, "returned_percent": 90`, [
  (:xylene, 60.0),
  (:benzene, 50.0),
  (:toluene, 36.0),
])

test "what's recovered is told in the setup's order" {
  options = "--purity 90 --event 1 --change-at-degrees 86 --change-at-degrees 125 --advise"
  expect distill(xylene_first, options) == told([
    "Event 1 comes at the start. The first drop falls at 83.1 degrees Celsius. It is 94.2 percent benzene, 5.2 percent toluene and 0.7 percent xylene.",
    "Flask 1 is changed at 28 minutes 32 seconds, when the thermometer reaches 86 degrees Celsius. It holds 28 milliliters, which is 91.8 percent benzene, 7.2 percent toluene and 1 percent xylene.",
    "Flask 2 is changed at 1 hour 26 minutes 27 seconds, when the thermometer reaches 125 degrees Celsius. It holds 59.5 milliliters, which is 43.4 percent toluene, 40.8 percent benzene and 15.8 percent xylene.",
    "Flask 3 stays until the heat is turned off. It holds 51.2 milliliters, which is 84.1 percent xylene and 15.9 percent toluene.",
    "The pot is left with 7.3 milliliters, which is more than 99.9 percent xylene.",
    "The advice for 90 percent purity has 2 flask changes. Go by the totals and not the thermometer, since a change that is slightly early or late can cost a flask its purity.",
    "Advised flask 1 is changed at 39 minutes 42 seconds, when the total collected reaches 38.9 milliliters. It holds 38.9 milliliters, which is 90 percent benzene, 8.8 percent toluene and 1.2 percent xylene. The change comes after event 4, at 89 degrees Celsius.",
    "Advised flask 2 is changed at 1 hour 33 minutes 46 seconds, when the total collected reaches 95.7 milliliters. It holds 56.8 milliliters, which is 49.9 percent toluene, 26.4 percent benzene and 23.8 percent xylene. The change comes after event 8, at 129 degrees Celsius.",
    "Advised flask 3 stays until the heat is turned off. It holds 43 milliliters, which is 90.1 percent xylene and 9.9 percent toluene.",
    "The advice recovers 64.5 percent of all the xylene, which is 38.7 milliliters. Your flasks recover none.",
    "The advice recovers 70 percent of all the benzene, which is 35 milliliters. Your flasks recover 25.7 milliliters.",
    "The advice recovers no toluene. Its share of the drops peaks at 69.7 percent. Your flasks recover none.",
  ])
}

const water = setup_file(`"stages": 0, "watts": 100, "returned_percent": 0`, [(:water, 50.0)])

test "a single liquid needs no change, and all her flasks of it count" {
  expect distill(water, "--event 1 --change-at-time 5m --advise") == told([
    "Event 1 comes at the start. The first drop falls at 100 degrees Celsius. It is more than 99.9 percent water.",
    "Flask 1 is changed at 5 minutes. It holds 13 milliliters, which is more than 99.9 percent water.",
    "Flask 2 stays until the heat is turned off. It holds 34.5 milliliters, which is more than 99.9 percent water.",
    "The pot is left with 2.5 milliliters, which is more than 99.9 percent water.",
    "The advice for 95 percent purity has no flask changes.",
    "Advised flask 1 stays until the heat is turned off. It holds 47.5 milliliters, which is more than 99.9 percent water.",
    "The advice recovers 95 percent of all the water, which is 47.5 milliliters. Your flasks recover 47.5 milliliters.",
  ])
}

test "with a delay, each flask is due and then changed, and the events stay" {
  options = "--delay 10s --change-at-event 4 --change-at-event 6"
  expect distill(benzene_toluene_file, options) == told([
    "The pot starts with 40 milliliters of benzene and 60 milliliters of toluene.",
    "There are 8 events. Times count from the first drop, and percentages are by volume.",
    "Event 1 comes at the start. The first drop falls at 80.2 degrees Celsius. It is 99.8 percent benzene and 0.2 percent toluene.",
    "Event 2 comes at the start. A plateau begins. The thermometer stays between 80.2 and 81.2 degrees Celsius for 16 minutes 48 seconds.",
    "Event 3 comes at 16 minutes 48 seconds. A rise begins. The thermometer climbs from 81.2 to 109.6 degrees Celsius in 18 minutes 7 seconds.",
    "Event 4 comes at 17 minutes 56 seconds. The share of benzene in the drops falls below 95 percent, at 82.2 degrees Celsius.",
    "Event 5 comes at 23 minutes 42 seconds. The main liquid in the drops becomes toluene, at 97.5 degrees Celsius.",
    "Event 6 comes at 34 minutes 16 seconds. The share of toluene in the drops reaches 95 percent, at 109.4 degrees Celsius.",
    "Event 7 comes at 34 minutes 55 seconds. A plateau begins. The thermometer stays between 109.6 and 110.6 degrees Celsius for 20 minutes 1 second.",
    "Event 8 comes at 54 minutes 56 seconds. The heat is turned off at 110.6 degrees Celsius, with 5 milliliters left in the pot.",
    "Flask 1 is due at 17 minutes 56 seconds, when event 4 comes, and is changed at 18 minutes 6 seconds. It holds 29.2 milliliters, which is 99.2 percent benzene and 0.8 percent toluene.",
    "Flask 2 is due at 34 minutes 16 seconds, when event 6 comes, and is changed at 34 minutes 26 seconds. It holds 28.2 milliliters, which is 61.9 percent toluene and 38.1 percent benzene.",
    "Flask 3 stays until the heat is turned off. It holds 37.5 milliliters, which is 99.3 percent toluene and 0.7 percent benzene.",
    "The pot is left with 5 milliliters, which is more than 99.9 percent toluene.",
  ])
}

test "a change of any kind waits from its own due step" {
  options = "--event 9 --delay 1m --change-at-milliliters 20 --change-at-time 19m30s --change-at-degrees 100 --change-at-event 9 --change-at-event 10"
  expect distill(three_alkanes_file, options) == told([
    "Event 9 comes at 31 minutes 36 seconds. The share of hexane in the drops falls below 95 percent, at 75.2 degrees Celsius.",
    "Flask 1 is due at 8 minutes 18 seconds, when the total collected reaches 20 milliliters, and is changed at 9 minutes 18 seconds. It holds 22.4 milliliters, which is 97 percent pentane and 3 percent hexane.",
    "Flask 2 is due at 19 minutes 30 seconds, and is changed at 20 minutes 30 seconds. It holds 27.6 milliliters, which is 70.4 percent hexane and 29.6 percent pentane.",
    "Flask 3 is due at 31 minutes 36 seconds, when event 9 comes, and is changed at 32 minutes 36 seconds. It holds 29.4 milliliters, which is 97.1 percent hexane, 2.5 percent octane and 0.4 percent pentane.",
    "Flask 4 is due at 32 minutes 16 seconds, when the thermometer reaches 100 degrees Celsius, and is changed at 33 minutes 16 seconds. It holds 1.7 milliliters, which is 63 percent octane and 37 percent hexane.",
    "Flask 5 is due at 32 minutes 32 seconds, when event 10 comes, and is changed at 33 minutes 32 seconds. It holds 672 microliters, which is 75.3 percent octane and 24.7 percent hexane.",
    "Flask 6 stays until the heat is turned off. It holds 32.3 milliliters, which is 98.2 percent octane and 1.8 percent hexane.",
    "The pot is left with 6 milliliters, which is more than 99.9 percent octane.",
  ])
}

test "until a delayed change is made, the drops fall into the old flask" {
  options = "--event 4 --detail full --delay 15s --change-at-degrees 94.5"
  expect distill(benzene_toluene_file, options) == told([
    "Event 4 comes at 17 minutes 56 seconds. The share of benzene in the drops falls below 95 percent, at 82.2 degrees Celsius.",
    "The drops are 95 percent benzene and 5 percent toluene.",
    "The total collected by this event is 28.9 milliliters.",
    "The pot is at 102.7 degrees Celsius, and holds 71.1 milliliters, which is 84.1 percent toluene and 15.9 percent benzene.",
    "Flask 1 is due at 22 minutes 27 seconds, when the thermometer reaches 94.5 degrees Celsius, and is changed at 22 minutes 42 seconds. It holds 36.7 milliliters, which is 94.7 percent benzene and 5.3 percent toluene.",
    "Its drops came over between 80.2 and 95.1 degrees Celsius.",
    "It caught 87 percent of all the benzene and 3.2 percent of all the toluene.",
    "Flask 2 stays until the heat is turned off. It holds 58.3 milliliters, which is 91.1 percent toluene and 8.9 percent benzene.",
    "Its drops came over between 95.1 and 110.6 degrees Celsius.",
    "It caught 13 percent of all the benzene and 88.4 percent of all the toluene.",
    "The pot is left with 5 milliliters, which is more than 99.9 percent toluene.",
  ])
}

test "two delayed changes that land on one step leave a flask empty" {
  options = "--event 1 --delay 30s --change-at-event 2 --change-at-event 1"
  expect distill(benzene_toluene_file, options) == told([
    "Event 1 comes at the start. The first drop falls at 80.2 degrees Celsius. It is 99.8 percent benzene and 0.2 percent toluene.",
    "Flask 1 is due at the start, when event 1 comes, and is changed at 30 seconds. It holds 810 microliters, which is 99.8 percent benzene and 0.2 percent toluene.",
    "Flask 2 is due at the start, when event 2 comes, and is changed at 30 seconds. It holds nothing.",
    "Flask 3 stays until the heat is turned off. It holds 94.2 milliliters, which is 58.4 percent toluene and 41.6 percent benzene.",
    "The pot is left with 5 milliliters, which is more than 99.9 percent toluene.",
  ])
}

test "a change that's due too late is told among the missed ones" {
  options = "--event 8 --delay 10s --change-at-time 54m47s --change-at-time 54m46s --change-at-degrees 120 --change-at-event 8"
  expect distill(benzene_toluene_file, options) == told([
    "Event 8 comes at 54 minutes 56 seconds. The heat is turned off at 110.6 degrees Celsius, with 5 milliliters left in the pot.",
    "The run ends too soon after event 8 comes, so that flask change is not made.",
    "The run ends before the thermometer reaches 120 degrees Celsius, so that flask change is not made.",
    "The run ends too soon after the clock reaches 54 minutes 47 seconds, so that flask change is not made.",
    "Flask 1 is due at 54 minutes 46 seconds, and is changed at 54 minutes 56 seconds. It holds 95 milliliters, which is 57.9 percent toluene and 42.1 percent benzene.",
    "Flask 2 stays until the heat is turned off. It holds 20 microliters, which is more than 99.9 percent toluene.",
    "The pot is left with 5 milliliters, which is more than 99.9 percent toluene.",
  ])
}

const slow_liter = benzene_toluene_file
  .replace(`"returned_percent": 80`, `"returned_percent": 99`)
  .replace(`"milliliters": 40`, `"milliliters": 400`)
  .replace(`"milliliters": 60`, `"milliliters": 600`)

test "where steps are long, the delay counts from the due step's own time" {
  expect distill(slow_liter, "--event 1 --delay 10s --change-at-time 5m") == told([
    "Event 1 comes at the start. The first drop falls at 80.1 degrees Celsius. It is more than 99.9 percent benzene.",
    "Flask 1 is due at 6 minutes 8 seconds, and is changed at 7 minutes 22 seconds. It holds 600 microliters, which is more than 99.9 percent benzene.",
    "Flask 2 stays until the heat is turned off. It holds 949.4 milliliters, which is 57.9 percent toluene and 42.1 percent benzene.",
    "The pot is left with 50 milliliters, which is more than 99.9 percent toluene.",
  ])
}

test "a delay with no change tells nothing more" {
  expect distill(three_alkanes_file, "--event 5 --delay 20s") == told([
    "Event 5 comes at 11 minutes 57 seconds. The main liquid in the drops becomes hexane, at 55.8 degrees Celsius.",
  ])
}

test "a delay is in the help, and is refused just as a hold is" {
  with_setup(simple, () => {
    expect run_command("--help").stdout.contains("The option --delay takes the time ")
    for value in ["0s", "-5s", "1.5s", "15", "1000000000000h"] {
      said = expect_refused_in_sentences(run_command("setup --hold {value}"))
        .replace("--hold", "--delay")
      expect run_command("setup --delay {value} --change-at-event 2") == refused(2, said)
    }
  })
}

// Her change is the one that's advised with no delay.
test "the advice allows for her delay, and her own delayed flasks are compared" {
  options = "--event 4 --delay 15s --change-at-milliliters 36.4 --advise"
  expect distill(benzene_toluene_file, options) == told([
    "Event 4 comes at 17 minutes 56 seconds. The share of benzene in the drops falls below 95 percent, at 82.2 degrees Celsius.",
    "Flask 1 is due at 22 minutes 30 seconds, when the total collected reaches 36.4 milliliters, and is changed at 22 minutes 45 seconds. It holds 36.8 milliliters, which is 94.7 percent benzene and 5.3 percent toluene.",
    "Flask 2 stays until the heat is turned off. It holds 58.2 milliliters, which is 91.2 percent toluene and 8.8 percent benzene.",
    "The pot is left with 5 milliliters, which is more than 99.9 percent toluene.",
    "The advice for 95 percent purity has 2 flask changes. Go by the totals and not the thermometer, since a change that is slightly early or late can cost a flask its purity.",
    "Advised flask 1 is due at 22 minutes 15 seconds, when the total collected reaches 36 milliliters, and is changed at 22 minutes 30 seconds. It holds 36.4 milliliters, which is 95.1 percent benzene and 4.9 percent toluene. The change is due after event 4, at 93.9 degrees Celsius.",
    "Advised flask 2 is due at 25 minutes 47 seconds, when the total collected reaches 42 milliliters, and is changed at 26 minutes 2 seconds. It holds 6 milliliters, which is 54 percent toluene and 46 percent benzene. The change is due after event 5, at 101.7 degrees Celsius.",
    "Advised flask 3 stays until the heat is turned off. It holds 52.6 milliliters, which is 95 percent toluene and 5 percent benzene.",
    "The advice recovers 86.5 percent of all the benzene, which is 34.6 milliliters. Your flasks recover none.",
    "The advice recovers 83.2 percent of all the toluene, which is 49.9 milliliters. Your flasks recover none.",
  ])
}

test "the advice warns of a swap that's due before the last one is over" {
  expect distill(three_alkanes_file, "--event 1 --delay 30s --advise") == told([
    "Event 1 comes at the start. The first drop falls at 36.3 degrees Celsius. It is 99.5 percent pentane and 0.5 percent hexane.",
    "The advice for 95 percent purity has 4 flask changes. Go by the totals and not the thermometer, since a change that is slightly early or late can cost a flask its purity.",
    "Advised flask 1 is due at 9 minutes 47 seconds, when the total collected reaches 23.5 milliliters, and is changed at 10 minutes 17 seconds. It holds 24.7 milliliters, which is 95 percent pentane and 5 percent hexane. The change is due after event 4, at 47 degrees Celsius.",
    "Advised flask 2 is due at 13 minutes 41 seconds, when the total collected reaches 33 milliliters, and is changed at 14 minutes 11 seconds. It holds 9.5 milliliters, which is 52.5 percent hexane and 47.5 percent pentane. The change is due after event 5, at 60.8 degrees Celsius.",
    "Advised flask 3 is due at 31 minutes 33 seconds, when the total collected reaches 76.9 milliliters, and is changed at 32 minutes 3 seconds. It holds 43.8 milliliters, which is 95 percent hexane, 4.6 percent pentane and 0.4 percent octane. The change is due after event 8, at 72.6 degrees Celsius.",
    "Advised flask 4 is due at 31 minutes 49 seconds, when the total collected reaches 77.5 milliliters, and is changed at 32 minutes 19 seconds. It holds 636 microliters, which is 65.4 percent hexane and 34.6 percent octane. The change is due after event 9, at 85.9 degrees Celsius. That is before advised flask 3 is changed, so have two empty flasks ready.",
    "Advised flask 5 stays until the heat is turned off. It holds 35.3 milliliters, which is 95.1 percent octane and 4.9 percent hexane.",
    "The advice recovers 78.2 percent of all the pentane, which is 23.5 milliliters.",
    "The advice recovers 83.3 percent of all the hexane, which is 41.6 milliliters.",
    "The advice recovers 84 percent of all the octane, which is 33.6 milliliters.",
  ])
}

// In these two, the very first step takes so much of the light liquid that the drops get heavier.
const wet_glycol =
  setup_file(`"stages": 6, "watts": 50, "returned_percent": 92`, [(:water, 0.2), (:glycol, 99.8)])

const little_pentane =
  setup_file(`"stages": 8, "watts": 50, "returned_percent": 70`, [(:pentane, 1.0), (:decane, 99.0)])

test "the first drop is that of the mixture as it was poured" {
  expect distill(wet_glycol, "--event 1 --advise") == told([
    "Event 1 comes at the start. The first drop falls at 100 degrees Celsius. It is more than 99.9 percent water.",
    "The advice for 95 percent purity has no flask changes.",
    "Advised flask 1 stays until the heat is turned off. It holds 95 milliliters, which is 99.8 percent glycol and 0.2 percent water.",
    "The advice recovers no water. Its share of the drops peaks at more than 99.9 percent.",
    "The advice recovers 95 percent of all the glycol, which is 94.8 milliliters.",
  ])
  expect distill(little_pentane, "--event 1 --detail full") == told([
    "Event 1 comes at the start. The first drop falls at 61.3 degrees Celsius. It is 98.5 percent pentane and 1.5 percent decane.",
    "The pot is at 160.8 degrees Celsius, and holds 100 milliliters, which is 99 percent decane and 1 percent pentane.",
  ])
}

test "what follows goes on from the first drop" {
  heard = event_lines(distill(wet_glycol).stdout)
  expect heard[1].starts_with(
    "Event 2 comes at the start. A rise begins. The thermometer climbs from 100 to "
  )
  expect heard[2..5] == [
    "Event 3 comes at 7 seconds. The share of water in the drops falls below 95 percent, at 133.6 degrees Celsius.",
    "Event 4 comes at 41 seconds. The main liquid in the drops becomes glycol, at 159 degrees Celsius.",
    "Event 5 comes at 4 minutes 57 seconds. The share of glycol in the drops reaches 95 percent, at 192.9 degrees Celsius.",
  ]
}

test "a flask gets the whole first step, though only its first drop is pure" {
  expect distill(wet_glycol, "--event 1 --change-at-event 3").stdout.lines()[1]
    == "Flask 1 is changed at 7 seconds, when event 3 comes. It holds 10 microliters, which is 90.5 percent water and 9.5 percent glycol."
}

test "a name's sign is accepted, and told in words" {
  setup =
    benzene_toluene_file.replace("benzene", "(-)-menthol").replace("toluene", "(R)-(+)-limonene")
  expect distill(setup, "--event 1") == told([
    "Event 1 comes at the start. The first drop falls at 80.2 degrees Celsius. It is 99.8 percent (minus)-menthol and 0.2 percent (R)-(plus)-limonene.",
  ])
}

test "a name with no wrong symbol is refused for the rule that it breaks" {
  (name, rule) = each(
    (
      "a----b",
      "must have at most three marks in a row, counting hyphens, commas, apostrophes and brackets",
    ),
    ("benzene - dry", "must have a letter or a digit in every word"),
    ("123", "must have at least one letter"),
  )
  expect distill(simple.replace("benzene", name))
    == refused(2, "On line 8 of the setup, the field name {rule}.")
}

// The thermometer sinks from its first reading to 63.2 degrees, some 46 minutes later.
const sinking = setup_file(`"stages": 4, "watts": 50, "returned_percent": 90`, [
  (:methanol, 10.0),
  (:chloroform, 10.0),
  (:glycol, 80.0),
])

test "the thermometer is already above a reading that's below the first drop's" {
  expect distill(sinking, "--event 1 --change-at-degrees 63.5 --change-at-degrees 63.2") == told([
    "Event 1 comes at the start. The first drop falls at 63.5 degrees Celsius. It is 53.4 percent chloroform and 46.6 percent methanol.",
    "Flask 1 is changed at the start, when the thermometer is already above 63.2 degrees Celsius. It holds nothing.",
    "Flask 2 is changed at the start, when the thermometer reaches 63.5 degrees Celsius. It holds nothing.",
    "Flask 3 stays until the heat is turned off. It holds 95 milliliters, which is 78.9 percent glycol, 10.5 percent methanol and 10.5 percent chloroform.",
    "The pot is left with 5 milliliters, which is more than 99.9 percent glycol.",
  ])
  expect distill(benzene_toluene_file, "--event 1 --change-at-degrees 50 --delay 10s") == told([
    "Event 1 comes at the start. The first drop falls at 80.2 degrees Celsius. It is 99.8 percent benzene and 0.2 percent toluene.",
    "Flask 1 is due at the start, when the thermometer is already above 50 degrees Celsius, and is changed at 10 seconds. It holds 260 microliters, which is 99.8 percent benzene and 0.2 percent toluene.",
    "Flask 2 stays until the heat is turned off. It holds 94.7 milliliters, which is 58.1 percent toluene and 41.9 percent benzene.",
    "The pot is left with 5 milliliters, which is more than 99.9 percent toluene.",
  ])
}
