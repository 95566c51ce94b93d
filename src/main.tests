// Runs the real main on a simulated machine. The cases are in the folder cases, by subject.
import server/scenarios { CommandResult, run_command }
import ./handbook { setup_file }
import ./samples { benzene_toluene_file }

// A short simple distillation, which is quick to work out.
pub const simple = benzene_toluene_file.replace(`"stages": 8`, `"stages": 0, "leave_percent": 90`)

// The drops of this run never get pure.
pub const no_column = setup_file(`"stages": 0, "watts": 10, "returned_percent": 0`, [
  (:cyclohexane, 15.0),
  (:toluene, 15.0),
])

// What she hears of the example before its flasks, with the usual band, hold and purity.
pub const benzene_toluene_events = """
  The pot starts with 40 milliliters of benzene and 60 milliliters of toluene.
  There are 8 events. Times count from the first drop, and percentages are by volume.
  Event 1 comes at the start. The first drop falls at 80.2 degrees Celsius. It is 99.8 percent benzene and 0.2 percent toluene.
  Event 2 comes at the start. A plateau begins. The thermometer stays between 80.2 and 81.2 degrees Celsius for 16 minutes 48 seconds.
  Event 3 comes at 16 minutes 48 seconds. A rise begins. The thermometer climbs from 81.2 to 109.6 degrees Celsius in 18 minutes 7 seconds.
  Event 4 comes at 17 minutes 56 seconds. The share of benzene in the drops falls below 95 percent, at 82.2 degrees Celsius.
  Event 5 comes at 23 minutes 42 seconds. The main liquid in the drops becomes toluene, at 97.5 degrees Celsius.
  Event 6 comes at 34 minutes 16 seconds. The share of toluene in the drops reaches 95 percent, at 109.4 degrees Celsius.
  Event 7 comes at 34 minutes 55 seconds. A plateau begins. The thermometer stays between 109.6 and 110.6 degrees Celsius for 20 minutes 1 second.
  Event 8 comes at 54 minutes 56 seconds. The heat is turned off at 110.6 degrees Celsius, with 5 milliliters left in the pot.
  """

// Runs a scene on a machine that has this setup in the file "setup".
pub fn with_setup(setup: [u8], scene: fn()) {
  scenarios.run(main, autostart: false, files: [("setup", setup)], scene)
}

pub fn distill(setup: [u8], options: Str = "") -> CommandResult {
  var result: CommandResult? = none
  with_setup(setup, () => result = run_command("setup {options}"))
  result else panic("the scene has run")
}

pub fn told(lines: [Str]) -> CommandResult {
  CommandResult { exit_code: 0, stdout: lines.join("\n") + "\n" }
}

pub fn refused(exit_code: u8, message: Str) -> CommandResult {
  CommandResult { exit_code, stderr: "{message}\n" }
}

pub fn event_lines(heard: Str) -> List<Text> {
  heard.lines().filter(line => line.starts_with("Event ")).map(line => "{line}")
}
