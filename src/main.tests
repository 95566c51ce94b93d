// Runs the real main on a simulated machine. The cases are in the folder cases, by subject.
import server/scenarios { CommandResult, run_command }
import ./handbook { setup_file }
import ./samples { benzene_toluene_file }

// A short simple distillation, which is quick to work out.
pub const simple = benzene_toluene_file.replace(`"stages": 8`, `"stages": 0, "leave_percent": 90`)

// The drops of this run never get pure.
pub const no_column = setup_file(`"stages": 0, "watts": 10, "returned_percent": 0`, [
  (:cyclohexane, 15.0),
  (:toluene, 15.0),
])

// Runs a scene on a machine that has this setup in the file "setup".
pub fn with_setup(setup: [u8], scene: fn()) {
  scenarios.run(main, autostart: false, files: [("setup", setup)], scene)
}

pub fn distill(setup: [u8], options: Str = "") -> CommandResult {
  var result: CommandResult? = none
  with_setup(setup, () => result = run_command("setup {options}"))
  result else panic("the scene has run")
}

pub fn told(lines: [Str]) -> CommandResult {
  CommandResult { exit_code: 0, stdout: lines.join("\n") + "\n" }
}

pub fn refused(exit_code: u8, message: Str) -> CommandResult {
  CommandResult { exit_code, stderr: "{message}\n" }
}

pub fn event_lines(heard: Str) -> List<Text> {
  heard.lines().filter(line => line.starts_with("Event ")).map(line => "{line}")
}
