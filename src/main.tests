// These tests run the real main on a simulated machine.
import server/scenarios { CommandResult, run_command, start_command }
import ./samples

// A short simple distillation, which is quick to work out.
const simple =
  samples.benzene_toluene_file.replace(`"stages": 8`, `"stages": 0, "leave_percent": 90`)

const cold = simple.replace(`"watts": 50`, `"watts": 1e-15`)

fn with_tool(scene: fn()) {
  files: [(Str, [u8])] = [("simple", simple), ("cold", cold), ("empty", `{}`)]
  scenarios.run(main, autostart: false, files: files, scene)
}

fn refused(exit_code: u8, message: Str) -> CommandResult {
  CommandResult { exit_code, stderr: "{message}\n" }
}

test "the band, the time and the purity are the student's choice" with scenarios {
  with_tool(() => {
    expect run_command("simple").stdout.contains("A plateau begins.")
    expect run_command("simple --band 0.1 --hold 1m30s").stdout
      .contains("never stays within a band of 0.1 degrees Celsius for 1 minute 30 seconds")
    expect run_command("simple --purity 61.5").stdout
      .contains("benzene in the drops falls below 61.5 percent")
  })
}

test "one event can be heard by itself, if there is one" with scenarios {
  with_tool(() => {
    expect run_command("simple --event 2 --detail full").stdout.starts_with("Event 2 comes ")
    for number in [0, 4] {
      expect run_command("simple --event {number}")
        == refused(2, "There is no event {number}. The events are numbered from 1 to 3.")
    }
  })
}

test "flask changes add their results, and leave the events as they were" with scenarios {
  with_tool(() => {
    plain = run_command("simple").stdout.cut_text("Flask 1 stays").0.lines().map(line => "{line}")
    changed = run_command(
      "simple --change-at-milliliters 2.5 --change-at-degrees 200 --change-at-degrees -5 --change-at-time 5m --change-at-event 3"
    ).stdout
    expect changed.lines().map(line => "{line}")
      == plain + [
        "The run ends before the thermometer reaches 200 degrees Celsius, so that flask change is not made.",
        "Flask 1 is changed at the start, when the thermometer reaches minus 5 degrees Celsius. It holds nothing.",
        "Flask 2 is changed at 1 minute 26 seconds, when the total collected reaches 2.5 milliliters. It holds 2.5 milliliters, which is 62 percent benzene and 38 percent toluene.",
        "Flask 3 is changed at 5 minutes. It holds 6.2 milliliters, which is 61 percent benzene and 39 percent toluene.",
        "Flask 4 is changed at 5 minutes 45 seconds, when event 3 comes. It holds 1.3 milliliters, which is 60.1 percent benzene and 39.9 percent toluene.",
        "Flask 5 stays until the heat is turned off. It holds nothing.",
        "The pot is left with 90 milliliters, which is 62.3 percent toluene and 37.7 percent benzene.",
      ]
  })
}

test "one event is told without the flasks, unless there are changes" with scenarios {
  with_tool(() => {
    expect run_command("simple --event 3").stdout.lines().size == 1
    expect run_command("simple --event 3 --change-at-time 1m").stdout.lines().size == 4
    expect run_command("simple --change-at-event 4")
      == refused(2, "There is no event 4. The events are numbered from 1 to 3.")
  })
}

test "mistakes are refused, with nothing narrated" with scenarios {
  with_tool(() => {
    expect run_command("x")
      == refused(2, "The setup file can't be read: x: no such file or folder.")
    expect run_command("empty")
      == refused(2, "On line 1 of the setup, the field liquids is needed.")
    expect run_command("cold") == refused(1, "This distillation would take thousands of years.")
    expect run_command("simple --purity 50")
      == refused(2, "The command has a mistake: --purity: has to be above 50 and below 100.")
    for mistake in ["--band 0", "--band 0.05", "--hold 0s", "--hold 1.5s", "--purity 100", "--x"] {
      result = run_command("simple {mistake}")
      expect result.exit_code == 2 and result.stdout == ""
    }
  })
}

test "the help is in sentences" with scenarios {
  with_tool(() => {
    result = run_command("--help")
    expect result.exit_code == 0
    expect result.stdout.lines().all(line => line.ends_with(".") and not line.contains("  "))
  })
}

test "a reader that goes away ends the tool with 141" with scenarios {
  with_tool(() => {
    process = start_command("simple")
    process.close_output()
    expect process.wait_for_exit(1m) == 141
  })
}
