// distill SETUP [OPTIONS]
//
// Simulates the distillation that the setup file describes, and tells it in words.
import cli
import io
import system
import ./account
import ./mistakes
import ./options { Options }
import ./setup
import ./still
import ./story { NoSuchEvent, Story }
import ./units
import ./vapor

// Each failure holds its message, and has its own exit code.
type Failure = not_simulated(Text) | bad_input(Text) | output_lost(Text)

fn narrate(chosen: Options) -> List<Text> {
  // The events are found with the student's own band, hold and purity, and no other choice of hers.
  claim before Story.new(_, steadiness, purity, steps) {
    steadiness == chosen.steadiness()
      and purity == chosen.purity
      and steps == still.default_steps_per_percent
  }

  claim before account.answer(_, detail, event, changes, delay, advise) {
    detail == chosen.detail
      and event == chosen.event
      and changes == chosen.changes()
      and delay == (chosen.delay else 0s)
      and advise == chosen.advise
  }

  story = Story.new(setup.read(io.read(chosen.setup.path())), chosen.steadiness(), chosen.purity)
  delay = chosen.delay else 0s
  account.answer(story, chosen.detail, chosen.event, chosen.changes(), delay, chosen.advise)
}

spec fn one_on_each_line(lines: [Text]) -> [u8] { lines.flat_map(line => "{line}\n".bytes) }

fn print(lines: [Text]) {
  claim if succeeds { io.printed() == one_on_each_line(lines) }

  io.with_stdout(add => {
    for line in lines { add("{line}\n") }
  }) catch e {
    fail Failure.output_lost(
      "The account could not be written in full, because {mistakes.file_trouble(e.reason)}."
    )
  }
}

fn run() {
  // What's printed is the whole answer to what she chose, and nothing else.
  claim if succeeds {
    narrate never called or any account.answer(_, _, _, _, _, _) returned lines {
      io.printed() == one_on_each_line(lines)
    }
  }

  chosen = cli.read<Options>("distill", prints_help: false) catch e {
    if e.reason is :help { return print(options.help.lines().map(line => "{line}")) }
    fail Failure.bad_input(mistakes.in_command(e))
  }

  lines = narrate(chosen) catch e {
    fail match e {
      io.Error(error) => Failure.bad_input(
        "The setup file can't be read, because {mistakes.file_trouble(error.reason)}."
      )
      setup.Refused(refused) => Failure.bad_input(refused.reason)
      NoSuchEvent(missing) => Failure.bad_input(
        "There is no event {units.whole(missing.number)}. The events are numbered from 1 to {missing.last}."
      )
      still.Endless(_) => Failure.not_simulated("This distillation would take thousands of years.")
      vapor.Unsettled(_) =>
        Failure.not_simulated("The equations for this setup could not be solved.")
    }
  }

  print(lines)
}

fn main() -> u8 {
  run() catch failure {
    return match failure {
      :not_simulated(message) => io.report(1, system.unquoted_line(message))
      :bad_input(message) => io.report(2, system.unquoted_line(message))
      :output_lost(message) => io.report(3, system.unquoted_line(message))
    }
  }

  0
}
