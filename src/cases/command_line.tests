// The help, the refusals and the exit codes.
import server/scenarios { CommandResult, run_command, start_command }
import ../listener
import ../main { distill, refused, simple, told, with_setup }
import ../options
import ../samples { benzene_toluene_file }

with scenarios

test "the help tells every option" {
  with_setup(simple, () => {
    expect run_command("--help") == told([
      "This command simulates a distillation and tells what happens.",
      "Give it the name of your tutor's setup file, followed by any of these options.",
      "The option --detail takes the word short, full or stages. The default is short.",
      "The option --event takes an event's number, and tells only that event.",
      "The next four options each change the collecting flask, and can be mixed and repeated.",
      "The option --change-at-event takes an event's number.",
      "The option --change-at-degrees takes a thermometer reading in degrees Celsius.",
      "The option --change-at-time takes the time since the first drop, such as 12m30s for 12 minutes 30 seconds.",
      "The option --change-at-milliliters takes the total collected in all the flasks.",
      "The option --delay takes the time that you need to swap a flask, such as 15s for 15 seconds. Each change, yours or advised, is then made that long after it's due.",
      "The option --advise takes no value, and adds the flask changes that recover the most at the chosen purity.",
      "The last three options decide what counts as an event, so they can change the events' numbers.",
      "The option --band sets how many degrees Celsius a plateau may span. The default is 1.",
      "The option --hold sets how long a plateau must last, such as 90s for 90 seconds. The default is 2 minutes.",
      "The option --purity sets the percentage at which the drops count as pure. The default is 95.",
    ])
  })
}

test "the help is in sentences" {
  with_setup(simple, () => {
    result = run_command("--help")
    expect result.exit_code == 0
    expect result.stdout.lines().all(line => line.ends_with(".") and not line.contains("  "))
    for line in result.stdout.lines() { listener.expect_sentences(line) }
  })
}

fn expect_refused_in_sentences(result: CommandResult) -> Text {
  expect result.exit_code == 2 and result.stdout == "" and result.stderr.lines().size == 1
  listener.expect_sentences(result.stderr.trim())
  result.stderr.trim()
}

test "each option in the help says what it takes, whatever is wrong with its value" {
  for option in options.help.words().filter(word => word.starts_with("--")) {
    if option == "--advise" { continue }  // It takes no value, and has a test of its own.
    for value in ["", "=", " x", " 250ms", " 0.00001", " 1e30", " -99999999999999999999", " --x"] {
      said = expect_refused_in_sentences(distill(simple, "{option}{value}"))
      expect said.starts_with("The option {option} takes ")
    }
  }
}

test "the range that a refusal gives is the one that's accepted" {
  for (option, finest) in [
    ("--band", 100),
    ("--purity", 100),
    ("--change-at-degrees", 100),
    ("--change-at-milliliters", 1),
  ] {
    said = expect_refused_in_sentences(distill(simple, "{option} x"))
    low = listener.thousandths(listener.between(said, " from ", " to "))
    high = listener.thousandths(listener.between(said, " to ", ","))
    for value in [low - finest, low, high, high + finest] {
      result = distill(simple, "{option} {F64(value) / 1000.0}")
      expect result.exit_code == if low <= value <= high { 0 } else { 2 }
    }
  }

  example =
    listener.between(expect_refused_in_sentences(distill(simple, "--hold 250ms")), "such as ", ".")
  (typed, some(meaning)) = example.cut_text(" for ") else panic("it says what it's for")
  expect distill(simple, "--hold {typed} --detail full").stdout.contains("Celsius for {meaning}.")
}

test "the option for advice is in the help, and takes no value" {
  with_setup(simple, () => {
    expect run_command("--help").stdout.contains("The option --advise takes no value")
    for value in ["", "x", "1", "true", "false"] {
      expect run_command("setup --advise={value}")
        == refused(2, "The option --advise takes nothing after it.")
    }

    expect run_command("setup --advise x")
      == refused(2, "The command needs the name of one setup file.")
    expect run_command("setup --advice")
      == refused(2, "There is no option --advice. Did you mean --advise?")
    expect run_command("--advise setup --advise") == run_command("setup --advise")
  })
}

test "a delay is in the help, and is refused just as a hold is" {
  with_setup(simple, () => {
    expect run_command("--help").stdout.contains("The option --delay takes the time ")
    for value in ["0s", "-5s", "1.5s", "15", "1000000000000h"] {
      said = expect_refused_in_sentences(run_command("setup --hold {value}"))
        .replace("--hold", "--delay")
      expect run_command("setup --delay {value} --change-at-event 2") == refused(2, said)
    }
  })
}

test "other mistakes in the command are told in sentences" {
  with_setup(simple, () => {
    for (arguments, said) in [
      ("", "The command needs the name of one setup file."),
      ("setup other", "The command needs the name of one setup file."),
      ("-", "The command needs the name of one setup file."),
      ("a|b", "The setup file can't be read, because there is no such file or folder."),
      (".", "The setup file can't be read, because it's a folder."),
      ("setup --ban 1", "There is no option --ban. Did you mean --band?"),
      ("setup -x", "There is no option -x. The option --help tells them all."),
      ("setup --x|y|z", "One of the options is unknown. The option --help tells them all."),
      ("setup -band 1", "The option --band has to begin with two dashes."),
      ("--help=1", "The option --help takes nothing after it."),
      ("setup --event -3", "There is no event minus 3. The events are numbered from 1 to 3."),
    ] {
      expect expect_refused_in_sentences(run_command(arguments)) == said
    }
  })
}

test "a setup that isn't there is refused" {
  with_setup(simple, () => {
    expect run_command("x")
      == refused(2, "The setup file can't be read, because there is no such file or folder.")
  })
}

const cold = simple.replace(`"watts": 50`, `"watts": 1e-15`)

test "a run that would outlast the clock isn't simulated" {
  endless = refused(1, "This distillation would take thousands of years.")
  expect distill(cold) == endless
  expect distill(benzene_toluene_file.replace(`"watts": 50`, `"watts": 1e-12`)) == endless
}

test "mistakes are refused, with nothing narrated" {
  expect distill(`{}`) == refused(2, "On line 1 of the setup, the field liquids is needed.")
  expect distill(simple, "--purity 50") == refused(
    2,
    "The option --purity takes from 50.1 to 99.9 percent, with at most 1 decimal place.",
  )
  for mistake in ["--band 0", "--band 0.05", "--hold 0s", "--hold 1.5s", "--purity 100", "--x"] {
    result = distill(simple, mistake)
    expect result.exit_code == 2 and result.stdout == ""
  }
}

test "a refused command gives no advice" {
  (setup, arguments) = each<([u8], Str)>(
    (simple, "x"),
    (`{}`, "setup"),
    (cold, "setup"),
    (simple, "setup --event 4"),
    (simple, "setup --change-at-event 4"),
    (simple, "setup --purity 50"),
  )
  with_setup(setup, () => {
    result = run_command("{arguments} --advise")
    expect result.stdout == "" and result == run_command(arguments)
  })
}

test "a reader that goes away ends the tool with 141" {
  with_setup(simple, () => {
    process = start_command("setup")
    process.close_output()
    expect process.wait_for_exit(1m) == 141
  })
}
