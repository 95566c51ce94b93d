// Words what's wrong with a command or a file. The libraries' own messages are fragments, with
// colons and short forms of units, so none is passed on.
import cli
import system { FsError }

pub fn in_command(error: cli.Error) -> Text {
  name = "{error.name}"
  if name == "SETUP" or error.reason is :too_few | :too_many {
    return "The command needs the name of one setup file."
  }

  if error.reason is :two_dashes { return "The option {name} has to begin with two dashes." }
  if takes(name) is some(what) { return "The option {name} takes {what}." }

  unknown = if is_plain(name) {
    "There is no option {name}."
  } else {
    "One of the options is unknown."
  }

  guess = "{error}".cut_last_text("Did you mean ").1?.trim_suffix("?") else ""
  if takes(guess) is none { return "{unknown} The option --help tells them all." }
  "{unknown} Did you mean {guess}?"
}

// One sentence covers every way to get an option's value wrong.
table takes(option: Str) -> Str? {
  "--help" or "--advise"                      => "nothing after it"
  "--detail"                                  => "the word short, full or stages"
  "--event" or "--change-at-event"            => "an event's number"
  "--band"                                    => "from 0.1 to 10000 degrees Celsius, with at most 1 decimal place"
  "--purity"                                  => "from 50.1 to 99.9 percent, with at most 1 decimal place"
  "--hold" or "--delay" or "--change-at-time" => "a time of 1 or more whole seconds, such as 2m30s for 2 minutes 30 seconds"
  "--change-at-degrees"                       => "from minus 273 to 10000 degrees Celsius, with at most 1 decimal place"
  "--change-at-milliliters"                   => "from 0.001 to 1000000 milliliters, with at most 3 decimal places"
  else                                        => none
}

// Whether something that was typed can be repeated, as the name of an option or a field can.
pub fn is_plain(typed: Str) -> Bool {
  letters = typed.trim_prefix("-").trim_prefix("-")
  letters.split_in(ascii_set("-_"))
    .all(part => not part.is_empty() and part.bytes.all(byte => byte.is_letter()))
}

// This follows "because".
pub table file_trouble(reason: FsError) -> Str {
  :missing or :not_folder => "there is no such file or folder"
  :is_folder              => "it's a folder"
  :denied or :read_only   => "permission was denied"
  :full                   => "the disk is full"
  :closed                 => "the program that was reading it has stopped"
  else                    => "the system reported an error"
}
