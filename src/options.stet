// The command line, where the student makes her choices.
import cli
import ./account { Detail }
import ./events { Purity, Tenths }
import ./plateaus { Steadiness }
import ./units

pub data Options {
  setup: cli.File,
  detail: Detail = :short,
  event: Int?,
  band: Band = 1,
  hold: Hold = 2m,
  purity: Purity = 95,
}

pub Options is cli.Cli { setup as "SETUP", detail as "--detail" }

// These are no finer than the account's own numbers, so that it can say them exactly.
type Band = Tenths where 0 < it <= 10_000, "has to be from 0.1 to 10000"
type Hold = Duration where it >= 1s and it == it.round_down(1s), "has to be 1 or more whole seconds"

pub fn Options.steadiness(self) -> Steadiness {
  Steadiness { band: @band.units * (units.degree / 10), hold: @hold }
}

// The library's own help is laid out in columns.
pub const help = """
  This command simulates a distillation and tells what happens.
  Give it the name of your tutor's setup file, followed by any of these options.
  The option --detail takes the word short, full or stages. The default is short.
  The option --event takes an event's number, and tells only that event.
  The option --band sets how many degrees Celsius a plateau may span. The default is 1.
  The option --hold sets how long a plateau must last, such as 90s or 2m30s. The default is 2 minutes.
  The option --purity sets the percentage at which the drops count as pure. The default is 95.
  """
