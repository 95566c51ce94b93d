// The command line, where the student makes her choices.
import cli
import ./account { Detail }
import ./events { Purity, Tenths }
import ./flasks { Change }
import ./plateaus { Steadiness }
import ./units { Thousandths }

pub data Options {
  setup: cli.File,
  detail: Detail = :short,
  event: Int?,
  band: Band = 1,
  hold: Seconds = 2m,
  purity: Purity = 95,
  change_at_event: List<Int>,
  change_at_degrees: List<Degrees>,
  change_at_time: List<Seconds>,
  change_at_milliliters: List<Milliliters>,
  delay: Seconds?,
  advise: Bool,
}

pub Options is cli.Cli { setup as "SETUP", detail as "--detail" }

// These are no finer than the account's own numbers, so that it can say them exactly. The
// module mistakes has the words for each range.
type Band = Tenths where 0 < it <= 10_000

type Seconds = Duration where it >= 1s and it == it.round_down(1s)

type Degrees = Tenths where -273 <= it <= 10_000
type Milliliters = Thousandths where 0 < it <= 1_000_000

pub fn Options.steadiness(self) -> Steadiness {
  // A band is given in tenths of a degree, and kept in thousandths.
  claim result.band == 100 * @band.units and result.hold == @hold
  claim plateaus.is_spoken_exactly(result)

  Steadiness { band: @band.units * (units.degree / 10), hold: @hold }
}

pub fn Options.changes(self) -> List<Change> {
  // Each option is one change. Degrees are kept in thousandths, and volumes in picoliters.
  claim result
    == @change_at_event.map(number => Change.at_event(number))
      + @change_at_degrees.map(mark => Change.at_temperature(100 * mark.units))
      + @change_at_time.map(time => Change.at_time(time))
      + @change_at_milliliters.map(total => Change.at_volume(1_000_000 * total.units))

  var changes = List<Change>()
  for number in @change_at_event { changes.push(:at_event(number)) }
  for mark in @change_at_degrees {
    changes.push(:at_temperature(mark.units * (units.degree / 10)))
  }

  for time in @change_at_time { changes.push(:at_time(time)) }
  for total in @change_at_milliliters { changes.push(:at_volume(total.units * units.microliter)) }
  changes
}

// The library's own help is laid out in columns.
pub const help = """
  This command simulates a distillation and tells what happens.
  Give it the name of your tutor's setup file, followed by any of these options.
  The option --detail takes the word short, full or stages. The default is short.
  The option --event takes an event's number, and tells only that event.
  The next four options each change the collecting flask, and can be mixed and repeated.
  The option --change-at-event takes an event's number.
  The option --change-at-degrees takes a thermometer reading in degrees Celsius.
  The option --change-at-time takes the time since the first drop, such as 12m30s for 12 minutes 30 seconds.
  The option --change-at-milliliters takes the total collected in all the flasks.
  The option --delay takes the time that you need to swap a flask, such as 15s for 15 seconds. Each change, yours or advised, is then made that long after it's due.
  The option --advise takes no value, and adds the flask changes that recover the most at the chosen purity.
  The last three options decide what counts as an event, so they can change the events' numbers.
  The option --band sets how many degrees Celsius a plateau may span. The default is 1.
  The option --hold sets how long a plateau must last, such as 90s for 90 seconds. The default is 2 minutes.
  The option --purity sets the percentage at which the drops count as pure. The default is 95.
  """
