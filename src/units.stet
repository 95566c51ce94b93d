// The quantities that the program measures, and the words for them. A screen reader may skip or
// misread a symbol, so every unit and sign is spelled out.

// Volumes are counted in whole picoliters, so that pouring from flask to flask is exact.
pub const microliter = 1_000_000
pub const milliliter = 1000 * microliter
pub const max_volume = 1_000_000 * milliliter
pub type Volume = Int where 0 <= it <= max_volume

// Temperatures are counted in thousandths of a degree Celsius.
pub const degree = 1000
pub type Temperature = Int where -274 * degree <= it <= 10_000 * degree

// Times count from the first drop. A Duration goes a little further, which leaves room to round.
pub const max_time = 24h * 365 * 36_000
pub type Time = Duration where 0s <= it <= max_time

// Divides to the nearest whole number. Halves go up even below zero, so two readings that are a
// whole number of tenths apart are still that far apart when they're spoken.
fn nearest(count: Int, unit: Int) -> Int { (count + unit / 2).floor_div(unit) }

// The temperature as it's spoken, which is to a tenth of a degree.
pub fn to_tenth(temperature: Temperature) -> Temperature {
  claim result % 100 == 0 and result - 50 <= temperature < result + 50

  nearest(temperature, degree / 10) * (degree / 10)
}

// The time as it's spoken.
pub fn to_second(time: Duration) -> Duration {
  claim if 0s <= time <= max_time {
    result.micros() % 1_000_000 == 0 and result - 500ms <= time < result + 500ms
  }

  (time + 500ms).round_down(1s)
}

// A volume is spoken to a tenth of a milliliter, or below 1 to a microliter.
pub fn spoken_unit(amount: Int) -> Int {
  if amount < milliliter { microliter } else { milliliter / 10 }
}

// The volume as it's spoken.
pub fn to_spoken_volume(amount: Volume) -> Volume {
  unit = spoken_unit(amount)
  nearest(amount, unit) * unit
}

// Writes a count of thousandths with no needless zeros, as in "64.5" or "minus 3".
fn number(thousandths: Int) -> Text {
  digits = Thousandths.units(thousandths.abs()).text().without_trailing_zeros()
  if thousandths < 0 { "minus {digits}" } else { digits }
}

pub fn whole(count: Int) -> Text { "{count}".replace("-", "minus ") }

pub type Thousandths = Decimal(3)

// Writes a count of thousandths of a unit, without rounding it.
pub fn exactly(thousandths: Int, unit: Str) -> Text {
  "{number(thousandths)} {unit}{if thousandths.abs() == 1000 { "" } else { "s" }}"
}

// Repeats a positive number from the setup.
pub fn as_given(amount: F64, unit: Str) -> Text {
  "{amount.without_exponent()} {unit}{if amount == 1.0 { "" } else { "s" }}"
}

pub fn degrees(temperature: Temperature) -> Text {
  "{exactly(to_tenth(temperature), "degree")} Celsius"
}

// The first number of a pair that shares its unit, as in "from 60 to 80 degrees Celsius".
pub fn bare_degrees(temperature: Temperature) -> Text { number(to_tenth(temperature)) }

pub fn volume(amount: Volume) -> Text {
  microliters = to_spoken_volume(amount) / microliter
  if microliters == 0 { return "less than 1 microliter" }
  if microliters < 1000 { return microliters.with_noun("microliter") }
  exactly(microliters, "milliliter")
}

pub fn duration(time: Duration) -> Text {
  seconds = to_second(time).seconds()
  parts = [(seconds / 3600, "hour"), (seconds / 60 % 60, "minute"), (seconds % 60, "second")]
  words = parts.filter(part => part.0 > 0).map(part => part.0.with_noun(part.1))
  if words.is_empty() { "less than 1 second" } else { words.join(" ") }
}

// Distillation never makes a liquid perfectly pure, so this never says 0 or 100 percent.
pub fn percent(share: F64) -> Text {
  tenths = (share * 1000.0).round().to_int(0, 1000) else panic("a share is from 0 to 1")
  match tenths {
    0 => "less than 0.1 percent"
    1000 => "more than 99.9 percent"
    else => "{number(tenths * 100)} percent"
  }
}

// Joins phrases as in "a, b and c".
pub fn listed(phrases: [Text]) -> Text {
  last = phrases.last() else panic("there is something to list")
  if phrases.size == 1 { last } else { "{phrases[..phrases.size - 1].join(", ")} and {last}" }
}
