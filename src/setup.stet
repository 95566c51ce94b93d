// Reads the tutor's file, and refuses a setup that can't be distilled.
import json { Json }
import ./mistakes
import ./names { Name, WrittenName }
import ./units { Volume }
import ./vapor { Curve, kelvin_at_zero_celsius }

pub data Liquid { name: Name, volume: Volume, moles_per_milliliter: F64, curve: Curve }

pub data Setup {
  liquids: List<Liquid>,
  stages: Stages,  // above the pot, so 0 is a simple distillation
  watts: Watts,
  returned_percent: ReturnedPercent,
  leave_percent: LeavePercent,
  kilopascals: Kilopascals,
}

// The upper limits are far beyond any laboratory's. Most are there to catch a number in other
// units.
pub type Stages = Int where it >= 0, "can't be negative", it <= 1000, "can't be more than 1000"
pub type Watts = Positive where it <= 1_000_000.0, "can't be more than 1000000 watts"
pub type Positive = F64 where 0.0 < it < F64.infinity(), "must be above 0"
pub type LeavePercent = Int where 1 <= it <= 99, "must be a whole number from 1 to 99 percent"

// Even water stops boiling at about 22,000 kilopascals, its critical pressure.
pub type Kilopascals = F64
  where 1e-6 <= it <= 25_000.0, "must be from 0.000001 to 25000 kilopascals"

pub type ReturnedPercent = F64
  where 0.0 <= it < 100.0, "must be at least 0 and below 100 percent, or nothing would be collected"

// A setup's failure, as one or two sentences for the tutor.
pub data Refused { reason: Text }

data SetupFile {
  liquids: List<LiquidEntry>,
  antoine_units: AntoineUnits,
  stages: Stages,
  watts: Watts,
  returned_percent: ReturnedPercent,
  leave_percent: LeavePercent = 5,
  kilopascals: Kilopascals = 101.325,
}

SetupFile is Json

data LiquidEntry {
  name: WrittenName,
  milliliters: Milliliters,
  grams_per_milliliter: Density,
  grams_per_mole: MolarMass,
  antoine: Antoine,
}

// log10(pressure) = a - b / (temperature + c)
data Antoine { a: F64, b: Positive, c: F64 }

// The constants look alike in both systems, so the file has to say which one it uses.
table AntoineUnits | kilopascals: F64 | reading_at_zero_celsius: F64 {
  mmhg_celsius     | 101.325 / 760.0  | 0.0
  bar_kelvin       | 100.0            | kelvin_at_zero_celsius
}

// Liquid hydrogen has 0.07 grams per milliliter and 2.016 per mole. Mercury has 13.5 per
// milliliter.
type Density = F64 where 0.01 <= it <= 25.0, "must be from 0.01 to 25 grams per milliliter"
type MolarMass = F64 where 2.0 <= it <= 5000.0, "must be from 2 to 5000 grams per mole"

type Milliliters = F64 where 0.001 <= it <= 1_000_000.0, "must be from 0.001 to 1000000 milliliters"

pub fn read(source: [u8]) -> Setup {
  file = json.decode_strict<SetupFile>(source, accepts_non_finite: false) catch e {
    fail Refused { reason: explain(e, source) }
  }

  liquids = file.liquids.map(entry => entry.liquid(file.antoine_units, file.kilopascals))
  check_amounts(liquids)
  check_names(liquids)
  check_curves(liquids)
  check_antoine_units(file)
  Setup {
    liquids,
    stages: file.stages,
    watts: file.watts,
    returned_percent: file.returned_percent,
    leave_percent: file.leave_percent,
    kilopascals: file.kilopascals,
  }
}

fn explain(error: json.Error, source: [u8]) -> Text {
  place = if error.offset is some(offset) {
    "On line {source[..offset].count(byte => byte == '\n') + 1} of the setup"
  } else {
    "In the setup"
  }

  reason = "{error.reason}"
  if error.cause is :not_json { return "{place}, the text isn't valid JSON." }

  // The reason for an unknown field repeats its place, and may end with a suggestion.
  if reason.cut_last_text("isn't allowed here").1 is some(rest) {
    return "{place}, {unknown_field(error, source)} isn't allowed here{if rest.is_empty() { "." } else { rest }}"
  }

  subject = if error.path.is_empty() {
    "the text"
  } else if error.path.starts_with("liquids[") and not error.path.has('.') {
    "each liquid"
  } else {
    "the field {last_name(error.path)}"
  }

  "{place}, {subject} {reason}."
}

// An unknown name may have points of its own, so the end of its path needn't be all of it. The
// whole name stands just before the value, which is where the error's offset is.
fn unknown_field(error: json.Error, source: [u8]) -> Text {
  name = last_name(error.path)
  is_whole = error.offset is some(offset)
    and source[..offset].trim_chars(ascii_set(": \t\r\n")).ends_with("\"{name}\"")
  if is_whole and mistakes.is_plain(name) { "the field {name}" } else { "a field" }
}

fn last_name(path: Str) -> Str { path.cut_last('.').1 else path }

fn LiquidEntry.liquid(self, system: AntoineUnits, kilopascals: F64) -> Liquid {
  Liquid {
    name: names.as_told(@name),
    volume: (@milliliters * F64(units.milliliter)).round().to_int(0, units.max_volume)
      else panic("Milliliters is within the range of Volume"),
    moles_per_milliliter: @grams_per_milliliter / @grams_per_mole,
    curve: Curve {
      a: @antoine.a * 10.0.ln() - (kilopascals / system.kilopascals).ln(),
      b: @antoine.b * 10.0.ln(),
      c: @antoine.c + system.reading_at_zero_celsius,
    },
  }
}

fn check_amounts(liquids: [Liquid]) {
  if liquids.is_empty() {
    fail Refused { reason: "The setup needs at least one liquid." }
  }

  var total: Volume = 0
  for liquid in liquids {
    total = Volume.of(total + liquid.volume) else fail Refused {
      reason: "The liquids come to more than {units.volume(units.max_volume)}.",
    }
  }
}

fn check_names(liquids: [Liquid]) {
  if names.first_repeat(liquids.map(liquid => liquid.name)) is some(name) {
    fail Refused { reason: "Two liquids are named {name}." }
  }
}

const hottest_boiling_point = 9999.0  // This is within the range of `units.Temperature`.

// Every temperature of a run is between the lowest boiling point and the highest, so each curve has
// to make sense from the lowest one up.
fn check_curves(liquids: [Liquid]) {
  for liquid in liquids {
    boiling_point = liquid.curve.boiling_point()
    if not (max(-kelvin_at_zero_celsius, -liquid.curve.c) < boiling_point < hottest_boiling_point) {
      fail Refused {
        reason: "The constants for {liquid.name} give no believable boiling point at this pressure.",
      }
    }
  }

  coolest = liquids.min_by(liquid => liquid.curve.boiling_point()) else panic("there is a liquid")
  for liquid in liquids {
    if coolest.curve.boiling_point() + liquid.curve.c <= 0.0 {
      fail Refused {
        reason: "The constants for {liquid.name} don't reach down to where {coolest.name} boils.",
      }
    }
  }
}

// The constant c gives away the system: it's near 230 for degrees Celsius, and near minus 45 for
// kelvins. With the wrong one, pentane would boil at 1000 degrees.
fn check_antoine_units(file: SetupFile) {
  for entry in file.liquids {
    (is_mistaken, scale) = match file.antoine_units {
      :mmhg_celsius => (entry.antoine.c < 30.0, "kelvins")
      :bar_kelvin => (entry.antoine.c > 100.0, "degrees Celsius")
    }

    if is_mistaken {
      fail Refused {
        reason: "The constants for {names.as_told(entry.name)} seem to be for {scale}, which doesn't match the field antoine_units.",
      }
    }
  }
}
