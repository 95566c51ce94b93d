import ./listener

test "temperatures are spoken to a tenth of a degree" {
  expect degrees(64_549) == "64.5 degrees Celsius"
  expect degrees(99_950) == "100 degrees Celsius"
  expect degrees(1000) == "1 degree Celsius"
  expect degrees(-49) == "0 degrees Celsius"
  expect degrees(-195_800) == "minus 195.8 degrees Celsius"
}

test "rounding never widens a band" (low: Temperature, high: Temperature, tenths: u16) {
  band = Int(tenths) * 100
  if high - low <= band { expect to_tenth(high) - to_tenth(low) <= band }
}

test "any temperature, time or volume is heard as what it rounds to" (
  temperature: Temperature,
  hours: u16,
  milliseconds: u32,
  amount: Volume,
) {
  expect listener.thousandths(degrees(temperature)) == to_tenth(temperature)
  expect listener.thousandths(bare_degrees(temperature)) == to_tenth(temperature)

  time = 1h * Int(hours) + 1ms * Int(milliseconds)
  expect listener.time(duration(time)) == to_second(time)

  words = volume(amount)
  if words.contains("milliliter") {
    expect (listener.thousandths(words) * microliter - amount).abs() <= milliliter / 20
  } else if words == "less than 1 microliter" {
    expect amount < microliter
  } else {
    expect (listener.thousandths(words) * microliter / 1000 - amount).abs() <= microliter / 2
  }
}

test "small volumes are spoken in microliters" {
  expect volume(48_250 * microliter) == "48.3 milliliters"
  expect volume(milliliter - 1) == "1 milliliter"
  expect volume(999 * microliter) == "999 microliters"
  expect volume(microliter) == "1 microliter"
  expect volume(400_000) == "less than 1 microliter"
  expect volume(max_volume) == "1000000 milliliters"
}

test "times leave out the parts that are zero" {
  expect duration(499ms) == "less than 1 second"
  expect duration(59_500ms) == "1 minute"
  expect duration(1h + 1s) == "1 hour 1 second"
  expect duration(26h + 2m + 30s) == "26 hours 2 minutes 30 seconds"
}

test "no share is rounded to nothing or to everything" {
  expect percent(0.0004) == "less than 0.1 percent"
  expect percent(0.5) == "50 percent"
  expect percent(0.9994) == "99.9 percent"
  expect percent(0.9996) == "more than 99.9 percent"
}

test "a number from the setup is repeated with its unit" {
  expect as_given(1.0, "watt") == "1 watt"
  expect as_given(1e-6, "kilopascal") == "0.000001 kilopascals"
}

test "a list ends with and" {
  expect listed(["a"]) == "a"
  expect listed(["a", "b"]) == "a and b"
  expect listed(["a", "b", "c"]) == "a, b and c"
}
