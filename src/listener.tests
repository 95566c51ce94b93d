// Hears sentences as the student does, with none of the code that spoke them.

// The words between two phrases.
pub fn between(line: Str, before: Str, after: Str) -> Text {
  rest = line.cut_text(before).1 else panic("{line} lacks {before}")
  rest.cut_text(after).0
}

// The number that some words begin with, such as "minus 3.5 degrees", in thousandths.
pub fn thousandths(words: Str) -> Int {
  digits = words.trim_prefix("minus ").cut(' ').0.replace(",", "")
  number = digits.to_float() else panic("{words} isn't a number")
  size = (number * 1000.0).round().to_int() else panic("it's finite")
  if words.starts_with("minus ") { -size } else { size }
}

// A length of time, such as "1 hour 30 seconds".
pub fn time(phrase: Str) -> Duration {
  if phrase == "less than 1 second" { return 0s }
  words = phrase.words().list()
  var total = 0s
  for at in 0..words.size by 2 {
    count = thousandths(words[at]) / 1000
    expect words[at + 1].ends_with("s") == (count != 1)
    total += count * match words[at + 1].trim_suffix("s") {
      "hour" => 1h
      "minute" => 1m
      "second" => 1s
      else => panic("{phrase} isn't a time")
    }
  }

  total
}

// The time after a verb, as in "comes at 2 minutes" or "is due at the start".
pub fn time_at(line: Str, verb: Str) -> Duration {
  words = between(line, " {verb} at ", ".").cut_text(", ").0 + ""
  if words == "the start" { 0s } else { time(words) }
}

expect time_at("Flask 1 is due at 2,300 hours, and is changed at 2,301 hours.", "is due") == 2300h

pub data Plateau { start: Duration, length: Duration, lowest: Int, highest: Int }

pub fn plateau(line: Str) -> Plateau? {
  rest = try line.cut_text("A plateau begins. The thermometer stays ").1
  lowest = thousandths(rest.trim_prefix("at ").trim_prefix("between "))
  Plateau {
    start: time_at(line, "comes"),
    length: time(between(rest, " for ", ".")),
    lowest,
    highest: if rest.cut_text(" and ").1 is some(second) { thousandths(second) } else { lowest },
  }
}

// A refusal or a line of help is sentences too. Its only symbols are in the names of options and
// fields, which have to be typed that way, and a short form such as 90s comes with what it's for.
pub fn expect_sentences(line: Str) {
  expect line[0] is 'A'..='Z' and line[line.size - 1] is '.' | '?'
  words = line.split(' ').list()
  for at, written in words {
    word = if written.last_bytes(1) is "." | "," | "?" {
      written[..written.size - 1]
    } else {
      written
    }

    expect not word.is_empty()
    if not word[0].is_digit() {
      expect word.bytes.all(byte => byte.is_letter() or "-_'".has(byte))
    } else if word.to_float() is none {
      expect words[at + 1] == "for"
    } else if written == "1" and words[at - 1] != "line" {
      expect not words[at + 1..].first_items(2)
        .any(next => next.trim_suffix(".") is "places" | "degrees" | "seconds" | "milliliters")
    }
  }
}
