import ./listener
import ./samples

fn read_changed(from: Str, to: Str) -> Setup {
  expect samples.benzene_toluene_file.contains(from)
  read(samples.benzene_toluene_file.replace(from, to))
}

fn refusal(from: Str, to: Str) -> Text {
  _ = read_changed(from, to) catch e { return e.reason }
  "accepted"
}

test "both systems of units give the measured boiling points" {
  liquids = samples.benzene_toluene().liquids + samples.three_alkanes().liquids
  for at, measured in [80.1, 110.6, 36.1, 68.7, 125.6] {
    expect liquids[at].curve.boiling_point().is_near(measured, 0.1)
  }
}

test "amounts are read, and what's left out takes its default" {
  setup = samples.benzene_toluene()
  expect setup.liquids[0].volume == 40 * units.milliliter
  expect setup.liquids[0].moles_per_milliliter.is_near(0.011215, 1e-6)
  expect (setup.stages, setup.leave_percent, setup.kilopascals) == (8, 5, 101.325)
}

test "a vacuum lowers the boiling point" {
  setup = read_changed(`"stages"`, `"kilopascals": 13.33, "stages"`)
  expect setup.liquids[0].curve.boiling_point().is_near(26.1, 0.1)
}

test "a mistake in a field is refused with its line" {
  expect refusal(`"stages": 8`, `"stages": -1`)
    == "On line 2 of the setup, the field stages can't be negative."
  expect refusal(`"watts": 50`, `"watts": 0`)
    == "On line 3 of the setup, the field watts must be above 0."
  expect refusal(`: 80,`, `: 100,`).ends_with("below 100 percent, or nothing would be collected.")
  expect refusal(`"watts": 50,`, "") == "On line 1 of the setup, the field watts is needed."
  expect refusal(`"watts"`, `"wats"`)
    == "On line 3 of the setup, the field wats isn't allowed here. Did you mean watts?"
  expect refusal(`"watts"`, `"color": 1, "watts"`)
    == "On line 3 of the setup, the field color isn't allowed here."
  expect refusal(`"mmhg_celsius"`, `"torr"`)
    == "On line 5 of the setup, the field antoine_units must be mmhg_celsius or bar_kelvin."
  expect refusal(`"watts": 50,`, `"watts": 50`)
    == "On line 4 of the setup, the text isn't valid JSON."
  expect refusal(`"milliliters": 60`, `"milliliters": 0`)
    == "On line 13 of the setup, the field milliliters must be from 0.001 to 1000000 milliliters."
  expect refusal(`"toluene"`, each(`" "`, `"two\nlines"`))
    == "On line 13 of the setup, the field name must be one line of text that isn't blank."
}

test "every number of the still is read as it's given" {
  setup = read_changed(`"stages": 8`, `"stages": 1000, "leave_percent": 99, "kilopascals": 84.5`)
  expect (setup.stages, setup.leave_percent, setup.kilopascals) == (1000, 99, 84.5)
  expect (setup.watts, setup.returned_percent) == (50.0, 80.0)
}

test "what can't be so in any units is refused" {
  expect refusal(`"stages"`, `"leave_percent": ` + each("0", "100") + `, "stages"`)
    == "On line 2 of the setup, the field leave_percent must be a whole number from 1 to 99 percent."
  expect refusal(`: 80,`, `: -1,`).contains("returned_percent must be at least 0")
  expect refusal("1344.8", each("0", "-1344.8"))
    == "On line 15 of the setup, the field b must be above 0."

  // This one would boil below absolute zero.
  expect refusal("219.482", "610")
    == "The constants for toluene give no believable boiling point at this pressure."
  expect read("[]") fails Refused { reason: "On line 1 of the setup, the text must be an object." }
}

test "a refusal doesn't repeat symbols from the file" {
  expect refusal(`"watts"`, each(`"color  | (x)"`, `""`) + `: 1, "watts"`)
    == "On line 3 of the setup, a field isn't allowed here."
  expect refusal(`"liquids": [`, `"liquids": [3,`)
    == "On line 6 of the setup, each liquid must be an object."
}

test "the end of an unknown field's name isn't passed off as the field" {
  expect refusal(`"milliliters": 60`, `"milliliters": 60, "antoine.a": 6.9`)
    == "On line 13 of the setup, a field isn't allowed here. Did you mean antoine?"
}

const fields = [
  "stages", "watts", "returned_percent", "antoine_units", "liquids", "name", "milliliters",
  "grams_per_milliliter", "grams_per_mole", "antoine", "a", "b", "c",
]

const odd_values = [
  "null",
  "true",
  "-1",
  "0",
  "1.5",
  "1e30",
  "1e999",
  "99999999999999999999",
  `""`,
  `"a  |"`,
  `"\ud800"`,
  "[]",
  "[[]]",
  "[null]",
  `{}`,
  `{"a |": 1, "a |": 2}`,
  `{"a.b": 1}`,
  "nan",
]

test "any field with any odd value is refused in sentences, or accepted" {
  field = each(fields)
  source = samples.benzene_toluene_file.utf8_lossy()
  (before, some(rest)) = source.cut_text("\"{field}\": ") else panic("the example has it")
  value_size = match field {
    "liquids" => (rest.find_last(']') else panic("it ends")) + 1
    "antoine" => rest.find_or_end('}') + 1
    else => rest.find_in(ascii_set(", ")) else panic("it ends")
  }

  _ = read("{before}\"{field}\": {each(odd_values)}{rest[value_size..]}") catch e {
    listener.expect_sentences(e.reason)
  }
}

test "any odd name of a field is refused in sentences" (name: Text) {
  place = each(`"watts"`, `"milliliters"`, `"b"`)
  twice = "{json.encode(name)}: 1, ".repeat(2)
  listener.expect_sentences(refusal(place, twice + place))
}

test "a refusal names an unknown field just as it was typed, or not at all" (before: Text) {
  name = before + each("", ".", "[0].", "\"", " ") + each("color", "watts", "antoine.b")
  if fields.has(name) { return }
  place = each(`"watts"`, `"milliliters"`, `"b"`)
  said = refusal(place, "{json.encode(name)}{each(":", " :\n ")} 1, {place}")
  subject = listener.between(said, " of the setup, ", " isn't allowed here.")

  // The JSON library shortens a name of over 100 bytes, so that can't be repeated.
  is_repeatable = mistakes.is_plain(name) and name.size <= 100
  expect subject == if is_repeatable { "the field {name}" } else { "a field" }
}

test "a name with symbols is refused, and extra spaces are dropped" {
  expect refusal(`"toluene"`, `"C6H6   |  (99%)"`)
    == "On line 13 of the setup, the field name must be in words, with no symbols but the hyphens, commas, apostrophes and brackets of a chemical name. Brackets must be round or square, and a plus or minus sign must stand alone in round ones."
  expect read_changed(`"toluene"`, `" methyl    benzene "`).liquids[1].name == "methyl benzene"

  twins = samples.benzene_toluene_file.replace("benzene", "a b").replace("toluene", "a  b")
  expect read(twins) fails Refused { reason: "Two liquids are named a b." }
}

test "a name that was pasted with a no-break space or hyphen is accepted" {
  expect read_changed("toluene", "methyl\u{a0}benzene").liquids[1].name == "methyl benzene"
  expect read_changed("toluene", "p\u{2011}xylene").liquids[1].name == "p\u{2011}xylene"
}

test "a sign is told in words, and then the rules apply to those" {
  minus = each("-", "\u{2010}", "\u{2011}", "\u{2013}", "\u{2212}")
  expect read_changed("toluene", "(S)-({minus})-limonene").liquids[1].name == "(S)-(minus)-limonene"

  forms = samples.benzene_toluene_file.replace("benzene", "({minus})-menthol")
  expect read(forms.replace("toluene", "(+)-menthol")) succeeds
  expect read(forms.replace("toluene", each("(-)-menthol", "(minus)-menthol"))) fails Refused {
    reason: "Two liquids are named (minus)-menthol.",
  }

  expect read(forms.replace("220.79", "20")) fails Refused {
    reason: "The constants for (minus)-menthol seem to be for kelvins, which doesn't match the field antoine_units.",
  }
}

test "whatever character is in a name, it's accepted or the reason that's given is true" {
  for code in u32(0)..=0x3000 {
    c = Char.of(code) else panic("it's below the surrogates")
    said = refusal(`"toluene"`, json.encode("a{c}b"))
    is_line_break = code is 10..=13 | 0x85 | 0x2028 | 0x2029
    expect said.ends_with(" must be one line of text that isn't blank.") == is_line_break

    is_hyphen = code is 0x2d | 0x2010 | 0x2011
    if is_hyphen or (c.is_space() and not is_line_break) { expect said == "accepted" }
  }
}

// A name's shape, as it's told, has "a" for letters, "1" for a digit, "n" for another kind of
// number, "-" for a mark, "$" for any other symbol and "_" for what can't be seen.
table Piece   | written: Str | told: Str         | shape: Str {
  letter      | "x"          | "x"               | "a"
  greek       | "α"          | "α"               | "a"
  digit       | "2"          | "2"               | "1"
  half        | "½"          | "½"               | "n"
  space       | " "          | " "               | " "
  point       | "."          | "."               | "."
  decimal     | "2.2"        | "2.2"             | "1.1"
  hyphen      | "-"          | "-"               | "-"
  three_marks | "',("        | "',("             | "---"
  bracket     | "]"          | "]"               | "-"
  plus        | "(+)"        | "(plus)"          | "-a-"
  minus       | "(-)"        | "(minus)"         | "-a-"
  true_minus  | "(\u{2212})" | "(minus)"         | "-a-"
  both        | "(±)"        | "(plus or minus)" | "-a a a-"
  bare_plus   | "+"          | "+"               | "$"
  bare_minus  | "\u{2212}"   | "\u{2212}"        | "$"
  curly       | "}"          | "}"               | "$"
  soft_hyphen | "\u{ad}"     | "\u{ad}"          | "_"
}

type Pieces = List<Piece> where it.size <= 6

// For each rule in the README that a name of this shape breaks, the words that say so.
fn broken_rules(shape: Str) -> List<Text> {
  var broken = List<Text>()
  if shape.is_blank() { broken.push("isn't blank") }
  if shape.has('$') { broken.push("no symbols but") }
  if shape.has('_') { broken.push("invisible") }
  if shape.count(".") > shape.replace("1", "11").count("1.1") { broken.push("point only between") }
  if shape.contains("----") { broken.push("three marks in a row") }
  if not shape.has('a') { broken.push("at least one letter") }
  if shape.words().any(word => not word.has('a') and not word.has('1')) {
    broken.push("in every word")
  }

  broken
}

fn expect_judged_by_the_rules(pieces: [Piece]) {
  name = json.encode(pieces.map(piece => piece.written).join(""))
  broken = broken_rules(pieces.map(piece => piece.shape).join(""))
  if broken.is_empty() {
    expect read_changed(`"toluene"`, name).liquids[1].name
      == pieces.map(piece => piece.told).join("").words().list().join(" ")
  } else {
    said = refusal(`"toluene"`, name)
    listener.expect_sentences(said)
    expect broken.any(rule => said.contains(rule))
  }
}

test "a name is refused only for a rule that it breaks, and I'm told which" (pieces: Pieces) {
  expect_judged_by_the_rules(pieces)
}

test "every name of three pieces is judged by the rules" {
  for first in Piece.all {
    for second in Piece.all {
      for third in Piece.all { expect_judged_by_the_rules([first, second, third]) }
    }
  }
}

test "liquids that can't be distilled together are refused" {
  expect refusal(`"toluene"`, `"Benzene "`) == "Two liquids are named Benzene."
  expect refusal(`"milliliters": 60`, `"milliliters": 1000000`)
    == "The liquids come to more than 1000000 milliliters."
  expect refusal("6.95464", each("2.0", "2.881", "1e308"))
    == "The constants for toluene give no believable boiling point at this pressure."
  expect refusal("219.482", "-90")
    == "The constants for toluene don't reach down to where benzene boils."
}

test "a number in other units, or beyond any laboratory, is refused" {
  expect refusal("0.867", each("867", "0.000867", "25.1"))
    == "On line 14 of the setup, the field grams_per_milliliter must be from 0.01 to 25 grams per milliliter."
  expect refusal("92.14", each("0.09214", "92140", "1e-320"))
    == "On line 14 of the setup, the field grams_per_mole must be from 2 to 5000 grams per mole."
  expect refusal(`"stages"`, `"kilopascals": ` + each("101325", "1e-300") + `, "stages"`)
    == "On line 2 of the setup, the field kilopascals must be from 0.000001 to 25000 kilopascals."
  expect refusal(`"watts": 50`, `"watts": 1e300`)
    == "On line 3 of the setup, the field watts can't be more than 1000000 watts."
  expect refusal(`"stages": 8`, `"stages": 1000000000`)
    == "On line 2 of the setup, the field stages can't be more than 1000."
}

// Each of these has a number that's near an end of its range.
table Chemical | density: F64 | mass: F64 | a: F64  | b: F64   | c: F64  | boils_at: F64 {
  hydrogen     | 0.071        | 2.016     | 3.54314 | 99.395   | 7.726   | -252.8
  water        | 0.998        | 18.015    | 4.6543  | 1435.264 | -64.848 | 100.4
  mercury      | 13.53        | 200.59    | 4.85767 | 3007.129 | -10.001 | 356.7
  decane       | 0.73         | 142.28    | 6.94365 | 1495.17  | 193.86  | 174.1
  hexadecane   | 0.773        | 226.44    | 7.02867 | 1830.51  | 154.45  | 286.8
}

fn Chemical.file(self, system: AntoineUnits) -> Text {
  """
    \{"stages": 1000, "watts": 1000000, "returned_percent": 0, "antoine_units": "{system.name}",
    "liquids": [\{"name": "{@name}", "milliliters": 1, "grams_per_milliliter": {@density},
      "grams_per_mole": {@mass}, "antoine": \{"a": {@a}, "b": {@b}, "c": {@c}}}]}
    """
}

test "real liquids are accepted in their own system of units, and refused in the other" {
  chemical = each(Chemical.all)
  system = each(AntoineUnits.all)
  if (system is :mmhg_celsius) == (chemical is :decane | :hexadecane) {
    expect read(chemical.file(system)).liquids[0].curve
      .boiling_point()
      .is_near(chemical.boils_at, 0.2)
  } else {
    expect read(chemical.file(system)) fails Refused { .. }
  }
}

test "constants for the other system of units are refused with that reason" {
  expect read(samples.three_alkanes_file.replace("bar_kelvin", "mmhg_celsius")) fails Refused {
    reason: "The constants for pentane seem to be for kelvins, which doesn't match the field antoine_units.",
  }

  expect read(Chemical.decane.file(:bar_kelvin)) fails Refused {
    reason: "The constants for decane seem to be for degrees Celsius, which doesn't match the field antoine_units.",
  }
}

test "a setup needs a liquid" {
  source = `{"stages":0,"watts":1,"returned_percent":0,"antoine_units":"bar_kelvin","liquids":[]}`
  expect read(source) fails Refused { reason: "The setup needs at least one liquid." }
}
