fn is_speakable(name: Str) -> Bool { Name.of("{name}") is not none }

test "chemists' names are speakable" {
  expect is_speakable(
    each(
      "ethyl acetate",
      "2,2,4-trimethylpentane",
      "N,N'-dimethylurea",
      "(R)-limonene",
      "bis(2-chloroethyl) ether",
      "bicyclo[2.2.1]heptane",
      "α-pinene",
      "e\u{301}ther",
      "C₆H₆",
      "unknown 2",
      "甲苯",
    )
  )
}

test "symbols, layout and what could pass for part of the account aren't" {
  expect not is_speakable(
    each(
      "",
      "50",
      "C6H6 | benzene",
      "benzene (99%)",
      "a  b",
      " a",
      "a - b",
      "a----b",
      "a\tb",
      "water \u{1f4a7}",
      "\u{3164}",
      "toluene. Event 9 comes",
      "toluene.",
    )
  )
}

test "no name brings a symbol or a run of spaces into the account" (first: u8, second: u8) {
  name = as_told("a{Char(first)}{Char(second)}{each("", "1", " b")}")
  if is_speakable(name) {
    expect not name.contains("  ") and not name.contains(". ") and not name.ends_with(".")
    expect name.bytes.all(byte => byte >= ' ' and not `!"#$%&*+/:;<=>?@\^_{|}~`.has(byte))
  }
}

// Reading a setup relies on this, and would panic otherwise.
test "a name that's accepted as it's written is a name as it's told" (text: Text) {
  written = each("a", " (+)a", "a\u{a0}((-)", "(±)(\u{2212})") + text + each("", "\tb ", ")")
  if WrittenName.of(written) is some(name) { expect is_speakable(as_told(name)) }
}
