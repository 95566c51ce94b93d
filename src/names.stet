// A liquid's name is the only outside text in the account, so it has to be as speakable as the
// rest.
import unicode

// A name as the tutor wrote it. These are all the rules on one name, each with the words that
// refuse it, which follow "the field name". The first one that's broken is the one that's told.
pub type WrittenName = Text
  where is_one_line(it), "must be one line of text that isn't blank",
    not as_told(it).chars.any(c => is_symbol(c)),
    "must be in words, with no symbols but the hyphens, commas, apostrophes and brackets of a chemical name. Brackets must be round or square, and a plus or minus sign must stand alone in round ones",
    not as_told(it).chars.any(c => is_invisible(c)),
    "must have no invisible characters, which pasted text can bring",
    not has_stray_point(as_told(it).char_list()), "can have a point only between two digits",
    not has_too_many_marks(as_told(it)),
    "must have at most three marks in a row, counting hyphens, commas, apostrophes and brackets",
    as_told(it).chars.any(c => unicode.is_letter(c)), "must have at least one letter",
    not has_silent_word(as_told(it)), "must have a letter or a digit in every word"

// A name as it's told, which keeps the same rules.
pub type Name = WrittenName where it == as_told(it)

// Chemists need these, as in "2,2,4-trimethylpentane" and "(R)-limonene". A word processor turns
// some of them into the others.
const hyphens = "-\u{2010}\u{2011}\u{2013}"
const marks = hyphens + ",'\u{2019}\u{2032}()[]"
const minus_signs = hyphens + "\u{2212}"
const most_marks_in_a_row = 3  // Any more would be a drawing.

// Leaves one space between words and none at the ends, and spells out a sign in brackets, which
// tells one form of a substance from another.
pub fn as_told(written: Str) -> Text {
  var name = unicode.words(written).join(" ")
  for minus in minus_signs.chars { name = name.replace("({minus})", "(minus)") }
  name.replace("(+)", "(plus)").replace("(±)", "(plus or minus)")
}

// The first name that sounds like an earlier one, as names do that differ only in their capitals.
pub fn first_repeat(names: [Name]) -> Name? {
  var heard = Set<Text>()
  for name in names {
    key = unicode.name_key(name)
    if heard.has(key) { return name }
    heard.add(key)
  }

  none
}

const line_breaks = "\n\r\u{b}\u{c}\u{85}\u{2028}\u{2029}"

fn is_one_line(name: Str) -> Bool {
  not unicode.trim(name).is_empty() and not name.chars.any(c => line_breaks.chars.has(c))
}

// Letters, accents and numbers aren't symbols, in any script.
fn is_symbol(c: Char) -> Bool {
  not (unicode.category(c).label[0] is 'L' | 'M' | 'N'
    or c is ' ' | '.'
    or marks.chars.has(c)
    or is_invisible(c))
}

// Pasted text can bring these along, as it can a soft hyphen.
fn is_invisible(c: Char) -> Bool {
  unicode.is_default_ignorable(c) or unicode.category(c).label == "Cc"
}

// Anywhere but in a number, a point would end the sentence.
fn has_stray_point(chars: [Char]) -> Bool {
  for at, c in chars {
    if c != '.' { continue }
    if not (0 < at < chars.size - 1 and chars[at - 1].is_digit() and chars[at + 1].is_digit()) {
      return true
    }
  }

  false
}

fn has_too_many_marks(name: Str) -> Bool {
  var in_a_row = 0
  for c in name.chars {
    in_a_row = if marks.chars.has(c) { in_a_row + 1 } else { 0 }
    if in_a_row > most_marks_in_a_row { return true }
  }

  false
}

fn has_silent_word(name: Str) -> Bool {
  name.split(' ').any(word => not word.chars.any(c => unicode.is_letter(c) or unicode.is_digit(c)))
}
