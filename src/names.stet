// A liquid's name is the only outside text in the account, so it has to be as speakable as the
// rest.
import unicode

pub type Name = Text where is_speakable(it)

// Chemists need these, as in "2,2,4-trimethylpentane" and "(R)-limonene". A word processor turns
// some of them into the others.
const hyphens = "-\u{2010}\u{2011}\u{2013}"
const marks = hyphens + ",'\u{2019}\u{2032}()[]"
const minus_signs = hyphens + "\u{2212}"
const most_marks_in_a_row = 3  // Any more would be a drawing.

// Leaves one space between words and none at the ends, and spells out a sign in brackets, which
// tells one form of a substance from another.
pub fn as_told(written: Str) -> Text {
  var name = unicode.words(written).join(" ")
  for minus in minus_signs.chars { name = name.replace("({minus})", "(minus)") }
  name.replace("(+)", "(plus)").replace("(±)", "(plus or minus)")
}

// The rules for a name as it's told. Each is judged by itself, so that a refusal can say which one
// is broken. The module setup has the words for each.
pub type Rule =
  | no_symbols
  | nothing_invisible
  | points_in_numbers
  | few_marks_in_a_row
  | has_letter
  | no_silent_word

pub fn is_speakable(name: Str) -> Bool { Rule.all.all(rule => keeps(name, rule)) }

pub fn keeps(name: Str, rule: Rule) -> Bool {
  match rule {
    :no_symbols => not name.chars.any(c => is_symbol(c))
    :nothing_invisible => not name.chars.any(c => is_invisible(c))
    :points_in_numbers => not has_stray_point(name.char_list())
    :few_marks_in_a_row => not has_too_many_marks(name)
    :has_letter => name.chars.any(c => unicode.is_letter(c))
    :no_silent_word =>
      name.split(' ').all(word => word.chars.any(c => unicode.is_letter(c) or unicode.is_digit(c)))
  }
}

// Letters, accents and numbers aren't symbols, in any script.
fn is_symbol(c: Char) -> Bool {
  not (unicode.category(c).label[0] is 'L' | 'M' | 'N'
    or c is ' ' | '.'
    or marks.chars.has(c)
    or is_invisible(c))
}

// Pasted text can bring these along, as it can a soft hyphen.
fn is_invisible(c: Char) -> Bool {
  unicode.is_default_ignorable(c) or unicode.category(c).label == "Cc"
}

// Anywhere but in a number, a point would end the sentence.
fn has_stray_point(chars: [Char]) -> Bool {
  for at, c in chars {
    if c != '.' { continue }
    if not (0 < at < chars.size - 1 and chars[at - 1].is_digit() and chars[at + 1].is_digit()) {
      return true
    }
  }

  false
}

fn has_too_many_marks(name: Str) -> Bool {
  var in_a_row = 0
  for c in name.chars {
    in_a_row = if marks.chars.has(c) { in_a_row + 1 } else { 0 }
    if in_a_row > most_marks_in_a_row { return true }
  }

  false
}
