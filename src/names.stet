// A liquid's name is the only outside text in the account, so it has to be as speakable as the
// rest.
import unicode

pub type Name = Text where is_speakable(it)

// Chemists need these, as in "2,2,4-trimethylpentane" and "(R)-limonene". A word processor turns
// some of them into the others.
const marks = "-\u{2010}\u{2011}\u{2013},'\u{2019}\u{2032}()[]"
const most_marks_in_a_row = 3  // Any more would be a drawing.

// Leaves one space between words, and none at the ends.
pub fn tidy(written: Str) -> Text { unicode.words(written).join(" ") }

// Whether a name is words of letters and numbers, with single spaces and no symbols.
pub fn is_speakable(name: Str) -> Bool {
  name.chars.any(c => unicode.is_letter(c)) and name.split(' ').all(word => is_word(word))
}

fn is_word(word: Str) -> Bool {
  chars = word.char_list()
  var marks_in_a_row = 0
  for at, c in chars {
    // Anywhere but in a number, a point would end the sentence.
    is_decimal_point =
      c == '.' and 0 < at < chars.size - 1 and chars[at - 1].is_digit() and chars[at + 1].is_digit()
    if is_sounded(c) {
      marks_in_a_row = 0
    } else if is_decimal_point or marks.chars.has(c) {
      marks_in_a_row += 1
      if marks_in_a_row > most_marks_in_a_row { return false }
    } else {
      return false
    }
  }

  chars.any(c => unicode.is_letter(c) or unicode.is_digit(c))
}

// A letter, an accent or a number, in any script.
fn is_sounded(c: Char) -> Bool {
  unicode.category(c).label[0] is 'L' | 'M' | 'N' and not unicode.is_default_ignorable(c)
}
