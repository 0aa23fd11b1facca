// Text that one member writes for the others to read. Only requests are held to this, so that it
// can't keep a stored row from loading.
import json { Json }
import unicode
import ./state { Justification }

// A Justification as a request has to give it.
pub type NewJustification = Justification
  where is_legible(it), "must have a letter or a digit, and no control codes"

// The body of a request to void a sample or to retire a station.
pub data JustificationForm is Json { reason: NewJustification }

pub fn is_legible(text: Str) -> Bool {
  chars = text.char_list()
  chars.any(c => is_letter_or_digit(c)) and not chars.any(c => is_control_code(c))
}

// A few letters are fillers, which show as nothing.
fn is_letter_or_digit(c: Char) -> Bool {
  (unicode.is_letter(c) or unicode.is_digit(c)) and not unicode.is_default_ignorable(c)
}

fn is_control_code(c: Char) -> Bool {
  unicode.category(c) == :control and c is not '\t' | '\n' | '\r'
}
