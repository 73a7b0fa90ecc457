// Says which punctuation belongs to a number, and so doesn't separate words.
import ./characters { char_at, is_invisible, last_char, skip_invisible }

// Whether the byte at `at` is a comma, a full stop or a colon between two digits from 0 to 9, as in
// "1,000th". Invisible characters are ignored.
pub inline fn is_inside_number(text: [u8], at: Size) -> Bool {
  if text[at] is not ',' | '.' | ':' { return false }
  var start = at
  while is_invisible(last_char(text[..start])) { start -= last_char(text[..start]).utf8_size() }
  last_char(text[..start]) is '0'..='9' and char_at(text, skip_invisible(text, at + 1)) is '0'..='9'
}
