// Finds the words that are broken at the ends of lines or pages.
//
// `read_break` is the rule. The fast reader joins broken words before it cuts a text up, and uses
// vector code to find the few hyphens that the rule need look at. No text that's passed here may
// begin inside a form or a break.
import masks
import ./characters { char_at, is_invisible, kind_of, last_char, skip_invisible }
import ./forms

const form_feed = '\u{c}'
const paragraph_separator = '\u{2029}'

// A block, and room to see past a hyphen at its end.
const window_size = 64 + 3

// A break is a hyphen and a gap between two letters. The gap has one line ending, or else a form
// feed and any number of them. Invisible characters are ignored, including a soft hyphen that isn't
// the break's own.
//
// Reads on from a hyphen for as long as the text could be a break. Returns where it stopped, and
// whether it was one. No other break starts before there, so no text needs reading twice.
inline fn read_break(text: [u8], hyphen: Size) -> (Size, Bool) {
  var at = skip_invisible(text, hyphen)
  if is_hyphen(char_at(text, at)) {
    at = skip_invisible(text, at + char_at(text, at).utf8_size())
  }

  if not is_gap(char_at(text, at)) or not ends_in_letter(text[..hyphen]) { return (at, false) }

  var line_endings = 0, has_form_feed = false, previous = ' '
  while is_gap(char_at(text, at)) {
    c = char_at(text, at)
    if is_line_ending(c) and not (previous == '\r' and c == '\n') { line_endings += 1 }
    has_form_feed = has_form_feed or c == form_feed
    previous = c
    at = skip_invisible(text, at + c.utf8_size())
  }

  (at, (line_endings == 1 or has_form_feed) and kind_of(char_at(text, at)) is :letter)
}

// The letter may have accents.
inline fn ends_in_letter(text: [u8]) -> Bool {
  var end = text.size
  loop {
    c = last_char(text[..end])
    kind = kind_of(c)
    if kind is not :accent | :invisible { return kind is :letter }
    end -= c.utf8_size()
  }
}

inline fn is_hyphen(c: Char) -> Bool { c is '-' | '\u{2010}' | '\u{ad}' }

// A space of any kind, a tab, a line ending or a form feed.
inline fn is_gap(c: Char) -> Bool { c.is_space() and c != paragraph_separator }

inline fn is_line_ending(c: Char) -> Bool { c is '\n' | '\r' | '\u{b}' | '\u{85}' | '\u{2028}' }

// Finds the breaks for a reader that goes through a text in order. It remembers how far it has
// looked, so that a long row of hyphens is only read once.
pub type BreakFinder { read_to: Size = 0 }

pub inline fn BreakFinder.new() -> BreakFinder { BreakFinder {} }

// If the character c, which is at `at`, starts a break, returns where that ends.
pub inline fn BreakFinder.end_of_break(edit self, text: [u8], c: Char, at: Size) -> Size? {
  if not is_hyphen(c) or at < @read_to { return none }
  (end, is_break) = read_break(text, at)
  @read_to = end
  if is_break { end } else { none }
}

// Returns the first place from `at` on where the text can be cut without splitting a form or a
// break.
pub fn cut_after(text: [u8], at: Size) -> Size {
  var cut = forms.next_separator(text, at)
  while cut < text.size and end_of_break_around(text, cut) is some(end) {
    cut = forms.next_separator(text, end)
  }

  cut
}

// If the ASCII character at `at` is part of a break, returns where that ends.
fn end_of_break_around(text: [u8], at: Size) -> Size? {
  var start = at + 1, hyphen: Size? = none
  loop {
    c = last_char(text[..start])
    if not (is_gap(c) or is_hyphen(c) or is_invisible(c)) { break }
    start -= c.utf8_size()
    if is_hyphen(c) { hyphen = start }
  }

  (end, is_break) = read_break(text, try hyphen)
  if is_break { end } else { none }
}

// Returns what `cut_after` would for `size`. If there are breaks before that cut, `joined` gets the
// text up to it without them. Otherwise it's left empty.
pub simd fn join_up_to(text: [u8], size: Size, edit joined: List<u8>) -> Size {
  joined.clear()
  var cut = forms.next_separator(text, size), copied: Size = 0, at: Size = 0
  while at <= cut {
    hyphens = likely_hyphens(text, at)
    if hyphens == 0 {
      at += 64
      continue
    }

    hyphen = at + masks.first_set_bit(hyphens)
    if hyphen > cut { break }
    (end, is_break) = read_break(text, hyphen)
    if is_break {
      joined.extend(text[copied..hyphen])
      copied = end
      if end > cut { cut = forms.next_separator(text, end) }
    }

    at = end
  }

  if copied > 0 { joined.extend(text[copied..cut]) }
  cut
}

// A bit for each of the 64 bytes from `at` on that starts a hyphen which may be at a line's end.
inline fn likely_hyphens(text: [u8], at: Size) -> u64 {
  if at + window_size <= text.size { return likely_hyphens_in(text[at..at + window_size]) }
  var padded = [u8(0); window_size]
  padded[..text.size - at].copy_from(text[at..])
  likely_hyphens_in(padded)
}

// Few blocks have the last byte of a soft hyphen or of U+2010, so the rest skip the longer test.
inline fn likely_hyphens_in(window: [u8]) -> u64 {
  require window.size == window_size

  plain = masks.bitmask_x64(k => (window[k] == '-') & is_space_or_beyond_ascii(window[k + 1]))
  if masks.bitmask_x64(k => (window[k + 1] == 0xad) | (window[k + 2] == 0x90)) == 0 { return plain }
  plain | masks.bitmask_x64(k => {
    starts_other_hyphen(window[k], window[k + 1], window[k + 2], window[k + 3])
  })
}

// As a signed number, a byte beyond ASCII is negative, so one comparison finds both kinds.
inline fn is_space_or_beyond_ascii(byte: u8) -> Bool {
  claim result == (byte <= ' ' or byte >= 128)

  i8.wrap(byte) <= 32
}

// A soft hyphen is 0xc2 0xad, and U+2010 is 0xe2 0x80 0x90.
inline fn starts_other_hyphen(first: u8, second: u8, third: u8, fourth: u8) -> Bool {
  ((first == 0xc2) & (second == 0xad) & may_start_blank(third))
    | ((first == 0xe2) & (second == 0x80) & (third == 0x90) & may_start_blank(fourth))
}

// The first byte of white space, or of a character that's ignored. Some books have a soft hyphen
// after every syllable, so this has to rule out most letters. It may let others through, since
// `read_break` decides.
//
//   up to ' '     ASCII's spaces and line endings
//   0xc2          U+0085, the no-break space and the soft hyphen
//   0xcd          U+034F, the grapheme joiner
//   0xd6, 0xd7    Hebrew's marks
//   0xd8, 0xd9    U+061C, which sets the direction, and Arabic's marks and stretching stroke
//   from 0xe1 on  all the rest, which are from U+115F on
inline fn may_start_blank(byte: u8) -> Bool {
  (byte <= ' ') | (byte == 0xc2) | (byte == 0xcd) | (byte -% 0xd6 < 4) | (byte >= 0xe1)
}
