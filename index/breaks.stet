// Joins the words that are broken at the ends of lines or pages, before the fast reader cuts a text
// up.
//
// Vector code finds the few hyphens that could start a break, and spelling.stet says which do. No
// text that's passed here may begin inside a form or a break.
import masks
import ./forms
import ./spelling

// A block, and room to see past a hyphen at its end.
const window_size = 64 + 3

// Returns the first place from `at` on where the text can be cut without splitting a form or a
// break.
pub fn cut_after(text: [u8], at: Size) -> Size {
  var cut = forms.cut_after(text, at)
  while cut < text.size and spelling.end_of_break_around(text, cut) is some(end) {
    cut = forms.cut_after(text, end)
  }

  cut
}

// Returns the same cut. If there are breaks before it, `joined` gets the text up to the cut without
// them. Otherwise it's left empty.
pub simd fn join_up_to(text: [u8], size: Size, edit joined: List<u8>) -> Size {
  joined.clear()
  var cut = forms.cut_after(text, size), copied: Size = 0, at: Size = 0
  while at <= cut {
    hyphens = likely_hyphens(text, at)
    if hyphens == 0 {
      at += 64
      continue
    }

    hyphen = at + masks.first_set_bit(hyphens)
    if hyphen > cut { break }
    (end, is_break) = spelling.read_break(text, hyphen)
    if is_break {
      joined.extend(text[copied..hyphen])
      copied = end
      if end > cut { cut = forms.cut_after(text, end) }
    }

    at = end
  }

  if copied > 0 { joined.extend(text[copied..cut]) }
  cut
}

// A bit for each of the 64 bytes from `at` on that starts a hyphen which may be at a line's end.
inline fn likely_hyphens(text: [u8], at: Size) -> u64 {
  if at + window_size <= text.size { return likely_hyphens_in(text[at..at + window_size]) }
  var padded = [u8(0); window_size]
  padded[..text.size - at].copy_from(text[at..])
  likely_hyphens_in(padded)
}

// Few blocks have the last byte of a soft hyphen or of U+2010, so the rest skip the longer test.
inline fn likely_hyphens_in(window: [u8]) -> u64 {
  require window.size == window_size

  plain = masks.bitmask_x64(k => (window[k] == '-') & is_space_or_beyond_ascii(window[k + 1]))
  if masks.bitmask_x64(k => (window[k + 1] == 0xad) | (window[k + 2] == 0x90)) == 0 { return plain }
  plain | masks.bitmask_x64(k => {
    starts_other_hyphen(window[k], window[k + 1], window[k + 2], window[k + 3])
  })
}

inline fn is_space_or_beyond_ascii(byte: u8) -> Bool {
  claim result == (byte <= ' ' or byte >= 128)

  i8.wrap(byte) <= 32
}

inline fn starts_other_hyphen(first: u8, second: u8, third: u8, fourth: u8) -> Bool {
  ((first == 0xc2) & (second == 0xad) & may_start_blank(third))
    | ((first == 0xe2) & (second == 0x80) & (third == 0x90) & may_start_blank(fourth))
}

// The first byte of white space, or of a character that's ignored. Some books have a soft hyphen
// after every syllable, so this has to rule out most letters.
inline fn may_start_blank(byte: u8) -> Bool {
  (byte <= ' ') | (byte == 0xc2) | (byte == 0xcd) | (byte -% 0xd6 < 4) | (byte >= 0xe1)
}
