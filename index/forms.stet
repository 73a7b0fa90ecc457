// Cuts a text into forms, 64 bytes at a time.
//
// A form is a run of bytes between two characters that always separate words: ASCII that isn't a
// letter, a digit, an apostrophe or a number's punctuation, and the usual dashes and double quotes.
// So the words of a text are those of its forms, and only spelling.stet has to know what a form
// says. Most are one word, as "Don’t" is, but "42" is none and "a''b" is two.
import masks
import ./numerals

// The most text that's cut up at once. Its scratch space has to fit in the fastest cache.
pub const stretch_size = 2048

// The most forms that a stretch can have, and room for a loop to run past them.
pub const max_forms = stretch_size / 2 + 64

// A form of up to this many bytes fits in a Key.
pub const max_key_size = 15

const low_bits: u64 = 0x0101_0101_0101_0101
const high_bits: u64 = 0x8080_8080_8080_8080

// A form's bytes, lowest first, and then zeros. A longer form's is its first 16 bytes.
pub data Key { low: u64, high: u64 }

// It reads the form's two ends, which may overlap, since that's quicker than copying it.
pub inline fn Key.of(form: [u8]) -> Key {
  size = min(form.size, 16)
  if size > 8 {
    Key { low: form.load_le64(0), high: form.load_le64(size - 8) >> (8 * (16 - size)) }
  } else if size >= 4 {
    Key {
      low: u64(form.load_le32(0)) | (u64(form.load_le32(size - 4)) << (8 * (size - 4))),
      high: 0,
    }
  } else if size > 0 {
    middle = u64(form[size / 2]) << (8 * (size / 2))
    Key { low: u64(form[0]) | middle | (u64(form[size - 1]) << (8 * (size - 1))), high: 0 }
  } else {
    Key { low: 0, high: 0 }
  }
}

pub fn Key.form(self) -> List<u8> { concat([@low.le_bytes(), @high.le_bytes()]).cut(0).0.list() }

// The forms of a stretch of text.
pub type Stretch {
  // The text, with ASCII in lower case and zeros for the separators.
  folded: [u8; stretch_size + 128] = [0; stretch_size + 128],

  // A bit for each byte that starts a form.
  starts: [u64; stretch_size / 64] = [0; stretch_size / 64],

  // The 16 bytes from each of those on.
  windows: [u8; 16 * max_forms] = [0; 16 * max_forms],
  pub readonly count: Int where 0 <= it <= stretch_size / 2 = 0,
}

pub fn Stretch.new() -> Stretch { Stretch {} }

// Finds the forms in the text, and starts to fetch the text that will be read next.
pub inline fn Stretch.read(edit self, text: [u8], next: [u8]) {
  require text.size <= stretch_size

  block_count = text.size.ceil_div(64)
  var overhang = Overhang {}, ended_in_form = u64(0)
  for block in 0..block_count {
    at = 64 * block
    bytes = Lookahead.at(text, at)
    inside = bytes_in_forms(bytes, text, at, edit overhang)
    @fold(at, bytes.first, inside)
    @starts[block] = inside & ~((inside <<% 1) | ended_in_form)
    ended_in_form = inside >> 63
  }

  @folded[text.size] = 0
  @fill_windows(block_count, next)
}

// A block's 64 bytes, and the two that follow each. Those past the text's end are zeros.
type Lookahead { first: [u8; 64] = [0; 64], second: [u8; 64] = [0; 64], third: [u8; 64] = [0; 64] }

inline fn Lookahead.at(text: [u8], at: Size) -> Lookahead {
  if at + 66 <= text.size { Lookahead.of(text[at..at + 66]) } else { Lookahead.of(pad(text[at..])) }
}

inline fn Lookahead.of(bytes: [u8]) -> Lookahead {
  require bytes.size == 66

  var block = Lookahead {}
  for k in 0..64 {
    (block.first[k], block.second[k], block.third[k]) = (bytes[k], bytes[k + 1], bytes[k + 2])
  }

  block
}

fn pad(bytes: [u8]) -> [u8; 66] {
  var padded = [u8(0); 66]
  padded[..bytes.size].copy_from(bytes)
  padded
}

// What one block finds out about the start of the next, with a bit for each byte there.
type Overhang {
  // The last one or two bytes of a wide separator that began before the block's end.
  separator: u64 = 0,

  // A number's punctuation, which is found from the byte before it.
  punctuation: u64 = 0,
}

// Returns a bit for each byte of the block at `at` that's part of a form. It's given the last
// block's overhang, and leaves this one's.
inline fn bytes_in_forms(bytes: Lookahead, text: [u8], at: Size, edit overhang: Overhang) -> u64 {
  wide =
    masks.bitmask_x64(k => starts_wide_separator(bytes.first[k], bytes.second[k], bytes.third[k]))
  var inside = masks.bitmask_x64(k => is_form_byte(bytes.first[k]))
  inside &= ~(wide | (wide <<% 1) | (wide <<% 2) | overhang.separator)

  // Punctuation is the middle byte of its three, so these bits are for the bytes from `at + 1` on.
  var punctuation =
    masks.bitmask_x64(k => may_be_in_number(bytes.first[k], bytes.second[k], bytes.third[k]))
  if punctuation != 0 { punctuation = inside_numbers(text, at + 1, punctuation) }
  inside |= (punctuation <<% 1) | overhang.punctuation

  overhang = Overhang { separator: (wide >> 63) | (wide >> 62), punctuation: punctuation >> 63 }
  inside
}

// Stores a block with its ASCII in lower case, and zeros for the bytes that aren't inside a form.
inline fn Stretch.fold(edit self, at: Size, bytes: [u8; 64], inside: u64) {
  for k in 0..64 {
    lower = if bytes[k] -% 'A' < 26 { bytes[k] | 32 } else { bytes[k] }
    @folded[at + k] = if (inside >> k) & 1 != 0 { lower } else { 0 }
  }
}

// Copies each form's window, and counts the forms. The number in a block can't be predicted, so 16
// are copied whether they exist or not. This loop waits for no memory, so it also fetches `next`.
inline fn Stretch.fill_windows(edit self, block_count: Size, next: [u8]) {
  require block_count <= stretch_size / 64

  var count = 0
  for block in 0..block_count {
    next.prefetch(64 * block)
    starts = @starts[block]
    bytes = @folded[64 * block..64 * block + 80]
    edit windows = @windows[16 * count..16 * count + 512]
    rest = copy_windows(bytes, starts, edit windows[..256])
    if rest != 0 { _ = copy_windows(bytes, rest, edit windows[256..]) }
    count += starts.count_ones()
  }

  @count = count
}

// Copies the windows for the first 16 starts, and returns the other starts. The compiler doesn't
// unroll a loop of copies, so this is written out.
inline fn copy_windows(bytes: [u8], starts: u64, edit windows: [u8]) -> u64 {
  var left = copy_four(bytes, starts, edit windows[..64])
  left = copy_four(bytes, left, edit windows[64..128])
  left = copy_four(bytes, left, edit windows[128..192])
  copy_four(bytes, left, edit windows[192..256])
}

inline fn copy_four(bytes: [u8], starts: u64, edit windows: [u8]) -> u64 {
  var left = copy_one(bytes, starts, edit windows[..16])
  left = copy_one(bytes, left, edit windows[16..32])
  left = copy_one(bytes, left, edit windows[32..48])
  copy_one(bytes, left, edit windows[48..64])
}

inline fn copy_one(bytes: [u8], starts: u64, edit window: [u8]) -> u64 {
  start = masks.first_set_bit(starts)
  window.copy_from(bytes[start..start + 16])
  masks.clear_first_set_bit(starts)
}

// A form's bytes, if it has at most 8. Otherwise it's 8 bytes that no form has: 0xff isn't UTF-8.
pub inline fn Stretch.short_form(self, form: Size) -> u64 {
  spec low_bytes = @windows.load_le64(16 * form)
  claim if 16 * form + 16 <= @windows.size {
    result
      == if has_zero(low_bytes) or @windows[16 * form + 8] == 0 {
        before_first_zero(low_bytes)
      } else {
        u64.max_value()
      }
  }

  low = @windows.load_le64(16 * form)
  high = @windows.load_le64(16 * form + 8)
  zeros = zeros_in(low)
  if (zeros == 0) & (high & 0xff != 0) { u64.max_value() } else { low & through_first_zero(zeros) }
}

pub inline fn Stretch.key(self, form: Size) -> Key {
  spec low_bytes = @windows.load_le64(16 * form)
  spec high_bytes = @windows.load_le64(16 * form + 8)
  claim if 16 * form + 16 <= @windows.size {
    result.low == before_first_zero(low_bytes)
      and result.high == if has_zero(low_bytes) { 0 } else { before_first_zero(high_bytes) }
  }

  low = @windows.load_le64(16 * form)
  high = @windows.load_le64(16 * form + 8)
  zeros = zeros_in(low)
  Key {
    low: low & through_first_zero(zeros),
    high: high & through_first_zero(zeros_in(high)) & (u64(0) -% u64(zeros == 0)),
  }
}

// A form's text, with its ASCII in lower case.
pub simd fn Stretch.form(self, form: Size) -> [u8] {
  window = @windows[16 * form..16 * form + 16]
  zeros = masks.bitmask_x16(k => window[k] == 0)
  if zeros != 0 { return window[..zeros.trailing_zeros()] }

  var block = 0, skip = form
  while skip >= @starts[block].count_ones() {
    skip -= @starts[block].count_ones()
    block += 1
  }

  var starts = @starts[block]
  for _ in 0..skip { starts = masks.clear_first_set_bit(starts) }
  rest = @folded[64 * block + masks.first_set_bit(starts)..]
  rest[..rest.find_or_end(0)]
}

// Returns where the first ASCII separator from `at` on is, or else the text's end. No form spans
// that place, but a break may, so use `breaks.cut_after` to cut a text.
pub fn next_separator(text: [u8], at: Size) -> Size {
  var next = min(at, text.size)
  while next < text.size and (is_form_byte(text[next]) or numerals.is_inside_number(text, next)) {
    next += 1
  }

  next
}

// In these vector tests, `byte -% low < n` is one comparison for the n bytes from `low` on, and
// `byte | 32` puts a letter in lower case.
inline fn is_form_byte(byte: u8) -> Bool {
  claim result == (byte is 'a'..='z' | 'A'..='Z' | '0'..='9' | '\'' | '`' | 128..=255)

  ((byte | 32) -% 'a' < 26) | (byte -% '0' < 10) | (byte == '\'') | (byte == '`') | (byte >= 128)
}

// The wide separators are U+2010 to U+2027: dashes, quotes, dots and the like, of three bytes each.
// U+2018 and U+2019 are left out, as they're apostrophes. `third | 1` tests for both at once.
inline fn starts_wide_separator(first: u8, second: u8, third: u8) -> Bool {
  claim result == (first == 0xe2 and second == 0x80 and third is 0x90..=0x97 | 0x9a..=0xa7)

  (first == 0xe2) & (second == 0x80) & (third -% 0x90 < 0x18) & (third | 1 != 0x99)
}

// A byte beyond ASCII could be part of an invisible character, with a digit past it. A comma (0x2c)
// and a full stop (0x2e) differ only in the bit that's worth 2, so `byte | 2` finds both at once.
inline fn may_be_in_number(before: u8, byte: u8, after: u8) -> Bool {
  claim result
    == (byte is ',' | '.' | ':'
      and before is '0'..='9' | 128..=255
      and after is '0'..='9' | 128..=255)

  ((byte | 2 == '.') | (byte == ':'))
    & ((before -% '0' < 10) | (before >= 128))
    & ((after -% '0' < 10) | (after >= 128))
}

// Given a bit for some of the 64 bytes from `at` on, keeps those that are a number's punctuation.
fn inside_numbers(text: [u8], at: Size, likely: u64) -> u64 {
  var left = likely, found = u64(0)
  while left != 0 {
    k = masks.first_set_bit(left)
    if numerals.is_inside_number(text, at + k) { found |= u64(1) << k }
    left = masks.clear_first_set_bit(left)
  }

  found
}

// Its lowest set bit is the top bit of the first zero byte, if there is one.
inline fn zeros_in(bytes: u64) -> u64 {
  claim (result != 0) == has_zero(bytes)
  claim bytes & through_first_zero(result) == before_first_zero(bytes) by bits

  (bytes -% low_bits) & ~bytes & high_bits
}

inline fn through_first_zero(zeros: u64) -> u64 { zeros ^ (zeros -% 1) }

spec fn has_zero(bytes: u64) -> Bool {
  any k in 0..8 { (bytes >> (8 * k)) & 0xff == 0 }
}

// Clears the bytes after the first zero, which belong to the next form.
spec fn before_first_zero(bytes: u64) -> u64 {
  if bytes & 0xff == 0 { return 0 }
  if (bytes >> 8) & 0xff == 0 { return bytes & 0xff }
  if (bytes >> 16) & 0xff == 0 { return bytes & 0xffff }
  if (bytes >> 24) & 0xff == 0 { return bytes & 0xff_ffff }
  if (bytes >> 32) & 0xff == 0 { return bytes & 0xffff_ffff }
  if (bytes >> 40) & 0xff == 0 { return bytes & 0xff_ffff_ffff }
  if (bytes >> 48) & 0xff == 0 { return bytes & 0xffff_ffff_ffff }
  bytes
}
