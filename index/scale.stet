// Cuts the word numbers into bands that widen as the words get rarer, so that each band holds a
// like part of a book. They start at 0, 64, 128, 192, 256, 384, 512, 768 and so on.

const first_width_bits = 6
const max_width_bits = 16
pub const max_width = 1 << max_width_bits

pub inline fn band_of(word: u32) -> Size {
  claim first_word_of(result) <= word < first_word_of(result + 1)

  width_bits = (u64(word).bit_width() - 2).clamp(first_width_bits, max_width_bits)
  2 * (width_bits - first_width_bits) + (Int(word) >> width_bits)
}

// The first word number of a band.
pub inline fn start_of(band: Size) -> Size {
  claim result == first_word_of(band)

  doublings = (band / 2 - 1).clamp(0, max_width_bits - first_width_bits)
  (band - 2 * doublings) << (first_width_bits + doublings)
}

// The same, for claims.
pub spec fn first_word_of(band: Int) -> Int {
  opaque

  if band <= 4 { return 64 * band }
  if band >= 24 { return (band - 20) * max_width }
  (2 + band % 2) << (band / 2 + 5)
}

pub proof fn bands_rise(band: Int, later: Int) {
  require 0 <= band <= later
  decreases later - band
  claim first_word_of(band) <= first_word_of(later)

  if band < later { bands_rise(band + 1, later) }
}

pub proof fn band_has_quarters(band: Int) {
  require band >= 0

  spec width = first_word_of(band + 1) - first_word_of(band)
  claim 0 < width <= max_width and width % 4 == 0
}
