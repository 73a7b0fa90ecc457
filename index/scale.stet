// Cuts the word numbers into bands that widen as the words get rarer, so that each band holds a
// like part of a book. They start at 0, 64, 128, 192, 256, 384, 512, 768 and so on.

const first_width_bits = 6
const max_width_bits = 16
pub const max_width = 1 << max_width_bits

pub inline fn band_of(word: u32) -> Size {
  width_bits = (u64(word).bit_width() - 2).clamp(first_width_bits, max_width_bits)
  2 * (width_bits - first_width_bits) + (Int(word) >> width_bits)
}

// The first word number of a band.
pub inline fn start_of(band: Size) -> Size {
  doublings = (band / 2 - 1).clamp(0, max_width_bits - first_width_bits)
  (band - 2 * doublings) << (first_width_bits + doublings)
}
