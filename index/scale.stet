// Cuts the word numbers into steps that widen as the words get rarer, so that each step holds a
// like part of a book. The width doubles after every `1 << fineness` steps, up to `max_width`.

const max_width_bits = 16
pub const max_width = 1 << max_width_bits

pub data Scale {
  first_width_bits: Int where 0 <= it <= max_width_bits,
  fineness: Int where 0 <= it <= 8,
}

pub inline fn Scale.step_of(self, word: u32) -> Size {
  width_bits = (u64(word).bit_width() - 1 - @fineness).clamp(@first_width_bits, max_width_bits)
  ((width_bits - @first_width_bits) << @fineness) + (Int(word) >> width_bits)
}

// The first word number of a step.
pub inline fn Scale.start_of(self, step: Size) -> Size {
  doublings = ((step >> @fineness) - 1).clamp(0, max_width_bits - @first_width_bits)
  (step - (doublings << @fineness)) << (@first_width_bits + doublings)
}
