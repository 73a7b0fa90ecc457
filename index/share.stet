// An exact fraction of a book's running words, so that no book gets under a limit by rounding.

pub type Share { pub readonly parts: u32, pub readonly whole: u32 } where parts <= whole, whole > 0

// `Share.new(1, 200)` is one word in 200.
pub fn Share.new(parts: u32, whole: u32) -> Share {
  require parts <= whole, whole > 0
  claim result.parts == parts and result.whole == whole

  Share { parts, whole }
}

pub fn Share.percent(percent: u32) -> Share {
  require percent <= 100
  claim result.parts == percent and result.whole == 100

  Share { parts: percent, whole: 100 }
}

// Returns the most unfamiliar uses that a book of this length may have. A book that's exactly at
// the share is within it.
pub fn Share.allowance(self, running_words: u32) -> u32 {
  claim result * @whole <= @parts * running_words < (result + 1) * @whole

  u32(u64(@parts) * u64(running_words) / u64(@whole))
}

pub inline fn Share.allows(self, unfamiliar_uses: u32, running_words: u32) -> Bool {
  u64(unfamiliar_uses) * u64(@whole) <= u64(@parts) * u64(running_words)
}
