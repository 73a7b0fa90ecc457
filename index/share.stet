// An exact fraction of a book's running words, so that no book gets under a limit by rounding.

pub type Share { pub readonly parts: u32, pub readonly whole: u32 } where parts <= whole, whole > 0

// `Share.new(1, 200)` is one word in 200.
pub fn Share.new(parts: u32, whole: u32) -> Share {
  require parts <= whole, whole > 0
  claim result.parts == parts and result.whole == whole

  Share { parts, whole }
}

pub fn Share.percent(percent: u32) -> Share {
  require percent <= 100
  claim result.parts == percent and result.whole == 100

  Share { parts: percent, whole: 100 }
}

// A book that's exactly at the share is within it.
pub fn Share.allows(self, uses: u32, running_words: u32) -> Bool {
  u64(uses) * u64(@whole) <= u64(@parts) * u64(running_words)
}
