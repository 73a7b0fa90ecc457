// What a block's bytes mean, and why they read back as what was written.
part of block

// The bytes at `at` are the block of the entries from position `first` on.
pub spec fn has_block(bytes: [u8], at: Int, entries: [Entry], first: Int) -> Bool {
  opaque

  claim if result { 0 <= at and at + 2 <= end_of(bytes, at) <= bytes.size }

  0 <= at
    and end_of(bytes, at) <= bytes.size
    and bytes[at] <= 32
    and bytes[at + 1] <= 32
    and every k in 0..slots {
      gap_in(bytes, at, k) == gap_at(entries, first + k)
        and repeats_in(bytes, at, k) == repeats_at(entries, first + k)
    }
}

// Where the block at `at` ends, which is past the end of the bytes if it isn't there.
pub spec fn end_of(bytes: [u8], at: Int) -> Int {
  if 0 <= at <= bytes.size - 2 { at + 2 + 4 * (bytes[at] + bytes[at + 1]) } else { bytes.size + 1 }
}

// The lowest number that the entry at a position could have.
pub spec fn floor_at(entries: [Entry], i: Int) -> Int {
  if 0 < i <= entries.size { entries[i - 1].word + 1 } else { 0 }
}

spec fn gap_at(entries: [Entry], i: Int) -> Int {
  if 0 <= i < entries.size { entries[i].word - floor_at(entries, i) } else { 0 }
}

spec fn repeats_at(entries: [Entry], i: Int) -> Int {
  if 0 <= i < entries.size { entries[i].uses - 1 } else { 0 }
}

spec fn gap_in(bytes: [u8], at: Int, k: Int) -> Int {
  require 0 <= at, end_of(bytes, at) <= bytes.size

  value_of(bytes[at + 2..], 0, bytes[at], k)
}

spec fn repeats_in(bytes: [u8], at: Int, k: Int) -> Int {
  require 0 <= at, end_of(bytes, at) <= bytes.size

  value_of(bytes[at + 2 + 4 * bytes[at]..], 0, bytes[at + 1], k)
}

spec fn Block.gaps_before(self, k: Int) -> Int {
  decreases k

  if k <= 0 { 0 } else { @gaps_before(k - 1) + value_of(@bytes, 0, @gap_width, k - 1) }
}

spec fn fits(row: Row, width: Int) -> Bool {
  0 <= width <= 32 and every k in 0..slots { row[k] < 1 << width }
}

spec fn bit_at(planes: [u8], bit: Int, k: Int) -> Bool {
  0 <= bit and 4 * bit + 4 <= planes.size and has_bit32(planes.load_le32(4 * bit), k)
}

spec fn has_planes(planes: [u8], row: Row, width: Int) -> Bool {
  every bit in 0..width {
    every k in 0..slots { bit_at(planes, bit, k) == has_bit32(row[k], bit) }
  }
}

// The number that the planes from `low` to `high` hold for a slot.
spec fn value_of(planes: [u8], low: Int, high: Int, k: Int) -> Int {
  decreases high - low
  claim 0 <= result < 1 << max(high - low, 0)

  if low >= high {
    0
  } else {
    2 * value_of(planes, low + 1, high, k) + Int(bit_at(planes, low, k))
  }
}

// Adds those up, for the chosen slots before `end`.
spec fn chosen_sum(planes: [u8], low: Int, high: Int, chosen: u32, end: Int) -> Int {
  decreases end

  if end <= 0 { return 0 }
  last = if has_bit32(chosen, end - 1) { value_of(planes, low, high, end - 1) } else { 0 }
  chosen_sum(planes, low, high, chosen, end - 1) + last
}

pub proof fn block_reads_back(bytes: [u8], at: Size, entries: [Entry], first: Int) {
  require has_block(bytes, at, entries, first), 0 <= first < entries.size
  claim Block.at(bytes, at).holds(entries, first)
}

pub proof fn Draft.is_written(self, bytes: [u8], at: Int, entries: [Entry], first: Int) {
  require @holds(entries, first), 0 <= at, end_of(bytes, at) <= bytes.size
  require bytes[at] <= 32, bytes[at + 1] <= 32
  require every k in 0..slots {
    gap_in(bytes, at, k) == @gaps[k] and repeats_in(bytes, at, k) == @repeats[k]
  }

  claim has_block(bytes, at, entries, first)
}

pub proof fn Draft.adds_up(self, entries: [Entry], first: Int) {
  require @holds(entries, first), 0 <= first < entries.size

  spec end = min(first + slots, entries.size)
  claim total_uses(entries[..end])
    == total_uses(entries[..first]) + @repeats[..].sum() + end - first

  prove every k in 0..slots + 1 {
    total_uses(entries[..min(first + k, end)])
      == total_uses(entries[..first]) + @repeats[..k].sum() + min(k, end - first)
  }
}

// A block doesn't depend on the bytes around it.
pub proof fn block_stays(bytes: [u8], later: [u8], at: Int, entries: [Entry], first: Int) {
  require has_block(bytes, at, entries, first), end_of(bytes, at) <= later.size
  require every i in at..end_of(bytes, at) { later[i] == bytes[i] }
  claim has_block(later, at, entries, first) and end_of(later, at) == end_of(bytes, at)

  middle = at + 2 + 4 * bytes[at]
  prove every k in 0..slots {
    gap_in(later, at, k) == gap_in(bytes, at, k)
      and repeats_in(later, at, k) == repeats_in(bytes, at, k)
  } by {
    same_planes(bytes[at + 2..], later[at + 2..], 0, bytes[at], k)
    same_planes(bytes[middle..], later[middle..], 0, bytes[at + 1], k)
  }
}

proof fn same_planes(a: [u8], b: [u8], low: Int, high: Int, k: Int) {
  require 0 <= low <= high, 4 * high <= a.size, 4 * high <= b.size
  require every i in 0..4 * high { a[i] == b[i] }
  decreases high - low
  claim value_of(a, low, high, k) == value_of(b, low, high, k)

  if low < high { same_planes(a, b, low + 1, high, k) }
}

proof fn planes_read_back(planes: [u8], bytes: [u8], row: Row, width: Int) {
  require fits(row, width), has_planes(planes, row, width)
  require planes.size == 4 * width, planes.size <= bytes.size
  require every i in 0..planes.size { planes[i] == bytes[i] }
  claim every k in 0..slots { value_of(bytes, 0, width, k) == row[k] } by {
    value_reads_back(planes, row[k], 0, width, k)
  }
}

proof fn value_reads_back(planes: [u8], value: u32, low: Int, high: Int, k: Int) {
  require 0 <= low <= high <= 32, value < 1 << high
  require every bit in 0..high { bit_at(planes, bit, k) == has_bit32(value, bit) }
  decreases high - low
  claim value_of(planes, low, high, k) == u64(value) >> low

  if low < high {
    value_reads_back(planes, value, low + 1, high, k)
    prove u64(value) >> low == 2 * (u64(value) >> (low + 1)) + Int(has_bit32(value, low)) by bits
  }
}

proof fn low_planes(planes: [u8], width: Int, most: Int, k: Int, value: u16) {
  require 0 <= width <= most <= narrow_gap_width, value == value_of(planes, 0, most, k)
  claim value & u16((1 << width) - 1) == value_of(planes, 0, width, k)

  planes_split(planes, 0, width, most, k)
  prove value % (1 << width) == value_of(planes, 0, width, k)
}

proof fn planes_split(planes: [u8], low: Int, middle: Int, high: Int, k: Int) {
  require 0 <= low <= middle <= high
  decreases middle - low
  claim value_of(planes, low, high, k)
    == value_of(planes, low, middle, k) + value_of(planes, middle, high, k) * (1 << (middle - low))

  if low < middle { planes_split(planes, low + 1, middle, high, k) }
}

proof fn one_more_plane(planes: [u8], bit: Int, width: Int, chosen: u32) {
  require 0 <= bit < width
  claim if 4 * bit + 4 <= planes.size {
    chosen_sum(planes, bit, width, chosen, slots)
      == 2 * chosen_sum(planes, bit + 1, width, chosen, slots)
        + (planes.load_le32(4 * bit) & chosen).count_ones()
  }

  if 4 * bit + 4 <= planes.size {
    both = planes.load_le32(4 * bit) & chosen
    ones_are_counted(both)
    prove every k in 0..slots {
      has_bit32(both, k) == (bit_at(planes, bit, k) and has_bit32(chosen, k))
    }

    prove every end in 0..slots + 1 {
      chosen_sum(planes, bit, width, chosen, end)
        == 2 * chosen_sum(planes, bit + 1, width, chosen, end) + ones_before(both, end)
    }
  }
}

proof fn uses_are_repeats_and_one(block: Block, chosen: u32) {
  require 4 * block.gap_width <= block.bytes.size

  spec planes = block.bytes[4 * block.gap_width..]
  claim range_list(0, slots).sum(k => if has_bit32(chosen, k) { block.uses_at(k) } else { 0 })
    == chosen_sum(planes, 0, block.repeat_width, chosen, slots) + chosen.count_ones()

  ones_are_counted(chosen)
  prove every end in 0..slots + 1 {
    range_list(0, end).sum(k => if has_bit32(chosen, k) { block.uses_at(k) } else { 0 })
      == chosen_sum(planes, 0, block.repeat_width, chosen, end) + ones_before(chosen, end)
  }
}

// How many of the bits before `end` are set.
pub spec fn ones_before(mask: u32, end: Int) -> Int {
  decreases end

  if end <= 0 { 0 } else { ones_before(mask, end - 1) + Int(has_bit32(mask, end - 1)) }
}

pub proof fn ones_are_counted(mask: u32) { claim mask.count_ones() == ones_before(mask, slots) }
