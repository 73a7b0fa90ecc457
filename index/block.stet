// Up to 32 rising numbers, each with a count of uses, packed as narrowly as they allow.
//
//   1 byte    the width in bits of the gaps, where a gap is how many numbers were left out
//   1 byte    the width in bits of the repeats, which are the uses after the first
//   4 bytes   for each bit of the gaps, lowest first, a plane that has that bit of all 32
//   4 bytes   for each bit of the repeats, likewise
//
// A plane is packed or unpacked by a few vector instructions. A short block is filled up with
// zeros.
part proofs/block

import masks
import ./entries { Entry, is_vocabulary, total_uses, zipped }

pub const slots = 32

// A value for each slot of a block.
pub type Row = [u32; slots]

// Most blocks are no wider than this, and are unpacked in 16 bits, which hold the sum of 32 values.
const narrow_gap_width = 11
const narrow_repeat_width = 6

type NarrowRow = [u16; slots]
type Width = Int where 0 <= it <= 32

// A block that's ready to be written.
pub type Draft { gaps: Row, repeats: Row, gap_width: Width, repeat_width: Width }
  claim fits(@gaps, @gap_width) and fits(@repeats, @repeat_width)

// The draft is of the entries from position `first` on.
pub spec fn Draft.holds(self, entries: [Entry], first: Int) -> Bool {
  every k in 0..slots {
    @gaps[k] == gap_at(entries, first + k) and @repeats[k] == repeats_at(entries, first + k)
  }
}

// Takes the block that starts at position `first` of a list. Its first gap is from the number
// before that, or else from 0.
pub inline fn Draft.of(numbers: [u32], uses: [u32], first: Size) -> Draft {
  require uses.size == numbers.size
  spec entries = zipped(numbers, uses)
  claim if is_vocabulary(entries) { result.holds(entries, first) }

  // Nothing wraps but the -1 before the first number.
  var gaps = [u32(0); slots], repeats = [u32(0); slots]
  if 0 < first <= numbers.size - slots {
    for k in 0..slots { gaps[k] = numbers[first + k] -% numbers[first + k - 1] -% 1 }
    for k in 0..slots { repeats[k] = uses[first + k] -% 1 }
  } else {
    size = min(slots, numbers.size - first)
    var padded = [u32.max_value(); slots + 1], padded_uses = [u32(1); slots]
    if first > 0 { padded[0] = numbers[first - 1] }
    padded[1..1 + size].copy_from(numbers[first..first + size])
    padded_uses[..size].copy_from(uses[first..first + size])
    for k in 0..slots {
      gaps[k] = if u32(k) < u32(size) { padded[k + 1] -% padded[k] -% 1 } else { 0 }
    }

    for k in 0..slots { repeats[k] = padded_uses[k] -% 1 }
  }

  Draft { gaps, repeats, gap_width: width_of(gaps), repeat_width: width_of(repeats) }
}

pub inline fn Draft.size_in_bytes(self) -> Size { 2 + 4 * (@gap_width + @repeat_width) }

pub inline fn Draft.repeat_count(self) -> Int {
  claim result == @repeats[..].sum()

  var sum = u64(0)
  for k in 0..slots { sum += u64(@repeats[k]) }
  Int(sum)
}

pub inline fn Draft.write(self, edit bytes: [u8], at: Size) {
  spec end = at + @size_in_bytes()
  claim end <= bytes.size and end_of(bytes, at) == end
  claim every i in 0..bytes.size { at <= i < end or bytes[i] == (old bytes)[i] }
  claim every k in 0..slots {
    gap_in(bytes, at, k) == @gaps[k] and repeats_in(bytes, at, k) == @repeats[k]
  }

  claim bytes[at] <= 32 and bytes[at + 1] <= 32

  bytes[at] = u8(@gap_width)
  bytes[at + 1] = u8(@repeat_width)
  middle = at + 2 + 4 * @gap_width
  write_planes(@gaps, @gap_width, edit bytes[at + 2..middle])
  spec gap_planes = bytes[at + 2..middle]
  write_planes(@repeats, @repeat_width, edit bytes[middle..middle + 4 * @repeat_width])
  proof planes_read_back(gap_planes, bytes[at + 2..], @gaps, @gap_width)
  proof planes_read_back(bytes[middle..end], bytes[middle..], @repeats, @repeat_width)
}

// A block that's been written. Its bytes run on past its end, into whatever follows it.
pub type Block { bytes: [u8], gap_width: u8, repeat_width: u8 }

// What a slot's number and uses are, where `floor` is as for `numbers`.
pub spec fn Block.number_at(self, floor: Int, k: Int) -> Int { floor + k + @gaps_before(k + 1) }

pub spec fn Block.uses_at(self, k: Int) -> Int {
  value_of(@bytes[min(4 * @gap_width, @bytes.size)..], 0, @repeat_width, k) + 1
}

pub spec fn Block.is_valid(self) -> Bool { @gap_width <= 32 and @repeat_width <= 32 }

// The block has the entries from position `first` on, and then its filling.
pub spec fn Block.holds(self, entries: [Entry], first: Int) -> Bool {
  floor = floor_at(entries, first)
  0 <= first < entries.size and @is_valid() and every k in 0..slots {
    if first + k < entries.size {
      @number_at(floor, k) == entries[first + k].word and @uses_at(k) == entries[first + k].uses
    } else {
      @number_at(floor, k) == floor_at(entries, entries.size) + first + k - entries.size
    }
  }
}

pub inline fn Block.at(list: [u8], at: Size) -> Block {
  Block { bytes: list[at + 2..], gap_width: list[at], repeat_width: list[at + 1] }
}

pub inline fn Block.size_in_bytes(self) -> Size { 2 + 4 * (Int(@gap_width) + @repeat_width) }

// Unpacks the numbers, where `floor` is one more than the number before the block, or else 0. The
// filling of a short block counts on from its last number, and may wrap.
pub inline fn Block.numbers(self, floor: u32) -> Row {
  claim if @is_valid() {
    every k in 0..slots { result[k] == @number_at(floor, k) % (1 << 32) }
  }

  var row = [u32(0); slots]
  if is_narrow(@bytes, @gap_width, narrow_gap_width) {
    sums = running_sums(read_narrow(@bytes, @gap_width, narrow_gap_width))
    for k in 0..slots { row[k] = sums[k] }
  } else {
    row = running_sums_wide(read_wide(@bytes, @gap_width))
  }

  prove if @is_valid() {
    every k in 0..slots { row[k] == @gaps_before(k + 1) % (1 << 32) }
  }

  for k in 0..slots { row[k] +%= floor +% u32(k) }
  row
}

// Unpacks the uses. The filling of a short block has one each.
pub inline fn Block.uses(self) -> Row {
  claim if @is_valid() {
    every k in 0..slots { result[k] == @uses_at(k) % (1 << 32) }
  }

  planes = @repeat_planes()
  var row = [u32(0); slots]
  if is_narrow(planes, @repeat_width, narrow_repeat_width) {
    repeats = read_narrow(planes, @repeat_width, narrow_repeat_width)
    for k in 0..slots { row[k] = repeats[k] }
  } else {
    row = read_wide(planes, @repeat_width)
  }

  for k in 0..slots { row[k] +%= 1 }
  row
}

// Adds up the uses of the slots whose bits are set.
pub inline fn Block.uses_in(self, chosen: u32) -> Int {
  claim result == range_list(0, slots).sum(k => if has_bit32(chosen, k) { @uses_at(k) } else { 0 })

  planes = @repeat_planes()
  var repeats = 0
  if is_narrow(planes, @repeat_width, narrow_repeat_width) {
    row = read_narrow(planes, @repeat_width, narrow_repeat_width)
    var sum = u16(0)
    for k in 0..slots {
      invariant sum == chosen_sum(planes, 0, @repeat_width, chosen, k) and sum <= 64 * k

      sum +%= if (chosen >> k) & 1 != 0 { row[k] } else { 0 }
    }

    repeats = sum
  } else {
    for bit in reverse 0..Int(@repeat_width) {
      invariant repeats == chosen_sum(planes, bit, @repeat_width, chosen, slots)

      proof one_more_plane(planes, bit, @repeat_width, chosen)
      repeats = 2 * repeats + (planes.load_le32(4 * bit) & chosen).count_ones()
    }
  }

  proof uses_are_repeats_and_one(self, chosen)
  repeats + chosen.count_ones()
}

inline fn Block.repeat_planes(self) -> [u8] { @bytes[4 * Int(@gap_width)..] }

inline fn width_of(row: Row) -> Width {
  claim fits(row, result)

  var bits = u32(0)
  for k in 0..slots { bits |= row[k] }
  32 - bits.leading_zeros()
}

inline fn write_planes(row: Row, width: Width, edit planes: [u8]) {
  require planes.size == 4 * width
  claim has_planes(planes, row, width)

  var bit = 0
  while bit < width {
    invariant 0 <= bit <= width and has_planes(planes, row, bit)

    wanted = u32(1) << bit
    planes.store_le32(4 * bit, masks.bitmask_x32(k => row[k] & wanted != 0))
    bit += 1
  }
}

inline fn is_narrow(bytes: [u8], width: u8, most: Int) -> Bool {
  (width <= most) & (bytes.size >= 4 * most)
}

// Reads `most` planes whatever the width, and drops those that aren't planes at all. That's quicker
// than a loop whose length can't be predicted.
inline fn read_narrow(bytes: [u8], width: u8, most: Int) -> NarrowRow {
  proved require width <= most <= narrow_gap_width
  claim every k in 0..slots { result[k] == value_of(bytes, 0, width, k) }

  planes = bytes[..4 * most]
  var row = [u16(0); slots]
  for bit in 0..most {
    plane = planes.load_le32(4 * bit)
    spec before = row
    for k in 0..slots {
      invariant every j in 0..k { row[j] == value_of(bytes, 0, bit + 1, j) }
      invariant every j in k..slots { row[j] == before[j] }

      row[k] |= if (plane >> k) & 1 != 0 { u16(1 << bit) } else { 0 }
    }
  }

  wanted = u16((1 << width) - 1)
  prove every k in 0..slots { row[k] & wanted == value_of(bytes, 0, width, k) } by {
    low_planes(bytes, width, most, k, row[k])
  }

  for k in 0..slots { row[k] &= wanted }
  row
}

inline fn read_wide(bytes: [u8], width: u8) -> Row {
  claim every k in 0..slots { width > 32 or result[k] == value_of(bytes, 0, width, k) }

  planes = bytes[..4 * Int(width)]
  var row = [u32(0); slots]
  for bit in reverse 0..Int(width) {
    // Each slot has the bits from the planes that were read so far, so none wraps.
    invariant every k in 0..slots { width > 32 or row[k] == value_of(bytes, bit, width, k) }

    plane = planes.load_le32(4 * bit)
    for k in 0..slots {
      row[k] = if (plane >> k) & 1 != 0 { row[k] +% row[k] +% 1 } else { row[k] +% row[k] }
    }
  }

  row
}

inline fn running_sums(row: NarrowRow) -> NarrowRow {
  proved require every k in 0..slots { row[k] < 1 << narrow_gap_width }
  claim result[0] == row[0] and every k in 1..slots { result[k] == result[k - 1] + row[k] }

  add_earlier(add_earlier(add_earlier(add_earlier(add_earlier(row, 1), 2), 4), 8), 16)
}

inline fn running_sums_wide(row: Row) -> Row {
  claim result[0] == row[0] and every k in 1..slots { result[k] == result[k - 1] +% row[k] }

  sums = add_earlier_wide(add_earlier_wide(add_earlier_wide(row, 1), 2), 4)
  add_earlier_wide(add_earlier_wide(sums, 8), 16)
}

// One round of a running sum: adds to each slot the one that's `distance` before it.
inline fn add_earlier(row: NarrowRow, distance: Int) -> NarrowRow {
  claim every k in 0..slots {
    result[k] == row[k] +% if k >= distance { row[k - distance] } else { 0 }
  }

  var sums = [u16(0); slots]
  for k in 0..slots {
    sums[k] = if k >= distance { row[k - distance] } else { 0 }
  }

  for k in 0..slots { sums[k] +%= row[k] }
  sums
}

inline fn add_earlier_wide(row: Row, distance: Int) -> Row {
  claim every k in 0..slots {
    result[k] == row[k] +% if k >= distance { row[k - distance] } else { 0 }
  }

  var sums = [u32(0); slots]
  for k in 0..slots {
    sums[k] = if k >= distance { row[k - distance] } else { 0 }
  }

  for k in 0..slots { sums[k] +%= row[k] }
  sums
}
