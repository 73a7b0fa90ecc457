// Up to 32 rising numbers, each with a count of uses, packed as narrowly as they allow.
//
//   1 byte    the width in bits of the gaps, where a gap is how many numbers were left out
//   1 byte    the width in bits of the repeats, which are the uses after the first
//   4 bytes   for each bit of the gaps, lowest first, a plane that has that bit of all 32
//   4 bytes   for each bit of the repeats, likewise
//
// A plane is packed or unpacked by a few vector instructions. A short block is filled up with
// zeros.
import masks

pub const slots = 32

// A value for each slot of a block.
pub type Row = [u32; slots]

// Most blocks are no wider than this, and are unpacked in 16 bits, which hold the sum of 32 values.
const narrow_gap_width = 11
const narrow_repeat_width = 6

type NarrowRow = [u16; slots]
type Width = Int where 0 <= it <= 32

// A block that's ready to be written.
pub type Draft { gaps: Row, repeats: Row, gap_width: Width, repeat_width: Width }

// Takes the block that starts at position `first` of a list. Its first gap is from the number
// before that, or else from 0.
pub inline fn Draft.of(numbers: [u32], uses: [u32], first: Size) -> Draft {
  require uses.size == numbers.size

  // The list rises and every count is above 0, so nothing wraps but the -1 before the first number.
  var gaps = [u32(0); slots], repeats = [u32(0); slots]
  if 0 < first <= numbers.size - slots {
    for k in 0..slots { gaps[k] = numbers[first + k] -% numbers[first + k - 1] -% 1 }
    for k in 0..slots { repeats[k] = uses[first + k] -% 1 }
  } else {
    size = min(slots, numbers.size - first)
    var padded = [u32.max_value(); slots + 1], padded_uses = [u32(1); slots]
    if first > 0 { padded[0] = numbers[first - 1] }
    padded[1..1 + size].copy_from(numbers[first..first + size])
    padded_uses[..size].copy_from(uses[first..first + size])
    for k in 0..slots {
      gaps[k] = if u32(k) < u32(size) { padded[k + 1] -% padded[k] -% 1 } else { 0 }
    }

    for k in 0..slots { repeats[k] = padded_uses[k] -% 1 }
  }

  Draft { gaps, repeats, gap_width: width_of(gaps), repeat_width: width_of(repeats) }
}

pub inline fn Draft.size_in_bytes(self) -> Size { 2 + 4 * (@gap_width + @repeat_width) }

pub inline fn Draft.repeat_count(self) -> Int {
  var sum = u64(0)
  for k in 0..slots { sum += u64(@repeats[k]) }
  Int(sum)
}

pub inline fn Draft.write(self, edit bytes: [u8], at: Size) {
  bytes[at] = u8(@gap_width)
  bytes[at + 1] = u8(@repeat_width)
  middle = at + 2 + 4 * @gap_width
  write_planes(@gaps, @gap_width, edit bytes[at + 2..middle])
  write_planes(@repeats, @repeat_width, edit bytes[middle..middle + 4 * @repeat_width])
}

// A block that's been written. Its bytes run on past its end, into whatever follows it.
pub type Block { bytes: [u8], gap_width: u8, repeat_width: u8 }

pub inline fn Block.at(list: [u8], at: Size) -> Block {
  Block { bytes: list[at + 2..], gap_width: list[at], repeat_width: list[at + 1] }
}

pub inline fn Block.size_in_bytes(self) -> Size { 2 + 4 * (Int(@gap_width) + @repeat_width) }

// Unpacks the numbers, where `floor` is one more than the number before the block, or else 0. The
// filling of a short block counts on from its last number, and may wrap.
pub inline fn Block.numbers(self, floor: u32) -> Row {
  var row = [u32(0); slots]
  if is_narrow(@bytes, @gap_width, narrow_gap_width) {
    var sums = read_narrow(@bytes, @gap_width, narrow_gap_width)
    sums = add_earlier(add_earlier(add_earlier(sums, 1), 2), 4)
    sums = add_earlier(add_earlier(sums, 8), 16)
    for k in 0..slots { row[k] = sums[k] }
  } else {
    row = read_wide(@bytes[..4 * Int(@gap_width)])
    row = add_earlier_wide(add_earlier_wide(add_earlier_wide(row, 1), 2), 4)
    row = add_earlier_wide(add_earlier_wide(row, 8), 16)
  }

  for k in 0..slots { row[k] +%= floor +% u32(k) }
  row
}

// Unpacks the uses. The filling of a short block has one each.
pub inline fn Block.uses(self) -> Row {
  planes = @repeat_planes()
  var row = [u32(0); slots]
  if is_narrow(planes, @repeat_width, narrow_repeat_width) {
    repeats = read_narrow(planes, @repeat_width, narrow_repeat_width)
    for k in 0..slots { row[k] = repeats[k] }
  } else {
    row = read_wide(planes[..4 * Int(@repeat_width)])
  }

  for k in 0..slots { row[k] +%= 1 }
  row
}

// Adds up the uses of the slots whose bits are set.
pub inline fn Block.uses_in(self, chosen: u32) -> Int {
  planes = @repeat_planes()
  var repeats = 0
  if is_narrow(planes, @repeat_width, narrow_repeat_width) {
    row = read_narrow(planes, @repeat_width, narrow_repeat_width)
    var sum = u16(0)
    for k in 0..slots {
      sum +%= if (chosen >> k) & 1 != 0 { row[k] } else { 0 }
    }

    repeats = sum
  } else {
    for bit in reverse 0..Int(@repeat_width) {
      repeats = 2 * repeats + (planes.load_le32(4 * bit) & chosen).count_ones()
    }
  }

  repeats + chosen.count_ones()
}

inline fn Block.repeat_planes(self) -> [u8] { @bytes[4 * Int(@gap_width)..] }

inline fn width_of(row: Row) -> Width {
  var bits = u32(0)
  for k in 0..slots { bits |= row[k] }
  32 - bits.leading_zeros()
}

inline fn write_planes(row: Row, width: Width, edit planes: [u8]) {
  require planes.size == 4 * width

  var bit = 0
  while bit < width {
    wanted = u32(1) << bit
    planes.store_le32(4 * bit, masks.bitmask_x32(k => row[k] & wanted != 0))
    bit += 1
  }
}

inline fn is_narrow(bytes: [u8], width: u8, most: Int) -> Bool {
  (width <= most) & (bytes.size >= 4 * most)
}

// Reads `most` planes whatever the width, and drops those that aren't planes at all. That's quicker
// than a loop whose length can't be predicted.
inline fn read_narrow(bytes: [u8], width: u8, most: Int) -> NarrowRow {
  planes = bytes[..4 * most]
  var row = [u16(0); slots]
  for bit in 0..most {
    plane = planes.load_le32(4 * bit)
    for k in 0..slots {
      row[k] |= if (plane >> k) & 1 != 0 { u16(1 << bit) } else { 0 }
    }
  }

  wanted = u16((1 << width) - 1)
  for k in 0..slots { row[k] &= wanted }
  row
}

inline fn read_wide(planes: [u8]) -> Row {
  var row = [u32(0); slots]
  for bit in reverse 0..planes.size / 4 {
    plane = planes.load_le32(4 * bit)
    for k in 0..slots {
      row[k] = if (plane >> k) & 1 != 0 { row[k] +% row[k] +% 1 } else { row[k] +% row[k] }
    }
  }

  row
}

// One round of a running sum: adds to each slot the one that's `distance` before it.
inline fn add_earlier(row: NarrowRow, distance: Int) -> NarrowRow {
  var sums = [u16(0); slots]
  for k in 0..slots {
    sums[k] = if k >= distance { row[k - distance] } else { 0 }
  }

  for k in 0..slots { sums[k] +%= row[k] }
  sums
}

inline fn add_earlier_wide(row: Row, distance: Int) -> Row {
  var sums = [u32(0); slots]
  for k in 0..slots {
    sums[k] = if k >= distance { row[k - distance] } else { 0 }
  }

  for k in 0..slots { sums[k] +%= row[k] }
  sums
}
