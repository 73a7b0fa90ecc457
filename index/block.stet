// Up to 32 rising numbers, each with a count of uses, packed as narrowly as they allow.
//
//   1 byte    the width in bits of the gaps, where a gap is how many numbers were left out
//   1 byte    the width in bits of the repeats, which are the uses after the first
//   4 bytes   for each bit of the gaps, lowest first, a plane that has that bit of all 32
//   4 bytes   for each bit of the repeats, likewise
//
// A plane is packed or unpacked by a few vector instructions, and the uses of any set of slots can
// be added up without unpacking them. A short block is filled up with zeros.
import masks

pub const slots = 32

// A value for each slot of a block.
pub type Row = [u32; slots]

type Width = Int where 0 <= it <= 32

// A block that's ready to be written.
pub type Draft { gaps: Row, repeats: Row, gap_width: Width, repeat_width: Width }

// Takes the block that starts at position `first` of a list. Its first gap is from the number
// before that, or else from 0.
pub inline fn Draft.of(numbers: [u32], uses: [u32], first: Size) -> Draft {
  require uses.size == numbers.size

  var gaps = [u32(0); slots], repeats = [u32(0); slots]
  if 0 < first <= numbers.size - slots {
    // The list rises and every count is above 0, so nothing wraps.
    for k in 0..slots { gaps[k] = numbers[first + k] -% numbers[first + k - 1] -% 1 }
    for k in 0..slots { repeats[k] = uses[first + k] -% 1 }
  } else {
    (gaps, repeats) = rows_at_edge(numbers, uses, first)
  }

  Draft { gaps, repeats, gap_width: width_of(gaps), repeat_width: width_of(repeats) }
}

pub inline fn Draft.size_in_bytes(self) -> Size { 2 + 4 * (@gap_width + @repeat_width) }

pub inline fn Draft.repeat_count(self) -> Int {
  var sum = u64(0)
  for k in 0..slots { sum += u64(@repeats[k]) }
  Int(sum)
}

pub inline fn Draft.write(self, edit bytes: [u8], at: Size) {
  bytes[at] = u8(@gap_width)
  bytes[at + 1] = u8(@repeat_width)
  middle = at + 2 + 4 * @gap_width
  write_planes(@gaps, @gap_width, edit bytes[at + 2..middle])
  write_planes(@repeats, @repeat_width, edit bytes[middle..middle + 4 * @repeat_width])
}

// A block that's been written.
pub type Block { gap_planes: [u8], repeat_planes: [u8] }

pub inline fn Block.at(bytes: [u8], at: Size) -> Block {
  middle = at + 2 + 4 * Int(bytes[at])
  Block {
    gap_planes: bytes[at + 2..middle],
    repeat_planes: bytes[middle..middle + 4 * Int(bytes[at + 1])],
  }
}

pub inline fn Block.size_in_bytes(self) -> Size { 2 + @gap_planes.size + @repeat_planes.size }

// Unpacks the numbers, where `floor` is one more than the number before the block, or else 0. The
// filling of a short block counts on from its last number, and may wrap.
pub inline fn Block.numbers(self, floor: u32) -> Row {
  gaps = read_planes(@gap_planes)
  var row = add_earlier(add_earlier(add_earlier(add_earlier(add_earlier(gaps, 1), 2), 4), 8), 16)
  for k in 0..slots { row[k] +%= floor +% u32(k) }
  row
}

// Unpacks the uses. The filling of a short block has one each.
pub inline fn Block.uses(self) -> Row {
  var row = read_planes(@repeat_planes)
  for k in 0..slots { row[k] +%= 1 }
  row
}

// Adds up the uses of the slots whose bits are set.
pub inline fn Block.uses_in(self, chosen: u32) -> Int {
  var repeats = 0
  for bit in reverse 0..@repeat_planes.size / 4 {
    repeats = 2 * repeats + (@repeat_planes.load_le32(4 * bit) & chosen).count_ones()
  }

  repeats + chosen.count_ones()
}

// The first and last blocks of a list lack a number before them, or some of their own.
fn rows_at_edge(numbers: [u32], uses: [u32], first: Size) -> (Row, Row) {
  var gaps = [u32(0); slots], repeats = [u32(0); slots]
  for k in 0..min(slots, numbers.size - first) {
    at = first + k
    gaps[k] = if at == 0 { numbers[0] } else { numbers[at] - numbers[at - 1] - 1 }
    repeats[k] = uses[at] - 1
  }

  (gaps, repeats)
}

inline fn width_of(row: Row) -> Width {
  var bits = u32(0)
  for k in 0..slots { bits |= row[k] }
  32 - bits.leading_zeros()
}

inline fn write_planes(row: Row, width: Width, edit planes: [u8]) {
  require planes.size == 4 * width

  var bit = 0
  while bit < width {
    wanted = u32(1) << bit
    planes.store_le32(4 * bit, masks.bitmask_x32(k => row[k] & wanted != 0))
    bit += 1
  }
}

inline fn read_planes(planes: [u8]) -> Row {
  var row = [u32(0); slots]
  for bit in reverse 0..planes.size / 4 {
    plane = planes.load_le32(4 * bit)
    for k in 0..slots { row[k] = (row[k] <<% 1) | ((plane >> k) & 1) }
  }

  row
}

// One round of a running sum: adds to each slot the one that's `distance` before it.
inline fn add_earlier(row: Row, distance: Int) -> Row {
  var sums = [u32(0); slots]
  for k in 0..slots {
    sums[k] = if k >= distance { row[k - distance] } else { 0 }
  }

  for k in 0..slots { sums[k] +%= row[k] }
  sums
}
