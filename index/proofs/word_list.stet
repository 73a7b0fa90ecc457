// What a list's bytes mean, and why a skip counts what a scan would.
part of word_list

// The bytes start with the packed list of these entries.
pub spec fn is_packed(bytes: [u8], entries: [Entry]) -> Bool {
  opaque

  every at in 0..blocks_for(entries) { is_in_place(bytes, entries, at, bytes.size) }
}

spec fn blocks_for(entries: [Entry]) -> Int { (entries.size + slots - 1) / slots }

// A block's last word.
spec fn last_of(entries: [Entry], at: Int) -> Int {
  if 0 <= at * slots < entries.size {
    entries[min(at * slots + slots, entries.size) - 1].word
  } else {
    0
  }
}

// A block and its line of the skip table are written, and they end by `end`.
spec fn is_in_place(bytes: [u8], entries: [Entry], at: Int, end: Int) -> Bool {
  opaque

  count = blocks_for(entries)
  if not (0 <= at < count and table_bytes_per_block * count <= end <= bytes.size) { return false }
  start = bytes.load_le32(4 * count + 8 * at + 4)
  bytes.load_le32(4 * at) == last_of(entries, at)
    and bytes.load_le32(4 * count + 8 * at) == total_uses(entries[..at * slots])
    and block.has_block(bytes, start, entries, at * slots)
    and table_bytes_per_block * count <= start
    and block.end_of(bytes, start) <= end
}

proof fn table_has(bytes: [u8], entries: [Entry], at: Int) {
  require is_packed(bytes, entries), 0 <= at < blocks_for(entries)

  spec count = blocks_for(entries)
  claim table_bytes_per_block * count <= bytes.size
  claim bytes.load_le32(4 * at) == last_of(entries, at)
  claim bytes.load_le32(4 * count + 8 * at) == total_uses(entries[..at * slots])
  claim block.has_block(bytes, bytes.load_le32(4 * count + 8 * at + 4), entries, at * slots)
}

// Writing later lines of the table, and later blocks, leaves a block as it was.
proof fn place_stays(
  bytes: [u8],
  later: [u8],
  entries: [Entry],
  at: Int,
  end: Int,
  later_end: Int,
) {
  spec count = blocks_for(entries)

  require is_in_place(bytes, entries, at, end), end <= later_end <= later.size
  require every i in 0..min(end, bytes.size) {
    4 * at + 4 <= i < 4 * count
      or 4 * count + 8 * at + 8 <= i < table_bytes_per_block * count
      or later[i] == bytes[i]
  }

  claim is_in_place(later, entries, at, later_end)

  block.block_stays(bytes, later, bytes.load_le32(4 * count + 8 * at + 4), entries, at * slots)
}

proof fn all_in_place(bytes: [u8], entries: [Entry], end: Int) {
  require every at in 0..blocks_for(entries) { is_in_place(bytes, entries, at, end) }
  claim is_packed(bytes, entries)
}

// A list doesn't depend on what's added after it.
pub proof fn list_stays(bytes: [u8], later: [u8], entries: [Entry]) {
  require is_packed(bytes, entries), bytes.size <= later.size
  require every i in 0..bytes.size { later[i] == bytes[i] }
  claim is_packed(later, entries)

  prove every at in 0..blocks_for(entries) { is_in_place(later, entries, at, later.size) } by {
    place_stays(bytes, later, entries, at, bytes.size, later.size)
  }
}

proof fn neighbors_rise(entries: [Entry]) {
  require every i in 1..entries.size { entries[i - 1].word < entries[i].word }
  require every entry in entries { entry.uses > 0 }
  claim is_vocabulary(entries)
}

// The blocks that end below a word come first, so counting them finds the next one.
proof fn blocks_below(entries: [Entry], at: Int, left: Int, word: u32, below: u32) {
  require is_vocabulary(entries), 0 <= at, 0 <= left <= slots, at + left <= blocks_for(entries)
  require every k in 0..slots {
    has_bit32(below, k) == (k < left and last_of(entries, at + k) < word)
  }

  spec count = below.count_ones()
  claim count <= left
  claim count == 0 or last_of(entries, at + count - 1) < word
  claim count == left or last_of(entries, at + count) >= word

  low_ones(below, slots)
  block.ones_are_counted(below)
}

proof fn low_ones(mask: u32, end: Int) {
  require 0 <= end <= slots,
    every k in 1..slots { has_bit32(mask, k - 1) or not has_bit32(mask, k) }
  claim 0 <= block.ones_before(mask, end) <= end
  claim every k in 0..end { has_bit32(mask, k) == (k < block.ones_before(mask, end)) }

  if end > 0 { low_ones(mask, end - 1) }
}

// A mask of the slots that pass a test counts the block's entries that do.
proof fn mask_counts(
  entries: [Entry],
  first: Int,
  packed: Block,
  mask: u32,
  passes: fn(Entry) -> Bool,
) {
  require packed.holds(entries, first)
  require every k in 0..slots {
    has_bit32(mask, k) == (first + k < entries.size and passes(entries[first + k]))
  }

  spec end = min(first + slots, entries.size)
  claim mask.count_ones() == entries[first..end].filter(passes).size
  claim range_list(0, slots).sum(k => if has_bit32(mask, k) { packed.uses_at(k) } else { 0 })
    == total_uses(entries[first..end].filter(passes))

  block.ones_are_counted(mask)
  prove every n in 0..slots + 1 {
    block.ones_before(mask, n) == entries[first..min(first + n, end)].filter(passes).size
  }

  prove every n in 0..slots + 1 {
    range_list(0, n).sum(k => if has_bit32(mask, k) { packed.uses_at(k) } else { 0 })
      == total_uses(entries[first..min(first + n, end)].filter(passes))
  }
}

proof fn below_is_a_prefix(entries: [Entry], first: Int, word: u32) {
  spec end = min(first + slots, entries.size)

  require is_vocabulary(entries), 0 <= first <= entries.size
  require every i in 0..first { entries[i].word < word }
  require first == entries.size or entries[end - 1].word >= word

  claim entries.filter(entry => entry.word < word)
    == entries[..first] + entries[first..end].filter(entry => entry.word < word)
}

pub proof fn rest_are_absent(entries: [Entry], wanted: [u32], next: Int) {
  require is_rising(wanted),
    0 <= next < wanted.size,
    every entry in entries { entry.word < wanted[next] }
  claim among(entries, wanted) == among(entries, wanted[..next])
}

// The wanted words from `from` to `next` can only be in the block that starts at `first`.
proof fn more_are_found(entries: [Entry], first: Int, wanted: [u32], from: Int, next: Int) {
  spec end = min(first + slots, entries.size)

  require is_vocabulary(entries), is_rising(wanted), 0 <= first < entries.size
  require 0 <= from <= next <= wanted.size, from < wanted.size
  require every i in 0..first { entries[i].word < wanted[from] }
  require every j in from..next { wanted[j] <= entries[end - 1].word }

  claim among(entries, wanted[..next])
    == among(entries, wanted[..from]) + among(entries[first..end], wanted[from..next])

  (earlier, more, both) = (wanted[..from], wanted[from..next], wanted[..next])
  prove among(entries[..first], more) == []
  prove among(entries[end..], more) == []
  filters_join(
    entries,
    wanted[from],
    entry => earlier.has(entry.word),
    entry => more.has(entry.word),
    entry => both.has(entry.word),
  )
}

// If one test only passes words below a cut and another only the rest, their entries come in turn.
pub proof fn filters_join(
  entries: [Entry],
  cut: Int,
  low: fn(Entry) -> Bool,
  high: fn(Entry) -> Bool,
  both: fn(Entry) -> Bool,
) {
  require is_vocabulary(entries)
  require every entry in entries {
    both(entry) == (low(entry) or high(entry))
      and not (if entry.word < cut { high(entry) } else { low(entry) })
  }

  claim entries.filter(both) == entries.filter(low) + entries.filter(high)

  if entries.size > 0 {
    rest = entries[..entries.size - 1]
    filters_join(rest, cut, low, high, both)
  }
}

proof fn none_between(
  entries: [Entry],
  from: Int,
  to: Int,
  first: u32,
  last: u32,
  left_out: [u32],
) {
  require 0 <= from <= to <= entries.size,
    every i in from..to { not (first <= entries[i].word <= last) }
  claim between(entries[..to], first, last, left_out)
    == between(entries[..from], first, last, left_out)
}

proof fn next_between(
  entries: [Entry],
  from: Int,
  to: Int,
  first: u32,
  last: u32,
  left_out: [u32],
) {
  require 0 <= from <= to < entries.size,
    every i in from..to { not (first <= entries[i].word <= last) }
  require first <= entries[to].word <= last
  claim between(entries[..to + 1], first, last, left_out)
    == between(entries[..from], first, last, left_out)
      + if left_out.has(entries[to].word) { [] } else { [entries[to]] }
}
