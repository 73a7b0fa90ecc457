// One book's vocabulary: a compressed, rising list of word numbers, with running counts of use.
//
// The entries are cut into blocks of 32 (block.stet), and a skip table comes before them:
//
//   4 bytes a block   its last word
//   8 bytes a block   the running count of uses before it, and where it starts
//   the blocks
part proofs/word_list

import masks
import ./block { Block, Draft, Row, slots }
import ./entries { Entry, among, between, is_rising, is_vocabulary, total_uses, zipped }

const table_bytes_per_block = 12
const cache_line = 64

// The most running words that a book can have, since the running counts are 32 bits.
pub const max_uses = 0xffff_ffff

// A number of different words, and how often they're used in all.
pub data Tally { words: u32 = 0, uses: u32 = 0 }

pub spec fn is_tally_of(tally: Tally, entries: [Entry]) -> Bool {
  tally.words == entries.size and tally.uses == total_uses(entries)
}

// A range of blocks, without its end.
pub data Blocks { start: u32, end: u32 }

// No word from `first` to `last` is outside these blocks.
pub spec fn Blocks.has_all(self, entries: [Entry], first: Int, last: Int) -> Bool {
  @start <= @end <= blocks_for(entries) and every i, entry in entries {
    (i >= @start * slots or entry.word < first) and (i < @end * slots or entry.word > last)
  }
}

// The entries that the blocks from `start` to `end` have.
pub spec fn in_blocks(entries: [Entry], start: Size, end: Size) -> [Entry] {
  entries[min(start * slots, entries.size)..min(max(start, end) * slots, entries.size)]
}

// The rows have these entries, and then slots with no uses.
pub spec fn rows_hold(words: Row, uses: Row, entries: [Entry]) -> Bool {
  entries.size <= slots and every k in 0..slots {
    if k < entries.size {
      words[k] == entries[k].word and uses[k] == entries[k].uses
    } else {
      uses[k] == 0
    }
  }
}

// The bytes may run on past the end of the list. The claims state each answer in terms of the
// entries that were packed, which only proofs keep.
pub type WordList {
  bytes: [u8],
  pub readonly total: Tally,
  pub readonly entries: ProofOnly<List<Entry>>,
}
  claim is_vocabulary(@entries) and is_tally_of(@total, @entries) and is_packed(@bytes, @entries)

// Reads what `pack` wrote and returned.
pub inline fn WordList.at(bytes: [u8], total: Tally, entries: ProofOnly<List<Entry>>) -> WordList {
  proved require is_vocabulary(entries)
    and is_tally_of(total, entries)
    and is_packed(bytes, entries)
  claim result.total == total and result.entries == entries

  WordList { bytes, total, entries }
}

// The bytes that `pack` needs.
pub simd fn packed_size(words: [u32], uses: [u32]) -> Size {
  require uses.size == words.size

  var size = table_bytes_per_block * words.size.ceil_div(slots)
  for first in 0..words.size by slots { size += Draft.of(words, uses, first).size_in_bytes() }
  size
}

// Packs rising words, each with the uses at the same position, and returns their total.
pub simd fn pack(words: [u32], uses: [u32], edit bytes: [u8]) -> Tally {
  require uses.size == words.size
  require every i in 1..words.size { words[i - 1] < words[i] }
  require every count in uses { count > 0 }
  spec entries = zipped(words, uses)
  claim is_vocabulary(entries) and is_tally_of(result, entries) and is_packed(bytes, entries)

  proof neighbors_rise(entries)
  block_count = words.size.ceil_div(slots)
  var start = table_bytes_per_block * block_count, running = 0
  for at in 0..block_count {
    invariant running == total_uses(entries[..min(at * slots, entries.size)])
    invariant table_bytes_per_block * block_count <= start and (at == 0 or start <= bytes.size)
    invariant every done in 0..at { is_in_place(bytes, entries, done, start) }

    spec before = bytes
    spec block_start = start
    first = at * slots
    end = min(first + slots, words.size)
    bytes.store_le32(4 * at, words[end - 1])
    bytes.store_le32(4 * block_count + 8 * at, u32(running))
    bytes.store_le32(4 * block_count + 8 * at + 4, u32(start))
    draft = Draft.of(words, uses, first)
    draft.write(edit bytes, start)
    start += draft.size_in_bytes()
    running += draft.repeat_count() + end - first
    proof draft.adds_up(entries, first)
    proof draft.is_written(bytes, block_start, entries, first)
    prove every done in 0..at { is_in_place(bytes, entries, done, start) } by {
      place_stays(before, bytes, entries, done, block_start, start)
    }

    prove is_in_place(bytes, entries, at, start)
  }

  proof all_in_place(bytes, entries, start)
  Tally { words: u32(words.size), uses: u32(running) }
}

// Counts the book's words that are numbered below this one, with one skip.
pub inline fn WordList.tally_below(self, word: u32) -> Tally {
  claim is_tally_of(result, @entries.filter(entry => entry.word < word))

  at = @find_block(word)
  proof below_is_a_prefix(@entries, min(at * slots, @entries.size), word)
  if at == @block_count() { return @total }
  block = @block(at)
  words = @words_in(block, at)
  below = @only_filled(at, masks.bitmask_x32(k => words[k] < word))
  proof mask_counts(@entries, at * slots, block, below, entry => entry.word < word)
  Tally {
    words: u32(at * slots + below.count_ones()),
    uses: u32(@uses_before(at) + block.uses_in(below)),
  }
}

// Counts those of the rising words that the book has, with one skip for each block that they reach.
pub inline fn WordList.tally_of(self, wanted: [u32]) -> Tally {
  proved require is_rising(wanted)
  claim is_tally_of(result, among(@entries, wanted))

  var found_words = 0, found_uses = 0, next: Size = 0
  while next < wanted.size {
    invariant next <= wanted.size and found_words == among(@entries, wanted[..next]).size
    invariant found_uses == total_uses(among(@entries, wanted[..next]))

    spec from = next
    at = @find_block(wanted[next])
    if at == @block_count() {
      proof rest_are_absent(@entries, wanted, next)
      break
    }

    block = @block(at)
    words = @words_in(block, at)
    last_word = @last_word(at)
    var found = u32(0)
    while next < wanted.size and wanted[next] <= last_word {
      // A slot's bit is set if its word is one of those looked up in this block.
      invariant every k in 0..slots { has_bit32(found, k) == wanted[from..next].has(words[k]) }

      word = wanted[next]
      found = either(found, masks.bitmask_x32(k => words[k] == word))
      next += 1
    }

    found = @only_filled(at, found)
    spec looked_up = wanted[from..next]
    proof mask_counts(@entries, at * slots, block, found, entry => looked_up.has(entry.word))
    proof more_are_found(@entries, at * slots, wanted, from, next)
    found_words += found.count_ones()
    found_uses += block.uses_in(found)
  }

  Tally { words: u32(found_words), uses: u32(found_uses) }
}

// Appends each entry whose word is numbered from `first` to `last`, lowest first, apart from the
// rising words that are to be left out.
pub inline fn WordList.append_between(
  self,
  first: u32,
  last: u32,
  left_out: [u32],
  edit out: List<Entry>,
) {
  proved require is_rising(left_out)
  claim out == old out + between(@entries, first, last, left_out)

  var next_out: Size = 0
  spec var done = 0
  for at in @find_block(first)..@block_count() {
    invariant 0 <= done <= @entries.size and next_out <= left_out.size
    invariant done <= at * slots and every i in done..min(at * slots, @entries.size) {
      not (first <= @entries[i].word <= last)
    }

    block = @block(at)
    words = @words_in(block, at)
    uses = block.uses()
    var left =
      u64(@only_filled(at, masks.bitmask_x32(k => (first <= words[k]) & (words[k] <= last))))
    while left != 0 {
      invariant every i in done..at * slots { not (first <= @entries[i].word <= last) }
      invariant every k in 0..64 {
        has_bit(left, k)
          == (k < slots and done <= at * slots + k < @entries.size and first <= words[k] <= last)
      }

      invariant out == old out + between(@entries[..done], first, last, left_out)
      invariant next_out == 0 or (done > 0 and left_out[next_out - 1] < @entries[done - 1].word)

      slot = masks.first_set_bit(left)
      entry = Entry { word: words[slot], uses: uses[slot] }
      spec position = at * slots + slot
      prove done <= position < @entries.size and entry == @entries[position]

      proof next_between(@entries, done, position, first, last, left_out)
      if not skip_to(left_out, entry.word, edit next_out) { out.push(entry) }
      spec done = position + 1
      left = masks.clear_first_set_bit(left)
    }

    if @last_word(at) >= last { break }
  }

  proof none_between(@entries, done, @entries.size, first, last, left_out)
}

// No word of the book is numbered above this.
pub fn WordList.highest_word(self) -> u32 {
  claim every entry in @entries { entry.word <= result }

  if @total.words == 0 { 0 } else { @last_word(@block_count() - 1) }
}

// The blocks that may have words from `first` to `last`.
pub inline fn WordList.blocks_between(self, first: u32, last: u32) -> Blocks {
  claim if first <= last { result.has_all(@entries, first, last) }

  Blocks { start: u32(@find_block(first)), end: u32(min(@find_block(last) + 1, @block_count())) }
}

// Unpacks a block's words and uses. A slot past the end of the list has no uses.
pub inline fn WordList.unpack(self, at: Size) -> (Row, Row) {
  claim if at * slots < @entries.size {
    rows_hold(result.0, result.1, in_blocks(@entries, at, at + 1))
  }

  block = @block(at)
  filled = @only_filled(at, u32.max_value())
  var uses = block.uses()
  for k in 0..slots {
    uses[k] = if (filled >> k) & 1 != 0 { uses[k] } else { 0 }
  }

  (@words_in(block, at), uses)
}

// The uses in this block and all later ones.
pub inline fn WordList.uses_from(self, at: Size) -> u32 {
  claim result == total_uses(@entries[min(at * slots, @entries.size)..])

  if at < @block_count() { u32(@total.uses - @uses_before(at)) } else { 0 }
}

pub inline fn WordList.prefetch_blocks(self, blocks: Blocks) {
  if blocks.start == blocks.end { return }
  for line in 0..3 { @bytes.prefetch(@start(blocks.start) + line * cache_line) }
}

// Starts loading the list into the cache, or the first part of a long one.
pub inline fn WordList.prefetch(self) {
  for line in 0..min(@block_count() + 1, 32) { @bytes.prefetch(line * cache_line) }
}

// Starts loading the skip table into the cache.
pub inline fn WordList.prefetch_table(self) {
  for at in 0..table_bytes_per_block * @block_count() by cache_line { @bytes.prefetch(at) }
}

// Starts loading the block that a skip to this word will read.
pub inline fn WordList.prefetch_block(self, word: u32) {
  at = @find_block(word)
  if at == @block_count() { return }
  @bytes.prefetch(@start(at))
  @bytes.prefetch(@start(at) + cache_line - 1)
}

// Returns the first block that ends at or after the word, or else the number of blocks. It has no
// branch that depends on the words, since those couldn't be predicted.
inline fn WordList.find_block(self, word: u32) -> Size {
  claim result <= @block_count()
  claim every i in 0..min(result * slots, @entries.size) { @entries[i].word < word }
  claim result == @block_count() or last_of(@entries, result) >= word

  var at = 0, left = @block_count()
  while left > slots {
    invariant at == 0 or last_of(@entries, at - 1) < word
    invariant at + left == @block_count() or last_of(@entries, at + left) >= word

    half = left / 2
    at += half * Int(@last_word(at + half - 1) < word)
    left -= half
  }

  if 4 * (at + slots) > @bytes.size {
    while at < @block_count() and @last_word(at) < word { at += 1 }

    return at
  }

  last_words = @bytes[4 * at..4 * (at + slots)]
  below = low_bits(masks.bitmask_x32(k => last_words.load_le32(4 * k) < word), left)
  prove every k in 0..left { last_words.load_le32(4 * k) == last_of(@entries, at + k) } by {
    table_has(@bytes, @entries, at + k)
  }

  proof blocks_below(@entries, at, left, word, below)
  at + below.count_ones()
}

inline fn WordList.block_count(self) -> Size { Int(@total.words).ceil_div(slots) }

inline fn WordList.last_word(self, at: Size) -> u32 {
  claim if at < @block_count() { result == last_of(@entries, at) }

  @bytes.load_le32(4 * at)
}

inline fn WordList.words_in(self, block: Block, at: Size) -> Row {
  claim if block.holds(@entries, at * slots) {
    every k in 0..min(slots, @entries.size - at * slots) {
      result[k] == @entries[at * slots + k].word
    }
  }

  block.numbers(if at == 0 { 0 } else { @last_word(at - 1) + 1 })
}

inline fn WordList.uses_before(self, at: Size) -> Int {
  claim if at < @block_count() { result == total_uses(@entries[..at * slots]) } by {
    table_has(@bytes, @entries, at)
  }

  @bytes.load_le32(4 * @block_count() + 8 * at)
}

inline fn WordList.start(self, at: Size) -> Size {
  @bytes.load_le32(4 * @block_count() + 8 * at + 4)
}

inline fn WordList.block(self, at: Size) -> Block {
  claim if at < @block_count() { result.holds(@entries, at * slots) } by {
    block.block_reads_back(@bytes, @start(at), @entries, at * slots)
  }

  Block.at(@bytes, @start(at))
}

// Clears the bits of the block's slots that hold no entry.
inline fn WordList.only_filled(self, at: Size, mask: u32) -> u32 {
  claim every k in 0..slots {
    has_bit32(result, k) == (has_bit32(mask, k) and at * slots + k < @entries.size)
  }

  low_bits(mask, min(@total.words - at * slots, slots))
}

inline fn low_bits(mask: u32, count: Int) -> u32 {
  claim every k in 0..slots { has_bit32(result, k) == (has_bit32(mask, k) and k < count) }

  mask & u32((u64(1) << count) - 1)
}

inline fn either(a: u32, b: u32) -> u32 {
  claim every k in 0..slots { has_bit32(result, k) == (has_bit32(a, k) or has_bit32(b, k)) }

  a | b
}

// Moves `next` past the rising words that are below this one, and says whether they have it.
inline fn skip_to(rising: [u32], word: u32, edit next: Size) -> Bool {
  proved require is_rising(rising), next <= rising.size, next == 0 or rising[next - 1] < word
  claim next <= rising.size and (next == 0 or rising[next - 1] < word)
  claim result == rising.has(word)

  while next < rising.size and rising[next] < word { next += 1 }
  rising.get(next) == word
}
