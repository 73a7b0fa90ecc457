// One book's vocabulary: a compressed, rising list of word numbers, with running counts of use.
//
// The entries are cut into blocks of 32 (block.stet), and a skip table comes before them:
//
//   4 bytes a block   its last word
//   8 bytes a block   the running count of uses before it, and where it starts
//   the blocks
import masks
import ./block { Block, Draft, Row, slots }
import ./entries { Entry }

const table_bytes_per_block = 12
const cache_line = 64

// The most running words that a book can have, since the running counts are 32 bits.
pub const max_uses = 0xffff_ffff

// A number of different words, and how often they're used in all.
pub data Tally { words: u32 = 0, uses: u32 = 0 }

// A range of blocks, without its end.
pub data Blocks { start: u32, end: u32 }

// The bytes may run on past the end of the list.
pub type WordList { bytes: [u8], pub readonly total: Tally }

// Reads what `pack` wrote and returned.
pub inline fn WordList.at(bytes: [u8], total: Tally) -> WordList { WordList { bytes, total } }

// The bytes that `pack` needs.
pub simd fn packed_size(words: [u32], uses: [u32]) -> Size {
  require uses.size == words.size

  var size = table_bytes_per_block * words.size.ceil_div(slots)
  for first in 0..words.size by slots { size += Draft.of(words, uses, first).size_in_bytes() }
  size
}

// Packs rising words, each with the uses at the same position, and returns their total.
pub simd fn pack(words: [u32], uses: [u32], edit bytes: [u8]) -> Tally {
  require uses.size == words.size
  require every i in 1..words.size { words[i - 1] < words[i] }
  require every count in uses { count > 0 }

  block_count = words.size.ceil_div(slots)
  var start = table_bytes_per_block * block_count, running = 0
  for at in 0..block_count {
    first = at * slots
    end = min(first + slots, words.size)
    bytes.store_le32(4 * at, words[end - 1])
    bytes.store_le32(4 * block_count + 8 * at, u32(running))
    bytes.store_le32(4 * block_count + 8 * at + 4, u32(start))
    draft = Draft.of(words, uses, first)
    draft.write(edit bytes, start)
    start += draft.size_in_bytes()
    running += draft.repeat_count() + end - first
  }

  Tally { words: u32(words.size), uses: u32(running) }
}

// Counts the book's words that are numbered below this one, with one skip.
pub inline fn WordList.tally_below(self, word: u32) -> Tally {
  at = @find_block(word)
  if at == @block_count() { return @total }
  block = @block(at)
  words = block.numbers(@floor(at))
  below = masks.bitmask_x32(k => words[k] < word) & @filled_slots(at)
  Tally {
    words: u32(at * slots + below.count_ones()),
    uses: u32(@uses_before(at) + block.uses_in(below)),
  }
}

// Counts those of the rising words that the book has, with one skip for each block that they reach.
pub inline fn WordList.tally_of(self, wanted: [u32]) -> Tally {
  var found_words = 0, found_uses = 0, next: Size = 0
  while next < wanted.size {
    at = @find_block(wanted[next])
    if at == @block_count() { break }
    block = @block(at)
    words = block.numbers(@floor(at))
    last_word = @last_word(at)
    var found = u32(0)
    while next < wanted.size and wanted[next] <= last_word {
      word = wanted[next]
      found |= masks.bitmask_x32(k => words[k] == word)
      next += 1
    }

    found &= @filled_slots(at)
    found_words += found.count_ones()
    found_uses += block.uses_in(found)
  }

  Tally { words: u32(found_words), uses: u32(found_uses) }
}

// Calls visit with each entry whose word is numbered from `first` to `last`, lowest first.
pub inline fn WordList.each_between(self, first: u32, last: u32, visit: fn(Entry)) {
  for at in @find_block(first)..@block_count() {
    block = @block(at)
    words = block.numbers(@floor(at))
    uses = block.uses()
    var left =
      u64(masks.bitmask_x32(k => (first <= words[k]) & (words[k] <= last)) & @filled_slots(at))
    while left != 0 {
      slot = masks.first_set_bit(left)
      visit(Entry { word: words[slot], uses: uses[slot] })
      left = masks.clear_first_set_bit(left)
    }

    if @last_word(at) >= last { break }
  }
}

// The blocks that may have words from `first` to `last`.
pub inline fn WordList.blocks_between(self, first: u32, last: u32) -> Blocks {
  Blocks { start: u32(@find_block(first)), end: u32(min(@find_block(last) + 1, @block_count())) }
}

// Unpacks a block's words and uses. A slot past the end of the list has no uses.
pub inline fn WordList.unpack(self, at: Size) -> (Row, Row) {
  block = @block(at)
  filled = @filled_slots(at)
  var uses = block.uses()
  for k in 0..slots {
    uses[k] = if (filled >> k) & 1 != 0 { uses[k] } else { 0 }
  }

  (block.numbers(@floor(at)), uses)
}

// The uses in this block and all later ones.
pub inline fn WordList.uses_from(self, at: Size) -> u32 {
  if at < @block_count() { u32(@total.uses - @uses_before(at)) } else { 0 }
}

pub inline fn WordList.prefetch_blocks(self, blocks: Blocks) {
  if blocks.start == blocks.end { return }
  for line in 0..3 { @bytes.prefetch(@start(blocks.start) + line * cache_line) }
}

// Starts loading the list into the cache, or the first part of a long one.
pub inline fn WordList.prefetch(self) {
  for line in 0..min(@block_count() + 1, 32) { @bytes.prefetch(line * cache_line) }
}

// Starts loading the skip table into the cache.
pub inline fn WordList.prefetch_table(self) {
  for at in 0..table_bytes_per_block * @block_count() by cache_line { @bytes.prefetch(at) }
}

// Starts loading the block that a skip to this word will read.
pub inline fn WordList.prefetch_block(self, word: u32) {
  at = @find_block(word)
  if at == @block_count() { return }
  @bytes.prefetch(@start(at))
  @bytes.prefetch(@start(at) + cache_line - 1)
}

// Returns the first block that ends at or after the word, or else the number of blocks. It has no
// branch that depends on the words, since those couldn't be predicted.
inline fn WordList.find_block(self, word: u32) -> Size {
  var at = 0, left = @block_count()
  while left > slots {
    half = left / 2
    at += half * Int(@last_word(at + half - 1) < word)
    left -= half
  }

  if 4 * (at + slots) > @bytes.size {
    while at < @block_count() and @last_word(at) < word { at += 1 }
    return at
  }

  last_words = @bytes[4 * at..4 * (at + slots)]
  below = u64(masks.bitmask_x32(k => last_words.load_le32(4 * k) < word))
  at + (below & ((u64(1) << left) - 1)).count_ones()
}

inline fn WordList.block_count(self) -> Size { Int(@total.words).ceil_div(slots) }

inline fn WordList.last_word(self, at: Size) -> u32 { @bytes.load_le32(4 * at) }

inline fn WordList.floor(self, at: Size) -> u32 {
  if at == 0 { 0 } else { @last_word(at - 1) + 1 }
}

inline fn WordList.uses_before(self, at: Size) -> Int {
  @bytes.load_le32(4 * @block_count() + 8 * at)
}

inline fn WordList.start(self, at: Size) -> Size {
  @bytes.load_le32(4 * @block_count() + 8 * at + 4)
}

inline fn WordList.block(self, at: Size) -> Block { Block.at(@bytes, @start(at)) }

// A bit for each slot of the block that holds an entry.
inline fn WordList.filled_slots(self, at: Size) -> u32 {
  u32((u64(1) << min(@total.words - at * slots, slots)) - 1)
}
