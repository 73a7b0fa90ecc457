// One book's vocabulary: a compressed, rising list of word numbers, with running counts of use.
//
// The entries are cut into blocks of 32. A skip table holds each block's last word, and the number
// of uses that come before the block. In the block, a word is stored as its distance below that
// last word:
//
//   32 bytes   the top eight bits of each distance
//   32 fields  the rest of each distance, and above it the block's running count of uses, up to and
//              including that word. They're packed lowest bit first, as narrow as the block allows
//
// A short block is filled up with zeros. No entry depends on its neighbor, so a skip never unpacks
// a block: one vector comparison with the 32 bytes takes it to the right entry, or very near.
import masks

const block_size = 32

// Each field is read with one 64-bit load, which can reach this far past the last block.
const spare_bytes = 8

const cache_line = 64
const block_bytes = 12  // The size of a Block, in the skip table.

// The most running words that a book can have, since the running counts are 32 bits.
pub const max_uses = 0xffff_ffff

type Slot = Int where 0 <= it < block_size

// A word's number, and how often the book uses it.
pub data Entry { word: u32, uses: u32 }

// A number of different words, and how often they're used in all.
pub data Tally { words: u32 = 0, uses: u32 = 0 }

// What a skip to a word finds: the book's words with lower numbers, and the uses of that word.
pub data Landing { below: Tally, uses: u32 }

type Block {
  uses_before: u32,
  start: u32,  // This counts in fours, since each bit of the fields' width takes four bytes.
  low_width: u8 where it <= 24,
  field_width: u8 where it <= 56,
}

pub type WordList {
  last_words: List<u32>,
  blocks: List<Block>,
  packed: List<u8>,
  pub readonly total: Tally,
}

pub fn WordList.pack(entries: [Entry]) -> WordList {
  require every i in 1..entries.size { entries[i - 1].word < entries[i].word }
  require entries.all(entry => entry.uses > 0)
  require entries.sum(entry => Int(entry.uses)) <= max_uses

  var last_words = List<u32>(), blocks = List<Block>(), packed = List<u8>(), uses_before = u32(0)
  for chunk in entries.chunks(block_size) {
    last_word = chunk[chunk.size - 1].word
    uses = u32(chunk.sum(entry => entry.uses))
    low_width = u8(max(u64(last_word - chunk[0].word).bit_width() - 8, 0))
    field_width = u8(low_width + u64(uses).bit_width())
    block = Block { uses_before, start: u32(packed.size / 4), low_width, field_width }
    put_block(chunk, last_word, block, edit packed)
    last_words.push(last_word)
    blocks.push(block)
    uses_before += uses
  }

  packed.grow_by(spare_bytes, 0)
  last_words.shrink_to_fit()
  blocks.shrink_to_fit()
  packed.shrink_to_fit()
  total = Tally { words: u32(entries.size), uses: uses_before }
  WordList { last_words, blocks, packed, total }
}

pub inline fn WordList.skip_to(self, word: u32) -> Landing {
  at = @find_block(word)
  if at == @blocks.size { return Landing { below: @total, uses: 0 } }
  block = @blocks[at]
  wanted = @last_words[at] - word

  // The last word's own distance is 0, so neither search runs into the filling. A word that's well
  // below the block's first has a distance too large for a byte, and belongs at the first slot.
  tops = @tops(block)
  top = u8(min(wanted >> block.low_width, 255))
  var slot: Slot = masks.bitmask_x32(k => tops[k] <= top).trailing_zeros()
  while @distance(block, slot) > wanted { slot += 1 }

  before = @uses_before(block, slot)
  Landing {
    below: Tally { words: u32(at * block_size + slot), uses: block.uses_before + before },
    uses: (@uses_through(block, slot) - before) * u32(@distance(block, slot) == wanted),
  }
}

// Starts loading the skip table into the cache.
pub inline fn WordList.prefetch_table(self) {
  for at in 0..@last_words.size by cache_line / 4 { @last_words.prefetch(at) }
  for at in 0..@blocks.size by cache_line / block_bytes { @blocks.prefetch(at) }
}

// Starts loading the block that a skip to this word will read.
pub inline fn WordList.prefetch_block(self, word: u32) {
  block = @blocks.get(@find_block(word)) else return
  @packed.prefetch(4 * Int(block.start))
  @packed.prefetch(4 * Int(block.start) + cache_line)
}

// Unpacks the entries whose words are numbered `first` or higher.
pub fn WordList.entries_from(self, first: u32) -> List<Entry> {
  skipped = Int(@skip_to(first).below.words)
  List.filled_by(@total.words - skipped, i => @entry(skipped + i))
}

// The memory that the list holds on the heap.
pub fn WordList.size_in_bytes(self) -> Int {
  4 * @last_words.size + block_bytes * @blocks.size + @packed.size
}

fn WordList.entry(self, position: Size) -> Entry {
  at = position / block_size
  slot = position % block_size
  block = @blocks[at]
  Entry {
    word: @last_words[at] - @distance(block, slot),
    uses: @uses_through(block, slot) - @uses_before(block, slot),
  }
}

// Returns the first block that ends at or after the word, or else the number of blocks.
inline fn WordList.find_block(self, word: u32) -> Size {
  @last_words.partition_point(last_word => last_word < word)
}

inline fn WordList.distance(self, block: Block, slot: Slot) -> u32 {
  low = @field(block, slot) & low_bits(block.low_width)
  (u32(@tops(block)[slot]) << block.low_width) | u32(low)
}

inline fn WordList.uses_through(self, block: Block, slot: Slot) -> u32 {
  u32(@field(block, slot) >> block.low_width)
}

// This has no branch, since the first slot comes up too often and too randomly to predict.
inline fn WordList.uses_before(self, block: Block, slot: Slot) -> u32 {
  @uses_through(block, max(slot - 1, 0)) * u32(slot > 0)
}

inline fn WordList.tops(self, block: Block) -> [u8] {
  start = 4 * Int(block.start)
  @packed[start..start + block_size]
}

inline fn WordList.field(self, block: Block, slot: Slot) -> u64 {
  bit = slot * block.field_width
  bits = @packed.load_le64(4 * Int(block.start) + block_size + bit / 8) >> (bit % 8)
  bits & low_bits(block.field_width)
}

inline fn low_bits(width: u8) -> u64 { (u64(1) << width) - 1 }

fn put_block(chunk: [Entry], last_word: u32, block: Block, edit packed: List<u8>) {
  var tops = [u8(0); block_size], fields = [u8(0); 7 * block_size + spare_bytes], running = u64(0)
  for slot, entry in chunk {
    distance = last_word - entry.word
    running += entry.uses
    tops[slot] = u8(distance >> block.low_width)
    field = (running << block.low_width) | (u64(distance) & low_bits(block.low_width))
    bit = slot * block.field_width
    fields.store_le64(bit / 8, u64(fields[bit / 8]) | (field << (bit % 8)))
  }

  packed.extend(tops)
  packed.extend(fields[..4 * Int(block.field_width)])
}
