// One book's vocabulary: a compressed, rising list of word numbers, with running counts of use.
//
// The entries are cut into blocks of 32. A skip table holds each block's last word, and the number
// of uses that come before the block. The block itself is two rows of 32 fields, lowest bit first:
//
//   how far each word is below the block's last word
//   the running count of uses within the block, up to and including each word
//
// A row's fields are all as wide as its largest needs, and a short block is filled up with zeros.
// No field depends on its neighbor, so a skip searches the packed bits and never unpacks a block.

const block_size = 32

// Each field is read with one 64-bit load, which can reach this far past the last row.
const spare_bytes = 8

// The most running words that a book can have, since the running counts are 32 bits.
pub const max_uses = 0xffff_ffff

type Width = u8 where it <= 32
type Slot = Int where 0 <= it < block_size

// A word's number, and how often the book uses it.
pub data Entry { word: u32, uses: u32 }

// A number of different words, and how often they're used in all.
pub data Tally { words: u32 = 0, uses: u32 = 0 }

// A row of 32 fields takes 4 bytes for each bit of its width, so `start` counts in fours.
type Block { uses_before: u32, start: u32, word_width: Width, uses_width: Width }

pub type WordList {
  last_words: List<u32>,
  blocks: List<Block>,
  packed: List<u8>,
  pub readonly total: Tally,
}

pub fn WordList.pack(entries: [Entry]) -> WordList {
  require every i in 1..entries.size { entries[i - 1].word < entries[i].word }
  require entries.all(entry => entry.uses > 0)
  require entries.sum(entry => Int(entry.uses)) <= max_uses

  var last_words = List<u32>(), blocks = List<Block>(), packed = List<u8>(), uses_before = u32(0)
  for chunk in entries.chunks(block_size) {
    last_word = chunk[chunk.size - 1].word
    var distances = [u32(0); block_size], running = [u32(0); block_size], uses = u32(0)
    for slot, entry in chunk {
      uses += entry.uses
      distances[slot] = last_word - entry.word
      running[slot] = uses
    }

    block = Block {
      uses_before,
      start: u32(packed.size / 4),
      word_width: width_of(distances[0]),
      uses_width: width_of(uses),
    }

    put_row(distances, block.word_width, edit packed)
    put_row(running, block.uses_width, edit packed)
    last_words.push(last_word)
    blocks.push(block)
    uses_before += uses
  }

  packed.grow_by(spare_bytes, 0)
  last_words.shrink_to_fit()
  blocks.shrink_to_fit()
  packed.shrink_to_fit()
  WordList {
    last_words,
    blocks,
    packed,
    total: Tally { words: u32(entries.size), uses: uses_before },
  }
}

// Counts the words that are numbered below `word`, in one skip.
pub inline fn WordList.below(self, word: u32) -> Tally {
  at = @find_block(word)
  if at == @blocks.size { return @total }
  block = @blocks[at]
  slot = @find_slot(block, @last_words[at] - word)
  Tally { words: u32(at * block_size + slot), uses: block.uses_before + @uses_before(block, slot) }
}

// Returns how often the book uses a word, in one skip.
pub inline fn WordList.uses_of(self, word: u32) -> u32 {
  at = @find_block(word)
  if at == @blocks.size { return 0 }
  block = @blocks[at]
  distance = @last_words[at] - word
  slot = @find_slot(block, distance)
  uses = @uses_through(block, slot) - @uses_before(block, slot)
  uses * u32(@distance(block, slot) == distance)
}

// Counts those of the words that the book uses, in one skip each. They mustn't repeat.
pub fn WordList.tally(self, words: [u32]) -> Tally {
  var tally = Tally {}
  for word in words {
    uses = @uses_of(word)
    tally.words += u32(uses > 0)
    tally.uses += uses
  }

  tally
}

// Unpacks the entries whose words are numbered `first` or higher.
pub fn WordList.entries_from(self, first: u32) -> List<Entry> {
  skipped = Int(@below(first).words)
  List.filled_by(@total.words - skipped, i => @entry(skipped + i))
}

// The memory that the list holds on the heap.
pub fn WordList.size_in_bytes(self) -> Int {
  4 * @last_words.size + 12 * @blocks.size + @packed.size
}

fn WordList.entry(self, position: Size) -> Entry {
  at = position / block_size
  slot = position % block_size
  block = @blocks[at]
  Entry {
    word: @last_words[at] - @distance(block, slot),
    uses: @uses_through(block, slot) - @uses_before(block, slot),
  }
}

// Returns the first block that ends at or after the word, or else the number of blocks.
inline fn WordList.find_block(self, word: u32) -> Size {
  @last_words.partition_point(last_word => last_word < word)
}

// Returns the first slot whose word is at most `distance` below the block's last. That word's own
// distance is 0, so the search never ends in the filling. It has no branches to mispredict.
inline fn WordList.find_slot(self, block: Block, distance: u32) -> Slot {
  var slot = 0
  for step in [16, 8, 4, 2, 1] {
    slot += step * Int(@distance(block, slot + step - 1) > distance)
  }

  slot
}

inline fn WordList.distance(self, block: Block, slot: Slot) -> u32 {
  field(@packed, block.start, block.word_width, slot)
}

inline fn WordList.uses_through(self, block: Block, slot: Slot) -> u32 {
  field(@packed, Int(block.start) + block.word_width, block.uses_width, slot)
}

inline fn WordList.uses_before(self, block: Block, slot: Slot) -> u32 {
  @uses_through(block, max(slot - 1, 0)) * u32(slot > 0)
}

fn width_of(largest: u32) -> Width { u8(u64(largest).bit_width()) }

// Collects bits in a 64-bit word, and writes them 32 at a time. A whole row leaves none over.
fn put_row(row: [u32; block_size], width: Width, edit packed: List<u8>) {
  var pending = u64(0), pending_bits = 0
  for value in row {
    pending |= u64(value) << pending_bits
    pending_bits += width
    if pending_bits >= 32 {
      packed.put_le32(u32.wrap(pending))
      pending >>= 32
      pending_bits -= 32
    }
  }
}

inline fn field(packed: [u8], row_start: Size, width: Width, slot: Slot) -> u32 {
  bit = slot * width
  bits = packed.load_le64(4 * row_start + bit / 8) >> (bit % 8)
  u32.wrap(bits & ((u64(1) << width) - 1))
}
