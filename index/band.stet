// For a band of words, how often each book of a shelf uses each one.
//
// A shelf has its books in order of their vocabulary, largest first, so the first books use most of
// a band's words. Those get a row for each word, with four bits for each book, which vector code
// adds up. The other books, and any count that's too large for four bits, are in the postings.
import masks
import ./block { Row, slots }
import ./postings { BookBits, Postings, Sums }
import ./scale
import ./word_list { Blocks, WordList }

// A row is made of groups. A group's byte has one book in its low half, and the book 32 after that
// in its high half.
const group_books = 64
const group_bytes = 32
const max_in_row = 15

// A group of books gets rows if they use at least one word of the band in this many.
const least_density = 5

const cache_line = 64
const spare_cells = 4096

// A band has a mark at the start of each quarter.
pub const mark_count = 4

// A count at a mark that's this large stands for any larger one too.
pub const many = 0xffff

pub type Band {
  first_word: u32,
  row_bytes: Size,
  rows: List<u8>,
  postings: Postings,

  // For each mark and then each book, the uses of all the words from that mark on. It's empty if
  // no level needs it.
  beyond_marks: List<u16>,
}

// Space that one core can use for one band after another.
pub type Scratch { listed: Listed, sorting: postings.Scratch }

pub fn Scratch.new() -> Scratch { Scratch { listed: Listed {}, sorting: postings.Scratch {} } }

// The cells that are bound for the postings, book by book. The lists have room to spare.
data Listed { cells: List<u32> = [], uses: List<u32> = [], count: Size = 0 }

// What's needed to put an entry in its place.
data Layout { first_word: u32, word_count: u32, row_bytes: Size, book_bits: BookBits }

// The books are in the shelf's order.
pub fn Band.new(
  books: [WordList],
  first_word: u32,
  word_count: Size,
  has_marks: Bool,
  edit scratch: Scratch,
) -> Band {
  require books.size > 0, 0 < word_count <= scale.max_width

  ranges = find_blocks(books, first_word, u32(first_word + word_count - 1))
  row_bytes = group_bytes * dense_groups(ranges, word_count)
  book_bits = u64(books.size - 1).bit_width()
  layout = Layout { first_word, word_count: u32(word_count), row_bytes, book_bits }
  var rows = List.filled(word_count * row_bytes, u8(0))
  var beyond_marks = List.filled(if has_marks { mark_count * books.size } else { 0 }, u16(0))
  edit listed = scratch.listed
  listed.count = 0
  copy_books(books, ranges, layout, edit rows, edit listed, edit beyond_marks)

  (cells, uses) = (listed.cells[..listed.count], listed.uses[..listed.count])
  sparse = Postings.new(cells, uses, word_count, book_bits, edit scratch.sorting)
  Band { first_word, row_bytes, rows, postings: sparse, beyond_marks }
}

pub fn Band.beyond(self, mark: Size) -> [u16] {
  @beyond_marks.chunk(mark, @beyond_marks.size / mark_count)
}

// Adds each book's uses of the word, times the weight, to that book's sum.
pub inline fn Band.add_uses(self, word: u32, weight: u32, edit sums: Sums) {
  row = @rows.chunk(@place_of(word), @row_bytes)
  for group in 0..row.size / group_bytes {
    bytes = row[group * group_bytes..(group + 1) * group_bytes]
    edit some_sums = sums[group * group_books..(group + 1) * group_books]
    for k in 0..group_bytes { some_sums[k] +%= u32(bytes[k] & 15) *% weight }
    for k in 0..group_bytes { some_sums[group_bytes + k] +%= u32(bytes[k] >> 4) *% weight }
  }

  @postings.add_uses(@place_of(word), weight, edit sums)
}

// These two start loading what `add_uses` will read. The second reads what the first loads.
pub inline fn Band.prefetch_directory(self, word: u32) {
  @postings.prefetch_directory(@place_of(word))
}

pub inline fn Band.prefetch_uses(self, word: u32) {
  @postings.prefetch_blocks(@place_of(word))
  for at in 0..@row_bytes by cache_line { @rows.prefetch(Int(@place_of(word)) * @row_bytes + at) }
}

pub fn Band.size_in_bytes(self) -> Int {
  @rows.size + @postings.size_in_bytes() + 2 * @beyond_marks.size
}

inline fn Band.place_of(self, word: u32) -> u16 { u16(word - @first_word) }

simd fn find_blocks(books: [WordList], first: u32, last: u32) -> List<Blocks> {
  List.filled_by(books.size, place => {
    if books.get(place + 8) is some(coming) { coming.prefetch_table() }
    books[place].blocks_between(first, last)
  })
}

simd fn copy_books(
  books: [WordList],
  ranges: [Blocks],
  layout: Layout,
  edit rows: [u8],
  edit listed: Listed,
  edit beyond_marks: [u16],
) {
  for place, blocks in ranges {
    if ranges.get(place + 4) is some(coming) { books[place + 4].prefetch_blocks(coming) }
    book = books[place]
    listed.make_room(slots * Int(blocks.end - blocks.start))

    // These are the uses before each mark, in the blocks that are unpacked. No sum wraps.
    var covered = [[u32(0); slots]; mark_count]
    for at in blocks.start..blocks.end {
      (words, uses) = book.unpack(at)
      for mark in 0..mark_count {
        limit = layout.first_word +% u32(mark) *% (layout.word_count / mark_count)
        for k in 0..slots {
          covered[mark][k] +%= if words[k] < limit { uses[k] } else { 0 }
        }
      }

      copy_block(words, uses, place, layout, edit rows, edit listed)
    }

    if beyond_marks.is_empty() { continue }
    rest = book.uses_from(blocks.start)
    for mark in 0..mark_count {
      var sum = u32(0)
      for k in 0..slots { sum +%= covered[mark][k] }
      beyond_marks[mark * books.size + place] = u16(min(rest - sum, many))
    }
  }
}

// Only the slots that are in the band are copied, so it doesn't matter that the others' numbers
// wrap.
inline fn copy_block(
  words: Row,
  uses: Row,
  place: Size,
  layout: Layout,
  edit rows: [u8],
  edit listed: Listed,
) {
  var offsets = [u32(0); slots], cells = [u32(0); slots]
  for k in 0..slots { offsets[k] = words[k] -% layout.first_word }
  for k in 0..slots { cells[k] = (offsets[k] <<% layout.book_bits) | u32(place) }
  inside = masks.bitmask_x32(k => (offsets[k] < layout.word_count) & (uses[k] != 0))
  from = inside.trailing_zeros() % slots
  if place >= 2 * layout.row_bytes {
    listed.extend(cells, uses, from, inside.count_ones())
    return
  }

  column = u32(place / group_books * group_bytes + place % group_bytes)
  shift = 4 * (place / group_bytes % 2)
  var targets = [u32(0); slots], halves = [u32(0); slots]
  for k in 0..slots { targets[k] = offsets[k] *% u32(layout.row_bytes) +% column }
  for k in 0..slots {
    halves[k] = if uses[k] > max_in_row { 0 } else { uses[k] <<% shift }
  }

  for k in from..min(from + inside.count_ones(), slots) { rows[targets[k]] |= u8.wrap(halves[k]) }

  var large = u64(masks.bitmask_x32(k => uses[k] > max_in_row) & inside)
  while large != 0 {
    k = masks.first_set_bit(large)
    (listed.cells[listed.count], listed.uses[listed.count]) = (cells[k], uses[k])
    listed.count += 1
    large = masks.clear_first_set_bit(large)
  }
}

inline fn Listed.make_room(edit self, more: Size) {
  if @count + more <= @cells.size { return }
  @cells.grow_to(@count + more + spare_cells, 0)
  @uses.grow_to(@cells.size, 0)
}

// Adds `size` slots, starting at `from`. It writes a whole row, which needs no loop or branch.
inline fn Listed.extend(edit self, cells: Row, uses: Row, from: Int, size: Size) {
  require 0 <= from < slots

  var both = [u32(0); 3 * slots]
  for k in 0..slots { (both[k], both[slots + k]) = (cells[k], uses[k]) }
  edit new_cells = @cells[@count..@count + slots]
  for k in 0..slots { new_cells[k] = both[from + k] }
  edit new_uses = @uses[@count..@count + slots]
  for k in 0..slots { new_uses[k] = both[slots + from + k] }
  @count += size
}

// How many groups of books, from the first, are worth a place in the rows. A book's first and last
// blocks are on average half outside the band.
fn dense_groups(ranges: [Blocks], word_count: Size) -> Size {
  var best = 0, best_gain = 0, gain = 0
  for group in 0..ranges.size / group_books {
    blocks = ranges.chunk(group, group_books).sum(range => max(Int(range.end - range.start) - 1, 0))
    gain += least_density * slots * blocks - group_books * word_count
    if gain > best_gain { (best, best_gain) = (group + 1, gain) }
  }

  best
}
