// For a band of words, a sparse table of which books use each word, and how often.
//
// A word and a book make one number, a cell, with the word in its upper bits. The cells that are
// used are a rising list, packed in the same blocks as a book's words. Both are counted from 0.
import ./block { Block, Draft, slots }
import ./scale

// With a band's words, this many books fit a cell in 32 bits.
pub const max_books = 4096

// The directory has an entry for about this many cells, or else for each word.
const cells_per_start = 64
const cache_line = 64

pub type BookBits = Int where 0 <= it <= 12

// A number for each book. These wrap, so that a weight can stand for -1.
pub type Sums = [u32; max_books]

// Where a block is, and the lowest cell that it could have.
type Start { at: u32, floor: u32 }

pub type Postings {
  book_bits: BookBits,

  // For each group of words, the first block that has one of them, or a later word.
  group_bits: Int where 0 <= it <= 16,
  directory: List<Start>,
  bytes: List<u8>,
}

// Space to sort in, which one core can use for one band after another.
pub data Scratch { places: List<u32> = [], cells: List<u32> = [], uses: List<u32> = [] }

// The cells have to be in the order of their books, each with the uses at the same position.
pub fn Postings.new(
  cells: [u32],
  uses: [u32],
  word_count: Size,
  book_bits: BookBits,
  edit scratch: Scratch,
) -> Postings {
  require uses.size == cells.size, 0 < word_count <= scale.max_width

  count = cells.size
  scratch.places.clear()
  scratch.places.grow_to(word_count, 0)
  scratch.cells.grow_to(count + 1, 0)
  scratch.uses.grow_to(count + 1, 0)
  sort_by_word(
    cells,
    uses,
    book_bits,
    edit scratch.places,
    edit scratch.cells[..count],
    edit scratch.uses[..count],
  )

  // One last cell, past every word, ends each search before the filling of a short block.
  (scratch.cells[count], scratch.uses[count]) = (u32(word_count << book_bits), 1)
  pack(scratch.cells[..=count], scratch.uses[..=count], word_count, book_bits)
}

// Adds each book's uses of the word, times the weight, to that book's sum.
pub inline fn Postings.add_uses(self, word: u16, weight: u32, edit sums: Sums) {
  first_cell = u32(word) << @book_bits
  book_count = u32(1) << @book_bits
  start = @directory[@group_of(word)]
  var at = Int(start.at), floor = start.floor
  while floor < first_cell + book_count {
    block = Block.at(@bytes, at)
    @bytes.prefetch(at + 3 * cache_line)
    cells = block.numbers(floor)
    floor = cells[slots - 1] + 1
    at += block.size_in_bytes()
    if floor <= first_cell { continue }

    // The cells of other words add nothing.
    var books = [u32(0); slots], amounts = block.uses()
    for k in 0..slots {
      books[k] = cells[k] -% first_cell
      amounts[k] = if books[k] < book_count { amounts[k] *% weight } else { 0 }
      books[k] %= max_books
    }

    for k in 0..slots { sums[books[k]] +%= amounts[k] }
  }
}

pub inline fn Postings.prefetch_directory(self, word: u16) { @directory.prefetch(@group_of(word)) }

pub inline fn Postings.prefetch_blocks(self, word: u16) {
  at = Int(@directory[@group_of(word)].at)
  for line in 0..3 { @bytes.prefetch(at + line * cache_line) }
}

pub fn Postings.size_in_bytes(self) -> Int { 8 * @directory.size + @bytes.size }

inline fn Postings.group_of(self, word: u16) -> Size { Int(word) >> @group_bits }

// A counting sort, which leaves each word's books in order. `places` starts with a 0 for each word.
simd fn sort_by_word(
  cells: [u32],
  uses: [u32],
  book_bits: BookBits,
  edit places: [u32],
  edit sorted_cells: [u32],
  edit sorted_uses: [u32],
) {
  require uses.size == cells.size, sorted_uses.size == sorted_cells.size

  for cell in cells { places[cell >> book_bits] += 1 }
  var total = u32(0)
  for edit place in places { (place, total) = (total, total + place) }
  for i, cell in cells {
    place = places[cell >> book_bits]
    places[cell >> book_bits] = place + 1
    (sorted_cells[place], sorted_uses[place]) = (cell, uses[i])
  }
}

simd fn pack(cells: [u32], uses: [u32], word_count: Size, book_bits: BookBits) -> Postings {
  require uses.size == cells.size, cells.size > 0

  var size = 0
  for first in 0..cells.size by slots { size += Draft.of(cells, uses, first).size_in_bytes() }

  group_bits = min(u64(word_count * cells_per_start / cells.size).bit_width(), 16)
  group_count = word_count.ceil_div(1 << group_bits)
  var bytes = List.filled(size, u8(0)), directory = List<Start>(), at = 0, floor = u32(0)
  directory.reserve_exact(group_count)
  for first in 0..cells.size by slots {
    draft = Draft.of(cells, uses, first)
    draft.write(edit bytes, at)
    last_cell = cells[min(first + slots, cells.size) - 1]
    reached = min(Int(last_cell >> (book_bits + group_bits)) + 1, group_count)
    while directory.size < reached { directory.push(Start { at: u32(at), floor }) }
    (at, floor) = (at + draft.size_in_bytes(), last_cell + 1)
  }

  Postings { book_bits, group_bits, directory, bytes }
}
