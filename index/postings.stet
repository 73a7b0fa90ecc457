// For a band of words, a sparse table of which books use each word, and how often.
//
// A word and a book make one number, a cell, with the word in its upper bits. The cells that are
// used are a rising list, packed in the same blocks as a book's words. Both are counted from 0.
part proofs/postings

import ./block { Block, Draft, Row, floor_at, slots }
import ./entries { Entry, is_vocabulary, unused, used_once, uses_of, zipped }
import ./scale

// With a band's words, this many books fit a cell in 32 bits.
pub const max_books = 4096

// The directory has an entry for about this many cells, or else for each word.
const cells_per_start = 64
const cache_line = 64

pub type BookBits = Int where 0 <= it <= 12

// A number for each book. These wrap, so that a weight can stand for -1.
pub type Sums = [u32; max_books]

// A sum, after some uses have been added to it with a weight.
pub spec fn weighted(sum: Int, weight: Int, uses: Int) -> Int {
  opaque

  (sum + weight * uses) % (1 << 32)
}

// Where a block is, and the lowest cell that it could have.
type Start { at: u32, floor: u32, block: ProofOnly<Int> }

pub type Postings {
  pub readonly book_bits: BookBits,

  // For each group of words, the first block that has one of them, or a later word.
  group_bits: Int where 0 <= it <= 16,
  directory: List<Start>,
  bytes: List<u8>,

  // For proofs: the cells as entries, where each block starts, and how many words there are.
  pub readonly cells: ProofOnly<List<Entry>>,
  offsets: ProofOnly<List<Int>>,
  pub readonly word_count: ProofOnly<Size>,
}
  claim is_vocabulary(@cells) and ends_past(@cells, @word_count, @book_bits)
  claim @offsets.size == @cells.size.ceil_div(slots) + 1 and has_blocks(@bytes, @offsets, @cells)
  claim every group, start in @directory {
    start.is_for(group, @group_bits + @book_bits, @offsets, @cells)
  }

// Space to sort in, which one core can use for one band after another.
pub data Scratch { places: List<u32> = [], cells: List<u32> = [], uses: List<u32> = [] }

// The cells have to be in the order of their books, each with the uses at the same position.
pub fn Postings.new(
  cells: [u32],
  uses: [u32],
  word_count: Size,
  book_bits: BookBits,
  edit scratch: Scratch,
) -> Postings {
  require uses.size == cells.size, 0 < word_count <= scale.max_width
  spec given = zipped(cells, uses)
  proved require is_in_book_order(given, book_bits)
  claim result.book_bits == book_bits and result.word_count == word_count
  claim every cell in 0..word_count << book_bits {
    uses_of(result.cells, cell) == uses_of(given, cell)
  }

  count = cells.size
  scratch.places.clear()
  scratch.places.grow_to(word_count, 0)
  scratch.cells.grow_to(count + 1, 0)
  scratch.uses.grow_to(count + 1, 0)
  sort_by_word(
    cells,
    uses,
    book_bits,
    edit scratch.places,
    edit scratch.cells[..count],
    edit scratch.uses[..count],
  )

  spec sorted = zipped(scratch.cells[..count], scratch.uses[..count])

  // One last cell, past every word, ends each search before the filling of a short block.
  (scratch.cells[count], scratch.uses[count]) = (u32(word_count << book_bits), 1)
  spec all = zipped(scratch.cells[..=count], scratch.uses[..=count])
  prove all == sorted + [all[count]]
  pack(scratch.cells[..=count], scratch.uses[..=count], word_count, book_bits)
}

// Adds each book's uses of the word, times the weight, to that book's sum.
pub inline fn Postings.add_uses(self, word: u16, weight: u32, edit sums: Sums) {
  proved require word < @word_count
  claim every book in 0..1 << @book_bits {
    sums[book] == weighted((old sums)[book], weight, uses_of(@cells, (word << @book_bits) + book))
  }

  first_cell = u32(word) << @book_bits
  book_count = u32(1) << @book_bits
  start = @directory[@group_of(word)]
  var at = Int(start.at), floor = start.floor
  spec var next = start.block
  proof group_starts_first(word, @group_bits, @book_bits)
  proof nothing_is_added(@cells[..next * slots], first_cell, book_count, weight, sums)
  while floor < first_cell + book_count {
    spec done = min(next * slots, @cells.size)

    invariant 0 <= next < @offsets.size and at == @offsets[next]
    invariant floor >= floor_at(@cells, done)
      and (done == @cells.size or floor == floor_at(@cells, done))

    // The cells so far have been added to the sums, and no others.
    invariant has_added(@cells[..done], first_cell, book_count, weight, old sums, sums)

    proof block.block_reads_back(@bytes, at, @cells, done)
    spec before = sums
    spec in_block = @cells[done..min(done + slots, @cells.size)]
    block = Block.at(@bytes, at)
    @bytes.prefetch(at + 3 * cache_line)
    cells = block.numbers(floor)
    floor = cells[slots - 1] + 1
    at += block.size_in_bytes()
    spec next += 1
    prove every k in 0..slots {
      if k < in_block.size {
        cells[k] == in_block[k].word
      } else {
        cells[k] > @word_count << @book_bits
      }
    }

    if floor > first_cell {
      add_block(
        cells,
        block.uses(),
        first_cell,
        book_count,
        weight,
        edit sums,
        proof_only(in_block),
      )
    }

    proof additions_join(
      @cells[..done],
      in_block,
      first_cell,
      book_count,
      weight,
      old sums,
      before,
      sums,
    )
  }

  spec end = min(next * slots, @cells.size)
  proof additions_join(
    @cells[..end],
    @cells[end..],
    first_cell,
    book_count,
    weight,
    old sums,
    sums,
    sums,
  )
}

// The cells of other words add nothing.
inline fn add_block(
  cells: Row,
  uses: Row,
  first_cell: u32,
  book_count: u32,
  weight: u32,
  edit sums: Sums,
  filled: ProofOnly<List<Entry>>,
) {
  proved require filled.size <= slots, book_count <= max_books, first_cell + book_count < 1 << 32
  proved require every k in 0..slots {
    if k < filled.size {
      cells[k] == filled[k].word and uses[k] == filled[k].uses
    } else {
      cells[k] >= first_cell + book_count
    }
  }

  claim has_added(filled, first_cell, book_count, weight, old sums, sums)

  var books = [u32(0); slots], amounts = uses
  for k in 0..slots {
    books[k] = cells[k] -% first_cell
    amounts[k] = if books[k] < book_count { amounts[k] *% weight } else { 0 }
    books[k] %= max_books
  }

  for k in 0..slots {
    invariant has_added(
      filled[..min(k, filled.size)],
      first_cell,
      book_count,
      weight,
      old sums,
      sums,
    )

    spec before = sums
    sums[books[k]] +%= amounts[k]
    proof if k < filled.size {
      one_is_added(filled[k], first_cell, book_count, weight, before, sums)
      additions_join(
        filled[..k],
        [filled[k]],
        first_cell,
        book_count,
        weight,
        old sums,
        before,
        sums,
      )
    }
  }
}

pub inline fn Postings.prefetch_directory(self, word: u16) { @directory.prefetch(@group_of(word)) }

pub inline fn Postings.prefetch_blocks(self, word: u16) {
  at = Int(@directory[@group_of(word)].at)
  for line in 0..3 { @bytes.prefetch(at + line * cache_line) }
}

pub fn Postings.size_in_bytes(self) -> Int { 8 * @directory.size + @bytes.size }

inline fn Postings.group_of(self, word: u16) -> Size { Int(word) >> @group_bits }

// A counting sort, which leaves each word's books in order. `places` starts with a 0 for each word.
simd fn sort_by_word(
  cells: [u32],
  uses: [u32],
  book_bits: BookBits,
  edit places: [u32],
  edit sorted_cells: [u32],
  edit sorted_uses: [u32],
) {
  require uses.size == cells.size, sorted_uses.size == sorted_cells.size
  spec given = zipped(cells, uses)
  proved require sorted_cells.size == cells.size, every place in places { place == 0 }
  proved require is_in_book_order(given, book_bits)
  claim is_vocabulary(zipped(sorted_cells, sorted_uses))
  claim every cell in sorted_cells { cell < places.size << book_bits }
  claim every cell: u32 {
    uses_of(zipped(sorted_cells, sorted_uses), cell) == uses_of(given, cell)
  }

  spec words = cells.map(cell => cell >> book_bits)
  for cell in cells { places[cell >> book_bits] += 1 }

  var total = u32(0)
  for word, edit place in places {
    invariant total == count_below(words, word)
    invariant every other in 0..places.size {
      places[other] == if other < word { count_below(words, other) } else { count_at(words, other) }
    }

    (place, total) = (total, total + place)
  }

  for i, cell in cells {
    invariant every word in 0..places.size {
      places[word] == count_below(words, word) + count_at(words[..i], word)
    }

    invariant every j in 0..i {
      rank(words, j) < cells.size
        and sorted_cells[rank(words, j)] == cells[j]
        and sorted_uses[rank(words, j)] == uses[j]
    }

    prove every j in 0..i { rank(words, j) != rank(words, i) } by {
      ranks_are_in_order(words, j, i)
    }

    place = places[cell >> book_bits]
    places[cell >> book_bits] = place + 1
    (sorted_cells[place], sorted_uses[place]) = (cell, uses[i])
  }

  proof ranks_sort(given, zipped(sorted_cells, sorted_uses), words, book_bits, places.size)
}

simd fn pack(cells: [u32], uses: [u32], word_count: Size, book_bits: BookBits) -> Postings {
  require uses.size == cells.size, cells.size > 0
  spec all = zipped(cells, uses)
  proved require is_vocabulary(all), ends_past(all, word_count, book_bits)
  claim result.cells == all and result.book_bits == book_bits and result.word_count == word_count

  var size = 0
  for first in 0..cells.size by slots { size += Draft.of(cells, uses, first).size_in_bytes() }

  group_bits = min(u64(word_count * cells_per_start / cells.size).bit_width(), 16)
  group_count = word_count.ceil_div(1 << group_bits)
  var bytes = List.filled(size, u8(0)), directory = List<Start>(), at = 0, floor = u32(0)
  directory.reserve_exact(group_count)
  spec var offsets: List<Int> = [0]
  for block in 0..cells.size.ceil_div(slots) {
    invariant offsets.size == block + 1 and offsets[block] == at and has_blocks(bytes, offsets, all)
    invariant floor == floor_at(all, min(block * slots, cells.size))
    invariant directory.size == group_count or floor <= directory.size << (group_bits + book_bits)
    invariant directory.size <= group_count
    invariant every group, start in directory {
      start.is_for(group, group_bits + book_bits, offsets, all)
    }

    first = block * slots
    draft = Draft.of(cells, uses, first)
    spec before = bytes
    draft.write(edit bytes, at)
    proof one_more_block(before, bytes, offsets, all)
    spec offsets = offsets + [at + draft.size_in_bytes()]
    last_cell = cells[min(first + slots, cells.size) - 1]
    reached = min(Int(last_cell >> (book_bits + group_bits)) + 1, group_count)
    while directory.size < reached {
      directory.push(Start { at: u32(at), floor, block: proof_only(block) })
    }

    (at, floor) = (at + draft.size_in_bytes(), last_cell + 1)
  }

  Postings {
    book_bits,
    group_bits,
    directory,
    bytes,
    cells: proof_only(all),
    offsets: proof_only(offsets),
    word_count: proof_only(word_count),
  }
}
