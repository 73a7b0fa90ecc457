// For a band of words, how often each book of a shelf uses each one.
//
// A shelf has its books in order of their vocabulary, largest first, so the first books use most of
// a band's words. Those get a row for each word, with four bits for each book, which vector code
// adds up. The other books, and any count that's too large for four bits, are in the postings.
part proofs/band

import masks
import ./block { Row, slots }
import ./entries { Entry, is_vocabulary, total_uses, uses_from, uses_of, zipped }
import ./postings { BookBits, Postings, Sums, is_in_book_order, max_books, weighted }
import ./scale
import ./word_list { Blocks, WordList, in_blocks, rows_hold }

// A row is made of groups. A group's byte has one book in its low half, and the book 32 after that
// in its high half.
const group_books = 64
const group_bytes = 32
const max_in_row = 15

// A group of books gets rows if they use at least one word of the band in this many.
pub const usual_density = 5

// Families put rare forms among the common words, and a child's lists bring those in too. Rows are
// then worth more room.
pub const family_density = 12

const cache_line = 64
const spare_cells = 4096

// A band has a mark at the start of each quarter.
pub const mark_count = 4

// A count at a mark that's this large stands for any larger one too.
pub const many = 0xffff

pub type Band {
  pub readonly first_word: u32,
  row_bytes: Size,
  rows: List<u8>,
  postings: Postings,

  // For each mark and then each book, the uses of all the words from that mark on. It's empty if
  // no level needs it.
  beyond_marks: List<u16>,

  // For proofs: the entries of the books that it was made from, and how many words it has.
  pub readonly lists: ProofOnly<List<List<Entry>>>,
  pub readonly word_count: ProofOnly<Size>,
}
  claim @postings.word_count == @word_count and @lists.size <= 1 << @postings.book_bits
  claim @row_bytes % group_bytes == 0 and 2 * @row_bytes <= @lists.size

  // Each use of a word by a book is in the rows or else in the postings.
  claim every word in 0..@word_count {
    every place, list in @lists {
      in_rows(@rows, @row_bytes, word, place)
          + uses_of(@postings.cells, (word << @postings.book_bits) + place)
        == uses_of(list, @first_word + word)
    }
  }

  claim @beyond_marks.is_empty()
    or has_marks_for(@beyond_marks, @lists, @lists.size, @first_word, @word_count)

// Space that one core can use for one band after another.
pub type Scratch { listed: Listed, sorting: postings.Scratch }

pub fn Scratch.new() -> Scratch { Scratch { listed: Listed {}, sorting: postings.Scratch {} } }

// The cells that are bound for the postings, book by book. The lists have room to spare.
type Listed {
  cells: List<u32> = [],
  uses: List<u32> = [],
  count: Size = 0,
  held: ProofOnly<List<Entry>> = proof_only([]),
}
  claim @held.size == @count and @count <= @cells.size and @count <= @uses.size
  claim every i in 0..@count { @cells[i] == @held[i].word and @uses[i] == @held[i].uses }

// What's needed to put an entry in its place.
data Layout { first_word: u32, word_count: u32, row_bytes: Size, book_bits: BookBits }

// The books are in the shelf's order.
pub fn Band.new(
  books: [WordList],
  first_word: u32,
  word_count: Size,
  has_marks: Bool,
  least_density: Size,
  edit scratch: Scratch,
) -> Band {
  require books.size > 0, 0 < word_count <= scale.max_width
  claim result.first_word == first_word and result.word_count == word_count
  claim result.lists == books.map(book => book.entries)

  spec lists = books.map(book => book.entries)
  ranges = find_blocks(books, first_word, u32(first_word + word_count - 1))
  row_bytes = group_bytes * dense_groups(ranges, word_count, least_density)
  book_bits = u64(books.size - 1).bit_width()
  layout = Layout { first_word, word_count: u32(word_count), row_bytes, book_bits }
  var rows = List.filled(word_count * row_bytes, u8(0))
  var beyond_marks = List.filled(if has_marks { mark_count * books.size } else { 0 }, u16(0))
  edit listed = scratch.listed
  listed.clear()
  copy_books(books, ranges, layout, edit rows, edit listed, edit beyond_marks)

  (cells, uses) = (listed.cells[..listed.count], listed.uses[..listed.count])
  prove zipped(cells, uses) == layout.all_cells(lists, lists.size)
  proof layout.cells_are_in_order(lists, lists.size)
  sparse = Postings.new(cells, uses, word_count, book_bits, edit scratch.sorting)
  prove every word in 0..word_count {
    every place, list in lists {
      in_rows(rows, row_bytes, word, place) + uses_of(sparse.cells, (word << book_bits) + place)
        == uses_of(list, first_word + word)
    }
  } by {
    layout.cell_has_the_rest(lists, lists.size, word, place)
  }

  Band {
    first_word,
    row_bytes,
    rows,
    postings: sparse,
    beyond_marks,
    lists: proof_only(lists),
    word_count: proof_only(word_count),
  }
}

pub fn Band.beyond(self, mark: Size) -> [u16] {
  claim every place in 0..result.size {
    place < @lists.size
      and result[place] == count_at_mark(@lists[place], @first_word, @word_count, mark)
  }

  @beyond_marks.chunk(mark, @beyond_marks.size / mark_count)
}

// Adds each book's uses of the word, times the weight, to that book's sum.
pub inline fn Band.add_uses(self, word: u32, weight: u32, edit sums: Sums) {
  proved require @first_word <= word < @first_word + @word_count
  claim every place, list in @lists {
    sums[place] == weighted((old sums)[place], weight, uses_of(list, word))
  }

  offset = @place_of(word)
  row = @rows.chunk(offset, @row_bytes)
  add_row(row, weight, edit sums)
  spec after_row = sums
  @postings.add_uses(offset, weight, edit sums)
  prove every place, list in @lists {
    sums[place] == weighted((old sums)[place], weight, uses_of(list, word))
  }
}

inline fn add_row(row: [u8], weight: u32, edit sums: Sums) {
  proved require row.size % group_bytes == 0
  claim every place in 0..max_books {
    sums[place] == (old sums)[place] +% half_for(row, place) *% weight
  }

  for group in 0..row.size / group_bytes {
    bytes = row[group * group_bytes..(group + 1) * group_bytes]
    add_group(bytes, weight, edit sums[group * group_books..(group + 1) * group_books])
  }
}

inline fn add_group(bytes: [u8], weight: u32, edit sums: [u32]) {
  require bytes.size == group_bytes, sums.size == group_books
  claim every k in 0..group_books { sums[k] == (old sums)[k] +% half_for(bytes, k) *% weight }

  for k in 0..group_bytes { sums[k] +%= u32(bytes[k] & 15) *% weight }
  for k in 0..group_bytes { sums[group_bytes + k] +%= u32(bytes[k] >> 4) *% weight }
}

// These two start loading what `add_uses` will read. The second reads what the first loads.
pub inline fn Band.prefetch_directory(self, word: u32) {
  @postings.prefetch_directory(@place_of(word))
}

pub inline fn Band.prefetch_uses(self, word: u32) {
  @postings.prefetch_blocks(@place_of(word))
  for at in 0..@row_bytes by cache_line { @rows.prefetch(Int(@place_of(word)) * @row_bytes + at) }
}

pub fn Band.size_in_bytes(self) -> Int {
  @rows.size + @postings.size_in_bytes() + 2 * @beyond_marks.size
}

inline fn Band.place_of(self, word: u32) -> u16 { u16(word - @first_word) }

simd fn find_blocks(books: [WordList], first: u32, last: u32) -> List<Blocks> {
  claim result.size == books.size
  claim every place, book in books {
    first > last or result[place].has_all(book.entries, first, last)
  }

  List.filled_by(books.size, place => {
    if books.get(place + 8) is some(coming) { coming.prefetch_table() }
    books[place].blocks_between(first, last)
  })
}

simd fn copy_books(
  books: [WordList],
  ranges: [Blocks],
  layout: Layout,
  edit rows: [u8],
  edit listed: Listed,
  edit beyond_marks: [u16],
) {
  spec lists = books.map(book => book.entries)
  proved require layout.suits(books.size), ranges.size == books.size, listed.count == 0
  proved require every place, book in books {
    ranges[place].has_all(book.entries, layout.first_word, layout.last_word())
  }

  proved require every byte in rows { byte == 0 }
  claim layout.has_rows(rows, lists, lists.size)
  claim listed.held == layout.all_cells(lists, lists.size)
  claim beyond_marks.is_empty()
    or has_marks_for(beyond_marks, lists, lists.size, layout.first_word, layout.word_count)
  proved require beyond_marks.is_empty() or beyond_marks.size == mark_count * books.size

  for place, blocks in ranges {
    invariant layout.has_rows(rows, lists, place) and listed.held == layout.all_cells(lists, place)
    invariant beyond_marks.is_empty()
      or has_marks_for(beyond_marks, lists, place, layout.first_word, layout.word_count)

    if ranges.get(place + 4) is some(coming) { books[place + 4].prefetch_blocks(coming) }
    book = books[place]
    covered = copy_book(book, blocks, place, layout, edit rows, edit listed)
    if beyond_marks.is_empty() { continue }
    rest = book.uses_from(blocks.start)
    for mark in 0..mark_count {
      invariant has_marks_for(beyond_marks, lists, place, layout.first_word, layout.word_count)
      invariant every done in 0..mark {
        beyond_marks[done * books.size + place]
          == count_at_mark(book.entries, layout.first_word, layout.word_count, done)
      }

      proof rest_is_beyond(
        book.entries,
        blocks,
        layout.first_word,
        layout.last_word(),
        layout.limit_of(mark),
      )
      spec before = beyond_marks
      beyond_marks[mark * books.size + place] = u16(min(rest - sum_of(covered[mark]), many))
      proof marks_stay(
        before, beyond_marks, lists, place, layout.first_word, layout.word_count, mark,
      )
    }
  }
}

// For each mark, some sums that add up to the uses before it.
type Covered = [Row; mark_count]

// Copies the blocks to the rows and the list, and returns their uses before each mark.
inline fn copy_book(
  book: WordList,
  blocks: Blocks,
  place: Size,
  layout: Layout,
  edit rows: [u8],
  edit listed: Listed,
) -> Covered {
  proved require layout.has_room_for(place)
  proved require blocks.has_all(book.entries, layout.first_word, layout.last_word())
  proved require every word in 0..layout.word_count {
    in_rows(rows, layout.row_bytes, word, place) == 0
  }

  claim listed.held == (old listed).held + layout.cells_for(book.entries, place)
  claim layout.adds_to_rows(old rows, rows, book.entries, place)
  claim every mark in 0..mark_count {
    result[mark][..].sum()
      == uses_below(in_blocks(book.entries, blocks.start, blocks.end), layout.limit_of(mark))
  }

  listed.make_room(slots * Int(blocks.end - blocks.start))
  var covered = [[u32(0); slots]; mark_count]
  for at in blocks.start..blocks.end {
    spec done = in_blocks(book.entries, blocks.start, at)

    invariant listed.held == (old listed).held + layout.cells_for(done, place)
    invariant layout.adds_to_rows(old rows, rows, done, place)

    (words, uses) = book.unpack(at)
    spec filled = in_blocks(book.entries, at, at + 1)
    proof next_block(book.entries, blocks.start, at)
    for mark in 0..mark_count {
      invariant every other in 0..mark_count {
        covered[other][..].sum()
          == uses_below(if other < mark { done + filled } else { done }, layout.limit_of(other))
      }

      prove uses_below(done, layout.limit_of(mark)) <= total_uses(done)
      add_below(words, uses, layout.mark_at(mark), edit covered[mark], proof_only(filled))
    }

    copy_block(words, uses, place, layout, edit rows, edit listed, proof_only(filled))
  }

  proof layout.others_are_outside(old rows, rows, book.entries, blocks, place)
  covered
}

// Adds the uses of the words that are below the limit. No sum wraps.
inline fn add_below(
  words: Row,
  uses: Row,
  limit: u32,
  edit sums: Row,
  filled: ProofOnly<List<Entry>>,
) {
  proved require rows_hold(words, uses, filled), sums[..].sum() + total_uses(filled) < 1 << 32
  claim sums[..].sum() == (old sums)[..].sum() + uses_below(filled, limit)

  for k in 0..slots {
    invariant sums[..].sum()
      == (old sums)[..].sum() + uses_below(filled[..min(k, filled.size)], limit)

    sums[k] +%= if words[k] < limit { uses[k] } else { 0 }
  }
}

inline fn sum_of(row: Row) -> u32 {
  proved require row[..].sum() < 1 << 32
  claim result == row[..].sum()

  var sum = u32(0)
  for k in 0..slots {
    invariant sum == row[..k].sum()

    sum +%= row[k]
  }

  sum
}

// The first word from a mark on.
inline fn Layout.mark_at(self, mark: Size) -> u32 {
  claim if mark < mark_count and @word_count > 0 and @last_word() < 1 << 32 {
    result == @limit_of(mark)
  }

  @first_word +% u32(mark) *% (@word_count / mark_count)
}

// Only the slots that are in the band are copied, so it doesn't matter that the others' numbers
// wrap.
inline fn copy_block(
  words: Row,
  uses: Row,
  place: Size,
  layout: Layout,
  edit rows: [u8],
  edit listed: Listed,
  filled: ProofOnly<List<Entry>>,
) {
  proved require layout.has_room_for(place)
  proved require is_vocabulary(filled), rows_hold(words, uses, filled)
  proved require layout.is_free_for(rows, filled, place)
  claim listed.held == (old listed).held + layout.cells_for(filled, place)
  claim layout.adds_to_rows(old rows, rows, filled, place)

  var offsets = [u32(0); slots], cells = [u32(0); slots]
  for k in 0..slots { offsets[k] = words[k] -% layout.first_word }
  for k in 0..slots { cells[k] = layout.cell_of(offsets[k], place) }
  inside = masks.bitmask_x32(k => (offsets[k] < layout.word_count) & (uses[k] != 0))
  from = inside.trailing_zeros() % slots
  end = from + inside.count_ones()
  prove every k in 0..slots {
    has_bit32(inside, k) == (k < filled.size and layout.has(filled[k]))
  }

  proof layout.inside_is_a_run(filled, inside)
  prove every k in from..end {
    offsets[k] == filled[k].word - layout.first_word
      and cells[k] == layout.cell_for(filled[k], place).word
  }

  if place >= 2 * layout.row_bytes {
    proof layout.all_are_listed(filled, from, end, place)
    prove layout.cells_for(filled, place) == zipped(cells[from..end], uses[from..end])
    listed.extend(cells, uses, from, end - from)
    return
  }

  put_in_rows(offsets, uses, from, min(end, slots), place, layout, edit rows, filled)

  var large = u64(masks.bitmask_x32(k => uses[k] > max_in_row) & inside)
  spec var done = 0
  while large != 0 {
    invariant 0 <= done <= filled.size
      and listed.held == (old listed).held + layout.cells_for(filled[..done], place)
    invariant every k in 0..64 {
      has_bit(large, k) == (done <= k < filled.size and layout.is_listed(filled[k], place))
    }

    k = masks.first_set_bit(large)

    proof layout.next_listed(filled, done, k, place)
    listed.push(cells[k], uses[k])
    spec done = k + 1
    large = masks.clear_first_set_bit(large)
  }

  proof layout.none_listed(filled, done, filled.size, place)
}

// Writes the slots from `from` to `end`, apart from counts that are too large for the rows.
inline fn put_in_rows(
  offsets: Row,
  uses: Row,
  from: Size,
  end: Size,
  place: Size,
  layout: Layout,
  edit rows: [u8],
  filled: ProofOnly<List<Entry>>,
) {
  proved require layout.has_room_for(place), place < 2 * layout.row_bytes
  proved require is_vocabulary(filled), from <= end <= filled.size <= slots
  proved require every k, entry in filled { layout.has(entry) == (from <= k < end) }
  proved require every k in from..end {
    offsets[k] == filled[k].word - layout.first_word and uses[k] == filled[k].uses
  }

  proved require layout.is_free_for(rows, filled, place)
  claim layout.adds_to_rows(old rows, rows, filled, place)

  column = u32(place / group_books * group_bytes + place % group_bytes)
  shift = 4 * (place / group_bytes % 2)
  var targets = [u32(0); slots], halves = [u32(0); slots]
  for k in 0..slots { targets[k] = offsets[k] *% u32(layout.row_bytes) +% column }
  for k in 0..slots {
    halves[k] = if uses[k] > max_in_row { 0 } else { uses[k] <<% shift }
  }

  for k in from..end {
    invariant layout.adds_to_rows(old rows, rows, filled[..k], place)

    spec before = rows
    proof layout.target_fits(offsets[k], column)
    rows[targets[k]] |= u8.wrap(halves[k])
    proof layout.one_is_added(before, rows, filled[k], place)
    proof layout.additions_join(old rows, before, rows, filled[..k], [filled[k]], place)
  }
}

inline fn Layout.cell_of(self, offset: u32, place: Size) -> u32 {
  claim if offset < scale.max_width and place < 1 << @book_bits {
    result == (offset << @book_bits) + place
  }

  (offset <<% @book_bits) | u32(place)
}

inline fn Listed.clear(edit self) {
  claim @count == 0

  @count = 0
  @held = proof_only([])
}

inline fn Listed.make_room(edit self, more: Size) {
  claim @held == old @held

  if @count + more <= @cells.size { return }
  @cells.grow_to(@count + more + spare_cells, 0)
  @uses.grow_to(@cells.size, 0)
}

inline fn Listed.push(edit self, cell: u32, uses: u32) {
  claim @held == old @held + [Entry { word: cell, uses }]

  (@cells[@count], @uses[@count]) = (cell, uses)
  @count += 1
  @held = proof_only(@held + [Entry { word: cell, uses }])
}

// Adds `size` slots, starting at `from`. It writes a whole row, which needs no loop or branch.
inline fn Listed.extend(edit self, cells: Row, uses: Row, from: Int, size: Size) {
  require 0 <= from < slots
  proved require from + size <= slots
  claim @held == old @held + zipped(cells[from..from + size], uses[from..from + size])

  var both = [u32(0); 3 * slots]
  for k in 0..slots {
    invariant every j in 0..k { both[j] == cells[j] and both[slots + j] == uses[j] }

    (both[k], both[slots + k]) = (cells[k], uses[k])
  }

  copy_row(both, from, edit @cells[@count..@count + slots])
  copy_row(both, slots + from, edit @uses[@count..@count + slots])
  @count += size
  @held = proof_only(@held + zipped(cells[from..from + size], uses[from..from + size]))
}

inline fn copy_row(source: [u32; 3 * slots], from: Int, edit row: [u32]) {
  require 0 <= from < 2 * slots, row.size == slots
  claim every k in 0..slots { row[k] == source[from + k] }

  for k in 0..slots { row[k] = source[from + k] }
}

// How many groups of books, from the first, are worth a place in the rows. A book's first and last
// blocks are on average half outside the band.
fn dense_groups(ranges: [Blocks], word_count: Size, least_density: Size) -> Size {
  claim result <= ranges.size / group_books

  var best = 0, best_gain = 0, gain = 0
  for group in 0..ranges.size / group_books {
    blocks = ranges.chunk(group, group_books).sum(range => max(Int(range.end - range.start) - 1, 0))
    gain += least_density * slots * blocks - group_books * word_count
    if gain > best_gain { (best, best_gain) = (group + 1, gain) }
  }

  best
}
