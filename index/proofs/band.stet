// What a band's rows, cells and marks mean, and why they add up to the books' own counts.
part of band

// The count that a row has for the book at a place.
spec fn half_for(row: [u8], place: Int) -> u32 {
  at = column_of(place)
  if place < 0 or at >= row.size { 0 } else { half_of(row[at], place) }
}

spec fn column_of(place: Int) -> Int { place / group_books * group_bytes + place % group_bytes }

spec fn half_of(byte: u8, place: Int) -> u32 {
  if place % group_books < group_bytes { byte & 15 } else { byte >> 4 }
}

spec fn shifted_half(uses: u32, place: Size) -> u32 {
  if uses > max_in_row { 0 } else { uses <<% (4 * (place / group_bytes % 2)) }
}

spec fn in_rows(rows: [u8], row_bytes: Int, word: Int, place: Int) -> Int {
  opaque

  claim 0 <= result <= max_in_row
  claim place < 2 * row_bytes or result == 0

  at = word * row_bytes + column_of(place)
  if 0 <= place < 2 * row_bytes and 0 <= at < rows.size { half_of(rows[at], place) } else { 0 }
}

spec fn uses_below(entries: [Entry], word: Int) -> Int {
  entries.sum(entry => if entry.word < word { entry.uses } else { 0 })
}

// A book's uses from a mark on, as far as 16 bits can tell.
pub spec fn count_at_mark(list: [Entry], first_word: Int, word_count: Int, mark: Int) -> Int {
  min(uses_from(list, first_word + mark * (word_count / mark_count)), many)
}

// The counts at the marks are there for the books before `end`.
spec fn has_marks_for(
  counts: [u16],
  lists: [List<Entry>],
  end: Int,
  first_word: Int,
  word_count: Int,
) -> Bool {
  end <= lists.size and counts.size == mark_count * lists.size and every place in 0..end {
    counts[place] == count_at_mark(lists[place], first_word, word_count, 0)
      and counts[lists.size + place] == count_at_mark(lists[place], first_word, word_count, 1)
      and counts[2 * lists.size + place] == count_at_mark(lists[place], first_word, word_count, 2)
      and counts[3 * lists.size + place] == count_at_mark(lists[place], first_word, word_count, 3)
  }
}

spec fn Layout.last_word(self) -> Int { @first_word + @word_count - 1 }

spec fn Layout.limit_of(self, mark: Int) -> Int { @first_word + mark * (@word_count / mark_count) }

spec fn Layout.has(self, entry: Entry) -> Bool { @first_word <= entry.word <= @last_word() }

spec fn Layout.suits(self, book_count: Int) -> Bool {
  0 < @word_count <= scale.max_width
    and @last_word() < 1 << 32
    and 0 <= book_count <= 1 << @book_bits
    and @row_bytes % group_bytes == 0
    and 2 * @row_bytes <= max_books
}

spec fn Layout.has_room_for(self, place: Int) -> Bool { place >= 0 and @suits(place + 1) }

// The part of a count that goes in the rows. The rest goes in the postings.
spec fn Layout.for_rows(self, uses: Int, place: Int) -> Int {
  if place < 2 * @row_bytes and uses <= max_in_row { uses } else { 0 }
}

spec fn Layout.is_listed(self, entry: Entry, place: Int) -> Bool {
  @has(entry) and (place >= 2 * @row_bytes or entry.uses > max_in_row)
}

spec fn Layout.cell_for(self, entry: Entry, place: Int) -> Entry {
  opaque

  claim result.uses == entry.uses
  claim if @has(entry) and @has_room_for(place) {
    result.word == ((entry.word - @first_word) << @book_bits) + place
  } by {
    cases @book_bits
  }

  cell = ((entry.word - @first_word) << @book_bits) + place
  Entry { word: if 0 <= cell < 1 << 32 { u32(cell) } else { 0 }, uses: entry.uses }
}

spec fn Layout.cells_for(self, entries: [Entry], place: Int) -> List<Entry> {
  entries.filter(entry => @is_listed(entry, place)).map(entry => @cell_for(entry, place))
}

// The cells of the books before `end`.
spec fn Layout.all_cells(self, lists: [List<Entry>], end: Int) -> List<Entry> {
  decreases end

  if 0 < end <= lists.size {
    @all_cells(lists, end - 1) + @cells_for(lists[end - 1], end - 1)
  } else {
    []
  }
}

// The rows have the books before `end`, and nothing else.
spec fn Layout.has_rows(self, rows: [u8], lists: [List<Entry>], end: Int) -> Bool {
  every word in 0..@word_count {
    every place, list in lists {
      in_rows(rows, @row_bytes, word, place)
        == if place < end { @for_rows(uses_of(list, @first_word + word), place) } else { 0 }
    }
  }
}

// The later rows have gained these entries of one book, and nothing else.
spec fn Layout.adds_to_rows(self, rows: [u8], later: [u8], entries: [Entry], place: Int) -> Bool {
  every word in 0..@word_count {
    every other in 0..max_books {
      in_rows(later, @row_bytes, word, other)
        == in_rows(rows, @row_bytes, word, other)
          + if other == place { @for_rows(uses_of(entries, @first_word + word), place) } else { 0 }
    }
  }
}

spec fn Layout.is_free_for(self, rows: [u8], entries: [Entry], place: Int) -> Bool {
  every entry in entries {
    not @has(entry) or in_rows(rows, @row_bytes, entry.word - @first_word, place) == 0
  }
}

spec fn comes_before(a: [Entry], b: [Entry]) -> Bool {
  every earlier in a {
    every later in b { earlier.word < later.word }
  }
}

proof fn next_block(entries: [Entry], start: u32, at: u32) {
  require is_vocabulary(entries), start <= at

  spec done = in_blocks(entries, start, at)
  spec filled = in_blocks(entries, at, at + 1)
  claim in_blocks(entries, start, at + 1) == done + filled
  claim is_vocabulary(filled) and comes_before(done, filled)
  claim total_uses(done) + total_uses(filled) <= total_uses(entries)
}

proof fn rest_is_beyond(entries: [Entry], blocks: Blocks, first: Int, last: Int, limit: Int) {
  require blocks.has_all(entries, first, last), first <= limit <= last

  spec start = min(blocks.start * slots, entries.size)
  spec inside = in_blocks(entries, blocks.start, blocks.end)
  claim total_uses(entries[start..]) - uses_below(inside, limit) == uses_from(entries, limit)
  claim uses_below(inside, limit) <= total_uses(entries)

  end = start + inside.size
  prove entries == entries[..start] + inside + entries[end..]
  prove uses_from(entries[..start], limit) == 0
  prove uses_from(entries[end..], limit) == total_uses(entries[end..])
}

proof fn marks_stay(
  counts: [u16],
  later: [u16],
  lists: [List<Entry>],
  end: Int,
  first_word: Int,
  word_count: Int,
  mark: Int,
) {
  require has_marks_for(counts, lists, end, first_word, word_count), later.size == counts.size
  require 0 <= mark < mark_count, 0 <= end < lists.size
  require every i in 0..counts.size { i == mark * lists.size + end or later[i] == counts[i] }
  claim has_marks_for(later, lists, end, first_word, word_count)
}

proof fn Layout.additions_join(
  self,
  rows: [u8],
  between: [u8],
  later: [u8],
  a: [Entry],
  b: [Entry],
  place: Int,
) {
  require @adds_to_rows(rows, between, a, place),
    @adds_to_rows(between, later, b, place),
    comes_before(a, b)
  claim @adds_to_rows(rows, later, a + b, place)
}

proof fn Layout.others_are_outside(
  self,
  rows: [u8],
  later: [u8],
  entries: [Entry],
  blocks: Blocks,
  place: Int,
) {
  spec inside = in_blocks(entries, blocks.start, blocks.end)

  require blocks.has_all(entries, @first_word, @last_word()),
    @adds_to_rows(rows, later, inside, place)

  claim @adds_to_rows(rows, later, entries, place)
  claim @cells_for(entries, place) == @cells_for(inside, place)

  start = min(blocks.start * slots, entries.size)
  prove entries[..start].filter(entry => @is_listed(entry, place)) == []
}

// The words rise, so those that are in the band are side by side.
proof fn Layout.inside_is_a_run(self, filled: [Entry], inside: u32) {
  require is_vocabulary(filled), filled.size <= slots
  require every k in 0..slots {
    has_bit32(inside, k) == (k < filled.size and @has(filled[k]))
  }

  spec from = inside.trailing_zeros() % slots
  spec end = from + inside.count_ones()
  claim end <= filled.size and every k, entry in filled { @has(entry) == (from <= k < end) }

  block.ones_are_counted(inside)
  if inside != 0 {
    prove has_bit32(inside, from) and every k in 0..from { not has_bit32(inside, k) }
    prove every k in from + 1..slots { has_bit32(inside, k - 1) or not has_bit32(inside, k) }
    run_of_ones(inside, from, slots)
    prove has_bit32(inside, end - 1)
  }
}

proof fn run_of_ones(mask: u32, from: Int, end: Int) {
  require 0 <= from, 0 <= end <= slots, every k in 0..from { not has_bit32(mask, k) }
  require every k in from + 1..slots { has_bit32(mask, k - 1) or not has_bit32(mask, k) }
  claim 0 <= block.ones_before(mask, end) <= max(end - from, 0)
  claim every k in 0..end {
    has_bit32(mask, k) == (from <= k < from + block.ones_before(mask, end))
  }

  if end > 0 { run_of_ones(mask, from, end - 1) }
}

proof fn Layout.all_are_listed(self, filled: [Entry], from: Int, end: Int, place: Int) {
  require place >= 2 * @row_bytes, 0 <= from <= end <= filled.size
  require every k, entry in filled { @has(entry) == (from <= k < end) }
  claim @cells_for(filled, place) == filled[from..end].map(entry => @cell_for(entry, place))

  prove filled == filled[..from] + filled[from..end] + filled[end..]
  prove filled[end..].filter(entry => @is_listed(entry, place)) == []
}

proof fn Layout.none_listed(self, filled: [Entry], from: Int, to: Int, place: Int) {
  require 0 <= from <= to <= filled.size, every i in from..to { not @is_listed(filled[i], place) }
  claim @cells_for(filled[..to], place) == @cells_for(filled[..from], place)
}

proof fn Layout.next_listed(self, filled: [Entry], from: Int, to: Int, place: Int) {
  require 0 <= from <= to < filled.size, every i in from..to { not @is_listed(filled[i], place) }
  require @is_listed(filled[to], place)
  claim @cells_for(filled[..to + 1], place)
    == @cells_for(filled[..from], place) + [@cell_for(filled[to], place)]
}

proof fn Layout.target_fits(self, offset: u32, column: u32) {
  require offset < scale.max_width, @row_bytes <= max_books, column < max_books
  claim offset *% u32(@row_bytes) +% column == offset * @row_bytes + column
}

// Setting the bits of a half that was 0 changes no other count.
proof fn Layout.one_is_added(self, rows: [u8], later: [u8], entry: Entry, place: Int) {
  require @has_room_for(place), place < 2 * @row_bytes, @has(entry)

  spec word = entry.word - @first_word
  spec at = word * @row_bytes + column_of(place)

  require in_rows(rows, @row_bytes, word, place) == 0, 0 <= at < rows.size, later.size == rows.size
  require later[at] == rows[at] | u8.wrap(shifted_half(entry.uses, place)),
    every i in 0..rows.size { i == at or later[i] == rows[i] }

  claim @adds_to_rows(rows, later, [entry], place)

  half_is_set(rows[at], entry.uses, place)
}

proof fn half_is_set(byte: u8, uses: u32, place: Size) {
  require place >= 0, half_of(byte, place) == 0

  spec count = if uses > max_in_row { 0 } else { uses }
  spec later = byte | u8.wrap(shifted_half(uses, place))
  claim if place % group_books < group_bytes {
    later & 15 == count and later >> 4 == byte >> 4
  } else {
    later & 15 == byte & 15 and later >> 4 == count
  }
}

// In a table with rows of one width, a position has only one row and column.
proof fn same_place(width: Int, row: Int, column: Int, other_row: Int, other_column: Int) {
  require 0 <= column < width, 0 <= other_column < width
  claim (row * width + column == other_row * width + other_column)
    == (row == other_row and column == other_column)
}

proof fn Layout.book_cells_are_in_order(self, entries: [Entry], place: Int) {
  require is_vocabulary(entries), @has_room_for(place)

  spec cells = @cells_for(entries, place)
  claim every i in 0..cells.size {
    cells[i].uses > 0
      and cells[i].word % (1 << @book_bits) == place
      and every j in 0..i { cells[j].word >> @book_bits < cells[i].word >> @book_bits }
  }

  kept = entries.filter(entry => @is_listed(entry, place))
  prove is_vocabulary(kept)
}

proof fn Layout.cells_are_in_order(self, lists: [List<Entry>], end: Int) {
  require @suits(lists.size), 0 <= end <= lists.size, every list in lists { is_vocabulary(list) }
  claim is_in_book_order(@all_cells(lists, end), @book_bits)
  claim every cell in @all_cells(lists, end) { cell.word % (1 << @book_bits) < end }

  if end > 0 {
    @cells_are_in_order(lists, end - 1)
    @book_cells_are_in_order(lists[end - 1], end - 1)
  }
}

proof fn Layout.book_cells_add_up(self, entries: [Entry], place: Int, word: Int, other: Int) {
  require @has_room_for(place),
    @has_room_for(other),
    0 <= word < @word_count,
    is_vocabulary(entries)

  spec uses = uses_of(entries, @first_word + word)
  claim uses_of(@cells_for(entries, place), (word << @book_bits) + other)
    == if other == place { uses - @for_rows(uses, place) } else { 0 }

  if entries.size > 0 {
    (rest, last) = (entries[..entries.size - 1], entries[entries.size - 1])
    @book_cells_add_up(rest, place, word, other)
    same_place(1 << @book_bits, word, other, last.word - @first_word, place)
    prove @cells_for(entries, place)
      == @cells_for(rest, place)
        + if @is_listed(last, place) { [@cell_for(last, place)] } else { [] }
  }
}

proof fn Layout.cell_has_the_rest(self, lists: [List<Entry>], end: Int, word: Int, place: Int) {
  require @suits(lists.size), 0 <= end <= lists.size, every list in lists { is_vocabulary(list) }
  require 0 <= word < @word_count, 0 <= place < lists.size

  spec uses = uses_of(lists[place], @first_word + word)
  claim uses_of(@all_cells(lists, end), (word << @book_bits) + place)
    == if place < end { uses - @for_rows(uses, place) } else { 0 }
  claim (word << @book_bits) + place < @word_count << @book_bits

  if end > 0 {
    @cell_has_the_rest(lists, end - 1, word, place)
    @book_cells_add_up(lists[end - 1], end - 1, word, place)
  }
}
