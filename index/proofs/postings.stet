// Why the postings have every cell that they were given, and add just those of one word.
part of postings

// Each cell is used, and the cells of any one word rise.
pub spec fn is_in_book_order(cells: [Entry], book_bits: BookBits) -> Bool {
  every i in 0..cells.size {
    cells[i].uses > 0 and every j in 0..i {
      cells[j].word >> book_bits != cells[i].word >> book_bits or cells[j].word < cells[i].word
    }
  }
}

spec fn ends_past(cells: [Entry], word_count: Int, book_bits: BookBits) -> Bool {
  cells.size > 0
    and 0 <= word_count <= scale.max_width
    and cells[cells.size - 1].word == word_count << book_bits
}

// There's a block from each offset to the next.
spec fn has_blocks(bytes: [u8], offsets: [Int], cells: [Entry]) -> Bool {
  every at in 0..offsets.size - 1 {
    block.has_block(bytes, offsets[at], cells, at * slots)
      and block.end_of(bytes, offsets[at]) == offsets[at + 1]
  }
}

// No block before this one has a cell of the group.
spec fn Start.is_for(self, group: Int, bits: Size, offsets: [Int], cells: [Entry]) -> Bool {
  0 <= @block < offsets.size - 1
    and @at == offsets[@block]
    and @block * slots < cells.size
    and @floor == floor_at(cells, @block * slots)
    and @floor <= group << bits
}

// Each book's sum has gained the uses that these cells give it.
spec fn has_added(
  cells: [Entry],
  first_cell: Int,
  book_count: Int,
  weight: u32,
  before: Sums,
  after: Sums,
) -> Bool {
  opaque

  every book in 0..min(book_count, max_books) {
    after[book] == weighted(before[book], weight, uses_of(cells, first_cell + book))
  }
}

pub proof fn weights_add_up(sum: u32, weight: u32, uses: Int, more: Int) {
  require uses >= 0, more >= 0
  claim weighted(weighted(sum, weight, uses), weight, more) == weighted(sum, weight, uses + more)
}

proof fn nothing_is_added(
  cells: [Entry],
  first_cell: Int,
  book_count: Int,
  weight: u32,
  sums: Sums,
) {
  require every cell in cells { not (first_cell <= cell.word < first_cell + book_count) }
  claim has_added(cells, first_cell, book_count, weight, sums, sums)
}

proof fn one_is_added(
  cell: Entry,
  first_cell: Int,
  book_count: Int,
  weight: u32,
  before: Sums,
  after: Sums,
) {
  require every book in 0..min(book_count, max_books) {
    after[book]
      == if cell.word == first_cell + book {
        before[book] +% cell.uses *% weight
      } else {
        before[book]
      }
  }

  claim has_added([cell], first_cell, book_count, weight, before, after)
}

proof fn additions_join(
  a: [Entry],
  b: [Entry],
  first_cell: Int,
  book_count: Int,
  weight: u32,
  before: Sums,
  between: Sums,
  after: Sums,
) {
  require has_added(a, first_cell, book_count, weight, before, between)
  require has_added(b, first_cell, book_count, weight, between, after)
  claim has_added(a + b, first_cell, book_count, weight, before, after)
}

proof fn group_starts_first(word: u16, group_bits: Int, book_bits: BookBits) {
  require 0 <= group_bits <= 16
  claim (Int(word) >> group_bits) << (group_bits + book_bits) <= word << book_bits
}

proof fn one_more_block(bytes: [u8], later: [u8], offsets: [Int], cells: [Entry]) {
  require offsets.size > 0, has_blocks(bytes, offsets, cells), later.size == bytes.size

  spec at = offsets[offsets.size - 1]

  require every offset in offsets { 0 <= offset <= at }
  require every i in 0..min(at, bytes.size) { later[i] == bytes[i] }
  require block.has_block(later, at, cells, (offsets.size - 1) * slots)

  claim has_blocks(later, offsets + [block.end_of(later, at)], cells)

  prove every k in 0..offsets.size - 1 {
    block.has_block(later, offsets[k], cells, k * slots)
      and block.end_of(later, offsets[k]) == offsets[k + 1]
  } by {
    block.block_stays(bytes, later, offsets[k], cells, k * slots)
  }
}

spec fn count_at(words: [u32], word: Int) -> Int { words.count(other => other == word) }

spec fn count_below(words: [u32], word: Int) -> Int { words.count(other => other < word) }

// Where a counting sort puts the item at a position.
spec fn rank(words: [u32], at: Int) -> Int {
  opaque

  require 0 <= at < words.size
  claim result >= 0

  count_below(words, words[at]) + count_at(words[..at], words[at])
}

proof fn one_more_below(words: [u32], word: Int) {
  claim count_below(words, word + 1) == count_below(words, word) + count_at(words, word)
}

proof fn ranks_are_in_order(words: [u32], earlier: Int, later: Int) {
  require 0 <= earlier < later < words.size
  claim if words[earlier] <= words[later] {
    rank(words, earlier) < rank(words, later)
  } else {
    rank(words, earlier) > rank(words, later)
  }

  (a, b) = (words[earlier], words[later])
  one_more_below(words, a)
  prove words[..later] == words[..earlier] + [a] + words[earlier + 1..later]
  if a < b { prove count_below(words, a + 1) <= count_below(words, b) }
  if b < a { prove count_below(words, b + 1) <= count_below(words, a) }
}

// No two cells have the same rank, so every place is filled, and they're in order.
proof fn ranks_sort(
  given: [Entry],
  sorted: [Entry],
  words: [u32],
  book_bits: BookBits,
  word_count: Int,
) {
  spec count = given.size

  require sorted.size == count, words.size == count, is_in_book_order(given, book_bits)
  require every i in 0..count {
    words[i] == given[i].word >> book_bits and words[i] < word_count
  }

  require every i in 0..count {
    rank(words, i) < count and sorted[rank(words, i)] == given[i]
  }

  claim is_vocabulary(sorted)
  claim every cell in sorted { cell.word < word_count << book_bits }
  claim every cell: u32 { uses_of(sorted, cell) == uses_of(given, cell) }

  prove every i in 0..count {
    every j in 0..count {
      j == i
        or (rank(words, j) != rank(words, i)
          and (rank(words, j) < rank(words, i)) == (given[j].word < given[i].word)
          and given[j].word != given[i].word)
    }
  } by {
    if j != i { ranks_are_in_order(words, min(i, j), max(i, j)) }
  }

  ranks = range_list(0, count).map(i => if 0 <= i < words.size { rank(words, i) } else { 0 })
  pigeonhole_in_range(ranks, place => place, 0, count)
  sources = range_list(0, count).map(place => ranks.find(place) else 0)
  prove every place in 0..count {
    0 <= sources[place] < count and rank(words, sources[place]) == place
  }

  prove every place in 0..count { sorted[place] == given[sources[place]] }
  prove every cell: u32 { uses_of(sorted, cell) == uses_of(given, cell) } by {
    if given.find_where(entry => entry.word == cell) is some(at) {
      used_once(given, at)
      used_once(sorted, rank(words, at))
    } else {
      unused(sorted, cell)
    }
  }
}
