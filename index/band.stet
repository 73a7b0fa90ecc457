// For a band of words, how often each book of a shelf uses each one.
//
// A shelf has its books in order of their vocabulary, largest first, so the first books use most of
// a band's words. Those get a row for each word, with four bits for each book, which vector code
// adds up. The other books, and any count that's too large for four bits, are in the postings.
import masks
import ./block { slots }
import ./postings { BookBits, Postings, Sums }
import ./word_list { WordList }

// A row is made of groups. A group's byte has one book in its low half, and the book 32 after that
// in its high half.
const group_books = 64
const group_bytes = 32
const max_in_row = 15

// A group of books gets rows if they use at least one word of the band in this many.
const least_density = 4

const cache_line = 64

pub type Band { first_word: u32, row_bytes: Size, rows: List<u8>, postings: Postings }

// The positions in a book's list of the words that are in the band.
pub data Span { start: u32, end: u32 }

// Space that one core can use for one band after another.
pub data Scratch {
  book_words: List<u32> = [],
  book_uses: List<u32> = [],
  cells: List<u32> = [],
  uses: List<u32> = [],
  sorting: postings.Scratch = postings.Scratch {},
}

// The shelf's books are `books[order[0]]` and so on, and each has a span.
pub simd fn Band.new(
  books: [WordList],
  order: [u16],
  spans: [Span],
  first_word: u32,
  word_count: Size,
  edit scratch: Scratch,
) -> Band {
  require order.size > 0, spans.size == order.size

  book_bits: BookBits = u64(order.size - 1).bit_width()
  row_bytes = group_bytes * dense_groups(spans, word_count)
  var rows = List.filled(word_count * row_bytes, u8(0)), count: Size = 0
  scratch.book_words.grow_to(word_count + 3 * slots, 0)
  scratch.book_uses.grow_to(word_count + 3 * slots, 0)
  for place, span in spans {
    if spans.get(place + 4) is some(coming) { books[order[place + 4]].prefetch_entry(coming.start) }
    size = Int(span.end - span.start)
    if size == 0 { continue }
    from = books[order[place]].unpack(
      span.start,
      span.end,
      edit scratch.book_words,
      edit scratch.book_uses,
    )
    words = scratch.book_words[from..from + size + slots]
    uses = scratch.book_uses[from..from + size + slots]
    if count + size + slots > scratch.cells.size {
      scratch.cells.grow_to(count + size + 4096, 0)
      scratch.uses.grow_to(count + size + 4096, 0)
    }

    edit cells = scratch.cells[count..count + size + slots]
    edit cell_uses = scratch.uses[count..count + size + slots]
    if place < 2 * row_bytes {
      column = place / group_books * group_bytes + place % group_bytes
      shift = 4 * (place / group_bytes % 2)
      var large_count = 0
      for first in 0..size by slots {
        var offsets = [u32(0); slots], halves = [u8(0); slots]
        for k in 0..slots {
          offsets[k] = (words[first + k] -% first_word) *% u32(row_bytes) +% u32(column)
          halves[k] =
            u8.wrap(if uses[first + k] > max_in_row { 0 } else { uses[first + k] <<% shift })
        }

        filled = min(size - first, slots)
        for k in 0..filled { rows[offsets[k]] |= halves[k] }
        var large =
          u64(masks.bitmask_x32(k => uses[first + k] > max_in_row)) & ((u64(1) << filled) - 1)
        while large != 0 {
          at = first + masks.first_set_bit(large)
          cells[large_count] = ((words[at] - first_word) << book_bits) | u32(place)
          cell_uses[large_count] = uses[at]
          large_count += 1
          large = masks.clear_first_set_bit(large)
        }
      }

      count += large_count
    } else {
      for first in 0..size by slots {
        for k in 0..slots {
          cells[first + k] = ((words[first + k] -% first_word) <<% book_bits) | u32(place)
        }

        for k in 0..slots { cell_uses[first + k] = uses[first + k] }
      }

      count += size
    }
  }

  Band {
    first_word,
    row_bytes,
    rows,
    postings: Postings.new(
      scratch.cells[..count],
      scratch.uses[..count],
      word_count,
      book_bits,
      edit scratch.sorting,
    ),
  }
}

// Adds each book's uses of the word, times the weight, to that book's sum.
pub inline fn Band.add_uses(self, word: u32, weight: u32, edit sums: Sums) {
  row = @rows.chunk(@place_of(word), @row_bytes)
  for group in 0..row.size / group_bytes {
    bytes = row[group * group_bytes..(group + 1) * group_bytes]
    edit some_sums = sums[group * group_books..(group + 1) * group_books]
    for k in 0..group_bytes { some_sums[k] +%= u32(bytes[k] & 15) *% weight }
    for k in 0..group_bytes { some_sums[group_bytes + k] +%= u32(bytes[k] >> 4) *% weight }
  }

  @postings.add_uses(@place_of(word), weight, edit sums)
}

// These two start loading what `add_uses` will read. The second reads what the first loads.
pub inline fn Band.prefetch_directory(self, word: u32) {
  @postings.prefetch_directory(@place_of(word))
}

pub inline fn Band.prefetch_uses(self, word: u32) {
  @postings.prefetch_blocks(@place_of(word))
  for at in 0..@row_bytes by cache_line { @rows.prefetch(Int(@place_of(word)) * @row_bytes + at) }
}

pub fn Band.size_in_bytes(self) -> Int { @rows.size + @postings.size_in_bytes() }

inline fn Band.place_of(self, word: u32) -> u16 { u16(word - @first_word) }

// How many groups of books, from the first, are worth a place in the rows.
fn dense_groups(spans: [Span], word_count: Size) -> Size {
  var best = 0, best_gain = 0, gain = 0
  for group in 0..spans.size / group_books {
    entries = spans.chunk(group, group_books).sum(span => Int(span.end - span.start))
    gain += least_density * entries - group_books * word_count
    if gain > best_gain { (best, best_gain) = (group + 1, gain) }
  }

  best
}
