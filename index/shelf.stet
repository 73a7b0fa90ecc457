// A summary of a run of books, which lets a search pass over most of them without a skip.
//
// It's made from the books' word lists alone. For a child, it gives the exact effect of their lists
// on each book, and narrow bounds on how much of each lies beyond their level.
import parallel
import ./band { Band, Span }
import ./postings { Sums, max_books }
import ./scale { Scale }
import ./word_list { WordList }

// A level falls between two marks that are 16 words or an eighth apart. Each band starts at a mark.
const mark_scale = Scale { first_width_bits: 4, fineness: 3 }
const band_scale = Scale { first_width_bits: 6, fineness: 1 }

// A count at a mark that's this large stands for any larger one too.
pub const many = 0xffff

// The bands are dealt out to this many jobs, each with scratch space of its own.
const job_count = 4

// How many words ahead a search asks for memory.
const lookahead = 3

// The lists here have a place for each book, the one with the most different words first.
pub type Shelf {
  pub readonly first_book: Size,

  // Each place's book, counted from the first.
  pub readonly order: List<u16>,
  pub readonly lengths: List<u32>,

  // For each mark, the uses of the words from that mark on.
  beyond_marks: List<List<u16>> = [],

  word_count: u32,
  bands: List<Band> = [],
}

// No book has a word that's numbered `word_count` or more, and no level is above `taught`.
pub fn Shelf.new(books: [WordList], first_book: Size, taught: u32, word_count: u32) -> Shelf {
  require 0 < books.size <= max_books

  var order = List.filled_by(books.size, book => u16(book))
  order.sort_by_int(book => -Int(books[book].total.words))
  band_count = if word_count == 0 { 0 } else { band_scale.step_of(word_count - 1) + 1 }
  mark_count = mark_scale.step_of(taught) + 2
  var jobs = parallel.filled_by(job_count, job => {
    var parts = List<(Band, List<List<u16>>)>(), scratch = band.Scratch {}
    for step in job..band_count by job_count {
      start = u32(band_scale.start_of(step))
      end = u32(min(band_scale.start_of(step + 1), word_count))
      (spans, beyond) = survey(books, order, start, end, mark_count)
      parts.push((Band.new(books, order, spans, start, end - start, edit scratch), beyond))
    }

    parts.reverse()
    parts
  })

  var shelf = Shelf {
    first_book,
    lengths: order.map(book => books[book].total.uses),
    order,
    word_count,
  }

  for step in 0..band_count {
    (next, beyond) = jobs[step % job_count].pop() else panic("each band has a job")
    shelf.bands.push(next)
    shelf.beyond_marks.append(beyond)
  }

  shelf.beyond_marks.grow_to(mark_count, List.filled(books.size, 0))
  shelf
}

pub inline fn Shelf.book_at(self, place: u16) -> Size { @first_book + @order[place] }

// At least as many uses as lie beyond the level, or else `many`.
pub fn Shelf.most_beyond(self, level: u32) -> [u16] { @beyond_marks[mark_scale.step_of(level)] }

// No more uses than lie beyond the level.
pub fn Shelf.least_beyond(self, level: u32) -> [u16] {
  @beyond_marks[mark_scale.step_of(level) + 1]
}

// Adds the uses of these rising words, times the weight, to the sum for each place.
pub simd fn Shelf.add_uses(self, rising: [u32], weight: u32, edit sums: Sums) {
  words = rising[..rising.partition_point(word => word < @word_count)]
  for i in -2 * lookahead..words.size {
    if words.get(i + 2 * lookahead) is some(word) { @band_of(word).prefetch_directory(word) }
    if words.get(i + lookahead) is some(word) { @band_of(word).prefetch_uses(word) }
    if words.get(i) is some(word) { @band_of(word).add_uses(word, weight, edit sums) }
  }
}

pub fn Shelf.size_in_bytes(self) -> Int {
  @order.size * (6 + 2 * @beyond_marks.size) + @bands.sum(each => each.size_in_bytes())
}

inline fn Shelf.band_of(self, word: u32) -> read Band { @bands[band_scale.step_of(word)] }

// Finds where a band's words are in each book, and the uses beyond each of the band's marks.
simd fn survey(
  books: [WordList],
  order: [u16],
  start: u32,
  end: u32,
  mark_count: Size,
) -> (List<Span>, List<List<u16>>) {
  first_mark = mark_scale.step_of(start)
  end_mark = min(mark_scale.step_of(end - 1) + 1, mark_count)
  marks =
    List.filled_by(max(end_mark - first_mark, 0), i => u32(mark_scale.start_of(first_mark + i)))
  var beyond = List.filled(marks.size, List.filled(order.size, u16(0)))
  var spans = List.filled(order.size, Span { start: 0, end: 0 })
  for place, book in order {
    if order.get(place + 6) is some(coming) { books[coming].prefetch_table() }
    if order.get(place + 3) is some(coming) { books[coming].prefetch_block(start) }
    words = books[book]
    below = words.tally_below(start)
    spans[place] = Span { start: below.words, end: words.tally_below(end).words }
    for i, mark in marks {
      covered = if i == 0 { below } else { words.tally_below(mark) }
      beyond[i][place] = u16(min(words.total.uses - covered.uses, many))
    }
  }

  (spans, beyond)
}
