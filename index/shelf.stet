// A summary of a run of books, which lets a search pass over most of them without a skip.
//
// It's made from the books' word lists alone. For a child, it gives the exact effect of their lists
// on each book, and narrow bounds on how much of each lies beyond their level.
import parallel
import ./band { Band }
import ./books { Books }
import ./postings { Sums, max_books }
import ./scale

// The bands are dealt out to this many jobs, each with scratch space of its own.
const job_count = 4

// How many words ahead a search asks for memory.
const lookahead = 3

// The lists here have a place for each book, the one with the most different words first.
pub type Shelf {
  pub readonly first_book: Size,

  // Each place's book, counted from the first.
  pub readonly order: List<u16>,
  pub readonly lengths: List<u32>,

  bands: List<Band>,
}

// No book has a word that's numbered `word_count` or more, and no level is above `taught`.
pub fn Shelf.new(
  books: Books,
  first_book: Size,
  size: Size,
  taught: u32,
  word_count: u32,
) -> Shelf {
  require 0 < size <= max_books

  var order = List.filled_by(size, book => u16(book))
  order.sort_by_int(book => -Int(books.total(first_book + book).words))
  lists = order.map(book => books.words(first_book + book))
  marked_count = (mark_before(taught) + 1) / band.mark_count + 1
  band_count = max(scale.band_of(word_count) + 1, marked_count)
  var jobs = parallel.filled_by(job_count, job => {
    var bands = List<Band>(), scratch = band.Scratch.new()
    for step in job..band_count by job_count {
      start = scale.start_of(step)
      width = scale.start_of(step + 1) - start
      bands.push(Band.new(lists, u32(start), width, step < marked_count, edit scratch))
    }

    bands.reverse()
    bands
  })

  Shelf {
    first_book,
    lengths: lists.map(words => words.total.uses),
    order,
    bands: List.filled_by(
      band_count,
      step => jobs[step % job_count].pop() else panic("each band has a job"),
    ),
  }
}

pub inline fn Shelf.book_at(self, place: u16) -> Size { @first_book + @order[place] }

// At least as many uses as lie beyond the level, or else `band.many`.
pub fn Shelf.most_beyond(self, level: u32) -> [u16] { @beyond(mark_before(level)) }

// No more uses than lie beyond the level.
pub fn Shelf.least_beyond(self, level: u32) -> [u16] { @beyond(mark_before(level) + 1) }

// Adds the uses of these rising words, times the weight, to the sum for each place.
pub simd fn Shelf.add_uses(self, rising: [u32], weight: u32, edit sums: Sums) {
  words = rising[..rising.partition_point(word => scale.band_of(word) < @bands.size)]
  for i in -2 * lookahead..words.size {
    if words.get(i + 2 * lookahead) is some(word) { @band_of(word).prefetch_directory(word) }
    if words.get(i + lookahead) is some(word) { @band_of(word).prefetch_uses(word) }
    if words.get(i) is some(word) { @band_of(word).add_uses(word, weight, edit sums) }
  }
}

pub fn Shelf.size_in_bytes(self) -> Int { 6 * @order.size + @bands.sum(one => one.size_in_bytes()) }

inline fn Shelf.band_of(self, word: u32) -> read Band { @bands[scale.band_of(word)] }

fn Shelf.beyond(self, mark: Size) -> [u16] {
  @bands[mark / band.mark_count].beyond(mark % band.mark_count)
}

// The marks are counted across all the bands.
fn mark_before(level: u32) -> Size {
  step = scale.band_of(level)
  start = scale.start_of(step)
  band.mark_count * step + band.mark_count * (level - start) / (scale.start_of(step + 1) - start)
}
