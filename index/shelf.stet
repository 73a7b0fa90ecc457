// A summary of a run of books, which lets a search pass over most of them without a skip.
//
// It's made from the books' word lists and names alone. For a child, it gives the exact effect of
// their lists on each book, and narrow bounds on how much of each lies beyond their level.
import parallel
import ./band { Band }
import ./books { Books }
import ./entries { Entry, among, is_rising, name_uses, total_uses, uses_from, uses_of }
import ./name_index { NameIndex }
import ./postings { Sums, max_books, weighted }
import ./scale { first_word_of }
import ./word_list { WordList }

// The bands are dealt out to this many jobs, each with scratch space of its own.
const job_count = 4

// How many words ahead a search asks for memory.
const lookahead = 3

// The lists here have a place for each book, the one with the most different words first.
pub type Shelf {
  pub readonly first_book: Size,

  // Each place's book, counted from the first.
  pub readonly order: List<u16>,

  // Each place's running words, including its names.
  pub readonly lengths: List<u32>,

  bands: List<Band>,
  pub readonly name_index: NameIndex,

  // For proofs: the entries of each place's book.
  pub readonly lists: ProofOnly<List<List<Entry>>>,
}
  claim is_an_order(@order) and @order.size <= max_books
  claim @lists.size == @order.size
    and @lengths.size == @order.size
    and @name_index.names.size == @order.size
  claim every place, list in @lists {
    @lengths[place] == total_uses(list) + name_uses(@name_index.names[place])
  }
  claim every step, one in @bands { is_band(one, step, @lists) }
  claim every list in @lists {
    every entry in list { entry.word < first_word_of(@bands.size) }
  }

// The shelf was made from the lists and names that these books have.
pub spec fn Shelf.is_of(self, books: Books) -> Bool {
  @first_book + @order.size <= books.lists.size and every place, book in @order {
    @lists[place] == books.lists[@first_book + book]
      and @name_index.names[place] == books.names[@first_book + book]
  }
}

// Each book has one place.
spec fn is_an_order(order: [u16]) -> Bool {
  (every place, book in order {
    book < order.size and every other in 0..place { order[other] != book }
  })
    and every book in 0..order.size {
      any one in order { one == book }
    }
}

spec fn is_band(one: Band, step: Int, lists: [List<Entry>]) -> Bool {
  one.lists == lists
    and one.first_word == first_word_of(step)
    and one.first_word + one.word_count == first_word_of(step + 1)
}

// No level is above `taught`.
pub fn Shelf.new(
  books: Books,
  first_book: Size,
  size: Size,
  taught: u32,
  least_density: Size = band.usual_density,
) -> Shelf {
  require 0 < size <= max_books
  claim result.first_book == first_book and result.order.size == size and result.is_of(books)

  order = largest_first(books, first_book, size)
  lists = order.map(book => books.words(first_book + book))
  spec entries = lists.map(words => words.entries)
  marked_count = (mark_before(taught) + 1) / band.mark_count + 1
  band_count = max(bands_for(lists), marked_count)
  proof scale.bands_rise(bands_for(lists), band_count)
  var jobs = parallel.filled_by(
    job_count,
    job => make_bands(lists, job, band_count, marked_count, least_density),
  )
  var bands = List<Band>()
  for step in 0..band_count {
    invariant bands.size == step and every done, one in bands { is_band(one, done, entries) }
    invariant jobs.size == job_count and every job, left in jobs {
      left.size == steps_before(band_count, job) - steps_before(step, job)
        and every i, one in left {
          is_band(one, job + job_count * (steps_before(band_count, job) - 1 - i), entries)
        }
    }

    bands.push(jobs[step % job_count].pop() else panic("each band has a job"))
  }

  Shelf {
    first_book,
    lengths: order.map(book => books.running_words(first_book + book)),
    name_index: NameIndex.new(order.map(book => books.names[first_book + book][..])),
    order,
    bands,
    lists: proof_only(entries),
  }
}

fn largest_first(books: Books, first_book: Size, size: Size) -> List<u16> {
  claim result.size == size and is_an_order(result)

  var order = List.filled_by(size, book => u16(book))
  order.sort_by_int(book => -Int(books.total(first_book + book).words))
  order
}

// How many bands it takes to reach every word of these books.
fn bands_for(lists: [WordList]) -> Size {
  claim every words in lists {
    every entry in words.entries { entry.word < first_word_of(result) }
  }

  var highest = u32(0)
  for place, words in lists {
    invariant every done in 0..place {
      every entry in lists[done].entries { entry.word <= highest }
    }

    highest = max(highest, words.highest_word())
  }

  scale.band_of(highest) + 1
}

// Makes one job's bands, the last one first.
fn make_bands(
  lists: [WordList],
  job: Size,
  band_count: Size,
  marked_count: Size,
  least_density: Size,
) -> List<Band> {
  require job < job_count
  spec entries = lists.map(words => words.entries)
  claim result.size == steps_before(band_count, job)
  claim every i, one in result {
    is_band(one, job + job_count * (result.size - 1 - i), entries)
  }

  var bands = List<Band>(), scratch = band.Scratch.new(), step = job
  while step < band_count {
    invariant step == job + job_count * bands.size and step < band_count + job_count
    invariant every i, one in bands { is_band(one, job + job_count * i, entries) }

    start = scale.start_of(step)
    width = scale.start_of(step + 1) - start
    bands.push(Band.new(lists, u32(start), width, step < marked_count, least_density, edit scratch))
    step += job_count
  }

  bands.reverse()
  bands
}

// How many of the bands before `end` are a job's.
spec fn steps_before(end: Int, job: Int) -> Int { (end + job_count - 1 - job) / job_count }

pub inline fn Shelf.book_at(self, place: u16) -> Size { @first_book + @order[place] }

// At least as many uses as lie beyond the level, or else `band.many`.
pub fn Shelf.most_beyond(self, level: u32) -> [u16] {
  claim every place, most in result {
    place < @lists.size and (most == band.many or most >= uses_from(@lists[place], level))
  }

  @beyond(mark_before(level))
}

// No more uses than lie beyond the level.
pub fn Shelf.least_beyond(self, level: u32) -> [u16] {
  claim every place, least in result {
    place < @lists.size and least <= uses_from(@lists[place], level)
  }

  @beyond(mark_before(level) + 1)
}

// Adds the uses of these rising words, times the weight, to the sum for each place.
pub simd fn Shelf.add_uses(self, rising: [u32], weight: u32, edit sums: Sums) {
  proved require is_rising(rising)
  claim every place, list in @lists {
    sums[place] == weighted((old sums)[place], weight, total_uses(among(list, rising)))
  }

  end = scale.start_of(@bands.size)
  words = rising[..rising.partition_point(word => word < end)]
  prove every list in @lists { among(list, rising) == among(list, words) } by {
    if words.size < rising.size { word_list.rest_are_absent(list, rising, words.size) }
  }

  prove every place in 0..max_books { sums[place] == weighted(sums[place], weight, 0) }

  for i in -2 * lookahead..words.size {
    invariant every place, list in @lists {
      sums[place]
        == weighted((old sums)[place], weight, total_uses(among(list, words[..max(i, 0)])))
    }

    if words.get(i + 2 * lookahead) is some(word) { @band_of(word).prefetch_directory(word) }
    if words.get(i + lookahead) is some(word) { @band_of(word).prefetch_uses(word) }
    if words.get(i) is some(word) {
      @band_of(word).add_uses(word, weight, edit sums)
      prove every place, list in @lists {
        sums[place] == weighted((old sums)[place], weight, total_uses(among(list, words[..i + 1])))
      } by {
        next_word_adds_its_uses(list, words, i)
        postings.weights_add_up(
          (old sums)[place],
          weight,
          total_uses(among(list, words[..i])),
          uses_of(list, word),
        )
      }
    }
  }
}

pub fn Shelf.size_in_bytes(self) -> Int {
  6 * @order.size + @bands.sum(one => one.size_in_bytes()) + @name_index.size_in_bytes()
}

inline fn Shelf.band_of(self, word: u32) -> read Band { @bands[scale.band_of(word)] }

fn Shelf.beyond(self, mark: Size) -> [u16] {
  claim every place, count in result {
    place < @lists.size and count == min(uses_from(@lists[place], word_at_mark(mark)), band.many)
  }

  @bands[mark / band.mark_count].beyond(mark % band.mark_count)
}

// The marks are counted across all the bands.
fn mark_before(level: u32) -> Size {
  claim word_at_mark(result) <= level < word_at_mark(result + 1)

  step = scale.band_of(level)
  proof scale.band_has_quarters(step)
  start = scale.start_of(step)
  band.mark_count * step + band.mark_count * (level - start) / (scale.start_of(step + 1) - start)
}

spec fn word_at_mark(mark: Size) -> Int {
  step = mark / band.mark_count
  width = first_word_of(step + 1) - first_word_of(step)
  first_word_of(step) + mark % band.mark_count * (width / band.mark_count)
}

proof fn next_word_adds_its_uses(list: [Entry], words: [u32], at: Int) {
  require is_rising(words), 0 <= at < words.size
  claim total_uses(among(list, words[..at + 1]))
    == total_uses(among(list, words[..at])) + uses_of(list, words[at])
}
