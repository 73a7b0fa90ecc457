import random

// Book n has up to `4 * n` of the first words, which gives a shelf rows as well as postings.
fn sample_books(count: Size, word_count: Size) -> Books {
  var rng = random.new(count), all = Books.new()
  for book in 0..count {
    var words = List.filled_by(4 * book, _ => u32(rng.below(1 + rng.below(min(600, word_count)))))
    words.extend(List.filled_by(book % 4, _ => u32(word_count - 1 - rng.below(3))))
    words.sort()
    words.dedup()
    all.push(words, words.map(_ => u32(1 + rng.below(1 << rng.below(6)))))
  }

  all
}

test "a shelf has each book's uses of each word" {
  word_count = each(64, 200_000)
  books = sample_books(each(1, 64, 130), word_count)
  one = Shelf.new(books, 0, books.count(), 0)
  for word in [0, 1, 63, 64, 65, 127, 128, 300, 599, 65_536, 199_997, 199_999, 200_000, 1 << 31] {
    var sums = [u32(5); max_books]
    one.add_uses([u32(word)], 2, edit sums)
    for place, book in one.order {
      expect sums[place] == 5 + 2 * books.words(book).tally_of([u32(word)]).uses
    }
  }
}

test "a shelf's bounds are the counts at the marks on either side of a level" {
  books = sample_books(70, 1024)
  one = Shelf.new(books, 0, books.count(), 1024)
  (low, level, high) = each((0, 0, 16), (96, 100, 112), (256, 287, 288), (1024, 1024, 1152))
  for place, book in one.order {
    words = books.words(book)
    expect one.most_beyond(u32(level))[place] == words.total.uses - words.tally_below(u32(low)).uses
    expect one.least_beyond(u32(level))[place]
      == words.total.uses - words.tally_below(u32(high)).uses
  }
}

test "each word is in one band, and no band is too wide" (word: u32) {
  step = scale.band_of(word)
  expect scale.start_of(step) <= word < scale.start_of(step + 1)
  expect scale.start_of(step + 1) - scale.start_of(step) <= scale.max_width
}
