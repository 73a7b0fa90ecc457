// Which books are recommended, and in what order, as a caller sees it.
import readable { BookNumber, Child, Library, Recommendation, Share, Tally, WordUse }
import ../index/shelving
import ./helpers { first_words, story }

// Each pair gives a book's uses of an easy word and of a hard one.
fn recommended(books: [(u32, u32)], max_share: Share, limit: Size = 10) -> List<BookNumber> {
  var library = Library.new(["easy", "hard"])
  for (easy, hard) in books {
    words = [WordUse { word: "easy", uses: easy }, WordUse { word: "hard", uses: hard }]
    _ = library.add_counted_book("A book", words)
  }

  library.recommend(Child.new(1), max_share, limit).map(offer => offer.book)
}

test "a recommendation names the book and what it would teach" {
  var library = Library.new(first_words)
  _ = library.add_book("Too hard", "Rex barked.")
  _ = library.add_book("Mog", story)
  expect library.recommend(Child.new(7), Share.percent(30), 5) == [
    Recommendation {
      book: 1,
      title: "Mog",
      running_words: 11,
      unfamiliar: Tally { words: 2, uses: 3 },
      new_words: [WordUse { word: "ran", uses: 2 }, WordUse { word: "mog", uses: 1 }],
    },
  ]
}

test "a book at the share is recommended, and one just over it isn't" {
  expect recommended([(97, 2), (98, 2)], Share.percent(2)) == [1]
  expect recommended([(199, 1), (198, 1)], Share.new(1, 200)) == [0]
}

test "a book is over the share even by less than a float can tell" {
  books: List<(u32, u32)> = [(1, 0xffff_fffc), (1, 0xffff_fffd), (1, 0xffff_fffe)]
  expect recommended(books, Share.new(0xffff_fffd, 0xffff_fffe)) == [1, 0]
}

test "the closest to the share come first, and ties go to the earlier book" {
  books: List<(u32, u32)> = [(99, 1), (96, 4), (49, 1), (24, 1), (98, 2)]
  expect recommended(books, Share.percent(5)) == [1, 3, 2, 4, 0]
  expect recommended(books, Share.percent(5), limit: 3) == [1, 3, 2]
  expect recommended(books, Share.percent(5), limit: 0).is_empty()
}

test "books are found on a large shelf, on a small one, and before they're shelved" {
  count = shelving.large_shelf + shelving.small_shelf + 2
  books = List.filled_by(
    count,
    book => (u32(if book % 4096 == 257 or book == 4100 { 49 } else { 99 }), u32(1)),
  )
  expect recommended(books, Share.percent(2), limit: 5) == [257, 4100, count - 1, 0, 1]
}

test "a book with nothing to teach isn't recommended" {
  expect recommended([(0, 0), (5, 0), (0, 5)], Share.percent(100)) == [2]
  expect recommended([(0, 0), (5, 0), (0, 5)], Share.percent(0)).is_empty()
  expect recommended([], Share.percent(100)).is_empty()
}
