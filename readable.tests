import ./tests/helpers { padding }

const first_words: List<Text> = ["the", "a", "cat", "sat", "on", "mat", "dog", "ran"]

fn Library.entries(self, book: BookNumber) -> List<(u32, u32)> {
  var entries = List<Entry>()
  @books.words(book).append_between(0, u32.max_value(), [], edit entries)
  entries.map(entry => (entry.word, entry.uses))
}

test "words are numbered in teaching order, and the untaught ones follow" {
  var library = Library.new(first_words)
  expect library.add_book("Mog", "Mog the cat sat on the mat.") == 0
  expect library.add_book("Rex", "Rex ran. Mog ran!") == 1
  expect library.entries(0) == [(0, 2), (2, 1), (3, 1), (4, 1), (5, 1), (8, 1)]
  expect library.entries(1) == [(7, 2), (8, 1), (9, 1)]
  expect library.book_count() == 2 and library.title(1) == "Rex"
  expect library.count_all(0) == Tally { words: 6, uses: 7 }
  expect library.title(2) is none and library.count_all(2) is none
}

test "a word that's taught twice keeps its first place, and moves no other" {
  var library = Library.new(["may", "May", "june"])
  expect library.entries(library.add_book("Months", "May June")) == [(0, 1), (2, 1)]
}

test "a teaching order's entries have to be single words" {
  expect Library.new(["the", "Santa Claus"]) fails NotOneWord { text: "Santa Claus" }
}

test "counted words are merged by spelling, and unused ones are left out" {
  var library = Library.new(first_words)
  book = library.add_counted_book("Counted", [
    WordUse { word: "Dog", uses: 2 },
    WordUse { word: "cat", uses: 0 },
    WordUse { word: "the", uses: 1 },
    WordUse { word: "dog", uses: 3 },
  ])

  expect library.entries(book) == [(0, 1), (6, 5)]
}

test "the longest book is accepted, and one more word is refused" {
  var library = Library.new(first_words)
  most = WordUse { word: "the", uses: 0xffff_ffff }
  expect library.add_counted_book("Over", [most, WordUse { word: "end", uses: 1 }]) fails TooLong {
    running_words: 0x1_0000_0000,
  }

  expect library.book_count() == 0 and library.vocabulary.find("end") is none
  expect library.count_all(library.add_counted_book("Full", [most]))?.uses == 0xffff_ffff
}

fn unfamiliar_in(text: Str, child: Child) -> (u32, u32) {
  var library = Library.new(first_words)
  book = library.add_book("A book", text)
  tally = library.count_unfamiliar(book, child) else panic("the book was just added")
  (tally.words, tally.uses)
}

const story = "The cat sat on the mat. The dog ran. Mog ran!"

test "a level covers the start of the teaching order, and never an untaught word" {
  expect unfamiliar_in(story, Child.new(0)) == (8, 11)
  expect unfamiliar_in(story, Child.new(6)) == (3, 4)
  expect unfamiliar_in(story, Child.new(7)) == (2, 3)
  expect unfamiliar_in(story, Child.new(each(8, 9, 1 << 40))) == (1, 1)
  expect unfamiliar_in("", Child.new(3, ["dog"], ["the"])) == (0, 0)
}

test "personal lists override the level, however they're spelled" {
  expect unfamiliar_in(story, Child.new(6, extra: ["RAN", "mog", "ran"])) == (1, 1)
  expect unfamiliar_in(story, Child.new(6, troublesome: ["The", "the"])) == (4, 7)
}

test "a list that agrees with the level, or names a word in no book, changes nothing" {
  expect unfamiliar_in(story, Child.new(6, ["cat", "zebra"], ["dog", "yak"])) == (3, 4)
}

test "a word on both lists is unfamiliar, above the level or below it" {
  expect unfamiliar_in(story, Child.new(6, ["cat", "ran"], ["cat", "ran"])) == (4, 5)
}

test "a child's lists hold single words" {
  expect Child.new(1, extra: ["ice cream"]) fails NotOneWord { text: "ice cream" }
  expect Child.new(1, troublesome: [""]) fails NotOneWord { text: "" }
}

test "new words come in teaching order, with the untaught ones last" {
  var library = Library.new(first_words)
  book = library.add_book("Mog", story)
  child = Child.new(5, extra: ["dog"], troublesome: ["the", "a"])
  expect library.new_words(book, child) == [
    WordUse { word: "the", uses: 3 },
    WordUse { word: "mat", uses: 1 },
    WordUse { word: "ran", uses: 2 },
    WordUse { word: "mog", uses: 1 },
  ]
}

// Each pair gives a book's uses of an easy word and of a hard one.
fn recommended(books: [(u32, u32)], max_share: Share, limit: Size = 10) -> List<BookNumber> {
  var library = Library.new(["easy", "hard"])
  for (easy, hard) in books {
    words = [WordUse { word: "easy", uses: easy }, WordUse { word: "hard", uses: hard }]
    _ = library.add_counted_book("A book", words)
  }

  library.recommend(Child.new(1), max_share, limit).map(offer => offer.book)
}

test "a recommendation names the book and what it would teach" {
  var library = Library.new(first_words)
  _ = library.add_book("Too hard", "Rex barked.")
  _ = library.add_book("Mog", story)
  expect library.recommend(Child.new(7), Share.percent(30), 5) == [
    Recommendation {
      book: 1,
      title: "Mog",
      running_words: 11,
      unfamiliar: Tally { words: 2, uses: 3 },
      new_words: [WordUse { word: "ran", uses: 2 }, WordUse { word: "mog", uses: 1 }],
    },
  ]
}

test "a book at the share is recommended, and one just over it isn't" {
  expect recommended([(97, 2), (98, 2)], Share.percent(2)) == [1]
  expect recommended([(199, 1), (198, 1)], Share.new(1, 200)) == [0]
}

test "that holds for shares that differ by less than a float can tell" {
  books: List<(u32, u32)> = [(1, 0xffff_fffc), (1, 0xffff_fffd), (1, 0xffff_fffe)]
  expect recommended(books, Share.new(0xffff_fffd, 0xffff_fffe)) == [1, 0]
}

test "the closest to the share come first, and ties go to the earlier book" {
  books: List<(u32, u32)> = [(99, 1), (96, 4), (49, 1), (24, 1), (98, 2)]
  expect recommended(books, Share.percent(5)) == [1, 3, 2, 4, 0]
  expect recommended(books, Share.percent(5), limit: 3) == [1, 3, 2]
  expect recommended(books, Share.percent(5), limit: 0).is_empty()
}

test "books are found on a large shelf, on a small one, and before they're shelved" {
  count = shelving.large_shelf + shelving.small_shelf + 2
  books = List.filled_by(
    count,
    book => (u32(if book % 4096 == 257 or book == 4100 { 49 } else { 99 }), u32(1)),
  )
  expect recommended(books, Share.percent(2), limit: 5) == [257, 4100, count - 1, 0, 1]
}

test "a book with nothing to teach isn't recommended" {
  expect recommended([(0, 0), (5, 0), (0, 5)], Share.percent(100)) == [2]
  expect recommended([(0, 0), (5, 0), (0, 5)], Share.percent(0)).is_empty()
  expect recommended([], Share.percent(100)).is_empty()
}

test "a library can be rebuilt from its books' words, with no text" {
  var library = Library.new(first_words), rebuilt = Library.new(first_words)
  book = library.add_book("Mog", "{story} Rex didn’t see the CAFÉ.")
  words = library.new_words(book, Child.new(0)) else panic("the book was just added")
  expect rebuilt.add_counted_book("Mog", words) == book
  expect rebuilt.entries(book) == library.entries(book)
  expect rebuilt.new_words(book, Child.new(0)) == words and rebuilt.title(book) == "Mog"
}

test "a book of a thousand different words takes 32 blocks of 14 bytes" {
  words = List.filled_by(1000, number => "w{number}")
  var library = Library.new(words)
  _ = library.add_book("Every word once", words.join(" "))
  expect library.index_bytes() == 32 * 14
}

test "a refusal says what was wrong" {
  expect "{NotOneWord { text: "ice cream" }}" == "\"ice cream\" isn't exactly one word"
  expect "{TooLong { running_words: 5_000_000_000 }}"
    == "the book has 5000000000 running words, and the most is 4294967295"
}

type Texts = List<Text> where it.size <= 12

// The proofs show that a book's list stays as it was. This is for the rest of the rule: a child's
// words may get numbers, or new spellings, but never those of another word in an earlier book.
test "adding any text changes no earlier book's counts or words" (texts: Texts, level: u8) {
  var words = List<Text>()
  for text in texts { spelling.each_word(text, word => words.push(word)) }
  child = Child.new(
    level % 10,
    extra: words.filter(word => word.size % 2 == 0),
    troublesome: words.filter(word => word.size % 3 == 0),
  )

  var library = Library.new(first_words), answers = List<(Tally?, List<WordUse>?)>()
  for text in texts {
    // The padding sends a text to the fast reader, which remembers how words were spelled.
    for ending in ["", padding] {
      newest = library.add_book("A book", "{story} {text}{ending}")
      answers.push((library.count_unfamiliar(newest, child), library.new_words(newest, child)))
    }

    for book, answer in answers {
      expect (library.count_unfamiliar(book, child), library.new_words(book, child)) == answer
    }
  }
}
