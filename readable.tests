// Adding books, and what a library stores for them. tests/ has the other rules, a file for each.
import ./tests/helpers { first_words, padding, story }

fn Library.entries(self, book: BookNumber) -> List<(u32, u32)> {
  var entries = List<Entry>()
  @books.words(book).append_between(0, u32.max_value(), [], edit entries)
  entries.map(entry => (entry.word, entry.uses))
}

test "words are numbered in teaching order, and the untaught ones follow" {
  var library = Library.new(first_words)
  expect library.add_book("Mog", "Mog the cat sat on the mat.") == 0
  expect library.add_book("Rex", "Rex ran. Mog ran!") == 1
  expect library.entries(0) == [(0, 2), (2, 1), (3, 1), (4, 1), (5, 1), (8, 1)]
  expect library.entries(1) == [(7, 2), (8, 1), (9, 1)]
  expect library.book_count() == 2 and library.title(1) == "Rex"
  expect library.count_all(0) == Tally { words: 6, uses: 7 }
  expect library.title(2) is none and library.count_all(2) is none
}

test "a word that's taught twice keeps its first place, and moves no other" {
  var library = Library.new(["may", "May", "june"])
  expect library.entries(library.add_book("Months", "May June")) == [(0, 1), (2, 1)]
}

test "a teaching order's entries have to be single words" {
  expect Library.new(["the", "Santa Claus"]) fails NotOneWord { text: "Santa Claus" }
}

test "counted words are merged by spelling, and unused ones are left out" {
  var library = Library.new(first_words)
  book = library.add_counted_book("Counted", [
    WordUse { word: "Dog", uses: 2 },
    WordUse { word: "cat", uses: 0 },
    WordUse { word: "the", uses: 1 },
    WordUse { word: "dog", uses: 3 },
  ])

  expect library.entries(book) == [(0, 1), (6, 5)]
}

test "the longest book is accepted, and one more word is refused" {
  var library = Library.new(first_words)
  most = WordUse { word: "the", uses: 0xffff_ffff }
  expect library.add_counted_book("Over", [most, WordUse { word: "end", uses: 1 }]) fails TooLong {
    running_words: 0x1_0000_0000,
  }

  expect library.book_count() == 0 and library.vocabulary.find("end") is none
  expect library.count_all(library.add_counted_book("Full", [most]))?.uses == 0xffff_ffff
}

test "a library can be rebuilt from its books' words, with no text" {
  var library = Library.new(first_words), rebuilt = Library.new(first_words)
  book = library.add_book("Mog", "{story} Rex didn’t see the CAFÉ.")
  words = library.new_words(book, Child.new(0)) else panic("the book was just added")
  expect rebuilt.add_counted_book("Mog", words) == book
  expect rebuilt.entries(book) == library.entries(book)
  expect rebuilt.new_words(book, Child.new(0)) == words and rebuilt.title(book) == "Mog"
}

test "a book of a thousand different words takes 32 blocks of 14 bytes" {
  words = List.filled_by(1000, number => "w{number}")
  var library = Library.new(words)
  _ = library.add_book("Every word once", words.join(" "))
  expect library.index_bytes() == 32 * 14
}

test "a refusal says what was wrong" {
  expect "{NotOneWord { text: "ice cream" }}" == "\"ice cream\" isn't exactly one word"
  expect "{TooLong { running_words: 5_000_000_000 }}"
    == "the book has 5000000000 running words, and the most is 4294967295"
}

type Texts = List<Text> where it.size <= 12

// The proofs show that a book's list stays as it was. This is for the rest of the rule: a child's
// words may get numbers, or new spellings, but never those of another word in an earlier book.
test "adding any text changes no earlier book's counts or words" (texts: Texts, level: u8) {
  var words = List<Text>()
  for text in texts { spelling.each_word(text, word => words.push(word)) }
  child = Child.new(
    level % 10,
    extra: words.filter(word => word.size % 2 == 0),
    troublesome: words.filter(word => word.size % 3 == 0),
  )

  var library = Library.new(first_words), answers = List<(Tally?, List<WordUse>?)>()
  for text in texts {
    // The padding sends a text to the fast reader, which remembers how words were spelled.
    for ending in ["", padding] {
      newest = library.add_book("A book", "{story} {text}{ending}")
      answers.push((library.count_unfamiliar(newest, child), library.new_words(newest, child)))
    }

    for book, answer in answers {
      expect (library.count_unfamiliar(book, child), library.new_words(book, child)) == answer
    }
  }
}
