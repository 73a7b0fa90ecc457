// A book's own names, as a caller sees them.
import readable { Child, Families, Library, Names, NotOneWord, Share, Tally, TooLong, WordUse }
import ./helpers { family, listed, names_used, new_families, new_words, unfilled }

fn empty_library() -> Library {
  Library.new(["the", "cat", "sat", "rise"], Families.new([family("rise", ["rose"])]))
}

fn two_books() -> Library {
  var library = empty_library()
  names = Names.new(["Rose", "Mog", "Tim"])
  _ = library.add_book("Mog", "Mog sat. Rose sat. Mog’s cat sat. The cat purred.", names)
  _ = library.add_book("Up", "The cat rose. Mog sat.")
  library
}

// The same library, made without its texts as README.md says to.
fn rebuilt(library: Library, names: [List<Text>]) -> Library {
  var copied = empty_library()
  for book, given in names {
    words = library.new_words(book, Child.new(0)) else panic("no such book")
    used = library.names_used(book) else panic("no such book")
    _ = copied.add_counted_book("Rebuilt", words + used, Names.new(given))
  }

  copied
}

fn two_books_or_rebuilt() -> Library {
  each(two_books(), rebuilt(two_books(), [["Rose", "Mog", "Tim"], []]))
}

test "a book's names are counted and reported, and known in that book alone" {
  library = two_books_or_rebuilt()
  expect library.count_all(0) == Tally { words: 7, uses: 10 }
  expect names_used(library, 0) == "mog, mog's, rose"
  expect names_used(library, 1) == "" and library.names_used(2) is none

  child = Child.new(3)
  expect new_words(library, 0, child) == "purred"
  expect new_words(library, 1, child) == "rose, mog"
  expect new_families(library, 1, child) == "rise, mog"
  expect unfilled(library, child, 10) == [0] and unfilled(library, child, 40) == [1, 0]
  expect unfilled(library, Child.new(3, extra: ["purred"]), 100) == [1]
  expect library.recommend(child, Share.percent(40), 2).map(offer => listed(offer.names))
    == ["", "mog, mog's, rose"]
}

test "a name leaves its family, and is the head of its possessive" {
  library = two_books()
  child = Child.new(4, troublesome: ["Mog", "rise"])
  expect new_words(library, 0, child) == "mog, mog's, purred"
  expect new_families(library, 0, child) == "mog 2, purred"
  expect new_words(library, 1, child) == "rose, mog"
  expect new_words(library, 0, Child.new(4, ["Mog's"], ["Mog"])) == "mog, purred"
  expect new_families(library, 0, Child.new(4, troublesome: ["Rose"])) == "rose, purred"
}

test "a rebuilt library has the same counts and recommendations for troublesome names" {
  library = two_books_or_rebuilt()
  child = Child.new(4, troublesome: ["Mog", "rise"])
  expect library.count_unfamiliar(0, child) == Tally { words: 3, uses: 3 }
  expect library.count_unfamiliar(1, child) == Tally { words: 2, uses: 2 }
  expect unfilled(library, child, 40) == [1, 0] and unfilled(library, child, 39) == [0]

  other = Child.new(4, extra: ["Mog's"], troublesome: ["Mog"])
  expect library.count_unfamiliar(0, other) == Tally { words: 2, uses: 2 }
  expect unfilled(library, other, 20) == [0, 1] and unfilled(library, other, 19).is_empty()
}

// The same book twice: as a text, and as counted words.
fn text_and_counted() -> Library {
  families = Families.new([family("jump", ["jumps", "jumped"])])
  var library = Library.new(["the", "mog", "jump", "cat"], families)
  _ = library.add_book("Text", "Mog's cat jumped. The owl jumps. Mog jumped.", Names.new(["Mog"]))
  counts = [
    ("owl", 1),
    ("jumped", 2),
    ("MOG", 1),
    ("the", 1),
    ("Mog’s", 1),
    ("cat", 1),
    ("jumps", 1),
  ]
  words = counts.map(((word, uses)) => WordUse { word, uses: u32(uses) })
  _ = library.add_counted_book("Counted", words, Names.new(["Mog"]))
  library
}

test "every call counts a troublesome name, in a text and in a counted book" {
  (library, child) = (text_and_counted(), Child.new(1, troublesome: ["Mog"]))
  (words, heads) = ("mog, jumps, jumped 2, cat, mog's, owl", "mog 2, jump 3, cat, owl")
  offers = library.recommend(child, Share.new(7, 8), 10)
  expect offers.map(offer => offer.book) == [0, 1]
  for book, offer in offers {
    expect library.count_unfamiliar(book, child) == Tally { words: 6, uses: 7 }
    expect offer.unfamiliar == Tally { words: 6, uses: 7 } and offer.running_words == 8
    expect new_words(library, book, child) == words and listed(offer.new_words) == words
    expect new_families(library, book, child) == heads and listed(offer.new_families()) == heads
    expect listed(offer.names) == "mog, mog's"
  }

  expect unfilled(library, child, 87).is_empty()
}

test "a possessive's own place on a child's lists comes before its name's" {
  (library, book) = (text_and_counted(), each(0, 1))
  child = Child.new(4, extra: ["mog's", "jumps"], troublesome: ["Mog", "jump"])
  expect new_words(library, book, child) == "mog, jumped 2, owl"
  expect new_families(library, book, child) == "mog, jump 2, owl"

  other = Child.new(4, extra: ["Mog"], troublesome: ["mog’s"])
  expect new_words(library, book, other) == "mog's, owl"
  expect new_families(library, book, other) == "mog, owl"
}

fn add_named(edit library: Library, text: Str, names: [Text]) -> Size {
  library.add_book("A book", text, Names.new(names))
}

test "a name has to be a single word, and a book that has a bad one isn't added" {
  var library = two_books()
  expect add_named(edit library, "Mr. Fox ran.", ["Tim", "Mr. Fox"]) fails NotOneWord {
    text: "Mr. Fox",
  }

  expect library.book_count() == 2
  book = library.add_book("Ran", "Ran, fox!")
  expect new_words(library, book, Child.new(0)) == "ran, fox"
}

test "a possessive keeps its head when the plain name isn't used, or it's given as a name too" {
  var library = empty_library()
  names = Names.new(each<List<Text>>(["Mog"], ["Mog's", "Mog", "mog"], ["Mog", "Mog’s"]))
  book = library.add_book("Mog", "Mog's cat sat.", names)
  expect names_used(library, book) == "mog's"
  expect new_words(library, book, Child.new(4)) == ""
  expect new_families(library, book, Child.new(4, troublesome: ["Mog"])) == "mog"
}

test "a name that's only given with 's is its own head, and makes no name of the plain word" {
  var library = empty_library()
  book = library.add_book("Lunch", "Joe's, Joe!", Names.new(["Joe's"]))
  expect new_words(library, book, Child.new(0)) == "joe"
  expect new_words(library, book, Child.new(0, troublesome: ["Joe"])) == "joe"
  expect new_families(library, book, Child.new(0, troublesome: ["Joe's"])) == "joe's, joe"
}

test "the forms of a name that's a head keep it as their head" {
  var library = Library.new(["rose"], Families.new([family("rose", ["roses"])]))
  book = library.add_book("Rose", "Rose's roses, Rose!", Names.new(["Rose"]))
  expect new_words(library, book, Child.new(0)) == "roses"
  expect new_words(library, book, Child.new(1)) == ""
  expect new_families(library, book, Child.new(1, troublesome: ["rose"])) == "rose 3"
}

test "names are sorted by code point, and a Greek one has its possessive" {
  var library = empty_library()
  names = Names.new(["Νίκος", "Éva", "Zoe", "Al"])
  book = library.add_book("Friends", "Νίκος’s Éva, Zoe, Zoe, Al", names)
  expect names_used(library, book) == "al, zoe 2, éva, νίκοσ's"
  expect new_families(library, book, Child.new(0, troublesome: ["ΝΊΚΟΣ"])) == "νίκος"
}

test "a name that's unused takes no place in the order of untaught words" {
  var library = two_books()
  book = library.add_book("Tim", "Owls met Tim.")
  expect new_words(library, book, Child.new(4)) == "owls, met, tim"
}

test "names count toward the longest book" {
  var library = empty_library()
  words = [WordUse { word: "Mog", uses: 0xffff_fffe }, WordUse { word: "owl", uses: 1 }]
  book = library.add_counted_book("Full", words, Names.new(["Mog"]))
  expect library.count_all(book) == Tally { words: 2, uses: 0xffff_ffff }
  expect unfilled(library, Child.new(0, troublesome: ["Mog"]), 100) == [book]
  expect library.add_counted_book("Over", words[..] + words, Names.new(["Mog"])) fails TooLong {
    ..,
  }
}

test "a search tells apart the few books that lack a name, on a shelf or off it" {
  var library = Library.new(["the", "jump"], Families.new([family("jump", ["jumped"])]))
  words = [
    WordUse { word: "the", uses: 90 },
    WordUse { word: "jumped", uses: 4 },
    WordUse { word: "mog", uses: 5 },
    WordUse { word: "owl", uses: 1 },
  ]

  for book in 0..5000 {
    names = if book is 100 | 4200 | 4999 { Names.new([]) } else { Names.new(["Mog"]) }
    _ = library.add_counted_book("Book {book}", words, names)
  }

  expect unfilled(library, Child.new(2), 6, limit: 4) == [100, 4200, 4999, 0]
  expect unfilled(library, Child.new(2), 5, limit: 2) == [0, 1]

  child = Child.new(2, troublesome: ["mog"])
  expect unfilled(library, child, 5).is_empty()
  expect unfilled(library, child, 6, limit: 2) == [0, 1]
}
