// Filling the spare places in a short list, as a caller sees it.
import readable { Child, Families, Library, Names, Recommendation, Share, Tally, WordUse }
import ./helpers { family, filled, listed, unfilled }

fn classroom() -> Library {
  var library = Library.new(["the", "cat", "sat", "on", "mat", "dog", "ran"])
  _ = library.add_book("Short", "The cat sat.")
  _ = library.add_book("Long", "The cat sat on the mat. The dog ran off.")
  _ = library.add_book("Empty", "")
  _ = library.add_book("Dog", "The dog sat on the mat.")
  _ = library.add_book("Storm", "Thunder rolled across the valley.")
  library
}

fn shares(offers: [Recommendation]) -> List<Text> {
  offers.map(offer => "{offer.title}: {offer.unfamiliar.uses} of {offer.running_words}")
}

test "spare places go to books with nothing new, up to the limit" {
  (library, child) = (classroom(), Child.new(7))
  expect unfilled(library, child, 20, limit: 3) == [1]
  expect filled(library, child, 20, limit: 3) == [1, 0, 3]
  expect filled(library, child, 20, limit: 2) == [1, 0]
  expect filled(library, child, 20, limit: 1) == [1]
  expect filled(library, child, 20, limit: 0).is_empty()

  offers = library.recommend(child, Share.percent(20), 3, fill: true)
  expect shares(offers) == ["Long: 1 of 10", "Short: 0 of 3", "Dog: 0 of 6"]
  for offer in offers[1..] {
    expect offer.unfamiliar == Tally { words: 0, uses: 0 }
    expect offer.new_words.is_empty() and offer.new_families().is_empty()
  }
}

test "an empty book never takes a spare place" {
  (library, child) = (classroom(), Child.new(7))
  expect unfilled(library, child, 100, limit: 10) == [4, 1]
  expect filled(library, child, 100, limit: 10) == [4, 1, 0, 3]
  expect filled(Library.new([]), child, 100, limit: 10).is_empty()
}

test "a child who has nothing to learn from any book is still offered some" {
  (library, child) = (classroom(), Child.new(7, extra: ["off"]))
  expect unfilled(library, child, 20, limit: 3).is_empty()
  expect filled(library, child, 20, limit: 3) == [0, 1, 3]
  expect filled(library, child, 0, limit: 2) == [0, 1]
}

test "a book with a troublesome word doesn't come again in a spare place" {
  (library, child) = (classroom(), Child.new(7, troublesome: ["cat"]))
  expect shares(library.recommend(child, Share.percent(35), 3))
    == ["Short: 1 of 3", "Long: 2 of 10"]
  expect filled(library, child, 35, limit: 3) == [0, 1, 3]
}

test "a book that's over the share never takes a spare place, however near it is" {
  library = classroom()
  expect filled(library, Child.new(7), 20, limit: each(10, 1 << 56)) == [1, 0, 3]
  expect filled(library, Child.new(7), 9, limit: 10) == [0, 3]
  expect filled(library, Child.new(7), 79, limit: 2) == [1, 0]
  expect filled(library, Child.new(0), 99, limit: 10).is_empty()
}

test "a spare place goes by families and names, and reports the names" {
  var library = Library.new(["the", "cat", "jump"], Families.new([family("jump", ["jumped"])]))
  _ = library.add_book("Mog", "Mog jumped.", Names.new(["Mog"]))
  _ = library.add_book("Cat", "The cat jumped. The cat purred.")
  expect unfilled(library, Child.new(3), 20, limit: 5) == [1]
  expect filled(library, Child.new(3), 20, limit: 5) == [1, 0]

  offers = library.recommend(Child.new(3), Share.percent(20), 5, fill: true)
  expect shares(offers[1..]) == ["Mog: 0 of 2"] and listed(offers[1].names) == "mog"

  child = Child.new(3, troublesome: ["Mog"])
  expect unfilled(library, child, 50, limit: 5) == [0, 1]
  expect filled(library, child, 50, limit: 5) == [0, 1]
}

test "a book of nothing but names isn't empty, on a shelf or not" {
  var library = Library.new([])
  for _ in 0..each(1, 256) { _ = library.add_book("Mog", "Mog!", Names.new(["Mog"])) }
  expect filled(library, Child.new(0), 0, limit: 1) == [0]
  expect filled(library, Child.new(0, troublesome: ["Mog"]), 99, limit: 1).is_empty()
}

test "a large library's spare places are filled in the order that its books were added" {
  var library = Library.new(["the", "cat"])
  for book in 0..5000 {
    word = if book is 300 | 4500 { "owl" } else { "cat" }
    words = [WordUse { word: "the", uses: 99 }, WordUse { word, uses: 1 }]
    _ = library.add_counted_book("Book {book}", words)
  }

  expect filled(library, Child.new(2), 2, limit: 5) == [300, 4500, 0, 1, 2]
  others = List.filled_by(5000, book => book).filter(book => book is not 300 | 4500)
  expect filled(library, Child.new(2), 2, limit: 10_000) == [300, 4500] + others
}

test "a filled list goes by each book's own names, on a shelf and off it" {
  var library = Library.new(["the", "cat"])
  for book in 0..300 {
    text = match book {
      7 => "1,000 3.5"
      280 => "Mog!"
      else => "The cat, Mog."
    }

    names = if book is 7 | 100 { Names.new([]) } else { Names.new(["Mog"]) }
    _ = library.add_book("Book {book}", text, names)
  }

  others = List.filled_by(300, book => book).filter(book => book is not 7 | 100)
  expect filled(library, Child.new(2), 100, limit: 300) == [100] + others

  child = Child.new(2, troublesome: ["Mog"])
  expect filled(library, child, 100, limit: 4) == [280, 0, 1, 2]
  expect filled(library, child, 33, limit: 4).is_empty()
}
