// What a child's level and lists make unfamiliar, as a caller sees it.
import readable { Child, Library, NotOneWord, WordUse }
import ./helpers { first_words, story }

fn unfamiliar_in(text: Str, child: Child) -> (u32, u32) {
  var library = Library.new(first_words)
  book = library.add_book("A book", text)
  tally = library.count_unfamiliar(book, child) else panic("the book was just added")
  (tally.words, tally.uses)
}

test "a level covers the start of the teaching order, and never an untaught word" {
  expect unfamiliar_in(story, Child.new(0)) == (8, 11)
  expect unfamiliar_in(story, Child.new(6)) == (3, 4)
  expect unfamiliar_in(story, Child.new(7)) == (2, 3)
  expect unfamiliar_in(story, Child.new(each(8, 9, 1 << 40))) == (1, 1)
  expect unfamiliar_in("", Child.new(3, ["dog"], ["the"])) == (0, 0)
}

test "personal lists override the level, however they're spelled" {
  expect unfamiliar_in(story, Child.new(6, extra: ["RAN", "mog", "ran"])) == (1, 1)
  expect unfamiliar_in(story, Child.new(6, troublesome: ["The", "the"])) == (4, 7)
}

test "a list that agrees with the level, or names a word in no book, changes nothing" {
  expect unfamiliar_in(story, Child.new(6, ["cat", "zebra"], ["dog", "yak"])) == (3, 4)
}

test "a word on both lists is unfamiliar, above the level or below it" {
  expect unfamiliar_in(story, Child.new(6, ["cat", "ran"], ["cat", "ran"])) == (4, 5)
}

test "a child's lists hold single words" {
  expect Child.new(1, extra: ["ice cream"]) fails NotOneWord { text: "ice cream" }
  expect Child.new(1, troublesome: [""]) fails NotOneWord { text: "" }
}

test "new words come in teaching order, with the untaught ones last" {
  var library = Library.new(first_words)
  book = library.add_book("Mog", story)
  child = Child.new(5, extra: ["dog"], troublesome: ["the", "a"])
  expect library.new_words(book, child) == [
    WordUse { word: "the", uses: 3 },
    WordUse { word: "mat", uses: 1 },
    WordUse { word: "ran", uses: 2 },
    WordUse { word: "mog", uses: 1 },
  ]
}
