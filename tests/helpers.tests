// Short ways to write texts, families and answers.
import random { Rng }
import readable { Child, Family, Library, Share, WordUse }
import ../index/counting { least_to_scan }

// Adding this to a text sends it to the fast reader, and changes none of its words.
pub const padding = " ".repeat(least_to_scan)

// A teaching order, and a story that has one untaught word.
pub const first_words: List<Text> = ["the", "a", "cat", "sat", "on", "mat", "dog", "ran"]
pub const story = "The cat sat on the mat. The dog ran. Mog ran!"

pub fn family(head: Str, forms: [Text]) -> Family { Family { head, forms } }

// Writes words in a row, with their uses if there are several.
pub fn listed(words: [WordUse]) -> Text {
  words.map(one => if one.uses == 1 { one.word } else { "{one.word} {one.uses}" }).join(", ")
}

pub fn new_words(library: Library, book: Size, child: Child) -> Text {
  listed(library.new_words(book, child) else panic("the book was added"))
}

pub fn new_families(library: Library, book: Size, child: Child) -> Text {
  listed(library.new_families(book, child) else panic("the book was added"))
}

pub fn names_used(library: Library, book: Size) -> Text {
  listed(library.names_used(book) else panic("the book was added"))
}

// The books that are recommended without filling, and with it.
pub fn unfilled(library: Library, child: Child, percent: u32, limit: Size = 10) -> List<Size> {
  library.recommend(child, Share.percent(percent), limit).map(offer => offer.book)
}

pub fn filled(library: Library, child: Child, percent: u32, limit: Size) -> List<Size> {
  library.recommend(child, Share.percent(percent), limit, fill: true).map(offer => offer.book)
}

// All of a text's words, as `listed` writes them, in the order that they're first met. A short text
// has to give the same ones to both readers.
pub fn words_in(text: Str) -> Text {
  words = read_twice(text)
  expect read_twice(text + padding) == words
  expect read_twice(padding + text) == words
  words
}

// The fast reader remembers spellings, so it takes another path the second time.
fn read_twice(text: Str) -> Text {
  var library = Library.new([])
  (first, second) = (library.add_book("First", text), library.add_book("Second", text))
  words = new_words(library, first, Child.new(0))
  expect new_words(library, second, Child.new(0)) == words
  words
}

// Strings together this many of the scraps, which are separated by bars.
pub fn jumble(edit rng: Rng, scraps: Str, count: Size) -> Text {
  choices = scraps.split('|').list()
  List.filled_by(count, _ => choices[rng.below(choices.size)]).join("")
}
