// Short ways to write families and answers.
import readable { Child, Family, Library, WordUse }

pub fn family(head: Str, forms: [Text]) -> Family { Family { head, forms } }

// Writes words in a row, with their uses if there are several.
pub fn listed(words: [WordUse]) -> Text {
  words.map(one => if one.uses == 1 { one.word } else { "{one.word} {one.uses}" }).join(", ")
}

pub fn new_words(library: Library, book: Size, child: Child) -> Text {
  listed(library.new_words(book, child) else panic("the book was added"))
}

pub fn new_families(library: Library, book: Size, child: Child) -> Text {
  listed(library.new_families(book, child) else panic("the book was added"))
}

pub fn names_used(library: Library, book: Size) -> Text {
  listed(library.names_used(book) else panic("the book was added"))
}
