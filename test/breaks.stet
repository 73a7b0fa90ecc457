// Runs long texts of broken words through the built package, which cuts them up for its threads.
import readable { Child, Library, WordUse }

fn main() {
  elephants = "ele-\nphant ".repeat(300_000)
  for indent in 0..64 {
    check(" ".repeat(indent) + elephants, [WordUse { word: "elephant", uses: 300_000 }])
  }
}

fn check(text: Str, expected: [WordUse]) {
  var library = Library.new([])
  book = library.add_book("A book", text)
  found = library.new_words(book, Child.new(0)) else panic("the book was just added")
  if found != expected { panic("the words of \"{text.first_chars(80)}…\" are wrong") }
}
