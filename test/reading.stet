// Checks the built package's vector code and threads, which plain tests don't run: each book of
// made-up prose has to come out with the words that spelling out its whole text finds.
import random
import readable { Child, Library }
import ../bench/prose { Language }
import ../index/spelling

fn main() {
  var rng = random.new(2), text = "", everything = ""
  language = Language.new(edit rng)
  var library = Library.new(language.words[..20_000])
  for number in 0..300 {
    _ = language.write_book(edit rng, is_uniform: number % 4 == 0, edit text)
    check(edit library, text)
    everything.add(text)
  }

  check(edit library, everything)
}

fn check(edit library: Library, text: Str) {
  var expected = Map<Text, Int>()
  spelling.each_word(text, word => expected.increment(word))
  book = library.add_book("A book", text)
  found = library.new_words(book, Child.new(0)) else panic("the book was just added")
  if found.size != expected.size or Map.of(found, new => (new.word, Int(new.uses))) != expected {
    panic("book {book} has the wrong words")
  }
}
