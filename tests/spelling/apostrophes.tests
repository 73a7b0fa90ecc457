// Which apostrophe was typed never changes an answer.
import random { Rng }
import readable { Child, Library, Tally, WordUse }
import ../helpers { jumble, words_in }
import ./samples { listed_as, scraps }

test "an accent or an opening quote that's typed for an apostrophe counts as one" {
  expect words_in("Don´t don‘t don`t don’t ‘run’ `run´ do´´nt") == "don't 4, run 2, do, nt"
}

test "the Greek accents that Unicode makes the same as ´ and ` are apostrophes" {
  expect words_in("don\u{1ffd}t don\u{1fef}t don't") == "don't 3"
}

test "any apostrophe counts in a teaching order, a child's lists and a counted book" {
  var library = Library.new(["don´t", "run"])
  book = library.add_book("Stop", "Don't run, don`t!")
  expect library.count_all(book) == Tally { words: 2, uses: 3 }
  expect library.count_unfamiliar(book, Child.new(2)) == Tally { words: 0, uses: 0 }
  expect library.new_words(book, Child.new(2, troublesome: ["don‘t"]))
    == [WordUse { word: "don't", uses: 2 }]

  words = [WordUse { word: "don´t", uses: 2 }, WordUse { word: "don't", uses: 3 }]
  counted = library.add_counted_book("Counted", words)
  expect library.new_words(counted, Child.new(0)) == [WordUse { word: "don't", uses: 5 }]
}

const apostrophes: List<Char> = "'’ʼ´‘`\u{1ffd}\u{1fef}".char_list()

fn with_any_apostrophes(edit rng: Rng, text: Str) -> Text {
  var retyped = ""
  for c in text.chars {
    retyped.push_char(if c == '\'' { apostrophes[rng.below(apostrophes.size)] } else { c })
  }

  retyped
}

test "which apostrophe mark was typed never changes a book's words" (seed: u32) {
  var rng = random.new(seed)
  text = jumble(edit rng, scraps, rng.below(1 << rng.below(14)))
  expect words_in(with_any_apostrophes(edit rng, text)) == words_in(text)
}

test "which apostrophe mark was typed never changes an entry's word, or its refusal" (seed: u32) {
  var rng = random.new(seed)
  for _ in 0..20 {
    entry = jumble(edit rng, scraps, rng.below(6))
    expect listed_as(with_any_apostrophes(edit rng, entry)) == listed_as(entry)
  }
}
