// Types the same words in different ways, and expects the same answers from the package.
import random { Rng }
import readable { Child, Library, WordUse }

// A text's words and their uses. It's added twice, since the fast reader remembers spellings.
fn words_in(text: Str) -> List<WordUse> {
  var library = Library.new([])
  (first, second) = (library.add_book("First", text), library.add_book("Second", text))
  words = library.new_words(first, Child.new(0)) else panic("the book was just added")
  expect library.new_words(second, Child.new(0)) == words
  words
}

// The word that an entry stands for, or none if it's refused.
fn listed_as(entry: Text) -> Text? {
  child = Child.new(0, extra: [entry]) catch _ { return none }
  child.extra[0]
}

// These are separated by bars.
const scraps =
  "a|n|The|eighteens|42|é|e\u{301}|Σ|Жук|किताब|\u{fb01}|'|'|'|'|\u{301}|\u{ad}|\u{200d}|"
    + "\u{200b}|“|—|-|.|\n| | | "

fn any_text(edit rng: Rng, scrap_count: Size) -> Text {
  choices = scraps.split('|').list()
  List.filled_by(scrap_count, _ => choices[rng.below(choices.size)]).join("")
}

const apostrophes: List<Char> = "'’ʼ´‘`".char_list()

fn with_any_apostrophes(edit rng: Rng, text: Str) -> Text {
  var retyped = ""
  for c in text.chars {
    retyped.push_char(if c == '\'' { apostrophes[rng.below(apostrophes.size)] } else { c })
  }

  retyped
}

test "which apostrophe mark was typed never changes a book's words" (seed: u32) {
  var rng = random.new(seed)
  text = any_text(edit rng, rng.below(1 << rng.below(14)))
  expect words_in(with_any_apostrophes(edit rng, text)) == words_in(text)
}

test "nor what a list's entry stands for, or whether it's refused" (seed: u32) {
  var rng = random.new(seed)
  for _ in 0..20 {
    entry = any_text(edit rng, rng.below(6))
    expect listed_as(with_any_apostrophes(edit rng, entry)) == listed_as(entry)
  }
}
