// Offers books to two children who are at the same level, but don't know the same words.
import readable { Child, Library, Share }

const teaching_order: List<Text> = [
  "the", "a", "and", "is", "in", "on", "cat", "dog", "sat", "ran", "big", "red", "mat", "sun",
  "said", "hat", "frog", "pond", "jumped",
]

const books: List<(Text, Text)> = [
  ("The Red Hat", "The cat sat on a mat. The dog sat on a hat. The hat is big and red."),
  ("Frog", "A frog sat in the sun. The dog ran, and the frog jumped in the pond."),
  ("Mog", "Mog is a big cat. Mog sat in the sun, and the dog ran."),
  ("The Storm", "Thunder rolled across the valley, and the frightened dog hid."),
]

fn offer_books(library: Library, name: Str, child: Child) {
  Console.print("For {name}:")
  for offer in library.recommend(child, Share.percent(20), limit: 3) {
    new_words = offer.new_words.map(new => new.word).join(", ")
    share = "{offer.unfamiliar.uses} of {offer.running_words} words"
    Console.print("  {offer.title} ({share}) teaches {new_words}")
  }
}

fn main() {
  var library = Library.new(teaching_order)
  for (title, text) in books { _ = library.add_book(title, text) }

  offer_books(library, "Ada", Child.new(level: 15))
  offer_books(library, "Ben", Child.new(level: 15, extra: ["frog", "Mog"], troublesome: ["big"]))
}
