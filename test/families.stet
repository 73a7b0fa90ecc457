// Checks the built package with 10,000 families and ten names in each book against the six steps,
// and then with one very large family and a book of nothing but names.
import random
import readable { Child, Families, Family, Library, Names, Share }
import ../bench/answers
import ../bench/prose { Language }
import ../index/spelling

// A large shelf, a small one, and some books that aren't shelved.
const book_count = 4400

// A child, with a plain account of them and their stumbles in each book.
type Reader {
  child: Child,
  taught: Set<Text>,
  extra: Set<Text>,
  troublesome: Set<Text>,
  stumbles: List<Int> = [],
}

fn main() {
  check_prose()
  check_long_lists()
}

fn check_prose() {
  var rng = random.new(3), text = "", lengths = List<Int>()
  language = Language.new(edit rng)
  families = language.families(edit rng, 10_000)
  heads = Map.of_pairs(families.flat_map(family => family.forms.map(form => (form, family.head))))
  var library = Library.new(language.words[..20_000], Families.new(families))
  var readers = [100, 2000, 15_000].map(level => {
    extra = List.filled_by(300, _ => language.words[rng.below(3 * level)])
    troublesome =
      List.filled_by(20, _ => language.words[rng.between(50, level)]) + language.names[..500]
    Reader {
      child: Child.new(level, extra, troublesome),
      taught: Set.of(language.words[..level]),
      extra: Set.of(extra),
      troublesome: Set.of(troublesome),
    }
  })

  for _ in 0..book_count {
    (length, cast) = language.write_book(edit rng, is_uniform: false, edit text, cast_size: 10)

    // One name is an ordinary word too.
    names = cast + [language.words[rng.below(3000)]]
    _ = library.add_book("A book", text, Names.new(names))
    lengths.push(length)

    var uses = Map<Text, Int>(), name_heads = Map.of(names, name => (name, name))
    for name in names { name_heads["{name}'s"] = name }
    spelling.each_word(text, word => uses.increment(word))
    for edit reader in readers {
      var stumbles = 0
      for word, count in uses {
        head = name_heads.get(word) else heads.get(word) else word
        if not reader.knows(word, head, is_name: name_heads.has(word)) { stumbles += count }
      }

      reader.stumbles.push(stumbles)
    }
  }

  for reader in readers {
    offer_count = answers.check(library, reader.child, max_percent: 5, reader.stumbles, lengths)
    if offer_count < answers.limit { panic("too few books suit the child for a full list") }
  }
}

fn Reader.knows(self, word: Str, head: Str, is_name: Bool) -> Bool {
  if @troublesome.has(word) { return false }
  if @extra.has(word) { return true }
  if @troublesome.has(head) { return false }
  if @extra.has(head) { return true }
  is_name or @taught.has(word) or @taught.has(head)
}

// This would take hours if any step were quadratic.
fn check_long_lists() {
  words = List.filled_by(1_000_000, number => "w{number}")
  var library = Library.new(["head"], Families.new([Family { head: "head", forms: words }]))
  text = words.map(word => "{word} {word}’s").join(" ")
  _ = library.add_book("Forms", text)
  _ = library.add_book("Names", text, Names.new(words))
  child = Child.new(1, troublesome: words + ["head"])
  offers = library.recommend(child, Share.percent(100), 2)
  if offers.map(offer => (offer.new_words.size, offer.new_families().size, offer.names.size))
      != [(2_000_000, 1_000_001, 0), (2_000_000, 1_000_000, 2_000_000)] {
    panic("the long lists have the wrong answers")
  }
}
