// Compares the package with a plain version, which keeps each book's text and checks every word.
import random { Rng }
import readable { Child, Library, Recommendation, Share, Tally, WordUse }

data PlainChild { level: Size, extra: List<Text>, troublesome: List<Text> }
data PlainLibrary { teaching_order: List<Text>, texts: List<Text> = [] }

// Returns each unfamiliar word of a book, as often as it's used.
fn PlainLibrary.stumbles(self, book: Size, child: PlainChild) -> List<Text> {
  taught = Set.of(@teaching_order.first_items(child.level))
  var stumbles = List<Text>()
  for word in @texts[book].words() {
    is_known = if child.troublesome.has(word) {
      false
    } else {
      child.extra.has(word) or taught.has(word)
    }

    if not is_known { stumbles.push(word) }
  }

  stumbles
}

fn PlainLibrary.count_unfamiliar(self, book: Size, child: PlainChild) -> Tally {
  stumbles = @stumbles(book, child)
  Tally { words: u32(Set.of(stumbles).size), uses: u32(stumbles.size) }
}

// Untaught words come after all the taught ones, in the order that the library first met them.
fn PlainLibrary.new_words(self, book: Size, child: PlainChild) -> List<WordUse> {
  var order = Set.of(@teaching_order), uses = Map<Text, Int>()
  for text in @texts {
    for word in text.words() { order.add(word) }
  }

  for word in @stumbles(book, child) { uses.increment(word) }
  order.keys().filter_map(word => WordUse { word, uses: u32(try uses.get(word)) })
}

// Floats order these small books' shares exactly, and the sort keeps equal ones in order.
fn PlainLibrary.recommend(
  self,
  child: PlainChild,
  percent: Int,
  limit: Size,
) -> List<Recommendation> {
  var offers = List<Recommendation>()
  for book, text in @texts {
    running_words = u32(text.words().count())
    unfamiliar = @count_unfamiliar(book, child)
    if unfamiliar.uses == 0 or Int(unfamiliar.uses) * 100 > percent * running_words { continue }
    new_words = @new_words(book, child)
    offers.push(Recommendation { book, title: "Book {book}", running_words, unfamiliar, new_words })
  }

  offers.sort_by(offer => -F64(offer.unfamiliar.uses) / F64(offer.running_words))
  offers.truncate(limit)
  offers
}

// Low numbers are the likeliest, as in a real language.
fn any_words(edit rng: Rng, count: Size, language_size: Int) -> List<Text> {
  List.filled_by(count, _ => "w{rng.below(1 + rng.below(language_size))}")
}

// Grows both libraries a book at a time, and compares them after each one. A small language makes
// ties and overlapping lists common, and a large one gives books several blocks.
fn compare_libraries(seed: u32, compare: fn(Library, Child, PlainLibrary, PlainChild)) {
  var rng = random.new(seed)
  language_size = [4, 30, 400][rng.below(3)]
  teaching_order = any_words(edit rng, rng.below(2 * language_size), language_size)
  plain_child = PlainChild {
    level: rng.below(teaching_order.size + 5),
    extra: any_words(edit rng, rng.below(min(language_size, 40)), language_size + 2),
    troublesome: any_words(edit rng, rng.below(min(language_size, 10)), language_size + 2),
  }

  child = Child.new(plain_child.level, plain_child.extra, plain_child.troublesome)
  var library = Library.new(teaching_order), plain = PlainLibrary { teaching_order }
  for book in 0..8 {
    text = any_words(edit rng, rng.below(1 + rng.below(3 * language_size)), language_size).join(" ")
    expect library.add_book("Book {book}", text) == book
    plain.texts.push(text)
    compare(library, child, plain, plain_child)
  }
}

test "the unfamiliar count matches checking every word" (seed: u32) {
  compare_libraries(seed, (library, child, plain, plain_child) => {
    for book in 0..plain.texts.size {
      expect library.count_unfamiliar(book, child) == plain.count_unfamiliar(book, plain_child)
    }

    expect library.count_unfamiliar(plain.texts.size, child) is none
  })
}

test "the new words are those that checking every word finds" (seed: u32) {
  compare_libraries(seed, (library, child, plain, plain_child) => {
    for book in 0..plain.texts.size {
      expect library.new_words(book, child) == plain.new_words(book, plain_child)
    }

    expect library.new_words(plain.texts.size, child) is none
  })
}

test "the recommendations are those that checking every word finds" (seed: u32) {
  var rng = random.stream(seed, 1)
  compare_libraries(seed, (library, child, plain, plain_child) => {
    percent = rng.between(0, 100)
    limit = rng.below(9)
    expect library.recommend(child, Share.percent(u32(percent)), limit)
      == plain.recommend(plain_child, percent, limit)
  })
}
