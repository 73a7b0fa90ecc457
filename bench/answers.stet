// Checks a large library's answers against a plain count of every word, in the built package.
import readable { Child, Library, Share }

// How many books are asked for.
pub const limit = 20

// `stumbles` has the child's unfamiliar uses in each book, and `lengths` each book's running words.
// It panics at the first wrong answer, or else returns how many books were recommended.
pub fn check(
  library: Library,
  child: Child,
  max_percent: u32,
  stumbles: [Int],
  lengths: [Int],
) -> Size {
  var suitable = List<Size>(), easy = List<Size>()
  for book, expected in stumbles {
    counted = library.count_unfamiliar(book, child)?.uses else panic("a book is missing")
    if counted != expected {
      panic("book {book} has {expected} unfamiliar words, not {counted}")
    }

    if 0 < 100 * expected <= max_percent * lengths[book] { suitable.push(book) }
    if expected == 0 { easy.push(book) }
  }

  suitable.sort_by(book => -F64(stumbles[book]) / F64(lengths[book]))
  offers = library.recommend(child, Share.percent(max_percent), limit)
  if offers.map(offer => offer.book) != suitable.first_items(limit) { panic("the wrong books") }
  for offer in offers {
    if offer.new_words.sum(new => new.uses) != stumbles[offer.book] {
      panic("book {offer.book} has the wrong new words")
    }

    if offer.new_families().sum(new => new.uses) != stumbles[offer.book] {
      panic("book {offer.book} has the wrong new families")
    }
  }

  // There's room for every book, so each that has nothing new takes a spare place.
  filled = library.recommend(child, Share.percent(max_percent), lengths.size, fill: true)
  if filled.map(offer => offer.book) != suitable + easy { panic("the wrong filled list") }
  offers.size
}
