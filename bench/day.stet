// Times a reading service's day: it adds 50,000 books, and then serves 2,000 children.
//
//   tmp/day [BOOKS] [uniform] [one-by-one] [ten-names] [families] [fill]
//
// Only the package's calls are timed. The last line sums up every answer, so that two builds can be
// compared. `uniform` makes every book as hard as the whole language. `one-by-one` writes each book
// just before it's added, which leaves the other cores time to fall asleep. `ten-names` gives each
// book ten characters. `families` has those same books, and tells the library their names and
// 10,000 families. `fill` asks for filled lists at a share of 0%, so that every place is spare.
import random { Rng }
import readable { Child, Families, Library, Names, Share }
import ./prose { Language }

const taught_size = 20_000
const child_count = 2000
const family_count = 10_000

fn main() {
  args = Env.args().map(arg => "{arg}")
  book_count = args.filter_map(arg => arg.to_int()).first() else 50_000
  shelf_size = if args.has("one-by-one") { 1 } else { 50 }
  var rng = random.new(1)
  language = Language.new(edit rng)
  has_families = args.has("families")
  cast_size: Size? = if has_families or args.has("ten-names") { 10 } else { none }
  var family_rng = random.new(2)
  families = language.families(edit family_rng, if has_families { family_count } else { 0 })

  var start = Clock.monotonic()
  var library = Library.new(language.words[..taught_size], Families.new(families))
  var adding = Clock.monotonic() - start
  var shelf = List<Text>.filled(shelf_size, ""), running_words = 0, text_bytes = 0
  for _ in 0..book_count / shelf_size {
    var casts = List<List<Text>>()
    for edit text in shelf {
      (length, cast) = language.write_book(edit rng, args.has("uniform"), edit text, cast_size)
      casts.push(if has_families { cast } else { [] })
      running_words += length
      text_bytes += text.size
    }

    start = Clock.monotonic()
    for i, text in shelf {
      _ = library.add_book("Book {library.book_count()}", text, Names.new(casts[i]))
    }

    adding += Clock.monotonic() - start
  }

  fill = args.has("fill")
  var recommending = 0s, slowest = 0s, counting = 0s, digest = Digest {}, offer_count = 0
  for number in 0..child_count {
    level = (100.0 * 100.0.pow(rng.float())).to_int_clamped(100, 10_000)
    (extra_count, troublesome_count) = match number % 20 {
      0 => (1000, 100)
      1 | 2 => (0, 0)
      else => (rng.between(25, 35), rng.between(8, 12))
    }

    extra = List.filled_by(extra_count, _ => any_extra(edit rng, language, level))
    troublesome = List.filled_by(troublesome_count, _ => language.words[rng.between(20, level)])
    share = Share.percent(if rng.chance(0.5) { 2 } else { 5 })
    books = List.filled_by(50, _ => rng.below(library.book_count()))

    start = Clock.monotonic()
    child = Child.new(level, extra, troublesome)
    offers = library.recommend(child, if fill { Share.percent(0) } else { share }, limit: 20, fill)
    recommended = Clock.monotonic()
    tallies = books.map(book => library.count_unfamiliar(book, child) else panic("it was added"))
    counting += Clock.monotonic() - recommended
    recommending += recommended - start
    slowest = max(slowest, recommended - start)

    offer_count += offers.size
    digest.add("{offers} {tallies}")
  }

  entries = List.filled_by(library.book_count(), book => Int(library.count_all(book)?.words else 0))
  Console.print("{library.book_count()} books, {running_words} words, {text_bytes} bytes of text")
  Console.print("{entries.sum()} entries in {library.index_bytes()} bytes of index")
  Console.print("adding {adding}, recommending {recommending}, counting {counting}")
  Console.print("in all {adding + recommending + counting}, and the slowest list {slowest}")
  Console.print("{offer_count} offers, digest {digest.value.hex(16)}")
}

// Most of a child's extra words are a little past their level. The rest are names and rare words.
fn any_extra(edit rng: Rng, language: Language, level: Int) -> Text {
  match rng.below(10) {
    0 => language.names[rng.below(1 + rng.below(language.names.size))]
    1 => language.words[rng.between(level, prose.language_size - 1)]
    else => language.words[rng.between(level, 3 * level + 2000)]
  }
}

type Digest { value: u64 = 0 }

fn Digest.add(edit self, text: Str) {
  for byte in text.bytes { @value = (@value ^ u64(byte)) *% 0x100_0000_01b3 }
}
