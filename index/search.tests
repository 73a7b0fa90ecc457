import random { Rng }
import ./entries { Name, name_keys }

fn plain_match(books: Books, book: Size, known: Knowledge) -> Match {
  (words, names) = (books.words(book), books.names[book])
  hard = names.filter(name => known.hard_names.has(name.key()))
  Match {
    book,
    unfamiliar_uses: u32(known.count_in_list(words).uses + hard.sum(name => name.uses)),
    running_words: u32(words.total.uses + names.sum(name => name.uses)),
  }
}

// The plain version, which counts every book by skips and sorts them all.
fn plain_best(books: Books, known: Knowledge, max_share: Share) -> List<Match> {
  var matches = List<Match>()
  for book in 0..books.count() {
    found = plain_match(books, book, known)
    if 0 < found.unfamiliar_uses <= max_share.allowance(found.running_words) { matches.push(found) }
  }

  matches.sort_with((a, b) => {
    i128(a.unfamiliar_uses) * b.running_words > i128(b.unfamiliar_uses) * a.running_words
  })

  matches
}

// Puts the first books on shelves of these sizes, and leaves the rest loose.
fn shelve(books: Books, sizes: [Int], taught: u32) -> List<Shelf> {
  var first = 0
  sizes.map(size => {
    first += size
    Shelf.new(books, first - size, size, taught)
  })
}

// Word 0 is known and word 1 isn't. The shares repeat, so there are ties across the shelves.
fn numbered_books(count: Size) -> Books {
  var all = Books.new()
  for number in 0..count {
    all.push([0, 1], [u32(40 + number % 61), u32(1 + number % 7)])
  }

  all
}

test "searching in parts finds what sorting every book does" {
  books = numbered_books(each(max_books + 256, 2 * max_books + 1))
  shelves = shelve(books, if each(true, false) { [max_books, 256] } else { [] }, 2)
  var expected = List.filled_by(books.count(), number => number)
  expected.retain(number => 20 * (1 + number % 7) <= 41 + number % 61 + number % 7)
  expected.sort_by(number => F64(40 + number % 61) / F64(1 + number % 7))
  for limit in [0, 1, 25, 3000, 1 << 56] {
    found = best(books, shelves, Knowledge.new(1, [], []), Share.percent(5), limit)
    expect found.map(each_match => each_match.book) == expected.first_items(limit)
  }
}

// Low numbers are the likeliest, as in a real language.
fn any_word(edit rng: Rng, word_count: Size) -> u32 {
  u32(rng.below(1 + rng.below(1 + rng.below(word_count))))
}

// Its counts have up to `use_bits` bits, as long as the total fits.
fn add_any_book(edit all: Books, edit rng: Rng, word_count: Size, use_bits: Size, has_names: Bool) {
  var words = List.filled_by(rng.below(1 << rng.below(8)), _ => any_word(edit rng, word_count))
  words.sort()
  words.dedup()
  most = min(1 << rng.below(use_bits + 1), word_list.max_uses / max(words.size, 1))
  var names = List<Name>()
  for _ in 0..if has_names { rng.between(0, words.size) } else { 0 } {
    word = words.remove(rng.below(words.size))
    names.push(Name { word, uses: u32(1 + rng.below(most)), is_possessive: rng.chance(0.3) })
  }

  all.push(words, words.map(_ => u32(1 + rng.below(most))), names)
}

test "shelves of any books give what counting every book does" (seed: u32) {
  var rng = random.new(seed)
  word_count = [3, 40, 64, 700, 140_000][rng.below(5)]
  use_bits = [1, 5, 17, 32][rng.below(4)]
  taught = rng.between(0, word_count)
  sizes = [rng.between(1, 140), rng.between(1, 10)]
  name_chance = each(0.0, 0.7)
  var books = Books.new()
  for _ in 0..sizes.sum() + rng.below(5) {
    add_any_book(edit books, edit rng, word_count, use_bits, has_names: rng.chance(name_chance))
  }

  shelves = shelve(books, sizes, u32(taught))
  for _ in 0..6 {
    known = Knowledge.new(
      u32([0, taught, rng.between(0, taught)][rng.below(3)]),
      List.filled_by(rng.below(1 << rng.below(8)), _ => any_word(edit rng, word_count + 100)),
      List.filled_by(rng.below(1 << rng.below(5)), _ => any_word(edit rng, word_count)),
      name_keys(
        List.filled_by(rng.below(1 << rng.below(5)), _ => any_word(edit rng, word_count)),
        List.filled_by(rng.below(1 << rng.below(5)), _ => any_word(edit rng, word_count)),
      ),
    )

    expect count_every_book(books, shelves, known)
      == List.filled_by(books.count(), book => plain_match(books, book, known))

    // A share that's exactly some book's is where rounding would show.
    model = plain_match(books, rng.below(books.count()), known)
    max_share = if model.running_words > 0 and rng.chance(0.6) {
      Share.new(model.unfamiliar_uses, model.running_words)
    } else {
      Share.percent(u32(rng.between(0, 100)))
    }

    limit = 1 << rng.below(9)
    expected = plain_best(books, known, max_share)
    expect best(books, shelves, known, max_share, limit) == expected.first_items(limit)

    on_shelf = expected.filter(found => found.book < sizes[0])
    expect best_with_bad_grades(shelves[0], books, known, max_share, limit)
      == on_shelf.first_items(limit)
    expect_grades_suffice(shelves[0], books, known, max_share, limit)
  }
}

// Every book is graded 0, as if it had nothing to offer.
fn best_with_bad_grades(
  one: Shelf,
  books: Books,
  known: Knowledge,
  max_share: Share,
  limit: Size,
) -> List<Match> {
  var kept = Shortlist.new(books, max_share, limit, proof_only(all_matches(books, known)))
  var corrections = [u32(0); max_books]
  correct(one, known, edit corrections)
  graded = List.filled(one.order.size.round_up(grades.group_size), Grade(0))
  try_overlooked(one, books, known.level, corrections, graded, 0, edit kept)
  kept.best_first()
}

// If the whole numbers doubted a book that the grades pass over, a search would try every book. It
// would still be right, so no other test would notice.
fn expect_grades_suffice(
  one: Shelf,
  books: Books,
  known: Knowledge,
  max_share: Share,
  limit: Size,
) {
  var kept = Shortlist.new(books, max_share, limit, proof_only(all_matches(books, known)))
  search_shelf(one, books, known, edit kept)

  var corrections = [u32(0); max_books], graded = [Grade(0); max_books]
  correct(one, known, edit corrections)
  top = grades.grade_of(max_share.parts, max_share.whole) + 1
  grades.grade_books(one, known.level, corrections, top, edit graded)
  expect rules_out_rest(one, known.level, corrections, graded, lowest_hope(kept) - 1, kept)
}

test "a shelf tells apart shares that differ by less than a float can" {
  length = each(1 << 24, (1 << 30) - 70, 0xffff_ff00)
  hard = each(3, 65_534, 65_536, length / 2)
  var books = Books.new()
  for i in 0..100 { books.push([0, 16], [u32(length - hard + i), u32(hard)]) }
  found = best(
    books,
    shelve(books, [100], 17),
    Knowledge.new(1, [], []),
    Share.new(u32(hard), u32(length + 50)),
    3,
  )

  expect found.map(each_match => each_match.book) == [50, 51, 52]
}
