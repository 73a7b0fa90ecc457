// Picks the books that are just a little hard for a child.
import parallel
import ./books { Books }
import ./grades { Grade }
import ./knowledge { Knowledge }
import ./postings { Sums, max_books }
import ./share { Share }
import ./shelf { Shelf }
import ./shortlist { Match, Shortlist }

// Each core takes this many of the books that aren't on a shelf yet at a time.
const loose_batch = 64

// A skip mostly waits for memory, so it's asked for this many books at a time.
const skip_batch = 32

const minus_one: u32 = 0xffff_ffff

// Returns the best matches, best first. The shelves hold the first books, in order.
pub fn best(
  books: Books,
  shelves: [Shelf],
  known: Knowledge,
  max_share: Share,
  limit: Size,
) -> List<Match> {
  claim result.size <= limit
  claim every found in result { shortlist.is_suitable(found, books, max_share) }

  if limit == 0 { return [] }
  shelved = shelves.sum(one => one.order.size)
  parts = parallel.filled_by(
    shelves.size + (books.count() - shelved).ceil_div(loose_batch),
    job => {
      var part = Shortlist.new(books, max_share, limit)
      if job < shelves.size {
        search_shelf(shelves[job], books, known, edit part)
      } else {
        start = shelved + (job - shelves.size) * loose_batch
        search_loose(books, start, min(start + loose_batch, books.count()), known, edit part)
      }

      part
    },
  )

  var all = Shortlist.new(books, max_share, limit)
  for part in parts {
    for found in part.unordered() { all.offer(found.book, found.unfamiliar_uses) }
  }

  all.best_first()
}

simd fn search_loose(books: Books, start: Size, end: Size, known: Knowledge, edit kept: Shortlist) {
  for book in start..end {
    running_words = books.total(book).uses
    least = if kept.rival() is some(rival) { uses_to_beat(rival, running_words) } else { 1 }
    most = kept.max_share.allowance(running_words)
    unfamiliar = known.count_unfamiliar_between(books.words(book), least, most) else continue
    kept.offer(book, unfamiliar.uses)
  }
}

// The fewest unfamiliar uses that give a later book of this length a larger share than its rival.
inline fn uses_to_beat(rival: Match, running_words: u32) -> Int {
  Int(u64(rival.unfamiliar_uses) * u64(running_words) / u64(rival.running_words)) + 1
}

// Tries the books in rounds, the highest grades first, until none that's left could be kept.
simd fn search_shelf(one: Shelf, books: Books, known: Knowledge, edit kept: Shortlist) {
  var corrections = [u32(0); max_books], all_grades = [Grade(0); max_books]
  one.add_uses(known.extra, minus_one, edit corrections)
  one.add_uses(known.troublesome, 1, edit corrections)
  top = grades.grade_of(kept.max_share.parts, kept.max_share.whole) + 1
  grades.grade_books(one, known.level, corrections, top, edit all_grades)

  graded = all_grades[..one.order.size.round_up(grades.group_size)]
  var ceiling = top, wanted = min(kept.limit, max_books), places = List<u16>()
  loop {
    floor = lowest_hope(kept)
    if floor > ceiling { break }
    cut = grades.cut_for(graded, floor, ceiling, wanted)
    grades.list_between(graded, cut, ceiling, edit places)
    for batch in places.chunks(skip_batch) {
      try_books(one, batch, books, known.level, corrections, edit kept)
    }

    (ceiling, wanted) = (cut - 1, min(2 * wanted, max_books))
  }
}

// The lowest grade that a book could have and still be kept.
inline fn lowest_hope(kept: Shortlist) -> Grade {
  rival = kept.rival() else return 1
  grades.grade_of(rival.unfamiliar_uses, rival.running_words) - 1
}

// One skip to the level, and the book's correction, give its exact count.
inline fn try_books(
  one: Shelf,
  places: [u16],
  books: Books,
  level: u32,
  corrections: Sums,
  edit kept: Shortlist,
) {
  for place in places { books.prefetch(one.book_at(place)) }
  for place in places { books.words(one.book_at(place)).prefetch_table() }
  for place in places { books.words(one.book_at(place)).prefetch_block(level) }
  for place in places {
    book = one.book_at(place)
    beyond = books.total(book).uses - books.words(book).tally_below(level).uses
    kept.offer(book, beyond +% corrections[place])
  }
}
