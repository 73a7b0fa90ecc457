// Picks the books that are just a little hard for a child.
part proofs/search

import parallel
import ./band
import ./books { Books }
import ./entries { Entry, Name, among, is_rising, name_uses, total_uses, uses_from }
import ./grades { Grade }
import ./knowledge { Knowledge }
import ./postings { Sums, max_books, weighted }
import ./share { Share }
import ./shelf { Shelf }
import ./shelving { are_shelves_of, shelved_count }
import ./shortlist { Match, Shortlist, are_chosen_from, are_matches_for, beats, is_settled }
import ./unfamiliar { Unfamiliar }
import ./word_list

// Each core takes this many of the books that aren't on a shelf yet at a time.
const loose_batch = 64

// A skip mostly waits for memory, so it's asked for this many books at a time.
const skip_batch = 32

const minus_one: u32 = 0xffff_ffff

// What checking every word of every book finds.
pub spec fn all_matches(books: Books, known: Knowledge) -> List<Match> {
  opaque

  claim are_matches_for(result, books)
  claim every book, list in books.lists {
    result[book].unfamiliar_uses == known.stumbles_in(list, books.names[book])
  }

  range_list(0, books.lists.size).map(book => {
    list: [Entry] = if 0 <= book < books.lists.size { books.lists[book] } else { [] }
    names: [Name] = if 0 <= book < books.names.size { books.names[book] } else { [] }
    Match {
      book: book.clamp(0, 1 << 56),
      unfamiliar_uses: u32(known.stumbles_in(list, names).clamp(0, word_list.max_uses)),
      running_words: u32((total_uses(list) + name_uses(names)).clamp(0, word_list.max_uses)),
    }
  })
}

// Returns the best matches, best first.
pub fn best(
  books: Books,
  shelves: [Shelf],
  known: Knowledge,
  max_share: Share,
  limit: Size,
) -> List<Match> {
  spec all = all_matches(books, known)
  proved require are_shelves_of(shelves, books)
  claim result.size <= limit and are_chosen_from(result, all, max_share)
  claim every found in all { is_settled(found, result, max_share, limit) }
  claim every i in 0..result.size {
    every j in 0..i { beats(result[j], result[i]) }
  }

  if limit == 0 { return [] }
  job_count = shelves.size + (books.count() - shelved_count(shelves)).ceil_div(loose_batch)
  parts =
    parallel.filled_by(job_count, job => search_part(job, books, shelves, known, max_share, limit))
  prove every job, part in parts {
    part.covers(start_of(job, shelves, all.size), start_of(job + 1, shelves, all.size))
  }

  var kept = Shortlist.new(books, max_share, limit, proof_only(all))
  for job, part in parts {
    invariant kept.all == all and kept.max_share == max_share and kept.limit == limit
    invariant kept.covers(0, start_of(job, shelves, all.size))

    kept.merge(
      part,
      proof_only(start_of(job, shelves, all.size)),
      proof_only(start_of(job + 1, shelves, all.size)),
    )
  }

  prove every book in 0..all.size { kept.settles(book) }
  kept.best_first()
}

// Returns the first books that have words, but no unfamiliar ones.
pub fn with_nothing_new(
  books: Books,
  shelves: [Shelf],
  known: Knowledge,
  limit: Size,
) -> List<Match> {
  spec all = all_matches(books, known)
  proved require are_shelves_of(shelves, books)
  claim result.size <= limit
  claim every i, found in result {
    found.book < all.size
      and found == all[found.book]
      and found.has_nothing_new()
      and every j in 0..i { result[j].book < found.book }
  }

  claim every found in all {
    if found.has_nothing_new() and not result.has(found) {
      result.size == limit and every other in result { other.book < found.book }
    }
  }

  var matches = count_every_book(books, shelves, known)
  matches.retain(found => found.has_nothing_new())
  matches.truncate(limit)
  matches
}

// Returns every book's match, in order. A shelved book takes one skip, however long the child's
// lists are.
fn count_every_book(books: Books, shelves: [Shelf], known: Knowledge) -> List<Match> {
  proved require are_shelves_of(shelves, books)
  claim result == all_matches(books, known)

  var matches = List<Match>()
  for one in shelves { matches.append(count_shelf(one, books, known)) }
  for book in shelved_count(shelves)..books.count() {
    running_words = books.running_words(book)
    unfamiliar_uses = Unfamiliar.of(books, book, known).uses_between(0, running_words)
      else panic("a count is part of the total")
    matches.push(Match { book, unfamiliar_uses, running_words })
  }

  matches
}

simd fn count_shelf(one: Shelf, books: Books, known: Knowledge) -> List<Match> {
  spec all = all_matches(books, known)
  proved require one.is_of(books)
  claim result == all[one.first_book..one.first_book + one.order.size]

  var corrections = [u32(0); max_books]
  correct(one, known, edit corrections)
  var matches = List.filled(one.order.size, Match { book: 0, unfamiliar_uses: 0, running_words: 0 })
  for place, running_words in one.lengths {
    invariant every done in 0..place { matches[one.order[done]] == all[book_of(one, done)] }

    matches[one.order[place]] = Match {
      book: one.book_at(u16(place)),
      unfamiliar_uses: unfamiliar_uses_at(one, u16(place), books, known.level, corrections),
      running_words,
    }
  }

  matches
}

// The first book of a job. There's one job for each shelf, and then one for each batch.
spec fn start_of(job: Size, shelves: [Shelf], book_count: Int) -> Int {
  opaque

  if job < shelves.size { return shelves[job].first_book }
  shelved = if shelves.last() is some(last) { last.first_book + last.order.size } else { 0 }
  min(shelved + (job - shelves.size) * loose_batch, book_count)
}

fn search_part(
  job: Size,
  books: Books,
  shelves: [Shelf],
  known: Knowledge,
  max_share: Share,
  limit: Size,
) -> Shortlist {
  spec all = all_matches(books, known)
  proved require are_shelves_of(shelves, books)
  claim result.all == all and result.max_share == max_share and result.limit == limit
  claim result.covers(start_of(job, shelves, all.size), start_of(job + 1, shelves, all.size))

  var part = Shortlist.new(books, max_share, limit, proof_only(all))
  if job < shelves.size {
    search_shelf(shelves[job], books, known, edit part)
  } else {
    start = shelved_count(shelves) + (job - shelves.size) * loose_batch
    search_loose(books, start, min(start + loose_batch, books.count()), known, edit part)
  }

  part
}

simd fn search_loose(books: Books, start: Size, end: Size, known: Knowledge, edit kept: Shortlist) {
  proved require kept.all == all_matches(books, known), kept.matches().size == 0
  claim kept.follows(old kept) and kept.covers(start, end)

  for book in start..end {
    invariant kept.follows(old kept) and kept.covers(start, book)

    running_words = books.running_words(book)
    rival = kept.rival()
    least = if rival is some(worst) { uses_to_beat(worst, running_words) } else { 1 }
    most = kept.max_share.allowance(running_words)
    if Unfamiliar.of(books, book, known).uses_between(least, most) is some(uses) {
      kept.offer(book, uses)
    } else {
      spec uses = kept.all[book].unfamiliar_uses
      proof if uses > most {
        prove uses * kept.max_share.whole >= (most + 1) * kept.max_share.whole
      } else if rival is some(worst) {
        prove uses * worst.running_words <= (least - 1) * worst.running_words
        kept.passes_over(book, worst)
      }

      prove kept.settles(book)
    }
  }
}

// The fewest unfamiliar uses that give a later book of this length a larger share than its rival.
inline fn uses_to_beat(rival: Match, running_words: u32) -> Int {
  claim (result - 1) * rival.running_words <= rival.unfamiliar_uses * running_words

  Int(u64(rival.unfamiliar_uses) * u64(running_words) / u64(rival.running_words)) + 1
}

// Tries the books in rounds, the highest grades first, until none that's left could be kept.
simd fn search_shelf(one: Shelf, books: Books, known: Knowledge, edit kept: Shortlist) {
  proved require one.is_of(books), kept.all == all_matches(books, known), kept.matches().size == 0
  claim kept.follows(old kept) and kept.covers(one.first_book, one.first_book + one.order.size)

  var corrections = [u32(0); max_books], all_grades = [Grade(0); max_books]
  correct(one, known, edit corrections)
  prove are_corrections(corrections, one, known.level, kept.all)
  top = grades.grade_of(kept.max_share.parts, kept.max_share.whole) + 1
  grades.grade_books(one, known.level, corrections, top, edit all_grades)

  graded = all_grades[..one.order.size.round_up(grades.group_size)]
  var ceiling = top, wanted = min(kept.limit, max_books), places = List<u16>()
  loop {
    invariant kept.follows(old kept) and has_tried(kept, one, graded, ceiling)

    floor = lowest_hope(kept)
    if floor > ceiling { break }
    cut = grades.cut_for(graded, floor, ceiling, wanted)
    grades.list_between(graded, cut, ceiling, edit places)
    spec earlier = kept
    try_books(one, places, books, known.level, corrections, edit kept)
    proof round_is_tried(earlier, kept, one, graded, cut, ceiling, places)
    (ceiling, wanted) = (cut - 1, min(2 * wanted, max_books))
  }

  try_overlooked(one, books, known.level, corrections, graded, ceiling, edit kept)
  proof every_book_is_placed(kept, one)
}

// The grades are floats, and nothing is proved of them. So whole numbers have the last word on
// whether the books up to `ceiling` can be left out. A bad grade can only make a search slow.
inline fn try_overlooked(
  one: Shelf,
  books: Books,
  level: u32,
  corrections: Sums,
  graded: [Grade],
  ceiling: Grade,
  edit kept: Shortlist,
) {
  proved require one.is_of(books), are_matches_for(kept.all, books)
  proved require are_corrections(corrections, one, level, kept.all)
  proved require graded.size % grades.group_size == 0, has_tried(kept, one, graded, ceiling)
  claim kept.follows(old kept)
  claim every place in 0..one.order.size { kept.settles(book_of(one, place)) }
  claim every found in kept.matches() {
    one.first_book <= found.book < one.first_book + one.order.size
  }

  if rules_out_rest(one, level, corrections, graded, ceiling, kept) { return }
  var places = List<u16>()
  grades.list_between(graded, 0, ceiling, edit places)
  places.retain(place => place < one.order.size)
  try_books(one, places, books, level, corrections, edit kept)
}

// Works out what the child's lists add to each book's uses beyond the level.
inline fn correct(one: Shelf, known: Knowledge, edit corrections: Sums) {
  proved require every sum in corrections { sum == 0 }
  claim every place, list in one.lists {
    (uses_from(list, known.level) + corrections[place]) % (1 << 32)
      == known.stumbles_in(list, one.name_index.names[place]) % (1 << 32)
  }

  one.add_uses(known.extra, minus_one, edit corrections)
  one.add_uses(known.troublesome, 1, edit corrections)
  prove every place, list in one.lists {
    (uses_from(list, known.level) + corrections[place]) % (1 << 32)
      == total_uses(known.unfamiliar_in(list)) % (1 << 32)
  } by {
    known.corrects_the_level(list)
    beyond_is_the_rest(list, known.level)
    weights_correct(
      uses_from(list, known.level),
      total_uses(among(list, known.extra)),
      total_uses(among(list, known.troublesome)),
    )
  }

  one.name_index.add_uses(known.hard_names, edit corrections)
}

// One skip to the level, and the book's correction, give its exact count.
inline fn unfamiliar_uses_at(
  one: Shelf,
  place: u16,
  books: Books,
  level: u32,
  corrections: Sums,
) -> u32 {
  proved require one.is_of(books)
  claim place < one.order.size
    and result == (uses_from(one.lists[place], level) + corrections[place]) % (1 << 32)

  book = one.book_at(place)
  beyond = books.total(book).uses - books.words(book).tally_below(level).uses
  proof beyond_is_the_rest(one.lists[place], level)
  beyond +% corrections[place]
}

// The lowest grade that a book could have and still be kept.
inline fn lowest_hope(kept: Shortlist) -> Grade {
  rival = kept.rival() else return 1
  grades.grade_of(rival.unfamiliar_uses, rival.running_words) - 1
}

// Counts the books at these places exactly, and offers each to the shortlist.
inline fn try_books(
  one: Shelf,
  places: [u16],
  books: Books,
  level: u32,
  corrections: Sums,
  edit kept: Shortlist,
) {
  proved require one.is_of(books), are_matches_for(kept.all, books)
  proved require are_corrections(corrections, one, level, kept.all), is_rising(places)
  proved require every place in places {
    place >= one.order.size or not kept.has(book_of(one, place))
  }

  claim kept.follows(old kept) and has_offered(old kept, kept, one, places)

  for i, place in places {
    invariant kept.follows(old kept) and has_offered(old kept, kept, one, places[..i])

    if i % skip_batch == 0 {
      prefetch(one, places[i..].first_items(skip_batch), books, level)
    }

    kept.offer(one.book_at(place), unfamiliar_uses_at(one, place, books, level, corrections))
  }
}

inline fn prefetch(one: Shelf, places: [u16], books: Books, level: u32) {
  for place in places { books.prefetch(one.book_at(place)) }
  for place in places { books.words(one.book_at(place)).prefetch_table() }
  for place in places { books.words(one.book_at(place)).prefetch_block(level) }
}

// Says whether the shelf's bounds show that no book that's graded up to `ceiling` could be kept.
inline fn rules_out_rest(
  one: Shelf,
  level: u32,
  corrections: Sums,
  graded: [Grade],
  ceiling: Grade,
  kept: Shortlist,
) -> Bool {
  proved require are_corrections(corrections, one, level, kept.all)
  claim if result {
    every place in 0..one.order.size {
      place < graded.size and (graded[place] > ceiling or kept.settles(book_of(one, place)))
    }
  }

  found = kept.rival()
  rival = found else Match { book: 0, unfamiliar_uses: 0, running_words: 1 }
  lengths = one.lengths[..]
  least_beyond = one.least_beyond(level)[..lengths.size]
  most_beyond = one.most_beyond(level)[..lengths.size]
  (sums, some_grades) = (corrections[..lengths.size], graded[..lengths.size])
  var in_doubt = false
  for place, length in lengths {
    invariant in_doubt
      or every done in 0..place { graded[done] > ceiling or kept.settles(book_of(one, done)) }

    bounds = Bounds {
      least: least_beyond[place],
      most: most_beyond[place],
      correction: sums[place],
      length,
    }

    is_out = bounds.rule_out(kept.max_share, rival)
    proof if is_out {
      book = book_of(one, place)
      bounds.are_safe(uses_from(one.lists[place], level), kept.all[book], kept.max_share, rival)
      if found is some(worst) { kept.passes_over(book, worst) }
    }

    in_doubt = in_doubt | ((some_grades[place] <= ceiling) & (not is_out))
  }

  not in_doubt
}

// What a shelf knows of a book without a skip: its uses beyond the level are from `least` to
// `most`.
data Bounds { least: u16, most: u16, correction: u32, length: u32 }

// The book is sure to have nothing new, or a smaller share than the rival, or too large a one.
inline fn Bounds.rule_out(self, max_share: Share, rival: Match) -> Bool {
  most = u32(@most) +% @correction
  least = u32(max(i32.wrap(u32(@least) +% @correction), 0))
  is_worse = u64(most) * u64(rival.running_words) < u64(rival.unfamiliar_uses) * u64(@length)
  is_too_easy = (@most != band.many) & ((most == 0) | is_worse)
  (@length < grades.too_long_to_grade) & (is_too_easy | (not max_share.allows(least, @length)))
}
