// Picks the books that are just a little hard for a child.
import parallel
import ./knowledge { Knowledge }
import ./share { Share }
import ./word_list { Tally, WordList }

// Each core takes this many books at a time. A batch needs a few hundred to find its first good
// matches, after which most of the others can be ruled out early.
const batch_size = 4096

pub data Book { title: Text, words: WordList }

// A book that has something to teach the child, and isn't too hard.
pub data Match { book: Size, unfamiliar: Tally, running_words: u32 }

spec fn is_suitable(found: Match, books: [Book], max_share: Share) -> Bool {
  found.book < books.size
    and found.running_words == books[found.book].words.total.uses
    and found.unfamiliar.uses > 0
    and found.unfamiliar.uses * max_share.whole <= max_share.parts * found.running_words
}

// Returns the best matches, best first.
pub fn best(books: [Book], known: Knowledge, max_share: Share, limit: Size) -> List<Match> {
  claim result.size <= limit
  claim every found in result { is_suitable(found, books, max_share) }

  var matches = parallel
    .filled_by(books.size.ceil_div(batch_size), batch => {
      start = batch * batch_size
      best_in(books, start, min(start + batch_size, books.size), known, max_share, limit)
    })
    .flatten()

  matches.sort_with(is_better)
  matches.truncate(limit)
  matches
}

// Returns the best matches among the books from `start` up to `end`, in no particular order.
simd fn best_in(
  books: [Book],
  start: Size,
  end: Size,
  known: Knowledge,
  max_share: Share,
  limit: Size,
) -> List<Match> {
  claim every found in result { is_suitable(found, books, max_share) }

  var kept = Heap<Match>()
  for book in start..end {
    invariant every found in kept.items() { is_suitable(found, books, max_share) }

    prefetch(books[book..end], known)
    words = books[book].words
    running_words = words.total.uses
    is_full = kept.size == limit
    least = if is_full { uses_to_beat(kept.peek() else break, running_words) } else { 1 }
    most = max_share.allowance(running_words)
    unfamiliar = known.count_unfamiliar_between(words, least, most) else continue
    found = Match { book, unfamiliar, running_words }
    if is_full { kept.replace_first(found, is_worse) } else { kept.push(found, is_worse) }
  }

  kept.into_list()
}

// A large library's search mostly waits for memory. Each stage here reads what the one before it
// asked for two books ago.
inline fn prefetch(coming: [Book], known: Knowledge) {
  if coming.get(4) is some(book) { book.words.prefetch_table() }
  if coming.get(2) is some(book) { book.words.prefetch_block(known.level) }
}

// The fewest unfamiliar uses that give a later book of this length a larger share than its rival.
inline fn uses_to_beat(rival: Match, running_words: u32) -> Int {
  Int(u64(rival.unfamiliar.uses) * u64(running_words) / u64(rival.running_words)) + 1
}

// The larger share is the closer one to what was asked for. The earlier book wins a tie.
fn is_better(a: Match, b: Match) -> Bool {
  a_share = u64(a.unfamiliar.uses) * u64(b.running_words)
  b_share = u64(b.unfamiliar.uses) * u64(a.running_words)
  a_share > b_share or (a_share == b_share and a.book < b.book)
}

fn is_worse(a: Match, b: Match) -> Bool { is_better(b, a) }
