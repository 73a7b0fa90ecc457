// Keeps the best few of the books that suit a child.
import ./books { Books }
import ./share { Share }

// A book that has something to teach the child, and isn't too hard.
pub data Match { book: Size, unfamiliar_uses: u32, running_words: u32 }

pub spec fn is_suitable(found: Match, books: Books, max_share: Share) -> Bool {
  found.book < books.count()
    and found.running_words == books.total(found.book).uses
    and found.unfamiliar_uses > 0
    and found.unfamiliar_uses * max_share.whole <= max_share.parts * found.running_words
}

pub type Shortlist {
  pub readonly books: read Books,
  pub readonly max_share: Share,
  pub readonly limit: Size,
  kept: Heap<Match>,
}
  claim @kept.size <= @limit
  claim every found in @kept.items() { is_suitable(found, @books, @max_share) }

pub fn Shortlist.new(books: Books, max_share: Share, limit: Size) -> Shortlist {
  Shortlist { books, max_share, limit, kept: Heap() }
}

// Keeps the book if it suits the child, and is among the best so far.
pub inline fn Shortlist.offer(edit self, book: Size, unfamiliar_uses: u32) {
  running_words = @books.total(book).uses
  if unfamiliar_uses == 0 or not @max_share.allows(unfamiliar_uses, running_words) { return }
  found = Match { book, unfamiliar_uses, running_words }
  if @kept.size < @limit {
    @kept.push(found, is_worse)
  } else if @kept.peek() is some(worst) and is_better(found, worst) {
    @kept.replace_first(found, is_worse)
  }
}

// The match that another has to beat, once there's no more room.
pub inline fn Shortlist.rival(self) -> Match? {
  if @kept.size < @limit { none } else { try @kept.peek() }
}

pub fn Shortlist.unordered(self) -> [Match] { @kept.unordered() }

pub fn Shortlist.best_first(take self) -> List<Match> {
  claim result.size <= (old self).limit
  claim every found in result { is_suitable(found, (old self).books, (old self).max_share) }

  var matches = @kept.into_list()
  matches.sort_with(is_better)
  matches
}

// The larger share is the closer one to what was asked for. The earlier book wins a tie.
inline fn is_better(a: Match, b: Match) -> Bool {
  a_share = u64(a.unfamiliar_uses) * u64(b.running_words)
  b_share = u64(b.unfamiliar_uses) * u64(a.running_words)
  a_share > b_share or (a_share == b_share and a.book < b.book)
}

inline fn is_worse(a: Match, b: Match) -> Bool { is_better(b, a) }
