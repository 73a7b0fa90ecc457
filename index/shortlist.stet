// Keeps the best few of the books that suit a child.
part proofs/shortlist

import ./books { Books }
import ./share { Share }

// A book, and how much of it the child doesn't know.
pub data Match { book: Size, unfamiliar_uses: u32, running_words: u32 }

pub inline fn Match.has_nothing_new(self) -> Bool { @unfamiliar_uses == 0 and @running_words > 0 }

// The book has something to teach the child, and isn't too hard.
pub spec fn suits(found: Match, max_share: Share) -> Bool {
  found.unfamiliar_uses > 0
    and found.unfamiliar_uses * max_share.whole <= max_share.parts * found.running_words
}

pub spec fn beats(a: Match, b: Match) -> Bool {
  opaque

  (a_share, b_share) = (a.unfamiliar_uses * b.running_words, b.unfamiliar_uses * a.running_words)
  a_share > b_share or (a_share == b_share and a.book < b.book)
}

// A book is either unsuitable, or kept, or else there's no room and all that are kept beat it.
pub spec fn is_settled(found: Match, kept: [Match], max_share: Share, limit: Size) -> Bool {
  not suits(found, max_share)
    or kept.has(found)
    or (kept.size == limit and every other in kept { beats(other, found) })
}

// There's a match for each book, in order.
pub spec fn are_matches_for(all: [Match], books: Books) -> Bool {
  all.size == books.lists.size and every book, found in all {
    found.book == book and found.running_words == books.length_of(book)
  }
}

// Each is a book's true match and suits the child, and none comes twice.
pub spec fn are_chosen_from(kept: [Match], all: [Match], max_share: Share) -> Bool {
  every i, found in kept {
    found.book < all.size
      and found == all[found.book]
      and suits(found, max_share)
      and every j in 0..i { kept[j].book != found.book }
  }
}

pub type Shortlist {
  pub readonly books: read Books,
  pub readonly max_share: Share,
  pub readonly limit: Size,
  kept: Heap<Match>,

  // For proofs: every book's true match, whether or not it's ever offered.
  pub readonly all: ProofOnly<List<Match>>,
}
  claim are_matches_for(@all, @books)
  claim @kept.size <= @limit and are_chosen_from(@kept.items(), @all, @max_share)
  claim is_heap(@kept.items(), is_worse)

pub spec fn Shortlist.matches(self) -> [Match] { @kept.items() }

pub spec fn Shortlist.has(self, book: Int) -> Bool {
  any found in @matches() { found.book == book }
}

pub spec fn Shortlist.settles(self, book: Int) -> Bool {
  0 <= book < @all.size and is_settled(@all[book], @matches(), @max_share, @limit)
}

// It has the best of the books from `start` to `end`, and no others.
pub spec fn Shortlist.covers(self, start: Int, end: Int) -> Bool {
  (every book in start..end { @settles(book) })
    and every found in @matches() { start <= found.book < end }
}

// It's the same search as the earlier one, and what that had settled stays so.
pub spec fn Shortlist.follows(self, earlier: Shortlist) -> Bool {
  @all == earlier.all
    and @max_share == earlier.max_share
    and @limit == earlier.limit
    and every book in 0..@all.size { @settles(book) or not earlier.settles(book) }
}

pub fn Shortlist.new(
  books: Books,
  max_share: Share,
  limit: Size,
  all: ProofOnly<List<Match>>,
) -> Shortlist {
  proved require are_matches_for(all, books)
  claim result.all == all and result.max_share == max_share and result.limit == limit
  claim result.matches().size == 0

  Shortlist { books, max_share, limit, kept: Heap(), all }
}

// Keeps the book if it suits the child, and is among the best so far.
pub inline fn Shortlist.offer(edit self, book: Size, unfamiliar_uses: u32) {
  proved require book < @all.size and unfamiliar_uses == @all[book].unfamiliar_uses
  proved require not @has(book)
  claim @follows(old self) and @settles(book)
  claim every found in @matches() { found.book == book or (old self).matches().has(found) }

  running_words = @books.running_words(book)
  if unfamiliar_uses == 0 or not @max_share.allows(unfamiliar_uses, running_words) { return }
  found = Match { book, unfamiliar_uses, running_words }
  prove found == @all[book] and suits(found, @max_share)
  spec before = @kept.items()
  proof worst_is_first(before, @all, @max_share)
  if @kept.size < @limit {
    proof is_an_order(before + [found], @max_share)
    @kept.push(found, is_worse)
  } else if @kept.peek() is some(worst) and is_better(found, worst) {
    proof is_an_order(before.with_item_at(0, found), @max_share)
    @kept.replace_first(found, is_worse)
    proof replacing_settles(before, @kept.items(), found, @all, @max_share, @limit)
  } else {
    proof if before.size > 0 { losing_settles(before, found, before[0], @max_share) }
  }
}

// The match that another has to beat, once there's no more room.
pub inline fn Shortlist.rival(self) -> Match? {
  claim if result is some(rival) { @is_rival(rival) }

  proof worst_is_first(@kept.items(), @all, @max_share)
  if @kept.size < @limit { none } else { try @kept.peek() }
}

pub spec fn Shortlist.is_rival(self, rival: Match) -> Bool {
  @matches().size == @limit
    and @matches().has(rival)
    and every other in @matches() { other == rival or beats(other, rival) }
}

// Takes in the best of the books that follow its own.
pub fn Shortlist.merge(edit self, part: Shortlist, start: ProofOnly<Int>, end: ProofOnly<Int>) {
  proved require part.all == @all and part.max_share == @max_share and part.limit == @limit
  proved require 0 <= start <= end and @covers(0, start) and part.covers(start, end)
  claim @follows(old self) and @covers(0, end)

  offered = part.kept.unordered()
  for i, found in offered {
    invariant @follows(old self) and every done in 0..i { @settles(offered[done].book) }
    invariant every kept in @matches() { kept.book < start or offered[..i].has(kept) }

    @offer(found.book, found.unfamiliar_uses)
  }

  prove every book in start..end { @settles(book) } by {
    settled_through(@all[book], offered, @matches(), @all, @max_share, @limit)
  }
}

pub fn Shortlist.best_first(take self) -> List<Match> {
  claim result.size == @matches().size and are_chosen_from(result, @all, @max_share)
  claim every found in @matches() { result.has(found) }
  claim every found in result { @matches().has(found) }
  claim every i in 0..result.size {
    every j in 0..i { beats(result[j], result[i]) }
  }

  spec (all, max_share) = (@all, @max_share)
  var matches = @kept.into_list()
  spec before = matches
  proof is_an_order(matches, max_share)
  matches.sort_with(is_better)
  proof reordering_keeps(before, matches, all, max_share)

  matches
}

// The larger share is the closer one to what was asked for. The earlier book wins a tie.
inline fn is_better(a: Match, b: Match) -> Bool {
  claim result == beats(a, b)

  a_share = u64(a.unfamiliar_uses) * u64(b.running_words)
  b_share = u64(b.unfamiliar_uses) * u64(a.running_words)
  a_share > b_share or (a_share == b_share and a.book < b.book)
}

inline fn is_worse(a: Match, b: Match) -> Bool {
  claim result == beats(b, a)

  is_better(b, a)
}
