// Why a search of a shelf settles every book on it.
part of search

spec fn book_of(one: Shelf, place: Int) -> Int {
  require 0 <= place < one.order.size

  one.first_book + one.order[place]
}

// Each book's uses beyond the level and its correction add up to its count, as 32-bit sums do.
spec fn are_corrections(corrections: Sums, one: Shelf, level: u32, all: [Match]) -> Bool {
  every place, list in one.lists {
    book = book_of(one, place)
    book < all.size
      and all[book].running_words == one.lengths[place]
      and all[book].unfamiliar_uses <= all[book].running_words
      and all[book].unfamiliar_uses == (uses_from(list, level) + corrections[place]) % (1 << 32)
  }
}

// The books at these places are settled, and no others have been taken in.
spec fn has_offered(earlier: Shortlist, kept: Shortlist, one: Shelf, places: [u16]) -> Bool {
  (every place in places { place < one.order.size and kept.settles(book_of(one, place)) })
    and every found in kept.matches() {
      earlier.matches().has(found)
        or any place in places { place < one.order.size and book_of(one, place) == found.book }
    }
}

// The books that are graded above the ceiling are settled, and only those may be kept.
spec fn has_tried(kept: Shortlist, one: Shelf, graded: [Grade], ceiling: Int) -> Bool {
  one.order.size <= graded.size
    and (every found in kept.matches() {
      one.first_book <= found.book < one.first_book + one.order.size
    })
    and every place in 0..one.order.size {
      if graded[place] > ceiling {
        kept.settles(book_of(one, place))
      } else {
        not kept.has(book_of(one, place))
      }
    }
}

proof fn round_is_tried(
  earlier: Shortlist,
  kept: Shortlist,
  one: Shelf,
  graded: [Grade],
  cut: Grade,
  ceiling: Grade,
  places: [u16],
) {
  require has_tried(earlier, one, graded, ceiling),
    kept.follows(earlier),
    has_offered(earlier, kept, one, places)
  require cut <= ceiling, every place in places { cut <= graded[place] }
  require every place in 0..one.order.size {
    not (cut <= graded[place] <= ceiling) or any listed in places { listed == place }
  }

  claim has_tried(kept, one, graded, cut - 1)
}

proof fn every_book_is_placed(kept: Shortlist, one: Shelf) {
  require every place in 0..one.order.size { kept.settles(book_of(one, place)) }
  claim every book in one.first_book..one.first_book + one.order.size { kept.settles(book) }
}

proof fn beyond_is_the_rest(list: [Entry], level: u32) {
  claim uses_from(list, level)
    == total_uses(list) - total_uses(list.filter(entry => entry.word < level))
}

proof fn weights_correct(beyond: Int, extra: Int, troublesome: Int) {
  require beyond >= 0, extra >= 0, troublesome >= 0, beyond - extra + troublesome >= 0
  claim (beyond + weighted(weighted(0, minus_one, extra), 1, troublesome)) % (1 << 32)
    == (beyond - extra + troublesome) % (1 << 32)
}

proof fn Bounds.are_safe(self, beyond: Int, found: Match, max_share: Share, rival: Match) {
  require @rule_out(max_share, rival),
    @least <= beyond <= @length,
    @most == band.many or beyond <= @most
  require found.running_words == @length, found.unfamiliar_uses <= @length
  require found.unfamiliar_uses == (beyond + @correction) % (1 << 32)
  claim not shortlist.suits(found, max_share)
    or found.unfamiliar_uses * rival.running_words < rival.unfamiliar_uses * found.running_words
}
