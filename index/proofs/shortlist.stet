// Why a shortlist never loses a book to a worse one.
part of shortlist

proof fn is_an_order(kept: [Match], max_share: Share) {
  require every found in kept { suits(found, max_share) }
  claim is_strict_weak_order(kept, is_better) and is_strict_weak_order(kept, is_worse)
}

proof fn worst_is_first(kept: [Match], all: [Match], max_share: Share) {
  require are_chosen_from(kept, all, max_share), is_heap(kept, is_worse)
  claim every i in 1..kept.size { beats(kept[i], kept[0]) } by { is_an_order(kept, max_share) }
}

proof fn reordering_keeps(kept: [Match], later: [Match], all: [Match], max_share: Share) {
  require are_chosen_from(kept, all, max_share), is_permutation(later, kept)
  claim are_chosen_from(later, all, max_share) and later.size == kept.size
  claim every found in kept { later.has(found) }
  claim every found in later { kept.has(found) }
}

proof fn replacing_settles(
  kept: [Match],
  later: [Match],
  found: Match,
  all: [Match],
  max_share: Share,
  limit: Size,
) {
  require 0 < kept.size, kept.size == limit, is_permutation(later, kept.with_item_at(0, found))
  require are_chosen_from(kept, all, max_share),
    are_chosen_from(kept.with_item_at(0, found), all, max_share)
  require beats(found, kept[0]), every i in 1..kept.size { beats(kept[i], kept[0]) }
  claim are_chosen_from(later, all, max_share) and later.has(found)
  claim every other in all {
    is_settled(other, later, max_share, limit) or not is_settled(other, kept, max_share, limit)
  }
}

// A book that's no better than the worst of them loses to all that are kept.
proof fn losing_settles(kept: [Match], found: Match, worst: Match, max_share: Share) {
  require suits(found, max_share), suits(worst, max_share)
  require every other in kept { suits(other, max_share) }
  require every other in kept {
    beats(other, worst) or (other == worst and beats(worst, found))
  }

  require found == worst or beats(worst, found)
  claim every other in kept { beats(other, found) }
}

// A book needn't be offered if it has a smaller share than the rival, or an equal one and is later.
pub proof fn Shortlist.passes_over(self, book: Size, rival: Match) {
  require book < @all.size, @is_rival(rival)

  spec found = @all[book]
  spec share = found.unfamiliar_uses * rival.running_words
  spec rival_share = rival.unfamiliar_uses * found.running_words
  claim if share < rival_share or (share == rival_share and rival.book < book) { @settles(book) }
}

// If a book lost to a full list, each of which is settled here, there's no room here for one that
// it would beat.
proof fn settled_through(
  found: Match,
  part: [Match],
  kept: [Match],
  all: [Match],
  max_share: Share,
  limit: Size,
) {
  require are_chosen_from(part, all, max_share),
    are_chosen_from(kept, all, max_share),
    kept.size <= limit
  require is_settled(found, part, max_share, limit),
    every other in part { is_settled(other, kept, max_share, limit) }
  claim is_settled(found, kept, max_share, limit)

  if suits(found, max_share) and not part.has(found) {
    if part.first_where(other => not kept.has(other)) is some(lost) {
      losing_settles(kept, found, lost, max_share)
    } else {
      pigeonhole(part, other => other, kept)
    }
  }
}
