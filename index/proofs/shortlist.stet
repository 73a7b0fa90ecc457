// Why a shortlist never loses a book to a worse one.
part of shortlist

proof fn one_beats(a: Match, b: Match) {
  claim not (beats(a, b) and beats(b, a))
  claim a.book == b.book or beats(a, b) or beats(b, a)
}

proof fn beats_in_turn(a: Match, b: Match, c: Match) {
  require a.running_words > 0, b.running_words > 0, c.running_words > 0
  claim beats(a, b) or beats(b, c) or not beats(a, c)
  claim if beats(a, b) and beats(b, c) { beats(a, c) }

  unfold beats(a, b)
  unfold beats(b, c)
  unfold beats(a, c)
  scaled(a, b, c.running_words)
  scaled(b, c, a.running_words)
  scaled(a, c, b.running_words)
}

proof fn scaled(a: Match, b: Match, by_length: Int) {
  require by_length > 0

  spec a_share = a.unfamiliar_uses * b.running_words
  spec b_share = b.unfamiliar_uses * a.running_words
  claim (a_share > b_share) == (a_share * by_length > b_share * by_length)
  claim (a_share < b_share) == (a_share * by_length < b_share * by_length)
}

proof fn has_words(found: Match, max_share: Share) {
  require suits(found, max_share)
  claim found.running_words > 0
}

proof fn is_an_order(kept: [Match], max_share: Share) {
  require every found in kept { suits(found, max_share) }
  claim is_strict_weak_order(kept, is_better) and is_strict_weak_order(kept, is_worse)

  prove every found in kept { found.running_words > 0 } by { has_words(found, max_share) }
  prove every a in kept {
    every b in kept { not (beats(a, b) and beats(b, a)) }
  } by {
    one_beats(a, b)
  }

  prove every a in kept {
    every b in kept {
      every c in kept { beats(a, b) or beats(b, c) or not beats(a, c) }
    }
  } by {
    beats_in_turn(a, b, c)
  }
}

proof fn worst_is_first(kept: [Match], all: [Match], max_share: Share) {
  require are_chosen_from(kept, all, max_share), is_heap(kept, is_worse)
  claim every i in 1..kept.size { beats(kept[i], kept[0]) } by {
    is_an_order(kept, max_share)
    heap_root_is_minimum(kept, is_worse)
    one_beats(kept[i], kept[0])
  }
}

proof fn reordering_keeps(kept: [Match], later: [Match], all: [Match], max_share: Share) {
  require are_chosen_from(kept, all, max_share), is_permutation(later, kept)
  claim are_chosen_from(later, all, max_share) and later.size == kept.size
  claim every found in kept { later.has(found) }
  claim every found in later { kept.has(found) }
}

proof fn adding_settles(
  kept: [Match],
  later: [Match],
  found: Match,
  all: [Match],
  max_share: Share,
  limit: Size,
) {
  require kept.size < limit, is_permutation(later, kept + [found])
  require are_chosen_from(kept + [found], all, max_share)
  claim are_chosen_from(later, all, max_share) and later.has(found)
  claim every other in all {
    is_settled(other, later, max_share, limit) or not is_settled(other, kept, max_share, limit)
  }

  reordering_keeps(kept + [found], later, all, max_share)
}

proof fn replacing_settles(
  kept: [Match],
  later: [Match],
  found: Match,
  all: [Match],
  max_share: Share,
  limit: Size,
) {
  require 0 < kept.size, kept.size == limit, is_permutation(later, kept.with_item_at(0, found))
  require are_chosen_from(kept, all, max_share),
    are_chosen_from(kept.with_item_at(0, found), all, max_share)
  require beats(found, kept[0]), every i in 1..kept.size { beats(kept[i], kept[0]) }
  claim are_chosen_from(later, all, max_share) and later.has(found)
  claim every other in all {
    is_settled(other, later, max_share, limit) or not is_settled(other, kept, max_share, limit)
  }

  changed = kept.with_item_at(0, found)
  reordering_keeps(changed, later, all, max_share)
  prove changed[0] == found
  prove every other in all {
    is_settled(other, later, max_share, limit) or not is_settled(other, kept, max_share, limit)
  } by {
    if suits(other, max_share) {
      if other == kept[0] or beats(kept[0], other) {
        prove every one in changed { beats(one, kept[0]) }
        losing_settles(later, other, kept[0], max_share)
      } else if kept.find(other) is some(at) {
        prove changed[at] == other
      }
    }
  }
}

// A book that's no better than the worst of them loses to all that are kept.
proof fn losing_settles(kept: [Match], found: Match, worst: Match, max_share: Share) {
  require suits(found, max_share), suits(worst, max_share)
  require every other in kept { suits(other, max_share) }
  require every other in kept {
    beats(other, worst) or (other == worst and beats(worst, found))
  }

  require found == worst or beats(worst, found)
  claim every other in kept { beats(other, found) } by {
    has_words(other, max_share)
    has_words(worst, max_share)
    has_words(found, max_share)
    beats_in_turn(other, worst, found)
  }
}

// A book needn't be offered if it has a smaller share than the rival, or an equal one and is later.
pub proof fn Shortlist.passes_over(self, book: Size, rival: Match) {
  require book < @all.size, @is_rival(rival)

  spec found = @all[book]
  spec share = found.unfamiliar_uses * rival.running_words
  spec rival_share = rival.unfamiliar_uses * found.running_words
  claim if share < rival_share or (share == rival_share and rival.book < book) { @settles(book) }

  unfold beats(rival, found)
  if suits(found, @max_share) and beats(rival, found) {
    losing_settles(@matches(), found, rival, @max_share)
  }
}

// If a book lost to a full list, each of which is settled here, there's no room here for one that
// it would beat.
proof fn settled_through(
  found: Match,
  part: [Match],
  kept: [Match],
  all: [Match],
  max_share: Share,
  limit: Size,
) {
  require are_chosen_from(part, all, max_share),
    are_chosen_from(kept, all, max_share),
    kept.size <= limit
  require is_settled(found, part, max_share, limit),
    every other in part { is_settled(other, kept, max_share, limit) }
  claim is_settled(found, kept, max_share, limit)

  if suits(found, max_share) and not part.has(found) {
    if part.first_where(other => not kept.has(other)) is some(lost) {
      losing_settles(kept, found, lost, max_share)
    } else {
      pigeonhole(part, other => other, kept)
    }
  }
}
