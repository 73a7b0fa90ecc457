// The terms that readable.stet's claims are stated in. They're slow and plain, and never run.
part of readable

// The book has the next number, every earlier book keeps its title, list and names, and the levels
// and families stay as they were.
spec fn Library.adds_book(self, earlier: Library, book: BookNumber, title: Str) -> Bool {
  book == earlier.books.lists.size
    and @books.adds_one_to(earlier.books)
    and @titles == earlier.titles + [title]
    and @vocabulary.covered == earlier.vocabulary.covered
    and identical(@vocabulary.families, earlier.vocabulary.families)
}

// What checking every word of a book finds for a child. Their own lists come before the level.
spec fn Library.unfamiliar_in(self, book: Int, child: Child) -> List<Entry> {
  require 0 <= book < @books.lists.size

  with_names(
    @books.lists[book].filter(entry => children.is_unfamiliar(entry.word, child, @vocabulary)),
    @books.names[book].filter(name => children.is_unfamiliar_name(name, child, @vocabulary)),
  )
}

// The book has an unfamiliar word, and doesn't go over the share.
spec fn Library.suits(self, book: Int, child: Child, max_share: Share) -> Bool {
  require 0 <= book < @books.lists.size

  stumbles = total_uses(@unfamiliar_in(book, child))
  stumbles > 0 and stumbles * max_share.whole <= max_share.parts * @books.length_of(book)
}

// The book has words, and the child knows them all.
spec fn Library.has_nothing_new(self, book: Int, child: Child) -> Bool {
  require 0 <= book < @books.lists.size

  @books.length_of(book) > 0 and total_uses(@unfamiliar_in(book, child)) == 0
}

// Book a has the larger share of unfamiliar words, or an equal share and was added first.
spec fn Library.comes_before(self, a: Int, b: Int, child: Child) -> Bool {
  if not (0 <= a < @books.lists.size and 0 <= b < @books.lists.size) { return false }
  a_share = total_uses(@unfamiliar_in(a, child)) * @books.length_of(b)
  b_share = total_uses(@unfamiliar_in(b, child)) * @books.length_of(a)
  a_share > b_share or (a_share == b_share and a < b)
}

// The named words are these entries' words and no others, in order, each with its uses.
spec fn Library.spells(self, named: [WordUse], list: [Entry]) -> Bool {
  named.size == list.size and every i, entry in list {
    named[i].word == @vocabulary.spelling_of(entry.word) and named[i].uses == entry.uses
  }
}

// The same, with the entries put in the order of their numbers.
spec fn Library.spells_in_order(self, named: [WordUse], list: [Entry]) -> Bool {
  any ordered: List<Entry> {
    is_permutation(ordered, list) and is_in_order(ordered) and @spells(named, ordered)
  }
}

// The named words are these names and no others, each with its uses, sorted by their bytes.
spec fn Library.spells_names(self, named: [WordUse], names: [Name]) -> Bool {
  (every i in 1..named.size { named[i - 1].word <= named[i].word }) and any spelled: List<WordUse> {
    is_permutation(named, spelled) and @spells(spelled, with_names([], names))
  }
}

// The search's terms say what `recommend`'s do.
proof fn Library.matches_mean_the_same(self, known: Knowledge, child: Child, max_share: Share) {
  spec all = search.all_matches(@books, known)

  require every book in 0..@books.lists.size {
    unknown_in(@books, book, known) == @unfamiliar_in(book, child)
  }

  claim every book, found in all {
    shortlist.suits(found, max_share) == @suits(book, child, max_share)
      and found.has_nothing_new() == @has_nothing_new(book, child)
  }

  claim every a in 0..all.size {
    every b in 0..all.size {
      shortlist.beats(all[a], all[b]) == @comes_before(a, b, child)
    }
  }
}
