// The words of one book that one child doesn't know.
//
// A book's names are kept apart from its list, and this is where the two answers are joined.
import ./books { Books }
import ./entries { Entry, Name, is_in_order, names_among, total_uses, with_names }
import ./knowledge { Knowledge, plus_names, tally_of_names }
import ./word_list { Tally, WordList, is_tally_of }

// It only holds what's needed to count or list them, since most callers want just one of those.
pub type Unfamiliar {
  known: read Knowledge,
  list: WordList,

  // Those of the book's names that are unfamiliar.
  pub readonly names: List<Name>,
}

// What checking every word of the book's list, and then each of its names, finds.
pub spec fn unknown_in(books: Books, book: Int, known: Knowledge) -> List<Entry> {
  require 0 <= book < books.lists.size

  with_names(
    known.unfamiliar_in(books.lists[book]),
    names_among(books.names[book], known.hard_names),
  )
}

// What an Unfamiliar stands for.
pub spec fn Unfamiliar.all(self) -> List<Entry> {
  with_names(@known.unfamiliar_in(@list.entries), @names)
}

pub inline fn Unfamiliar.of(books: Books, book: Size, known: Knowledge) -> Unfamiliar {
  claim book < books.lists.size and result.all() == unknown_in(books, book, known)

  Unfamiliar { known, list: books.words(book), names: known.unfamiliar_names(books.names[book]) }
}

pub inline fn Unfamiliar.count(self) -> Tally {
  claim is_tally_of(result, @all())

  plus_names(@known.count_in_list(@list), @names)
}

// Returns their uses if those are in `least..=most`, and stops as soon as they can't be.
pub inline fn Unfamiliar.uses_between(self, least: Int, most: u32) -> u32? {
  claim (result is not none) == (least <= total_uses(@all()) <= most)
  claim if result is some(uses) { uses == total_uses(@all()) }

  named = tally_of_names(@names).uses
  if named > most { return none }
  (try @known.count_in_list_between(@list, least - named, most - named)).uses + named
}

// Lists them, lowest number first. So a name comes where its word would in any other book.
pub fn Unfamiliar.entries(self) -> List<Entry> {
  claim is_in_order(result) and is_permutation(result, @all())

  var entries = @known.entries_in_list(@list)
  if not @names.is_empty() {
    entries.append(@names.map(name => Entry { word: name.word, uses: name.uses }))
    entries.sort_by_int(entry => entry.word)
  }

  entries
}
