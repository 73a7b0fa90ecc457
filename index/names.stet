// The names that a caller gives for one book, and how they're picked out of its words.
import ./books { Books }
import ./entries { Name, name_uses }
import ./spelling { NotOneWord }
import ./standard
import ./vocabulary { Vocabulary }

// Each name in its standard spelling, and the same with 's added.
pub type Names { plain: List<Text> = [], possessives: List<Text> = [] }

pub fn Names.empty() -> Names { Names {} }

// The names can be in any order, and can repeat.
pub fn Names.new(entries: [Text]) -> Names fails NotOneWord {
  claim succeeds == spelling.are_words(entries)

  plain = entries.map(entry => spelling.one_word(entry))
  Names { possessives: plain.map(name => standard.possessive_of(name)), plain }
}

// Adds a book that has these rising words and uses, with its names kept apart from its list. The
// two slices are left as scratch. It isn't a method of Names, since the package's callers would see
// one.
pub fn push_book(
  edit words: [u32],
  edit uses: [u32],
  names: Names,
  vocabulary: Vocabulary,
  edit books: Books,
) {
  require uses.size == words.size
  claim books.adds_one_to(old books)
  claim books.length_of(books.lists.size - 1) == (old uses).sum()

  (left, used) = take_names(names, vocabulary, edit words, edit uses)
  books.push(words[..left], uses[..left], used)
}

// Takes the names out of a book's rising words and their uses, and moves the rest to the front.
// Returns how many words are left, and the names that were used.
fn take_names(
  names: Names,
  vocabulary: Vocabulary,
  edit words: [u32],
  edit uses: [u32],
) -> (Size, List<Name>) {
  require uses.size == words.size
  claim result.0 <= uses.size and uses[..result.0].sum() + name_uses(result.1) == (old uses).sum()

  // A name that's taken is left with no uses. Possessives go first, so that one that's also given
  // as a name keeps its head.
  var taken = List<Name>(), first = words.size
  for (spellings, is_possessive) in [(names.possessives[..], true), (names.plain[..], false)] {
    invariant first <= uses.size and uses.sum() + name_uses(taken) == (old uses).sum()

    for name in spellings {
      invariant first <= uses.size and uses.sum() + name_uses(taken) == (old uses).sum()

      word = vocabulary.find(name) else continue
      at = words.partition_point(other => other < word)
      if words.get(at) != word or uses[at] == 0 { continue }
      taken.push(Name { word, uses: replace(edit uses[at], 0), is_possessive })
      first = min(first, at)
    }
  }

  spec before = uses
  left = first + close_gaps(edit words[first..], edit uses[first..])
  prove uses[..left] == before[..first] + uses[first..][..left - first]
  (left, taken)
}

// Moves the words that have uses to the front, and returns how many there are.
fn close_gaps(edit words: [u32], edit uses: [u32]) -> Size {
  require uses.size == words.size
  claim result <= uses.size and uses[..result].sum() == (old uses).sum()

  var kept: Size = 0
  for at in 0..words.size {
    (word, count) = (words[at], uses[at])
    (words[kept], uses[kept]) = (word, count)
    kept += Int(count != 0)
  }

  kept
}
