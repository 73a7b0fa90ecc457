// Turns words that a caller has counted into a book's word list.
import ./books { Books }
import ./entries { Entry, total_uses }
import ./grouping { WordUse }
import ./names { Names, push_book }
import ./spelling { NotOneWord }
import ./vocabulary { Vocabulary }

// Adds up the uses of each standard spelling, and leaves out words that have none.
pub fn by_spelling(words: [WordUse]) -> Map<Text, Int> fails NotOneWord {
  claim succeeds == every entry in words { spelling.one_word(entry.word) succeeds }
  claim if succeeds { result.values().sum() == words.sum(entry => entry.uses) }

  var counts = Map<Text, Int>()
  for at, entry in words {
    invariant counts.values().sum() == words[..at].sum(done => done.uses)

    word = spelling.one_word(entry.word)
    if entry.uses > 0 { counts.get_or_insert(word, 0) += entry.uses }
  }

  counts
}

// Adds those counts as a book, and its new words to the vocabulary. They mustn't come to more than
// `word_list.max_uses`.
pub fn add_book(
  counts: Map<Text, Int>,
  edit vocabulary: Vocabulary,
  edit books: Books,
  names: Names,
) {
  claim books.adds_one_to(old books)
  claim books.length_of(books.lists.size - 1) == counts.values().sum()

  var entries = List<Entry>()
  for word, uses in counts {
    entries.push(Entry { word: vocabulary.find_or_add(word), uses: u32(uses) })
  }

  prove total_uses(entries) == counts.values().sum()
  entries.sort_by_int(entry => entry.word)
  var words = entries.map(entry => entry.word), uses = entries.map(entry => entry.uses)
  push_book(edit words, edit uses, names, vocabulary, edit books)
}
