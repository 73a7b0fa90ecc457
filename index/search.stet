// Picks the books that are just a little hard for a child.
import ./knowledge { Knowledge }
import ./share { Share }
import ./word_list { Tally, WordList }

pub data Book { title: Text, words: WordList }

// A book that has something to teach the child, and isn't too hard.
pub data Match { book: Size, unfamiliar: Tally, running_words: u32 }

// Returns the best matches, best first.
pub fn best(books: [Book], known: Knowledge, max_share: Share, limit: Size) -> List<Match> {
  var matches = List<Match>()
  for number, book in books {
    unfamiliar = known.count_unfamiliar(book.words)
    running_words = book.words.total.uses
    if unfamiliar.uses > 0 and max_share.allows(unfamiliar.uses, running_words) {
      matches.push(Match { book: number, unfamiliar, running_words })
    }
  }

  matches.sort_with(is_better)
  matches.truncate(limit)
  matches
}

// The larger share is the closer one to what was asked for. The earlier book wins a tie.
fn is_better(a: Match, b: Match) -> Bool {
  a_share = u64(a.unfamiliar.uses) * u64(b.running_words)
  b_share = u64(b.unfamiliar.uses) * u64(a.running_words)
  a_share > b_share or (a_share == b_share and a.book < b.book)
}
