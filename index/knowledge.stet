// What a child knows, in word numbers, and how much of a book falls outside it.
import ./word_list { Entry, Tally, WordList }

// The lists hold only the exceptions to the level, once each. That's what lets a count start from
// the level and correct it word by word.
pub type Knowledge { level: u32, extra: List<u32>, troublesome: List<u32> }
  claim is_rising(@extra) and every word in @extra { word >= @level }
  claim is_rising(@troublesome) and every word in @troublesome { word < @level }

spec fn is_rising(words: [u32]) -> Bool {
  every i in 0..words.size {
    every j in 0..i { words[j] < words[i] }
  }
}

// The level covers the words that are numbered below it. The lists can be in any order, and can
// repeat a word or each other.
pub fn Knowledge.new(level: u32, extra: [u32], troublesome: [u32]) -> Knowledge {
  claim every word in troublesome { not result.knows(word) }
  claim every word in extra { result.knows(word) or troublesome.has(word) }
  claim every word: u32 {
    extra.has(word) or troublesome.has(word) or result.knows(word) == (word < level)
  }

  trouble = Set.of(troublesome)
  Knowledge {
    level,
    extra: rising(extra.filter(word => word >= level and not trouble.has(word))),
    troublesome: rising(troublesome.filter(word => word < level)),
  }
}

pub spec fn Knowledge.knows(self, word: u32) -> Bool {
  if word < @level { not @troublesome.has(word) } else { @extra.has(word) }
}

// Takes one skip for the level, and one for each exception to it.
pub fn Knowledge.count_unfamiliar(self, book: WordList) -> Tally {
  covered = book.below(@level)
  troublesome = book.tally(@troublesome)
  extra = book.tally(@extra)
  Tally {
    words: book.total.words - covered.words - extra.words + troublesome.words,
    uses: book.total.uses - covered.uses - extra.uses + troublesome.uses,
  }
}

// Lists the book's unfamiliar words, lowest number first. Only those past the level are unpacked.
pub fn Knowledge.unfamiliar_entries(self, book: WordList) -> List<Entry> {
  var entries = @troublesome.map(word => Entry { word, uses: book.uses_of(word) })
  entries.retain(entry => entry.uses > 0)

  var next_extra: Size = 0
  for entry in book.entries_from(@level) {
    while next_extra < @extra.size and @extra[next_extra] < entry.word { next_extra += 1 }
    if @extra.get(next_extra) != entry.word { entries.push(entry) }
  }

  entries
}

fn rising(take words: List<u32>) -> List<u32> {
  claim is_rising(result)
  claim every word: u32 { result.has(word) == (old words).has(word) }

  words.sort()
  words.dedup()
  words
}
