// What a child knows, in word numbers, and how much of a book falls outside it.
import sorted/numbers
import ./entries {
  Entry, Name, among, between, is_rising, is_vocabulary, name_uses, names_among, total_uses,
}
import ./word_list { Tally, WordList, is_tally_of }

// The lists hold only the exceptions to the level, once each. That's what lets a count start from
// the level and correct it word by word.
pub type Knowledge {
  pub readonly level: u32,
  pub readonly extra: List<u32>,
  pub readonly troublesome: List<u32>,

  // The keys of the words that are unfamiliar even as a book's own names. Other names are known.
  pub readonly hard_names: List<Int>,
}
  claim is_rising(@extra) and every word in @extra { word >= @level }
  claim is_rising(@troublesome) and every word in @troublesome { word < @level }
  claim is_rising(@hard_names)

// The level covers the words that are numbered below it. The lists can be in any order, and can
// repeat a word or each other.
pub fn Knowledge.new(
  level: u32,
  extra: [u32],
  troublesome: [u32],
  take hard_names: List<Int> = [],
) -> Knowledge {
  claim every word in troublesome { not result.knows(word) }
  claim every word in extra { result.knows(word) or troublesome.has(word) }
  claim every word: u32 {
    extra.has(word) or troublesome.has(word) or result.knows(word) == (word < level)
  }

  claim every key: Int { result.hard_names.has(key) == (old hard_names).has(key) }

  hard_names.sort()
  hard_names.dedup()
  trouble = Set.of(troublesome.filter(word => word >= level))
  Knowledge {
    level,
    extra: rising(extra.filter(word => word >= level and not trouble.has(word))),
    troublesome: rising(troublesome.filter(word => word < level)),
    hard_names,
  }
}

pub spec fn Knowledge.knows(self, word: u32) -> Bool {
  if word < @level { not @troublesome.has(word) } else { @extra.has(word) }
}

// What checking every word of a book finds.
pub spec fn Knowledge.unfamiliar_in(self, book: [Entry]) -> List<Entry> {
  book.filter(entry => not @knows(entry.word))
}

// The unfamiliar uses of a book's list and its names.
pub spec fn Knowledge.stumbles_in(self, list: [Entry], names: [Name]) -> Int {
  total_uses(@unfamiliar_in(list)) + name_uses(names_among(names, @hard_names))
}

// Counts the unfamiliar words of a book's list, which leaves out its names.
pub simd fn Knowledge.count_in_list(self, book: WordList) -> Tally {
  claim is_tally_of(result, @unfamiliar_in(book.entries))

  @count_in_list_between(book, 0, book.total.uses) else panic("a count is part of the total")
}

// Returns the count, or none if its uses are outside `least..=most`. It takes one skip for the
// level and one for each exception to it, but stops as soon as the count can't be in that range.
pub inline fn Knowledge.count_in_list_between(
  self,
  book: WordList,
  least: Int,
  most: u32,
) -> Tally? {
  spec unfamiliar = @unfamiliar_in(book.entries)
  claim (result is not none) == (least <= total_uses(unfamiliar) <= most)
  claim if result is some(tally) { is_tally_of(tally, unfamiliar) }

  proof @corrects_the_level(book.entries)
  covered = book.tally_below(@level)
  var words = book.total.words - covered.words, uses = book.total.uses - covered.uses

  // Extra words can only lower the count, and troublesome ones can only raise it. So a book that
  // looks too hard gets the extra words first, and any other gets them last.
  looks_too_hard = uses > most
  if looks_too_hard {
    extra = book.tally_of(@extra)
    (words, uses) = (words - extra.words, uses - extra.uses)
    if uses > most { return none }
  }

  troublesome = book.tally_of(@troublesome)
  (words, uses) = (words + troublesome.words, uses + troublesome.uses)
  if not looks_too_hard and uses >= least {
    extra = book.tally_of(@extra)
    (words, uses) = (words - extra.words, uses - extra.uses)
  }

  if least <= uses <= most { Tally { words, uses } } else { none }
}

// Lists the unfamiliar words of a book's list, lowest number first.
pub simd fn Knowledge.entries_in_list(self, book: WordList) -> List<Entry> {
  claim result == @unfamiliar_in(book.entries)

  var entries = List<Entry>()
  for at, word in @troublesome {
    invariant entries == among(book.entries, @troublesome[..at])

    book.append_between(word, word, [], edit entries)
    proof next_word_appends_its_entry(book.entries, @troublesome, at)
  }

  proof @troublesome_come_first(book.entries)
  book.append_between(@level, u32.max_value(), @extra, edit entries)
  entries
}

pub inline fn Knowledge.unfamiliar_names(self, names: [Name]) -> List<Name> {
  claim result == names_among(names, @hard_names)

  if @hard_names.is_empty() { return [] }
  names.filter(name => {
    @hard_names.get(@hard_names.partition_point(key => key < name.key())) == name.key()
  })
}

pub inline fn tally_of_names(names: [Name]) -> Tally {
  claim result.words == names.size and result.uses == name_uses(names)

  Tally { words: u32(names.size), uses: u32(names.sum(name => name.uses)) }
}

pub inline fn plus_names(tally: Tally, names: [Name]) -> Tally {
  named = tally_of_names(names)
  Tally { words: tally.words + named.words, uses: tally.uses + named.uses }
}

fn rising(take words: List<u32>) -> List<u32> {
  claim is_rising(result)
  claim every word: u32 { result.has(word) == (old words).has(word) }

  numbers.sort_u32s(edit words)
  words.dedup()
  words
}

// The unfamiliar words are those beyond the level, less the extra ones, plus the troublesome ones.
pub proof fn Knowledge.corrects_the_level(self, book: [Entry]) {
  spec covered = book.filter(entry => entry.word < @level)
  spec extra = among(book, @extra)
  spec troublesome = among(book, @troublesome)
  claim @unfamiliar_in(book).size == book.size - covered.size - extra.size + troublesome.size
  claim total_uses(@unfamiliar_in(book))
    == total_uses(book) - total_uses(covered) - total_uses(extra) + total_uses(troublesome)
}

proof fn next_word_appends_its_entry(book: [Entry], words: [u32], at: Int) {
  require is_vocabulary(book), is_rising(words), 0 <= at < words.size
  claim among(book, words[..at + 1])
    == among(book, words[..at]) + between(book, words[at], words[at], [])

  (earlier, word, both) = (words[..at], words[at], words[..at + 1])
  word_list.filters_join(
    book,
    word,
    entry => earlier.has(entry.word),
    entry => entry.word == word,
    entry => both.has(entry.word),
  )
}

proof fn Knowledge.troublesome_come_first(self, book: [Entry]) {
  require is_vocabulary(book)
  claim @unfamiliar_in(book)
    == among(book, @troublesome) + between(book, @level, u32.max_value(), @extra)

  word_list.filters_join(
    book,
    @level,
    entry => @troublesome.has(entry.word),
    entry => @level <= entry.word and not @extra.has(entry.word),
    entry => not @knows(entry.word),
  )
}
