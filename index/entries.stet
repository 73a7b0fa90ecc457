// What a packed list stands for, in the plain terms that the claims use.

// A word's number, and how often the book uses it.
pub data Entry { word: u32, uses: u32 }

// Pairs each word with the uses at the same position.
pub spec fn zipped(words: [u32], uses: [u32]) -> List<Entry> {
  opaque

  require uses.size == words.size
  claim result.size == words.size
  claim every i in 0..words.size { result[i].word == words[i] and result[i].uses == uses[i] }

  range_list(0, words.size).map(i => Entry { word: words[i], uses: uses[i] })
}

// The words rise, and each is used.
pub spec fn is_vocabulary(entries: [Entry]) -> Bool {
  every i in 0..entries.size {
    entries[i].uses > 0 and every j in 0..i { entries[j].word < entries[i].word }
  }
}

pub spec fn total_uses(entries: [Entry]) -> Int { entries.sum(entry => entry.uses) }

pub spec fn is_rising<T: Exact + Ordered>(numbers: [T]) -> Bool {
  every i in 0..numbers.size {
    every j in 0..i { numbers[j] < numbers[i] }
  }
}

pub spec fn among(entries: [Entry], words: [u32]) -> List<Entry> {
  entries.filter(entry => words.has(entry.word))
}

pub spec fn between(entries: [Entry], first: Int, last: Int, left_out: [u32]) -> List<Entry> {
  entries.filter(entry => first <= entry.word <= last and not left_out.has(entry.word))
}

pub spec fn uses_of(entries: [Entry], word: Int) -> Int {
  entries.sum(entry => if entry.word == word { entry.uses } else { 0 })
}

pub proof fn unused(entries: [Entry], word: Int) {
  require every entry in entries { entry.word != word }
  claim uses_of(entries, word) == 0
}

pub proof fn used_once(entries: [Entry], at: Int) {
  require 0 <= at < entries.size
  require every i in 0..entries.size { i == at or entries[i].word != entries[at].word }
  claim uses_of(entries, entries[at].word) == entries[at].uses
}

// The uses of this word and all later ones.
pub spec fn uses_from(entries: [Entry], word: Int) -> Int {
  entries.sum(entry => if entry.word >= word { entry.uses } else { 0 })
}

// A word that's one of a book's own names, and how often the book uses it. A possessive is a name
// with 's added, and has the plain name as its head. Any other name is its own head.
pub data Name { word: u32, uses: u32, is_possessive: Bool }

// Names that have the same key are known by the same children.
inline fn key_of(word: u32, is_possessive: Bool) -> Int { 2 * Int(word) + Int(is_possessive) }

pub inline fn Name.key(self) -> Int { key_of(@word, @is_possessive) }

// The keys of these words as names of either kind, and of those others as possessives alone.
pub fn name_keys(words: [u32], possessives: [u32]) -> List<Int> {
  claim every name: Name {
    result.has(name.key())
      == (words.has(name.word) or (name.is_possessive and possessives.has(name.word)))
  }

  var keys = words.map(word => key_of(word, false))
  for word in words + possessives { keys.push(key_of(word, true)) }
  keys
}

pub spec fn name_uses(names: [Name]) -> Int { names.sum(name => name.uses) }

pub spec fn names_among(names: [Name], keys: [Int]) -> List<Name> {
  names.filter(name => keys.has(name.key()))
}

// The entries, and then the names as entries.
pub spec fn with_names(entries: [Entry], names: [Name]) -> List<Entry> {
  opaque

  claim result.size == entries.size + names.size
  claim total_uses(result) == total_uses(entries) + name_uses(names)

  entries + names.map(name => Entry { word: name.word, uses: name.uses })
}

pub spec fn is_in_order(entries: [Entry]) -> Bool {
  every i in 0..entries.size {
    every j in 0..i { entries[j].word <= entries[i].word }
  }
}
