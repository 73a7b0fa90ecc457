// Gives each word a number. The taught words come first, numbered from 0 by their places in the
// teaching order. Other words follow in the order that books bring them, beyond every level.
import ./spelling { NotOneWord }

pub type Vocabulary { numbers: Map<Text, u32>, spellings: List<Text>, pub readonly taught: u32 }

// A word that's listed twice keeps its first place. Its second stays empty, so that a level still
// counts the entries of the caller's own list.
pub fn Vocabulary.new(teaching_order: [Text]) -> Vocabulary fails NotOneWord {
  spellings = teaching_order.map(entry => spelling.one_word(entry))
  var numbers = Map<Text, u32>()
  for place, word in spellings {
    if not numbers.has(word) { numbers[word] = u32(place) }
  }

  Vocabulary { numbers, taught: u32(spellings.size), spellings }
}

// The word has to be in its standard spelling, here and in `find_or_add`.
pub fn Vocabulary.find(self, word: Str) -> u32? { try @numbers.get(word) }

pub fn Vocabulary.find_or_add(edit self, word: Str) -> u32 {
  if @find(word) is some(number) { return number }
  number = u32(@spellings.size)
  @numbers[word] = number
  @spellings.push(word)
  number
}

pub fn Vocabulary.word(self, number: u32) -> Str { @spellings[number] }
