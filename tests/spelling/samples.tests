// What the tests of spelling share: scraps to make texts from, and ways to try an entry.
import readable { Child, Library }
import unicode

// These are separated by bars.
pub const scraps =
  "a|n|The|eighteens|42|é|e\u{301}|Σ|Жук|किताब|\u{fb01}|'|'|'|'|\u{301}|\u{ad}|\u{200d}|"
    + "Ё|и|\u{306}|ספר|كتاب|\u{654}|-\n|\u{2010}\n|1,0|7:|.5|\u{200b}|“|—|-|.|\n| | | "

pub fn chars_where(is_wanted: fn(Char) -> Bool) -> List<Char> {
  List.filled_by(0x2_0000, code => u32(code)).filter_map(code => Char.of(code)).filter(is_wanted)
}

// The marks that help a beginner with Hebrew or Arabic.
pub fn is_pointing(c: Char) -> Bool {
  (c is '\u{591}'..='\u{5c7}' and unicode.category(c) is :nonspacing_mark)
    or c is '\u{64b}'..='\u{652}' | '\u{670}' | '\u{640}'
}

// Every sequence of up to this many of the characters in `parts`.
pub fn all_sequences(parts: Str, most: Size) -> List<Text> {
  var all: List<Text> = [""], longest: List<Text> = [""]
  for _ in 0..most {
    longest = longest.flat_map(start => parts.char_list().map(part => "{start}{part}"))
    all.extend(longest)
  }

  all
}

// The word that an entry stands for, or none if it's refused.
pub fn listed_as(entry: Text) -> Text? {
  child = Child.new(0, extra: [entry]) catch _ { return none }
  child.extra[0]
}

// A child's level and both of their lists have to take these two spellings for one word.
pub fn expect_same_word(listed: Text, printed: Str) {
  var library = Library.new([listed, printed])
  book = library.add_book("A book", printed)
  expect library.count_unfamiliar(book, Child.new(1))?.uses == 0
  expect library.count_unfamiliar(book, Child.new(0, extra: [listed]))?.uses == 0
  expect library.count_unfamiliar(book, Child.new(2, troublesome: [listed]))?.uses == 1
}
