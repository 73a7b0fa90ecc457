// Finds the words in a text. Books, the teaching order and a child's lists all come through here,
// so they agree on when two spellings are the same word.
import ./breaks { is_hyphen, read_break }
import ./characters { kind_of }
import ./numerals { is_inside_number }
import ./standard

// Text that should have been a single word, and is several or none.
pub data NotOneWord { text: Text }

NotOneWord is Shown {
  fn text(self) -> Text { "\"{@text}\" isn't exactly one word" }
}

// Calls visit with each word of the text, in its standard spelling: lower case, with composed
// accents and a straight apostrophe, and without the marks that help a beginner.
//
// A word is a run of letters and digits that has a letter, and may have apostrophes or a number's
// punctuation inside it. It carries on across a break at the end of a line or a page.
pub fn each_word(text: Str, visit: fn(Str)) {
  var word = "", has_letter = false, is_after_apostrophe = false
  var rest = text, read_to: Size = 0, is_break = false
  while rest.next_char() is some(c) {
    var kind = kind_of(c)
    if kind is :separator | :invisible {
      at = text.size - rest.size - c.utf8_size()
      if at >= read_to and is_hyphen(c) { (read_to, is_break) = read_break(text, at) }
      if at < read_to and is_break { continue }
      if is_inside_number(text, at) { kind = :digit }
    }

    if kind is :invisible or (kind is :accent and word.is_empty()) { continue }
    if kind is :letter | :digit | :accent {
      if is_after_apostrophe { word.push('\'') }
      word.push_char(c.lower_ascii())
      has_letter = has_letter or kind is :letter
      is_after_apostrophe = false
    } else if kind is :apostrophe and not word.is_empty() and not is_after_apostrophe {
      is_after_apostrophe = true
    } else {
      if has_letter { finish(word, visit) }
      word.clear()
      (has_letter, is_after_apostrophe) = (false, false)
    }
  }

  if has_letter { finish(word, visit) }
}

// Returns the standard spelling of an entry in a list of words. An entry such as "ice cream" is
// refused, since it could never match a word of a book and would be silently ignored.
pub fn one_word(text: Str) -> Text fails NotOneWord {
  var found = "", count = 0
  each_word(text, word => {
    found = word
    count += 1
  })

  if count != 1 { fail NotOneWord { text } }
  found
}

pub spec fn are_words(entries: [Text]) -> Bool {
  every entry in entries { one_word(entry) succeeds }
}

inline fn finish(word: Str, visit: fn(Str)) {
  if word.is_ascii() { visit(word) } else { visit(standard.spelling_of(word)) }
}
