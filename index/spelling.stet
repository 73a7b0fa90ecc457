// Finds the words in a text. Books, the teaching order and a child's lists all come through here,
// so they agree on when two spellings are the same word.
//
// It draws on characters.stet, breaks.stet and numerals.stet for where a word ends, and on
// standard.stet for how it's spelled.
import ./breaks { BreakFinder }
import ./characters { kind_of }
import ./numerals { is_inside_number }
import ./standard

// Text that should have been a single word, and is several or none.
pub data NotOneWord { text: Text }

NotOneWord is Shown {
  fn text(self) -> Text { "\"{@text}\" isn't exactly one word" }
}

// Calls visit with each word of the text, in its standard spelling: lower case, with composed
// accents and a straight apostrophe, and without the marks that help a beginner.
//
// A word is a run of letters and digits that has a letter, and may have apostrophes or a number's
// punctuation inside it. It carries on across a break at the end of a line or a page.
pub fn each_word(text: Str, visit: fn(Str)) {
  var word = Draft {}, finder = BreakFinder.new(), rest = text
  while rest.next_char() is some(c) {
    at = text.size - rest.size - c.utf8_size()
    match kind_of(c) {
      :letter => word.add_letter(c)
      :digit => word.add(c)
      :accent => if not word.text.is_empty() { word.add(c) }
      :apostrophe if word.can_take_apostrophe() => word.add('\'')
      :separator | :invisible if finder.end_of_break(text, c, at) is some(end) => {
        rest = rest.last_bytes(text.size - end)
      }
      :separator if is_inside_number(text, at) => word.add(c)
      :apostrophe | :separator => word.finish(visit)
      :invisible => {}
    }
  }

  word.finish(visit)
}

// Returns the standard spelling of an entry in a list of words. An entry such as "ice cream" is
// refused, since it could never match a word of a book and would be silently ignored.
pub fn one_word(text: Str) -> Text fails NotOneWord {
  var found = "", count = 0
  each_word(text, word => {
    found = word
    count += 1
  })

  if count != 1 { fail NotOneWord { text } }
  found
}

pub spec fn are_words(entries: [Text]) -> Bool {
  every entry in entries { one_word(entry) succeeds }
}

// The part of a word that's been read so far. Its ligatures are spelled out and its ASCII is put in
// lower case as they come, so most words need no more work once they're whole.
type Draft { text: Text = "", has_letter: Bool = false }

inline fn Draft.add(edit self, c: Char) { @text.push_char(c.lower_ascii()) }

inline fn Draft.add_letter(edit self, c: Char) {
  if standard.is_ligature(c) { @text.add(standard.spelled_out(c)) } else { @add(c) }
  @has_letter = true
}

// A word can't begin with an apostrophe, or have two in a row.
inline fn Draft.can_take_apostrophe(self) -> Bool {
  not @text.is_empty() and not @text.ends_with("'")
}

// Passes the word on without any apostrophe at its end, unless it has no letter. Then starts the
// next.
inline fn Draft.finish(edit self, visit: fn(Str)) {
  if @has_letter {
    word = @text.trim_suffix("'")
    if word.is_ascii() { visit(word) } else { visit(standard.normalized(word)) }
  }

  @text.clear()
  @has_letter = false
}
