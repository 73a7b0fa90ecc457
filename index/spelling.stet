// Finds the words in a text. Books, the teaching order and a child's lists all come through here,
// so they agree on when two spellings are the same word.
import unicode
import ./breaks { is_hyphen, read_break }
import ./characters { is_pointing, kind_of }
import ./numerals { is_inside_number }

const dot_above = '\u{307}'
const acute = '\u{301}'

// Text that should have been a single word, and is several or none.
pub data NotOneWord { text: Text }

NotOneWord is Shown {
  fn text(self) -> Text { "\"{@text}\" isn't exactly one word" }
}

// Calls visit with each word of the text, in its standard spelling: lower case, with composed
// accents and a straight apostrophe, and without the marks that help a beginner.
//
// A word is a run of letters and digits that has a letter, and may have apostrophes or a number's
// punctuation inside it. It carries on across a break at the end of a line or a page.
pub fn each_word(text: Str, visit: fn(Str)) {
  var word = "", has_letter = false, is_after_apostrophe = false
  var rest = text, read_to: Size = 0, is_break = false
  while rest.next_char() is some(c) {
    var kind = kind_of(c)
    if kind is :separator | :invisible {
      at = text.size - rest.size - c.utf8_size()
      if at >= read_to and is_hyphen(c) { (read_to, is_break) = read_break(text, at) }
      if at < read_to and is_break { continue }
      if is_inside_number(text, at) { kind = :digit }
    }

    if kind is :invisible or (kind is :accent and word.is_empty()) { continue }
    if kind is :letter | :digit | :accent {
      if is_after_apostrophe { word.push('\'') }
      push_lower(edit word, c)
      has_letter = has_letter or kind is :letter
      is_after_apostrophe = false
    } else if kind is :apostrophe and not word.is_empty() and not is_after_apostrophe {
      is_after_apostrophe = true
    } else {
      if has_letter { finish(word, visit) }
      word.clear()
      (has_letter, is_after_apostrophe) = (false, false)
    }
  }

  if has_letter { finish(word, visit) }
}

// Returns the standard spelling of an entry in a list of words. An entry such as "ice cream" is
// refused, since it could never match a word of a book and would be silently ignored.
pub fn one_word(text: Str) -> Text fails NotOneWord {
  var found = "", count = 0
  each_word(text, word => {
    found = word
    count += 1
  })

  if count != 1 { fail NotOneWord { text } }
  found
}

pub spec fn are_words(entries: [Text]) -> Bool {
  every entry in entries { one_word(entry) succeeds }
}

// These two add 's to a standard spelling, and take it off. That can change the rest of the word,
// since a Greek sigma has its own form at the end.
pub fn possessive_of(word: Str) -> Text { respelled("{word}'s") }

pub fn owner_of(possessive: Str) -> Text {
  respelled(possessive.strip_suffix("'s") else panic("a possessive ends in 's"))
}

fn respelled(take word: Text) -> Text {
  if word.is_ascii() { word } else { in_lower_case(word) }
}

// An acute accent on one of these only shows the stress.
inline fn is_cyrillic_vowel(c: Char) -> Bool {
  c is 'а' | 'е' | 'ё' | 'и' | 'о' | 'у' | 'ы' | 'э' | 'ю' | 'я' | 'є' | 'і' | 'ї'
}

// Letters beyond ASCII keep their case until the word is whole.
inline fn push_lower(edit word: Text, c: Char) {
  if is_ligature(c) {
    word.add(spelled_out(c).lower_ascii())
  } else {
    word.push_char(c.lower_ascii())
  }
}

// These turn up in text that was taken from print.
inline fn is_ligature(c: Char) -> Bool {
  match c {
    // ij, dž, lj, nj and dz
    '\u{132}'..='\u{133}' | '\u{1c4}'..='\u{1cc}' | '\u{1f1}'..='\u{1f3}' => true

    // Unicode's presentation forms: fi and the like, and the joined shapes of Arabic letters
    '\u{fb00}'..='\u{fdff}' | '\u{fe70}'..='\u{feff}' => true
    else => false
  }
}

// A few Arabic ligatures stand for a phrase. Those stay as they are, since a word with a space in
// it wouldn't read back as itself.
fn spelled_out(ligature: Char) -> Text {
  letters = unicode.nfkc("{ligature}")
  if letters.has(' ') { "{ligature}" } else { letters }
}

inline fn finish(word: Str, visit: fn(Str)) {
  if word.is_ascii() { visit(word) } else { visit(in_lower_case(word)) }
}

// `unicode.lower` isn't enough, since it keeps a letter's variants apart, such as σ and ς, and adds
// a second dot to the i of a Turkish İ.
fn in_lower_case(word: Str) -> Text {
  // `accented` is the letter that its accents so far have made, which tells й from и.
  var folded = "", letter = ' ', accented = ' '
  for c in unicode.nfd(word).chars {
    // A ligature can bring pointing with it.
    if is_pointing(c) or (c == acute and is_cyrillic_vowel(accented)) { continue }
    if kind_of(c) is not :accent {
      letter = unicode.fold_char(c)
      accented = letter

      // A capital sigma is lowered to the form that suits its place.
      folded.push_char(if letter == 'σ' { 'Σ' } else { letter })
    } else if not (letter == 'i' and c == dot_above) {
      folded.push_char(c)
      accented = unicode.compose_chars(accented, c) else accented
    }
  }

  unicode.nfc(unicode.lower(folded))
}
