// Finds the words in a text. Books, the teaching order and a child's lists all come through here,
// so they agree on when two spellings are the same word.
import unicode

const zero_width_space = '\u{200b}'
const dot_above = '\u{307}'

type Kind = letter | digit | accent | apostrophe | invisible | separator

// Text that should have been a single word, and is several or none.
pub data NotOneWord { text: Text }

NotOneWord is Shown {
  fn text(self) -> Text { "\"{@text}\" isn't exactly one word" }
}

// Calls visit with each word of the text, in its standard spelling: lower case, with composed
// accents and a straight apostrophe.
//
// A word is a run of letters and digits that has a letter, and may have apostrophes inside it.
pub fn each_word(text: Str, visit: fn(Str)) {
  var word = "", has_letter = false, is_after_apostrophe = false
  for c in text.chars {
    kind = kind_of(c)
    if kind is :invisible or (kind is :accent and word.is_empty()) { continue }
    if kind is :letter | :digit | :accent {
      if is_after_apostrophe { word.push('\'') }
      push_lower(edit word, c)
      has_letter = has_letter or kind is :letter
      is_after_apostrophe = false
    } else if kind is :apostrophe and not word.is_empty() and not is_after_apostrophe {
      is_after_apostrophe = true
    } else {
      if has_letter { finish(word, visit) }
      word.clear()
      (has_letter, is_after_apostrophe) = (false, false)
    }
  }

  if has_letter { finish(word, visit) }
}

// Returns the standard spelling of an entry in a list of words. An entry such as "ice cream" is
// refused, since it could never match a word of a book and would be silently ignored.
pub fn one_word(text: Str) -> Text fails NotOneWord {
  var found = "", count = 0
  each_word(text, word => {
    found = word
    count += 1
  })

  if count != 1 { fail NotOneWord { text } }
  found
}

pub spec fn are_words(entries: [Text]) -> Bool {
  every entry in entries { one_word(entry) succeeds }
}

inline fn kind_of(c: Char) -> Kind {
  match c {
    'a'..='z' | 'A'..='Z' => :letter
    '0'..='9' => :digit
    '\'' | '’' | 'ʼ' | '‘' | '´' | '`' => :apostrophe
    else => if Int(c) < 128 { :separator } else { kind_beyond_ascii(c) }
  }
}

fn kind_beyond_ascii(c: Char) -> Kind {
  if c == zero_width_space { return :separator }
  if unicode.is_default_ignorable(c) { return :invisible }
  if unicode.is_letter(c) { return :letter }
  match unicode.category(c) {
    :decimal_number => :digit
    :nonspacing_mark | :spacing_mark => :accent
    else => :separator
  }
}

// Letters beyond ASCII keep their case until the word is whole.
inline fn push_lower(edit word: Text, c: Char) {
  if is_ligature(c) {
    word.add(spelled_out(c).lower_ascii())
  } else {
    word.push_char(c.lower_ascii())
  }
}

// These turn up in text that was taken from print.
inline fn is_ligature(c: Char) -> Bool {
  match c {
    // ij, dž, lj, nj and dz
    '\u{132}'..='\u{133}' | '\u{1c4}'..='\u{1cc}' | '\u{1f1}'..='\u{1f3}' => true

    // Unicode's presentation forms: fi and the like, and the joined shapes of Arabic letters
    '\u{fb00}'..='\u{fdff}' | '\u{fe70}'..='\u{feff}' => true
    else => false
  }
}

// A few Arabic ligatures stand for a phrase, or for a vowel on a space. Those stay as they are,
// since a word with a space in it wouldn't read back as itself.
fn spelled_out(ligature: Char) -> Text {
  letters = unicode.nfkc("{ligature}")
  if letters.has(' ') { "{ligature}" } else { letters }
}

inline fn finish(word: Str, visit: fn(Str)) {
  if word.is_ascii() { visit(word) } else { visit(in_lower_case(word)) }
}

// `unicode.lower` isn't enough, since it keeps a letter's variants apart, such as σ and ς, and adds
// a second dot to the i of a Turkish İ.
fn in_lower_case(word: Str) -> Text {
  var folded = "", letter = ' '
  for c in unicode.nfd(word).chars {
    if kind_of(c) is not :accent {
      letter = unicode.fold_char(c)

      // A capital sigma is lowered to the form that suits its place.
      folded.push_char(if letter == 'σ' { 'Σ' } else { letter })
    } else if not (letter == 'i' and c == dot_above) {
      folded.push_char(c)
    }
  }

  unicode.nfc(unicode.lower(folded))
}
