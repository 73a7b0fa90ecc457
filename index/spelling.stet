// Finds the words in a text. Books, the teaching order and a child's lists all come through here,
// so they agree on when two spellings are the same word.
import unicode

const zero_width_space = '\u{200b}'
const form_feed = '\u{c}'
const paragraph_separator = '\u{2029}'
const dot_above = '\u{307}'
const acute = '\u{301}'

// Hebrew's and Arabic's marks count as invisible, since they're ignored wherever they are.
type Kind = letter | digit | accent | apostrophe | invisible | separator

// Text that should have been a single word, and is several or none.
pub data NotOneWord { text: Text }

NotOneWord is Shown {
  fn text(self) -> Text { "\"{@text}\" isn't exactly one word" }
}

// Calls visit with each word of the text, in its standard spelling: lower case, with composed
// accents and a straight apostrophe, and without the marks that help a beginner.
//
// A word is a run of letters and digits that has a letter, and may have apostrophes or a number's
// punctuation inside it. It carries on across a break at the end of a line or a page.
pub fn each_word(text: Str, visit: fn(Str)) {
  var word = "", has_letter = false, is_after_apostrophe = false
  var rest = text, read_to: Size = 0, is_break = false
  while rest.next_char() is some(c) {
    var kind = kind_of(c)
    if kind is :separator | :invisible {
      at = text.size - rest.size - c.utf8_size()
      if at >= read_to and is_hyphen(c) { (read_to, is_break) = read_break(text, at) }
      if at < read_to and is_break { continue }
      if is_inside_number(text, at) { kind = :digit }
    }

    if kind is :invisible or (kind is :accent and word.is_empty()) { continue }
    if kind is :letter | :digit | :accent {
      if is_after_apostrophe { word.push('\'') }
      push_lower(edit word, c)
      has_letter = has_letter or kind is :letter
      is_after_apostrophe = false
    } else if kind is :apostrophe and not word.is_empty() and not is_after_apostrophe {
      is_after_apostrophe = true
    } else {
      if has_letter { finish(word, visit) }
      word.clear()
      (has_letter, is_after_apostrophe) = (false, false)
    }
  }

  if has_letter { finish(word, visit) }
}

// Returns the standard spelling of an entry in a list of words. An entry such as "ice cream" is
// refused, since it could never match a word of a book and would be silently ignored.
pub fn one_word(text: Str) -> Text fails NotOneWord {
  var found = "", count = 0
  each_word(text, word => {
    found = word
    count += 1
  })

  if count != 1 { fail NotOneWord { text } }
  found
}

pub spec fn are_words(entries: [Text]) -> Bool {
  every entry in entries { one_word(entry) succeeds }
}

// These two add 's to a standard spelling, and take it off. That can change the rest of the word,
// since a Greek sigma has its own form at the end.
pub fn possessive_of(word: Str) -> Text { respelled("{word}'s") }

pub fn owner_of(possessive: Str) -> Text {
  respelled(possessive.strip_suffix("'s") else panic("a possessive ends in 's"))
}

fn respelled(take word: Text) -> Text {
  if word.is_ascii() { word } else { in_lower_case(word) }
}

// A break is a hyphen and a gap between two letters. The gap has one line ending, or else a form
// feed and any number of them. Invisible characters are ignored, including a soft hyphen that isn't
// the break's own.
//
// Reads on from a hyphen for as long as the text could be a break. Returns where it stopped, and
// whether it was one. No other break starts before there, so no text needs reading twice.
pub inline fn read_break(text: [u8], hyphen: Size) -> (Size, Bool) {
  var at = skip(text, hyphen, c => is_invisible(c))
  if is_hyphen(char_at(text, at)) {
    at = skip(text, at + char_at(text, at).utf8_size(), c => is_invisible(c))
  }

  if not is_gap(char_at(text, at)) or not ends_in_letter(text[..hyphen]) { return (at, false) }

  var line_endings = 0, has_form_feed = false, previous = ' '
  while is_gap(char_at(text, at)) {
    c = char_at(text, at)
    if is_line_ending(c) and not (previous == '\r' and c == '\n') { line_endings += 1 }
    has_form_feed = has_form_feed or c == form_feed
    previous = c
    at = skip(text, at + c.utf8_size(), next => is_invisible(next))
  }

  (at, (line_endings == 1 or has_form_feed) and kind_of(char_at(text, at)) is :letter)
}

// If the ASCII character at `at` is part of a break, returns where that ends.
pub fn end_of_break_around(text: [u8], at: Size) -> Size? {
  var start = at + 1, hyphen: Size? = none
  loop {
    c = last_char(text[..start])
    if not (is_gap(c) or is_hyphen(c) or is_invisible(c)) { break }
    start -= c.utf8_size()
    if is_hyphen(c) { hyphen = start }
  }

  (end, is_break) = read_break(text, try hyphen)
  if is_break { end } else { none }
}

// Whether the byte at `at` is a comma, a full stop or a colon between two digits from 0 to 9, as in
// "1,000th". Invisible characters are ignored.
pub inline fn is_inside_number(text: [u8], at: Size) -> Bool {
  if text[at] is not ',' | '.' | ':' { return false }
  var start = at
  while is_invisible(last_char(text[..start])) { start -= last_char(text[..start]).utf8_size() }
  last_char(text[..start]) is '0'..='9'
    and char_at(text, skip(text, at + 1, c => is_invisible(c))) is '0'..='9'
}

// The letter may have accents.
inline fn ends_in_letter(text: [u8]) -> Bool {
  var end = text.size
  loop {
    c = last_char(text[..end])
    kind = kind_of(c)
    if kind is not :accent | :invisible { return kind is :letter }
    end -= c.utf8_size()
  }
}

inline fn skip(text: [u8], from: Size, is_skipped: fn(Char) -> Bool) -> Size {
  var at = from
  loop {
    c = char_at(text, at)
    if not is_skipped(c) { return at }
    at += c.utf8_size()
  }
}

// These two return a NUL beyond the text's ends, which is no part of a word or a break.
inline fn char_at(text: [u8], at: Size) -> Char {
  if at == text.size { return '\u{0}' }
  if text[at] < 128 { return Char(text[at]) }
  (text.decode_char(at) else panic("a text has whole characters")).0
}

inline fn last_char(text: [u8]) -> Char {
  if text.is_empty() { return '\u{0}' }
  var start = text.size - 1
  while text[start] & 0xc0 == 0x80 { start -= 1 }
  char_at(text, start)
}

inline fn is_hyphen(c: Char) -> Bool { c is '-' | '\u{2010}' | '\u{ad}' }

// A space of any kind, a tab, a line ending or a form feed.
inline fn is_gap(c: Char) -> Bool { c.is_space() and c != paragraph_separator }

inline fn is_line_ending(c: Char) -> Bool { c is '\n' | '\r' | '\u{b}' | '\u{85}' | '\u{2028}' }

inline fn is_invisible(c: Char) -> Bool { Int(c) >= 128 and kind_of(c) is :invisible }

inline fn kind_of(c: Char) -> Kind {
  match c {
    'a'..='z' | 'A'..='Z' => :letter
    '0'..='9' => :digit
    '\'' | '’' | 'ʼ' | '‘' | '´' | '`' => :apostrophe
    '\u{1ffd}' | '\u{1fef}' => :apostrophe  // Unicode makes these the same as ´ and `.
    else => if Int(c) < 128 { :separator } else { kind_beyond_ascii(c) }
  }
}

fn kind_beyond_ascii(c: Char) -> Kind {
  if c == zero_width_space { return :separator }
  if is_pointing(c) or unicode.is_default_ignorable(c) { return :invisible }
  if unicode.is_letter(c) { return :letter }
  match unicode.category(c) {
    :decimal_number => :digit
    :nonspacing_mark | :spacing_mark => :accent
    else => :separator
  }
}

// The marks that help a beginner to read Hebrew or Arabic, and the stroke that stretches a word.
inline fn is_pointing(c: Char) -> Bool {
  match c {
    // Hebrew has four punctuation marks among them.
    '\u{591}'..='\u{5c7}' => c is not '\u{5be}' | '\u{5c0}' | '\u{5c3}' | '\u{5c6}'
    '\u{64b}'..='\u{652}' | '\u{670}' | '\u{640}' => true

    // Arabic's marks as printers have them, on a space or a stroke
    '\u{fc5e}'..='\u{fc63}' | '\u{fcf2}'..='\u{fcf4}' => true
    '\u{fe70}'..='\u{fe72}' | '\u{fe74}' | '\u{fe76}'..='\u{fe7f}' => true
    else => false
  }
}

// An acute accent on one of these only shows the stress.
inline fn is_cyrillic_vowel(c: Char) -> Bool {
  c is 'а' | 'е' | 'ё' | 'и' | 'о' | 'у' | 'ы' | 'э' | 'ю' | 'я' | 'є' | 'і' | 'ї'
}

// Letters beyond ASCII keep their case until the word is whole.
inline fn push_lower(edit word: Text, c: Char) {
  if is_ligature(c) {
    word.add(spelled_out(c).lower_ascii())
  } else {
    word.push_char(c.lower_ascii())
  }
}

// These turn up in text that was taken from print.
inline fn is_ligature(c: Char) -> Bool {
  match c {
    // ij, dž, lj, nj and dz
    '\u{132}'..='\u{133}' | '\u{1c4}'..='\u{1cc}' | '\u{1f1}'..='\u{1f3}' => true

    // Unicode's presentation forms: fi and the like, and the joined shapes of Arabic letters
    '\u{fb00}'..='\u{fdff}' | '\u{fe70}'..='\u{feff}' => true
    else => false
  }
}

// A few Arabic ligatures stand for a phrase. Those stay as they are, since a word with a space in
// it wouldn't read back as itself.
fn spelled_out(ligature: Char) -> Text {
  letters = unicode.nfkc("{ligature}")
  if letters.has(' ') { "{ligature}" } else { letters }
}

inline fn finish(word: Str, visit: fn(Str)) {
  if word.is_ascii() { visit(word) } else { visit(in_lower_case(word)) }
}

// `unicode.lower` isn't enough, since it keeps a letter's variants apart, such as σ and ς, and adds
// a second dot to the i of a Turkish İ.
fn in_lower_case(word: Str) -> Text {
  // `accented` is the letter that its accents so far have made, which tells й from и.
  var folded = "", letter = ' ', accented = ' '
  for c in unicode.nfd(word).chars {
    // A ligature can bring pointing with it.
    if is_pointing(c) or (c == acute and is_cyrillic_vowel(accented)) { continue }
    if kind_of(c) is not :accent {
      letter = unicode.fold_char(c)
      accented = letter

      // A capital sigma is lowered to the form that suits its place.
      folded.push_char(if letter == 'σ' { 'Σ' } else { letter })
    } else if not (letter == 'i' and c == dot_above) {
      folded.push_char(c)
      accented = unicode.compose_chars(accented, c) else accented
    }
  }

  unicode.nfc(unicode.lower(folded))
}
