// Sorts characters by the part that they can play in a word, and reads them from a text's bytes.
import unicode

const zero_width_space = '\u{200b}'

// Hebrew's and Arabic's marks count as invisible, since they're ignored wherever they are.
pub type Kind = letter | digit | accent | apostrophe | invisible | separator

pub inline fn kind_of(c: Char) -> Kind {
  match c {
    'a'..='z' | 'A'..='Z' => :letter
    '0'..='9' => :digit
    '\'' | '’' | 'ʼ' | '‘' | '´' | '`' => :apostrophe
    '\u{1ffd}' | '\u{1fef}' => :apostrophe  // Unicode makes these the same as ´ and `.
    else => if Int(c) < 128 { :separator } else { kind_beyond_ascii(c) }
  }
}

pub inline fn is_invisible(c: Char) -> Bool { Int(c) >= 128 and kind_of(c) is :invisible }

fn kind_beyond_ascii(c: Char) -> Kind {
  if c == zero_width_space { return :separator }
  if is_pointing(c) or unicode.is_default_ignorable(c) { return :invisible }
  if unicode.is_letter(c) { return :letter }
  if is_combining(c) { return :accent }
  if unicode.category(c) is :decimal_number { :digit } else { :separator }
}

// A character that goes on the letter before it is an accent, unless it's invisible.
pub inline fn is_combining(c: Char) -> Bool {
  unicode.category(c) is :nonspacing_mark | :spacing_mark
}

// The marks that help a beginner to read Hebrew or Arabic, and the stroke that stretches a word.
pub inline fn is_pointing(c: Char) -> Bool {
  match c {
    // Hebrew has four punctuation marks among them.
    '\u{591}'..='\u{5c7}' => c is not '\u{5be}' | '\u{5c0}' | '\u{5c3}' | '\u{5c6}'
    '\u{64b}'..='\u{652}' | '\u{670}' | '\u{640}' => true

    // Arabic's marks as printers have them, on a space or a stroke
    '\u{fc5e}'..='\u{fc63}' | '\u{fcf2}'..='\u{fcf4}' => true
    '\u{fe70}'..='\u{fe72}' | '\u{fe74}' | '\u{fe76}'..='\u{fe7f}' => true
    else => false
  }
}

// These two return a NUL beyond the text's ends, which is no part of a word or a break.
pub inline fn char_at(text: [u8], at: Size) -> Char {
  if at == text.size { return '\u{0}' }
  if text[at] < 128 { return Char(text[at]) }
  (text.decode_char(at) else panic("a text has whole characters")).0
}

pub inline fn last_char(text: [u8]) -> Char {
  if text.is_empty() { return '\u{0}' }
  var start = text.size - 1
  while text[start] & 0xc0 == 0x80 { start -= 1 }
  char_at(text, start)
}

// Returns the first place from `from` on that has no invisible character.
pub inline fn skip_invisible(text: [u8], from: Size) -> Size {
  var at = from
  loop {
    c = char_at(text, at)
    if not is_invisible(c) { return at }
    at += c.utf8_size()
  }
}
