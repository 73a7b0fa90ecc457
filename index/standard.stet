// Gives a word its standard spelling, so that all the ways of typing it come to one.
import unicode
import ./characters { is_combining, is_pointing }

const dot_above = '\u{307}'
const acute = '\u{301}'

// Takes a word apart into letters and accents, folds the letters' case, keeps the accents that
// count, and puts it together again. Its ligatures have to be spelled out already, and it mustn't
// have invisible characters.
pub fn normalized(word: Str) -> Text {
  var folded = "", letter = Letter.new(' ')
  folded.reserve(word.size)
  for c in unicode.nfd(word).chars {
    if not is_combining(c) {
      letter = Letter.new(c)
      folded.push_char(letter.for_lowering())
    } else if not letter.ignores(c) {
      letter.add(c)
      folded.push_char(c)
    }
  }

  unicode.nfc(unicode.lower(folded))
}

// These two add 's to a standard spelling, and take it off. That can change the rest of the word,
// since a Greek sigma has its own form at the end.
pub fn possessive_of(word: Str) -> Text { respelled("{word}'s") }

pub fn owner_of(possessive: Str) -> Text {
  respelled(possessive.strip_suffix("'s") else panic("a possessive ends in 's"))
}

fn respelled(take word: Text) -> Text {
  if word.is_ascii() { word } else { normalized(word) }
}

// A letter with its case folded, and what its accents so far have made of it, which tells й from и.
type Letter { plain: Char, accented: Char }

// `unicode.lower` wouldn't be enough, since it keeps a letter's variants apart, such as σ and ς.
inline fn Letter.new(c: Char) -> Letter {
  plain = unicode.fold_char(c)
  Letter { plain, accented: plain }
}

// A capital sigma is lowered to the form that suits its place.
inline fn Letter.for_lowering(self) -> Char {
  if @plain == 'σ' { 'Σ' } else { @plain }
}

inline fn Letter.add(edit self, accent: Char) {
  @accented = unicode.compose_chars(@accented, accent) else @accented
}

// A stress mark doesn't count, and nor does the dot of a Turkish İ, since an i has its own.
inline fn Letter.ignores(self, accent: Char) -> Bool {
  (accent == acute and is_cyrillic_vowel(@accented)) or (accent == dot_above and @plain == 'i')
}

// An acute accent on one of these only shows the stress.
inline fn is_cyrillic_vowel(c: Char) -> Bool {
  c is 'а' | 'е' | 'ё' | 'и' | 'о' | 'у' | 'ы' | 'э' | 'ю' | 'я' | 'є' | 'і' | 'ї'
}

// These turn up in text that was taken from print.
pub inline fn is_ligature(c: Char) -> Bool {
  match c {
    // ij, dž, lj, nj and dz
    '\u{132}'..='\u{133}' | '\u{1c4}'..='\u{1cc}' | '\u{1f1}'..='\u{1f3}' => true

    // Unicode's presentation forms: fi and the like, and the joined shapes of Arabic letters
    '\u{fb00}'..='\u{fdff}' | '\u{fe70}'..='\u{feff}' => true
    else => false
  }
}

// Returns a ligature's letters, with ASCII in lower case, and without any Hebrew or Arabic marks
// that it brings. A few Arabic ligatures stand for a phrase. Those stay as they are, since a word
// with a space in it wouldn't read back as itself.
pub fn spelled_out(ligature: Char) -> Text {
  parts = unicode.nfkc("{ligature}")
  if parts.is_ascii() { return parts.lower_ascii() }
  if parts.has(' ') { return "{ligature}" }

  var letters = ""
  for c in parts.chars {
    if not is_pointing(c) { letters.push_char(c.lower_ascii()) }
  }

  letters
}
