// Makes up a language, and books that are written in it the way English prose is.
import random { Rng }
import readable { Family }

pub const language_size = 200_000
const name_count = 30_000

// Each letter is here about as often as English uses it.
const letters = "eeeeeeeeeeeetttttttttaaaaaaaaooooooooiiiiiiinnnnnnnsssssshhhhhhrrrrrrddddllllcccuuummwwffggyyppbvkjxqz"

// The words are in order of frequency, the commonest first.
pub data Language { words: List<Text>, names: List<Text> }

pub fn Language.new(edit rng: Rng) -> Language {
  var all = Set<Text>()
  while all.size < language_size + name_count { all.add(any_word(edit rng, all.size)) }
  var words = all.keys()
  names = words.split_off(language_size)
  Language { words, names }
}

// Common words are short. Some words have an apostrophe, and a few rarer ones have an accent.
fn any_word(edit rng: Rng, rank: Size) -> Text {
  usual = if rank < language_size { min(1.3 + 0.7 * F64(rank + 2).ln(), 8.6) } else { 6.0 }
  length = (usual * (0.27 * rng.normal()).exp()).round().to_int_clamped(1, 22)
  accent_at = if rank > 1000 and rng.below(100) == 0 { rng.below(length) } else { length }
  var word = ""
  for at in 0..length {
    word.push_char(if at == accent_at { 'é' } else { Char(letters[rng.below(letters.size)]) })
  }

  if 30 < rank < language_size and rng.below(40) == 0 { word.add("'s") }
  word
}

// Each head is the commonest word that's still free, and its three forms are rarer ones.
pub fn Language.families(self, edit rng: Rng, count: Size) -> List<Family> {
  var free = List.filled_by(language_size, rank => rank)
  List.filled_by(count, done => {
    head = @words[free.remove(0)]
    Family { head, forms: List.filled_by(3, _ => @words[free.remove(rng.below(100 + 4 * done))]) }
  })
}

// Replaces the text with a book of 200 to 50,000 running words, and returns its length and the
// names of its characters. There are `cast_size` of those, or else a few.
//
// A word's frequency falls with its rank, and falls with the square of it past the book's `reach`.
// That's a few dozen words in an easy picture book, and thousands in a hard novel. With
// `is_uniform`, every book draws on the whole language alike, and so is very hard.
pub fn Language.write_book(
  self,
  edit rng: Rng,
  is_uniform: Bool,
  edit text: Text,
  cast_size: Size? = none,
) -> (Size, List<Text>) {
  bulk = rng.float()
  length = (200.0 * 250.0.pow(bulk)).to_int_clamped(200, 50_000)
  reach = if is_uniform { 1.0e7 } else { 5.0 * 2000.0.pow(0.5 * bulk + 0.5 * rng.float()) }
  lowest = (2.0 / reach).ln()
  highest = ((F64(language_size) + 2.0) / (F64(language_size) + reach)).ln()
  cast = List.filled_by(cast_size else rng.between(2, 6), _ => rng.below(1 + rng.below(name_count)))
  name_gap = rng.between(50, 400)

  text.clear()
  var starts_sentence = true, is_quoting = false, line_start = 0
  for _ in 0..length {
    if starts_sentence and not is_quoting and rng.below(4) == 0 {
      text.add("“")
      is_quoting = true
    }

    if rng.below(name_gap) == 0 {
      add_word(edit text, @names[cast[rng.below(cast.size)]], is_capital: true)
      if rng.below(10) == 0 { text.add("’s") }
    } else {
      ratio = (lowest + (highest - lowest) * rng.float()).exp()
      rank = ((ratio * reach - 2.0) / (1.0 - ratio)).to_int_clamped(0, language_size - 1)
      add_word(edit text, @words[rank], is_capital: starts_sentence)
    }

    roll = rng.below(200)
    starts_sentence = roll < 15
    text.add(punctuation(roll))
    if starts_sentence and is_quoting {
      text.add("”")
      is_quoting = false
    }

    if text.size - line_start > 66 {
      text.add(if starts_sentence { "\n\n" } else { "\n" })
      line_start = text.size
    } else {
      text.add(" ")
    }
  }

  (length, cast.map(name => @names[name]))
}

table punctuation(roll: Int) -> Str {
  0..=11  => "."
  12..=13 => "?"
  14      => "!"
  15..=28 => ","
  29      => ";"
  30      => " —"
  else    => ""
}

fn add_word(edit text: Text, word: Str, is_capital: Bool) {
  (stem, ending) = word.cut('\'')
  if is_capital and stem[0] < 128 {
    text.push_char(Char(stem[0] - 32))
    text.add(stem[1..])
  } else {
    text.add(stem)
  }

  if ending is some(rest) { text.add("’{rest}") }
}
