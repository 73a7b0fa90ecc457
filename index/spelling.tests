import unicode
import ./standard { owner_of, possessive_of }

fn words_of(text: Str) -> Text {
  var words = List<Text>()
  each_word(text, word => words.push(word))
  words.join(" ")
}

test words_of {
  ""                                => ""
  "The cat, the HAT.\r\nThe end"    => "the cat the hat the end"
  "well-known—and_more"             => "well known and more"
  "Don't, don’t, donʼt"             => "don't don't don't"
  "'Hello,' said the dogs' ‘owner’" => "hello said the dogs owner"
  "rock'n'roll a''b"                => "rock'n'roll a b"
  "page 12, the 3rd of 1,000, R2D2" => "page the 3rd of r2d2"
  "CAFÉ cafe\u{301} cafe"           => "café café cafe"
  "Straße ΟΔΟΣ"                     => "straße οδος"
  "किताब पढ़ो"                       => "किताब पढ़ो"
  "\u{feff}ele\u{ad}phant"          => "elephant"
  "one\u{200b}two\u{a0}three🐈four" => "one two three four"
  "\u{fb01}sh \u{301}and"           => "fish and"
}

test "a list's entry has to be one word" {
  expect one_word(" Mr. ") == "mr"
  text = each("", "42", "ice cream", "good-bye")
  expect one_word(text) fails NotOneWord { .. }
}

// Otherwise a new word that a child has learned couldn't be added to their extra words.
fn expect_words_read_back(text: Str) {
  var words = List<Text>()
  each_word(text, word => words.push(word))
  for word in words { expect one_word(word) == word }
}

test "a word that was found reads back as itself" (text: Text) {
  expect_words_read_back("A {text}")
}

test "a word with any character that's in common use reads back as itself" {
  for code in 0..0x1_0000 {
    c = Char.of(u32(code)) else continue
    expect_words_read_back("{c} A'{c}e")
  }
}

fn all_letters() -> List<Char> {
  List
    .filled_by(0x2_0000, code => u32(code))
    .filter_map(code => Char.of(code))
    .filter(c => { unicode.is_letter(c) })
}

// A letter's lower case can depend on where it is in a word.
fn in_each_place(letters: Str) -> Text {
  "{letters} {letters}a a{letters}a a{letters} a{letters}'a"
}

// The dotless ı is the exception, since its capital is also that of i.
test "no letter's case matters, anywhere in a word" {
  for c in all_letters() {
    for other in [unicode.lower_char(c), unicode.upper_char(c), unicode.title_char(c)] {
      if other == c or c == 'ı' { continue }
      expect words_of(in_each_place("{other}")) == words_of(in_each_place("{c}"))
    }
  }
}

// Ignoring more than case would count a word as known because another one is.
test "words that differ in more than case stay apart" {
  (a, b) = each(("kır", "kir"), ("Maße", "Masse"), ("że", "ze"), ("ᾳ", "αι"), ("ή", "η"))
  expect one_word(a) != one_word(b)
}

// These have a special case, or an accent that can change places with another.
const awkward: List<Char> = "iIİıįσΣςαᾳſ'1 \u{301}\u{307}\u{315}\u{328}\u{345}".char_list()

test "however letters and accents are jumbled, a word has one spelling" (choices: List<u8>) {
  text = choices.map(choice => "{awkward[choice % awkward.size]}").join("")
  expect_words_read_back(text)
  for retyped in [unicode.nfc(text), unicode.nfd(text), unicode.lower_simple(text)] {
    expect words_of(retyped) == words_of(text)
  }
}

// Unicode can split these too, but their languages spell with them as they are.
const letters_in_their_own_right =
  "\u{587}\u{675}\u{676}\u{677}\u{678}\u{edc}\u{edd}\u{1e9a}" + "\u{149}\u{309f}\u{30ff}"

// This goes by Unicode's own data, and not by a list of ligatures.
test "each character that stands for several letters, or for a joined one, is spelled out" {
  for c in all_letters() {
    plain = unicode.nfkc("{c}")
    if plain == unicode.nfc("{c}") or letters_in_their_own_right.contains("{c}") { continue }
    if not plain.chars.all(part => unicode.is_letter(part)) { continue }
    is_joined = unicode.script(c) is :arabic and Int(c) < 0x1_0000
    if plain.char_count() > 1 or is_joined {
      expect words_of(in_each_place("{c}")) == words_of(in_each_place(plain))
    }
  }
}

test "a possessive is what a text would give with 's added, and leads back to its word" (
  text: Text,
) {
  each_word("{text} {text}ΟΣ İ", word => {
    expect possessive_of(word) == one_word("{word}’S")
    expect owner_of(possessive_of(word)) == word
  })
}

// Words are found before they're normalized, so this tries each place where a character could
// decide where one ends.
test "characters that Unicode makes the same give the same words" {
  for code in 0..0x3_0000 {
    c = Char.of(u32(code)) else continue
    same = unicode.nfd("{c}")
    if same == "{c}" { continue }
    for text in ["_", "a_b", "a'_b", "a_'b", "1_2a", "a1_,_2", "о_\u{301}", "a_\nb", "a_-\n_b"] {
      expect words_of(text.replace("_", "{c}")) == words_of(text.replace("_", same))
    }
  }
}
