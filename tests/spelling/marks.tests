// The marks that help a beginner never change an answer, and every other accent does.
import random { Rng }
import readable { Child, Families, InTwoFamilies, Library, Names, Share }
import unicode
import ../helpers { family, jumble, listed, names_used, new_families, new_words, words_in }
import ./samples { chars_where, is_pointing, listed_as, scraps }

test "a stress mark doesn't make a known word new" {
  var library = Library.new(["кошка", "сидит", "на", "окне"])
  book = library.add_book("Кошка", "Ко\u{301}шка сиди\u{301}т на окне\u{301}.")
  expect new_words(library, book, Child.new(4)) == ""
  expect library.recommend(Child.new(3), Share.percent(25), 5).map(offer => listed(offer.new_words))
    == ["окне"]
  expect library.recommend(Child.new(3), Share.percent(24), 5).is_empty()
  expect new_words(library, book, Child.new(4, troublesome: ["ко\u{301}шка"])) == "кошка"

  names = Names.new(["Ма\u{301}ша"])
  second = library.add_book("Маша", "Ма\u{301}ша сиди\u{301}т. Маша!", names)
  expect new_words(library, second, Child.new(4)) == ""
  expect names_used(library, second) == "маша 2"
}

test "Hebrew's and Arabic's marks are ignored, and so is the stretching stroke" {
  (text, words) = each(
    ("סֵפֶר סַפָּר ספר \u{fb2a}\u{5dd} שם", "ספר 3, שם 2"),
    ("كِتَاب كتـاب كتاب \u{640}\u{640}\u{640}", "كتاب 3"),
    (
      "\u{623}\u{64e}\u{628} \u{627}\u{654}\u{628} \u{627}\u{628}",
      "\u{623}\u{628} 2, \u{627}\u{628}",
    ),
  )

  expect words_in(text) == words
}

test "an accent that isn't a beginner's mark still matters" {
  expect words_in("е\u{308}\u{301}ж ёж еж мой мои ѓ г\u{301} г cafe\u{301} cafe ΓΑΤΑ γάτα")
    == "ёж 2, еж, мой, мои, ѓ 2, г, café, cafe, γατα, γάτα"
}

test "what only looks like a beginner's mark isn't ignored" {
  expect words_in("й\u{301} й о´к бо\u{301}б б\u{f3}б בית\u{5be}ספר a-\r\u{ad}\nb")
    == "й\u{301}, й, о'к, боб, б\u{f3}б, בית, ספר, ab"
}

test "an acute counts once earlier accents have made a vowel into another letter, however many" {
  letter = each("и\u{306}", "и\u{304}", "о\u{306}\u{308}", "и\u{323}\u{328}\u{306}\u{30a}")
  expect words_in("{letter}\u{301}") != words_in(letter)
}

test "words that differ only in stress are one word, so they can't head two families" {
  castle_and_lock = [family("за\u{301}мок", ["замка"]), family("замо\u{301}к", ["замки"])]
  expect Families.new(castle_and_lock) fails InTwoFamilies { word: "замок" }
}

test "names and families are matched through stress marks, breaks and any apostrophe" {
  var library = Library.new(["кошка"], Families.new([family("ко\u{301}шка", ["ко\u{301}шки"])]))
  text = "Ма\u{301}-\n\u{c}ша\u{1ffd}s ко\u{301}ш-\u{2028}ки, Маша!"
  book = library.add_book("Маша", text, Names.new(["Маша"]))
  expect new_words(library, book, Child.new(1)) == ""
  expect names_used(library, book) == "маша, маша's"

  child = Child.new(0, troublesome: ["Ма\u{301}ша"])
  expect new_words(library, book, child) == "кошки, маша's, маша"
  expect new_families(library, book, child) == "кошка, маша 2"
}

// The vowels that take a stress mark.
const vowels: List<Char> = "аеёиоуыэюяєіїАЕЁИОУЫЭЮЯЄІЇ".char_list()

const pointing: List<Char> = chars_where(is_pointing)

// Stresses some of the vowels, and puts the other marks anywhere at all.
fn with_any_marks(edit rng: Rng, text: Str) -> Text {
  var marked = ""
  for c in text.chars {
    while rng.chance(0.2) { marked.push_char(pointing[rng.below(pointing.size)]) }
    marked.push_char(c)
    while rng.chance(0.2) { marked.push_char(pointing[rng.below(pointing.size)]) }
    while vowels.has(c) and rng.chance(0.4) { marked.add(["\u{301}", "\u{341}"][rng.below(2)]) }
  }

  marked
}

test "putting in a beginner's marks never changes a book's words" (seed: u32) {
  var rng = random.new(seed)
  text = jumble(edit rng, scraps, rng.below(1 << rng.below(13)))
  marked = with_any_marks(edit rng, text)
  expect words_in(marked) == words_in(text)
  expect words_in(unicode.nfc(marked)) == words_in(text)
}

test "putting in a beginner's marks never changes an entry's word, or its refusal" (seed: u32) {
  var rng = random.new(seed)
  for _ in 0..20 {
    entry = jumble(edit rng, scraps, rng.below(6))
    expect listed_as(with_any_marks(edit rng, entry)) == listed_as(entry)
  }
}

test "a beginner's marks are the only accents that are ignored" {
  for c in chars_where(c => unicode.category(c) is :nonspacing_mark | :spacing_mark) {
    if unicode.is_default_ignorable(c) { continue }
    expect (listed_as("ב{c}") == "ב") == is_pointing(c)
    expect (listed_as("а{c}") == "а") == (is_pointing(c) or unicode.nfd("{c}") == "\u{301}")
  }

  for c in chars_where(c => unicode.is_letter(c) and unicode.script(c) is :cyrillic | :latin) {
    expect (listed_as("{c}\u{301}") == listed_as("{c}")) == vowels.has(unicode.fold_char(c))
  }
}

// Text from print has a letter with its marks, or marks on a space or a stroke, as one character.
test "a beginner's marks are ignored in any character that stands for them" {
  for c in chars_where(c => unicode.nfkd("{c}").chars.any(is_pointing)) {
    var letters = ""
    for part in unicode.nfkd("{c}").chars {
      if not is_pointing(part) and part != ' ' { letters.push_char(part) }
    }

    expect words_in("{c} ب{c}ب ب'{c} {c}1")
      == words_in("{letters} ب{letters}ب ب'{letters} {letters}1")
  }
}
