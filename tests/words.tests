// What counts as one word, as a caller sees it.
import readable { Child, Families, InTwoFamilies, Library, Names, Share }
import ./helpers { family, listed, names_used, new_families, new_words, words_in }

test "a stress mark doesn't make a known word new" {
  var library = Library.new(["кошка", "сидит", "на", "окне"])
  book = library.add_book("Кошка", "Ко\u{301}шка сиди\u{301}т на окне\u{301}.")
  expect new_words(library, book, Child.new(4)) == ""
  expect library.recommend(Child.new(3), Share.percent(25), 5).map(offer => listed(offer.new_words))
    == ["окне"]
  expect library.recommend(Child.new(3), Share.percent(24), 5).is_empty()
  expect new_words(library, book, Child.new(4, troublesome: ["ко\u{301}шка"])) == "кошка"

  names = Names.new(["Ма\u{301}ша"])
  second = library.add_book("Маша", "Ма\u{301}ша сиди\u{301}т. Маша!", names)
  expect new_words(library, second, Child.new(4)) == ""
  expect listed(library.names_used(second) else panic("the book was added")) == "маша 2"
}

test "Hebrew's and Arabic's marks are ignored, and so is the stretching stroke" {
  (text, words) = each(
    ("סֵפֶר סַפָּר ספר \u{fb2a}\u{5dd} שם", "ספר 3, שם 2"),
    ("كِتَاب كتـاب كتاب \u{640}\u{640}\u{640}", "كتاب 3"),
    (
      "\u{623}\u{64e}\u{628} \u{627}\u{654}\u{628} \u{627}\u{628}",
      "\u{623}\u{628} 2, \u{627}\u{628}",
    ),
  )

  expect words_in(text) == words
}

test "every other accent still matters" {
  expect words_in("е\u{308}\u{301}ж ёж еж мой мои ѓ г\u{301} г cafe\u{301} cafe ΓΑΤΑ γάτα")
    == "ёж 2, еж, мой, мои, ѓ 2, г, café, cafe, γατα, γάτα"
}

test "an acute counts once earlier accents have made a vowel into another letter, however many" {
  letter = each("и\u{306}", "и\u{304}", "о\u{306}\u{308}", "и\u{323}\u{328}\u{306}\u{30a}")
  expect words_in("{letter}\u{301}") != words_in(letter)
}

test "words that differ only in stress are one word, so they can't head two families" {
  castle_and_lock = [family("за\u{301}мок", ["замка"]), family("замо\u{301}к", ["замки"])]
  expect Families.new(castle_and_lock) fails InTwoFamilies { word: "замок" }
}

test "a word that's broken across a page, or with any space or line ending, is one word" {
  text = "ele-\n\u{c}phant ele-\u{c}phant ele-\r\n\r\n\u{c}\n  phant ele-\n\u{a0}\u{a0}phant "
    + "ele-\u{2009}\n\u{3000}phant ele-\u{2028}phant ele-\u{85}phant ele-\u{b}phant"
  expect words_in(text) == "elephant 8"
  expect Child.new(0, extra: ["ele-\n\u{c}phant"]).extra == ["elephant"]
}

test "a blank line, a new paragraph or a page number still keeps the sides apart" {
  text = "up\u{c}down up-\n\u{a0}\ndown up-\u{2028}\u{2028}down up-\u{2029}down up-\u{a0}down "
    + "up-\n12\n\u{c}down up--\u{c}down"
  expect words_in(text) == "up 7, down 7"
}

test "names and families are matched through stress marks, breaks and any apostrophe" {
  var library = Library.new(["кошка"], Families.new([family("ко\u{301}шка", ["ко\u{301}шки"])]))
  text = "Ма\u{301}-\n\u{c}ша\u{1ffd}s ко\u{301}ш-\u{2028}ки, Маша!"
  book = library.add_book("Маша", text, Names.new(["Маша"]))
  expect new_words(library, book, Child.new(1)) == ""
  expect names_used(library, book) == "маша, маша's"

  child = Child.new(0, troublesome: ["Ма\u{301}ша"])
  expect new_words(library, book, child) == "кошки, маша's, маша"
  expect new_families(library, book, child) == "кошка, маша 2"
}

test "what only looks like a beginner's mark isn't ignored" {
  expect words_in("й\u{301} й о´к бо\u{301}б б\u{f3}б בית\u{5be}ספר a-\r\u{ad}\nb")
    == "й\u{301}, й, о'к, боб, б\u{f3}б, בית, ספר, ab"
}
