// Which punctuation belongs to a number, and so to its word.
import readable { Child, Families, Library, Names, NotOneWord, WordUse }
import unicode
import ../helpers { family, listed, names_used, new_words, padding, words_in }
import ./samples { all_sequences, listed_as }

test "a comma, a full stop or a colon between digits is part of the word" {
  expect words_in("1,000th 3.5mm 10:30am 1,000 3.5 1st,2nd 1,2,3,go B2.Go")
    == "1,000th, 3.5mm, 10:30am, 1st, 2nd, go 2, b2"
}

test "knowing one word that has a number's comma doesn't make another known" {
  var library = Library.new([])
  book = library.add_book("Birthdays", "1,000th 2,000th" + each("", padding))
  expect new_words(library, book, Child.new(0, extra: ["1,000th"])) == "2,000th"
}

test "a word with a number's punctuation can be taught, be a form and be a name" {
  var library = Library.new(["1,000th"], Families.new([family("1,000th", ["1,000ths"])]))
  book = library.add_book("Robots", "R2.5's 1,000ths 2,000ths R2. 5", Names.new(["R2.5"]))
  expect library.count_all(book)?.uses == 4
  expect new_words(library, book, Child.new(1)) == "2,000ths, r2"
  expect names_used(library, book) == "r2.5's"
  expect Child.new(0, extra: ["1,000"]) fails NotOneWord { text: "1,000" }
}

// The plain version of the rule. The one invisible character that it knows is U+200D.
fn words_with_numbers(text: Str) -> List<Text> {
  chars = " {text.replace("\u{200d}", "")} ".char_list()
  var spaced = ""
  for i, c in chars {
    is_kept = c is not ',' | '.' | ':' | ';'
      or (c != ';' and chars[i - 1] is '0'..='9' and chars[i + 1] is '0'..='9')
    spaced.push_char(if is_kept { c } else { ' ' })
  }

  spaced.words().filter(word => word.chars.any(c => unicode.is_letter(c))).map(word => copy word)
}

test "punctuation is kept between two digits from 0 to 9, and nowhere else" {
  var text = "", expected = Map<Text, u32>()
  for middle in each(all_sequences("09,.:;ж٣ ", 4), all_sequences("1,x\u{200d}", 5)) {
    entry = "a{middle}b"
    words = words_with_numbers(entry)
    expect listed_as(entry) == if words.size == 1 { words[0] } else { none }
    text.add("{entry} ")
    for word in words { expected.get_or_insert(word, 0) += 1 }
  }

  expect words_in(text) == listed(expected.map((word, uses) => WordUse { word, uses }))
}

test "an accent or an apostrophe keeps a digit from its punctuation" {
  between = each("\u{301}", "'", "’", "\u{200b}", "-\n")
  for (left, right) in [("a1{between}", "2b"), ("a1", "{between}2b")] {
    expect words_in("{left},{right}") == words_in("{left} {right}")
  }
}
