// Runs long texts of broken words and numbers through the built package, which cuts them up for
// its threads.
import readable { Child, Library, WordUse }

fn main() {
  elephants = "ele-\nphant ".repeat(300_000)
  pages = "ele-\n\u{c}phant 1,000th ".repeat(100_000)
  for indent in 0..64 {
    check(" ".repeat(indent) + pages, [
      WordUse { word: "elephant", uses: 100_000 },
      WordUse { word: "1,000th", uses: 100_000 },
    ])

    check(" ".repeat(indent) + elephants, [WordUse { word: "elephant", uses: 300_000 }])
  }

  // Each cut falls on each byte of these in turn. An "up" has no break, so it has to stay cut.
  for (part, word) in [
    ("сло\u{301}\u{200d}\u{2010}\u{ad} \t\r\u{feff}\n \u{ad} ны ", "слоны"),
    ("up- \r\n \n ", "up"),
    ("a\u{ad} \r b.", "ab"),
    ("a-\u{a0}\n\u{2028}\t\u{c}\u{85}\r\n\u{3000}\u{b}\u{5b8} b ", "ab"),
    ("a\u{2010}\u{2009} \u{2028} b.", "ab"),
    ("up-\u{a0}\n\u{c}\u{2029} ", "up"),
    ("1,0\u{200d}.\u{5b8}2:3a-\nm,", "1,0.2:3am"),
  ] {
    for indent in 0..part.size {
      check(" ".repeat(indent) + part.repeat(100_000), [WordUse { word, uses: 100_000 }])
    }
  }

  // A break, or a broken word, can be longer than any piece. None of these may take long.
  for filler in [" ", "\u{ad}", "\u{ad} ", "\u{200d}", "\u{a0}", "\u{3000} ", "\u{640}"] {
    long = filler.repeat(1_000_000)
    check("a-{long}\n{long}b a\u{ad}{long}\nb", [WordUse { word: "ab", uses: 2 }])
    check("a-{long}\n{long}\na{long}.", [WordUse { word: "a", uses: 2 }])
  }

  for filler in ["\n", "\u{c}", "\u{2028}", "\r\n\u{a0}"] {
    long = filler.repeat(1_000_000)
    check("a-{long}\u{c}b a\u{ad}\u{c}{long}b", [WordUse { word: "ab", uses: 2 }])
    check("a-\u{c}{long}\u{2029}a", [WordUse { word: "a", uses: 2 }])
  }

  // So can a number.
  ignored = "\u{200d}".repeat(1_000_000)
  check("1{ignored},{ignored}2a", [WordUse { word: "1,2a", uses: 1 }])
  check("1,".repeat(1_000_000) + "2a", [WordUse { word: "1,".repeat(1_000_000) + "2a", uses: 1 }])
  check("1,".repeat(1_000_000) + "a", [WordUse { word: "a", uses: 1 }])

  check("a-\n".repeat(1_000_000), [WordUse { word: "a".repeat(1_000_000), uses: 1 }])
  for part in ["a-", "a- ", "a--\n", "a\n"] {
    check(part.repeat(1_000_000), [WordUse { word: "a", uses: 1_000_000 }])
  }
}

fn check(text: Str, expected: [WordUse]) {
  var library = Library.new([])
  book = library.add_book("A book", text)
  found = library.new_words(book, Child.new(0)) else panic("the book was just added")
  if found != expected { panic("the words of \"{text.first_chars(80)}…\" are wrong") }
}
