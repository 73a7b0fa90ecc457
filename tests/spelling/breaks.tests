// A word that's broken at the end of a line or a page is one word, and nothing else joins two.
import random { Rng }
import readable { Child, Library, NotOneWord, Share, Tally, WordUse }
import unicode
import ../helpers { jumble, words_in }
import ./samples { all_sequences, chars_where, expect_same_word, is_pointing, listed_as, scraps }

test "a word that's broken at the end of a line is one word" {
  var library = Library.new(["the", "elephant", "ran"])
  book = library.add_book("Jumbo", "The ele-\nphant ran. The ele-\nphant!")
  expect library.count_all(book) == Tally { words: 3, uses: 5 }
  expect library.recommend(Child.new(2), Share.percent(20), 1).map(offer => offer.new_words)
    == [[WordUse { word: "ran", uses: 1 }]]
  expect library.recommend(Child.new(2), Share.percent(19), 1).is_empty()
}

test "a break takes one hyphen and one line ending, between two letters" {
  (text, words) = each(
    (
      "ele-\r\nphant ele-\rphant ele\u{ad}\nphant ELE- \n\t PHANT el-\ne-\nphant ele\u{2010}\nphant",
      "elephant 6",
    ),
    ("up--\ndown up—\ndown up -\ndown up-\n\ndown up- down up-down up-\n", "up 7, down 6"),
    ("well-\nknown page-\n42 3-\nyear cafe\u{301}-\ns", "wellknown, page, year, cafés"),
  )

  expect words_in(text) == words
}

test "a word that's broken across a page, or with any space or line ending, is one word" {
  text = "ele-\n\u{c}phant ele-\u{c}phant ele-\r\n\r\n\u{c}\n  phant ele-\n\u{a0}\u{a0}phant "
    + "ele-\u{2009}\n\u{3000}phant ele-\u{2028}phant ele-\u{85}phant ele-\u{b}phant"
  expect words_in(text) == "elephant 8"
  expect Child.new(0, extra: ["ele-\n\u{c}phant"]).extra == ["elephant"]
}

test "a blank line, a new paragraph or a page number keeps a hyphen's sides apart" {
  text = "up\u{c}down up-\n\u{a0}\ndown up-\u{2028}\u{2028}down up-\u{2029}down up-\u{a0}down "
    + "up-\n12\n\u{c}down up--\u{c}down"
  expect words_in(text) == "up 7, down 7"
}

test "a list's entry can be broken too, but can't have a hyphen within a line" {
  expect_same_word("ele-\nphant", "elephant")
  var library = Library.new([])
  book = library.add_counted_book("Counted", [WordUse { word: "Ele-\r\nphant", uses: 2 }])
  expect library.new_words(book, Child.new(0)) == [WordUse { word: "elephant", uses: 2 }]

  expect Library.new(["good-bye"]) fails NotOneWord { text: "good-bye" }
  expect Child.new(0, extra: ["good-bye"]) fails NotOneWord { text: "good-bye" }
}

fn any_break(edit rng: Rng) -> Text {
  hyphen = ["-", "-", "\u{2010}", "\u{ad}"][rng.below(4)]
  line_ending = if rng.chance(0.3) {
    "{any_lines(edit rng)}\u{c}{any_lines(edit rng)}"
  } else {
    any_line_ending(edit rng)
  }

  "{hyphen}{any_blank(edit rng)}{line_ending}{any_blank(edit rng)}"
}

fn any_line_ending(edit rng: Rng) -> Text {
  ["\n", "\r\n", "\r", "\u{b}", "\u{85}", "\u{2028}"][rng.below(6)]
}

const spaces: List<Char> = chars_where(c => unicode.category(c) is :space_separator)

fn any_blank(edit rng: Rng) -> Text {
  space = spaces[rng.below(spaces.size)]
  ["", "", "", " ", "\t ", "\u{feff}", " \u{ad}", " ".repeat(70), "{space}"][rng.below(9)]
}

// The empty lines or pages on one side of a form feed.
fn any_lines(edit rng: Rng) -> Text {
  List
    .filled_by(rng.below(3), _ => {
      any_blank(edit rng) + if rng.chance(0.2) { "\u{c}" } else { any_line_ending(edit rng) }
    })
    .join("")
}

// Breaks the text at this share of the places between two letters.
fn with_any_breaks(edit rng: Rng, text: Str, share: F64) -> Text {
  var broken = "", is_after_letter = false
  for c in text.chars {
    if unicode.is_letter(c) and is_after_letter and rng.chance(share) {
      broken.add(any_break(edit rng))
    }

    broken.push_char(c)
    is_passed_over =
      unicode.category(c) is :nonspacing_mark | :spacing_mark or c is '\u{ad}' | '\u{200d}'
    if not is_passed_over { is_after_letter = unicode.is_letter(c) }
  }

  broken
}

test "breaking a book's words between letters never changes them" (seed: u32) {
  var rng = random.new(seed)
  text = jumble(edit rng, scraps, rng.below(1 << rng.below(13)))
  expect words_in(with_any_breaks(edit rng, text, [0.02, 0.3, 1.0][seed % 3])) == words_in(text)
}

test "breaking an entry between letters never changes its word, or its refusal" (seed: u32) {
  var rng = random.new(seed)
  for _ in 0..20 {
    entry = jumble(edit rng, scraps, rng.below(6))
    expect listed_as(with_any_breaks(edit rng, entry, 0.3)) == listed_as(entry)
  }
}

// The plain version of the rule, for what comes between two letters. The one invisible character
// that it knows, apart from the soft hyphen, is U+200D.
fn leaves_one_word(gap: Str) -> Bool {
  marks = gap.replace("\u{200d}", "").replace("\u{2010}", "-")
  visible = marks.replace("\u{ad}", "")
  if visible.is_empty() { return true }
  if not (visible.starts_with("-") or marks.starts_with("\u{ad}")) { return false }
  endings = visible.trim_prefix("-")
    .replace("\r\n", "\n")
    .char_list()
    .filter(c => { c != '\t' and not spaces.has(c) })

  endings.all(c => c is '\n' | '\r' | '\u{b}' | '\u{85}' | '\u{2028}' | '\u{c}')
    and (endings.size == 1 or endings.has('\u{c}'))
}

// The entries go to the plain reader, and the book to the fast one.
test "two letters are joined by a break, and by nothing else" {
  gaps = each(
    all_sequences("-\u{ad}\u{200d} \r\n", 5),
    all_sequences("-\u{2010}\u{2011}—\u{ad}\u{200b} \t\u{a0}\n\u{c}\u{85}\u{2028}.", 3),
    all_sequences("\u{ad}\u{3000}\r\n\u{b}\u{c}\u{2029}", 4).map(gap => "-{gap}"),
  )

  var text = "", expected = ""
  for number, gap in gaps {
    (left, right) = ("{number}a", "b{number}")
    is_one = leaves_one_word(gap)
    expect listed_as(left + gap + right) == if is_one { left + right } else { none }
    text.add("{left}{gap}{right} ")
    expected.add(if is_one { "{left}{right} " } else { "{left} {right} " })
  }

  expect words_in(text) == words_in(expected)
}

// This goes by Unicode's own data, and tries each character alone and beside a line ending.
test "any space or line ending can be in a break, and no other character that separates words" {
  hyphen = each("-", "\u{2010}", "\u{ad}")
  var text = "", expected = ""
  for c in chars_where(c => c.is_space() or unicode.category(c) is :control) {
    for k, gap in ["{c}", "{c}\n", "\n{c}", "{c}\u{c}{c}"] {
      (left, right) = ("{Int(c)}a{k}a", "b{Int(c)}b{k}")
      text.add("{left}{hyphen}{gap}{right} ")
      expected.add(if leaves_one_word(hyphen + gap) { "{left}{right} " } else { "{left} {right} " })
    }
  }

  expect words_in(text) == words_in(expected)
}

test "a break has a letter on each side, and accents only after the first" {
  letters: List<Text> = ["a", "Z", "é", "Ж", "\u{fb01}", "𐐀"]
  others: List<Text> = ["", "3", "٣", "'", "ʼ", "`", "\u{301}", "”", "\u{200b}", "🐈"]
  hyphen = each("-", "\u{ad}")
  for last in letters + others {
    for accents in ["", "\u{301}", "\u{200d}\u{328}\u{ad}\u{93e}\u{200d}"] {
      for first in letters + others {
        (left, right) = ("x1{last}{accents}", "{first}2y")
        between = if letters.has(last) and letters.has(first) { "" } else { " " }
        expect words_in("{left}{hyphen}\n{right}") == words_in(left + between + right)
      }
    }
  }
}

// This goes by Unicode's own data, since the fast reader knows how those characters start.
test "any invisible character or Hebrew or Arabic mark is ignored, anywhere in a break" {
  hyphen = each("-", "\u{2010}", "\u{ad}")
  var text = "", count = u32(0)
  for code in 0..0xf_0000 {
    c = Char.of(u32(code)) else continue
    if not (unicode.is_default_ignorable(c) or is_pointing(c)) or c == '\u{200b}' { continue }
    text.add("a{c}{hyphen}{c} {c}\r{c}\n{c}\t{c}b ")
    count += 1
  }

  expect words_in(text) == "ab {count}"
}
