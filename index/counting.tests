import random
import ./entries { Entry }
import ./forms
import ../tests/helpers { jumble, padding }

// The plain version, which spells out every word and numbers it by its place in a Set.
fn plain_count(text: Str, edit met: Set<Text>) -> List<(Text, Int)> {
  var uses = Map<Text, Int>()
  spelling.each_word(text, word => {
    met.add(word)
    uses.increment(word)
  })

  met.keys().filter_map(word => (word, try uses.get(word)))
}

// Each text is counted twice, since its forms are strangers the first time and known the second.
fn expect_agreement(teaching_order: [Text], texts: [Text]) {
  var vocabulary = Vocabulary.new(teaching_order), counter = Counter.new(), all = Books.new()
  var met = Set.of(teaching_order)
  for text in texts {
    expected = plain_count(text, edit met)
    for _ in 0..2 {
      var found = List<Entry>()
      counter.add_book(text, edit vocabulary, edit all)
      all.words(all.count() - 1).append_between(0, u32.max_value(), [], edit found)
      expect found.map(entry => (copy vocabulary.word(entry.word), Int(entry.uses))) == expected
    }
  }
}

// These are separated by bars.
const scraps = "a|The|THE|cat|Z|42|3rd|sevenup|eighteen|eighteens|fifteenlettersx|sixteenlettersxy|"
  + "é|É|e\u{301}|Σ|ΟΔΟΣ|Жук|किताब|\u{fb01}|'|’|ʼ|‘|´|“|”|—|…|🐈|\u{0}|@|[|`|\{|/|:|-|"
  + "1,0|7.|:5|\u{5b8}|İ|\u{307}|ς|\u{132}|\u{fefb}|\u{fdfa}|"
  + "\u{200b}|\u{200d}|\u{ad}|\u{a0}|\u{2028}|, |.\n|-\n|\u{2010}|\r|\n|\u{c}|\t| | | | | | "

// This many words leave room for only a few more common ones.
fn long_teaching_order() -> List<Text> { List.filled_by(common_words - 5, number => "w{number}") }

test "any text is counted as the plain version counts it" (text: Text) {
  expect_agreement(["the"], [text, text + padding])
}

test "the two readers agree on jumbles of awkward scraps, on one core or several" (seed: u32) {
  var rng = random.new(seed)
  texts = List.filled_by(3, _ => jumble(edit rng, scraps, rng.below(1 << rng.below(13))))
  expect_agreement(["the", "cat", "a", "eighteen"], texts)
}

test "the two readers agree on words that aren't common" {
  var rng = random.new(1)
  expect_agreement(long_teaching_order(), [
    jumble(edit rng, scraps, 5000),
    "w0 w63 w64 w4090 W4000 w0 ".repeat(9),
  ])
}

test "the two readers agree on each scrap at each place in a block, and at a stretch's end" {
  scrap = each(
    "’",
    "”",
    "—é",
    "eighteens",
    "sixteenlettersxy",
    "-\n",
    "\u{2010} \r\n",
    "-\u{a0}\n\u{c}\n",
    "1,2.3:4",
    "1\u{200d},\u{640}2",
    "1,,2",
  )
  for gap in [least_to_scan, forms.stretch_size - 128] {
    texts = List.filled_by(70, shift => "{".".repeat(gap + shift)}a{scrap}b {scrap}")
    expect_agreement([], texts)
  }
}

test "the two readers agree on each character that starts with a curly quote's first two bytes" {
  chars = List.filled_by(64, k => Char.of(u32(0x2000 + k)) else panic("it's a character"))
  expect_agreement([], chars.map(c => "a{c}b {c}{c}c{c}".repeat(10)))
}

test "the two readers agree on a text with no plain separator, or with as many words as can be" {
  expect_agreement(["a"], ["x".repeat(9000), "b {"a\u{a0}".repeat(70_000)} c"])
  expect_agreement(["a"], ["a ".repeat(2 * piece.max_size + 100)])
}

// The first piece has all the forms that its size allows, and then runs on to the end of a stretch.
test "the two readers agree on a piece that runs over its size" {
  dense = "a ".repeat(piece.max_size / 2 - 1)
  overrun = each("a—".repeat(450), "a'".repeat(1100), "a—".repeat(70_000), "1,2a—".repeat(250))
  expect_agreement(["a"], ["{dense}{overrun} {dense.repeat(3)}"])
}

test "a total that wraps is noticed, in any lane" {
  lane = each(0, 17, 31)
  var totals = [u32.max_value() - 1; 32], sums = [u32(1); 32]
  expect not add_sums(sums, edit totals)
  sums = [0; 32]
  sums[lane] = 1
  expect add_sums(sums, edit totals)
}

test "a Counter gives back the room that a huge text took" {
  var vocabulary = Vocabulary.new(List.filled(common_words, "a")), counter = Counter.new()
  var all = Books.new()
  counter.add_book("b ".repeat(most_kept + 1), edit vocabulary, edit all)
  expect all.total(0).uses == most_kept + 1
  expect counter.rare.is_empty() and counter.pieces.is_empty()
}

test "a text that's too long is found before it's counted" {
  expect length_if_over("a b c d", 3) == 4
  expect length_if_over(each("a b c", "a b c ", "one two three 4 5"), 3) is none
}

// From Alice's Adventures in Wonderland, by Lewis Carroll.
const passage = """
  CHAPTER I.
  Down the Rabbit-Hole

  Alice was beginning to get very tired of sitting by her sister on the bank, and of having nothing
  to do: once or twice she had peeped into the book her sister was reading, but it had no pictures
  or conversations in it, “and what is the use of a book,” thought Alice “without pictures or
  conversations?”

  “Well!” thought Alice to herself, “after such a fall as this, I shall think nothing of tumbling
  down stairs! How brave they’ll all think me at home! Why, I wouldn’t say anything about it, even
  if I fell off the top of the house!” (Which was very likely true.)
  """

test "the two readers agree on real prose" {
  expect_agreement(["the", "of", "and", "wouldn't"], [passage, passage.repeat(40)])
}
