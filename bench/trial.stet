// Builds a large library of made-up books, checks its answers against a count of every word, and
// prints how long it takes.
import random { Rng }
import readable { Child, Library, Share }
import ./answers { limit }

const language_size = 200_000
const taught_size = 20_000
const max_percent = 2

// A child, with a plain account of them: which words they know, and their stumbles in each book.
type Reader { child: Child, knows: List<Bool>, stumbles: List<Int> = [] }

pub fn run(book_count: Size) {
  var rng = random.new(1)
  words = List.filled_by(language_size, number => "w{number.to_radix(36)}")
  var readers = [
    any_reader(edit rng, words, level: 2000, extra_count: 0, troublesome_count: 0),
    any_reader(edit rng, words, level: 300, extra_count: 30, troublesome_count: 10),
    any_reader(edit rng, words, level: 2000, extra_count: 30, troublesome_count: 10),
    any_reader(edit rng, words, level: 10_000, extra_count: 30, troublesome_count: 10),
    any_reader(edit rng, words, level: 2000, extra_count: 1000, troublesome_count: 100),
  ]

  var library = Library.new(words[..taught_size]), lengths = List<Int>()
  var text = "", text_bytes = 0, entries = 0, adding_time = 0s
  for _ in 0..book_count {
    numbers = any_book(edit rng)
    text.clear()
    for number in numbers { text.add("{words[number]} ") }
    for edit reader in readers {
      reader.stumbles.push(numbers.count(n => not reader.knows[n]))
    }

    start = Clock.monotonic()
    book = library.add_book("A book", text)
    adding_time += Clock.monotonic() - start
    entries += library.count_all(book)?.words else panic("the book was just added")
    lengths.push(numbers.size)
    text_bytes += text.size
  }

  Console.print("{book_count} books, {lengths.sum()} running words, added in {adding_time}")
  Console.print("{text_bytes} bytes of text, {library.index_bytes()} of index, {entries} entries")
  for reader in readers {
    child = reader.child
    _ = answers.check(library, child, max_percent, reader.stumbles, lengths)
    lists = "{child.extra.size} extra and {child.troublesome.size} troublesome words"
    Console.print("level {child.level}, {lists}: {time_to_recommend(library, child)}")
  }
}

// Returns the median of several calls.
fn time_to_recommend(library: Library, child: Child) -> Duration {
  times = List.filled_by(15, _ => {
    start = Clock.monotonic()
    offers = library.recommend(child, Share.percent(max_percent), limit)
    if offers.is_empty() { panic("a library this large has something for every reader") }
    Clock.monotonic() - start
  })

  times.sorted()[times.size / 2]
}

// From a picture book of 200 words to a novel of 50,000. A word's frequency falls as a power of
// its number, and falls faster in an easy book.
fn any_book(edit rng: Rng) -> List<Int> {
  length = (200.0 * 250.0.pow(rng.float())).to_int() else panic("it's at most 50,000")
  ease = 0.3 + 0.6 * rng.float()
  var numbers = List<Int>()
  while numbers.size < length {
    place = 10.0 * ((1.0 - rng.float()).pow(-1.0 / ease) - 1.0)
    if place.to_int(0, language_size - 1) is some(number) { numbers.push(number) }
  }

  numbers
}

// Most extra words are a little past the level, and one in ten is from anywhere in the language.
fn any_reader(
  edit rng: Rng,
  words: [Text],
  level: Size,
  extra_count: Size,
  troublesome_count: Size,
) -> Reader {
  extra = List.filled_by(
    extra_count,
    i => rng.between(level, if i % 10 == 0 { language_size - 1 } else { 3 * level }),
  )
  troublesome = List.filled_by(troublesome_count, _ => rng.between(level / 4, level))
  var knows = List.filled_by(language_size, number => number < level)
  for number in extra { knows[number] = true }
  for number in troublesome { knows[number] = false }
  Reader {
    child: Child.new(level, extra.map(n => words[n]), troublesome.map(n => words[n])),
    knows,
  }
}
