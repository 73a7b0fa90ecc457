// Compares the package with a plain version, which keeps each book's words and checks every one.
// The plain version gets each word in its standard spelling, and the package gets any other.
import random { Rng }
import readable {
  Child, Families, Family, Library, Names, NotOneWord, Recommendation, Share, Tally, TooLong,
  WordUse,
}

data PlainChild { level: Size, extra: List<Text>, troublesome: List<Text> }

data PlainLibrary {
  teaching_order: List<Text>,
  families: List<Family> = [],
  books: List<List<Text>> = [],
  names: List<List<Text>> = [],
}

// The head of each form.
fn PlainLibrary.heads(self) -> Map<Text, Text> {
  Map.of_pairs(@families.flat_map(family => family.forms.map(form => (form, family.head))))
}

// The head of each of a book's names, including those with 's.
fn PlainLibrary.name_heads(self, book: Size) -> Map<Text, Text> {
  var heads = Map.of(@names[book], name => (name, name))
  for name in @names[book] { heads[name.replace("ς", "σ") + "'s"] = name }
  heads
}

fn PlainLibrary.names_used(self, book: Size) -> List<WordUse> {
  used = @name_heads(book).map((word, _) => {
    WordUse { word, uses: u32(@books[book].count(other => other == word)) }
  })

  used.filter(name => name.uses > 0).sorted_by(name => name.word.char_list().map(c => Int(c)))
}

// Returns each unfamiliar word of each book, as often as it's used.
fn PlainLibrary.stumbles(self, child: PlainChild) -> List<List<Text>> {
  taught = Set.of(@teaching_order.first_items(child.level))
  (extra, troublesome) = (Set.of(child.extra), Set.of(child.troublesome))
  heads = @heads()
  List.filled_by(@books.size, book => {
    names = @name_heads(book)
    @books[book].filter(word => {
      head = names.get(word) else heads.get(word) else word
      if troublesome.has(word) { return true }
      if extra.has(word) { return false }
      if troublesome.has(head) { return true }
      if extra.has(head) { return false }
      not (names.has(word) or taught.has(word) or taught.has(head))
    })
  })
}

fn tally_of(words: [Text]) -> Tally {
  Tally { words: u32(Set.of(words).size), uses: u32(words.size) }
}

// Each entry brings its forms. Untaught words come last, in the order that books first used them.
fn PlainLibrary.word_order(self) -> Map<Text, Int> {
  var order = Map<Text, Int>()
  forms = Map.of(@families, family => (family.head, family.forms))
  taught = @teaching_order.map(entry => [entry] + (forms.get(entry) else []))
  for words in taught + @books {
    for word in words { _ = order.get_or_insert(word, order.size) }
  }

  order
}

fn name_words(words: [Text], order: Map<Text, Int>) -> List<WordUse> {
  var uses = Map<Text, Int>()
  for word in words { uses.increment(word) }
  uses.map((word, count) => WordUse { word, uses: u32(count) }).sorted_by(new => order[new.word])
}

fn group_by_head(
  new_words: [WordUse],
  names: Map<Text, Text>,
  heads: Map<Text, Text>,
) -> List<WordUse> {
  var families = List<WordUse>()
  for new in new_words {
    head = names.get(new.word) else heads.get(new.word) else new.word
    if families.find_where(family => family.word == head) is some(at) {
      families[at].uses += new.uses
    } else {
      families.push(WordUse { word: head, uses: new.uses })
    }
  }

  families
}

// Floats order these small books' shares exactly, and the sort keeps equal ones in order.
fn PlainLibrary.recommend(
  self,
  child: PlainChild,
  max_share: Share,
  limit: Size,
  fill: Bool = false,
) -> List<Recommendation> {
  stumbles = @stumbles(child)
  var chosen = List.filled_by(@books.size, book => book)
  chosen.retain(book => {
    0 < stumbles[book].size * max_share.whole <= max_share.parts * @books[book].size
  })

  chosen.sort_by(book => -F64(stumbles[book].size) / F64(@books[book].size))
  if fill { chosen.append(@other_books(chosen, stumbles, max_share)) }
  (order, heads) = (@word_order(), @heads())
  chosen.first_items(limit).map(book => {
    new_words = name_words(stumbles[book], order)
    families = group_by_head(new_words, @name_heads(book), heads)
    Recommendation {
      book,
      title: "Book {book}",
      running_words: u32(@books[book].size),
      unfamiliar: tally_of(stumbles[book]),
      names: @names_used(book),
      families_if_different: if families == new_words { [] } else { families },
      new_words,
    }
  })
}

// The books that could take a spare place, nearest to the share first. None may go over it.
fn PlainLibrary.other_books(
  self,
  chosen: [Int],
  stumbles: [List<Text>],
  max_share: Share,
) -> List<Int> {
  taken = Set.of(chosen)
  var others = List.filled_by(@books.size, book => book)
  others.retain(book => not taken.has(book) and not @books[book].is_empty())
  others.retain(
    book => stumbles[book].size * max_share.whole <= max_share.parts * @books[book].size
  )
  wanted = F64(max_share.parts) / F64(max_share.whole)
  others.sorted_by(book => (F64(stumbles[book].size) / F64(@books[book].size) - wanted).abs())
}

// A word is a number and one of these endings, so no separator makes a break.
// Each row starts with the standard spelling.
const endings: List<List<Text>> = [
  ["w", "W"],
  ["w's", "W’S"],
  ["n't", "n’t", "NʼT", "N'T", "n´t", "n‘t", "N`T", "n\u{1ffd}t", "n\u{1fef}t"],
  ["café", "CAFÉ", "cafe\u{301}", "CAFE\u{301}", "ca-\nfé"],
  [
    "fish",
    "\u{fb01}sh",
    "Fi\u{ad}sh",
    "fi\u{200d}sh",
    "fi-\n\u{c}\nsh",
    "fi\u{ad}\u{2028}\u{a0}sh",
  ],
  ["hippopotamuses", "Hippopotamuses", "hippo\u{ad}potamuses", "hip-\r\n  po\u{ad}\npotamuses"],
  ["οδος", "ΟΔΟΣ"],
  ["οδοσ's", "ΟΔΟΣ’S", "οδος's"],
  ["w's's", "W’s’s"],
  [",000th", ",000TH", "\u{200d},\u{ad}000t-\nh"],
  [":30.5am", ":30.5AM"],
  ["ёжик", "Ё\u{301}жик", "е\u{344}жик"],
  ["שם", "שֵׁם", "\u{fb2a}ם"],
  ["كتاب", "كِتَاب", "كتـ-\nـاب"],
]

const separators: List<Text> = [
  " ",
  " ",
  ", ",
  ",",
  ":",
  ".\r\n",
  "-",
  "-\n",
  "—",
  "” “",
  "' '",
  "’ ‘",
  "''",
  "´`",
  " 42 ",
  "\u{a0}",
  "\u{200b}",
  "🐈",
]

fn standard(word: Int) -> Text { "{word / endings.size}{endings[word % endings.size][0]}" }

// Both libraries, with the same books.
type Trial { rng: Rng, language_size: Size, is_plain: Bool, library: Library, plain: PlainLibrary }

// A small language makes ties and overlapping lists common, and a large one gives books several
// blocks. A plain trial has no families or names.
fn Trial.new(seed: u32, language_size: Size, is_plain: Bool) -> Trial {
  plain = PlainLibrary { teaching_order: [] }
  var trial = Trial {
    rng: random.new(seed),
    language_size,
    is_plain,
    library: Library.new([]),
    plain,
  }

  taught = trial.any_words(2 * language_size)
  trial.plain.teaching_order = taught.map(word => standard(word))
  order = trial.entries_for(taught)
  trial.library = if is_plain {
    Library.new(order)
  } else {
    Library.new(order, trial.any_families())
  }

  trial
}

// Deals out some of the words, including two that are in no book. A family may repeat its own.
fn Trial.any_families(edit self) -> Families {
  var left = List.filled_by(@language_size + 2, word => word), given = List<Family>()
  @rng.shuffle(edit left)
  left.truncate(@rng.between(2, left.size))
  while not left.is_empty() {
    words = left.split_off(max(left.size - @rng.between(1, 5), 0))
    forms = words[1..] + List.filled_by(@rng.below(3), _ => words[@rng.below(words.size)])
    given.push(Family { head: @entries_for([words[0]])[0], forms: @entries_for(forms) })
    @plain.families.push(Family { head: standard(words[0]), forms: forms.map(standard) })
  }

  Families.new(given)
}

// Returns fewer than `most` words. Low numbers are the likeliest, as in a real language.
fn Trial.any_words(edit self, most: Size, beyond: Size = 0) -> List<Int> {
  count = @rng.below(most)
  List.filled_by(count, _ => @rng.below(1 + @rng.below(@language_size + beyond)))
}

fn Trial.spell(edit self, word: Int) -> Text {
  spellings = endings[word % endings.size]
  "{word / endings.size}{spellings[@rng.below(spellings.size)]}"
}

fn Trial.entries_for(edit self, words: [Int]) -> List<Text> {
  words.map(word => if @rng.chance(0.2) { " “{@spell(word)}.” " } else { @spell(word) })
}

// The lists can have words that are in no book.
fn Trial.any_child(edit self) -> (Child, PlainChild) {
  level = @rng.below(@plain.teaching_order.size + 5)
  extra = @any_words(min(@language_size, 40), beyond: 2)
  troublesome = @any_words(min(@language_size, 10), beyond: 2)
  (extra_entries, troublesome_entries) = (@entries_for(extra), @entries_for(troublesome))
  plain = PlainChild {
    level,
    extra: extra.map(word => standard(word)),
    troublesome: troublesome.map(word => standard(word)),
  }

  (Child.new(level, extra_entries, troublesome_entries), plain)
}

// Adds a text or a counted book, sometimes after a book that's refused.
fn Trial.add_any_book(edit self, most_words: Size) {
  if @rng.chance(0.25) { @refuse_a_book() }

  book = @plain.books.size
  most = 1 + @rng.below(most_words)
  cast = if @is_plain { List<Int>() } else { @any_words(min(@language_size, 12), beyond: 2) }
  names = Names.new(@entries_for(cast))
  var words = List<Text>()
  if @rng.chance(0.7) {
    var text = ""
    for word in @any_words(most) {
      text.add(@spell(word) + separators[@rng.below(separators.size)])
      words.push(standard(word))
    }

    expect @library.add_book("Book {book}", text, names) == book
  } else {
    var counted = List<WordUse>()
    for word in @any_words(most) {
      uses = @rng.below(if @rng.chance(0.1) { 40 } else { 3 })
      counted.push(WordUse { word: @entries_for([word])[0], uses: u32(uses) })
      words.grow_by(uses, standard(word))
    }

    expect @library.add_counted_book("Book {book}", counted, names) == book
  }

  @plain.books.push(words)
  @plain.names.push(cast.map(standard))
}

// Its first words are good ones. If the library kept them, it would name later books' words in the
// wrong order.
fn Trial.refuse_a_book(edit self) {
  counted = @any_words(8).map(word => WordUse { word: standard(word), uses: 1 })
  names = Names.new(counted.first_items(if @is_plain { 0 } else { 2 }).map(one => one.word))
  if @rng.chance(0.5) {
    bad = counted + [WordUse { word: "ice cream", uses: 1 }]
    expect @library.add_counted_book("Refused", bad, names) fails NotOneWord { text: "ice cream" }
  } else {
    long = counted + [WordUse { word: "a", uses: 0xffff_ffff }, WordUse { word: "b", uses: 1 }]
    expect @library.add_counted_book("Refused", long, names) fails TooLong { .. }
  }
}

fn Trial.expect_same_counts(self, child: Child, plain_child: PlainChild) {
  (order, heads) = (@plain.word_order(), @plain.heads())
  for book, stumbles in @plain.stumbles(plain_child) {
    expect @library.count_all(book) == tally_of(@plain.books[book])
    expect @library.count_unfamiliar(book, child) == tally_of(stumbles)
    new_words = name_words(stumbles, order)
    expect @library.new_words(book, child) == new_words
    expect @library.new_families(book, child)
      == group_by_head(new_words, @plain.name_heads(book), heads)
    expect @library.names_used(book) == @plain.names_used(book)
  }

  count = @plain.books.size
  expect @library.book_count() == count
  expect @library.count_unfamiliar(count, child) is none
  expect @library.new_words(count, child) is none
}

// A share that's exactly some book's is where rounding would show.
fn Trial.expect_same_recommendations(edit self, child: Child, plain_child: PlainChild) {
  book = @rng.below(@plain.books.size)
  length = @plain.books[book].size
  max_share = if length > 0 and @rng.chance(0.5) {
    Share.new(u32(@plain.stumbles(plain_child)[book].size), u32(length))
  } else {
    Share.percent(u32(@rng.between(0, 100)))
  }

  limit = if @rng.chance(0.2) { @plain.books.size } else { @rng.below(9) }
  expect @library.recommend(child, max_share, limit)
    == @plain.recommend(plain_child, max_share, limit)
  expect @library.recommend(child, max_share, limit, fill: true)
    == @plain.recommend(plain_child, max_share, limit, fill: true)
}

// Grows both libraries, and compares them at each of these sizes. One child stays throughout, so
// their words get numbers along the way, and another is new each time.
fn compare_libraries(seed: u32, language_size: Size, most_words: Size, sizes: [Int]) {
  var trial = Trial.new(seed, language_size, is_plain: each(true, false))
  first = trial.any_child()
  for size in sizes {
    while trial.plain.books.size < size { trial.add_any_book(most_words) }
    for (child, plain_child) in [first, trial.any_child()] {
      trial.expect_same_counts(child, plain_child)
      trial.expect_same_recommendations(child, plain_child)
    }
  }
}

test "counts, new words and recommendations are those that checking every word finds" (seed: u32) {
  language_size = [4, 30, 400][seed % 3]
  compare_libraries(seed, language_size, 3 * language_size, [1, 2, 3, 4, 5, 6, 7, 8])
}

test "answers match the plain version's as books are put on small shelves" (seed: u32) {
  set_time_limit(120s)
  compare_libraries(seed, [4, 30, 400][seed % 3], 60, [255, 256, 257, 512 + seed % 70])
}

test "answers match the plain version's as small shelves are replaced by a large one" {
  set_time_limit(120s)
  compare_libraries(1, each(30, 400), 40, [4095, 4096, 4096 + 256 + 70])
}

fn small_trial(seed: u32) -> Trial {
  var trial = Trial.new(seed, [4, 12, 60][seed % 3], is_plain: false)
  for _ in 0..6 { trial.add_any_book(60) }
  trial
}

test "a filled list begins with the usual one, and has no repeat or book that's too hard" (
  seed: u32,
) {
  var trial = small_trial(seed)
  (child, _) = trial.any_child()
  for percent in [0, trial.rng.between(1, 99), 100] {
    for limit in 0..8 {
      usual = trial.library.recommend(child, Share.percent(u32(percent)), limit)
      filled = trial.library.recommend(child, Share.percent(u32(percent)), limit, fill: true)
      expect filled.first_items(usual.size) == usual
      expect Set.of(filled.map(offer => offer.book)).size == filled.size <= limit
      expect filled.all(offer => 100 * offer.unfamiliar.uses <= percent * offer.running_words)
    }
  }
}

test "a filled list at 100% has every book's count, apart from the empty books" (seed: u32) {
  var trial = small_trial(seed)
  _ = trial.library.add_book("Empty", "1,000")
  (child, _) = trial.any_child()
  library = trial.library
  offers = library.recommend(child, Share.percent(100), limit: library.book_count(), fill: true)
  counts = Map.of(offers, offer => (offer.book, offer.unfamiliar))
  for book in 0..library.book_count() {
    is_empty = library.count_all(book)?.uses == 0
    expect counts.get(book) == if is_empty { none } else { library.count_unfamiliar(book, child) }
  }
}

// Rebuilds the library as README.md says to, but with these families and names.
fn Trial.rebuild(self, families: [Family], names: [List<Text>]) -> Library {
  var rebuilt = Library.new(@plain.teaching_order, Families.new(families))
  for book, given in names {
    words = @library.new_words(book, Child.new(0)) else panic("it was added")
    used = @library.names_used(book) else panic("it was added")
    _ = rebuilt.add_counted_book("Book {book}", words + used, Names.new(given))
  }

  rebuilt
}

fn in_any_order(words: [WordUse]) -> Map<Text, u32> { Map.of(words, one => (one.word, one.uses)) }

test "a rebuilt library gives the same answers, apart from their order" (seed: u32) {
  var trial = small_trial(seed)
  rebuilt = trial.rebuild(trial.plain.families, trial.plain.names)
  (child, _) = trial.any_child()
  answers = [trial.library, rebuilt].map(library => {
    offers = library.recommend(child, Share.percent(100), 10).map(offer => {
      (
        offer.book,
        offer.unfamiliar,
        in_any_order(offer.new_words),
        in_any_order(offer.new_families()),
      )
    })

    (offers, List.filled_by(6, book => (library.count_all(book), library.names_used(book))))
  })

  expect answers[0] == answers[1]
}

test "one book's names never change another book's counts" (seed: u32) {
  var trial = small_trial(seed)
  var names = copy trial.plain.names
  changed = trial.rng.below(names.size)
  names[changed] = trial.any_words(30).map(standard)
  other = trial.rebuild(trial.plain.families, names)
  (child, _) = trial.any_child()
  for book in 0..names.size {
    expect other.count_all(book) == trial.library.count_all(book)
    if book == changed { continue }
    expect other.count_unfamiliar(book, child) == trial.library.count_unfamiliar(book, child)
  }
}

test "with no troublesome words, families and names never make a book harder" (seed: u32) {
  var trial = small_trial(seed)
  (families, names) = (trial.plain.families, trial.plain.names)
  no_names = List.filled(names.size, List<Text>())
  without =
    each(trial.rebuild([], no_names), trial.rebuild([], names), trial.rebuild(families, no_names))
  (any_child, _) = trial.any_child()
  child = Child.new(any_child.level, any_child.extra)
  for book in 0..names.size {
    hard = without.new_words(book, child) else panic("it was added")
    expect (trial.library.new_words(book, child) else panic("it was added")).all(
      new => hard.has(new)
    )
  }
}
