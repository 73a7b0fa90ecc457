// Finds books with only a few words that a particular child doesn't know.
//
// A Library numbers words in teaching order, and keeps just each book's vocabulary. It never needs
// a book's text again once the book has been added.
//
// Each call begins with its claims, whose terms are defined in terms.stet.

pub module

part terms

import parallel
import ./index/books { Books }
import ./index/children
import ./index/counted
import ./index/counting { Counter }
import ./index/entries { Entry, Name, is_in_order, total_uses, with_names }
import ./index/families
import ./index/grouping
import ./index/knowledge { Knowledge, plus_names }
import ./index/names
import ./index/search
import ./index/shelf { Shelf }
import ./index/share
import ./index/shelving
import ./index/shortlist { Match }
import ./index/spelling
import ./index/unfamiliar { Unfamiliar, unknown_in }
import ./index/vocabulary { Vocabulary }
import ./index/word_list { is_tally_of }

// An entry of a word list, such as "ice cream" or "42", isn't exactly one word.
pub type NotOneWord = spelling.NotOneWord

// A book has more running words than the index can count.
pub data TooLong { running_words: Int }

TooLong is Shown {
  fn text(self) -> Text {
    "the book has {@running_words} running words, and the most is {word_list.max_uses}"
  }
}

// A head word and its other forms, as in `Family { head: "jump", forms: ["jumps", "jumped"] }`.
pub type Family = families.Family

// A library's families. `Families.new` takes a list of them, and checks it.
pub type Families = families.Families

// A word is in two families, as head or form.
pub type InTwoFamilies = families.InTwoFamilies

// A book's own names, as in `Names.new(["Mog", "Rose"])`.
pub type Names = names.Names

// Books are numbered from 0, in the order that they were added.
pub type BookNumber = Size

// A number of different words, and how often a book uses them in all.
pub type Tally = word_list.Tally

// A word, and how often a book uses it.
pub type WordUse = grouping.WordUse

// A child's level and personal lists, as in `Child.new(6, extra: ["Mog"], troublesome: ["on"])`.
pub type Child = children.Child

// A limit on how many of a book's running words may be unfamiliar, as in `Share.percent(2)`.
pub type Share = share.Share

pub data Recommendation {
  book: BookNumber,
  title: Text,
  running_words: u32,
  unfamiliar: Tally,
  new_words: List<WordUse>,
  names: List<WordUse> = [],

  // Read this through `new_families()`. It's empty if each new word is its own head, so that a
  // library without families doesn't pay for a second copy of every new word.
  families_if_different: List<WordUse> = [],
}

// What `Library.new_families` gives for this book and child.
pub fn Recommendation.new_families(self) -> [WordUse] {
  if @families_if_different.is_empty() { @new_words } else { @families_if_different }
}

pub type Library {
  vocabulary: Vocabulary,
  titles: List<Text> = [],
  books: Books = Books.new(),
  shelves: List<Shelf> = [],
  counter: Counter = Counter.new(),
}
  claim shelving.are_shelves_of(@shelves, @books)

// Starts an empty library. The teaching order has one word in each entry, first taught first.
pub fn Library.new(teaching_order: [Text], take families: Families = Families.empty()) -> Library
    fails NotOneWord {
  claim succeeds == spelling.are_words(teaching_order)
  claim if succeeds {
    result.books.lists.size == 0
      and result.titles.is_empty()
      and result.vocabulary.covered.size == teaching_order.size + 1
      and identical(result.vocabulary.families, old families)
  }

  // Without families, a level covers as many numbers as it does entries.
  claim if succeeds and (old families).is_empty() {
    every level, count in result.vocabulary.covered { count == level }
  }

  Library { vocabulary: Vocabulary.new(teaching_order, families) }
}

// Indexes a book's text, and returns the book's number. The text isn't kept.
pub fn Library.add_book(
  edit self,
  take title: Text,
  text: Str,
  names: Names = Names.empty(),
) -> BookNumber fails TooLong {
  claim if fails { identical(self, old self) }
  claim if succeeds { @adds_book(old self, result, title) }

  // Only a text of over 8 GB can be refused.
  claim if text.size <= 2 * word_list.max_uses { succeeds }

  if counting.length_if_over(text, word_list.max_uses) is some(running_words) {
    fail TooLong { running_words }
  }

  @counter.add_book(text, edit @vocabulary, edit @books, names)
  @finish_book(title)
}

// Adds a book whose words have been counted already. They can be in any order, and can repeat.
pub fn Library.add_counted_book(
  edit self,
  take title: Text,
  words: [WordUse],
  names: Names = Names.empty(),
) -> BookNumber fails NotOneWord | TooLong {
  spec length = words.sum(entry => entry.uses)
  claim if fails { identical(self, old self) }
  claim if succeeds { @adds_book(old self, result, title) }

  // No use is lost, and only a book that's too long is refused as such.
  claim if succeeds { @books.length_of(result) == length }
  claim if fails TooLong(_) { length > word_list.max_uses }

  // A book of single words that isn't too long is always accepted.
  claim succeeds
    == (length <= word_list.max_uses
      and every entry in words { spelling.one_word(entry.word) succeeds })

  counts = counted.by_spelling(words)
  running_words = words.sum(entry => entry.uses)
  if running_words > word_list.max_uses { fail TooLong { running_words } }

  counted.add_book(counts, edit @vocabulary, edit @books, names)
  @finish_book(title)
}

pub fn Library.book_count(self) -> Size {
  claim result == @books.lists.size

  @books.count()
}

pub fn Library.title(self, book: BookNumber) -> Str? {
  claim (result is not none) == (book < @titles.size)
  claim if result is some(found) { found == @titles[book] }

  try @titles.get(book)
}

// Counts all of a book's words, familiar or not, including its names.
pub fn Library.count_all(self, book: BookNumber) -> Tally? {
  claim (result is not none) == (book < @books.lists.size)
  claim if result is some(tally) {
    is_tally_of(tally, with_names(@books.lists[book], @books.names[book]))
  }

  if book >= @books.count() { return none }
  plus_names(@books.total(book), @books.names[book])
}

// Counts the words of a book that the child doesn't know. Returns none if there's no such book.
pub fn Library.count_unfamiliar(self, book: BookNumber, child: Child) -> Tally? {
  claim (result is not none) == (book < @books.lists.size)
  claim if result is some(tally) { is_tally_of(tally, @unfamiliar_in(book, child)) }

  if book >= @books.count() { return none }
  @books.words(book).prefetch()
  known = @knowledge_of(child)
  Unfamiliar.of(@books, book, known).count()
}

// Names the words of a book that the child doesn't know, in lower case and in the order that a
// rising level covers them. Untaught words come last. Returns none if there's no such book.
pub fn Library.new_words(self, book: BookNumber, child: Child) -> List<WordUse>? {
  claim (result is not none) == (book < @books.lists.size)
  claim if result is some(named) { @spells_in_order(named, @unfamiliar_in(book, child)) }

  if book >= @books.count() { return none }
  known = @knowledge_of(child)
  @spell(Unfamiliar.of(@books, book, known).entries())
}

// Names the head of each new word once, with the total uses of its new words, in the order that
// they first come among those. Returns none if there's no such book.
pub fn Library.new_families(self, book: BookNumber, child: Child) -> List<WordUse>? {
  claim (result is not none) == (book < @books.lists.size)
  claim if result is some(heads) {
    heads.sum(head => head.uses) == total_uses(@unfamiliar_in(book, child))
  }

  if book >= @books.count() { return none }
  known = @knowledge_of(child)
  words = Unfamiliar.of(@books, book, known)
  entries = words.entries()
  heads = grouping.families_if_different(entries, words.names, @vocabulary)
  if heads.is_empty() { @spell(entries) } else { heads }
}

// Lists the names that a book uses, including those with 's, sorted by code point. Returns none if
// there's no such book.
pub fn Library.names_used(self, book: BookNumber) -> List<WordUse>? {
  claim (result is not none) == (book < @books.lists.size)
  claim if result is some(named) { @spells_names(named, @books.names[book]) }

  @spell_names(try @books.names.get(book))
}

// Returns up to `limit` books that have at least one unfamiliar word and don't go over the share.
// Those closest to the share come first, and among equals, those that were added first.
//
// With `fill`, any spare places go to books that have nothing new, in the order that they were
// added. A book that's empty or over the share never takes one.
pub fn Library.recommend(
  self,
  child: Child,
  max_share: Share,
  limit: Size,
  fill: Bool = false,
) -> List<Recommendation> {
  claim result.size <= limit

  // What an offer reports is that book's own count and words, for this child.
  claim every offer in result {
    offer.book < @books.lists.size
      and offer.title == @titles.get(offer.book)
      and offer.running_words == @books.length_of(offer.book)
      and is_tally_of(offer.unfamiliar, @unfamiliar_in(offer.book, child))
      and @spells_in_order(offer.new_words, @unfamiliar_in(offer.book, child))
      and @spells_names(offer.names, @books.names[offer.book])
  }

  // No book is empty or goes over the share. Without filling, each has something to teach.
  claim every offer in result {
    offer.running_words > 0
      and (fill or offer.unfamiliar.uses > 0)
      and offer.unfamiliar.uses * max_share.whole <= max_share.parts * offer.running_words
  }

  // They're in order, and none comes twice.
  claim every i, offer in result {
    every earlier in result[..i] {
      earlier.book != offer.book and @comes_before(earlier.book, offer.book, child)
    }
  }

  // A book that could be offered is only left out if the list is full of better ones.
  claim every book in 0..@books.lists.size {
    is_wanted = @suits(book, child, max_share) or (fill and @has_nothing_new(book, child))
    if is_wanted and not result.any(offer => offer.book == book) {
      result.size == limit and every offer in result { @comes_before(offer.book, book, child) }
    }
  }

  known = @knowledge_of(child)
  var best = search.best(@books, @shelves, known, max_share, limit)
  spec all = search.all_matches(@books, known)
  proof @matches_mean_the_same(known, child, max_share)
  if fill and best.size < limit {
    // Every other book that has something new is over the share.
    best.append(search.with_nothing_new(@books, @shelves, known, limit - best.size))
  }

  prove every found in all {
    is_wanted = shortlist.suits(found, max_share) or (fill and found.has_nothing_new())
    if is_wanted and not best.has(found) {
      best.size == limit and every other in best { shortlist.beats(other, found) }
    }
  }

  offers = parallel.map(best, found => @recommendation_of(found, known))
  prove every i, found in best { offers[i].book == found.book }
  offers
}

// The memory that the books' word lists, names, skip tables and shelves take.
pub fn Library.index_bytes(self) -> Int {
  @books.size_in_bytes() + @shelves.sum(one => one.size_in_bytes())
}

// A filled list begins with exactly the list that the same call gives without filling.
pub proof fn Library.filling_only_adds(self, child: Child, max_share: Share, limit: Size) {
  claim if @recommend(child, max_share, limit) returns usual {
    if @recommend(child, max_share, limit, fill: true) returns filled {
      usual.size <= filled.size and every i, offer in usual { filled[i] == offer }
    }
  }
}

// A child with no troublesome words knows every name, every word that their level covers, and each
// of their extra words.
pub proof fn Library.knows_names_and_covered_words(self, book: BookNumber, child: Child) {
  require book < @books.lists.size, child.troublesome.is_empty()
  claim every entry in @unfamiliar_in(book, child) {
    @books.lists[book].has(entry)
      and not children.is_listed(entry.word, child.extra, @vocabulary)
      and not children.is_covered(entry.word, child.level, @vocabulary)
  }
}

fn Library.knowledge_of(self, child: Child) -> Knowledge {
  claim every book in 0..@books.lists.size {
    unknown_in(@books, book, result) == @unfamiliar_in(book, child)
  }

  children.knowledge_of(child, @vocabulary, has_names: @books.name_count > 0)
}

// The count is taken again from the book's own list, which also gives its different words.
fn Library.recommendation_of(self, found: Match, known: Knowledge) -> Recommendation {
  claim result.book == found.book and result.running_words == found.running_words
  claim result.title == @titles.get(found.book) and found.book < @books.lists.size
  claim is_tally_of(result.unfamiliar, unknown_in(@books, found.book, known))
  claim @spells_in_order(result.new_words, unknown_in(@books, found.book, known))
  claim @spells_names(result.names, @books.names[found.book])

  words = Unfamiliar.of(@books, found.book, known)
  tally = words.count()
  if tally.uses != found.unfamiliar_uses { panic("a shelf disagrees with a book's own list") }
  entries = words.entries()
  Recommendation {
    book: found.book,
    title: @titles[found.book],
    running_words: found.running_words,
    unfamiliar: tally,
    new_words: @spell(entries),
    names: @spell_names(@books.names[found.book]),
    families_if_different: grouping.families_if_different(entries, words.names, @vocabulary),
  }
}

fn Library.spell(self, entries: [Entry]) -> List<WordUse> {
  claim @spells(result, entries) and result.sum(one => one.uses) == total_uses(entries)

  @vocabulary.prefetch(entries)
  entries.map(entry => WordUse { word: @vocabulary.word(entry.word), uses: entry.uses })
}

fn Library.spell_names(self, names: [Name]) -> List<WordUse> {
  claim @spells_names(result, names)

  var spelled = @spell(names.map(name => Entry { word: name.word, uses: name.uses }))
  prove @spells(spelled, with_names([], names))
  spelled.sort_with((a, b) => a.word < b.word)
  spelled
}

// Brings the titles and the shelves up to date with the newest book, and returns its number.
fn Library.finish_book(edit self, take title: Text) -> BookNumber {
  claim @titles == old @titles + [title] and result == @books.lists.size - 1
  claim @books.lists == (old @books).lists and @books.names == (old @books).names

  @titles.push(title)
  shelving.shelve_new_books(edit @shelves, @books, @vocabulary)
  @books.count() - 1
}
