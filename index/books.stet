// The word lists of all the books, one after another in large pages. An allocation for each would
// waste a fifth of its size, and be slower both to make and to reach.
//
// A book's own names are kept apart from its list, since no level or family applies to them.
import ./entries { Entry, Name, is_vocabulary, name_uses, total_uses, zipped }
import ./word_list { Tally, WordList, is_tally_of }

// Each page is twice the size of the last, up to this. A longer list gets a page to itself.
const first_page_size = 1 << 12
const max_page_size = 1 << 22

type Place { page: u32, start: u32, total: Tally, running_words: u32 }

pub type Books {
  pages: List<List<u8>> = [],
  room: Size = 0,
  places: List<Place> = [],

  // The names that each book uses, and how many those are in all.
  pub readonly names: List<List<Name>> = [],
  pub readonly name_count: Size = 0,

  // The entries that each book was added with, which only proofs keep.
  pub readonly lists: ProofOnly<List<List<Entry>>> = proof_only([]),
}
  claim every list in @lists { total_uses(list) <= word_list.max_uses }
  claim @name_count > 0 or every own in @names { own.is_empty() }
  claim @lists.size == @places.size
    and @names.size == @places.size
    and every book, place in @places {
      place.running_words == total_uses(@lists[book]) + name_uses(@names[book])
    }

  // The pages still hold every book's list as it was added.
  claim @lists.size == @places.size
    and every book, place in @places { place.has(@pages, @lists[book]) }

spec fn Place.has(self, pages: [List<u8>], list: [Entry]) -> Bool {
  @page < pages.size
    and @start <= pages[@page].size
    and is_vocabulary(list)
    and is_tally_of(@total, list)
    and word_list.is_packed(pages[@page][@start..], list)
}

// How many running words a book has, including its names.
pub spec fn Books.length_of(self, book: Int) -> Int {
  require 0 <= book < @lists.size
  claim 0 <= result <= word_list.max_uses

  total_uses(@lists[book]) + name_uses(@names[book])
}

// There's one more book, and every earlier one's list and names are identical.
pub spec fn Books.adds_one_to(self, earlier: Books) -> Bool {
  @lists.size == earlier.lists.size + 1
    and @lists[..earlier.lists.size] == earlier.lists
    and @names[..earlier.names.size] == earlier.names
}

pub fn Books.new() -> Books {
  claim result.lists.size == 0

  Books {}
}

pub inline fn Books.count(self) -> Size {
  claim result == @lists.size

  @places.size
}

// Counts the book's list, which leaves out its names.
pub inline fn Books.total(self, book: Size) -> Tally {
  claim book < @lists.size and is_tally_of(result, @lists[book])

  @places[book].total
}

pub inline fn Books.running_words(self, book: Size) -> u32 {
  claim book < @lists.size and result == @length_of(book)

  @places[book].running_words
}

pub inline fn Books.words(self, book: Size) -> WordList {
  claim book < @lists.size and result.entries == @lists[book]

  place = @places[book]
  WordList.at(@pages[place.page][place.start..], place.total, proof_only(@lists[book]))
}

// Starts loading what `words` will read.
pub inline fn Books.prefetch(self, book: Size) { @places.prefetch(book) }

// Adds a book that has these rising words, each with the uses at the same position, and these
// names besides.
pub fn Books.push(edit self, words: [u32], uses: [u32], take names: List<Name> = []) {
  require uses.size == words.size
  claim @lists == old @lists + [zipped(words, uses)] and @names == old @names + [old names]

  size = word_list.packed_size(words, uses)
  if @pages.is_empty() or size > @room { @start_page(size) }
  spec before = @pages
  edit page = @pages[@pages.size - 1]
  start = page.size
  page.grow_by(size, 0)
  @room -= size
  total = word_list.pack(words, uses, edit page[start..])
  prove every book, place in @places { place.has(@pages, @lists[book]) } by {
    word_list.list_stays(
      before[place.page][place.start..],
      @pages[place.page][place.start..],
      @lists[book],
    )
  }

  running_words = u32(total.uses + names.sum(name => name.uses))
  @places.push(Place { page: u32(@pages.size - 1), start: u32(start), total, running_words })
  @name_count += names.size
  @names.push(names)
  @lists = proof_only(@lists + [zipped(words, uses)])
}

pub fn Books.size_in_bytes(self) -> Int { @pages.sum(page => page.size) + 12 * @name_count }

fn Books.start_page(edit self, least: Size) {
  claim @lists == old @lists and @names == old @names

  @room = max(least, min(first_page_size << min(@pages.size, 32), max_page_size))
  var page = List<u8>()
  page.reserve_exact(@room)
  @pages.push(page)
}
