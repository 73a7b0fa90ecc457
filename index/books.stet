// The word lists of all the books, one after another in large pages. An allocation for each would
// waste a fifth of its size, and be slower both to make and to reach.
import ./word_list { Tally, WordList }

// Each page is twice the size of the last, up to this. A longer list gets a page to itself.
const first_page_size = 1 << 12
const max_page_size = 1 << 22

type Place { page: u32, start: u32, total: Tally }

pub type Books { pages: List<List<u8>> = [], room: Size = 0, places: List<Place> = [] }

pub fn Books.new() -> Books { Books {} }

pub inline fn Books.count(self) -> Size { @places.size }

pub inline fn Books.total(self, book: Size) -> Tally { @places[book].total }

pub inline fn Books.words(self, book: Size) -> WordList {
  place = @places[book]
  WordList.at(@pages[place.page][place.start..], place.total)
}

// Starts loading what `words` will read.
pub inline fn Books.prefetch(self, book: Size) { @places.prefetch(book) }

// Adds a book that has these rising words, each with the uses at the same position.
pub fn Books.push(edit self, words: [u32], uses: [u32]) {
  size = word_list.packed_size(words, uses)
  if @pages.is_empty() or size > @room { @start_page(size) }
  edit page = @pages[@pages.size - 1]
  start = page.size
  page.grow_by(size, 0)
  @room -= size
  total = word_list.pack(words, uses, edit page[start..])
  @places.push(Place { page: u32(@pages.size - 1), start: u32(start), total })
}

pub fn Books.size_in_bytes(self) -> Int { @pages.sum(page => page.size) }

fn Books.start_page(edit self, least: Size) {
  @room = max(least, min(first_page_size << min(@pages.size, 32), max_page_size))
  var page = List<u8>()
  page.reserve_exact(@room)
  @pages.push(page)
}
