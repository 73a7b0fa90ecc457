// Decides which books go on which shelves, as a library grows.
import ./band
import ./books { Books }
import ./postings
import ./shelf { Shelf }
import ./vocabulary { Vocabulary }

// New books are put on a small shelf once there are enough of them, and searched one by one until
// then. Small shelves are in turn replaced by a large one, which is quicker to search.
pub const small_shelf = 256
pub const large_shelf = postings.max_books

// The shelves hold the first books, in order.
pub spec fn are_shelves_of(shelves: [Shelf], books: Books) -> Bool {
  every i, one in shelves {
    one.is_of(books)
      and one.first_book
        == if i == 0 { 0 } else { shelves[i - 1].first_book + shelves[i - 1].order.size }
  }
}

pub inline fn shelved_count(shelves: [Shelf]) -> Size {
  last = shelves.last() else return 0
  last.first_book + last.order.size
}

// Builds the shelf that the newest book completes, if there is one.
pub fn shelve_new_books(edit shelves: List<Shelf>, books: Books, vocabulary: Vocabulary) {
  proved require are_shelves_of(shelves, books)
  claim are_shelves_of(shelves, books)

  count = books.count()
  if count % small_shelf != 0 { return }
  size = if count % large_shelf == 0 { large_shelf } else { small_shelf }
  while shelved_count(shelves) > count - size { shelves.pop() }

  first = shelved_count(shelves)
  density = if vocabulary.families.is_empty() { band.usual_density } else { band.family_density }
  shelves.push(Shelf.new(books, first, count - first, vocabulary.taught(), density))
}
