// Word 0 is known and word 1 isn't. The shares repeat, so there are ties across the batches.
fn book_with_number(number: Size) -> Book {
  Book { title: "", words: WordList.pack([0, 1], [u32(40 + number % 61), u32(1 + number % 7)]) }
}

test "searching in batches finds what sorting every book does" {
  books = List.filled_by(each(batch_size, 2 * batch_size + 1), book_with_number)
  var expected = List.filled_by(books.size, number => number)
  expected.retain(number => 20 * (1 + number % 7) <= 41 + number % 61 + number % 7)
  expected.sort_by(number => F64(40 + number % 61) / F64(1 + number % 7))
  for limit in [0, 1, 25, 3000, 1 << 56] {
    found = best(books, Knowledge.new(1, [], []), Share.percent(5), limit)
    expect found.map(each_match => each_match.book) == expected.first_items(limit)
  }
}
