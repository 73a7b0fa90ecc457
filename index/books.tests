fn spread_words(count: Size) -> List<u32> { List.filled_by(count, i => u32(i * (1 + count % 97))) }

// The sizes fill several pages, and one list is longer than the page that it would have had.
test "adding a book changes no other, and each is found again" {
  sizes = [0, 1, 700, 0, 2000, 30_000, 33, 5000, 1025, 1]
  var all = Books.new()
  for size in sizes {
    all.push(spread_words(size), spread_words(size).map(word => word % 9 + 1))
  }

  expect all.pages.size > 2
  for book, size in sizes {
    expected = spread_words(size).map(word => Entry { word, uses: word % 9 + 1 })
    var found = List<Entry>()
    all.words(book).append_between(0, u32.max_value(), [], edit found)
    expect found == expected

    // A skip in a long list narrows the table down by halves first.
    for at in 0..size by 31 {
      expect all.words(book).tally_below(expected[at].word).words == at
    }
  }
}
