import ./books { Books }

// The search relies on this to stop early without losing a book. Each of four words takes each of
// its four places in a child's lists, at each level and for each range.
test "a count is returned exactly when it's in the range" {
  entries = List.filled_by(4, i => Entry { word: u32(2 * i), uses: u32(1 << i) })
  var books = Books.new()
  books.push(entries.map(entry => entry.word), entries.map(entry => entry.uses))
  book = books.words(0)
  level = each(0, 3, 4, 7)
  for choice in 0..256 {
    extra = entries.map(entry => entry.word).filter(word => (choice >> word) & 1 == 1)
    troublesome = entries.map(entry => entry.word).filter(word => (choice >> word) & 2 == 2)
    known = Knowledge.new(u32(level), extra, troublesome)
    unfamiliar = entries.filter(entry => {
      troublesome.has(entry.word) or not (entry.word < level or extra.has(entry.word))
    })

    expect known.entries_in_list(book) == unfamiliar
    tally = Tally { words: u32(unfamiliar.size), uses: u32(unfamiliar.sum(entry => entry.uses)) }
    for least in 0..=16 {
      for most in 0..=16 {
        expected: Tally? = if least <= tally.uses <= most { tally } else { none }
        expect known.count_in_list_between(book, least, u32(most)) == expected
      }
    }
  }
}
