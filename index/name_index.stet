// For a shelf, which books use each name, and how often.
import ./entries { Name, is_rising, name_uses, names_among }
import ./postings { Sums, max_books }

data Cell { name: Name, place: u16 }

pub type NameIndex {
  cells: List<Cell>,

  // For proofs: the names of each place's book.
  pub readonly names: ProofOnly<List<List<Name>>>,
}
  claim @names.size <= max_books and is_permutation(@cells, cells_of(@names, @names.size))
  claim every i in 0..@cells.size {
    every j in 0..i { @cells[j].name.key() <= @cells[i].name.key() }
  }

pub fn NameIndex.new(names: [[Name]]) -> NameIndex {
  require names.size <= max_books
  claim result.names.size == names.size and every place, own in names { result.names[place] == own }

  spec all: List<List<Name>> = names.map(own => own)
  var cells = List<Cell>()
  cells.reserve_exact(names.sum(own => own.size))
  for place, own in names {
    invariant cells == cells_of(all, place)

    cells.append(own.map(name => Cell { name, place: u16(place) }))
  }

  cells.sort_by_int(cell => cell.name.key())
  NameIndex { cells, names: proof_only(all) }
}

// Adds each book's uses of the names that have these rising keys to the sum for its place.
pub fn NameIndex.add_uses(self, keys: [Int], edit sums: Sums) {
  proved require is_rising(keys)
  claim every place, own in @names {
    sums[place] == ((old sums)[place] + name_uses(names_among(own, keys))) % (1 << 32)
  }

  var at: Size = 0
  for key in keys {
    invariant at <= @cells.size and has_added(@cells[..at], keys, old sums, sums)

    spec from = at
    at += @cells[at..].partition_point(cell => cell.name.key() < key)
    proof none_are_added(@cells, from, at, keys, old sums, sums)
    while at < @cells.size and @cells[at].name.key() == key {
      invariant at <= @cells.size and has_added(@cells[..at], keys, old sums, sums)

      sums[@cells[at].place] +%= @cells[at].name.uses
      at += 1
    }
  }

  proof none_are_added(@cells, at, @cells.size, keys, old sums, sums)
  prove every place, own in @names {
    sums[place] == ((old sums)[place] + name_uses(names_among(own, keys))) % (1 << 32)
  } by {
    cells_have_names(@names, @names.size, place, keys)
  }
}

pub fn NameIndex.size_in_bytes(self) -> Int { 16 * @cells.size }

// The cells of the first books, book by book.
spec fn cells_of(names: [List<Name>], count: Int) -> List<Cell> {
  if not (0 < count <= min(names.size, max_books)) { return [] }
  cells_of(names, count - 1) + names[count - 1].map(name => Cell { name, place: u16(count - 1) })
}

spec fn uses_at(cells: [Cell], place: Int, keys: [Int]) -> Int {
  cells.sum(cell => if cell.place == place and keys.has(cell.name.key()) {
    cell.name.uses
  } else {
    0
  })
}

// Each book's sum has gained the uses that these cells give it.
spec fn has_added(cells: [Cell], keys: [Int], before: Sums, after: Sums) -> Bool {
  every place in 0..max_books {
    after[place] == (before[place] + uses_at(cells, place, keys)) % (1 << 32)
  }
}

proof fn none_are_added(cells: [Cell], from: Int, to: Int, keys: [Int], first: Sums, sums: Sums) {
  require 0 <= from <= to <= cells.size, has_added(cells[..from], keys, first, sums)
  require every j in from..to { not keys.has(cells[j].name.key()) }
  claim has_added(cells[..to], keys, first, sums)
}

proof fn cells_have_names(names: [List<Name>], count: Int, place: Int, keys: [Int]) {
  require 0 <= count <= names.size <= max_books, 0 <= place < names.size
  claim uses_at(cells_of(names, count), place, keys)
    == if place < count { name_uses(names_among(names[place], keys)) } else { 0 }

  if count > 0 { cells_have_names(names, count - 1, place, keys) }
}
