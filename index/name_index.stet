// For a shelf, which books use each name, and how often.
import ./entries { Name }
import ./postings { Sums, max_books }

data Cell { name: Name, place: u16 }

pub type NameIndex {
  // In the order of their names' keys.
  cells: List<Cell>,

  // For proofs: the names of each place's book.
  pub readonly names: ProofOnly<List<List<Name>>>,
}

pub fn NameIndex.new(names: [[Name]]) -> NameIndex {
  require names.size <= max_books

  var cells = List<Cell>()
  cells.reserve_exact(names.sum(own => own.size))
  for place, own in names {
    for name in own { cells.push(Cell { name, place: u16(place) }) }
  }

  cells.sort_by_int(cell => cell.name.key())
  NameIndex { cells, names: proof_only(names.map(own => own)) }
}

// Adds each book's uses of the names that have these rising keys to the sum for its place.
pub fn NameIndex.add_uses(self, keys: [Int], edit sums: Sums) {
  var at: Size = 0
  for key in keys {
    at += @cells[at..].partition_point(cell => cell.name.key() < key)
    while at < @cells.size and @cells[at].name.key() == key {
      sums[@cells[at].place] +%= @cells[at].name.uses
      at += 1
    }
  }
}

pub fn NameIndex.size_in_bytes(self) -> Int { 16 * @cells.size }
