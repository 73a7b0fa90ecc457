import random

const last_number: u32 = 0xffff_ffff

// Tries each word in the list, its neighbors and both ends of the range against a plain scan.
fn expect_agreement(entries: [Entry]) {
  list = WordList.pack(entries)
  expect list.entries_from(0) == entries
  expect list.total == plain_tally(entries)

  var probes: List<u32> = [0, last_number]
  for entry in entries {
    probes.extend([entry.word -% 1, entry.word, entry.word +% 1])
  }

  for probe in probes {
    expect list.skip_to(probe).below == plain_tally(entries.filter(entry => entry.word < probe))
    expect list.skip_to(probe).uses
      == plain_tally(entries.filter(entry => entry.word == probe)).uses
  }

  for probe in probes.first_items(8) + probes.last_items(3) {
    expect list.entries_from(probe) == entries.filter(entry => entry.word >= probe)
  }
}

fn plain_tally(entries: [Entry]) -> Tally {
  Tally { words: u32(entries.size), uses: u32(entries.sum(entry => entry.uses)) }
}

test "the layout, worked by hand" {
  list = WordList.pack([
    Entry { word: 4, uses: 2 },
    Entry { word: 515, uses: 1 },
    Entry { word: 517, uses: 3 },
  ])

  // The distances are 513, 2 and 0, which leave two low bits each. The running counts are 2, 3 and
  // 6, which take three more.
  expect list.last_words == [517]
  expect list.blocks == [Block { uses_before: 0, start: 0, low_width: 2, field_width: 5 }]
  expect list.packed[..3] == [128, 0, 0]
  expect list.packed.load_le64(32) == 0b110_00_011_10_010_01
  expect list.size_in_bytes() == 4 + 12 + 32 + 20 + spare_bytes
}

test "skips agree with a scan, at the edges of blocks" {
  size = each(0, 1, 31, 32, 33, 63, 64, 65, 96, 129)
  gap = each(1, 3, 70_000)
  expect_agreement(List.filled_by(size, i => Entry { word: u32(i * gap), uses: u32(1 + i % 5) }))
}

test "skips agree with a scan, at every width of field" {
  width = each(6..=32)

  // The last word is far above the rest, and the first has nearly all of the uses.
  largest = u32((1 << width) - 1)
  var entries = List.filled_by(block_size, i => Entry { word: u32(i), uses: 1 })
  entries[block_size - 1].word = largest
  entries[0].uses = largest - 31
  block = WordList.pack(entries).blocks[0]
  expect block.low_width == max(width - 8, 0) and block.field_width == block.low_width + width
  expect_agreement(entries)
}

test "skips agree with a scan, on uneven lists" (seed: u32, size: u8) {
  var rng = random.new(seed), entries = List<Entry>(), next = 0
  gap_bits = rng.between(0, 24)
  uses_bits = rng.between(0, 23)
  for _ in 0..size {
    next += rng.below(1 << rng.below(gap_bits + 1))
    entries.push(Entry { word: u32(next), uses: u32(1 + rng.below(1 << rng.below(uses_bits + 1))) })
    next += 1
  }

  expect_agreement(entries)
}
