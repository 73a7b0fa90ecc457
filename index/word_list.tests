import random

const last_number: u32 = 0xffff_ffff

fn packed(entries: [Entry]) -> List<u8> {
  (words, uses) = (entries.map(entry => entry.word), entries.map(entry => entry.uses))
  var bytes = List.filled(packed_size(words, uses), u8(0))
  expect pack(words, uses, edit bytes) == plain_tally(entries)
  bytes
}

fn WordList.entries_between(self, first: u32, last: u32) -> List<Entry> {
  var entries = List<Entry>()
  @append_between(first, last, [], edit entries)
  entries
}

// A list is read differently if there are bytes after it, which mustn't change any answer.
fn expect_agreement(entries: [Entry]) {
  for following in [0, 200] {
    bytes = packed(entries) + List.filled(following, u8(0xa5))
    expect_list_agrees(WordList.at(bytes, plain_tally(entries), proof_only(entries)), entries)
  }
}

// Tries each word in the list, its neighbors and both ends of the range against a plain scan.
fn expect_list_agrees(list: WordList, entries: [Entry]) {
  expect list.entries_between(0, last_number) == entries

  var probes: List<u32> = [0, last_number]
  for entry in entries {
    probes.extend([entry.word -% 1, entry.word, entry.word +% 1])
  }

  for probe in probes {
    expect list.tally_below(probe) == plain_tally(entries.filter(entry => entry.word < probe))
    expect list.tally_of([probe]) == plain_tally(entries.filter(entry => entry.word == probe))
  }

  for probe in probes.first_items(8) + probes.last_items(3) {
    expect list.entries_between(probe, last_number) == entries.filter(entry => entry.word >= probe)
    expect list.entries_between(0, probe) == entries.filter(entry => entry.word <= probe)
  }

  probes.sort()
  probes.dedup()
  for step in [1, 2, 7, 100] {
    wanted = List.filled_by(probes.size.ceil_div(step), i => probes[i * step])
    expect list.tally_of(wanted) == plain_tally(entries.filter(entry => wanted.has(entry.word)))
  }
}

fn plain_tally(entries: [Entry]) -> Tally {
  Tally { words: u32(entries.size), uses: u32(entries.sum(entry => entry.uses)) }
}

test "the layout, worked by hand" {
  bytes =
    packed([Entry { word: 4, uses: 2 }, Entry { word: 5, uses: 1 }, Entry { word: 8, uses: 3 }])

  // The gaps are 4, 0 and 2, which take three planes. The repeats are 1, 0 and 2, which take two.
  expect bytes[..12].load_le32s(field => field) == [8, 0, 12]
  expect bytes[12..14] == [3, 2]
  expect bytes[14..].load_le32s(plane => plane) == [0b000, 0b100, 0b001, 0b001, 0b100]
}

test "skips agree with a scan, at the edges of blocks" {
  size = each(0, 1, 31, 32, 33, 63, 64, 65, 96, 129)
  gap = each(1, 3, 70_000)
  expect_agreement(List.filled_by(size, i => Entry { word: u32(i * gap), uses: u32(1 + i % 5) }))
}

test "skips agree with a scan, at every width of field" {
  width = each(6..=32)

  // The last word is far above the rest, and the first has nearly all of the uses.
  largest = u32((1 << width) - 1)
  var entries = List.filled_by(slots, i => Entry { word: u32(i), uses: 1 })
  entries[slots - 1].word = largest
  entries[0].uses = largest - 31
  stored = packed(entries)[12..14].list()
  expect stored == [u8(u64(largest - 31).bit_width()), u8(u64(largest - 32).bit_width())]
  expect_agreement(entries)
}

test "skips agree with a scan, on uneven lists" (seed: u32, size: u8) {
  var rng = random.new(seed), entries = List<Entry>(), next = 0
  gap_bits = rng.between(0, 24)
  uses_bits = rng.between(0, 23)
  for _ in 0..size {
    next += rng.below(1 << rng.below(gap_bits + 1))
    entries.push(Entry { word: u32(next), uses: u32(1 + rng.below(1 << rng.below(uses_bits + 1))) })
    next += 1
  }

  expect_agreement(entries)
}
