// Finds a word's number from the bytes of a form.
//
// Nearly every running word comes through here, so a lookup is split into steps that a caller can
// take for many forms at once (piece.stet). There are three places to look, the fastest first.
import ./forms { Key }

// The words that are numbered below this are the common ones, which are most of any text.
pub const common_words = 4096

const cache_bits = 13
const cache_size = 1 << cache_bits

// A form that finds this many slots taken goes in the Map, so that no text can make lookups slow.
const max_probes = 32

const first_slot_count = 64
const multiplier: u64 = 0x9e37_79b9_7f4a_7c15
const multiplier_inverse: u64 = 0xf1de_83e1_9937_733d
const high_multiplier: u64 = 0xff51_afd7_ed55_8ccd

// A key and then a number, with no padding. It's empty if it starts with zeros, as no form does.
type Slot { bytes: [u8; 20] = [0; 20] }

inline fn Slot.new(key: Key, number: u32) -> Slot {
  var slot = Slot {}
  slot.bytes.store_le64(0, key.low)
  slot.bytes.store_le64(8, key.high)
  slot.bytes.store_le32(16, number)
  slot
}

inline fn Slot.key(self) -> Key { Key { low: @bytes.load_le64(0), high: @bytes.load_le64(8) } }

inline fn Slot.number(self) -> u32 { @bytes.load_le32(16) }

pub type FormTable {
  // Some of the common words' forms that have up to 8 bytes, and so have a hash to themselves. The
  // top bits of the hash pick a place, which holds its other bits and then the word's number.
  cache: List<u64> where it.size == cache_size,

  // A hash table of the forms that fit in a key, which is at most 60% full.
  slots: List<Slot>,
  filled: Size = 0,

  others: Map<List<u8>, u32> = Map(),
}

pub fn FormTable.new() -> FormTable {
  FormTable { cache: List.filled(cache_size, 0), slots: List.filled(first_slot_count, Slot {}) }
}

pub inline fn FormTable.find(self, form: [u8]) -> u32? {
  key = Key.of(form)
  @find_key(key, @home_of(key)) else @find_other(form)
}

// A form that the table has already keeps its number.
pub fn FormTable.add(edit self, form: [u8], number: u32) {
  if @find(form) is not none { return }
  key = Key.of(form)
  if form.size <= 8 and number < common_words {
    hash = short_hash(key.low)
    edit cached = @cache[cache_place(hash)]
    if cached == 0 or u64(number) < cached % cache_size {
      cached = (hash <<% cache_bits) | u64(number)
    }
  }

  if form.size > forms.max_key_size {
    @others[form] = number
  } else {
    if 5 * (@filled + 1) > 3 * @slots.size { @grow() }
    @place(Slot.new(key, number))
  }
}

// The multiplier has an inverse, so no two forms of up to 8 bytes have the same hash.
pub inline fn short_hash(bytes: u64) -> u64 {
  claim (result * multiplier_inverse) % (1 << 64) == bytes

  bytes *% multiplier
}

pub inline fn FormTable.cached(self, hash: u64) -> u64 { @cache[cache_place(hash)] }

// Given what's cached for a hash, returns the form's number, or else `common_words`. An empty place
// only matches bytes that start with six zeros, which no form does.
pub inline fn number_in(cached: u64, hash: u64) -> u16 {
  spec is_match = cached >> cache_bits == hash % (1 << (64 - cache_bits))
  claim result == if is_match { min(cached % cache_size, common_words) } else { common_words }

  u16(min(cached ^ (hash <<% cache_bits), common_words))
}

// The slot where the search for a key starts.
pub inline fn FormTable.home_of(self, key: Key) -> Size {
  Int(((key.low ^ (key.high *% high_multiplier)) *% multiplier).mul_high(u64(@slots.size)))
}

pub inline fn FormTable.prefetch(self, home: Size) { @slots.prefetch(home) }

// Looks in the hash table alone. If that doesn't have the key, `find` may still know its form.
pub inline fn FormTable.find_key(self, key: Key, home: Size) -> u32? {
  var at = home, probes = 0
  loop {
    slot = @slots[at]
    if slot.key().low == 0 { return none }
    if (slot.key().low ^ key.low) | (slot.key().high ^ key.high) == 0 { return slot.number() }
    probes += 1
    if probes == max_probes { return none }
    at = @after(at)
  }
}

fn FormTable.find_other(self, form: [u8]) -> u32? { try @others.get(form) }

inline fn cache_place(hash: u64) -> Size { Int(hash >> (64 - cache_bits)) }

inline fn FormTable.after(self, at: Size) -> Size {
  if at + 1 == @slots.size { 0 } else { at + 1 }
}

fn FormTable.place(edit self, slot: Slot) {
  var at = @home_of(slot.key())
  for _ in 0..max_probes {
    if @slots[at].key().low == 0 {
      @slots[at] = slot
      @filled += 1
      return
    }

    at = @after(at)
  }

  @others[slot.key().form()] = slot.number()
}

// The low numbers are placed first, so that the likeliest words are found at the first try.
fn FormTable.grow(edit self) {
  slots = replace(edit @slots, List.filled(@slots.size * 3 / 2, Slot {}))
  @filled = 0
  for is_likely in [true, false] {
    for slot in slots {
      if (slot.key().low != 0) & ((slot.number() < 4 * common_words) == is_likely) { @place(slot) }
    }
  }
}
