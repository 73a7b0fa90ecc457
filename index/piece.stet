// Counts the words in one core's piece of a text.
//
// Each step goes over a whole stretch of forms before the next begins. That keeps the loops free of
// branches, and lets the processor wait for many lookups at once.
import masks
import ./bits
import ./block { ones_are_counted, ones_before }
import ./breaks
import ./form_table { FormTable, common_words }
import ./forms { Key, Stretch, max_forms, stretch_size }

// A text has at most one form for each two bytes, so a piece of about this size has 16-bit counts.
// A piece with too many forms for those would panic.
pub const max_size = 120_000

const lanes = 32
const stranger: u32 = 0xffff_ffff

type Place = u16 where it < common_words + lanes
type Counts = [u16; common_words + lanes]

pub type Piece {
  // The uses of each common word. The places after those take the forms that aren't to be counted
  // here, which saves a branch. There are several, so that one addition needn't wait for the last.
  pub readonly common: Counts = [0; common_words + lanes],

  // What the steps hand on to each other, for each form of a stretch.
  hashes: [u64; max_forms] = [0; max_forms],
  cached: [u64; max_forms] = [0; max_forms],
  places: [Place; max_forms] = [0; max_forms],

  // The same, for each form that the cache missed.
  missed: [u16; max_forms] = [0; max_forms],
  keys: [Key; max_forms] = [Key { low: 0, high: 0 }; max_forms],
  homes: [Int; max_forms] = [0; max_forms],
  numbers: [u32; max_forms] = [0; max_forms],

  stretch: Stretch = Stretch.new(),

  // The words that aren't common, once for each use.
  pub readonly rare: List<u32> = [],

  // The forms that the table doesn't have, and their uses, in the order that they first came.
  pub readonly strangers: Map<List<u8>, Int> = Map(),
}

pub fn Piece.new() -> Piece { Piece {} }

// Replaces the counts with those of this text, which mustn't begin or end inside a form or a
// break.
pub simd fn Piece.read(edit self, text: [u8], table: FormTable) {
  for edit uses in @common { uses = 0 }
  @rare.clear()
  @strangers.clear()

  var at: Size = 0, form_count = u16(0), joined = List<u8>()
  while at < text.size {
    // This is why no word's count wraps.
    invariant are_at_most(@common, form_count)

    end = at + breaks.join_up_to(text[at..], stretch_size - 64, edit joined)
    unbroken = if joined.is_empty() { text[at..end] } else { joined[..] }
    if unbroken.size <= stretch_size {
      @stretch.read(unbroken, next: text[end..])

      spec earlier = form_count
      form_count += u16(@stretch.count)  // This sum is checked, so the others needn't be.
      miss_count = @look_in_cache(table)
      @start_lookups(miss_count, table)
      @count_places(proof_only(earlier))
      @finish_lookups(miss_count, table, proof_only(form_count - miss_count))
    } else {
      // It ends in a form that's far longer than a word, so it's left to the plain code.
      @strangers.increment(unbroken)
    }

    at = end
  }
}

// Gives each form its place in `common`, lists those that the cache missed, and counts them.
inline fn Piece.look_in_cache(edit self, table: FormTable) -> Size {
  claim @common == old @common and @stretch.count == old @stretch.count
  claim hits(@places[..@stretch.count.ceil_div(lanes) * lanes]) + result == @stretch.count

  count = @stretch.count
  for group in 0..count.ceil_div(8) {
    for k in 0..8 {
      @hashes[8 * group + k] = form_table.short_hash(@stretch.short_form(8 * group + k))
    }
  }

  for group in 0..count.ceil_div(8) {
    for k in 0..8 {
      @cached[8 * group + k] = table.cached(@hashes[8 * group + k])
    }
  }

  var miss_count: Size = 0
  for group in 0..count.ceil_div(lanes) {
    invariant hits(@places[..lanes * group]) + miss_count == min(lanes * group, count)

    spec done = @places[..lanes * group]
    first = lanes * group
    var numbers = [u16(0); lanes]
    for k in 0..lanes {
      numbers[k] = form_table.number_in(@cached[first + k], @hashes[first + k])
    }

    misses = give_places(numbers, min(count - first, lanes), edit @places[first..first + lanes])
    prove @places[..first + lanes] == done + @places[first..first + lanes]
    miss_count = bits.put_positions(misses, u16(first), edit @missed, miss_count)
  }

  miss_count
}

// Gives a place to each of the first `count` forms that has a number, and a spare place to every
// other lane. Returns a bit for each of those forms that has none.
inline fn give_places(numbers: [u16; lanes], count: Size, edit places: [Place]) -> u32 {
  require count <= lanes, places.size == lanes
  proved require every number in numbers { number <= common_words }
  claim hits(places) + u64(result).count_ones() == count

  in_stretch = u32((u64(1) << count) - 1)
  misses = masks.bitmask_x32(k => numbers[k] == common_words)
  spare = misses | ~in_stretch
  for k in 0..lanes {
    places[k] = if (spare >> k) & 1 != 0 { u16(common_words + k) } else { numbers[k] }
  }

  spec missed = misses & in_stretch
  prove every k in 0..lanes {
    Int(places[k] < common_words) + Int(has_bit32(missed, k)) == Int(k < count)
  }

  prove every k in 0..lanes + 1 { hits(places[..k]) + ones_before(missed, k) == min(k, count) }
  proof ones_are_counted(missed)
  misses & in_stretch
}

inline fn Piece.start_lookups(edit self, miss_count: Size, table: FormTable) {
  for i, form in @missed[..miss_count] {
    key = @stretch.key(form)
    home = table.home_of(key)
    table.prefetch(home)
    (@keys[i], @homes[i]) = (key, home)
  }
}

inline fn Piece.count_places(edit self, most: ProofOnly<Int>) {
  spec places = (old @places)[..(old @stretch.count).ceil_div(lanes) * lanes]
  proved require are_at_most(@common, most), most + hits(places) <= u16.max_value()
  claim are_at_most(@common, most + hits(places))

  for group in 0..@stretch.count.ceil_div(8) {
    for k in 0..8 {
      invariant are_at_most(@common, most + hits(places[..8 * group + k]))

      add_use(@places[8 * group + k], edit @common)
    }
  }
}

// Only a spare place can wrap, and those aren't read.
inline fn add_use(place: Size, edit counts: Counts) {
  proved require place >= common_words or counts[place] < u16.max_value()

  counts[place] +%= 1
}

inline fn Piece.finish_lookups(
  edit self,
  miss_count: Size,
  table: FormTable,
  most: ProofOnly<Int>,
) {
  require miss_count <= max_forms
  proved require are_at_most(@common, most), most + miss_count <= u16.max_value()
  claim are_at_most(@common, most + miss_count)

  for i in 0..miss_count {
    @numbers[i] = table.find_key(@keys[i], @homes[i]) else @find_slowly(@missed[i], table)
  }

  var rare_count = 0
  for i in 0..miss_count {
    number = @numbers[i]
    add_use(Int(min(number, common_words)), edit @common)
    @numbers[rare_count] = number
    rare_count += Int((number >= common_words) & (number != stranger))
  }

  @rare.extend(@numbers[..rare_count])
}

fn Piece.find_slowly(edit self, form: Size, table: FormTable) -> u32 {
  bytes = @stretch.form(form)
  if table.find(bytes) is some(number) { return number }
  @strangers.increment(bytes)
  stranger
}

// No word's count is more than this.
spec fn are_at_most(counts: Counts, most: Int) -> Bool {
  every word in 0..common_words { counts[word] <= most }
}

// How many of the places are a word's own.
spec fn hits(places: [Place]) -> Int { places.count(place => place < common_words) }
