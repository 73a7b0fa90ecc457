// Counts the words in one core's piece of a text.
//
// Each step goes over a whole stretch of forms before the next begins. That keeps the loops free of
// branches, and lets the processor wait for many lookups at once.
import masks
import ./bits
import ./form_table { FormTable, common_words }
import ./forms { Key, Stretch, max_forms, stretch_size }

// A text has at most one form for each two bytes, so a piece of about this size has 16-bit counts.
pub const max_size = 120_000

const lanes = 32
const stranger: u32 = 0xffff_ffff

type Place = u16 where it < common_words + lanes

pub type Piece {
  // The uses of each common word. The places after those take the forms that aren't to be counted
  // here, which saves a branch. There are several, so that one addition needn't wait for the last.
  pub readonly common: [u16; common_words + lanes] = [0; common_words + lanes],

  // What the steps hand on to each other, for each form of a stretch.
  hashes: [u64; max_forms] = [0; max_forms],
  cached: [u64; max_forms] = [0; max_forms],
  places: [Place; max_forms] = [0; max_forms],

  // The same, for each form that the cache missed.
  missed: [u16; max_forms] = [0; max_forms],
  keys: [Key; max_forms] = [Key { low: 0, high: 0 }; max_forms],
  homes: [Int; max_forms] = [0; max_forms],
  numbers: [u32; max_forms] = [0; max_forms],

  stretch: Stretch = Stretch.new(),

  // The words that aren't common, once for each use.
  pub readonly rare: List<u32> = [],

  // The forms that the table doesn't have, and their uses, in the order that they first came.
  pub readonly strangers: Map<List<u8>, Int> = Map(),
}

pub fn Piece.new() -> Piece { Piece {} }

// Replaces the counts with those of this text, which mustn't begin or end inside a form.
pub simd fn Piece.read(edit self, text: [u8], table: FormTable) {
  for edit uses in @common { uses = 0 }
  @rare.clear()
  @strangers.clear()

  var at: Size = 0
  while at < text.size {
    end = forms.cut_after(text, at + stretch_size - 64)
    if end - at <= stretch_size {
      @stretch.read(text[at..], end - at)
      miss_count = @look_in_cache(table)
      @start_lookups(miss_count, table)
      @count_places()
      @finish_lookups(miss_count, table)
    } else {
      // It ends in a form that's far longer than a word, so it's left to the plain code.
      @strangers.increment(text[at..end])
    }

    at = end
  }
}

// Gives each form its place in `common`, lists those that the cache missed, and counts them.
inline fn Piece.look_in_cache(edit self, table: FormTable) -> Size {
  count = @stretch.count
  for group in 0..count.ceil_div(8) {
    for k in 0..8 {
      @hashes[8 * group + k] = form_table.short_hash(@stretch.short_form(8 * group + k))
    }
  }

  for group in 0..count.ceil_div(8) {
    for k in 0..8 {
      @cached[8 * group + k] = table.cached(@hashes[8 * group + k])
    }
  }

  var miss_count: Size = 0
  for group in 0..count.ceil_div(lanes) {
    first = lanes * group
    var numbers = [u16(0); lanes]
    for k in 0..lanes {
      numbers[k] = form_table.number_in(@cached[first + k], @hashes[first + k])
    }

    in_stretch = u32((u64(1) << min(count - first, lanes)) - 1)
    misses = masks.bitmask_x32(k => numbers[k] == common_words)
    spare = misses | ~in_stretch
    for k in 0..lanes {
      @places[first + k] = if (spare >> k) & 1 != 0 { u16(common_words + k) } else { numbers[k] }
    }

    miss_count = bits.put_positions(misses & in_stretch, u16(first), edit @missed, miss_count)
  }

  miss_count
}

inline fn Piece.start_lookups(edit self, miss_count: Size, table: FormTable) {
  for i, form in @missed[..miss_count] {
    key = @stretch.key(form)
    home = table.home_of(key)
    table.prefetch(home)
    (@keys[i], @homes[i]) = (key, home)
  }
}

// Only the spare places can wrap, here and below.
inline fn Piece.count_places(edit self) {
  for group in 0..@stretch.count.ceil_div(8) {
    for k in 0..8 { @common[@places[8 * group + k]] +%= 1 }
  }
}

inline fn Piece.finish_lookups(edit self, miss_count: Size, table: FormTable) {
  require miss_count <= max_forms

  for i in 0..miss_count {
    @numbers[i] = table.find_key(@keys[i], @homes[i]) else @find_slowly(@missed[i], table)
  }

  var rare_count = 0
  for i in 0..miss_count {
    number = @numbers[i]
    @common[Int(min(number, common_words))] +%= 1
    @numbers[rare_count] = number
    rare_count += Int((number >= common_words) & (number != stranger))
  }

  @rare.extend(@numbers[..rare_count])
}

fn Piece.find_slowly(edit self, form: Size, table: FormTable) -> u32 {
  bytes = @stretch.form(form)
  if table.find(bytes) is some(number) { return number }
  @strangers.increment(bytes)
  stranger
}
