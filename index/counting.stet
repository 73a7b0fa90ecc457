// Turns a text into a book's word list, on several cores if it's long enough.
import masks
import sorted/numbers
import ./bits
import ./books { Books }
import ./breaks
import ./form_table { common_words }
import ./names { Names, push_book }
import ./piece { Piece }
import ./spelling
import ./vocabulary { Vocabulary }

// A text that's shorter than this goes to the plain reader, since it isn't worth clearing the fast
// one's counts for.
pub const least_to_scan = 128

// A text that's shorter than this is counted sooner than other cores could join in.
const least_to_share = 12_000
const piece_count = 4

// Only a huge text needs more room than this, and the room is then given back.
const most_kept = 1 << 18

// Scratch space, which is kept between books because setting it up takes as long as a short book.
pub type Counter {
  pieces: List<Box<Piece>> = [],

  // The uses of each common word, and the other words, once for each use.
  common: List<u32> = [],
  rare: List<u32> = [],

  // The book's entries.
  common_used: List<u16> = [],
  words: List<u32> = [],
  uses: List<u32> = [],
}

pub fn Counter.new() -> Counter { Counter {} }

// Returns the text's running words, if it has more than `most`. Each but the last takes two bytes.
pub fn length_if_over(text: Str, most: Size) -> Int? {
  if text.size <= 2 * most { return none }
  var length = 0
  spelling.each_word(text, _ => { length += 1 })
  if length > most { length } else { none }
}

// Adds the text as a book, and its new words to the vocabulary. It mustn't have more running words
// than `word_list.max_uses`.
pub fn Counter.add_book(
  edit self,
  text: Str,
  edit vocabulary: Vocabulary,
  edit books: Books,
  names: Names = Names.empty(),
) {
  claim books.adds_one_to(old books)

  @rare.clear()
  size = if text.size < least_to_scan {
    @count_plainly(text, edit vocabulary)
  } else {
    @count_fast(text, edit vocabulary)
  }

  push_book(edit @words[..size], edit @uses[..size], names, vocabulary, edit books)
  if @rare.size > most_kept { self = Counter.new() }
}

// These two put the text's entries in `words` and `uses`, and return how many there are.
fn Counter.count_plainly(edit self, text: Str, edit vocabulary: Vocabulary) -> Size {
  spelling.each_word(text, word => @rare.push(vocabulary.find_or_add(word)))
  @list_rare(0)
}

fn Counter.count_fast(edit self, text: Str, edit vocabulary: Vocabulary) -> Size {
  @common.clear()
  @common.grow_to(common_words, 0)
  var at: Size = 0
  while at < text.size {
    end = at + breaks.cut_after(text.bytes[at..], piece_count * piece.max_size)
    @add_section(text.bytes[at..end], edit vocabulary)
    at = end
  }

  @list_rare(@list_common())
}

fn Counter.add_section(edit self, text: [u8], edit vocabulary: Vocabulary) {
  count = if text.size < least_to_share { 1 } else { piece_count }
  while @pieces.size < count { @pieces.push(Box.of(Piece.new())) }
  if count == 1 {
    // A parallel loop goes by how long it took last time, so short texts would mislead it.
    @pieces[0].read(text, vocabulary.forms)
    add_counts(@pieces[0].common, edit @common)
  } else {
    // A section only runs over its size to finish a form, along with any breaks in it and the forms
    // that they join on. The last piece's cut runs on in the same way, so it reaches the end.
    size = min(text.size.ceil_div(count), piece.max_size)
    @pieces.parallel_each((k, edit part) => {
      start = if k == 0 { 0 } else { breaks.cut_after(text, k * size) }
      part.read(text[start..breaks.cut_after(text, (k + 1) * size)], vocabulary.forms)
    })

    add_all_counts(@pieces, edit @common)
  }

  // Taking the pieces in order numbers the new words in the order that the text has them.
  for part in @pieces[..count] {
    @rare.extend(part.rare)
    for form, uses in part.strangers {
      vocabulary.learn(form.utf8() else panic("a form has whole characters"), number => {
        if number < common_words {
          @common[number] += u32(uses)
        } else {
          @rare.grow_by(uses, number)
        }
      })
    }
  }
}

// The counts are in other cores' caches, and come sooner if they're all asked for at once.
simd fn add_all_counts(pieces: [Box<Piece>], edit totals: [u32]) {
  require pieces.size == piece_count, totals.size == common_words
  claim every word in 0..common_words {
    totals[word]
      == (old totals)[word]
        + pieces[0].common[word]
        + pieces[1].common[word]
        + pieces[2].common[word]
        + pieces[3].common[word]
  }

  (a, b, c, d) =
    (pieces[0].common[..], pieces[1].common[..], pieces[2].common[..], pieces[3].common[..])
  var has_wrapped = false
  for group in 0..common_words / 32 {
    first = 32 * group
    b.prefetch(first + 512)
    c.prefetch(first + 512)
    d.prefetch(first + 512)
    var sums = [u32(0); 32]
    for k in 0..32 {
      sums[k] = u32(a[first + k]) + b[first + k] + c[first + k] + d[first + k]
    }

    has_wrapped = has_wrapped | add_sums(sums, edit totals[first..first + 32])
  }

  if has_wrapped { too_many_uses() }
}

// The same for one piece.
simd fn add_counts(counts: [u16], edit totals: [u32]) {
  require counts.size >= common_words, totals.size == common_words
  claim every word in 0..common_words { totals[word] == (old totals)[word] + counts[word] }

  var has_wrapped = false
  for group in 0..common_words / 32 {
    first = 32 * group
    var sums = [u32(0); 32]
    for k in 0..32 { sums[k] = counts[first + k] }
    has_wrapped = has_wrapped | add_sums(sums, edit totals[first..first + 32])
  }

  if has_wrapped { too_many_uses() }
}

// Returns whether any total wrapped, since testing each one in turn wouldn't be vector code.
inline fn add_sums(sums: [u32; 32], edit totals: [u32]) -> Bool {
  require totals.size == 32
  claim result or every k in 0..32 { totals[k] == (old totals)[k] + sums[k] }

  for k in 0..32 { totals[k] +%= sums[k] }
  masks.bitmask_x32(k => totals[k] < sums[k]) != 0
}

fn too_many_uses() -> never {
  panic("a book that's too long is refused before it's counted")
}

// These two fill in `words` and `uses`, and return where their entries end.
fn Counter.list_common(edit self) -> Size {
  @common_used.grow_to(common_words + bits.spare, 0)
  @words.grow_to(common_words, 0)
  @uses.grow_to(common_words, 0)
  put_common(@common, edit @common_used, edit @words, edit @uses)
}

fn Counter.list_rare(edit self, start: Size) -> Size {
  numbers.sort_u32s(edit @rare)
  @words.grow_to(start + @rare.size, 0)
  @uses.grow_to(start + @rare.size, 0)
  start + put_rare(@rare, edit @words[start..], edit @uses[start..])
}

// Writes the entries of the common words that are used, and returns how many there are.
simd fn put_common(totals: [u32], edit used: [u16], edit words: [u32], edit uses: [u32]) -> Size {
  require totals.size == common_words

  var count: Size = 0
  for group in 0..common_words / 64 {
    mask = masks.bitmask_x64(k => totals[64 * group + k] != 0)
    count = bits.put_positions(mask, u16(64 * group), edit used, count)
  }

  edit some_words = words[..count]
  edit some_uses = uses[..count]
  for i, word in used[..count] { some_words[i] = word }
  for i, word in used[..count] { some_uses[i] = totals[word] }
  count
}

// The same for the sorted rare words, where each run of one word makes an entry. Each count starts
// as where its run ends, which takes no branch.
simd fn put_rare(rare: [u32], edit words: [u32], edit uses: [u32]) -> Size {
  require words.size == uses.size

  var count = 0, previous = -1
  for i, word in rare {
    count += Int(word != previous)
    (words[count - 1], uses[count - 1]) = (word, u32(i + 1))
    previous = word
  }

  var start = u32(0)
  for edit end in uses[..count] { (end, start) = (end - start, end) }
  count
}
