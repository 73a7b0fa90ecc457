// Ranks a shelf's books by the most that each could offer a child, without a skip in any of them.
import masks
import ./band
import ./entries { is_rising }
import ./postings { Sums, max_books }
import ./shelf { Shelf }

// A share as a number that's cheap to compare: the top bits of its float. Rounding can put two
// shares in the wrong order, but only by one grade. Only a share of 0 has the grade 0.
pub type Grade = u16

// A grade for each place on a shelf. It's 0 past the last book.
pub type Grades = [Grade; max_books]

// Loops over the grades take this many at a time.
pub const group_size = 64

// In a book this long, a count plus its correction might not fit an i32.
pub const too_long_to_grade = 1 << 30

// The share mustn't be more than 1.
pub inline fn grade_of(parts: u32, whole: u32) -> Grade { u16(top_bits(F32(parts) / F32(whole))) }

// Gives each book the grade of the highest share that it might have, but no more than `top`. A book
// that's sure to be above `top` gets 0.
pub inline fn grade_books(
  books: Shelf,
  level: u32,
  corrections: Sums,
  top: Grade,
  edit grades: Grades,
) {
  claim every place in 0..books.order.size { grades[place] <= top }

  lengths = books.lengths[..]
  least_beyond = books.least_beyond(level)[..lengths.size]
  most_beyond = books.most_beyond(level)[..lengths.size]
  sums = corrections[..lengths.size]
  edit graded = grades[..lengths.size]
  for place, length in lengths {
    per_word = 1.0 / F32(max(i32.wrap(length), 1))
    least = top_bits(corrected(least_beyond[place], sums[place]) * per_word)
    most = top_bits(corrected(most_beyond[place], sums[place]) * per_word)
    highest = if most_beyond[place] == band.many { u32(top) } else { min(most, u32(top)) }
    possible = if least > top { 0 } else { highest }
    graded[place] = u16.wrap(if length >= too_long_to_grade { u32(top) } else { possible })
  }
}

// Returns a grade from `floor` to `ceiling`, such that at least `wanted` books are graded from it
// to `ceiling` and not many more, or else `floor`. Those books are usually close to the ceiling.
pub inline fn cut_for(grades: [Grade], floor: Grade, ceiling: Grade, wanted: Size) -> Grade {
  claim if floor <= ceiling { floor <= result <= ceiling }

  var low = Int(floor), high = Int(ceiling), reach = 16
  while low < high {
    middle = max(high - reach, high - (high - low) / 2)
    count = count_between(grades, u16(middle), ceiling)
    if wanted <= count <= 2 * wanted { return u16(middle) }
    if count >= wanted { low = middle } else { (high, reach) = (middle - 1, min(4 * reach, high)) }
  }

  u16(low)
}

// Replaces the list with the places whose grades are from `low` to `high`.
pub inline fn list_between(grades: [Grade], low: Grade, high: Grade, edit places: List<u16>) {
  proved require grades.size % group_size == 0, low <= high
  claim lists_between(places, grades, grades.size, low, high)

  places.clear()
  for group in 0..grades.size / group_size {
    some_grades = grades.chunk(group, group_size)
    var chosen = masks.bitmask_x64(k => is_between(some_grades[k], low, high))
    spec first = group * group_size
    spec var done = first
    while chosen != 0 {
      invariant first <= done <= first + group_size
        and lists_between(places, grades, done, low, high)
      invariant every k in 0..group_size {
        has_bit(chosen, k) == (first + k >= done and low <= grades[first + k] <= high)
      }

      place = group * group_size + masks.first_set_bit(chosen)

      places.push(u16(place))
      spec done = place + 1
      chosen = masks.clear_first_set_bit(chosen)
    }
  }
}

// The list has just the places before `end` whose grades are from `low` to `high`, once each.
pub spec fn lists_between(
  places: [u16],
  grades: [Grade],
  end: Int,
  low: Grade,
  high: Grade,
) -> Bool {
  end <= grades.size
    and is_rising(places)
    and (every place in places { place < end and low <= grades[place] <= high })
    and every place in 0..end {
      not (low <= grades[place] <= high) or any one in places { one == place }
    }
}

// A shelf has too few books for a count to wrap. It only sizes a round, so it can't change an
// answer.
inline fn count_between(grades: [Grade], low: Grade, high: Grade) -> Size {
  var counts = [u16(0); group_size]
  for group in 0..grades.size / group_size {
    some_grades = grades.chunk(group, group_size)
    for k in 0..group_size { counts[k] +%= u16(is_between(some_grades[k], low, high)) }
  }

  var count = u16(0)
  for k in 0..group_size { count +%= counts[k] }
  count
}

inline fn is_between(grade: Grade, low: Grade, high: Grade) -> Bool { grade -% low <= high -% low }

// A lower bound can come out below 0, which says no more than 0 does.
inline fn corrected(beyond: u16, correction: u32) -> F32 {
  F32(max(i32.wrap(u32(beyond) +% correction), 0))
}

inline fn top_bits(share: F32) -> u32 { share.bits() >> 14 }
