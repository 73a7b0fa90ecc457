// Gives each word a number. The taught words come first, numbered from 0 in the order that a rising
// level covers them. Other words follow in the order that books bring them, beyond every level.
import ./entries { Entry }
import ./families { Families }
import ./form_table { FormTable }
import ./spelling { NotOneWord }

// A form that has only these is its own standard spelling.
const lower_case = ascii_set_where(c => c is 'a'..='z')

pub type Vocabulary {
  // Each word's standard spelling, and the other forms that books have used for it, such as "don’t"
  // for "don't". A standard spelling reads back as itself, so the two kinds never disagree.
  pub readonly forms: FormTable,

  // The standard spellings, one after another, and where each starts and ends.
  spellings: Text = "",
  bounds: List<Size> = [0],

  // For each level up to the length of the teaching order, how many numbers it covers.
  pub readonly covered: List<u32> where it.size > 0 = [0],

  pub readonly families: Families,

  // If there are any families: each word's family, and each family's forms that have numbers so
  // far.
  family_numbers: List<u32?> = [],
  form_numbers: List<List<u32>>,
}
  claim every count in @covered { count <= @covered[@covered.size - 1] }

// Each entry takes a number, and a head's forms follow it unless they came earlier. A word that's
// covered twice keeps its first number, and its second is never found.
pub fn Vocabulary.new(
  teaching_order: [Text],
  take families: Families = Families.empty(),
) -> Vocabulary fails NotOneWord {
  claim succeeds == spelling.are_words(teaching_order)
  claim if succeeds {
    result.covered.size == teaching_order.size + 1 and identical(result.families, old families)
  }

  // Without families, a level covers as many numbers as it does entries.
  claim if succeeds and (old families).is_empty() {
    every level, count in result.covered { count == level }
  }

  var vocabulary = Vocabulary {
    forms: FormTable.new(),
    form_numbers: List.filled(families.count(), []),
    families,
  }

  for entry in teaching_order {
    invariant vocabulary.covered[vocabulary.covered.size - 1] == vocabulary.bounds.size - 1

    word = spelling.one_word(entry)
    _ = vocabulary.add(word)
    for form in copy vocabulary.families.forms_of(word) { _ = vocabulary.find_or_add(form) }
    vocabulary.covered.push(u32(vocabulary.bounds.size - 1))
  }

  vocabulary
}

// The level covers the numbers below this. One that's past the end of the teaching order mustn't
// reach the untaught words.
pub inline fn Vocabulary.covered_by(self, level: Size) -> u32 {
  @covered[min(level, @covered.size - 1)]
}

// The untaught words are numbered from here.
pub inline fn Vocabulary.taught(self) -> u32 { @covered[@covered.size - 1] }

// The word has to be in its standard spelling, here and in `find_or_add`.
pub inline fn Vocabulary.find(self, word: Str) -> u32? { @forms.find(word) }

pub fn Vocabulary.find_or_add(edit self, word: Str) -> u32 { @find(word) else @add(word) }

// Calls visit with the number of each word in a form, and adds those that are new. A form that's
// one word is remembered, so that it needn't be spelled out again.
pub fn Vocabulary.learn(edit self, form: Str, visit: fn(u32)) {
  if form.skip(0, lower_case) == form.size {
    visit(@find_or_add(form))
    return
  }

  var word_count = 0, number = u32(0)
  spelling.each_word(form, word => {
    number = @find_or_add(word)
    word_count += 1
    visit(number)
  })

  if word_count == 1 { @forms.add(form, number) }
}

pub fn Vocabulary.word(self, number: u32) -> Str {
  claim result == @spelling_of(number)

  @spellings[@bounds[number]..@bounds[Int(number) + 1]]
}

// Starts loading these words' spellings and families.
pub fn Vocabulary.prefetch(self, entries: [Entry]) {
  for entry in entries {
    @bounds.prefetch(entry.word)
    @family_numbers.prefetch(entry.word)
  }

  for entry in entries { @spellings.bytes.prefetch(@bounds[entry.word]) }
}

pub inline fn Vocabulary.family_of(self, number: u32) -> u32? {
  if @families.is_empty() { none } else { @family_numbers[number] }
}

// The numbers of a head's other forms. The head needn't have one itself.
pub inline fn Vocabulary.forms_of(self, word: Str) -> [u32] {
  claim if @families.is_empty() { result.is_empty() }

  found = if @find(word) is some(number) { @family_of(number) } else { @families.number_of(word) }
  family = found else return []
  if @families.head(family) == word { @form_numbers[family] } else { [] }
}

pub spec fn Vocabulary.spelling_of(self, number: u32) -> [u8] {
  opaque

  if number + 1 >= @bounds.size { return [] }
  (start, end) = (@bounds[number], @bounds[number + 1])
  if start <= end <= @spellings.size { @spellings[start..end] } else { [] }
}

fn Vocabulary.add(edit self, word: Str) -> u32 {
  number = u32(@bounds.size - 1)
  @spellings.add(word)
  @bounds.push(@spellings.size)
  @forms.add(word, number)
  if not @families.is_empty() { @add_to_family(word, number) }
  number
}

fn Vocabulary.add_to_family(edit self, word: Str, number: u32) {
  found = @families.number_of(word)
  @family_numbers.push(found)
  if found is some(family) and @families.head(family) != word and @find(word) == number {
    @form_numbers[family].push(number)
  }
}
