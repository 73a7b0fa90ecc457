// Describes a child, and turns that description into word numbers for one library.
import ./entries { Name, name_keys }
import ./knowledge { Knowledge }
import ./spelling { NotOneWord }
import ./standard
import ./vocabulary { Vocabulary }

// A child knows the first `level` entries of the teaching order and the extra words, apart from the
// troublesome ones. A form that's on neither list goes by its head.
//
// The lists hold words and not numbers, so a Child suits any library, and an extra word still
// counts if it first turns up in a book that's added later.
pub type Child {
  pub readonly level: Size,
  pub readonly extra: List<Text>,
  pub readonly troublesome: List<Text>,
}

pub fn Child.new(level: Size, extra: [Text] = [], troublesome: [Text] = []) -> Child
    fails NotOneWord {
  claim succeeds == (spelling.are_words(extra) and spelling.are_words(troublesome))
  claim if succeeds {
    result.level == level
      and result.extra.size == extra.size
      and result.troublesome.size == troublesome.size
      and (every i, entry in extra { result.extra[i] == spelling.one_word(entry) })
      and every i, entry in troublesome { result.troublesome[i] == spelling.one_word(entry) }
  }

  Child {
    level,
    extra: extra.map(entry => spelling.one_word(entry)),
    troublesome: troublesome.map(entry => spelling.one_word(entry)),
  }
}

// The six steps of README.md, for a word that isn't one of the book's names.
pub spec fn is_unfamiliar(number: u32, child: Child, vocabulary: Vocabulary) -> Bool {
  opaque

  if is_listed(number, child.troublesome, vocabulary) { return true }
  if is_listed(number, child.extra, vocabulary) { return false }
  if is_form_of_listed(number, child.troublesome, vocabulary) { return true }
  if is_form_of_listed(number, child.extra, vocabulary) { return false }
  not is_covered(number, child.level, vocabulary)
}

// The same for a name, which has no family.
pub spec fn is_unfamiliar_name(name: Name, child: Child, vocabulary: Vocabulary) -> Bool {
  opaque

  if is_listed(name.word, child.troublesome, vocabulary) { return true }
  if is_listed(name.word, child.extra, vocabulary) { return false }
  name.is_possessive and is_possessive_of_listed(name.word, child.troublesome, vocabulary)
}

// No level covers more than the last one does.
pub spec fn is_covered(number: u32, level: Size, vocabulary: Vocabulary) -> Bool {
  covered = vocabulary.covered
  number < covered[covered.size - 1] and (level >= covered.size or number < covered[level])
}

pub spec fn is_listed(number: u32, words: [Text], vocabulary: Vocabulary) -> Bool {
  words.any(word => vocabulary.find(word) == number)
}

spec fn is_form_of_listed(number: u32, words: [Text], vocabulary: Vocabulary) -> Bool {
  words.any(head => vocabulary.forms_of(head).has(number))
}

spec fn is_possessive_of_listed(number: u32, words: [Text], vocabulary: Vocabulary) -> Bool {
  words.any(word => vocabulary.find(standard.possessive_of(word)) == number)
}

// A listed word that has no number is in no book, so it can't change a count. Looking up names
// takes time, so that's left out for a library that has none. This isn't a method, since the
// package's callers would see one.
pub fn knowledge_of(child: Child, vocabulary: Vocabulary, has_names: Bool) -> Knowledge {
  claim every number: u32 {
    result.knows(number) != is_unfamiliar(number, child, vocabulary)
  }

  claim if has_names {
    every name: Name {
      result.hard_names.has(name.key()) == is_unfamiliar_name(name, child, vocabulary)
    }
  }

  var extra = numbers_of(child.extra, vocabulary)
  var troublesome = numbers_of(child.troublesome, vocabulary)
  var hard_names = List<Int>()
  if has_names {
    // A name has no family, but a possessive follows its plain name in the same way.
    hard_names =
      name_keys(troublesome, without(possessives_of(child.troublesome, vocabulary), extra))
  }

  if not vocabulary.families.is_empty() {
    // A form follows a troublesome head unless it's extra itself.
    troublesome.append(without(forms_of(child.troublesome, vocabulary), extra))
    extra.append(forms_of(child.extra, vocabulary))
  }

  prove every number: u32 {
    troublesome.has(number)
      == (is_listed(number, child.troublesome, vocabulary)
        or (is_form_of_listed(number, child.troublesome, vocabulary)
          and not is_listed(number, child.extra, vocabulary)))
  }

  Knowledge.new(vocabulary.covered_by(child.level), extra, troublesome, hard_names)
}

fn numbers_of(words: [Text], vocabulary: Vocabulary) -> List<u32> {
  claim every number: u32 { result.has(number) == is_listed(number, words, vocabulary) }

  words.filter_map(word => vocabulary.find(word))
}

// The numbers of the other forms of those words that are heads.
fn forms_of(words: [Text], vocabulary: Vocabulary) -> List<u32> {
  claim every number: u32 {
    result.has(number) == is_form_of_listed(number, words, vocabulary)
  }

  var numbers = List<u32>()
  for word in words { numbers.extend(vocabulary.forms_of(word)) }
  numbers
}

fn possessives_of(words: [Text], vocabulary: Vocabulary) -> List<u32> {
  claim every number: u32 {
    result.has(number) == is_possessive_of_listed(number, words, vocabulary)
  }

  words.filter_map(word => vocabulary.find(standard.possessive_of(word)))
}

fn without(take numbers: List<u32>, left_out: [u32]) -> List<u32> {
  claim every number: u32 {
    result.has(number) == ((old numbers).has(number) and not left_out.has(number))
  }

  if numbers.is_empty() { return numbers }
  unwanted = Set.of(left_out)
  numbers.retain(number => not unwanted.has(number))
  numbers
}
