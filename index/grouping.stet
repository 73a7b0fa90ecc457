// Groups a book's new words by their heads.
//
// A recommendation has hundreds of new words, and looking each one up by its spelling would take
// longer than the search. So they're grouped by number, and only names need their spellings.
import ./entries { Entry, Name, total_uses }
import ./standard
import ./vocabulary { Vocabulary }

// A word, and how often a book uses it.
pub data WordUse { word: Text, uses: u32 }

// Returns each head once, with its words' uses, in the order that they first come. The list is
// empty if each word is its own head, since the families are then just the words. `names` has those
// of the words that are the book's names.
pub fn families_if_different(
  words: [Entry],
  names: [Name],
  vocabulary: Vocabulary,
) -> List<WordUse> {
  claim result.is_empty() or result.sum(group => group.uses) == total_uses(words)

  possessives = Map.of(names, name => (name.word, name.is_possessive))
  has_other_heads = words.any(entry => {
    possessives.get(entry.word) else is_form(entry.word, vocabulary)
  })

  if not has_other_heads { return [] }

  // Each family's place in the groups, counted from 1. Clearing this is quicker than using a Map.
  var places = List.filled(vocabulary.families.count(), u32(0)), groups = List<WordUse>()
  groups.reserve(words.size)
  for at, entry in words {
    invariant groups.sum(group => group.uses) == total_uses(words[..at])

    if possessives.get(entry.word) is some(is_possessive) {
      name = vocabulary.word(entry.word)
      head = if is_possessive { standard.owner_of(name) } else { copy name }
      groups.push(WordUse { word: head, uses: entry.uses })
    } else if vocabulary.family_of(entry.word) is some(family) {
      if places[family] == 0 {
        groups.push(WordUse { word: vocabulary.families.head(family), uses: 0 })
        places[family] = u32(groups.size)
      }

      groups[places[family] - 1].uses += entry.uses
    } else {
      groups.push(WordUse { word: vocabulary.word(entry.word), uses: entry.uses })
    }
  }

  // A name may share its head with its possessive, or with a family's forms.
  if names.is_empty() { groups } else { merged(groups) }
}

fn is_form(word: u32, vocabulary: Vocabulary) -> Bool {
  vocabulary.family_of(word) is some(family)
    and vocabulary.families.head(family) != vocabulary.word(word)
}

fn merged(groups: [WordUse]) -> List<WordUse> {
  claim result.sum(group => group.uses) == groups.sum(group => group.uses)

  var totals = Map<Text, u32>()
  for at, group in groups {
    invariant totals.values().sum() == groups[..at].sum(done => done.uses)

    totals.get_or_insert(group.word, 0) += group.uses
  }

  totals.map((word, uses) => WordUse { word, uses })
}
