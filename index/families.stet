// The word families that a caller supplies, in standard spellings.
//
// They hold words and not numbers, since an untaught word has no number until a book uses it.
import ./spelling { NotOneWord }

// A head word and its other forms, such as jump: jumps, jumped.
pub data Family { head: Text, forms: List<Text> }

// A word is in two families, as head or form, so it wouldn't have one head.
pub data InTwoFamilies { word: Text }

InTwoFamilies is Shown {
  fn text(self) -> Text { "\"{@word}\" is in two families" }
}

pub type Families {
  all: List<Family> = [],

  // The place in `all` of each head's and form's family.
  places: Map<Text, Size> = Map(),
}

pub fn Families.empty() -> Families { Families {} }

// A word may be repeated within its own family.
pub fn Families.new(families: [Family]) -> Families fails NotOneWord | InTwoFamilies {
  var all = List<Family>(), places = Map<Text, Size>()
  for place, family in families {
    head = spelling.one_word(family.head)
    _ = join(head, place, edit places)
    var forms = List<Text>()
    for entry in family.forms {
      form = spelling.one_word(entry)
      if join(form, place, edit places) { forms.push(form) }
    }

    all.push(Family { head, forms })
  }

  Families { all, places }
}

pub inline fn Families.is_empty(self) -> Bool { @places.is_empty() }

// A word in no family is its own head.
pub fn Families.head_of(self, word: Str) -> Str {
  place = @places.get(word) else return word
  @all[place].head
}

// The other forms of a head, once each and as they were listed. Any other word has none.
pub fn Families.forms_of(self, word: Str) -> [Text] {
  place = @places.get(word) else return []
  if @all[place].head == word { @all[place].forms } else { [] }
}

// Puts a word in a family, and returns whether it's new to it.
fn join(word: Str, place: Size, edit places: Map<Text, Size>) -> Bool fails InTwoFamilies {
  if places.get(word) is some(earlier) {
    if earlier != place { fail InTwoFamilies { word } }
    return false
  }

  places[word] = place
  true
}
