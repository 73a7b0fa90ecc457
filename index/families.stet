// The word families that a caller supplies, in standard spellings.
//
// They hold words and not numbers, since an untaught word has no number until a book uses it.
import ./spelling { NotOneWord }

// A head word and its other forms, such as jump: jumps, jumped.
pub data Family { head: Text, forms: List<Text> }

// A word is in two families, as head or form, so it wouldn't have one head.
pub data InTwoFamilies { word: Text }

InTwoFamilies is Shown {
  fn text(self) -> Text { "\"{@word}\" is in two families" }
}

pub type Families {
  // The heads, one after another, and where each starts and ends. A recommendation reads hundreds,
  // which would miss the cache if each had its own allocation.
  heads: Text = "",
  bounds: List<Size> = [0],

  forms: List<List<Text>> = [],

  // The number of each head's and form's family, counting from 0.
  numbers: Map<Text, u32> = Map(),
}

pub fn Families.empty() -> Families { Families {} }

// A word may be repeated within its own family.
pub fn Families.new(families: [Family]) -> Families fails NotOneWord | InTwoFamilies {
  var all = Families {}
  for family in families {
    number = u32(all.forms.size)
    head = spelling.one_word(family.head)
    _ = join(head, number, edit all.numbers)
    var forms = List<Text>()
    for entry in family.forms {
      form = spelling.one_word(entry)
      if join(form, number, edit all.numbers) { forms.push(form) }
    }

    all.heads.add(head)
    all.bounds.push(all.heads.size)
    all.forms.push(forms)
  }

  all
}

pub inline fn Families.is_empty(self) -> Bool { @numbers.is_empty() }

internal fn Families.count(self) -> Size { @forms.size }

// The word has to be in its standard spelling, here and in `forms_of`.
internal fn Families.number_of(self, word: Str) -> u32? { try @numbers.get(word) }

internal inline fn Families.head(self, family: u32) -> Str {
  @heads[@bounds[family]..@bounds[Int(family) + 1]]
}

// The other forms of a head, once each and as they were listed. Any other word has none.
internal fn Families.forms_of(self, word: Str) -> [Text] {
  number = @numbers.get(word) else return []
  if @head(number) == word { @forms[number] } else { [] }
}

// Puts a word in a family, and returns whether it's new to it.
fn join(word: Str, number: u32, edit numbers: Map<Text, u32>) -> Bool fails InTwoFamilies {
  if numbers.get(word) is some(earlier) {
    if earlier != number { fail InTwoFamilies { word } }
    return false
  }

  numbers[word] = number
  true
}
