// Word families, as a caller sees them.
import readable { Child, Families, InTwoFamilies, Library, NotOneWord, Share, Tally }
import ./helpers { family, listed, new_families, new_words }

fn library_of(text: Str) -> Library {
  families = Families.new([
    family("jump", ["jumps", "jumped", "jumping"]),
    family("say", ["says", "said"]),
    family("fox", ["foxes"]),
  ])

  var library = Library.new(["the", "said", "jump", "cat", "say", "jumped"], families)
  _ = library.add_book("A book", text)
  library
}

const foxes = "The foxes jumped. The cat jumps. The fox said jump, jumping."

test "a level covers a head's forms, which still count and are named separately" {
  library = library_of(foxes)
  expect library.count_all(0) == Tally { words: 9, uses: 11 }
  expect new_words(library, 0, Child.new(3)) == "cat, foxes, fox"
  expect library.recommend(Child.new(3), Share.percent(28), 5).map(offer => offer.book) == [0]
  expect library.recommend(Child.new(3), Share.percent(27), 5).is_empty()
  expect new_words(library, 0, Child.new(0))
    == "the 3, said, jump, jumps, jumped, jumping, cat, foxes, fox"
}

test "a word's own place on a child's lists comes before its head's" {
  library = library_of(foxes)
  child = Child.new(6, extra: ["fox", "jumps"], troublesome: ["jump"])
  expect new_words(library, 0, child) == "jump, jumped, jumping"

  other = Child.new(6, extra: ["foxes"], troublesome: ["jumped"])
  expect new_words(library, 0, other) == "jumped, fox"
}

test "a form that's taught before its head says nothing about the rest of its family" {
  library = library_of("said say says")
  expect new_words(library, 0, Child.new(2)) == "say, says"
  expect new_words(library, 0, Child.new(5)) == ""
}

test "new families have each head once, in the order of the new words" {
  (text, child, expected) = each(
    (foxes, Child.new(3), "cat, fox 2"),
    (foxes, Child.new(0), "the 3, say, jump 4, cat, fox 2"),
    (foxes, Child.new(6, extra: ["fox", "jumps"], troublesome: ["jump"]), "jump 3"),
    (foxes, Child.new(6, extra: ["foxes"], troublesome: ["jumped"]), "jump, fox"),
    (foxes, Child.new(3, extra: ["foxes"]), "cat, fox"),
    ("said say says", Child.new(2), "say 2"),
    ("foxes", Child.new(6), "fox"),
  )

  library = library_of(text)
  expect new_families(library, 0, child) == expected
  offers = library.recommend(child, Share.percent(100), 5)
  expect offers.map(offer => listed(offer.new_families())) == [expected]
}

test "a book with nothing new has no new families, and a missing one has no answer" {
  library = library_of("said say says")
  expect new_families(library, 0, Child.new(5)) == ""
  expect library.new_families(1, Child.new(5)) is none
}

test "a head that's untaught and in no book still counts on a child's lists" {
  library = library_of("foxes")
  expect new_words(library, 0, Child.new(1 << 40)) == "foxes"
  expect new_words(library, 0, Child.new(0, extra: ["Fox"])) == ""
  expect new_words(library, 0, Child.new(0, extra: ["Fox"], troublesome: ["fox"])) == "foxes"
}

test "a word in two families is refused, as head or form" {
  (first, second, word) = each(
    (family("leaf", ["leaves"]), family("leave", ["Leaves"]), "leaves"),
    (family("go", ["went"]), family("went", ["wented"]), "went"),
    (family("go", ["goes"]), family("go", ["went"]), "go"),
    (family("go", []), family("go", []), "go"),
  )

  expect Families.new(each([first, second], [second, first])) fails InTwoFamilies { word }
  expect "{InTwoFamilies { word }}" == "\"{word}\" is in two families"
}

test "a repeat within one family is harmless" {
  var library = Library.new(["go"], Families.new([family("go", ["go", "goes", "goes"])]))
  book = library.add_book("Go", "Goes, go!")
  expect new_words(library, book, Child.new(0)) == "go, goes"
  expect new_words(library, book, Child.new(1)) == ""
}

test "a family's entries have to be single words" {
  expect Families.new([family("go", ["good-bye"])]) fails NotOneWord { text: "good-bye" }
  expect Families.new([family("", ["goes"])]) fails NotOneWord { text: "" }
}

type FewWords = List<u8> where 1 <= it.size <= 4
type FewFamilies = List<FewWords> where it.size <= 4

test "families are refused exactly when they share a word" (numbers: FewFamilies) {
  groups = numbers.map(group => group.map(number => "w{number % 16}"))
  given = groups.map(words => family(words[0], words[1..]))
  shared = groups.join([]).filter(word => groups.count(words => words.has(word)) > 1)
  _ = Families.new(given) catch InTwoFamilies { word } {
    expect shared.has(word)
    return
  }

  expect shared.is_empty()
}
