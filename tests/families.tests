// Word families, as a caller sees them.
import readable { Families, Family, InTwoFamilies, NotOneWord }

fn family(head: Str, forms: [Text]) -> Family { Family { head, forms } }

test "a word in two families is refused, as head or form" {
  (first, second, word) = each(
    (family("leaf", ["leaves"]), family("leave", ["Leaves"]), "leaves"),
    (family("go", ["went"]), family("went", ["wented"]), "went"),
    (family("go", ["goes"]), family("go", ["went"]), "go"),
    (family("go", []), family("go", []), "go"),
  )

  expect Families.new(each([first, second], [second, first])) fails InTwoFamilies { word }
  expect "{InTwoFamilies { word }}" == "\"{word}\" is in two families"
}

test "a repeat within one family is harmless" {
  _ = Families.new([family("go", ["go", "goes", "goes"])])
}

test "a family's entries have to be single words" {
  expect Families.new([family("go", ["good-bye"])]) fails NotOneWord { text: "good-bye" }
  expect Families.new([family("", ["goes"])]) fails NotOneWord { text: "" }
}
