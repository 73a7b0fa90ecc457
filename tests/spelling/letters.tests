// Capitals and printers' ligatures, as a caller sees them.
import ./samples { expect_same_word }

test "a word is the same in capitals, beyond English too" {
  (listed, printed) = each(("iki", "İki"), ("ασ’", "ΑΣ’"), ("οδοσ", "ΟΔΟΣ"), ("ſaid", "Said"))
  expect_same_word(listed, printed)
}

test "a word is the same with a printer's ligature, beyond English too" {
  (listed, printed) = each(
    ("ijs", "\u{132}s"),
    ("մնալ", "\u{fb13}ալ"),
    ("سلام", "س\u{fefc}م"),
    ("باب", "\u{fe91}\u{fe8e}\u{fe8f}"),
  )

  expect_same_word(listed, printed)
}
