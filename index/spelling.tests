fn words_of(text: Str) -> Text {
  var words = List<Text>()
  each_word(text, word => words.push(word))
  words.join(" ")
}

test words_of {
  ""                                => ""
  "The cat, the HAT.\r\nThe end"    => "the cat the hat the end"
  "well-known—and_more"             => "well known and more"
  "Don't, don’t, donʼt"             => "don't don't don't"
  "'Hello,' said the dogs' ‘owner’" => "hello said the dogs owner"
  "rock'n'roll a''b"                => "rock'n'roll a b"
  "page 12, the 3rd of 1,000, R2D2" => "page the 3rd of r2d2"
  "CAFÉ cafe\u{301} cafe"           => "café café cafe"
  "Straße ΟΔΟΣ"                     => "straße οδος"
  "किताब पढ़ो"                       => "किताब पढ़ो"
  "\u{feff}ele\u{ad}phant"          => "elephant"
  "one\u{200b}two\u{a0}three🐈four" => "one two three four"
  "\u{fb01}sh \u{301}and"           => "fish and"
}

test "a list's entry has to be one word" {
  expect one_word(" Mr. ") == "mr"
  text = each("", "42", "ice cream", "good-bye")
  expect one_word(text) fails NotOneWord { .. }
}

// Otherwise a new word that a child has learned couldn't be added to their extra words.
fn expect_words_read_back(text: Str) {
  var words = List<Text>()
  each_word(text, word => words.push(word))
  for word in words { expect one_word(word) == word }
}

test "a word that was found reads back as itself" (text: Text) {
  expect_words_read_back("A {text}")
}

test "that holds for each character that's in common use" {
  for code in 0..0x1_0000 {
    c = Char.of(u32(code)) else continue
    expect_words_read_back("{c} A'{c}e")
  }
}
