# readable

This is a Stet package for a reading service that wants to offer each child books that are just a little hard. You give it the order in which words are taught, and the texts of your books. It reads each book once, and keeps a compact index of its vocabulary. From that alone, it finds the books with only a few words that a particular child doesn't know, and names those words.

## Recommending books

In your own Stet project, add the package with `stet add PATH/TO/THIS/FOLDER books/readable`. Save this program there as try.stet, and run it with `stet run try.stet`. Every example on this page is a whole program that runs in the same way.

```stet
import books/readable { Child, Library, Share }

fn main() {
  // The words, in the order that they're taught.
  var library = Library.new(["the", "a", "cat", "sat", "on", "mat", "dog", "ran"])
  _ = library.add_book("Mog", "Mog the cat sat on the mat. The dog ran.")
  _ = library.add_book("The Storm", "Thunder rolled across the valley.")

  // This child knows the first six words and "Mog", but struggles with "on".
  child = Child.new(level: 6, extra: ["Mog"], troublesome: ["on"])
  for offer in library.recommend(child, Share.percent(30), limit: 10) {
    words = offer.new_words.map(new => new.word).join(", ")
    Console.print("{offer.title}: {offer.unfamiliar.uses} of {offer.running_words} ({words})")
  }
}
```

That prints `Mog: 3 of 10 (on, dog, ran)`. A book's running words are all of its words, counting each repeat. The child would stumble on 3 of this book's 10, which is within the share of 30%. "The Storm" is too hard, so it isn't offered.

demo/main.stet is a longer example. In this folder, `stet run demo/main.stet` runs it.

## The calls

| Call | What it does |
|-|-|
| `Library.new(teaching_order, families)` | Starts an empty library. The families can be left out. |
| `add_book(title, text, names)` | Indexes a text, and returns the book's number, counting from 0. The names can be left out. |
| `add_counted_book(title, words, names)` | Does the same for words that you've counted yourself. |
| `Families.new(families)`, `Names.new(names)` | Check a library's word families, and a book's own names. |
| `Child.new(level, extra, troublesome)` | Describes a child who knows the first `level` entries of the teaching order and the extra words, but not the troublesome ones. |
| `Share.percent(2)`, `Share.new(1, 200)` | Give an exact share of a book's running words. One that's over 100%, or out of 0, panics. |
| `recommend(child, max_share, limit, fill)` | Returns the books that have something new and don't go over the share, each with its `new_words`, `new_families()` and `names`. The closest to the share come first, and ties go to the book that was added first. |
| `count_unfamiliar(book, child)` | Counts the different `words` that the child doesn't know, and their `uses` in all. |
| `new_words(book, child)` | Lists those words and their uses, in the order that a rising level covers them, with untaught ones last. |
| `new_families(book, child)` | Lists the head of each new word once, with the total uses of its new words. |
| `names_used(book)` | Lists the names that the book uses, including those with 's, and their uses, sorted by code point. |
| `title(book)`, `count_all(book)`, `book_count()` | Say what the library holds. |
| `index_bytes()` | Gives the size of the books' lists, names and shelves, without the titles or the table of words. |

A call that takes a book's number returns none if there's no such book. Each entry of a word list has to be exactly one word, so "ice cream" and "good-bye" fail with `NotOneWord`. A book of more than 4,294,967,295 running words fails with `TooLong`.

## Limits that you'll meet

- **A book that's added twice can be offered twice.** The package doesn't compare titles or texts, so each copy gets a number of its own. No book can be removed, except by rebuilding the library.
- **A name covers only itself and its 's.** With the name "Mog", a child knows "Mog" and "Mog's", but "Mogs" and "Mog'll" are new words.
- **Text without spaces has to be split first.** Put spaces between the words of Chinese, Japanese or Thai, or else "我喜欢猫" is read as one word.
- **A text has to be plain.** Markup is read as words, so `<p>The&nbsp;cat</p>` would teach "p" and "nbsp".

## Families and names

A child who knows "jump" can read "jumped", and a character's name is simply read out. You supply both, and the package guesses neither.

```stet
import books/readable { Child, Families, Family, Library, Names, Share, WordUse }

fn main() {
  families = Families.new([Family { head: "jump", forms: ["jumps", "jumped"] }])
  var library = Library.new(["the", "cat", "jump"], families)
  _ = library.add_book("Mog", "Mog jumped. Mog’s cat jumps.", Names.new(["Mog"]))

  for offer in library.recommend(Child.new(level: 2), Share.percent(40), limit: 10) {
    Console.print("New words: {listed(offer.new_words)}")
    Console.print("New families: {listed(offer.new_families())}")
    Console.print("Names: {listed(offer.names)}")
  }
}

fn listed(words: [WordUse]) -> Text { words.map(one => "{one.word} {one.uses}").join(", ") }
```

At level 3, nothing in that book would be new. At level 2, the program prints this:

```text
New words: jumps 1, jumped 1
New families: jump 2
Names: mog 1, mog's 1
```

A word in no family is its own head, and a word in two families fails with `InTwoFamilies`. A level covers a form from its head's place, or from its own if that's earlier. In its own book alone, a name leaves any family and is its own head, and the name with 's is a name that has it as its head. Case doesn't matter for names, so in a book where Rose is a name, the flower is too, and counts as known.

The first of these six steps that applies says whether a child knows a word:

1. If the word is troublesome, it's unfamiliar.
2. If the word is extra, it's known.
3. If its head is troublesome, it's unfamiliar.
4. If its head is extra, it's known.
5. If it's one of this book's names, or the level covers it, it's known.
6. Otherwise it's unfamiliar.

## Filling a short list

A small library may have few books that teach a child something, or none. To fill the spare places, pass `fill: true`:

```stet
import books/readable { Child, Library, Share }

fn main() {
  var library = Library.new(["the", "cat", "sat", "on", "mat"])
  _ = library.add_book("Easy", "The cat sat.")
  _ = library.add_book("Just right", "The cat sat on the rug.")
  _ = library.add_book("Too hard", "Thunder rolled.")

  for offer in library.recommend(Child.new(level: 5), Share.percent(20), limit: 10, fill: true) {
    Console.print("{offer.title}: {offer.unfamiliar.uses} of {offer.running_words}")
  }
}
```

That prints `Just right: 1 of 6`, and then `Easy: 0 of 3`. The list begins with exactly the books that you'd get without filling. After them come the books in which the child knows every word, in the order that they were added. Each is an ordinary recommendation, whose `unfamiliar.uses` is 0.

A book that's over the share never takes a spare place, however near it is, and nor does an empty one. So a filled list can still be short. To offer harder books, raise the share.

## Counting a whole library

Each call of `count_unfamiliar` looks up the child's lists again, so calling it for every book is slow if those are long. Ask for one filled list instead, as in the last example, but with `Share.percent(100)` and `limit: library.book_count()`. That leaves out empty books, which have no words to count. It has every other book once, the hardest first.

With 50,000 of the benchmark's books, 20,000 families and a child with 5,500 listed words, the list took 1.3 s, and counting book by book took 9.5 s. The list also names every book's new words. There were 21 million of those, and the program peaked at 2.2 GB.

## Rebuilding a library

A library lives in memory, and only grows. To rebuild one without the texts, start it with the same teaching order and families, and add each book's saved words with the names that you gave for it:

```stet
import books/readable { Child, Library, Names }

const teaching_order: List<Text> = ["the", "cat", "sat"]
const given_names: List<Text> = ["Mog"]

fn main() {
  var library = Library.new(teaching_order)
  book = library.add_book("Mog", "Mog's cat sat. The cat purred.", Names.new(given_names))

  // Save these two lists, along with the title and the names.
  words = library.new_words(book, Child.new(level: 0)) else panic("no such book")
  used = library.names_used(book) else panic("no such book")

  var rebuilt = Library.new(teaching_order)
  number = rebuilt.add_counted_book("Mog", words + used, Names.new(given_names))
  tally = rebuilt.count_all(number) else panic("no such book")
  Console.print("{tally.words} different words, {tally.uses} running words")
}
```

That prints `5 different words, 6 running words`. The two lists are the book's whole vocabulary, and every answer is the same apart from the order of untaught words. Save the names as you gave them, since `names_used` can't stand in for them: for a book that only says "Mog's", it leaves out "Mog", which is that word's head.

## What counts as a word

Books and word lists follow the same rules. These are the main ones, and NOTES.md has the finer points.

- **A word is a run of letters and digits** with at least one letter, and may have apostrophes inside.
- **A comma, full stop or colon between two digits** from 0 to 9 is part of the word. So "1,000th" and "10:30am" are each one word, and "1,000" is none.
- **Case doesn't matter,** and words are named in lower case. But I is always read as i and SS as ss, never as the Turkish ı or the German ß.
- **Marks that help a beginner are ignored,** and words are named without them. Those are Hebrew's points, Arabic's vowel marks and stretching stroke, and the stress mark on a Cyrillic vowel, so "ко́шка" is "кошка". Words that differ only in those marks are one word, and the package doesn't guess between them: a child who knows "за́мок" (castle) counts as knowing "замо́к" (lock), and the two can't be in different families.
- **Every other accent matters,** so "ΓΑΤΑ", whose capitals drop the accent, isn't "γάτα".
- **A word that's broken by a hyphen at the end of a line or a page is read as one,** so "ele-" with "phant" on the next line is "elephant". A form feed marks a new page, and may have blank lines around it. Any other blank line keeps the two sides apart, and so does a page number or a heading between them, so take those out first. A text can't show whether that hyphen was a real one, so it's always dropped: "well-" with "known" on the next line becomes "wellknown", though "well-known" within a line is two words.

## How it works

readable.stet has the calls, and index/ does the work. tests/ has the tests of each rule as a caller sees it, and test/ has programs that check an optimized build on large inputs. To check everything, run `stet prove --thorough`, and then `stet test --thorough --scripts`.

A book's words are stored as rising numbers in packed blocks of 32, with running counts of use and a skip table (index/word_list.stet). One skip says how much of the book lies beyond a level, and at most one more for each word on the child's lists corrects that. Every count that the package reports comes from those skips and the book's names.

- **Adding a book.** Vector code cuts the text at spaces and punctuation, and looks up each run of bytes as it stands (index/forms.stet, index/piece.stet). Broken words are joined first (index/breaks.stet). That's the fast reader. The plain reader has the rest of the rules (index/spelling.stet, index/standard.stet), and only runs on a very short text, a list's entry, or a run that hasn't been seen before. A long text is shared among up to four cores. A counted book takes a shorter way (index/counted.stet).
- **Families and names.** Words are numbered in the order that a rising level covers them, so a level still takes one skip (index/vocabulary.stet). A head on a child's list brings its forms (index/children.stet). A book's names are kept beside its list and not in it (index/names.stet), so the unfamiliar ones are added to the list's answer (index/unfamiliar.stet). Each shelf indexes them for a child who finds one troublesome (index/name_index.stet).
- **Recommending.** Books are summarized by word on shelves of 256, and then of 4,096 (index/shelving.stet, index/shelf.stet). Those show which books could be among the best, so most need no skip (index/search.stet). A search uses every core. The call that adds every 256th book also builds a shelf, so it takes longer than the others. Shelves are about half of `index_bytes()`.
- **Filling.** If there are spare places, every book is counted on one core, with one skip for each that's on a shelf.

## Speed

bench/day.stet times a reading service's day. It adds 50,000 made-up books, with 446 million running words in 2.4 GB of prose. Then it recommends 20 books to each of 2,000 children, and counts 50 more books for each. Run it with `stet build bench/day.stet -o tmp/day && tmp/day`. On a shared AMD EPYC with AVX-512:

| | Four cores | One core |
|-|-|-|
| Adding the books | 1.3 to 1.9 s | 2.3 s |
| Recommending, with the new words | 0.5 s | 1.4 s |
| Counting | 0.14 s | 0.14 s |

The index is 151 MB, and the whole benchmark peaks at about 225 MB. bench/main.stet checks and times a library of 100,000 books.

`tmp/day families` has 10,000 families of four words, and ten names in each book. Against the same books without them (`tmp/day ten-names`), adding takes about 1.1 times as long, recommending 1.7 to 1.8 times and counting 3.3 times, and the index is 211 MB. Most of that time comes from the forms of the words on a child's lists, so larger families cost more.

`tmp/day fill` asks for filled lists in which every place is spare. Each takes about 15 ms, with or without families, and the slowest of 2,000 took 25 ms.

## What's proved

These rules are proved for any library, child, share and limit, starting from the words, counts and names that are stored for each book.

They all share one gap: the proofs know a word only by its number. Reading a text, matching a child's words and their forms to a book's, and working out which words a level covers are only tested. A slip in one of those could give a wrong count, and so a wrong recommendation, with every proof still true.

- **Counts are exact.** `count_unfamiliar` gives what checking every stored word by the six steps would, and so does a recommendation.
- **The child's lists override the level,** in the counts and in the new words. A troublesome word is unfamiliar, and any other extra word is known.
- **For a child with no troublesome words,** every name is known, and so is every word that the level covers.
- **No recommended book goes over the share,** even by rounding or in a filled list, and none is empty. Without filling, each has something new.
- **The best books are returned.** A book that has something new and is within the share is only left out if the list is full of better ones. A better book has a larger share of unfamiliar words, or an equal share and was added earlier. The best comes first, none comes twice, and no list is longer than the limit.
- **A filled list begins with exactly the unfilled one.** The spare places go to books that have words but nothing new, in the order that they were added, until the list is full or they run out.
- **The new words are exactly the ones that were counted as unfamiliar,** each with its uses. The names that are reported are the book's stored ones, sorted. Of `new_families(book, child)`, it's only proved that the uses add up to the unfamiliar count.
- **Adding a book** leaves every earlier book's stored words, names and title as they were, and likewise the levels and the families that you gave. That earlier books' counts stay the same is only tested, since it depends on matching words. A counted book's length is the sum of the uses that you gave.
- **A book that's refused** leaves the library exactly as it was.
- **Input is only refused for a stated reason.** A text of up to 8 GB is never refused. A teaching order, a child's lists, a book's names or a counted book is only refused for an entry that isn't one word, or for being too long a book. Deciding whether an entry is one word is only tested, and so is refusing families.
- **No word's count overflows unnoticed.** That's proved of the stored books and the search. While a text is being read, it rests partly on checks that run on every call, and would panic.

The proofs are about calls that return, and don't rule out a panic, as from an index or a sum that goes out of range. They take the standard library's claims as given, and assume that work on several cores has a plain loop's result. The claims are in readable.stet. Their terms are in terms.stet, the six steps are in index/children.stet, and the longer lemmas are in index/proofs/.

## What's only tested

- **That a book's stored words are those of its text.** The rules for splitting text into words, which also say whether an entry is one word, are tested on examples, and case, normalizing, ligatures, a beginner's marks, and the spaces and invisible characters in a break are also tested against Unicode's data. Generated texts and entries have to give the same words with any apostrophe marks, any of a beginner's marks and any breaks (tests/spelling/), and test/breaks.stet moves breaks and numbers across the places where a long text is cut up. The fast reader is compared with those rules on real prose and on generated text, and test/reading.stet does so in an optimized build with threads. Only some of its tricks with bytes and hashes are proved, each by itself. That a counted book's uses go to the right words is tested too, and so is picking a book's names out of its words.
- **That each word has one number, and keeps it.** That includes matching its spellings, numbering it in the order that levels cover words, and storing its spelling. It also includes looking up a child's words, their forms and their spellings with 's.
- **Which families are refused, and which head each new word is grouped under,** along with the new families' order and a recommendation's `new_families()`.
- **That families and names never make a book harder** than a library without them finds it, and that a rebuilt library gives the same answers.
- **The whole package** is compared with a plain version that checks every word (tests/model.tests). That grows libraries past a small shelf and a large one, with and without families, names and filling, with texts and counted books, refusals between them, and several spellings of each word. test/scale.stet makes a like check of 5,000 books in an optimized build, and test/families.stet does so with families and names.
- **That a search's estimates are good enough** for it never to fall back on trying every book of a shelf. A bad estimate is proved not to change an answer.
