# readable

A Stet package that finds books with only a few words that a particular child doesn't know. It reads each book once, keeps a compact index of its vocabulary, and answers from that alone.

Add it to a program with `stet add PATH/TO/THIS/FOLDER books/readable`, and then:

```stet
import books/readable { Child, Library, Share }

fn main() {
  // The words, in the order that they're taught.
  var library = Library.new(["the", "a", "cat", "sat", "on", "mat", "dog", "ran"])
  _ = library.add_book("Mog", "Mog the cat sat on the mat. The dog ran.")
  _ = library.add_book("The Storm", "Thunder rolled across the valley.")

  // This child knows the first six words and "Mog", but struggles with "on".
  child = Child.new(level: 6, extra: ["Mog"], troublesome: ["on"])
  for offer in library.recommend(child, Share.percent(30), limit: 10) {
    words = offer.new_words.map(new => new.word).join(", ")
    Console.print("{offer.title}: {offer.unfamiliar.uses} of {offer.running_words} ({words})")
  }
}
```

That prints `Mog: 3 of 10 (on, dog, ran)`. demo/main.stet is a longer example, which `stet build demo/main.stet -o tmp/demo && tmp/demo` builds and runs.

## The calls

| Call | What it does |
|-|-|
| `Library.new(teaching_order)` | Starts an empty library. |
| `add_book(title, text)` | Indexes a text, and returns the book's number, counting from 0. |
| `add_counted_book(title, words)` | The same, for words that you've counted yourself. |
| `Child.new(level, extra, troublesome)` | A child who knows the first `level` entries of the teaching order and the extra words, but not the troublesome ones. |
| `Share.percent(2)`, `Share.new(1, 200)` | An exact share of a book's running words. One over 100%, or out of 0, panics. |
| `recommend(child, max_share, limit)` | The books that have something new and don't go over the share, closest to it first, each with its new words. |
| `count_unfamiliar(book, child)` | How many different `words` the child doesn't know, and their `uses` in all. |
| `new_words(book, child)` | Those words and their uses, in teaching order, with untaught ones last. |
| `title(book)`, `count_all(book)`, `book_count()`, `index_bytes()` | What the library holds. |

A call that takes a book's number returns none if there's no such book.

A word is a run of letters and digits with at least one letter, and may have apostrophes inside. Case doesn't matter, and words are named in lower case. Each entry of a word list has to be exactly one word, so "ice cream" and "good-bye" fail with `NotOneWord`. A book of more than 4,294,967,295 running words fails with `TooLong`. NOTES.md has the finer rules.

A library lives in memory, and only grows. To rebuild one without the texts, save each book's `new_words(book, Child.new(0))`, which is its whole vocabulary, and pass that to `add_counted_book`.

## How it works

A book's words are stored as rising numbers in packed blocks of 32, with running counts of use and a skip table (index/word_list.stet). One skip says how much of the book lies beyond a level, and at most one more for each word on the child's lists corrects that. Every count that the package reports comes from those skips.

- **Adding a book.** Vector code cuts the text at spaces and punctuation, and looks up each run of bytes as it stands (index/forms.stet, index/piece.stet). The rules of spelling only run the first time that a run is seen. A long text is shared among up to four cores.
- **Recommending.** Books are summarized by word on shelves of 256, and then of 4,096 (index/shelf.stet). Those show which books could be among the best, so most need no skip. A search uses every core. The call that adds every 256th book also builds a shelf, so it takes longer than the others. Shelves are about half of `index_bytes()`.

## Speed

bench/day.stet times a reading service's day. It adds 50,000 made-up books, with 446 million running words in 2.4 GB of prose. Then it recommends 20 books to each of 2,000 children, and counts 50 more books for each. Run it with `stet build bench/day.stet -o tmp/day && tmp/day`. On a shared AMD EPYC with AVX-512:

| | Four cores | One core |
|-|-|-|
| Adding the books | 1.3 to 1.9 s | 2.3 s |
| Recommending, with the new words | 0.5 s | 1.4 s |
| Counting | 0.14 s | 0.14 s |

The index is 151 MB, and the whole benchmark peaks at about 225 MB. bench/main.stet checks and times a library of 100,000 books.

## What's proved

- A recommended book's unfamiliar count is above zero and no more than the chosen share of its running words, with no rounding. No more books are returned than were asked for. That's proved of the search's count, and every call checks that the count it reports is the same. That the count itself is right is only tested.
- When a child is turned into word numbers, every troublesome word that the library has is marked unfamiliar, and every other extra word is marked known, whatever the level. That counting and naming follow those marks is only tested, as are matching a word's spellings and looking up its number.
- A book that's refused leaves the library exactly as it was.

## What's only tested

- Counts, new words, and which books are recommended in what order are compared with a plain version that checks every word (tests/model.tests), as books are added. test/scale.stet makes a like check of 5,000 books in an optimized build.
- A search of shelves is compared with counting and sorting every book, including ties and shares that a float can't tell apart.
- Skips are compared with a scan, at the edges of blocks and at widths up to the largest. Adding a book is tested to leave the earlier ones as they were.
- The rules for splitting text into words are tested on examples. The fast reader is compared with them on real prose and on generated text, and test/reading.stet does so in an optimized build with threads.

Indexes are checked at run time, so a bug there would panic and not read out of range. Some sums in the vector code aren't checked, and a comment beside each says why it's safe.
