# readable

A Stet package that finds books with only a few words that a particular child doesn't know. It reads each book once, keeps a compact index of its vocabulary, and answers from that alone.

Add it to a program with `stet add PATH/TO/THIS/FOLDER books/readable`, and then:

```stet
import books/readable { Child, Library, Share }

fn main() {
  // The words, in the order that they're taught.
  var library = Library.new(["the", "a", "cat", "sat", "on", "mat", "dog", "ran"])
  _ = library.add_book("Mog", "Mog the cat sat on the mat. The dog ran.")
  _ = library.add_book("The Storm", "Thunder rolled across the valley.")

  // This child knows the first six words and "Mog", but struggles with "on".
  child = Child.new(level: 6, extra: ["Mog"], troublesome: ["on"])
  for offer in library.recommend(child, Share.percent(30), limit: 10) {
    words = offer.new_words.map(new => new.word).join(", ")
    Console.print("{offer.title}: {offer.unfamiliar.uses} of {offer.running_words} ({words})")
  }
}
```

That prints `Mog: 3 of 10 (on, dog, ran)`. demo/main.stet is a longer example, which `stet build demo/main.stet -o tmp/demo && tmp/demo` builds and runs.

## The calls

| Call | What it does |
|-|-|
| `Library.new(teaching_order)` | Starts an empty library. |
| `add_book(title, text)` | Indexes a text, and returns the book's number, counting from 0. |
| `add_counted_book(title, words)` | The same, for words that you've counted yourself. |
| `Child.new(level, extra, troublesome)` | A child who knows the first `level` entries of the teaching order and the extra words, but not the troublesome ones. |
| `Share.percent(2)`, `Share.new(1, 200)` | An exact share of a book's running words. One over 100%, or out of 0, panics. |
| `recommend(child, max_share, limit)` | The books that have something new and don't go over the share, closest to it first, each with its new words. |
| `count_unfamiliar(book, child)` | How many different `words` the child doesn't know, and their `uses` in all. |
| `new_words(book, child)` | Those words and their uses, in teaching order, with untaught ones last. |
| `title(book)`, `count_all(book)`, `book_count()` | What the library holds. |
| `index_bytes()` | The size of the books' lists and shelves, without the titles or the table of words. |

A call that takes a book's number returns none if there's no such book.

A word is a run of letters and digits with at least one letter, and may have apostrophes inside. Case doesn't matter, and words are named in lower case. But I is always read as i and SS as ss, never as the Turkish ı or the German ß. Each entry of a word list has to be exactly one word, so "ice cream" and "good-bye" fail with `NotOneWord`. A book of more than 4,294,967,295 running words fails with `TooLong`. NOTES.md has the finer rules.

A word that's broken by a hyphen at the end of a line is read as one, so "ele-" with "phant" on the next line is "elephant". A text can't show whether that hyphen was a real one, so it's always dropped: "well-" with "known" on the next line becomes "wellknown", though "well-known" within a line is two words.

A library lives in memory, and only grows. To rebuild one without the texts, save each book's `new_words(book, Child.new(0))`, which is its whole vocabulary, and pass that to `add_counted_book`.

## How it works

A book's words are stored as rising numbers in packed blocks of 32, with running counts of use and a skip table (index/word_list.stet). One skip says how much of the book lies beyond a level, and at most one more for each word on the child's lists corrects that. Every count that the package reports comes from those skips.

- **Adding a book.** Vector code cuts the text at spaces and punctuation, and looks up each run of bytes as it stands (index/forms.stet, index/piece.stet). Broken words are joined first (index/breaks.stet). The rest of the rules of spelling only run the first time that a run is seen. A long text is shared among up to four cores.
- **Recommending.** Books are summarized by word on shelves of 256, and then of 4,096 (index/shelf.stet). Those show which books could be among the best, so most need no skip (index/search.stet). A search uses every core. The call that adds every 256th book also builds a shelf, so it takes longer than the others. Shelves are about half of `index_bytes()`.

## Speed

bench/day.stet times a reading service's day. It adds 50,000 made-up books, with 446 million running words in 2.4 GB of prose. Then it recommends 20 books to each of 2,000 children, and counts 50 more books for each. Run it with `stet build bench/day.stet -o tmp/day && tmp/day`. On a shared AMD EPYC with AVX-512:

| | Four cores | One core |
|-|-|-|
| Adding the books | 1.3 to 1.9 s | 2.3 s |
| Recommending, with the new words | 0.5 s | 1.4 s |
| Counting | 0.14 s | 0.14 s |

The index is 151 MB, and the whole benchmark peaks at about 225 MB. bench/main.stet checks and times a library of 100,000 books.

## What's proved

The proofs start from a book's *list*: the word numbers and counts that reading it produced. They cover everything from there to the answers, for any library, child, share and limit. The claims are in readable.stet, and the longer lemmas are in index/proofs/.

- **Counts.** `count_unfamiliar` gives exactly what checking every entry of the book's list would, and so do a recommendation's counts. That covers packing the list, every skip, and the correction by the child's lists.
- **The child's lists override the level,** in the counts and in the named words. A troublesome word's number is unfamiliar, any other extra word's is known, and no level covers an untaught word.
- **The share.** A recommended book's own count for this child is above zero, and no more than the chosen share of its running words, with no rounding.
- **The best books are returned.** A book that suits the child is only left out if there are `limit` others, and each has a larger share, or an equal one and was added earlier. They come in that order, and none comes twice. That covers the shelves and their bounds. Nothing is proved of the float grades, but they can't change an answer: a pass in whole numbers confirms that the books which they pass over can be left out, and otherwise those are tried too.
- **The named words are the counted ones,** in the order of their numbers, each with its uses and the spelling that's stored for its number.
- **Adding a book** leaves every earlier book's list and title identical, and makes no word a taught one. A book that's refused leaves the library exactly as it was. A counted book's uses add up to those that it was given.
- **Good input is accepted.** A text of up to 8 GB is never refused. A teaching order, a child's lists or a counted book is only refused if the rules of spelling say that an entry isn't one word, or if the book is too long.
- **No word's count wraps unnoticed.** The wrapping sums in the lists and the shelves are covered by the proofs above. The fast reader's 16-bit counts are proved to be no more than a count of a piece's forms. That count and the reader's 32-bit totals are checked on every call, so a slip in a limit would panic.

The proofs are about calls that return, and don't rule out a panic. Indexes and ordinary sums are checked at run time, so one that goes out of range panics. They also take std's claims as given, and that work on several cores has a plain loop's result.

## What's only tested

- **That a book's list has the words of its text.** The rules for splitting text into words are tested on examples, and case, ligatures and invisible characters in a break are also tested against Unicode's data. Generated texts and entries have to give the same words with any apostrophe marks and any breaks (tests/retyping.tests), and test/breaks.stet moves breaks across the places where a long text is cut up. The fast reader is compared with those rules on real prose and on generated text, and test/reading.stet does so in an optimized build with threads. Only some of its tricks with bytes and hashes are proved, each by itself. That a counted book's uses go to the right words is tested too.
- **That each word has one number, and keeps it.** That includes matching its spellings, numbering it in teaching order, and storing its spelling. The claims use the library's own lookup of a child's words, so they wouldn't notice a bug there. So "adding a book never changes another's counts" is proved of the lists, and tested of the lookup.
- **The whole package** is compared with a plain version that checks every word (tests/model.tests). That grows libraries past a small shelf and a large one, with texts and counted books, refusals between them, and several spellings of each word. test/scale.stet makes a like check of 5,000 books in an optimized build.
- **That the grades are good enough** for a search never to fall back on trying every book of a shelf.
