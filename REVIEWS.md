# Reviews

## 2027-01-09, of commit 98c06b6

**No bug found.**

### What I tried
A separate program imported the package, in an optimized build. I compared its answers with a model in Python, which has the rules of NOTES.md and checks every word.

- **Texts.** 5,000 random texts of up to about 1 MB, with breaks, the six apostrophes, accents, ligatures and invisible characters, and some of them again on one core. Every character of Unicode 14, in eight settings, and read back as a counted book. Some real prose.
- **Libraries.** 120 random ones of up to 8,500 books and 300,000 words, with families, names, repeats in the teaching order, many ties, empty books and books that are too long. The lists were filled and unfilled, with shares exactly at a book's and just under it, and limits from 0 to 2^56.

Without the model:
- **Limits.** A text of 4,294,967,295 words is accepted and recommended, from a shelf too. One more word is refused.
- **Time.** Ten times as much of a hostile text (blanks, breaks, accents, or no spaces at all) takes at most about fifteen times as long. With about 50,000 books, the slowest filled list of 20 took 83 ms, against the ticket's tenth of a second. That includes books that all tie, and families of 50 forms. This machine ran the benchmark two to three times slower than README.md's.
- **Callers.** 32 lists that were asked for in parallel matched those asked for in turn. Adding to a copy of a library leaves the original's books alone. README.md's way of rebuilding gives the same offers.

### For the owner to decide
Each of these is what README.md or NOTES.md says, but could hurt a user. I saw each one.

1. **A filled list never has a book that's over the share.** Take one book with 0 unfamiliar uses of 100, and one with 21. At 20% with a limit of 5, the filled list has only the first. The ticket's "other books", nearest first, would put the second ahead of it, but SPEC.md rules that out. This is the open question in NOTES.md.
2. **A name hides the ordinary word that's spelled like it.** With the name "Will" and the order "go", "i", the text "Will will go. I will." has nothing unfamiliar at level 2. So a book can be harder than its count says. The name also escapes its family: with the family rise: rose, the name "Rose" and "rise" troublesome, "Rose rose." has nothing unfamiliar.
3. **A real hyphen at a line's end is dropped.** "well-", a line ending and "known" teach "wellknown" to a child who knows both words.
4. **A word that's broken across a page stays in two pieces.** "ele-", a line ending, a form feed and "phant" teach "ele" and "phant" to a child who knows "elephant". Text from a PDF often has that. The same happens if the next line is indented with a no-break space, or the line ends with U+2028.
5. **One hyphenated entry refuses a whole list,** such as "good-bye" in a teaching order, or "Winnie-the-Pooh" among a book's names.
6. **A name that's given only with 's ignores its plain name.** With the name "Mog's" and "Mog" troublesome, "mog's" counts as known.
7. **Capitals don't always match in Turkish and German.** "Işık" is new to a child who knows "ışık", and "GROSS" to one who knows "groß".
8. **Text without spaces is accepted with no warning.** "我喜欢猫。" is one unfamiliar word, though the child knows each character.

## 2027-01-09, a second review, of commit 7e0630e

**No bug found.** The code is the same as in the review above, so I looked where that one didn't.

### What I tried
A separate program imported the package. These answers all matched a new model in Python:

- **Real text in many languages.** 3,227 files of programs' translated messages, for 196 languages and regions, each as a book. That's 74 MB and 679,000 different words. There were 20,000 families, names in each book, and children with 20,000 extra words and 1,000 troublesome ones.
- **Huge counts.** 100 random libraries of up to 4,352 counted books, with uses and lengths around 2^16, 2^30, 2^31 and 2^32, and shares that differ by a few words in four billion. I asked for lists as each library grew, just before and after a shelf was built. The child's lists and a book's names ran from nothing to every word.
- **The densest texts.** 60 texts of one-letter words, with long runs of dashes, breaks or no-break spaces across the places where a text is cut up.
- **Other builds.** All three sets ran with and without AVX-512. The real text also ran in a development build and on three cores, and the huge counts in JavaScript. I stopped JavaScript's run of the real text after about 14 minutes. The 1,941 lines of 4,525 that it had printed were right. I didn't try ARM or Wasm.

Without the model:
- **Unicode 17,** which is the toolchain's version. In eleven settings, every character beyond ASCII gives a word that reads back as itself, or is refused as an entry. A book and a list agree on it, and so do its lower-case, composed and decomposed spellings. The only exceptions are U+1FEF and U+1FFD, two Greek marks that separate words, but become apostrophes once a text is normalized.
- **Before and after filling was added.** With 20,000 books, the benchmark's answers are the same, and its times are alike, with families or without. On one core without AVX-512, the slowest of 2,000 filled lists from 50,000 books with families took 74 ms.
- **Larger sizes.** A million short books, a teaching order of three million words, books of three million different words, and 500,000 families each take seconds to load. A list of 20 then takes a tenth of a second at most, for a child with a few dozen listed words.
- **README.md's examples** give what it says, from another project. That project can also catch each of the three errors by its name.

### For the owner to decide
These follow on from the eight above, which still stand. None breaks a stated rule, and I saw each one.

9. **Counting a whole library book by book is slow for a child with long lists.** With 50,000 books and 20,000 families of four, calling `count_unfamiliar` on each book took 0.1 s for a child with 40 listed words, 2.4 s for one with 1,100, and 22 s for one with 5,500. With 100,000 families of twelve, the last took 56 s, beside another job. One `recommend` at 100%, with filling and a limit of 50,000, gave the same child every book's count and new words in 1.5 s, or 6 s with the larger families. README.md doesn't mention that way.
10. **Marks that help a beginner make a known word new.** "ко́шка", with its stress mark, is new to a child who knows "кошка". So are "סֵפֶר" and "كِتَاب", with their vowels, to one who knows "ספר" and "كتاب". Children's books in those languages often have such marks throughout, so they'd count as far too hard and never be offered. The same goes for Greek capitals, which drop their accents ("ΓΑΤΑ" and "γάτα"), and for an Arabic word that's stretched to fill a line ("كتـاب").
11. **One ambiguous form refuses all the families.** With leaf: leaves and leave: leaves, `Families.new` fails. A list taken from a dictionary has many of those, and the error names one at a time.
12. **A book that's added twice takes two places in a list,** under two numbers. No book can be removed, so the only cure is to rebuild the library.
13. **A name only covers itself and its 's.** With the name "Mog", a book teaches "mog'll", "mog'd" and "mogs" as new words.
14. **Pieces of numbers and markup are taught as words.** "1,000th" and "3.5mm" teach "000th" and "5mm". `<p>The&nbsp;cat</p>` teaches "p" and "nbsp", and README.md doesn't say that a text has to be plain.
