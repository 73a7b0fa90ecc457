# Reviews

## 2027-01-09, of commit 98c06b6

**No bug found.**

### What I tried
A separate program imported the package, in an optimized build. I compared its answers with a model in Python, which has the rules of NOTES.md and checks every word.

- **Texts.** 5,000 random texts of up to about 1 MB, with breaks, the six apostrophes, accents, ligatures and invisible characters, and some of them again on one core. Every character of Unicode 14, in eight settings, and read back as a counted book. Some real prose.
- **Libraries.** 120 random ones of up to 8,500 books and 300,000 words, with families, names, repeats in the teaching order, many ties, empty books and books that are too long. The lists were filled and unfilled, with shares exactly at a book's and just under it, and limits from 0 to 2^56.

Without the model:
- **Limits.** A text of 4,294,967,295 words is accepted and recommended, from a shelf too. One more word is refused.
- **Time.** Ten times as much of a hostile text (blanks, breaks, accents, or no spaces at all) takes at most about fifteen times as long. With about 50,000 books, the slowest filled list of 20 took 83 ms, against the ticket's tenth of a second. That includes books that all tie, and families of 50 forms. This machine ran the benchmark two to three times slower than README.md's.
- **Callers.** 32 lists that were asked for in parallel matched those asked for in turn. Adding to a copy of a library leaves the original's books alone. README.md's way of rebuilding gives the same offers.

### For the owner to decide
Each of these is what README.md or NOTES.md says, but could hurt a user. I saw each one.

1. **A filled list never has a book that's over the share.** Take one book with 0 unfamiliar uses of 100, and one with 21. At 20% with a limit of 5, the filled list has only the first. The ticket's "other books", nearest first, would put the second ahead of it, but SPEC.md rules that out. This is the open question in NOTES.md.
2. **A name hides the ordinary word that's spelled like it.** With the name "Will" and the order "go", "i", the text "Will will go. I will." has nothing unfamiliar at level 2. So a book can be harder than its count says. The name also escapes its family: with the family rise: rose, the name "Rose" and "rise" troublesome, "Rose rose." has nothing unfamiliar.
3. **A real hyphen at a line's end is dropped.** "well-", a line ending and "known" teach "wellknown" to a child who knows both words.
4. **A word that's broken across a page stays in two pieces.** "ele-", a line ending, a form feed and "phant" teach "ele" and "phant" to a child who knows "elephant". Text from a PDF often has that. The same happens if the next line is indented with a no-break space, or the line ends with U+2028.
5. **One hyphenated entry refuses a whole list,** such as "good-bye" in a teaching order, or "Winnie-the-Pooh" among a book's names.
6. **A name that's given only with 's ignores its plain name.** With the name "Mog's" and "Mog" troublesome, "mog's" counts as known.
7. **Capitals don't always match in Turkish and German.** "Işık" is new to a child who knows "ışık", and "GROSS" to one who knows "groß".
8. **Text without spaces is accepted with no warning.** "我喜欢猫。" is one unfamiliar word, though the child knows each character.
