# Notes

## Open questions
None.

## Rules that must always hold
1. A book's unfamiliar count and its new words are exactly what I'd get by checking every word in it by README.md's six steps. So my child's own lists always override the level.
2. No recommended book goes over the share that I chose, not even by rounding, or to fill a list.
3. No book that suits my child is passed over for one that suits them less.
4. No book number comes twice in a list, no list is longer than my limit, and a filled list begins with exactly the list that I'd get without filling.
5. A book that's refused leaves the library as it was, and neither adding a book nor its names ever changes another book's counts.
6. For a child with no troublesome words, families and names never make a book harder.
7. No answer depends on which apostrophe was typed, on the marks that help a beginner, or on whether words are broken between letters at the ends of lines or pages, however long the book is and wherever the breaks fall.

## Other rules

### Levels and lists
- A word is untaught if the teaching order has neither it nor its head. No level covers one, even a level past the end of the order.
- A word that the teaching order lists twice is known from its first place. The repeat still counts as an entry, so no other word's level moves.
- A listed word that's in no book is accepted, and counts once a book that has it is added.
- Punctuation around a list's entry is dropped, so "Mr." is "mr".
- `NotOneWord` names the entry as it was given, and `InTwoFamilies` names the word in its standard spelling.

### Families and names
- Each form of a word counts as a different word, and is named separately: "cat", "cats" and "cat's" are three. Knowing a form says nothing about its head or the other forms.
- A head needn't be taught. A head can't be in a second family, even as its head, but a repeat within one family is harmless.
- Names count toward a book's running words and different words.
- The forms of a name that's a head keep it as their head. Where Rose is a name, "roses" is still covered from the place of "rose", and isn't a name.
- If "Mog" and "Mog's" are both given as names, the head of "mog's" is "mog". A name such as "McDonald's" that's given without its plain name is its own head.

### The order of answers
- New words have one order for every book, in which a name comes where its word would. At one place in the teaching order, the head comes first, and then its forms as the family lists them. Untaught words come in the order that books first used them, whether or not as names.
- A book's new families come in the order of their first new words.

### Spelling
- A break is a letter with any accents, one hyphen ("-", U+2010 or a soft hyphen), one line ending (LF, CR LF, CR, U+000B, U+0085 or U+2028) and a letter, with any spaces (category Zs) or tabs on either side of the line ending. If there's a form feed, there may be any number of line endings and form feeds, or no line ending. A soft hyphen beside the break's own hyphen is ignored. A word may have several breaks.
- Nothing else joins: not two hyphens, a dash, a hyphen after a space, a digit on either side, or U+2029 even with a form feed. Any punctuation that isn't a break's, a number's or an apostrophe separates words.
- The marks ', ’, ʼ, ‘, ´ and ` are all apostrophes, and so are U+1FFD and U+1FEF, which Unicode makes the same as the last two. Inside a word, one is named as a straight one. At either end it's dropped, and two in a row separate words.
- A number with no letter, such as a page number, doesn't count toward a book's length.
- The marks that help a beginner are Hebrew's combining marks from U+0591 to U+05C7; Arabic's U+064B to U+0652 and U+0670, and its stretching stroke U+0640; and an acute accent on а, е, ё, и, о, у, ы, э, ю, я, є, і or ї, in either case. They're ignored however they were typed, including as printers' forms such as U+FB2A and U+FE76.
- An acute still counts once earlier accents, however many there are, have made one of those vowels into another letter, such as й or ӣ. A ´ after a vowel is an apostrophe, and a Latin ó is never a stressed о.
- An accent is the same whether it was typed with its letter or after it.
- Invisible characters are ignored, including a soft hyphen that makes no break, apart from the zero-width space, which separates words. They and Hebrew's and Arabic's marks are ignored even beside a number's punctuation.
- Printers' ligatures such as "ﬁ" and "ĳ", and the joined shapes of Arabic letters, are spelled out. Those that a language spells with, such as "œ", are left alone, and so is one that stands for a whole phrase.
- The Turkish İ is a capital i. A Greek σ and ς are one letter, which is named as ς at the end of a word.
