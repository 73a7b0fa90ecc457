# Notes

## Open questions
None.

## Rules that must always hold
1. A book's unfamiliar count is exactly what I'd get by checking every word in it by the six steps below.
2. My child's own lists always override the level: a troublesome word is unfamiliar, and any other extra word is known.
3. No recommended book goes over the share that I chose, not even by rounding, or to fill a list.
4. No book that suits my child is passed over for one that suits them less.
5. The new words named for a book are all of its unfamiliar words, and no others.
6. A book that's refused leaves the library as it was, and adding a book never changes another's counts.
7. Which of the apostrophe marks was typed never changes an answer.
8. A book has the same words and counts whether or not its words are broken between letters at the ends of lines or pages, however long it is and wherever the breaks fall.
9. One book's names never change another book's counts.
10. For a child with no troublesome words, families and names never make a book harder.
11. A filled list begins with exactly the list that I'd get without filling.
12. No book comes twice in a list, and no list is longer than my limit.
13. Putting in or taking out the marks that help a beginner never changes an answer.

Whether a child knows a word of a book is settled by the first of these that applies:
1. The word is troublesome: unfamiliar.
2. The word is extra: known.
3. Its head is troublesome: unfamiliar.
4. Its head is extra: known.
5. It's one of this book's names, or the level covers it: known.
6. Otherwise it's unfamiliar.

## Other rules
- A book's different words and its running words are both counted. The share is of running words, since that's how often the child stumbles.
- A word that's on both of a child's lists is unfamiliar.
- The books closest to the chosen share come first, and ties go to the one that was added first.
- Unless I ask for the list to be filled, a book with no unfamiliar word isn't recommended, so neither is one whose only strange words are its names.
- In a filled list, those books take the spare places, as ordinary recommendations. They're all equally far from the share, so they come in the order that they were added. A book that's over the share never takes one, so the list is still short if they run out.
- A level counts entries of the teaching order. It covers a form from its head's place, or from the form's own if that's earlier. Knowing a form says nothing about its head or the other forms.
- A word is untaught if the teaching order has neither it nor its head. No level covers one, even a level past the end of the order.
- A word that the teaching order lists twice is known from its first place. The repeat still counts as an entry, so no other word's level moves.
- Each form of a word counts as a different word, and is named separately: "cat", "cats" and "cat's" are three.
- The caller supplies families and names, and neither is guessed. Their entries follow the rules for any list's entry.
- A word in no family is its own head, and a head needn't be taught. A word in two families, as head or form, is refused by an error that names it in its standard spelling. A repeat within one family is harmless.
- In its own book alone, a name leaves any family and is its own head. The name with 's added is a name too, and has the plain name as its head. Names count toward the book's running words and different words.
- The forms of a name that's a head keep it as their head. Where Rose is a name, "roses" is still covered from the place of "rose", and isn't a name.
- If "Mog" and "Mog's" are both given as names, the head of "mog's" is "mog". A name such as "McDonald's" that's given without its plain name is its own head.
- The names that a book uses are reported with their uses, sorted by code point, whoever the child is. An unused name is never reported.
- A break is a letter with any accents, one hyphen ("-", U+2010 or a soft hyphen), one line ending (LF, CR LF, CR, U+000B, U+0085 or U+2028) and a letter, with any spaces (category Zs) or tabs on either side of the line ending. If there's a form feed, there may be any number of line endings and form feeds, or no line ending. Its two sides are one word, without the hyphen, in a list's entry as in a text. A soft hyphen beside the break's own hyphen is ignored. A word may have several breaks.
- Nothing else joins: not a hyphen within a line, two hyphens, a dash, a hyphen after a space, a digit on either side, a blank line with no form feed, or U+2029 even with one. So "well-known" is two words, and all other punctuation separates words too, apart from a number's.
- The marks ', ’, ʼ, ‘, ´ and ` are all apostrophes, and so are U+1FFD and U+1FEF, which Unicode makes the same as the last two. Inside a word, one is named as a straight one. At either end it's dropped, and two in a row separate words.
- A comma, full stop or colon with a digit from 0 to 9 directly on each side is part of the word, in a list's entry as in a text. Invisible characters beside it are ignored, as they are anywhere, and so are Hebrew's and Arabic's marks.
- A number with no letter, such as a page number or "1,000", isn't a word, and doesn't count toward a book's length.
- The marks that help a beginner are Hebrew's combining marks from U+0591 to U+05C7; Arabic's U+064B to U+0652 and U+0670, and its stretching stroke U+0640; and an acute accent on а, е, ё, и, о, у, ы, э, ю, я, є, і or ї, in either case. They're ignored however they were typed, including as printers' forms such as U+FB2A and U+FE76, in a list's entry as in a text.
- An acute still counts once earlier accents, however many there are, have made one of those vowels into another letter, such as й or ӣ. A ´ after a vowel is an apostrophe, and a Latin ó is never a stressed о.
- Every other accent matters, but not how it was typed. Invisible characters are ignored, including a soft hyphen that makes no break, apart from the zero-width space, which separates words. Printers' ligatures such as "ﬁ" and "ĳ", and the joined shapes of Arabic letters, are spelled out. Those that a language spells with, such as "œ", are left alone, and so is one that stands for a whole phrase.
- A library has no language, so ı and ß stay as they are: "Işık" isn't "ışık", and "GROSS" isn't "groß".
- The Turkish İ is a capital i. A Greek σ and ς are one letter, which is named as ς at the end of a word.
- Text in a language that's written without spaces has to be split into words by the caller.
- A list's entry with a hyphen within a line, such as "good-bye", is refused. The error names it, so that the caller can correct the list once.
- Punctuation around a list's entry is dropped, so "Mr." is "mr".
- A listed word that's in no book is accepted, and counts once a book that has it is added.
- New words have one order for every book: that in which a rising level covers them, leaving names aside. At one place, the head comes first, and then its forms as the family lists them. Untaught words come last, in the order that books first used them, whether or not as names.
- A book's new families are the heads of its new words, each once, with the total uses of its new words, in the order that they first come among those.
- Titles needn't be unique, and an empty book can be added but is never recommended, even to fill a list.
