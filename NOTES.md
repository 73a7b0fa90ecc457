# Notes

## Open questions
The rule for breaks leaves this open. It has the answer that the package gives today.

- **Is a soft hyphen beside a break's own hyphen a second hyphen?** No, it's ignored like any other invisible character, so the break still joins. Otherwise a word that has a soft hyphen would be read as two if it were broken just there, against rule 8.

## Rules that must always hold
1. A book's unfamiliar count is exactly what I'd get by checking every word in it.
2. My child's own lists always override the level: a troublesome word is unfamiliar, and any other extra word is known.
3. No recommended book goes over the share that I chose, not even by rounding.
4. No book that suits my child is passed over for one that suits them less.
5. The new words named for a book are all of its unfamiliar words, and no others.
6. A book that's refused leaves the library as it was, and adding a book never changes another's counts.
7. Which of the six apostrophe marks was typed never changes an answer.
8. A book has the same words and counts whether or not its words are broken between letters at line ends, however long it is and wherever the breaks fall.

## Other rules
- A book's different words and its running words are both counted. The share is of running words, since that's how often the child stumbles.
- A word that's on both of a child's lists is unfamiliar.
- The books closest to the chosen share come first, and ties go to the one that was added first.
- A book with no unfamiliar word isn't recommended.
- No level covers a word that the teaching order doesn't have, such as a name. It's unfamiliar unless it's one of the child's extra words.
- A level past the end of the teaching order covers all of it, and no untaught word.
- A word that the teaching order lists twice is known from its first place. The repeat still counts as an entry, so no other word's level moves.
- Each form of a word is its own word: "cat", "cats" and "cat's" are three.
- A break is a letter with any accents, one hyphen ("-", U+2010 or a soft hyphen), one line ending (LF, CR LF or CR) and a letter, with any spaces or tabs on either side of the line ending. Its two sides are one word, without the hyphen, in a list's entry as in a text. A word may have several.
- Nothing else joins: not a hyphen within a line, two hyphens, a dash, a hyphen after a space, a digit on either side, or a blank line between. So "well-known" is two words, and all other punctuation separates words too.
- The marks ', ’, ʼ, ‘, ´ and ` are all apostrophes. Inside a word, one is named as a straight one. At either end it's dropped, and two in a row separate words.
- A number with no letter, such as a page number, isn't a word, and doesn't count toward a book's length.
- Accents matter, but not how they were typed. Invisible characters are ignored, including a soft hyphen that makes no break, apart from the zero-width space, which separates words. Printers' ligatures such as "ﬁ" and "ĳ", and the joined shapes of Arabic letters, are spelled out. Those that a language spells with, such as "œ", are left alone, and so is one that stands for a whole phrase.
- A library has no language, so ı and ß stay as they are: "Işık" isn't "ışık", and "GROSS" isn't "groß".
- The Turkish İ is a capital i. A Greek σ and ς are one letter, which is named as ς at the end of a word.
- Text in a language that's written without spaces has to be split into words by the caller.
- A list's entry with a hyphen within a line, such as "good-bye", is refused. The error names it, so that the caller can correct the list once.
- Punctuation around a list's entry is dropped, so "Mr." is "mr".
- A listed word that's in no book is accepted, and counts once a book that has it is added.
- Untaught new words are named in the order that the library first met them.
- Titles needn't be unique, and an empty book can be added but is never recommended.
