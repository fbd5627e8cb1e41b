# Notes

## Rules that must always hold
1. A person or a number keeps one stand-in, in every document and every later batch, however it's written and whatever the casts. An ending that's rewritten agrees with that stand-in, whatever the order of the documents and the batches.
2. Two different people or numbers never share a stand-in, or a short form of one, such as initials or an ending. The first to use a short form keeps it, and the other's is masked and reported.
3. No stand-in is a listed name, a short form of one, or a real number that was listed or found. An ending is never rewritten as its own number's real ending.
4. A mention is never pinned on someone if it could mean anyone else who is present in that document. It's masked and reported. The people present are the document's cast, and everyone who could be meant by a mention that could mean nobody in the cast. With no cast, that's everyone whom it could mean.
5. A replacement number has the shape of the original, and valid check digits, however the original was grouped.
6. No listed name, and nothing that fits a listed shape, stays in a document unreported, except as README.md and the rules below say. Single spaces or dashes never keep a known number of six or more letters and digits from being found, whatever the order of the documents.
7. All other text stays exactly as it was. So four digits with no cue before them are never taken for an ending.
8. A cast never leaves in a name that would be hidden without it, and never changes whom a mention in another document is taken for.
9. A listed name that starts a line, with a colon after it, is never joined to a name on the line above.
   - The exception is a name such as "Mc" above "Donald:", which stays one mention, since neither half would be hidden alone. A mention only comes apart before a colon if a whole name ends the line above, or the label is initials, or it begins with a name after any initials.
10. Listing a shape never leaves a listed handle showing because of a number beside it: the handle wins.
    - The exception is a fit that takes in all of a handle, is known or passes a check, and overlaps no number that leaves the handle alone. That's a number, so 4111 1111 1111 1111 keeps its stand-in though the handle 1111 is listed.

## Other rules that a user would notice

### Listing and stand-ins
- A later batch can list a real name or number that is already someone's stand-in. The mapping keeps the stand-in, and each form of it that equals an original is masked and reported from then on. Listing everyone, and every known number, in the first batch avoids it.
- Entries with no name, such as those with only a handle, are different people unless they're alike or have the same `id`.
- Nobody can be unlisted, and no shape withdrawn, except by starting a new mapping.
- A form that becomes ambiguous when a later batch lists someone is masked from then on, unless a cast settles it. Someone who is listed but never mentioned counts too.
- If a person's stand-in initials would be someone else's, real or invented, their bare initials are masked and reported, and the batch doesn't fail. Someone who shares their initials is only given free ones if a cast settles those initials in the batch where they get their stand-in.
- The pool's random numbers are the seed of every choice, and not ready-made account numbers.

### Names
- A nickname, a former surname, and each word of a compound name get the same stand-in as the main name. A space, a dash, a dot, a comma, a slash or ・ separates those words. Particles such as "van" and "Jr" don't count alone.
- Someone who isn't listed but shares a word with a listed person has that word replaced: Zed Smith becomes Zed Varga.
- A name or a handle is also found with the punctuation that it was listed with, such as Gal·la or tom&jerry@.
- A capital after a small letter starts a new word, and so does a digit or a change of script. So Ann is found in "DearAnn" and "ユーザーAnn", and Donald in "McDonald".
- In Chinese, Japanese, Korean, Thai, Lao, Khmer and Burmese, a name is found anywhere in the text.
- Bare initials need capitals, unless they're a whole handle. In prose, "asmith" is a form, but "anns" and "lwu" (three letters) aren't.
- A name that's listed as initials, such as T.J., counts by itself too, and becomes the stand-in's initial. A single letter doesn't.
- With an initial run into it, a surname that has a space needs its capital. "ADe Luca" is a form, but "to Neil" isn't Tom O'Neil.
- These stay, unreported: the initial in "Ann S's" or "Smith A", and O'Brien for someone who was listed as Obrien.
- In prose, half of one of these contractions isn't a mention, and stays unreported: ain't, aren't, can't, couldn't, didn't, doesn't, don't, hadn't, hasn't, haven't, isn't, mustn't, shan't, shouldn't, wasn't, weren't, won't, wouldn't, we're, you're, they're, I've, we've, you've and they've. Half of any other can be one, so "He'll" is changed for Tom He, and "I'LL" for Lucy Lane.

### Where a mention ends
- The longest form wins. "Ann Smith" is masked if Ann Smith and Ann Marie Smith are both listed, unless just one of them is present.
- "Smith, Ann" is one mention. But a family name followed by a whole given name is two, each judged by itself, if a title (Mr, Mrs, Ms, Mx, Miss or Dr) comes just before it, or if there's a line break between them. So with Bob Smith listed too, "Mr Smith, Ann is out" becomes "Mr [name], Mira is out". "Ask Smith, Ann is out" and "Mr Smith, A." are taken for Ann alone, and "Ms Smith, Ann M." has its surname masked and keeps its middle initial.
- Even then, the two stay one mention if they're run into one word (smithann), are a listed address, or could also be read as another name or someone else's handle. So "Mr Lee Kim" gets one mask if Lee Kim and Kim Lee are both listed. But another reading doesn't hold them together before a label's colon, or if the given name begins a name that reaches further.
- A mention comes apart at a line break if the words after it begin a name that reaches further, or if a colon directly follows the mention. "Thanks James" above "Lee Wong: hello" or "Lee: hello" isn't James Lee. Any other wrapped name is one mention, so "Ask James" above "Lee about it" is.
- A mention comes apart between a family name and the whole given name after it, if that begins a name that reaches further. "Smith Ann Jones" is Smith, and then Ann Jones. But "James Lee Wong" on one line starts with James Lee, even if he isn't in the cast.
- A name that comes apart at a line break doesn't break up the one before it in its line. So "Smith Ann" above "Smith Bob" is two whole names.
- A label's colon may be the wide ：, and may come after the dot that ends a name such as T.J.

### Handles
- All of a person's listed handles become their stand-in name, so two addresses of theirs at one domain can read alike. A handle that isn't listed keeps its digits and its other words, and the name in it is masked if the whole would become a listed handle.
- A listed address is its owner's, even if the same mailbox at another domain is ambiguous. Its mailbox also counts by itself, unless it's generic (info, sales), all digits, or under three letters.
- If a listed address with such a mailbox is joined to other text (jo@b.example's), or has unusual characters (r&d@), the mailbox is masked and reported.
- A name or a listed handle inside a longer handle is only noticed if it has at least five letters and digits, or fewer in a script whose letters take several bytes. It may have any capitals, but punctuation only where its own parts meet. A bare number isn't a longer handle. The name gets one mask, which takes in each word that it touches, and any mention that it partly overlaps.

### Ordinary words
- Any word that spells a listed name and isn't on the list of ordinary words is replaced, even the first of "Will you wait?". The list applies only to the batch that it's passed with.
- An ordinary word is a name after all after a title or an @, in an email address, a listed handle or a handle with an underscore, or where it's joined to digits with no dash between, as in "day.88". A listed handle that's just that word doesn't make it one.

### Casts
- A cast lists nothing and isn't saved. An empty one is the same as none.
- Being present uses up no pool name. Only a mention that's taken for that person does.
- Each different set of people whom a text could mean gets its own report, which names only those who are present. The other reasons for a mask count everyone who is listed, present or not.
- `batch.settled` has one entry for each text and person, in order of first place.
- A word that's left alone, a name that's buried in a handle, and a pattern's own letters bring no guests.

### Numbers
- A listed number has to be written so that it would be found even if it weren't known. With the pattern `########`, listing "1234-5678" fails with `number_fits_no_shape`.
- A number never starts or ends in the middle of a run of digits.
- A number's spaces and dashes may be of any kind. After digits or a Latin word, the Japanese ー counts as a dash.
- A pattern's own letters are part of the shape and not a mention, even if they spell a listed name. With `SMITH-####` and Ann Smith listed, they stay in each such number, unreported. That includes prose that happens to fit: "Ann Smith 2027" becomes "Mira Smith 5364".
- Of numbers that overlap, one that's spaced like its pattern wins, then one whose check digit is right, then the longest, then the first.
- No number takes part of a listed handle, be it digits or letters, together with text outside it. Nor does one take part of a name or a handle that's inside a longer handle. A name that's written with a space doesn't count as the handle that's made from it.
- A number that becomes known can win an overlap, and so uncover another, which is then known too. If such a chain goes on past eight numbers, every number in the batch that's regrouped or has a handle in it, and only lost an overlap, counts as known.
- If a new number passes the checks of several shapes, its stand-in comes from the one that found it if that's among them, and else from the first listed. Listing a shape later doesn't change a stand-in that was already given.
- A number that passes no listed shape's check gets its stand-in from the first shape that found it. So a mistyped card that an unchecked shape finds first gets an unchecked stand-in, even where the card's own shape finds it later. Only the fixed letters and digits of the shape that's used are kept. `*` keeps a digit a digit and a letter a letter.
- `:iban` keeps the IBAN's own two check digits valid, and not a country's further checks inside it.
- An invented number is only known not to be one that was listed or found. It may be some stranger's.
- A saved mapping is refused unless each number fits one of its shapes, and its stand-in is valid for a shape that the number fits. Which shape was used isn't saved, so any of those will do.

### Endings
- A cue's words are whole if no letter or digit touches them, so "cardEnding" isn't one. They have one space between them. Any kind of space will do, but not a tab or a line break. As elsewhere, case and accents are ignored, and the digits can be of any script.
- An ending is masked from the batch in which a second number that ends that way becomes known, whatever the casts, and even if one of them is written in full in that document. Its report names the numbers in capitals and without separators, in the order that they became known.
- A number whose ending is in the batch where it gets its stand-in is given one whose last four digits are free, if a hundred draws find one. Other numbers' stand-ins only avoid their own real ending.
- A new stand-in doesn't end as its own number does, unless every free number of its shape would. If the two do end alike, as they may in an old mapping, the stand-in is kept and the ending is masked, which leaves those digits free for another number.
- A number that was only listed gets its stand-in as soon as its ending is met. It then counts as found by the shape that it fits with the most fixed letters and digits, or the first of those.
