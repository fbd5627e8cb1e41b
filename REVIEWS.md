# Reviews

## 2027-01-07, at 04752d3
I called the package from a separate program, with hand-made cases for cues, overlaps, scripts, handles and later batches, and fed it its own output. 45,000 generated batches of odd text and casts gave no panic, and each mapping read back. 12,000 batches of numbers and endings agreed with a model of the ticket. 200,000 cards with endings, a half-full shape of a million numbers, and 50,000 documents with casts each took under three seconds.

### Bugs, worst first
Each is a first batch, and the pool has Mira, Varga and the random number 1. None is in the new code for endings.

**1. A listed handle stays, unreported, if its digits fit a shape together with the digits beside it.**
- Input: Ann Smith has the handle `sunny_girl88`, and the shape `##-##-##` is listed. The document is `sunny_girl88 2027-01-07 10:15 hi`.
- Right: the handle is replaced, or masked and reported, by rule 6 in NOTES.md. Without the shape it becomes `mira_varga`, and listing more to hide shouldn't uncover it.
- Got: `sunny_girl53 6456-70-47 61:15 hi`, with no report.
- Likewise, `sunny_girl88 20-45-67` gives `sunny_girl53 64-56-[number]`, even with 20-45-67 listed. With the handle `dragon1988` and the Luhn shape `#### #### #### ####`, `dragon1988 4111 1111 1111 1111` gives `dragon5364 5670 4761 1303 [number]`. In both, only the last digits are reported.

**2. Nearly all of a listed surname or handle stays, unreported, if its first letter could be the initial of a name before it.**
- Input: Ann Oakes and Pat O'Brien are listed. The documents are `ann.o'brien@x.example` and `Ann O Brien`.
- Right: O'Brien is replaced, or masked and reported, by rule 6. Without Ann Oakes they become `ann.varga@x.example` and `Ann Varga`.
- Got: `mira.v'brien@x.example` and `Mira V Brien`, with no report.
- Likewise, with Ann Jones listed, and Kim Wu with the handle `j.doe`, `Thanks Ann j.doe` gives `Thanks Mira v.doe`.

**3. A family's name stays, unreported, if it's in lower case.**
- Input: Ann Smith is listed. The document is `the smiths, the Smiths, THE SMITHS`.
- Right: the first becomes `the vargas`, or is at least reported. README.md gives "the Smiths" as a form and says that case is ignored, and NOTES.md has no exception for it.
- Got: `the smiths, the Vargas, THE VARGAS`, with no report.

**4. Half of a contraction is replaced.**
- Input: Lucy Lane is listed, and the document is `I'LL CALL`. Or Tom He is listed, and it's `He'll call.`
- Right: both stay. NOTES.md says that half of an English contraction isn't a mention.
- Got: `I'MV CALL` and `Varga'll call.`, with no report. A reader can tell from those what the real initials and surname are. `SHOULD'VE` goes the same way for Vic Evans.

### For the owner to decide
These follow the written rules, or no rule covers them, but each could hurt a user.
1. **Endings are often masked if they come in a later batch than their cards.** This is the open question in NOTES.md. With 1,000 random cards in one batch and their endings in the next, 45 endings that could mean just one card were masked as `:stand_in_is_taken`. With 3,000 cards, 251 were. The ticket would write them all.
2. **A short shape takes over endings.** With the card's shape and `##/##` for expiry dates, `4111 1111 1111 1111, ending in 1111` became `4536 4567 0476 1138, ending in 5148`, unreported, though a batch before that shape was listed wrote 1138. `##-##-##` does the same to `ending in 1111. 25 dollars`. The ticket says to treat such digits as before.
3. **A stand-in's ending can be a real ending, even its own.** With that card listed and the random number 1145, `ending in 1111` comes back as it was, unreported. That happened for 2 seeds of 30,000. Of the 1,000 endings in point 1, 81 became the real ending of a known card.
4. **Common ways to write an ending have no cue,** so the real digits stay, unreported: `****-****-****-1111`, `•••• 1111`, `ending with 1111`, `ending in: 1111`, and "ending in" before a line break.
5. **A listed number can lose an overlap to one that only fits by chance.** In bug 1, the listed sort code and card didn't get their own stand-ins, as the first of two equal fits wins.
6. **A word that's also a particle stays, unreported, even where it's a real name.** With the given name Della Rose and the family name Das Gupta, "Hi Della" and "Ms Das" stay.
7. **Some addresses stay, unreported:** `jo+shop@b.example` if `jo@b.example` is listed, and `sunny@b.example` if it's listed as `Ann Smith <sunny@b.example>`, which is accepted.
8. **A middle initial that wasn't listed can pin a name on someone else.** With Ann Smith and Ann Brown listed, "Ann B. Smith" gets Ann Brown's stand-in for "Ann B." and Ann Smith's for "Smith", unreported.
9. **Two people's stand-ins can share a word.** With Holt and Holt-Varga in the pool, "Ms Smith, Mr Jones" became "Ms Holt-Varga, Mr Holt". In a real name, each such word counts as a short form.
