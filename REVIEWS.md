# Reviews

## 2027-01-07, at 04752d3
I called the package from a separate program, with hand-made cases for cues, overlaps, scripts, handles and later batches, and fed it its own output. 45,000 generated batches of odd text and casts gave no panic, and each mapping read back. 12,000 batches of numbers and endings agreed with a model of the ticket. 200,000 cards with endings, a half-full shape of a million numbers, and 50,000 documents with casts each took under three seconds.

### Bugs, worst first
Each is a first batch, and the pool has Mira, Varga and the random number 1. None is in the new code for endings.

**1. A listed handle stays, unreported, if its digits fit a shape together with the digits beside it.**
- Input: Ann Smith has the handle `sunny_girl88`, and the shape `##-##-##` is listed. The document is `sunny_girl88 2027-01-07 10:15 hi`.
- Right: the handle is replaced, or masked and reported, by rule 6 in NOTES.md. Without the shape it becomes `mira_varga`, and listing more to hide shouldn't uncover it.
- Got: `sunny_girl53 6456-70-47 61:15 hi`, with no report.
- Likewise, `sunny_girl88 20-45-67` gives `sunny_girl53 64-56-[number]`, even with 20-45-67 listed. With the handle `dragon1988` and the Luhn shape `#### #### #### ####`, `dragon1988 4111 1111 1111 1111` gives `dragon5364 5670 4761 1303 [number]`. In both, only the last digits are reported.

**2. Nearly all of a listed surname or handle stays, unreported, if its first letter could be the initial of a name before it.**
- Input: Ann Oakes and Pat O'Brien are listed. The documents are `ann.o'brien@x.example` and `Ann O Brien`.
- Right: O'Brien is replaced, or masked and reported, by rule 6. Without Ann Oakes they become `ann.varga@x.example` and `Ann Varga`.
- Got: `mira.v'brien@x.example` and `Mira V Brien`, with no report.
- Likewise, with Ann Jones listed, and Kim Wu with the handle `j.doe`, `Thanks Ann j.doe` gives `Thanks Mira v.doe`.

**3. A family's name stays, unreported, if it's in lower case.**
- Input: Ann Smith is listed. The document is `the smiths, the Smiths, THE SMITHS`.
- Right: the first becomes `the vargas`, or is at least reported. README.md gives "the Smiths" as a form and says that case is ignored, and NOTES.md has no exception for it.
- Got: `the smiths, the Vargas, THE VARGAS`, with no report.

**4. Half of a contraction is replaced.**
- Input: Lucy Lane is listed, and the document is `I'LL CALL`. Or Tom He is listed, and it's `He'll call.`
- Right: both stay. NOTES.md says that half of an English contraction isn't a mention.
- Got: `I'MV CALL` and `Varga'll call.`, with no report. A reader can tell from those what the real initials and surname are. `SHOULD'VE` goes the same way for Vic Evans.

### For the owner to decide
These follow the written rules, or no rule covers them, but each could hurt a user.
1. **Endings are often masked if they come in a later batch than their cards.** This is the open question in NOTES.md. With 1,000 random cards in one batch and their endings in the next, 45 endings that could mean just one card were masked as `:stand_in_is_taken`. With 3,000 cards, 251 were. The ticket would write them all.
2. **A short shape takes over endings.** With the card's shape and `##/##` for expiry dates, `4111 1111 1111 1111, ending in 1111` became `4536 4567 0476 1138, ending in 5148`, unreported, though a batch before that shape was listed wrote 1138. `##-##-##` does the same to `ending in 1111. 25 dollars`. The ticket says to treat such digits as before.
3. **A stand-in's ending can be a real ending, even its own.** With that card listed and the random number 1145, `ending in 1111` comes back as it was, unreported. That happened for 2 seeds of 30,000. Of the 1,000 endings in point 1, 81 became the real ending of a known card.
4. **Common ways to write an ending have no cue,** so the real digits stay, unreported: `****-****-****-1111`, `•••• 1111`, `ending with 1111`, `ending in: 1111`, and "ending in" before a line break.
5. **A listed number can lose an overlap to one that only fits by chance.** In bug 1, the listed sort code and card didn't get their own stand-ins, as the first of two equal fits wins.
6. **A word that's also a particle stays, unreported, even where it's a real name.** With the given name Della Rose and the family name Das Gupta, "Hi Della" and "Ms Das" stay.
7. **Some addresses stay, unreported:** `jo+shop@b.example` if `jo@b.example` is listed, and `sunny@b.example` if it's listed as `Ann Smith <sunny@b.example>`, which is accepted.
8. **A middle initial that wasn't listed can pin a name on someone else.** With Ann Smith and Ann Brown listed, "Ann B. Smith" gets Ann Brown's stand-in for "Ann B." and Ann Smith's for "Smith", unreported.
9. **Two people's stand-ins can share a word.** With Holt and Holt-Varga in the pool, "Ms Smith, Mr Jones" became "Ms Holt-Varga, Mr Holt". In a real name, each such word counts as a short form.

## 2027-01-07, a second review, at 9932b44
The code is as it was for the review above, so its bugs are still open, and aren't repeated here. I called the package from a separate program, with hand-made cases for surnames in several parts, names that meet in a transcript, ordinary words beside digits, entries with no name, a dozen scripts and odd pool names. 5,000 generated runs of four batches gave the same answers whether or not the mapping was saved and read back between them. A saved mapping was refused wherever it was cut short, and 20,000 with a small change gave no panic. Megabyte documents of one repeated form, and 50,000 people who share an address or a mailbox, each took under two seconds. The only slow case was far-fetched: with a handle of 2,000 letters listed, a megabyte of hex took 49 seconds.

### Bugs, worst first
Each is a first batch, and the pool has Mira, Varga and the random number 1, unless it says otherwise.

**1. A surname such as McDonald or O'Brien stays, unreported, inside a longer handle.**
- Input: Joe McDonald is listed. The documents are `TheMcDonalds@x.example` and `McDonaldfamily@x.example`.
- Right: each is masked and reported as `:contains_name`, as README.md says of smithfamily@. That does happen to `themcdonalds@x.example`, and case is meant to be ignored.
- Got: both as they were, with no report.
- Likewise, `the.o'briens@x.example` stays for Pat O'Brien, `DeLucas@x.example` for Ann DeLuca, and `realsunnygirl88@x.example` for someone with the handle `sunnygirl88`.

**2. Such a surname also stays, unreported, if its owner's initial is run into it.**
- Input: Joe McDonald is listed. The documents are `user JMcDonald` and `C:\Users\JMcDonald\`.
- Right: it becomes `MVarga`, as `JSmith` does for Joe Smith. NOTES.md says that "asmith" is a form in prose, and `jmcdonald` and `JMCDONALD` are both replaced.
- Got: both as they were, with no report.
- Likewise, `user ADeLuca` stays for Ann DeLuca. For Pat O'Brien, `user PO'Brien` becomes `user MV'Brien`.

**3. A full name gets part of someone else's stand-in, unreported, if the name before it ends a line.**
- Input: James Lee, James Brown and Lee Wong are listed, and the pool also has Ines and Holt. The first document is `Thanks James`, and `Lee Wong: hello` on the next line, with James Brown and Lee Wong as its cast. The second is `Lee Wong`.
- Right: Lee Wong has the same stand-in in both, by rule 1, or else the doubtful words are masked and reported. Neither "James" nor "Lee" is pinned on James Lee, by rule 4.
- Got: `Thanks Mira` and `Holt Varga: hello`, but `Ines Varga` in the second, with nothing in any report. Mira Holt is the stand-in of James Lee, who isn't in the conversation. It's the same with no cast.
- Likewise, with Ann Smith, Bob Smith and Ann Jones listed, `Tell Smith Ann Jones rang` takes "Smith Ann" for Ann Smith, as it does with a tab after "Smith". With a comma there, the answer is right.

**4. An ordinary word is replaced if a dash joins it to a number, which gives away the real name.**
- Input: Doris Day is listed. The document is `Your 30-day trial`.
- Right: it stays, and "day" is reported as left alone, as it is in `same-day delivery`. It's in `english_words`, and isn't in a handle or after a title.
- Got: `Your 30-varga trial`, with no report. Any reader can tell that Varga is Day.
- Likewise, `a 3-page form` becomes `a 3-varga form` for Larry Page. With Ann May listed and "May" as an ordinary word, `7-May-2027` becomes `7-Varga-2027`.

**5. An entry with only an address fails the whole batch, if its mailbox is short, generic or all digits.**
- Input: the listing is `Person { handles: ["jo@b.example"] }`, and the document is `Write to jo@b.example`.
- Right: `Write to miravarga@b.example`. README.md allows an entry with only a handle. That's the answer for `joe@b.example`, and for this address if the entry also has a name.
- Got: the failure "people[0] has no name". So do `12345678@qq.example` and `info@b.example`.

### For the owner to decide
These follow the written rules, or no rule covers them, but each could hurt a user.
1. **A one-letter label on the next line is taken for an initial, whatever the cast.** With Ann Smith as the cast and Ann Clark listed, `Hi Ann` before the line `C: Hello` gets Ann Clark's stand-in, and the label changes too, unreported. A signature's `T: 555 0100` does the same for Ann Taylor.
2. **Everyday words that happen to spell a form are replaced, unreported, and give away the name.** "Thanks" becomes "Mvarga" for Tom Hanks, "making" becomes "mtvarga" for Mary Ann King, and "Ma'am" becomes "Varga'am" for Jack Ma. With Ann Smith and Will Smith listed, "Agent Smith will call" becomes "Agent Varga mira call", and is pinned on Will. The Korean surname 이 replaces the particle 이 too.
3. **A listed number stays whole, unreported, in some common layouts.** A card does if a quoted email wraps it, as in `4111 1111` and then `> 1111 1111`. With `###-###-####`, so do `(555) 123-4567` and `+15551234567`.
4. **Names in links, hashtags and encoded text stay, unreported:** `facebook.com/annsmithphoto`, `www.smithfamily.com`, `#teamsmith`, `O&#39;Brien` and `M=C3=BCller`. So does "the Joneses", though "the Smiths" is a form.
5. **One person is easily listed as two.** The same `id` doesn't join Ann Smith to Ann Jones, or to an entry that has only a handle, so she gets two stand-ins, unreported. Pat O'Brien and Pat O’Brien, with a curly apostrophe, are two people, and so are two entries that divide Mary Ann Smith differently. Their full name is then masked, and nobody can be unlisted.
6. **Mueller isn't Müller, though Müller is Mueller.** With Hans Mueller listed, "Herr Müller" stays, unreported, and Müller can be drawn from the pool as his own stand-in.
7. **A number that's also a listed handle has two stand-ins.** With the handle `AB123456` and the shape `@@######`, `AB123456` became `MIRAVARGA`, but `AB 123 456` became `UB 536 456`.
8. **A stand-in can read as someone unlisted in a later batch.** Once Ann is Mira, an agent's "Hi Ann, this is Mira" becomes "Hi Mira, this is Mira", unreported.
