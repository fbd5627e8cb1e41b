# standins

Replaces listed names and account numbers across documents with consistent invented ones of the same shape, so that a support team can share realistic transcripts. It follows surnames, initials and email handles, and keeps check digits valid. It reads no files and uses no network.

Add it to a Stet project with `stet add PATH_TO_THIS_FOLDER local/standins`.

```stet
import local/standins { Listing, Mapping, Person, Pool, Shape }

fn main() {
  listing = Listing {
    people: [Person { given: "Ann", family: "Smith" }, Person { given: "Bob", family: "Smith" }],
    shapes: [Shape { pattern: "4### #### #### ####", check: :luhn }],
  }

  pool = Pool {
    given_names: ["Mira", "Tomas", "Ines"],
    family_names: ["Varga", "Holt", "Okafor"],
    random_numbers: [31_415, 92_653],
  }

  document = "Ann Smith (asmith@mail.example) paid with 4111-1111-1111-1111. Tell Smith. A.S."
  batch = standins.rewrite([document], listing, pool, Mapping.new())
  Console.print(batch.documents[0])
  for masked in batch.masked { Console.print("{masked.text}: {masked.reason}") }

  // Keep this private. A later batch starts from it, and only lists what's new.
  saved = batch.mapping.to_json()
  later = standins.rewrite(["Dear Ann,"], Listing {}, pool, Mapping.from_json(saved))
  Console.print(later.documents[0])
}
```
```
Ines Holt (iholt@mail.example) paid with 4146-7145-5828-9602. Tell [name]. I.H.
Smith: could mean Ann Smith or Bob Smith
Dear Ines,
```

**Share only `batch.documents`.** The mapping and the reports hold the originals. Run batches one after another, each from the last one's mapping, since two that start from the same mapping can hand out the same stand-in. demo/main.stet is a longer example.

## People
A `Person` has `given`, `middle` and `family` names, and may have `nicknames`, `other_family_names` and `handles` (email addresses and user names). Two entries with the same name are one person, unless their `id`s differ. Entries with no name, such as those with only a handle, are different people unless they're alike or have the same `id`. Case and accents are ignored in a document, and the stand-in follows its case and punctuation.

| If Ann Smith is Mira Varga | becomes |
|-|-|
| SMITH, Ann / Ms Smith / the Smiths / hi ann | VARGA, Mira / Ms Varga / the Vargas / hi mira |
| A. Smith / Ann S. / A.S. / AS | M. Varga / Mira V. / M.V. / MV |
| ann.smith@ / asmith@ / @anns88 | mira.varga@ / mvarga@ / @mirav88 |
| sunny_girl88, if it's in her `handles` | mira_varga |

"Smith, Ann" is one mention. But a family name followed by a whole given name is two, each judged by itself, if a title (Mr, Mrs, Ms, Mx, Miss or Dr) comes just before it, or if there's a line break between them. So with Bob Smith listed too, "Mr Smith, Ann is out" becomes "Mr [name], Mira is out". **The text can't always settle this.** "Ask Smith, Ann is out" and "Mr Smith, A." are taken for Ann alone, and "Ms Smith, Ann M." has its surname masked and keeps its middle initial, even if it's all about her.

Two names side by side can spell a third, so what would be one mention also comes apart:
- at a line break, if the words after it begin a name that reaches further, or if a colon directly follows the mention. "Thanks James" above "Lee Wong: hello" or "Lee: hello" isn't James Lee.
- between a family name and the whole given name after it, if that begins a name that reaches further. "Smith Ann Jones" is Smith, and then Ann Jones.

**That's only a simple rule.** Any other wrapped name is one mention, so "Ask James" above "Lee about it" is James Lee. So are the first two words of "James Lee Wong" on one line, unreported, even if James Lee isn't in the cast.

Each person who is mentioned uses up a given name and a family name from the pool, and a second given name if they have a middle name. Pool names that have a listed name among their words, or that occur in the batch, are passed over.

## Casts
A short form is judged against everyone who was ever listed, so a long list masks nearly every "Hi Ann". If you know who takes part in each document, give it a cast, and call `rewrite_with_casts`.

```stet
import local/standins { Document, Listing, Mapping, Person, Pool }

fn main() {
  smith = Person { given: "Ann", family: "Smith" }
  jones = Person { given: "Ann", family: "Jones" }
  pool = Pool { given_names: ["Mira", "Ines"], family_names: ["Varga", "Holt"], random_numbers: [1] }
  documents = [
    Document { text: "Hi Ann.", cast: [smith] },
    Document { text: "Hi Ann.", cast: [jones] },
    Document { text: "Hi Ann. Your sister Ann Jones paid.", cast: [smith] },
  ]

  listing = Listing { people: [smith, jones] }
  batch = standins.rewrite_with_casts(documents, listing, pool, Mapping.new())
  for document in batch.documents { Console.print(document) }
  for settled in batch.settled { Console.print("{settled.text}: taken for {settled.person}") }
  for masked in batch.masked { Console.print("{masked.text}: {masked.reason}") }
}
```
```
Hi Mira.
Hi Ines.
Hi [name]. Your sister Ines Varga paid.
Ann: taken for Ann Smith
Ann: taken for Ann Jones
Ann: could mean Ann Smith or Ann Jones
```

The people present in a document are its cast and its guests. If a mention could mean nobody in the cast, everyone whom it could mean is a guest, throughout that document, as Ann Jones is in the third. A mention of any form that could mean just one person who is present is theirs. One that could mean several of them is masked, and each different set of people gets its own report. The other reasons for a mask count everyone who is listed, present or not.

**A cast can be wrong or incomplete.** If the customer Ann Smith writes of another Ann by her given name alone, that "Ann" gets Ann Smith's stand-in. The name is still hidden, but the transcript now says that they're one person. So **read `batch.settled` before you share.** It has each mention that got a stand-in but would have been ambiguous without a cast, with one entry for each text and person, in order of first place. It holds originals, like the other reports.

A cast's entry has to be the same person as one that's listed, in this batch or an earlier one, so give it the same names and `id`. Otherwise the batch fails with a `CastProblem`, which has the positions of the document and the entry. A cast lists nothing, isn't saved, and never changes which text is a mention. An empty one is the same as none.

## Numbers
In a `Shape`'s pattern, `#` is a digit, `@` a letter and `*` either. Letters and digits stand for themselves, and are kept. Anything else marks a place where a number may have spaces, dashes, dots or slashes, or nothing. The `check` is `:luhn`, `:iban`, `:ean`, `:aba`, `:mod11` or, by default, `:unchecked`.

Everything that fits a shape is replaced, even if its own check digit is wrong. Put real numbers that may turn up in later batches in `Listing.numbers`, and they'll never be invented.

If a new number fits a listed shape that has a check, and passes it, so does its stand-in, whichever shape found it. If several qualify, the one that found it is used if it's among them, and else the first listed. Listing a shape later doesn't change a stand-in that was already given.

People group numbers as they please, so these are also found where their pattern has no break. They get the number's one stand-in, grouped as the text was.

| A number | may have, between any two of its letters and digits |
|-|-|
| that's known, and has six or more of them | a single space or a single dash, of any kind |
| whose check digit is right, and has twelve or more | the same |
| whose check digit is right, and has fewer | a single space, of any kind |

A number is known if it's listed, or was found in an earlier batch, or is found anywhere in this one.

Where a shape only fits by joining a listed handle's digits to text outside it, the handle wins. So with `##-##-##`, the handle and the number in `sunny_girl88 20-45-67` each get their stand-in, and `sunny_girl88 20-45` becomes `mira_varga [number]`. But a number that's known or passes a check may take in the whole of a handle, such as 1111.

### Endings
An ending is four digits in a row that come just after a cue, and have no letter or digit just after them. The cues are:
- the whole words "ending", "ending in" or "ends in", in any case, and then one space
- two or more asterisks in a row, with or without one space after them

Only known numbers of eight or more letters and digits count, and casts make no difference.

| If the digits end | they |
|-|-|
| just one of those numbers | become the last four of its stand-in. A number that was only listed gets its stand-in now |
| several | become `[number]`, and are reported as ambiguous, even if one of them is written in full in that document |
| none | stay, unreported |

So `4111 1111 1111 1111, ending in 1111, **1111` becomes `4146 7145 5828 9602, ending in 9602, **9602`. Digits that are all or part of another number, a name or a handle are treated as that.

**The text can't always say what four digits are.** "ending in 2027" may be a year, as may Markdown's `**2027**`, and each is replaced if a known number ends that way.

An ending is a short form, so two numbers never get the same one. If two stand-ins end alike, the first number to use those digits keeps them, and the other's ending is masked and reported. A number whose ending is in the batch where it gets its stand-in is given one with a free ending, unless nearly all of its shape's endings are in use.

A new stand-in doesn't end as its own number does, unless every free number of its shape would. If the two do end alike, as they may in an old mapping, the stand-in is kept, and the ending is masked and reported as `:stand_in_is_listed`.

## Masks and reports
Where no stand-in would be safe, the document gets `[name]` or `[number]`, and `batch.masked` has the text, its places (byte ranges in the originals) and the reason.

| Reason | The text |
|-|-|
| `:ambiguous(people)` | could mean any of these people, who are all present. For an ending, these are numbers, without separators |
| `:stand_in_is_listed` | would become a real name, handle or number, usually one that was listed in a later batch. Or it's an ending, and would stay as it is |
| `:stand_in_is_taken` | would become someone else's short form, usually their initials, or another number's ending |
| `:contains_name` | is a handle with a listed name or handle inside it, such as smithfamily@ or TheMcDonalds@, or a listed address such as info@ that's joined to other text |
| `:overlaps_number` | fits a shape together with a listed handle, or with part of the number beside it |

Everyday words such as "will", "bill" and "PM" aren't taken for names when they stand alone, or when dashes join them to a number, as in "30-day". They're still names in an email address, after an @, in a listed handle, in a handle with an underscore, or where digits touch them. Otherwise they stay in the document, so **read `batch.left_alone` before you share it.** `Listing.ordinary_words` replaces that list, which is `standins.english_words`. With `[]`, every such word is replaced.

A batch fails with a `Problem` if the listing or the pool is malformed, or if the pool or a shape has no free stand-in left. Your mapping is then as it was. `Mapping.from_json` fails with `DamagedMapping` if a stand-in is shared, or a number's has the wrong shape, check digit or ending.

## What it doesn't find
People who aren't listed, misspellings, inflections (Петрова for Петров), a name inside a longer word of prose, a one-letter name by itself, and encoded text. List the variants that you know of. Part of a number is only looked for if it's an ending, so "last four: 1111" and "xxxx1111" stay. Dots, slashes, line breaks and longer gaps only count where the pattern has a break, and so do spaces and dashes in a number that the table above leaves out. So give a pattern every break that people may write. Addresses, dates and other details that can identify someone stay, and so does an email address's domain, apart from listed names in it.

## What's proved, and what's tested
Texts are compared without case, accents or separators. The proofs are about calls that return: that a good batch is accepted, and doesn't panic, is only tested. promises.stet defines the terms of its claims.

A *find* is a piece of text that the search takes for a name, a handle, a number or an ending. **The proofs say what happens to each find. That the search finds all that it should is only tested,** and REVIEWS.md has cases where it doesn't.

**Proved of `rewrite` and `rewrite_with_casts`:**
- It never drops or changes a stand-in in the mapping, or forgets a person, a shape or a real number.
- Everyone and everything in the listing is recorded, and so is each number that's found in the batch.
- Each document is searched with every known number, even one that's first found further on in the batch. No cast changes where the finds are, or which words are left alone.
- Each document that it returns is the original with just the finds replaced, and every other byte as it was. A find is only passed over if it's wholly inside another, or inside a mask that covers both, and never for an ending.
- A find that's linked to a person or a number gets that one's stand-in from the mapping. What's written, taken as a whole, isn't a recorded original, and belongs to that person or number alone, then and in later batches. If it would clash, alone or with the rest of its handle, it's masked, and not otherwise. One word of it may still be real: "Mira Varga" is written even after a later batch lists Mira Holt.
- An ending stays just if no known number of eight or more letters and digits ends that way, and is masked as ambiguous just if several do. Otherwise it gets the last four of that number's stand-in, in every document and later batch, or a mask if those would clash. It's never rewritten as its own real digits. But real endings aren't recorded as originals, so its new digits may happen to be another number's.
  - This leaves out digits that are all or part of another find. With the shape `##/##` listed too, "ending in 1111" is a number of that shape, and its stand-in won't agree with the card's.
- If a new number fits and passes any listed shapes that have a check, its stand-in fits and passes one of those.
- A mention isn't linked to a person if a form that it matched is also recorded for someone else who is present in its document. With no cast, that's anyone else at all.
- If a mention is ambiguous, and a cast leaves just one person present whom it could mean, it's linked to them. A document's cast is just the people whom its own entries match, and no other document's cast counts.
- Each mask, and each word that's left alone, is in a report with its text and its place. So is each stand-in that a cast settled, with its person.

**Proved of every mapping,** even one that's read from JSON:
- No two numbers have the same stand-in, and no pool name is given to two people. Two stand-ins may still end in the same digits, or share a word, as the pool names Holt and Holt-Varga do.
- Each form that's worked out from one entry for a person is recorded as real, and as possibly meaning them.
- A number's stand-in fits a listed shape that its original fits, has its letters and digits in the same places, and passes that shape's check.

**Proved of the step that invents a number:** it takes nothing from the real number but which places have letters and which have digits, and whether its first draw ends as that number does. Otherwise it only avoids it, as it does every real one. The step is told which shape to use, and whether the ending has to be free. That shape does depend on which checks the real number passes.

**Checked at run time:** check digits are found by trying them until the check passes, and a saved stand-in is checked as it's read. A number or an ending that's written into a document is checked to read as its stand-in, and the finds are checked to be in order.

**Only tested,** which is where the proofs stop:
- Which entries are one person, in a listing or a cast, and the positions in a `CastProblem`. The proofs about different people start from that.
- Which forms a name has, including those that mix two entries for someone, which text matches them or a shape, and which words are ordinary. So it's tests that say that no listed name stays, nor any known number however it's grouped, that a shared form matches everyone it could mean, and that any other form is linked and not masked.
- Where one mention ends and the next begins, and which names are inside a longer handle. So it's tests that say that a speaker's label is never joined to the line above.
- Which text is an ending. So it's tests that say that four digits with no cue are never taken for one.
- Which one is found, where names or numbers partly overlap. No proof says that the rest of the other is hidden, or that a listed handle wins against a shape.
- That a listed address's generic mailbox, such as info, is recorded as real.
- Writing a stand-in in a mention's form (the settled person's own, if it's shared), or with a number's separators, what the rest of a handle is, and what counts as case, an accent or a separator.
- Which shape is used, where several qualify, that a number that needs a free ending gets one, and that a new stand-in ends differently from its number.
- Reading a pattern, and the check digit formulas, against published numbers and a second version.
- Which people or numbers an `:ambiguous` report names, how the reports are grouped and ordered, and that they have nothing extra.
- That someone who is only present uses up no pool name.
- Which pool names are passed over, that all of the pool's random numbers count, and that a name is drawn without regard to the real one, apart from avoiding clashes.
- That a saved mapping reads back with all that it had.

tests/people_model.tests, tests/numbers_model.tests, tests/regrouped_model.tests and tests/endings_model.tests work out every byte and report of generated batches by models that share no code with the package. tests/neighbors.tests has a model of how a row of names is divided, and tests/rules.tests tries a crowded world and odd text. test/large.stet rewrites 10 MB for 50,000 listed people, which takes about two seconds and 450 MB, and then does so again with a cast on each document, with an ending in each and with a number beside each handle, which take about as long, and with a regrouped number in each.
