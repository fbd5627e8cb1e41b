# standins

This package lets a support team share realistic transcripts without exposing its customers. You list the people and the shapes of account numbers to hide, and it replaces them with invented ones. It follows surnames, initials and email handles, keeps check digits valid, and gives each person or number the same stand-in in every document. It reads no files and uses no network.

## Rewriting a batch
Add the package to a Stet project with `stet add PATH_TO_THIS_FOLDER local/standins`. Save this program as src/main.stet, and run it with `stet run src/main.stet`.

```stet
import local/standins { Listing, Mapping, Person, Pool, Shape }

fn main() {
  listing = Listing {
    people: [Person { given: "Ann", family: "Smith" }, Person { given: "Bob", family: "Smith" }],
    shapes: [Shape { pattern: "4### #### #### ####", check: :luhn }],
  }

  pool = Pool {
    given_names: ["Mira", "Tomas", "Ines"],
    family_names: ["Varga", "Holt", "Okafor"],
    random_numbers: [31_415, 92_653],
  }

  document = "Ann Smith (asmith@mail.example) paid with 4111-1111-1111-1111. Tell Smith. A.S."
  batch = standins.rewrite([document], listing, pool, Mapping.new())
  Console.print(batch.documents[0])
  for masked in batch.masked { Console.print("{masked.text}: {masked.reason}") }

  // Keep this private. A later batch starts from it, and only lists what's new.
  saved = batch.mapping.to_json()
  later = standins.rewrite(["Dear Ann,"], Listing {}, pool, Mapping.from_json(saved))
  Console.print(later.documents[0])
}
```
```
Ines Holt (iholt@mail.example) paid with 4146-7145-5828-9602. Tell [name]. I.H.
Smith: could mean Ann Smith or Bob Smith
Dear Ines,
```

The `Listing` says what to hide, the `Pool` supplies the invented names, and the `Mapping` remembers who became whom. Run batches one after another, each from the last one's mapping, since two that start from the same mapping can hand out the same stand-in. demo/main.stet is a longer example.

## Before you share
1. **Share only `batch.documents`.** The mapping and all three reports hold the originals.
2. **Read `batch.left_alone`.** It has the everyday words, such as "will" and "PM", that could be a listed name and are still in the documents.
3. **Read `batch.masked`.** It has the text that became `[name]` or `[number]`, because no stand-in would have been safe.
4. **Read `batch.settled`, if you gave [casts](#casts).** It has each mention that was only taken for someone because of a cast, which can be wrong.
5. **Read the documents too,** since no report has [what the package misses](#what-it-misses-or-gets-wrong).

Each entry in a report has the text and its places, which are byte ranges in the originals. A mask also has one of these reasons.

| Reason | Meaning |
|-|-|
| `:ambiguous(people)` | The text could mean any of these people, or it's the ending of any of these numbers. |
| `:stand_in_is_listed` | It would become a real name, handle or number, usually one that was listed in a later batch. Or it's an ending, and would stay as it is. |
| `:stand_in_is_taken` | It would become someone else's short form, usually their initials, or another number's ending. |
| `:contains_name` | It's a handle with a listed name or handle inside it, such as smithfamily@, or a listed address such as info@ that's joined to other text. |
| `:overlaps_number` | It fits a shape together with a listed handle, or with part of the number beside it. |

## What it misses or gets wrong
**Some text stays, and isn't reported.**
- People who aren't listed stay. So do street addresses, dates, and email domains, apart from listed names in them.
- Misspellings, inflections (Петрова for Петров), encoded text (`O&#39;Brien`), and Müller for someone listed as Mueller all stay. List the variants that you know of.
- A name stays inside a longer word of prose, a link or a hashtag, as in `www.smithfamily.com` and `#teamsmith`.
- "the smiths" and "the Joneses" stay, though "the Smiths" is replaced.
- A one-letter name stays by itself, and so does a word of a longer name that could be a particle, as in "Hi Della" for Della Rose.
- A name can lose its first letter to the name before it. "Ann O Brien" keeps "Brien" if Ann Oakes is listed, and "Ann j.doe" keeps "doe" if Ann Jones is.
- If jo@b.example is listed, jo+shop@b.example stays. So does an address that was listed as `Ann Smith <sunny@b.example>`, so list the bare address.
- A number stays if it's broken up in a way that its [pattern](#numbers) doesn't allow. A card does if a quoted email wraps it with a `>`, and so do `(555) 123-4567` and `+15551234567` with the pattern `###-###-####`.
- Part of a number stays unless it's an [ending](#endings). "last four: 1111", "ending with 1111", `xxxx1111` and `****-1111` aren't endings.

**Some text is changed wrongly, and isn't reported.**
- An everyday word that spells a form of a name is replaced, which gives the name away. "He'll" is changed for Tom He, and "Thanks" for Tom Hanks. You can add such words to the [ordinary words](#ordinary-words).
- Neighboring words can be taken for the wrong person. "Ann B. Smith" can be partly taken for Ann Brown, "Agent Smith will call" for Will Smith, and "James Lee Wong" for James Lee.
- Two real John Smiths share a stand-in unless their `id`s differ. One person who is listed under two names gets two, even with the same `id`, and even if only an apostrophe's style differs.
- A number that's also a listed handle can get two stand-ins, depending on how it's written.
- A stand-in can read as someone unlisted who turns up in a later batch, such as an agent who is really called Mira.
- A year is replaced in "ending in 2027" or `**2027**`, if a known number ends that way.

**Some entries are refused.** An entry with only an address fails the batch if its mailbox is short, generic or all digits, such as jo@ or info@. Give it a name too.

## People
A `Person` has `given`, `middle` and `family` names, and may have `nicknames`, `other_family_names` and `handles` (email addresses and user names). Two entries with the same name are one person, unless their `id`s differ. Case and accents are ignored in a document, and the stand-in follows its case and punctuation.

| If Ann Smith is Mira Varga | becomes |
|-|-|
| SMITH, Ann / Ms Smith / the Smiths / hi ann | VARGA, Mira / Ms Varga / the Vargas / hi mira |
| A. Smith / Ann S. / A.S. / AS | M. Varga / Mira V. / M.V. / MV |
| ann.smith@ / asmith@ / @anns88 | mira.varga@ / mvarga@ / @mirav88 |
| sunny_girl88, if it's in her `handles` | mira_varga |

Each person who is mentioned uses up a given name and a family name from the pool, and a second given name if they have a middle name. Pool names that have a listed name among their words, or that occur in the batch, are passed over.

### Ordinary words
Everyday words such as "will", "bill" and "PM" aren't taken for names when they stand alone, or when dashes join them to a number, as in "30-day". `Listing.ordinary_words` replaces that list, which is `standins.english_words`. With `[]`, every such word is replaced.

### Casts
A short form is judged against everyone who was ever listed, so a long list masks nearly every "Hi Ann". If you know who takes part in each document, give it a cast, and call `rewrite_with_casts`.

```stet
import local/standins { Document, Listing, Mapping, Person, Pool }

fn main() {
  smith = Person { given: "Ann", family: "Smith" }
  jones = Person { given: "Ann", family: "Jones" }
  pool = Pool { given_names: ["Mira", "Ines"], family_names: ["Varga", "Holt"], random_numbers: [1] }
  documents = [
    Document { text: "Hi Ann.", cast: [smith] },
    Document { text: "Hi Ann.", cast: [jones] },
    Document { text: "Hi Ann. Your sister Ann Jones paid.", cast: [smith] },
  ]

  listing = Listing { people: [smith, jones] }
  batch = standins.rewrite_with_casts(documents, listing, pool, Mapping.new())
  for document in batch.documents { Console.print(document) }
  for settled in batch.settled { Console.print("{settled.text}: taken for {settled.person}") }
  for masked in batch.masked { Console.print("{masked.text}: {masked.reason}") }
}
```
```
Hi Mira.
Hi Ines.
Hi [name]. Your sister Ines Varga paid.
Ann: taken for Ann Smith
Ann: taken for Ann Jones
Ann: could mean Ann Smith or Ann Jones
```

The people *present* in a document are its cast and its guests. If a mention could mean nobody in the cast, everyone whom it could mean is a guest, throughout that document, as Ann Jones is in the third. A mention that could mean just one person who is present is theirs, and one that could mean several is masked.

If the customer Ann Smith writes of another Ann by her given name alone, that "Ann" gets Ann Smith's stand-in. The name is still hidden, but the transcript now says that they're one person. That's why you should read `batch.settled`.

## Numbers
In a `Shape`'s pattern, `#` is a digit, `@` a letter and `*` either. Letters and digits stand for themselves, and are kept. Anything else marks a break, where a number may have that mark, spaces, line breaks, dashes, dots, slashes, underscores or nothing. The `check` is `:luhn`, `:iban`, `:ean`, `:aba`, `:mod11` or, by default, `:unchecked`.

Everything that fits a shape is replaced, even if its own check digit is wrong. Put real numbers that may turn up in later batches in `Listing.numbers`, and they'll never be invented. A number is *known* if it's listed, or was found in an earlier batch, or is found anywhere in this one.

Give a pattern every break that people may write. Where it has none, a single space or dash is only allowed in a known number of six or more letters and digits, or in one of twelve or more whose check digit is right. A shorter one whose check digit is right may have single spaces. The stand-in is grouped as the text was.

### Endings
An ending is exactly four digits that come just after a cue, with no letter touching their end. The cues are "ending", "ending in" or "ends in" followed by one space, and two or more asterisks with or without one space.

If the digits end just one known number of eight or more letters and digits, they become the last four of its stand-in. So `4111 1111 1111 1111, ending in 1111, **1111` becomes `4146 7145 5828 9602, ending in 9602, **9602`. They're masked if they end several such numbers, and they stay if they end none.

Two numbers never get the same ending, so an ending that first appears in a later batch than its number may have to be masked. With a thousand cards, about one in twenty is.

## Failures
A batch fails with a `Problem` if the listing or the pool is malformed, or if the pool or a shape has no free stand-in left. It fails with a `CastProblem`, which has the positions of the document and the entry, if a cast names someone who was never listed with those names and that `id`. Your mapping is then as it was. `Mapping.from_json` fails with `DamagedMapping` if a stand-in is shared, or a number's has the wrong shape, check digit or ending.

## What's proved, and what's tested
A *find* is a piece of text that the search takes for a name, a handle, a number or an ending. **The proofs say what happens to each find. That the search finds all that it should is only tested,** and the limits above are cases where it doesn't. The proofs are about calls that return, and compare texts without case, accents or separators.

**These are proved of `rewrite` and `rewrite_with_casts`.**
- A batch never drops or changes a stand-in in the mapping, or forgets a person, a shape or a real number. It records everything in the listing, and each number that it finds.
- Each document is searched with every known number, even one that's first found further on. No cast changes where the finds are, or which words are left alone.
- Each document comes back with just its finds replaced, and every other byte as it was. A find is only passed over if it's wholly inside another, or inside a mask that covers both, and never for an ending.
- A find that's linked to a person or a number gets that one's stand-in. What's written, taken as a whole, isn't a recorded original, and belongs to that person or number alone, then and in later batches. It's masked just if it would clash, alone or with the rest of its handle. One word of it may still be real: "Mira Varga" is written even after a later batch lists Mira Holt.
- An ending stays, is masked or gets its stand-in's last four as [Endings](#endings) says, or is masked if those would clash. It's never rewritten as its own real digits, though its new ones may be another number's. This leaves out digits that are all or part of another find: with the shape `##/##` listed too, "ending in 1111" is a number of that shape, and won't agree with the card.
- If a new number fits and passes any listed shapes that have a check, its stand-in fits and passes one of those.
- A mention isn't linked to a person if a form that it matched is also recorded for someone else who is present. With no cast, that's anyone else at all. If a cast leaves just one person present whom an ambiguous mention could mean, it's linked to them. Only the document's own cast counts.
- Each mask, and each word that's left alone, is in a report with its text and its place. So is each stand-in that a cast settled, with its person.

**These are proved of every mapping,** even one that's read from JSON.
- No two numbers have the same stand-in, and no pool name is given to two people. Two stand-ins may still end in the same digits, or share a word, as the pool names Holt and Holt-Varga do.
- Each form that's worked out from one entry for a person is recorded as real, and as possibly meaning them.
- A number's stand-in fits a listed shape that its original fits, has its letters and digits in the same places, and passes that shape's check.

**It's proved that an invented number takes nothing from the real one** but which places have letters and which have digits, and whether the first draw ends as the real one does. Otherwise the step that invents it only avoids the real number, as it does every other. That step is told which shape to use, which does depend on the checks that the real number passes, and whether the ending has to be free.

**Some rules are checked on every call.** Check digits are found by trying them until the check passes, and a saved stand-in is checked as it's read. A number or an ending that's written into a document is checked to read as its stand-in, and the finds are checked to be in order.

**The rest is only tested,** partly against models that share no code with the package. No proof says:
- that a good batch is accepted and doesn't panic, or that a saved mapping reads back with all that it had.
- which entries are one person, in a listing or a cast, or which positions a `CastProblem` has. The proofs about different people start from that.
- which forms a name has, which text matches a form or a shape, which words are ordinary, or which text is an ending. So only tests say that no listed name or known number stays, and that a shared form matches everyone whom it could mean.
- where one mention ends and the next begins, which names are inside a longer handle, or which of two overlapping finds wins and whether the rest of the other is hidden.
- how a stand-in is written in a mention's form or with a number's separators, what the rest of a handle is, or what counts as case, an accent or a separator.
- that a generic mailbox, such as info, is recorded as real.
- that patterns are read rightly, that the check digit formulas are right, which shape is used where several qualify, or that a new stand-in gets a free ending that differs from its number's.
- whom an `:ambiguous` report names, how the reports are grouped and ordered, or that they have nothing extra.
- which pool names are used up or passed over, that all of the random numbers count, or that a name is drawn without regard to the real one.

## Working on the package
NOTES.md has the rules that must always hold, and the fine points that this page leaves out. standins.stet has the public types and calls, and lists the steps of a batch, each of which has a file beside it. promises.stet defines the terms of the claims. In internal/, the search for names starts at surveys.stet, and the search for numbers at candidates.stet.

Check a change with `stet prove --thorough` and `stet test --thorough --scripts`. The second runs test/large.stet, whose first batch rewrites 10 MB for 50,000 listed people in about two seconds and 450 MB.
