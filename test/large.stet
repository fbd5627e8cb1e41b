// Rewrites a large batch for a long customer list, and then text that's built to be slow.

import random { Rng }
import standins { Document, Listing, Mapping, Person, Pool, Shape }

const customers = 50_000
const transcripts = 20_000

data Wrong { what: Text }

// Real names start with one letter and invented ones with another, so a leak is easy to see.
fn name(first: Str, number: Int) -> Text {
  first + Text.from_chars(number.zero_pad(5).bytes.map(digit => Char(digit - '0' + 'k')))
}

fn customer(number: Int) -> Person {
  Person {
    given: name("Xa", number % 2_000),
    family: name("Xe", number),
    handles: ["{name("xo", number)}88@mail.example"],
  }
}

fn transcript(edit rng: Rng) -> Document {
  person = customer(rng.below(customers))
  Person { given, family, handles, .. } = person
  card = "4{rng.below(1_000).zero_pad(3)} 1111 2222 {rng.below(10_000).zero_pad(4)}"
  filler = "Agent: Thank you for waiting, I will check what happened to that order.\n".repeat(6)
  text =
    "{given} {family} <{handles[0]}>: my card is {card}.\n{filler}Bye, {given}. Ms {family} left."
  Document { text, cast: [person] }
}

fn timed(what: Str, since: MonotonicTime) { Console.print("{what}: {Clock.monotonic() - since}") }

fn check_casts(documents: [Document], listing: Listing, pool: Pool) {
  start = Clock.monotonic()
  batch = standins.rewrite_with_casts(documents, listing, pool, Mapping.new())
  timed("the same, with casts", start)
  if batch.documents.any(text => text.has('X') or text.contains("<x") or text.contains("[name]"))
      or batch.settled.sum(settled => settled.places.size) != transcripts {
    fail Wrong { what: "each transcript's cast settles its given name" }
  }
}

// Half of the customers are Ann and half are Bob, so every document has 25,000 guests.
fn check_common_names(pool: Pool) {
  people = List.filled_by(customers, at => Person {
    given: if at % 2 == 0 { "Ann" } else { "Bob" },
    family: name("Xe", at),
  })

  text = "Hi Ann, Bob rang. ".repeat(5)
  documents = List.filled_by(transcripts, at => Document { text, cast: [people[2 * at]] })
  start = Clock.monotonic()
  batch = standins.rewrite_with_casts(documents, Listing { people }, pool, Mapping.new())
  timed("two given names, with casts", start)
  if batch.settled.size != transcripts or batch.masked.map(masked => masked.text) != ["Bob"] {
    fail Wrong { what: "each Ann is settled, and no Bob" }
  }
}

// Each transcript is followed by its card's ending. With so many cards, most of those are shared.
fn check_endings(documents: [Text], listing: Listing, pool: Pool) {
  var cards_by_ending = Map<Text, Set<Text>>(), texts = List<Text>()
  for text in documents {
    ending = card_in(text).last_bytes(4)
    cards_by_ending.get_or_insert(ending, Set()).add(card_in(text))
    texts.push("{text} Ending in {ending}")
  }

  start = Clock.monotonic()
  batch = standins.rewrite(texts, listing, pool, Mapping.new())
  timed("the same, with endings", start)
  for at, text in batch.documents {
    is_shared = cards_by_ending[texts[at].last_bytes(4)].size > 1
    if not text.ends_with(if is_shared { "[number]" } else { card_in(text).last_bytes(4) }) {
      fail Wrong { what: "an ending is masked if it's shared, and else agrees with its card" }
    }
  }
}

// The end of each handle fits a shape together with the start of the number after it.
fn check_handles_beside_numbers(documents: [Text], listing: Listing, pool: Pool) {
  texts = documents.map(text => text.replace("@mail.example", " 20-45-67"))
  with_codes = Listing { ..listing, shapes: listing.shapes + [Shape { pattern: "##-##-##" }] }
  start = Clock.monotonic()
  batch = standins.rewrite(texts + ["20-45-67"], with_codes, pool, Mapping.new())
  timed("the same, with a number beside each handle", start)
  code = batch.documents[transcripts]
  if not batch.documents[..transcripts].all(
    text => text.contains("<y") and text.contains(" {code}>")
  ) {
    fail Wrong { what: "a handle and the number beside it each get their stand-in" }
  }
}

fn card_in(text: Str) -> Str {
  (text.cut_text("my card is ").1 else panic("each transcript has a card")).cut('.').0
}

fn main() {
  var rng = random.new(1)
  with_casts = List.filled_by(transcripts, _ => transcript(edit rng))
  documents = with_casts.map(document => document.text)
  listing = Listing {
    people: List.filled_by(customers, customer),
    shapes: [Shape { pattern: "4### #### #### ####", check: :luhn }],
  }

  pool = Pool {
    given_names: List.filled_by(transcripts, number => name("Ya", number)),
    family_names: List.filled_by(transcripts, number => name("Ye", number)),
    random_numbers: [1],
  }

  var start = Clock.monotonic()
  batch = standins.rewrite(documents, listing, pool, Mapping.new())
  timed("{documents.sum(document => document.size).with_commas()} bytes", start)
  if batch.documents.any(
    text => text.has('X') or text.contains("<x") or text.contains("1111 2222")
  ) {
    fail Wrong { what: "an original is still there" }
  }

  if batch.masked.sum(masked => masked.places.size) != transcripts {
    fail Wrong { what: "each transcript has just one shared given name" }
  }

  check_casts(with_casts, listing, pool)
  check_endings(documents, listing, pool)
  check_handles_beside_numbers(documents, listing, pool)
  check_common_names(pool)

  start = Clock.monotonic()
  mapping = Mapping.from_json(batch.mapping.to_json())
  timed("saving and reading the mapping", start)

  start = Clock.monotonic()
  awkward = [
    "X.",
    "4111 ",
    "xakkkkk.",
    "Xekkkkk, ",
    "Dr Xekkkkk,\nXakkkkk ",
    "Xakkkkk\nXekkkkk: ",
    "Xekkkkk Xakkkkk ",
    "Xokkkkk88z",
    "xokkkkk88 11 4111 ",
    "day-1",
    "4-1 ",
    "**1111",
    "ending in 1111 ",
    "aB1111 ",
    "*",
    "a@",
    " ",
    "王",
    "x",
  ].map(it => it.repeat(100_000))
  later = standins.rewrite(documents[..100] + awkward, Listing {}, pool, mapping)
  timed("awkward text", start)
  if later.documents[..100] != batch.documents[..100] { fail Wrong { what: "a stand-in changed" } }

  // Each number is only known from the last document, so all of the others are scanned twice.
  accounts = List.filled_by(transcripts, number => "{77_700_000 + number}")
  regrouped =
    List.filled_by(transcripts, at => "{documents[at]} {accounts[at][..4]}-{accounts[at][4..]}")
  start = Clock.monotonic()
  last = standins.rewrite(
    regrouped + [accounts.join(", ")],
    Listing { shapes: [Shape { pattern: "########" }] },
    pool,
    later.mapping,
  )
  timed("regrouped numbers", start)
  for at, stand_in in last.documents[transcripts].split_text(", ").list() {
    if not last.documents[at].ends_with(" {stand_in[..4]}-{stand_in[4..]}")
        or stand_in == accounts[at] {
      fail Wrong { what: "a regrouped number doesn't have its stand-in" }
    }
  }
}
