// Whom a mention means, in a document that says who is in it.

import standins {
  Batch, CastProblem, Document, LeftAlone, Listing, Mapping, Masked, Person, Place, Pool, Reason,
  Settled, Shape,
}
import ./helpers { ann, bob, only, reopened }

const ann_jones = Person { given: "Ann", family: "Jones" }
const bob_lee = Person { given: "Bob", family: "Lee" }
const four: List<Person> = [ann, ann_jones, bob, bob_lee]

const roomy = Pool {
  given_names: ["Mira", "Tomas", "Ines"],
  family_names: ["Varga", "Holt", "Okafor"],
  random_numbers: [1],
}

fn starring(text: Str, cast: [Person]) -> Document { Document { text, cast } }

fn first(
  documents: [Document],
  people: [Person] = four,
  pool: Pool = only("Mira", "Varga"),
) -> Batch {
  standins.rewrite_with_casts(documents, Listing { people }, pool, Mapping.new())
}

// Any use of the pool would fail this batch.
fn after(mapping: Mapping, documents: [Document], people: [Person] = []) -> Batch {
  standins.rewrite_with_casts(documents, Listing { people }, Pool { random_numbers: [1] }, mapping)
}

// Returns the given name and the family name that a person already has.
fn stand_in(batch: Batch, name: Str) -> (Text, Text) {
  [given, family] = after(batch.mapping, [starring(name, [])]).documents[0].words().list() else {
    panic("{name} has no stand-in")
  }

  (given, family)
}

fn masks(batch: Batch) -> List<(Text, Reason)> {
  batch.masked.map(masked => (masked.text, masked.reason))
}

fn taken_for(batch: Batch) -> List<(Text, Text)> {
  batch.settled.map(settled => (settled.text, settled.person))
}

fn place(document: Size, start: Size, end: Size) -> Place { Place { document, start, end } }

fn case_one() -> Batch {
  first([
    starring("Hi Ann. Thanks, Ms Smith. Is ann@mail.example yours? Ann Smith", [ann, bob_lee]),
  ])
}

test "short forms are taken for the one in the cast, and being present uses up no name" {
  batch = case_one()
  expect batch.documents == ["Hi Mira. Thanks, Ms Varga. Is mira@mail.example yours? Mira Varga"]
  expect batch.masked.is_empty()
  expect batch.settled == [
    Settled { text: "Ann", person: "Ann Smith", places: [place(0, 3, 6)] },
    Settled { text: "Smith", person: "Ann Smith", places: [place(0, 19, 24)] },
    Settled { text: "ann", person: "Ann Smith", places: [place(0, 29, 32)] },
  ]
}

test "a cast applies only to its document" {
  documents = [starring("Hi Ann", [ann]), starring("Hi Ann", [ann_jones]), starring("Hi Ann", [])]
  batch = first(documents, pool: roomy)
  (smith, jones) = (stand_in(batch, "Ann Smith").0, stand_in(batch, "Ann Jones").0)
  expect smith != jones and batch.documents == ["Hi {smith}", "Hi {jones}", "Hi [name]"]
  reason: Reason = :ambiguous(["Ann Smith", "Ann Jones"])
  expect batch.masked == [Masked { text: "Ann", reason, places: [place(2, 3, 6)] }]
  expect taken_for(batch) == [("Ann", "Ann Smith"), ("Ann", "Ann Jones")]
}

test "a guest is present throughout the document" {
  batch =
    first([starring("Hi Ann. Sorry, Ms Smith. Your sister Ann Jones paid.", [ann])], pool: roomy)
  (smith, jones) = (stand_in(batch, "Ann Smith"), stand_in(batch, "Ann Jones"))
  expect batch.documents
    == ["Hi [name]. Sorry, Ms {smith.1}. Your sister {jones.0} {jones.1} paid."]
  expect masks(batch) == [("Ann", :ambiguous(["Ann Smith", "Ann Jones"]))]
}

test "everyone whom a stranger's name could mean is a guest, in that document alone" {
  documents = [
    starring("Bob rang for Ann. Tell Smith.", [ann]),
    starring("Bob Lee rang for Ann. Tell Smith.", [ann]),
  ]

  batch = first(documents, pool: roomy)
  (smith, lee) = (stand_in(batch, "Ann Smith"), stand_in(batch, "Bob Lee"))
  expect batch.documents == [
    "[name] rang for {smith.0}. Tell [name].",
    "{lee.0} {lee.1} rang for {smith.0}. Tell {smith.1}.",
  ]

  expect masks(batch) == [
    ("Bob", :ambiguous(["Bob Smith", "Bob Lee"])),
    ("Smith", :ambiguous(["Ann Smith", "Bob Smith"])),
  ]

  expect batch.settled == [
    Settled { text: "Ann", person: "Ann Smith", places: [place(0, 13, 16), place(1, 17, 20)] },
    Settled { text: "Smith", person: "Ann Smith", places: [place(1, 27, 32)] },
  ]
}

test "an ordinary word or a buried name brings no guests, and each set of people has a report" {
  documents = [
    starring("Ms Smith will call. Try smithfamily@mail.example", [ann]),
    starring("Mr Smith", [ann, bob]),
    starring("Mr Smith", []),
  ]

  batch = first(documents, four + [Person { given: "Will", family: "Smith" }])
  expect batch.documents
    == ["Ms Varga will call. Try [name]@mail.example", "Mr [name]", "Mr [name]"]
  expect batch.left_alone == [LeftAlone { text: "will", places: [place(0, 9, 13)] }]
  expect masks(batch) == [
    ("smithfamily", :contains_name),
    ("Smith", :ambiguous(["Ann Smith", "Bob Smith"])),
    ("Smith", :ambiguous(["Ann Smith", "Bob Smith", "Will Smith"])),
  ]

  expect batch.masked[1..].map(masked => masked.places) == [[place(1, 3, 8)], [place(2, 3, 8)]]
}

test "a cast tells namesakes apart, in a later batch too" {
  john = Person { given: "John", family: "Smith" }
  (one, two) = (Person { ..john, id: "1" }, Person { ..john, id: "2" })
  batch = first([starring("John Smith", [one]), starring("John Smith", [two])], [one, two], roomy)
  names = batch.documents.map(document => document.words().list())
  expect batch.masked.is_empty() and names[0][0] != names[1][0] and names[0][1] != names[1][1]
  expect taken_for(batch) == [("John Smith", "John Smith (1)"), ("John Smith", "John Smith (2)")]

  saved = reopened(batch)
  expect after(saved, [starring("Mr Smith", [two]), starring("Mr Smith", [])]).documents
    == ["Mr {names[1][1]}", "Mr [name]"]
}

test "a stand-in that's a real name is masked, though that person isn't present" {
  mira = Person { given: "Mira", family: "Holt" }
  batch = after(case_one().mapping, [starring("Hi Ann. Thanks, Ms Smith.", [ann])], [mira])
  expect batch.documents == ["Hi [name]. Thanks, Ms Varga."]
  expect masks(batch) == [("Ann", :stand_in_is_listed)]
  expect taken_for(batch) == [("Smith", "Ann Smith")]
}

test "an entry that matches nobody fails the batch, and isn't named" {
  entry = each(
    Person { given: "Zed", family: "Young" },
    Person { ..bob_lee, id: "9" },
    Person { given: "Ann" },
    Person {},
  )
  expect first([starring("Hi", []), starring("Hi", [ann, entry])]) fails CastProblem {
    document: 1,
    entry: 1,
  }

  expect first([starring("", [ann, ann, entry])]) fails CastProblem { document: 0, entry: 2 }
  expect "{CastProblem { document: 0, entry: 2 }}"
    == "documents[0].cast[2] isn't anyone who is listed"
}

test "an entry names a person as a listing's does, and lists nothing" {
  again = Person { given: " ANN", family: "smith", nicknames: ["Nan"], handles: ["sunny88"] }
  batch = first([starring("Ann, or Nan, or sunny88", [again, ann, again])])
  expect batch.documents == ["Mira, or Nan, or sunny88"]
  expect batch.mapping.to_json() == first([starring("Ann", [ann])]).mapping.to_json()
  expect after(batch.mapping, [starring("Ann, or Nan", [])]).documents == ["[name], or Nan"]
}

test "the same people share a report, however their documents came by them" {
  people = [
    Person { ..ann, handles: ["ann@b.example"] },
    Person { ..ann_jones, handles: ["ann@b.example"] },
  ]
  documents = [
    starring("ann", [ann_jones, ann]),
    starring("ann", []),
    starring("ann@b.example", []),
  ]
  expect first(documents, people).masked.map(masked => masked.places.size) == [3]

  // With no casts, an address still has a report of its own.
  expect first(documents[1..], people).masked.map(masked => masked.places.size) == [1, 1]
}

test "a shared word becomes the part of the name that it is for the one who is present" {
  (lee_kim, jo) =
    (Person { given: "Lee", family: "Kim" }, Person { given: "Jo", middle: "Lee", family: "Ng" })
  people = [jo, bob_lee, lee_kim]
  expect first([starring("Lee", [bob_lee])], people).documents == ["Varga"]
  expect first([starring("Lee", [lee_kim])], people).documents == ["Mira"]
}

test "a shared nickname, handle or address is taken for the one who is present" {
  handles: List<Text> = ["sunny88", "info@b.example", "ann.smith@b.example"]
  people = [bob, ann].map(person => Person { ..person, nicknames: ["Sam"], handles })
  text = "Sam; sunny88; info@b.example; ann.smith@b.example; Ann Smith"
  start = "Mira; miravarga; miravarga@b.example; mira.varga@b.example"
  expect first([starring(text, [ann])], people).documents == ["{start}; Mira Varga"]
  expect first([starring(text, [bob])], people).documents == ["{start}; MiraVarga"]
}

test "a pattern's own letters bring no guests" {
  listing = Listing { people: four, shapes: [Shape { pattern: "JONES-####" }] }
  documents = [starring("Ann: JONES-1234", [ann])]
  batch = standins.rewrite_with_casts(documents, listing, only("Mira", "Varga"), Mapping.new())
  expect batch.documents[0].starts_with("Mira: JONES-") and not batch.documents[0].contains("1234")
}

// Of the pool's four pairs of initials, only M.V. is nobody's.
test "someone whose shared initials are settled gets free ones, if the pool has any" (seed: u64) {
  others = [Person { given: "Al", family: "Vance" }, Person { given: "Meg", family: "Sato" }]
  pool = Pool {
    given_names: ["Alma", "Mira"],
    family_names: ["Sand", "Varga"],
    random_numbers: [seed],
  }

  batch =
    first([starring("A.S.", [ann])], [ann, Person { given: "Amy", family: "Soto" }] + others, pool)
  expect batch.documents == ["M.V."] and taken_for(batch) == [("A.S", "Ann Smith")]
}

test "settled initials are still masked if their stand-in is someone else's" {
  (amy, al) = (Person { given: "Amy", family: "Soto" }, Person { given: "Al", family: "Sato" })
  pool = Pool { given_names: ["Mira", "Max"], family_names: ["Varga", "Voss"], random_numbers: [1] }
  batch = first([starring("A.S.", [amy]), starring("A.S.", [al])], [amy, al], pool)
  expect batch.documents == ["M.V.", "[name]."]
  expect masks(batch) == [("A.S", :stand_in_is_taken)]
  expect taken_for(batch) == [("A.S", "Amy Soto")]
}

test "the example in README.md comes out as it's shown" {
  pool = Pool {
    given_names: ["Mira", "Ines"],
    family_names: ["Varga", "Holt"],
    random_numbers: [1],
  }

  documents = [
    starring("Hi Ann.", [ann]),
    starring("Hi Ann.", [ann_jones]),
    starring("Hi Ann. Your sister Ann Jones paid.", [ann]),
  ]
  batch = first(documents, [ann, ann_jones], pool)
  expect batch.documents == ["Hi Mira.", "Hi Ines.", "Hi [name]. Your sister Ines Varga paid."]
  expect taken_for(batch) == [("Ann", "Ann Smith"), ("Ann", "Ann Jones")]
  expect masks(batch) == [("Ann", :ambiguous(["Ann Smith", "Ann Jones"]))]
}
