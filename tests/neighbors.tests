// Two names side by side, whose nearest words spell a third person's.

import random
import standins { Batch, Document, Listing, Mapping, Person, Pool }
import ./helpers { ann, as_mira, bob, hide, no_names }

const roomy = Pool {
  given_names: ["Mira", "Tomas", "Ines", "Piet"],
  family_names: ["Varga", "Holt", "Okafor", "Ruiz"],
  random_numbers: [1],
}

const james_brown = Person { given: "James", family: "Brown" }
const lee_wong = Person { given: "Lee", family: "Wong" }
const three: List<Person> = [Person { given: "James", family: "Lee" }, james_brown, lee_wong]

// A first batch that lists `people`, in which every text has the same cast.
fn among(texts: [Text], people: [Person], cast: [Person] = []) -> Batch {
  documents = texts.map(text => Document { text, cast })
  standins.rewrite_with_casts(documents, Listing { people }, roomy, Mapping.new())
}

test "a name that ends a line isn't joined to the next speaker's" {
  texts: List<Text> = [
    "James Brown",
    "Lee Wong",
    "Thanks James\nLee Wong: hello",
    "Thanks James\nLee: hello",
  ]
  batch = among(texts, three, [james_brown, lee_wong])
  (james, lee) = (batch.documents[0].cut(' ').0, batch.documents[1])
  expect batch.documents[2] == "Thanks {james}\n{lee}: hello"
  expect batch.documents[3] == "Thanks {james}\n{lee.cut(' ').0}: hello"
  expect batch.masked.is_empty()

  expect hide(["James Lee"], Listing {}, batch.mapping, no_names(1)) fails :names_used_up(1)
}

test "with no cast, the name that ends the line is ambiguous" {
  batch = among(["Lee Wong", "Thanks James\nLee Wong: hello"], three)
  expect batch.documents[1] == "Thanks [name]\n{batch.documents[0]}: hello"
  expect batch.masked.map(it => it.reason) == [:ambiguous(["James Lee", "James Brown"])]
}

test "a wrapped name is one mention, and so are the first two of three words in a line" {
  batch = among(["James Lee", "Wong", "Ask James\nLee about it", "James Lee Wong"], three)
  (james_lee, wong) = (batch.documents[0], batch.documents[1])
  expect batch.documents[2] == "Ask {james_lee.replace(" ", "\n")} about it"
  expect batch.documents[3] == "{james_lee} {wong}" and batch.masked.is_empty()
}

test "a speaker's letter isn't the initial of the name above it" {
  people = [ann, Person { given: "Ann", family: "Clark" }]
  batch = among(["Ann Smith", "A: Hi Ann\nC: Hello"], people, [ann])
  expect batch.documents[1] == "A: Hi {batch.documents[0].cut(' ').0}\nC: Hello"
  expect batch.settled.map(it => (it.text, it.person)) == [("Ann", "Ann Smith")]
}

test "a surname doesn't take the given name of the person who is named next" {
  gap = each(" ", "\t")
  texts: List<Text> = [
    "Ann Smith",
    "Ann Jones",
    "Tell Smith{gap}Ann Jones rang",
    "Tell Smith Ann rang",
    "Ann Smith Ann Jones",
  ]

  batch = among(texts, [ann, bob, Person { given: "Ann", family: "Jones" }])
  (smith, jones) = (batch.documents[0], batch.documents[1])
  expect batch.documents[2] == "Tell [name]{gap}{jones} rang"
  expect batch.documents[3] == "Tell {smith.words().list().reversed().join(" ")} rang"
  expect batch.documents[4] == "{smith} {jones}"
  expect batch.masked.map(it => it.reason) == [:ambiguous(["Ann Smith", "Bob Smith"])]
}

test "a label is apart from the line above, whatever else the two could spell" {
  (person, text, rewritten) = each(
    (Person { given: "T.J.", family: "Miller" }, "Hi Miller\nT.J.: hi", "Hi Varga\nM.: hi"),
    (Person { ..ann, handles: ["ann.sales"] }, "Hi Ann\nSales: hi", "Hi Mira\nSales: hi"),
    (ann, "Hi Ann\nS\u{200e}: hi", "Hi Mira\nS\u{200e}: hi"),
  )

  expect as_mira(text, person).documents == [rewritten]
}

test "no shorter name crosses the line break at which a longer one came apart" {
  batch = among(
    ["Ann\nM. Smith: hi"],
    [Person { ..ann, middle: "Marie" }, Person { ..ann, family: "Moore" }],
  )
  expect batch.documents[0].starts_with("[name]\n")
}

test "a name stays whole before a colon if neither half would be hidden" {
  person = Person { given: "Pat", family: "O'Brien", handles: ["sunny_girl88"] }
  expect as_mira("O'\nBrien: Pat O\nBrien: sunny\ngirl88:", person).documents
    == ["Varga: Mira Varga: miravarga:"]
}

test "a name doesn't reach further by taking the first letter of the next for an initial" {
  people = [
    ann,
    Person { given: "Ann", family: "Oakes" },
    Person { given: "Olga", family: "Smith" },
    Person { given: "Pat", family: "O'Brien", handles: ["o.doe"] },
  ]

  expect_divided("{each("Smith Ann", "Ann\nSmith")}; {each("O Brien", "o.doe")}", people)
}

// No name reaches across a semicolon, so `divided` shows where its mentions end. This expects the
// same mentions once those are taken out.
fn expect_divided(divided: Text, people: [Person]) {
  (apart, batch) = (among([divided], people), among([divided.replace(";", "")], people))
  expect batch.documents[0] == apart.documents[0].replace(";", "")
  expect batch.masked.map(it => (it.text, it.reason))
    == apart.masked.map(it => (it.text, it.reason))
}

// Each of these is both a given name and a surname.
const names: List<Text> = ["James", "Lee", "Wong", "Scott"]

fn draw_people(edit rng: random.Rng) -> List<Person> {
  List.filled_by(4, _ => Person { given: names[rng.below(4)], family: names[rng.below(4)] })
}

fn forms_of(person: Person) -> List<Text> {
  Person { given, family, .. } = person
  (g, f) = (given[..1], family[..1])
  [
    given,
    family,
    "{given} {family}",
    "{family} {given}",
    "{family}, {given}",
    "{g}. {family}",
    "{given} {f}.",
    "{g}.{f}.",
    "{f}",
  ]
}

test "a line with a speaker's label, and the line above, are each read as they are alone" (
  seed: u64,
) {
  var rng = random.new(seed), transcript = ""
  people = draw_people(edit rng)
  forms = people.flat_map(forms_of)
  for _ in 0..20 {
    (label, last) = (forms[rng.below(forms.size)], forms[rng.below(forms.size)])
    line_break = ["\n", "\r\n", ",\n", " \n\n  ", "\u{2028}"][rng.below(5)]
    transcript.add("{label}{[": ", "："][rng.below(2)]}thanks {last};{line_break}")
  }

  expect_divided(transcript, people)
}

// A name's word, and what comes after it.
data Word { name: Text, gap: Text }

// The rules in NOTES.md on where a mention ends, for whole given names and surnames. Each method is
// about two words from `at`.
data Model { people: List<Person>, words: List<Word> }

fn Model.has(self, given: Size, family: Size) -> Bool {
  max(given, family) < @words.size
    and not @words[min(given, family)].gap.has(':')
    and @people.has(Person { given: @words[given].name, family: @words[family].name })
}

fn Model.is_wrapped(self, at: Size) -> Bool { @words[at].gap == "\n" }

fn Model.is_name(self, at: Size) -> Bool {
  @has(at, at + 1) or (@has(at + 1, at) and not @is_wrapped(at))
}

fn Model.survives_wrapping(self, at: Size) -> Bool {
  @is_name(at) and not (@is_wrapped(at) and (@is_name(at + 1) or @words[at + 1].gap.has(':')))
}

fn Model.is_one_mention(self, at: Size) -> Bool {
  @survives_wrapping(at) and not (@has(at + 1, at) and @survives_wrapping(at + 1))
}

test "a row of names is divided as the model says" (seed: u64) {
  var rng = random.new(seed)
  people = draw_people(edit rng)
  words = List.filled_by(30, _ => Word {
    name: names[rng.below(4)],
    gap: [" ", " ", "\t", "\n", "\n", ": "][rng.below(6)],
  })

  model = Model { people, words }
  var expected = List<Text>(), at = 0
  while at < words.size {
    is_pair = model.is_one_mention(at)
    Word { name, gap } = words[at]
    if people.any(person => person.given == name or person.family == name) {
      expected.push(name + if is_pair { gap + words[at + 1].name } else { "" })
    }

    at += if is_pair { 2 } else { 1 }
  }

  // Everyone has a namesake, so that every mention is reported.
  namesakes = people.map(person => Person { ..person, id: "2" })
  batch = among([words.map(word => word.name + word.gap).join("")], people + namesakes)
  found = batch.masked.flat_map(it => it.places.map(place => (place.start, copy it.text)))
  expect found.sorted().map(it => it.1) == expected
}
