// Two names side by side, whose nearest words spell a third person's.

import standins { Batch, Document, Listing, Mapping, Person, Pool }
import ./helpers { ann, bob }

const roomy = Pool {
  given_names: ["Mira", "Tomas", "Ines", "Piet"],
  family_names: ["Varga", "Holt", "Okafor", "Ruiz"],
  random_numbers: [1],
}

const james_brown = Person { given: "James", family: "Brown" }
const lee_wong = Person { given: "Lee", family: "Wong" }
const three: List<Person> = [Person { given: "James", family: "Lee" }, james_brown, lee_wong]

fn hide(texts: [Text], people: [Person], cast: [Person] = []) -> Batch {
  documents = texts.map(text => Document { text, cast })
  standins.rewrite_with_casts(documents, Listing { people }, roomy, Mapping.new())
}

test "a name that ends a line isn't joined to the next speaker's" {
  texts: List<Text> = [
    "James Brown",
    "Lee Wong",
    "Thanks James\nLee Wong: hello",
    "Thanks James\nLee: hello",
  ]
  batch = hide(texts, three, [james_brown, lee_wong])
  (james, lee) = (batch.documents[0].cut(' ').0, batch.documents[1])
  expect batch.documents[2] == "Thanks {james}\n{lee}: hello"
  expect batch.documents[3] == "Thanks {james}\n{lee.cut(' ').0}: hello"
  expect batch.masked.is_empty()

  no_names = Pool { random_numbers: [1] }
  expect standins.rewrite(["James Lee"], Listing {}, no_names, batch.mapping) fails :names_used_up(
    1
  )
}

test "with no cast, the name that ends the line is ambiguous" {
  batch = hide(["Lee Wong", "Thanks James\nLee Wong: hello"], three)
  expect batch.documents[1] == "Thanks [name]\n{batch.documents[0]}: hello"
  expect batch.masked.map(it => it.reason) == [:ambiguous(["James Lee", "James Brown"])]
}

test "a wrapped name is one mention, and so are the first two of three words in a line" {
  batch = hide(["James Lee", "Wong", "Ask James\nLee about it", "James Lee Wong"], three)
  (james_lee, wong) = (batch.documents[0], batch.documents[1])
  expect batch.documents[2] == "Ask {james_lee.replace(" ", "\n")} about it"
  expect batch.documents[3] == "{james_lee} {wong}" and batch.masked.is_empty()
}

test "a speaker's letter isn't the initial of the name above it" {
  people = [ann, Person { given: "Ann", family: "Clark" }]
  batch = hide(["Ann Smith", "A: Hi Ann\nC: Hello"], people, [ann])
  expect batch.documents[1] == "A: Hi {batch.documents[0].cut(' ').0}\nC: Hello"
  expect batch.settled.map(it => (it.text, it.person)) == [("Ann", "Ann Smith")]
}

test "a surname doesn't take the given name of the person who is named next" {
  gap = each(" ", "\t")
  texts: List<Text> = [
    "Ann Smith",
    "Ann Jones",
    "Tell Smith{gap}Ann Jones rang",
    "Tell Smith Ann rang",
    "Ann Smith Ann Jones",
  ]

  batch = hide(texts, [ann, bob, Person { given: "Ann", family: "Jones" }])
  (smith, jones) = (batch.documents[0], batch.documents[1])
  expect batch.documents[2] == "Tell [name]{gap}{jones} rang"
  expect batch.documents[3] == "Tell {smith.words().list().reversed().join(" ")} rang"
  expect batch.documents[4] == "{smith} {jones}"
  expect batch.masked.map(it => it.reason) == [:ambiguous(["Ann Smith", "Bob Smith"])]
}
