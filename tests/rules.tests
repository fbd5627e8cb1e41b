// Runs generated batches through a small, crowded world, and checks the rules in NOTES.md against a
// model that shares no code with the package.

import standins { Batch, Document, Listing, Mapping, Person, Place, Pool, Shape }
import ./helpers { capitalized, reopened }

// Mira and Varga are in the pool too, and Lee is both a given name and a surname.
type Given = ann | al | lee | mira
type Family = smith | sato | lee | varga
type Form = full | reversed | surname | first_name | initial_and_surname | initials | handle

data Customer { given: Given, family: Family }
type Digit = Int where 0 <= it <= 9
type Mention = name(Customer, Form) | number(Digit, Digit)
type Mentions = List<Mention> where it.size <= 6

data Round { mentions: Mentions, is_saved: Bool }
type Rounds = List<Round> where it.size <= 4

// What a stand-in was written for. `owner` is a full name or a number.
data Use { owner: Text, original: Text, stand_in: Text }

fn spell(given: Str, family: Str, form: Form) -> Text {
  match form {
    :full => "{given} {family}"
    :reversed => "{family}, {given}"
    :surname => family
    :first_name => given
    :initial_and_surname => "{given[..1]}. {family}"
    :initials => "{given[..1]}.{family[..1]}"
    :handle => "{given[..1]}{family}".lower_ascii()
  }
}

fn Customer.person(self) -> Person {
  Person { given: capitalized(@given.name), family: capitalized(@family.name) }
}

fn Customer.spelled(self, form: Form) -> Text { spell(@person().given, @person().family, form) }

fn Mention.text(self) -> Text {
  match self {
    :name(customer, form) => customer.spelled(form)
    :number(tens, ones) => "{tens}{ones}"
  }
}

fn Mention.owner(self) -> Text {
  if self is :name(customer, _) { customer.spelled(:full) } else { @text() }
}

// Counts the listed people whose name could be written this way.
fn meanings(text: Str, listed: Set<Customer>) -> Int {
  listed.count(customer => Form.all.any(form => customer.spelled(form) == text))
}

fn pool(seed: u64) -> Pool {
  letters = "ABCDEFGHIJKLMNOPQRST".char_list()
  Pool {
    given_names: letters.map(letter => "{letter}ira"),
    family_names: letters.map(letter => "{letter}arga") + ["Varga"],
    random_numbers: [seed],
  }
}

test "the rules hold across batches" (rounds: Rounds, seed: u64) { check_rules(rounds, seed) }

// Generated lists are mostly too short for two people to clash.
test "the rules hold across full batches" (full: [([Mention; 6], Bool); 4], seed: u64) {
  check_rules(
    full.map(((mentions, is_saved)) => Round { mentions: mentions.map(it => it), is_saved }),
    seed,
  )
}

fn check_rules(rounds: [Round], seed: u64) {
  var mapping = Mapping.new(), listed = Set<Customer>(), numbers = Set<Text>(), uses = List<Use>()
  var mentions = List<Mention>()
  for index, round in rounds {
    var people = List<Person>()
    for mention in round.mentions {
      match mention {
        :name(customer, _) => if listed.add(customer) { people.push(customer.person()) }
        :number(_, _) => numbers.add(mention.text())
      }
    }

    // Each batch repeats what the earlier ones said, to see that it comes out the same.
    mentions.extend(round.mentions)
    documents = mentions.map(mention => "<{mention.text()}>")
    listing = Listing { people, shapes: [Shape { pattern: "##" }] }
    batch = standins.rewrite(documents, listing, pool(seed), mapping)
    mapping = if round.is_saved { reopened(batch) } else { batch.mapping }

    for at, mention in mentions {
      original = mention.text()
      written = batch.documents[at].trim_prefix("<").trim_suffix(">")
      report = batch.masked.first_where(masked => masked.places.any(place => place.document == at))
      is_ambiguous = report?.reason is some(:ambiguous(_))
      expect is_ambiguous == (meanings(original, listed) > 1)
      expect (report is not none) == (written is "[name]" | "[number]")
      if report is not none {
        // Apart from scarce initials, a mask takes something that was listed late.
        expect is_ambiguous or mention is :name(_, :initials) or index > 0
        continue
      }

      expect meanings(written, listed) == 0 and not numbers.has(written)
      for use in uses {
        if use.original == original { expect use.stand_in == written }
        if use.stand_in == written { expect use.owner == mention.owner() }
      }

      uses.push(Use { owner: mention.owner(), original, stand_in: written })
    }
  }
}

test "every form of a name is the same form of one stand-in" (customer: Customer, seed: u64) {
  documents = Form.all.map(form => customer.spelled(form))
  listing = Listing { people: [customer.person()] }
  batch = standins.rewrite(documents, listing, pool(seed), Mapping.new())
  [given, family] = batch.documents[0].words().list() else panic("a full name has two words")

  // Nothing says which part of Lee Lee's name a lone "Lee" is.
  for at, form in Form.all {
    if customer.given.name == customer.family.name and form is :reversed | :surname { continue }
    expect batch.documents[at] == spell(given, family, form)
  }
}

const fragments: List<Text> = [
  "Ann",
  "SMITH",
  "smith",
  "A",
  "S",
  "s",
  "Æ",
  "ß",
  "\u{301}",
  "\u{200b}",
  "王",
  "O'Brien",
  "x7",
  "4111",
  "1234",
  "１２",
  " ",
  " ",
  ". ",
  ".",
  ",",
  "-",
  "_",
  "@",
  "'",
  "\n",
  "b.example",
]

type Fragment = Int where 0 <= it < 27

fn joined(parts: [Fragment]) -> Text { parts.map(part => fragments[part]).join("") }

test "no listed word survives between spaces, whatever is around it" (
  before: List<Fragment>,
  after: List<Fragment>,
  odd_name: List<Fragment>,
  odd_handle: List<Fragment>,
) {
  odd = Person {
    given: "Jo",
    family: joined(odd_name.first_items(5)),
    handles: [joined(odd_handle)],
  }

  listing = Listing {
    people: [Person { given: "Ann", middle: "Quill", family: "Smith" }, odd],
    shapes: [Shape { pattern: "#### ####", check: :luhn }, Shape { pattern: "@@-####" }],
  }

  document = "{joined(before)} Quill 8642 9753 {joined(after)} {odd.family} {odd.handles[0]}"
  batch = standins.rewrite([document], listing, pool(1), Mapping.new())
  expect not batch.documents[0].contains("Quill") and not batch.documents[0].contains("8642 9753")

  again = standins.rewrite([document], Listing {}, pool(2), reopened(batch))
  expect again.documents == batch.documents and again.masked == batch.masked
}

// Their names and handles overlap in every way that the fragments can spell.
const relatives: List<Person> = [
  Person { given: "Ann", family: "Smith", handles: ["x7@b.example"] },
  Person { given: "Ann", family: "O'Brien", handles: ["x7@b.example", "smith"] },
  Person { given: "Smith", middle: "Ann", family: "王" },
  Person { given: "Ann", family: "Smith", id: "2" },
]

data Scene { parts: [Fragment; 12], is_cast: [Bool; 4] }

fn Scene.document(self) -> Document {
  cast = List.filled_by(4, at => at).filter(at => @is_cast[at]).map(at => relatives[at])
  Document { text: joined(@parts), cast }
}

const family_listing = Listing {
  people: relatives,
  shapes: [Shape { pattern: "@-####" }],
  ordinary_words: ["smith"],
}

// Returns the places where a name or a number gave way to a mask, or a cast chose its stand-in.
fn reported_places(batch: Batch) -> Set<Place> {
  Set.of(batch.masked.flat_map(it => copy it.places) + batch.settled.flat_map(it => copy it.places))
}

test "a cast hides all that's hidden without it, in odd text too" (scenes: [Scene; 3], seed: u64) {
  documents = scenes.map(scene => scene.document())
  batch = standins.rewrite_with_casts(documents, family_listing, pool(seed), Mapping.new())

  // Starting from that mapping gives both batches the same stand-ins.
  plain = standins.rewrite(documents.map(it => it.text), family_listing, pool(seed), batch.mapping)
  expect reported_places(batch) == reported_places(plain) and plain.settled.is_empty()
  expect batch.left_alone == plain.left_alone
  for at, document in batch.documents {
    for name in ["Ann", "SMITH", "smith", "O'Brien", "王", "x7", "4111"] {
      expect document.count(name) == plain.documents[at].count(name)
    }
  }
}

test "a cast changes nothing in another document" (scenes: [Scene; 3], seed: u64) {
  documents = scenes.map(scene => scene.document())
  batch = standins.rewrite_with_casts(documents, family_listing, pool(seed), Mapping.new())
  for at, document in documents {
    alone = standins.rewrite_with_casts([document], family_listing, pool(seed), batch.mapping)
    expect alone.documents == [batch.documents[at]]
  }
}

test "empty casts are the same as none" (scenes: [Scene; 3], seed: u64) {
  texts = scenes.map(scene => joined(scene.parts))
  batch = standins.rewrite_with_casts(
    texts.map(text => Document { text }),
    family_listing,
    pool(seed),
    Mapping.new(),
  )
  plain = standins.rewrite(texts, family_listing, pool(seed), Mapping.new())
  expect batch.documents == plain.documents and batch.mapping.to_json() == plain.mapping.to_json()
  expect batch.masked == plain.masked and batch.left_alone == plain.left_alone
  expect batch.settled.is_empty()
}

const marks = " .,-_'&/@+!·–(\n".char_list()
const syllables: List<Text> = ["qu", "Qu", "QUO", "é", "q", "7", "王", "info"]

type Mark = Int where 0 <= it < 15
type Syllable = Int where 0 <= it < 8
type Gap = List<Mark> where it.size <= 2
type Tail = List<(Gap, Syllable)> where it.size <= 3

fn with_tail(start: Str, tail: Tail) -> Text {
  start
    + tail
      .map(((gap, at)) => Text.from_chars(gap.map(mark => marks[mark])) + syllables[at])
      .join("")
}

test "a name that's written just as it was listed never stays" (tail: Tail) {
  family = with_tail("Quy", tail)
  listing = Listing { people: [Person { given: "Ann", family }] }
  batch = standins.rewrite(["<{family}>", "Ann {family}"], listing, pool(1), Mapping.new())
  expect not batch.documents.any(document => document.contains("Quy"))
}

type Field = given | middle | family | nickname | former_family
type Piece = initial | accented_initial | particle | word | glyph
type Joiner = nothing | dot | dot_and_space | space | dash

table piece_text(piece: Piece) -> Str {
  :initial          => "Q"
  :accented_initial => "É"
  :particle         => "De"
  :word             => "Quy"
  :glyph            => "王"
}

table joiner_text(joiner: Joiner) -> Str {
  :nothing       => ""
  :dot           => "."
  :dot_and_space => ". "
  :space         => " "
  :dash          => "-"
}

test "a name of two letters or more never stays, whichever field lists it" {
  joiner = joiner_text(each(Joiner.all))
  name = piece_text(each(Piece.all)) + joiner + piece_text(each(Piece.all))
  person = match each(Field.all) {
    :given => Person { given: name, family: "Smith" }
    :middle => Person { given: "Ann", middle: name, family: "Smith" }
    :family => Person { given: "Ann", family: name }
    :nickname => Person { given: "Ann", family: "Smith", nicknames: [name] }
    :former_family => Person { given: "Ann", family: "Smith", other_family_names: [name] }
  }

  batch = standins.rewrite(["<{name}>"], Listing { people: [person] }, pool(1), Mapping.new())
  expect not batch.documents[0].contains(name)
}

test "a handle that's written just as it was listed never stays" (
  first: Syllable,
  tail: Tail,
  domain: Tail?,
  after: Gap,
) {
  handle = with_tail(syllables[first], tail) + (domain.map(it => with_tail("@b", it)) else "")
  listing = Listing { people: [Person { given: "Ann", handles: [handle] }] }
  document = "to <{handle}{with_tail("", [(after, 6)])}"
  batch = standins.rewrite([document], listing, pool(1), Mapping.new())
  expect not batch.documents[0].starts_with("to <{handle}")
}

test "text with nothing listed in it comes back as it was" (document: Text) {
  // The name is too long to be in the document.
  given = "zq".repeat(document.size + 1)
  listing = Listing { people: [Person { given }], shapes: [Shape { pattern: "{given}-#" }] }
  expect standins.rewrite([document], listing, pool(1), Mapping.new()).documents == [document]
}
