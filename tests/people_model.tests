// Works out what generated transcripts have to become, byte for byte, and what has to be reported.
// The model shares no code with the package, and learns the stand-ins from the saved mapping.

import standins { Batch, Document, Listing, Mapping, Person, Place, Pool, Reason, Settled }
import ./helpers { capitalized, reopened }
import ./saved_mapping { as_saved }

// Lee can be any part of a name, and Mira and Varga are in the pool too. After each name come the
// words of it that count alone.
table Given   | names: Str {
  ann         | "Ann"
  amy         | "Amy"
  lee         | "Lee"
  mira        | "Mira"
  jean_pierre | "Jean-Pierre|Jean|Pierre"
}

table Family   | names: Str {
  smith        | "Smith"
  lee          | "Lee"
  varga        | "Varga"
  smith_jones  | "Smith-Jones|Smith|Jones"
  van_der_berg | "Van der Berg|Berg"
}

type Extra = lee | nan | amy

// `joiner` is what goes between the two names of its stand-in.
table Handle | mailbox: Str                     | domain: Str  | joiner: Str {
  login      | "sunny88"                        | ""           | ""
  generic    | "info"                           | "@a.example" | ""
  long       | "the_sunniest.one.in.the.valley" | "@b.example" | "_"
}

data Customer {
  given: Given,
  middle: Extra?,
  family: Family,
  is_namesake: Bool,
  nickname: Extra?,
  former_family: Family?,
  handle: Handle?,
}

// A capital is a whole part of the name, and a small letter its initial.
const layouts: List<Text> = "G F|G|F|g. F|G f|g.f|F, G|F, g|Fs|G M F|G m. F|g. M F|g.m. F|F, G M|F, G m|F, g.m|M F|G M|M|g.m.f".split(
  '|'
).map(layout => "{layout}")

type Layout = Int where 0 <= it < 20

type Style =
  | plain(Layout)
  | shouted(Layout)
  | dotted_mailbox
  | glued_mailbox
  | listed_handle
  | split(Split)

// A family name and then a given name are two mentions, if they're written in one of these ways.
table Split | title: Str | gap: Str {
  titled    | "Ms "      | ", "
  two_lines | ""         | ",\n"
}

// The numbers pick among whatever there is to pick from.
data Mention { customer: u8, given: u8, family: u8, style: Style, filler: u8 }

const fillers: List<Text> = ["; ", " and ", "!\r\n", " (née 2027) ", "：好的。", " > "]

// Someone who is listed again, with other names beside their main one.
data Repeat { customer: u8, nickname: Extra?, former_family: Family? }

data Round {
  customers: [Customer; 2],
  repeat: Repeat?,
  documents: [[Mention; 4]; 2],
  is_lee_ordinary: Bool,
  is_saved: Bool,
}

data Name { given: Text, middle: Text, family: Text }

fn key_of(text: Str) -> Text {
  Text.from_chars(text.lower_ascii().char_list().filter(c => c is 'a'..='z' | '0'..='9'))
}

fn variants(names: Str) -> List<Text> { names.split('|').map(name => "{name}") }

fn Customer.person(self) -> Person {
  Person {
    given: variants(@given.names)[0],
    middle: @middle.map(name => capitalized(name.name)) else "",
    family: variants(@family.names)[0],
    nicknames: if @nickname is some(name) { [capitalized(name.name)] } else { [] },
    other_family_names: if @former_family is some(name) { [variants(name.names)[0]] } else { [] },
    handles: if @handle is some(handle) { [handle.mailbox + handle.domain] } else { [] },
    id: if @is_namesake { "2" } else { "" },
  }
}

// Entries with the same label are the same person.
fn label(person: Person) -> Text {
  "{person.given} {person.middle} {person.family}".replace("  ", " ")
    + if person.id.is_empty() { "" } else { " ({person.id})" }
}

fn Customer.given_names(self) -> List<Text> { variants(@given.names) + @person().nicknames }

fn Customer.family_names(self) -> List<Text> {
  variants(@family.names) + (@former_family.map(name => variants(name.names)) else [])
}

// Returns none if the layout needs a middle name, and there isn't one.
fn Name.spelled(self, layout: Str) -> Text? {
  if @middle.is_empty() and layout.lower_ascii().has('m') { return none }
  var text = ""
  for c in layout.chars {
    match c {
      'G' => text.add(@given)
      'M' => text.add(@middle)
      'F' => text.add(@family)
      'g' => text.add(@given[..1])
      'm' => text.add(@middle[..1])
      'f' => text.add(@family[..1])
      else => text.push_char(c)
    }
  }

  text
}

// One way to write someone. `layout` is empty for a listed handle.
data Meaning { owner: Text, layout: Text }

// Who is listed, under each text that could mean them, and which keys are real.
data World {
  customers: List<Customer> = [],
  meanings: Map<Text, List<Meaning>> = Map(),
  real: Set<Text> = Set(),
}

// A person's names go together, whichever entries listed them.
fn World.entries_for(self, customer: Customer) -> List<Customer> {
  @customers.filter(other => label(other.person()) == label(customer.person()))
}

fn World.given_names(self, customer: Customer) -> List<Text> {
  @entries_for(customer).flat_map(entry => entry.given_names())
}

fn World.family_names(self, customer: Customer) -> List<Text> {
  @entries_for(customer).flat_map(entry => entry.family_names())
}

fn World.add(edit self, customer: Customer) {
  @customers.push(customer)
  person = customer.person()
  (given_names, family_names) = (@given_names(customer), @family_names(customer))
  for given in given_names {
    for family in family_names {
      for layout in layouts {
        text = Name { given, middle: person.middle, family }.spelled(layout) else continue
        @add_text(text, Meaning { owner: label(person), layout })
        @add_text(text.replace(",", ""), Meaning {
          owner: label(person),
          layout: layout.replace(",", ""),
        })
      }
    }
  }

  if customer.handle is some(handle) {
    @add_text(handle.mailbox, Meaning { owner: label(person), layout: "" })
  }
}

fn World.add_text(edit self, text: Str, meaning: Meaning) {
  @meanings.get_or_insert(text, []).push_unique(meaning)
  @real.add(key_of(text))
}

// Returns a mention as it's spelled in `meanings`, and how it's then styled.
fn Mention.plain_text(self, world: World, customer: Customer) -> (Text, Style) {
  (given_names, family_names) = (world.given_names(customer), world.family_names(customer))
  name = Name {
    given: given_names[@given % given_names.size],
    middle: customer.person().middle,
    family: family_names[@family % family_names.size],
  }

  text = match @style {
    :plain(at) | :shouted(at) => name.spelled(layouts[at]) else name.spelled(layouts[at % 9])
    :dotted_mailbox => name.spelled("G F")
    :glued_mailbox => name.spelled("g. F")
    :split(_) => name.spelled("F, G")
    :listed_handle => customer.handle.map(handle => "{handle.mailbox}")
  }

  if text is some(found) { (found, @style) } else { (name.family, :plain(0)) }
}

fn styled(text: Str, style: Style) -> Text {
  match style {
    :plain(_) | :listed_handle | :split(_) => text
    :shouted(_) => text.upper_ascii()
    :dotted_mailbox => text.lower_ascii().replace(" ", ".")
    :glued_mailbox => key_of(text)
  }
}

fn stand_ins_in(mapping: Mapping) -> Map<Text, Name> {
  var found = Map<Text, Name>()
  for entry in as_saved(mapping).people {
    [given, family, ..] = entry.stand_in else continue
    found[label(entry.person)] = Name { given, middle: entry.stand_in.get(2) else "", family }
  }

  found
}

// A mention in a document, and the text around it.
data Part { title: Text = "", plain: Text, style: Style, joiner: Text, after: Text }

fn World.parts(self, mention: Mention) -> List<Part> {
  customer = @customers[mention.customer % @customers.size]
  (plain, style) = mention.plain_text(self, customer)
  ending: Str = match style {
    :listed_handle => customer.handle?.domain else ""
    :dotted_mailbox | :glued_mailbox => "@c.example"
    :plain(_) | :shouted(_) | :split(_) => if plain[plain.size - 1] is 'A'..='Z' { "." } else { "" }
  }

  part = Part {
    plain,
    style,
    joiner: customer.handle?.joiner else "",
    after: ending + fillers[mention.filler % fillers.size],
  }

  :split(split) = style else return [part]
  [family, given] = plain.split_text(", ").list() else panic("it has one comma")
  [
    Part { ..part, title: split.title, plain: family, after: split.gap },
    Part { ..part, plain: given },
  ]
}

fn World.owners(self, part: Part) -> List<Text> {
  Set.of(@meanings[part.plain].map(meaning => meaning.owner)).keys().sorted()
}

fn Part.is_ordinary(self, ordinary_words: [Text]) -> Bool {
  ordinary_words.has(styled(@plain, @style)) and @title.is_empty()
}

// The cast, and everyone who could be meant by a mention that could mean nobody in it.
fn World.present(self, cast: [Person], parts: [Part], ordinary_words: [Text]) -> List<Text> {
  hosts = cast.map(label)
  var present = hosts
  for part in parts {
    if part.is_ordinary(ordinary_words) { continue }
    if not @owners(part).any(owner => hosts.has(owner)) { present.append(@owners(part)) }
  }

  present
}

// Returns how a stand-in may be written for a part. Nothing says which of Lee Lee's names "Lee" is.
fn Part.stand_ins(self, meanings: [Meaning], name: Name) -> List<Text> {
  if @style is :listed_handle { return ["{name.given}{@joiner}{name.family}".lower_ascii()] }
  meanings.filter_map(meaning => name.spelled(meaning.layout).map(text => styled(text, @style)))
}

// What has to hold from one batch to the next.
data History { stand_ins: Map<Text, Name> = Map(), owners: Map<Text, Text> = Map() }

fn History.check_stand_ins(edit self, stand_ins: Map<Text, Name>, world: World) {
  for owner, name in @stand_ins { expect stand_ins.get(owner) == name }
  for owner, name in stand_ins {
    for word in [name.given, name.middle, name.family] {
      if word.is_empty() { continue }
      if not @stand_ins.has(owner) { expect not world.real.has(key_of(word)) }
      expect @owners.get_or_insert(key_of(word), owner) == owner
    }
  }

  @stand_ins = stand_ins
}

fn History.could_be_anothers(self, text: Str, owner: Str) -> Bool {
  @stand_ins.any(
    (other, name) => other != owner
      and layouts.any(layout => name.spelled(layout).map(it => key_of(it)) == key_of(text))
  )
}

fn reason_at(batch: Batch, text: Str, place: Place) -> Reason? {
  batch.masked
    .first_where(masked => masked.text == text and masked.places.has(place))
    .map(masked => masked.reason)
}

// Checks what became of one part, which is at the start of `rest`, and returns that text. `owners`
// are the people present whom it could mean.
fn History.check_part(
  edit self,
  world: World,
  part: Part,
  owners: [Text],
  rest: Str,
  reason: Reason?,
) -> Text {
  if owners.size > 1 {
    expect reason is some(:ambiguous(people)) and people.sorted() == owners
    return "[name]"
  }

  owner = owners[0]
  meanings = world.meanings[part.plain].filter(meaning => meaning.owner == owner)
  allowed = part.stand_ins(meanings, @stand_ins[owner])
  if reason is some(why) {
    expect match why {
      :stand_in_is_listed => allowed.any(text => world.real.has(key_of(text)))
      :stand_in_is_taken => allowed.any(text => @could_be_anothers(text, owner))
      else => false
    }

    return "[name]"
  }

  text = allowed.first_where(text => rest.starts_with(text + part.after)) else allowed[0]
  expect not world.real.has(key_of(text))
  expect @owners.get_or_insert(key_of(text), owner) == owner
  text
}

fn pool(seed: u64) -> Pool {
  letters = "ABEFKLMNPRSTVW".char_list()
  Pool {
    given_names: letters.map(letter => "{letter}ira") + letters.map(letter => "{letter}oki"),
    family_names: letters.map(letter => "{letter}arga"),
    random_numbers: [seed],
  }
}

test "transcripts come out as the model says, batch after batch" (rounds: [Round; 3], seed: u64) {
  check_transcripts(rounds, [], seed)
}

// Each round has its own casts for the six documents, and they pick among those listed so far.
type Cast = [u8?; 3]

test "they do with casts too" (rounds: [Round; 3], casts: [[Cast; 6]; 3], seed: u64) {
  check_transcripts(rounds, casts, seed)
}

fn World.cast(self, picks: Cast) -> List<Person> {
  picks.filter_map(choice => choice.map(at => @customers[at % @customers.size].person()))
}

fn add_settled(edit report: List<Settled>, text: Str, person: Str, place: Place) {
  match report.find_where(entry => entry.text == text and entry.person == person) {
    some(at) => report[at].places.push(place)
    none => report.push(Settled { text, person, places: [place] })
  }
}

fn check_transcripts(rounds: [Round], casts: [[Cast; 6]], seed: u64) {
  var mapping = Mapping.new(), world = World {}, history = History {}
  var transcripts = List<List<Part>>(), mentioned = Set<Text>()
  for index, round in rounds {
    var customers = round.customers.map(customer => customer)
    if round.repeat is some(again) {
      all = world.customers + customers
      customers.push(Customer {
        ..all[again.customer % all.size],
        nickname: again.nickname,
        former_family: again.former_family,
      })
    }

    for customer in customers { world.add(customer) }

    // Each batch repeats the earlier documents, which newcomers may have made ambiguous.
    for mentions in round.documents {
      transcripts.push(mentions.flat_map(mention => world.parts(mention)))
    }

    documents = transcripts.map(
      parts => parts.map(part => part.title + styled(part.plain, part.style) + part.after).join("")
    )
    listing = Listing {
      people: customers.map(customer => customer.person()),
      ordinary_words: if round.is_lee_ordinary { ["Lee"] } else { [] },
    }

    with_casts = List.filled_by(documents.size, at => Document {
      text: documents[at],
      cast: if casts.is_empty() { [] } else { world.cast(casts[index][at]) },
    })

    batch = if casts.is_empty() {
      standins.rewrite(documents, listing, pool(seed), mapping)
    } else {
      standins.rewrite_with_casts(with_casts, listing, pool(seed), mapping)
    }

    mapping = if round.is_saved { reopened(batch) } else { batch.mapping }

    history.check_stand_ins(stand_ins_in(mapping), world)

    var masks = 0, left_alone = List<Place>(), settled = List<Settled>()
    for document, parts in transcripts {
      present = world.present(with_casts[document].cast, parts, listing.ordinary_words)
      var start = 0, rest = batch.documents[document][..]
      for part in parts {
        expect rest.starts_with(part.title)
        rest = rest[part.title.size..]
        start += part.title.size
        original = styled(part.plain, part.style)
        place = Place { document, start, end: start + original.size }
        reason = reason_at(batch, original, place)
        if reason is not none { masks += 1 }
        is_ordinary = part.is_ordinary(listing.ordinary_words)
        if is_ordinary { left_alone.push(place) }
        owners = world.owners(part).filter(owner => present.has(owner))
        text = if is_ordinary {
          original
        } else {
          history.check_part(world, part, owners, rest, reason)
        }

        if not is_ordinary and owners is [owner] {
          mentioned.add(owner)
          if reason is none and world.owners(part).size > 1 {
            add_settled(edit settled, original, owner, place)
          }
        }

        expect rest.starts_with(text + part.after)
        rest = rest[text.size + part.after.size..]
        start = place.end + part.after.size
      }

      expect rest.is_empty()
    }

    expect batch.masked.sum(masked => masked.places.size) == masks
    expect batch.left_alone.flat_map(word => copy word.places) == left_alone
    expect batch.settled == settled
    expect Set.of(history.stand_ins.keys()) == mentioned
    if with_casts.any(document => not document.cast.is_empty()) {
      expect Set.of(batch.masked.map(masked => (masked.text, masked.reason))).size
        == batch.masked.size
    }
  }
}
