// These look inside a Mapping. The tests in tests/ see only what a user does.

// Some of these are in the pool too, so a stand-in can be listed after it's assigned.
type Name = ann | al | lee | mira | smith | varga
data Entry { given: Name, middle: Name?, family: Name, nickname: Name?, handle: Name?, id: Bool }
data Round { entries: [Entry; 2], listed: u8, found: u8 }
type Rounds = List<Round> where it.size <= 3

fn Entry.person(self) -> Person {
  Person {
    given: @given.name,
    middle: @middle?.name else "",
    family: @family.name,
    nicknames: if @nickname is some(name) { [name.name] } else { [] },
    handles: if @handle is some(name) {
      ["{name.name}_88", "info@{name.name}.example"]
    } else {
      []
    },
    id: if @id { "2" } else { "" },
  }
}

// Writes a person's name in many forms, so that the mapping has short forms of every length.
fn in_many_forms(person: Person) -> Text {
  Person { given, middle, family, .. } = person
  (g, f) = (given[..1].upper_ascii(), family[..1].upper_ascii())
  "{given} {middle} {family}; {family}, {given}; {g}. {family}; {given} {f}.; {g}.{f}.; "
    + person.handles.join("; ")
}

test "a mapping that's saved and read back has all that it had" (rounds: Rounds, seed: u64) {
  letters = "KMVÉÖßБ王XYZWPQ".char_list()
  pool = Pool {
    given_names: letters.map(letter => "{letter}ira"),
    family_names: letters.map(letter => "{letter}arga-O'Featherstonehaugh") + ["Varga"],
    random_numbers: [seed],
  }

  var mapping = Mapping.new()
  for round in rounds {
    people = round.entries.map(entry => entry.person())
    listing = Listing {
      people,
      shapes: [
        Shape { pattern: "##-#", check: :luhn },
        Shape { pattern: "K-*###" },
        Shape { pattern: "########" },
      ],
      numbers: [Int(round.listed).zero_pad(3)],
    }

    found = Int(round.found).zero_pad(3)
    mapping = rewrite(
      people.map(in_many_forms) + ["{found}, K-X{found}, 12345{found}, **5{found}"],
      listing,
      pool,
      mapping,
    ).mapping
    expect Mapping.from_json(mapping.to_json()) == mapping
  }
}
