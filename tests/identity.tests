// Which entries are one person. The proofs that stand-ins are never shared start from that.

import standins { Listing, Mapping, Person, Pool }
import ./helpers { reopened }

type Field = nickname | former_family | login | address
type Placeholder = empty | blank | dash

// Each entry has one word of its own, in `field`, and that's how a document mentions it.
data Entry { has_given: Bool, has_family: Bool, has_id: Bool, field: Field }

table placeholder(missing: Placeholder) -> Str {
  :empty => ""
  :blank => " "
  :dash  => "-"
}

fn Entry.person(self, word: Str, missing: Placeholder) -> Person {
  var person = Person {
    given: if @has_given { "Ann" } else { placeholder(missing) },
    family: if @has_family { "Smith" } else { placeholder(missing) },
    id: if @has_id { "7" } else { "" },
  }

  match @field {
    :nickname => person.nicknames = [word]
    :former_family => person.other_family_names = [word]
    :login => person.handles = [word]
    :address => person.handles = ["{word}@b.example"]
  }

  person
}

fn Entry.is_named(self) -> Bool { @has_given or @has_family or @has_id }

const pool = Pool {
  given_names: ["Mira", "Tomas"],
  family_names: ["Varga", "Holt"],
  random_numbers: [1],
}

test "two entries share a stand-in only if a name or an id says that they're one person" (
  a: Entry,
  b: Entry,
  missing: Placeholder,
  is_saved: Bool,
) {
  sunny = a.person("sunny", missing)
  first = standins.rewrite(["sunny"], Listing { people: [sunny] }, pool, Mapping.new())
  mapping = if is_saved { reopened(first) } else { first.mapping }

  // Listing the same entry again never makes a second person.
  listing = Listing { people: [b.person("grumpy", missing), sunny] }
  later = standins.rewrite(["sunny", "grumpy"], listing, pool, mapping)
  expect later.documents[0] == first.documents[0] and later.masked.is_empty()

  stand_ins = later.mapping.to_json().count(`"stand_in":["`)
  is_one_person =
    a.is_named() and (a.has_given, a.has_family, a.has_id) == (b.has_given, b.has_family, b.has_id)
  expect stand_ins == if is_one_person { 1 } else { 2 }
}
