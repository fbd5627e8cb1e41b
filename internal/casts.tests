import ./forms { Person }

// A person's position is 3 times that of their given name, plus that of their family name.
fn nine_people() -> Directory {
  var directory = Directory.new()
  for given in ["Ann", "Bob", "Lee"] {
    for family in ["Smith", "Jones", "Lee"] { _ = directory.add(Person { given, family }) }
  }

  directory
}

// Returns whom each of a document's mentions could mean, of those who are present.
fn Groups.meanings(edit self, cast: Set<Size>, keys: [Text]) -> List<List<Size>> {
  var company = Company(@directory, cast), found = List<List<Size>>()
  for key in keys { company.admit(@directory.readings_by_key[key]) }
  for key in keys {
    group = @among(company, @directory.readings_by_key[key])
    found.push(@all.key_at(group))
  }

  found
}

fn meanings(cast: List<Size>, keys: List<Text>) -> List<List<Size>> {
  directory = nine_people()
  var groups = Groups(directory)
  groups.meanings(Set.of(cast), keys)
}

test meanings {
  [], ["ann"]                       => [[0, 1, 2]]
  [1], ["ann", "jones"]             => [[1], [1]]
  [2, 0], ["ann", "smith"]          => [[0, 2], [0]]
  [0], ["ann", "smith", "annjones"] => [[0, 1], [0], [1]]
  [0], ["bob", "ann", "smith"]      => [[3, 4, 5], [0], [0, 3]]
  [6], ["lee"]                      => [[6]]
}

table Word | people: Str {
  ann      | "012"
  bob      | "345"
  lee      | "25678"
  smith    | "036"
  jones    | "147"
  annjones | "1"
  bobsmith | "3"
}

type Position = Size where it < 9
type Cast = List<Position> where it.size <= 3

fn Word.could_mean(self, person: Size) -> Bool { @people.contains("{person}") }

test "a mention could mean just its cast and its guests, whatever other documents came first" (
  documents: [(Cast, [Word; 3]); 6],
) {
  directory = nine_people()
  var groups = Groups(directory)
  for (cast, mentions) in documents {
    strangers = mentions.filter(word => not cast.any(person => word.could_mean(person)))
    present = List
      .filled_by(9, person => Size(person))
      .filter(person => cast.has(person) or strangers.any(word => word.could_mean(person)))

    expect groups.meanings(Set.of(cast.map(it => Size(it))), mentions.map(word => "{word.name}"))
      == mentions.map(word => present.filter(person => word.could_mean(person)))
  }
}
