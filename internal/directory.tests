const ann = Person { given: "Ann", family: "Smith" }
const bob = Person { given: "Bob", family: "Smith" }

fn directory_of(people: [Person]) -> Directory {
  var directory = Directory.new()
  for person in people { _ = directory.add(person) }
  directory
}

fn Directory.named(self, key: Str) -> List<Text> { @labels(@people(@readings_by_key[key])) }

fn Directory.owner(self, key: Str) -> Size? { @sole_person(@readings_by_key[key]) }

test "a shared surname means both people, and an initial tells them apart" {
  directory = directory_of([ann, bob])
  expect directory.owner("smith") is none
  expect directory.named("smith") == ["Ann Smith", "Bob Smith"]
  expect directory.owner("asmith") == 0 and directory.owner("bsmith") == 1
}

test "one person's surname can be another's given name" {
  directory = directory_of([ann, Person { given: "Jo", family: "Ann" }])
  expect directory.owner("ann") is none
}

test "a second entry for a person adds to the first" {
  directory = directory_of([ann, bob, Person { ..ann, nicknames: ["Annie"] }])
  expect directory.members.size == 2
  expect directory.owner("ann") == 0 and directory.owner("anniesmith") == 0
}

test "namesakes with ids are two people" {
  directory = directory_of([Person { ..ann, id: "17" }, Person { ..ann, id: "42" }])
  expect directory.named("annsmith") == ["Ann Smith (17)", "Ann Smith (42)"]

  expect not directory.has_own_initials(0)
}

test "an entry with no name is refused" {
  var directory = Directory.new()
  expect directory.add(Person { id: "17" }) is none and directory.entries.is_empty()
}
