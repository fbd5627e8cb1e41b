import ./forms { Person, Role }

const people: List<Person> = [
  Person { given: "Ann", middle: "Marie", family: "Smith" },
  Person { given: "Toby", family: "O'Brien" },
  Person { given: "Jean-Pierre", family: "St. Ives" },
  Person { given: "Tom", family: "He" },
  Person { given: "Zoë", family: "Smith" },
  Person { given: "Deshawn", family: "Æbelø" },
  Person { given: "小明", family: "王" },
]

// Shows each mention in brackets, with the person's position, or ? if it could mean several.
fn marked(text: Str) -> Text {
  var directory = Directory.new(), shown = "", copied = 0
  for person in people { _ = directory.add(person) }
  for mention in survey(words.Passage(text), directory).mentions {
    Span { start, end } = mention.span
    who = directory.sole_person(mention.readings).map(person => "{person}") else "?"
    shown.add("{text[copied..start]}[{who} {text[start..end]}]")
    copied = end
  }

  shown + text[copied..]
}

test "full names are found in any order, case and spacing" {
  name = each(
    "Ann Marie Smith",
    "Ann M. Smith",
    "ANN SMITH",
    "ann\nsmith",
    "Smith, Ann",
    "Smith Ann Marie",
    "ann_smith",
    "AnnSmith",
    "annsmith",
    "Ann\u{a0}Smith",
  )

  expect marked("({name})") == "([0 {name}])"
}

test "short forms are found" {
  name = each(
    "Ann",
    "Marie",
    "A. Smith",
    "A Smith",
    "a.smith",
    "asmith",
    "A.M. Smith",
    "Ann S",
    "AnnS",
    "A.S",
    "A. M. S",
    "AMS",
  )

  expect marked("({name})") == "([0 {name}])"
}

test marked {
  "Mrs Smith and the Smiths"   => "Mrs [? Smith] and the [? Smiths]"
  "Smith, A., and Z. Smith"    => "[0 Smith, A]., and [4 Z. Smith]"
  "Zoe, ZOË, Zoe\u{308}"       => "[4 Zoe], [4 ZOË], [4 Zoe\u{308}]"
  "O’Brien, OBrien, O Brien"   => "[1 O’Brien], [1 OBrien], [1 O Brien]"
  "J.-P. St. Ives and Pierre"  => "[2 J.-P. St. Ives] and [2 Pierre]"
  "DeShawn Aebelo, DÆ"         => "[5 DeShawn Aebelo], [5 DÆ]"
  "请联系王小明。"             => "请联系[6 王小明]。"
  "Ann's and Smith's"          => "[0 Ann]'s and [? Smith]'s"
  "Thanks, Ann. Smith is next" => "Thanks, [0 Ann]. [? Smith] is next"
  "Smith, Zoe Smith"           => "[? Smith], [4 Zoe Smith]"
  "a smith"                    => "a [? smith]"
  "Pierre I think"             => "[2 Pierre] I think"
  "I'd Aebelo"                 => "I'd [5 Aebelo]"
  "Ann s-curve"                => "[0 Ann] s-curve"
}

test "text that only looks like a name isn't a mention" {
  text = each("", "Annual blacksmith", "to by", "as", "A S", "U.A.S.", "iAS", "AS9", "the", "anns")
  expect marked(text) == text
}

// Returns the roles that the first mention in a text has for each of these people.
fn roles_for_each(listed: [Person], text: Str) -> List<List<Role>> {
  var directory = Directory.new()
  for person in listed { _ = directory.add(person) }
  mention = survey(words.Passage(text), directory).mentions[0]
  List.filled_by(
    listed.size,
    person => mention.as_form_of(person, directory).segments.map(segment => segment.role),
  )
}

test "a shared word is a different part of each person's name" {
  listed = [
    Person { given: "Bob", family: "Lee" },
    Person { given: "Jo", middle: "Lee", family: "Ng" },
    Person { given: "Lee", family: "Lee" },
  ]

  expect roles_for_each(listed, "Lee") == [[:whole(:family)], [:whole(:middle)], [:whole(:given)]]
}

test "a shared address keeps the form of the person whose name it's made from" {
  bob = Person { given: "Bob", family: "Smith", handles: ["ann.smith@b.example"] }
  ann = Person { ..bob, given: "Ann" }
  text = each("ann.smith@b.example", "ann.smith@c.example", "Ann Smith")
  name: List<Role> = [:whole(:given), :whole(:family)]
  expect roles_for_each([bob, ann], text) == [[:handle], name]
  expect roles_for_each([ann, bob], text) == [name, [:handle]]
}

test "a shared generic address is a handle, even if it spells someone else's name" {
  bob = Person { given: "Bob", family: "Smith", handles: ["jo@b.example"] }
  expect roles_for_each([Person { ..bob, given: "Jo" }, bob], "jo@b.example")
    == [[:whole(:given)], [:handle]]
}
