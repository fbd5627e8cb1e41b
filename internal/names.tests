import ./forms { Person }
import ./surveys

const ann = Person { given: "Ann", middle: "Marie", family: "Smith" }

// Returns the stand-in that each person gets from these names, or "none".
fn cast(people: [Person], given: [Text], family: [Text], seed: u64 = 1) -> List<Text> {
  var directory = Directory.new(), ledger = Ledger.new(), rng = random.new(seed)
  for person in people {
    for key in directory.add(person) else panic("has a name") { ledger.list(key) }
  }

  middle_names = directory.members.count(member => member.has_middle_name)
  var supply =
    Supply.new(given, family, middle_names, ledger, Set.of(["kim"].map(key => "{key}")), edit rng)
  List.filled_by(people.size, person => {
    if not supply.assign(edit ledger, directory, person) { return "none" }
    ledger.stand_ins[:person(person)].map(alias => alias.text).join(" ")
  })
}

test "listed names, repeats and names in the documents are passed over" (seed: u64) {
  people = [Person { given: "Ann", family: "Smith" }, Person { given: "Bob", family: "Li" }]
  given: List<Text> = ["ÁNN", "Mary Ann", "Smith", "Kim", "Mira", "Mira"]
  expect cast(people, given, ["Varga", "Varga", "Li"], seed) == ["Mira Varga", "none"]
}

test "a middle name takes a second given name" {
  expect cast([ann], ["Mira"], ["Varga"]) == ["none"]
  expect cast([ann], ["Mira", "Jo"], ["Varga"])[0] is "Mira Varga Jo" | "Jo Varga Mira"
}

test "one list can serve for both parts" {
  both: List<Text> = ["Jordan", "Morgan"]
  expect cast([Person { given: "Ann" }], both, both) == ["Jordan Morgan"]
}

test "initials that are real are avoided while there's a choice" (seed: u64) {
  people = [Person { given: "Ann", family: "Smith" }]
  expect cast(people, ["Ada", "Abe", "Mira"], ["Sato", "Sund"], seed)[0].starts_with("Mira")
  expect cast(people, ["Ada"], ["Sato"], seed) == ["Ada Sato"]
}

fn rewritten(text: Str) -> Text {
  var directory = Directory.new()
  _ = directory.add(ann)
  mention = surveys.survey(words.Passage(text), directory).mentions[0]
  write_like(mention, [Alias("Émile"), Alias("O'Neil"), Alias("Jo")])
}

test rewritten {
  "Ann Marie Smith" => "Émile Jo O'Neil"
  "SMITH, Ann M"    => "O'NEIL, Émile J"
  "ann  smith"      => "émile  o'neil"
  "A. Smith"        => "É. O'Neil"
  "A.M.S"           => "É.J.O"
  "Smiths"          => "O'Neils"
  "asmith"          => "eoneil"
  "Ann_Smith"       => "Emile_ONeil"
}

test "one person's initials don't take a short name from the pool" (seed: u64) {
  people = [Person { given: "Ann", family: "Smith" }, Person { given: "Bob", family: "Li" }]
  expect not cast(people, ["Jan", "Jo"], ["Okafor", "Olsen"], seed).has("none")
}
