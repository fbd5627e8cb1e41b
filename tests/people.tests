import standins { Listing, Mapping, Masked, Person, Place, Pool, Shape }
import ./helpers { ann, as_mira, bob, hide, next, only }

fn rewritten(document: Str) -> Text { as_mira(document).documents[0] }

test rewritten {
  ""                                 => ""
  "Nobody here. \r\n"                => "Nobody here. \r\n"
  "Ann Smith, or Ms Smith, or Ann"   => "Mira Varga, or Ms Varga, or Mira"
  "A. Smith, Ann S. and A.S. signed" => "M. Varga, Mira V. and M.V. signed"
  "SMITH, ANN"                       => "VARGA, MIRA"
  "hi its ann, the Smiths' tenant"   => "hi its mira, the Vargas' tenant"
}

test "a name is found with the punctuation that it was listed with" {
  family = each("Gal·la", "N!xau", "Ke$ha", "Smith/Jones", "ジョン・スミス", "Quy王qu@qu")
  expect as_mira("Ann {family}, or {family}", Person { ..ann, family }).documents
    == ["Mira Varga, or Varga"]
}

test "a slash or a katakana dot joins a compound name, whose words count alone" {
  person = Person { given: "メアリー・アン", family: "Smith/Jones" }
  expect as_mira("Jones, アン; Smith", person).documents == ["Varga, Mira; Varga"]
}

test "Jr goes with the surname that it was listed in, and isn't a name alone" {
  batch = as_mira("Smith Jr; the Jr plan", Person { ..ann, family: "Smith Jr" })
  expect batch.documents == ["Varga; the Jr plan"]
  expect batch.masked.is_empty() and batch.left_alone.is_empty()
}

test "a letter before an apostrophe isn't an initial" {
  batch = as_mira("Ann S's order")
  expect batch.documents == ["Mira S's order"]
  expect batch.masked.is_empty() and batch.left_alone.is_empty()
}

test "a later batch remembers people, and needs no pool for them" {
  first = as_mira("Ann")
  later = standins.rewrite(["Smith"], Listing {}, Pool { random_numbers: [2] }, first.mapping)
  expect later.documents == ["Varga"]
}

test "a surname that two people share is masked and reported" {
  batch = next(as_mira("Ann"), "Smith? A. Smith and Bob Smith. Smith!", [bob])
  expect batch.documents == ["[name]? M. Varga and Tom Holt. [name]!"]
  places = [Place { document: 0, start: 0, end: 5 }, Place { document: 0, start: 31, end: 36 }]
  expect batch.masked
    == [Masked { text: "Smith", reason: :ambiguous(["Ann Smith", "Bob Smith"]), places }]

  expect "{batch.masked[0].reason}" == "could mean Ann Smith or Bob Smith"
}

test "initials that two people share are masked, even if one is never mentioned" {
  batch = next(as_mira("Ann"), "A.S., A. Smith", [Person { given: "Al", family: "Sato" }])
  expect batch.documents == ["[name]., M. Varga"]
}

test "namesakes are masked" {
  expect next(as_mira("Ann"), "Ann Smith", [Person { ..ann, id: "2" }]).documents == ["[name]"]
}

test "listing someone again can add a nickname or a former surname" {
  again = Person { ..ann, nicknames: ["Nan"], other_family_names: ["Jones"] }
  batch = next(as_mira("Ann"), "Nan Jones, Ann Smith", [again, ann])
  expect batch.documents == ["Mira Varga, Mira Varga"]
}

test "every nickname and every former surname counts, with each of the others" {
  nicknames: List<Text> = ["Nan", "Annie", "Nancy", "Nina"]
  other_family_names: List<Text> = ["Jones", "Ng", "Okoro", "Weiss"]
  (given, family) = (nicknames[each(0..4)], other_family_names[each(0..4)])
  person = Person { ..ann, nicknames, other_family_names }
  expect as_mira("{given} {family}; {family}; {given}", person).documents
    == ["Mira Varga; Varga; Mira"]
}

test "a pool name that's anywhere in the batch is passed over" (seed: u64) {
  pool = Pool {
    given_names: ["Mira", "Kim"],
    family_names: ["Holt", "Varga"],
    random_numbers: [seed],
  }

  batch = standins.rewrite(
    ["Ann Smith", "Agent: KIM holt"],
    Listing { people: [ann] },
    pool,
    Mapping.new(),
  )
  expect batch.documents == ["Mira Varga", "Agent: KIM holt"]
}

test "a form of a stand-in that's later listed is masked, and the other forms stay" {
  real = Person { given: "Ida", family: "Varga" }
  batch = next(as_mira("Ann"), "Ann Smith; Smith; Ida Varga", [real])
  expect batch.documents == ["Mira Varga; [name]; Tom Holt"]
  expect batch.masked.map(masked => masked.reason) == [:stand_in_is_listed]
}

test "two people never get the same initials" {
  listing = Listing { people: [Person { given: "Bob", family: "Li" }] }
  batch = standins.rewrite(["Bob Li, BL, AS"], listing, only("Max", "Voss"), as_mira("Ann").mapping)
  expect batch.documents == ["Max Voss, [name], MV"]
  expect batch.masked.map(masked => masked.reason) == [:stand_in_is_taken]
}

test "a name doesn't cut a number in two" {
  listing = Listing { people: [ann], shapes: [Shape { pattern: "SMITH-####" }] }
  batch = hide(["Ann Smith-1234"], listing)
  expect batch.documents[0].starts_with("Mira ") and not batch.documents[0].contains("1234")
}

test "a nameless person, a blank pool name or too small a pool is refused" {
  expect next(as_mira(""), "", [bob, Person {}]) fails :person_has_no_name(1)
  expect next(as_mira(""), "Ann and Bob", [bob]) fails :names_used_up(1)
  expect standins.rewrite(
    ["Ann"],
    Listing { people: [ann] },
    only("Mira", "-"),
    Mapping.new(),
  ) fails :pool_name_has_no_letter("-")
}

test "an entry with no name is named by its position" {
  listing = Listing { people: [ann, Person {}] }
  message = hide([], listing).mapping.to_json() catch e { "{e}" }

  expect message == "people[1] has no name"
}

test "people who are listed by only a handle or a nickname aren't taken for one person" {
  first = as_mira("sunny88@a.example", Person { handles: ["sunny88@a.example"] })
  later = next(first, "sunny88@a.example, grumpy@b.example", [Person { handles: ["grumpy"] }])
  expect later.documents == ["miravarga@a.example, tomholt@b.example"]
}

test "a report calls someone who has no name by what was listed" {
  both = [Person { handles: ["sunny88"] }, Person { nicknames: ["Sun"], handles: ["sunny88"] }]
  expect next(as_mira(""), "sunny88", both).masked.map(masked => masked.reason)
    == [:ambiguous(["sunny88", "Sun, sunny88"])]
}

test "someone who goes by their initials is found by them alone" {
  person = each(
    Person { given: "T.J.", family: "Miller" },
    Person { given: "Thomas", family: "Miller", nicknames: ["T.J."] },
  )

  expect as_mira("Thanks, T.J. or TJ, tj@b.example, T. J. Miller", person).documents
    == ["Thanks, M. or M, m@b.example, M. Varga"]
}

test "a nickname from one entry goes with a former surname from another" {
  first = as_mira("Ann", Person { ..ann, nicknames: ["Nan"] })
  again = Person { ..ann, other_family_names: ["Jones"] }
  expect next(first, "N. Jones, N.J., njones", [again]).documents == ["M. Varga, M.V., mvarga"]

  ned = Person { given: "Ned", family: "Jones" }
  expect next(first, "N. Jones", [again, ned]).documents == ["[name]"]
}
