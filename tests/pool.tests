// The pool's random numbers are all that's secret about the draws, so each of them has to count.

import standins { Listing, Mapping, Person, Pool, Shape }
import unicode
import ./helpers { ann, only }

const shapes = [Shape { pattern: "#".repeat(30) }]
const letters = "BCDFGHJKLMNPRSTVWZ".char_list()

fn pool(random_numbers: [u64]) -> Pool {
  Pool {
    given_names: letters.map(letter => "{letter}ira"),
    family_names: letters.map(letter => "{letter}olt"),
    random_numbers,
  }
}

// The stand-ins of one number, and of a dozen people's given names and surnames.
fn drawn(random_numbers: [u64], given: Str = "ena", family: Str = "oss") -> List<Text> {
  people =
    letters[..12].map(letter => Person { given: "{letter}{given}", family: "{letter}{family}" })
  documents: List<Text> = [
    "7".repeat(30),
    people.map(person => person.given).join("; "),
    people.map(person => person.family).join("; "),
  ]

  listing = Listing { people, shapes }
  standins.rewrite(documents, listing, pool(random_numbers), Mapping.new()).documents
}

fn all_differ(a: [Text], b: [Text]) -> Bool {
  every at in 0..a.size { a[at] != b[at] }
}

test "changing any bit of any random number changes every choice" {
  var random_numbers = List.filled(each(1, 2, 3, 9), u64(5))
  before = drawn(random_numbers)
  random_numbers[each(0..random_numbers.size)] ^= u64(1) << each(0, 31, 32, 63)
  expect all_differ(drawn(random_numbers), before)
}

test "random numbers don't cancel out, and their order counts" (a: u64, b: u64) {
  expect all_differ(drawn([a]), drawn([a, b]))
  expect all_differ(drawn([a, a]), drawn([b, b])) == (a != b)
  expect all_differ(drawn([a, b]), drawn([b, a])) == (a != b)
}

test "the same random numbers give the same stand-ins, whatever the real names" (seed: u64) {
  expect drawn([seed]) == drawn([seed], given: "ulian", family: "ackenzie")
}

test "a later batch with the same pool doesn't count on from an earlier stand-in" (seed: u64) {
  first = standins.rewrite(["1".repeat(30)], Listing { shapes }, pool([seed]), Mapping.new())
  later = standins.rewrite(["2".repeat(30)], Listing {}, pool([seed]), first.mapping)
  expect first.documents[0][..20] != later.documents[0][..20]
}

// Says whether a batch would make Ann Smith's surname `name`, if that's all that the pool has.
fn is_usable(name: Str, document: Str, others: [Person] = []) -> Bool {
  listing = Listing { people: [ann] + others }
  _ = standins.rewrite(["Smith", document], listing, only("Mira", name), Mapping.new()) catch e {
    expect e is :names_used_up(1)
    return false
  }

  true
}

test "a pool name of several words is passed over if it's in the batch, or has a listed name" {
  expect not is_usable("O'Neil", "Agent O'Neil")
  expect not is_usable("McKay", "Agent McKay")
  expect not is_usable("小红", "客服小红")
  expect not is_usable("O'Neil-Varga", "", [Person { family: "O'Neil" }])
}

type Syllable = mc | o | van | kay | neil | xiao | hong
type Joint = nothing | space | dash | apostrophe

table syllable_text(syllable: Syllable) -> Str {
  :mc   => "Mc"
  :o    => "O"
  :van  => "van"
  :kay  => "Kay"
  :neil => "Néil"
  :xiao => "小"
  :hong => "红"
}

table joint_text(joint: Joint) -> Str {
  :nothing    => ""
  :space      => " "
  :dash       => "-"
  :apostrophe => "'"
}

test "a pool name is passed over just when it's in the batch, or has a listed name in it" (
  a: Syllable,
  joint: Joint,
  b: Syllable,
) {
  (first, last) = (syllable_text(a), syllable_text(b))
  name = first + joint_text(joint) + last
  for written in [name, unicode.upper(name), unicode.lower(name), first + last] {
    expect not is_usable(name, "Agent {written}: hello")
  }

  expect is_usable(name, "{first} and {last}")
  expect is_usable("{name}-Varga", "Agent {name}: hello")

  listed = [Person { handles: [name] }]
  expect not is_usable("{name}-Varga", "", listed) and not is_usable("Varga {name}", "", listed)
}

const either: List<Text> = ["Blair", "Jordan", "Kai", "Morgan", "Quinn", "Remy"]

test "one list of six names is enough for two people who have middle names" {
  people = [Person { ..ann, middle: "Eve" }, Person { given: "Bob", middle: "Ian", family: "Li" }]
  shared = Pool { given_names: either, family_names: either, random_numbers: [1] }
  batch = standins.rewrite(["Ann Eve Smith Bob Ian Li"], Listing { people }, shared, Mapping.new())
  expect batch.documents[0].words().map(name => "{name}").sorted() == either
}

type Few = Int where 0 <= it <= 6

// Names such as Qaax and Qabx, which clash with nothing that begins with another letter.
fn invented(first: Str, count: Int) -> List<Text> {
  List.filled_by(count, n => "{first}{Char(u8('a' + n))}x")
}

test "a batch runs out of names only if the pool has too few" (
  has_middle_names: [Bool; 3],
  only_given: Few,
  only_family: Few,
  for_both: Few,
) {
  var people = List<Person>()
  for at, family in invented("Re", 3) {
    people.push(Person {
      given: "Ann",
      middle: if has_middle_names[at] { "Eve" } else { "" },
      family,
    })
  }

  names = Pool {
    given_names: invented("Qa", only_given) + invented("Qe", for_both),
    family_names: invented("Qo", only_family) + invented("Qe", for_both),
    random_numbers: [1],
  }

  given_needed = 3 + has_middle_names.count(has => has)
  is_enough = max(given_needed - only_given, 0) + max(3 - only_family, 0) <= for_both
  documents = people.map(person => person.family)
  _ = standins.rewrite(documents, Listing { people }, names, Mapping.new()) catch e {
    expect e is :names_used_up(_) and not is_enough
    return
  }

  expect is_enough
}
