import standins { DamagedMapping, Listing, Mapping, Person, Pool, Shape }
import ./helpers { ann, as_mira, next, only, reopened }

// This is what users have on disk, so it has to go on being read.
const saved = `{"people":[`
  + `{"person":{"given":"Ann","family":"Smith","handles":["sunny88"]},`
  + `"stand_in":["Mira","Varga"],"short_forms":["mv"]},`
  + `{"person":{"given":"Bob","family":"Li"},"stand_in":["Tom","Holt"],"short_forms":["th"]}],`
  + `"shapes":[{"pattern":"###-#","check":"luhn"}],`
  + `"numbers":[{"original":"1230","stand_in":"4564"},{"original":"7773"}]}`

test "a saved mapping gives the same stand-ins" {
  pool = Pool { random_numbers: [9] }
  batch = standins.rewrite(["A.S., sunny88, Li, 123-0"], Listing {}, pool, Mapping.from_json(saved))
  expect batch.documents == ["M.V., miravarga, Holt, 456-4"]
}

test "saving keeps who has which initials" {
  mapping = reopened(as_mira("Ann"))
  listing = Listing { people: [Person { given: "Bob", family: "Li" }] }
  batch = standins.rewrite(["BL, AS"], listing, only("Max", "Voss"), mapping)
  expect batch.documents == ["[name], MV"]
}

test "saving keeps a listed number from being invented" {
  numbers: List<Text> = ["0", "1", "2", "3", "4", "5", "6", "8"]
  listing = Listing { shapes: [Shape { pattern: "#" }], numbers }
  pool = Pool { random_numbers: [each(1, 2, 3)] }
  text = standins.rewrite([], listing, pool, Mapping.new()).mapping.to_json()
  expect standins.rewrite(["9"], Listing {}, pool, Mapping.from_json(text)).documents == ["7"]
}

test "a mapping reads back though one of its stand-ins has since been listed" {
  people: List<Person> = [Person { given: "Ida", family: "Varga" }, Person { ..ann, id: "2" }]
  text = next(as_mira("Ann"), "Ida", people).mapping.to_json()
  expect Mapping.from_json(text).to_json() == text
}

test "a damaged mapping is refused" {
  (good, bad) = each(
    (saved[..], "\{}"),
    (`"7773"}]}`, `"77`),
    (`"Holt"`, `"VARGA"`),
    (`"Holt"`, `"-"`),
    (`"Tom",`, ""),
    (`"th"`, `"mv"`),
    (`"given":"Bob","family":"Li"`, `"given":"Ann","family":"Smith"`),
    (`"given":"Bob","family":"Li"`, ""),
    (`"4564"`, `"456"`),
    (`"7773"`, `"7773","stand_in":"4564"`),
    (`###-#`, ""),
  )

  expect Mapping.from_json(saved.replace(good, bad)) fails DamagedMapping { .. }
}

test "the failure says which entry is damaged" {
  text = `{"people":[],"shapes":[{"pattern":"####"}],`
    + `"numbers":[{"original":"1234"},{"original":"98765"}]}`
  message = Mapping.from_json(text).to_json() catch e { "{e}" }
  expect message
    == "the saved mapping is damaged: numbers[1] is malformed, or clashes with an earlier entry"
}

// A mapping with a card's shape, two others, and one number.
fn with_number(fields: Str) -> Text {
  `{"people":[],"shapes":[{"pattern":"4### #### #### ####","check":"luhn"},`
    + `{"pattern":"5### #### #### ####","check":"luhn"},{"pattern":"AC-**"}],`
    + `"numbers":[{`
    + fields
    + `}]}`
}

fn reads(original: Str, stand_in: Str) -> Bool {
  text = with_number(`"original":"` + original + `","stand_in":"` + stand_in + `"`)
  _ = Mapping.from_json(text) catch _ { return false }
  true
}

// A saved stand-in has to have its original's shape, and a valid check digit.
test reads {
  "4111111111111111", "4000000000000002" => true
  "4111111111111112", "4000000000000002" => true
  "5555555555554444", "5000000000000009" => true
  "4111111111111111", "4000000000000001" => false
  "4111111111111111", "5000000000000009" => false
  "6111111111111111", "4000000000000002" => false
  "acx1", "acy2"                         => true
  "acx1", "ac2y"                         => false
  "acx1", "ady2"                         => false
  "acx1", "acY2"                         => false
}

test "a saved number that no shape would find is refused, since it could be invented" {
  original = each("4111-1111-1111-1111", "ACX1", "411", "")
  expect Mapping.from_json(with_number(`"original":"` + original + `"`)) fails DamagedMapping { .. }
}

test "saving keeps whose a longer short form is" {
  // Ann's "A. Smith" becomes "M. Varga", which rules out "Mvarg A." and the surname Mvarga.
  mapping = reopened(as_mira("A. Smith"))
  listing = Listing { people: [Person { given: "Bob", family: "Li" }] }
  batch = standins.rewrite(["Bob L., A. Smith"], listing, only("Mvarg", "Adler"), mapping)
  expect batch.documents == ["[name]., M. Varga"]
  expect batch.masked.map(masked => masked.reason) == [:stand_in_is_taken]
  expect standins.rewrite(["Bob"], listing, only("Tom", "Mvarga"), mapping) fails :names_used_up(1)
}

test "of nameless people who were saved with one stand-in, the first keeps it" {
  text = `{"people":[{"person":{"handles":["sunny"]},"stand_in":["Mira","Varga"],"short_forms":[]},`
    + `{"person":{"handles":["grumpy"]},"stand_in":[],"short_forms":[]}],"shapes":[],"numbers":[]}`
  batch =
    standins.rewrite(["sunny, grumpy"], Listing {}, only("Tom", "Holt"), Mapping.from_json(text))
  expect batch.documents == ["miravarga, tomholt"]
}

test "a saved ending has to be its stand-in's, and no other number's" {
  text = with_number(
    `"original":"4111111111111111","stand_in":"4000000000000002","ending":"0002"},`
      + `{"original":"4222222222222222","stand_in":"4000000000180002"},`
      + `{"original":"4333333333333333"},{"original":"acx1","stand_in":"acy2"`
  )

  expect Mapping.from_json(text).to_json().count(`"ending":"0002"`) == 1
  (good, bad) = each(
    (`"0002"`, `"0003"`),
    (`"0002"`, `"002"`),
    (`180002"`, `180002","ending":"0002"`),
    (`3333"`, `3333","ending":"3333"`),
    (`"acy2"`, `"acy2","ending":"acy2"`),
  )

  expect Mapping.from_json(text.replace(good, bad)) fails DamagedMapping { .. }
}
