// A number's last four digits, after a cue.

import random
import standins { Document, Listing, Mapping, Masked, Person, Place, Pool, Shape }
import ./helpers { ann, card_shape, filled, hide, only, passes_luhn, reopened }

const card_number = "4111 1111 1111 1111"
const twin = "4000 0000 0006 1111"

fn cards(numbers: [Text]) -> Listing { Listing { shapes: [card_shape], numbers } }

test "an ending becomes the last four digits of its number's stand-in" {
  batch = hide(["Paid with {card_number}, the card ending in 1111.", card_number], cards([]))
  stand_in = batch.documents[1]
  expect not stand_in.ends_with("1111")
  expect batch.documents[0] == "Paid with {stand_in}, the card ending in {stand_in.last_bytes(4)}."
  expect batch.masked.is_empty() and batch.left_alone.is_empty()
}

test "each cue works before the number is found, with or without casts" {
  text = "Ending 1111, ENDS IN 1111, `**** **** **** 1111`, `**1111`"
  batch = if each(false, true) {
    documents = [Document { text, cast: [ann] }, Document { text: card_number, cast: [ann] }]
    listing = Listing { ..cards([]), people: [ann] }
    standins.rewrite_with_casts(documents, listing, only("Mira", "Varga"), Mapping.new())
  } else {
    hide([text, card_number], cards([]))
  }

  ending = batch.documents[1].last_bytes(4)
  expect ending != "1111" and batch.documents[0] == text.replace("1111", ending)
  expect batch.masked.is_empty() and batch.settled.is_empty()
}

test "a number that was only listed gets its stand-in from its ending, and keeps it" {
  first = hide(["ending in 1111"], cards([card_number]))
  later = hide([card_number, "ends in 1111"], Listing {}, reopened(first))
  stand_in = later.documents[0]
  ending = stand_in.last_bytes(4)
  expect ending != "1111" and stand_in.starts_with("4") and passes_luhn(stand_in.replace(" ", ""))
  expect first.documents == ["ending in {ending}"] and later.documents[1] == "ends in {ending}"
}

test "an ending that two numbers have is masked, even beside one of them" {
  batch = hide(["{card_number}, ending in 1111", card_number], cards([card_number, twin]))
  expect batch.documents[1] != card_number
  expect batch.documents[0] == "{batch.documents[1]}, ending in [number]"
  expect batch.masked == [
    Masked {
      text: "1111",
      reason: :ambiguous(["4111111111111111", "4000000000061111"]),
      places: [Place { document: 0, start: 31, end: 35 }],
    },
  ]
}

test "digits that aren't a known number's ending stay, unreported, and use up no stand-in" {
  text = "ending in 2027; room 1111; pending 1111; ending in 11112; ending in 1111A; "
    + "ending in 111; 2*1111"
  batch = hide([text], cards([card_number]))
  expect batch.documents == [text] and batch.masked.is_empty() and batch.left_alone.is_empty()
  expect batch.mapping.to_json() == hide([], cards([card_number])).mapping.to_json()
}

test "only a number of eight or more letters and digits has an ending" {
  listing = Listing {
    shapes: [card_shape]
      + ["########", "ZQ-####", "#######", "ACCT-####"].map(pattern => Shape { pattern }),
    numbers: ["12345678", "ZQ-4321", "1235678", "ACCT-8642"],
  }

  batch = hide(["ending in 5678, ending in 4321, ending in 8642"], listing)
  later = hide(["12345678", "ACCT-8642"], Listing {}, batch.mapping)
  (plain, lettered) = (later.documents[0].last_bytes(4), later.documents[1].last_bytes(4))
  expect plain != "5678" and lettered != "8642"
  expect batch.documents == ["ending in {plain}, ending in 4321, ending in {lettered}"]
}

test "a whole number after a cue gets its own stand-in" {
  listing = cards(["4000 0000 0000 4111"])
  (batch, plain) = (hide(["ending in {card_number}"], listing), hide([card_number], listing))
  expect batch.documents == ["ending in {plain.documents[0]}"] and batch.masked.is_empty()
  expect batch.mapping.to_json() == plain.mapping.to_json()
}

test "digits that are a number, a scrap or part of a handle are treated as they are with no cue" {
  (text, listing) = each(
    ("1111", Listing { shapes: [Shape { pattern: "####" }] }),
    ("1111 0000 0018", Listing { shapes: [Shape { pattern: "#### ####", check: :luhn }] }),
    ("1111", Listing { people: [Person { ..ann, handles: ["1111"] }] }),
    ("1111_sunny", Listing { people: [Person { ..ann, handles: ["1111_sunny"] }] }),
  )

  earlier = hide([], cards([card_number])).mapping
  (batch, plain) = (hide(["** {text}"], listing, earlier), hide(["-- {text}"], listing, earlier))
  expect not batch.documents[0].contains("1111")
  expect batch.documents[0][2..] == plain.documents[0][2..] and batch.masked == plain.masked
  expect batch.mapping.to_json() == plain.mapping.to_json()
}

test "an ending is masked once a later batch finds a second number that ends that way" {
  first = hide([card_number, "**1111"], cards([]))
  later = hide([card_number, "**1111", twin], Listing {}, reopened(first))
  expect later.documents[..2] == [first.documents[0], "**[number]"]
}

test "a masked ending gives no stand-in, and its report has capitals and no separators" {
  listing = Listing {
    shapes: [Shape { pattern: "@@-######" }],
    numbers: ["ZQ-001111", "ab 221111"],
  }

  batch = hide(["**1111", "ending 1111"], listing)
  expect batch.masked.map(it => "{it.reason}") == ["could mean ZQ001111 or AB221111"]
  expect batch.mapping.to_json() == hide([], listing).mapping.to_json()
}

test "the numbers in an old saved mapping count, and an ending keeps its style of digits" {
  saved = `{"people":[],"shapes":[{"pattern":"########"}],`
    + `"numbers":[{"original":"12345678","stand_in":"90210456"}]}`
  batch = hide(["ends in 5678, **５６７８"], Listing {}, Mapping.from_json(saved))
  expect batch.documents == ["ends in 0456, **０４５６"]
}

test "an ending doesn't change which shape a number that's written in full gets" {
  listing = Listing { shapes: [Shape { pattern: "@@@@-######" }, Shape { pattern: "ACCT-######" }] }
  batch = hide(["**3456", "ACCT-123456"], listing)
  expect batch.documents[1..] == hide(["ACCT-123456"], listing).documents
}

test "a number that's only met by its ending keeps the fixed part of its shape" {
  shapes = [Shape { pattern: "**********" }, card_shape, Shape { pattern: "ACCT-######" }]
  first = hide(["**3456"], Listing { shapes, numbers: ["ACCT-123456"] })
  stand_in = hide(["ACCT-123456"], Listing {}, reopened(first)).documents[0]
  expect stand_in.starts_with("ACCT-") and stand_in.ends_with(first.documents[0][2..])
}

test "a valid number that's only met by its ending gets a valid stand-in" {
  shapes = [Shape { pattern: "41##############" }, card_shape]
  first = hide(["**1111"], Listing { shapes, numbers: [card_number] })
  expect passes_luhn(hide([card_number], Listing {}, first.mapping).documents[0].replace(" ", ""))
}

// A mapping from before endings were replaced, in which two stand-ins end alike.
const alike = `{"people":[],"shapes":[{"pattern":"########"}],"numbers":[`
  + `{"original":"10001111","stand_in":"20009999"},{"original":"10002222","stand_in":"30009999"}]}`

test "two numbers never share a rewritten ending, even after the mapping is saved" {
  first = hide(["**2222"], Listing {}, Mapping.from_json(alike))
  earlier = if each(false, true) { reopened(first) } else { first.mapping }
  later = hide(["**1111, **2222, 10001111"], Listing {}, earlier)
  expect first.documents == ["**9999"] and later.documents == ["**[number], **9999, 20009999"]
  expect later.masked.map(it => (it.text, it.reason)) == [("1111", :stand_in_is_taken)]
}

test "an ending is masked if it would become a real number" {
  listing = Listing { shapes: [Shape { pattern: "9###" }], numbers: ["9999"] }
  batch = hide(["**1111"], listing, Mapping.from_json(alike))
  expect batch.documents == ["**[number]"] and batch.masked[0].reason == :stand_in_is_listed
}

// Drawn freely, dozens of these stand-ins would end like another.
test "a thousand new numbers each get an ending of their own" {
  numbers = List.filled_by(1_000, at => "4000 1111 2222 {at.zero_pad(4)}")
  texts = numbers.map(number => "**{number.last_bytes(4)}")
  batch = if each(false, true) {
    hide(texts, cards(numbers))
  } else {
    hide(texts + numbers, cards([]))
  }

  stand_ins = hide(numbers, Listing {}, reopened(batch)).documents
  expect batch.documents[..1_000] == stand_ins.map(number => "**{number.last_bytes(4)}")
  expect Set.of(batch.documents[..1_000]).size == 1_000
}

// These numbers have just ten endings between them.
const few_endings = Listing { shapes: [Shape { pattern: "####000#" }] }

test "new stand-ins leave room for the ending of one that was given earlier" {
  first = hide(["12340009"], few_endings)
  later = hide(List.filled_by(10, at => "1234000{at} **000{at}"), Listing {}, first.mapping)
  others = later.documents[..8] + later.documents[9..]
  expect others.all(text => text[4..8] == text[11..])

  // The last number to draw gets the one ending that's left, unless that's its own.
  last = later.documents[8]
  is_own_left = not others.any(text => text.ends_with("0008"))
  expect last[11..] == if is_own_left { "[number]" } else { last[4..8] }
  expect later.masked.size == if is_own_left { 1 } else { 0 }
}

test "a number still gets a stand-in if its shape has no free ending" {
  listing = Listing { shapes: [Shape { pattern: "####9999" }] }
  batch = hide(
    ["12349999", "**9999, **1111"],
    listing,
    Mapping.from_json(alike.replace("########", "#000####")),
  )
  expect batch.documents[0] != "12349999" and batch.documents[0].ends_with("9999")
  expect batch.documents[1] == "**[number], **9999"
}

// With this, the first number that's drawn for a card ends in 1111.
const unlucky = Pool { random_numbers: [1145] }

test "a card's stand-in doesn't end as the card does" {
  is_together = each(false, true)
  first = standins.rewrite(
    [card_number, if is_together { "ending in 1111" } else { "" }],
    cards([]),
    unlucky,
    Mapping.new(),
  )
  stand_in = first.documents[0]
  expect not stand_in.ends_with("1111") and passes_luhn(stand_in.replace(" ", ""))
  batch = if is_together {
    first
  } else {
    hide(["", "ending in 1111"], Listing {}, reopened(first))
  }

  expect batch.documents[1] == "ending in {stand_in.last_bytes(4)}"
}

test "an old stand-in that ends as its card does is kept, and the ending is masked" {
  saved = `{"people":[],"shapes":[{"pattern":"4### #### #### ####","check":"luhn"}],"numbers":`
    + `[{"original":"4111111111111111","stand_in":"4660566096441111","ending":"1111"}]}`
  batch = standins.rewrite(
    ["{card_number}, ending in 1111"],
    Listing {},
    unlucky,
    Mapping.from_json(saved),
  )
  expect batch.documents == ["4660 5660 9644 1111, ending in [number]"]
  expect batch.masked.map(it => (it.text, it.reason)) == [("1111", :stand_in_is_listed)]
}

test "an ending that's masked as real is left free for another number" {
  saved = alike.replace("9999", "1111")
  batch = hide(["**1111, **2222"], Listing {}, Mapping.from_json(saved))
  expect batch.documents == ["**[number], **1111"]
}

test "a huge shape with just one ending isn't searched for another" {
  (shape, original) = each(
    (Shape { pattern: "################9999" }, "12345678901234569999"),
    (Shape { pattern: "@@@@@@@@@@@@000#", check: :luhn }, "ABCDEFGHIJKL0000"),
    (Shape { pattern: "#@@@@@@@@@@@@000000000#", check: :mod11 }, "5ABCDEFGHIJKL0000000000"),
  )

  batch = hide([original, "**{original.last_bytes(4)}"], Listing { shapes: [shape] })
  expect batch.documents[0] != original and batch.documents[1] == "**[number]"
  expect batch.masked.map(it => it.reason) == [:stand_in_is_listed]
}

// Returns every valid number of a shape that has two places to vary.
fn all_of(shape: Shape) -> List<Text> {
  [head, middle, tail] = shape.pattern.split('#').list() else panic("it has two")
  List
    .filled_by(100, at => "{head}{at / 10}{middle}{at % 10}{tail}")
    .filter(number => shape.check == :unchecked or passes_luhn(number))
}

test "a stand-in only ends as its number does if every free number would" (seed: u64) {
  shape = each(
    Shape { pattern: "700#000#" },
    Shape { pattern: "700##000" },
    Shape { pattern: "70##0000" },
    Shape { pattern: "700#000#", check: :luhn },
  )

  var rng = random.new(seed)
  original = filled(shape.pattern, seed)
  var others = all_of(shape).filter(number => number != original)
  rng.shuffle(edit others)

  // Those that end alike are all free, and so are up to two that don't.
  ending = original[4..]
  var numbers = others.filter(number => not number.ends_with(ending))
  choices = numbers.split_off(max(0, numbers.size - rng.below(3)))
  if numbers.size == others.size { return }
  documents: List<Text> = [original, if rng.below(2) == 0 { "**{ending}" } else { "" }]
  listing = Listing { shapes: [shape], numbers }
  batch = standins.rewrite(documents, listing, Pool { random_numbers: [seed] }, Mapping.new())
  stand_in = batch.documents[0]
  expect if choices.is_empty() { stand_in.ends_with(ending) } else { choices.has(stand_in) }
  expect hide(["**{ending}"], Listing {}, reopened(batch)).documents[0]
    == if choices.is_empty() { "**[number]" } else { "**{stand_in[4..]}" }
}
