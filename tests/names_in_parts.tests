// Names and handles of several parts, such as McDonald, that are run into other letters.

import random { Rng }
import standins { Listing, Person }
import ./helpers { ann, as_mira, hide, pick }

const joe = Person { given: "Joe", family: "McDonald" }
const pat = Person { given: "Pat", family: "O'Brien" }

test "a surname in parts gets the stand-in with its owner's initial run into it" {
  (person, document, rewritten) = each(
    (joe, "user JMcDonald", "user MVarga"),
    (joe, `C:\Users\JMcDonald\`, `C:\Users\MVarga\`),
    (Person { given: "Ann", family: "DeLuca" }, "user ADeLuca", "user MVarga"),
    (pat, "user PO'Brien", "user MVarga"),
  )

  expect as_mira(document, person).documents == [rewritten]
}

test "a name or a handle in parts is masked inside a longer handle" {
  (document, masked) = each(
    ("TheMcDonalds@x.example", "The[name]@x.example"),
    ("McDonaldfamily@x.example", "[name]@x.example"),
    ("the.o'briens@x.example", "the.[name]@x.example"),
    ("realsunnygirl88@x.example", "[name]@x.example"),
  )

  listing = Listing { people: [joe, pat, Person { ..ann, handles: ["sunnygirl88"] }] }
  batch = hide([document], listing)
  expect batch.documents == [masked] and batch.masked.map(it => it.reason) == [:contains_name]
}

test "so does one with a space in it, but ordinary words aren't taken for an initial and a part" {
  expect as_mira("ADe Luca", Person { given: "Ann", family: "De Luca" }).documents == ["MVarga"]
  prose = "talk to Neil, sent-to-Neil"
  expect as_mira(prose, Person { given: "Tom", family: "O'Neil" }).documents == [prose]
}

test "a name stays if it's too short, in prose, or spelled across punctuation that isn't its own" {
  (family, document) = each(
    ("O'Day", "the.o'days@x.example"),
    ("McDonald", "McDonaldization, x@b.example"),
    ("Smith", "james.mith@x.example"),
    ("O'Brien", "to briens@x.example, jo@briens.example"),
  )

  expect as_mira(document, Person { family }).documents == [document]
}

test "part of a buried name isn't taken for someone else" {
  (other, document) = each(
    (Person { given: "Donald" }, "oldmcDonald@x.example"),
    (Person { given: "Ann", family: "Oakes" }, "ann.o'briens@x.example"),
  )

  listing = Listing { people: [joe, pat, other] }
  batch = hide([document], listing)
  expect batch.documents == ["[name]@x.example"]
}

test "a handle of digits is masked inside a longer handle, but not inside a longer number" {
  batch = as_mira("qq91234567, 91234567@x.example, 91234567", Person { handles: ["123456"] })
  expect batch.documents == ["qq[name], [name]@x.example, 91234567"]
}

// These have no letter that's in Mira Varga, a mask or the text around them.
const starts: List<Text> = ["O", "Du", "St", "Bou", "Quck"]
const ends: List<Text> = ["Cook", "Dubuq", "Busch"]
const punctuation: List<Text> = ["", "'", "’", "‘", "-", ".", "·", "$"]

fn has_real_letter(text: Str) -> Bool { text.lower_ascii().bytes.any(b => "odustbqckh".has(b)) }

// Returns a name as it's listed, and as it's written, which may be without its punctuation.
fn draw_name(edit rng: Rng) -> (Text, Text) {
  (start, mark, end) = (pick(starts, edit rng), pick(punctuation, edit rng), pick(ends, edit rng))
  (start + mark + end, start + pick([mark, ""], edit rng) + end)
}

test "with an initial run into it, any surname is treated as Smith is" (seed: u64) {
  var rng = random.new(seed)
  (family, written) = draw_name(edit rng)
  for frame in ["user J%", "/home/J%/x", "J%'s", "J%@x.example", "DearJ%", "J%88"] {
    (document, plain) = (frame.replace("%", written), frame.replace("%", "Smith"))
    expect as_mira(in_each_case(document), Person { ..joe, family }).documents
      == as_mira(in_each_case(plain), Person { ..joe, family: "Smith" }).documents
  }
}

// "Dear" has to keep its small letters, or it would be part of the name's first word.
fn in_each_case(text: Str) -> Text {
  if text.starts_with("Dear") { text } else { "{text}; {text.lower_ascii()}; {text.upper_ascii()}" }
}

test "no letter of a name or a handle is left inside a longer handle" (seed: u64) {
  var rng = random.new(seed)
  (name, written) = draw_name(edit rng)
  digits = pick(["", "", "88", "_88"], edit rng)
  person = if digits.is_empty() {
    Person { family: name }
  } else {
    Person { handles: [name + digits] }
  }

  for frame in ["%@x.example", "@%", "x@%.example", "z_%", "7%"] {
    for around in ["zz%", "%zz", "z%z", "z.%z"] {
      lower = around.replace("%", written + digits).lower_ascii()
      mixed = Text.from_chars(lower.char_list()
        .map(c => if rng.below(3) == 0 { c.upper_ascii() } else { c }))
      batch = as_mira(frame.replace("%", mixed), person)
      expect not has_real_letter(batch.documents[0]) and not batch.documents[0].contains("88")

      // Where capitals set the name apart, it's a mention, as Smith is in TheSmithFamily@.
      has_stand_in = batch.documents[0].lower_ascii().contains("varga")
      expect batch.masked.map(it => it.reason) == if has_stand_in { [] } else { [:contains_name] }
    }
  }
}
