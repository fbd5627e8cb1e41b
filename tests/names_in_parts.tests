// Names and handles of several parts, such as McDonald, that are run into other letters.

import standins { Listing, Mapping, Person }
import ./helpers { ann, only, with_ann }

const joe = Person { given: "Joe", family: "McDonald" }
const pat = Person { given: "Pat", family: "O'Brien" }

test "a surname in parts gets the stand-in with its owner's initial run into it" {
  (person, document, rewritten) = each(
    (joe, "user JMcDonald", "user MVarga"),
    (joe, `C:\Users\JMcDonald\`, `C:\Users\MVarga\`),
    (Person { given: "Ann", family: "DeLuca" }, "user ADeLuca", "user MVarga"),
    (pat, "user PO'Brien", "user MVarga"),
  )

  expect with_ann(document, person).documents == [rewritten]
}

test "a name or a handle in parts is masked inside a longer handle" {
  (document, masked) = each(
    ("TheMcDonalds@x.example", "The[name]@x.example"),
    ("McDonaldfamily@x.example", "[name]@x.example"),
    ("the.o'briens@x.example", "the.[name]@x.example"),
    ("realsunnygirl88@x.example", "[name]@x.example"),
  )

  listing = Listing { people: [joe, pat, Person { ..ann, handles: ["sunnygirl88"] }] }
  batch = standins.rewrite([document], listing, only("Mira", "Varga"), Mapping.new())
  expect batch.documents == [masked] and batch.masked.map(it => it.reason) == [:contains_name]
}
