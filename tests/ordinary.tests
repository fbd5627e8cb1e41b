import standins { LeftAlone, Listing, Mapping, Person, Place }
import ./helpers { only, with_ann }

const will = Person { given: "Will", family: "Price" }

test "an ordinary word is left alone, and reported" {
  batch = with_ann("Will will call", will)
  expect batch.documents == ["Mira will call"]
  places = [Place { document: 0, start: 5, end: 9 }]
  expect batch.left_alone == [LeftAlone { text: "will", places }] and batch.masked.is_empty()
}

test "it's a name in a full name, in a handle or after a title" {
  expect with_ann("will price, will@b.example, mr. price, the price", will).documents
    == ["mira varga, mira@b.example, mr. varga, the price"]
}

test "common abbreviations aren't initials" {
  paul = Person { given: "Paul", family: "Moss" }
  expect with_ann("5 PM or 6 P.M.", paul).documents == ["5 PM or 6 P.M."]
}

test "the caller's words replace the usual ones" {
  listing = Listing { people: [will], ordinary_words: ["W.P."] }
  batch = standins.rewrite(["will, W.P."], listing, only("Mira", "Varga"), Mapping.new())
  expect batch.documents == ["mira, W.P."]
}

test "Don isn't mentioned in don't, or Mr Ye in Yes" {
  don = Person { given: "Don", family: "Ye" }
  expect with_ann("Don Ye: Yes, I don't know", don).documents == ["Mira Varga: Yes, I don't know"]
}
