// A listed handle whose digits would fit a shape together with the text beside it.

import standins { Batch, Listing, Mapping, Masked, Person, Place, Shape }
import ./helpers { ann, only }

const sort_code = Shape { pattern: "##-##-##" }
const card = Shape { pattern: "#### #### #### ####", check: :luhn }

fn hide(documents: [Text], handle: Str, shape: Shape, numbers: [Text] = []) -> Batch {
  listing = Listing { people: [Person { ..ann, handles: [handle] }], shapes: [shape], numbers }
  standins.rewrite(documents, listing, only("Mira", "Varga"), Mapping.new())
}

test "a handle and the whole number beside it each get their stand-in" {
  (handle, stand_in, shape, number) = each(
    ("sunny_girl88", "mira_varga", sort_code, "20-45-67"),
    ("dragon1988", "miravarga", card, "4111 1111 1111 1111"),
  )

  batch = hide(["{handle} {number}", number], handle, shape)
  expect batch.documents[0] == "{stand_in} {batch.documents[1]}"
  expect batch.documents[1] != number and batch.masked.is_empty()
}

test "what only fits a shape together with a handle is masked" {
  batch = hide(["sunny_girl88 20-45"], "sunny_girl88", sort_code)
  expect batch.documents == ["mira_varga [number]"]
  places = [Place { document: 0, start: 13, end: 18 }]
  expect batch.masked == [Masked { text: "20-45", reason: :overlaps_number, places }]
}
