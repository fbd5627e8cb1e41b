// A listed handle whose digits would fit a shape together with the text beside it.

import standins { Listing, Masked, Person, Place, Shape }
import ./helpers { ann, as_mira, filled, hide }

const sort_code = Shape { pattern: "##-##-##" }
const any_card_shape = Shape { pattern: "#### #### #### ####", check: :luhn }

fn handle_and_shape(handle: Str, shape: Shape, numbers: [Text] = []) -> Listing {
  Listing { people: [Person { ..ann, handles: [handle] }], shapes: [shape], numbers }
}

test "a handle and the whole number beside it each get their stand-in" {
  (handle, stand_in, shape, number) = each(
    ("sunny_girl88", "mira_varga", sort_code, "20-45-67"),
    ("dragon1988", "miravarga", any_card_shape, "4111 1111 1111 1111"),
  )

  batch = hide(["{handle} {number}", number], handle_and_shape(handle, shape))
  expect batch.documents[0] == "{stand_in} {batch.documents[1]}"
  expect batch.documents[1] != number and batch.masked.is_empty()
}

test "what only fits a shape together with a handle is masked" {
  batch = hide(["sunny_girl88 20-45"], handle_and_shape("sunny_girl88", sort_code))
  expect batch.documents == ["mira_varga [number]"]
  places = [Place { document: 0, start: 13, end: 18 }]
  expect batch.masked == [Masked { text: "20-45", reason: :overlaps_number, places }]
}

test "so is what only fits together with a handle's letters" {
  batch = hide(["12 jo.sunny"], handle_and_shape("jo.sunny", Shape { pattern: "##-@@" }))
  expect batch.documents == ["[number] mira.varga"]
  expect batch.masked.map(it => (it.text, "{it.reason}"))
    == [("12", "may be part of the number beside it")]
}

test "a name in such a fit still gets its stand-in" {
  batch = hide(["jo88 to Ann Smith"], handle_and_shape("jo88", Shape { pattern: "## @@ @@@" }))
  expect batch.documents == ["miravarga [number] Mira Varga"]
}

test "not even a known number takes part of a handle" {
  listing = handle_and_shape("sunny_girl88", sort_code, ["88-20-45"])
  expect hide(["sunny_girl88-20-45"], listing).documents == ["mira_varga-[number]"]
}

test "a number that's known or passes its check keeps its stand-in if one group is a handle" {
  (handle, shape, number) =
    each(("1111", any_card_shape, "4111 1111 1111 1111"), ("45", sort_code, "20-45-67"))

  // The sort code only becomes known in the second document.
  documents: List<Text> = [number, if shape == any_card_shape { "" } else { "204567" }]
  expect hide(documents, handle_and_shape(handle, shape)).documents
    == hide(documents, handle_and_shape("sunny", shape)).documents
}

test "a pattern's own letters aren't a handle, and nor is a name that one is made from" {
  documents: List<Text> = ["SMITH-1234", "Ann Smith 2027"]
  shape = Shape { pattern: "SMITH-####" }
  expect hide(documents, handle_and_shape(each("smith", "ann.smith"), shape)).documents
    == hide(documents, handle_and_shape("sunny", shape)).documents
}

// Each is listed as the first of its pair, and written as the second.
const handles: List<(Text, Text)> = [
  ("sunny_girl88", "sunny_girl88"),
  ("sunny_girl88", "Sunny Girl 88"),
  ("sunny_girl88", "realsunny_girl88"),
  ("1988dragon1988", "1988dragon1988"),
  ("19-88.dragon@b.example", "19-88.dragon@b.example"),
  ("88@b.example", "88@b.example"),
  ("sunny.jo", "sunny.jo"),
  ("jo88", "jo88"),
  ("1988", "1988"),
]

const shapes: List<Shape> = [
  sort_code,
  any_card_shape,
  Shape { pattern: "## ### ###" },
  Shape { pattern: "### ### ##" },
  Shape { pattern: "** *** ###" },
  Shape { pattern: "**** ### ###" },
]

test "a shape never changes what a handle becomes, whatever number is beside it" (seed: u64) {
  (handle, written) = handles[seed % u64(handles.size)]
  alone = as_mira(written, Person { ..ann, handles: [handle] })
  for shape in shapes {
    // Without an 8, these digits can't be a handle themselves.
    number = filled(shape.pattern.replace("*", "#"), seed).replace("8", "3")
    for frame in ["H N", "N H", "H\nN", "N/H"] {
      batch = hide([framed(frame, written, number), number], handle_and_shape(handle, shape))
      expect batch.documents[0] == framed(frame, alone.documents[0], batch.documents[1])
      expect batch.masked.size == alone.masked.size

      // A right check digit would make a whole handle and the piece beside it a number.
      unchecked = Shape { pattern: shape.pattern }
      for size in 1..number.size {
        for piece in [
          number[..size].trim_chars(separators),
          number[size..].trim_chars(separators),
        ] {
          text =
            hide([framed(frame, written, piece)], handle_and_shape(handle, unchecked)).documents[0]
          rest = framed(frame, alone.documents[0], "")
          expect if frame[0] == 'H' { text.starts_with(rest) } else { text.ends_with(rest) }
        }
      }
    }
  }
}

const separators = ascii_set(" -")

fn framed(frame: Str, handle: Str, number: Str) -> Text {
  if frame[0] == 'H' { "{handle}{frame[1..2]}{number}" } else { "{number}{frame[1..2]}{handle}" }
}
