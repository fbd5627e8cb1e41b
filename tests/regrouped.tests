// Numbers that aren't grouped as their patterns are.

import standins { Listing, Mapping, Shape }
import unicode
import ./helpers { filled, hide, passes_luhn, reopened, unspaced_card_shape }

const account = Shape { pattern: "########" }

test "a number is found with a dash in it, though it's only known from a later document" {
  batch = hide(["It's 1234-5678.", "Account 12345678"], Listing { shapes: [account] })
  digits = batch.documents[1].trim_prefix("Account ")
  expect digits.size == 8 and digits != "12345678"
  expect batch.documents[0] == "It's {digits[..4]}-{digits[4..]}."
  expect batch.masked.is_empty() and batch.left_alone.is_empty()
}

test "a saved number is found digit by digit, and text that's only like it stays" {
  first = hide(["It's 1234-5678.", "Account 12345678"], Listing { shapes: [account] })
  spaced = first.documents[1].trim_prefix("Account ").char_list().map(c => "{c}").join(" ")
  others: List<Text> = ["8765-4321", "1234.5678", "1234/5678", "91234-5678"]
  later = hide(others + ["1 2 3 4 5 6 7 8"], Listing {}, reopened(first))
  expect later.documents == others + [spaced]
}

test "a listed number needs six digits to be found in other groups" {
  shapes = [Shape { pattern: "######" }, Shape { pattern: "#####" }]
  batch = hide(["123 456", "54 321", "123456"], Listing { shapes, numbers: ["123456", "54321"] })
  digits = batch.documents[2]
  expect digits != "123456" and batch.documents[..2] == ["{digits[..3]} {digits[3..]}", "54 321"]
}

test "a valid card is found with dashes, though it isn't known" {
  batch =
    hide(["4111-1111-1111-1111", "4111-1111-1111-1112"], Listing { shapes: [unspaced_card_shape] })
  stand_in = batch.documents[0]
  expect stand_in != "4111-1111-1111-1111" and stand_in.starts_with("4")
  expect stand_in.split('-').map(group => group.size) == [4, 4, 4, 4]
  expect passes_luhn(stand_in.replace("-", ""))
  expect batch.documents[1] == "4111-1111-1111-1112"
}

test "a date stays, though its digits pass a short shape's check" {
  expect passes_luhn("20270104")
  listing = Listing { shapes: [Shape { ..account, check: :luhn }] }
  expect hide(["2027-01-04"], listing).documents == ["2027-01-04"]
}

// Puts `gaps[at]` before each character of a number but the first.
fn grouped(number: Str, gaps: [Text]) -> Text {
  var text: Text = number[..1]
  for at in 1..number.size { text.add(gaps[at] + number[at..=at]) }
  text
}

table Gap      | text: Str {
  nothing      | ""
  space        | " "
  dash         | "-"
  narrow_space | "\u{202f}"
  en_dash      | "–"
}

type Source = listed | earlier_batch | saved_batch | document_before | document_after | further_on

const varied_shapes: List<Shape> = [
  account,
  unspaced_card_shape,
  Shape { pattern: "###.###" },
  Shape { pattern: "### ### ####", check: :mod11 },
  Shape { pattern: "ORD/****-@@#" },
  Shape { pattern: "GB## @@@@ #### #### #### ##", check: :iban },
]

fn run_together(number: Str) -> Text {
  Text.from_chars(number.char_list().filter(c => c is '0'..='9' | 'A'..='Z'))
}

test "a known number gets its one stand-in, wherever it's known from and however it's grouped" (
  pick: u8,
  seed: u64,
  drawn: [Gap; 22],
) {
  shape = varied_shapes[pick % varied_shapes.size]
  number = filled(shape.pattern, seed)
  gaps = drawn.map(gap => "{gap.text}")
  regrouped = "<{grouped(run_together(number), gaps)}>"
  listing = Listing { shapes: [shape] }
  for source in Source.all {
    earlier = hide([number], listing).mapping
    batch = match source {
      :listed => hide([regrouped], Listing { ..listing, numbers: [number] })
      :earlier_batch => hide([regrouped], Listing {}, earlier)
      :saved_batch => hide([regrouped], Listing {}, Mapping.from_json(earlier.to_json()))
      :document_before => hide([number, regrouped], listing)
      :document_after => hide([regrouped, number], listing)
      :further_on => hide(["{regrouped} {number}"], listing)
    }

    stand_in = hide([number], Listing {}, batch.mapping).documents[0]
    expect stand_in != number and batch.masked.is_empty()
    expect batch.documents.join("").contains("<{grouped(run_together(stand_in), gaps)}>")
  }
}

test "every kind of space or dash can split a known number or a valid card, and nothing else can" {
  marks = List
      .filled_by(0x3100, code => Char.of(u32(code)))
      .filter_map(c => c)
      .filter(c => c.is_space() or unicode.is_punctuation_or_symbol(c))
    + "ーｰ－﹣".char_list()

  for (listing, start, end) in [
    (Listing { shapes: [account], numbers: ["12345678"] }, "1234", "5678"),
    (Listing { shapes: [unspaced_card_shape] }, "41111111", "11111111"),
  ] {
    batch = hide(marks.map(c => "{start}{c}{end}"), listing)
    stand_in = hide([start + end], Listing {}, batch.mapping).documents[0]
    for at, c in marks {
      splits = unicode.category(c) is :space_separator | :dash_punctuation or c is '−' | 'ー' | 'ｰ'
      number = if splits { stand_in } else { start + end }
      expect batch.documents[at] == "{number[..start.size]}{c}{number[start.size..]}"
    }
  }
}

// A number is only found here once another has taken the digits that it overlapped.
test "a number that's found because another is known is then known too" {
  documents: List<Text> = ["782-904", "123-455 782 904", "123455"]
  batch = hide(documents, Listing { shapes: [Shape { pattern: "######", check: :luhn }] })
  (first, second) = (batch.documents[2], batch.documents[0].replace("-", ""))
  expect second != "782904" and batch.masked.is_empty()
  expect batch.documents[1] == "{first[..3]}-{first[3..]} {second[..3]} {second[3..]}"
}

// Each link is like the second document above, and only comes apart once the one before it has.
test "a long chain of such numbers doesn't hold up a batch" {
  var groups: List<Text> = ["12345"]
  for n in 0..8_001 {
    endings = List.filled_by(10, last => "{n.zero_pad(4)}{last}")
    groups.push(endings.first_where(it => passes_luhn(groups[n] + it)) else panic("one passes"))
  }

  links = List.filled_by(4_000, n => "{groups[2 * n]}-{groups[2 * n + 1..2 * n + 4].join(" ")}")
  documents = [groups[0] + groups[1]] + if each(true, false) { links } else { [links.join("; ")] }
  batch = hide(documents, Listing { shapes: [Shape { pattern: "##########", check: :luhn }] })
  written = batch.documents[1..].join("; ").split_text("; ").map(link => "{link}")
  for at, link in links {
    expect written[at][..11] != link[..11] and written[at][12..] != link[12..]
  }

  expect batch.masked.is_empty()
}
