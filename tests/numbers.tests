import standins { Listing, Mapping, Masked, Place, Pool, Shape }
import unicode
import ./helpers { card_shape, filled, hide, passes_luhn, unspaced_card_shape, with_pattern }

const iban = Shape { pattern: "GB## @@@@ #### #### #### ##", check: :iban }
const pool = Pool { random_numbers: [7] }

// This check is written out again here, in the way that its standard describes it.
fn passes_iban(number: Str) -> Bool {
  var digits = "", remainder = 0
  for byte in (number[4..] + number[..4]).bytes {
    digits.add_int(if byte.is_digit() { byte - '0' } else { byte - 'A' + 10 })
  }

  for byte in digits.bytes { remainder = (remainder * 10 + byte - '0') % 97 }
  remainder == 1
}

fn outline(text: Str) -> List<u8> {
  text.bytes.map(b => match b {
    '0'..='9' => '9'
    'a'..='z' => 'a'
    'A'..='Z' => 'A'
    else => b
  })
}

test "a card keeps its layout and prefix, and gets a valid check digit" (seed: u64, body: u32) {
  original = "4000-11{Int(body).zero_pad(10)}"
  batch = standins.rewrite(
    [original],
    Listing { shapes: [card_shape] },
    Pool { random_numbers: [seed] },
    Mapping.new(),
  )

  stand_in = batch.documents[0]
  expect stand_in != original and stand_in.starts_with("4")
  expect outline(stand_in) == outline(original) and passes_luhn(stand_in.replace("-", ""))
}

test "an IBAN gets valid check digits" (seed: u64) {
  original = "GB82 WEST 1234 5698 7654 32"
  batch = standins.rewrite(
    [original],
    Listing { shapes: [iban] },
    Pool { random_numbers: [seed] },
    Mapping.new(),
  )

  stand_in = batch.documents[0]
  expect stand_in != original and stand_in.starts_with("GB")
  expect outline(stand_in) == outline(original) and passes_iban(stand_in.replace(" ", ""))
}

test "a number has one stand-in however it's written, in this batch and the next" {
  first =
    hide(["GB82 WEST 1234 5698 7654 32", "gb82west12345698765432"], Listing { shapes: [iban] })
  expect first.documents[0].replace(" ", "").lower_ascii() == first.documents[1]
  later = hide(["To GB82 WEST 1234 5698 7654 32."], Listing {}, first.mapping)
  expect later.documents == ["To {first.documents[0]}."] and later.masked.is_empty()
}

test "a pattern's break may be a dash, a slash or an underscore, but not a comma" {
  batch = hide(["20-45-67", "20/45/67", "20_45_67", "20,45,67"], with_pattern("##-##-##"))
  dashed = batch.documents[0]
  expect dashed != "20-45-67" and outline(dashed) == outline("20-45-67")
  expect batch.documents[1..] == [dashed.replace("-", "/"), dashed.replace("-", "_"), "20,45,67"]
  expect batch.masked.is_empty() and batch.left_alone.is_empty()
}

test "digits of another script stay in that script" {
  batch = hide(["123456", "１２３４５６"], with_pattern("######"))
  expect batch.documents[1].char_list().map(c => Int(c) - Int('０'))
    == batch.documents[0].bytes.map(b => Int(b - '0'))
}

test "where a shape allows a letter or a digit, the original decides" {
  expect outline(hide(["a1B2"], with_pattern("****")).documents[0]) == outline("a1B2")
}

test "the last free numbers are found, and then the batch fails" {
  shapes = [Shape { pattern: "##" }]
  originals = List.filled_by(50, n => (n * 2).zero_pad(2))
  batch = hide(originals, Listing { shapes })
  expect batch.documents.sorted() == List.filled_by(50, n => (n * 2 + 1).zero_pad(2))
  expect hide(originals + ["01"], Listing { shapes }) fails :numbers_used_up("##")
}

test "a listed number is never invented, though no document has it" {
  numbers: List<Text> = ["0", "1", "2", "3", "4", "5", "6", "8"]
  listing = Listing { shapes: [Shape { pattern: "#" }], numbers }
  expect standins.rewrite(["9"], listing, pool, Mapping.new()).documents == ["7"]
}

test "a stand-in that turns out to be real is masked from then on" {
  first = hide(["123456"], with_pattern("######"))
  real = first.documents[0]
  later = hide(["No. 123456", real], Listing {}, first.mapping)
  expect later.documents[0] == "No. [number]"
  expect later.documents[1] != real and later.documents[1] != "123456"
  places = [Place { document: 0, start: 4, end: 10 }]
  expect later.masked == [Masked { text: "123456", reason: :stand_in_is_listed, places }]
}

test "what's left of an overlapping number is masked" {
  batch =
    hide(["4000 4111 1111 1111 1111", "4111 1111 1111 1111"], Listing { shapes: [card_shape] })
  expect batch.documents[0] == "[number] {batch.documents[1]}"
  expect batch.masked.map(masked => masked.reason) == [:overlaps_number]
}

test "a bad listing or pool is refused" {
  expect hide([], Listing { shapes: [card_shape, Shape { pattern: "ACC" }] }) fails :bad_shape(1)
  listing = Listing { shapes: [card_shape], numbers: ["4111 1111"] }
  expect standins.rewrite([], listing, pool, Mapping.new()) fails :number_fits_no_shape(0)
  expect standins.rewrite(
    [],
    Listing {},
    Pool { random_numbers: [] },
    Mapping.new(),
  ) fails :no_random_numbers
}

test "a listed number that fits no shape is only named by its position" {
  listing = Listing { shapes: [card_shape], numbers: ["4111 1111"] }
  message = standins.rewrite([], listing, pool, Mapping.new()).mapping.to_json() catch e { "{e}" }
  expect message == "numbers[0] doesn't fit any shape, as it's written"
}

test "a listed number has to be written in a way that its shape would find" {
  listing = Listing { shapes: [Shape { pattern: "########" }], numbers: ["1234-5678"] }
  expect standins.rewrite([], listing, pool, Mapping.new()) fails :number_fits_no_shape(0)
}

const long_shapes: List<Shape> = [
  card_shape,
  iban,
  Shape { pattern: "#############", check: :ean },
  Shape { pattern: "#########", check: :aba },
  Shape { pattern: "### ### ####", check: :mod11 },
  Shape { pattern: "ID-********-@@@@-########-********-########" },
]

fn stand_in_for(original: Str, shape: Shape, random_numbers: [u64]) -> Text {
  listing = Listing { shapes: [shape] }
  standins.rewrite([original], listing, Pool { random_numbers }, Mapping.new()).documents[0]
}

fn end_alike(a: Str, b: Str) -> Bool {
  a.replace(" ", "").last_bytes(4) == b.replace(" ", "").last_bytes(4)
}

test "a stand-in is the same whichever number it hides, unless it would end as that does" (
  a: u64,
  b: u64,
  seed: u64,
) {
  for shape in long_shapes {
    (one, other) = (filled(shape.pattern, a), filled(shape.pattern, b))
    (for_one, for_other) = (stand_in_for(one, shape, [seed]), stand_in_for(other, shape, [seed]))
    expect (for_one != for_other) == (end_alike(for_one, other) or end_alike(for_other, one))
  }
}

test "every place that can vary takes every digit or letter" {
  shape = long_shapes[each(0..long_shapes.size)]
  originals = List.filled_by(400, seed => filled(shape.pattern, u64(seed)))
  stand_ins = hide(originals, Listing { shapes: [shape] }).documents
  for at, byte in shape.pattern.bytes {
    choices = if byte is not '#' | '@' | '*' {
      1
    } else if originals[0][at].is_digit() {
      10
    } else {
      26
    }

    expect Set.of(stand_ins.map(stand_in => stand_in[at])).size == choices
  }
}

test "digits that have no check digit are passed over, however many letters follow" (seed: u64) {
  shape = Shape { pattern: "#-@@@@@@@@@@-#", check: :mod11 }
  originals = List.filled_by(30, n => filled(shape.pattern, seed ^ u64(n)))
  for stand_in in hide(originals, Listing { shapes: [shape] }).documents {
    expect (2 * Int(stand_in[0] - '0') + Int(stand_in[13] - '0')) % 11 == 0
  }
}

test "a shape whose fixed digits have no check digit is used up at once" {
  shape = Shape { pattern: "6-@@@@@@@@@@-#", check: :mod11 }
  expect hide(["6-ABCDEFGHIJ-0"], Listing { shapes: [shape] }) fails :numbers_used_up(shape.pattern)
}

test "the last free number is found among letters and digits" {
  var all = List<Text>()
  for letter in 'A'..='Z' {
    for digit in 0..10 { all.push("{Char(letter)}{digit}") }
  }

  free = all.remove(each(0, 9, 137, 259))
  listing = Listing { shapes: [Shape { pattern: "@#" }], numbers: all }
  expect standins.rewrite(["M5"], listing, pool, Mapping.new()).documents == [free]
}

test "a card is found with non-breaking spaces, where its pattern has no spaces" {
  batch = hide(["4111\u{a0}1111\u{a0}1111\u{a0}1111", "4111111111111111"], Listing {
    shapes: [unspaced_card_shape],
  })

  expect batch.documents[0].replace("\u{a0}", "") == batch.documents[1]
}

test "every kind of space in a number is treated as a plain one is" {
  shape = each(card_shape, unspaced_card_shape, Shape { pattern: "################" })
  number = each("4111 1111 1111 1111", "41 11 11 11 11 11 11 11", "4111 1111 1111 1112")
  plain = hide([number], Listing { shapes: [shape] }).documents[0]
  for code in 0..0x1_0000 {
    c = Char.of(u32(code)) else continue
    if unicode.category(c) != :space_separator { continue }
    expect hide([number.replace(" ", "{c}")], Listing { shapes: [shape] }).documents
      == [plain.replace(" ", "{c}")]
  }
}

test "a long run of consecutive numbers doesn't hold up a batch" {
  originals = List.filled_by(40_000, n => "{10_000 + n}")
  expect Set.of(hide(originals, with_pattern("#####")).documents).size == originals.size
}

// Counting on from a real number to the next free one is slow, and it shows as a pile of stand-ins.
test "stand-ins are spread over the free numbers, wherever the real ones lie" (seed: u64) {
  (pattern, first) = each(("####", 0), ("####", 3_000), ("####", 7_000), ("A-####", 5_000))
  numbers = List.filled_by(3_000, n => pattern.replace("####", (first + n).zero_pad(4)))
  listing = Listing { shapes: [Shape { pattern }], numbers }
  batch = standins.rewrite(numbers[..350], listing, Pool { random_numbers: [seed] }, Mapping.new())

  // Each free hundred gets five on average, and forty is far beyond chance.
  by_hundred = batch.documents.group_by(number => "{number[..number.size - 2]}")
  expect by_hundred.all((_, stand_ins) => stand_ins.size < 40)
}
