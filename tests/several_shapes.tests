// Numbers that fit more than one of the listed shapes.

import random
import standins { Listing, Mapping, Pool, Shape }
import ./helpers { hide, no_names, passes_luhn, unspaced_card_shape }

const any_sixteen = Shape { pattern: "#### #### #### ####" }

test "a valid card gets a valid stand-in, though an unchecked shape found it first" {
  text = "4111 1111 1111 1111 and 4111111111111111"
  listing = Listing { shapes: [any_sixteen, unspaced_card_shape] }
  for seed in 1..=200 {
    written = hide([text], listing, pool: no_names(u64(seed))).documents[0]
    digits = written.last_bytes(16)
    expect written == "{digits[..4]} {digits[4..8]} {digits[8..12]} {digits[12..]} and {digits}"
    expect digits != "4111111111111111" and digits.starts_with("4") and passes_luhn(digits)
  }
}

// Each has its own start and its own breaks. 4111111111111111 passes Luhn, and fails the EAN check.
const candidates: List<Shape> = [
  any_sixteen,
  Shape { pattern: "41##.####.####.####", check: :ean },
  Shape { pattern: "411#####.########", check: :luhn },
  Shape { pattern: "4111.############", check: :luhn },
  Shape { pattern: "5###############", check: :luhn },
]

// The stand-in that this shape gives when it's the only one.
fn alone(shape: Shape, number: Str, seed: u64) -> Text {
  hide([number], Listing { shapes: [shape] }, pool: no_names(seed)).documents[0]
}

test "the shape that found a number is used if its check passes, and else the first whose does" (
  seed: u64,
) {
  var shapes = copy candidates, rng = random.new(seed)
  rng.shuffle(edit shapes)
  first_valid = shapes.first_where(shape => candidates[2..4].has(shape)) else panic("there are two")
  for (text, shape) in [
    ("41111111.11111111", candidates[2]),
    ("4111.111111111111", candidates[3]),
    ("4111.1111.1111.1111", first_valid),
    ("4111 1111 1111 1111", first_valid),
    ("41-11111111111111", first_valid),
    ("4111111111111111", first_valid),
  ] {
    written = hide([text], Listing { shapes }, pool: no_names(seed)).documents[0]
    expect written.replace(".", "").replace(" ", "").replace("-", "")
      == alone(shape, "4111111111111111", seed)
  }
}

test "a number that passes no check keeps to the shape that found it" (seed: u64) {
  listing = Listing { shapes: [unspaced_card_shape, any_sixteen] }
  written = hide(["4111 1111 1111 1112"], listing, pool: no_names(seed)).documents[0]
  expect written.replace(" ", "") == alone(any_sixteen, "4111111111111112", seed)
}

test "a stand-in that was given before the checked shape was listed stays, and can be saved" {
  pool = Pool { random_numbers: [7] }
  first =
    standins.rewrite(["4111111111111111"], Listing { shapes: [any_sixteen] }, pool, Mapping.new())
  expect not first.documents[0].starts_with("4")
  saved = standins.rewrite(
    [],
    Listing { shapes: [unspaced_card_shape] },
    pool,
    first.mapping,
  ).mapping.to_json()
  expect hide(["4111111111111111"], Listing {}, Mapping.from_json(saved), no_names(8)).documents
    == first.documents
}
