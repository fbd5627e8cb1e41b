// Numbers that fit more than one of the listed shapes.

import standins { Listing, Mapping, Pool, Shape }
import ./helpers { passes_luhn }

const any_sixteen = Shape { pattern: "#### #### #### ####" }
const card = Shape { pattern: "4###############", check: :luhn }

fn hide(
  documents: [Text],
  shapes: [Shape],
  seed: u64,
  take earlier: Mapping = Mapping.new(),
) -> List<Text> {
  standins.rewrite(
    documents,
    Listing { shapes },
    Pool { random_numbers: [seed] },
    earlier,
  ).documents
}

test "a valid card gets a valid stand-in, though an unchecked shape found it first" {
  for seed in 1..=200 {
    written = hide(["4111 1111 1111 1111 and 4111111111111111"], [any_sixteen, card], u64(seed))[0]
    digits = written.last_bytes(16)
    expect written == "{digits[..4]} {digits[4..8]} {digits[8..12]} {digits[12..]} and {digits}"
    expect digits != "4111111111111111" and digits.starts_with("4") and passes_luhn(digits)
  }
}
