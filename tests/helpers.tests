import random { Rng }
import standins { Batch, Listing, Mapping, Person, Pool, Shape }

pub const ann = Person { given: "Ann", family: "Smith" }
pub const bob = Person { given: "Bob", family: "Smith" }

pub const card_shape = Shape { pattern: "4### #### #### ####", check: :luhn }
pub const unspaced_card_shape = Shape { pattern: "4###############", check: :luhn }

// With one name of each kind, a test knows which stand-in it will get.
pub fn only(given: Str, family: Str) -> Pool {
  Pool { given_names: [given], family_names: [family], random_numbers: [1] }
}

// A batch that gives anyone a stand-in fails with this pool.
pub fn no_names(seed: u64) -> Pool { Pool { random_numbers: [seed] } }

pub fn with_pattern(pattern: Str) -> Listing { Listing { shapes: [Shape { pattern }] } }

// Unless it's told otherwise, this is a first batch, in which one person can become Mira Varga.
pub fn hide(
  documents: [Text],
  listing: Listing,
  take earlier: Mapping = Mapping.new(),
  pool: Pool = only("Mira", "Varga"),
) -> Batch {
  standins.rewrite(documents, listing, pool, earlier)
}

// A first batch that lists just `person`, who becomes Mira Varga.
pub fn as_mira(document: Str, person: Person = ann) -> Batch {
  hide([document], Listing { people: [person] })
}

// The batch after `earlier`, in which a newcomer becomes Tom Holt.
pub fn next(earlier: Batch, document: Str, people: [Person]) -> Batch {
  hide([document], Listing { people }, earlier.mapping, only("Tom", "Holt"))
}

// The mapping of a batch, saved and read back.
pub fn reopened(batch: Batch) -> Mapping { Mapping.from_json(batch.mapping.to_json()) }

pub fn capitalized(word: Str) -> Text { word[..1].upper_ascii() + word[1..] }

pub fn pick(texts: [Text], edit rng: Rng) -> Text { texts[rng.below(texts.size)] }

// Fills a pattern's places from a seed. A * is a digit at an even position, and else a letter.
pub fn filled(pattern: Str, seed: u64) -> Text {
  var rng = random.new(seed), number = ""
  for at, byte in pattern.bytes {
    is_digit = byte == '#' or (byte == '*' and at % 2 == 0)
    if is_digit {
      number.add_int(rng.below(10))
    } else {
      number.push_char(Char(if byte is '@' | '*' { u8('A' + rng.below(26)) } else { byte }))
    }
  }

  number
}

// The check is written out again here, in the way that its standard describes it.
pub fn passes_luhn(number: Str) -> Bool {
  var digits = ""
  for place, byte in number.bytes.reversed() { digits.add_int((byte - '0') * (1 + place % 2)) }
  digits.bytes.sum(byte => Int(byte - '0')) % 10 == 0
}
