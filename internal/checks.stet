// Check digits. A number comes here as a key: digits and small ASCII letters, with no separators.

// - luhn: payment cards, IMEIs and Canadian SINs.
// - iban: the two digits after the country code.
// - ean: EAN, UPC and other GS1 numbers.
// - aba: US bank routing numbers.
// - mod11: NHS numbers, and others whose weights count down to 1.
//
// All but `iban` end in their check digit, and pass over letters.
pub type Check = unchecked | luhn | iban | ean | aba | mod11

pub fn Check.accepts(self, key: [u8]) -> Bool {
  match self {
    :unchecked => true
    :luhn => total(key, (place, d) => if place % 2 == 0 { d } else { d * 2 % 10 + d / 5 }) % 10 == 0
    :ean => total(key, (place, d) => d * [1, 3][place % 2]) % 10 == 0
    :aba => total(key, (place, d) => d * [1, 7, 3][place % 3]) % 10 == 0
    :mod11 => total(key, (place, d) => d * (place % 11 + 1)) % 11 == 0
    :iban => is_iban(key)
  }
}

// Returns the positions of the check digits in a number of this size.
internal fn Check.positions(self, size: Size) -> List<Int> {
  match self {
    :unchecked => []
    :iban => [2, 3]
    :luhn | :ean | :aba | :mod11 => [size - 1]
  }
}

// Returns the number with its check digits put right, or none if no digits would do.
internal fn Check.complete(self, key: [u8]) -> List<u8>? {
  claim if result is some(number) { @accepts(number) and number.size == key.size }
  claim if result is some(number) {
    every at in 0..key.size {
      if @positions(key.size).has(at) { number[at].is_digit() } else { number[at] == key[at] }
    }
  }

  positions = @positions(key.size)
  if positions.any(at => key.get(at) is none) { return none }
  var number = copy key
  for value in 0..10.pow(positions.size) {
    digits = value.zero_pad(positions.size)
    for i, at in positions { number[at] = digits[i] }
    if @accepts(number) { return number }
  }

  none
}

// Adds up `weigh(place, digit)`, where the last digit is in place 0.
fn total(key: [u8], weigh: fn(Int, Int) -> Int) -> Int {
  var sum = 0, place = 0
  for byte in reverse key {
    if byte.is_digit() {
      sum += weigh(place, Int(byte) - '0')
      place += 1
    }
  }

  sum
}

fn is_iban(key: [u8]) -> Bool {
  // 00, 01 and 99 can satisfy the sum, but banks refuse them.
  if key.size < 4 or key[2..4].parse_digits(10) is not some(2..=98) { return false }
  var remainder = 0
  for at in 0..key.size {
    value = Int(key[(at + 4) % key.size].to_digit(36) else return false)
    shift = if value < 10 { 10 } else { 100 }
    remainder = (remainder * shift + value) % 97
  }

  remainder == 1
}
