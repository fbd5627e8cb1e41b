// The sample numbers that card networks, banks, GS1 and the NHS publish.
const samples: List<(Check, Text)> = [
  (:luhn, "4111111111111111"),
  (:luhn, "378282246310005"),
  (:luhn, "79927398713"),
  (:iban, "gb82west12345698765432"),
  (:iban, "de89370400440532013000"),
  (:iban, "fr1420041010050500013m02606"),
  (:ean, "4006381333931"),
  (:ean, "036000291452"),
  (:aba, "021000021"),
  (:aba, "111000025"),
  (:mod11, "9434765919"),
  (:mod11, "0306406152"),
]

test "a published number is accepted, and its check digits can be worked out again" {
  (check, number) = samples[each(0..samples.size)]
  expect check.accepts(number)
  var blanked = copy number.bytes
  for at in check.positions(number.size) { blanked[at] = '0' }
  expect check.complete(blanked) == copy number.bytes
}

test "any one wrong digit is noticed" {
  (check, number) = samples[each(0..samples.size)]
  for at, byte in number.bytes {
    for digit in "0123456789".bytes {
      var typo = copy number.bytes
      typo[at] = digit
      if byte.is_digit() { expect check.accepts(typo) == (digit == byte) }
    }
  }
}

test "mod 11 has no digit for a remainder of ten" {
  expect Check.mod11.complete("1234567890") is none
}

test "an IBAN's check digits run from 02 to 98" {
  for account in 0..200 {
    number = Check.iban.complete("de00{account.zero_pad(18)}") else panic("always has digits")
    expect number[2..4].parse_digits(10) is some(2..=98)
  }
}

test "a number with no room for its check digits can't be completed" {
  expect Check.luhn.complete("") is none and Check.iban.complete("gb0") is none
}
