// Numbers that aren't grouped as their patterns are.

import standins { Batch, Listing, Mapping, Pool, Shape }
import ./helpers { passes_luhn }

const account = Shape { pattern: "########" }
const card = Shape { pattern: "4###############", check: :luhn }

fn hide(documents: [Text], listing: Listing, take earlier: Mapping = Mapping.new()) -> Batch {
  standins.rewrite(documents, listing, Pool { random_numbers: [7] }, earlier)
}

test "a number is found with a dash in it, though it's only known from a later document" {
  batch = hide(["It's 1234-5678.", "Account 12345678"], Listing { shapes: [account] })
  digits = batch.documents[1].trim_prefix("Account ")
  expect digits.size == 8 and digits != "12345678"
  expect batch.documents[0] == "It's {digits[..4]}-{digits[4..]}."
  expect batch.masked.is_empty() and batch.left_alone.is_empty()
}

test "a saved number is found digit by digit, and text that's only like it stays" {
  first = hide(["It's 1234-5678.", "Account 12345678"], Listing { shapes: [account] })
  spaced = first.documents[1].trim_prefix("Account ").char_list().map(c => "{c}").join(" ")
  others: List<Text> = ["8765-4321", "1234.5678", "1234/5678", "91234-5678"]
  later = hide(others + ["1 2 3 4 5 6 7 8"], Listing {}, Mapping.from_json(first.mapping.to_json()))
  expect later.documents == others + [spaced]
}

test "a listed number needs six digits to be found in other groups" {
  shapes = [Shape { pattern: "######" }, Shape { pattern: "#####" }]
  batch = hide(["123 456", "54 321", "123456"], Listing { shapes, numbers: ["123456", "54321"] })
  digits = batch.documents[2]
  expect digits != "123456" and batch.documents[..2] == ["{digits[..3]} {digits[3..]}", "54 321"]
}

test "a valid card is found with dashes, though it isn't known" {
  batch = hide(["4111-1111-1111-1111", "4111-1111-1111-1112"], Listing { shapes: [card] })
  stand_in = batch.documents[0]
  expect stand_in != "4111-1111-1111-1111" and stand_in.starts_with("4")
  expect stand_in.split('-').map(group => group.size) == [4, 4, 4, 4]
  expect passes_luhn(stand_in.replace("-", ""))
  expect batch.documents[1] == "4111-1111-1111-1112"
}

test "a date stays, though its digits pass a short shape's check" {
  expect passes_luhn("20270104")
  listing = Listing { shapes: [Shape { ..account, check: :luhn }] }
  expect hide(["2027-01-04"], listing).documents == ["2027-01-04"]
}
