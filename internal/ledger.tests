fn name(given: Str, family: Str) -> List<Alias> { [Alias(given), Alias(family)] }

test "an original keeps its first stand-in" {
  var ledger = Ledger.new()
  expect ledger.assign(:person(0), name("Mira", "Varga"))
  expect not ledger.assign(:person(0), name("Tom", "Holt"))
  expect ledger.stand_ins[:person(0)] == name("Mira", "Varga")
  expect ledger.is_free("tom")
}

test "a stand-in can't be listed or someone else's, even in part" {
  var ledger = Ledger.new()
  ledger.list("smith")
  expect ledger.assign(:person(0), name("Mira", "Varga"))
  expect not ledger.assign(:person(1), name("Tom", "Smith"))
  expect not ledger.assign(:person(1), name("Tom", "Varga"))
  expect ledger.assign(:person(1), name("Tom", "Holt"))
}

test "a short form belongs to whoever asks first, until it's listed" {
  var ledger = Ledger.new()
  expect ledger.reserve(:person(0), "mv") is none
  expect ledger.reserve(:person(1), "mv") == :taken
  expect ledger.reserve(:person(0), "mv") is none
  ledger.list("mv")
  expect ledger.reserve(:person(0), "mv") == :listed
}
