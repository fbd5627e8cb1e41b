fn keys(person: Person) -> List<Text> { person.forms().map(form => form.key) }

test "a plain name has these forms" {
  expect keys(Person { given: "Ann", family: "Smith" }).join(" ")
    == "annsmith smithann asmith smitha anns ann smith smiths as"
}

test "nicknames and other family names combine with the rest" {
  person = Person { given: "Robert", family: "Li", nicknames: ["Bob"], other_family_names: ["Ng"] }
  expect keys(person).has(each("bobli", "robertng", "bng", "bob", "ng", "bl"))
}

test "each word of a long name counts by itself, unless it's a particle" {
  found = keys(Person { given: "Jean-Pierre", family: "van der Berg" })
  expect found.has(each("jeanpierrevanderberg", "jpberg", "jvanderberg", "pierre", "berg"))
  expect not found.has(each("van", "der"))
}

test "a part that's only an initial never stands alone" {
  found = keys(Person { given: "Ann", middle: "Q.", family: "Smith" })
  expect found.has("annqsmith") and found.has("aqs") and not found.has("q")
}

test "a script without capitals has no initials" {
  expect keys(Person { given: "小明", family: "王" }) == ["小明王", "王小明", "小明", "王", "王s"]
}

test "someone with one name has it, and someone with none has no forms" {
  expect keys(Person { given: "Cher" }) == ["cher"]
  expect keys(Person { given: " - " }).is_empty()
}

test "case and spacing don't make a different person, but an accent or an id does" {
  rene = Person { given: "René", family: "Roy" }
  expect rene.identity() == Person { given: " RENE\u{301} ", family: "roy" }.identity()
  expect rene.identity() != Person { ..rene, given: "Rene" }.identity()
  expect rene.identity() != Person { ..rene, id: "2" }.identity()
}
