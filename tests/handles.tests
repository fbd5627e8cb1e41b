import standins { Listing, Person, Reason, Shape }
import ./helpers { ann, as_mira, bob, hide, next }

const online = Person {
  ..ann,
  handles: ["sunny.girl88@mail.example", "@Gamer#7", "info@plumbing.example", "asmith@a.example"],
}

fn rewritten(document: Str) -> Text { as_mira(document, online).documents[0] }

test "handles that are made from the name keep their form" {
  (original, stand_in) = each(
    ("ann.smith@b.example", "mira.varga@b.example"),
    ("<ASmith@b.example>", "<MVarga@b.example>"),
    ("anns@b.example", "mirav@b.example"),
    ("smitha+shop@b.example", "vargam+shop@b.example"),
    ("as@b.example", "mv@b.example"),
    ("@ann_s and anns88", "@mira_v and mirav88"),
    ("ann@smith.example", "mira@varga.example"),
    ("Smith ann@b.example", "Varga mira@b.example"),
  )

  expect as_mira(original).documents[0] == stand_in
}

test "a plus joins a full name in an address, so a shared surname isn't masked" {
  listing = Listing { people: [ann, bob] }
  batch = hide(["ann+smith@x.example"], listing)
  expect batch.documents == ["mira+varga@x.example"] and batch.masked.is_empty()
}

test rewritten {
  "sunny.girl88@mail.example" => "mira.varga@mail.example"
  "my login is SunnyGirl88"   => "my login is MiraVarga"
  "ask @gamer#7"              => "ask @miravarga"
  "asmith@a.example"          => "mvarga@a.example"
  "INFO@plumbing.example."    => "MIRAVARGA@plumbing.example."
  "info@b.example has info"   => "info@b.example has info"
  "a sunny girl at as.com"    => "a sunny girl at as.com"
}

test "a listed handle is replaced, however long it is and whatever is between its words" {
  (handle, stand_in) = each(
    ("sunny.girl.from.the.green.valley@b.example", "mira.varga@b.example"),
    ("thesunniestgirlinthewholegreenvalley", "miravarga"),
    ("tom&jerry@b.example", "miravarga@b.example"),
    ("sunny..girl@b.example", "mira.varga@b.example"),
    ("sunny--girl@b.example", "mira-varga@b.example"),
    ("sunny@girl@b.example", "miravarga@b.example"),
    ("王ming@b.example", "miravarga@b.example"),
    ("sunny | girl", "miravarga"),
  )

  batch = as_mira("to {handle} now", Person { ..ann, handles: [handle] })
  expect batch.documents == ["to {stand_in} now"] and batch.masked.is_empty()
}

test "a listed address is its owner's, where the mailbox alone could be either's" {
  al = Person { given: "Al", family: "Smith", handles: ["asmith@c.example"] }
  batch = next(as_mira("Ann", online), "asmith@a.example asmith@c.example asmith@d.example", [al])
  expect batch.documents == ["mvarga@a.example tholt@c.example [name]@d.example"]
  expect batch.masked.map(masked => masked.reason) == [:ambiguous(["Ann Smith", "Al Smith"])]
}

test "a listed address with a generic mailbox is masked where it can't be told from its neighbors" {
  (handle, document, masked) = each(
    ("jo@b.example", "jo@b.example's inbox", "[name]@b.example's inbox"),
    ("jo@b.example", "jo@b.example.Thanks", "[name]@b.example.Thanks"),
    ("jo@b.example", "mail-jo@b.example", "mail-[name]@b.example"),
    ("r&d@b.example", "r&d@b.example", "[name]&[name]@b.example"),
    ("info@例え.jp", "info@例え.jp", "[name]@例え.jp"),
    ("info@xn--bcher-kva.example", "info@xn--bcher-kva.example", "[name]@xn--bcher-kva.example"),
  )

  batch = as_mira(document, Person { ..ann, handles: [handle] })
  expect batch.documents == [masked] and batch.masked.all(it => it.reason == :contains_name)
}

test "the same mailbox is left alone at another domain, or inside a longer word" {
  document = "jo@b.examples, jo@c.example, mojo@b.example, jo b.example"
  expect as_mira(document, Person { ..ann, handles: ["jo@b.example"] }).documents == [document]
}

test "a mailbox of digits only counts in its listed address" {
  person = Person { ..ann, handles: ["12345678@qq.example"] }
  batch = as_mira("12345678@qq.example; order 12345678", person)
  expect batch.documents == ["miravarga@qq.example; order 12345678"]
  expect batch.masked.is_empty() and batch.left_alone.is_empty()
}

test "an address that two people list is masked" {
  partner = Person { given: "Jo", family: "Li", handles: ["info@plumbing.example"] }
  batch = next(as_mira("Ann", online), "info@plumbing.example", [partner])
  expect batch.documents == ["[name]@plumbing.example"]
}

test "a handle with an account number in it goes as a whole" {
  listing = Listing {
    people: [Person { ..ann, handles: ["sunny123456"] }],
    shapes: [Shape { pattern: "######" }],
  }

  batch = hide(["sunny123456"], listing)
  expect batch.documents == ["miravarga"]
}

test "a stand-in's address is never one that's listed" {
  real = Person { given: "Jo", family: "Li", handles: ["mv@b.example"] }
  expect next(as_mira("Ann"), "as@b.example", [real]).documents == ["[name]@b.example"]
}

test "an umlaut may be dropped or spelled out" {
  person = Person { given: "Jürgen", family: "Müller" }
  expect as_mira("juergen.mueller@b.example jmuller@b.example", person).documents
    == ["mira.varga@b.example mvarga@b.example"]
}

test "ø and å may be spelled out too" {
  expect as_mira("soeren.aaberg@x.example", Person { given: "Søren", family: "Åberg" }).documents
    == ["mira.varga@x.example"]
}

test "a name inside a longer handle is masked, unless it's short enough to be chance" {
  batch = as_mira("theannsmith@b.example, planning@smithlaw.example, mrsmith7, a blacksmith")
  expect batch.documents == ["[name]@b.example, planning@[name].example, [name]7, a blacksmith"]
  expect batch.masked.map(masked => masked.reason) == List.filled(3, Reason.contains_name)
}

test "a handle doesn't become a real one by the digits that it keeps" {
  real = Person { given: "Jo", family: "Li", handles: ["mira88@b.example"] }
  listing = Listing { people: [ann, real] }
  batch = hide(["ann88@b.example, ann89, Ann"], listing)
  expect batch.documents == ["[name]88@b.example, mira89, Mira"]
  expect batch.masked.map(masked => masked.reason) == [:stand_in_is_listed]
}

test "whatever a handle would become, it's masked once that's listed as real" {
  form = each("ann", "smith", "ann.smith", "asmith", "anns", "Ann_S")
  handle = each("", "7", "the_") + form + each("88", ".shop1", "_x") + each("", "@b.example")
  first = as_mira(handle)
  later = next(first, handle, [Person { given: "Jo", family: "Li", handles: first.documents }])
  expect first.masked.is_empty() and later.documents != first.documents
  expect later.masked.map(masked => masked.reason) == [:stand_in_is_listed]
}
