// When a family name and the given name after it are one mention, and when they're two.

import standins { Batch, Listing, Mapping, Masked, Person, Place, Pool }
import ./helpers { ann, as_mira, bob, hide }

// Ann Smith becomes Mira Varga, and Bob Smith has no stand-in.
fn with_both(documents: [Text]) -> Batch { hide(documents, Listing { people: [ann, bob] }) }

test "a shared surname isn't pinned on the person who is named next" {
  batch = with_both(["Mr Smith, Ann is out", "Dear Smith,\nAnn here"])
  expect batch.documents == ["Mr [name], Mira is out", "Dear [name],\nMira here"]
  places = [Place { document: 0, start: 3, end: 8 }, Place { document: 1, start: 5, end: 10 }]
  expect batch.masked
    == [Masked { text: "Smith", reason: :ambiguous(["Ann Smith", "Bob Smith"]), places }]
}

test "other names with a comma, a title or a line break are still one mention" {
  batch = with_both(["Smith, Ann", "Mr Smith, A.", "Ann\nSmith"])
  expect batch.documents == ["Varga, Mira", "Mr Varga, M.", "Mira\nVarga"]
  expect batch.masked.is_empty() and batch.left_alone.is_empty()
}

test "a surname that only one person has is theirs after a title" {
  batch = as_mira("Mr Smith, Ann is out")
  expect batch.documents == ["Mr Varga, Mira is out"]
  expect batch.masked.is_empty() and batch.left_alone.is_empty()
}

const titles: List<Text> = ["Mr ", "Mrs. ", "ms ", "MX.", "Dear Miss ", "(Dr\n"]
const not_titles: List<Text> = ["", "Dear ", "items ", "Dismiss. ", "Dr, ", "Mr Zed ", "Hello\n"]
const gaps_in_a_line: List<Text> = [", ", ",", " ", " , ", "\t", "\u{a0}", "—"]

const gaps_over_lines: List<Text> = [
  "\n",
  ",\n",
  ", \r\n  ",
  "\n\n",
  "\n, ",
  "\r",
  "\u{b}",
  "\u{c}",
  "\u{85}",
  "\u{2028}",
  "\u{2029}",
]

const anna = Person {
  given: "Anna-Lena",
  middle: "Marie",
  family: "van Dam",
  nicknames: ["Nan"],
  other_family_names: ["Jones"],
}

test "they're judged apart just after a title or across a line break, and else together" {
  // Each of her surnames is someone else's too.
  people = [anna, Person { given: "Bob", family: "van Dam", other_family_names: ["Jones"] }]
  pool = Pool { given_names: ["Mira", "Ione"], family_names: ["Varga"], random_numbers: [1] }
  mapping = standins.rewrite(["Nan"], Listing { people }, pool, Mapping.new()).mapping
  family = each("van Dam", "Dam", "Jones", "JONES")
  given = each("Anna-Lena", "Lena", "nan", "Nan Marie")
  (family_stand_in, given_stand_in) =
    standins.rewrite(["{family}, {given}"], Listing {}, pool, mapping).documents[0].cut_text(", ")

  for before in titles + not_titles {
    for gap in gaps_in_a_line + gaps_over_lines {
      batch = standins.rewrite(["{before}{family}{gap}{given}"], Listing {}, pool, mapping)
      are_apart = titles.has(before) or gaps_over_lines.has(gap)
      written = if are_apart { "[name]" } else { family_stand_in }
      expect batch.documents == ["{before}{written}{gap}{given_stand_in else ""}"]
      expect batch.masked.map(masked => masked.text) == if are_apart { [family] } else { [] }
    }
  }
}

test "no other form comes apart after a title or across a line break" {
  (original, stand_in) = each(
    ("Ann Smith", "Mira Varga"),
    ("A. Smith", "M. Varga"),
    ("Smith, A.", "Varga, M."),
    ("Ann S.", "Mira V."),
  )

  for title in titles {
    batch = with_both(["{title} {original}", original.replace(" ", "\n")])
    expect batch.documents == ["{title} {stand_in}", stand_in.replace(" ", "\n")]
  }
}

test "a listed address stays together, but doesn't hold the name that it's made from together" {
  people = [Person { ..ann, handles: ["smith.ann@b.example"] }, bob]
  documents: List<Text> = ["Ms smith.ann@b.example", "Dear Smith\nAnn here"]
  batch = hide(documents, Listing { people })
  expect batch.documents == ["Ms varga.mira@b.example", "Dear [name]\nMira here"]
}

test "names that are run into one word stay together, since half of it wouldn't be found" {
  expect with_both(["Dr smithann"]).documents == ["Dr vargamira"]
  listing = Listing { people: [Person { ..ann, middle: "Quill" }] }
  pool = Pool { given_names: ["Mira", "Ione"], family_names: ["Varga"], random_numbers: [1] }
  batch = standins.rewrite(["smith.annq@b", "Ms smith.annq@b"], listing, pool, Mapping.new())
  expect batch.documents[0].starts_with("varga.")
    and batch.documents[1] == "Ms {batch.documents[0]}"
}

test "a name at the end of a line isn't broken up for the one that starts the next" {
  people = [ann, bob, Person { given: "Zed", family: "Ann" }]
  listing = Listing { people, ordinary_words: ["Zed"] }
  batch = hide(["Smith, Ann\nZed"], listing)
  expect batch.documents == ["Varga, Mira\nZed"]
}

test "words that could be either person's whole name aren't pinned on one of them" {
  people = [Person { given: "Lee", family: "Kim" }, Person { given: "Kim", family: "Lee" }]
  document = each("Mr Lee Kim", "Mr Kim Lee", "Lee\nKim")
  batch = hide([document], Listing { people })
  expect batch.masked.map(masked => masked.reason) == [:ambiguous(["Lee Kim", "Kim Lee"])]
  expect batch.documents[0].trim_prefix("Mr ") == "[name]"
}

test "nor are words that could be one person's name or another's handle" {
  listing = Listing { people: [ann, Person { given: "Zed", handles: ["smith.ann"] }] }
  batch = hide(["Ms smith.ann"], listing)
  expect batch.documents == ["Ms [name]"]
}

test "a title counts before a non-breaking space, and after a word in another script" {
  expect with_both(["Mr\u{a0}Smith, Ann is out", "请联系Mr Smith, Ann不在"]).documents
    == ["Mr\u{a0}[name], Mira is out", "请联系Mr [name], Mira不在"]
}
