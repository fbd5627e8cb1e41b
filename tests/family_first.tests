// When a family name and the given name after it are one mention, and when they're two.

import standins { Batch, Listing, Mapping, Masked, Place }
import ./helpers { ann, bob, only, with_ann }

// Ann Smith becomes Mira Varga, and Bob Smith has no stand-in.
fn with_both(documents: [Text]) -> Batch {
  standins.rewrite(documents, Listing { people: [ann, bob] }, only("Mira", "Varga"), Mapping.new())
}

test "a shared surname isn't pinned on the person who is named next" {
  batch = with_both(["Mr Smith, Ann is out", "Dear Smith,\nAnn here"])
  expect batch.documents == ["Mr [name], Mira is out", "Dear [name],\nMira here"]
  places = [Place { document: 0, start: 3, end: 8 }, Place { document: 1, start: 5, end: 10 }]
  expect batch.masked
    == [Masked { text: "Smith", reason: :ambiguous(["Ann Smith", "Bob Smith"]), places }]
}

test "other names with a comma, a title or a line break are still one mention" {
  batch = with_both(["Smith, Ann", "Mr Smith, A.", "Ann\nSmith"])
  expect batch.documents == ["Varga, Mira", "Mr Varga, M.", "Mira\nVarga"]
  expect batch.masked.is_empty() and batch.left_alone.is_empty()
}

test "a surname that only one person has is theirs after a title" {
  batch = with_ann("Mr Smith, Ann is out")
  expect batch.documents == ["Mr Varga, Mira is out"]
  expect batch.masked.is_empty() and batch.left_alone.is_empty()
}
