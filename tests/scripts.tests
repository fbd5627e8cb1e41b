// Names and numbers in text that mixes scripts, often with no space where they meet.

import standins { Listing, Mapping, Person, Pool, Shape }
import ./helpers { ann, only, with_ann }

const shapes: List<Shape> = [Shape { pattern: "AB-####" }, Shape { pattern: "#### ####" }]

fn rewritten(document: Str) -> Text {
  listing = Listing { people: [ann], shapes }
  standins.rewrite([document], listing, only("Mira", "Varga"), Mapping.new()).documents[0]
}

test rewritten {
  "ユーザーAnn、マネージャーSmith" => "ユーザーMira、マネージャーVarga"
  "وAnn לSmith بـAnn"              => "وMira לVarga بـMira"
  "Smithको"                        => "Vargaको"
}

test "a number is found after a Japanese long vowel, and with that mark for a dash" {
  expect rewritten("オーダーAB-1234") == "オーダー" + rewritten("AB-1234")
  expect rewritten("１２３４ー５６７８") == rewritten("１２３４-５６７８").replace("-", "ー")
}
