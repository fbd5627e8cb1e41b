import ./shapes { Shape }

const listed: List<Shape> = [
  Shape { pattern: "#### #### #### ####", check: :luhn },
  Shape { pattern: "GB## @@@@ #### #### #### ##", check: :iban },
  Shape { pattern: "########" },
  Shape { pattern: "ACC-**##" },
  Shape { pattern: "(###) ###-####" },
]

// Lists the numbers that are found, and then the scraps, which are marked with ?.
fn found_in(text: Str) -> Text {
  templates = listed.map(shape => Template.read(shape) else panic("is well formed"))
  passage = Passage(text)
  found = find(passage, templates, Set(), Fences(passage))
  numbers = found.numbers.map(number => "{text[number.span.start..number.span.end]}")
  (numbers + found.scraps.map(scrap => "?{text[scrap.start..scrap.end]}")).join("|")
}

test found_in {
  ""                                       => ""
  "pay 4111 1111 1111 1111."               => "4111 1111 1111 1111"
  "4111–1111 - 1111\r\n1111"               => "4111–1111 - 1111\r\n1111"
  "card4111111111111111x"                  => "4111111111111111"
  "a typo: 4111 1111 1111 1112"            => "4111 1111 1111 1112"
  "gb82 west 1234 5698 7654 32"            => "gb82 west 1234 5698 7654 32"
  "GB82WEST12345698765432"                 => "GB82WEST12345698765432"
  "acc a712, ACC-7B34, ACD-7B34"           => "acc a712|ACC-7B34"
  "(555) 010-9999 or 5550109999"           => "555) 010-9999|5550109999"
  "１２３４５６７８"                       => "１２３４５６７８"
  "1234567 123456789 2027-01-07"           => ""
  "41 11 1 1 1 1 111 11111"                => "41 11 1 1 1 1 111 11111"
  "41 11 1 1 1 1 111 11112 or 12 34 56 78" => ""
  "41.11 11.11 11.11 11.11"                => ""
  "4111, 1111, 1111, 1111"                 => ""
  "2026 4111 1111 1111 1111"               => "4111 1111 1111 1111|?2026"
  "4111 1111 1111 1112 0000"               => "4111 1111 1111 1112|?0000"
  "4111 1111 1111 1111 5555555555554444"   => "4111 1111 1111 1111|5555555555554444"
}
