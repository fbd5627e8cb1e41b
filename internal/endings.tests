fn found_in(text: Str) -> List<Text> {
  find(Passage(text)).map(ending => "{text[ending.span.start..ending.span.end]}")
}

test "four digits after a cue are an ending" {
  cue = each(
    "ending ",
    "ending in ",
    "ends in ",
    "ENDS IN ",
    "eNdInG iN ",
    "ending\u{a0}in\u{a0}",
    "**",
    "** ",
    "x***",
    "**** **** **** ",
  )

  text = "{each("", "card ", "(", "card-", "\n")}{cue}1234{each("", ".", " 5", "-5", "**")}"
  expect found_in(text) == ["1234"]
}

test "four digits after anything else aren't" {
  before = each(
    "",
    " ",
    "room ",
    "in ",
    " in ",
    "ends ",
    "end in ",
    "endings ",
    "ending at ",
    "ending in in ",
    "ending within ",
    "pending ",
    "pEnding ",
    "p\u{ad}ending ",
    "жending ",
    "2ending ",
    "sends in ",
    "ending",
    "endingIn ",
    "ending in",
    "ending  ",
    "ending  in ",
    "ending: ",
    "ending, in ",
    "ending\t",
    "ending in\n",
    "*",
    "2*",
    "* *",
    "** *",
    "**  ",
    "**-",
    "**\n",
    "**x",
  )

  expect found_in("{before}1234") == []
}

test "an ending has just four digits, and no letter or digit after them" {
  digits = each("", "123", "12345", "1234A", "1234é", "1234円", "1234５", "12 34", "abcd")
  expect found_in("{each("ending in ", "**")}{digits}") == []
}

test "an ending's digits can be of any script" {
  expect find(Passage("**１２３４, ending ٥٦٧٨")).map(ending => ending.digits) == ["1234", "5678"]
}
