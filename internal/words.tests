fn keys(text: Str) -> Text { split(text).map(word => word.key).join("|") }

test keys {
  ""                       => ""
  "Hi, Ann!"               => "hi|ann"
  "AnnSmith88@mail.com"    => "ann|smith|88|mail|com"
  "O’Brien OʼBrien"        => "o|brien|o|brien"
  "José Jose\u{301} JOSÉ"  => "jose|jose|jose"
  "Weiß Łukasz İpek"       => "weiss|lukasz|ipek"
  "Sm\u{ad}ith a\u{200b}b" => "smith|a|b"
  "１２٣ Ａnn"             => "123|ann"
  "请王明ann"              => "请|王|明|ann"
}

test case_of {
  "ann"     => :lower
  "ANN"     => :upper
  "Ann"     => :mixed
  "A"       => :mixed
  "O'BRIEN" => :upper
  "王"      => :mixed
}

test "words are in order, and their characters add up to their keys" (text: Text) {
  var previous = 0
  for word in split(text) {
    expect previous <= word.start < word.end
    expect text[word.start..word.end].char_list().sum(c => key_size(c)) == word.key.size
    previous = word.end
  }
}

// Matching relies on this to make progress, and to find a word's first letter.
test "no word has an empty key" {
  for code in 0..0x2_0000 {
    c = Char.of(u32(code)) else continue
    expect split("{c}").all(word => not word.key.is_empty())
  }
}
