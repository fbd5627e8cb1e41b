// `rewrite` checks this for each number that it writes, and would panic.
test "a stand-in reads as its key, whatever character the original was written with" {
  for code in 0..0x2_0000 {
    c = Char.of(u32(code)) else continue
    original = "A{c}1"
    key = words.key(original)
    if not key.bytes.all(byte => byte is '0'..='9' | 'a'..='z') { continue }
    stand_in = Text.from_chars(key.bytes.map(byte => if byte.is_digit() { '9' } else { 'z' }))
    expect words.key(write_like(original, stand_in)) == stand_in
  }
}
