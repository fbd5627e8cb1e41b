// Splits text into the words that names and numbers are made of.

import text_search
import unicode

// A `glyph` is one character of a script that doesn't put spaces around names, such as Chinese.
pub type Kind = letters | digits | glyph

// The key is the word in lower case, without accents, and with digits from 0 to 9.
pub data Word { start: Size, end: Size, kind: Kind, key: Text }

// A text together with its words, so that the two can't get out of step.
pub type Passage { pub readonly text: Str, pub readonly words: List<Word> }

pub data Span { start: Size, end: Size }

pub type Case = lower | upper | mixed

// A word also ends where letters meet digits or letters of another script, and before a capital
// that follows a small letter, so "AnnSmith88" is three words.
pub fn split(text: Str) -> List<Word> {
  var words = List<Word>(), is_open = false, was_lower = false, script = unicode.Script.latin
  for (at, c) in unicode.char_indices(text) {
    end = at + c.utf8_size()
    if is_long_vowel(c) and words.last() is some(last) and last.key.bytes.is_ascii() {
      is_open = false
    } else if kind_of(c) is some(kind) {
      changes_script = kind == :letters and script_of(c) != script

      // The stroke that stretches an Arabic word is in no script, and doesn't break the word.
      if changes_script and key_size(c) == 0 { continue }
      continues = is_open
        and kind != :glyph
        and words[words.size - 1].kind == kind
        and not changes_script
        and not (was_lower and unicode.is_upper(c))

      if changes_script { script = script_of(c) }
      if not continues { words.push(Word { start: at, end, kind, key: "" }) }
      edit word = words[words.size - 1]
      word.end = end
      add_key(edit word.key, c)
      is_open = true
      was_lower = unicode.is_lower(c)
    } else if is_open and is_mark(c) {
      edit word = words[words.size - 1]
      word.end = end
      add_key(edit word.key, c)
    } else if not is_invisible(c) or c == zero_width_space {
      is_open = false
    }
  }

  // A few letters spell nothing by themselves.
  words.retain(word => not word.key.is_empty())
  words
}

pub fn Word.is_one_letter(self) -> Bool { @kind == :letters and @key.char_count() == 1 }

// Says whether a dot after this word could be part of a name, as in "St. John" or "T.J.".
pub fn Word.may_be_abbreviated(self) -> Bool { @key.char_count() <= 2 }

pub fn Passage.new(text: Str) -> Passage { Passage { text, words: split(text) } }

// Returns the keys of all the words in `text`, joined.
pub fn key(text: Str) -> Text { split(text).map(word => word.key).join("") }

// Returns how many bytes of a key come from `c`, when it's inside a word.
pub fn key_size(c: Char) -> Size {
  var part = ""
  if kind_of(c) is not none or is_mark(c) { add_key(edit part, c) }
  part.size
}

// Returns where in the text word `index` has spelled the first `used` bytes of its key.
pub fn Passage.offset_in(self, index: Size, used: Int) -> Size {
  word = @words[index]
  if used == 0 { return word.start }
  if used == word.key.size { return word.end }
  var spelled = 0
  for (at, c) in unicode.char_indices(@text[word.start..word.end]) {
    size = key_size(c)
    if spelled >= used and size > 0 { return word.start + at }
    spelled += size
  }

  word.end
}

// Returns the text between word `at` and the one before it. There's a gap at each end, too.
pub fn Passage.gap_before(self, at: Size) -> Str {
  start = if at == 0 { 0 } else { @words[at - 1].end }
  @text[start..if at == @words.size { @text.size } else { @words[at].start }]
}

// Returns the first of the words that start in a span, and the one after the last.
pub fn Passage.words_in(self, span: Span) -> (Size, Size) {
  first = @words.partition_point(word => word.start < span.start)
  for end in first..@words.size {
    if @words[end].start >= span.end { return (first, end) }
  }

  (first, @words.size)
}

// These three are about the words from `first` up to `end`.
pub fn Passage.span(self, first: Size, end: Size) -> Span {
  Span { start: @words[first].start, end: @words[end - 1].end }
}

pub fn Passage.slice(self, first: Size, end: Size) -> Str {
  @text[@words[first].start..@words[end - 1].end]
}

pub fn Passage.key(self, first: Size, end: Size) -> Text {
  claim result.bytes == joined_keys(@words, first, end)

  var joined = ""
  for at in first..end { joined.add(@words[at].key) }
  joined
}

pub spec fn joined_keys(all: [Word], first: Int, end: Int) -> [u8] {
  if 0 <= first < end <= all.size {
    joined_keys(all, first, end - 1) + all[end - 1].key.bytes
  } else {
    []
  }
}

// A single capital is `mixed`, since nothing says that it's shouted.
pub fn case_of(text: Str) -> Case {
  chars = text.char_list()
  capitals = chars.count(c => unicode.is_upper(c))
  if chars.any(c => unicode.is_lower(c)) {
    if capitals == 0 { :lower } else { :mixed }
  } else {
    if capitals > 1 { :upper } else { :mixed }
  }
}

pub fn is_blank(c: Char) -> Bool {
  c.is_space() or unicode.category(c) == :space_separator or is_invisible(c)
}

pub fn has_blank(text: Str) -> Bool { text.char_list().any(is_blank) }

pub fn has_line_break(gap: Str) -> Bool {
  gap.char_list().any(c => c is '\n'..='\r' | '\u{85}' | '\u{2028}' | '\u{2029}')
}

pub fn starts_with_colon(gap: Str) -> Bool {
  gap.char_list().first_where(c => not is_invisible(c)) is some(':' | '：')
}

pub fn is_one_space(gap: Str) -> Bool {
  gap.char_list() is [c] and unicode.category(c) == :space_separator
}

pub fn is_one_dash(gap: Str) -> Bool { gap.char_list() is [c] and (is_dash(c) or is_long_vowel(c)) }

pub fn is_dash(c: Char) -> Bool { unicode.category(c) == :dash_punctuation or c == '−' }

pub fn is_apostrophe(c: Char) -> Bool { c is '\'' | '’' | '‘' | 'ʼ' | 'ʻ' | '`' | '´' }

// The Japanese ー is a letter after kana. After digits or a Latin word, it's typed for a dash.
pub fn is_long_vowel(c: Char) -> Bool { c is 'ー' | 'ｰ' }

const zero_width_space: Char = '\u{200b}'

fn is_invisible(c: Char) -> Bool { Int(c) > 127 and unicode.is_default_ignorable(c) }

fn is_mark(c: Char) -> Bool {
  Int(c) > 127
    and unicode.category(c) is :nonspacing_mark | :spacing_mark | :enclosing_mark
    and not is_invisible(c)
}

fn kind_of(c: Char) -> Kind? {
  if c is 'a'..='z' | 'A'..='Z' { return :letters }
  if unicode.is_digit(c) { return :digits }
  if not unicode.is_letter(c) or is_apostrophe(c) or is_invisible(c) { return none }
  if is_long_vowel(c) { return :glyph }
  match unicode.script(c) {
    :han | :hiragana | :katakana | :hangul | :thai | :lao | :khmer | :myanmar => :glyph
    else => :letters
  }
}

fn script_of(letter: Char) -> unicode.Script {
  if Int(letter) <= 127 { :latin } else { unicode.script(letter) }
}

fn add_key(edit key: Text, c: Char) {
  if Int(c) <= 127 {
    key.push_char(c.lower_ascii())
  } else if unicode.digit_value(c) is some(digit) {
    key.add_int(digit)
  } else {
    // Decomposing first gives an accented letter one key, however it was typed.
    key.add(text_search.fold(unicode.nfkd("{c}")))
  }
}
