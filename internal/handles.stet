// Recognizes email addresses and user names, where a name may be run together more freely.

import unicode
import ./words { Passage }

// - plain: ordinary text.
// - mailbox: what comes before the @ of an address.
// - after_at: a domain, or a user name such as @ann.
// - number: digits with no letters, such as a date.
// - underscored: anything else with an underscore, such as ann_s.
// - with_digits: anything else with a digit, such as anns88 or 30-day.
pub type Kind = plain | mailbox | after_at | number | underscored | with_digits

// What a name was found in. Any run but a plain one is a handle.
pub type Setting = prose | handle | listed_address

// Words that are joined without spaces, from `first` up to `end`.
pub data Run { first: Size, end: Size, kind: Kind }

// Mailboxes that say nothing about their owner, and only count together with their domain.
const generic_mailboxes: List<Text> = """
  accounts admin billing contact email enquiries hello help home info mail office orders sales
  service shop support team work
  """.words()
  .map(word => "{word}")

// Returns the run that each word is in.
pub fn runs(passage: Passage) -> List<Run> {
  var found = List<Run>(), first = 0
  for end in 1..=passage.words.size {
    if end < passage.words.size and is_joined(passage, end) { continue }
    found.grow_to(end, Run { first, end, kind: kind_of(passage, first, end) })
    first = end
  }

  found
}

// Returns the key by which an address is looked up, or none if the text isn't an address.
pub fn address_key(text: Str) -> Text? {
  all = words.split(text)
  address = text[(try all.first()).start..(try all.last()).end]
  if address.has('@') { unicode.name_key(address) } else { none }
}

// Returns the part of a listed handle that names its owner wherever it's written.
pub fn user_name(handle: Str) -> Str? {
  if address_key(handle) is none { return handle }
  (mailbox, _) = handle.cut_last('@')
  key = words.key(mailbox)
  is_generic = key.size <= 2 or generic_mailboxes.has(key) or key.bytes.all(byte => byte.is_digit())
  if is_generic { none } else { mailbox }
}

// These take the place of a space in file names and handles.
pub fn is_connector(gap: Str) -> Bool {
  gap.char_list() is [c] and (c is '.' | '_' | '+' or words.is_dash(c))
}

fn is_joined(passage: Passage, at: Size) -> Bool {
  if passage.words[at - 1..at + 1].any(word => word.kind == :glyph) { return false }
  gap = passage.gap_before(at)
  (gap is "'" | "’" or gap.bytes.all(byte => byte is '.' | '_' | '+' | '-'))
    and not gap.contains("..")
    and not gap.contains("--")
}

fn kind_of(passage: Passage, first: Size, end: Size) -> Kind {
  after = passage.gap_before(end)
  if end < passage.words.size and after.trim_start_chars("_") == "@" { return :mailbox }
  if passage.gap_before(first).trim_end_chars("_").ends_with("@") { return :after_at }
  if passage.words[first..end].all(word => word.kind == :digits) { return :number }
  if passage.slice(first, end).has('_') { return :underscored }
  if has_digits(passage, first, end) { :with_digits } else { :plain }
}

pub fn has_digits(passage: Passage, first: Size, end: Size) -> Bool {
  passage.words[first..end].any(word => word.kind == :digits)
}
