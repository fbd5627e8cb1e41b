// Recognizes email addresses and user names, where a name may be run together more freely.

import unicode
import ./words { Word }

// - plain: ordinary text.
// - mailbox: what comes before the @ of an address.
// - after_at: a domain, or a user name such as @ann.
// - coded: anything else with a digit or an underscore, such as ann_s or anns88.
pub type Kind = plain | mailbox | after_at | coded

// Words that are joined without spaces, from `first` up to `end`.
pub data Run { first: Size, end: Size, kind: Kind }

// Mailboxes that say nothing about their owner, and only count together with their domain.
const generic_mailboxes: List<Text> = """
  accounts admin billing contact email enquiries hello help home info mail office orders sales
  service shop support team work
  """.words()
  .map(word => "{word}")

// Returns the run that each word is in.
pub fn runs(text: Str, all: [Word]) -> List<Run> {
  var found = List<Run>(), first = 0
  for end in 1..=all.size {
    if end < all.size and is_joined(text, all, end) { continue }
    found.grow_to(end, Run { first, end, kind: kind_of(text, all, first, end) })
    first = end
  }

  found
}

// Returns the key by which an address is looked up, or none if the text isn't an address.
pub fn address_key(text: Str) -> Text? {
  all = words.split(text)
  address = text[(try all.first()).start..(try all.last()).end]
  if address.has('@') { unicode.name_key(address) } else { none }
}

// Returns the part of a listed handle that names its owner wherever it's written.
pub fn user_name(handle: Str) -> Str? {
  if address_key(handle) is none { return handle }
  (mailbox, _) = handle.cut_last('@')
  key = words.key(mailbox)
  is_generic = key.size <= 2 or generic_mailboxes.has(key) or key.bytes.all(byte => byte.is_digit())
  if is_generic { none } else { mailbox }
}

// These take the place of a space in file names and handles.
pub fn is_connector(gap: Str) -> Bool {
  gap.char_list() is [c] and (c is '.' | '_' | '+' or words.is_dash(c))
}

fn is_joined(text: Str, all: [Word], at: Size) -> Bool {
  if all[at - 1].kind == :glyph or all[at].kind == :glyph { return false }
  gap = words.gap_before(text, all, at)
  (gap is "'" | "’" or gap.bytes.all(byte => byte is '.' | '_' | '+' | '-'))
    and not gap.contains("..")
    and not gap.contains("--")
}

fn kind_of(text: Str, all: [Word], first: Size, end: Size) -> Kind {
  after = words.gap_before(text, all, end)
  if end < all.size and after.trim_start_chars("_") == "@" { return :mailbox }
  if words.gap_before(text, all, first).trim_end_chars("_").ends_with("@") { return :after_at }
  has_digits = all[first..end].any(word => word.kind == :digits)
  if has_digits or text[all[first].start..all[end - 1].end].has('_') { :coded } else { :plain }
}
