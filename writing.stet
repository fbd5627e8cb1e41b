// Writes a document again, with the replacements in it.

part of standins

fn write(document: Text, finds: [Find], replacements: [Replacement]) -> Text {
  proved require replacements.size == finds.size

  claim is_rewritten(document, finds, replacements, result)

  var written = "", copied = 0
  for at, find in finds {
    invariant copied == end_of(finds, at) <= document.size and are_in_order(finds, at)

    // What's written so far is the document up to the end of the last find, with those replaced.
    invariant written.bytes == spliced(document, finds, replacements, at)

    Span { start, end } = find.span
    written.add(document[copied..start])
    copied = end
    original = document[start..end]
    match replacements[at] {
      :stand_in(text) => written.add(text)
      :mask(_) => written.add(mask_for(find.subject))
      :unchanged | :ignored => written.add(original)
    }
  }

  written + document[copied..]
}

table mask_for(subject: Subject) -> Str {
  :person(_, _) or :several_people(_, _) or :ordinary_word or :buried_name => "[name]"
  :number(_, _) or :scrap or :ending(_)                                    => "[number]"
}
