// Gathers the places that a user has to look at before sharing a batch.

part of standins

type Report {
  masks: Map<(Text, Cause), List<Place>> = Map(),
  words: Map<Text, List<Place>> = Map(),
  settled: Map<(Text, Size), List<Place>> = Map(),
}

fn Report.add_all(
  edit self,
  index: Size,
  document: Text,
  finds: [Find],
  replacements: [Replacement],
) {
  proved require replacements.size == finds.size

  claim @keeps(old self) and @has_all(index, document, finds, replacements)

  for at, find in finds { @add(index, document, find, replacements[at]) }
}

fn Report.add(edit self, index: Size, document: Text, find: Find, replacement: Replacement) {
  claim @keeps(old self) and @has(index, document, find, replacement)

  Span { start, end } = find.span
  original = document[start..end]
  place = Place { document: index, start, end }
  match replacement {
    :stand_in(_) => if find.settled_for() is some(person) {
      @settled.get_or_insert((original, person), []).push(place)
    }
    :mask(cause) => @masks.get_or_insert((original, copy cause), []).push(place)
    :unchanged => @words.get_or_insert(original, []).push(place)
    :ignored => {}
  }
}

fn Report.entries(
  self,
  directory: Directory,
  groups: [List<Size>],
  meanings: Meanings,
) -> (List<Masked>, List<LeftAlone>) {
  claim @is_in(result.0, result.1)

  var masked = List<Masked>(), left_alone = List<LeftAlone>()
  for (text, cause), places in @masks {
    reason: Reason = match cause {
      :shared_name(group) => :ambiguous(directory.labels(groups[group]))
      :shared_ending(digits) => :ambiguous(meanings[digits].map(key => key.upper_ascii()))
      :other(other) => other
    }

    masked.push(Masked { text, reason, places })
  }

  for text, places in @words { left_alone.push(LeftAlone { text, places }) }
  (masked, left_alone)
}

fn Report.settled_entries(self, directory: Directory) -> List<Settled> {
  claim @has_settled_in(result, directory)

  var entries = List<Settled>()
  for (text, person), places in @settled {
    entries.push(Settled { text, person: directory.members[person].label, places })
  }

  entries
}
