// Gathers the places that a user has to look at before sharing a batch.

part of standins

// Why a find is reported. Each case goes to one of a Batch's three lists.
type Topic = masked(Cause) | left_alone | settled(person: Size)

// Each text and topic has one entry, and they're in the order of their first places.
type Report { places: Map<(Text, Topic), List<Place>> = Map() }

fn Report.add_all(
  edit self,
  index: Size,
  document: Text,
  finds: [Find],
  replacements: [Replacement],
) {
  proved require replacements.size == finds.size

  claim @keeps(old self) and @has_all(index, document, finds, replacements)

  for at, find in finds { @add(index, document, find, replacements[at]) }
}

fn Report.add(edit self, index: Size, document: Text, find: Find, replacement: Replacement) {
  claim @keeps(old self) and @has(index, document, find, replacement)

  Span { start, end } = find.span
  original = document[start..end]
  topic: Topic = match replacement {
    :stand_in(_) => :settled(find.settled_for() else return)
    :mask(cause) => :masked(cause)
    :unchanged => :left_alone
    :ignored => return
  }

  @places.get_or_insert((original, topic), []).push(Place { document: index, start, end })
}

fn Report.entries(
  self,
  directory: Directory,
  groups: [List<Size>],
  meanings: Meanings,
) -> (List<Masked>, List<LeftAlone>, List<Settled>) {
  claim @is_in(result.0, result.1, result.2, directory)

  var masked = List<Masked>(), left_alone = List<LeftAlone>(), settled = List<Settled>()
  for (text, topic), places in @places {
    match topic {
      :masked(cause) =>
        masked.push(Masked { text, reason: cause.reason(directory, groups, meanings), places })
      :left_alone => left_alone.push(LeftAlone { text, places })
      :settled(person) =>
        settled.push(Settled { text, person: directory.members[person].label, places })
    }
  }

  (masked, left_alone, settled)
}

fn Cause.reason(self, directory: Directory, groups: [List<Size>], meanings: Meanings) -> Reason {
  claim explains(result, self)

  match self {
    :shared_name(group) => :ambiguous(directory.labels(groups[group]))
    :shared_ending(digits) => :ambiguous(meanings[digits].map(key => key.upper_ascii()))
    :other(reason) => reason
  }
}
