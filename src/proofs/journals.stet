part of journals

pub proof fn stamps_differ(journal: [Frozen<Change>]) {
  require is_in_sequence(journal)
  claim every a in journal {
    every b in journal {
      if a.stamp == b.stamp { a == b }
    }
  }
}

pub proof fn same_shortenings(a: [Frozen<Change>], b: [Frozen<Change>]) {
  require is_in_sequence(a), is_in_sequence(b), has_heard_all(a, b), has_heard_all(b, a)
  claim shortenings(a) == shortenings(b)

  in_a = a.filter(change => change.effect is :shorten(_))
  in_b = b.filter(change => change.effect is :shorten(_))
  shortenings_ascend(a)
  shortenings_ascend(b)
  same_members_sorted(in_a, in_b, (x, y) => x.stamp.number < y.stamp.number)
}

proof fn shortenings_ascend(journal: [Frozen<Change>]) {
  require is_in_sequence(journal)

  spec only = journal.filter(change => change.effect is :shorten(_))
  claim only.strictly_sorted((x, y) => x.stamp.number < y.stamp.number)
  claim shortenings(only) == shortenings(journal)
}

pub proof fn shortenings_form_one_chain(
  mine: [Frozen<Change>],
  my_version: Version,
  theirs: [Frozen<Change>],
  their_version: Version,
) {
  require is_counted_by(mine, my_version), is_counted_by(theirs, their_version)
  require has_heard_all(theirs, mine)
  claim shortenings(mine).is_prefix_of(shortenings(theirs))

  (start, whole) = (made_by(mine, designated), made_by(theirs, designated))
  only_designated_shortens(mine)

  // In both journals, the designated node's changes have all the shortenings.
  only_designated_shortens(theirs)
  prove every change in start { whole.has(change) }

  shortenings_only_grow(start, whole)
}

proof fn only_designated_shortens(journal: [Frozen<Change>]) {
  claim shortenings(made_by(journal, designated)) == shortenings(journal)
}

proof fn shortenings_only_grow(start: [Frozen<Change>], whole: [Frozen<Change>]) {
  require start.is_prefix_of(whole)
  claim shortenings(start).is_prefix_of(shortenings(whole))
}

pub proof fn counted_by_device(journal: [Frozen<Change>], version: Version, device: Size) {
  spec own = made_by(journal, device)

  require every number, change in own { change.stamp.number == number }

  claim if version.get(device) is some(count) {
    journal.count(change => change.stamp.device < device + 1 and lacks(version, change))
      == journal.count(change => change.stamp.device < device and lacks(version, change))
        + max(own.size - count, 0)
  }

  if journal.size > 0 {
    counted_by_device(journal[..journal.size - 1], version, device)
  }
}
