part of replicas

pub proof fn stamps_differ(journal: [Frozen<Change>]) {
  require is_in_sequence(journal)
  claim every a in journal {
    every b in journal {
      if a.stamp == b.stamp { a == b }
    }
  }
}

proof fn same_shortenings(a: [Frozen<Change>], b: [Frozen<Change>]) {
  require is_in_sequence(a), is_in_sequence(b), has_heard_all(a, b), has_heard_all(b, a)
  claim shortenings(a) == shortenings(b)

  in_a = a.filter(change => change.effect is :shorten(_))
  in_b = b.filter(change => change.effect is :shorten(_))
  shortenings_ascend(a)
  shortenings_ascend(b)
  same_members_sorted(in_a, in_b, (x, y) => x.stamp.number < y.stamp.number)
}

proof fn shortenings_ascend(journal: [Frozen<Change>]) {
  require is_in_sequence(journal)

  spec only = journal.filter(change => change.effect is :shorten(_))
  claim only.strictly_sorted((x, y) => x.stamp.number < y.stamp.number)
  claim shortenings(only) == shortenings(journal)
}
