part of translation

// How many of these ascending keys aren't after `key`.
spec fn rank_of(keys: [SortKey], key: [u8]) -> Int {
  claim 0 <= result <= keys.size
  claim result == 0 or not key.less(keys[result - 1])
  claim every i in result..keys.size { key.less(keys[i]) }

  last = keys.last() else return 0
  if key.less(last) { rank_of(keys[..keys.size - 1], key) } else { keys.size }
}

spec fn common_start(a: [u8], b: [u8]) -> Int {
  claim 0 <= result <= min(a.size, b.size) and a[..result] == b[..result]
  claim result == min(a.size, b.size) or a[result] != b[result]

  if a.size == 0 or b.size == 0 or a[0] != b[0] { 0 } else { 1 + common_start(a[1..], b[1..]) }
}

// A key between two others starts with whatever they both start with.
pub proof fn shares_start(low: [u8], key: [u8], high: [u8], size: Int) {
  require low.less(key), key.less(high)
  require 0 <= size <= min(low.size, high.size), low[..size] == high[..size]
  claim size < key.size and key[..size] == low[..size]

  part_size = min(size, key.size)
  if key[..part_size] == low[..part_size] {
    less_past(low, key, part_size)
  } else {
    less_before(low, key, part_size)
    less_before(key, high, part_size)
  }
}

proof fn keeps_less(translation: Translation, a: [u8], b: [u8]) {
  require a.less(b)
  claim translated(translation, a).less(translated(translation, b))

  keys = translation.old_keys
  fresh = translation.fresh_keys
  rank = rank_of(keys, a)
  later_rank = rank_of(keys, b)
  new_a = translated(translation, a)
  new_b = translated(translation, b)
  prove rank <= later_rank

  // Keys in different gaps are ordered by the fresh keys that they start with.
  if 0 < rank < later_rank {
    stays_apart(
      fresh[rank - 1],
      fresh[later_rank - 1],
      new_a[fresh[rank - 1].size..],
      new_b[fresh[later_rank - 1].size..],
    )
  }

  // Keys in one gap lose the same start and gain the same start, so the rest still orders them.
  if rank > 0 and rank == later_rank and a != keys[rank - 1] {
    if rank < keys.size {
      shared = common_start(keys[rank - 1], keys[rank])
      shares_start(keys[rank - 1], a, keys[rank], shared)
      shares_start(keys[rank - 1], b, keys[rank], shared)
      less_past(a, b, shared)
    }

    less_past(new_a, new_b, fresh[rank - 1].size + 1)
  }
}

// How much a translation cuts from the front of a key in the gap with this rank.
spec fn cut_size(keys: [SortKey], rank: Int) -> Int {
  if 0 < rank < keys.size { common_start(keys[rank - 1], keys[rank]) } else { 0 }
}

// What a translation puts in its place.
spec fn gap_name(translation: Translation, rank: Int) -> [u8] {
  if 0 < rank <= translation.fresh_keys.size {
    translation.fresh_keys[rank - 1] + [dot]
  } else {
    [dot]
  }
}

proof fn unlisted_keeps_its_end(translation: Translation, key: [u8]) {
  spec keys = translation.old_keys
  spec rank = rank_of(keys, key)

  require key.size > 0, rank == 0 or keys[rank - 1] != key

  spec cut = cut_size(keys, rank)
  claim 0 <= cut < key.size
    and translated(translation, key) == gap_name(translation, rank) + key[cut..]
  claim rank == 0 or key[..cut] == keys[rank - 1][..cut]

  if 0 < rank < keys.size { shares_start(keys[rank - 1], key, keys[rank], cut) }
}

proof fn start_is_kept(translation: Translation, start: [u8], key: [u8]) {
  require start.size > 0, start.is_prefix_of(key)
  require every listed in translation.old_keys { not start.is_prefix_of(listed) }
  claim translated(translation, start).is_prefix_of(translated(translation, key))
  claim translated(translation, start).last() == start.last()

  keys = translation.old_keys
  prove every listed in keys { start.less(listed) == key.less(listed) } by {
    if start.less(listed) { stays_apart(start, listed, key[start.size..], []) }
  }

  unlisted_keeps_its_end(translation, start)
}

proof fn start_is_not_gained(translation: Translation, start: [u8], key: [u8]) {
  require start.size > 0, is_apart(start, key)
  require every listed in translation.old_keys { not start.is_prefix_of(listed) }
  claim not translated(translation, start).is_prefix_of(translated(translation, key))

  // In another gap the key starts with another fresh key, and in this one it keeps what differs.
  keys = translation.old_keys
  unlisted_keeps_its_end(translation, start)
  if rank_of(keys, start) == rank_of(keys, key) { unlisted_keeps_its_end(translation, key) }
}
