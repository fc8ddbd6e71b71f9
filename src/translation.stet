// Fresh, short keys for a board, and the way to them from any old key.
//
// A translation also covers keys that its maker never saw, since an offline device may have made
// some. It keeps all keys in order, so it doesn't matter whether a move arrives before it or after.
import ./sort_keys { SortKey, dot, is_apart, maker_of, stays_apart }
import ./spelling { letter_count, spread_keys, width_for }

part proofs/translation

pub type Translation { pub readonly old_keys: List<SortKey>, fresh_keys: List<SortKey> }
  claim @fresh_keys.size == @old_keys.size
  claim every j in 0..@old_keys.size {
    every i in 0..j {
      @old_keys[i] < @old_keys[j] and is_apart(@fresh_keys[i], @fresh_keys[j])
    }
  }
  claim every key in @fresh_keys { key[0] > dot and key.size == width_for(@old_keys.size) }
  claim every key in @fresh_keys { maker_of(key) is none }

// Gives these keys fresh ones, which have only letters and are evenly spread.
pub fn Translation.new(take keys: List<SortKey>) -> Translation {
  claim every key in old keys { result.old_keys.has(key) }

  keys.sort()
  keys.dedup()
  fresh_keys = spread_keys(keys.size)
  Translation { old_keys: keys, fresh_keys }
}

// Returns the size of the fresh keys that a board with so many cards gets.
pub fn fresh_key_size(card_count: Size) -> Size {
  claim result == width_for(card_count)

  letter_count(card_count)
}

// A listed key becomes its fresh one. Any other becomes the fresh key of the listed one before it,
// a dot, and as much of itself as tells it from other keys in the same gap.
pub fn Translation.translate(self, key: SortKey) -> SortKey {
  claim result == translated(self, key)

  rank = @old_keys.partition_point(listed => listed <= key)
  if rank == 0 { return concat([[dot], key]) }
  (before, fresh) = (@old_keys[rank - 1], @fresh_keys[rank - 1])
  if key == before { return fresh }
  shared = if @old_keys.get(rank) is some(after) { shared_size(before, after) } else { 0 }
  concat([fresh, [dot], key[shared..]])
}

// Returns how many characters two keys start with in common.
fn shared_size(a: [u8], b: [u8]) -> Size {
  claim result == common_start(a, b)

  var size = 0
  while size < a.size and size < b.size and a[size] == b[size] { size += 1 }
  size
}

// Any two keys are in the same order after a translation as before it, whether it lists them or
// not. So different keys also stay different.
pub proof fn keeps_order(translation: Translation, a: [u8], b: [u8]) {
  claim translated(translation, a).less(translated(translation, b)) == a.less(b)

  if a.less(b) { keeps_less(translation, a, b) }
}

// A translated key never looks like one that another device made. It may lose part of its
// device's number, but then a dot comes before the rest, and not a letter.
pub proof fn forges_no_maker(translation: Translation, key: [u8]) {
  spec maker = maker_of(translated(translation, key))
  claim maker is none or maker == maker_of(key)
}

// If no listed key has some start, the keys that have it get a new one, and no other key gets that.
pub proof fn keeps_start(translation: Translation, start: [u8], key: [u8]) {
  require start.size > 0
  require every listed in translation.old_keys { not start.is_prefix_of(listed) }

  spec new_start = translated(translation, start)
  claim new_start.is_prefix_of(translated(translation, key)) == start.is_prefix_of(key)
  claim new_start.last() == start.last()

  if start.is_prefix_of(key) {
    start_is_kept(translation, start, key)
  } else if key.less(start) {
    keeps_less(translation, key, start)
  } else {
    start_is_not_gained(translation, start, key)
  }

  start_is_kept(translation, start, start)
}

// Every listed key becomes as short as the number of keys allows.
pub proof fn shortens(translation: Translation, key: SortKey) {
  require translation.old_keys.has(key)
  claim translated(translation, key).size == width_for(translation.old_keys.size)
}

pub spec fn translated(translation: Translation, key: [u8]) -> [u8] {
  keys = translation.old_keys
  rank = rank_of(keys, key)
  if rank == 0 { return [dot] + key }
  fresh = translation.fresh_keys[rank - 1]
  if keys[rank - 1] == key { return fresh }
  shared = if rank < keys.size { common_start(keys[rank - 1], keys[rank]) } else { 0 }
  fresh + [dot] + key[min(shared, key.size)..]
}
