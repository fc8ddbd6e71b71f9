// Fractional position keys. Keys sort as text, and there's room for another between any two.

// The lowest character in a key. Digits and then letters sort after it.
pub const dot: u8 = '.'

// Ends the label of a drag's keys, as drag_keys.stet explains.
pub const label_end: u8 = ':'

// Nothing would fit between "a" and "a.", so a key never ends in a dot.
pub type SortKey = List<u8>
  where it.size > 0 and it[it.size - 1] != dot and every c in it { dot <= c <= 'z' }

// Sorts after every key.
const after_all: [u8] = ['z' + 1]

// Returns a key that sorts after `low` and before `high`, where none stands for no limit.
//
// The key ends in a letter and then the device's number. So two devices that drop cards in the
// same gap get different keys, and another card can go between those later.
pub fn between(low: SortKey?, high: SortKey?, device: Size) -> SortKey {
  require if low is some(above) and high is some(below) { above < below }
  claim if low is some(above) { above < result }
  claim if high is some(below) { is_apart(result, below) }
  claim maker_of(result) == device
  claim result.size <= max(low?.size else 0, high?.size else 0) + 1 + "{device}".size
  claim copies_labels(result, low)

  start = if low is some(above) { above[..] } else { [] }
  end = if high is some(below) { below[..] } else { after_all }
  stem = stem_between(start, end)
  tag = "{device}"
  proof stays_apart(stem, end, tag.bytes, [])
  concat([stem, tag])
}

// Returns characters that sort between the limits, whatever is added after them.
fn stem_between(low: [u8], high: [u8]) -> List<u8> {
  proved require low.less(high) and high[high.size - 1] != dot
  proved require (every c in low { dot <= c <= 'z' }), every c in high { dot <= c <= 'z' + 1 }
  claim low.less(result) and is_apart(result, high)
  claim result.last() is some('a'..='z')
  claim every i in 0..result.size - 1 { result[i] == (low.get(i) else dot) }

  var stem = List<u8>(), follows_high = true
  loop {
    invariant every i in 0..stem.size { stem[i] == (low.get(i) else dot) }
    invariant if follows_high { stem.size < high.size and stem.is_prefix_of(high) }

    // Once the stem has dropped below `high`, nothing that's added can lift it above.
    invariant if not follows_high { is_apart(stem, high) }
    decreases max(low.size, high.size) - stem.size

    floor = low.get(stem.size) else dot
    ceiling = if follows_high { high[stem.size] } else { 'z' + 1 }
    first_letter = max(floor + 1, 'a')
    has_room = first_letter < ceiling

    // Where no letter fits, follow `low` and look for room one place further on.
    next = if has_room { first_letter + (ceiling - first_letter) / 2 } else { floor }
    proof if follows_high { less_past(low, high, min(stem.size, low.size)) }
    proof if not follows_high { stays_apart(stem, high, [next], []) }
    stem.push(next)
    if has_room { return stem }
    if floor < ceiling { follows_high = false }
  }
}

// Each label that the key starts with is one that the key above it starts with.
pub spec fn copies_labels(key: [u8], above: SortKey?) -> Bool {
  every i in 0..key.size {
    if key[i] == label_end { above is some(source) and key[..i + 1].is_prefix_of(source) }
  }
}

// The device whose number a key ends in. That's none unless a letter comes before the number.
pub spec fn maker_of(key: [u8]) -> Int? {
  start = tag_start(key)
  if 0 < start < key.size and 'a' <= key[start - 1] <= 'z' {
    parsed_int(key[start..])
  } else {
    none
  }
}

// Where the digits that a key ends in begin.
pub spec fn tag_start(key: [u8]) -> Int {
  claim 0 <= result <= key.size and every i in result..key.size { '0' <= key[i] <= '9' }
  claim result == 0 or not ('0' <= key[result - 1] <= '9')

  if key.last() is some('0'..='9') { tag_start(key[..key.size - 1]) } else { key.size }
}

// `a` sorts before `b` because of a character that differs, and not just because it's shorter.
pub spec fn is_apart(a: [u8], b: [u8]) -> Bool { a.less(b) and not a.is_prefix_of(b) }

pub proof fn stays_apart(a: [u8], b: [u8], after_a: [u8], after_b: [u8]) {
  require is_apart(a, b)
  claim is_apart(a + after_a, b + after_b)
}

// Returns the key as people read it.
pub fn key_text(key: [u8]) -> Text { key.utf8_lossy() }
