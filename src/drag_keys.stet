// Keys for cards that are dragged together, which nobody can come between by accident.
//
// They all start with the drag's label, so only a key with that label sorts between them. A label
// has the drag's device and change number, and ends in a colon. Other keys only get a colon by
// copying the start of the key above them. So it takes a screen that shows the drag to make such a
// key.
import ./sort_keys { SortKey, between, is_apart, maker_of, stays_apart }
import ./translation { fresh_key_size, letters, spread_keys }

pub const label_end: u8 = ':'

// Returns a start for keys that sort after `low` and before `high`. It's the key that one card
// would get, the number of this device's change in letters, and a colon, as in "n1f:".
pub fn label_between(low: SortKey?, high: SortKey?, device: Size, number: Size) -> SortKey {
  require if low is some(above) and high is some(below) { above < below }
  claim if low is some(above) { above < result }
  claim if high is some(below) { is_apart(result, below) }

  key = between(low, high, device)
  spelling = letters(number, fresh_key_size(number))
  proof if high is some(below) { stays_apart(key, below, spelling + [label_end], []) }
  concat([key, spelling, [label_end]])
}

// Returns ascending keys that are evenly spread. Like any other, each ends in a letter and its
// device's number.
pub fn keys_under(label: SortKey, count: Size, device: Size) -> List<SortKey> {
  claim result.size == count
  claim every key in result { label.is_prefix_of(key) and maker_of(key) == device }
  claim every j in 0..count {
    every i in 0..j { result[i] < result[j] }
  }

  tag = "{device}"
  spread_keys(count).map(position => concat([label, position, tag]))
}
