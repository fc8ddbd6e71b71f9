// Keys for cards that are dragged together, which nobody can come between by accident.
//
// They all start with the drag's label, so only a key with that label sorts between them. A label
// has the drag's device and change number, and ends in a colon. Other keys only get a colon by
// copying the start of the key above them. So it takes a screen that shows the drag to make such a
// key.
import ./sort_keys { SortKey, between, copies_labels, is_apart, label_end, maker_of }
import ./spelling {
  letter_count, letters, spelled, spelling_keeps_order, spread_keys, width_for, width_is_enough,
}
import ./translation { Translation, keeps_start, shares_start, translated }

// Returns a start for keys that sort after `low` and before `high`. It's the key that one card
// would get, the number of this device's change in letters, and a colon, as in "n1f:".
pub fn label_between(low: SortKey?, high: SortKey?, device: Size, number: Size) -> SortKey {
  require if low is some(above) and high is some(below) { above < below }
  claim if low is some(above) { above < result }
  claim if high is some(below) { is_apart(result, below) }
  claim is_label_of(result, device, number) and copies_labels(result[..result.size - 1], low)
  claim result.size
    <= max(low?.size else 0, high?.size else 0) + "{device}".size + width_for(number) + 2

  concat([between(low, high, device), letters(number, letter_count(number)), [label_end]])
}

// Returns ascending keys that are evenly spread. Like any other, each ends in a letter and its
// device's number.
pub fn keys_under(label: SortKey, count: Size, device: Size) -> List<SortKey> {
  claim result.size == count
  claim every key in result { label.is_prefix_of(key) and maker_of(key) == device }
  claim every key in result {
    key.size == label.size + width_for(count) + "{device}".size
      and every i in label.size..key.size { key[i] != label_end }
  }

  claim every j in 0..count {
    every i in 0..j { result[i] < result[j] }
  }

  tag = "{device}"
  spread_keys(count).map(position => concat([label, position, tag]))
}

pub spec fn is_label_of(label: [u8], device: Size, number: Size) -> Bool {
  start = label.size - 1 - width_for(number)
  0 < start < label.size
    and maker_of(label[..start]) == device
    and label[start..label.size - 1] == spelled(number, width_for(number))
    and label[label.size - 1] == label_end
}

// Only a key with a drag's label sorts between two of its keys.
pub proof fn it_takes_the_label_to_come_between(label: [u8], upper: [u8], key: [u8], lower: [u8]) {
  require label.is_prefix_of(upper), label.is_prefix_of(lower), upper.less(key), key.less(lower)
  claim label.is_prefix_of(key)

  shares_start(upper, key, lower, label.size)
}

// No two changes have the same label.
pub proof fn a_label_names_one_change(
  label: [u8],
  device: Size,
  number: Size,
  other_device: Size,
  other_number: Size,
) {
  require is_label_of(label, device, number), is_label_of(label, other_device, other_number)
  claim device == other_device and number == other_number

  width_is_enough(number)
  if number < other_number {
    spelling_keeps_order(number, other_number, width_for(number))
  }

  if other_number < number {
    spelling_keeps_order(other_number, number, width_for(number))
  }
}

// A shortening that lists none of a drag's keys gives it a new label, which just the same keys
// have. That may have lost part of its numbers, but it never looks like another change's.
pub proof fn a_label_outlasts_a_shortening(
  translation: Translation,
  label: [u8],
  key: [u8],
  device: Size,
  number: Size,
) {
  require label.last() == label_end
  require every listed in translation.old_keys { not label.is_prefix_of(listed) }

  spec new_label = translated(translation, label)
  claim new_label.last() == label_end
  claim new_label.is_prefix_of(translated(translation, key)) == label.is_prefix_of(key)
  claim if is_label_of(new_label, device, number) { is_label_of(label, device, number) }

  keeps_start(translation, label, key)
}
