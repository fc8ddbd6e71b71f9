import ./helpers { key, limit }
import ./sort_keys { key_text }

// An empty text stands for no limit.
fn label_text(low: Str, high: Str, device: Size, number: Size) -> Text {
  key_text(label_between(limit(low), limit(high), device, number))
}

test label_text {
  "", "", 1, 0               => "n1a:"
  "", "", 1, 26              => "n1ba:"
  "c", "d", 12, 5            => "cn12f:"
  "n1a:g1", "", 2, 0         => "u2a:"
  "n1a:g1", "n1a:m1", 2, 700 => "n1a:j2bay:"
}

test "a drag's keys are spread under its label" {
  keys = keys_under(label_between(none, none, 1, 5), 3, 1)
  expect keys.map(each => key_text(each)) == ["n1f:g1", "n1f:m1", "n1f:s1"]
}

// A device can use a gap again once its cards have left, and some numbers start with others.
test "two drags into one gap don't interleave, and nor does a card that's dropped there" {
  drags = [(1, 0), (1, 1), (1, 26), (1, 27), (11, 1), (11, 26), (110, 1)]
  var keys = List<(SortKey, Int)>()
  for at, (device, number) in drags {
    for each in keys_under(label_between(key("c"), key("d"), device, number), 30, device) {
      keys.push((each, at))
    }

    single = between(key("c"), key("d"), device)
    keys.push((between(single, key("d"), 2), -1))
    keys.push((between(single, between(key("c"), key("d"), device * 10), 2), -1))
  }

  owners = keys.sorted().map(((_, owner)) => owner)
  for at in 0..drags.size {
    first = owners.find(at) else panic("each drag has keys")
    expect owners[first..first + 30].all(owner => owner == at)
  }
}
